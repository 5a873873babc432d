// The two conversions at their plainest. Each finer rule has a file in tests/, named for its topic.

import ./tests/helpers { marks, numbers }

test marks {
  ""                            => ""
  "ni3hao3"                     => "nǐhǎo"
  "Ni3 hao3 ma5?"               => "Nǐ hǎo ma?"
  "xie4xie0, peng2you"          => "xièxie, péngyou"
  "BEI3JING1"                   => "BĚIJĪNG"
  "nǐhao3"                      => "nǐhǎo"
  "nĭhaŏ"                       => "nǐhǎo"
  "中国[Zhong1 guo2]\t1949\r\n" => "中国[Zhōng guó]\t1949\r\n"

  "Xi1an1"                      => "Xī'ān"
  "xian1"                       => "xiān"
  "Tian1An1Men2"                => "Tiān'ĀnMén"
  "Tiananmen"                   => "Tian'anmen"
  "shi2er4"                     => "shí'èr"
  "hai3ou1"                     => "hǎi'ōu"
  "hao3a5"                      => "hǎo'a"
  "fang1’an4"                   => "fāng'àn"
  "fan1'gan3"                   => "fāngǎn"
  "di4-er4"                     => "dì-èr"
}

test numbers {
  "nǐhǎo"               => "ni3hao3"
  "ni\u{30c}ha\u{30c}o" => "ni3hao3"
  "Wǒmen shì péngyou."  => "Wo3men shi4 peng2you."
  "Xī'ān"               => "Xi1'an1"
  "ŌUZHŌU"              => "OU1ZHOU1"
  "nǚér"                => "nü3'er2"
  "ma1ma5"              => "ma1ma"
}

test "a neutral tone can be written as 5" {
  expect to_numbers("māma hǎo ma", neutral: :five).text == "ma1ma5 hao3 ma5"
}

test "unreadable words are left as they were typed, and listed in order" {
  typed = "hello ni3hao7 ni3hao3x cafe\u{301} don’t hello"
  for conversion in [to_marks(typed), to_numbers(typed, neutral: :five)] {
    expect conversion.text == typed
    expect conversion.unreadable.join(" ") == typed
  }
}

test "an unreadable word doesn't stop its neighbors from being converted" {
  expect to_marks("wo3 de iPhone huai4 le")
    == Conversion { text: "wǒ de iPhone huài le", unreadable: ["iPhone"] }
}

test "whatever divides into syllables is taken for pinyin, even a unit or an English word" {
  expect marks("100 m2") == "100 ḿ"
  expect marks("N1 tea A4") == "N\u{304} te'a À"
}
