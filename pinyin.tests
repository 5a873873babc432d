import ./tests/helpers { expect_refused, marks, numbers }

test marks {
  ""                            => ""
  "ni3hao3"                     => "nǐhǎo"
  "Ni3 hao3 ma5?"               => "Nǐ hǎo ma?"
  "xie4xie0, peng2you"          => "xièxie, péngyou"
  "BEI3JING1"                   => "BĚIJĪNG"
  "nǐhao3"                      => "nǐhǎo"
  "nĭhaŏ"                       => "nǐhǎo"
  "中国[Zhong1 guo2]\t1949\r\n" => "中国[Zhōng guó]\t1949\r\n"

  "Xi1an1"                      => "Xī'ān"
  "xian1"                       => "xiān"
  "Tian1An1Men2"                => "Tiān'ĀnMén"
  "Tiananmen"                   => "Tian'anmen"
  "shi2er4"                     => "shí'èr"
  "hai3ou1"                     => "hǎi'ōu"
  "hao3a5"                      => "hǎo'a"
  "fang1’an4"                   => "fāng'àn"
  "fan1'gan3"                   => "fāngǎn"
  "di4-er4"                     => "dì-èr"
}

test numbers {
  "nǐhǎo"               => "ni3hao3"
  "ni\u{30c}ha\u{30c}o" => "ni3hao3"
  "Wǒmen shì péngyou."  => "Wo3men shi4 peng2you."
  "Xī'ān"               => "Xi1'an1"
  "ŌUZHŌU"              => "OU1ZHOU1"
  "nǚér"                => "nü3'er2"
  "ma1ma5"              => "ma1ma"
}

test "a neutral tone can be written as 5" {
  expect to_numbers("māma hǎo ma", neutral: :five).text == "ma1ma5 hao3 ma5"
}

test "unreadable words are left as they were typed, and listed in order" {
  typed = "hello ni3hao7 ni3hao3x cafe\u{301} don’t hello"
  for conversion in [to_marks(typed), to_numbers(typed, neutral: :five)] {
    expect conversion.text == typed
    expect conversion.unreadable.join(" ") == typed
  }
}

test "an unreadable word doesn't stop its neighbors from being converted" {
  expect to_marks("wo3 de iPhone huai4 le")
    == Conversion { text: "wǒ de iPhone huài le", unreadable: ["iPhone"] }
}

test "whatever divides into syllables is taken for pinyin, even a unit or an English word" {
  expect marks("100 m2") == "100 ḿ"
  expect marks("N1 tea A4") == "N\u{304} te'a À"
}

test "the suffix -r is part of its syllable, wherever the number is typed" {
  expect marks(each("yi4dianr3", "yi4dian3r", "yi4dian3r5")) == "yìdiǎnr"
  expect numbers("yìdiǎnr gēmenr chuāngr wánryìr") == "yi4dianr3 ge1menr chuangr1 wanr2yir4"
}

test "an r that can start the next syllable isn't a suffix" {
  expect numbers("fūren èrén nǎr'a") == "fu1ren e4ren2 nar3'a"
}

test "the suffix -r has no tone of its own, and can't be doubled" {
  expect_refused(each("na3r2", "naŕ", "na3'r", "er2r", "nar3r"))
}

test "interjections without an ordinary vowel are converted both ways" {
  numbered = "m2 m4 N3 ng4 hm hng1 ê1 Ê2"
  marked = "ḿ m\u{300} Ň ǹg hm hn\u{304}g ê\u{304} Ế"
  expect marks(numbered) == marked
  expect numbers(marked) == numbered
}

test "those interjections aren't legal inside a longer word" {
  expect_refused(each("a1n5", "n2ge", "ham", "mê1"))
}

test "the suffix -r may stand apart, if it has no tone" {
  expect marks("na3 r5") == "nǎ r"
  expect_refused("R2")
}

fn spoken(text: Str) -> Text { to_marks(text, :spoken).text }

test spoken {
  "ni3hao3"              => "níhǎo"
  "nǐ hǎo"               => "ní hǎo"
  "ni3\u{3000} hao3"     => "ní\u{3000} hǎo"
  "wu3-jiu3"             => "wú-jiǔ"
  "na3r you3"            => "nár yǒu"
  "na3 r5 you3"          => "ná r yǒu"
  "zhan3lan3guan3"       => "zhánlánguǎn"
  "wo3 hen3 hao3"        => "wó hén hǎo"

  "hen3 mang2 ye3 lei4"  => "hěn máng yě lèi"
  "jie3jie5 hao3"        => "jiějie hǎo"
  "hao3, ni3"            => "hǎo, nǐ"
  "hao3 - ni3"           => "hǎo - nǐ"
  "hao3\nni3\two3"       => "hǎo\nnǐ\twǒ"
  "mai3 DVD gei3 5 ben3" => "mǎi DVD gěi 5 běn"
}

test "spoken tones can be written as numbers too" {
  expect to_numbers("nǐhǎo ma", :spoken, :five).text == "ni2hao3 ma5"
}
