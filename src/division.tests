import ./typing

fn divided(word: Str) -> Text? {
  syllables = try divide(try typing.read_letters(word))
  syllables.map(syllable => syllable.with_number(:blank)).join(" ")
}

test divided {
  "ni3hao3"        => "ni3 hao3"
  "nǐhǎo"          => "ni3 hao3"
  "nǐhao3"         => "ni3 hao3"
  "Zhōnghuárénmín" => "Zhong1 hua2 ren2 min2"
  "dui4buqi3"      => "dui4 bu qi3"
  "zhuang4"        => "zhuang4"

  // Without an apostrophe, a consonant goes with the vowel after it.
  "fāngàn"         => "fan1 gan4"
  "fāng'àn"        => "fang1 an4"
  "kěnéng"         => "ke3 neng2"
  "xian1"          => "xian1"
  "xi'an"          => "xi an"
  "banü"           => "ba nü"

  // A number, a second mark or the spelling shows where an apostrophe is missing.
  "fang1an4"       => "fang1 an4"
  "xi5an0"         => "xi an"
  "Xīān"           => "Xi1 an1"
  "Tiānānmén"      => "Tian1 an1 men2"
  "haiou"          => "hai ou"

  // A mark on the wrong vowel still counts.
  "haǒ"            => "hao3"
  "gùi"            => "gui4"

  "hello"          => none
  "ni3h"           => none
  "zh1ang"         => none
  "zh'ang"         => none
  "mań"            => none
  "dì4"            => none
}
