// Which third tones are spoken as second tones.

import pinyin { to_marks, to_numbers }
import ./helpers { unreported }

fn spoken(text: Str) -> Text { to_marks(text, :spoken).text }

test spoken {
  "ni3hao3"              => "níhǎo"
  "nǐ hǎo"               => "ní hǎo"
  "ni3\u{3000} hao3"     => "ní\u{3000} hǎo"
  "wu3-jiu3"             => "wú-jiǔ"
  "na3r you3"            => "nár yǒu"
  "na3 r5 you3"          => "ná r yǒu"
  "zhan3lan3guan3"       => "zhánlánguǎn"
  "wo3 hen3 hao3"        => "wó hén hǎo"

  "hen3 mang2 ye3 lei4"  => "hěn máng yě lèi"
  "jie3jie5 hao3"        => "jiějie hǎo"
  "hao3, ni3"            => "hǎo, nǐ"
  "hao3 - ni3"           => "hǎo - nǐ"
  "hao3\nni3\two3"       => "hǎo\nnǐ\twǒ"
  "mai3 DVD gei3 5 ben3" => "mǎi DVD gěi 5 běn"
}

test "spoken tones can be written as numbers too" {
  expect to_numbers("nǐhǎo ma", :spoken, :five).text == "ni2hao3 ma5"
}

test "all but the last of a run of third tones change, unless a comma breaks it" {
  expect to_marks("wo3 hen3 hao3", :spoken) == unreported("wó hén hǎo")
  expect to_marks("wo3, hen3 hao3", :spoken) == unreported("wǒ, hén hǎo")
}

// Phrases are built from known tones. What should be heard comes from the tones and the pauses
// alone, so it can't depend on how the syllables are typed.
table Suffix | before_number: Str | after_number: Str {
  absent     | ""                 | ""
  attached   | "r"                | ""
  trailing   | ""                 | "r"
  numbered   | ""                 | "r5"
  spaced     | ""                 | " r5"
  hyphenated | ""                 | "-r"
  capital    | ""                 | " R0"
}

table Gap | text: Str | is_pause: Bool {
  space   | " "       | false
  hyphen  | "-"       | false
  comma   | ", "      | true
  line    | "\n"      | true
}

fn typed(stem: Str, tone: Int, suffix: Suffix) -> Text {
  "{stem}{suffix.before_number}{tone}{suffix.after_number}"
}

// Leaves out neutral tones, which get no number.
fn spoken_tones(text: Str) -> List<Int> {
  to_numbers(text, :spoken).text.bytes
    .filter_map(byte => byte.to_digit(10))
    .map(digit => Int(digit))
}

test "the tones that are heard don't depend on how the suffix -r is typed" {
  (suffix, next_suffix, gap) = (each(Suffix.all), each(Suffix.all), each(Gap.all))
  for tone in 1..=4 {
    for next in 1..=4 {
      phrase = typed("dian", tone, suffix) + gap.text + typed("shui", next, next_suffix)
      heard = if tone == 3 and next == 3 and not gap.is_pause { 2 } else { tone }
      expect spoken_tones(phrase) == [heard, next]
      expect spoken_tones(to_marks(phrase).text) == [heard, next]
    }
  }
}

test "a lone R is taken for a suffix, even where it's a letter" {
  expect to_marks("mai3 R yu3yan2", :spoken) == unreported("mái R yǔyán")
}

test "the tone changes of 不 and 一 aren't shown" {
  expect to_marks("bu4 shi4 yi1 ge4", :spoken) == unreported("bù shì yī gè")
}

test "nothing but a suffix is passed over between two third tones" {
  between = each(", r5 ", " r5 r5 ", " er5 ", " a ", " n ", " r2 ", " ri ")
  expect spoken_tones("na3{between}you3").count(tone => tone == 3) == 2
}
