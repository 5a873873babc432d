// Builds phrases from known tones, and checks which are heard. The answer comes from the tones and
// the pauses alone, so it can't depend on how the syllables are typed.

import pinyin { to_marks, to_numbers }
import ./helpers { unreported }

table Suffix | before_number: Str | after_number: Str {
  absent     | ""                 | ""
  attached   | "r"                | ""
  trailing   | ""                 | "r"
  numbered   | ""                 | "r5"
  spaced     | ""                 | " r5"
  hyphenated | ""                 | "-r"
  capital    | ""                 | " R0"
}

table Gap | text: Str | is_pause: Bool {
  space   | " "       | false
  hyphen  | "-"       | false
  comma   | ", "      | true
  line    | "\n"      | true
}

fn typed(stem: Str, tone: Int, suffix: Suffix) -> Text {
  "{stem}{suffix.before_number}{tone}{suffix.after_number}"
}

// Leaves out neutral tones, which get no number.
fn spoken_tones(text: Str) -> List<Int> {
  to_numbers(text, :spoken).text.bytes
    .filter_map(byte => byte.to_digit(10))
    .map(digit => Int(digit))
}

test "the tones that are heard don't depend on how the suffix -r is typed" {
  (suffix, next_suffix, gap) = (each(Suffix.all), each(Suffix.all), each(Gap.all))
  for tone in 1..=4 {
    for next in 1..=4 {
      phrase = typed("dian", tone, suffix) + gap.text + typed("shui", next, next_suffix)
      heard = if tone == 3 and next == 3 and not gap.is_pause { 2 } else { tone }
      expect spoken_tones(phrase) == [heard, next]
      expect spoken_tones(to_marks(phrase).text) == [heard, next]
    }
  }
}

test "a lone R is taken for a suffix, even where it's a letter" {
  expect to_marks("mai3 R yu3yan2", :spoken) == unreported("mái R yǔyán")
}

test "the tone changes of 不 and 一 aren't shown" {
  expect to_marks("bu4 shi4 yi1 ge4", :spoken) == unreported("bù shì yī gè")
}

test "nothing but a suffix is passed over between two third tones" {
  between = each(", r5 ", " r5 r5 ", " er5 ", " a ", " n ", " r2 ", " ri ")
  expect spoken_tones("na3{between}you3").count(tone => tone == 3) == 2
}
