import ./typing

fn divided(word: Str) -> Text? {
  syllables = try divide(try typing.read_letters(word.char_list()))
  syllables.map(syllable => Text.from_chars(syllable.with_number(:blank))).join(" ")
}

test divided {
  "ni3hao3"        => "ni3 hao3"
  "nǐhǎo"          => "ni3 hao3"
  "nǐhao3"         => "ni3 hao3"
  "hǎoren2"        => "hao3 ren2"
  "Zhōnghuárénmín" => "Zhong1 hua2 ren2 min2"
  "dui4buqi3"      => "dui4 bu qi3"
  "zhuang4"        => "zhuang4"

  // Without an apostrophe, a consonant goes with the vowel after it.
  "fāngàn"         => "fan1 gan4"
  "fāng'àn"        => "fang1 an4"
  "kěnéng"         => "ke3 neng2"
  "xian1"          => "xian1"
  "xi'an"          => "xi an"
  "banü"           => "ba nü"

  // A number, a second mark or the spelling shows where an apostrophe is missing.
  "fang1an4"       => "fang1 an4"
  "xi5an0"         => "xi an"
  "Xīān"           => "Xi1 an1"
  "Tiānānmén"      => "Tian1 an1 men2"
  "haiou"          => "hai ou"
  "Xīan1"          => "Xi1 an1"
  "Yàou1"          => "Ya4 ou1"
  "wāò"            => "wa1 o4"
  "wā'o4"          => "wa1 o4"

  // A mark on the wrong vowel still counts.
  "haǒ"            => "hao3"
  "gùi"            => "gui4"
  "Zhōnggúorén"    => "Zhong1 guo2 ren2"
  "yìdǐanr"        => "yi4 dianr3"
  "bíeren"         => "bie2 ren"

  // The longer syllable wins a tie, unless it alone would move a mark.
  "huāo"           => "hua1 o"
  "gǔao"           => "gu3 ao"
  "haǒránéng"      => "haor3 a2 neng2"

  "hello"          => none
  "ni3h"           => none
  "zh1ang"         => none
  "zh'ang"         => none
  "mań"            => none
  "dì4"            => none
}

// A slow model, which lists every way to divide some letters that have no tones.
fn all_divisions(letters: Str) -> List<List<Text>> {
  if letters.is_empty() { return [[]] }

  var divisions = List<List<Text>>()
  for size in reverse 1..letters.size + 1 {
    if not inventory.is_syllable(letters[..size].char_list()) { continue }
    first: List<Text> = [letters[..size]]
    for rest in all_divisions(letters[size..]) { divisions.push(first + rest) }
  }

  divisions
}

// Of those that are equally good, this takes the first, which has the longest early syllables.
fn best_division(letters: Str) -> Text? {
  divisions = all_divisions(letters)
  best = try divisions.min_by(each => (each.count(part => "aeo".has(part[0])), each.size))
  best.join(" ")
}

test "every word of up to six of the most ambiguous letters is divided as the model divides it" {
  set_time_limit(120s)
  var words: List<Text> = [""]
  for _ in 0..6 {
    words = words.flat_map(word => "aeoingr".char_list().map(letter => "{word}{letter}"))
    for word in words {
      // The model doesn't know the syllables that are legal only as whole words.
      expect divided(word)
        == if word is "n" | "ng" | "r" { some(word) } else { best_division(word) }
    }
  }
}

// Each "nanga" divides in two ways, so a search that backtracked would never finish.
test "a long word with many divisions is handled quickly" {
  word = "nanga".repeat(5000)
  expect divided(word) == "nan ga ".repeat(5000).trim()
  expect divided(word + "x") is none
}
