// Compares joining with a model of NOTES.md's rules. The model is told what each word is, and
// retypes the text as someone would who joined it by hand.

import pinyin { Style, Tones, to_marks, to_numbers, to_parts }
import unicode
import ../src/inventory
import ./helpers { converted, styles }

// A `stem` can take the suffix -r, and a `closed` word can't. One that's `apart` is never joined.
type Role = stem | closed | suffix | apart

// `standard` is a way to type the word that means the same inside a longer one.
table Word     | typed: Str | standard: Str | role: Role {
  plain        | "hao3"     | "hao3"        | :stem
  neutral      | "lu0"      | "lu5"         | :stem
  vowel        | "an1"      | "an1"         | :stem
  colon        | "nu:3"     | "nü3"         | :stem
  mixed        | "ǒuran2"   | "ou3ran2"     | :stem
  name         | "Li3"      | "Li3"         | :stem
  e            | "tian'e2"  | "tian5e2"     | :closed
  er           | "er3"      | "er3"         | :closed
  suffixed     | "na3r5"    | "nar3"        | :closed
  r5           | "r5"       | "r5"          | :suffix
  r0           | "r0"       | "r5"          | :suffix
  capital_r    | "R5"       | "R5"          | :apart
  interjection | "n5"       | "n5"          | :apart
  marked       | "nǐ"       | "nǐ"          | :apart
  number       | "3"        | "3"           | :apart
  unreadable   | "mp3"      | "mp3"         | :apart
}

// The gap before each word but the first is one space.
fn joined_by_hand(words: [Word]) -> Text {
  var text = "", ending = Role.apart
  for at, word in words {
    is_joined = match (ending, word.role) {
      (:stem, :suffix) => true
      (:stem | :closed, :stem | :closed) => word is not :name
      else => false
    }

    if at > 0 and not is_joined { text.add(" ") }
    text.add(word.standard)
    ending = if word.role is not :suffix { word.role } else if is_joined { :closed } else { :apart }
  }

  text
}

fn spaced(words: [Word]) -> Text { words.map(word => word.typed).join(" ") }

fn expect_agreement(typed: Str, by_hand: Str, style: Style, tones: Tones) {
  conversion = converted(typed, style, tones, :joined)
  expect conversion == converted(by_hand, style, tones)
  expect conversion.unreadable == converted(typed, style, tones).unreadable
  expect converted(conversion.text, style, :written) == conversion
  expect to_parts(typed, style, tones, :joined) == to_parts(by_hand, style, tones)
}

test "every run of three words is joined as the model says" {
  set_time_limit(120s)
  (style, tones) = (each(styles), each(Tones.all))
  for first in Word.all {
    for second in Word.all {
      for third in Word.all {
        words = [first, second, third]
        expect_agreement(spaced(words), joined_by_hand(words), style, tones)
      }
    }
  }
}

type Phrase = List<Word> where it.size <= 32

test "two longer phrases are each joined as the model says" (
  first: Phrase,
  second: Phrase,
  style: Style,
  tones: Tones,
) {
  for gap in ["  ", "-", " , ", "\n"] {
    by_hand = joined_by_hand(first) + gap + joined_by_hand(second)
    expect_agreement(spaced(first) + gap + spaced(second), by_hand, style, tones)
  }
}

test "every syllable but e and er takes a spaced suffix, and all of them read back" {
  for stem in inventory.syllables {
    for cased in [stem, unicode.upper(stem)] {
      for tone in 1..=5 {
        typed = "{cased}{tone} r5 a5"
        expected = if stem is "e" | "er" { typed } else { "{cased}r{tone}'a5" }
        expect to_numbers(to_marks(typed, spacing: :joined).text, neutral: :five).text == expected
      }
    }
  }
}
