// Builds words from known syllables, and checks that they survive conversion. What's expected is
// worked out here from SPEC.md's words, and shares only the list of syllables with the package.

import pinyin { to_marks, to_numbers }
import unicode
import ../src/inventory

const spellings: List<Text> = inventory.syllables.keys()

// Joins numbered syllables into a word, with the apostrophes that SPEC.md asks for.
fn standard_word(syllables: [Text]) -> Text {
  var word = ""
  for at, syllable in syllables {
    if at > 0 and "aeoAEO".has(syllable[0]) { word.add("'") }
    word.add(syllable)
  }

  word
}

fn expect_round_trip(typed: Str, standard: Str) {
  marked = to_marks(typed)
  expect marked.unreadable.is_empty()
  expect not marked.text.bytes.any(byte => byte.is_digit())
  expect marked.text.count("'") == standard.count("'")
  expect to_numbers(marked.text, neutral: :five).text == standard
}

fn expect_word_survives(syllables: [Text]) {
  expect_round_trip(syllables.join(""), standard_word(syllables))
}

// "er" takes no suffix, and "e" with one is already in the list.
fn with_suffix(spelling: Str) -> Text {
  if spelling == "er" { spelling } else { "{spelling}r" }
}

test "every syllable survives in every tone, in capitals, and with the suffix -r" {
  for spelling in spellings {
    for tone in 1..=5 {
      expect_word_survives(["{spelling}{tone}"])
      expect_word_survives(["{unicode.upper(spelling)}{tone}"])
      expect_word_survives(["{with_suffix(spelling)}{tone}"])
    }
  }
}

// Neutral tones are the hardest case, since they leave no mark to show where a syllable is.
test "every pair of unmarked syllables keeps its boundary" {
  set_time_limit(120s)
  for first in spellings {
    for second in spellings { expect_word_survives(["{first}5", "{second}5"]) }
  }
}

type ToneNumber = Int where 1 <= it <= 5
type Case = lower | title | upper

table Gap | text: Str {
  space   | " "
  hyphen  | "-"
  colon   | ": "
  stop    | "。\n"
}

data Drawn { pick: u16, has_suffix: Bool, tone: ToneNumber, case: Case }

fn Drawn.numbered(self) -> Text {
  // Generated numbers tend to be small, so a prime spreads them over the whole list.
  stem = spellings[Int(@pick) * 101 % spellings.size]
  letters = if @has_suffix { with_suffix(stem) } else { stem }
  cased = match @case {
    :lower => letters
    :title => letters[..1].upper_ascii() + letters[1..]
    :upper => unicode.upper(letters)
  }

  "{cased}{@tone}"
}

test "a text of any words survives" (words: List<(List<Drawn>, Gap)>) {
  var typed = "", standard = ""
  for (drawn, gap) in words {
    syllables = drawn.map(each => each.numbered())
    typed.add(syllables.join("") + gap.text)
    standard.add(standard_word(syllables) + gap.text)
  }

  expect_round_trip(typed, standard)
}

// Careless typing is made of these, which were chosen because each can be read in several ways.
const letter_fragments = "a,e,o,i,u,v,ü,ê,n,g,r,m,h,j,Lu,xi,an,ǎ,è"
const other_fragments = "1,3,5,0,7,',’,:, ,-,\u{301},\u{308},好"

const fragments: List<Text> =
  "{letter_fragments},{other_fragments}".split(',').map(each => "{each}")

fn expect_consistent(typed: Str) {
  marked = to_marks(typed)
  numbered = to_numbers(typed)
  expect to_marks(marked.text) == marked
  expect to_numbers(marked.text) == numbered
  expect to_marks(numbered.text) == marked
  expect to_marks(to_numbers(typed, neutral: :five).text) == marked
  expect marked.unreadable.all(word => typed.contains(word) and marked.text.contains(word))
}

test "careless typing reads the same after any conversion" (picks: List<u8>) {
  expect_consistent(picks.map(pick => fragments[Int(pick) % fragments.size]).join(""))
}

test "every run of three fragments reads the same after any conversion" {
  set_time_limit(120s)
  for first in fragments {
    for second in fragments {
      for third in fragments { expect_consistent("{first}{second}{third}") }
    }
  }
}

test "any text at all reads the same after any conversion" (typed: Text) {
  expect_consistent(typed)
}
