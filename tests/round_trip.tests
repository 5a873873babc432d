// Builds words from known syllables, and checks that they survive conversion. What's expected is
// worked out here from SPEC.md's words, and shares only the list of syllables with the package.

import unicode
import ./drawing { Drawn }
import ./helpers { expect_consistent, expect_round_trip, spellings, with_suffix }

// Joins numbered syllables into a word, with the apostrophes that SPEC.md asks for.
fn standard_word(syllables: [Text]) -> Text {
  var word = ""
  for at, syllable in syllables {
    if at > 0 and "aeoAEO".has(syllable[0]) { word.add("'") }
    word.add(syllable)
  }

  word
}

fn expect_word_survives(syllables: [Text]) {
  expect_round_trip(syllables.join(""), standard_word(syllables))
}

test "every syllable survives in every tone, in capitals, and with the suffix -r" {
  for spelling in spellings {
    for tone in 1..=5 {
      expect_word_survives(["{spelling}{tone}"])
      expect_word_survives(["{unicode.upper(spelling)}{tone}"])
      expect_word_survives(["{with_suffix(spelling)}{tone}"])
    }
  }
}

// Neutral tones are the hardest case, since they leave no mark to show where a syllable is.
test "every pair of unmarked syllables keeps its boundary" {
  set_time_limit(120s)
  for first in spellings {
    for second in spellings { expect_word_survives(["{first}5", "{second}5"]) }
  }
}

table Gap    | text: Str {
  space      | " "
  hyphen     | "-"
  colon      | ": "
  bare_colon | ":"
  quote      | "’ "
  stop       | "。\n"
}

test "a text of any words survives" (words: List<(List<Drawn>, Gap)>) {
  var typed = "", standard = ""
  for (drawn, gap) in words {
    // colons.tests has the colons that would make a word unreadable.
    is_ambiguous = gap is :bare_colon and drawn.last() is some(last) and last.takes_colon()
    between = if is_ambiguous { Gap.colon.text } else { gap.text }
    typed.add(drawn.map(each => each.typed()).join("") + between)
    standard.add(standard_word(drawn.map(each => each.standard())) + between)
  }

  expect_round_trip(typed, standard)
}

// Careless typing is made of these, which were chosen because each can be read in several ways.
const letter_fragments = "a,e,o,i,u,v,ü,ê,n,g,r,m,h,j,Lu,xi,an,ǎ,è,nu:,qv,yuu"
const other_fragments = "1,3,5,0,7,³,ˇ,',’,‘,:,：, ,-,\u{301},\u{308},好"

const fragments: List<Text> =
  "{letter_fragments},{other_fragments}".split(',').map(each => "{each}")

test "careless typing reads the same after any conversion" (picks: List<u8>) {
  expect_consistent(picks.map(pick => fragments[Int(pick) % fragments.size]).join(""))
}

test "every run of three fragments reads the same after any conversion" {
  set_time_limit(120s)
  for first in fragments {
    for second in fragments {
      for third in fragments { expect_consistent("{first}{second}{third}") }
    }
  }
}

test "any text at all reads the same after any conversion" (typed: Text) {
  expect_consistent(typed)
}
