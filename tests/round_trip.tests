// Builds words from known syllables, and checks that they survive conversion. What's expected is
// worked out here from SPEC.md's words, and shares only the list of syllables with the package.

import pinyin { to_marks, to_numbers }
import unicode
import ../src/inventory
import ./helpers { expect_refused, spellings }

// Joins numbered syllables into a word, with the apostrophes that SPEC.md asks for.
fn standard_word(syllables: [Text]) -> Text {
  var word = ""
  for at, syllable in syllables {
    if at > 0 and "aeoAEO".has(syllable[0]) { word.add("'") }
    word.add(syllable)
  }

  word
}

fn expect_round_trip(typed: Str, standard: Str) {
  marked = to_marks(typed)
  expect marked.unreadable.is_empty()
  expect not marked.text.bytes.any(byte => byte.is_digit())
  expect marked.text.count("'") == standard.count("'")
  expect to_numbers(marked.text, neutral: :five).text == standard
}

fn expect_word_survives(syllables: [Text]) {
  expect_round_trip(syllables.join(""), standard_word(syllables))
}

// "er" takes no suffix, and "e" with one is already in the list.
fn with_suffix(spelling: Str) -> Text {
  if spelling == "er" { spelling } else { "{spelling}r" }
}

test "every syllable survives in every tone, in capitals, and with the suffix -r" {
  for spelling in spellings {
    for tone in 1..=5 {
      expect_word_survives(["{spelling}{tone}"])
      expect_word_survives(["{unicode.upper(spelling)}{tone}"])
      expect_word_survives(["{with_suffix(spelling)}{tone}"])
    }
  }
}

// Neutral tones are the hardest case, since they leave no mark to show where a syllable is.
test "every pair of unmarked syllables keeps its boundary" {
  set_time_limit(120s)
  for first in spellings {
    for second in spellings { expect_word_survives(["{first}5", "{second}5"]) }
  }
}

test "no syllable is read if it has both its mark and a number, wherever it is in a word" {
  (before, after) = each(("", ""), ("ni3", "ma"), ("nǐ", "rén"))
  for stem in spellings {
    for spelling in [stem, unicode.upper(stem), with_suffix(stem)] {
      for tone in 1..=4 {
        marked = to_marks("{spelling}{tone}").text
        for number in 0..=5 {
          word = "{before}{marked}{number}{after}"
          expect_refused(word)
        }
      }
    }
  }
}

// The exception is a pair that spells one of the chart's syllables. That's taken for a mark on the
// wrong vowel, as in "gúo".
test "a marked syllable that ends in a vowel is kept apart from a toneless a, e or o" {
  is_upper = each(false, true)
  for first in spellings.filter(spelling => spelling.bytes is not [.., 'n' | 'g' | 'r']) {
    for second in spellings.filter(spelling => "aeo".has(spelling[0])) {
      joined = first + second
      if inventory.syllables.has(joined) or joined is "lue" | "nue" { continue }
      for tone in 1..=4 {
        lower = to_marks("{first}{tone}").text + "'" + second
        standard = if is_upper { unicode.upper(lower) } else { lower }
        expect to_marks(standard.replace("'", "")).text == standard
      }
    }
  }
}

type ToneNumber = Int where 1 <= it <= 5
type Case = lower | title | upper

table Gap    | text: Str {
  space      | " "
  hyphen     | "-"
  colon      | ": "
  bare_colon | ":"
  quote      | "’ "
  stop       | "。\n"
}

table Umlaut | text: Str {
  composed   | "ü"
  decomposed | "u\u{308}"
  v          | "v"
  colon      | "u:"
  doubled    | "uu"
}

// Few syllables have the sound ü, or a u that could be taken for it, so they're drawn more often.
const spellings_with_u: List<Text> = spellings.filter(spelling => {
  spelling.char_list() is ['l' | 'n' | 'j' | 'q' | 'x' | 'y', 'u' | 'ü', ..]
})

data Drawn {
  pick: u16,
  has_u: Bool,
  umlaut: Umlaut?,
  has_suffix: Bool,
  tone: ToneNumber,
  case: Case,
}

fn Drawn.stem(self) -> Text {
  // Generated numbers tend to be small, so a prime spreads them over the whole list.
  choices = if @has_u { spellings_with_u } else { spellings }
  choices[Int(@pick) * 101 % choices.size]
}

fn Drawn.standard(self) -> Text { @numbered(@stem()) }

fn Drawn.typed(self) -> Text {
  umlaut = @umlaut else return @standard()
  vowel = if @stem().bytes is ['j' | 'q' | 'x' | 'y', 'u', ..] { "u" } else { "ü" }
  @numbered(@stem().replace(vowel, umlaut.text))
}

// A colon that comes straight after one of these isn't taken for punctuation.
fn Drawn.takes_colon(self) -> Bool {
  @tone == 5
    and not @has_suffix
    and @stem() is "lu" | "nu" | "lü" | "nü" | "ju" | "qu" | "xu" | "yu"
}

fn Drawn.numbered(self, stem: Str) -> Text {
  letters = if @has_suffix { with_suffix(stem) } else { stem }
  cased = match @case {
    :lower => letters
    :title => letters[..1].upper_ascii() + letters[1..]
    :upper => unicode.upper(letters)
  }

  "{cased}{@tone}"
}

test "a text of any words survives" (words: List<(List<Drawn>, Gap)>) {
  var typed = "", standard = ""
  for (drawn, gap) in words {
    // The next test has the colons that would make a word unreadable.
    is_ambiguous = gap is :bare_colon and drawn.last() is some(last) and last.takes_colon()
    between = if is_ambiguous { Gap.colon.text } else { gap.text }
    typed.add(drawn.map(each => each.typed()).join("") + between)
    standard.add(standard_word(drawn.map(each => each.standard())) + between)
  }

  expect_round_trip(typed, standard)
}

test "a bare colon after a numbered u or ü is kept, however that's typed" {
  umlaut: Umlaut? = each(none, :composed, :decomposed, :v, :colon, :doubled)
  (has_suffix, tone, case) = (each(false, true), each(1..=5), each(Case.all))
  for pick in 0..spellings_with_u.size {
    drawn = Drawn { pick: u16(pick), has_u: true, umlaut, has_suffix, tone, case }
    for next in ["ni3", "a5"] {
      typed = "{drawn.typed()}:{next}"
      if drawn.takes_colon() {
        expect_refused(typed)
      } else {
        expect_round_trip(typed, "{drawn.standard()}:{next}")
      }
    }
  }
}

// Careless typing is made of these, which were chosen because each can be read in several ways.
const letter_fragments = "a,e,o,i,u,v,ü,ê,n,g,r,m,h,j,Lu,xi,an,ǎ,è,nu:,qv,yuu"
const other_fragments = "1,3,5,0,7,³,ˇ,',’,‘,:,：, ,-,\u{301},\u{308},好"

const fragments: List<Text> =
  "{letter_fragments},{other_fragments}".split(',').map(each => "{each}")

fn expect_consistent(typed: Str) {
  marked = to_marks(typed)
  numbered = to_numbers(typed)
  expect to_marks(marked.text) == marked
  expect to_numbers(marked.text) == numbered
  expect to_marks(numbered.text) == marked
  expect to_marks(to_numbers(typed, neutral: :five).text) == marked
  expect marked.unreadable.all(word => typed.contains(word) and marked.text.contains(word))
}

test "careless typing reads the same after any conversion" (picks: List<u8>) {
  expect_consistent(picks.map(pick => fragments[Int(pick) % fragments.size]).join(""))
}

test "every run of three fragments reads the same after any conversion" {
  set_time_limit(120s)
  for first in fragments {
    for second in fragments {
      for third in fragments { expect_consistent("{first}{second}{third}") }
    }
  }
}

// Whether a colon ends a word depends on as many as five characters before it.
test "every run of six characters around a colon reads the same after any conversion" {
  set_time_limit(120s)
  var runs: List<Text> = ["l", "J"]
  for _ in 1..6 {
    runs = runs.flat_map(run => "uvü:：53ae'".char_list().map(char => "{run}{char}"))
    for run in runs { expect_consistent(run) }
  }
}

test "any text at all reads the same after any conversion" (typed: Text) {
  expect_consistent(typed)
}
