// Checks the package's chart of syllables against readings that come from somewhere else.

import pinyin { to_marks, to_numbers }
import unicode
import ../src/inventory

const listing: [u8] = embed "readings.txt"

const readings: List<Text> = listing.utf8_lossy()
  .lines()
  .filter(line => not line.starts_with("#"))
  .flat_map(line => line.words().map(entry => "{entry.cut('=').1 else panic("no reading")}"))

const attested: Set<Text> = Set.of(readings.map(reading => without_mark(reading)))

const marks_in_order = ['\u{304}', '\u{301}', '\u{30c}', '\u{300}']

fn without_mark(reading: Str) -> Text {
  chars = unicode.nfd(reading).chars.filter(char => not marks_in_order.has(char))
  unicode.nfc(Text.from_chars(chars))
}

fn tone_number(reading: Str) -> Int {
  at = marks_in_order.find_where(mark => unicode.nfd(reading).chars.has(mark)) else return 5
  at + 1
}

test "the chart has exactly the syllables that some character is read as" {
  expect attested.difference(inventory.syllables).keys() == []
  expect inventory.syllables.difference(attested).keys() == []
}

test "each reading is converted to its number, and back to a mark on the same vowel" {
  for reading in readings {
    numbered = "{without_mark(reading)}{tone_number(reading)}"
    expect to_numbers(reading, neutral: :five).text == numbered
    expect to_marks(numbered).text == reading
  }
}

const initials = ",b,p,m,f,d,t,n,l,g,k,h,j,q,x,zh,ch,sh,r,z,c,s,y,w"

const finals = """
  a ai an ang ao e ei en eng o ong ou
  i ia ian iang iao ie in ing iong iu
  u ua uai uan uang ue ui un uo ü üan üe ün
  """

// These are other ways to type a syllable, which are read as the standard one.
fn is_variant(initial: Str, final: Str) -> Bool {
  (initial is "j" | "q" | "x" | "y" and final.starts_with("ü"))
    or (initial is "l" | "n" and final == "ue")
}

fn is_read_as_one_syllable(spelling: Str) -> Bool {
  to_numbers(spelling, neutral: :five).text.count("5") == 1
}

test "an initial and a final are read as one syllable only if some character is read that way" {
  for initial in initials.split(',') {
    for final in finals.words() {
      spelling = initial + final
      is_legal = attested.has(spelling) or is_variant(initial, final)
      expect is_read_as_one_syllable(spelling) == is_legal
      expect is_read_as_one_syllable(spelling + "r") == is_legal
    }
  }
}
