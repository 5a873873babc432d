// The ways of typing the suffix -r, and those that are refused.

import pinyin { to_marks, to_numbers }
import unicode
import ../src/inventory
import ./helpers { expect_refused, marks, numbers, spellings, unreported }

test "the suffix -r is part of its syllable, wherever the number is typed" {
  expect marks(each("yi4dianr3", "yi4dian3r", "yi4dian3r5")) == "yìdiǎnr"
  expect numbers("yìdiǎnr gēmenr chuāngr wánryìr") == "yi4dianr3 ge1menr chuangr1 wanr2yir4"
}

test "an r that can start the next syllable isn't a suffix" {
  expect numbers("fūren èrén nǎr'a") == "fu1ren e4ren2 nar3'a"
}

test "the suffix -r has no tone of its own, and can't be doubled" {
  expect_refused(each("na3r2", "naŕ", "na3'r", "er2r", "nar3r"))
}

test "the suffix -r may stand apart, if it has no tone" {
  expect marks("na3 r5") == "nǎ r"
  expect_refused("R2")
}

test "the syllable e can't have the suffix -r after its number" {
  expect_refused(each("e2r5", "e2r", "E2R0", "fei1e2r5", "e5r", "e2rzi5", "e2r'a", "tiane2r5"))
}

test "an e and an r are still read in any other order or syllable" {
  expect to_marks("er2, e2 r5, ge1r5, e4ren2") == unreported("ér, é r, gēr, èrén")
  expect to_marks("xie2r5 a1r e4ran fei1er2") == unreported("xiér ār èran fēi'ér")
}

test "a syllable with the suffix -r survives the round trip, or is refused if it spells another" {
  (before, after) = each(("", ""), ("fei1", ""), ("", "men5"), ("fei1", "men5"))
  suffix = each("r", "r5", "R0")
  for stem in spellings.filter(spelling => spelling != "er") {
    for cased in [stem, unicode.upper(stem)] {
      for tone in 0..=5 {
        typed = "{before}{cased}{tone}{suffix}{after}"
        if inventory.syllables.has("{stem}r") {
          expect_refused(typed)
        } else {
          back = to_numbers(to_marks(typed).text, neutral: :five).text.replace("'", "")
          expect back == "{before}{cased}{suffix[..1]}{if tone == 0 { 5 } else { tone }}{after}"
        }
      }
    }
  }
}

// Looking for another division would turn "tiane2r5" into ti-a-ner2, and report nothing.
test "the suffix -r doesn't change whether an e is read as a syllable of its own" {
  for first in spellings {
    if to_marks("{first}e5").text.ends_with("'e") {
      expect_refused("{first}e2r5")
      expect_refused("{first}e5r5")
    } else {
      plain = to_marks("{first}e2").text
      expect to_marks("{first}e2r5") == unreported("{plain}r")
    }
  }
}
