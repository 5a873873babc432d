// A tone mark on the wrong vowel, or on a syllable that has a number too.

import pinyin { to_marks }
import unicode
import ./helpers { expect_refused, spellings, unreported, with_suffix }

test "a misplaced mark is still mended, and the styles can still be mixed" {
  expect to_marks("xìe xī'an1 xi1ān nǐhao3 nǚer") == unreported("xiè xī'ān xī'ān nǐhǎo nǚ'er")
}

test "a number after a marked syllable doesn't split it in two" {
  word = each("hǎo3", "xiǎo3jie", "yào5", "MĀO1", "hǎor3", "hǎo3r")
  expect_refused(word)
}

test "a misplaced mark and a number don't make two syllables" {
  expect_refused(each("xìe4", "xìe5", "xìe0", "xìe4r", "Zhōnggúo2", "xīan1", "kěai4", "hǎo3"))
}

test "no syllable is read if it has both its mark and a number, wherever it is in a word" {
  (before, after) = each(("", ""), ("ni3", "ma"), ("nǐ", "rén"))
  for stem in spellings {
    for spelling in [stem, unicode.upper(stem), with_suffix(stem)] {
      for tone in 1..=4 {
        marked = to_marks("{spelling}{tone}").text
        for number in 0..=5 {
          word = "{before}{marked}{number}{after}"
          expect_refused(word)
        }
      }
    }
  }
}

test "a syllable with a number is refused, whichever of its letters has a mark" {
  (mark, number) = (each('\u{304}', '\u{301}', '\u{30c}', '\u{300}'), each(0..=5))
  for letters in spellings.map(spelling => spelling.char_list()) {
    for at in 1..=letters.size {
      marked = unicode.nfc(Text.from_chars(letters[..at] + [mark] + letters[at..]))
      expect_refused("{marked}{number}")
      expect_refused("nǐ{marked}r{number}ma")
    }
  }
}
