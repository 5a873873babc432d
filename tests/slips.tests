// Typing slips that would add a syllable or lose a tone. People trust whatever isn't reported.

import pinyin { Conversion, Mismatch, pair, to_marks, to_parts }
import unicode
import ./helpers { expect_kept_apart, expect_refused, spellings, tone_signs, unreported }

test "a misspelled syllable isn't read as two or three" {
  expect_refused(each("xioa3", "xioǎ", "xioa3mao1", "shuei3", "liou2", "duang1", "SHUEI3r"))
}

test "a toneless syllable needs an apostrophe before an a, e or o with a tone" {
  expect_refused(each("tiane2", "hao3dea1"))
}

test "a misspelled syllable joins neither neighbor" {
  expect to_marks("he1 shuei3 ba5", spacing: :joined)
    == Conversion { text: "hē shuei3 ba", unreadable: ["shuei3"] }
}

test "an apostrophe is still added after a tone, or before a syllable with none" {
  expect to_marks("tian1e2 tian'e2 hao3de5a1 hao3dea5 Tiananmen kěài nver2")
    == unreported("tiān'é tian'é hǎode'ā hǎode'a Tian'anmen kě'ài nüér")
  expect to_marks("na3ra1") == unreported("nǎr'ā")
  expect to_marks("hao3 de5 a1", spacing: :joined) == unreported("hǎode'ā")
}

// Every way to add, change or leave out one letter, or to swap it with the next.
fn misspellings(spelling: Str) -> List<Text> {
  letters = spelling.char_list()
  var all = List<List<Char>>()
  for at in 0..=letters.size {
    (head, tail) = (letters[..at], letters[at..])
    for key in 'a'..='z' {
      all.push(head + [key] + tail)
      if not tail.is_empty() { all.push(head + [key] + tail[1..]) }
    }

    if not tail.is_empty() { all.push(head + tail[1..]) }
    if tail is [first, second, ..] { all.push(head + [second, first] + tail[2..]) }
  }

  all.map(chars => Text.from_chars(chars))
}

test "no slip of one key cuts a syllable's tone off behind an apostrophe" {
  tone = each(1..=4)
  for typed in spellings.flat_map(spelling => misspellings(spelling)) {
    expect to_parts("{typed}{tone}") is not [.., :other(_), :syllable(_)]
  }
}

test "a misplaced mark and a number don't make two syllables" {
  expect_refused(each("xìe4", "xìe5", "xìe0", "xìe4r", "Zhōnggúo2", "xīan1", "kěai4", "hǎo3"))
}

test "a misplaced mark is still mended, and the styles can still be mixed" {
  expect to_marks("xìe xī'an1 xi1ān nǐhao3 nǚer") == unreported("xiè xī'ān xī'ān nǐhǎo nǚ'er")
}

test "a syllable with a number is refused, whichever of its letters has a mark" {
  (mark, number) = (each('\u{304}', '\u{301}', '\u{30c}', '\u{300}'), each(0..=5))
  for letters in spellings.map(spelling => spelling.char_list()) {
    for at in 1..=letters.size {
      marked = unicode.nfc(Text.from_chars(letters[..at] + [mark] + letters[at..]))
      expect_refused("{marked}{number}")
      expect_refused("nǐ{marked}r{number}ma")
    }
  }
}

// The ways to type a syllable's tone, or to leave it out.
type Toning = bare | marked | numbered | five | zero

fn typed_with(spelling: Str, toning: Toning) -> Text {
  match toning {
    :bare => spelling
    :marked => to_marks("{spelling}4").text
    :numbered => "{spelling}2"
    :five => "{spelling}5"
    :zero => "{spelling}0"
  }
}

table needs_typed_apostrophe(before: Toning, after: Toning) -> Bool {
  :bare   | :marked or :numbered        => true
  :marked | :numbered or :five or :zero => true
  _       | _                           => false
}

test "a missing apostrophe is refused or supplied by how the tones beside it are typed" {
  set_time_limit(120s)
  for first in spellings {
    for second in spellings.filter(spelling => "aeo".has(spelling[0])) {
      // Some pairs divide another way, as xi and an do.
      if to_marks(first + second).text != "{first}'{second}" { continue }
      for before in Toning.all {
        for after in Toning.all {
          (head, tail) = (typed_with(first, before), typed_with(second, after))
          mended = unreported("{to_marks(head).text}'{to_marks(tail).text}")
          expect to_marks("{head}'{tail}") == mended
          if needs_typed_apostrophe(before, after) {
            expect_refused(head + tail)
          } else {
            expect to_marks(head + tail) == mended
          }
        }
      }
    }
  }
}

test "a tone sign makes the word before it unreadable" {
  expect_refused(each("niˇhaoˇ", "maˊ", "ma˧˥", "ni3ˇ", "xiˉ'anˉ", "3ˇge4"))
  expect pair("你好", "niˇhaoˇ") fails Mismatch { characters: some("你"), pinyin: some("niˇhaoˇ") }
}

test "a tone sign never starts a word, and the dot is punctuation" {
  expect to_marks("ㄋㄧˇni3 ˇ ma˙") == unreported("ㄋㄧˇnǐ ˇ ma˙")
  expect pair("你", "ni3 ㄋㄧˇ").map(segment => (segment.characters, segment.syllable?.text))
    == [("你", some("nǐ"))]
}

test "a tone sign belongs to a number or a Latin word too" {
  expect to_marks("3ˇ ge4") == unreported("3ˇ gè")
  expect pair("3", "3ˇ") fails Mismatch { characters: some("3"), pinyin: some("3ˇ") }
  expect pair("Aˇ好", "Aˇ hao3").map(segment => segment.characters) == ["Aˇ", "好"]
}

test "no syllable is given a tone when a tone sign comes after it" {
  sign = each(tone_signs)
  for spelling in spellings {
    for toning in Toning.all {
      typed = typed_with(spelling, toning)
      expect_refused("{typed}{sign}")
      expect_refused("{typed}{sign}ma5")
      expect_kept_apart("ni3", " {sign}", typed)
    }
  }
}
