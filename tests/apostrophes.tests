// Whether a missing apostrophe is supplied, or its word is refused as a likely slip.

import pinyin { Conversion, to_marks, to_numbers, to_parts }
import unicode
import ../src/inventory
import ./helpers { Toning, expect_refused, marks, numbers, spellings, typed_with, unreported }

test "an apostrophe is still added after a tone, or before a syllable with none" {
  expect to_marks("tian1e2 tian'e2 hao3de5a1 hao3dea5 Tiananmen kěài nver2")
    == unreported("tiān'é tian'é hǎode'ā hǎode'a Tian'anmen kě'ài nüér")
  expect to_marks("na3ra1") == unreported("nǎr'ā")
  expect to_marks("hao3 de5 a1", spacing: :joined) == unreported("hǎode'ā")
}

test "a syllable keeps its mark when a toneless one follows with no apostrophe" {
  expect marks("nǚer yúer Nǔerhāchì gǔao") == "nǚ'er yú'er Nǔ'erhāchì gǔ'ao"
  expect numbers("nǚer") == "nü3'er"
}

// The exception is a pair that spells one of the chart's syllables. That's taken for a mark on the
// wrong vowel, as in "gúo".
test "a marked syllable that ends in a vowel is kept apart from a toneless a, e or o" {
  is_upper = each(false, true)
  for first in spellings.filter(spelling => spelling.bytes is not [.., 'n' | 'g' | 'r']) {
    for second in spellings.filter(spelling => "aeo".has(spelling[0])) {
      both = first + second
      if inventory.syllables.has(both) or both is "lue" | "nue" { continue }
      for tone in 1..=4 {
        lower = to_marks("{first}{tone}").text + "'" + second
        standard = if is_upper { unicode.upper(lower) } else { lower }
        expect to_marks(standard.replace("'", "")).text == standard
      }
    }
  }
}

test "a toneless syllable needs an apostrophe before an a, e or o with a tone" {
  expect_refused(each("tiane2", "hao3dea1"))
}

table needs_typed_apostrophe(before: Toning, after: Toning) -> Bool {
  :bare   | :marked or :numbered        => true
  :marked | :numbered or :five or :zero => true
  _       | _                           => false
}

test "a missing apostrophe is refused or supplied by how the tones beside it are typed" {
  set_time_limit(120s)
  for first in spellings {
    for second in spellings.filter(spelling => "aeo".has(spelling[0])) {
      // Some pairs divide another way, as xi and an do.
      if to_marks(first + second).text != "{first}'{second}" { continue }
      for before in Toning.all {
        for after in Toning.all {
          (head, tail) = (typed_with(first, before), typed_with(second, after))
          mended = unreported("{to_marks(head).text}'{to_marks(tail).text}")
          expect to_marks("{head}'{tail}") == mended
          if needs_typed_apostrophe(before, after) {
            expect_refused(head + tail)
          } else {
            expect to_marks(head + tail) == mended
          }
        }
      }
    }
  }
}

test "a misspelled syllable isn't read as two or three" {
  expect_refused(each("xioa3", "xioǎ", "xioa3mao1", "shuei3", "liou2", "duang1", "SHUEI3r"))
}

test "a misspelled syllable joins neither neighbor" {
  expect to_marks("he1 shuei3 ba5", spacing: :joined)
    == Conversion { text: "hē shuei3 ba", unreadable: ["shuei3"] }
}

// Every way to add, change or leave out one letter, or to swap it with the next.
fn misspellings(spelling: Str) -> List<Text> {
  letters = spelling.char_list()
  var all = List<List<Char>>()
  for at in 0..=letters.size {
    (head, tail) = (letters[..at], letters[at..])
    for key in 'a'..='z' {
      all.push(head + [key] + tail)
      if not tail.is_empty() { all.push(head + [key] + tail[1..]) }
    }

    if not tail.is_empty() { all.push(head + tail[1..]) }
    if tail is [first, second, ..] { all.push(head + [second, first] + tail[2..]) }
  }

  all.map(chars => Text.from_chars(chars))
}

test "no slip of one key cuts a syllable's tone off behind an apostrophe" {
  tone = each(1..=4)
  for typed in spellings.flat_map(spelling => misspellings(spelling)) {
    expect to_parts("{typed}{tone}") is not [.., :other(_), :syllable(_)]
  }
}

test "no apostrophe is supplied where the word divides without one" {
  expect to_marks("Xīan, Xī'an, nver2, nv'er2") == unreported("Xiān, Xī'an, nüér, nü'ér")
  expect to_numbers("wǎnān wǎn'ān wan3an1") == unreported("wa3nan1 wan3'an1 wan3'an1")
}

test "a slip isn't reported if it spells other syllables, or only adds a neutral one" {
  expect to_marks("xina3 xian3") == unreported("xinǎ xiǎn")
  expect to_marks("shuei5 shǔei shui5 shuǐ") == unreported("shu'ei shǔ'ei shui shuǐ")
}
