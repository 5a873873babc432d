// Typing that could mean two things. People trust whatever isn't reported, so each word here has to
// come out right or be refused.

import pinyin { Conversion, to_marks, to_numbers }
import unicode
import ../src/inventory
import ./helpers {
  all_conversions, expect_refused, raised_and_lowered_digits, spellings, unreported,
}

test "a raised digit makes its word unreadable" { expect_refused(each("ni³hao³", "ni3hao3²")) }

test "raised digits with no letter are a number" {
  expect to_marks("ni3hao3 10²") == unreported("nǐhǎo 10²")
}

test "a lowered digit makes its word unreadable" { expect_refused(each("ni₃hao₃", "ni3hao3₂")) }

test "a circled digit is punctuation" { expect to_marks("①hao3 ②hao4") == unreported("①hǎo ②hào") }

test "each raised or lowered digit is treated as a full-width one is, wherever it is in a text" {
  digit = Text.from_chars([each(raised_and_lowered_digits)])
  chars = "ni3 hǎo ma, Xi1'an1 nu:3 lu: ‘na3r5’ di4-10 好".char_list()
  for at in 0..=chars.size {
    wide = Text.from_chars(chars[..at] + ['３'] + chars[at..])
    expected = all_conversions(wide).map(conversion => Conversion {
      text: conversion.text.replace("３", digit),
      unreadable: conversion.unreadable.map(word => word.replace("３", digit)),
    })

    expect all_conversions(wide.replace("３", digit)) == expected
  }
}

test "the syllable e can't have the suffix -r after its number" {
  expect_refused(each("e2r5", "e2r", "E2R0", "fei1e2r5", "e5r", "e2rzi5", "e2r'a", "tiane2r5"))
}

test "an e and an r are still read in any other order or syllable" {
  expect to_marks("er2, e2 r5, ge1r5, e4ren2") == unreported("ér, é r, gēr, èrén")
  expect to_marks("xie2r5 a1r e4ran fei1er2") == unreported("xiér ār èran fēi'ér")
}

test "a syllable with the suffix -r survives the round trip, or is refused if it spells another" {
  (before, after) = each(("", ""), ("fei1", ""), ("", "men5"), ("fei1", "men5"))
  suffix = each("r", "r5", "R0")
  for stem in spellings.filter(spelling => spelling != "er") {
    for cased in [stem, unicode.upper(stem)] {
      for tone in 0..=5 {
        typed = "{before}{cased}{tone}{suffix}{after}"
        if inventory.syllables.has("{stem}r") {
          expect_refused(typed)
        } else {
          back = to_numbers(to_marks(typed).text, neutral: :five).text.replace("'", "")
          expect back == "{before}{cased}{suffix[..1]}{if tone == 0 { 5 } else { tone }}{after}"
        }
      }
    }
  }
}

// Looking for another division would turn "tiane2r5" into ti-a-ner2, and report nothing.
test "the suffix -r doesn't change whether an e is read as a syllable of its own" {
  for first in spellings {
    if to_marks("{first}e5").text.ends_with("'e") {
      expect_refused("{first}e2r5")
      expect_refused("{first}e5r5")
    } else {
      plain = to_marks("{first}e2").text
      expect to_marks("{first}e2r5") == unreported("{plain}r")
    }
  }
}

test "an interjection with a number can't start a longer word" { expect_refused("m2sha2") }

// These are the limits that README.md lists, each with what it says to type instead.
test "typing that could mean two things is read one way, and the other can be typed too" {
  expect to_marks("wo3 hen3 hao3", :spoken) == unreported("wó hén hǎo")
  expect to_marks("wo3, hen3 hao3", :spoken) == unreported("wǒ, hén hǎo")
}
