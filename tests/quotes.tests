// Whether a quote is punctuation, or an apostrophe inside a word.

import pinyin { Conversion, to_marks, to_numbers }
import unicode
import ./helpers { assigned_chars, expect_refused, unreported }

test "an opening quote ends a word, and is kept" {
  expect to_marks("shuo1‘ni3hao3’") == unreported("shuō‘nǐhǎo’")
  expect to_numbers("shuō‘nǐhǎo’") == unreported("shuo1‘ni3hao3’")
  expect to_marks("xie3‘hao3’", :spoken) == unreported("xiě‘hǎo’")
  expect to_marks("xie3‘3’") == unreported("xiě‘3’")
}

test "‘ is still an apostrophe before a, e or o, and the others are before any letter" {
  expect to_marks("Xi1‘an1 XĪ‘ĀN ni3’hao3") == unreported("Xī'ān XĪ'ĀN nǐhǎo")
  expect to_marks("ni3'hao3 ni3ʼhao3 Xi1‘a\u{304}n") == unreported("nǐhǎo nǐhǎo Xī'ān")
}

test "a quote that could be an apostrophe is read as one, unless a space precedes it" {
  expect to_marks("shuo1‘ai4’, shuo1 ‘ai4’") == unreported("shuō'ài’, shuō ‘ài’")
  expect to_marks("shuo1'ni3', shuo1 'ni3'") == unreported("shuōnǐ', shuō 'nǐ'")
}

test "a ‘ separates what's on either side of it, unless an a, e or o of any kind comes next" {
  set_time_limit(120s)
  for char in assigned_chars() {
    quoted = "{char}o3"
    if "aeoAEO".has(unicode.nfd(quoted)[0]) {
      as_apostrophe = to_marks("ni3'{quoted}")
      if as_apostrophe.unreadable.is_empty() {
        expect to_marks("ni3‘{quoted}") == as_apostrophe
      } else {
        expect_refused("ni3‘{quoted}")
      }
    } else {
      alone = to_marks(quoted, :spoken)
      expect to_marks("ni3‘{quoted}", :spoken) == Conversion { ..alone, text: "nǐ‘{alone.text}" }
    }
  }
}
