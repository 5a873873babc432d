// Raised, lowered, full-width and circled digits, none of which is a tone number.

import pinyin { Conversion, to_marks }
import ./helpers { all_conversions, expect_refused, raised_and_lowered_digits, unreported }

test "a raised digit makes its word unreadable" { expect_refused(each("ni³hao³", "ni3hao3²")) }

test "raised digits with no letter are a number" {
  expect to_marks("ni3hao3 10²") == unreported("nǐhǎo 10²")
}

test "a lowered digit makes its word unreadable" { expect_refused(each("ni₃hao₃", "ni3hao3₂")) }

test "a circled digit is punctuation" { expect to_marks("①hao3 ②hao4") == unreported("①hǎo ②hào") }

test "each raised or lowered digit is treated as a full-width one is, wherever it is in a text" {
  digit = Text.from_chars([each(raised_and_lowered_digits)])
  chars = "ni3 hǎo ma, Xi1'an1 nu:3 lu: ‘na3r5’ di4-10 好".char_list()
  for at in 0..=chars.size {
    wide = Text.from_chars(chars[..at] + ['３'] + chars[at..])
    expected = all_conversions(wide).map(conversion => Conversion {
      text: conversion.text.replace("３", digit),
      unreadable: conversion.unreadable.map(word => word.replace("３", digit)),
    })

    expect all_conversions(wide.replace("３", digit)) == expected
  }
}
