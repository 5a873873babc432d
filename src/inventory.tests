fn is_listed(spelling: Str) -> Bool { is_syllable(spelling.char_list()) }

test is_listed {
  "a"      => true
  "zhuang" => true
  "lüe"    => true
  "er"     => true
  "dianr"  => true
  "err"    => false
  ""       => false
  "i"      => false
  "zh"     => false
  "gi"     => false
  "bü"     => false
  "nihao"  => false
}

test "the chart lists no syllable twice" { expect syllables.size == chart.words().count() }

// That's why a, e and o are the only vowels that need an apostrophe.
test "no syllable starts with i, u or ü" {
  for spelling in syllables {
    expect not ["i", "u", "ü"].any(vowel => spelling.starts_with(vowel))
  }
}

test "no syllable has more than max_letters, even with the suffix -r" {
  expect syllables.all(spelling => spelling.char_count() + 1 <= max_letters)
}
