test "a number and an apostrophe belong to the letter before them" {
  expect read_letters("Xi1'a".char_list()) == some([
    TypedLetter { letter: 'X' },
    TypedLetter { letter: 'i', number: :first, has_apostrophe: true },
    TypedLetter { letter: 'a' },
  ])
}

test "a marked ü is one letter, however its accents are encoded" {
  word = each("ǚ", "ü\u{30c}", "u\u{308}\u{30c}", "ǔ\u{308}", "ü\u{306}")
  expect read_letters(word.char_list()) == some([TypedLetter { letter: 'ü', mark: :third }])
}

test "signs that pinyin doesn't have, or that are out of place, are refused" {
  word = each("ña", "ä", "ß", "a6", "a12", "3ge", "a'1", "a''a", "a'", "ǎ\u{301}", "a1\u{301}")
  expect read_letters(word.char_list()) is none
}
