// The interjections m, n, ng, hm, hng and ê, which are legal only as whole words.

import ./helpers { expect_refused, marks, numbers }

test "interjections without an ordinary vowel are converted both ways" {
  numbered = "m2 m4 N3 ng4 hm hng1 ê1 Ê2"
  marked = "ḿ m\u{300} Ň ǹg hm hn\u{304}g ê\u{304} Ế"
  expect marks(numbered) == marked
  expect numbers(marked) == numbered
}

test "those interjections aren't legal inside a longer word" {
  expect_refused(each("a1n5", "n2ge", "ham", "mê1"))
}

test "an interjection with a number can't start a longer word" { expect_refused("m2sha2") }
