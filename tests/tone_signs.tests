// The tone signs of Zhuyin and the IPA, which make a word unreadable.

import pinyin { Mismatch, pair, to_marks }
import ./helpers {
  Toning, expect_kept_apart, expect_refused, spellings, tone_signs, typed_with, unreported,
}

test "a tone sign makes the word before it unreadable" {
  expect_refused(each("niˇhaoˇ", "maˊ", "ma˧˥", "ni3ˇ", "xiˉ'anˉ", "3ˇge4"))
  expect pair("你好", "niˇhaoˇ") fails Mismatch { characters: some("你"), pinyin: some("niˇhaoˇ") }
}

test "a tone sign never starts a word, and the dot is punctuation" {
  expect to_marks("ㄋㄧˇni3 ˇ ma˙") == unreported("ㄋㄧˇnǐ ˇ ma˙")
  expect pair("你", "ni3 ㄋㄧˇ").map(segment => (segment.characters, segment.syllable?.text))
    == [("你", some("nǐ"))]
}

test "a tone sign belongs to a number or a Latin word too" {
  expect to_marks("3ˇ ge4") == unreported("3ˇ gè")
  expect pair("3", "3ˇ") fails Mismatch { characters: some("3"), pinyin: some("3ˇ") }
  expect pair("Aˇ好", "Aˇ hao3").map(segment => segment.characters) == ["Aˇ", "好"]
}

test "no syllable is given a tone when a tone sign comes after it" {
  sign = each(tone_signs)
  for spelling in spellings {
    for toning in Toning.all {
      typed = typed_with(spelling, toning)
      expect_refused("{typed}{sign}")
      expect_refused("{typed}{sign}ma5")
      expect_kept_apart("ni3", " {sign}", typed)
    }
  }
}
