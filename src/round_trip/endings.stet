// A word ends alike in every spelling, so a : or a ： that was punctuation after it still is.

import ../accents { decomposed }
import ../division { is_division, is_read_at }
import ../inventory { has_clear_edges, lower, shape_of_legal }
import ../syllable { Syllable, is_vowel }
import ../syllable_reader { spells }
import ../typing { TypedLetter, ends_like_u, ends_with_u, letters_of, may_precede_umlaut, typed_by }

pub spec fn ends_in_neutral_u(syllables: [Syllable]) -> Bool {
  syllables.last() is some(last)
    and last.tone is :neutral
    and last.letters is [.., initial, 'u' | 'U' | 'ü' | 'Ü']
    and may_precede_umlaut(initial)
}

// Whether a word takes a colon depends only on its syllables, and not on how they're typed.
pub proof fn syllables_decide(typed: [Char], word: [TypedLetter], syllables: [Syllable]) {
  require letters_of(typed) == some(word), is_division(syllables, word, 0), not syllables.is_empty()
  claim ends_like_u(decomposed(typed)) == ends_in_neutral_u(syllables)

  keys_with_a_number(decomposed(typed), word)
  no_mark_is_neutral(decomposed(typed))
  last = syllables[syllables.size - 1]
  last_is_read(syllables, word, 0)
  last_syllable_decides(last, word, word.size - last.letters.size)
}

spec fn has_no_tone_or_apostrophe(typed: TypedLetter) -> Bool {
  typed.mark is none and typed.number is none and not typed.has_apostrophe
}

spec fn ends_in_initial(word: [TypedLetter]) -> Bool {
  word.last() is some(last) and has_no_tone_or_apostrophe(last) and may_precede_umlaut(last.letter)
}

spec fn ends_in_u(word: [TypedLetter]) -> Bool {
  word is [.., initial, last]
    and has_no_tone_or_apostrophe(initial)
    and may_precede_umlaut(initial.letter)
    and last.letter is 'u' | 'U' | 'ü' | 'Ü'
    and last.mark is none
    and last.number is none | some(:neutral)
    and not last.has_apostrophe
}

// Each of the next three lemmas looks one key further back.

proof fn keys_with_an_initial(keys: [Char], word: [TypedLetter]) {
  require typed_by(keys) == some(word)
  claim (keys.last() is some(key) and may_precede_umlaut(key)) == ends_in_initial(word)
}

proof fn keys_with_a_u(keys: [Char], word: [TypedLetter]) {
  require typed_by(keys) == some(word)
  decreases keys.size

  spec ends_in_unnumbered_u = ends_in_u(word) and word[word.size - 1].number is none
  claim (keys is [.., initial, 'u' | 'U'] and may_precede_umlaut(initial))
    == (ends_in_unnumbered_u and word[word.size - 1].letter is 'u' | 'U')
  claim ends_with_u(keys) == ends_in_unnumbered_u

  if not keys.is_empty() and typed_by(keys[..keys.size - 1]) is some(before) {
    keys_with_an_initial(keys[..keys.size - 1], before)
    keys_with_a_u(keys[..keys.size - 1], before)
  }
}

proof fn keys_with_a_number(keys: [Char], word: [TypedLetter]) {
  require typed_by(keys) == some(word)
  claim ends_like_u(keys) == ends_in_u(word)

  keys_with_a_u(keys, word)
  if not keys.is_empty() and typed_by(keys[..keys.size - 1]) is some(before) {
    keys_with_a_u(keys[..keys.size - 1], before)
  }
}

pub proof fn no_mark_is_neutral(keys: [Char]) {
  claim if typed_by(keys) is some(word) {
    every each in word { each.mark != some(:neutral) }
  }

  if not keys.is_empty() { no_mark_is_neutral(keys[..keys.size - 1]) }
}

proof fn last_is_read(syllables: [Syllable], word: [TypedLetter], start: Int) {
  require is_division(syllables, word, start)
  decreases syllables.size
  claim if syllables.last() is some(last) { is_read_at(last, word, word.size - last.letters.size) }

  if syllables.first() is some(first) {
    last_is_read(syllables[1..], word, start + first.letters.size)
  }
}

proof fn last_syllable_decides(last: Syllable, word: [TypedLetter], start: Int) {
  require is_read_at(last, word, start), start + last.letters.size == word.size
  require every each in word { each.mark != some(:neutral) }
  require not word[word.size - 1].has_apostrophe
  claim ends_in_u(word) == ends_in_neutral_u([last])

  size = last.letters.size
  spelling = last.letters.map(lower)
  shape_of_legal(last.letters, last.tone, start == 0)
  prove spelling[0] == lower(word[start].letter)
  prove every at in 0..size {
    last.letters[at] == word[start + at].letter
      or (last.letters[at] is 'u' | 'U' | 'ü' | 'Ü'
        and word[start + at].letter is 'u' | 'U' | 'ü' | 'Ü')
  }

  if ends_in_u(word) {
    prove size >= 2 and is_vowel(spelling[size - 1]) and not is_vowel(spelling[size - 2])
    prove every at in 0..size - 1 {
      not is_vowel(spelling[at]) and not is_vowel(last.letters[at])
    }

    // The u is the only vowel, and it has no tone, so the syllable has none.
    prove last.tone is :neutral
  }
}
