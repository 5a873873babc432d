// A ‘ that was punctuation before a typed word is still punctuation before its new spelling.

import ../accents { decomposed }
import ../division { is_division, spells }
import ../pieces { starts_like_a_e_or_o }
import ../syllable { Syllable }
import ../typing { TypedLetter, letters_of, typed_by }

pub spec fn is_a_e_or_o(letter: Char) -> Bool {
  letter is 'a' | 'e' | 'ê' | 'o' | 'A' | 'E' | 'Ê' | 'O'
}

// Whether a word starts with a, e or o depends only on its syllables, and not on how they're typed.
pub proof fn first_syllable_decides(typed: [Char], word: [TypedLetter], syllables: [Syllable]) {
  require letters_of(typed) == some(word), is_division(syllables, word, 0), not syllables.is_empty()
  claim starts_like_a_e_or_o(typed) == is_a_e_or_o(syllables[0].letters[0])

  first_key_decides(decomposed(typed), word)
  unfold spells(word[0..syllables[0].letters.size], syllables[0])
  prove typed == [typed[0]] + typed[1..]
}

proof fn first_key_decides(keys: [Char], word: [TypedLetter]) {
  require typed_by(keys) == some(word)
  decreases keys.size
  claim keys.is_empty() == word.is_empty()
  claim if keys.first() is some(key) and word.first() is some(first) {
    (key is 'a' | 'e' | 'o' | 'A' | 'E' | 'O') == is_a_e_or_o(first.letter)
  }

  if not keys.is_empty() and typed_by(keys[..keys.size - 1]) is some(before) {
    first_key_decides(keys[..keys.size - 1], before)
  }
}
