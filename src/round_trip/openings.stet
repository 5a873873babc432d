// A word opens alike in every spelling, so a ‘ or a ： that was punctuation before it still is.

import ../accents { decomposed, parts_of }
import ../division { is_division }
import ../syllable { Syllable }
import ../syllable_reader { spells }
import ../typing { TypedLetter, letters_of, typed_by }

// All that those two can see of the letter after them.
pub spec type Opening = a_or_o | e | other

pub spec fn opening_of(letter: Char) -> Opening {
  if letter is 'ê' | 'Ê' { :e } else { opening_of_key(letter) }
}

spec fn opening_of_key(key: Char) -> Opening {
  match key {
    'a' | 'o' | 'A' | 'O' => :a_or_o
    'e' | 'E' => :e
    else => :other
  }
}

pub spec fn opening(text: [Char]) -> Opening {
  if text.first() is some(char) { opening_of_key(parts_of(char)[0]) } else { :other }
}

// How a word opens depends only on its syllables, and not on how they're typed.
pub proof fn first_syllable_decides(typed: [Char], word: [TypedLetter], syllables: [Syllable]) {
  require letters_of(typed) == some(word), is_division(syllables, word, 0), not syllables.is_empty()
  claim opening(typed) == opening_of(syllables[0].letters[0])

  first_key_decides(decomposed(typed), word)
  unfold spells(word[0..syllables[0].letters.size], syllables[0])
  prove typed == [typed[0]] + typed[1..]
}

proof fn first_key_decides(keys: [Char], word: [TypedLetter]) {
  require typed_by(keys) == some(word)
  decreases keys.size
  claim keys.is_empty() == word.is_empty()
  claim if keys.first() is some(key) and word.first() is some(first) {
    opening_of_key(key) == opening_of(first.letter)
  }

  if not keys.is_empty() and typed_by(keys[..keys.size - 1]) is some(before) {
    first_key_decides(keys[..keys.size - 1], before)
  }
}
