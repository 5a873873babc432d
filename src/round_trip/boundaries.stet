// A word that has all its apostrophes can be divided in only one way without adding more.

import ../division {
  is_best_division, is_division, is_read_at, max_list_size, missing_apostrophes, missing_at,
}
import ../inventory { has_clear_edges, lower }
import ../syllable { Syllable, is_vowel }
import ../typing { TypedLetter }

pub spec fn is_clear_division(syllables: [Syllable], word: [TypedLetter], start: Int) -> Bool {
  is_division(syllables, word, start) and missing_apostrophes(syllables, word, start) == 0
}

pub proof fn clear_division_is_chosen(clear: [Syllable], chosen: [Syllable], word: [TypedLetter]) {
  require clear.size <= max_list_size
  require is_clear_division(clear, word, 0), is_best_division(chosen, word)
  claim chosen == clear

  only_one_is_clear(clear, chosen, word, 0)
}

proof fn only_one_is_clear(a: [Syllable], b: [Syllable], word: [TypedLetter], start: Int) {
  require is_clear_division(a, word, start), is_clear_division(b, word, start)
  decreases a.size
  claim a == b

  if not a.is_empty() and not b.is_empty() {
    first_is_no_shorter(a, b, word, start)
    first_is_no_shorter(b, a, word, start)
    end = start + a[0].letters.size
    only_one_is_clear(a[1..], b[1..], word, end)
  }
}

// If b's first syllable were longer, it would take the n, g or r that starts a's second. The vowel
// after that would then start a syllable of b, with no apostrophe.
proof fn first_is_no_shorter(a: [Syllable], b: [Syllable], word: [TypedLetter], start: Int) {
  require is_clear_division(a, word, start), is_clear_division(b, word, start)
  require not a.is_empty(), not b.is_empty()
  claim a[0].letters.size >= b[0].letters.size

  size = a[0].letters.size
  end = start + size
  if size < b[0].letters.size {
    prove is_clear_division(b[1..], word, start + b[0].letters.size)
    shape_in_word(a[0], word, start)
    shape_in_word(a[1], word, end)
    shape_in_word(b[0], word, start)

    // No apostrophe is inside b's syllable, so a's second starts with a consonant that can end one.
    prove lower(word[end].letter) is 'n' | 'g' | 'r'

    // A vowel follows that consonant, so b's syllable can go no further.
    prove b[0].letters.size == size + 1
    shape_in_word(b[1], word, end + 1)
  }
}

// `has_clear_edges`, for a part of a typed word.
spec fn has_edges(word: [TypedLetter], start: Int, end: Int) -> Bool {
  require 0 <= start < end <= word.size

  lower(word[start].letter) is not 'i' | 'u' | 'ü' | 'ê'
    and (any at in start..end { is_vowel(word[at].letter) })
    and (lower(word[start].letter) is not 'n' | 'g' | 'r'
      or (start + 1 < end and is_vowel(word[start + 1].letter)))
    and every vowel in start..end {
      every at in vowel + 1..end {
        if is_vowel(word[vowel].letter) {
          if is_vowel(word[at].letter) {
            is_vowel(word[at - 1].letter)
          } else {
            lower(word[at].letter) is 'n' | 'g' | 'r'
          }
        }
      }
    }
}

proof fn shape_in_word(syllable: Syllable, word: [TypedLetter], start: Int) {
  require is_read_at(syllable, word, start)

  spec end = start + syllable.letters.size
  claim every at in start..end - 1 { not word[at].has_apostrophe }
  claim has_edges(word, start, end)
    or (end - start == word.size
      and (word.size == 1 or every each in word { not is_vowel(each.letter) }))

  spelling = syllable.letters.map(lower)
  prove spelling[0] == lower(word[start].letter)
  prove every at in start..end {
    is_vowel(spelling[at - start]) == is_vowel(word[at].letter)
      and (is_vowel(word[at].letter) or spelling[at - start] == lower(word[at].letter))
  }

  if has_clear_edges(spelling) and spelling.find_where(is_vowel) is some(first) {
    prove is_vowel(word[start + first].letter)
  }
}
