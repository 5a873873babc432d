// A word that has all its apostrophes can be divided in only one way without adding more.

import ../division {
  is_best_division, is_division, is_read_at, missing_apostrophes, missing_at, spells,
}
import ../inventory { has_clear_edges, lower, shape_of_legal }
import ../syllable { Syllable, is_vowel }
import ../typing { TypedLetter }

pub spec fn is_clear_division(syllables: [Syllable], word: [TypedLetter], start: Int) -> Bool {
  is_division(syllables, word, start) and missing_apostrophes(syllables, word, start) == 0
}

pub proof fn clear_division_is_chosen(clear: [Syllable], chosen: [Syllable], word: [TypedLetter]) {
  require clear.size <= 1 << 48, is_clear_division(clear, word, 0), is_best_division(chosen, word)
  claim chosen == clear

  only_one_is_clear(clear, chosen, word, 0)
}

proof fn only_one_is_clear(a: [Syllable], b: [Syllable], word: [TypedLetter], start: Int) {
  require is_clear_division(a, word, start), is_clear_division(b, word, start)
  decreases a.size
  claim a == b

  if not a.is_empty() and not b.is_empty() {
    first_is_no_shorter(a, b, word, start)
    first_is_no_shorter(b, a, word, start)
    end = start + a[0].letters.size
    division.spells_only_one(word[start..end], a[0], b[0])
    only_one_is_clear(a[1..], b[1..], word, end)
  }
}

// If b's first syllable were longer, it would take the n, g or r that starts a's second. The vowel
// after that would then start a syllable of b, with no apostrophe.
proof fn first_is_no_shorter(a: [Syllable], b: [Syllable], word: [TypedLetter], start: Int) {
  require is_clear_division(a, word, start), is_clear_division(b, word, start)
  require not a.is_empty(), not b.is_empty()
  claim a[0].letters.size >= b[0].letters.size

  size = a[0].letters.size
  end = start + size
  if size < b[0].letters.size {
    prove is_clear_division(a[1..], word, end)
    prove is_clear_division(b[1..], word, start + b[0].letters.size)
    prove a.size > 1 and is_read_at(a[1], word, end) and missing_at(word, end) == 0
    shape_in_word(a[0], word, start)
    shape_in_word(a[1], word, end)
    shape_in_word(b[0], word, start)
    prove has_edges(word, start, end) and has_edges(word, end, end + a[1].letters.size)
    prove has_edges(word, start, start + b[0].letters.size)
    prove not word[end - 1].has_apostrophe and not is_vowel(word[end].letter)
    prove lower(word[end].letter) is 'n' | 'g' | 'r'
    prove a[1].letters.size > 1 and is_vowel(word[end + 1].letter) and not word[end].has_apostrophe
    prove b[0].letters.size == size + 1
    prove b.size > 1 and is_read_at(b[1], word, end + 1) and missing_at(word, end + 1) == 0
    shape_in_word(b[1], word, end + 1)
  }
}

// `has_clear_edges`, for a part of a typed word.
spec fn has_edges(word: [TypedLetter], start: Int, end: Int) -> Bool {
  require 0 <= start < end <= word.size

  lower(word[start].letter) is not 'i' | 'u' | 'ü' | 'ê'
    and (any at in start..end { is_vowel(word[at].letter) })
    and (lower(word[start].letter) is not 'n' | 'g' | 'r'
      or (start + 1 < end and is_vowel(word[start + 1].letter)))
    and every vowel in start..end {
      every at in vowel + 1..end {
        if is_vowel(word[vowel].letter) {
          if is_vowel(word[at].letter) {
            is_vowel(word[at - 1].letter)
          } else {
            lower(word[at].letter) is 'n' | 'g' | 'r'
          }
        }
      }
    }
}

proof fn shape_in_word(syllable: Syllable, word: [TypedLetter], start: Int) {
  require is_read_at(syllable, word, start)

  spec end = start + syllable.letters.size
  claim every at in start..end - 1 { not word[at].has_apostrophe }
  claim has_edges(word, start, end)
    or (end - start == word.size
      and (word.size == 1 or every each in word { not is_vowel(each.letter) }))

  spelling = syllable.letters.map(lower)
  shape_of_legal(syllable.letters, syllable.tone, end - start == word.size)
  unfold spells(word[start..end], syllable)
  prove spelling[0] == lower(word[start].letter)
  prove every at in start..end {
    is_vowel(spelling[at - start]) == is_vowel(word[at].letter)
      and (is_vowel(word[at].letter) or spelling[at - start] == lower(word[at].letter))
  }

  if has_clear_edges(spelling) and spelling.find_where(is_vowel) is some(first) {
    prove is_vowel(word[start + first].letter)
    prove has_edges(word, start, end)
  }
}
