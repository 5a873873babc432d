// A word of legal syllables, written in either style, reads back as the same syllables and tones.

import ../division { divide, max_list_size, missing_at }
import ../doubts { counts_as_doubtful }
import ../inventory { is_legal, is_standard, lower }
import ../pieces { Kind, Piece, is_kind_of, is_letter_or_digit, is_word }
import ../syllable { Style, Syllable, mark_position, starts_with_a_e_or_o, written, written_word }
import ../syllable_reader { spells }
import ../typing { TypedLetter, letters_of }
import ./boundaries { clear_division_is_chosen, is_clear_division }
import ./letters as spelling { are_writable, is_one_word, shown, shown_join, shown_letter }

pub spec fn is_legal_piece(piece: Piece) -> Bool {
  if piece.kind is :pinyin(syllables) { is_legal_word(syllables) }
}

pub spec fn is_legal_word(syllables: [Syllable]) -> Bool {
  not syllables.is_empty() and are_legal(syllables, syllables.size == 1)
}

pub spec fn are_legal(syllables: [Syllable], is_whole_word: Bool) -> Bool {
  every each in syllables { is_legal(each.letters, each.tone, is_whole_word) }
}

pub proof fn word_reads_back(syllables: [Syllable], style: Style, kind: Kind) {
  require syllables.size <= max_list_size, is_legal_word(syllables)
  require is_kind_of(kind, written_word(syllables, style))
  claim kind is :pinyin(found) and found == syllables

  word = typed_word(syllables, style)
  word_is_written(syllables, style)
  if word.size <= max_list_size and divide(word) is some(chosen) {
    clear_division_is_chosen(syllables, chosen, word)
  }

  if kind is :pinyin(chosen) { clear_division_is_chosen(syllables, chosen, word) }
}

pub proof fn word_is_written(syllables: [Syllable], style: Style) {
  require is_legal_word(syllables)

  spec chars = written_word(syllables, style)
  claim is_one_word(chars) and is_word(chars)
  claim letters_of(chars) == some(typed_word(syllables, style))
  claim is_clear_division(syllables, typed_word(syllables, style), 0)
  claim not counts_as_doubtful(syllables, typed_word(syllables, style), 0)

  typed_word_is_clear(syllables, style, typed_word(syllables, style), 0, syllables.size == 1)
  typed_word_is_shown(syllables, style)
  typed_word_is_writable(syllables, style, syllables.size == 1)
  spelling.letters_read_back(typed_word(syllables, style))
  spelling.shown_is_one_word(typed_word(syllables, style))
  prove not is_letter_or_digit(':')
}

// The letters that a written word is read as.
pub spec fn typed_word(syllables: [Syllable], style: Style) -> [TypedLetter] {
  claim result.size >= syllables.size
  claim if syllables.first() is some(head) { result[0].letter == head.letters[0] }

  first = syllables.first() else return []
  typed_syllable(first, style, starts_with_a_e_or_o(syllables[1..]))
    + typed_word(syllables[1..], style)
}

pub spec fn typed_syllable(
  syllable: Syllable,
  style: Style,
  has_apostrophe: Bool,
) -> [TypedLetter] {
  opaque

  claim result.size == syllable.letters.size
  claim every at, each in result { each == typed_letter(syllable, style, has_apostrophe, at) }

  range_list(0, syllable.letters.size).map(at => typed_letter(syllable, style, has_apostrophe, at))
}

spec fn typed_letter(
  syllable: Syllable,
  style: Style,
  has_apostrophe: Bool,
  at: Int,
) -> TypedLetter {
  shows_tone = syllable.tone is not :neutral or style == :numbers(:five)
  is_last = at == syllable.letters.size - 1
  is_marked = style is :marks and mark_position(syllable.letters) is some(place) and place == at
  TypedLetter {
    letter: syllable.letters.get(at) else ' ',
    mark: if shows_tone and is_marked { syllable.tone } else { none },
    number: if shows_tone and is_last and style is :numbers(_) { syllable.tone } else { none },
    has_apostrophe: is_last and has_apostrophe,
  }
}

proof fn typed_word_is_shown(syllables: [Syllable], style: Style) {
  claim shown(typed_word(syllables, style)) == written_word(syllables, style)

  if syllables.first() is some(first) {
    has_apostrophe = starts_with_a_e_or_o(syllables[1..])
    typed_word_is_shown(syllables[1..], style)
    typed_syllable_is_shown(first, style, has_apostrophe)
  }
}

// Only the marked letter and the last one are shown as more than themselves.
proof fn typed_syllable_is_shown(syllable: Syllable, style: Style, has_apostrophe: Bool) {
  spec typed = typed_syllable(syllable, style, has_apostrophe)
  claim shown(typed)
    == if has_apostrophe { written(syllable, style) + ['\''] } else { written(syllable, style) }

  last = typed.size - 1
  marked = mark_position(syllable.letters) else last
  bare_letters_are_shown(typed[..marked + 1], syllable.letters[..marked])
  unfold written(syllable, style)
  if marked < last {
    bare_letters_are_shown(typed[marked + 1..], syllable.letters[marked + 1..last])
    shown_join(typed[..marked + 1], typed[marked + 1..])
    prove shown(typed)
      == syllable.letters[..marked]
        + shown_letter(typed[marked])
        + syllable.letters[marked + 1..last]
        + shown_letter(typed[last])
  } else {
    prove shown(typed) == syllable.letters[..last] + shown_letter(typed[last])
  }

  cases style is :marks, syllable.tone is :neutral, has_apostrophe
}

proof fn bare_letters_are_shown(typed: [TypedLetter], bare: [Char]) {
  require typed.size == bare.size + 1
  require every at, letter in bare { typed[at] == TypedLetter { letter } }
  claim shown(typed) == bare + shown_letter(typed[bare.size])

  prove typed == [typed[0]] + typed[1..]

  if not bare.is_empty() { bare_letters_are_shown(typed[1..], bare[1..]) }
}

proof fn typed_word_is_writable(syllables: [Syllable], style: Style, is_whole_word: Bool) {
  require are_legal(syllables, is_whole_word)

  spec word = typed_word(syllables, style)
  claim are_writable(word)
  claim if not word.is_empty() {
    word[0].letter is not 'u' | 'U' | 'ü' | 'Ü' and not word[word.size - 1].has_apostrophe
  }

  if syllables.first() is some(first) {
    typed_word_is_writable(syllables[1..], style, is_whole_word)
    typed_syllable_is_read(first, style, starts_with_a_e_or_o(syllables[1..]))
  }
}

proof fn typed_syllable_is_read(syllable: Syllable, style: Style, has_apostrophe: Bool) {
  require is_standard(syllable.letters.map(lower))

  spec typed = typed_syllable(syllable, style, has_apostrophe)
  claim are_writable(typed) and typed[0].letter is not 'u' | 'U' | 'ü' | 'Ü'
  claim spells(typed, syllable)

  prove typed.map(each => each.letter) == syllable.letters
  prove every at, each in typed { lower(each.letter) == syllable.letters.map(lower)[at] }
  prove typed[typed.size - 1] == typed_letter(syllable, style, has_apostrophe, typed.size - 1)
  prove if mark_position(syllable.letters) is some(at) {
    typed[at] == typed_letter(syllable, style, has_apostrophe, at)
  }

  unfold spells(typed, syllable)
}

proof fn typed_word_is_clear(
  syllables: [Syllable],
  style: Style,
  word: [TypedLetter],
  start: Int,
  is_whole_word: Bool,
) {
  require 0 <= start <= word.size, word[start..] == typed_word(syllables, style)
  require are_legal(syllables, is_whole_word), missing_at(word, start) == 0
  require if is_whole_word and not syllables.is_empty() { start == 0 and syllables.size == 1 }
  decreases syllables.size
  claim is_clear_division(syllables, word, start)
  claim not counts_as_doubtful(syllables, word, start)

  if syllables.first() is some(first) {
    has_apostrophe = starts_with_a_e_or_o(syllables[1..])
    end = start + first.letters.size
    typed_syllable_is_read(first, style, has_apostrophe)
    typed_word_is_clear(syllables[1..], style, word, end, is_whole_word)
  }
}
