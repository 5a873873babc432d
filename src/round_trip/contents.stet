// A text's tones and letters, as someone who knew nothing of words or syllables would list them.
// The round trip would hold even if reading dropped a tone each time, but these lists would differ.

import ../accents { decomposed, decomposed_join }
import ../division { is_division }
import ../joining { is_joined_word }
import ../pieces { Piece, is_kind_of, typed_text, written_piece }
import ../sandhi { only_raises_thirds }
import ../syllable { Style, Syllable, Tone, digit_of }
import ../syllable_reader { spells }
import ../typing { TypedLetter, letters_of, typed_by }
import ./texts { can_be_respelled }
import ./words

pub type Content = tones | letters

// `:tones` lists each of the four tones that's typed, as a number or a mark, in order. `:letters`
// lists the letters from a to z without their accents, leaving out u and v, which can stand for ü.
pub spec fn listed(content: Content, text: [Char]) -> [Char] { in_keys(content, decomposed(text)) }

spec fn in_keys(content: Content, keys: [Char]) -> [Char] {
  keys.flat_map(key => in_key(content, key))
}

spec fn in_key(content: Content, key: Char) -> [Char] {
  match (content, key) {
    (:tones, '1' | '\u{304}') => ['1']
    (:tones, '2' | '\u{301}') => ['2']
    (:tones, '3' | '\u{30c}' | '\u{306}') => ['3']
    (:tones, '4' | '\u{300}') => ['4']
    (:letters, 'a'..='t' | 'w'..='z' | 'A'..='T' | 'W'..='Z') => [key]
    else => []
  }
}

// Whether a word's syllables have just what was typed.
pub spec fn is_listed(content: Content, piece: Piece) -> Bool {
  if piece.kind is :pinyin(syllables) {
    listed(content, piece.typed) == in_syllables(content, syllables)
  }
}

pub proof fn read_piece_is_listed(content: Content, piece: Piece) {
  require is_kind_of(piece.kind, piece.typed)
  claim is_listed(content, piece)

  if piece.kind is :pinyin(syllables) { word_is_listed(content, piece.typed, syllables) }
}

pub proof fn joined_word_is_listed(content: Content, word: Piece, first: Piece, second: Piece) {
  require is_joined_word(word, first, second), words.is_legal_piece(second)
  require is_listed(content, first), is_listed(content, second)
  claim is_listed(content, word)

  decomposed_join(first.typed, [' '])
  decomposed_join(first.typed + [' '], second.typed)
  prove listed(content, word.typed) == listed(content, first.typed) + listed(content, second.typed)
  if word.kind is :pinyin(whole) and first.kind is :pinyin(head) and second.kind is :pinyin(tail) {
    if tail is [suffix] and suffix.letters == ['r'] {
      prove suffix.tone is :neutral  // So no tone is lost when the r becomes a suffix.
      last = head.size - 1
      prove in_syllables(content, head)
        == in_syllables(content, head[..last]) + in_syllable(content, head[last])
    }
  }
}

// `given` is what a text was read as, with any words joined, and `changed` has any spoken tones.
pub proof fn lists_agree(content: Content, given: [Piece], changed: [Piece], style: Style) {
  require given.size == changed.size, content is :letters or given == changed
  require every at, piece in given {
    can_be_respelled(piece) and is_listed(content, piece) and only_raises_thirds(piece, changed[at])
  }

  claim listed(content, changed.flat_map(piece => written_piece(piece, style)))
    == listed(content, typed_text(given))

  if not given.is_empty() {
    // Both texts are their first piece and then the rest. Saying so saves a long search.
    prove typed_text(given) == given[0].typed + typed_text(given[1..])
      and changed.flat_map(piece => written_piece(piece, style))
        == written_piece(changed[0], style)
          + changed[1..].flat_map(piece => written_piece(piece, style))

    lists_agree(content, given[1..], changed[1..], style)
    pieces_agree(content, given[0], changed[0], style)
    decomposed_join(given[0].typed, typed_text(given[1..]))
    decomposed_join(
      written_piece(changed[0], style),
      changed[1..].flat_map(piece => written_piece(piece, style)),
    )
  }
}

proof fn pieces_agree(content: Content, given: Piece, changed: Piece, style: Style) {
  require can_be_respelled(given), is_listed(content, given), only_raises_thirds(given, changed)
  require content is :letters or given == changed
  claim listed(content, written_piece(changed, style)) == listed(content, given.typed)

  if given.kind is :pinyin(before) and changed.kind is :pinyin(after) {
    texts.piece_can_be_replaced(given, changed, style)
    words.word_is_written(after, style)
    word_is_listed(content, written_piece(changed, style), after)
    words_agree(content, before, after)
  }
}

spec fn words_match(content: Content, a: [Syllable], b: [Syllable]) -> Bool {
  a.size == b.size and every at, each in a {
    if content is :tones { each.tone == b[at].tone } else { each.letters == b[at].letters }
  }
}

proof fn words_agree(content: Content, a: [Syllable], b: [Syllable]) {
  require words_match(content, a, b)
  claim in_syllables(content, a) == in_syllables(content, b)

  if not a.is_empty() { words_agree(content, a[1..], b[1..]) }
}

// The rest follows a list from a word's keys, through its letters, to its syllables.

spec fn in_letters(content: Content, word: [TypedLetter]) -> [Char] {
  word.flat_map(each => in_letter(content, each))
}

spec fn in_letter(content: Content, typed: TypedLetter) -> [Char] {
  match content {
    :tones => in_tone(typed.mark else :neutral) + in_tone(typed.number else :neutral)
    :letters => base_of(typed.letter)
  }
}

spec fn in_syllables(content: Content, syllables: [Syllable]) -> [Char] {
  syllables.flat_map(each => in_syllable(content, each))
}

spec fn in_syllable(content: Content, syllable: Syllable) -> [Char] {
  match content {
    :tones => in_tone(syllable.tone)
    :letters => syllable.letters.flat_map(letter => base_of(letter))
  }
}

spec fn in_tone(tone: Tone) -> [Char] {
  if tone is :neutral { [] } else { [digit_of(tone)] }
}

spec fn base_of(letter: Char) -> [Char] {
  match letter {
    'ê' => ['e']
    'Ê' => ['E']
    else => in_key(:letters, letter)
  }
}

proof fn word_is_listed(content: Content, typed: [Char], syllables: [Syllable]) {
  require letters_of(typed) is some(letters) and is_division(syllables, letters, 0)
  claim listed(content, typed) == in_syllables(content, syllables)

  if letters_of(typed) is some(word) {
    keys_are_listed(content, decomposed(typed), word)
    division_is_listed(content, syllables, word, 0)
  }
}

proof fn keys_are_listed(content: Content, keys: [Char], word: [TypedLetter]) {
  require typed_by(keys) == some(word)
  decreases keys.size
  claim in_keys(content, keys) == in_letters(content, word)

  if keys.last() is some(key) and typed_by(keys[..keys.size - 1]) is some(before) {
    keys_are_listed(content, keys[..keys.size - 1], before)
    key_is_listed(content, before, key, word)
  }
}

proof fn key_is_listed(content: Content, before: [TypedLetter], key: Char, after: [TypedLetter]) {
  require typing.with_key(before, key) == some(after)
  claim in_letters(content, after) == in_letters(content, before) + in_key(content, key)

  last = after.size - 1
  if after.size == before.size {
    prove after[..last] == before[..last]
    prove in_letter(content, after[last]) == in_letter(content, before[last]) + in_key(content, key)
    prove in_letters(content, before)
      == in_letters(content, before[..last]) + in_letter(content, before[last])
  } else {
    prove after[..last] == before and in_letter(content, after[last]) == in_key(content, key)
  }

  prove in_letters(content, after)
    == in_letters(content, after[..last]) + in_letter(content, after[last])
}

proof fn division_is_listed(
  content: Content,
  syllables: [Syllable],
  word: [TypedLetter],
  start: Int,
) {
  require 0 <= start <= word.size, is_division(syllables, word, start)
  decreases syllables.size
  claim in_letters(content, word[start..]) == in_syllables(content, syllables)

  if syllables.first() is some(first) {
    end = start + first.letters.size
    division_is_listed(content, syllables[1..], word, end)
    syllable_is_listed(content, word[start..end], first)
    prove word[start..] == word[start..end] + word[end..]
  }
}

proof fn syllable_is_listed(content: Content, typed: [TypedLetter], syllable: Syllable) {
  require spells(typed, syllable)
  claim in_letters(content, typed) == in_syllable(content, syllable)

  if content is :letters {
    flat_map_same(
      typed,
      each => in_letter(content, each),
      syllable.letters,
      letter => base_of(letter),
    )
  } else {
    toned = typed.find_where(each => each.mark is not none or each.number is not none) else 0
    only_one_is_listed(content, typed, toned)
  }
}

proof fn only_one_is_listed(content: Content, typed: [TypedLetter], only: Int) {
  require every at, each in typed { at == only or in_letter(content, each).is_empty() }
  decreases typed.size
  claim in_letters(content, typed)
    == if typed.get(only) is some(found) { in_letter(content, found) } else { [] }

  if not typed.is_empty() { only_one_is_listed(content, typed[..typed.size - 1], only) }
}
