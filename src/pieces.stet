// Cuts a text into words and what lies between them, reads each word, and writes each piece back.

import unicode
import ./accents { decompose, decomposed, is_accent, is_latin_letter, parts_of }
import ./division { is_best_division }
import ./doubts { is_readable }
import ./syllable { Style, Syllable, needs_apostrophe, spell_word, written_word }
import ./typing { ends_like_u, letters_of }

pub data Piece { typed: [Char], kind: Kind }

// `other` is anything that isn't a word: spaces, punctuation, numbers and other scripts.
pub type Kind = pinyin(List<Syllable>) | unreadable | other

pub fn read_pieces(text: [Char]) -> List<Piece> {
  // No text is lost, repeated or moved.
  claim typed_text(result) == text
  claim is_reading(result, text)

  var pieces = List<Piece>(), start = 0
  while start < text.size {
    invariant pieces.map(piece => piece.typed) + cut(text[start..]) == cut(text)

    end = start + piece_size(text[start..])
    typed = text[start..end]
    pieces.push(Piece { typed, kind: classify(typed) })
    start = end
  }

  pieces
}

pub fn Piece.spelled(self, style: Style) -> List<Char> {
  // Whatever isn't pinyin is left unchanged.
  claim if @kind is :unreadable | :other { result == @typed }
  claim result == written_piece(self, style)

  if @kind is :pinyin(syllables) { spell_word(syllables, style) } else { @typed }
}

pub fn unreadable_words(pieces: [Piece]) -> List<Text> {
  claim result.map(word => word.char_list()) == unreadable_in(pieces)

  var words = List<Text>()
  for piece in pieces {
    if piece.kind is :unreadable { words.push(Text.from_chars(piece.typed)) }
  }

  words
}

fn classify(typed: [Char]) -> Kind {
  claim is_kind_of(result, typed)

  if not typed.any(is_latin_letter) { return :other }
  letters = typing.read_letters(typed) else return :unreadable
  syllables = division.divide(letters) else return :unreadable
  if doubts.is_doubtful(syllables, letters) { return :unreadable }
  :pinyin(syllables)
}

// Returns the size of the word, or of the gap between words, that the text starts with.
pub fn piece_size(text: [Char]) -> Int {
  require not text.is_empty()
  claim 1 <= result <= text.size
  claim result == piece_end(text, 1)

  in_word = is_letter_or_digit(text[0])
  for at in 1..text.size {
    invariant piece_end(text, at) == piece_end(text, 1)

    goes_on = if in_word { is_in_word(text, at) } else { not is_letter_or_digit(text[at]) }
    if not goes_on { return at }
  }

  text.size
}

// Whether a character belongs to the word before it.
fn is_in_word(text: [Char], at: Int) -> Bool {
  require 0 <= at < text.size

  char = text[at]
  if is_letter_or_digit(char) or is_accent(char) or is_tone_sign(char) { return true }

  // Anything else can only be in the middle of a word.
  next = text.get(at + 1) else return false
  proof no_digit_is_a_letter(next)
  is_letter_or_digit(next)
    and (may_be_apostrophe(char, next) or may_be_umlaut_colon(text[..at], char, next))
}

// Where no apostrophe could be needed, a ‘ is an opening quote, as in "shuo1‘ni3hao3’".
fn may_be_apostrophe(char: Char, next: Char) -> Bool {
  if char == '‘' { needs_apostrophe(without_accents(next)) } else { typing.is_apostrophe(char) }
}

// Whether a character could be the colon of a ü that's typed as "u:". People type no space after a
// full-width colon, so that's suspect only as in "nu：3" or "lu：e4".
fn may_be_umlaut_colon(before: [Char], char: Char, next: Char) -> Bool {
  match char {
    ':' => typing.takes_colon(before)
    '：' => (is_digit(next) or without_accents(next) is 'e' | 'E') and typing.takes_colon(before)
    else => false
  }
}

fn without_accents(char: Char) -> Char { decompose([char])[0] }

// This takes in more than pinyin uses, so that "mañana" is one unreadable word, and not the two
// readable ones on either side of its ñ.
pub fn is_letter_or_digit(char: Char) -> Bool { is_latin_letter(char) or is_digit(char) }

fn is_digit(char: Char) -> Bool { unicode.is_digit(char) or is_raised_or_lowered_digit(char) }

// These may be tones, footnotes or Wade–Giles, so a word that has one is reported. Circled digits
// are left as punctuation, since dictionaries number senses with them.
fn is_raised_or_lowered_digit(char: Char) -> Bool {
  char is '⁰' | '¹' | '²' | '³' | '⁴'..='⁹' | '₀'..='₉'
}

// These are the four signs that Zhuyin writes after a syllable, and the IPA's ˥ to ˩. A word
// that has one is reported, since its syllables would otherwise be read as neutral.
fn is_tone_sign(char: Char) -> Bool {
  char is '\u{2c9}' | '\u{2ca}' | '\u{2c7}' | '\u{2cb}' | '\u{2e5}'..='\u{2e9}'
}

// The claims above are written in terms of these definitions.

pub spec fn is_reading(pieces: [Piece], text: [Char]) -> Bool {
  pieces.map(piece => piece.typed) == cut(text)
    and every piece in pieces { is_kind_of(piece.kind, piece.typed) }
}

pub spec fn typed_text(pieces: [Piece]) -> [Char] { pieces.flat_map(piece => piece.typed) }

pub spec fn unreadable_in(pieces: [Piece]) -> [[Char]] {
  pieces.filter(piece => piece.kind is :unreadable).map(piece => piece.typed)
}

// The words of a text and the gaps between them, in order.
pub spec fn cut(text: [Char]) -> [[Char]] {
  decreases text.size

  if text.is_empty() { return [] }
  end = piece_end(text, 1)
  [text[..end]] + cut(text[end..])
}

// Where a text's first piece ends, given that it gets as far as `at`.
pub spec fn piece_end(text: [Char], at: Int) -> Int {
  require 1 <= at <= text.size
  decreases text.size - at
  claim at <= result <= text.size

  if at < text.size and continues_piece(text, at) { piece_end(text, at + 1) } else { at }
}

pub spec fn continues_piece(text: [Char], at: Int) -> Bool {
  require 0 <= at < text.size

  char = text[at]
  if not starts_word(text) { return not is_letter_or_digit(char) }
  is_letter_or_digit(char) or counts_as_accent(char) or counts_as_tone_sign(char) or match char {
    '\'' | '’' | 'ʼ' => starts_word(text[at + 1..])
    '‘' => starts_word(text[at + 1..]) and starts_like_a_e_or_o(text[at + 1..])
    ':' => starts_word(text[at + 1..]) and ends_like_u(decomposed(text[..at]))
    '：' => starts_like_digit_or_e(text[at + 1..]) and ends_like_u(decomposed(text[..at]))
    else => false
  }
}

// This is Unicode's block of Combining Diacritical Marks.
pub spec fn counts_as_accent(char: Char) -> Bool { char is '\u{300}'..='\u{36f}' }

// These are Zhuyin's sign for the third tone, those for its other three, and the IPA's ˥ to ˩.
pub spec fn counts_as_tone_sign(char: Char) -> Bool {
  char is '\u{2c7}' | '\u{2c9}'..='\u{2cb}' | '\u{2e5}'..='\u{2e9}'
}

pub spec fn starts_word(text: [Char]) -> Bool {
  text.first() is some(char) and is_letter_or_digit(char)
}

// The letter may be in either case, and have any accents.
pub spec fn starts_like_a_e_or_o(text: [Char]) -> Bool {
  text.first() is some(char) and parts_of(char)[0] is 'a' | 'e' | 'o' | 'A' | 'E' | 'O'
}

pub spec fn starts_like_digit_or_e(text: [Char]) -> Bool {
  starts_word(text) and (not is_latin_letter(text[0]) or parts_of(text[0])[0] is 'e' | 'E')
}

pub spec fn is_kind_of(kind: Kind, typed: [Char]) -> Bool {
  match kind {
    :other => not is_word(typed)
    :unreadable => is_unreadable(typed)
    :pinyin(syllables) => is_word(typed)
      and letters_of(typed) is some(letters)
      and is_readable(letters)
      and is_best_division(syllables, letters)
  }
}

pub spec fn is_word(piece: [Char]) -> Bool {
  any char in piece { is_latin_letter(char) }
}

// Whether a piece is a word that can't be divided into legal syllables, or whose division is
// refused.
pub spec fn is_unreadable(piece: [Char]) -> Bool {
  is_word(piece) and not (letters_of(piece) is some(letters) and is_readable(letters))
}

pub spec fn written_piece(piece: Piece, style: Style) -> [Char] {
  match piece.kind {
    :pinyin(syllables) => written_word(syllables, style)
    :unreadable | :other => piece.typed
  }
}

spec fn is_digit_and_letter(char: Char) -> Bool { is_digit(char) and is_latin_letter(char) }

proof fn no_digit_is_a_letter(char: Char) {
  claim not is_digit_and_letter(char)

  // All of Unicode's digits are in these two planes, and the prover can try only one at a time.
  prove every each in '\u{0}'..='\u{ffff}' { not is_digit_and_letter(each) }
  prove every each in '\u{10000}'..='\u{1ffff}' { not is_digit_and_letter(each) }
}
