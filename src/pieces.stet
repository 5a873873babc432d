// Cuts a text into words and what lies between them, reads each word, and writes each piece back.

import unicode
import ./division
import ./syllable { Style, Syllable, spell_word }
import ./typing

pub data Piece { typed: Str, kind: Kind }

// `other` is anything that isn't a word: spaces, punctuation, numbers and other scripts.
pub type Kind = pinyin(List<Syllable>) | unreadable | other

pub fn read_pieces(text: Str) -> List<Piece> {
  // No text is lost, repeated or moved.
  claim result.flat_map(piece => piece.typed.bytes) == text.bytes

  var pieces = List<Piece>(), start = 0
  while start < text.size {
    end = start + piece_size(text[start..])
    typed = text[start..end]
    pieces.push(Piece { typed, kind: classify(typed) })
    start = end
  }

  pieces
}

pub fn Piece.spelled(self, style: Style) -> Text {
  // Whatever isn't pinyin is left unchanged.
  claim if @kind is :unreadable | :other { result == @typed }

  if @kind is :pinyin(syllables) { spell_word(syllables, style) } else { @typed }
}

pub fn unreadable_words(pieces: [Piece]) -> List<Text> {
  claim result.size == pieces.count(piece => piece.kind is :unreadable)
  claim every piece in pieces {
    if piece.kind is :unreadable { result.any(word => word == piece.typed) }
  }

  var words = List<Text>()
  for piece in pieces {
    if piece.kind is :unreadable { words.push(piece.typed) }
  }

  words
}

fn classify(typed: Str) -> Kind {
  if not typed.chars.any(is_latin_letter) { return :other }
  letters = typing.read_letters(typed) else return :unreadable
  syllables = division.divide(letters) else return :unreadable
  :pinyin(syllables)
}

// Returns the size of the word, or of the gap between words, that the text starts with.
fn piece_size(text: Str) -> Int {
  (gap, _) = unicode.split_prefix_where(text, char => not is_letter_or_digit(char))
  if not gap.is_empty() { return gap.size }

  for (at, char) in unicode.char_indices(text) {
    if is_letter_or_digit(char) or is_accent(char) { continue }
    if not joins(text[..at], char, text[at + char.utf8_size()..]) { return at }
  }

  text.size
}

// Whether a sign is inside a word. At the end of one, an apostrophe or a colon is punctuation.
fn joins(before: Str, sign: Char, after: Str) -> Bool {
  next = after.chars.first() else return false
  if not is_letter_or_digit(next) { return false }
  typing.is_apostrophe(sign) or (sign == ':' and typing.takes_colon(before))
}

// This takes in more than pinyin uses, so that "mañana" is one unreadable word, and not the two
// readable ones on either side of its ñ.
fn is_letter_or_digit(char: Char) -> Bool { is_latin_letter(char) or unicode.is_digit(char) }

fn is_latin_letter(char: Char) -> Bool {
  unicode.is_letter(char) and unicode.script(char) is :latin
}

fn is_accent(char: Char) -> Bool { char is '\u{300}'..='\u{36f}' }
