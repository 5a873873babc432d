// Cuts a text into words and what lies between them, reads each word, and writes each piece back.

import unicode
import ./accents { is_accent, is_latin_letter }
import ./division
import ./syllable { Style, Syllable, spell_word }
import ./typing

pub data Piece { typed: [Char], kind: Kind }

// `other` is anything that isn't a word: spaces, punctuation, numbers and other scripts.
pub type Kind = pinyin(List<Syllable>) | unreadable | other

pub fn read_pieces(text: [Char]) -> List<Piece> {
  // No text is lost, repeated or moved.
  claim result.flat_map(piece => piece.typed) == text

  var pieces = List<Piece>(), start = 0
  while start < text.size {
    end = start + piece_size(text[start..])
    typed = text[start..end]
    pieces.push(Piece { typed, kind: classify(typed) })
    start = end
  }

  pieces
}

pub fn Piece.spelled(self, style: Style) -> List<Char> {
  // Whatever isn't pinyin is left unchanged.
  claim if @kind is :unreadable | :other { result == @typed }

  if @kind is :pinyin(syllables) { spell_word(syllables, style) } else { @typed }
}

pub fn unreadable_words(pieces: [Piece]) -> List<Text> {
  claim result.size == pieces.count(piece => piece.kind is :unreadable)
  claim every piece in pieces {
    if piece.kind is :unreadable { result.any(word => word.char_list() == piece.typed) }
  }

  var words = List<Text>()
  for piece in pieces {
    if piece.kind is :unreadable { words.push(Text.from_chars(piece.typed)) }
  }

  words
}

fn classify(typed: [Char]) -> Kind {
  if not typed.any(is_latin_letter) { return :other }
  letters = typing.read_letters(typed) else return :unreadable
  syllables = division.divide(letters) else return :unreadable
  :pinyin(syllables)
}

// Returns the size of the word, or of the gap between words, that the text starts with.
fn piece_size(text: [Char]) -> Int {
  require not text.is_empty()
  claim 1 <= result <= text.size

  is_word = is_letter_or_digit(text[0])
  for at in 1..text.size {
    goes_on = if is_word { is_in_word(text, at) } else { not is_letter_or_digit(text[at]) }
    if not goes_on { return at }
  }

  text.size
}

// Whether a character belongs to the word before it. At the end of a word, an apostrophe or a colon
// is punctuation.
fn is_in_word(text: [Char], at: Int) -> Bool {
  require 0 <= at < text.size

  char = text[at]
  if is_letter_or_digit(char) or is_accent(char) { return true }
  if not (at + 1 < text.size and is_letter_or_digit(text[at + 1])) { return false }
  typing.is_apostrophe(char) or (char == ':' and typing.takes_colon(text[..at]))
}

// This takes in more than pinyin uses, so that "mañana" is one unreadable word, and not the two
// readable ones on either side of its ñ.
fn is_letter_or_digit(char: Char) -> Bool { is_latin_letter(char) or unicode.is_digit(char) }
