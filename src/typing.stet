// Reads a word as it was typed, in either style, and attaches each tone and apostrophe to a letter.
// It knows nothing about where syllables begin.

import unicode
import ./syllable { Tone }

// A letter, with the mark that's on it, and the number and the apostrophe that follow it.
pub data TypedLetter {
  letter: Char,
  mark: Tone? = none,
  number: Tone? = none,
  has_apostrophe: Bool = false,
}

// Keyboards and word processors often turn a straight apostrophe into one of the others.
pub fn is_apostrophe(char: Char) -> Bool { char is '\'' | '’' | '‘' | 'ʼ' }

// Returns none if the word has something that pinyin never does, such as "ñ" or the number 7.
pub fn read_letters(word: Str) -> List<TypedLetter>? {
  var letters = List<TypedLetter>()
  for char in unicode.nfd(word).chars {
    if char is 'a'..='z' | 'A'..='Z' {
      letters.push(TypedLetter { letter: char })
    } else {
      last = try letters.pop()
      letters.push(try last.followed_by(char))
    }
  }

  letters
}

// Returns none if `sign`, which is anything but a letter, can't come next.
fn TypedLetter.followed_by(self, sign: Char) -> TypedLetter? {
  if @has_apostrophe { return none }
  if is_apostrophe(sign) { return TypedLetter { ..self, has_apostrophe: true } }

  if @number is not none { return none }
  if tone_of_number(sign) is some(tone) { return TypedLetter { ..self, number: tone } }

  if @mark is none and tone_of_mark(sign) is some(tone) {
    return TypedLetter { ..self, mark: tone }
  }

  TypedLetter { ..self, letter: try accented(@letter, sign) }
}

table tone_of_number(digit: Char) -> Tone? {
  '1'        => :first
  '2'        => :second
  '3'        => :third
  '4'        => :fourth
  '5' or '0' => :neutral
  else       => none
}

table tone_of_mark(mark: Char) -> Tone? {
  '\u{304}' => :first
  '\u{301}' => :second
  '\u{30c}' => :third
  '\u{306}' => :third  // A breve (ă) is often mistaken for the caron (ǎ).
  '\u{300}' => :fourth
  else      => none
}

// These accents are part of a letter, and aren't tones.
table accented(letter: Char, accent: Char) -> Char? {
  'u' | '\u{308}' => 'ü'
  'U' | '\u{308}' => 'Ü'
  _   | _         => none
}
