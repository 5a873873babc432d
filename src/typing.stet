// Reads a word as it was typed, in either style, and attaches each tone and apostrophe to a letter.
// It knows nothing about where syllables begin.

import ./accents { decompose }
import ./syllable { Tone }

// `takes_colon` needs to see no more of a word than this many characters, as in "lu:5".
const longest_ending = 4

// A letter, with the mark that's on it, and the number and the apostrophe that follow it.
pub data TypedLetter {
  letter: Char,
  mark: Tone? = none,
  number: Tone? = none,
  has_apostrophe: Bool = false,
}

// Keyboards and word processors often turn a straight apostrophe into one of the others.
pub fn is_apostrophe(char: Char) -> Bool { char is '\'' | '’' | '‘' | 'ʼ' }

// Returns none if the word has something that pinyin never does, such as "ñ" or the number 7.
pub fn read_letters(word: [Char]) -> List<TypedLetter>? {
  var letters = List<TypedLetter>()
  for char in decompose(word) {
    if char is 'a'..='z' | 'A'..='Z' and not is_second_u(letters, char) {
      letters.push(TypedLetter { letter: intended_letter(char) })
    } else {
      last = try letters.pop()
      letters.push(try last.followed_by(char))
    }
  }

  // Someone who can type tone marks can type ü, so the colon in "chūqu:nǐ" is likely to be
  // punctuation, which would be lost.
  if word.has(':') and letters.any(each => each.mark is not none) { return none }

  letters
}

// Whether a colon in the middle of a word would be the one in "nu:3", given the text before it.
//
// This is also true of each ending that a conversion can turn into such a u, as it does "lu5" and
// "jv". Otherwise "lu5:ni5" would become "lu:ni", and that would read back as "lüni".
pub fn takes_colon(before: [Char]) -> Bool {
  var ending = decompose(before.last_items(longest_ending)).map(char => char.lower_ascii())
  if ending.last() is some('0' | '5') { _ = ending.pop() }
  match ending {
    [.., 'l' | 'n' | 'j' | 'q' | 'x' | 'y', 'u' | 'v'] => true
    [.., 'l' | 'n' | 'j' | 'q' | 'x' | 'y', 'u', 'u' | ':' | '\u{308}'] => true
    else => false
  }
}

// Pinyin has no v, so keyboards use that key for ü.
table intended_letter(key: Char) -> Char {
  'v'  => 'ü'
  'V'  => 'Ü'
  else => key
}

// No syllable starts with u, so "uu" can only mean ü.
fn is_second_u(letters: [TypedLetter], char: Char) -> Bool {
  char is 'u' | 'U' and letters.last() is some(last) and last.letter is 'u' | 'U'
}

// Returns none if `sign`, which isn't a letter of its own, can't come next.
fn TypedLetter.followed_by(self, sign: Char) -> TypedLetter? {
  if @has_apostrophe { return none }
  if is_apostrophe(sign) { return TypedLetter { ..self, has_apostrophe: true } }

  if @number is not none { return none }
  if tone_of_number(sign) is some(tone) { return TypedLetter { ..self, number: tone } }

  if @mark is none and tone_of_mark(sign) is some(tone) {
    return TypedLetter { ..self, mark: tone }
  }

  TypedLetter { ..self, letter: try accented(@letter, sign) }
}

table tone_of_number(digit: Char) -> Tone? {
  '1'        => :first
  '2'        => :second
  '3'        => :third
  '4'        => :fourth
  '5' or '0' => :neutral
  else       => none
}

table tone_of_mark(mark: Char) -> Tone? {
  '\u{304}' => :first
  '\u{301}' => :second
  '\u{30c}' => :third
  '\u{306}' => :third  // A breve (ă) is often mistaken for the caron (ǎ).
  '\u{300}' => :fourth
  else      => none
}

// These signs change a letter, and aren't tones.
table accented(letter: Char, sign: Char) -> Char? {
  'u' | '\u{308}' or ':' or 'u' or 'U' => 'ü'
  'U' | '\u{308}' or ':' or 'u' or 'U' => 'Ü'
  'e' | '\u{302}'                      => 'ê'
  'E' | '\u{302}'                      => 'Ê'
  _   | _                              => none
}
