// Reads a word as it was typed, in either style, and attaches each tone and apostrophe to a letter.
// It knows nothing about where syllables begin.

import ./accents { decompose, decomposed }
import ./syllable { Tone }

// `takes_colon` needs to see no more of a word than this many characters, as in "lu:5".
const longest_ending = 4

// A letter, with the mark that's on it, and the number and the apostrophe that follow it.
pub data TypedLetter {
  letter: Char,
  has_colon: Bool = false,  // This is true of a ü that was typed as "u:".
  mark: Tone? = none,
  number: Tone? = none,
  has_apostrophe: Bool = false,
}

// Keyboards and word processors often turn a straight apostrophe into one of the others.
pub fn is_apostrophe(char: Char) -> Bool { char is '\'' | '’' | '‘' | 'ʼ' }

// Returns none if the word has something that pinyin never does, such as "ñ" or the number 7.
pub fn read_letters(word: [Char]) -> List<TypedLetter>? {
  claim result == letters_of(word)

  keys = decompose(word)
  var letters = List<TypedLetter>()
  for at, char in keys {
    invariant typed_by(keys[..at]) == some(letters)

    proof next_key(keys, at)
    if char is 'a'..='z' | 'A'..='Z' and not is_second_u(letters, char) {
      letters.push(TypedLetter { letter: intended_letter(char) })
    } else {
      last = try letters.pop()
      letters.push(try last.followed_by(char))
    }
  }

  // Someone who can type tone marks can type ü, so the colon in "chūqu:nǐ" is likely to be
  // punctuation, which would be lost.
  if word.has(':') and letters.any(each => each.mark is not none) { return none }

  // An apostrophe belongs between two letters.
  if letters.last() is some(last) and last.has_apostrophe { return none }

  letters
}

// Whether a colon in the middle of a word would be the one in "nu:3", given the text before it.
//
// This is also true of each ending that a conversion can turn into such a u, as it does "lu5" and
// "jv". Otherwise "lu5:ni5" would become "lu:ni", and that would read back as "lüni".
pub fn takes_colon(before: [Char]) -> Bool {
  claim result == ends_like_u(decomposed(before))

  proof only_ending_matters(before)
  var ending = decompose(before.last_items(longest_ending)).map(char => char.lower_ascii())
  if ending.last() is some('0' | '5') { _ = ending.pop() }
  match ending {
    [.., 'l' | 'n' | 'j' | 'q' | 'x' | 'y', 'u' | 'v'] => true
    [.., 'l' | 'n' | 'j' | 'q' | 'x' | 'y', 'u', 'u' | ':' | '\u{308}'] => true
    else => false
  }
}

// Pinyin has no v, so keyboards use that key for ü.
table intended_letter(key: Char) -> Char {
  'v'  => 'ü'
  'V'  => 'Ü'
  else => key
}

// No syllable starts with u, so "uu" can only mean ü.
fn is_second_u(letters: [TypedLetter], char: Char) -> Bool {
  char is 'u' | 'U' and letters.last() is some(last) and last.letter is 'u' | 'U'
}

// Returns none if `sign`, which isn't a letter of its own, can't come next.
fn TypedLetter.followed_by(self, sign: Char) -> TypedLetter? {
  claim result == with_sign(self, sign)

  if @has_apostrophe { return none }
  if is_apostrophe(sign) { return TypedLetter { ..self, has_apostrophe: true } }

  if @number is not none { return none }
  if tone_of_number(sign) is some(tone) { return TypedLetter { ..self, number: tone } }

  if @mark is none and tone_of_mark(sign) is some(tone) {
    return TypedLetter { ..self, mark: tone }
  }

  TypedLetter { ..self, letter: try accented(@letter, sign), has_colon: @has_colon or sign == ':' }
}

table tone_of_number(digit: Char) -> Tone? {
  '1'        => :first
  '2'        => :second
  '3'        => :third
  '4'        => :fourth
  '5' or '0' => :neutral
  else       => none
}

table tone_of_mark(mark: Char) -> Tone? {
  '\u{304}' => :first
  '\u{301}' => :second
  '\u{30c}' => :third
  '\u{306}' => :third  // A breve (ă) is often mistaken for the caron (ǎ).
  '\u{300}' => :fourth
  else      => none
}

// These signs change a letter, and aren't tones.
table accented(letter: Char, sign: Char) -> Char? {
  'u' | '\u{308}' or ':' or 'u' or 'U' => 'ü'
  'U' | '\u{308}' or ':' or 'u' or 'U' => 'Ü'
  'e' | '\u{302}'                      => 'ê'
  'E' | '\u{302}'                      => 'Ê'
  _   | _                              => none
}

// The claims above are written in terms of these definitions.

pub spec fn letters_of(word: [Char]) -> [TypedLetter]? {
  letters = try typed_by(decomposed(word))
  mixes_styles = word.has(':') and any each in letters { each.mark is not none }
  if mixes_styles or (letters.last() is some(last) and last.has_apostrophe) {
    none
  } else {
    letters
  }
}

// What some keys type, where each accent is a key of its own.
pub spec fn typed_by(keys: [Char]) -> [TypedLetter]? {
  claim if result is some(letters) { letters.size <= keys.size }

  key = keys.last() else return some([])
  with_key(try typed_by(keys[..keys.size - 1]), key)
}

pub spec fn with_key(letters: [TypedLetter], key: Char) -> [TypedLetter]? {
  follows_u = letters.last() is some(previous) and previous.letter is 'u' | 'U'
  match key {
    'v' => letters + [TypedLetter { letter: 'ü' }]
    'V' => letters + [TypedLetter { letter: 'Ü' }]
    'a'..='z' | 'A'..='Z' if not (follows_u and key is 'u' | 'U') =>
      letters + [TypedLetter { letter: key }]
    else => {
      last = try letters.last()
      letters[..letters.size - 1] + [try with_sign(last, key)]
    }
  }
}

// A letter's accents come first, then its number, and then its apostrophe. None comes twice.
pub spec fn with_sign(typed: TypedLetter, sign: Char) -> TypedLetter? {
  is_open = typed.number is none and not typed.has_apostrophe
  if sign is '\'' | '’' | '‘' | 'ʼ' and not typed.has_apostrophe {
    return TypedLetter { ..typed, has_apostrophe: true }
  }

  if not is_open { return none }
  match (typed.letter, typed.mark, sign) {
    (_, _, '1') => TypedLetter { ..typed, number: :first }
    (_, _, '2') => TypedLetter { ..typed, number: :second }
    (_, _, '3') => TypedLetter { ..typed, number: :third }
    (_, _, '4') => TypedLetter { ..typed, number: :fourth }
    (_, _, '5' | '0') => TypedLetter { ..typed, number: :neutral }
    (_, none, '\u{304}') => TypedLetter { ..typed, mark: :first }
    (_, none, '\u{301}') => TypedLetter { ..typed, mark: :second }
    (_, none, '\u{30c}' | '\u{306}') => TypedLetter { ..typed, mark: :third }
    (_, none, '\u{300}') => TypedLetter { ..typed, mark: :fourth }
    ('u', _, '\u{308}' | 'u' | 'U') => TypedLetter { ..typed, letter: 'ü' }
    ('U', _, '\u{308}' | 'u' | 'U') => TypedLetter { ..typed, letter: 'Ü' }
    ('u', _, ':') => TypedLetter { ..typed, letter: 'ü', has_colon: true }
    ('U', _, ':') => TypedLetter { ..typed, letter: 'Ü', has_colon: true }
    ('e', _, '\u{302}') => TypedLetter { ..typed, letter: 'ê' }
    ('E', _, '\u{302}') => TypedLetter { ..typed, letter: 'Ê' }
    else => none
  }
}

// Whether the keys end with l, n, j, q, x or y, then a u or any ü, and then at most a neutral tone.
pub spec fn ends_like_u(keys: [Char]) -> Bool {
  opaque

  ends_with_u(if keys.last() is some('0' | '5') { keys[..keys.size - 1] } else { keys })
}

pub spec fn ends_with_u(keys: [Char]) -> Bool {
  (keys is [.., initial, 'u' | 'U' | 'v' | 'V'] and may_precede_umlaut(initial))
    or (keys is [.., before, 'u' | 'U', 'u' | 'U' | ':' | '\u{308}'] and may_precede_umlaut(before))
}

pub spec fn may_precede_umlaut(letter: Char) -> Bool {
  letter is 'l' | 'n' | 'j' | 'q' | 'x' | 'y' | 'L' | 'N' | 'J' | 'Q' | 'X' | 'Y'
}

proof fn only_ending_matters(before: [Char]) {
  spec start = max(before.size - longest_ending, 0)
  claim ends_like_u(decomposed(before[start..])) == ends_like_u(decomposed(before))
}

// Once a key is refused, so is the whole word.
proof fn next_key(keys: [Char], at: Int) {
  require 0 <= at < keys.size
  decreases keys.size - at
  claim if typed_by(keys[..at]) is some(letters) {
    typed_by(keys[..at + 1]) == with_key(letters, keys[at])
  }

  claim if typed_by(keys[..at]) is none or typed_by(keys[..at + 1]) is none {
    typed_by(keys) is none
  }

  if at + 1 < keys.size { next_key(keys, at + 1) }
}
