// Syllables, and how a word of them is written with tone marks or tone numbers.

import ./accents

pub table Tone | number: Char | mark: Char? {
  first        | '1'          | '\u{304}'
  second       | '2'          | '\u{301}'
  third        | '3'          | '\u{30c}'
  fourth       | '4'          | '\u{300}'
  neutral      | '5'          | none
}

// The letters are in the case that they were typed in, and have no tone mark.
pub data Syllable { letters: List<Char>, tone: Tone }
  where not letters.is_empty() and can_show(tone, letters)

pub type Style = marks | numbers(NeutralTone)

// Whether tone numbers show a neutral tone as "ma" or as "ma5".
pub type NeutralTone = blank | five

pub fn is_vowel(letter: Char) -> Bool {
  letter.lower_ascii() is 'a' | 'e' | 'i' | 'o' | 'u' | 'ü' | 'Ü' | 'ê' | 'Ê'
}

pub fn can_show(tone: Tone, letters: [Char]) -> Bool {
  tone is :neutral or letters.any(can_take_mark)
}

pub fn can_take_mark(letter: Char) -> Bool { is_vowel(letter) or letter is 'm' | 'M' | 'n' | 'N' }

// Whether a syllable inside a word needs an apostrophe if it starts with this letter.
pub fn needs_apostrophe(letter: Char) -> Bool { letter.lower_ascii() is 'a' | 'e' | 'o' }

// Returns the index of the letter that takes the tone mark. That's a vowel, except in interjections
// such as "ńg".
pub fn mark_position(letters: [Char]) -> Int? {
  claim (result is not none) == letters.any(can_take_mark)
  claim if result is some(at) { 0 <= at < letters.size and can_take_mark(letters[at]) }

  // The mark is on an a if there is one, or else on an e or an o, or else on the last vowel.
  claim if letters.any(is_vowel) {
    result is some(at) and is_vowel(letters[at]) and every other, letter in letters {
      openness(letter) <= openness(letters[at])
        and if other > at and openness(letters[at]) == 1 { not is_vowel(letter) }
    }
  }

  letters.find_where(letter => letter is 'a' | 'A')
    else letters.find_where(letter => letter is 'e' | 'E' | 'o' | 'O')
    else letters.find_last_where(is_vowel)
    else letters.find_where(letter => letter is 'm' | 'M' | 'n' | 'N')
}

// The school rule is that the mark goes on the vowel that opens the mouth widest.
spec fn openness(letter: Char) -> Int {
  claim (result > 0) == is_vowel(letter)

  match letter {
    'a' | 'A' => 3
    'e' | 'E' | 'o' | 'O' => 2
    'i' | 'I' | 'u' | 'U' | 'ü' | 'Ü' | 'ê' | 'Ê' => 1
    else => 0
  }
}

pub fn Syllable.with_mark(self) -> List<Char> {
  mark = @tone.mark else return @letters
  at = mark_position(@letters) else never
  @letters[..at] + accents.compose(@letters[at], mark) + @letters[at + 1..]
}

pub fn Syllable.with_number(self, neutral: NeutralTone) -> List<Char> {
  if @tone is :neutral and neutral is :blank { @letters } else { @letters + [@tone.number] }
}

fn Syllable.spelled(self, style: Style) -> List<Char> {
  match style {
    :marks => @with_mark()
    :numbers(neutral) => @with_number(neutral)
  }
}

pub fn spell_word(syllables: [Syllable], style: Style) -> List<Char> {
  spell_each(syllables, style).join([])
}

fn spell_each(syllables: [Syllable], style: Style) -> List<List<Char>> {
  // Each syllable is written once, in order. An apostrophe precedes exactly those inside the word
  // that start with a, e or o.
  claim result.size == syllables.size
  claim every at, syllable in syllables {
    result[at]
      == if at > 0 and syllable.letters[0] is 'a' | 'e' | 'o' | 'A' | 'E' | 'O' {
        ['\''] + syllable.spelled(style)
      } else {
        syllable.spelled(style)
      }
  }

  var parts = List<List<Char>>()
  for at, syllable in syllables {
    part = syllable.spelled(style)
    parts.push(if at > 0 and needs_apostrophe(syllable.letters[0]) { ['\''] + part } else { part })
  }

  parts
}
