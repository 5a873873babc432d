// Syllables, and how a word of them is written with tone marks or tone numbers.

import unicode

pub table Tone | number: Char | mark: Char? {
  first        | '1'          | '\u{304}'
  second       | '2'          | '\u{301}'
  third        | '3'          | '\u{30c}'
  fourth       | '4'          | '\u{300}'
  neutral      | '5'          | none
}

// The letters are in the case that they were typed in, and have no tone mark.
pub data Syllable { letters: List<Char>, tone: Tone }

pub type Style = marks | numbers(NeutralTone)

// Whether tone numbers show a neutral tone as "ma" or as "ma5".
pub type NeutralTone = blank | five

pub fn is_vowel(letter: Char) -> Bool {
  letter.lower_ascii() is 'a' | 'e' | 'i' | 'o' | 'u' | 'ü' | 'Ü' | 'ê' | 'Ê'
}

// Whether a syllable inside a word needs an apostrophe if it starts with this letter.
pub fn needs_apostrophe(letter: Char) -> Bool { letter.lower_ascii() is 'a' | 'e' | 'o' }

// Returns the index of the letter that takes the tone mark. That's a vowel, except in interjections
// such as "ńg".
pub fn mark_position(letters: [Char]) -> Int? {
  letters.find_where(letter => letter is 'a' | 'A')
    else letters.find_where(letter => letter is 'e' | 'E' | 'o' | 'O')
    else letters.find_last_where(is_vowel)
    else letters.find_where(letter => letter is 'm' | 'M' | 'n' | 'N')
}

pub fn Syllable.with_mark(self) -> Text {
  mark = @tone.mark else return Text.from_chars(@letters)
  at = mark_position(@letters) else panic("a syllable with a tone has a vowel, an m or an n")
  var letters = @letters
  letters.insert(at + 1, mark)
  unicode.nfc(Text.from_chars(letters))
}

pub fn Syllable.with_number(self, neutral: NeutralTone) -> Text {
  var text = Text.from_chars(@letters)
  if @tone is not :neutral or neutral is :five { text.push_char(@tone.number) }
  text
}

fn Syllable.spelled(self, style: Style) -> Text {
  match style {
    :marks => @with_mark()
    :numbers(neutral) => @with_number(neutral)
  }
}

pub fn spell_word(syllables: [Syllable], style: Style) -> Text {
  var word = ""
  for at, syllable in syllables {
    if at > 0 and needs_apostrophe(syllable.letters[0]) { word.push('\'') }
    word.add(syllable.spelled(style))
  }

  word
}
