// Syllables, and how a word of them is written with tone marks or tone numbers.

import ./accents { compose, composed, decomposed }

pub table Tone | number: Char | mark: Char? {
  first        | '1'          | '\u{304}'
  second       | '2'          | '\u{301}'
  third        | '3'          | '\u{30c}'
  fourth       | '4'          | '\u{300}'
  neutral      | '5'          | none
}

// The letters are in the case that they were typed in, and have no tone mark.
pub data Syllable { letters: List<Char>, tone: Tone }
  where not letters.is_empty() and can_show(tone, letters)

pub type Style = marks | numbers(NeutralTone)

// Whether tone numbers show a neutral tone as "ma" or as "ma5".
pub type NeutralTone = blank | five

pub fn is_vowel(letter: Char) -> Bool {
  letter.lower_ascii() is 'a' | 'e' | 'i' | 'o' | 'u' | 'ü' | 'Ü' | 'ê' | 'Ê'
}

pub fn can_show(tone: Tone, letters: [Char]) -> Bool {
  tone is :neutral or letters.any(can_take_mark)
}

pub fn can_take_mark(letter: Char) -> Bool { is_vowel(letter) or letter is 'm' | 'M' | 'n' | 'N' }

// Whether a syllable inside a word needs an apostrophe if it starts with this letter.
pub fn needs_apostrophe(letter: Char) -> Bool { letter.lower_ascii() is 'a' | 'e' | 'o' }

// Returns the index of the letter that takes the tone mark. That's a vowel, except in interjections
// such as "ńg".
pub fn mark_position(letters: [Char]) -> Int? {
  claim never panics
  claim terminates
  claim (result is not none) == letters.any(can_take_mark)
  claim if result is some(at) { 0 <= at < letters.size and can_take_mark(letters[at]) }

  // The mark is on an a if there is one, or else on an e or an o, or else on the last vowel.
  claim if letters.any(is_vowel) {
    result is some(at) and is_vowel(letters[at]) and every other, letter in letters {
      openness(letter) <= openness(letters[at])
        and if other > at and openness(letters[at]) == 1 { not is_vowel(letter) }
    }
  }

  letters.find_where(letter => letter is 'a' | 'A')
    else letters.find_where(letter => letter is 'e' | 'E' | 'o' | 'O')
    else letters.find_last_where(is_vowel)
    else letters.find_where(letter => letter is 'm' | 'M' | 'n' | 'N')
}

// The school rule is that the mark goes on the vowel that opens the mouth widest.
spec fn openness(letter: Char) -> Int {
  claim (result > 0) == is_vowel(letter)

  match letter {
    'a' | 'A' => 3
    'e' | 'E' | 'o' | 'O' => 2
    'i' | 'I' | 'u' | 'U' | 'ü' | 'Ü' | 'ê' | 'Ê' => 1
    else => 0
  }
}

pub fn Syllable.with_mark(self) -> List<Char> {
  // Apart from how accents are encoded, all that's new is the tone's mark on the chosen letter.
  claim if @tone is not :neutral and mark_position(@letters) is some(at) {
    decomposed(result)
      == decomposed(@letters[..at + 1]) + accent_of(@tone) + decomposed(@letters[at + 1..])
  }

  proof accents.parts_of_pinyin()
  mark = @tone.mark else return @letters
  at = mark_position(@letters) else never
  @letters[..at] + compose(@letters[at], mark) + @letters[at + 1..]
}

pub fn Syllable.with_number(self, neutral: NeutralTone) -> List<Char> {
  if @tone is :neutral and neutral is :blank { @letters } else { @letters + [@tone.number] }
}

pub fn Syllable.spelled(self, style: Style) -> List<Char> {
  claim result == written(self, style)

  match style {
    :marks => @with_mark()
    :numbers(neutral) => @with_number(neutral)
  }
}

pub fn spell_word(syllables: [Syllable], style: Style) -> List<Char> {
  claim result == written_word(syllables, style)

  var word = List<Char>()
  for at, syllable in syllables {
    word.append(syllable.spelled(style))
    if syllables.get(at + 1) is some(next) and needs_apostrophe(next.letters[0]) { word.push('\'') }
  }

  word
}

// The claims above are written in terms of these definitions.

// Each syllable is written once, in order. An apostrophe precedes exactly those inside the word
// that start with a, e or o.
pub spec fn written_word(syllables: [Syllable], style: Style) -> [Char] {
  first = syllables.first() else return []
  apostrophe: [Char] = if starts_with_a_e_or_o(syllables[1..]) { ['\''] } else { [] }
  written(first, style) + apostrophe + written_word(syllables[1..], style)
}

pub spec fn starts_with_a_e_or_o(syllables: [Syllable]) -> Bool {
  syllables.first() is some(first) and first.letters[0] is 'a' | 'e' | 'o' | 'A' | 'E' | 'O'
}

pub spec fn written(syllable: Syllable, style: Style) -> [Char] {
  opaque

  letters = syllable.letters
  if syllable.tone is :neutral and style != :numbers(:five) { return letters }
  if style is :numbers(_) { return letters + [digit_of(syllable.tone)] }
  at = mark_position(letters) else return letters
  letters[..at] + composed(letters[at], accent_of(syllable.tone)[0]) + letters[at + 1..]
}

pub spec fn digit_of(tone: Tone) -> Char {
  match tone {
    :first => '1'
    :second => '2'
    :third => '3'
    :fourth => '4'
    :neutral => '5'
  }
}

// These are the accents of ā, á, ǎ and à.
pub spec fn accent_of(tone: Tone) -> [Char] {
  match tone {
    :first => ['\u{304}']
    :second => ['\u{301}']
    :third => ['\u{30c}']
    :fourth => ['\u{300}']
    :neutral => []
  }
}
