// Takes accents off Latin letters, and puts them on.
//
// It works one character at a time, from tables that the build makes with the `unicode` package.
// Pinyin's accents all go above the letter, so Unicode's normal forms never reorder them.

import unicode

type Parts = List<Char> where not it.is_empty()

// The Ångström sign is the last Latin letter that Unicode decomposes.
const last_decomposed = '\u{212b}'

const decompositions: Map<Char, Parts> = list_decompositions()

// One character that stands for a letter and an accent.
type Composition { letter: Char, accent: Char, char: Char } where stands_for(char, letter, accent)

const compositions: List<Composition> = list_compositions("iaeouüêmnIAEOUÜÊMN")

pub fn is_latin_letter(char: Char) -> Bool {
  unicode.is_letter(char) and unicode.script(char) is :latin
}

pub fn is_accent(char: Char) -> Bool { char is '\u{300}'..='\u{36f}' }

// Makes each accent a character of its own, after its letter.
pub fn decompose(chars: [Char]) -> List<Char> {
  var all = List<Char>()
  for char in chars {
    if char >= 'À' and decompositions.get(char) is some(parts) {
      all.extend(parts)
    } else {
      all.push(char)
    }
  }

  all
}

// Puts a tone's accent on one of pinyin's letters. That makes one character, if Unicode has it.
pub fn compose(letter: Char, accent: Char) -> List<Char> {
  found = compositions.first_where(each => each.letter == letter and each.accent == accent)
  if found is some(composition) { [composition.char] } else { [letter, accent] }
}

fn list_decompositions() -> Map<Char, Parts> {
  var found = Map<Char, Parts>()
  for char in 'À'..=last_decomposed {
    if Parts.of(unicode.nfd("{char}").char_list()) is some(parts) and parts != [char] {
      found[char] = parts
    }
  }

  found
}

fn list_compositions(letters: Str) -> List<Composition> {
  var found = List<Composition>()
  for letter in letters.chars {
    for accent in "\u{304}\u{301}\u{30c}\u{300}".chars {
      char = unicode.compose_chars(letter, accent) else continue
      if stands_for(char, letter, accent) { found.push(Composition { letter, accent, char }) }
    }
  }

  found
}

fn stands_for(char: Char, letter: Char, accent: Char) -> Bool {
  is_latin_letter(char) and decompose([char]) == decompose([letter, accent])
}
