// Takes accents off Latin letters, and puts them on.
//
// It works one character at a time, from tables that the build makes with the `unicode` package.
// Pinyin's accents all go above the letter, so Unicode's normal forms never reorder them.

import unicode

type Parts = List<Char> where not it.is_empty()

// The Ångström sign is the last Latin letter that Unicode decomposes.
const last_decomposed = '\u{212b}'

const decompositions: Map<Char, Parts> = list_decompositions()

// One character that stands for a letter and an accent. It repeats its key in the table, since
// proofs know the table only by this type.
type Composition { letter: Char, accent: Char, char: Char } where stands_for(char, letter, accent)

const compositions: Map<(Char, Char), Composition> = list_compositions("iaeouüêmnIAEOUÜÊMN")

pub fn is_latin_letter(char: Char) -> Bool {
  unicode.is_letter(char) and unicode.script(char) is :latin
}

pub fn is_accent(char: Char) -> Bool { char is '\u{300}'..='\u{36f}' }

// Makes each accent a character of its own, after its letter.
pub fn decompose(chars: [Char]) -> List<Char> {
  claim result == decomposed(chars)

  var all = List<Char>()
  for char in chars {
    proof unfold parts_of(char)
    if char >= 'À' and decompositions.get(char) is some(parts) {
      all.extend(parts)
    } else {
      all.push(char)
    }
  }

  all
}

// Puts a tone's accent on one of pinyin's letters. That makes one character, if Unicode has it.
pub fn compose(letter: Char, accent: Char) -> List<Char> {
  claim result == composed(letter, accent)

  found = compositions.get((letter, accent)) else return [letter, accent]
  if found.letter == letter and found.accent == accent { [found.char] } else { [letter, accent] }
}

fn list_decompositions() -> Map<Char, Parts> {
  var found = Map<Char, Parts>()
  for char in 'À'..=last_decomposed {
    if not (is_latin_letter(char) or is_accent(char)) { continue }
    if Parts.of(unicode.nfd("{char}").char_list()) is some(parts) and parts != [char] {
      found[char] = parts
    }
  }

  found
}

fn list_compositions(letters: Str) -> Map<(Char, Char), Composition> {
  var found = Map<(Char, Char), Composition>()
  for letter in letters.chars {
    for accent in "\u{304}\u{301}\u{30c}\u{300}".chars {
      char = unicode.compose_chars(letter, accent) else continue
      if stands_for(char, letter, accent) {
        found[(letter, accent)] = Composition { letter, accent, char }
      }
    }
  }

  found
}

fn stands_for(char: Char, letter: Char, accent: Char) -> Bool {
  is_latin_letter(char) and decompose([char]) == decompose([letter, accent])
}

// The claims above are written in terms of these definitions.

pub spec fn decomposed(chars: [Char]) -> [Char] { chars.flat_map(char => parts_of(char)) }

pub spec fn parts_of(char: Char) -> [Char] {
  opaque

  claim not result.is_empty()
  claim if char < 'À' { result == [char] }

  if char >= 'À' and decompositions.get(char) is some(parts) { parts } else { [char] }
}

pub spec fn composed(letter: Char, accent: Char) -> [Char] {
  opaque

  claim decomposed(result) == parts_of(letter) + parts_of(accent)
  claim result == [letter, accent] or (result.size == 1 and is_latin_letter(result[0]))

  match compositions.get((letter, accent)) {
    some(found) if found.letter == letter and found.accent == accent => [found.char]
    else => [letter, accent]
  }
}

pub proof fn decomposed_join(a: [Char], b: [Char]) {
  claim decomposed(a + b) == decomposed(a) + decomposed(b)
}

pub proof fn parts_of_pinyin() {
  claim parts_of('ü') == ['u', '\u{308}'] and parts_of('Ü') == ['U', '\u{308}']
  claim parts_of('ê') == ['e', '\u{302}'] and parts_of('Ê') == ['E', '\u{302}']
  claim parts_of('\u{304}') == ['\u{304}'] and parts_of('\u{301}') == ['\u{301}']
  claim parts_of('\u{30c}') == ['\u{30c}'] and parts_of('\u{300}') == ['\u{300}']

  unfold parts_of('ü')
  unfold parts_of('Ü')
  unfold parts_of('ê')
  unfold parts_of('Ê')
  unfold parts_of('\u{304}')
  unfold parts_of('\u{301}')
  unfold parts_of('\u{30c}')
  unfold parts_of('\u{300}')
}

// The tone signs are among these modifier letters.
pub proof fn modifiers_are_whole(char: Char) {
  claim if char is '\u{2c7}'..='\u{2e9}' { parts_of(char) == [char] }

  prove every each in '\u{2c7}'..='\u{2e9}' { not decompositions.has(each) }
}
