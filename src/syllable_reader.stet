// Reads some of a word's letters as one syllable. division.stet chooses which letters those are.

import ./inventory { is_legal }
import ./syllable { Syllable, Tone, can_show, is_vowel, mark_position }
import ./typing { TypedLetter }

// Returns none unless the letters from `start` up to `end` are exactly one legal syllable.
pub fn read_syllable(word: [TypedLetter], start: Int, end: Int) -> Syllable? {
  require 0 <= start < end <= word.size
  claim if result is some(found) {
    is_legal(found.letters, found.tone, end - start == word.size)
  }

  claim if result is some(found) { spells(word[start..end], found) }
  claim every wanted: Syllable {
    if is_legal(wanted.letters, wanted.tone, end - start == word.size)
        and spells(word[start..end], wanted) {
      result == some(wanted)
    }
  }

  typed = word[start..end]
  toned = if has_r_after_number(typed) { typed[..typed.size - 1] } else { typed }
  if has_boundary_inside(toned) { return none }

  tone = try only_tone(toned)
  letters = with_standard_umlaut(typed.map(each => each.letter))
  if not can_show(tone, letters) { return none }  // The mark would have no letter to go on.

  marked = typed.find_where(each => each.mark is not none)
  if marked is some(at) and not may_be_marked(letters, at) { return none }

  if not inventory.allows(letters, tone, is_whole_word: typed.size == word.size) { return none }
  Syllable { letters, tone }
}

// A mark on the wrong vowel, as in "gùi", still says which tone was meant. But one before "er" ends
// a syllable, since "nǚer" is nǚ and er, and not a slip for nüě with the suffix -r.
fn may_be_marked(letters: [Char], at: Int) -> Bool {
  require 0 <= at < letters.size

  mark_position(letters) == at
    or (is_vowel(letters[at]) and letters is not [.., 'e' | 'E', 'r' | 'R'])
}

// The sound ü is spelled u after j, q, x and y, where it can't be mistaken. People often leave its
// dots off "lüe" and "nüe" for the same reason, but the standard keeps them there.
fn with_standard_umlaut(take letters: List<Char>) -> List<Char> {
  claim result.size == letters.size
  claim result == standard_spelling(letters)

  match letters.map(letter => letter.lower_ascii()) {
    ['j' | 'q' | 'x' | 'y', 'ü' | 'Ü', ..] => letters[1] = if letters[1] == 'ü' { 'u' } else { 'U' }
    ['l' | 'n', 'u', 'e', ..] => letters[1] = if letters[1] == 'u' { 'ü' } else { 'Ü' }
    else => {}
  }

  letters
}

// The suffix -r may be typed after the tone number, so "na3r" and "na3r5" both mean "nar3".
pub fn has_r_after_number(typed: [TypedLetter]) -> Bool {
  claim result == (stem_size(typed) < typed.size)

  [.., stem_end, suffix] = typed else return false
  is_toneless_r = suffix.letter is 'r' | 'R' and suffix.number is none | some(:neutral)
  is_toneless_r and stem_end.number is not none and not stem_end.has_apostrophe
}

fn has_boundary_inside(typed: [TypedLetter]) -> Bool {
  require not typed.is_empty()

  typed[..typed.size - 1].any(each => each.has_apostrophe or each.number is not none)
}

// Returns none if the letters have more than one tone. A mark and a number are two even if they
// agree, since the 4 in "dì4" may be the number four.
fn only_tone(typed: [TypedLetter]) -> Tone? {
  claim if result is some(tone) { has_only_tone(typed, tone) }
  claim every tone: Tone {
    if has_only_tone(typed, tone) { result == some(tone) }
  }

  at = typed.find_where(has_tone) else return :neutral
  if typed[at + 1..].any(has_tone) { return none }
  match (typed[at].mark, typed[at].number) {
    (some(tone), none) | (none, some(tone)) => tone
    else => none
  }
}

pub fn has_tone(typed: TypedLetter) -> Bool { typed.mark is not none or typed.number is not none }

// The claims above are written in terms of these definitions.

// Whether the letters are one of the ways to type the syllable.
pub spec fn spells(typed: [TypedLetter], syllable: Syllable) -> Bool {
  opaque

  claim if result { typed.size == syllable.letters.size }

  stem = typed[..stem_size(typed)]
  syllable.letters == standard_spelling(typed.map(each => each.letter))
    and has_only_tone(stem, syllable.tone)
    and every at in 0..stem.size - 1 { typed[at].number is none and not typed[at].has_apostrophe }
    and every at, each in typed {
      each.mark is none
        or mark_position(syllable.letters) == at
        or (is_vowel(syllable.letters[at]) and syllable.letters is not [.., 'e' | 'E', 'r' | 'R'])
    }
}

// The number of letters, leaving out a toneless suffix -r that comes after the tone number.
pub spec fn stem_size(typed: [TypedLetter]) -> Int {
  if typed is [.., before, last]
      and before.number is not none
      and not before.has_apostrophe
      and last.letter is 'r' | 'R'
      and last.number is none | some(:neutral) {
    typed.size - 1
  } else {
    typed.size
  }
}

spec fn standard_spelling(letters: [Char]) -> [Char] {
  claim result.size == letters.size

  match letters {
    ['j' | 'q' | 'x' | 'y' | 'J' | 'Q' | 'X' | 'Y', 'ü', ..] => letters.with_item_at(1, 'u')
    ['j' | 'q' | 'x' | 'y' | 'J' | 'Q' | 'X' | 'Y', 'Ü', ..] => letters.with_item_at(1, 'U')
    ['l' | 'n' | 'L' | 'N', 'u', 'e' | 'E', ..] => letters.with_item_at(1, 'ü')
    ['l' | 'n' | 'L' | 'N', 'U', 'e' | 'E', ..] => letters.with_item_at(1, 'Ü')
    else => letters
  }
}

// Whether the tone is typed once, as a mark or a number, and no other is. A neutral tone needn't be
// typed at all.
spec fn has_only_tone(typed: [TypedLetter], tone: Tone) -> Bool {
  (tone is :neutral and every each in typed { has_no_tone(each) }) or any at, each in typed {
    ((each.mark == some(tone) and each.number is none)
        or (each.number == some(tone) and each.mark is none))
      and every other in 0..typed.size { other == at or has_no_tone(typed[other]) }
  }
}

spec fn has_no_tone(typed: TypedLetter) -> Bool { typed.mark is none and typed.number is none }
