// Refuses a word whose best division is too doubtful to convert.

import ./division { can_divide, divide, is_division, lacks_apostrophe, missing_at }
import ./syllable { Syllable }
import ./syllable_reader { has_tone, stem_size }
import ./typing { TypedLetter }

// Whether one of a word's syllables was typed as e, a tone number and the suffix -r. Tone marks
// couldn't tell that "e2r5" from "er2".
//
// This is asked once the word is divided. If `divide` avoided such a syllable, it would settle for
// a worse division, and read "tiane2r5" as ti-a-ner.
pub fn has_e_with_suffix(syllables: [Syllable], word: [TypedLetter]) -> Bool {
  proved require is_division(syllables, word, 0)
  claim result == has_suffixed_e(syllables, word, 0)

  var start = 0
  for at, syllable in syllables {
    invariant is_division(syllables[at..], word, start)
    invariant has_suffixed_e(syllables[at..], word, start) == has_suffixed_e(syllables, word, 0)

    if syllable.letters is ['e' | 'E', 'r' | 'R'] and word[start].number is not none { return true }
    start += syllable.letters.size
  }

  false
}

// Whether a word's division needs an apostrophe that wasn't typed, where a slip is as likely.
//
// This too is asked once the word is divided, so that no worse division gets past it.
pub fn has_doubtful_boundary(syllables: [Syllable], word: [TypedLetter]) -> Bool {
  proved require is_division(syllables, word, 0)
  claim result == not has_sure_boundaries(syllables, word, 0)

  var start = 0
  for at, syllable in syllables {
    invariant is_division(syllables[at..], word, start)
    invariant has_sure_boundaries(syllables[at..], word, start)
      == has_sure_boundaries(syllables, word, 0)

    next = syllables.get(at + 1) else break
    boundary = start + syllable.letters.size
    (before, after) = (word[start..boundary], word[boundary..boundary + next.letters.size])
    if lacks_apostrophe(word, boundary) and may_be_one_syllable(before, after) { return true }
    start = boundary
  }

  false
}

// Whether these could be the halves of a misspelled syllable ("shuei3"), or of one that has both a
// mark and a number ("xìe4").
fn may_be_one_syllable(before: [TypedLetter], after: [TypedLetter]) -> Bool {
  claim result == not may_supply_apostrophe(before, after)

  is_misspelled = not before.any(has_tone) and after.any(has_full_tone)
  is_toned_twice =
    before.any(each => each.mark is not none) and after.any(each => each.number is not none)
  is_misspelled or is_toned_twice
}

fn has_full_tone(typed: TypedLetter) -> Bool {
  typed.mark is not none or typed.number is not none | some(:neutral)
}

// The claims above are written in terms of these definitions.

// Whether the word can be divided, with no e that has the suffix -r after its number, and no
// boundary that could be a slip. That can depend on how a tie is broken, which only `divide` says.
// The size is that of the largest list that code can be given.
pub spec fn is_readable(word: [TypedLetter]) -> Bool {
  can_divide(word)
    and not (word.size <= 1 << 48
      and divide(word) is some(chosen)
      and (has_suffixed_e(chosen, word, 0) or not has_sure_boundaries(chosen, word, 0)))
}

pub spec fn has_suffixed_e(syllables: [Syllable], word: [TypedLetter], start: Int) -> Bool {
  first = syllables.first() else return false
  end = start + first.letters.size
  (0 <= start < end <= word.size and is_suffixed_e(word[start..end]))
    or has_suffixed_e(syllables[1..], word, end)
}

spec fn is_suffixed_e(typed: [TypedLetter]) -> Bool {
  typed is [stem, _] and stem.letter is 'e' | 'E' and stem_size(typed) == 1
}

// Whether each apostrophe that's needed was typed, or can be supplied.
pub spec fn has_sure_boundaries(syllables: [Syllable], word: [TypedLetter], start: Int) -> Bool {
  [first, second, ..] = syllables else return true
  boundary = start + first.letters.size
  end = boundary + second.letters.size
  0 <= start < boundary < end <= word.size
    and (missing_at(word, boundary) == 0
      or may_supply_apostrophe(word[start..boundary], word[boundary..end]))
    and has_sure_boundaries(syllables[1..], word, boundary)
}

// A number ends its syllable for certain. After a mark, the next syllable may have no number, and
// after neither, it may only be neutral.
spec fn may_supply_apostrophe(before: [TypedLetter], after: [TypedLetter]) -> Bool {
  if before.any(each => each.mark is not none) { return after.all(each => each.number is none) }
  if before.any(each => each.number is not none) { return true }
  after.all(each => each.mark is none and each.number is none | some(:neutral))
}
