// Refuses a word whose best division is too doubtful to convert.
//
// This is asked once the word is divided. If `divide` avoided such divisions, it would settle for
// a worse one, and read "tiane2r5" as ti-a-ner.

import ./division { can_divide, divide, is_division, lacks_apostrophe, max_list_size, missing_at }
import ./syllable { Syllable }
import ./syllable_reader { has_r_after_number, has_tone, stem_size }
import ./typing { TypedLetter }

pub fn is_doubtful(syllables: [Syllable], word: [TypedLetter]) -> Bool {
  proved require is_division(syllables, word, 0)
  claim result == counts_as_doubtful(syllables, word, 0)

  var start = 0
  for at, syllable in syllables {
    invariant is_division(syllables[at..], word, start)
    invariant counts_as_doubtful(syllables[at..], word, start)
      == counts_as_doubtful(syllables, word, 0)

    end = start + syllable.letters.size
    if is_e_with_suffix(word[start..end]) { return true }
    if syllables.get(at + 1) is some(next) and lacks_apostrophe(word, end) {
      if is_doubtful_split(word[start..end], word[end..end + next.letters.size]) { return true }
    }

    start = end
  }

  false
}

// Whether a syllable was typed as e, a tone number and the suffix -r. Tone marks couldn't tell that
// "e2r5" from "er2".
fn is_e_with_suffix(typed: [TypedLetter]) -> Bool {
  claim result == counts_as_e_with_suffix(typed)

  typed.size == 2 and typed[0].letter is 'e' | 'E' and has_r_after_number(typed)
}

// Whether two syllables that lack an apostrophe could be the halves of a misspelled one ("shuei3"),
// or of one that has both a mark and a number ("xìe4").
fn is_doubtful_split(before: [TypedLetter], after: [TypedLetter]) -> Bool {
  claim result == counts_as_doubtful_split(before, after)

  is_misspelled = not before.any(has_tone) and after.any(has_full_tone)
  is_toned_twice =
    before.any(each => each.mark is not none) and after.any(each => each.number is not none)
  is_misspelled or is_toned_twice
}

fn has_full_tone(typed: TypedLetter) -> Bool {
  typed.mark is not none or typed.number is not none | some(:neutral)
}

// The claims above are written in terms of these definitions.

// Whether the word can be divided, and its division isn't doubtful. That can depend on how a tie is
// broken, which only `divide` says.
pub spec fn is_readable(word: [TypedLetter]) -> Bool {
  can_divide(word)
    and not (word.size <= max_list_size
      and divide(word) is some(chosen)
      and counts_as_doubtful(chosen, word, 0))
}

// Whether any of the syllables, whose letters begin at `start`, is doubtful alone or with the next.
pub spec fn counts_as_doubtful(syllables: [Syllable], word: [TypedLetter], start: Int) -> Bool {
  first = syllables.first() else return false
  end = start + first.letters.size
  if not (0 <= start < end <= word.size) { return false }

  has_doubtful_split = syllables.get(1) is some(second)
    and end + second.letters.size <= word.size
    and missing_at(word, end) > 0
    and counts_as_doubtful_split(word[start..end], word[end..end + second.letters.size])
  counts_as_e_with_suffix(word[start..end])
    or has_doubtful_split
    or counts_as_doubtful(syllables[1..], word, end)
}

spec fn counts_as_e_with_suffix(typed: [TypedLetter]) -> Bool {
  typed is [stem, _] and stem.letter is 'e' | 'E' and stem_size(typed) == 1
}

// A number ends its syllable for certain. After a mark, a number on the next syllable is doubtful,
// and after neither, so is any tone but the neutral one.
spec fn counts_as_doubtful_split(before: [TypedLetter], after: [TypedLetter]) -> Bool {
  if before.any(each => each.mark is not none) { return after.any(each => each.number is not none) }
  if before.any(each => each.number is not none) { return false }
  not after.all(each => each.mark is none and each.number is none | some(:neutral))
}
