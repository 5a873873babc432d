// Third-tone sandhi: a third tone is spoken as a second tone when another third follows it.

import unicode
import ./pieces { Piece }
import ./syllable { Syllable, Tone }

// Both loops go forward, so each syllable sees the written tone of the next. In a run of third
// tones, that changes all but the last.
pub fn apply(edit all: [Piece]) {
  claim every at, piece in all { only_raises_thirds((old all)[at], piece) }
  claim every at, piece in all { is_spoken_piece(piece, old all, at) }

  for at in 0..all.size {
    invariant every i in at..all.size { all[i] == (old all)[i] }
    invariant every i in 0..at { is_spoken_piece(all[i], old all, i) }

    following = tone_after(all, at)
    if edit all[at].kind is :pinyin(syllables) { apply_to_word(edit syllables, following) }
  }
}

fn apply_to_word(edit syllables: [Syllable], following: Tone?) {
  claim is_spoken_form(syllables, old syllables, following)

  for at in 0..syllables.size {
    next = syllables.get(at + 1)?.tone else following
    if syllables[at].tone is :third and next is some(:third) { syllables[at].tone = :second }
  }
}

// Returns the first tone of the next word, if that's spoken without a pause. A suffix -r that
// stands apart, as in "na3 r5 you3", belongs to the syllable before it, and so is passed over.
fn tone_after(all: [Piece], at: Int) -> Tone? {
  require 0 <= at < all.size
  claim result == next_tone_heard(all, at)

  next = try syllable_after(all, at)
  if next.letters is ['r' | 'R'] { syllable_after(all, at + 2)?.tone } else { next.tone }
}

fn syllable_after(all: [Piece], at: Int) -> read Syllable? {
  require 0 <= at < all.size

  [gap, word, ..] = all[at + 1..] else return none
  :pinyin(syllables) = word.kind else return none
  if is_pause(gap.typed) { none } else { syllables.first() }
}

// Tabs and line breaks are pauses, since they separate the fields and entries of a word list.
fn is_pause(gap: [Char]) -> Bool {
  gap != ['-'] and gap.any(char => unicode.category(char) is not :space_separator)
}

// The claims above are written in terms of these definitions.

pub spec fn is_spoken_piece(piece: Piece, original: [Piece], at: Int) -> Bool {
  require 0 <= at < original.size

  :pinyin(written) = original[at].kind else return piece == original[at]
  piece.kind is :pinyin(spoken) and is_spoken_form(spoken, written, next_tone_heard(original, at))
}

spec fn next_tone_heard(all: [Piece], at: Int) -> Tone? {
  require 0 <= at

  has_suffix = next_word_without_pause(all, at) is [head, ..] and head.letters is ['r' | 'R']
  next_word_without_pause(all, if has_suffix { at + 2 } else { at }).first()?.tone
}

// The syllables of the next word, if there's only a hyphen before it, or only spaces.
spec fn next_word_without_pause(all: [Piece], at: Int) -> [Syllable] {
  require 0 <= at

  if at + 2 >= all.size { return [] }
  gap = all[at + 1].typed
  has_no_pause = gap == ['-'] or every char in gap { unicode.category(char) is :space_separator }
  if has_no_pause and all[at + 2].kind is :pinyin(syllables) { syllables } else { [] }
}

spec fn is_spoken_form(spoken: [Syllable], written: [Syllable], following: Tone?) -> Bool {
  spoken.size == written.size and every at, syllable in spoken {
    syllable.letters == written[at].letters and syllable.tone == spoken_tone(written, at, following)
  }
}

spec fn spoken_tone(written: [Syllable], at: Int, following: Tone?) -> Tone {
  require 0 <= at < written.size

  next = if at + 1 < written.size { some(written[at + 1].tone) } else { following }
  if written[at].tone is :third and next is some(:third) { :second } else { written[at].tone }
}

// Whether a piece is unchanged, apart from third tones that have become second tones.
pub spec fn only_raises_thirds(before: Piece, after: Piece) -> Bool {
  if after.typed != before.typed { return false }
  :pinyin(written) = before.kind else return after.kind == before.kind
  after.kind is :pinyin(spoken) and spoken.size == written.size and every at, syllable in written {
    spoken[at].letters == syllable.letters
      and (spoken[at].tone == syllable.tone
        or (syllable.tone is :third and spoken[at].tone is :second))
  }
}
