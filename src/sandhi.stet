// Third-tone sandhi: a third tone is spoken as a second tone when another third follows it.

import unicode
import ./pieces { Piece }
import ./syllable { Syllable, Tone }

// Both loops go forward, so each syllable sees the written tone of the next. In a run of third
// tones, that changes all but the last.
pub fn apply(edit all: [Piece]) {
  for at in 0..all.size {
    following = tone_after(all, at)
    if edit all[at].kind is :pinyin(syllables) { apply_to_word(edit syllables, following) }
  }
}

fn apply_to_word(edit syllables: [Syllable], following: Tone?) {
  for at in 0..syllables.size {
    next = syllables.get(at + 1)?.tone else following
    if syllables[at].tone is :third and next is some(:third) { syllables[at].tone = :second }
  }
}

// Returns the first tone of the next word, if that's spoken without a pause.
fn tone_after(all: [Piece], at: Int) -> Tone? {
  [gap, word, ..] = all[at + 1..] else return none
  :pinyin(syllables) = word.kind else return none
  if is_pause(gap.typed) { none } else { syllables.first()?.tone }
}

// Tabs and line breaks are pauses, since they separate the fields and entries of a word list.
fn is_pause(gap: Str) -> Bool {
  gap != "-" and gap.chars.any(char => unicode.category(char) is not :space_separator)
}
