// Joins a dictionary's spaced syllables into words, so that "peng2 you5" is written as "péngyou".
//
// It joins words that have already been read. Taking the spaces out of the text could change how
// they're read, and which of them are reported.

import ./inventory
import ./pieces { Piece }
import ./syllable { Syllable }

// `all` is what the text was read as.
pub fn join_words(take all: List<Piece>, text: [Char]) -> List<Piece> {
  var joined = List<Piece>(), end = 0
  for next in take all {
    end += next.typed.size
    joined = with_piece(joined, next, text[..end])
  }

  joined
}

// Adds the piece that `text` ends with. A joined word's `typed` is its whole run, with the spaces.
fn with_piece(take all: List<Piece>, take next: Piece, text: [Char]) -> List<Piece> {
  if all is [.., previous, gap] and should_join(previous, gap, next) {
    _ = all.pop()
    word = all.pop() else never
    typed = text.last_items(word.typed.size + 1 + next.typed.size)
    :pinyin(first) = take word.kind else never
    :pinyin(second) = take next.kind else never
    all.push(Piece { typed, kind: :pinyin(as_one_word(first, second)) })
  } else {
    all.push(next)
  }

  all
}

fn as_one_word(take first: List<Syllable>, take second: List<Syllable>) -> List<Syllable> {
  if second is [only] and only.letters == ['r'] {
    stem = first.pop() else never
    first.push(Syllable { letters: stem.letters + ['r'], tone: stem.tone })
  } else {
    first.append(second)
  }

  first
}

fn should_join(first: Piece, gap: Piece, second: Piece) -> Bool {
  :pinyin([.., last]) = first.kind else return false
  :pinyin([next, ..]) = second.kind else return false
  gap.typed == [' ']
    and ends_in_tone_number(first)
    and ends_in_tone_number(second)
    and next.letters[0] is 'a'..='z'
    and can_share_word(last, next)
}

fn ends_in_tone_number(word: Piece) -> Bool { word.typed is [.., '0'..='5'] }

// Whether two syllables would still read back if they were in one word. An interjection wouldn't,
// since "a1 n5" would become "ān".
fn can_share_word(last: Syllable, next: Syllable) -> Bool {
  can_be_inside_word(last)
    and (can_be_inside_word(next) or (next.letters == ['r'] and takes_suffix(last)))
}

fn can_be_inside_word(syllable: Syllable) -> Bool {
  inventory.allows(syllable.letters, syllable.tone, is_whole_word: false)
}

// With the suffix -r, the syllable e would be taken for the syllable er.
fn takes_suffix(stem: Syllable) -> Bool {
  stem.letters is not ['e' | 'E']
    and inventory.allows(stem.letters + ['r'], stem.tone, is_whole_word: false)
}
