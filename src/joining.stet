// Joins a dictionary's spaced syllables into words, so that "peng2 you5" is written as "péngyou".
//
// It joins words that have already been read. Taking the spaces out of the text could change how
// they're read, and which of them are reported.

part proofs/joining

import ./inventory { is_legal }
import ./pieces { Piece, typed_text, unreadable_in }
import ./round_trip/joins { are_faithful }
import ./round_trip/words { is_legal_piece }
import ./syllable { Syllable, Tone }

// `all` is what the text was read as.
pub fn join_words(take all: List<Piece>, text: [Char]) -> List<Piece> {
  proved require typed_text(all) == text, are_faithful(all, [])
  claim typed_text(result) == text and are_faithful(result, [])
  claim unreadable_in(result) == unreadable_in(all)
  claim items_in(result) == joined_items(all)

  var joined = List<Piece>(), end = 0
  for at, next in take all {
    invariant 0 <= end <= text.size and typed_text(joined) == text[..end]
    invariant typed_text((old all)[at..]) == text[end..]
    invariant are_faithful(joined, text[end..])
    invariant unreadable_in(joined) == unreadable_in((old all)[..at])
    invariant is_joined_so_far(joined, (old all)[..at])

    end += next.typed.size
    spec before = joined
    joined = with_piece(joined, next, text[..end])
    proof joins.piece_is_cut(old all, [], at)
    proof joins.step_is_faithful(joined, before, (old all)[at], text[end..])
    proof step_follows_rules(joined, before, (old all)[..at + 1])
  }

  joined
}

// Adds the piece that `text` ends with. A joined word's `typed` is its whole run, with the spaces.
fn with_piece(take all: List<Piece>, take next: Piece, text: [Char]) -> List<Piece> {
  proved require typed_text(all) + next.typed == text
  claim typed_text(result) == text
  claim is_step(result, all, next)

  if all is [.., previous, gap] and should_join(previous, gap, next) {
    _ = all.pop()
    word = all.pop() else never
    typed = text.last_items(word.typed.size + 1 + next.typed.size)
    :pinyin(first) = take word.kind else never
    :pinyin(second) = take next.kind else never
    all.push(Piece { typed, kind: :pinyin(as_one_word(first, second)) })
  } else {
    all.push(next)
  }

  all
}

fn as_one_word(take first: List<Syllable>, take second: List<Syllable>) -> List<Syllable> {
  proved require first.last() is some(last) and is_ordinary(last)
  claim is_merged(result, first, second)

  if is_lone_r(second) {
    edit stem = first.last() else never

    // allow(slow-guard): a syllable has at most seven letters.
    stem.letters.push('r')
  } else {
    first.append(second)
  }

  first
}

fn should_join(first: Piece, gap: Piece, second: Piece) -> Bool {
  claim result == can_join(first, gap, second)

  :pinyin([.., last]) = first.kind else return false
  :pinyin(following) = second.kind else return false
  next = following.first() else return false
  gap.typed == [' ']
    and ends_in_tone_number(first)
    and ends_in_tone_number(second)
    and next.letters[0] is 'a'..='z'
    and can_be_inside_word(last)
    and if is_lone_r(following) { takes_suffix(last) } else { can_be_inside_word(next) }
}

fn ends_in_tone_number(word: Piece) -> Bool { word.typed is [.., '0'..='5'] }

fn is_lone_r(word: [Syllable]) -> Bool { word is [only] and only.letters == ['r'] }

// An interjection wouldn't read back from inside a word, since "a1 n5" would become "ān".
fn can_be_inside_word(syllable: Syllable) -> Bool {
  inventory.allows(syllable.letters, syllable.tone, is_whole_word: false)
}

// With the suffix -r, the syllable e would be taken for the syllable er.
fn takes_suffix(stem: Syllable) -> Bool {
  stem.letters is not ['e' | 'E']
    and inventory.allows(stem.letters + ['r'], stem.tone, is_whole_word: false)
}

// The claims above are written in terms of these definitions.

// What a text was read as, in one list. A syllable is its tone and then its letters, and only what
// isn't pinyin divides one word from the next.
pub spec type Item = tone(Tone) | letter(Char) | other(Piece)

pub spec fn items_in(all: [Piece]) -> [Item] { all.flat_map(piece => piece_items(piece)) }

spec fn piece_items(piece: Piece) -> [Item] {
  if piece.kind is :pinyin(syllables) { word_items(syllables) } else { [:other(piece)] }
}

spec fn word_items(syllables: [Syllable]) -> [Item] {
  syllables.flat_map(
    each => [Item.tone(each.tone)] + each.letters.map(letter => Item.letter(letter))
  )
}

// Joining takes out these spaces, and the tone that made an r a syllable of its own. All else
// stays.
pub spec fn joined_items(all: [Piece]) -> [Item] {
  decreases all.size

  last = all.last() else return []
  if ends_in_joined_suffix(all) { return joined_items(all[..all.size - 2]) + [:letter('r')] }
  if ends_in_joined_word(all) { return joined_items(all[..all.size - 2]) + piece_items(last) }
  joined_items(all[..all.size - 1]) + piece_items(last)
}

spec fn ends_in_joined_suffix(all: [Piece]) -> Bool {
  all is [.., first, gap, second]
    and ends_in_stem(first)
    and gap.typed == [' ']
    and is_suffix(second)
}

spec fn ends_in_joined_word(all: [Piece]) -> Bool {
  all is [.., first, gap, second]
    and (may_lead(first) or ends_in_joined_suffix(all[..all.size - 2]))
    and gap.typed == [' ']
    and may_follow(second)
}

spec fn may_lead(word: Piece) -> Bool { numbered(word) is [.., last] and is_ordinary(last) }

spec fn may_follow(word: Piece) -> Bool {
  numbered(word) is [first, ..]
    and first.letters[0] is 'a'..='z'
    and is_ordinary(first)
    and not is_suffix(word)
}

spec fn is_suffix(word: Piece) -> Bool { numbered(word) is [only] and only.letters == ['r'] }

spec fn ends_in_stem(word: Piece) -> Bool {
  numbered(word) is [.., last]
    and is_ordinary(last)
    and last.letters is not ['e' | 'E']
    and is_legal(last.letters + ['r'], last.tone, false)
}

// A word's syllables, if it's readable and was typed with a tone number at its end.
spec fn numbered(word: Piece) -> [Syllable] {
  has_number = word.typed.last() is some('0' | '1' | '2' | '3' | '4' | '5')
  if has_number and word.kind is :pinyin(syllables) { syllables } else { [] }
}

// Whether a syllable is legal, and is neither an interjection nor a lone r.
spec fn is_ordinary(syllable: Syllable) -> Bool { is_legal(syllable.letters, syllable.tone, false) }

pub spec fn is_step(after: [Piece], before: [Piece], next: Piece) -> Bool {
  if before is [.., first, gap] and can_join(first, gap, next) {
    after.last() is some(word)
      and after == before[..before.size - 2] + [word]
      and is_joined_word(word, first, next)
  } else {
    after == before + [next]
  }
}

pub spec fn can_join(first: Piece, gap: Piece, second: Piece) -> Bool {
  gap.typed == [' ']
    and ((ends_in_stem(first) and is_suffix(second)) or (may_lead(first) and may_follow(second)))
}

pub spec fn is_joined_word(word: Piece, first: Piece, second: Piece) -> Bool {
  word.typed == first.typed + [' '] + second.typed
    and word.kind is :pinyin(whole)
    and first.kind is :pinyin(head)
    and second.kind is :pinyin(tail)
    and is_merged(whole, head, tail)
}

pub spec fn is_merged(whole: [Syllable], first: [Syllable], second: [Syllable]) -> Bool {
  if not (second is [only] and only.letters == ['r']) { return whole == first + second }
  first.last() is some(stem)
    and whole.last() is some(last)
    and whole == first[..first.size - 1] + [last]
    and last.letters == stem.letters + ['r']
    and last.tone == stem.tone
}
