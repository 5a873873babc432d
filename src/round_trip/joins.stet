// Joining words keeps all that the round trip relies on. A joined word starts as its first word
// did, ends as its last did, and has only legal syllables.

import ../accents { decomposed, decomposed_join }
import ../joining { can_join, is_joined_word, is_step }
import ../pieces { Piece, is_reading, typed_text, unreadable_in }
import ../typing { ends_like_u }
import ./contents { is_listed }
import ./texts { are_cut, is_cut, can_be_respelled }
import ./words { is_legal_piece }

// `rest` is the text that comes after the pieces.
pub spec fn are_faithful(all: [Piece], rest: [Char]) -> Bool {
  are_cut(all, rest) and every piece in all { is_faithful(piece) }
}

spec fn is_faithful(piece: Piece) -> Bool {
  not piece.typed.is_empty()
    and can_be_respelled(piece)
    and is_listed(:letters, piece)
    and is_listed(:tones, piece)
}

pub proof fn reading_is_faithful(all: [Piece], text: [Char]) {
  require is_reading(all, text)
  claim are_faithful(all, [])

  texts.reading_is_cut([], all, text)
  prove every at, piece in all { is_faithful(piece) } by {
    piece_is_cut(all, [], at)
    texts.read_piece_can_be_respelled(piece)
    contents.read_piece_is_listed(:letters, piece)
    contents.read_piece_is_listed(:tones, piece)  // The tones are kept for the same reason.
  }
}

pub proof fn piece_is_cut(all: [Piece], rest: [Char], at: Int) {
  require are_cut(all, rest), 0 <= at < all.size
  decreases all.size
  claim is_cut(all[at], typed_text(all[at + 1..]) + rest)

  last = all.size - 1
  if at < last { piece_is_cut(all[..last], all[last].typed + rest, at) }
}

pub proof fn step_is_faithful(after: [Piece], before: [Piece], next: Piece, rest: [Char]) {
  require is_step(after, before, next), are_faithful(before, next.typed + rest)
  require is_faithful(next), is_cut(next, rest)
  claim are_faithful(after, rest)
  claim unreadable_in(after) == unreadable_in(before) + unreadable_in([next])

  if before is [.., first, gap] and can_join(first, gap, next) {
    word = after[after.size - 1]
    earlier = before[..before.size - 2]
    prove before == earlier + [first] + [gap] and after[..after.size - 1] == earlier
    prove not accents.is_latin_letter(' ')
    prove gap.kind is :other
    prove are_cut(before[..before.size - 1], gap.typed + (next.typed + rest))
    prove before[..before.size - 1][..before.size - 2] == earlier
    prove first.typed + (gap.typed + (next.typed + rest)) == word.typed + rest
    prove are_cut(earlier, word.typed + rest) and pieces.starts_word(first.typed)
    joined_word_can_be_respelled(word, first, gap, next, rest)
    contents.joined_word_is_listed(:letters, word, first, next)
    contents.joined_word_is_listed(:tones, word, first, next)
  } else {
    prove after[..after.size - 1] == before
  }
}

proof fn joined_word_can_be_respelled(
  word: Piece,
  first: Piece,
  gap: Piece,
  second: Piece,
  rest: [Char],
) {
  require can_join(first, gap, second), is_joined_word(word, first, second)
  require can_be_respelled(first),
    pieces.starts_word(first.typed),
    can_be_respelled(second),
    is_cut(second, rest)
  claim can_be_respelled(word) and is_cut(word, rest)

  space_hides_what_precedes(first.typed, second.typed)
  prove is_legal_piece(word)
  prove pieces.is_word(word.typed)
  prove (word.typed + rest)[..word.typed.size] == word.typed
  prove (second.typed + rest)[..second.typed.size] == second.typed
}

proof fn space_hides_what_precedes(before: [Char], word: [Char]) {
  claim ends_like_u(decomposed(before + [' '] + word)) == ends_like_u(decomposed(word))
}
