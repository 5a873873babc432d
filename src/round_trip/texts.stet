// A text whose words are respelled is cut at the same places, so all of it reads back.

import ../accents { decomposed }
import ../division { is_division }
import ../pieces {
  Piece, continues_piece, cut, is_kind_of, is_reading, is_word, piece_end, starts_like_digit_or_e,
  starts_word, typed_text, written_piece,
}
import ../sandhi { only_raises_thirds }
import ../syllable { Style, Syllable, written_word }
import ../typing { TypedLetter, ends_like_u, letters_of }
import ./endings { ends_in_neutral_u, syllables_decide }
import ./letters { is_one_word }
import ./openings { first_syllable_decides, opening, opening_of }
import ./words { are_legal, is_legal_piece, is_legal_word }

// What the round trip needs to know of a piece. It's true of one that was just read, and of a run
// of words that were joined.
pub spec fn can_be_respelled(piece: Piece) -> Bool {
  :pinyin(syllables) = piece.kind else return is_kind_of(piece.kind, piece.typed)
  is_legal_word(syllables)
    and is_word(piece.typed)
    and opening(piece.typed) == opening_of(syllables[0].letters[0])
    and ends_like_u(decomposed(piece.typed)) == ends_in_neutral_u(syllables)
}

// Whether each piece ends where it should, if `rest` comes after them all.
pub spec fn are_cut(all: [Piece], rest: [Char]) -> Bool {
  decreases all.size

  last = all.last() else return true
  is_cut(last, rest) and are_cut(all[..all.size - 1], last.typed + rest)
}

// A joined word was typed with spaces in it, so only its edges count.
pub spec fn is_cut(piece: Piece, rest: [Char]) -> Bool {
  typed = piece.typed
  if piece.kind is :pinyin(_) {
    starts_word(typed) and stops_before(typed, rest)
  } else {
    not typed.is_empty() and piece_end(typed + rest, 1) == typed.size
  }
}

pub spec fn stops_before(typed: [Char], rest: [Char]) -> Bool {
  rest.is_empty() or not continues_piece(typed + rest, typed.size)
}

// `given` is what a text was read as, with any words joined. `changed` is the same with any spoken
// tones, and `again` is what that's read as once it's written.
pub proof fn text_reads_back(given: [Piece], changed: [Piece], style: Style, again: [Piece]) {
  require are_cut(given, []), every piece in given { can_be_respelled(piece) }
  require changed.size == given.size
  require every at, piece in changed { only_raises_thirds(given[at], piece) }
  require is_reading(again, changed.flat_map(piece => written_piece(piece, style)))
  claim again.size == changed.size and every at, piece in again {
    piece.kind == changed[at].kind and piece.typed == written_piece(changed[at], style)
  }

  prove every at, piece in changed { can_replace(written_piece(piece, style), given[at]) } by {
    piece_can_be_replaced(given[at], piece, style)
  }

  cuts_stay(given, changed, style, [], [])

  prove every at, piece in again { piece.kind == changed[at].kind } by {
    piece_reads_back(given[at], changed[at], style, piece)
  }
}

proof fn piece_reads_back(given: Piece, changed: Piece, style: Style, again: Piece) {
  require can_be_respelled(given), only_raises_thirds(given, changed)
  require is_kind_of(again.kind, again.typed), again.typed == written_piece(changed, style)
  claim again.kind == changed.kind

  if changed.kind is :pinyin(syllables) { words.word_reads_back(syllables, style, again.kind) }
}

// Whether a new spelling would start and end where the typed one did, whatever is around it.
spec fn can_replace(spelled: [Char], piece: Piece) -> Bool {
  if piece.kind is not :pinyin(_) { return spelled == piece.typed }
  is_one_word(spelled)
    and opening(spelled) == opening(piece.typed)
    and ends_like_u(decomposed(spelled)) == ends_like_u(decomposed(piece.typed))
}

pub proof fn piece_can_be_replaced(given: Piece, changed: Piece, style: Style) {
  require can_be_respelled(given), only_raises_thirds(given, changed)
  claim can_replace(written_piece(changed, style), given)
  claim is_legal_piece(changed)

  if changed.kind is :pinyin(after) {
    words.word_is_written(after, style)
    syllables_decide(written_word(after, style), words.typed_word(after, style), after)
    first_syllable_decides(written_word(after, style), words.typed_word(after, style), after)
  }
}

pub proof fn read_piece_can_be_respelled(piece: Piece) {
  require is_kind_of(piece.kind, piece.typed)
  claim can_be_respelled(piece)

  if piece.kind is :pinyin(syllables) and letters_of(piece.typed) is some(word) {
    division_is_legal(syllables, word, 0)
    syllables_decide(piece.typed, word, syllables)
    first_syllable_decides(piece.typed, word, syllables)
  }
}

pub proof fn reading_is_cut(earlier: [Piece], all: [Piece], text: [Char]) {
  require are_cut(earlier, text), all.map(piece => piece.typed) == cut(text)
  require every piece in all { piece.kind is not :pinyin(_) or is_word(piece.typed) }
  decreases text.size
  claim are_cut(earlier + all, [])

  if not text.is_empty() {
    end = piece_end(text, 1)
    reading_is_cut(earlier + [all[0]], all[1..], text[end..])
  }
}

proof fn division_is_legal(syllables: [Syllable], word: [TypedLetter], start: Int) {
  require is_division(syllables, word, start)
  decreases syllables.size
  claim are_legal(syllables, start == 0 and syllables.size == 1)
  claim syllables.is_empty() == (start == word.size)

  if syllables.first() is some(first) {
    division_is_legal(syllables[1..], word, start + first.letters.size)
  }
}

// All that the piece before two texts could see of them.
spec fn start_alike(a: [Char], b: [Char]) -> Bool {
  if a.is_empty() or b.is_empty() { return a.is_empty() and b.is_empty() }
  if starts_word(b) {
    words_start_alike(a, b)
  } else {
    a[0] == b[0] and words_start_alike(a[1..], b[1..])
  }
}

spec fn words_start_alike(a: [Char], b: [Char]) -> Bool {
  starts_word(a) == starts_word(b)
    and (if starts_word(b) { opening(a) == opening(b) })
    and if starts_like_digit_or_e(a) { starts_like_digit_or_e(b) }
}

proof fn cuts_stay(given: [Piece], changed: [Piece], style: Style, rest: [Char], new_rest: [Char]) {
  require changed.size == given.size, are_cut(given, rest), start_alike(new_rest, rest)
  require every at, piece in changed { can_replace(written_piece(piece, style), given[at]) }
  decreases given.size
  claim cut(changed.flat_map(piece => written_piece(piece, style)) + new_rest)
    == changed.map(piece => written_piece(piece, style)) + cut(new_rest)

  if given.last() is some(last) {
    at = given.size - 1
    spelled = written_piece(changed[at], style)
    first_cut_stays(last, rest, spelled, new_rest)
    cuts_stay(given[..at], changed[..at], style, last.typed + rest, spelled + new_rest)
  }
}

proof fn first_cut_stays(piece: Piece, rest: [Char], spelled: [Char], new_rest: [Char]) {
  require is_cut(piece, rest), can_replace(spelled, piece), start_alike(new_rest, rest)

  spec typed = piece.typed
  claim not spelled.is_empty() and piece_end(spelled + new_rest, 1) == spelled.size
  claim start_alike(spelled + new_rest, typed + rest)

  before = typed + rest
  after = spelled + new_rest
  where_a_piece_ends(before, 1, typed.size)

  prove starts_word(after) == starts_word(before)
  prove every at in 1..spelled.size { continues_piece(after, at) }

  if not rest.is_empty() {
    prove before[..typed.size] == typed and after[..spelled.size] == spelled
  }
}

pub proof fn where_a_piece_ends(text: [Char], start: Int, end: Int) {
  require 1 <= start <= end <= text.size
  decreases end - start
  claim (piece_end(text, start) == end)
    == ((every at in start..end { continues_piece(text, at) })
      and (end == text.size or not continues_piece(text, end)))

  if start < end { where_a_piece_ends(text, start + 1, end) }
}
