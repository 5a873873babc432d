// A text whose words are respelled is cut at the same places, so all of it reads back.

import ../accents { decomposed }
import ../division { is_division }
import ../pieces {
  Piece, continues_piece, cut, is_kind_of, is_reading, is_word, piece_end, starts_like_a_e_or_o,
  starts_word, written_piece,
}
import ../sandhi { only_raises_thirds }
import ../syllable { Style, Syllable, written_word }
import ../typing { TypedLetter, ends_like_u, letters_of }
import ./colons { syllables_decide }
import ./letters { is_one_word }
import ./quotes { first_syllable_decides }
import ./words { are_legal, is_legal_word }

// `given` is what a text was read as, `changed` is the same with any spoken tones, and `again` is
// what that's read as once it's written.
pub proof fn text_reads_back(
  text: [Char],
  given: [Piece],
  changed: [Piece],
  style: Style,
  again: [Piece],
) {
  require is_reading(given, text), changed.size == given.size
  require every at, piece in changed { only_raises_thirds(given[at], piece) }
  require is_reading(again, changed.flat_map(piece => written_piece(piece, style)))
  claim again.size == changed.size and every at, piece in again {
    piece.kind == changed[at].kind and piece.typed == written_piece(changed[at], style)
  }

  prove every at, piece in changed { can_replace(written_piece(piece, style), cut(text)[at]) } by {
    piece_can_be_replaced(given[at], piece, style)
  }

  cuts_stay(text, changed, style)

  prove every at, piece in again { piece.kind == changed[at].kind } by {
    piece_reads_back(given[at], changed[at], style, piece)
  }
}

proof fn piece_reads_back(given: Piece, changed: Piece, style: Style, again: Piece) {
  require is_kind_of(given.kind, given.typed), only_raises_thirds(given, changed)
  require is_kind_of(again.kind, again.typed), again.typed == written_piece(changed, style)
  claim again.kind == changed.kind

  piece_can_be_replaced(given, changed, style)
  if changed.kind is :pinyin(syllables) { words.word_reads_back(syllables, style, again.kind) }
}

// Whether a new spelling would start and end where the typed one did, whatever is around it.
spec fn can_replace(spelled: [Char], typed: [Char]) -> Bool {
  spelled == typed
    or (is_one_word(spelled)
      and is_word(typed)
      and starts_like_a_e_or_o(spelled) == starts_like_a_e_or_o(typed)
      and ends_like_u(decomposed(spelled)) == ends_like_u(decomposed(typed)))
}

pub proof fn piece_can_be_replaced(given: Piece, changed: Piece, style: Style) {
  require is_kind_of(given.kind, given.typed), only_raises_thirds(given, changed)
  claim can_replace(written_piece(changed, style), given.typed)
  claim if changed.kind is :pinyin(syllables) { is_legal_word(syllables) }

  if given.kind is :pinyin(before)
      and changed.kind is :pinyin(after)
      and letters_of(given.typed) is some(word) {
    division_is_legal(before, word, 0)

    words.word_is_written(after, style)
    syllables_decide(given.typed, word, before)
    syllables_decide(written_word(after, style), words.typed_word(after, style), after)
    first_syllable_decides(given.typed, word, before)
    first_syllable_decides(written_word(after, style), words.typed_word(after, style), after)
  }
}

proof fn division_is_legal(syllables: [Syllable], word: [TypedLetter], start: Int) {
  require is_division(syllables, word, start)
  decreases syllables.size
  claim are_legal(syllables, start == 0 and syllables.size == 1)
  claim syllables.is_empty() == (start == word.size)

  if syllables.first() is some(first) {
    division_is_legal(syllables[1..], word, start + first.letters.size)
  }
}

// All that the piece before two texts could see of them.
spec fn start_alike(a: [Char], b: [Char]) -> Bool {
  if a.is_empty() or b.is_empty() { return a.is_empty() and b.is_empty() }
  if starts_word(b) {
    words_start_alike(a, b)
  } else {
    a[0] == b[0] and words_start_alike(a[1..], b[1..])
  }
}

spec fn words_start_alike(a: [Char], b: [Char]) -> Bool {
  starts_word(a) == starts_word(b)
    and if starts_word(b) { starts_like_a_e_or_o(a) == starts_like_a_e_or_o(b) }
}

proof fn cuts_stay(text: [Char], changed: [Piece], style: Style) {
  require changed.size == cut(text).size
  require every at, piece in changed { can_replace(written_piece(piece, style), cut(text)[at]) }
  decreases text.size

  spec written = changed.flat_map(piece => written_piece(piece, style))
  claim cut(written) == changed.map(piece => written_piece(piece, style))
  claim start_alike(written, text)

  if not text.is_empty() {
    end = piece_end(text, 1)
    spelled = written_piece(changed[0], style)
    new_rest = changed[1..].flat_map(piece => written_piece(piece, style))
    prove written == spelled + new_rest and text == text[..end] + text[end..]

    cuts_stay(text[end..], changed[1..], style)
    first_cut_stays(text[..end], text[end..], spelled, new_rest)
  }
}

proof fn first_cut_stays(typed: [Char], rest: [Char], spelled: [Char], new_rest: [Char]) {
  require not typed.is_empty(), piece_end(typed + rest, 1) == typed.size
  require can_replace(spelled, typed), start_alike(new_rest, rest)
  claim not spelled.is_empty() and piece_end(spelled + new_rest, 1) == spelled.size
  claim start_alike(spelled + new_rest, typed + rest)

  before = typed + rest
  after = spelled + new_rest
  where_a_piece_ends(before, 1, typed.size)

  prove starts_word(after) == starts_word(before)
  prove every at in 1..spelled.size { continues_piece(after, at) }

  if not rest.is_empty() {
    prove before[..typed.size] == typed and after[..spelled.size] == spelled
  }
}

pub proof fn where_a_piece_ends(text: [Char], start: Int, end: Int) {
  require 1 <= start <= end <= text.size
  decreases end - start
  claim (piece_end(text, start) == end)
    == ((every at in start..end { continues_piece(text, at) })
      and (end == text.size or not continues_piece(text, end)))

  if start < end { where_a_piece_ends(text, start + 1, end) }
}
