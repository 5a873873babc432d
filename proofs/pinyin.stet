// The lemmas for pinyin.stet's claims. Most of the round trip's proof is in src/round_trip/.

part of pinyin

proof fn unreadable_pieces(all: [Piece]) {
  require every piece in all { (piece.kind is :unreadable) == is_unreadable(piece.typed) }
  claim pieces.unreadable_in(all)
    == all.map(piece => piece.typed).filter(piece => is_unreadable(piece))
}

proof fn same_unreadable_words(given: [Piece], changed: [Piece]) {
  require changed.size == given.size
  require every at, piece in changed { sandhi.only_raises_thirds(given[at], piece) }
  claim pieces.unreadable_in(changed) == pieces.unreadable_in(given)

  if not given.is_empty() {
    same_unreadable_words(given[..given.size - 1], changed[..given.size - 1])
  }
}

proof fn opening_quotes_end_words(text: [Char]) {
  decreases text.size
  claim every piece in cut(text) { not is_word(piece) or has_no_opening_quote(piece) }

  if not text.is_empty() {
    end = pieces.piece_end(text, 1)
    texts.where_a_piece_ends(text, 1, end)
    prove not pieces.is_letter_or_digit('‘')
    prove not is_word(text[..end]) or has_no_opening_quote(text[..end])
    opening_quotes_end_words(text[end..])
  }
}

proof fn tone_signs_are_refused(text: [Char]) {
  decreases text.size
  claim avoid_tone_signs(cut(text))

  if not text.is_empty() {
    end = pieces.piece_end(text, 1)
    texts.where_a_piece_ends(text, 1, end)
    no_key_is_a_tone_sign(accents.decomposed(text[..end]))
    tone_signs_are_keys(text[..end])
    prove if is_word(text[..end]) and end < text.size { not is_tone_sign(text[end]) }
    tone_signs_are_refused(text[end..])
  }
}

proof fn no_key_is_a_tone_sign(keys: [Char]) {
  claim typing.typed_by(keys) is none or has_no_tone_sign(keys)

  if not keys.is_empty() { no_key_is_a_tone_sign(keys[..keys.size - 1]) }
}

proof fn tone_signs_are_keys(word: [Char]) {
  claim if has_no_tone_sign(accents.decomposed(word)) { has_no_tone_sign(word) }

  if word.first() is some(first) {
    accents.modifiers_are_whole(first)
    tone_signs_are_keys(word[1..])
  }
}

proof fn converts_alike(text: Str, first: Style, second: Style, spacing: Spacing) {
  claim convert(convert(text, :written, first, spacing).text, :written, second, :kept)
    == convert(text, :written, second, spacing)

  between = convert(text, :written, first, spacing).text
  given = read_words(text.char_list(), spacing)
  again = read_pieces(between.char_list())
  written_alike(again, given, second)

  direct = convert(text, :written, second, spacing)
  indirect = convert(between, :written, second, :kept)
  same_text(indirect.text, direct.text)
  same_words(indirect.unreadable, direct.unreadable)
}

proof fn written_alike(again: [Piece], given: [Piece], style: Style) {
  require keeps_syllables(again, given, :written)
  claim again.flat_map(piece => written_piece(piece, style))
    == given.flat_map(piece => written_piece(piece, style))
  claim pieces.unreadable_in(again) == pieces.unreadable_in(given)

  if not again.is_empty() {
    written_alike(again[..again.size - 1], given[..given.size - 1], style)
  }
}

proof fn same_text(a: Str, b: Str) {
  require a.char_list() == b.char_list()
  claim a == b
}

proof fn same_words(a: [Text], b: [Text]) {
  require a.map(word => word.char_list()) == b.map(word => word.char_list())
  claim a == b

  prove every at in 0..a.size { a[at] == b[at] } by { same_text(a[at], b[at]) }
}
