// Why adding one piece at a time joins the words that `joined_items` says. The code looks at the
// word that it has built so far, where the definition looks at those that were typed.

part of joining

spec fn is_joined_so_far(joined: [Piece], all: [Piece]) -> Bool {
  agree(joined, all)
    and ends_in_space(joined) == ends_in_space(all)
    and if ends_in_space(all) { agree(joined[..joined.size - 1], all[..all.size - 1]) }
}

spec fn ends_in_space(all: [Piece]) -> Bool { all.last() is some(gap) and gap.typed == [' '] }

spec fn agree(joined: [Piece], all: [Piece]) -> Bool {
  last = all.last() else return joined.is_empty()
  items_in(joined) == joined_items(all)
    and joined.last() is some(word)
    and may_lead(word) == (may_lead(last) or ends_in_joined_suffix(all))
    and ends_in_stem(word) == ends_in_stem(last)
}

proof fn step_follows_rules(after: [Piece], before: [Piece], all: [Piece]) {
  require all.last() is some(last) and is_step(after, before, last) and is_legal_piece(last)
  require is_joined_so_far(before, all[..all.size - 1])
  claim is_joined_so_far(after, all)

  next = all[all.size - 1]
  if before is [.., first, gap] and can_join(first, gap, next) {
    word = after[after.size - 1]
    word_follows_rules(word, first, gap, next)
    prove items_in(before[..before.size - 1])
      == items_in(before[..before.size - 2]) + piece_items(first)
    prove items_in(after) == items_in(before[..before.size - 2]) + piece_items(word)
  }
}

proof fn word_follows_rules(word: Piece, first: Piece, gap: Piece, second: Piece) {
  require can_join(first, gap, second), is_joined_word(word, first, second), is_legal_piece(second)
  claim may_lead(word) and ends_in_stem(word) == ends_in_stem(second)
  claim piece_items(word)
    == piece_items(first) + if is_suffix(second) { [Item.letter('r')] } else { piece_items(second) }
}
