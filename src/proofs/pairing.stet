// The lemmas for pairing.stet's claims.

part of pairing

proof fn passing_over_loses_nothing(tokens: [Token]) {
  spec kept = tokens.filter(token => token is not :gap(_))
  claim syllables_in(parts_in(kept)) == syllables_in(parts_in(tokens))
  claim unreadable_in(parts_in(kept)) == unreadable_in(parts_in(tokens))

  if tokens.last() is some(last) {
    prove tokens == tokens[..tokens.size - 1] + [last]
    passing_over_loses_nothing(tokens[..tokens.size - 1])
  }
}

proof fn word_has_no_han(text: [Char]) {
  require starts_word(text)
  claim has_no_han(text[..piece_end(text, 1)])

  end = piece_end(text, 1)
  prove every char in text[..end] { not is_han(char) } by { han_is_in_no_word(char) }
}

// These are all the characters that `continues_piece` can let into a word.
proof fn han_is_in_no_word(char: Char) {
  claim if is_letter_or_digit(char) { not is_han(char) }
  claim if pieces.counts_as_accent(char) or pieces.counts_as_tone_sign(char) { not is_han(char) }
  claim if char is '\'' | '’' | 'ʼ' | '‘' | ':' | '：' { not is_han(char) }

  no_digit_is_han(char)
}

spec fn is_han_digit(char: Char) -> Bool { unicode.is_digit(char) and unicode.script(char) is :han }

proof fn no_digit_is_han(char: Char) {
  claim not is_han_digit(char)

  // All of Unicode's digits are in these two planes, and the prover can try only one at a time.
  prove every each in '\u{0}'..='\u{ffff}' { not is_han_digit(each) }
  prove every each in '\u{10000}'..='\u{1ffff}' { not is_han_digit(each) }
}
