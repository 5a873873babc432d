// The lemmas for pairing.stet's claims.

part of pairing

proof fn passing_over_loses_nothing(tokens: [Token]) {
  spec kept = tokens.filter(token => not is_passed_over(token))
  claim syllables_in(parts_in(kept)) == syllables_in(parts_in(tokens))
  claim unreadable_in(parts_in(kept)) == unreadable_in(parts_in(tokens))

  if tokens.last() is some(last) {
    prove tokens == tokens[..tokens.size - 1] + [last]
    passing_over_loses_nothing(tokens[..tokens.size - 1])
  }
}

proof fn word_has_no_han(text: [Char]) {
  require starts_word(text)
  claim has_no_han(text[..piece_end(text, 1)])

  end = piece_end(text, 1)
  texts.where_a_piece_ends(text, 1, end)
  prove every char in text[..end] { not is_han(char) } by { han_is_in_no_word(char) }
}

proof fn han_is_in_no_word(char: Char) {
  claim if is_letter_or_digit(char) { not is_han(char) }
  claim if char is '\u{300}'..='\u{36f}' | '\'' | '’' | 'ʼ' | '‘' | ':' { not is_han(char) }

  prove every each in '\u{0}'..='₉' { not is_han(each) }

  no_digit_is_han(char)
}

spec fn is_han_digit(char: Char) -> Bool { unicode.is_digit(char) and unicode.script(char) is :han }

proof fn no_digit_is_han(char: Char) {
  claim not is_han_digit(char)

  // The prover looks up every character in Unicode's tables, and can try only one plane at a time.
  prove every each in '\u{0}'..='\u{ffff}' { not is_han_digit(each) }
  prove every each in '\u{10000}'..='\u{1ffff}' { not is_han_digit(each) }
  prove every each in '\u{20000}'..='\u{2ffff}' { not is_han_digit(each) }
  prove every each in '\u{30000}'..='\u{3ffff}' { not is_han_digit(each) }
  prove every each in '\u{40000}'..='\u{4ffff}' { not is_han_digit(each) }
  prove every each in '\u{50000}'..='\u{5ffff}' { not is_han_digit(each) }
  prove every each in '\u{60000}'..='\u{6ffff}' { not is_han_digit(each) }
  prove every each in '\u{70000}'..='\u{7ffff}' { not is_han_digit(each) }
  prove every each in '\u{80000}'..='\u{8ffff}' { not is_han_digit(each) }
  prove every each in '\u{90000}'..='\u{9ffff}' { not is_han_digit(each) }
  prove every each in '\u{a0000}'..='\u{affff}' { not is_han_digit(each) }
  prove every each in '\u{b0000}'..='\u{bffff}' { not is_han_digit(each) }
  prove every each in '\u{c0000}'..='\u{cffff}' { not is_han_digit(each) }
  prove every each in '\u{d0000}'..='\u{dffff}' { not is_han_digit(each) }
  prove every each in '\u{e0000}'..='\u{effff}' { not is_han_digit(each) }
  prove every each in '\u{f0000}'..='\u{fffff}' { not is_han_digit(each) }
  prove every each in '\u{100000}'..='\u{10ffff}' { not is_han_digit(each) }
}
