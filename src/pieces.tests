import ../tests/helpers { assigned_chars, raised_and_lowered_digits, tone_signs }

// Shows pinyin in brackets, and unreadable words in angle brackets.
fn outline(text: Str) -> Text {
  chars = text.char_list()
  read_pieces(chars)
    .map(piece => match piece.kind {
      :pinyin(_) => "[{Text.from_chars(piece.typed)}]"
      :unreadable => "<{Text.from_chars(piece.typed)}>"
      :other => "{Text.from_chars(piece.typed)}"
    })
    .join("")
}

test outline {
  ""                    => ""
  "ni3hao3, world!\r\n" => "[ni3hao3], <world>!\r\n"
  "你好nǐhǎo。"         => "你好[nǐhǎo]。"
  "ni\u{30c}ha\u{30c}o" => "[ni\u{30c}ha\u{30c}o]"
  "'Xi'an'"             => "'[Xi'an]'"
  "‘Xi’an’"             => "‘[Xi’an]’"
  "xi''an"              => "[xi]''[an]"
  "di4-3 ke4"           => "[di4]-3 [ke4]"
  "2027 nian2"          => "2027 [nian2]"
  "2027nian2"           => "<2027nian2>"
  "mañana don't mp3"    => "<mañana> <don't> <mp3>"
  "ni３"                => "<ni３>"
  "привет"              => "привет"
  "\u{301}ma"           => "\u{301}[ma]"
  "❤\u{fe0f}ai4"        => "❤\u{fe0f}[ai4]"
}

// The claims share the code's idea of a letter or a digit, so they wouldn't notice a slip in it.
test "only a Latin letter, digit, accent, tone sign or apostrophe joins two numbered syllables" {
  set_time_limit(120s)
  for char in assigned_chars() {
    category = unicode.category(char)
    is_one_word = (category.label.starts_with("L") and unicode.script(char) is :latin)
      or category is :decimal_number
      or raised_and_lowered_digits.has(char)
      or tone_signs.has(char)
      or char is '\u{300}'..='\u{36f}' | '\'' | '’' | 'ʼ'
    expect (outline("ni3{char}hao3") == "[ni3]{char}[hao3]") != is_one_word
  }
}
