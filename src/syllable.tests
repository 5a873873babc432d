fn marked(letters: Str, tone: Tone) -> Text {
  Text.from_chars(Syllable { letters: letters.char_list(), tone }.with_mark())
}

test marked {
  "ma", :first     => "mā"
  "ma", :second    => "má"
  "ma", :third     => "mǎ"
  "ma", :fourth    => "mà"
  "ma", :neutral   => "ma"
  "xiao", :third   => "xiǎo"
  "kuai", :fourth  => "kuài"
  "bei", :third    => "běi"
  "xue", :second   => "xué"
  "dou", :first    => "dōu"
  "duo", :first    => "duō"
  "xiong", :second => "xióng"
  "liu", :fourth   => "liù"
  "gui", :fourth   => "guì"
  "nü", :third     => "nǚ"
  "lüe", :fourth   => "lüè"
  "Ou", :first     => "Ōu"
  "LÜ", :fourth    => "LǛ"
}

fn numbered(letters: Str, tone: Tone, neutral: NeutralTone) -> Text {
  Text.from_chars(Syllable { letters: letters.char_list(), tone }.with_number(neutral))
}

test numbered {
  "Nü", :third, :blank   => "Nü3"
  "ma", :first, :five    => "ma1"
  "ma", :neutral, :blank => "ma"
  "ma", :neutral, :five  => "ma5"
}
