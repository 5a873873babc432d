// A syllable that a test can generate, along with one of the ways to type it.

import unicode
import ./helpers { spellings, with_suffix }

pub type ToneNumber = Int where 1 <= it <= 5
pub type Case = lower | title | upper

pub table Umlaut | text: Str {
  composed       | "ü"
  decomposed     | "u\u{308}"
  v              | "v"
  colon          | "u:"
  doubled        | "uu"
}

// Few syllables have the sound ü, or a u that could be taken for it, so they're drawn more often.
pub const spellings_with_u: List<Text> = spellings.filter(spelling => {
  spelling.char_list() is ['l' | 'n' | 'j' | 'q' | 'x' | 'y', 'u' | 'ü', ..]
})

pub data Drawn {
  pick: u16,
  has_u: Bool,
  umlaut: Umlaut?,
  has_suffix: Bool,
  tone: ToneNumber,
  case: Case,
}

fn Drawn.stem(self) -> Text {
  // Generated numbers tend to be small, so a prime spreads them over the whole list.
  choices = if @has_u { spellings_with_u } else { spellings }
  choices[Int(@pick) * 101 % choices.size]
}

pub fn Drawn.standard(self) -> Text { @numbered(@stem()) }

pub fn Drawn.typed(self) -> Text {
  umlaut = @umlaut else return @standard()
  vowel = if @stem().bytes is ['j' | 'q' | 'x' | 'y', 'u', ..] { "u" } else { "ü" }
  @numbered(@stem().replace(vowel, umlaut.text))
}

// A colon that comes straight after one of these isn't taken for punctuation.
pub fn Drawn.takes_colon(self) -> Bool {
  @tone == 5
    and not @has_suffix
    and @stem() is "lu" | "nu" | "lü" | "nü" | "ju" | "qu" | "xu" | "yu"
}

fn Drawn.numbered(self, stem: Str) -> Text {
  letters = if @has_suffix { with_suffix(stem) } else { stem }
  cased = match @case {
    :lower => letters
    :title => letters[..1].upper_ascii() + letters[1..]
    :upper => unicode.upper(letters)
  }

  "{cased}{@tone}"
}
