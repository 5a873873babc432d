// Lists a converted text's syllables, with their tones, and what lies between them.

import ./pieces { Piece, is_letter_or_digit }
import ./syllable { Style, Syllable, Tone, needs_apostrophe }

// The neutral tone is 5.
pub type ToneNumber = Int where 1 <= it <= 5

// `tone` is the one that's shown. It differs from `written_tone` only where spoken tones change it.
pub data ShownSyllable { text: Text, tone: ToneNumber, written_tone: ToneNumber }

// `other` is spaces, punctuation, numbers, other scripts, or the apostrophe between two syllables.
pub type Part = syllable(ShownSyllable) | unreadable(Text) | other(Text)

pub fn Part.text(self) -> Str {
  match self {
    :syllable(shown) => shown.text
    :unreadable(text) | :other(text) => text
  }
}

pub fn Part.as_syllable(self) -> ShownSyllable? {
  if self is :syllable(shown) { shown } else { none }
}

// A part, before runs of other text are joined, with what a pairing needs to know of it.
pub data Token {
  part: Part,

  // The whole word or number that starts here, as it was typed. It's empty if none does.
  typed: List<Char> = [],
  suffix: Suffix = :absent,
}

// The suffix -r is attached in "nǎr", and is a syllable that stands alone in "nǎ r".
pub type Suffix = absent | attached | alone

// `given` is what a text was read as, and `shown` is the same with any spoken tones.
pub fn list_tokens(given: [Piece], shown: [Piece], style: Style) -> List<Token> {
  require shown.size == given.size

  var all = List<Token>()
  for at, piece in given { all.append(piece_tokens(piece, shown[at], style)) }
  all
}

pub fn list_parts(take tokens: List<Token>) -> List<Part> {
  var all = List<Part>()
  for token in take tokens { add_part(edit all, token.part) }
  all
}

// Each run of other text is one part.
fn add_part(edit all: List<Part>, take next: Part) {
  if next is :other(more) and edit all.last() is some(:other(run)) {
    run.add(more)
  } else {
    all.push(next)
  }
}

fn piece_tokens(given: Piece, shown: Piece, style: Style) -> List<Token> {
  typed = given.typed
  match given.kind {
    :other => {
      is_number = typed.first() is some(first) and is_letter_or_digit(first)
      [Token { part: :other(Text.from_chars(typed)), typed: if is_number { typed } else { [] } }]
    }
    :unreadable => [Token { part: :unreadable(Text.from_chars(typed)), typed }]
    :pinyin(syllables) => {
      :pinyin(changed) = shown.kind else never
      word_tokens(typed, syllables, changed, style)
    }
  }
}

fn word_tokens(typed: [Char], given: [Syllable], shown: [Syllable], style: Style) -> List<Token> {
  require shown.size == given.size

  var all = List<Token>()
  for at, each in shown {
    all.push(Token {
      part: :syllable(show(given[at], each, style)),
      typed: if at == 0 { typed } else { [] },
      suffix: suffix_of(each.letters),
    })

    if shown.get(at + 1) is some(next) and needs_apostrophe(next.letters[0]) {
      all.push(Token { part: :other("'") })
    }
  }

  all
}

fn show(given: Syllable, shown: Syllable, style: Style) -> ShownSyllable {
  ShownSyllable {
    text: Text.from_chars(shown.spelled(style)),
    tone: number_of(shown.tone),
    written_tone: number_of(given.tone),
  }
}

// No syllable but er ends in an r of its own.
fn suffix_of(letters: [Char]) -> Suffix {
  match letters {
    ['r' | 'R'] => :alone
    ['e' | 'E', 'r' | 'R'] => :absent
    [.., 'r' | 'R'] => :attached
    else => :absent
  }
}

table number_of(tone: Tone) -> ToneNumber {
  :first   => 1
  :second  => 2
  :third   => 3
  :fourth  => 4
  :neutral => 5
}
