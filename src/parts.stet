// Lists a converted text's syllables, with their tones, and what lies between them.

import ./pieces { Piece }
import ./syllable { Style, Syllable, Tone, needs_apostrophe }

// The neutral tone is 5.
pub type ToneNumber = Int where 1 <= it <= 5

// `tone` is the one that's shown. It differs from `written_tone` only where spoken tones change it.
pub data ShownSyllable { text: Text, tone: ToneNumber, written_tone: ToneNumber }

// `other` is spaces, punctuation, numbers, other scripts, or the apostrophe between two syllables.
pub type Part = syllable(ShownSyllable) | unreadable(Text) | other(Text)

pub fn Part.text(self) -> Str {
  match self {
    :syllable(shown) => shown.text
    :unreadable(text) | :other(text) => text
  }
}

// `given` is what a text was read as, and `shown` is the same with any spoken tones.
pub fn list_parts(given: [Piece], shown: [Piece], style: Style) -> List<Part> {
  require shown.size == given.size

  var all = List<Part>()
  for at, piece in given {
    for next in piece_parts(piece, shown[at], style) { add_part(edit all, next) }
  }

  all
}

// Each run of other text is one part.
fn add_part(edit all: List<Part>, take next: Part) {
  if next is :other(more) and edit all.last() is some(:other(run)) {
    run.add(more)
  } else {
    all.push(next)
  }
}

fn piece_parts(given: Piece, shown: Piece, style: Style) -> List<Part> {
  match given.kind {
    :other => [:other(Text.from_chars(given.typed))]
    :unreadable => [:unreadable(Text.from_chars(given.typed))]
    :pinyin(syllables) => {
      :pinyin(changed) = shown.kind else never
      word_parts(syllables, changed, style)
    }
  }
}

fn word_parts(given: [Syllable], shown: [Syllable], style: Style) -> List<Part> {
  require shown.size == given.size

  var all = List<Part>()
  for at, each in shown {
    if at > 0 and needs_apostrophe(each.letters[0]) { all.push(:other("'")) }
    all.push(:syllable(show(given[at], each, style)))
  }

  all
}

fn show(given: Syllable, shown: Syllable, style: Style) -> ShownSyllable {
  ShownSyllable {
    text: Text.from_chars(shown.spelled(style)),
    tone: number_of(shown.tone),
    written_tone: number_of(given.tone),
  }
}

table number_of(tone: Tone) -> ToneNumber {
  :first   => 1
  :second  => 2
  :third   => 3
  :fourth  => 4
  :neutral => 5
}
