// Converts romanized Mandarin between tone numbers ("ni3hao3") and tone marks ("nǐhǎo").
//
// Both functions read either style, or a mix. They divide each word into legal syllables, and put
// an apostrophe before each syllable inside it that starts with a, e or o.

pub module

must not panic

import ./src/pieces { cut, is_unreadable, read_pieces, unreadable_words }
import ./src/sandhi
import ./src/syllable { Style }

// `:written` keeps each tone as it's given. `:spoken` shows a third tone before another third as
// the second tone that's heard, so that "ni3hao3" becomes "níhǎo".
pub type Tones = written | spoken

// Whether tone numbers show a neutral tone as "ma" (`:blank`) or as "ma5" (`:five`).
pub type NeutralTone = syllable.NeutralTone

pub data Conversion {
  text: Text,

  // The words that couldn't be divided into legal syllables, in order and with any repeats. They're
  // left in the text as they were typed.
  unreadable: List<Text>,
}

// Writes the text with tone marks, so that "Xi1an1" becomes "Xī'ān".
pub fn to_marks(text: Str, tones: Tones = :written) -> Conversion {
  claim reports_unreadable_words(result, text)
  claim never panics
  claim terminates

  convert(text, tones, :marks)
}

// Writes the text with tone numbers, so that "nǐhǎo" becomes "ni3hao3".
pub fn to_numbers(text: Str, tones: Tones = :written, neutral: NeutralTone = :blank) -> Conversion {
  claim reports_unreadable_words(result, text)
  claim never panics
  claim terminates

  convert(text, tones, :numbers(neutral))
}

fn convert(text: Str, tones: Tones, style: Style) -> Conversion {
  claim reports_unreadable_words(result, text)

  chars = text.char_list()
  var all = read_pieces(chars)
  spec given = all
  if tones is :spoken { sandhi.apply(edit all) }
  prove every at, piece in all {
    piece.typed == given[at].typed and (piece.kind is :unreadable) == is_unreadable(piece.typed)
  }

  prove all.map(piece => piece.typed) == cut(chars)
  proof unreadable_pieces(all)

  Conversion {
    text: Text.from_chars(all.flat_map(piece => piece.spelled(style))),
    unreadable: unreadable_words(all),
  }
}

// The claims above are written in terms of these definitions.

// The words that are reported are exactly those that can't be divided, in order.
spec fn reports_unreadable_words(conversion: Conversion, text: Str) -> Bool {
  conversion.unreadable.map(word => word.char_list())
    == cut(text.char_list()).filter(piece => is_unreadable(piece))
}

proof fn unreadable_pieces(all: [pieces.Piece]) {
  require every piece in all { (piece.kind is :unreadable) == is_unreadable(piece.typed) }
  claim all.filter(piece => piece.kind is :unreadable).map(piece => piece.typed)
    == all.map(piece => piece.typed).filter(piece => is_unreadable(piece))
}
