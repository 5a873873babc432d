// Converts romanized Mandarin between tone numbers ("ni3hao3") and tone marks ("nǐhǎo").
//
// All its functions read either style, or a mix. They divide each word into legal syllables, and
// put an apostrophe before each syllable inside it that starts with a, e or o.

pub module

must not panic

part proofs/pinyin

import ./src/accents { parts_of }
import ./src/joining
import ./src/pairing
import ./src/parts { Token, are_parts_of, has_whole_runs, parts_in, syllables_in }
import ./src/pieces {
  Piece, cut, is_unreadable, is_word, read_pieces, unreadable_words, written_piece,
}
import ./src/round_trip/contents { listed }
import ./src/round_trip/joins
import ./src/round_trip/texts
import ./src/sandhi
import ./src/syllable
import ./src/typing

// `:written` keeps each tone as it's given. `:spoken` shows a third tone before another third as
// the second tone that's heard, so that "ni3hao3" becomes "níhǎo".
pub type Tones = written | spoken

// `:kept` leaves every space as it's given. `:joined` writes a dictionary's spaced syllables as one
// word, so that "peng2 you5" becomes "péngyou". NOTES.md has the rules.
pub type Spacing = kept | joined

// Whether tone numbers show a neutral tone as "ma" (`:blank`) or as "ma5" (`:five`).
pub type NeutralTone = syllable.NeutralTone

// `:marks` writes what `to_marks` does, and `:numbers(neutral)` what `to_numbers` does.
pub type Style = syllable.Style

// 1 to 4, or 5 for the neutral tone.
pub type ToneNumber = parts.ToneNumber

// A syllable's `text` as shown, the `tone` that's shown, and its `written_tone`.
pub type Syllable = parts.ShownSyllable

// `:syllable(Syllable)`, `:unreadable(Text)` or `:other(Text)`. Its `text()` is what's shown.
pub type Part = parts.Part

// Some of a card's `characters`, and their `syllable` if they have one.
pub type Segment = pairing.Segment

// What comes next in the `characters` and in the `pinyin`, at the first place where they can't be
// paired. It's none for a side that has run out.
pub type Mismatch = pairing.Mismatch

pub data Conversion {
  text: Text,

  // The words that couldn't be divided into legal syllables, or that NOTES.md's rules refuse, in
  // order and with any repeats. They're left in the text as they were typed.
  unreadable: List<Text>,
}

// Writes the text with tone marks, so that "Xi1an1" becomes "Xī'ān".
pub fn to_marks(text: Str, tones: Tones = :written, spacing: Spacing = :kept) -> Conversion {
  claim reads_back(result.text, read_words(text.char_list(), spacing), tones, :marks)
  claim keeps_letters_and_tones(result.text, text, tones)
  claim reports_unreadable_words(result, text)
  claim never panics
  claim terminates

  convert(text, tones, :marks, spacing)
}

// Writes the text with tone numbers, so that "nǐhǎo" becomes "ni3hao3".
pub fn to_numbers(
  text: Str,
  tones: Tones = :written,
  neutral: NeutralTone = :blank,
  spacing: Spacing = :kept,
) -> Conversion {
  claim reads_back(result.text, read_words(text.char_list(), spacing), tones, :numbers(neutral))
  claim keeps_letters_and_tones(result.text, text, tones)
  claim reports_unreadable_words(result, text)
  claim never panics
  claim terminates

  convert(text, tones, :numbers(neutral), spacing)
}

// Converts the text, and returns it in parts. None is empty, and each run of other text is one.
pub fn to_parts(
  text: Str,
  style: Style = :marks,
  tones: Tones = :written,
  spacing: Spacing = :kept,
) -> List<Part> {
  spec given = read_words(text.char_list(), spacing)
  claim are_parts_of(result, given, with_tones(given, tones), style) and has_whole_runs(result)
  claim never panics
  claim terminates

  parts.list_parts(read_tokens(text, style, tones, spacing))
}

// Cuts a card's characters into segments, and gives each Han character the next syllable of the
// pinyin. Whether it really has that reading isn't checked. README.md and NOTES.md have the rules.
pub fn pair(
  characters: Str,
  pinyin: Str,
  style: Style = :marks,
  tones: Tones = :written,
) -> List<Segment> fails Mismatch {
  // No character is lost, and every Han character has a syllable.
  claim if succeeds { pairing.are_segments_of(result, characters.char_list()) }

  // Each of the conversion's syllables is used once, in order, by a Han character or a Latin word.
  spec tokens = pairing.needed(read_tokens(pinyin, style, tones, :kept))
  claim if succeeds {
    syllables_in(parts_in(tokens)) == syllables_in(to_parts(pinyin, style, tones))
      and pairing.uses_every_token(result, characters.char_list(), tokens)
  }

  claim never panics
  claim terminates

  pairing.list_segments(characters.char_list(), read_tokens(pinyin, style, tones, :kept))
}

// Converting to marks and back, or to numbers and back, is the same as converting directly.
// Joined words read back too.
pub proof fn round_trip(text: Str, neutral: NeutralTone) {
  claim every spacing: Spacing {
    to_numbers(to_marks(text, :written, spacing).text, :written, neutral)
      == to_numbers(text, :written, neutral, spacing)
  }

  claim every spacing: Spacing {
    to_marks(to_numbers(text, :written, neutral, spacing).text) == to_marks(text, :written, spacing)
  }

  converts_alike(text, :marks, :numbers(neutral), :kept)
  converts_alike(text, :marks, :numbers(neutral), :joined)
  converts_alike(text, :numbers(neutral), :marks, :kept)
  converts_alike(text, :numbers(neutral), :marks, :joined)
}

// End to end, the parts are the converted text, and the unreadable ones are the words reported.
pub proof fn parts_are_the_conversion(text: Str, tones: Tones, neutral: NeutralTone) {
  claim every spacing: Spacing {
    make_up(to_parts(text, :marks, tones, spacing), to_marks(text, tones, spacing))
  }

  claim every spacing: Spacing {
    make_up(
      to_parts(text, :numbers(neutral), tones, spacing),
      to_numbers(text, tones, neutral, spacing),
    )
  }
}

// Only words are ever respelled, and no word takes in a ‘ unless the next letter is a, e or o. So
// any other ‘ is kept.
pub proof fn keeps_opening_quotes(text: Str) {
  claim every piece in cut(text.char_list()) { not is_word(piece) or has_no_opening_quote(piece) }

  opening_quotes_end_words(text.char_list())
}

// No word is converted with a tone sign in it or straight after it, where that tone would be lost.
pub proof fn loses_no_tone_sign(text: Str) {
  claim avoid_tone_signs(cut(text.char_list()))

  tone_signs_are_refused(text.char_list())
}

fn convert(text: Str, tones: Tones, style: Style, spacing: Spacing) -> Conversion {
  claim reads_back(result.text, read_words(text.char_list(), spacing), tones, style)
  claim keeps_letters_and_tones(result.text, text, tones)
  claim reports_unreadable_words(result, text)
  claim result.text.char_list()
    == with_tones(read_words(text.char_list(), spacing), tones)
      .flat_map(piece => written_piece(piece, style))

  chars = text.char_list()
  var all = read_words(chars, spacing)
  spec given = all
  all = with_tones(all, tones)

  proof same_unreadable_words(given, all)

  written = Text.from_chars(all.flat_map(piece => piece.spelled(style)))
  prove written.char_list() == all.flat_map(piece => written_piece(piece, style))
  prove every again: List<Piece> {
    if pieces.is_reading(again, written.char_list()) {
      keeps_syllables(again, given, tones) and is_spelled_with(again, style)
    }
  } by {
    texts.text_reads_back(given, all, style, again)
  }

  proof contents.lists_agree(:letters, given, all, style)
  proof if tones is :written { contents.lists_agree(:tones, given, all, style) }

  Conversion { text: written, unreadable: unreadable_words(all) }
}

fn read_tokens(text: Str, style: Style, tones: Tones, spacing: Spacing) -> List<Token> {
  spec all = read_words(text.char_list(), spacing)
  claim are_parts_of(parts_in(result), all, with_tones(all, tones), style)

  chars = text.char_list()
  given = read_words(chars, spacing)
  parts.list_tokens(given, with_tones(given, tones), style)
}

fn read_words(text: [Char], spacing: Spacing) -> List<Piece> {
  claim if spacing is :kept { result == read_pieces(text) }
  claim if spacing is :joined {
    joining.items_in(result) == joining.joined_items(read_pieces(text))
  }

  claim pieces.typed_text(result) == text and joins.are_faithful(result, [])
  claim pieces.unreadable_in(result) == cut(text).filter(piece => is_unreadable(piece))

  all = read_pieces(text)
  proof unreadable_pieces(all)
  proof joins.reading_is_faithful(all, text)
  if spacing is :joined { joining.join_words(all, text) } else { all }
}

fn with_tones(take all: List<Piece>, tones: Tones) -> List<Piece> {
  claim keeps_syllables(result, all, tones)
  claim every at, piece in result { sandhi.only_raises_thirds(all[at], piece) }

  if tones is :spoken { sandhi.apply(edit all) }
  all
}

// The claims above are written in terms of these definitions.

// `is_reading` is what `read_pieces` claims, so this is about reading the converted text again.
spec fn reads_back(converted: Str, given: [Piece], tones: Tones, style: Style) -> Bool {
  every again: List<Piece> {
    if pieces.is_reading(again, converted.char_list()) {
      keeps_syllables(again, given, tones) and is_spelled_with(again, style)
    }
  }
}

// Both texts have the same syllables, with the same tones unless spoken ones were asked for, and
// all else in them is the same to the character.
spec fn keeps_syllables(converted: [Piece], given: [Piece], tones: Tones) -> Bool {
  converted.size == given.size and every at, piece in converted {
    match tones {
      :written => piece.kind == given[at].kind
        and (piece.kind is :pinyin(_) or piece.typed == given[at].typed)
      :spoken => sandhi.is_spoken_piece(piece, given, at)
    }
  }
}

// Each word that can be read has its tones in this style, and just the apostrophes that it needs.
spec fn is_spelled_with(converted: [Piece], style: Style) -> Bool {
  every piece in converted { piece.typed == written_piece(piece, style) }
}

// No letter but u or v is lost, added or moved, and nor is any tone unless spoken ones are wanted.
spec fn keeps_letters_and_tones(converted: Str, text: Str, tones: Tones) -> Bool {
  listed(:letters, converted.char_list()) == listed(:letters, text.char_list())
    and (tones is :spoken
      or listed(:tones, converted.char_list()) == listed(:tones, text.char_list()))
}

// The words that are reported are exactly the unreadable ones, in order.
spec fn reports_unreadable_words(conversion: Conversion, text: Str) -> Bool {
  conversion.unreadable.map(word => word.char_list())
    == cut(text.char_list()).filter(piece => is_unreadable(piece))
}

spec fn make_up(all: [Part], conversion: Conversion) -> Bool {
  parts.text_of(all) == conversion.text.char_list()
    and parts.unreadable_in(all) == conversion.unreadable.map(word => word.char_list())
}

// Each ‘ has an a, e or o straight after it, in either case and with any accents.
spec fn has_no_opening_quote(word: [Char]) -> Bool {
  every at, char in word {
    if char == '‘' {
      word.get(at + 1) is some(next) and parts_of(next)[0] is 'a' | 'e' | 'o' | 'A' | 'E' | 'O'
    }
  }
}

spec fn avoid_tone_signs(all: [[Char]]) -> Bool {
  every at, piece in all {
    if is_word(piece) and not is_unreadable(piece) {
      has_no_tone_sign(piece) and if all.get(at + 1) is some([next, ..]) { not is_tone_sign(next) }
    }
  }
}

spec fn has_no_tone_sign(chars: [Char]) -> Bool {
  every char in chars { not is_tone_sign(char) }
}

spec fn is_tone_sign(char: Char) -> Bool {
  char is 'ˉ' | 'ˊ' | 'ˇ' | '\u{02cb}' | '˥' | '˦' | '˧' | '˨' | '˩'
}
