// Lists a converted text's syllables, with their tones, and what lies between them.

import ./pieces { Piece, is_letter_or_digit, written_piece }
import ./sandhi { only_raises_thirds }
import ./syllable { Style, Syllable, Tone, digit_of, needs_apostrophe, written, written_word }

// The neutral tone is 5.
pub type ToneNumber = Int where 1 <= it <= 5

// `tone` is the one that's shown. It differs from `written_tone` only where spoken tones change it.
pub data ShownSyllable { text: Text, tone: ToneNumber, written_tone: ToneNumber }

// `other` is spaces, punctuation, numbers, other scripts, or the apostrophe between two syllables.
pub type Part = syllable(ShownSyllable) | unreadable(Text) | other(Text)

pub fn Part.text(self) -> Str {
  match self {
    :syllable(shown) => shown.text
    :unreadable(text) | :other(text) => text
  }
}

pub fn Part.as_syllable(self) -> ShownSyllable? {
  if self is :syllable(shown) { shown } else { none }
}

// A part, before runs of other text are merged, with what a pairing needs to know of it.
pub type Token =
  | first_syllable(PairableSyllable, Typed)
  | later_syllable(PairableSyllable)
  | unreadable(Text, Typed)
  | number(Text, Typed)
  | gap(Text)  // This is spaces, punctuation, other scripts, or the apostrophe inside a word.

// The whole word or number that a token starts, as it was typed.
pub type Typed = List<Char>

pub data PairableSyllable { shown: ShownSyllable, suffix: Suffix }

// The suffix -r is attached in "nǎr", and is a syllable that stands alone in "nǎ r".
pub type Suffix = absent | attached | alone

pub fn Token.part(take self) -> Part {
  match take self {
    :first_syllable(each, _) | :later_syllable(each) => :syllable(each.shown)
    :unreadable(text, _) => :unreadable(text)
    :number(text, _) | :gap(text) => :other(text)
  }
}

pub fn Token.as_syllable(self) -> read PairableSyllable? {
  match self {
    :first_syllable(each, _) | :later_syllable(each) => each
    :unreadable(_, _) | :number(_, _) | :gap(_) => none
  }
}

// Returns the whole word or number that starts with this token, as it was typed.
pub fn Token.word_started(self) -> [Char]? {
  match self {
    :first_syllable(_, typed) | :unreadable(_, typed) | :number(_, typed) => typed
    :later_syllable(_) | :gap(_) => none
  }
}

// `given` is what a text was read as, and `shown` is the same with any spoken tones.
pub fn list_tokens(given: [Piece], shown: [Piece], style: Style) -> List<Token> {
  require shown.size == given.size
  proved require every at, piece in given { only_raises_thirds(piece, shown[at]) }
  proved require every piece in given { not piece.typed.is_empty() }
  claim are_parts_of(parts_in(result), given, shown, style)

  var all = List<Token>()
  all.reserve(given.size)
  for at, piece in given {
    invariant are_parts_of(parts_in(all), given[..at], shown[..at], style)

    more = piece_tokens(piece, shown[at], style)
    proof one_more_piece(all, more, given, shown, at, style)
    all.append(more)
  }

  all
}

pub fn list_parts(take tokens: List<Token>) -> List<Part> {
  claim merges_other_text(result, parts_in(tokens))

  var all = List<Part>()
  for at, token in take tokens {
    invariant merges_other_text(all, parts_in((old tokens)[..at]))

    add_part(edit all, token.part())
  }

  all
}

// Each run of other text is one part.
fn add_part(edit all: List<Part>, take next: Part) {
  claim if has_whole_runs(old all) { merges_other_text(all, old all + [next]) }

  if next is :other(more) and edit all.last() is some(:other(run)) {
    run.add(more)
  } else {
    all.push(next)
  }
}

fn piece_tokens(given: Piece, shown: Piece, style: Style) -> List<Token> {
  proved require only_raises_thirds(given, shown), not given.typed.is_empty()
  claim are_parts_of(parts_in(result), [given], [shown], style)

  typed = given.typed
  match given.kind {
    :other => {
      text = Text.from_chars(typed)
      is_number = typed.first() is some(first) and is_letter_or_digit(first)
      [if is_number { :number(text, typed) } else { :gap(text) }]
    }
    :unreadable => [:unreadable(Text.from_chars(typed), typed)]
    :pinyin(syllables) => {
      :pinyin(changed) = shown.kind else never
      word_tokens(typed, syllables, changed, style)
    }
  }
}

fn word_tokens(typed: [Char], given: [Syllable], shown: [Syllable], style: Style) -> List<Token> {
  require shown.size == given.size
  claim text_of(parts_in(result)) == written_word(shown, style)
  claim unreadable_in(parts_in(result)).is_empty() and has_no_empty_part(parts_in(result))
  claim shows(syllables_in(parts_in(result)), given, shown, style)

  var all = List<Token>()
  for at, each in shown {
    invariant text_of(parts_in(all)) + written_word(shown[at..], style)
      == written_word(shown, style)
    invariant unreadable_in(parts_in(all)).is_empty() and has_no_empty_part(parts_in(all))
    invariant shows(syllables_in(parts_in(all)), given[..at], shown[..at], style)

    pairable = PairableSyllable {
      shown: show(given[at], each, style),
      suffix: suffix_of(each.letters),
    }

    all.push(if at == 0 { :first_syllable(pairable, typed) } else { :later_syllable(pairable) })

    if shown.get(at + 1) is some(next) and needs_apostrophe(next.letters[0]) { all.push(:gap("'")) }
  }

  all
}

fn show(given: Syllable, shown: Syllable, style: Style) -> ShownSyllable {
  ShownSyllable {
    text: Text.from_chars(shown.spelled(style)),
    tone: number_of(shown.tone),
    written_tone: number_of(given.tone),
  }
}

// No syllable but er ends in an r of its own.
fn suffix_of(letters: [Char]) -> Suffix {
  match letters {
    ['r' | 'R'] => :alone
    ['e' | 'E', 'r' | 'R'] => :absent
    [.., 'r' | 'R'] => :attached
    else => :absent
  }
}

table number_of(tone: Tone) -> ToneNumber {
  :first   => 1
  :second  => 2
  :third   => 3
  :fourth  => 4
  :neutral => 5
}

// The claims above are written in terms of these definitions.

pub spec fn are_parts_of(parts: [Part], given: [Piece], shown: [Piece], style: Style) -> Bool {
  text_of(parts) == shown.flat_map(piece => written_piece(piece, style))
    and unreadable_in(parts) == pieces.unreadable_in(shown)
    and shows(syllables_in(parts), syllables_of(given), syllables_of(shown), style)
    and has_no_empty_part(parts)
}

// Each syllable is listed once, in order, with its spelling and the numbers of both its tones.
spec fn shows(listed: [ShownSyllable], given: [Syllable], shown: [Syllable], style: Style) -> Bool {
  listed.map(each => each.text.char_list()) == shown.map(each => written(each, style))
    and listed.map(each => Int('0') + each.tone) == shown.map(each => Int(digit_of(each.tone)))
    and listed.map(each => Int('0') + each.written_tone)
      == given.map(each => Int(digit_of(each.tone)))
}

spec fn merges_other_text(after: [Part], before: [Part]) -> Bool {
  has_whole_runs(after)
    and text_of(after) == text_of(before)
    and unreadable_in(after) == unreadable_in(before)
    and syllables_in(after) == syllables_in(before)
    and if has_no_empty_part(before) { has_no_empty_part(after) }
}

pub spec fn has_whole_runs(parts: [Part]) -> Bool {
  every at in 1..parts.size { not (parts[at - 1] is :other(_) and parts[at] is :other(_)) }
}

spec fn has_no_empty_part(parts: [Part]) -> Bool {
  every part in parts { not part.text().is_empty() }
}

pub spec fn parts_in(tokens: [Token]) -> [Part] { tokens.map(token => token.part()) }

pub spec fn text_of(parts: [Part]) -> [Char] { parts.flat_map(part => part.text().char_list()) }

pub spec fn unreadable_in(parts: [Part]) -> [[Char]] {
  parts.filter(part => part is :unreadable(_)).map(part => part.text().char_list())
}

pub spec fn syllables_in(parts: [Part]) -> [ShownSyllable] {
  parts.flat_map(part => if part is :syllable(shown) { [shown] } else { [] })
}

spec fn syllables_of(all: [Piece]) -> [Syllable] {
  all.flat_map(piece => if piece.kind is :pinyin(syllables) { syllables } else { [] })
}

// `list_tokens` can be proved without this, but only by a long search.
proof fn one_more_piece(
  all: [Token],
  more: [Token],
  given: [Piece],
  shown: [Piece],
  at: Int,
  style: Style,
) {
  require 0 <= at < given.size, shown.size == given.size
  require are_parts_of(parts_in(all), given[..at], shown[..at], style)
  require are_parts_of(parts_in(more), [given[at]], [shown[at]], style)
  claim are_parts_of(parts_in(all + more), given[..at + 1], shown[..at + 1], style)

  prove parts_in(all + more) == parts_in(all) + parts_in(more)
  prove syllables_in(parts_in(all + more))
    == syllables_in(parts_in(all)) + syllables_in(parts_in(more))
  prove syllables_of(given[..at + 1]) == syllables_of(given[..at]) + syllables_of([given[at]])
  prove syllables_of(shown[..at + 1]) == syllables_of(shown[..at]) + syllables_of([shown[at]])
}
