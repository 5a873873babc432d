// Pairs a card's characters with the syllables of its pinyin, going through both from the left.

import unicode
import ./parts { ShownSyllable, Token }
import ./pieces { is_letter_or_digit, piece_size }

pub data Segment { characters: Text, syllable: ShownSyllable? }

// What comes next on each side, at the first place where they can't be paired. It's none for a side
// that has run out.
pub data Mismatch { characters: Text?, pinyin: Text? }

// Some characters, and the tokens that they use up.
data Link { characters: [Char], tokens: [Token] }

pub fn list_segments(characters: [Char], take tokens: List<Token>) -> List<Segment> fails Mismatch {
  tokens.retain(token => not is_passed_over(token))

  var segments = List<Segment>()
  for link in list_links(characters, tokens) { add_segment(edit segments, link.segment()) }
  segments
}

// A number is other text too, but it could stand for any count of syllables.
fn is_passed_over(token: Token) -> Bool { token.part is :other(_) and token.typed.is_empty() }

// Each run of characters with no syllable is one segment.
fn add_segment(edit all: List<Segment>, take next: Segment) {
  if next.syllable is none and edit all.last() is some(last) and last.syllable is none {
    last.characters.add(next.characters)
  } else {
    all.push(next)
  }
}

fn Link.segment(self) -> Segment {
  Segment { characters: Text.from_chars(@characters), syllable: @syllable() }
}

// A Latin word has none, even if its tokens are syllables.
fn Link.syllable(self) -> ShownSyllable? {
  if is_han(try @characters.first()) { (try @tokens.first()).part.as_syllable() } else { none }
}

fn list_links(characters: [Char], tokens: [Token]) -> List<Link> fails Mismatch {
  var links = List<Link>(), at = 0, used = 0
  while at < characters.size {
    link = first_link(characters[at..], tokens[used..])
      else fail mismatch(characters[at..], tokens[used..])
    at += link.characters.size
    used += link.tokens.size
    links.push(link)
  }

  if used < tokens.size { fail mismatch([], tokens[used..]) }
  links
}

fn mismatch(characters: [Char], tokens: [Token]) -> Mismatch {
  Mismatch {
    characters: if characters.is_empty() { none } else { Text.from_chars(first_item(characters)) },
    pinyin: tokens.first().map(token => "{token.part.text()}"),
  }
}

// Returns none if the tokens don't start with what the first of the characters needs.
fn first_link(characters: [Char], tokens: [Token]) -> Link? {
  require not characters.is_empty()

  item = first_item(characters)
  if is_han(item[0]) {
    return Link { characters: try taken_by(try tokens.first(), characters), tokens: tokens[..1] }
  }

  if not is_letter_or_digit(item[0]) { return Link { characters: item, tokens: [] } }
  Link { characters: item, tokens: tokens[..try repeat_size(item, tokens)] }
}

// Returns the Han character that comes first, along with any 儿 that the token's suffix takes.
// Returns none if the token can't be that character's syllable.
fn taken_by(token: Token, characters: [Char]) -> [Char]? {
  require not characters.is_empty()

  if token.part is not :syllable(_) { return none }
  own = first_item(characters)
  rest = characters[own.size..]
  match token.suffix {
    :alone if not starts_with_er(own) => none
    :attached if starts_with_er(rest) => characters[..own.size + first_item(rest).size]
    else => own
  }
}

fn starts_with_er(characters: [Char]) -> Bool { characters is ['儿' | '兒', ..] }

// Returns how many tokens repeat a Latin word or a number, as whole words or numbers of their own.
fn repeat_size(word: [Char], tokens: [Token]) -> Int? {
  if (try tokens.first()).typed.is_empty() { return none }  // This is the middle of a word.

  var spelled = 0
  for at, token in tokens {
    if spelled == word.size and not token.typed.is_empty() { return at }
    if word[spelled..].first_items(token.typed.size) != token.typed { return none }
    spelled += token.typed.size
  }

  if spelled == word.size { tokens.size } else { none }
}

// Returns a Han character with its variation selectors, a Latin word, a number, or else one
// character.
fn first_item(characters: [Char]) -> [Char] {
  require not characters.is_empty()

  if is_han(characters[0]) {
    selectors =
      characters[1..].find_where(char => not is_variation_selector(char)) else return characters
    return characters[..1 + selectors]
  }

  characters[..if is_letter_or_digit(characters[0]) { piece_size(characters) } else { 1 }]
}

fn is_han(char: Char) -> Bool { unicode.script(char) is :han }

fn is_variation_selector(char: Char) -> Bool {
  char is '\u{fe00}'..='\u{fe0f}' | '\u{e0100}'..='\u{e01ef}' | '\u{180b}'..='\u{180d}' | '\u{180f}'
}
