// Pairs a card's characters with the syllables of its pinyin, going through both from the left.

part proofs/pairing

import unicode
import ./parts { ShownSyllable, Token, parts_in, syllables_in, unreadable_in }
import ./pieces { is_letter_or_digit, piece_end, piece_size, starts_word }

pub data Segment { characters: Text, syllable: ShownSyllable? }

// What comes next on each side, at the first place where they can't be paired. It's none for a side
// that has run out.
pub data Mismatch { characters: Text?, pinyin: Text? }

// Some characters, and the tokens that they use up.
data Link { characters: [Char], tokens: [Token] }

pub fn list_segments(characters: [Char], take tokens: List<Token>) -> List<Segment> fails Mismatch {
  claim if succeeds { are_segments_of(result, characters) }
  claim if succeeds { uses_every_token(result, characters, needed(tokens)) }

  // Only gaps are passed over, and not numbers, which could stand for any count of syllables.
  tokens.retain(token => token is not :gap(_))

  links = list_links(characters, tokens)
  var segments = List<Segment>()
  for at, link in links {
    invariant are_segments_of(segments, links[..at].flat_map(each => each.characters))
    invariant has_syllables_of(segments, links[..at])

    add_segment(edit segments, link.segment())
  }

  segments
}

// Each run of characters with no syllable is one segment.
fn add_segment(edit all: List<Segment>, take next: Segment) {
  claim characters_of(all) == characters_of(old all) + next.characters.char_list()
  claim with_syllables(all) == with_syllables(old all + [next])
  claim if has_whole_runs(old all) { has_whole_runs(all) }
  claim if has_no_empty_segment(old all + [next]) { has_no_empty_segment(all) }
  claim if has_syllables_just_for_han(old all + [next]) { has_syllables_just_for_han(all) }

  if next.syllable is none and edit all.last() is some(last) and last.syllable is none {
    last.characters.add(next.characters)
  } else {
    all.push(next)
  }
}

fn Link.segment(self) -> Segment {
  claim if has_needed_tokens(self) and not has_no_han(@characters) {
    result.syllable == syllables_in(parts_in(@tokens)).first()
  }

  Segment { characters: Text.from_chars(@characters), syllable: @syllable() }
}

// A Latin word has none, even if its tokens are syllables.
fn Link.syllable(self) -> ShownSyllable? {
  if is_han(try @characters.first()) { (try @tokens.first()).as_syllable()?.shown } else { none }
}

fn list_links(characters: [Char], tokens: [Token]) -> List<Link> fails Mismatch {
  claim if succeeds { are_links_of(result, characters, tokens) }

  var links = List<Link>(), at = 0, used = 0
  while at < characters.size {
    invariant are_links_of(links, characters[..at], tokens[..used])

    link = first_link(characters[at..], tokens[used..])
      else fail mismatch(characters[at..], tokens[used..])
    at += link.characters.size
    used += link.tokens.size
    links.push(link)
  }

  if used < tokens.size { fail mismatch([], tokens[used..]) }
  links
}

fn mismatch(characters: [Char], tokens: [Token]) -> Mismatch {
  Mismatch {
    characters: if characters.is_empty() { none } else { Text.from_chars(first_item(characters)) },
    pinyin: tokens.first().map(token => "{(copy token).part().text()}"),
  }
}

// Returns none if the tokens don't start with what the first of the characters needs.
fn first_link(characters: [Char], tokens: [Token]) -> Link? {
  require not characters.is_empty()
  claim if result is some(link) {
    has_needed_tokens(link)
      and link.characters.is_prefix_of(characters)
      and link.tokens.is_prefix_of(tokens)
  }

  item = first_item(characters)
  if is_han(item[0]) {
    return Link { characters: try taken_by(try tokens.first(), characters), tokens: tokens[..1] }
  }

  if not is_letter_or_digit(item[0]) { return Link { characters: item, tokens: [] } }
  Link { characters: item, tokens: tokens[..try repeat_size(item, tokens)] }
}

// Returns the Han character that comes first, along with any 儿 that the token's suffix takes.
// Returns none if the token can't be that character's syllable.
fn taken_by(token: Token, characters: [Char]) -> [Char]? {
  require not characters.is_empty()

  syllable = try token.as_syllable()
  own = first_item(characters)
  rest = characters[own.size..]
  match syllable.suffix {
    :alone if not starts_with_er(own) => none
    :attached if starts_with_er(rest) => characters[..own.size + first_item(rest).size]
    else => own
  }
}

fn starts_with_er(characters: [Char]) -> Bool { characters is ['儿' | '兒', ..] }

// Returns how many tokens repeat a Latin word or a number, as whole words or numbers of their own.
fn repeat_size(word: [Char], tokens: [Token]) -> Int? {
  claim if result is some(size) {
    0 <= size <= tokens.size and words_started(tokens[..size]) == word
  }

  if (try tokens.first()) is :later_syllable(_) { return none }

  var spelled = 0
  for at, token in tokens {
    invariant 0 <= spelled <= word.size and words_started(tokens[..at]) == word[..spelled]

    // A word's later syllables are used up along with its first.
    typed = token.word_started() else continue
    if spelled == word.size { return at }
    if word[spelled..].first_items(typed.size) != typed { return none }
    spelled += typed.size
  }

  if spelled == word.size { tokens.size } else { none }
}

// Returns a Han character with its variation selectors, a Latin word, a number, or else one
// character.
fn first_item(characters: [Char]) -> [Char] {
  require not characters.is_empty()
  claim not result.is_empty() and result.is_prefix_of(characters)
  claim is_han(characters[0]) or has_no_han(result)

  if is_han(characters[0]) {
    selectors =
      characters[1..].find_where(char => not is_variation_selector(char)) else return characters
    return characters[..1 + selectors]
  }

  proof if is_letter_or_digit(characters[0]) { word_has_no_han(characters) }
  characters[..if is_letter_or_digit(characters[0]) { piece_size(characters) } else { 1 }]
}

fn is_han(char: Char) -> Bool { unicode.script(char) is :han }

fn is_variation_selector(char: Char) -> Bool {
  char is '\u{fe00}'..='\u{fe0f}' | '\u{e0100}'..='\u{e01ef}' | '\u{180b}'..='\u{180d}' | '\u{180f}'
}

// The claims above are written in terms of these definitions.

pub spec fn are_segments_of(segments: [Segment], characters: [Char]) -> Bool {
  characters_of(segments) == characters
    and has_whole_runs(segments)
    and has_no_empty_segment(segments)
    and has_syllables_just_for_han(segments)
}

spec fn characters_of(segments: [Segment]) -> [Char] {
  segments.flat_map(segment => segment.characters.char_list())
}

spec fn has_whole_runs(segments: [Segment]) -> Bool {
  every at in 1..segments.size {
    segments[at - 1].syllable is not none or segments[at].syllable is not none
  }
}

spec fn has_no_empty_segment(segments: [Segment]) -> Bool {
  segments.all(each => not each.characters.is_empty())
}

// A segment has a syllable exactly when it has a Han character.
spec fn has_syllables_just_for_han(segments: [Segment]) -> Bool {
  segments.all(each => (each.syllable is none) == has_no_han(each.characters.char_list()))
}

spec fn has_no_han(characters: [Char]) -> Bool {
  every char in characters { unicode.script(char) is not :han }
}

// Each token, in order, is the syllable of a segment, or helps to repeat a Latin word or a number.
pub spec fn uses_every_token(segments: [Segment], characters: [Char], tokens: [Token]) -> Bool {
  any links: List<Link> {
    are_links_of(links, characters, tokens) and has_syllables_of(segments, links)
  }
}

// Passing over spaces and punctuation loses no syllable and no unreadable word.
pub spec fn needed(tokens: [Token]) -> [Token] {
  claim syllables_in(parts_in(result)) == syllables_in(parts_in(tokens))
  claim unreadable_in(parts_in(result)) == unreadable_in(parts_in(tokens))

  proof passing_over_loses_nothing(tokens)

  tokens.filter(token => token is not :gap(_))
}

spec fn are_links_of(links: [Link], characters: [Char], tokens: [Token]) -> Bool {
  links.flat_map(link => link.characters) == characters
    and links.flat_map(link => link.tokens) == tokens
    and every link in links { has_needed_tokens(link) }
}

// A Han character needs one syllable, a Latin word or a number needs the tokens that repeat it, and
// anything else needs none.
spec fn has_needed_tokens(link: Link) -> Bool {
  first = link.characters.first() else return false
  if unicode.script(first) is :han {
    return link.tokens is [token] and token is :first_syllable(_, _) | :later_syllable(_)
  }

  has_no_han(link.characters)
    and if starts_word(link.characters) {
      words_started(link.tokens) == link.characters
    } else {
      link.tokens.is_empty()
    }
}

spec fn words_started(tokens: [Token]) -> [Char] {
  tokens.flat_map(token => token.word_started() else [])
}

// The segments that have a syllable are the links that have a Han character.
spec fn has_syllables_of(segments: [Segment], links: [Link]) -> Bool {
  han = links.filter(link => not has_no_han(link.characters))
  with_syllables(segments).map(segment => segment.characters.char_list())
      == han.map(link => link.characters)
    and with_syllables(segments).map(segment => segment.syllable)
      == han.map(link => syllables_in(parts_in(link.tokens)).first())
}

spec fn with_syllables(segments: [Segment]) -> [Segment] {
  segments.filter(segment => segment.syllable is not none)
}
