// Compares pairing with a slow model of the rules in README.md and NOTES.md. The model is told the
// pinyin's words, and takes only their syllables from the package.

import pinyin { Mismatch, Segment, Style, Syllable, Tones, pair, to_parts }

// A word or a number of the pinyin. Only a readable word has syllables.
data Word { typed: Text, syllables: List<Syllable>, is_whole: Bool = true }

type Outcome = paired(List<Segment>) | mismatched(Mismatch)

fn syllables_in(text: Str, style: Style, tones: Tones) -> List<Syllable> {
  to_parts(text, style, tones).filter_map(part => part.as_syllable())
}

fn read_words(typed: [Text], style: Style, tones: Tones) -> List<Word> {
  var syllables = syllables_in(typed.join(" "), style, tones), words = List<Word>()
  for word in typed {
    count = syllables_in(word, style, tones).size
    words.push(Word { typed: word, syllables: syllables[..count] })
    syllables.remove_range(0, count)
  }

  words
}

// The cards below have no other Han characters, and their Latin words are in ASCII capitals.
fn is_han(char: Char) -> Bool { char is '好' | '儿' | '兒' }
fn is_latin(char: Char) -> Bool { char is 'A'..='Z' | '0'..='9' }

fn take_item(edit chars: List<Char>) -> Text {
  first = chars.remove(0)
  var item = "{first}"
  while chars.first() is some(next)
      and ((is_han(first) and next == '\u{fe00}') or (is_latin(first) and is_latin(next))) {
    item.push_char(chars.remove(0))
  }

  item
}

fn next_name(words: [Word]) -> Text? {
  word = try words.first()
  if word.syllables.first() is some(syllable) { syllable.text } else { word.typed }
}

fn take_syllable(edit words: List<Word>) -> Syllable? {
  if words.is_empty() or words[0].syllables.is_empty() { return none }
  syllable = words[0].syllables.remove(0)
  words[0].is_whole = false
  if words[0].syllables.is_empty() { _ = words.remove(0) }
  syllable
}

fn modeled(characters: Str, take words: List<Word>) -> Outcome {
  var chars = characters.char_list(), segments = List<Segment>(), run = ""
  while not chars.is_empty() {
    first = chars[0]
    var item = take_item(edit chars)
    stuck = Outcome.mismatched(Mismatch { characters: item, pinyin: next_name(words) })
    if is_latin(first) {
      count = List.filled_by(words.size + 1, size => size).first_where(size => {
        words[..size].all(word => word.is_whole)
          and words[..size].map(word => word.typed).join("") == item
      }) else return stuck

      words.remove_range(0, count)
    }

    if not is_han(first) {
      run.add(item)
      continue
    }

    syllable = take_syllable(edit words) else return stuck
    letters = pinyin.to_numbers(syllable.text).text.char_list().filter(char => not char.is_digit())
    if letters == ['r'] {
      if first is not '儿' | '兒' { return stuck }
    } else if letters is [.., 'r'] and letters != ['e', 'r'] and chars is ['儿' | '兒', ..] {
      item.add(take_item(edit chars))
    }

    segments.push(Segment { characters: replace(edit run, ""), syllable: none })
    segments.push(Segment { characters: item, syllable })
  }

  if not words.is_empty() {
    return :mismatched(Mismatch { characters: none, pinyin: next_name(words) })
  }

  segments.push(Segment { characters: run, syllable: none })
  :paired(segments.filter(segment => not segment.characters.is_empty()))
}

fn outcome(characters: Str, typed: Str, style: Style, tones: Tones) -> Outcome {
  :paired(pair(characters, typed, style, tones) catch found { return :mismatched(found) })
}

fn expect_agreement(characters: Str, typed: [Text], style: Style, tones: Tones) {
  expect outcome(characters, typed.join(" "), style, tones)
    == modeled(characters, read_words(typed, style, tones))
}

// Every list of at most `longest` of the choices, which have spaces between them.
fn all_runs(choices: Str, longest: Int) -> List<List<Text>> {
  var all: List<List<Text>> = [[]], latest: List<List<Text>> = [[]]
  for _ in 0..longest {
    latest = latest.flat_map(run => choices.words().map(choice => run + ["{choice}"]))
    all.extend(latest)
  }

  all
}

test "every small card pairs as the model says" {
  set_time_limit(120s)
  for typed in all_runs("hao3 nar3 er2 r A AA A3 hao3A Ahao3 K AK 3", 2) {
    for characters in all_runs("好 儿 \u{fe00} A K 3 ，", 3) {
      expect_agreement(characters.join(""), typed, :marks, :spoken)
    }
  }
}

// Long cards are made of stretches that pair, so that most get far before any mismatch.
table Stretch | characters: Str | typed: Str {
  plain       | "好"            | "hǎo"
  selected    | "好\u{fe00}好"  | "Xi1an1"
  suffixed    | "好兒\u{fe00}"  | "na3r5"
  unwritten   | "好"            | "dianr3"
  apart       | "好儿"          | "hui4 r5"
  er          | "儿"            | "er2"
  spelled     | "OK，"          | "O K"
  readable    | "AA好"          | "AA zhi4"
  number      | "20"            | "20"
  pause       | "。 "           | ""
}

type Stretches = List<Stretch> where it.size <= 64

test "a long card pairs as the model says, whole or with a word left out" (
  stretches: Stretches,
  style: Style,
  tones: Tones,
) {
  characters = stretches.map(stretch => stretch.characters).join("")
  typed = stretches.flat_map(stretch => stretch.typed.words().map(word => "{word}"))
  expect_agreement(characters, typed, style, tones)
  for at in 0..typed.size {
    expect_agreement(characters, typed[..at] + typed[at + 1..], style, tones)
  }
}
