// Divides a word's letters into legal syllables.

import unicode
import ./inventory
import ./syllable { Syllable, Tone, is_vowel, mark_position, needs_apostrophe }
import ./typing { TypedLetter }

// The best way to divide the letters from some position to the end of the word.
type Plan { first: Syllable, cost: Cost }

// The number of syllables that need an apostrophe, and then the number of syllables in all.
type Cost = (Int, Int)

// Returns none if there's no way to divide the word.
//
// If there are several, it takes the one that needs the fewest apostrophes, since the writer would
// have typed them. So "fangan" is fan-gan, and "xian" is one syllable. It has to look ahead to the
// end of the word, since the longest first syllable can be a dead end, as "ban" is in "banü".
pub fn divide(word: [TypedLetter]) -> List<Syllable>? {
  claim (result is not none) == can_divide(word, 0)
  claim if result is some(found) { covers(found, word, word.size) }

  var plans = List<Plan?>.filled(word.size, none)
  for start in reverse 0..word.size {
    // Each later position has a plan exactly when the rest of the word can be divided from there.
    invariant every at in start..word.size { is_right(plans[at], word, at) }

    plans[start] = best_plan(word, start, plans)
  }

  var syllables = List<Syllable>(), start = 0
  while start < word.size {
    invariant 0 <= start <= word.size and covers(syllables, word, start)
    invariant can_divide(word, start) == can_divide(word, 0)

    plan = try plans[start]
    syllables.push(plan.first)
    start += plan.first.letters.size
  }

  syllables
}

// Extends the plans for the later positions by one syllable. The longer syllable wins a tie.
fn best_plan(word: [TypedLetter], start: Int, plans: [Plan?]) -> Plan? {
  proved require 0 <= start < word.size and plans.size == word.size
  proved require every at in start + 1..word.size { is_right(plans[at], word, at) }
  claim is_right(result, word, start)

  var best: Plan? = none
  own_apostrophes = if needs_apostrophe(word[start].letter) { 1 } else { 0 }
  for last in start..min(start + inventory.max_letters, word.size) {
    invariant if best is some(plan) { leads_to_end(plan.first, word, start) }
    invariant if best is none {
      every stop in start + 1..last + 1 {
        not (read_syllable(word, start, stop) is not none and can_divide(word, stop))
      }
    }

    end = last + 1
    (apostrophes, count) = if end == word.size { (0, 0) } else { plans[end]?.cost else continue }
    first = read_syllable(word, start, end) else continue
    cost = (apostrophes + own_apostrophes, count + 1)
    if best is some(other) and other.cost < cost { continue }
    best = Plan { first, cost }
  }

  best
}

// Returns none unless the letters from `start` up to `end` are exactly one legal syllable.
fn read_syllable(word: [TypedLetter], start: Int, end: Int) -> Syllable? {
  require 0 <= start < end <= word.size
  claim if result is some(found) { is_legal(found, end - start == word.size) }
  claim if result is some(found) { keeps_letters(found, word[start..end]) }
  claim if result is some(found) { keeps_tone(found, word[start..end]) }

  typed = word[start..end]
  toned = if has_r_after_number(typed) { typed[..typed.size - 1] } else { typed }
  if has_boundary_inside(toned) { return none }

  tone = try only_tone(toned)
  letters = with_standard_umlaut(typed.map(each => each.letter))
  marked = typed.find_where(each => each.mark is not none)
  if marked is some(at) and not may_be_marked(letters, at) { return none }

  syllable = Syllable { letters, tone }
  if is_legal(syllable, is_whole_word: typed.size == word.size) { syllable } else { none }
}

fn is_legal(syllable: Syllable, is_whole_word: Bool) -> Bool {
  spelling = unicode.lower(Text.from_chars(syllable.letters))
  if inventory.is_syllable(spelling) { return true }

  // Dictionaries that put spaces between syllables write the suffix -r apart, as in "na3 r5".
  is_lone_suffix = spelling == "r" and syllable.tone is :neutral
  is_whole_word and (is_lone_suffix or inventory.is_interjection(spelling))
}

// A mark on the wrong vowel, as in "gùi", still says which tone was meant.
fn may_be_marked(letters: [Char], at: Int) -> Bool {
  is_vowel(letters[at]) or mark_position(letters) == at
}

// The sound ü is spelled u after j, q, x and y, where it can't be mistaken. People often leave its
// dots off "lüe" and "nüe" for the same reason, but the standard keeps them there.
fn with_standard_umlaut(take letters: List<Char>) -> List<Char> {
  match letters.map(letter => letter.lower_ascii()) {
    ['j' | 'q' | 'x' | 'y', 'ü' | 'Ü', ..] => letters[1] = if letters[1] == 'ü' { 'u' } else { 'U' }
    ['l' | 'n', 'u', 'e', ..] => letters[1] = if letters[1] == 'u' { 'ü' } else { 'Ü' }
    else => {}
  }

  letters
}

// The suffix -r may be typed after the tone number, so "na3r" and "na3r5" both mean "nar3".
fn has_r_after_number(typed: [TypedLetter]) -> Bool {
  [.., stem_end, suffix] = typed else return false
  is_toneless_r = suffix.letter is 'r' | 'R' and suffix.number is none | some(:neutral)
  is_toneless_r and stem_end.number is not none and not stem_end.has_apostrophe
}

fn has_boundary_inside(typed: [TypedLetter]) -> Bool {
  typed[..typed.size - 1].any(each => each.has_apostrophe or each.number is not none)
}

// Returns none if the letters have more than one tone. A mark and a number are two even if they
// agree, since the 4 in "dì4" may be the number four.
fn only_tone(typed: [TypedLetter]) -> Tone? {
  match typed.filter_map(each => each.mark) + typed.filter_map(each => each.number) {
    [] => :neutral
    [tone] => tone
    else => none
  }
}

// The claims above are written in terms of these definitions.

// Whether there's any way to cut the letters from `start` on into syllables.
spec fn can_divide(word: [TypedLetter], start: Int) -> Bool {
  decreases word.size - start

  if not (0 <= start < word.size) { return start == word.size }
  any end in start + 1..min(start + inventory.max_letters, word.size) + 1 {
    read_syllable(word, start, end) is not none and can_divide(word, end)
  }
}

// Whether the syllables are read from the letters up to `end`, with none skipped or used twice.
spec fn covers(syllables: [Syllable], word: [TypedLetter], end: Int) -> Bool {
  last = syllables.last() else return end == 0
  start = end - last.letters.size
  is_read_at(last, word, start) and covers(syllables[..syllables.size - 1], word, start)
}

spec fn is_read_at(syllable: Syllable, word: [TypedLetter], start: Int) -> Bool {
  end = start + syllable.letters.size
  0 <= start < end <= word.size and read_syllable(word, start, end) == some(syllable)
}

spec fn leads_to_end(first: Syllable, word: [TypedLetter], start: Int) -> Bool {
  is_read_at(first, word, start)
    and can_divide(word, start)
    and can_divide(word, start + first.letters.size)
}

spec fn is_right(plan: Plan?, word: [TypedLetter], start: Int) -> Bool {
  if plan is some(found) {
    leads_to_end(found.first, word, start)
  } else {
    not can_divide(word, start)
  }
}

// Every letter is as it was typed, except that a u may gain or lose its dots.
spec fn keeps_letters(syllable: Syllable, typed: [TypedLetter]) -> Bool {
  syllable.letters.size == typed.size
    and every at, letter in syllable.letters { undotted(letter) == undotted(typed[at].letter) }
}

spec fn undotted(letter: Char) -> Char {
  match letter {
    'ü' => 'u'
    'Ü' => 'U'
    else => letter
  }
}

// A syllable has one of the four tones exactly when that tone was typed, as a mark or a number.
spec fn keeps_tone(syllable: Syllable, typed: [TypedLetter]) -> Bool {
  every tone: Tone {
    tone is :neutral
      or (syllable.tone == tone)
        == typed.any(each => each.mark == some(tone) or each.number == some(tone))
  }
}
