// Divides a word's letters into legal syllables.

import unicode
import ./inventory
import ./syllable { Syllable, Tone, is_vowel, mark_position, needs_apostrophe }
import ./typing { TypedLetter }

// The best way to divide the letters from some position to the end of the word.
type Plan { first: Syllable, next_start: Int, cost: Cost }

// The number of syllables that need an apostrophe, and then the number of syllables in all.
type Cost = (Int, Int)

// Returns none if there's no way to divide the word.
//
// If there are several, it takes the one that needs the fewest apostrophes, since the writer would
// have typed them. So "fangan" is fan-gan, and "xian" is one syllable. It has to look ahead to the
// end of the word, since the longest first syllable can be a dead end, as "ban" is in "banü".
pub fn divide(word: [TypedLetter]) -> List<Syllable>? {
  var plans = List<Plan?>.filled(word.size, none)
  for start in reverse 0..word.size { plans[start] = best_plan(word, start, plans) }

  var syllables = List<Syllable>(), start = 0
  while start < word.size {
    plan = try plans[start]
    syllables.push(plan.first)
    start = plan.next_start
  }

  syllables
}

// `plans` has to be filled in for the positions after `start`. The longer syllable wins a tie.
fn best_plan(word: [TypedLetter], start: Int, plans: [Plan?]) -> Plan? {
  var best: Plan? = none
  own_apostrophes = if needs_apostrophe(word[start].letter) { 1 } else { 0 }
  for last in start..min(start + inventory.max_letters, word.size) {
    end = last + 1
    (apostrophes, count) = if end == word.size { (0, 0) } else { plans[end]?.cost else continue }
    first = read_syllable(word, start, end) else continue
    cost = (apostrophes + own_apostrophes, count + 1)
    if best is some(other) and other.cost < cost { continue }
    best = Plan { first, next_start: end, cost }
  }

  best
}

// Returns none unless the letters from `start` up to `end` are exactly one legal syllable.
fn read_syllable(word: [TypedLetter], start: Int, end: Int) -> Syllable? {
  typed = word[start..end]
  toned = if has_r_after_number(typed) { typed[..typed.size - 1] } else { typed }
  if has_boundary_inside(toned) { return none }

  tone = try only_tone(toned)
  letters = with_standard_umlaut(typed.map(each => each.letter))
  marked = typed.find_where(each => each.mark is not none)
  if marked is some(at) and not may_be_marked(letters, at) { return none }

  syllable = Syllable { letters, tone }
  if is_legal(syllable, is_whole_word: typed.size == word.size) { syllable } else { none }
}

fn is_legal(syllable: Syllable, is_whole_word: Bool) -> Bool {
  spelling = unicode.lower(Text.from_chars(syllable.letters))
  if inventory.is_syllable(spelling) { return true }

  // Dictionaries that put spaces between syllables write the suffix -r apart, as in "na3 r5".
  is_lone_suffix = spelling == "r" and syllable.tone is :neutral
  is_whole_word and (is_lone_suffix or inventory.is_interjection(spelling))
}

// A mark on the wrong vowel, as in "gùi", still says which tone was meant.
fn may_be_marked(letters: [Char], at: Int) -> Bool {
  is_vowel(letters[at]) or mark_position(letters) == at
}

// The sound ü is spelled u after j, q, x and y, where it can't be mistaken. People often leave its
// dots off "lüe" and "nüe" for the same reason, but the standard keeps them there.
fn with_standard_umlaut(take letters: List<Char>) -> List<Char> {
  match letters.map(letter => letter.lower_ascii()) {
    ['j' | 'q' | 'x' | 'y', 'ü' | 'Ü', ..] => letters[1] = if letters[1] == 'ü' { 'u' } else { 'U' }
    ['l' | 'n', 'u', 'e', ..] => letters[1] = if letters[1] == 'u' { 'ü' } else { 'Ü' }
    else => {}
  }

  letters
}

// The suffix -r may be typed after the tone number, so "na3r" and "na3r5" both mean "nar3".
fn has_r_after_number(typed: [TypedLetter]) -> Bool {
  [.., stem_end, suffix] = typed else return false
  is_toneless_r = suffix.letter is 'r' | 'R' and suffix.number is none | some(:neutral)
  is_toneless_r and stem_end.number is not none and not stem_end.has_apostrophe
}

fn has_boundary_inside(typed: [TypedLetter]) -> Bool {
  typed[..typed.size - 1].any(each => each.has_apostrophe or each.number is not none)
}

// Returns none if the letters have more than one tone. A mark and a number are two even if they
// agree, since the 4 in "dì4" may be the number four.
fn only_tone(typed: [TypedLetter]) -> Tone? {
  match typed.filter_map(each => each.mark) + typed.filter_map(each => each.number) {
    [] => :neutral
    [tone] => tone
    else => none
  }
}
