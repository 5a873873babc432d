// Divides a word's letters into legal syllables.

part proofs/division

import ./inventory { is_legal }
import ./syllable { Syllable, mark_position, needs_apostrophe }
import ./syllable_reader { read_syllable, spells }
import ./typing { TypedLetter }

// The best way to divide the letters from some position to the end of the word.
type Plan { first: Syllable, cost: Cost }

// The number of apostrophes that have to be added, and then the number of syllables in all.
type Cost = (Int, Int)

// Returns none if there's no way to divide the word.
//
// If there are several, it takes the one that needs the fewest apostrophes, since the writer would
// have typed them. So "fangan" is fan-gan, and "xian" is one syllable. It has to look ahead to the
// end of the word, since the longest first syllable can be a dead end, as "ban" is in "banü".
pub fn divide(word: [TypedLetter]) -> List<Syllable>? {
  claim (result is not none) == can_divide(word)
  claim if result is some(found) { is_best_division(found, word) }

  var plans = List<Plan?>.filled(word.size, none)
  for start in reverse 0..word.size {
    // Every later position already has its best plan.
    invariant plans.size == word.size
      and every at in start..word.size { is_best_plan(plans[at], word, at, plans) }

    plans[start] = best_plan(word, start, plans)
  }

  proof plans_are_best(plans, word)

  var syllables = List<Syllable>(), start = 0
  while start < word.size {
    invariant 0 <= start <= word.size and syllables + planned(plans, start) == planned(plans, 0)
    invariant reaches_end(plans, start) == reaches_end(plans, 0)

    plan = try plans[start]
    syllables.push(plan.first)
    start += plan.first.letters.size
  }

  syllables
}

// Extends the plans for the later positions by one syllable.
fn best_plan(word: [TypedLetter], start: Int, plans: [Plan?]) -> Plan? {
  require 0 <= start < word.size and plans.size == word.size
  proved require every at in start + 1..word.size { is_best_plan(plans[at], word, at, plans) }
  claim is_best_plan(result, word, start, plans)

  var best: Plan? = none
  own_apostrophes = if lacks_apostrophe(word, start) { 1 } else { 0 }
  for last in start..min(start + inventory.max_letters, word.size) {
    invariant is_best_up_to(best, word, start, plans, last)

    end = last + 1
    (apostrophes, count) = if end == word.size { (0, 0) } else { plans[end]?.cost else continue }
    first = read_syllable(word, start, end) else continue
    if end < word.size and has_colon_without_number(word[start..end]) { continue }
    cost = (apostrophes + own_apostrophes, count + 1)
    if best is some(other) {
      if other.cost < cost { continue }
      if other.cost == cost and not longer_wins_tie(word[start..], first, other.first) { continue }
    }

    best = Plan { first, cost }
  }

  best
}

// The longer syllable wins unless it alone would move a mark, so "gǔao" is gǔ-ao and not guǎ-o.
fn longer_wins_tie(rest: [TypedLetter], longer: Syllable, shorter: Syllable) -> Bool {
  not moves_mark(rest, longer) or moves_mark(rest, shorter)
}

fn moves_mark(rest: [TypedLetter], first: Syllable) -> Bool {
  typed = rest.first_items(first.letters.size)
  marked = typed.find_where(each => each.mark is not none) else return false
  mark_position(first.letters) != marked
}

// Whether a syllable that started here would need an apostrophe that wasn't typed.
pub fn lacks_apostrophe(word: [TypedLetter], start: Int) -> Bool {
  require 0 <= start < word.size

  start > 0 and needs_apostrophe(word[start].letter) and not word[start - 1].has_apostrophe
}

// No syllable may follow one like this, since its colon could be punctuation, as in "chu1qu:ni3".
fn has_colon_without_number(typed: [TypedLetter]) -> Bool {
  typed.any(each => each.has_colon) and typed.all(each => each.number is none)
}

// The claims above are written in terms of these definitions.

// A list that code can be given has at most this many items. A proof's lists have no limit, so one
// has to be within this before it's passed to `divide`, or counted among a word's divisions.
pub const max_list_size = 1 << 48

pub spec fn can_divide(word: [TypedLetter]) -> Bool {
  any syllables: List<Syllable> { is_division(syllables, word, 0) }
}

// No other division has fewer apostrophes to add, or as few and fewer syllables.
pub spec fn is_best_division(syllables: [Syllable], word: [TypedLetter]) -> Bool {
  is_division(syllables, word, 0) and every other: List<Syllable> {
    if is_division(other, word, 0) {
      is_no_worse(cost_of(syllables, word, 0), cost_of(other, word, 0))
    }
  }
}

// Whether the letters from `start` on spell these legal syllables, with none skipped or left over.
pub spec fn is_division(syllables: [Syllable], word: [TypedLetter], start: Int) -> Bool {
  first = syllables.first() else return start == word.size
  is_read_at(first, word, start) and is_division(syllables[1..], word, start + first.letters.size)
}

pub spec fn is_read_at(syllable: Syllable, word: [TypedLetter], start: Int) -> Bool {
  end = start + syllable.letters.size
  0 <= start < end <= word.size
    and is_legal(syllable.letters, syllable.tone, end - start == word.size)
    and spells(word[start..end], syllable)
    and (end == word.size or may_be_followed(word[start..end]))
}

// A syllable that's typed with "u:" needs a tone number if another comes after it.
spec fn may_be_followed(typed: [TypedLetter]) -> Bool {
  (every each in typed { not each.has_colon }) or any each in typed { each.number is not none }
}

spec fn is_no_worse(a: (Int, Int), b: (Int, Int)) -> Bool {
  a.0 < b.0 or (a.0 == b.0 and a.1 <= b.1)
}

spec fn cost_of(syllables: [Syllable], word: [TypedLetter], start: Int) -> (Int, Int) {
  (missing_apostrophes(syllables, word, start), syllables.size)
}

pub spec fn missing_apostrophes(syllables: [Syllable], word: [TypedLetter], start: Int) -> Int {
  claim result >= 0

  first = syllables.first() else return 0
  missing_at(word, start) + missing_apostrophes(syllables[1..], word, start + first.letters.size)
}

pub spec fn missing_at(word: [TypedLetter], start: Int) -> Int {
  is_missing = 0 < start < word.size
    and word[start].letter is 'a' | 'e' | 'o' | 'A' | 'E' | 'O'
    and not word[start - 1].has_apostrophe
  if is_missing { 1 } else { 0 }
}
