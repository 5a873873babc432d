// The helpers that several files of tests share.

import pinyin { Conversion, Spacing, Style, Syllable, Tones, to_marks, to_numbers }
import unicode
import ../src/inventory

pub const styles: List<Style> = [:marks, :numbers(:blank), :numbers(:five)]

// The chart's syllables, with no tones and no suffix.
pub const spellings: List<Text> = inventory.syllables.keys()

// These two are written out, so that they don't share a slip with the package's ranges.
pub const raised_and_lowered_digits: List<Char> = "⁰¹²³⁴⁵⁶⁷⁸⁹₀₁₂₃₄₅₆₇₈₉".char_list()
pub const tone_signs: List<Char> = "ˉˊˇ\u{02cb}˥˦˧˨˩".char_list()

// All of Unicode, apart from what's unassigned or for private use.
pub fn assigned_chars() -> List<Char> {
  var all = List<Char>()
  for code in 0..0x11_0000 {
    char = Char.of(u32(code)) else continue
    if unicode.category(char) is not :unassigned | :private_use { all.push(char) }
  }

  all
}

pub fn converted(text: Str, style: Style, tones: Tones, spacing: Spacing = :kept) -> Conversion {
  match style {
    :marks => to_marks(text, tones, spacing)
    :numbers(neutral) => to_numbers(text, tones, neutral, spacing)
  }
}

pub fn all_conversions(text: Str) -> List<Conversion> {
  var all = List<Conversion>()
  for style in styles {
    for tones in Tones.all {
      for spacing in Spacing.all { all.push(converted(text, style, tones, spacing)) }
    }
  }

  all
}

pub fn expect_refused(word: Str) {
  for conversion in all_conversions(word) {
    expect conversion == Conversion { text: word, unreadable: [word] }
  }
}

pub fn unreported(text: Str) -> Conversion { Conversion { text, unreadable: [] } }

// Writes "nǐ(3)", or "ní(2, written 3)" if the tone has changed.
pub fn with_tones(syllable: Syllable) -> Text {
  is_changed = syllable.tone != syllable.written_tone
  written = if is_changed { ", written {syllable.written_tone}" } else { "" }
  "{syllable.text}({syllable.tone}{written})"
}

// These two are for text in which every word should be readable.
pub fn marks(text: Str) -> Text? { readable_text(to_marks(text)) }
pub fn numbers(text: Str) -> Text? { readable_text(to_numbers(text)) }

fn readable_text(conversion: Conversion) -> Text? {
  if conversion.unreadable.is_empty() { conversion.text } else { none }
}

pub fn expect_kept_apart(first: Str, gap: Str, second: Str) {
  (heads, tails) = (all_conversions(first), all_conversions(second))
  for at, whole in all_conversions(first + gap + second) {
    expect whole.text == heads[at].text + gap + tails[at].text
    expect whole.unreadable == heads[at].unreadable + tails[at].unreadable
  }
}

pub fn expect_round_trip(typed: Str, standard: Str) {
  marked = to_marks(typed)
  expect marked.unreadable.is_empty()
  expect not marked.text.bytes.any(byte => byte.is_digit())
  expect marked.text.count("'") == standard.count("'")
  expect to_numbers(marked.text, neutral: :five).text == standard
}

pub fn expect_consistent(typed: Str) {
  marked = to_marks(typed)
  numbered = to_numbers(typed)
  expect to_marks(marked.text) == marked
  expect to_numbers(marked.text) == numbered
  expect to_marks(numbered.text) == marked
  expect to_marks(to_numbers(typed, neutral: :five).text) == marked
  expect marked.unreadable.all(word => typed.contains(word) and marked.text.contains(word))
}

// "er" takes no suffix, and "e" with one is already in the list.
pub fn with_suffix(spelling: Str) -> Text {
  if spelling == "er" { spelling } else { "{spelling}r" }
}

// The ways to type a syllable's tone, or to leave it out.
pub type Toning = bare | marked | numbered | five | zero

pub fn typed_with(spelling: Str, toning: Toning) -> Text {
  match toning {
    :bare => spelling
    :marked => to_marks("{spelling}4").text
    :numbered => "{spelling}2"
    :five => "{spelling}5"
    :zero => "{spelling}0"
  }
}
