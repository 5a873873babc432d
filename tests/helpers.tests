// The helpers that several files of tests share.

import pinyin { Conversion, Spacing, Style, Syllable, Tones }
import unicode
import ../src/inventory

pub const styles: List<Style> = [:marks, :numbers(:blank), :numbers(:five)]

// The chart's syllables, with no tones and no suffix.
pub const spellings: List<Text> = inventory.syllables.keys()

// These two are written out, so that they don't share a slip with the package's ranges.
pub const raised_and_lowered_digits: List<Char> = "⁰¹²³⁴⁵⁶⁷⁸⁹₀₁₂₃₄₅₆₇₈₉".char_list()
pub const tone_signs: List<Char> = "ˉˊˇ\u{02cb}˥˦˧˨˩".char_list()

// All of Unicode, apart from what's unassigned or for private use.
pub fn assigned_chars() -> List<Char> {
  var all = List<Char>()
  for code in 0..0x11_0000 {
    char = Char.of(u32(code)) else continue
    if unicode.category(char) is not :unassigned | :private_use { all.push(char) }
  }

  all
}

pub fn converted(text: Str, style: Style, tones: Tones, spacing: Spacing = :kept) -> Conversion {
  match style {
    :marks => pinyin.to_marks(text, tones, spacing)
    :numbers(neutral) => pinyin.to_numbers(text, tones, neutral, spacing)
  }
}

pub fn all_conversions(text: Str) -> List<Conversion> {
  var all = List<Conversion>()
  for style in styles {
    for tones in Tones.all {
      for spacing in Spacing.all { all.push(converted(text, style, tones, spacing)) }
    }
  }

  all
}

pub fn expect_refused(word: Str) {
  for conversion in all_conversions(word) {
    expect conversion == Conversion { text: word, unreadable: [word] }
  }
}

pub fn unreported(text: Str) -> Conversion { Conversion { text, unreadable: [] } }

// Writes "nǐ(3)", or "ní(2, written 3)" if the tone has changed.
pub fn with_tones(syllable: Syllable) -> Text {
  is_changed = syllable.tone != syllable.written_tone
  written = if is_changed { ", written {syllable.written_tone}" } else { "" }
  "{syllable.text}({syllable.tone}{written})"
}
