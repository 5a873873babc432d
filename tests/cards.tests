// What the tests in this folder share.

import pinyin { Conversion, Spacing, Style, Syllable, Tones }

pub const styles: List<Style> = [:marks, :numbers(:blank), :numbers(:five)]

pub fn converted(text: Str, style: Style, tones: Tones, spacing: Spacing = :kept) -> Conversion {
  match style {
    :marks => pinyin.to_marks(text, tones, spacing)
    :numbers(neutral) => pinyin.to_numbers(text, tones, neutral, spacing)
  }
}

pub fn all_conversions(text: Str) -> List<Conversion> {
  var all = List<Conversion>()
  for style in styles {
    for tones in Tones.all {
      for spacing in Spacing.all { all.push(converted(text, style, tones, spacing)) }
    }
  }

  all
}

pub fn expect_refused(word: Str) {
  for conversion in all_conversions(word) {
    expect conversion == Conversion { text: word, unreadable: [word] }
  }
}

pub fn unreported(text: Str) -> Conversion { Conversion { text, unreadable: [] } }

// Writes "nǐ(3)", or "ní(2, written 3)" if the tone has changed.
pub fn with_tones(syllable: Syllable) -> Text {
  is_changed = syllable.tone != syllable.written_tone
  written = if is_changed { ", written {syllable.written_tone}" } else { "" }
  "{syllable.text}({syllable.tone}{written})"
}
