// What the tests of parts and of pairing share.

import pinyin { Conversion, Style, Syllable, Tones }

pub const styles: List<Style> = [:marks, :numbers(:blank), :numbers(:five)]

pub fn converted(text: Str, style: Style, tones: Tones) -> Conversion {
  match style {
    :marks => pinyin.to_marks(text, tones)
    :numbers(neutral) => pinyin.to_numbers(text, tones, neutral)
  }
}

// Writes "nǐ(3)", or "ní(2, written 3)" if the tone has changed.
pub fn with_tones(syllable: Syllable) -> Text {
  is_changed = syllable.tone != syllable.written_tone
  written = if is_changed { ", written {syllable.written_tone}" } else { "" }
  "{syllable.text}({syllable.tone}{written})"
}
