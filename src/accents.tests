import ../tests/helpers { assigned_chars }
import ./syllable { Tone }

test "every character that a word can have is decomposed as it is in NFD" {
  for char in assigned_chars() {
    if is_latin_letter(char) or is_accent(char) or unicode.is_digit(char) {
      expect decompose([char]) == unicode.nfd("{char}").char_list()
    }
  }
}

test "every letter that can take a tone mark is composed as it is in NFC" {
  for letter in "aeiouüêmnAEIOUÜÊMN".chars {
    for mark in Tone.all.filter_map(tone => tone.mark) {
      expect compose(letter, mark) == unicode.nfc("{letter}{mark}").char_list()
    }
  }
}
