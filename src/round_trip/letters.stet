// Letters that are written with their marks, numbers and apostrophes read back as the same letters.

import ../accents {
  composed, decomposed, decomposed_join, is_accent, is_latin_letter, parts_of, parts_of_pinyin,
}
import ../pieces { is_letter_or_digit }
import ../syllable { accent_of, digit_of }
import ../typing { TypedLetter, typed_by }

pub spec fn shown(letters: [TypedLetter]) -> [Char] { letters.flat_map(each => shown_letter(each)) }

pub spec fn shown_letter(typed: TypedLetter) -> [Char] {
  with_accent(typed) + number_keys(typed) + apostrophe_keys(typed)
}

spec fn with_accent(typed: TypedLetter) -> [Char] {
  if mark_keys(typed) is [accent] { composed(typed.letter, accent) } else { [typed.letter] }
}

spec fn mark_keys(typed: TypedLetter) -> [Char] { accent_of(typed.mark else :neutral) }

spec fn number_keys(typed: TypedLetter) -> [Char] {
  if typed.number is some(tone) { [digit_of(tone)] } else { [] }
}

spec fn apostrophe_keys(typed: TypedLetter) -> [Char] {
  if typed.has_apostrophe { ['\''] } else { [] }
}

pub spec fn is_writable(typed: TypedLetter) -> Bool {
  typed.letter is 'a'..='u' | 'w'..='z' | 'ü' | 'ê' | 'A'..='U' | 'W'..='Z' | 'Ü' | 'Ê'
    and not typed.has_colon
    and typed.mark != some(:neutral)
}

// A u can't have a u or a ü after it, since "uu" would be read as one letter.
pub spec fn are_writable(letters: [TypedLetter]) -> Bool {
  (every each in letters { is_writable(each) }) and every at in 1..letters.size {
    not (letters[at - 1].letter is 'u' | 'U' and letters[at].letter is 'u' | 'U' | 'ü' | 'Ü')
  }
}

pub proof fn shown_join(a: [TypedLetter], b: [TypedLetter]) {
  claim shown(a + b) == shown(a) + shown(b)
}

pub proof fn letters_read_back(letters: [TypedLetter]) {
  require are_writable(letters)
  claim typed_by(decomposed(shown(letters))) == some(letters)

  if letters.last() is some(last) {
    earlier = letters[..letters.size - 1]
    letters_read_back(earlier)
    keys_of_letter(last)
    letter_reads_back(decomposed(shown(earlier)), earlier, last)
  }
}

proof fn keys_of_letter(typed: TypedLetter) {
  claim decomposed(shown_letter(typed))
    == parts_of(typed.letter) + mark_keys(typed) + number_keys(typed) + apostrophe_keys(typed)

  parts_of_pinyin()
  decomposed_join(with_accent(typed), number_keys(typed))
  decomposed_join(with_accent(typed) + number_keys(typed), apostrophe_keys(typed))
  prove decomposed(with_accent(typed)) == parts_of(typed.letter) + mark_keys(typed)
  prove decomposed(number_keys(typed)) == number_keys(typed)
  prove decomposed(apostrophe_keys(typed)) == apostrophe_keys(typed)
}

proof fn letter_reads_back(keys: [Char], earlier: [TypedLetter], typed: TypedLetter) {
  require typed_by(keys) == some(earlier), is_writable(typed)
  require not (earlier.last() is some(last)
    and last.letter is 'u' | 'U'
    and typed.letter is 'u' | 'U' | 'ü' | 'Ü')
  claim typed_by(
    keys + (parts_of(typed.letter) + mark_keys(typed) + number_keys(typed) + apostrophe_keys(typed))
  ) == some(earlier + [typed])

  parts = parts_of(typed.letter)
  bare = TypedLetter { letter: typed.letter }
  prove typed_by(keys + parts) == some(earlier + [bare]) by {
    parts_of_letter(typed.letter)
    maybe_a_sign(keys + [parts[0]], parts[1..], earlier, TypedLetter { letter: parts[0] }, bare)
  }

  marked = TypedLetter { ..bare, mark: typed.mark }
  numbered = TypedLetter { ..marked, number: typed.number }
  maybe_a_sign(keys + parts, mark_keys(typed), earlier, bare, marked)
  maybe_a_sign(keys + parts + mark_keys(typed), number_keys(typed), earlier, marked, numbered)
  maybe_a_sign(
    keys + parts + mark_keys(typed) + number_keys(typed),
    apostrophe_keys(typed),
    earlier,
    numbered,
    typed,
  )
}

proof fn parts_of_letter(letter: Char) {
  require is_writable(TypedLetter { letter })
  claim parts_of(letter) == match letter {
    'ü' => ['u', '\u{308}']
    'Ü' => ['U', '\u{308}']
    'ê' => ['e', '\u{302}']
    'Ê' => ['E', '\u{302}']
    else => [letter]
  }

  parts_of_pinyin()
}

proof fn maybe_a_sign(
  keys: [Char],
  signs: [Char],
  earlier: [TypedLetter],
  before: TypedLetter,
  after: TypedLetter,
) {
  require typed_by(keys) == some(earlier + [before])
  require (signs.is_empty() and before == after)
    or (signs is [sign]
      and sign is not 'a'..='z' | 'A'..='Z'
      and typing.with_sign(before, sign) == some(after))
  claim typed_by(keys + signs) == some(earlier + [after])
}

// Whether these are letters, accents and digits, with a letter first and after each apostrophe.
pub spec fn is_one_word(chars: [Char]) -> Bool {
  chars.first() is some(first) and is_latin_letter(first) and every at, char in chars {
    is_letter_or_digit(char)
      or is_accent(char)
      or (char == '\'' and at + 1 < chars.size and is_latin_letter(chars[at + 1]))
  }
}

pub proof fn shown_is_one_word(letters: [TypedLetter]) {
  require every each in letters { is_writable(each) }
  require letters.last() is some(last) and not last.has_apostrophe
  claim is_one_word(shown(letters))

  prove letters == [letters[0]] + letters[1..]

  if letters.size > 1 { shown_is_one_word(letters[1..]) }
  chars_of_letter(letters[0])
}

proof fn chars_of_letter(typed: TypedLetter) {
  require is_writable(typed)

  spec chars = shown_letter(typed)
  claim chars.first() is some(first) and is_latin_letter(first)
  claim every at, char in chars {
    is_letter_or_digit(char)
      or is_accent(char)
      or (char == '\'' and typed.has_apostrophe and at == chars.size - 1)
  }

  alphabet_is_latin(typed.letter)
}

proof fn alphabet_is_latin(char: Char) {
  claim if char is 'a'..='z' | 'A'..='Z' | 'ü' | 'Ü' | 'ê' | 'Ê' { is_latin_letter(char) }
}
