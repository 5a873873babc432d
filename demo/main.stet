// A program that uses the package. It prints some samples as a flash card would show them.

import pinyin

const samples: List<Text> = ["ni3hao3", "Xi1an1", "nv3er2", "yìdiǎnr", "wo3 de iPhone"]

fn print_card(typed: Str) {
  marked = pinyin.to_marks(typed)
  spoken = pinyin.to_marks(typed, :spoken)

  Console.print("{marked.text} ({pinyin.to_numbers(typed).text})")
  if spoken.text != marked.text { Console.print("  spoken as {spoken.text}") }
  for word in marked.unreadable { Console.print("  couldn't read {word}") }
}

fn main() {
  for typed in samples { print_card(typed) }
}
