// Whether a colon is part of a ü, is punctuation, or makes its word unreadable.

import pinyin { Conversion, to_marks, to_numbers }
import unicode
import ../src/inventory
import ./drawing { Case, Drawn, Umlaut, spellings_with_u }
import ./helpers {
  assigned_chars, expect_consistent, expect_kept_apart, expect_refused, expect_round_trip, marks,
  raised_and_lowered_digits, spellings, unreported,
}

test "a colon that isn't part of a ü is punctuation" {
  expect marks("Lu: ni3 shuo1:hao3 zhang4fu:lu4:yi1 nu:") == "Lu: nǐ shuō:hǎo zhàngfu:lù:yī nu:"
}

test "a colon after two digits is punctuation" {
  expect to_marks("lu55:ni3") == Conversion { text: "lu55:nǐ", unreadable: ["lu55"] }
}

test "a colon that ends a word, or a full-width one before an a, leaves a plain u" {
  expect to_marks("gui1nu: lu：an2") == unreported("guīnu: lu：án")
  expect to_numbers("gui1nu: lu：an2", neutral: :five) == unreported("gui1nu5: lu5：an2")
}

test "a word whose colon could be either is unreadable" {
  word = each("chūqu:nǐ", "lu5:ni5", "jv0:3", "ju\u{308}5:3", "nu:5:ni3", "ju:5:ni5", "lv:ni3")
  expect_refused(word)
}

test "a colon after a finished ü and a 5 makes the whole word unreadable" {
  expect_refused("nv5:ni3")
}

test "u: needs a tone number before another syllable" {
  expect_refused(each("chu1qu:ni3", "Lu:ni3hao3", "lu:xing2", "lu:eduo2", "nu:3lu:xing2"))
}

test "u: is still ü if it has a tone number, or is in the last syllable" {
  expect to_marks("lu:3xing2 lu:e4duo2 gui1nu:5men5 ce4lu:e lvxing2")
    == unreported("lǚxíng lüèduó guīnümen cèlüe lüxíng")
  expect to_marks("nu:0men yu:2rgan1 yu:r2gan1") == unreported("nümen yúrgān yúrgān")
}

test "a colon that makes a whole syllable is read as ü, unless a space follows it" {
  expect to_marks("chu1qu:an1, chu1qu: an1") == unreported("chūquān, chūqu: ān")
}

// The syllable that "{first}:{second}" spells if its colon is part of a ü, as in "qu:an".
fn syllable_across_colon(first: Str, second: Str) -> Text? {
  whole = match first {
    "lu" | "nu" => "{first[..1]}ü{second}"
    "ju" | "qu" | "xu" | "yu" => first + second
    else => return none
  }

  if inventory.is_syllable(whole.char_list()) { whole } else { none }
}

test "a colon between any two syllables is kept, unless it makes them one" {
  set_time_limit(120s)
  for first in spellings {
    for second in spellings {
      typed = "chu1{first}:{second}4"
      if syllable_across_colon(first, second) is some(whole) {
        expect to_numbers(typed) == unreported("chu1{whole}4")
      } else if first is "lu" | "nu" | "lü" | "nü" | "ju" | "qu" | "xu" | "yu" {
        expect_refused(typed)
      } else {
        apostrophe = if "aeo".has(first[0]) { "'" } else { "" }
        expect to_numbers(typed) == unreported("chu1{apostrophe}{first}:{second}4")
      }
    }
  }
}

test "a bare colon after a numbered u or ü is kept, however that's typed" {
  umlaut: Umlaut? = each(none, :composed, :decomposed, :v, :colon, :doubled)
  (has_suffix, tone, case) = (each(false, true), each(1..=5), each(Case.all))
  for pick in 0..spellings_with_u.size {
    drawn = Drawn { pick: u16(pick), has_u: true, umlaut, has_suffix, tone, case }
    for next in ["ni3", "a5"] {
      typed = "{drawn.typed()}:{next}"
      if drawn.takes_colon() {
        expect_refused(typed)
      } else {
        expect_round_trip(typed, "{drawn.standard()}:{next}")
      }
    }
  }
}

test "a full-width colon that could be part of a ü makes its word unreadable" {
  expect_refused(each("nu：3", "lu：e4", "LU：È", "lu5：e4", "lu：3xing2", "nu：３"))
}

test "any other full-width colon is punctuation" {
  expect to_marks("chu1qu：ni3 lu4：3 hu2lu： e4 shuo1：e4")
    == unreported("chūqu：nǐ lù：3 húlu： è shuō：è")
  expect to_marks("gui1nu：") == unreported("guīnu：")
}

test "no numbered syllable loses its ü to a full-width colon" {
  (before, after) = each(("", ""), ("ce4", ""), ("", "duo2"))
  for spelling in spellings {
    vowel = if spelling.bytes is ['j' | 'q' | 'x' | 'y', 'u', ..] { "u" } else { "ü" }
    typed = spelling.replace(vowel, "u：")
    if not (typed.ends_with("：") or typed.ends_with("：e")) { continue }
    for number in 0..=5 {
      expect_refused("{before}{typed}{number}{after}")
      expect_refused("{before}{typed}{number}{after}".upper_ascii())
    }
  }
}

test "a full-width colon is in a word only after an ending that would take a plain one" {
  next = each("3", "e4")
  for ending in ["lu", "NU", "ju5", "qu0", "xü", "yu\u{308}", "nv", "luu5", "nu:5", "chūqu"] {
    expect_refused("{ending}：{next}")
  }

  for ending in ["lu4", "lù", "nv3", "shu", "liu", "u", "lu55", "3", "好"] {
    expect_kept_apart(ending, "：", next)
  }
}

test "a full-width colon is in a word only before a digit or an e of any kind" {
  set_time_limit(120s)
  for char in assigned_chars() {
    category = unicode.category(char)
    is_digit = category is :decimal_number or raised_and_lowered_digits.has(char)
    if is_digit or "eE".has(unicode.nfd("{char}")[0]) {
      expect_refused("lu：{char}")
    } else {
      expect_kept_apart("lu", "：", "{char}")
    }
  }
}

// Whether a colon ends a word depends on as many as five characters before it.
test "every run of six characters around a colon reads the same after any conversion" {
  set_time_limit(120s)
  var runs: List<Text> = ["l", "J"]
  for _ in 1..6 {
    runs = runs.flat_map(run => "uvü:：53ae'".char_list().map(char => "{run}{char}"))
    for run in runs { expect_consistent(run) }
  }
}

// Looking back over the whole word at each colon would take minutes.
test "a long word with many colons is handled quickly" {
  expect marks("nu:3".repeat(50_000)) == "nǚ".repeat(50_000)
}
