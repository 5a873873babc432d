import pinyin { Part, Spacing, Style, Syllable, Tones, to_numbers, to_parts }
import ./helpers { converted, styles, with_tones }

// Shows other text in brackets, and unreadable words in angle brackets.
fn outline(
  text: Str,
  style: Style = :marks,
  tones: Tones = :written,
  spacing: Spacing = :kept,
) -> Text {
  to_parts(text, style, tones, spacing)
    .map(part => match part {
      :syllable(syllable) => with_tones(syllable)
      :unreadable(word) => "<{word}>"
      :other(other) => "[{other}]"
    })
    .join("")
}

test outline {
  "Xi1an1 de DVD, 20 kuai4!" => "Xī(1)[']ān(1)[ ]de(5)[ ]<DVD>[, 20 ]kuài(4)[!]"
  "ni3’hao3 Xi1’an1"         => "nǐ(3)hǎo(3)[ ]Xī(1)[']ān(1)"
  "na3r5 na3 r5 ma0"         => "nǎr(3)[ ]nǎ(3)[ ]r(5)[ ]ma(5)"
  "nu:3er2 m4"               => "nǚ(3)[']ér(2)[ ]m\u{300}(4)"
  "你好 10², ①"              => "[你好 10², ①]"
  "DVD ni₃hao₃"              => "<DVD>[ ]<ni₃hao₃>"
}

test "an empty text has no parts" { expect to_parts("").is_empty() }

test "a syllable keeps its written tone beside the spoken one" {
  expect outline("nǎr yǒu ma", :numbers(:five), :spoken) == "nar2(2, written 3)[ ]you3(3)[ ]ma5(5)"
  expect outline("zhan3lan3guan3 mei2you3", tones: :spoken)
    == "zhán(2, written 3)lán(2, written 3)guǎn(3)[ ]méi(2)yǒu(3)"
}

test "a neutral tone is 5 even where no number is shown" {
  expect outline("māma", :numbers(:blank)) == "ma1(1)ma(5)"
}

test "a joined word has an apostrophe where it needs one, and no other text" {
  expect outline("Xi1 an1 shi4 DVD", spacing: :joined) == "Xī(1)[']ān(1)shì(4)[ ]<DVD>"
}

test "a joined suffix -r is part of the syllable before it, and has no tone of its own" {
  expect outline("you3 dian3 r5 Zhong1 wen2", tones: :spoken, spacing: :joined)
    == "yóu(2, written 3)diǎnr(3)[ ]Zhōng(1)wén(2)"
}

fn syllables_in(parts: [Part]) -> List<Syllable> { parts.filter_map(part => part.as_syllable()) }

// The number after each syllable, when they're all written with one.
fn numbers_shown(text: Str, tones: Tones, spacing: Spacing) -> List<Int> {
  syllables_in(to_parts(text, :numbers(:five), tones, spacing))
    .filter_map(syllable => syllable.text.last_bytes(1).to_int())
}

fn expect_parts_agree(text: Str, style: Style, tones: Tones, spacing: Spacing) {
  parts = to_parts(text, style, tones, spacing)
  conversion = converted(text, style, tones, spacing)
  expect parts.map(part => "{part.text()}").join("") == conversion.text
  expect parts.filter(part => part is :unreadable(_)).map(part => "{part.text()}")
    == conversion.unreadable

  for at, part in parts {
    expect not part.text().is_empty()
    expect not (part is :other(_) and parts.get(at + 1) is some(:other(_)))
  }

  syllables = syllables_in(parts)
  expect syllables.map(syllable => Int(syllable.tone)) == numbers_shown(text, tones, spacing)
  expect syllables.map(syllable => Int(syllable.written_tone))
    == numbers_shown(text, :written, spacing)
}

const fragments: List<Text> =
  "ni3,hǎo,An1,e,r,r5,lu:4,mei2,x,2,₃,',‘, ,-,好,\u{301}".split(',').map(each => "{each}")

test "the parts of every run of three fragments agree with its conversion" {
  (style, tones, spacing) = (each(styles), each(Tones.all), each(Spacing.all))
  for first in fragments {
    for second in fragments {
      for third in fragments {
        expect_parts_agree("{first}{second}{third}", style, tones, spacing)
      }
    }
  }
}

test "the parts of any text agree with its conversion" (
  text: Text,
  style: Style,
  tones: Tones,
  spacing: Spacing,
) {
  expect_parts_agree(text, style, tones, spacing)
}
