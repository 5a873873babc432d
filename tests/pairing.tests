import pinyin { Mismatch, Style, Tones, pair }
import unicode
import ./cards { with_tones }

// Shows a segment with no syllable in brackets.
fn outline(characters: Str, typed: Str, style: Style = :marks, tones: Tones = :written) -> Text {
  pair(characters, typed, style, tones)
    .map(segment => match segment.syllable {
      some(syllable) => "{segment.characters}={with_tones(syllable)}"
      none => "[{segment.characters}]"
    })
    .join(" ")
}

fn mismatch(characters: Str, typed: Str) -> (Text?, Text?)? {
  _ = pair(characters, typed) catch found { return (found.characters, found.pinyin) }
  none
}

test "each Han character takes the next syllable" {
  expect outline("二〇", "èr-líng", :numbers(:blank)) == "二=er4(4) 〇=ling2(2)"
  expect outline("人々𰻞", "ren2ren2 biang2") == "人=rén(2) 々=rén(2) 𰻞=biáng(2)"
  expect outline("西安", "Xi1an1") == "西=Xī(1) 安=ān(1)"
}

test "two empty texts pair, with no segments" { expect pair("", "").is_empty() }

test "spaces, punctuation and other scripts needn't agree" {
  expect outline("「你， の好」", "①ni3hao3 (你好)!") == "[「] 你=nǐ(3) [， の] 好=hǎo(3) [」]"
  expect outline("。", "") == "[。]"
  expect outline("", ".") == ""
}

test "the pinyin alone decides which tones change, and readings aren't checked" {
  expect outline("你，好吗", "ni3 hao3 ma", :numbers(:five), :spoken)
    == "你=ni2(2, written 3) [，] 好=hao3(3) 吗=ma5(5)"
  expect outline("你好", "ni3, hao3", tones: :spoken) == "你=nǐ(3) 好=hǎo(3)"
  expect outline("猫", "gou3") == "猫=gǒu(3)"
}

test "a side that has run out is named as nothing" {
  expect mismatch("西安", "xian1") == ("安", none)
  expect mismatch("你好。", "ni3hao3 ma") == (none, "ma")
  expect mismatch("好，OK！", "hao3!") == ("OK", none)
  expect mismatch("好 20", "hao3") == ("20", none)
}

test "an unreadable word or a number is never passed over" {
  expect mismatch("你好吗", "ni3 hoa7 ma") == ("好", "hoa7")
  expect mismatch("你好", "ni3 20 hao3") == ("好", "20")
  expect mismatch("好", "hao3 DVD") == (none, "DVD")
  expect mismatch("好", "hao3, ₂.") == (none, "₂")
}

test "a mismatch names a syllable as it's shown" {
  expect pair("", "nǐhǎo", :numbers(:blank), :spoken) fails Mismatch {
    characters: none,
    pinyin: some("ni2"),
  }
}

test "variation selectors stay with their Han character" {
  expect outline("葛\u{e0100}\u{fe00}。\u{fe00}", "ge3") == "葛\u{e0100}\u{fe00}=gě(3) [。\u{fe00}]"
  expect mismatch("葛\u{e0100}。", "") == ("葛\u{e0100}", none)
}

// A property's ranges are listed as the first and last code point of each.
fn is_within(ranges: [Int], code: Int) -> Bool {
  ranges.chunks(2).any(range => range[0] <= code <= range[1])
}

test "Han characters and variation selectors are the ones that Unicode lists" {
  set_time_limit(120s)
  han = unicode.property_ranges("Script=Han") else never
  selectors = unicode.property_ranges("Variation_Selector") else never
  for code in 0..0x11_0000 {
    char = Char.of(u32(code)) else continue
    if unicode.category(char) is :unassigned | :private_use { continue }
    if is_within(han, code) {
      expect outline("好{char}", "hao3 ma") == "好=hǎo(3) {char}=ma(5)"
    } else if is_within(selectors, code) {
      expect outline("好{char}", "hao3") == "好{char}=hǎo(3)"
    } else if mismatch("{char}", "") is none {
      expect outline("好{char}", "hao3 {char}") == "好=hǎo(3) [{char}]"
    }
  }
}
