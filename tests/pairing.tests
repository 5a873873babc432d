import pinyin { Mismatch, Style, Tones, pair }
import unicode
import ./helpers { assigned_chars, with_tones }

// Shows a segment with no syllable in brackets.
fn outline(characters: Str, typed: Str, style: Style = :marks, tones: Tones = :written) -> Text {
  pair(characters, typed, style, tones)
    .map(segment => match segment.syllable {
      some(syllable) => "{segment.characters}={with_tones(syllable)}"
      none => "[{segment.characters}]"
    })
    .join(" ")
}

fn mismatch(characters: Str, typed: Str) -> (Text?, Text?)? {
  _ = pair(characters, typed) catch found { return (found.characters, found.pinyin) }
  none
}

test "each Han character takes the next syllable" {
  expect outline("二〇", "èr-líng", :numbers(:blank)) == "二=er4(4) 〇=ling2(2)"
  expect outline("人々𰻞", "ren2ren2 biang2") == "人=rén(2) 々=rén(2) 𰻞=biáng(2)"
  expect outline("西安", "Xi1an1") == "西=Xī(1) 安=ān(1)"
}

test "two empty texts pair, with no segments" { expect pair("", "").is_empty() }

test "spaces, punctuation and other scripts needn't agree" {
  expect outline("「你， の好」", "①ni3hao3 (你好)!") == "[「] 你=nǐ(3) [， の] 好=hǎo(3) [」]"
  expect outline("。", "") == "[。]"
  expect outline("", ".") == ""
}

test "the pinyin alone decides which tones change, and readings aren't checked" {
  expect outline("你，好吗", "ni3 hao3 ma", :numbers(:five), :spoken)
    == "你=ni2(2, written 3) [，] 好=hao3(3) 吗=ma5(5)"
  expect outline("你好", "ni3, hao3", tones: :spoken) == "你=nǐ(3) 好=hǎo(3)"
  expect outline("猫", "gou3") == "猫=gǒu(3)"
}

test "the pinyin alone decides how a word divides" {
  expect outline("晚安", "wǎnān") == "晚=wǎ(3) 安=nān(1)"
  expect outline("晚安", "wan3an1") == "晚=wǎn(3) 安=ān(1)"
}

test "a syllable with the suffix -r takes a 儿 or 兒 that comes straight after its character" {
  expect outline("我女儿在哪儿？", "Wo3 nv3er2 zai4 na3r5", tones: :spoken)
    == "我=Wó(2, written 3) 女=nǚ(3) 儿=ér(2) 在=zài(4) 哪儿=nǎr(3) [？]"
  expect outline("哪兒", each("nar3", "na3r", "nǎr")) == "哪兒=nǎr(3)"
  expect outline("哪儿儿", "NAR3 ER2") == "哪儿=NǍR(3) 儿=ÉR(2)"
  expect outline("哪\u{fe00}儿\u{e0100}", "nar3") == "哪\u{fe00}儿\u{e0100}=nǎr(3)"
}

test "with no 儿 straight after, a syllable with the suffix -r has just its own character" {
  expect outline("一点", "yi1dianr3") == "一=yī(1) 点=diǎnr(3)"
  expect outline("点 儿子", "dianr3 er2zi") == "点=diǎnr(3) [ ] 儿=ér(2) 子=zi(5)"
}

test "the suffix -r takes a 儿 even if the next syllable needed it" {
  expect mismatch("这儿子", "zher4 er2zi") == (none, "zi")
}

test "the syllable er is an ordinary one" {
  expect outline("二儿子", "er4 er2zi") == "二=èr(4) 儿=ér(2) 子=zi(5)"
  expect mismatch("二儿", each("er4", "Er4", "ER4")) == ("儿", none)
}

test "a lone r takes one character, which must be 儿 or 兒" {
  expect outline("一會兒", "yi1 hui4 r5") == "一=yī(1) 會=huì(4) 兒=r(5)"
  expect outline("儿儿", "R r") == "儿=R(5) 儿=r(5)"
  expect mismatch("花子", "hua1 r5") == ("子", "r")
}

test "a Latin word or a number takes no syllable, and uses up the words that repeat it" {
  typed = each("chang4 ka3la1 OK", "chang4 ka3 la1 O K", "chang4 ka3la1-O.K.")
  expect outline("唱卡拉OK！", typed) == "唱=chàng(4) 卡=kǎ(3) 拉=lā(1) [OK！]"
  expect outline("2027年", "2027 nian2") == "[2027] 年=nián(2)"
  expect outline("MP3, 3.5元", "M P 3 3.5 yuan2") == "[MP3, 3.5] 元=yuán(2)"
}

test "words that divide into syllables are used up too, as they were typed" {
  expect outline("AA制", "AA zhi4") == "[AA] 制=zhì(4)"
  expect outline("A4纸", "A4 zhi3") == "[A4] 纸=zhǐ(3)"
  expect outline("去Xi’an", "qu4 Xi’an", :numbers(:five)) == "去=qu4(4) [Xi’an]"
  expect outline("买A3纸", "mai3 A3 zhi3", tones: :spoken) == "买=mái(2, written 3) [A3] 纸=zhǐ(3)"
  expect mismatch("À纸", "A4 zhi3") == ("À", "À")
}

test "a Latin word or a number has to be repeated exactly, and in its place" {
  expect mismatch("3个", "san1 ge4") == ("3", "sān")
  expect mismatch("T恤", "t xu4") == ("T", "t")
  expect mismatch("T恤", "xu4 T") == ("T", "xù")
  expect mismatch("ＯＫ", "OK") == ("ＯＫ", "OK")
  expect mismatch("café", "cafe\u{301}") == ("café", "cafe\u{301}")
}

test "only whole words repeat a Latin word" {
  expect mismatch("维A", "wei2A") == ("A", "A")
  expect mismatch("A型", "Axing2") == ("A", "A")
  expect mismatch("T恤", "Txu4") == ("T", "Txu4")
  expect mismatch("O.K.", "OK") == ("O", "OK")
}

test "punctuation may split a number in the pinyin, but not in the characters" {
  expect outline("35米", "3.5 mi3") == "[35] 米=mǐ(3)"
  expect mismatch("3.5米", "35 mi3") == ("3", "35")
}

test "a Latin word among the characters ends where it would in the pinyin" {
  expect outline("menu：3号", "menu：3 hao4") == "[menu：3] 号=hào(4)"
  expect mismatch("menu：3号", "menu 3 hao4") == ("menu：3", "me")
}

test "a word that's only partly repeated is a mismatch where it starts" {
  expect mismatch("OK", each("O", "O X", "O KK")) == ("OK", "O")
}

test "a side that has run out is named as nothing" {
  expect mismatch("西安", "xian1") == ("安", none)
  expect mismatch("你好。", "ni3hao3 ma") == (none, "ma")
  expect mismatch("好，OK！", "hao3!") == ("OK", none)
  expect mismatch("好 20", "hao3") == ("20", none)
}

test "an unreadable word or a number is never passed over" {
  expect mismatch("你好吗", "ni3 hoa7 ma") == ("好", "hoa7")
  expect mismatch("你好", "ni3 20 hao3") == ("好", "20")
  expect mismatch("好", "hao3 DVD") == (none, "DVD")
  expect mismatch("好", "hao3, ₂.") == (none, "₂")
}

test "a mismatch names a syllable as it's shown" {
  expect pair("", "nǐhǎo", :numbers(:blank), :spoken) fails Mismatch {
    characters: none,
    pinyin: some("ni2"),
  }
}

test "variation selectors stay with their Han character" {
  expect outline("葛\u{e0100}\u{fe00}。\u{fe00}", "ge3") == "葛\u{e0100}\u{fe00}=gě(3) [。\u{fe00}]"
  expect mismatch("葛\u{e0100}。", "") == ("葛\u{e0100}", none)
}

// A property's ranges are listed as the first and last code point of each.
fn is_within(ranges: [Int], char: Char) -> Bool {
  ranges.chunks(2).any(range => range[0] <= Int(char) <= range[1])
}

test "Han characters and variation selectors are the ones that Unicode lists" {
  set_time_limit(120s)
  han = unicode.property_ranges("Script=Han") else never
  selectors = unicode.property_ranges("Variation_Selector") else never
  for char in assigned_chars() {
    if is_within(han, char) {
      expect outline("好{char}", "hao3 ma") == "好=hǎo(3) {char}=ma(5)"
    } else if is_within(selectors, char) {
      expect outline("好{char}", "hao3") == "好{char}=hǎo(3)"
    } else {
      expect outline("好{char}", "hao3 {char}") == "好=hǎo(3) [{char}]"
    }
  }
}

test "a long card is paired quickly" {
  count = 50_000
  expect pair("哪儿".repeat(count), "nar3".repeat(count)).size == count
  expect pair("K".repeat(count), "K ".repeat(count)).size == 1
  expect pair("1，".repeat(count), "1 ".repeat(count)).size == 1
}
