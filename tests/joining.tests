import pinyin { Conversion, to_marks, to_numbers }

// This is for text in which every word should be readable.
fn joined(text: Str) -> Text? {
  conversion = to_marks(text, spacing: :joined)
  if conversion.unreadable.is_empty() { conversion.text } else { none }
}

test joined {
  ""                              => ""
  "peng2 you5"                    => "péngyou"
  "tu2 shu1 guan3"                => "túshūguǎn"
  "lu:3 xing2 she4"               => "lǚxíngshè"
  " tu2shu1 guan3li0 "            => " túshūguǎnli "
  "bu4 pa4 man4 , jiu4 pa4 zhan4" => "bùpàmàn , jiùpàzhàn"

  "Bei3 jing1 Da4 xue2"           => "Běijīng Dàxué"
  "NI3 HAO3"                      => "NǏ HǍO"
  "xi1 Ōuzhou1 xi1 ōuzhou1"       => "xī Ōuzhōuxī'ōuzhōu"

  "A A zhi4"                      => "A A zhì"
  "di4 3 ke4"                     => "dì 3 kè"
  "nǐ hǎo"                        => "nǐ hǎo"
  "peng2 you"                     => "péng you"
  "péng you5"                     => "péng you"
}

test "words are joined only when that's asked for" {
  expect to_marks("peng2 you5").text == "péng you"
  expect to_numbers("peng2 you5").text == "peng2 you"
}

test "a sentence runs together, as README.md warns" {
  expect joined("wo3 shi4 xue2 sheng5") == "wǒshìxuésheng"
}

test "an unreadable word is reported, and joins neither neighbor" {
  expect to_marks("ka3 la1 O K", spacing: :joined)
    == Conversion { text: "kǎlā O K", unreadable: ["K"] }
  expect to_marks("ni3 hoa7 ma5", spacing: :joined)
    == Conversion { text: "nǐ hoa7 ma", unreadable: ["hoa7"] }
  expect to_marks("ni3 mp3 ma5", spacing: :joined)
    == Conversion { text: "nǐ mp3 ma", unreadable: ["mp3"] }
}

test "words stay apart across anything but one ordinary space" {
  gap = each("  ", "\t", "\u{a0}", "-", "\n", "\u{3000}", " \u{301}", "' ")
  expect joined("ni3{gap}hao3") == "nǐ{gap}hǎo"
}

test "joined words can be written with numbers, and with spoken tones" {
  expect to_numbers("peng2 you5", spacing: :joined).text == "peng2you"
  expect to_numbers("peng2 you5", neutral: :five, spacing: :joined).text == "peng2you5"
  expect to_marks("ni3 hao3 Li3 si4", :spoken, :joined).text == "níháo Lǐsì"
}

test "a joined syllable that starts with a, e or o gets an apostrophe" {
  expect joined("Xi1 an1, nu:3 er2, hai3 ou1") == "Xī'ān, nǚ'ér, hǎi'ōu"
  expect to_numbers("Xi1 an1", spacing: :joined).text == "Xi1'an1"
}

test "words that would be unreadable if they were typed as one are still joined" {
  expect joined("lu:3xíngshe4") is none
  expect joined("lu:3 xíngshe4") == "lǚxíngshè"
}

test "an interjection joins neither neighbor, since it wouldn't read back" {
  interjection = each("m2", "n5", "ng4", "hm5", "hng1", "ê1")
  marked = to_marks("hao3 a1 {interjection} shen2 me5", spacing: :joined).text
  expect to_numbers(marked, neutral: :five)
    == Conversion { text: "hao3'a1 {interjection} shen2me5", unreadable: [] }
}

test "an interjection that starts a headword keeps its space" {
  expect joined("m2 sha2") == "ḿ shá"
}

test "a lone r5 or r0 becomes the suffix of the syllable before it" {
  expect joined("yi1 hui4 r5") == "yīhuìr"
  expect joined("ge1 men5 r5") == "gēmenr"
  expect joined("xiao3 hai2 r0 men0") == "xiǎoháirmen"
  expect joined("na3 r5 a5") == "nǎr'a"
  expect to_numbers("yi1 hui4 r5", spacing: :joined).text == "yi1huir4"
  expect to_numbers("ge1 men5 r5", neutral: :five, spacing: :joined).text == "ge1menr5"
}

test "a lone r stays apart if it's a capital, or has no number" {
  expect joined("NA3 R5 you3, na3 r you3") == "NǍ R yǒu, nǎ r yǒu"
}

test "a word with its own suffix is joined only if it ends in a number" {
  expect joined("nar3 you3, na3r5 you3, na3r you3") == "nǎryǒu, nǎryǒu, nǎr yǒu"
}

test "a lone r that can't be a suffix joins neither neighbor, since it wouldn't read back" {
  expect joined("e2 r5, E2 r0, fei1 e2 r5 men5") == "é r, É r, fēi'é r men"
  expect joined("er2 r5, nar3 r5, na3 r5 r5, m2 r5") == "ér r, nǎr r, nǎr r, ḿ r"
  expect joined("r5 hua4, r5 an1, r5 r5") == "r huà, r ān, r r"
}

test "spoken tones are those of the joined words" {
  expect to_marks("na3 r5 you3, e3 r5 you3", :spoken, :joined).text == "náryǒu, é r yǒu"
  expect to_marks("na3 r5 r5 you3", :spoken, :joined) == to_marks("nar3 r5 you3", :spoken)
}

// Copying the word at each space would take minutes.
test "a long run of words is joined quickly" {
  expect joined("na3 r5 ".repeat(50_000)) == "nǎr".repeat(50_000) + " "
}
