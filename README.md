# pinyin
A Stet package that converts romanized Mandarin between tone numbers and tone marks. It finds the syllables in each word, and adds the apostrophes that keep them clear. It can also give each syllable its tone, and pair it with its Chinese character.

Add it to your project with `stet add PATH/TO/THIS/FOLDER local/pinyin`, and then:

```stet
import local/pinyin

expect pinyin.to_marks("ni3hao3, Xi1an1!").text == "nǐhǎo, Xī'ān!"
expect pinyin.to_marks("nv3er2").text == "nǚ'ér"
expect pinyin.to_marks("ni3 hao3", tones: :spoken).text == "ní hǎo"

expect pinyin.to_numbers("péngyou").text == "peng2you"
expect pinyin.to_numbers("péngyou", neutral: :five).text == "peng2you5"

fn main() {
  card = pinyin.to_marks("wo3 de iPhone")
  Console.print(card.text)  // wǒ de iPhone
  for word in card.unreadable { Console.print("couldn't read {word}") }
}
```

Both functions read either style, or a mix, and neither can fail. They return the converted `text`, and a list of the `unreadable` words, which they leave unchanged. Capitals, punctuation and other scripts are kept, within the limits below. demo/main.stet is a program that uses the package.

| Option | What it does |
|-|-|
| `tones: :spoken` | Shows a third tone before another third as the second tone that's heard. |
| `neutral: :five` | Has `to_numbers` write 5 after each syllable that has no tone. |
| `spacing: :joined` | Writes a dictionary's spaced syllables as one word. |

| To get | Type |
|-|-|
| ü | `nü3`, `nv3`, `nu:3` or `nuu3`, and also `lue4` and `nue4` |
| A ü with no tone, at the end of a word | `nü`, `nv`, `nuu` or `nu:5`, but not `nu:` |
| A ü with no tone, before another syllable | `lüxing2`, `lvxing2`, `luuxing2` or `lu:5xing2`, but not `lu:xing2` |
| A neutral tone | `ma`, `ma5` or `ma0` |
| The suffix -r | `nar3`, `na3r` or `na3r5` |

## Joining a dictionary's syllables
Dictionaries such as CC-CEDICT put spaces between a headword's syllables. `spacing: :joined` takes them out.

```stet
expect pinyin.to_marks("yi1 hui4 r5").text == "yī huì r"
expect pinyin.to_marks("yi1 hui4 r5", spacing: :joined).text == "yīhuìr"
expect pinyin.to_marks("Bei3 jing1 Da4 xue2", spacing: :joined).text == "Běijīng Dàxué"
expect pinyin.to_numbers("Xi1 an1", spacing: :joined).text == "Xi1'an1"
```

Two words are written as one when all of these are true, and so is a run of such words.
- One ordinary space (U+0020), and nothing else, lies between them.
- Each is readable, and ends in a tone number from 0 to 5, as typed.
- The second starts with a small letter. A capital begins a new word, as in names.

A lone `r5` or `r0` that's joined becomes the suffix -r of the syllable before it, which keeps its tone. Use the option for headwords, and see its limits below.

## Parts
`to_parts` returns a conversion as a list, so that you can color each syllable by its tone.

```stet
expect pinyin.to_parts("Xi1an1, 20 DVD") == [
  :syllable(pinyin.Syllable { text: "Xī", tone: 1, written_tone: 1 }),
  :other("'"),
  :syllable(pinyin.Syllable { text: "ān", tone: 1, written_tone: 1 }),
  :other(", 20 "),
  :unreadable("DVD"),
]
```

Tones are 1 to 4, or 5 for neutral. `tone` is the one that's shown, and differs from `written_tone` only where spoken tones change it. Any part has a `text()`, and `as_syllable()` returns its syllable or none.

`to_parts` and `pair` both take `tones`, and a `style`, which is `:marks` unless you ask for `:numbers(:blank)` or `:numbers(:five)`. `to_parts` takes `spacing` too.

## Pairing a card
`pair` cuts a card's characters into segments, each with one syllable or none.

```stet
fn print_card(characters: Str, typed: Str) {
  segments = pinyin.pair(characters, typed) catch mismatch {
    left = mismatch.characters else "nothing"
    right = mismatch.pinyin else "nothing"
    Console.print("couldn't pair {left} with {right}")
    return
  }

  shown = segments.map(segment => match segment.syllable {
    some(syllable) => "{segment.characters}={syllable.text}({syllable.tone})"
    none => segment.characters
  })

  Console.print(shown.join(" "))
}

fn print_cards() {
  print_card("T恤在哪儿？", "T xu4 zai4 na3r5")  // T 恤=xù(4) 在=zài(4) 哪儿=nǎr(3) ？
  print_card("西安", "xian1")  // couldn't pair 安 with nothing
}
```

It goes through both from the left.
- A Han character takes the next syllable, and keeps any variation selectors after it.
- A syllable with the suffix -r also takes a 儿 or 兒 that comes straight after its character. The syllable er is an ordinary one. A lone `r` takes one character, which must be 儿 or 兒.
- A Latin word or a number among the characters takes no syllable. The pinyin must repeat it at that place, in whole words or numbers that spell it exactly as typed, such as `OK` or `O K` for `OK`.
- Spaces, punctuation and all else needn't agree. But an unreadable word or a number in the pinyin is never passed over.
- Each run of characters with no syllable is one segment.

If these rules can't go on, or something is left over, `pair` fails with a `Mismatch`. That names what comes next in the `characters` and in the `pinyin`, or none for a side that has run out.

## Limits
These could mean two things, so they're reported as unreadable.

| Refused | Type instead |
|-|-|
| `u:` in a syllable with no tone number, before another: `chu1qu:ni3`, `lu:xing2` | `chu1qu: ni3`, `lu:3xing2` or `lvxing2` |
| A raised or lowered digit in a word: `ni³hao³`, `ni₃hao₃`, `ni3hao3²` | `ni3hao3`, with a space before any footnote |
| The syllable e, its number and then the suffix -r: `e2r5`, `e2r` | `e2 r5`, or `er2` for the syllable ér |
| A missing apostrophe, after a syllable with no mark or number and before one with a tone from 1 to 4: `xioa3`, `xioǎ`, `shuei3`, `tiane2` | `xiao3` or `shui3` for one syllable, and `tian1e2` or `tian'e2` for two |
| A missing apostrophe, after a syllable with a mark and before one with a number from 0 to 5: `xìe4`, `hǎo3`, `kěai4` | `xiè` or `xie4` for one syllable, and `kě'ai4`, `kěài` or `ke3ai4` for two |
| A full-width colon where `u:` could be ü, straight before a digit or an e: `nu：3`, `lu：e4` | `nu:3` or `lve4`, or a space after a colon that's punctuation |
| One of the tone signs ˉ ˊ ˇ ˋ or ˥ to ˩ in a word or straight after it: `niˇhaoˇ`, `ma˧˥` | `ni3hao3` or `nǐhǎo`, and `ma2` |

These are read one way, and aren't reported.

| Limit | Type instead |
|-|-|
| A colon that makes a whole syllable with what follows is read as ü: `chu1qu:an1` is `chūquān` | `chu1qu: an1` |
| A quote that could be an apostrophe is read as one: `shuo1‘ai4’`, `shuo1'ni3'` | `shuo1 ‘ai4’`, `shuo1 'ni3'` |
| `Xīan` and `nver2` are each read as one syllable | `Xī'an`, `nv'er2` or `nv3er2` |
| An apostrophe that's left out after n or ng moves a letter to the next syllable: `wǎnān` (晚安) is `wa3nan1` | `wǎn'ān` or `wan3an1` |
| A slip that spells other syllables is read as those: `xina3` is `xinǎ` | `xian3` |
| So is one that only adds a neutral syllable: `shuei5` is `shu'ei`, and `shǔei` is `shǔ'ei` | `shui5`, `shuǐ` |
| With spoken tones, of three or more third tones in a row, all but the last change | A comma at the pause, as in `wo3, hen3 hao3` |

Joining has these limits.
- The package can't tell where Chinese words end, so a sentence typed this way runs together: `wo3 shi4 xue2 sheng5` becomes `wǒshìxuésheng`.
- The interjections m, n, ng, hm, hng and ê keep the spaces around them. Otherwise `a1 n5` would become the one syllable `ān`.
- So does a lone `r5` or `r0` that can't be a suffix: one with no syllable to join, or after e, er, an interjection or another suffix. `e2 r5` is `é r`, since `ér` is a different syllable.

Pairing has limits of its own.
- Readings aren't checked, so `猫` pairs with `gou3`. The pinyin alone decides how words divide and which tones change.
- Digits can't be paired with syllables, so `3个` and `san1 ge4` are a mismatch. Write `三个`, or `3 ge4`.
- A suffix -r always takes the 儿 that follows, so `这儿子` and `zher4 er2zi` are a mismatch.

Pass it the pinyin field of a card, and not the translation. English that happens to divide into syllables is taken for pinyin, so `tea` becomes `te'a`. NOTES.md has the finer rules.

## What's proved
These hold of `to_marks` and `to_numbers`, for every text, joined or not. Their claims are in pinyin.stet.
- Neither function panics or loops forever. They can still run out of memory.
- With written tones, converting to marks and back gives the same text and unreadable words as converting straight to numbers. So does converting the other way around. Words that the first conversion joins come back as that one word. The second conversion mustn't ask for joining, or `nǐ hǎo` would go to `ni3 hao3` and come back as `nǐhǎo`.
- The result is in the style that you asked for, and reads back as the same syllables with the same tones, unless you ask for spoken ones. So a word that has been converted is never refused afterward.
- Spoken tones make one change: a third tone becomes a second before another third. That happens inside a word, and across spaces, a lone `-` or a suffix that stands apart (`na3 r5 you3`).
- With written tones, the result has the same tones 1 to 4 as your text, in the same order. With any option, no letter from a to z is lost, added or moved, apart from u and v, which can stand for ü.
- A word is reported exactly when it can't be divided into legal syllables, or is typed in a way that's refused. The first table of limits lists such ways. NOTES.md says where a word ends, and has the others, such as a mark and a number on one syllable (`xiè4`), or `u:` in a word that has a mark (`lu:3xíng`).
- A reported word is left unchanged with any option. So is the text between words, apart from the spaces that joining removes.
- Words are joined only when you ask, and then at exactly the spaces that the rules and limits above give. Each syllable keeps its letters and its written tone, except that a joined `r5` or `r0` becomes the last letter of the one before it.
- No word is converted that has one of the tone signs in it or straight after it.
- A `‘` is never dropped or changed, unless the next letter is a, e or o.
- Each mark is on an a if there is one, or else on an e or an o, or else on the last vowel.
- A syllable has an apostrophe before it exactly when it's inside a word and starts with a, e or o.
- Of the ways to divide a word, the chosen one has the fewest apostrophes to add, and then the fewest syllables.

These hold of `to_parts` and `pair`, for every text, style and option.
- Neither panics or loops forever.
- Joined together, the parts are exactly the converted text, and the unreadable ones are exactly the words reported. No part is empty, and each run of other text is one part.
- The parts have each of the conversion's syllables, in order, with its text, the tone that's shown and its written tone.
- When a card pairs, its segments, joined, are the characters as given. A segment has a syllable exactly when it has a Han character. None is empty, and each run with no syllable is one segment.
- The segments have the pinyin's syllables, each once and in order, less those used up by a Latin word or a number. That each Han character gets a syllable of its own is only tested, as are pairing's other rules.

The proofs take as given the list of legal syllables, Stet's own libraries, and Unicode's tables of letters and accents. The rules for typing a syllable and for ending a word are written once as code and once as definitions, which are proved to agree. That they're the rules people follow is only tested. So "the same syllables" means those that your text is read as, which may not be the ones you meant: `xīan` is read as one syllable.

## What's only tested
- The chart has the right syllables, with and without the suffix -r. It's compared with the readings of real characters in tests/readings.txt, of which 411 come from ICU and 7 were added by hand.
- Which characters count as Latin letters and digits, including the raised and lowered ones, and that a syllable is legal in capitals too. The code and the definitions share these rules.
- Accents are taken off as Unicode's NFD does, and converted words are in its composed form (NFC).
- Which letter takes the mark in an interjection with no vowel, such as ńg.
- Of two divisions that are equally good, the one with longer early syllables wins, unless the other saves moving a mark. Words with no tones are compared with a model that tries every division. The proofs of the rules for `e2r5` and for a missing apostrophe take the winner of a tie from the code.
- Which cards pair, which characters share a syllable, and what a mismatch names. That includes the rules for 儿, for variation selectors, for repeating a Latin word, and for never passing over a number or an unreadable word. Cards are compared with a slow model of the rules.
- A very long word or run of joined words is converted quickly, and a very long card is paired quickly.
