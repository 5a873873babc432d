# pinyin
This Stet package converts romanized Mandarin between tone numbers (`ni3hao3`) and tone marks (`nǐhǎo`), for dictionaries and flash cards. It finds the syllables in each word, and adds the apostrophes that keep them clear. It can also give each syllable its tone, and pair it with its Chinese character.

## Converting a deck
Add the package to your project with `stet add PATH/TO/THIS/FOLDER local/pinyin`. Then call `to_marks` on each card's pinyin, or `to_numbers` to go the other way.

```stet
import local/pinyin

const deck: List<Text> = ["ni3hao3", "Xi1an1", "nv3er2", "he1 shuei3"]

fn main() {
  for typed in deck {
    card = pinyin.to_marks(typed)
    Console.print(card.text)
    for word in card.unreadable { Console.print("  please check {word}") }
  }
}
```
```text
nǐhǎo
Xī'ān
nǚ'ér
hē shuei3
  please check shuei3
```

Both functions read either style, or a mix, and neither can fail. They keep capitals, punctuation and other scripts. You can type ü as in `nü3`, `nv3`, `nu:3` or `nuu3`, or as a plain u in `lue4` and `nue4`. A neutral tone can be `ma`, `ma5` or `ma0`, and the suffix -r can be `nar3`, `na3r` or `na3r5`.

| Option | What it does |
|-|-|
| `tones: :spoken` | It shows a third tone before another as the second tone that's heard, so `ni3 hao3` gives `ní hǎo`. The changes of 一 and 不 aren't shown. |
| `neutral: :five` | It has `to_numbers` write `péngyou` as `peng2you5`, and not `peng2you`. |
| `spacing: :joined` | It writes a dictionary's spaced syllables as one word, so `peng2 you5` gives `péngyou`. |

### Unreadable words
A word that can't be read stays in `text` as it was typed, and is listed in `unreadable`. Show that list to someone who can correct the cards. It has the words that don't divide into legal syllables, such as `iPhone`, and those that are refused because they could mean two things.

| A word is refused for | As in | Type instead |
|-|-|-|
| A missing apostrophe that could hide a misspelling | `xioa3`, `shuei3`, `tiane2` | `xiao3`, `shui3`, `tian'e2` |
| A mark and a number on what could be one syllable | `xiè4`, `xìe4`, `kěai4` | `xiè`, `xie4`, `kě'ai4` |
| A colon that could be either a ü or punctuation | `lu:xing2`, `chu1qu:ni3`, `nu：3` | `lvxing2`, `chu1qu: ni3`, `nu:3` |
| A raised or lowered digit, or a tone sign | `ni³hao³`, `niˇhaoˇ`, `ma˧˥` | `ni3hao3`, `nǐhǎo`, `ma2` |
| The syllable e with the suffix -r after its number | `e2r5` | `e2 r5`, or `er2` for ér |

### Slips that aren't reported
Whatever can be read as pinyin is converted, even if you meant something else. So pass in a card's pinyin and not its translation, and watch for these slips.

| Slip | What happens | Type instead |
|-|-|-|
| An English word, a unit or a label spells syllables. | `tea`, `100 m2` and `N1` give `te'a`, `100 ḿ` and `N̄`. | Keep it out of the text. |
| An apostrophe is left out, and the word divides without it. | `Xīan` and `nver2` are one syllable each, and `wǎnān` is `wa3nan1`. | `Xī'an`, `nv3er2`, `wǎn'ān` |
| A misspelling makes other syllables, or only adds a neutral one. | `xina3`, `shuei5` and `shǔei` give `xinǎ`, `shu'ei` and `shǔ'ei`. | `xian3`, `shui5`, `shuǐ` |
| A word ends in `u:`. | `gui1nu:` gives `guīnu:`. | `gui1nv` or `gui1nu:5` |
| A colon makes a syllable with what follows. | `chu1qu:an1` gives `chūquān`. | `chu1qu: an1` |
| A quote could be an apostrophe. | `shuo1‘ai4’` and `shuo1'ni3'` give `shuō'ài’` and `shuōnǐ'`. | `shuo1 ‘ai4’`, `shuo1 'ni3'` |

NOTES.md has the exact rules behind both tables, and the finer ones for what follows.

## Joining a dictionary's syllables
Dictionaries such as CC-CEDICT put spaces between a headword's syllables, and `spacing: :joined` takes them out.

```stet
expect pinyin.to_marks("yi1 hui4 r5", spacing: :joined).text == "yīhuìr"
expect pinyin.to_marks("Bei3 jing1 Da4 xue2", spacing: :joined).text == "Běijīng Dàxué"
```

Two readable words are joined if one space lies between them, each ends in a tone number, and the second starts with a small letter. Interjections such as `m2` stay apart. Use the option only for headwords, since a sentence such as `wo3 shi4 xue2 sheng5` runs together as `wǒshìxuésheng`.

## Coloring syllables by tone
`to_parts` returns a conversion as a list of parts.

```stet
expect pinyin.to_parts("Xi1an1, 20 DVD") == [
  :syllable(pinyin.Syllable { text: "Xī", tone: 1, written_tone: 1 }),
  :other("'"),
  :syllable(pinyin.Syllable { text: "ān", tone: 1, written_tone: 1 }),
  :other(", 20 "),
  :unreadable("DVD"),
]
```

Tones are 1 to 4, or 5 for neutral. `tone` is the one that's shown, and differs from `written_tone` only where spoken tones change it. Any part has a `text()`, and `as_syllable()` returns its syllable or none.

`to_parts` takes `tones`, `spacing` and a `style`, which is `:marks` unless you ask for `:numbers(:blank)` or `:numbers(:five)`.

## Pairing syllables with characters
`pair` cuts a card's characters into segments, each with one syllable or none. It takes `style` and `tones` too.

```stet
expect pinyin.pair("T恤在哪儿？", "T xu4 zai4 na3r5")
  .map(segment => "{segment.characters}({segment.syllable?.text else ""})")
  .join(" ") == "T() 恤(xù) 在(zài) 哪儿(nǎr) ？()"

expect pinyin.pair("西安", "xian1") fails pinyin.Mismatch { characters: some("安"), pinyin: none }
```

It goes through both texts from the left.
- A Han character takes the next syllable. Readings aren't checked, so `猫` pairs with `gou3`.
- A syllable with the suffix -r also takes a 儿 or 兒 that comes straight after its character.
- A Latin word or a number takes no syllable, and the pinyin has to repeat it. So `3个` pairs with `3 ge4`, and not with `san1 ge4`.
- Spaces, punctuation and all else needn't agree, so `35米` even pairs with `3.5 mi3`.

If these rules can't go on, or something is left over, `pair` fails with a `Mismatch`, which you can `catch`. That names what comes next in the `characters` and in the `pinyin`, or none for a side that has run out.

## What's proved
These hold for every text. The main claims are in pinyin.stet.
- None of the four functions panics or loops forever, though they can run out of memory.
- With written tones, converting to one style and then the other gives the same answer as converting straight to the other. Only the first conversion may ask for joining.
- The result is in the style that you asked for, and reads back as the same syllables. No letter from a to z is lost, added or moved, apart from u and v, which can stand for ü.
- Tones 1 to 4 are kept, in order. Spoken tones only change a third to a second, exactly where another third follows with no pause.
- Each mark is on an a if there is one, or else on an e or an o, or else on the last vowel.
- A syllable has an apostrophe before it exactly when it's inside a word and starts with a, e or o.
- A word is divided with the fewest apostrophes to add, and then the fewest syllables.
- A word is reported exactly when it can't be divided, or NOTES.md's rules refuse it. It's left unchanged, and so is the text between words, apart from the spaces that joining removes.
- No word is converted with a tone sign in it or straight after it. A `‘` is kept unless the next letter is a, e or o.
- Words are joined only when you ask, and at exactly the spaces that NOTES.md gives. Each syllable keeps its letters and written tone, except that a joined `r5` or `r0` becomes a suffix.
- End to end, the parts are the converted text. They have its unreadable words, and its syllables with both their tones.
- When a card pairs, its segments make up its characters, and just those with a Han character have a syllable. The pinyin's syllables are each used once, in order, by a segment or to repeat a Latin word or a number.
- No part or segment is empty, and each run of other text is one part or segment.

The proofs take as given the chart of syllables, Stet's libraries and Unicode's tables. They're about the syllables that your text is read as, which may not be the ones you meant.

## What's only tested
- The rules for typing a syllable and for ending a word are the ones that people follow. The proofs only show that the code agrees with a second statement of them.
- The chart has the right syllables, in capitals and with the suffix -r too. It's compared with the readings of 418 real characters in tests/readings.txt.
- The right characters count as Latin letters and digits, and accents come off and go on as in Unicode's NFD and NFC.
- The right letter takes the mark in an interjection with no vowel, such as ńg.
- The right division wins a tie. The proofs about refusing `e2r5` or a missing apostrophe take that winner from the code.
- Pairing follows its other rules, which say which cards pair, which characters share a syllable, what's passed over and what a mismatch names. It's compared with a slow model.
- Very long words and cards are handled quickly.

`stet prove` checks the claims, and `stet test` runs the tests. A rule's tests are in the file in tests/ that's named for its topic, such as colons.tests.
