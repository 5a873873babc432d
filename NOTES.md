# Notes

## Open questions
None.

## Rules that must always hold
1. Converting to marks and back keeps every syllable and its marked tone, so a word that has been converted is never refused.
2. Each tone mark is on the proper vowel.
3. An apostrophe precedes any syllable inside a word that starts with a, e or o.
4. A word that can be divided into legal syllables is converted, and loses no letter, unless a rule below or in README.md's limits makes it unreadable.
5. An unreadable word is reported and left exactly as it was typed, in either style and with any option. Whatever lies between words is left unchanged too, apart from the spaces in rule 12.
6. A tone changes only when I ask for spoken tones, and then only a third tone before another third, which becomes a second.
7. A `‘` is never dropped or changed, unless the next letter is a, e or o.
8. Joined together, a conversion's parts are exactly the converted text, and the unreadable ones are exactly the words reported.
9. A pairing loses nothing. Its segments, joined, are the characters as given, and every Han character is in one that has a syllable. Its syllables are the conversion's, each once and in order, less those used up by a Latin word.
10. No part or segment is empty. Each run of other text is one part, and each run of characters with no syllable is one segment.
11. A pairing never passes over an unreadable word or a number.
12. Words are joined only when I ask for it. Then all that's ever removed is a single space (U+0020) between two readable words that each end in a tone number from 0 to 5, as typed, where the second starts with a small letter. The same words are reported as without joining.

## Other rules
- A word is a run of Latin letters and digits, with any apostrophes inside it. A hyphen ends a word. A number on its own isn't a word, but `2027nian2` is one, and is unreadable.
- Full-width digits, the raised digits ⁰ to ⁹ and the lowered digits ₀ to ₉ are part of a word, and make it unreadable, as in `ni３`, `ni³hao³` and `ni₃hao₃`. With no letter, as in `10²`, they're a number. Circled digits are punctuation.
- The tone signs ˉ ˊ ˇ ˋ (U+02C9, U+02CA, U+02C7, U+02CB) and ˥ to ˩ (U+02E5 to U+02E9) belong to the word or number that they come straight after, and make a word unreadable. They never start one, so after Zhuyin or a space they're other text. The dot ˙ is punctuation.
- A tone number or an apostrophe ends a syllable. Otherwise the division with the fewest apostrophes wins, then the one with the fewest syllables, and then the one whose early syllables are longest, unless a shorter one saves moving a mark. So `fangan` is fan-gan, `xian` is one syllable, and `gǔao` is `gǔ'ao`.
- A word is divided before it's refused for a missing apostrophe, and is never given a worse division to escape that.
- A word with no tone at all is respelled too, so `Tiananmen` becomes `Tian'anmen`. So is anything else that divides into syllables: `tea` becomes `te'a`, and `A4` becomes `À`.
- Apostrophes are written with tone numbers too, so `Xī'ān` becomes `Xi1'an1`. `Xi1an1` is read as well.
- Curly apostrophes are read, and straight ones are written. One that isn't needed is dropped, so `ni3'hao3` becomes `nǐhǎo`.
- Inside a word, `‘` is an apostrophe only straight before a, e or o, in either case and with any accent. Before any other letter, or a digit, it's punctuation, which ends the word.
- A mark on the wrong vowel is moved, and doesn't show a boundary, so `haǒ` is `hǎo` and `xīan` is `xiān`. But a syllable that ends in -er has to have its mark on the e, so `nǚer` is `nǚ'er`. A breve (ă) is read as a third tone.
- A syllable with both a mark and a number is unreadable, even if they agree.
- ü is always written as `ü`, except after j, q, x and y, where it's `u`.
- `u:` means ü only after l, n, j, q, x or y, and before a letter or a digit. If that word also has a tone mark (`chūqu:nǐ`), or a 5, a 0 or a finished ü before the colon (`lu5:ni3`, `nv5:ni3`, `nu:5:ni3`, `lv:ni3`), it's unreadable, since the colon could be punctuation.
- A syllable with such a `u:` needs a tone number, 0 to 5, if another follows it in the word. So `chu1qu:ni3` and `lu:xing2` are unreadable, but `lu:e4duo2` and `ce4lu:e` are read.
- A full-width colon (U+FF1A) is part of a word where a plain one would be, but only straight before a digit of any kind or an e, in either case and with any accent. It makes the word unreadable, and never finishes a ü. Anywhere else it's punctuation, as in `chu1qu：ni3` and `lu4：3`.
- A colon at the end of a word is punctuation, so `gui1nu:` becomes `guīnu:`, and isn't reported.
- Every syllable but er and the interjections below may take the suffix -r, so `nver2` is `nüér`.
- The suffix -r is part of its syllable, so `na3r5` comes back as `nar3`. A word is unreadable if its winning division has the syllable e, then a tone number from 0 to 5, and then the suffix, as `e2r5` and `tiane2r` do. Marks couldn't tell that from er.
- The interjections m, n, ng, hm, hng and ê, and an r with no tone (`na3 r5`), are legal only as whole words, so `m2sha2` is unreadable. They're pinyin even where a unit or a letter was meant, so `100 m2` becomes `100 ḿ`.
- Third tones affect each other across spaces or a lone ASCII hyphen, but not across other punctuation, another script, a tab, a line break, a number or an unreadable word. The tone changes of 一 and 不 aren't shown.
- With spoken tones, all but the last of three or more third tones in a row become second tones.
- A run of joined words is one word, so `Xi1 an1` becomes `Xī'ān`. Each is divided into syllables before it's joined, so `lu:3 xíngshe4` becomes `lǚxíngshè`, though it would be unreadable with no space.
- A lone `r5` or `r0` that's joined becomes the suffix -r of the syllable before it, which keeps its tone. Spoken tones are those of the joined words, so `na3 r5 r5 you3` is spoken as `nar3 r5 you3` is.
- An interjection, or a lone `r5` or `r0` that can't be a suffix, keeps its spaces when joining, and isn't reported. Joined, `a1 n5` and `e2 r5` would read back as the syllables `ān` and `ér`, and `m2 sha2` and `er2 r5` wouldn't read back at all.
- Converted words are in Unicode's composed form (NFC), whichever form they were typed in.
- In a pairing, punctuation may come between the words that repeat a Latin word or a number, so `O.K.` repeats `OK`, and `3.5` repeats `35`. One word of the pinyin can't repeat two, so `OK` doesn't repeat `O.K.`.
- A Latin word or a number among a card's characters ends where it would in the pinyin, so `Aˇ` and `menu：3` each have to be repeated whole.
- A readable word that repeats a Latin word still counts for spoken tones, so `买A3纸` and `mai3 A3 zhi3` pair as 买=mái.
- A repeat is compared character for character, so `OK` doesn't repeat the full-width `ＯＫ`, and an accent has to be encoded the same way on both sides.
- A Latin word that's only partly repeated is a mismatch where that word starts, so `OK` and `O X` are a mismatch of `OK` and `O`.
- A mismatch names a Han character together with its variation selectors, which are the characters that have Unicode's Variation_Selector property.
