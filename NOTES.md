# Notes

## Rules that must always hold
1. Converting to marks and back keeps every syllable and its marked tone, so a word that has been converted is never refused.
2. Each tone mark is on the proper vowel.
3. An apostrophe precedes any syllable inside a word that starts with a, e or o, in either style.
4. A word that can be divided into legal syllables is converted, and loses no letter, unless a rule below makes it unreadable.
5. An unreadable word is reported and left exactly as it was typed, in either style and with any option. Whatever lies between words is left unchanged too, apart from the spaces in rule 12.
6. A tone changes only when I ask for spoken tones, and then only a third tone before another third, which becomes a second.
7. A `‘` is never dropped or changed, unless the next letter is a, e or o.
8. End to end, a conversion's parts are exactly the converted text, and the unreadable ones are exactly the words reported.
9. A pairing loses nothing. Its segments, end to end, are the characters as given, and every Han character is in one that has a syllable. Its syllables are the conversion's, each once and in order, less those used up by a Latin word.
10. No part or segment is empty. Each run of other text is one part, and each run of characters with no syllable is one segment.
11. A pairing never passes over an unreadable word or a number.
12. Words are joined only when I ask for it. Then all that's ever removed is a single space (U+0020) between two readable words that each end in a tone number from 0 to 5, as typed, where the second starts with a small letter. The same words are reported as without joining.

## Other rules

### Where a word ends
- A word is a run of Latin letters and digits, with any apostrophes inside it. A hyphen ends a word. Digits with no letter, as in `10²`, are a number, but `2027nian2` is a word, and is unreadable.
- A full-width, raised (⁰ to ⁹) or lowered (₀ to ₉) digit makes its word unreadable. Circled digits are punctuation.
- The tone signs ˉ ˊ ˇ ˋ (U+02C9, U+02CA, U+02C7, U+02CB) and ˥ to ˩ (U+02E5 to U+02E9) belong to the word or number that they come straight after, and make a word unreadable. Anywhere else they're other text. The dot ˙ is punctuation.
- Curly apostrophes are read as straight ones, but `‘` only straight before a, e or o, in either case and with any accent. Anywhere else it's punctuation.
- A colon is part of a word only before a letter or a digit, and after l, n, j, q, x or y with a u or any ü, and at most a 5 or a 0. A full-width one (U+FF1A) also needs a digit of any kind or an e next, in either case and with any accent. A colon in a word makes `u:` a ü, except in these cases, where the word is unreadable:
  - The colon is full-width (`nu：3`, `lu：e4`).
  - It follows a 5, a 0 or a finished ü (`lu5:ni3`, `lv:ni3`).
  - The word has a tone mark (`chūqu:nǐ`).
  - Its syllable has no tone number from 0 to 5, and another follows (`lu:xing2`, but not `lu:5xing2` or `ce4lu:e`).

### Reading and writing a word
- A tone number or an apostrophe ends a syllable. Of the divisions with the fewest apostrophes to add, and then the fewest syllables, the one whose early syllables are longest wins, unless a shorter one saves moving a mark. So `fangan` is fan-gan, and `gǔao` is `gǔ'ao`.
- A word is unreadable if its winning division has one of these, and is never given a worse division to escape that:
  - An apostrophe is missing after a syllable with no mark or number, and before one with a tone from 1 to 4 (`tiane2`, `xioǎ`).
  - An apostrophe is missing after a syllable with a mark, and before one with a number from 0 to 5 (`kěai4`, `hǎo3`).
  - The syllable e has a number from 0 to 5 and then the suffix -r (`e2r5`, `e2r`), which marks couldn't tell from er.
- Any other missing apostrophe is supplied, even in a word with no tones (`Tian'anmen`). One that isn't needed is dropped, and all are written straight.
- A syllable with both a mark and a number is unreadable, even if they agree.
- A mark on the wrong vowel is moved, and doesn't show a boundary, so `haǒ` is `hǎo`. But a syllable that ends in -er has to have its mark on the e, so `nǚer` is `nǚ'er`. A breve (ă) is read as a third tone.
- Every syllable but er and the interjections may take the suffix -r, which is then part of it, so `na3r5` comes back as `nar3`.
- The interjections m, n, ng, hm, hng and ê, and an r with no tone (`na3 r5`), are legal only as whole words, so `m2sha2` is unreadable.
- Converted words are in Unicode's composed form (NFC). They have ü as `ü`, except after j, q, x and y, where it's `u`.

### Spoken tones
- In a run of third tones, all but the last change. A run goes on across spaces, a lone ASCII hyphen or one suffix -r that stands apart (`na3 r5 you3`). Other punctuation, another script, a tab, a line break, a number or an unreadable word is a pause, which ends it.
- A lone `R` is taken for that suffix even where it's a letter, so `mai3 R yu3yan2` gives `mái R yǔyán`.

### Joining
- Every space that rule 12 allows is removed, except around an interjection, or a lone `r5` or `r0` that can't be a suffix. That's one with no syllable to join, or after e, er, an interjection or another suffix. Joined, these wouldn't read back: `a1 n5` and `e2 r5` would be `ān` and `ér`.
- Words are divided into syllables before they're joined, so `lu:3 xíngshe4` becomes `lǚxíngshè`. From then on a run of them is one word, for apostrophes and spoken tones too. A joined `r5` or `r0` is the suffix of the syllable before it, which keeps its tone.

### Pairing
- The pinyin alone decides how words divide and which tones change. Even a readable word that repeats a Latin word counts, so with spoken tones `买A3纸` and `mai3 A3 zhi3` pair as 买=mái.
- A Han character keeps the characters after it that have Unicode's Variation_Selector property, both in a segment and in a mismatch.
- A suffix -r takes a 儿 even if the next syllable needed it, so `这儿子` and `zher4 er2zi` are a mismatch. The syllable er is an ordinary one. A lone `r` takes one character, which must be 儿 or 兒.
- A Latin word or a number among the characters ends where it would in the pinyin, so `Aˇ` and `menu：3` are one each. It's repeated at its place by one or more whole words or numbers that spell it as typed, character for character, whatever punctuation is between them. So `O K` and `O.K.` repeat `OK`, but `OK` repeats neither `O.K.` nor `ＯＫ`, and accents have to be encoded alike. One that's only partly repeated is a mismatch where it starts, so `OK` and `O X` are a mismatch of `OK` and `O`.
