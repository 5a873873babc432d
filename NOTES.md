# Notes

## Open questions
- **Should a mark on the wrong vowel show a boundary?** It doesn't, so `Zhōnggúo` is mended to `Zhōngguó`, but `Xīan` becomes `Xiān` and not `Xī'an`. Such words could be divided, or reported.
- **Should every syllable take the suffix -r?** All but er do, so `nver2` becomes `nüér` and not `nü'ér`, and `Nuerhachi` becomes `Nüerhachi`. It would take a dictionary to list those that really do.
- **Should more words be readable?** `m2sha2` (ḿshá), `2027nian2` and `ni３` are reported.
- **Do tone numbers get apostrophes too?** SPEC.md says "any syllable", so they do: `Xī'ān` becomes `Xi1'an1`. Many dictionaries write `Xi1an1`, which is read as well.
- **Should a word with no tone at all be respelled?** It is, so `Tiananmen` becomes `Tian'anmen`. But English that happens to divide into syllables can't be told from pinyin, so `tea` becomes `te'a`, just as `A4` becomes `À`.
- **What about three or more third tones in a row?** SPEC.md speaks only of a pair. All but the last become second tones, as in fast speech. A slower speaker groups them by grammar, which the package can't see.
- **Should a colon straight after a toneless ü be punctuation?** It makes the word unreadable, as in `nv5:ni3`, so that nothing is lost unreported. After j, q, x or y it has to, since `jv5:ni5` would become `ju:ni`, which reads as `juni`. After l or n it could be allowed.

## Rules that must always hold
1. Converting to marks and back keeps every syllable and its marked tone.
2. Each tone mark is on the proper vowel.
3. An apostrophe precedes any syllable inside a word that starts with a, e or o.
4. A word that can be divided into legal syllables is converted, and loses no letter, unless a rule below makes it unreadable.
5. An unreadable word is reported and left exactly as it was typed, in either style and with any option. Whatever lies between words is left unchanged too.
6. A tone changes only when I ask for spoken tones, and then only a third tone before another third, which becomes a second.
7. A `‘` is never dropped or changed, unless the next letter is a, e or o.

## Other rules
- A word is a run of Latin letters and digits, with any apostrophes inside it. A hyphen ends a word. A number on its own isn't a word, but `2027nian2` is one, and is unreadable.
- Full-width digits and the raised digits ⁰ to ⁹ are part of a word, and make it unreadable, as in `ni３` and `ni³hao³`. With no letter, as in `10²`, they're a number.
- A tone number or an apostrophe ends a syllable. Otherwise the division with the fewest apostrophes wins, then the one with the fewest syllables, and then the one whose early syllables are longest, unless a shorter one saves moving a mark. So `fangan` is fan-gan, `xian` is one syllable, and `gǔao` is `gǔ'ao`.
- Curly apostrophes are read, and straight ones are written. One that isn't needed is dropped, so `ni3'hao3` becomes `nǐhǎo`.
- Inside a word, `‘` is an apostrophe only straight before a, e or o, in either case and with any accent. Before any other letter, or a digit, it's punctuation, which ends the word.
- A mark on the wrong vowel is moved, and doesn't show a boundary, so `haǒ` is `hǎo` and `xīan` is `xiān`. But a syllable that ends in -er has to have its mark on the e, so `nǚer` is `nǚ'er`. A breve (ă) is read as a third tone.
- A syllable with both a mark and a number is unreadable, even if they agree. A marked a and a numbered o after it count as one syllable, as in `hǎo3`, so `wā'o4` needs its apostrophe.
- ü is always written as `ü`, except after j, q, x and y, where it's `u`.
- `u:` means ü only after l, n, j, q, x or y, and before a letter or a digit. If that word also has a tone mark (`chūqu:nǐ`), or a 5, a 0 or a finished ü before the colon (`lu5:ni3`, `nu:5:ni3`, `lv:ni3`), it's unreadable, since the colon could be punctuation.
- A syllable with such a `u:` needs a tone number, 0 to 5, if another follows it in the word. So `chu1qu:ni3` and `lu:xing2` are unreadable, but `lu:e4duo2` and `ce4lu:e` are read.
- The suffix -r is part of its syllable, so `na3r5` comes back as `nar3`. A word is unreadable if its winning division has the syllable e, then a tone number from 0 to 5, and then the suffix, as `e2r5` and `tiane2r` do. Marks couldn't tell that from er.
- The interjections m, n, ng, hm, hng and ê, and an r with no tone (`na3 r5`), are legal only as whole words.
- Third tones affect each other across spaces or a lone ASCII hyphen, but not across other punctuation, another script, a tab, a line break, a number or an unreadable word. The tone changes of 一 and 不 aren't shown.
- Converted words are in Unicode's composed form (NFC), whichever form they were typed in.
