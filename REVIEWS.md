# Reviews

## 2027-01-08, at 939ca9a
I found no bug.

### What I tried
All of it went through a caller that isn't committed.
- Every pair of the chart's syllables, with and without the suffix -r and in random tones, was converted to marks, to numbers and with joining. So was every syllable with its mark on each wrong vowel, to marks. All 2 million answers were the ones that the inputs were built from.
- So were the answers for 60,000 random cards, with each way of typing ü, capitals, decomposed accents, spoken tones, joining, parts and pairing.
- About 300 cases by hand: ties, colons, quotes, interjections, a lone r, letters that look like pinyin's, invisible characters, a dictionary's notation, rare Han characters, and Latin words and numbers on a card.
- 17 shapes of long input, at 50,000 and 400,000 repeats. Time grew in step with size, and none took a second.

### For the owner to decide
In each of these a card may come out wrong with nothing reported, though the answer can be defended from NOTES.md. I've left out the limits that a ticket has already accepted.

1. **Should a misspelled syllable be reported, when it happens to divide in two?** `shuei3` becomes `shu'ěi`, `liou2` becomes `li'óu`, and the slang `duang1` becomes `du'āng`. Each gains a syllable with no tone. README.md warns of this only for English, such as `tea`.
2. **Should a mark on the wrong vowel, with a number after it, be refused?** `xìe` is mended to `xiè`, and `xiè4` is reported, but `xìe4` becomes two syllables, `xì'è`. Likewise `Zhōnggúo2` becomes `Zhōnggú'ó`. This happens to 99 of the chart's 418 syllables. NOTES.md says that such a mark shows no boundary, and that a syllable with a mark and a number is unreadable. But mixed styles are allowed too, and refusing these would also refuse `xīan1` for `xī'ān`.
3. **Should a tone sign after a syllable make the word unreadable, as a raised digit does?** With 5 for neutral, `niˇhaoˇ` becomes `ni5ˇhao5ˇ`, and `ma˥` becomes `ma5˥`. The signs are taken for punctuation, so the syllables are given the neutral tone.
4. **Should a lone m, n or r be read as pinyin when it may be a unit or a letter?** `100 m2` becomes `100 ḿ`, and `N1` becomes `N̄`. With spoken tones, the `R` in `mai3 R yu3yan2` is taken for a suffix, so the tone changes across it: `mái R yǔyán`.
5. **Should `u:` at the end of a word be reported?** `gui1nu:` (闺女) becomes `guīnu:` and not `guīnü`. README.md says not to type it that way, but nothing warns someone who does.
6. **Should a number in a pairing be repeated across punctuation?** `35米` pairs with `3.5 mi3`, by the rule that lets `O.K.` repeat `OK`.

I also tried the open question in NOTES.md. With joining, `m2 sha2` is `ḿ shá` and `fei1 e2 r5` is `fēi'é r`. A space stays, and no syllable or tone is lost.
