# Reviews
The owner has since settled questions 1 to 9. README.md and NOTES.md have the rules.

## 2027-01-08, at 939ca9a
I found no bug.

### What I tried
All of it went through a caller that isn't committed.
- Every pair of the chart's syllables, with and without the suffix -r and in random tones, was converted to marks, to numbers and with joining. So was every syllable with its mark on each wrong vowel, to marks. All 2 million answers were the ones that the inputs were built from.
- So were the answers for 60,000 random cards, with each way of typing ü, capitals, decomposed accents, spoken tones, joining, parts and pairing.
- About 300 cases by hand: ties, colons, quotes, interjections, a lone r, letters that look like pinyin's, invisible characters, a dictionary's notation, rare Han characters, and Latin words and numbers on a card.
- 17 shapes of long input, at 50,000 and 400,000 repeats. Time grew in step with size, and none took a second.

### For the owner to decide
In each of these a card may come out wrong with nothing reported, though the answer can be defended from NOTES.md. I've left out the limits that a ticket has already accepted.

1. **Should a misspelled syllable be reported, when it happens to divide in two?** `shuei3` becomes `shu'ěi`, `liou2` becomes `li'óu`, and the slang `duang1` becomes `du'āng`. Each gains a syllable with no tone. README.md warns of this only for English, such as `tea`.
2. **Should a mark on the wrong vowel, with a number after it, be refused?** `xìe` is mended to `xiè`, and `xiè4` is reported, but `xìe4` becomes two syllables, `xì'è`. Likewise `Zhōnggúo2` becomes `Zhōnggú'ó`. This happens to 99 of the chart's 418 syllables. NOTES.md says that such a mark shows no boundary, and that a syllable with a mark and a number is unreadable. But mixed styles are allowed too, and refusing these would also refuse `xīan1` for `xī'ān`.
3. **Should a tone sign after a syllable make the word unreadable, as a raised digit does?** With 5 for neutral, `niˇhaoˇ` becomes `ni5ˇhao5ˇ`, and `ma˥` becomes `ma5˥`. The signs are taken for punctuation, so the syllables are given the neutral tone.
4. **Should a lone m, n or r be read as pinyin when it may be a unit or a letter?** `100 m2` becomes `100 ḿ`, and `N1` becomes `N̄`. With spoken tones, the `R` in `mai3 R yu3yan2` is taken for a suffix, so the tone changes across it: `mái R yǔyán`.
5. **Should `u:` at the end of a word be reported?** `gui1nu:` (闺女) becomes `guīnu:` and not `guīnü`. README.md says not to type it that way, but nothing warns someone who does.
6. **Should a number in a pairing be repeated across punctuation?** `35米` pairs with `3.5 mi3`, by the rule that lets `O.K.` repeat `OK`.

I also tried the open question in NOTES.md. With joining, `m2 sha2` is `ḿ shá` and `fei1 e2 r5` is `fēi'é r`. A space stays, and no syllable or tone is lost.

## 2027-01-08, at 23e9bb7
I found no bug. This review looked where the one above didn't.

### What I tried
All of it went through callers that aren't committed, which added the package with `stet add`.
- README.md's samples, as they're written. They pass and print what they say, and a program made of them releases. `stet prove deps` passes there too.
- Real text: 71,551 lines of Chinese from programs' translations, with their Latin words, numbers and punctuation. Each was paired with ICU's readings, typed in four ways: with marks, with numbers, spaced as in a dictionary, and with no number for a neutral tone. Every character got its own reading.
- 980,000 words, mostly malformed or ambiguous, against a model of NOTES.md's rules that tries every division. They were the strings of up to five keys from two small alphabets, and 300,000 random words that mix the styles and have no apostrophes. The two agreed on every one.
- Every Unicode character, between two syllables, inside one, and as a card's only character. Each was kept, reported or read as the rules say, and every character that Perl calls Han took a syllable.
- The package built as JavaScript and as WebAssembly, as a web page would use it. On 60,000 random cards with random options, both gave the native answers. On 11 shapes of long input, time grew in step with size.
- Memory. A 4 MB word list, converted and then listed as parts, took 1 s and 300 MB. One word of 4 million syllables took 5 s and 1.7 GB.
- About 300 cases by hand: look-alike punctuation, markup, abbreviations and model numbers on a card, and a bracketed 儿.

### For the owner to decide
These follow from the rules as they're written. The six questions above are still open.

7. **Should README.md warn of an apostrophe that's left out after n or ng?** That letter then starts the next syllable, and nothing is reported. `wǎnān` (晚安) becomes `wa3nan1`, and pairs as 晚=wǎ, 安=nān. `yīngér` (婴儿) pairs as 婴=yīn, 儿=gér. That's the standard reading, and `fangan` needs it. But the package does mend `kěài` and `Tiānānmén`, so a user may expect it to mend these. With their apostrophes taken out, 3,074 of the real lines came out wrong, most of them for 档案 or 檔案 (`dàngàn`).
8. **Should `u：`, with a full-width colon, be reported?** A Chinese keyboard types that colon, and it's taken for punctuation. `lu：e4` becomes `lu：è` and not `lüè`. `nu：3` stays as it is, or becomes `nu5：3` with 5 for neutral. None is reported, though a full-width digit would be.
9. **Should a Latin word that a pairing uses up change the tone before it?** With spoken tones, `买A3纸` and `mai3 A3 zhi3` pair as 买=mái, since `A3` is read as a third tone. The card shows `A3` with no syllable, and it's said "A sān", so 买 should be mǎi. Two accepted rules meet here: `A3` is pinyin, and the pinyin alone decides which tones change.

`stet add` still tells a user that the package "has 1 loop that may not terminate. Its claims may rule those out." An earlier ticket named that notice as a gap. The claims do rule it out, so it isn't a bug.
