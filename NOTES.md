# Notes

## Open questions
- **Do tone numbers get apostrophes too?** SPEC.md says "any syllable", so they do: `Xī'ān` becomes `Xi1'an1`. Many dictionaries write `Xi1an1`, which is read as well.
- **Should a word with no tone at all be respelled?** It is, so `Tiananmen` becomes `Tian'anmen`. But English that happens to divide into syllables can't be told from pinyin, so `tea` becomes `te'a`, just as `A4` becomes `À`.
- **What about three or more third tones in a row?** SPEC.md speaks only of a pair. All but the last become second tones, as in fast speech. A slower speaker groups them by grammar, which the package can't see.

## Rules that must always hold
1. Converting to marks and back keeps every syllable and its marked tone.
2. Each tone mark is on the proper vowel.
3. An apostrophe precedes any syllable inside a word that starts with a, e or o.
4. A word that can be divided into legal syllables is converted, and loses no letter.
5. A word that can't be is left unchanged and reported, and whatever lies between words is left unchanged too.
6. A tone changes only when I ask for spoken tones, and then only a third tone before another third, which becomes a second.
