# pinyin
A Stet package that converts romanized Mandarin between tone numbers and tone marks. It finds the syllables in each word, and adds the apostrophes that keep them clear.

Add it to your project with `stet add PATH/TO/THIS/FOLDER local/pinyin`, and then:

```stet
import local/pinyin

expect pinyin.to_marks("ni3hao3, Xi1an1!").text == "nǐhǎo, Xī'ān!"
expect pinyin.to_marks("nv3er2").text == "nǚ'ér"
expect pinyin.to_marks("ni3 hao3", tones: :spoken).text == "ní hǎo"

expect pinyin.to_numbers("péngyou").text == "peng2you"
expect pinyin.to_numbers("péngyou", neutral: :five).text == "peng2you5"

fn main() {
  card = pinyin.to_marks("wo3 de iPhone")
  Console.print(card.text)  // wǒ de iPhone
  for word in card.unreadable { Console.print("couldn't read {word}") }
}
```

Both functions read either style, or a mix, and neither can fail. They return the converted `text`, and a list of the `unreadable` words, which they leave unchanged. Capitals, punctuation and other scripts are kept. demo/main.stet is a program that uses the package.

| Option | What it does |
|-|-|
| `tones: :spoken` | Shows a third tone before another third as the second tone that's heard. |
| `neutral: :five` | Has `to_numbers` write 5 after each syllable that has no tone. |

| To get | Type |
|-|-|
| ü | `nü3`, `nv3`, `nu:3` or `nuu3`, and also `lue4` and `nue4` |
| A neutral tone | `ma`, `ma5` or `ma0` |
| The suffix -r | `nar3`, `na3r` or `na3r5` |

Pass it the pinyin field of a card, and not the translation. English that happens to divide into syllables is taken for pinyin, so `tea` becomes `te'a`. NOTES.md has the finer rules.

## What's proved
These are proved of each stage, for every call that returns. Putting the stages together is only tested.
- A word's letters are divided whenever they can be cut into syllables. No letter is lost or changed, apart from the dots on a u, and each syllable has the tone that was typed on it. Which spellings count as a syllable, and reading the typed characters as letters and tones, are only tested.
- The vowel that's chosen for the mark is an a if there is one, or else an e or an o, or else the last vowel. Writing the mark there is only tested.
- A syllable gets an apostrophe exactly when it's inside a word and starts with a, e or o.
- Cutting a text into words loses nothing. A word that's found unreadable is reported and left unchanged, and the text between words is unchanged too. Where a word ends is only tested.
- Spoken tones turn each third tone before another third into a second, and change nothing else. Which neighboring words count as spoken together is only tested.

## What's only tested
- Converting to marks and back keeps every syllable and its tone. That's tried on every syllable in every tone, every pair of unmarked syllables, and generated texts.
- The choice among several ways to divide a word, which is compared with a model that tries them all.
- That no text causes a panic or an endless loop. Some indexes are checked at run time.
