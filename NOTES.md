# Notes

## Open questions
SPEC.md doesn't settle these. Each has the answer that the program gives today.

- **Does "Mr." end a sentence?** Yes. Telling an abbreviation from a last word takes a guess, and a wrong guess would let a phrase cross the end of a sentence. So "mr smith" is never counted, and "example.com" is two sentences.
- **Does the end of a line end a sentence?** No, since prose is often wrapped. A blank line does. A file with one query on each line needs a period or a blank line after each.
- **Is "३.१४" or "３．１４" one number?** No. Only the digits 0 to 9 keep a period or a comma in a word, so those are two words in two sentences.
- **Are "The" and "the" one word?** Yes, as an autocomplete list would want.
- **Should it read a pipe?** It refuses one, since text that isn't held in memory is read once for each length. Taking a pipe would mean holding all of it, in memory or in a temporary file.
- **May text be held in memory?** Yes, within an allowance that different words and phrases earn, which README.md gives. That's about five times faster than reading it again. But prose keeps bringing new phrases, so up to about 3 GB of it is held whole, and the run then takes 60 to 90% of its size. With a high `--min` that's more than the tallies alone would take. Setting `most_tokens` in src/allowance.stet to 0 would hold nothing.
- **May each thread keep its own counts of single words?** Yes, and they're divided by hash only to be added up, whereas longer phrases are divided as they're found. That's faster, but two million different words that all threads meet take 76 MB on one thread, 300 MB on four and 2 GB on 32. Dividing them as they're found would keep one copy.
- **Is the ranking one list, or one for each length?** One list.

## Rules that must always hold
1. Every count is what one plain pass over the text would give, wherever the chunks were cut and however many threads ran.
2. No phrase crosses the end of a sentence, which a blank line is, wherever the chunks were cut.
3. A phrase is listed, once, exactly when it reaches the minimum.
4. The most frequent phrases come first, and ties are in byte order.
5. Memory goes to different phrases, and not to the size of the files. Text is held only in proportion to the different words and phrases in it, and up to a fixed limit. A phrase is tallied only if its shorter parts are frequent.
6. If I get a list and exit code 0, all of my text was counted.

## Other rules
- Phrases may overlap: "ha ha ha" has "ha ha" twice.
- A file that's named twice is counted twice.
- A soft hyphen inside a word is dropped. A zero-width joiner or non-joiner inside a word is kept. Other invisible characters, such as a byte-order mark, separate words.
- Each character is put in lower case by itself, and nothing is normalized. So "é" and "e" with a combining accent differ, and so do "ΟΔΟΣ" and "οδος".
- A change to a file is noticed by its size, its modification time and its identity, at each read and once more when the counting ends. A file whose size isn't its real length, as in /proc, is reported as changed.
- The run fails if 2^32 or more phrases reach the minimum, or 2^32 - 1 single words. Their list would need over 128 GB.
