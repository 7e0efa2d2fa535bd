# Notes

## Open questions
None.

## Rules that must always hold
1. Every count is what one plain pass over the text would give, wherever the chunks were cut and however many threads ran.
2. No phrase crosses the end of a sentence, which a blank line is, wherever the chunks were cut.
3. A phrase is listed, once, exactly when it reaches the minimum.
4. The most frequent phrases come first, and ties are in byte order.
5. Memory goes to different phrases, and not to the size of the files. Text is held only in proportion to the different words and phrases in it, and up to a fixed limit. A phrase is tallied only if its shorter parts are frequent.
6. A list or a table with exit code 0 means that all of the text was counted.
7. `--hold` never changes the list, and only ever lowers how much text is held. Held text, with whatever is kept for each of its words, takes at most that many mebibytes, apart from each thread's fixed working space. So with `--hold 0`, more text with the same phrases takes no more memory to speak of, however long its blank lines and its runs of joiners are.
8. Each group of the table has exactly its best K words, with the list's counts, whatever the threads, the chunk size and `--hold` are.
9. Every lookup gives the same words in the same order with `--compact` as without it.
10. How a word is typeset never changes a count, wherever the chunks were cut. A word with a ligature or a repeated joiner, or one that `--rejoin` rejoins, counts just as it would if it were written plainly, alone and in its phrases.

## Other rules
- Bytes that aren't UTF-8 are rejoined as the letters that they count as. If two of them meet and happen to spell a character, it stays in the word as it is, even if it's a capital or a punctuation mark. That's the one exception to rule 10, since the same bytes with no break would be read as that character. The owner has settled this.
- Phrases may overlap: "ha ha ha" has "ha ha" twice.
- A file that's named twice is counted twice.
- A change to a file is noticed by its size, its modification time and its identity, at each read and once more when the counting ends. A file whose size isn't its real length, as in /proc, is reported as changed.
- The run fails if 2^32 or more phrases reach the minimum, or 2^32 - 1 single words. Their list would need over 128 GB.
- A number from 2^63 up is out of range, which is a wrong command line, for every option but `--suggest`. There any number of digits will do.
- `--letters 0` needs `--suggest`, as any other `--letters` does.
- A start is made of whole characters. So a word that begins with "é" (C3 A9) isn't in the group whose start is the stray byte C3.
- A hyphen after an apostrophe doesn't come directly after a word, so it breaks none.
