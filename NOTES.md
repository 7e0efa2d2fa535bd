# Notes

## Open questions
SPEC.md doesn't settle these. Each has the answer that the program gives today.

- **Does "Mr." end a sentence?** Yes. Telling an abbreviation from a last word takes a guess, and a wrong guess would let a phrase cross the end of a sentence. So "mr smith" is never counted, and "example.com" is two sentences.
- **Does the end of a line end a sentence?** No, since prose is often wrapped. A blank line does. A file with one query on each line needs a period or a blank line after each.
- **Are "The" and "the" one word?** Yes, as an autocomplete list would want.
- **Is the ranking one list, or one for each length?** One list.

## Rules that must always hold
1. Every count is what one plain pass over the text would give, wherever the chunks were cut and however many threads ran.
2. No phrase crosses the end of a sentence.
3. A phrase is listed, once, exactly when it reaches the minimum.
4. The most frequent phrases come first, and ties are in byte order.
5. Memory goes to different phrases, and not to the size of the files. A phrase is tallied only if its shorter parts are frequent.
6. If I get a list and exit code 0, all of my text was counted.

## Other rules
- Phrases may overlap: "ha ha ha" has "ha ha" twice.
