# Reviews

## 2027-01-07, at e59c8fa
No wrong list or table, panic or runaway time was found, outside the known gaps below. One figure for memory in README.md doesn't hold.

### Bug, minor: a thread's working space can be twice what README.md allows
- **Input:** 400 MB of one-letter words, counted on four threads with the largest chunks.

      python3 -c "import random; print((' '.join(random.choices('abc', k=2000000)) + ' ') * 100)" > abc.txt
      phrases --hold 0 --threads 4 --chunk-size 4194304 abc.txt

- **Right answer:** a peak of about 300 MiB at most. README.md says that each thread's working space is "about 10 MiB, or up to 70 with the largest `--chunk-size`". No text is held, and there are only 363 different phrases.
- **What it did:** it took 576 MiB, and 168 MiB on one thread. With the default chunk size it took 86 MiB. Single digits with spaces between them took 413 MiB, with `--max-words 2`. Text with words of ordinary length stayed within the figure.

### Known gaps, for the owner to decide
README.md or NOTES.md names each of these, or it follows from their rules. Each exits with 0 and gives no warning.
1. **`--rejoin` doesn't cross a blank line.** `sugges-\n\n\ftion` gives "sugges" and "tion", the scraps that the ticket is about, though it says to skip "all the white space". Double-spaced text gets no rejoining at all. This is the open question in NOTES.md.
2. **`--rejoin` joins whatever word comes next, such as a page's heading.** `sugges-\n\fCHAPTER ONE\ntion` gives "suggeschapter" and "tion". `pre-\nand post-war` gives "preand". The ticket asks for this, but README.md only warns of compounds.
3. **Text that isn't UTF-8 gives a wrong list.** In Windows-1252, curly quotes count as letters, so `\x93Hello\x94` isn't counted as "hello". UTF-16 with no byte-order mark gives single letters. With carriage returns alone for line ends, phrases cross blank lines and nothing is rejoined.
4. **Nothing is normalized.** "ﬁnd" with the ligature, which is common in text from PDFs, is counted apart from "find", and so is "ΟΔΟΣ" from "οδος".
5. **A file that's rewritten in place, keeping its size and modification time, gives counts that fit neither version.** Changing 20 million "red fox." to "red hen." during a run with `--hold 0` listed "red hen" 20,000,000 times, but "hen" only 4,242,233 times.
6. **Repetitive text at the start stops all later text from being held.** 12 MB of one repeated sentence and 370 MB of varied text took 1.9 s and 428 MiB with the varied file first, and 4.6 s and 740 MiB with it last. The lists were the same size.

### What was tried
- **Against a plain Python model, written for this review:** about 12,800 runs on random texts, with breaks, odd white space, joiners and stray bytes. They covered chunks from 1 byte up, one to four threads, `--hold`, `--rejoin`, the table and `--compact`. All matched.
- **Larger texts, against known answers:** 30 MB of phrases with broken words, the same named 150 times (4.6 GB), and a text with all 18 million pairs of 4,300 words. All matched.
- **Every assigned character of Unicode 14 but the private ones,** in a word and on each side of a break. They matched, apart from nine signs that end a sentence in the program's newer Unicode.
- **Time and memory** on 26 odd texts of 100 MB, such as one huge word, only hyphens, only blank lines and random bytes. None took over 4 s. 80,000 small files took 4 s.
- **Files:** links, odd names, empty files, pipes, output appended to the input, and a file cut short, grown, replaced or removed during a run.
- **The rest:** options at their limits, a full or closed output, a reader that waits 200 s, and a run that's suspended for 130 s.

## 2027-01-07, second review, at 5f4e4c5
This looked where the review above didn't. It found two minor bugs in how text is divided, both with exit code 0 and no warning, and none in the counting, the ranking or the table. The code hasn't changed since that review, so its bug and gaps still stand.

### Bug, minor: phrases cross the ends of Tibetan sentences
- **Input:** two sentences, each ending in a shad (U+0F0D), which is Tibetan's full stop.

      printf 'ང་འགྲོ། ཁོ་ཡོང་།\n' > t.txt
      phrases --min 1 t.txt

- **Right answer:** six lines, for the four words and the pair in each sentence. SPEC.md says that no phrase crosses the end of a sentence, and README.md that one ends at "another script's sign such as `。`", with no exception.
- **What it did:** it listed ten, four of which cross from one sentence to the next, such as "འགྲོ ཁོ". The double shad (U+0F0E), the Greek question mark (U+037E) and the Hebrew sof pasuq (U+05C3) end no sentence either. A shad can also end a clause, so the owner may prefer to narrow README.md's rule.

### Bug, minor: two invisible joiners in a row split a word
- **Input:** a Persian word with its zero-width non-joiner typed twice, which looks the same as once, and "hyphen" with one soft hyphen and then with two.

      printf 'می\342\200\214\342\200\214روم hy\302\255phen hy\302\255\302\255phen\n' > t.txt
      phrases --min 1 --max-words 1 t.txt

- **Right answer:** "hyphen" twice, and one Persian word. NOTES.md says that a soft hyphen inside a word is dropped, and that a zero-width joiner or non-joiner inside a word is kept.
- **What it did:** it listed "hy", "hyphen", "phen", "روم" and "می", once each.

### More known gaps, for the owner to decide
These follow from the rules in README.md and NOTES.md, and give no warning.

7. **Punctuation that's part of a word's spelling splits it,** so the box would offer scraps. The Armenian question mark is written inside a word, and "Ինչպե՞ս" gives "ինչպե" and "ս". Catalan "col·lecció" and Hebrew "צה״ל" are split too, as is "don't" when it's typed or scanned with ´ or ‘.
8. **Turkish capital I becomes "i" and not "ı".** So "IŞIK" is listed as "işik", a misspelling, and counted apart from "ışık".

### What was tried
- **The edges of the packed formats, against a plain model in Go:** 1,126 runs on texts of 0.3 to 1.5 million words. They had 40 sizes of vocabulary, from 1 to 741,504, chosen around the sizes at which a number or a key grows. They covered minimums up to 65,536, partly held text, 1 to 64 threads by `STET_CORES`, and 49 tables. All matched.
- **Real text, against a model in Python:** 654 files of licenses and manuals, 6 MB in all, with `--rejoin` and without. All matched.
- **Very large values, against known answers:** counts and a minimum above 2^32, and 17.5 million different words with 87 million listed phrases. All matched. A word of 4.4 GB was printed at its full length.
- **The random seed:** 600 runs on each of five regular texts, such as serial numbers. Each text always gave the same list, and no run took over 1.5 times the median.
- **Signals** while counting and while printing. No run that was cut short exited with 0.
- **The surroundings:** low limits on open files, the stack and the output's size, 256 threads, valgrind's emulated processor, a file dropped from the page cache, file dates from 1901 to 2446, `/dev/stdin`, and terminals, sockets and nonblocking pipes as output. Each gave the same list or a clear failure.
- **Other scripts:** the signs whose Unicode names suggest the end of a sentence, and the time for up to 300 MB each of Chinese, Korean, Russian, Hindi and emoji. None took over 3 s.
