# Reviews

## 2027-01-07, at e59c8fa
No wrong list or table, panic or runaway time was found, outside the known gaps below. One figure for memory in README.md doesn't hold.

### Bug, minor: a thread's working space can be twice what README.md allows
- **Input:** 400 MB of one-letter words, counted on four threads with the largest chunks.

      python3 -c "import random; print((' '.join(random.choices('abc', k=2000000)) + ' ') * 100)" > abc.txt
      phrases --hold 0 --threads 4 --chunk-size 4194304 abc.txt

- **Right answer:** a peak of about 300 MiB at most. README.md says that each thread's working space is "about 10 MiB, or up to 70 with the largest `--chunk-size`". No text is held, and there are only 363 different phrases.
- **What it did:** it took 576 MiB, and 168 MiB on one thread. With the default chunk size it took 86 MiB. Single digits with spaces between them took 413 MiB, with `--max-words 2`. Text with words of ordinary length stayed within the figure.

### Known gaps, for the owner to decide
README.md or NOTES.md names each of these, or it follows from their rules. Each exits with 0 and gives no warning.
1. **`--rejoin` doesn't cross a blank line.** `sugges-\n\n\ftion` gives "sugges" and "tion", the scraps that the ticket is about, though it says to skip "all the white space". Double-spaced text gets no rejoining at all. This is the open question in NOTES.md.
2. **`--rejoin` joins whatever word comes next, such as a page's heading.** `sugges-\n\fCHAPTER ONE\ntion` gives "suggeschapter" and "tion". `pre-\nand post-war` gives "preand". The ticket asks for this, but README.md only warns of compounds.
3. **Text that isn't UTF-8 gives a wrong list.** In Windows-1252, curly quotes count as letters, so `\x93Hello\x94` isn't counted as "hello". UTF-16 with no byte-order mark gives single letters. With carriage returns alone for line ends, phrases cross blank lines and nothing is rejoined.
4. **Nothing is normalized.** "ﬁnd" with the ligature, which is common in text from PDFs, is counted apart from "find", and so is "ΟΔΟΣ" from "οδος".
5. **A file that's rewritten in place, keeping its size and modification time, gives counts that fit neither version.** Changing 20 million "red fox." to "red hen." during a run with `--hold 0` listed "red hen" 20,000,000 times, but "hen" only 4,242,233 times.
6. **Repetitive text at the start stops all later text from being held.** 12 MB of one repeated sentence and 370 MB of varied text took 1.9 s and 428 MiB with the varied file first, and 4.6 s and 740 MiB with it last. The lists were the same size.

### What was tried
- **Against a plain Python model, written for this review:** about 12,800 runs on random texts, with breaks, odd white space, joiners and stray bytes. They covered chunks from 1 byte up, one to four threads, `--hold`, `--rejoin`, the table and `--compact`. All matched.
- **Larger texts, against known answers:** 30 MB of phrases with broken words, the same named 150 times (4.6 GB), and a text with all 18 million pairs of 4,300 words. All matched.
- **Every assigned character of Unicode 14 but the private ones,** in a word and on each side of a break. They matched, apart from nine signs that end a sentence in the program's newer Unicode.
- **Time and memory** on 26 odd texts of 100 MB, such as one huge word, only hyphens, only blank lines and random bytes. None took over 4 s. 80,000 small files took 4 s.
- **Files:** links, odd names, empty files, pipes, output appended to the input, and a file cut short, grown, replaced or removed during a run.
- **The rest:** options at their limits, a full or closed output, a reader that waits 200 s, and a run that's suspended for 130 s.
