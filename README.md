# phrases

`phrases` finds the most common words and short phrases in huge text files, which is what you need to build an autocomplete list. It counts every run of one to five words, on all cores, and prints those that occur often enough. It can print a table of the best next words instead.

## Running it
From the top of this project, build the program and give it a text:

    stet build -o tmp/phrases
    echo 'The cat sat. The cat ran! Sat the dog?' > tmp/story.txt
    tmp/phrases --min 2 tmp/story.txt

It prints the phrases that occur at least twice:

    3	the
    2	cat
    2	sat
    2	the cat

Each line has a count, a tab and a phrase. The most frequent come first, and ties are in byte order. Words are put in lower case, and no phrase crosses the end of a sentence.

| Option | Meaning | Default |
|-|-|-|
| `-m`, `--min N` | List a phrase if it occurs at least N times | 5 |
| `-n`, `--max-words N` | Count phrases of up to N words, from 1 to 5 | 5 |
| `--rejoin` | Count a word that's hyphenated at the end of a line as one word | off |
| `-j`, `--threads N` | Use at most N threads | one for each core |
| `--chunk-size BYTES` | Cut the files into ranges of this size, or of 1 MiB if that's less, which never changes the list | 262144 |
| `--hold MIB` | Let text that's held in memory take at most this many mebibytes, from 0 up, which never changes the list | no limit of its own |
| `--suggest K` | Print a table of the best K next words, from 1 up, in place of the list | the list |
| `--letters N` | With `--suggest`, give suggestions for up to N typed characters, from 0 to 10 | 0 |
| `--compact` | With `--suggest`, leave out the groups that change no lookup | off |

Name several files to count them together. They have to be real files and not pipes, since they may be read once for each length of phrase. The exit code is 2 for a wrong command line, and 1 if a file can't be read, isn't plain text or changes meanwhile, in which case nothing is listed. It's nonzero too if the list or the table can't be written.

**A file that's rewritten during a run isn't noticed if its size and modification time are kept,** and the counts may then fit neither version.

## What's proved, and what's only tested
Stet's compiler proves some things about the program for every input. `stet prove --thorough` checks those proofs, and `stet test --thorough --scripts` runs the tests.

**The steps are proved one at a time, and no proof runs from the files to the output.** So it's only tested that each step is given the right text and options, and that all of its results reach the next step, in order. Nor is it proved that the program never crashes, or always ends.

The proofs about words compare the program with the *plain pass*, a simple definition that reads a text from start to end, one character at a time. It's only tested that the plain pass follows the rules under "Words and sentences" and "Rejoining broken words". That includes which characters are letters, are white space or end a sentence, their lower case, and what ligatures and runs of joiners count as.

| Step | What's proved | What's only tested |
|-|-|-|
| Reading | Going from one chunk to the next skips no byte or file, and repeats no byte. | Reading begins at the first byte. Every chunk is counted once, whether it's held in memory or read again, and the end of each file is marked. |
| Finding words | The fast code marks the same words and ends of sentences as the plain pass, in any bytes, with `--rejoin` or without. | The marked words are picked out, and each different word gets its own number. |
| `--rejoin` | A broken word is read just as it would be whole, with one exception, which is below. Rejoining never loses or adds a letter or the end of a sentence. | Nothing else is joined, such as digits or the words around a hyphen in mid-line. |
| Cutting into chunks | Cutting a chunk out and repairing its edges keeps the plain pass's count of every phrase, with `--rejoin` or without. That count has no phrase that crosses the end of a sentence. | The edges are repaired in order, and all of the repaired text is counted. |
| The minimum, for words | Given the words' totals, a word is kept, once, exactly when its total reaches the minimum. | The words are counted correctly, and the threads' totals are added up. |
| Choosing phrases to count | Skipping a phrase that has a rare part loses none that reaches the minimum. Within each stretch of up to 16,384 words, just the phrases whose parts are marked as frequent are chosen, once each. | The right parts are marked as frequent, and the end of a sentence never is. Nothing is lost between one stretch and the next. |
| The minimum, for phrases | Each phrase is known by the numbers of its two shorter parts, and different pairs of numbers never share a count. Among the phrases that a thread is given, each is kept, once and with its true count, exactly when that reaches the minimum. | Those numbers are right and in range. Each phrase reaches the right thread, and the threads' results are joined. |
| The list | The most frequent phrases come first, and ties are in byte order. Each ranked phrase makes one line, with its count, a tab and its words. | Each phrase keeps its own words and count while it's sorted and ranked. |
| The table | Each group that's printed has exactly the best K of the sorted phrases' words for its context and start, with the best first and ties in byte order. | Each phrase keeps its own words and count while it's sorted. Every group is printed, once and in order, and its lines have the right text. |
| `--compact` | Leaving out a group changes no lookup if the shorter context's group begins with the same words in the same order. Given each word's true place in that group, the code picks out exactly such groups. | Those places are worked out correctly, and just those groups are left out. The shorter context's group is never the smaller, or else a needless group could stay. |
| Memory | The memory that's charged for held text never passes the limit that's set, and a limit of 0 allows none. The text that's allowed is within the bounds under "Memory and speed", going by the sample. | The memory that's really taken and the working space are as this page says, even for a long blank line or run of joiners. The sample works, only allowed text is held, and varied text is held after repeated text. `--hold` never changes the list. |
| Failures | Nothing is listed if a read failed, or unless the check for changed files passed after the last read. Apart from `--help`, the exit code is 0 only if the list or the table was written with no failure reported. Opening a file to count it fails if its first two bytes are those of UTF-16 or gzip. | A short read, a changed file and a failed write are noticed. Every file is opened that way, other files are accepted, and the messages are right. |

The exception for `--rejoin` is a word whose second part begins with a stray byte from 80 to BF, which isn't UTF-8. It's rejoined, but may not count as the unbroken word would. NOTES.md has the details.

The sorting isn't proved. The proofs for the list and the table rest on a check that's made on every run, before anything is printed: that the words and phrases are sorted and have no repeats, and that as many are passed on as were sorted. Indexes and counts are checked for overflow too. If a check fails, the run stops with exit code 101. The compiler rules out data races between the threads.

The tests compare the whole output with a plain one-pass version on generated texts, chunk sizes and amounts of held text, and with plain versions in Python on real threads. Those for `--compact` compare whole lookups. Others cut short texts at every byte, try every character of Unicode's planes 0, 1 and 14, measure the memory that's taken with `--hold`, by the threads and in either order of the files, make the disk fail, count 2 GB within a limit on memory, and read past 4 GiB.

## Words and sentences
- A word is a run of Unicode letters, digits and accents, in lower case. An apostrophe inside a word belongs to it (`don’t` is listed as `don't`), and so does a period or a comma between two of the digits 0 to 9 (`3.14`, `1,000`). Other digits don't keep one, so "३.१४" is two words in two sentences. Apart from the joiners below, anything else separates words, including a byte-order mark or another invisible character, and a hyphen, unless `--rejoin` skips it. Text that has no spaces, such as Chinese, is only divided at its punctuation.
- **Punctuation within a spelling splits the word,** so Catalan "col·lecció" is counted as "col" and "lecció".
- **Lower case ignores the language,** and takes each character by itself. So Turkish "IŞIK" is listed as "işik", apart from "ışık", and Greek "ΟΔΟΣ" as "οδοσ", apart from "οδος" with its final sigma.
- The *invisible joiners* are the soft hyphen (U+00AD) and the zero-width non-joiner and joiner (U+200C and U+200D). A run of them, of any length and mix, belongs to a word if it has a letter, a digit or an accent on each side. Its soft hyphens are dropped, and of what's left, so is each that repeats the one before it. An apostrophe beside a run separates words.
- The ligatures U+FB00 to U+FB06 count as ff, fi, fl, ffi, ffl, st and st, so `ﬁnd` is listed as `find`. Nothing else is normalized, so `œ` and `ß` stay, and "é" differs from "e" with a combining accent.
- A sentence ends at any other `.`, at the other signs that are listed below, at a blank line, and at the end of a file. So "Mr." ends one, "mr smith" is never counted, and "example.com" is two sentences.
- A single line feed doesn't end a sentence. A file with one query on each line needs a period or a blank line after each.
- A line is blank if it has only white space, in any amount and mix: U+0009, U+000B to U+000D, U+0020, U+0085, U+00A0, U+1680, U+2000 to U+200A, U+2028, U+2029, U+202F, U+205F and U+3000. A form feed on a line that has words ends no sentence, since pages break in mid-sentence.
- A line ends only at a line feed. Convert a file with other line ends, such as a carriage return alone, or phrases will run across its blank lines.
- Text is read as UTF-8. A byte that isn't UTF-8 counts as a letter, and is printed as it is.
- A file is refused as UTF-16 if its first two bytes are FF FE or FE FF, and as gzip if they're 1F 8B. No other guess is made at a file's kind. So UTF-16 with no byte-order mark, a PDF, or a file that's compressed in another way is counted as if it were text, with exit code 0.

**The signs that end a sentence** are those that Unicode 17.0 calls Sentence_Terminal, such as `.`, `!`, `?` and `。`, and also `…`, the paragraph separator (U+2029), the Greek question mark (U+037E), the Hebrew sof pasuq (U+05C3) and the Tibetan shads (U+0F0D to U+0F12), even where a shad only ends a clause. The ordinary semicolon ends none, even in Greek. These are all of their code points:

    0021 002E 003F 037E 0589 05C3 061D-061F 06D4 0700-0702 07F9 0837 0839 083D-083E 0964-0965
    0F0D-0F12 104A-104B 1362 1367-1368 166E 1735-1736 17D4-17D5 1803 1809 1944-1945 1AA8-1AAB
    1B4E-1B4F 1B5A-1B5B 1B5E-1B5F 1B7D-1B7F 1C3B-1C3C 1C7E-1C7F 2024 2026 2029 203C-203D
    2047-2049 2CF9-2CFB 2E2E 2E3C 2E53-2E54 3002 A4FF A60E-A60F A6F3 A6F7 A876-A877 A8CE-A8CF
    A92F A9C8-A9C9 AA5D-AA5F AAF0-AAF1 ABEB FE12 FE15-FE16 FE52 FE56-FE57 FF01 FF0E FF1F FF61
    10A56-10A57 10F55-10F59 10F86-10F89 11047-11048 110BE-110C1 11141-11143 111C5-111C6 111CD
    111DE-111DF 11238-11239 1123B-1123C 112A9 113D4-113D5 1144B-1144C 115C2-115C3 115C9-115D7
    11641-11642 1173C-1173E 11944 11946 11A42-11A43 11A9B-11A9C 11C41-11C42 11EF7-11EF8
    11F43-11F44 16A6E-16A6F 16AF5 16B37-16B38 16B44 16D6E-16D6F 16E98 1BC9F 1DA88

## Rejoining broken words
Scanned books and PDFs break long words at the right margin. With `--rejoin`, such a word counts just as it would have unbroken, alone and in its phrases, in the list and the table alike.

    printf 'A sugges-\ntion. A suggestion.\n' > tmp/scan.txt
    tmp/phrases --min 2 --rejoin tmp/scan.txt

This lists "a", "a suggestion" and "suggestion", twice each.

A word is *broken* when a hyphen (U+002D, U+2010 or the soft hyphen U+00AD) comes directly after it, and the rest of that line is only white space. If the next line begins with a word, after any indentation, the broken word goes on with it. A word may be broken more than once.

**The text can't tell a compound from a broken word,** so "well-" at the end of a line and "known" on the next become "wellknown".

**It joins whatever word comes next, even a page's heading.** If "sugges-" ends one page and "CHAPTER ONE" begins the next, with no blank line between them, it counts "suggeschapter".

These are read as they are without the option:
- A break where either of the characters that would meet is a digit from 0 to 9, as in "1990-" and "1995", or "COVID-" and "19".
- A break that's followed by anything but a word, such as a quotation mark.
- A hyphen in the middle of a line, after a space, or after another hyphen or an invisible joiner.
- A break with the end of a sentence in it: a blank line, a paragraph separator or the end of a file. So a word that's broken across two pages stays in two if a blank line is between them.

## The table of suggestions
The table answers, "After these words and these first letters, what are the best few words?" It's made from the phrases that the list would have. Each suggests its last word after its *context*, which is the words before that. A word's *starts* are its first 0, 1, and so on up to N characters. Those are the code points of the word as it's listed, so a combining accent is one, and so is a byte that isn't UTF-8.

    echo 'My cat. My cat. Cow. Cow. Cow. My dog. My dog.' > tmp/pets.txt
    tmp/phrases --min 2 --suggest 2 --letters 1 tmp/pets.txt

Each line has a context, a start, a word and the phrase's count, with a tab between each two, even where one is empty.

    		my	4
    		cow	3
    	c	cow	3
    	c	cat	2
    	d	dog	2
    	m	my	4
    my		cat	2
    my		dog	2
    my	c	cat	2
    my	d	dog	2

A *group* is the lines for one context and one start. It has the K words whose phrases are most frequent, with the best first, and ties go to the word that's first in byte order. Groups are in the byte order of their contexts, and then of their starts.

**To look up** a context and a start:
1. Take the words of their group, in order, if there is one. Skip any that you have already, and stop at K words.
2. Drop the context's first word and do the same, down to and including the empty context.

So "my" and "c" give "cat", and then "cow" from the empty context.

`--compact` leaves out a group when its lookup gives the same words, in the same order, as that of the context without its first word. Above, that's the last line, since "d" gives just "dog" with or without "my". The empty context's groups always stay. Every lookup then gives the same words in the same order, though a word's count may be that of a shorter phrase.

The table can be much larger than the list, but it's written as it's made, so the peak of memory is usually the counting's. `--compact` keeps 8 + 4N bytes more for each listed phrase but the longest.

## Memory and speed
On four cores, a gigabyte of generated prose in the page cache takes about 3 seconds and 900 MiB, for the list or for a small table. `--rejoin` costs little more.

Memory goes to three things:
- **The different words and phrases** that are tallied or listed take less if you raise `--min`. A word is held whole, however long it is. Each thread keeps its own copy of every different word that it meets, whatever `--min` is, so with millions of those, lowering `--threads` saves memory too.
- **Text that's held,** so that it needn't be read again, takes about four to six bytes a word.
- **The working space** on the worst text, such as one-letter words, is up to 40 MiB for each thread and 40 for the program. With a `--chunk-size` above the default, it's up to 70 for each thread and 80 for the program.

Text is held only where it keeps bringing new words and phrases, so repeated text is passed over, and varied text after it is held. Beyond the first million words, at most 4 are held for each different run of five words, and at most 1,024 for each different word, going by a sample of the text so far. Never more than 2^29 are held in all, which is about 3 GB of prose. The rest is read again for each length, which is about five times slower. So repeats that come first cost a little more than those that come last, which the varied text has made room for.

### When `--hold` saves memory
`--hold` only ever lowers how much text is held. It covers the held text and all that's kept for its words, but not the working space. Each word is charged 24 bytes, which allows for the worst text, so prose takes only about a quarter of the limit, and `--hold 1024` holds about 250 MB of it. With `--hold 0` no text is held, so more text with the same phrases takes no more memory to speak of, however long its blank lines and its runs of joiners are.

**It doesn't limit the tallies,** the words or the list. Text that's read again has a counter of 20 to 45 bytes for each different phrase that's tallied, while held text is counted a shard at a time. So `--hold` saves memory when the text is large and few different phrases are tallied, as with a high `--min` or text that repeats. With a low `--min` or very varied text it can take more memory than the default. Reading again is slower either way.

These runs were on four cores of a busy machine, with a gigabyte of generated text that has 177 million words.

| `--min` | Without `--hold` | `--hold 1024` | `--hold 0` |
|-|-|-|-|
| 10000 | 590 MiB, 1.1 s | 230 MiB, 5.4 s | 120 MiB, 5.2 s |
| 100 | 650 MiB, 1.8 s | 530 MiB, 11 s | 740 MiB, 14 s |
| 5 | 1,040 MiB, 2.3 s | 890 MiB, 12 s | 1,230 MiB, 13 s |

## Finding your way in the code
| File in src/ | Its job |
|-|-|
| corpus.stet | Reads byte ranges on all cores, and keeps track of which have to be read again |
| roles.stet, hyphens.stet | Say what each character does, and where a hyphen breaks a word |
| prose.stet, words.stet | Find words and the ends of sentences, and rejoin broken words, with vector code |
| cuts.stet | Judges where a text can be cut |
| seams.stet | Repairs what was cut at the ranges' edges |
| loose.stet, trimming.stet | Keep the seam's bytes until they can be cut, and shorten their runs of blanks and joiners |
| census.stet, dictionary.stet, vocabulary.stet | Count the words on each thread, and add those counts up in shards by hash |
| allowance.stet | Decides how much of the text is held in memory, so that it needn't be read again |
| counting.stet, pairs.stet | Make one pass for each length, tallying only phrases whose shorter parts were frequent |
| sheets.stet, boxes.stet | Deal phrases to 256 shards by hash, and make the next length's from the shards' answers |
| sieve.stet, dense.stet | Count one shard on one thread, within a core's cache |
| tally.stet, index.stet | Count and look up the phrases of the text that isn't held |
| listing.stet, ranking.stet | Rank and print |
| groups.stet, compacting.stet, suggesting.stet | Choose the table's groups, find those that `--compact` leaves out, and print them |

The proofs about text share four modules. plain_pass.stet defines the plain pass, and plain_steps.stet says what it does at each character. nearby.stet shows that it depends only on nearby bytes, and tokens.stet defines a phrase's count. A file that says `part of` has only the definitions and lemmas for that module's proofs.

x.tests has the tests of x.stet, and plain.tests has the plain version that they compare it with. The scripts in test/ run the built program. NOTES.md has the rules that must always hold.
