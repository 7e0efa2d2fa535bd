# phrases

Counts the words and phrases of up to five words in huge text files, on all cores, and prints a ranked list.

    stet build -o tmp/phrases
    echo 'The cat sat. The cat ran! Sat the dog?' > tmp/story.txt
    tmp/phrases --min 2 tmp/story.txt

Each line has a count, a tab and a phrase. The most frequent come first, and ties are in byte order.

    3	the
    2	cat
    2	sat
    2	the cat

| Option | Meaning | Default |
|-|-|-|
| `-m`, `--min N` | List a phrase if it occurs at least N times | 5 |
| `-n`, `--max-words N` | Count phrases of up to N words, from 1 to 5 | 5 |
| `-j`, `--threads N` | Use at most N threads | one for each core |
| `--chunk-size BYTES` | Cut the files into ranges of this size, or of 4 MiB if that's less, which never changes the list | 262144 |

Name several files to count them together. They have to be real files and not pipes, since they may be read once for each length of phrase. The exit code is 2 for a wrong command line, and 1 if a file can't be read or changes meanwhile, in which case nothing is listed. It's nonzero too if the list can't be written.

## Words and sentences
- A word is a run of Unicode letters, digits and accents, in lower case. An apostrophe inside a word belongs to it (`don’t` is listed as `don't`), and so does a period or a comma between two digits (`3.14`, `1,000`). Anything else separates words, including a hyphen. Text that has no spaces, such as Chinese, is only divided at its punctuation.
- A sentence ends at any other `.`, at `!`, `?`, `…` or another script's sign such as `。`, at a blank line or a paragraph separator, and at the end of a file.
- A byte that isn't UTF-8 counts as a letter, and is printed as it is.

## How it works
| File in src/ | Its job |
|-|-|
| corpus.stet | Reads byte ranges on all cores |
| prose.stet, words.stet | Find words and the ends of sentences, with vector code |
| seams.stet, laws.stet | Repair what was cut at the ranges' edges, and prove that method right |
| census.stet, dictionary.stet, vocabulary.stet | Count the words on each thread, and add those counts up in shards by hash |
| allowance.stet | Decides how much of the text is held in memory, so that it needn't be read again |
| counting.stet, pairs.stet | Make one pass for each length, tallying only phrases whose shorter parts were frequent |
| sheets.stet, boxes.stet | Deal phrases to 256 shards by hash, and make the next length's from the shards' answers |
| sieve.stet, dense.stet | Count one shard on one thread, within a core's cache |
| tally.stet, index.stet | Count and look up the phrases of the text that isn't held |
| listing.stet, ranking.stet | Rank and print |

Memory goes to the different phrases that are tallied or listed, so raising `--min` lowers it, and to the text that's held, at about four to six bytes a word. Text is held from its start, and only while it keeps bringing new words and phrases. Beyond the first million words, that's at most 4 for each different run of five words, and at most 1,024 for each different word, going by a sample. It's never more than 2^29 in all, which is about 3 GB of prose. The rest is read again for each length, which is about five times slower. A word is held whole, however long it is.

These runs were on four cores of a busy machine at 2.1 GHz, with generated text in the page cache. 1.5 GB of it has 247 million words, of which 1.3 million are different. When the machine was quiet, the times were about a third shorter.

| Text | Options | Phrases listed | Time | Memory |
|-|-|-|-|-|
| 1.5 GB, varied | `--min 2` | 38 million | 6.2 s | 2.1 GB |
| 1.5 GB, varied | none | 10 million | 4.0 s | 1.4 GB |
| 1.5 GB, varied | `--threads 1` | 10 million | 10 s | 1.3 GB |
| 1.5 GB, varied | `--min 100` | 0.4 million | 2.5 s | 0.9 GB |
| 4.5 GB, varied | `--min 100` | 1.2 million | 19 s | 2.7 GB |
| 2 GB, the same megabyte repeated | `--min 4000` | 29,000 | 13 s | 0.06 GB |

## What's proved, and what's tested
Proved, for every input:
- **The method of stitching.** For any list of words and sentence ends, counting a stretch by itself and leaving only its first and last few words in the seam gives the count of one pass. So does counting the seam in overlapping parts, and the words that are left for five-word phrases serve for shorter ones too. That the code follows this method, and cuts bytes only where it's safe, is only tested.
- **The method of pruning.** A phrase is never more frequent than it is without its first word or its last.
- **Which shorter phrases are looked up** in text that's read again. Given which of their parts are frequent, they're exactly those whose two parts both are, each once, and different parts never make the same pair of ids. The lookups themselves are only tested.
- **The step from one byte range to the next** skips no byte and no file, and repeats no byte.

Only tested: what a word and a sentence are, which phrases are picked for the tally, how their keys are packed, the hash tables and sieves, how much text is held, the minimum, the ranking, and so the final list. The whole output is compared with a plain one-pass version on generated texts, chunk sizes and amounts of held text, and with plain versions in Python on real threads. Other tests cut short texts at every byte, make the disk fail, count 2 GB within a limit on memory, and read past 4 GiB.

Checked as it runs: that no file has changed, and that no index or count overflows. The compiler rules out data races between the threads.
