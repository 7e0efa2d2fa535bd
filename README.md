# phrases

Counts the words and phrases of up to five words in huge text files, on all cores, and prints a ranked list.

    stet build -o tmp/phrases
    echo 'The cat sat. The cat ran! Sat the dog?' > tmp/story.txt
    tmp/phrases --min 2 tmp/story.txt

Each line has a count, a tab and a phrase. The most frequent come first, and ties are in byte order.

    3	the
    2	cat
    2	sat
    2	the cat

| Option | Meaning | Default |
|-|-|-|
| `-m`, `--min N` | List a phrase if it occurs at least N times | 5 |
| `-n`, `--max-words N` | Count phrases of up to N words, from 1 to 5 | 5 |
| `-j`, `--threads N` | Use at most N threads | one for each core |
| `--chunk-size BYTES` | Cut the files into ranges of this size, which never changes the list | 262144 |

Name several files to count them together. They have to be real files and not pipes, since they're read once for each length of phrase. The exit code is 2 for a wrong command line, and 1 if a file can't be read or changes meanwhile, in which case nothing is listed. It's nonzero too if the list can't be written.

## Words and sentences
- A word is a run of Unicode letters, digits and accents, in lower case. An apostrophe inside a word belongs to it (`don’t` is listed as `don't`), and so does a period or a comma between two digits (`3.14`, `1,000`). Anything else separates words, including a hyphen. Text that has no spaces, such as Chinese, is only divided at its punctuation.
- A sentence ends at any other `.`, at `!`, `?`, `…` or another script's sign such as `。`, at a blank line or a paragraph separator, and at the end of a file.
- A byte that isn't UTF-8 counts as a letter, and is printed as it is.

## How it works
| File in src/ | Its job |
|-|-|
| corpus.stet | Reads byte ranges on all cores, a round at a time |
| prose.stet, words.stet | Find words and the ends of sentences, with vector code |
| seams.stet, laws.stet | Repair what was cut at the ranges' edges, and prove that method right |
| tally.stet | Divides the counters among threads by hash |
| counting.stet, pairs.stet | Make one pass for each length, tallying only phrases whose shorter parts were frequent |
| listing.stet | Ranks and prints |

Memory follows the number of different phrases that are tallied or listed, so raising `--min` lowers it. A word is held whole, however long it is. These runs were on four cores at 2.1 GHz, with 2 GB of generated text (340 million words) in the page cache:

| Text | Options | Phrases listed | Time | Memory |
|-|-|-|-|-|
| Varied | `--min 2` | 54 million | 33 s | 4.9 GB |
| Varied | none | 14 million | 27 s | 2.6 GB |
| Varied | `--threads 1` | 14 million | 75 s | 2.6 GB |
| Varied | `--min 100` | 0.6 million | 20 s | 1.2 GB |

2 GB that repeats the same megabyte takes about 0.1 GB.

## What's proved, and what's tested
Proved, for every input:
- **The method of stitching.** For any list of words and sentence ends, counting a stretch by itself and leaving only its first and last few words in the seam gives the count of one pass. So does counting the seam in overlapping parts. That the code follows this method, and cuts bytes only where it's safe, is only tested.
- **The method of pruning.** A phrase is never more frequent than it is without its first word or its last.
- **Which phrases are picked for the tally.** Given which shorter phrases are frequent, they're exactly those whose two shorter parts both are, each once, and different parts never make the same key. Looking those parts up is only tested.
- **The step from one byte range to the next** skips no byte and no file, and repeats no byte.

Only tested: what a word and a sentence are, the hash tables, the minimum, the ranking, and so the final list. The whole output is compared with a plain one-pass version on generated texts and chunk sizes, and with a second one in Python on real threads. Other tests cut short texts at every byte, make the disk fail, count 2 GB within a limit on memory, and read past 4 GiB.

Checked as it runs: that no file has changed, and that no index or count overflows. The compiler rules out data races between the threads.
