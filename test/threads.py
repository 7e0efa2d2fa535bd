#!/usr/bin/env python3
"""Compares the built program, on real threads, with one plain pass in Python."""
import os
import random
import re
import subprocess
from collections import Counter

WORD = re.compile(r"[^\W_]+(?:(?:'|(?<=[0-9])[.,](?=[0-9]))[^\W_]+)*")
SPACE = r"[\t\v-\r \x85\xa0\u1680\u2000-\u200a\u2028\u2029\u202f\u205f\u3000]"
SENTENCE_END = re.compile(rf"[!?。]|(?<![0-9])\.|\.(?![0-9])|\n{SPACE}*\n")

BLANKS = rf"(?:(?!\u2029){SPACE})*"
BREAK = re.compile(rf"(?<=[^\W_0-9])[-\u2010\xad]{BLANKS}\n{BLANKS}(?=[^\W_0-9])")


def make_text(word_count, gaps):
    rng = random.Random(1)
    words = ["The", "the", "a", "don’t", "don't", "3.14", "7", "Été", "字", "Достопримечательность"]
    words += ["".join(rng.choices("abcdefgh", k=rng.randint(1, 20))) for _ in range(20_000)]
    chosen = rng.choices(words, [rank**-1.1 for rank in range(1, len(words) + 1)], k=word_count)
    return "".join(word + rng.choice(gaps) for word in chosen)


def plain_ranking(text):
    counts = Counter()
    for sentence in SENTENCE_END.split(text.lower().replace("’", "'")):
        words = [word.encode() for word in WORD.findall(sentence)]
        for length in range(1, 6):
            for end in range(length, len(words) + 1):
                counts[b" ".join(words[end - length : end])] += 1
    return sorted(counts.items(), key=lambda entry: (-entry[1], entry[0]))


def check(text, runs, rejoin=False):
    with open("in", "wb") as file:
        file.write(text.encode())
    ranking = plain_ranking(BREAK.sub("", text) if rejoin else text)
    for minimum, threads, chunk_size in runs:
        options = [f"--min={minimum}", f"--threads={threads}", f"--chunk-size={chunk_size}"]
        options += ["--rejoin"] if rejoin else []
        printed = subprocess.check_output([os.environ["PROGRAM"], *options, "in"])
        expected = [b"%d\t%s\n" % (count, phrase) for phrase, count in ranking if count >= minimum]
        assert printed == b"".join(expected), f"the list is wrong with {options}"


PROSE = [" "] * 60 + ["\n", "\r\n", ", ", ",", " — ", ". ", ".", "? ", "。", "\n \n", "' "]
PROSE += ["\f", "\xa0", "\n\u3000", "\n\f\n", "\r\n\xa0 \u2003\r\n", "\n\u200b\n"]
check(make_text(300_000, PROSE), [(1, 4, 262144), (2, 1, 4099), (3, 3, 1000), (50, 4, 1 << 30)])
check(make_text(3_000, PROSE), [(2, 4, chunk_size) for chunk_size in (1, 2, 3, 5, 8, 13, 33)])

# Some corpora are one long sentence.
check(make_text(100_000, [" "]), [(2, 4, 101), (2, 2, 65536)])

# Some of these break a word, and some only look as if they did.
HYPHENS = ["-\n", "\u2010\r\n", "\xad\n", "- \t\n\f\u3000", "-" + " " * 200 + "\n" + "\xa0" * 200]
HYPHENS += ["-", "- ", " -\n", "--\n", "'-\n", "-\n'", "-\n\n", "-\r\n \r\n", "\xad\n\f\n"]
scanned = make_text(100_000, PROSE + 2 * HYPHENS)
check(scanned, [(1, 4, 262144), (2, 1, 4099), (2, 3, 100)], rejoin=True)
check(scanned, [(2, 4, 4099)])
check(make_text(3_000, PROSE + 2 * HYPHENS), [(1, 4, size) for size in (1, 3, 13)], rejoin=True)
