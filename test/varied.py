#!/usr/bin/env python3
"""Counts a varied text, which is held in memory, and then so many copies that most are read again."""
import random
from collections import Counter

from program import run

COPIES = 60

# Holding every copy would take about 380 MB.
MAX_MEBIBYTES = 250


def sentences():
    """There are too many words to number in two bytes, and each tends to follow certain others."""
    rng = random.Random(1)
    for _ in range(100_000):
        ranks = [1]
        for _ in range(rng.randint(1, 29)):
            follows = rng.random() < 0.5
            ranks.append(ranks[-1] * 7 % 1000 + 1 if follows else int(2_000_000 ** rng.random()))
        yield [f"w{rank:x}" + "é" * (rank % 9) for rank in ranks[1:]]


with open("in", "w") as file:
    file.writelines(" ".join(words) + ".\n" for words in sentences())

# These run first, since a child's peak memory starts from this process's.
once, _ = run("--min=2", "in")
repeated, mebibytes = run(f"--min={2 * COPIES}", *["in"] * COPIES)
assert mebibytes < MAX_MEBIBYTES, f"the program took {mebibytes} MiB"

counts = Counter()
for words in sentences():
    for length in range(1, 6):
        counts.update(" ".join(words[at : at + length]) for at in range(len(words) - length + 1))
ranking = sorted((-count, phrase) for phrase, count in counts.items() if count >= 2)

assert once.decode() == "".join(f"{-negated}\t{phrase}\n" for negated, phrase in ranking)
assert repeated.decode() == "".join(
    f"{-negated * COPIES}\t{phrase}\n" for negated, phrase in ranking
)
