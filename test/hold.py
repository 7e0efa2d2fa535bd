#!/usr/bin/env python3
"""Checks that --hold limits the memory that's really taken, and never changes the list."""
import os
import random

import program

COPIES = 3

# The threads' working space takes a few hundred megabytes of text to reach its full size.
WORKING_MEBIBYTES = 40


def run(*arguments):
    """Returns what the program lists, and the mebibytes that it takes."""
    printed, mebibytes = program.run(*arguments)
    return program.entries_of(printed), mebibytes


# Varied words earn a large allowance, and the repeated one all goes to a single shard.
rng = random.Random(1)
words = [f"w{number:x}" for number in range(250_000)]
with open("in", "w") as file:
    for _ in range(1_200):
        file.write(" ".join(rng.choices(words, k=10_000)) + " ha" * 5_000 + ". ")

once, least = run("--hold=0", "--min=1000", "in")
assert once == [(1_200 * (5_001 - n), " ".join(["ha"] * n)) for n in range(1, 6)]

repeated = [f"--min={1000 * COPIES}", *["in"] * COPIES]
expected = [(COPIES * count, phrase) for count, phrase in once]
for hold in 0, 50:
    listed, mebibytes = run(f"--hold={hold}", *repeated)
    assert listed == expected, f"--hold={hold} changed the list"
    limit = least + max(hold, WORKING_MEBIBYTES)
    assert mebibytes <= limit, f"--hold={hold} took {mebibytes} MiB, and one copy took {least}"

listed, mebibytes = run(*repeated)
assert listed == expected
assert mebibytes > least + 50, "so little is held without --hold that this tests nothing"

# One blank line is 20 MB long, and the other is 120 MB.
taken = []
for megabytes in 20, 120:
    with open("in", "w", encoding="utf-8") as file:
        file.write("red fox\n")
        file.writelines("\xa0 \f\u3000\u2003" * 10_000 for _ in range(10 * megabytes))
        file.write("\nred fox")
    listed, mebibytes = run("--hold=0", "--min=1", "--max-words=2", "in")
    assert listed == [(2, "fox"), (2, "red"), (2, "red fox")]
    taken.append(mebibytes)
assert taken[1] <= taken[0] + WORKING_MEBIBYTES, f"the blank lines took {taken} MiB"

# Nor do long blanks in a broken word take memory, or those that turn out to have a blank line.
with open("in", "w", encoding="utf-8") as file:
    for line_feeds in 1, 2:
        file.write(". red fo-")
        for _ in range(line_feeds):
            file.writelines("\xa0 \f\u3000\u2003" * 10_000 for _ in range(600))
            file.write("\n")
        file.write("x")
listed, mebibytes = run("--rejoin", "--hold=0", "--min=1", "--max-words=2", "in")
assert listed == [(2, "red"), (1, "fo"), (1, "fox"), (1, "red fo"), (1, "red fox"), (1, "x")]
assert mebibytes <= taken[0] + WORKING_MEBIBYTES, f"the breaks took {mebibytes} MiB"

# Nor do long runs of joiners, in a word or on either side of one.
with open("in", "w", encoding="utf-8") as file:
    for before, joiners in ("red fo", "\xad"), ("x. ", "\u200c\u200d"), ("red", "\u200d\xad\u200c"):
        file.write(before)
        file.writelines(joiners * 10_000 for _ in range(1_000))
    file.write(" fox")
listed, mebibytes = run("--hold=0", "--min=1", "--max-words=2", "in")
assert listed == [(2, "fox"), (2, "red"), (2, "red fox")]
assert mebibytes <= taken[0] + WORKING_MEBIBYTES, f"the joiners took {mebibytes} MiB"
os.remove("in")
