#!/usr/bin/env python3
"""Counts gigabytes, and checks that memory doesn't grow with the size of the files."""
import os
import random
import re
import resource
import subprocess

import program

MAX_MEBIBYTES = 400


def run(*arguments):
    printed = subprocess.check_output([os.environ["PROGRAM"], "--threads=4", *arguments])
    return program.entries_of(printed)


# Naming a file 2,000 times makes 2 GB of text without filling the disk, and multiplies every count.
rng = random.Random(1)
words = ["".join(rng.choices("abcdefghij", k=rng.randint(3, 14))) for _ in range(5_000)]
chosen = rng.choices(words, [1 / rank for rank in range(1, len(words) + 1)], k=110_000)
with open("prose", "w") as file:
    file.write("".join(word + rng.choice([" "] * 15 + [". "]) for word in chosen))
assert os.path.getsize("prose") > 1_000_000

once = run("--min=2", "prose")
assert any(phrase.count(" ") == 4 for _, phrase in once)
assert run("--min=4000", *["prose"] * 2000) == [(2000 * count, phrase) for count, phrase in once]

# The table of many copies has the same lines as one copy's, but for the counts.
table = [os.environ["PROGRAM"], "--threads=4", "--suggest=3", "--letters=10", "--compact"]
lines = subprocess.check_output([*table, "--min=2", "prose"]).splitlines()
assert subprocess.check_output([*table, "--min=1000", *["prose"] * 500]).splitlines() == [
    b"%s\t%d" % (fields, 500 * int(count))
    for fields, count in (line.rsplit(b"\t", 1) for line in lines)
]

# With every long word broken, half a gigabyte still has the same phrases.
with open("prose") as whole, open("broken", "w") as file:
    file.write(re.sub(r"([a-j]{5})(?=[a-j]{3})", "\\1-\r\n  ", whole.read()))
assert run("--rejoin", "--min=800", *["broken"] * 400) == [
    (400 * count, phrase) for count, phrase in once
]

# This file is nearly all one hole, with a word across offset 2^32 and a phrase across the hole.
with open("sparse", "wb") as file:
    file.write(b"far away. far")
    file.seek((1 << 32) - 2)
    file.write(b"away")
assert run("--min=2", "--max-words=2", "sparse") == [(2, "away"), (2, "far"), (2, "far away")]
os.remove("sparse")

# This is one line of 100 MB, with nothing but a comma after a digit between its words.
with open("list", "w") as file:
    file.writelines("id1,id2," * 1000 for _ in range(12_500))
listed = [(12_500_000, "id1"), (12_500_000, "id1 id2"), (12_500_000, "id2")]
assert run("--min=12500000", "list") == listed
os.remove("list")

mebibytes = program.mebibytes_of(resource.getrusage(resource.RUSAGE_CHILDREN))
assert mebibytes < MAX_MEBIBYTES, f"the program took {mebibytes} MiB"
