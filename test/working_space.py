#!/usr/bin/env python3
"""Checks README.md's figures for the threads' working space, on the texts that need the most."""
import random

from program import measure

DEFAULT_CHUNK, LARGE_CHUNK = 256 << 10, 4 << 20

# For each --chunk-size, the mebibytes for the program and for each thread.
FIGURES = {DEFAULT_CHUNK: (40, 40), LARGE_CHUNK: (80, 70)}

# The program's own figure allows for many words and uneven files. With neither, it needs only this.
BARE_PROGRAM = 20


def check(threads, chunk_size, limit, *arguments):
    options = ["--hold=0", f"--threads={threads}", f"--chunk-size={chunk_size}", *arguments]
    mebibytes = measure(*options)
    assert mebibytes <= limit, f"{options[:6]} took {mebibytes} MiB, and may take {limit}"


def write(name, pattern, size):
    """A file is written whole, so each is kept small and named many times."""
    with open(name, "wb") as file:
        file.write(pattern.encode() * (size // len(pattern.encode())))
    return name


# This holds the threads to their own figure, with none of the program's to spare for them.
letters = write("letters", "a b c ", 8 << 20)
_, thread = FIGURES[LARGE_CHUNK]
check(4, LARGE_CHUNK, BARE_PROGRAM + 4 * thread, "--max-words=3", *[letters] * 16)

# With this many frequent words, every pair that's passed between threads takes four bytes.
write("words", "".join(f"w{number:x} " for number in range(70_000)) + ". ", 2_500_000)

# These have the most phrases or tokens for their size, grow in lower case, or can't be cut. Files
# of uneven sizes make the longest batches, and leave freed memory in pieces.
PATTERNS = ["a ", "a ", "a b c ", ".", "a.", "Ⱥ ", "a a a a a. ", " "]
rng = random.Random(1)
sizes = [rng.choice([131_000, rng.randint(1, 1 << 20), 1 << 20, 4 << 20]) for _ in range(24)]
names = [write(f"in{i}", PATTERNS[i % len(PATTERNS)], size) for i, size in enumerate(sizes)]
for chunk_size, (program, thread) in FIGURES.items():
    for threads in 1, 4:
        check(threads, chunk_size, program + threads * thread, "words", *names * min(threads, 3))
