#!/usr/bin/env python3
"""Checks README.md's figures for the threads' working space, on the texts that need the most."""
import os
import random
import subprocess
import sys

# For the default --chunk-size and a large one, the mebibytes for the program and for each thread.
FIGURES = {256 << 10: (40, 40), 4 << 20: (80, 70)}


def check(threads, chunk_size, limit, *arguments):
    options = ["--hold=0", f"--threads={threads}", f"--chunk-size={chunk_size}", *arguments]
    child = subprocess.Popen([os.environ["PROGRAM"], *options], stdout=subprocess.DEVNULL)
    _, status, usage = os.wait4(child.pid, 0)
    assert status == 0
    mebibytes = usage.ru_maxrss >> (20 if sys.platform == "darwin" else 10)
    assert mebibytes <= limit, f"{options[:6]} took {mebibytes} MiB, and may take {limit}"


def write(name, pattern, size):
    """Files are kept small, since a child's peak memory starts from this process's."""
    with open(name, "wb") as file:
        file.write(pattern.encode() * (size // len(pattern.encode())))
    return name


letters = write("letters", "a b c ", 8 << 20)
check(4, 4 << 20, 20 + 4 * 70, "--max-words=3", *[letters] * 16)

# With this many frequent words, every pair that's passed between threads takes four bytes.
write("words", "".join(f"w{number:x} " for number in range(70_000)) + ". ", 2_500_000)

# These have the most phrases or tokens for their size, grow in lower case, or can't be cut. Files
# of uneven sizes make the longest batches, and leave freed memory in pieces.
PATTERNS = ["a ", "a ", "a b c ", ".", "a.", "Ⱥ ", "a a a a a. ", " "]
rng = random.Random(1)
sizes = [rng.choice([131_000, rng.randint(1, 1 << 20), 1 << 20, 4 << 20]) for _ in range(24)]
names = [write(f"in{i}", PATTERNS[i % len(PATTERNS)], size) for i, size in enumerate(sizes)]
for chunk_size, (program, thread) in FIGURES.items():
    for threads in 1, 4:
        check(threads, chunk_size, program + threads * thread, "words", *names * min(threads, 3))
