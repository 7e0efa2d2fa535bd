#!/usr/bin/env python3
"""Checks that repeated text before varied text takes about as much memory as it does after it."""
import random

from program import run


def write_repeated(file):
    file.writelines("The quick brown fox jumps over the lazy dog. " * 1000 for _ in range(267))


def write_varied(file):
    """Nearly all of its pairs are different, so they take much more room in tallies than held."""
    rng = random.Random(1)
    words = [f"w{number:x}" for number in range(50_000)]
    file.writelines(" ".join(rng.choices(words, k=10_000)) + ". " for _ in range(1_000))


for name, parts in [
    ("repeated", [write_repeated]),
    ("varied", [write_varied]),
    ("both", [write_repeated, write_varied]),
]:
    with open(name, "w") as file:
        for write in parts:
            write(file)

expected, least = run("varied", "repeated")
for names in ["repeated", "varied"], ["both"]:
    printed, mebibytes = run(*names)
    assert printed == expected, f"{names} changed the list"
    assert mebibytes <= least + 60, f"{names} took {mebibytes} MiB, and the other order {least}"
