#!/usr/bin/env python3
"""Compares the built program's table, on real threads, with its list regrouped in Python."""
import os
import random
import subprocess
from collections import defaultdict


def run(*arguments):
    """Each byte that isn't UTF-8 becomes a character of its own."""
    printed = subprocess.check_output([os.environ["PROGRAM"], *arguments])
    return printed.decode(errors="surrogateescape")


def raw(text):
    return text.encode(errors="surrogateescape")


def table_of(listed, keep, letters):
    groups = defaultdict(list)
    for line in listed.split("\n")[:-1]:
        count, phrase = line.split("\t")
        context, _, word = phrase.rpartition(" ")
        for size in range(min(letters, len(word)) + 1):
            groups[context, word[:size]].append((word, int(count)))
    return {
        key: sorted(groups[key], key=lambda entry: (-entry[1], raw(entry[0])))[:keep]
        for key in sorted(groups, key=lambda key: (raw(key[0]), raw(key[1])))
    }


def shorter(context):
    return context.partition(" ")[2]


def lookup(table, context, start, keep):
    found = {}
    while True:
        found.update(table.get((context, start), []))
        if not context or len(found) >= keep:
            return list(found)[:keep]
        context = shorter(context)


def text_of(table):
    return "".join(
        f"{context}\t{start}\t{word}\t{count}\n"
        for (context, start), group in table.items()
        for word, count in group
    )


def check(options, keep, letters, variants):
    full = table_of(run(*options), keep, letters)
    found = {key: lookup(full, *key, keep) for key in full}
    compact = {
        (context, start): group
        for (context, start), group in full.items()
        if not context or found[context, start] != found[shorter(context), start]
    }
    assert len(compact) < len(full)
    assert all(lookup(compact, *key, keep) == found[key] for key in full)

    for table, flags in (full, []), (compact, ["--compact"]):
        expected = text_of(table)
        for variant in variants:
            arguments = [f"--suggest={keep}", f"--letters={letters}", *flags, *variant, *options]
            assert run(*arguments) == expected, f"the table is wrong with {arguments}"


def write_text(name, word_count, vocabulary):
    """Each word tends to follow certain others. Stray bytes sometimes join to make a letter."""
    rng = random.Random(1)
    letters = [raw(letter) for letter in "abcé\u0301字𐐨ⱥ"] + [b"\xe2", b"\xb1", b"\xc3", b"\xff"]
    words = [b"".join(rng.choices(letters, k=rng.randint(1, 12))) for _ in range(vocabulary)]
    with open(name, "wb") as file:
        rank = 1
        for _ in range(word_count):
            rank = rank * 7 % 20 if rng.random() < 0.4 else int(vocabulary ** rng.random()) - 1
            file.write(words[rank] + rng.choice([b" "] * 9 + [b". "]))


# The empty context has words for several pieces, and the longer phrases fill several parts.
write_text("wide", 50_000, 100_000)
variants = [["-j4"], ["-j1", "--chunk-size=4099"], ["-j3", "--chunk-size=1000", "--hold=0"]]
check(["--min=1", "wide"], 2, 2, variants)
check(["--min=2", "wide", "wide", "--max-words=2"], 3, 10, variants)

# A K that keeps every word makes the lookups here slow, so this text has fewer words.
write_text("narrow", 30_000, 200)
check(["--min=2", "narrow"], 10**30, 1, variants)
check(["--min=3", "narrow"], 1, 0, variants)
