#!/usr/bin/env python3
"""Checks README.md's figures for the threads' working space, on the texts that need the most."""
import os
import subprocess
import sys

PROGRAM_MEBIBYTES = 20


def check(threads, chunk_size, thread_mebibytes, *arguments):
    options = ["--hold=0", f"--threads={threads}", f"--chunk-size={chunk_size}", *arguments]
    child = subprocess.Popen([os.environ["PROGRAM"], *options], stdout=subprocess.DEVNULL)
    _, status, usage = os.wait4(child.pid, 0)
    assert status == 0
    mebibytes = usage.ru_maxrss >> (20 if sys.platform == "darwin" else 10)
    limit = PROGRAM_MEBIBYTES + threads * thread_mebibytes
    assert mebibytes <= limit, f"{options[:6]} took {mebibytes} MiB, and may take {limit}"


def write(name, pattern, megabytes):
    """It's written in pieces, since a child's peak memory starts from this process's."""
    piece = pattern.encode() * (100_000 // len(pattern.encode()))
    with open(name, "wb") as file:
        file.writelines(piece for _ in range(10 * megabytes))


write("letters", "a b c ", 16)
check(4, 4 << 20, 70, "--max-words=3", *["letters"] * 8)
