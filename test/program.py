"""Runs the built program for the other scripts, and measures its memory.

A child's peak memory starts from that of the process that starts it. So a script that measures
should write its files in pieces, and do its own large work last.
"""
import os
import subprocess
import sys


def measure(*arguments, output=os.devnull):
    """Expects the program to succeed, and returns the mebibytes that it takes at its peak."""
    with open(output, "wb") as out:
        child = subprocess.Popen([os.environ["PROGRAM"], *arguments], stdout=out)
        _, status, usage = os.wait4(child.pid, 0)
    assert status == 0, f"{arguments[:6]} ended with status {status}"
    return mebibytes_of(usage)


def run(*arguments):
    """Returns what the program prints on four threads, and the mebibytes that it takes."""
    mebibytes = measure("--threads=4", *arguments, output="out")
    with open("out", "rb") as out:
        return out.read(), mebibytes


def mebibytes_of(usage):
    return usage.ru_maxrss >> (20 if sys.platform == "darwin" else 10)


def entries_of(printed):
    """Returns the count and the phrase on each line of a list."""
    lines = (line.split("\t") for line in printed.decode().splitlines())
    return [(int(count), phrase) for count, phrase in lines]
