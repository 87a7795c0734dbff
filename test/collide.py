#!/usr/bin/env python3
# Takes the built program, $PROGRAM, through real collisions.
#
# Among 66 million records, some 15 pairs have the same 47 bits. The chance of none is under one in
# a million.
import itertools
import os
import subprocess

from helpers import parse_stats

halves = [bytes(pair) for pair in itertools.product(range(33, 123), repeat=2)]


def in_order():
    return (head + (b"\n" + head).join(halves) + b"\n" for head in halves)


def scattered():
    return ((tail + b"\n").join(halves) + tail + b"\n" for tail in halves)


def holds(name, chunks):
    with open(name, "rb") as file:
        return all(file.read(len(chunk)) == chunk for chunk in chunks) and file.read() == b""


def check(second_copy, memory):
    with open("file", "wb") as file:
        file.writelines(itertools.chain(in_order(), second_copy()))

    # A first copy that collides isn't listed.
    listing = [os.environ["PROGRAM"], "--dropped", "file", "-o", "list", "-m", memory, "-T", "."]
    subprocess.run(listing, check=True)
    assert holds("list", second_copy())
    os.remove("list")

    command = [os.environ["PROGRAM"], "file", "-o", "file", "-m", memory, "-T", ".", "--stats"]

    # A pair comes as A, B, A, B. The last three all differ from their originals, and the first of
    # those has to be kept, and the other two dropped. The second run has just A and B.
    for least_collisions in [3, 1]:
        result = subprocess.run(command, stderr=subprocess.PIPE)
        assert result.returncode == 0, result.stderr
        stats = parse_stats(result.stderr)
        assert stats["collisions"] >= least_collisions, stats
        assert stats["records"] - stats["dropped"] == len(halves) ** 2, stats
        assert holds("file", in_order())


check(in_order, "16M")
check(scattered, "256M")
