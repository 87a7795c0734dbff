#!/usr/bin/env python3
# Checks that the built program, $PROGRAM, keeps near --memory on files that are far larger.
#
# A child's peak starts at its parent's, so this script never holds much of a file itself.
import itertools
import os
import subprocess
import sys
import zlib

MEGABYTE = 1 << 20


def checksum(chunks):
    size = crc = 0
    for chunk in chunks:
        size, crc = size + len(chunk), zlib.crc32(chunk, crc)
    return size, crc


# The budgets are in megabytes. They're only targets, so a run may go a quarter over.
def check(name, chunks, output, budgets, options=()):
    with open("in", "wb") as file:
        file.writelines(chunks)
    expected = checksum(output)
    for budget in budgets:
        command = [os.environ["PROGRAM"], "in", "-o", "out", "-m", f"{budget}M", "-T", "."]
        _, status, usage = os.wait4(subprocess.Popen([*command, *options]).pid, 0)
        assert status == 0, f"{name}: failed with -m {budget}M"
        with open("out", "rb") as file:
            actual = checksum(iter(lambda: file.read(MEGABYTE), b""))
        assert actual == expected, f"{name}: the output is wrong with -m {budget}M"
        peak = usage.ru_maxrss / (MEGABYTE if sys.platform == "darwin" else 1024)
        print(f"{name}: {peak:.0f} MB with -m {budget}M")
        assert peak <= 1.25 * budget, f"{name}: took {peak:.0f} MB with -m {budget}M"


def rows(count, width, step=1):
    return (b"%0*d\n" % (width, i * step % count) for i in range(count))


def exports(count, width, steps):
    for step in steps:
        yield from rows(count, width, step)


def huge_records(endings):
    for ending in endings:
        yield from [b"x" * MEGABYTE] * 80
        yield ending


def huge_rows(endings):
    for ending in endings:
        yield b'1,"'
        yield from [b'2,a""bc\n' * (MEGABYTE // 8)] * 80
        yield ending + b'"\n'


check("exports in order", exports(500_000, 199, [1, 1]), rows(500_000, 199), [16, 64])

# Each export is more than a batch may hold.
check("shuffled exports", exports(10**6, 199, [1, 618_033]), rows(10**6, 199), [64, 128])

# A batch holds the repeats that are close by too, which here are most of its suspects.
spaced = (row + b"\n--\n" for row in exports(10**6, 49, [1, 618_033, 381_967]))
first_row = [b"%049d\n\n--\n" % 0]
other_rows = itertools.islice(rows(10**6, 49), 1, None)
check("shuffled and spaced", spaced, itertools.chain(first_row, other_rows), [64, 128])

# The last one runs past its piece, so it's compared as well as fingerprinted and copied.
check("huge records", huge_records([b"a\n", b"b\n", b"a"]), huge_records([b"a\n", b"b\n"]), [16])

# Here the entries alone are several times the budget. In the second, each byte is a suspect, and
# they're all in one partition.
check("short records", rows(8 * 10**6, 7), rows(8 * 10**6, 7), [16])
check("empty records", [b"\n" * MEGABYTE] * 20, [b"\n"], [16, 64])

# Each row has a quoted field of ten million lines.
check("huge rows", huge_rows([b"a", b"b", b"a"]), huge_rows([b"a", b"b"]), [16], ["--csv"])
check("shuffled rows", exports(10**6, 199, [1, 618_033]), rows(10**6, 199), [16, 64], ["--csv"])
check("empty rows", [b"\n" * MEGABYTE] * 20, [b"\n"], [16, 64], ["--csv"])

# Neither the list nor any record in it is held whole.
repeats = rows(10**6, 199, 618_033)
check("shuffled list", exports(10**6, 199, [1, 618_033]), repeats, [64], ["--dropped"])
check("huge list", huge_records([b"a\n", b"b\n", b"a"]), huge_records([b"a"]), [16], ["--dropped"])
