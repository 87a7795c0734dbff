#!/usr/bin/env python3
# Runs the built program, $PROGRAM, on files that are larger than its memory, with real threads.
import itertools
import os
import random
import struct
import subprocess
from pathlib import Path

from helpers import parse_stats, right_answers

rng = random.Random(1)


def run(source, target, memory, *options):
    command = [os.environ["PROGRAM"], source, "-o", target, "-m", memory, "-T", ".", "--stats"]
    result = subprocess.run([*command, *options], stderr=subprocess.PIPE)
    assert result.returncode == 0, result.stderr
    return parse_stats(result.stderr)


def as_lines(records):
    return b"\n".join([*records, b""])


# Checks the output and the list, and that a second run removes nothing. Returns the first run's
# counts.
def check(records, memory="64M"):
    Path("in").write_bytes(as_lines(records))
    firsts, repeats = right_answers(records)
    stats = run("in", "out", memory)
    assert (stats["records"], stats["dropped"]) == (len(records), len(repeats))
    assert run("out", "again", memory)["dropped"] == 0
    list_stats = run("in", "list", memory, "--dropped")
    assert all(list_stats[name] == stats[name] for name in ["records", "dropped"])
    assert os.path.getsize("out") + os.path.getsize("list") == os.path.getsize("in")
    for name, expected in [("out", firsts), ("again", firsts), ("list", repeats)]:
        assert Path(name).read_bytes() == as_lines(expected), f"{name} is wrong"
    return stats


def overlapping_exports_spill_little():
    rows = [b"%d," % i + b"x" * rng.randrange(1000, 3000) for i in range(55_000)]
    stats = check([row for start in range(0, 50_000, 5000) for row in rows[start : start + 10_000]])
    assert stats["temporary bytes"] < os.path.getsize("in") / 100


def shuffled_repeats_spill_a_few_bytes_each():
    rows = [b"%d," % i + b"x" * (i % 150) for i in range(500_000)]
    stats = check(rng.choices(rows, k=1_500_000))
    assert 0 < stats["temporary bytes"] < 10 * stats["records"]


def exports_are_shuffled_and_then_in_order():
    rows, records = [], []
    for export in range(6):
        rows = [row + b"!" * (rng.random() < 0.01) for row in rows if rng.random() < 0.75]
        rows += [b"%d,%d," % (export, i) + b"x" * (i % 200) for i in range(150_000 - len(rows))]
        if export < 4:
            rng.shuffle(rows)
        records += rows
    for memory in ["16M", "256M"]:
        check(records, memory)


def one_record_fills_one_partition():
    check([b""] * 5_000_000 + [b"end"])


def records_are_larger_than_memory():
    huge = b"x" * 20_000_000
    check([huge + b"a", b"short", huge + b"b", huge + b"a", huge, b"short"], memory="16M")


# These records collide under XXH64 for nearly every seed: the first word adds k to a lane just after
# its rotation, and that lane's next word takes the difference out again. The rest differ only in
# the top bits of their words, or in the order of their halves, which a weak product would lose.
def crafted_records_do_not_collide():
    prime_1, prime_2, modulus = 0x9E3779B185EBCA87, 0xC2B2AE3D27D4EB4F, 1 << 64
    inverse = pow(prime_2, -1, modulus)
    rows = [
        struct.pack("<Q24xQ24x", (k << 33) * inverse % modulus, -k * prime_1 * inverse % modulus)
        for k in range(20_000)
    ]
    rows = [row for row in rows if b"\n" not in row]
    for bits in itertools.product([0, 1 << 31], repeat=14):
        rows.append(struct.pack("<14I", *bits))
    for halves in itertools.permutations(range(1, 8)):
        rows.append(struct.pack("<7I", *halves))
    assert check(rows + rng.choices(rows, k=len(rows)))["collisions"] == 0


# In 47 bits, these would have one collision in 70 runs, and four in under one in 100 million.
def rows_of_flags_seldom_collide():
    flags = [b",".join(row) for row in itertools.product([b"0.0", b"1.0"], repeat=14)]
    numbers = rng.sample(range(1 << 28), 2 * 10**6)
    stats = check([flags[n >> 14] + b"," + flags[n % (1 << 14)] for n in numbers])
    assert stats["collisions"] <= 3, stats


overlapping_exports_spill_little()
shuffled_repeats_spill_a_few_bytes_each()
exports_are_shuffled_and_then_in_order()
one_record_fills_one_partition()
records_are_larger_than_memory()
crafted_records_do_not_collide()
rows_of_flags_seldom_collide()
