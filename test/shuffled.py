#!/usr/bin/env python3
# Checks that the built program, $PROGRAM, doesn't take a read for each repeat in shuffled exports.
# It counts reads, since times say little while other scripts are running.
import os
import random
import subprocess
import sys
from pathlib import Path

from helpers import right_answers

COUNTS = Path("/proc/self/io")
if not COUNTS.exists():
    Path(os.environ["SKIP_FILE"]).write_text("this system doesn't count reads")
    sys.exit()

rng = random.Random(1)


# A child's reads are added to its parent's when it ends.
def reads_so_far():
    return int(dict(line.split(": ") for line in COUNTS.read_text().splitlines())["syscr"])


def check(name, rows):
    lines = []
    for _ in range(4):
        rng.shuffle(rows)
        lines += b"".join(rows).splitlines(keepends=True)
    Path("in").write_bytes(b"".join(lines))
    firsts, repeats = right_answers(lines)
    for option in ["", "-m 4G", "--csv", "--dropped"]:
        expected = b"".join(repeats if option == "--dropped" else firsts)
        before = reads_so_far()
        subprocess.run([os.environ["PROGRAM"], "in", "-o", "out", *option.split()], check=True)
        reads = reads_so_far() - before
        assert Path("out").read_bytes() == expected, f"{name} {option}: the output is wrong"

        # Most of these are of the temporary file, whose blocks have 1,024 entries.
        print(f"{name} {option}: {reads} reads")
        assert reads < len(lines) / 100, f"{name} {option}: {reads} reads for {len(lines)} lines"


check("blank lines", [b"%049d\n\n" % i for i in range(600_000)])
check("doubled lines", [b"%099d\n" % i * 2 for i in range(300_000)])
