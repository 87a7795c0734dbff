#!/usr/bin/env python3
# Runs the built program, $PROGRAM, with --csv, on rows that Python's csv module writes.
import csv
import io
import os
import random
import subprocess

from helpers import parse_stats, right_answers

rng = random.Random(1)


def run(contents, *options):
    with open("in", "wb") as file:
        file.write(contents)
    command = [os.environ["PROGRAM"], "--csv", "--stats", "-T", ".", *options, "in"]
    return subprocess.run(command, capture_output=True)


def row_of(fields, **dialect):
    text = io.StringIO()
    csv.writer(text, **dialect).writerow(fields)
    return text.getvalue().encode()


# Checks the output and the list, on one core and on several, and that a second run removes nothing.
# Returns the most temporary space that a run took.
def check(rows, *options):
    firsts, repeats = right_answers(rows)
    expected = b"".join(firsts)
    spilled = 0
    for memory in ["16M", "48M", "256M"]:
        result = run(b"".join(rows), "-m", memory, *options)
        assert result.returncode == 0, result.stderr
        assert result.stdout == expected, f"the output is wrong with -m {memory}"
        stats = parse_stats(result.stderr)
        assert (stats["records"], stats["dropped"]) == (len(rows), len(repeats))
        spilled = max(spilled, stats["temporary bytes"])
        listing = run(b"".join(rows), "--dropped", "-m", memory, *options)
        assert listing.returncode == 0, listing.stderr
        assert listing.stdout == b"".join(repeats), f"the list is wrong with -m {memory}"
    assert run(expected, *options).stdout == expected
    return spilled


def exports_with_notes_keep_their_rows(**dialect):
    lines = ["", "thanks", 'a 5" disk', "1,2;3\t4", '"', "x" * 150]
    notes = ("\n".join(rng.choices(lines, k=1 if i % 5 else 9)) for i in range(200_000))
    rows = [row_of([i, note, ""], **dialect) for i, note in enumerate(notes)]
    exports = [rows[start : start + 100_000] for start in range(0, 100_001, 25_000)]
    for export in exports[3:]:
        rng.shuffle(export)
    check([row for export in exports for row in export], "-d", dialect["delimiter"])


def a_field_holds_millions_of_lines_that_look_like_rows():
    rows = [b"%d,abc\n" % i for i in range(1000)]
    huge = b'1,"' + b"".join(rows) * 3000
    assert check([huge + b'a"\n', *rows, huge + b'b"\n', huge + b'a"\n', *rows]) < 100_000


def an_unclosed_quote_is_refused_before_any_output():
    rows = b'1,"a\nb"\n' * 4_000_000
    for rest in [b"", b'2,""\n' * 5_000_000]:
        contents = rows + b'"\n","' + rest
        for options in [[], ["--dropped"], ["-o", "new"], ["-o", "in", "-m", "16M"]]:
            result = run(contents, *options)
            assert (result.returncode, result.stdout) == (1, b"")
            assert result.stderr == b"keepfirst: unclosed quote on line 8000002\n"
            assert os.listdir() == ["in"]
            with open("in", "rb") as file:
                assert file.read() == contents


def any_ascii_character_but_three_can_be_the_delimiter():
    for delimiter in (bytes([byte]) for byte in range(1, 256)):
        row = b"1" + delimiter + b'"\n\n\n"\n'
        result = run(row + row, "-d", delimiter)
        is_allowed = delimiter.isascii() and delimiter not in b'"\r\n'
        assert (result.returncode, result.stdout) == ((0, row) if is_allowed else (2, b""))


exports_with_notes_keep_their_rows(delimiter=",", lineterminator="\n")
exports_with_notes_keep_their_rows(delimiter=";", quoting=csv.QUOTE_ALL)
a_field_holds_millions_of_lines_that_look_like_rows()
an_unclosed_quote_is_refused_before_any_output()
any_ascii_character_but_three_can_be_the_delimiter()
