# keepfirst

keepfirst removes repeated lines or CSV rows from a file, and leaves the first copy of each in its place. It's for someone who has joined years of overlapping exports, and wants each record once. The file can be far larger than memory, since only a fingerprint and a position for each record go to a temporary file, and those come to about 8 bytes.

It's proved that a record is dropped only if an earlier one has the same bytes. That every repeat is dropped is only tested. Read [What can cost you data](#what-can-cost-you-data) before you replace your only copy of a file.

## Joining overlapping exports
Build the program with `stet build`. That writes tmp/main, which is the `keepfirst` of its messages and its `--help`.

These two exports both have the header and order 2, whose note has two lines. Each ends with a newline, so `cat` can join them.

    $ printf 'order,note\n1,paid\n2,"Leave it at the door.\nThanks"\n' > tmp/january.csv
    $ printf 'order,note\n2,"Leave it at the door.\nThanks"\n3,"Ring twice.\nThanks"\n' > tmp/february.csv
    $ cat tmp/january.csv tmp/february.csv > tmp/joined.csv

First look at what would be dropped. This changes nothing.

    $ tmp/main --csv --dropped tmp/joined.csv
    order,note
    2,"Leave it at the door.
    Thanks"

Then save the result. Order 3 keeps its last line, because `--csv` compares whole rows.

    $ tmp/main --csv tmp/joined.csv --out tmp/orders.csv
    $ cat tmp/orders.csv
    order,note
    1,paid
    2,"Leave it at the door.
    Thanks"
    3,"Ring twice.
    Thanks"

## Options and exit codes
The command is `keepfirst [OPTIONS] FILE`. With no options, each line is a record, and the result is printed.

| Option | Meaning |
|-|-|
| `-o`, `--out OUT` | Save the result, all or nothing, in place of printing it. OUT may be the input itself, except with `--dropped` |
| `--dropped` | List the records that would be dropped, in place of the result |
| `-z`, `--zero-terminated` | Records end with NUL, and not with a newline |
| `--csv` | Records are CSV rows, whose quoted fields may have line breaks. It can't be used with `-z` |
| `-d`, `--delimiter CHAR` | What separates fields in place of a comma: `tab`, or one ASCII character other than a quote, a CR or a newline. It needs `--csv` |
| `-m`, `--memory SIZE` | About how much memory to use: 256M by default, and at least 16M |
| `-T`, `--temp-dir DIR` | Where to spill, in place of $TMPDIR or /tmp |
| `--stats` | Print the counts of records, drops, collisions and temporary bytes to standard error |

FILE is read more than once, so it has to be a regular file, and not a pipe. If its size or modification time changes during a run, the run fails with exit code 1.

The exit code is 0 for success, 1 if a file can't be read or written or is refused, and 2 for a wrong command line. If a run fails, discard anything that it has printed. A run whose standard output or standard error is the input, as in `keepfirst FILE >> FILE`, is refused with exit code 1. If it's standard error, there's no message, since that would change the input.

FILE is read wherever its links lead. But anyone can plant a link in /tmp, so an OUT or a temporary folder may be refused if it's reached through a link that's under /tmp, $TMPDIR or the `-T` folder, and leads out of it. The message is "access is denied", the exit code is 1, and nothing is changed. Naming the real path works.

### The list of what would be dropped
`--dropped` lists every copy but the first, in the file's order, so a record with three copies is listed twice. Each has its own bytes and terminator, and nothing is added, so the sizes of the list and of the ordinary result add up to the file's. If nothing would be dropped, the list is empty and the exit code is 0. `--stats` has the counts of an ordinary run.

`--out` saves the list, even an empty one. But an OUT that's the input, by any name, is refused with exit code 1, since every record that has no repeat would be lost.

### CSV rows
A row ends at the first newline outside a quoted field. A field is quoted only if its very first byte is `"`, and then any `"` but `""` closes it. Other quotes are ordinary text, as in `5" disk`, and so are backslashes, CRs and UTF-8's byte-order mark. So a field that starts with a byte-order mark isn't quoted, even if a quote comes next. Rows are compared byte for byte, so `a` and `"a"` differ, and a header is a row like any other.

A file that ends inside a quoted field is refused with exit code 1, and nothing is printed or saved. The message gives the line of the opening quote, as in `unclosed quote on line 4`.

### UTF-16
Spreadsheets save "Unicode text" as UTF-16, where a newline's byte can be half of a character. So a file that starts with UTF-16's byte-order mark, FF FE or FE FF, is refused with exit code 1, and nothing is printed or saved. The message names UTF-16, and says to convert the file to UTF-8 first, as you can with `iconv -f UTF-16 -t UTF-8`. With `-z`, whose records may be binary, it's read like any other file.

## What can cost you data
In each of these cases, a run can end with exit code 0 and no warning. The first three can take text out of a row that isn't a repeat, which `--dropped` would show.

- **Rows that have line breaks inside them need `--csv`,** and the right delimiter. Otherwise a line of a note can count as a record, and be dropped by itself.
- **An export that was cut short in the middle of the file can't always be noticed.** If it was cut inside a quoted field, a quote in a later export can close that field. What's between them then counts as one row, and the lines of a later note can count as rows, and be dropped as repeats.
- **UTF-16 that has no mark, or that starts further into the file, isn't noticed,** so its rows can be cut in the middle of a character.
- **Don't replace a file that another program still has open to write,** such as a live log. What that program writes after the run is lost.
- **Don't replace a file while it's being edited.** An edit that keeps both the size and the modification time isn't noticed, and neither is one in the instant before the result takes the file's name. A run in place loses either.
- **Don't redirect a run's output to its input,** but use `--out`. The shell empties the file in `keepfirst FILE > FILE` before the program starts. Other redirections are refused, with two exceptions that NOTES.md gives.
- **The temporary file has no checksums.** If a disk damages it, no first copy is lost, but a repeat can be left in the result or off the list. A later run could then drop a repeat that you never saw listed.

## What's proved and what's only tested
These are the main things that are proved, for any run that succeeds on a file that doesn't change while it's read. They hold even if fingerprints collide, or the temporary file gives back wrong bytes.

- **A record is dropped only if an earlier one has the same bytes, and the rest keep their order and their bytes.** The result is the whole file, less some whole records, each of which repeats a whole record before it.
- **With `--dropped`, a record is listed only if an earlier one has the same bytes.** The list has nothing but such records, in the file's order, and no copy is listed twice or in part.

These are the main things that are only tested.

- **Every repeat is dropped, so a second run removes nothing.** A slip there could leave a repeat in, but couldn't lose a record.
- **The list shows all that an ordinary run would drop, and nothing that it would keep.** A slip there could leave a repeat off the list, or in the result, but couldn't list a first copy.
- **A run succeeds, and prints or saves its answer.** A save is all or nothing, even after a kill, a power cut or a failing disk.
- **The input changes only if `--out` names it.**
- **A run stays near `--memory`.**

### The fine points of the proofs
The proofs are of the code that main runs, for any input and options. Like the main two, they're about runs that succeed on a file that doesn't change. They end where the output is handed over to be written (`BlockSender.flush`), and they rely on Stet's library to give the same result on several cores as on one.

The two main claims are on `keep_first` in passes.stet. They hold because each run compares the input's own bytes, and checks that both positions start records and that the original comes first. If they don't, the run fails. src/proofs/records.stet defines a record and a repeat for the proofs. With `--csv` a record is a row, by the byte-by-byte rule of `Format.step` in formats.stet, so a line inside a quoted field never counts as a record.

A suspect is a record whose fingerprint an earlier one has. It's also proved that every repeat becomes a suspect (`find_suspects` in passes.stet), provided that the temporary file gives back what was stored. That covers the first two passes. Some steps of the last two have proofs of their own, but it isn't proved that every suspect is then checked, or that every repeat is dropped or listed.

These are proved too:
- Where CSV rows end doesn't depend on how the cores and the reads divide the file.
- No row ends inside a quoted field whose own quotes are doubled, whatever else it says.
- A file that's read as CSV and ends inside a quoted field gives no output, and no other file is said to have an unclosed quote.
- Without `-z`, none of a file that starts with UTF-16's mark is printed or saved. The message, that `--out` is left alone, and that no other file is refused as UTF-16 are only tested.
- The list takes the result's place just when `--dropped` is given, and isn't saved if OUT is found to be the input. Finding that out is only tested.
- A result and a list that are made from the same drops add up to the file's size (`sizes_add_up` in copying.stet). That two runs find the same drops is only tested.
- The passes write to no file but the temporary one, and are never given a block of it that's still in use.
- The last check before `--out` replaces the input comes after the result is on the disk, and passes only if the name still leads to the same file, with the same size and time. That every such run makes the check is only tested.
- The sizes that are planned for the tables, the pieces, a batch and the checkpoints each fit in `--memory`. Their total, and what a run really takes, are only tested.

### The fine points of the tests
The result and the list are compared with a plain version (src/plain.tests), with fingerprints as short as 0 bits. The list's size and counts are compared with an ordinary run's, and the program is run again on its own result. test/large.py and test/rows.py do that with the built program, and test/collide.py uses so many records that their real fingerprints collide.

test/memory.py holds the built program to a quarter over `--memory`, on files of up to 400 MB, records and quoted fields of five times the budget, and millions of short or empty ones.

These are only tested too:
- The byte-by-byte rule gives the rows that are described above. It's compared with a plain version that reads a field at a time, and with rows that Python's csv module writes.
- An unclosed quote's line number is right, and `--out` is then left alone.
- `--csv`, `-z`, `--delimiter` and `--out` choose the right kind of record and the right output, and a signal ends a run.
- FILE is read through any link, and nothing is written through one that may have been planted. test/links.py tries those with the built program, along with the ways to write into the input.
- Shuffled exports share their reads, whatever else repeats close by. The tests count reads, and not time.
- Similar records seldom collide, the temporary file is small, and the counts of `--stats` are right.

### What's checked at run time
Besides the positions of suspects and originals, every run checks that spilled positions rise, that no freed block is freed again, that a batch's pieces follow one another, that drops are in order, that the copy reaches the end of the file, and that the input's size and modification time haven't changed.

## Speed and memory
Each file here is 24 exports, each of which repeats three quarters of the one before, with one row in a hundred edited. Rows have 50 to 250 bytes, unless the table says otherwise. The runs were on four cores, and saved their output with `--out`. All but the 30 GB file were in the page cache.

| Input | Options | Time | Memory | Temporary space |
|-|-|-|-|-|
| 3 GB, in the same order | | 1.6 s | 20 MB | 158 MB |
| 3 GB, in the same order | `--csv` | 2.0 s | 27 MB | 158 MB |
| 3 GB, in the same order | `--dropped` | 1.8 s | 22 MB | 158 MB |
| 3 GB, in the same order, rows of 1 to 8 KB | | 1.0 s | 22 MB | 4 MB |
| 3 GB, each export shuffled | | 1.7 s | 163 MB | 158 MB |
| 3 GB, each export shuffled | `--csv` | 2.3 s | 171 MB | 158 MB |
| 3 GB, each export shuffled | `-m 64M` | 2.5 s | 49 MB | 156 MB |
| 3 GB, each export shuffled | `-m 16M` | 18 s | 14 MB | 159 MB |
| 30 GB, in the same order | | 35 s | 61 MB | 1.6 GB |

Shuffled exports are fastest if one of them fits in `--memory`, and with 32M or less each repeat can take a read of its own. If the file is larger than the page cache, even a few percent of scattered repeats can make a run several times as long. If records average under about 8 bytes, the temporary file is larger than the input.

## How it works
src/passes.stet runs four passes. The first three use all cores, and the last follows close behind the third, so that it copies the bytes that were read for the check. No byte is copied or dropped until its piece of the file has been checked.

1. **Fingerprint** (fingerprints.stet). Each record gets a fingerprint of 47 or 48 bits, which goes with its position to one of 128 or 256 partitions.
2. **Find suspects** (suspects.stet). A hash table (originals.stet) pairs each repeated fingerprint with its original, which is the latest earlier record that has it. What doesn't fit in the table is partitioned again.
3. **Check** (verify.stet). The suspects are merged into position order a piece of the file at a time (pieces.stet), and their real bytes are compared with their originals' (compare.stet). Neighbors whose originals are neighbors too are compared as one stretch. Pieces whose originals are scattered are held in memory as a batch (batches.stet), and share one sweep over those (lanes.stet).
4. **Copy** (copying.stet). The pieces' drops (extents.stet) make one rising stream, and the rest of the file is copied, or with `--dropped` the drops themselves. A suspect that differed from its original is first compared with the other records that collided (collisions.stet). A task of its own writes the result (output.stet).

With `--csv`, one more pass comes first, on all cores (rows.stet). It notes in memory whether the file is inside a quoted field at checkpoints, which are 2 KB apart if the budget allows. The other passes start their reads from those, and follow the quotes 64 bytes at a time (formats.stet, quoting.stet).

All that's spilled is a run of rising positions (runs.stet), in one unnamed file whose blocks are reused once they've been read (spill.stet).

src/main.stet is the command line, and guard.stet has the rule against writing into the input. plan.stet turns `--memory` into sizes. The files in src/proofs are only for the proofs, and NOTES.md has the rules that a change has to keep. To check a change, run `stet prove --thorough` and then `stet test --thorough --scripts`.
