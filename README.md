# keepfirst

Removes repeated lines or CSV rows from a file that's too large for memory, and leaves the first copy of each in its place. It spills only a fingerprint and a position for each record, which come to about 8 bytes.

Build it with `stet build`, which writes tmp/main.

    $ printf 'pear\nfig\npear\nplum\nfig\n' > tmp/fruit
    $ tmp/main tmp/fruit
    pear
    fig
    plum

| Option | Meaning |
|-|-|
| `-o`, `--out OUT` | Save the result, all or nothing, in place of printing it. OUT may be the input itself, except with `--dropped` |
| `--dropped` | List the records that would be dropped, in place of the result |
| `-z`, `--zero-terminated` | Records end with NUL, and not with a newline |
| `--csv` | Records are CSV rows, whose quoted fields may have line breaks. It can't be used with `-z` |
| `-d`, `--delimiter CHAR` | With `--csv`, what separates fields in place of a comma: `tab`, or one ASCII character other than a quote, a CR or a newline |
| `-m`, `--memory SIZE` | About how much memory to use: 256M by default, and at least 16M |
| `-T`, `--temp-dir DIR` | Where to spill, in place of $TMPDIR or /tmp |
| `--stats` | Print the counts of records, drops, collisions and temporary bytes to standard error |

The input has to be a regular file, and mustn't change during the run. Don't replace a file that another program still has open to write, such as a live log, since what it writes later would be lost. The exit code is 1 if a file can't be read or written, and 2 for a wrong command line. A run whose standard output or standard error is the input is refused with exit code 1, and the second has no message.

FILE is read wherever its links lead. But anyone can plant a link in /tmp, so an OUT or a temporary folder may be refused if it's reached through a link that's under /tmp, $TMPDIR or the `-T` folder, and leads out of it. The message is "access is denied", the exit code is 1, and nothing is changed. Naming the real path works.

## UTF-16
Spreadsheets save "Unicode text" as UTF-16, where a newline's byte can be half of a character. So a file that starts with UTF-16's byte-order mark, FF FE or FE FF, is refused with exit code 1, and nothing is printed or saved. Convert it to UTF-8 first, as with `iconv -f UTF-16 -t UTF-8`. With `-z`, whose records may be binary, it's read like any other file.

**UTF-16 that has no mark, or that starts further into the file, isn't noticed,** and can lose text from rows that aren't repeats.

## Seeing what would be dropped
    $ tmp/main --dropped tmp/fruit
    pear
    fig

The list has every copy but the first, in the file's order, so a record with three copies is listed twice. Each has its own bytes and terminator, and nothing is added, so the sizes of the list and of the ordinary result add up to the file's. If nothing would be dropped, the list is empty and the exit code is 0. `--stats` has the counts of an ordinary run.

`--out` saves the list, even an empty one. But an OUT that's the input, by any name, is refused with exit code 1, since every record that has no repeat would be lost.

## CSV
Use `--csv` if rows can have line breaks inside them. Without it, each line is a record, and can be dropped by itself.

A row ends at the first newline outside a quoted field. A field is quoted only if its very first byte is `"`, and then any `"` but `""` closes it. Other quotes are ordinary text, as in `5" disk`, and so are backslashes, CRs and UTF-8's byte-order mark. So a field that starts with a byte-order mark isn't quoted, even if a quote comes next. Rows are compared byte for byte, so `a` and `"a"` differ, and a header is a row like any other.

A file that ends inside a quoted field is refused with exit code 1, and nothing is printed or saved. The message gives the line of the opening quote, as in `unclosed quote on line 4`.

**An export that was cut short in the middle of the file can't always be noticed.** If it was cut inside a quoted field, a quote in a later export can close that field. What's between them then counts as one row, and the lines of a later note can count as rows, and be dropped as repeats.

## How it works
src/passes.stet runs four passes. The first three use all cores, and the last follows close behind the third, so that it copies the bytes that were read for the check.

1. **Fingerprint** (fingerprints.stet). Each record gets a fingerprint of 47 or 48 bits, which goes with its position to one of 128 or 256 partitions.
2. **Find suspects** (suspects.stet). A hash table (originals.stet) pairs each repeated fingerprint with its original, which is the latest earlier record that has it. What doesn't fit in the table is partitioned again.
3. **Check** (verify.stet). The suspects are merged into position order a piece of the file at a time (pieces.stet), and their real bytes are compared with their originals'. Neighbors whose originals are neighbors too are compared as one stretch. Pieces whose originals are scattered are held in memory as a batch, and share one sweep over those (batches.stet).
4. **Copy** (copying.stet). The pieces' drops (extents.stet) make one rising stream, and the rest of the file is copied, or with `--dropped` the drops themselves. A suspect that differed from its original is first compared with the other records that collided (collisions.stet). A task of its own writes the result (output.stet).

With `--csv`, one more pass comes first, on all cores (rows.stet). It notes in memory whether the file is inside a quoted field at checkpoints, which are 2 KB apart if the budget allows. The other passes start their reads from those, and follow the quotes 64 bytes at a time (formats.stet, quoting.stet).

All that's spilled is a run of rising positions (runs.stet), in one unnamed file whose blocks are reused once they've been read (spill.stet).

These were measured on four cores with the default options, and with the result saved by `--out`. Each file is 24 exports, each of which repeats three quarters of the one before, with one row in a hundred edited. All but the last file were in the page cache.

| Input | Record size | Time | Memory | Temporary space |
|-|-|-|-|-|
| 3 GB, in the same order | 50 to 250 bytes | 1.5 s | 21 MB | 158 MB |
| 3 GB, each export shuffled | 50 to 250 bytes | 1.9 s | 169 MB | 158 MB |
| 3 GB, in the same order | 1 to 8 KB | 1.1 s | 22 MB | 4 MB |
| 3 GB, in the same order, with `--csv` | 50 to 250 bytes | 1.7 s | 26 MB | 160 MB |
| 3 GB, each export shuffled, with `--csv` | 50 to 250 bytes | 1.9 s | 174 MB | 160 MB |
| 30 GB, in the same order | 50 to 250 bytes | 40 s | 59 MB | 1.6 GB |

Repeats that come in their originals' order are checked by long reads, in little memory. Shuffled ones are fastest if an export fits in a batch: with `-m 64M`, the second file takes 2.6 s and 51 MB. With 32M or less there are no batches, so they can take a read each, and at 16M that file takes 20 s. Scattered reads are slower still if the file is larger than the page cache.

Records that also repeat close by don't change that. 3 GB of shuffled exports with a blank line after every line take 1.2 times as long as the same file unshuffled. With each line written twice, they take 1.1 times as long as 3 GB that has each line once.

The `--csv` lines were measured later, on other files of the same kind. Side by side, on 3 GB whose rows are single lines, `--csv` takes 1.2 to 1.6 times as long as a run without it. With line breaks in one row in five it's the faster, since there are fewer records. Its shuffled file takes 33 s at 16M.

`--dropped` does the same work, apart from what it writes. On 3 GB files like these, whose lists are over 2 GB, it takes 1.1 to 1.2 times as long as an ordinary run if the output is discarded, and 1.2 to 1.5 times if it's saved.

## What's proved
It's proved that only repeats are dropped or listed. That no repeat is missed is only tested.

The proofs are of the code that main runs, for any input and options. They're about runs that succeed, on a file that doesn't change while it's read. They end where the output is handed over to be written (`BlockSender.flush`), so printing and saving it are only tested. They rely on Stet's library to give the same result on several cores as on one.

**A record is dropped only if an earlier one has the same bytes, and the rest keep their order and their bytes** (`keep_first` in passes.stet). The result is the whole file, less some whole records, each of which repeats a whole record before it.

**With `--dropped`, a record is listed only if an earlier one has the same bytes** (`keep_first` too). The list has nothing but such records, in the file's order, and no copy is listed twice or in part.

Both hold even if fingerprints collide, or the temporary file gives back wrong bytes. That's because each run compares the input's own bytes, and checks that both positions start records and that the original comes first. If they don't, the run fails.

src/proofs/records.stet defines a record and a repeat for the proofs. With `--csv` a record is a row, by the byte-by-byte rule of `Format.step` in formats.stet, so a line inside a quoted field never counts as a record.

**Every repeat becomes a suspect** (`find_suspects` in passes.stet), provided that the temporary file gives back what was stored. That covers the first two passes. Some steps of the last two have proofs of their own, but it isn't proved that every suspect is then checked, or that every repeat is dropped or listed.

Also proved:
- Where CSV rows end doesn't depend on how the cores and the reads divide the file.
- No row ends inside a quoted field whose own quotes are doubled, whatever else it says.
- A file that's read as CSV and ends inside a quoted field gives no output, and no other file is said to have an unclosed quote.
- Without `-z`, none of a file that starts with UTF-16's mark is printed or saved. The message, that `--out` is left alone, and that no other file is refused as UTF-16 are only tested.
- The list takes the result's place just when `--dropped` is given, and isn't saved if OUT is found to be the input. Finding that out is only tested.
- A result and a list that are made from the same drops add up to the file's size (`sizes_add_up` in copying.stet). That two runs find the same drops is only tested.
- The passes write to no file but the temporary one, and are never given a block of it that's still in use.
- The last check before `--out` replaces the input comes after the result is on the disk, and passes only if the name still leads to the same file, with the same size and time. That every such run makes the check is only tested.
- The sizes that are planned for the tables, the pieces, a batch and the checkpoints each fit in `--memory`. Their total, and what a run really takes, are only tested.

## What's only tested
- **That every repeat is dropped, so that a second run removes nothing.** A slip there could leave a repeat in, but couldn't lose a record.
- **That the list shows all that an ordinary run would drop, and nothing that it would keep.** A slip there could leave a repeat off the list, or in the result, but couldn't list a first copy.
- **That a run succeeds.** For these three, the result and the list are compared with a plain version, with fingerprints as short as 0 bits. The list's size and counts are compared with an ordinary run's, and the program is run again on its own result. test/large.py and test/rows.py do that with the built program, and test/collide.py uses so many records that their real fingerprints collide.
- **Memory.** test/memory.py holds the built program to a quarter over `--memory`, on files of up to 400 MB, records and quoted fields of five times the budget, and millions of short or empty ones.
- That the byte-by-byte rule gives the rows that are described above. It's compared with a plain version that reads a field at a time, and with rows that Python's csv module writes.
- The line number of an unclosed quote, and that `--out` is then left alone.
- That `--csv`, `-z`, `--delimiter` and `--out` choose the right kind of record and the right output, and that a signal ends a run.
- That FILE is read through any link, that nothing is written through one that may have been planted, and that the input changes only if `--out` names it. test/links.py tries those with the built program.
- That shuffled exports share their reads, whatever else repeats close by. The tests count reads, and not time.
- That similar records seldom collide.
- The temporary space, the counts of `--stats`, and a kill, a power cut or a failing disk during a save.

## What's checked at run time
Besides the positions of suspects and originals, every run checks that spilled positions rise, that no freed block is freed again, that a batch's pieces follow one another, that drops are in order, that the copy reaches the end of the file, and that the input's size and modification time haven't changed.
