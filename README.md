# keepfirst

Removes repeated lines or CSV rows from a file that's too large for memory, and leaves the first copy of each in its place. It spills only a fingerprint and a position for each record, which come to about 8 bytes.

Build it with `stet build`, which writes tmp/main.

    $ printf 'pear\nfig\npear\nplum\nfig\n' > tmp/fruit
    $ tmp/main tmp/fruit
    pear
    fig
    plum

| Option | Meaning |
|-|-|
| `-o`, `--out OUT` | Save the result, all or nothing, in place of printing it. OUT may be the input itself, except with `--dropped` |
| `--dropped` | List the records that would be dropped, in place of the result |
| `-z`, `--zero-terminated` | Records end with NUL, and not with a newline |
| `--csv` | Records are CSV rows, whose quoted fields may have line breaks. It can't be used with `-z` |
| `-d`, `--delimiter CHAR` | With `--csv`, what separates fields in place of a comma: `tab`, or one ASCII character other than a quote, a CR or a newline |
| `-m`, `--memory SIZE` | About how much memory to use: 256M by default, and at least 16M |
| `-T`, `--temp-dir DIR` | Where to spill, in place of $TMPDIR or /tmp |
| `--stats` | Print the counts of records, drops, collisions and temporary bytes to standard error |

The input has to be a regular file, and mustn't change during the run. Don't replace a file that another program still has open to write, such as a live log, since what it writes later would be lost. The exit code is 1 if a file can't be read or written, and 2 for a wrong command line.

## Seeing what would be dropped
    $ tmp/main --dropped tmp/fruit
    pear
    fig

The list has every copy but the first, in the file's order, so a record with three copies is listed twice. Each has its own bytes and terminator, and nothing is added, so the sizes of the list and of the ordinary result add up to the file's. If nothing would be dropped, the list is empty and the exit code is 0. `--stats` has the counts of an ordinary run.

`--out` saves the list, even an empty one. But an OUT that's the input, by any name, is refused with exit code 1, since every record that has no repeat would be lost.

## CSV
Use `--csv` if rows can have line breaks inside them. Without it, each line is a record, and can be dropped by itself.

A row ends at the first newline outside a quoted field. A field is quoted only if its very first byte is `"`, and then any `"` but `""` closes it. Other quotes are ordinary text, as in `5" disk`, and so are backslashes, CRs and byte-order marks. So a field that starts with a byte-order mark isn't quoted, even if a quote comes next. Rows are compared byte for byte, so `a` and `"a"` differ, and a header is a row like any other.

A file that ends inside a quoted field is refused with exit code 1, and nothing is printed or saved. The message gives the line of the opening quote, as in `unclosed quote on line 4`.

**An export that was cut short in the middle of the file can't always be noticed.** If it was cut inside a quoted field, a quote in a later export can close that field. What's between them then counts as one row, and the lines of a later note can count as rows, and be dropped as repeats.

## How it works
src/passes.stet runs four passes. The first three use all cores, and the last follows close behind the third, so that it copies the bytes that were read for the check.

1. **Fingerprint** (fingerprints.stet). Each record gets a fingerprint of 47 or 48 bits, which goes with its position to one of 128 or 256 partitions.
2. **Find suspects** (suspects.stet). A hash table (originals.stet) pairs each repeated fingerprint with its original, which is the latest earlier record that has it. What doesn't fit in the table is partitioned again.
3. **Check** (verify.stet). The suspects are merged into position order a piece of the file at a time (pieces.stet), and their real bytes are compared with their originals'. Neighbors whose originals are neighbors too are compared as one stretch. Pieces whose originals are scattered are held in memory as a batch, and share one sweep over those (batches.stet).
4. **Copy** (survivors.stet). The pieces' drops (extents.stet) make one rising stream, and the rest of the file is copied, or with `--dropped` the drops themselves. A suspect that differed from its original is first compared with the other records that collided (collisions.stet). A task of its own writes the result (output.stet).

With `--csv`, one more pass comes first, on all cores (rows.stet). It notes in memory whether the file is inside a quoted field at checkpoints, which are 2 KB apart if the budget allows. The other passes start their reads from those, and follow the quotes 64 bytes at a time (formats.stet, quoting.stet).

All that's spilled is a run of rising positions (runs.stet), in one unnamed file whose blocks are reused once they've been read (spill.stet).

These were measured on four cores with the default options, and with the result saved by `--out`. Each file is 24 exports, each of which repeats three quarters of the one before, with one row in a hundred edited. All but the last file were in the page cache.

| Input | Record size | Time | Memory | Temporary space |
|-|-|-|-|-|
| 3 GB, in the same order | 50 to 250 bytes | 1.5 s | 21 MB | 158 MB |
| 3 GB, each export shuffled | 50 to 250 bytes | 1.9 s | 169 MB | 158 MB |
| 3 GB, in the same order | 1 to 8 KB | 1.1 s | 22 MB | 4 MB |
| 3 GB, in the same order, with `--csv` | 50 to 250 bytes | 1.7 s | 26 MB | 160 MB |
| 3 GB, each export shuffled, with `--csv` | 50 to 250 bytes | 1.9 s | 174 MB | 160 MB |
| 30 GB, in the same order | 50 to 250 bytes | 40 s | 59 MB | 1.6 GB |

Repeats that come in their originals' order are checked by long reads, in little memory. Shuffled ones are fastest if an export fits in a batch: with `-m 64M`, the second file takes 2.6 s and 51 MB. With 32M or less there are no batches, so they can take a read each, and at 16M that file takes 20 s. Scattered reads are slower still if the file is larger than the page cache.

The `--csv` lines were measured later, on other files of the same kind. Side by side, on 3 GB whose rows are single lines, `--csv` takes 1.2 to 1.6 times as long as a run without it. With line breaks in one row in five it's the faster, since there are fewer records. Its shuffled file takes 33 s at 16M.

`--dropped` does the same work, apart from what it writes. On 3 GB files like these, whose lists are over 2 GB, it takes 1.1 to 1.2 times as long as an ordinary run if the output is discarded, and 1.2 to 1.5 times if it's saved.

## What's proved
The proofs are of the code that main runs, for any input, options and seed. They're about runs that succeed, on a file that doesn't change while it's read. They take std's word that work which is spread over cores has a plain loop's result. src/records.stet defines a record and a repeat for them. With `--csv` a record is a row, as `Format.step` in formats.stet defines it a byte at a time, so a line inside a quoted field never counts as a repeat or as an original.

**A record is dropped only if an earlier one has the same bytes, and the rest keep their order and their bytes** (`keep_first` in passes.stet). Without `--dropped`, what's handed to the writer is the whole file, less some whole records, each of which is identical to a whole record before it.
- That covers a piece that's checked alone, a batch, a record that runs past its piece, and a collision. No suspect is dropped without being compared, or by being compared with itself.
- It holds whatever the fingerprints are, and whatever the temporary file gives back. That's because each run checks, from the input's own bytes, that a suspect and its original both start records, and that the original comes first. If one doesn't, the run fails.
- The proof stops at `BlockSender.flush`, which is the only code that sends output, and notes for the proof what it sends. Writing those bytes is only tested.

**With `--dropped`, a record is listed only if an earlier one has the same bytes** (`keep_first` too). What's handed to the writer is some of the file's records, each whole, at most once and in the file's order, and nothing else. It holds in the same cases, and stops at the same place. If an ordinary run drops just those records, the two outputs' sizes add up to the file's (`sizes_add_up` in survivors.stet). That it does, and that no repeat is missing from the list, is only tested.

**Every repeat becomes a suspect** (`find_suspects` in passes.stet), provided that the temporary file gives back each block as it was stored. On the same condition:
- Each record gets one entry, with a fingerprint that depends only on its bytes and the seed, wherever the segments and the reads divide it.
- A run gives back just the entries that were pushed, in order, and a merge loses none and makes none up.
- Each repeated fingerprint is paired with an earlier record that has it, however the hash table grows or overflows.

That proof stops at the suspects. Beyond it, these steps are proved one at a time: merging the suspects into pieces loses none, a piece marks each of its own (if no two share a position), the copy leaves out all that are marked, or with `--dropped` lists them, unless the check reported a mismatch in the piece, and in a mismatch, a suspect that's identical to its original still counts as a repeat.

Also proved:
- The checkpoints, and the code that follows quotes 64 bytes at a time, agree with that byte-by-byte rule, however the cores and the reads divide the file.
- By that rule, no row ends inside a quoted note whose quotes are doubled, whatever else it says.
- With `--csv`, a file that ends inside a quoted field never reaches the code that sends output, and no other file is said to have an unclosed quote.
- The list is chosen just when `--dropped` is given, and is never saved as a run in place. Noticing that OUT is the input is only tested.
- The passes write to no file but the temporary one, whose allocator never hands out a block that's in use.
- The last check of a run in place comes after a sync, and passes only if the name leads to the same file, with the same size and time. That every such run makes the check is only tested.
- For any budget and number of cores, the sizes that are planned for the tables, the pieces, a batch and the checkpoints each fit in the budget. What a run really takes is only tested.

## What's only tested
- **That every repeat is dropped in the end, so that a second run removes nothing.** What isn't proved of it is that the steps above join up, that blocks read back from the temporary file, and that a record which differs from its original is still dropped if it repeats some other record. A slip there could leave a repeat in, but couldn't lose a record.
- **That a run succeeds.** For both of these, the whole is compared with a plain version, with fingerprints as short as 0 bits, and is run again on its own output. test/large.py and test/rows.py do that with the built program, and test/collide.py does it on so many records that their real fingerprints collide.
- **That every repeat is listed, so that each record is in either the ordinary result or the list.** The list is compared with a plain version in the same ways, and its size and counts with an ordinary run's.
- **Memory.** test/memory.py holds the built program to a quarter over `--memory`, on files of up to 400 MB, records and quoted fields of five times the budget, and millions of short or empty ones.
- That the byte-by-byte rule gives the rows that are described above. It's compared with a plain version that reads a field at a time, and with rows that Python's csv module writes.
- The line number of an unclosed quote, and that `--out` is then left alone.
- That the options choose the right terminator, delimiter and output, and that a signal ends a run.
- That similar records seldom collide.
- The temporary space, the counts of `--stats`, and a kill, a power cut or a failing disk during a save.

## What's checked at run time
Besides the positions of suspects and originals, every run checks that spilled positions rise, that no freed block is freed again, that a batch's pieces follow one another, that drops are in order, that the copy reaches the end of the file, and that the input's size and modification time haven't changed.
