# keepfirst

Removes repeated lines from a file that's too large for memory, and leaves the first copy of each in its place. It spills only a fingerprint and a position for each record, which come to about 8 bytes.

Build it with `stet build`, which writes tmp/main.

    $ printf 'pear\nfig\npear\nplum\nfig\n' > tmp/fruit
    $ tmp/main tmp/fruit
    pear
    fig
    plum

| Option | Meaning |
|-|-|
| `-o`, `--out OUT` | Save the result, all or nothing, in place of printing it. OUT may be the input itself |
| `-z`, `--zero-terminated` | Records end with NUL, and not with a newline |
| `-m`, `--memory SIZE` | About how much memory to use: 256M by default, and at least 16M |
| `-T`, `--temp-dir DIR` | Where to spill, in place of $TMPDIR or /tmp |
| `--stats` | Print the counts of records, drops, collisions and temporary bytes to standard error |

The input has to be a regular file, and mustn't change during the run. The exit code is 1 if a file can't be read or written, and 2 for a wrong command line. It knows nothing of CSV quoting, so don't use it on rows that have line breaks inside them.

## How it works
src/passes.stet runs four passes. The first three use all cores, and the last follows close behind the third, so that it copies the bytes that were read for the check.

1. **Fingerprint** (fingerprints.stet). Each record gets a fingerprint of 47 or 48 bits, which goes with its position to one of 128 or 256 partitions.
2. **Find suspects** (suspects.stet). A hash table pairs each repeated fingerprint with its original, which is the latest earlier record that has it. What doesn't fit in the table is partitioned again.
3. **Check** (verify.stet). The suspects are merged into position order a piece of the file at a time (pieces.stet), and their real bytes are compared with their originals'. Neighbors whose originals are neighbors too are compared as one stretch. Pieces whose originals are scattered are held in memory as a batch, and share one sweep over those (batches.stet).
4. **Copy** (survivors.stet). The pieces' drops make one rising stream, and the rest of the file is copied. A suspect that differed from its original is first compared with the other records that collided (collisions.stet). A task of its own writes the result (output.stet).

All that's spilled is a run of rising positions (runs.stet), in one unnamed file whose blocks are reused once they've been read (spill.stet).

These were measured on four cores with the default options, and with the result saved by `--out`. Each file is 24 exports, each of which repeats three quarters of the one before, with one row in a hundred edited. All but the last file were in the page cache.

| Input | Record size | Time | Memory | Temporary space |
|-|-|-|-|-|
| 3 GB, in the same order | 50 to 250 bytes | 1.5 s | 21 MB | 158 MB |
| 3 GB, each export shuffled | 50 to 250 bytes | 1.9 s | 169 MB | 158 MB |
| 3 GB, in the same order | 1 to 8 KB | 1.1 s | 22 MB | 4 MB |
| 30 GB, in the same order | 50 to 250 bytes | 40 s | 59 MB | 1.6 GB |

Repeats that come in their originals' order are checked by long reads, in little memory. Shuffled ones are fastest if an export fits in a batch: with `-m 64M`, the second file takes 2.6 s and 51 MB. With 32M or less there are no batches, so they can take a read each, and at 16M that file takes 20 s. Scattered reads are slower still if the file is larger than the page cache.

## What's proved
- The comparison of two stretches that are in memory calls them equal exactly when their bytes are. Giving it the right stretches is only tested.
- The comparison of two single records calls them identical exactly when their bytes are, however long they are and wherever the reads divide them, provided that the file doesn't change while it's read. It's used for a record that runs past the end of a piece, and for collisions.
- The code that compares suspects with their originals does nothing to any file but read it.
- The temporary file's allocator never hands out a block that's in use.

## What's only tested
**That a record is dropped only if an earlier one has the same bytes is tested, and not proved.** So is the rest: that positions are the starts of records, that they survive spilling and merging, that every repeat is found, and that the copy leaves out just what was marked and keeps the order. The whole is compared with a plain version, with fingerprints as short as 0 bits and with records that are crafted to collide in weaker hashes, and is run again on its own output. Tests also cover the temporary space, and a kill, a power cut or a failing disk during a save. Memory was measured by hand.

Every run checks that spilled positions rise, that no freed block is freed again, and that the input's size and modification time haven't changed.
