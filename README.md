# keepfirst

Removes repeated lines from a file that's too large for memory, and leaves the first copy of each in its place. It spills only a fingerprint and a position for each record, which come to about 8 bytes.

Build it with `stet build`, which writes tmp/main.

    $ printf 'pear\nfig\npear\nplum\nfig\n' > tmp/fruit
    $ tmp/main tmp/fruit
    pear
    fig
    plum

| Option | Meaning |
|-|-|
| `-o`, `--out OUT` | Save the result, all or nothing, in place of printing it. OUT may be the input itself |
| `-z`, `--zero-terminated` | Records end with NUL, and not with a newline |
| `-m`, `--memory SIZE` | About how much memory to use: 256M by default, and at least 16M |
| `-T`, `--temp-dir DIR` | Where to spill, in place of $TMPDIR or /tmp |
| `--stats` | Print the counts of records, drops, collisions and temporary bytes to standard error |

The input has to be a regular file, and mustn't change during the run. The exit code is 1 if a file can't be read or written, and 2 for a wrong command line. It knows nothing of CSV quoting, so don't use it on rows that have line breaks inside them.

## How it works
src/passes.stet runs four passes, the first three on all cores.

1. **Fingerprint** (fingerprints.stet). Each record gets a 48-bit fingerprint, which goes with its position to one of 256 partitions.
2. **Find suspects** (suspects.stet). A hash table pairs each repeated fingerprint with its first position. What doesn't fit in the table is partitioned again.
3. **Check** (verify.stet). The suspects are merged into position order, and their real bytes are compared with their originals'. Any that differ go round again by themselves, with new fingerprints.
4. **Copy** (survivors.stet). The drops are merged into one rising stream, and the rest of the file is copied.

All that's spilled is a run of rising positions (runs.stet), in one unnamed file whose blocks are reused once they've been read (spill.stet).

These were measured on four cores with the default options, and with the output discarded. All but the last file were in the page cache.

| Input | Record size | Time | Memory | Temporary space |
|-|-|-|-|-|
| 4 GB of overlapping exports | 4,000 bytes | 1.2 s | 82 MB | 8 MB |
| 4 GB of overlapping exports | 100 bytes | 4.8 s | 111 MB | 319 MB |
| 2 GB of shuffled repeats | 100 bytes | 6.8 s | 176 MB | 159 MB |
| 30 GB of overlapping exports | 100 bytes | 49 s | 159 MB | 2.4 GB |

Repeats that come in their originals' order are checked by long reads. Shuffled ones can take a read each, which is slow if the file is larger than the page cache.

## What's proved
Provided that the file doesn't change while it's read:
- The comparison calls two records identical exactly when their bytes are, however long they are and wherever the reads divide them.
- A suspect is marked to be dropped only if the same bytes, with their terminator, are at an earlier position in the file. That doesn't depend on any fingerprint.

And the temporary file's allocator never hands out a block that's in use.

## What's only tested
The rest is tested: that positions are the starts of records, that they survive spilling and merging, that every repeat is found, and that the copy leaves out just what was marked and keeps the order. The whole is compared with a plain version, with fingerprints as short as 0 bits and with crafted collisions, and is run again on its own output. Tests also cover the temporary space, and a kill, a power cut or a failing disk during a save. Memory was measured by hand.

Every run checks that spilled positions rise, that no freed block is freed again, and that the input's size and modification time haven't changed.
