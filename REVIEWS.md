# Reviews

## 2027-01-07, at c1442b0
One bug, of speed. No wrong answer or lost record was seen, outside the gaps that are listed last.

### What was tried
All of it was with the built program, on four cores.
- 2,800 random files against a plain version in Python, each with and without `--dropped`: lines, `-z` and `--csv` with seven delimiters, stray and unclosed quotes, records that end at the edges of reads and pieces, and budgets from 16M to 4G. The output, the counts and an unclosed quote's line were always right.
- Large input: records of 5 GB, and 6 GB of shuffled rows with real collisions, whose result and list were compared record by record. Time and memory on up to 400 million records, in order, reversed, shuffled and skewed. Memory stayed within a quarter over `--memory`.
- The input as the output, by links, `..`, /dev/stdout, /dev/stdin and other descriptors. Pipes, closed and full streams, odd names, and a limit on file size.
- 1,200 runs whose input was cut, extended or overwritten at about the same time. Nearly all failed with "it has changed", and none panicked. The five that succeeded and were checked had the right answer for the file before or after the change.
- SIGINT and SIGTERM at several points of a run, and SIGHUP under `nohup`.

### Bug: a blank line after each row makes shuffled exports ten times slower
**Input.** 100 exports of the same 2 million rows, each in a new order, with a blank line after every row. Double-spaced exports and lists of paragraphs look like this. The file has 10.2 GB, and was in the page cache.

    import random, sys
    rows = [b"%049d\n\n" % i for i in range(2_000_000)]
    for export in range(100):
        random.shuffle(rows)
        sys.stdout.buffer.write(b"".join(rows))

Run `tmp/main FILE > /dev/null`.

**The right answer** is about 20 to 30 s. README.md says that shuffled exports share one sweep over their originals, and are fastest if an export fits in a batch, as these do without their blank lines. It warns of a read for each repeat only at 32M or less. The shuffling and the blank lines each cost little alone.

**What it did.** It took two minutes. The output was right.

| File | Time |
|-|-|
| Shuffled, without the blank lines | 11 s |
| In order, with the blank lines | 20 s |
| Shuffled, with the blank lines | 118 s |

With 30 exports (3 GB) it takes 35 s, against 3.4 s without the blank lines. `-m 4G` doesn't help (36 s), and `--dropped` (36 s) and `--csv` (46 s) are as slow. With a line of `--` as well as the blank one after each row, it takes 24 s.

### Known gaps, for the owner to decide
README.md or NOTES.md names each of these, so none counts as a bug. Each was tried, and could hurt a user.
1. **With `--csv`, an export that was cut inside a quoted field can cost a later row some of its text, with exit code 0.** In `1,"cut\n2,"Hi\nthanks\n\nthanks\nBo"\n`, the second `thanks` is dropped from row 2's note. `--dropped` does show it. Should text straight after a closing quote, as in `"Hi` here, bring a warning?
2. **A run in place loses what another program writes afterwards, if that has the file open.** After `exec 5>>f; tmp/main f -o f; echo late >&5`, the line `late` is nowhere, and nothing warns of it. Should such a run be refused?
3. **A run in place loses an edit that keeps the file's size and modification time.** Six bytes were overwritten during the copy, and the time was put back, as `cp -p` would. The run replaced the file without them, with exit code 0. Should it notice that too?
4. **A damaged temporary file can make the list too short, with exit code 0.** With 50 of its bytes changed during a run, `--dropped` left out 49 repeats, which a later ordinary run would drop unseen. Other damage ended in a panic, with nothing saved. Should the temporary file have checksums?
5. **Very short records need more temporary space than the input.** 600 MB of one-digit lines took 2.4 GB, in /tmp by default. Is that acceptable?
6. **`kill -9` leaves a hidden, unfinished `.saving~` file beside OUT,** which can be as large as the result. So does Ctrl-\\ (SIGQUIT), which NOTES.md doesn't mention. Is that acceptable?

## 2027-01-07, second review, at 497beaa
One new bug: some files that are reached through a link are refused. No wrong answer or lost record was seen, outside the gaps that are listed last. The code hasn't changed since the review above, so its bug is still open.

### What was tried
All of it was with the built program, on four cores with 24 GB of memory, in places where the review above didn't look.
- Files of 30 to 42 GB, which is larger than the page cache, checked by their counts and sizes. Shuffled exports of up to 1.25 GB each, and 2% of scattered repeats, took 42 to 59 s for 30 GB.
- 18 files of 3 GB against a plain version in C: exports that grow, are sorted by another key or are shuffled in part, and random and skewed repeats. Also 1 to 64 cores (by `STET_CORES`) with budgets from 33M to 1G, and batches of 2 GB with `-m 16G`. The output was always right, and the memory that was measured stayed within a quarter over `--memory`.
- Output to sockets, terminals, non-blocking streams and named pipes, and readers that paused for 400 s. A run that's stopped and continued again and again, and SIGTERM during a save through a link.
- Three runs at once, in place and to one OUT. The file always ended up right, and no `.saving~` file was left.
- A run in place keeps the file's permissions, owner and extended attributes, and works with dates from 1960 to 2440.
- Ways to spell the options, few free descriptors, and links in FILE, `--out`, `--temp-dir` and $TMPDIR.

### Bug: a link under the temporary folder is refused with "access is denied"
**Input.** The exports are on another disk, a link leads to them, and the user spills into the current folder. Start in an empty folder outside /tmp, with `keepfirst` as the built program.

    mkdir disk work
    printf 'a\nb\na\n' > disk/f
    ln -s ../disk work/data
    cd work
    keepfirst data/f -T .

**The right answer** is `a` and `b`, with exit code 0, which is what it gives without `-T .`, or for `../disk/f -T .`. The user may read the file, and it's a regular one. README.md has `-T` choose only where to spill, and neither it nor NOTES.md rules out links.

**What it did.** It gave no result, and had exit code 1. The message tells the user to edit package.stet:

    Limits: denied a read of "data/f", since a symbolic link leads it out of its folder, to "…/disk/f". To allow it, list the link itself in package.stet, …
    keepfirst: "data/f": access is denied

These were refused in the same way. Nothing was lost, and naming the real path works.
- **With no options at all,** a FILE that's a link in /tmp to a file elsewhere, or is under such a link to a folder: `d=$(mktemp -d); ln -s "$PWD/../disk/f" "$d/f"; keepfirst "$d/f"`.
- An OUT under such a link: `keepfirst ../disk/f -o data/out -T .`
- A `--temp-dir` or $TMPDIR that's a link in /tmp to a larger disk.
- A link under /tmp or $TMPDIR even when `-T` names another folder: `TMPDIR=. keepfirst data/f -T ../disk`.

One unlikely case does change the input. `keepfirst f -T /dev >> f` prints the same `Limits:` line about /dev/stdout, and then adds the result to `f`, with exit code 0. NOTES.md says that such a run is refused. With `-T /dev/shm` it is.

### More input that's slow
These may be the bug of the review above, so try them when that's fixed. The rows have 100 bytes, and the files were in the page cache.
- 15 shuffled exports that have each row twice running (3 GB) take 9.5 s, against 1.9 s for as many rows that aren't doubled.
- 100 million rows whose repeats are skewed as a log's are, so that row k has a chance of about 1/k (10 GB), take 35 s, and as long with `-m 4G`.

### Known gaps, for the owner to decide
These follow from README.md or NOTES.md, so neither counts as a bug. The six above still stand.
1. **A UTF-16 export can lose text from rows that aren't repeats, with exit code 0.** Bytes are compared as they are, and a character such as 上 has a newline's byte in it. In UTF-16 with a byte-order mark, the three different lines `A上海`, `B上海` and `C` come out as `A上海`, `B` and `C`. Spreadsheets save "Unicode text" that way. Should a file that starts with UTF-16's mark be refused, or bring a warning?
2. **A few scattered repeats take most of the time, once their originals don't fit in the page cache.** 40 GB of different rows took 46 s. With 2 GB of those rows added at the end in a random order, `--dropped` took 266 s, and read 136 GB from a disk that reads 1.7 GB a second. Is that acceptable, given that a slower disk would take far longer?
