# Reviews

## 2027-01-07, at c1442b0
One bug, of speed. No wrong answer or lost record was seen, outside the gaps that are listed last.

### What was tried
All of it was with the built program, on four cores.
- 2,800 random files against a plain version in Python, each with and without `--dropped`: lines, `-z` and `--csv` with seven delimiters, stray and unclosed quotes, records that end at the edges of reads and pieces, and budgets from 16M to 4G. The output, the counts and an unclosed quote's line were always right.
- Large input: records of 5 GB, and 6 GB of shuffled rows with real collisions, whose result and list were compared record by record. Time and memory on up to 400 million records, in order, reversed, shuffled and skewed. Memory stayed within a quarter over `--memory`.
- The input as the output, by links, `..`, /dev/stdout, /dev/stdin and other descriptors. Pipes, closed and full streams, odd names, and a limit on file size.
- 1,200 runs whose input was cut, extended or overwritten at about the same time. Nearly all failed with "it has changed", and none panicked. The five that succeeded and were checked had the right answer for the file before or after the change.
- SIGINT and SIGTERM at several points of a run, and SIGHUP under `nohup`.

### Bug: a blank line after each row makes shuffled exports ten times slower
**Input.** 100 exports of the same 2 million rows, each in a new order, with a blank line after every row. Double-spaced exports and lists of paragraphs look like this. The file has 10.2 GB, and was in the page cache.

    import random, sys
    rows = [b"%049d\n\n" % i for i in range(2_000_000)]
    for export in range(100):
        random.shuffle(rows)
        sys.stdout.buffer.write(b"".join(rows))

Run `tmp/main FILE > /dev/null`.

**The right answer** is about 20 to 30 s. README.md says that shuffled exports share one sweep over their originals, and are fastest if an export fits in a batch, as these do without their blank lines. It warns of a read for each repeat only at 32M or less. The shuffling and the blank lines each cost little alone.

**What it did.** It took two minutes. The output was right.

| File | Time |
|-|-|
| Shuffled, without the blank lines | 11 s |
| In order, with the blank lines | 20 s |
| Shuffled, with the blank lines | 118 s |

With 30 exports (3 GB) it takes 35 s, against 3.4 s without the blank lines. `-m 4G` doesn't help (36 s), and `--dropped` (36 s) and `--csv` (46 s) are as slow. With a line of `--` as well as the blank one after each row, it takes 24 s.

### Known gaps, for the owner to decide
README.md or NOTES.md names each of these, so none counts as a bug. Each was tried, and could hurt a user.
1. **With `--csv`, an export that was cut inside a quoted field can cost a later row some of its text, with exit code 0.** In `1,"cut\n2,"Hi\nthanks\n\nthanks\nBo"\n`, the second `thanks` is dropped from row 2's note. `--dropped` does show it. Should text straight after a closing quote, as in `"Hi` here, bring a warning?
2. **A run in place loses what another program writes afterwards, if that has the file open.** After `exec 5>>f; tmp/main f -o f; echo late >&5`, the line `late` is nowhere, and nothing warns of it. Should such a run be refused?
3. **A run in place loses an edit that keeps the file's size and modification time.** Six bytes were overwritten during the copy, and the time was put back, as `cp -p` would. The run replaced the file without them, with exit code 0. Should it notice that too?
4. **A damaged temporary file can make the list too short, with exit code 0.** With 50 of its bytes changed during a run, `--dropped` left out 49 repeats, which a later ordinary run would drop unseen. Other damage ended in a panic, with nothing saved. Should the temporary file have checksums?
5. **Very short records need more temporary space than the input.** 600 MB of one-digit lines took 2.4 GB, in /tmp by default. Is that acceptable?
6. **`kill -9` leaves a hidden, unfinished `.saving~` file beside OUT,** which can be as large as the result. So does Ctrl-\\ (SIGQUIT), which NOTES.md doesn't mention. Is that acceptable?
