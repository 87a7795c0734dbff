# Notes

## Open questions
- **What is a record?** The spec doesn't say. Here it's a line, or with `-z` the bytes up to a NUL. A CSV row with a quoted line break is therefore several records, and one of them can be dropped by itself.
- **Is the terminator part of a record?** Here it isn't, so a last line with no newline is a repeat of an earlier line that has one, as it is for `sort -u`.
- **Must the check end before the copy begins?** The spec says that the drops are "then" merged for a last copy. Here the copy follows the check through the file, which saves reading it again, and no byte is copied or dropped until its piece has been checked. Pieces are checked in position order, but within a piece or a batch the comparisons are grouped by where the originals are.
- **Should a run in place be refused while another program has the input open to write?** Here it isn't. As with `sed -i`, what that program writes after the run goes to the old file, and is lost. Only Linux could tell, and not on every disk.
- **Should the temporary file have checksums?** Here it has none, so a disk that gives back wrong bytes can leave a repeat in, with exit code 0. With one for each block, such a run would fail and name the cause.

## Rules that must always hold
1. A record is dropped only when an earlier one has identical bytes, even if fingerprints collide.
2. Each record comes out once, so running the command on its own output removes nothing.
3. Survivors keep their original order, and their bytes.
4. Only fingerprints and positions are spilled, so temporary space is far smaller than the input when records are long.
5. Neither the file nor any one record has to fit in memory.
6. A run that fails says so, and never leaves half a result in the file that `--out` names.

## Other rules
- Bytes are compared as they are. A CR before a newline, or a byte-order mark, is part of its record, and an empty line is a record like any other.
- A last record that has no terminator and survives is copied without one.
- A pipe is refused as the input, since reading it twice would mean spilling all of it.
- A run whose standard output is the input, as in `keepfirst FILE >> FILE`, is refused with exit code 1.
- If the input changes during a run, the run fails with exit code 1, and anything that it has printed should be discarded. A change that keeps both the size and the modification time isn't noticed.
- If `--out` is the input, by any name, the run also fails if the input is replaced or removed, and leaves it as it is. It looks last when the result is on the disk, so only a change in the instant before the rename is lost. With another output, a run goes on with the file that it opened.
- A temporary file that gives back wrong bytes can't lose a record. It can leave a repeat in, or fail the run, with a panic or a message that the input changed.
- If records average under about 8 bytes, the temporary file is larger than the input.
- `--memory` is a target. The index of spilled blocks is extra, at under 1% of the temporary space. The positions of records that collide are also kept in memory. At most one core is used for each 16M.
- Ctrl-C, SIGTERM and SIGHUP remove an unfinished `--out` file, and then end the program by that signal. That can take 2 s if the reader of its output has paused. A `kill -9` leaves a hidden file beside OUT, whose name ends in `.saving~`.
