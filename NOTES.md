# Notes

## Rules that must always hold
1. A record is kept whole or dropped whole, and is dropped only when an earlier whole record has identical bytes, even if fingerprints collide. With `--csv`, text inside a quoted field never counts as a record.
2. Each record is in the ordinary result once, so running the command on that, with the same options, removes nothing.
3. Survivors keep their original order, and their bytes.
4. Only fingerprints and positions are spilled, so temporary space is far smaller than the input when records are long. With `--csv` it goes by the number of rows, not of lines.
5. Neither the file nor any one record has to fit in memory, and the answer never depends on the memory or the number of cores.
6. A run that fails says so, and never leaves half a result in the file that `--out` names.
7. Each record of the file is either in the ordinary result or in the list that `--dropped` gives, and never in both, so their sizes add up to the file's.
8. Without `-z`, a file that starts with UTF-16's mark gives no output, and no file is changed.
9. Whatever the links and the temporary folder, a run changes the input only if `--out` names it, and never with `--dropped`. Its two exceptions are in the first line under "Other rules".
10. Nothing is written through a link that's under /tmp, $TMPDIR or the `-T` folder and leads outside all of them, since anyone may have planted it.

## Other rules
- The two exceptions to rule 9 are about streams that lead to the input. A wrong command line is reported before they're looked at, so its message can reach the input. And a stream isn't recognized as the input if the system won't let the program look up /dev/stdout or /dev/stderr.
- A run whose standard error is the input is refused even if it would have had nothing to say.
- A file that starts with UTF-16's mark is refused as that, in place of any message about an unclosed quote, or about the output being the input.
- With `--csv` the whole file is read once before the output or the temporary file is opened, so a fault in either is reported only after that.
- A record's terminator isn't part of it, so a last record with none repeats an earlier one that has one. Whether it's kept or listed, it's copied without one.
- In every format, bytes are compared as they are. A CR before a newline, or a byte-order mark that isn't refused, is part of its record, and an empty line is a record like any other.
- If `--out` is the input, by any name, the run fails with exit code 1 if the input is replaced or removed, and leaves it as it is. With another output, a run goes on with the file that it opened.
- A damaged temporary file that fails a run does so with a panic, or with a message that the input changed.
- `--memory` is a target. The index of spilled blocks is extra, at under 1% of the temporary space. The positions of records that collide are also kept in memory. At most one core is used for each 16M.
- Ctrl-C, SIGTERM and SIGHUP remove an unfinished `--out` file, and then end the program by that signal. That can take 2 s if the reader of its output has paused. Ctrl-\ (SIGQUIT) and `kill -9` may leave an unfinished hidden file beside OUT, which can be as large as the result, and whose name ends in `.saving~`.
