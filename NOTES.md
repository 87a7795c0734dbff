# Notes

## Rules that must always hold
1. A record is kept whole or dropped whole, and is dropped only when an earlier whole record has identical bytes, even if fingerprints collide. With `--csv`, text inside a quoted field never counts as a record.
2. Each record is in the ordinary result once, so running the command on that, with the same options, removes nothing.
3. Survivors keep their original order, and their bytes.
4. Only fingerprints and positions are spilled, so temporary space is far smaller than the input when records are long. With `--csv` it goes by the number of rows, not of lines.
5. Neither the file nor any one record has to fit in memory, and the answer never depends on the memory or the number of cores.
6. A run that fails says so, and never leaves half a result in the file that `--out` names.
7. Each record of the file is either in the ordinary result or in the list that `--dropped` gives, and never in both, so their sizes add up to the file's.
8. Without `-z`, a file that starts with UTF-16's mark gives no output, and no file is changed.
9. Whatever the links and the temporary folder, a run changes the input only if `--out` names it, and never with `--dropped`. This has two exceptions, which are the first of the other rules.
10. Nothing is written through a link that's under /tmp, $TMPDIR or the `-T` folder and leads outside all of them, since anyone may have planted it.

## Other rules
- A run whose standard output or standard error is the input is refused with exit code 1, and the second has no message, even if the run would have had nothing to say. The two exceptions to rule 9 are that a wrong command line is reported before the streams are looked at, and that a stream isn't noticed if the system won't let the program look up /dev/stdout or /dev/stderr.
- A record is a line, or with `-z` the bytes up to a NUL, or with `--csv` a row. Its terminator isn't part of it, so a last record with none repeats an earlier one that has one.
- A row ends at the first newline outside a quoted field. A field is quoted only if its very first byte is `"`, and then any `"` but `""` closes it. Any other quote is ordinary text.
- The delimiter is a comma, or the one ASCII character or `tab` that `-d` gives. Any other value, a quote, a CR, a newline, `-d` without `--csv`, and `--csv` with `-z` have exit code 2.
- With `--csv`, a file that ends inside a quoted field is refused with exit code 1, before any output. The message has "unclosed quote" and the line of the field's opening quote.
- Without `-z`, a file whose first two bytes are FF FE or FE FF is refused with exit code 1. The message has "UTF-16" and says to convert the file to UTF-8. It comes in place of one about an unclosed quote, or about the output being the input.
- The copy may follow close behind the check, but no byte is copied or dropped until its piece has been checked.
- Bytes are compared as they are. A CR before a newline, or a byte-order mark that isn't refused, is part of its record, and an empty line is a record like any other.
- A last record that has no terminator and survives is copied without one.
- `--dropped` gives a list in place of the ordinary result: every copy but the first, in the file's order, each with its own bytes and its terminator if it has one. An empty list is a success, and `--out` saves it too. `--stats` counts as in an ordinary run.
- `--dropped` never saves over the input. An `--out` that is the input, by any name, is refused with exit code 1, and the input is left as it is.
- A pipe is refused as the input, since reading it twice would mean spilling all of it.
- If the input changes during a run, the run fails with exit code 1, and anything that it has printed should be discarded. A change that keeps both the size and the modification time isn't noticed.
- If `--out` is the input, by any name, the run also fails if the input is replaced or removed, and leaves it as it is. It looks last when the result is on the disk, so only a change in the instant before the rename is lost. With another output, a run goes on with the file that it opened.
- A run in place isn't refused because another program has the input open. What that program writes after the run is lost.
- The temporary file has no checksums. One that gives back wrong bytes can't lose a record. It can leave a repeat in with exit code 0, or fail the run, with a panic or a message that the input changed.
- If records average under about 8 bytes, the temporary file is larger than the input.
- `--memory` is a target. The index of spilled blocks is extra, at under 1% of the temporary space. The positions of records that collide are also kept in memory. At most one core is used for each 16M.
- With `--csv` the whole file is read once before the output or the temporary file is opened, so a fault in either is reported only after that.
- Ctrl-C, SIGTERM and SIGHUP remove an unfinished `--out` file, and then end the program by that signal. That can take 2 s if the reader of its output has paused. Ctrl-\ (SIGQUIT) and `kill -9` may leave an unfinished hidden file beside OUT, whose name ends in `.saving~`.
