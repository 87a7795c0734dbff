# Notes

## Open questions
- **What is a record?** The spec doesn't say. Here it's a line, or with `-z` the bytes up to a NUL. A CSV row with a quoted line break is therefore several records, and one of them can be dropped by itself.
- **Is the terminator part of a record?** Here it isn't, so a last line with no newline is a repeat of an earlier line that has one, as it is for `sort -u`.

## Rules that must always hold
1. A record is dropped only when an earlier one has identical bytes, even if fingerprints collide.
2. Each record comes out once, so running the command on its own output removes nothing.
3. Survivors keep their original order, and their bytes.
4. Only fingerprints and positions are spilled, so temporary space is far smaller than the input when records are long.
5. Neither the file nor any one record has to fit in memory.
6. A run that fails says so, and never leaves half a result in the file that `--out` names.
