// The spec, in the slow and obvious way. It calls nothing of the program's, so no slip is in both.
// A file is first cut into records, each with its terminator, and the answers are made from those.

// The ordinary result: the first copy of each record.
pub fn plain_keep_first(records: [List<u8>], terminator: u8 = '\n') -> List<u8> {
  var seen = Set<List<u8>>(), output = List<u8>()
  for whole in records {
    record = whole.strip_suffix([terminator]) else whole[..]
    if not seen.has(record) { output.extend(whole) }
    seen.add(record)
  }

  output
}

// What --dropped lists: every copy but the first.
pub fn plain_repeats(records: [List<u8>], terminator: u8 = '\n') -> List<u8> {
  var copies = Map<List<u8>, Int>(), list = List<u8>()
  for whole in records {
    record = whole.strip_suffix([terminator]) else whole[..]
    copies.increment(record)
    if copies[record] > 1 { list.extend(whole) }
  }

  list
}

pub fn plain_lines(contents: [u8], terminator: u8 = '\n') -> List<List<u8>> {
  contents.split_inclusive(terminator).map(line => copy line)
}

// The rows have their newlines. If a quote is never closed, the last row is all that's left.
pub data PlainCsv { rows: List<List<u8>> = [], unclosed_line: Int? = none }

// The rules for rows, a field at a time.
pub fn plain_csv(contents: [u8], delimiter: u8 = ',') -> PlainCsv {
  var csv = PlainCsv {}, row_start = 0, at = 0
  while at < contents.size {
    if contents[at] == '"' {
      at = plain_closing_quote(contents, at) else {
        csv.unclosed_line = 1 + contents[..at].count(byte => byte == '\n')
        break
      }
    }

    while at < contents.size and contents[at] != delimiter and contents[at] != '\n' { at += 1 }
    if contents.get(at) == '\n' {
      csv.rows.push(contents[row_start..=at])
      row_start = at + 1
    }

    at += 1
  }

  if row_start < contents.size { csv.rows.push(contents[row_start..]) }
  csv
}

fn plain_closing_quote(contents: [u8], opening: Int) -> Int? {
  var at = opening + 1
  while at < contents.size {
    if contents[at..].starts_with(`""`) {
      at += 2
    } else if contents[at] == '"' {
      return at
    } else {
      at += 1
    }
  }

  none
}
