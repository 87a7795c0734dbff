import random
import ./helpers { CsvLetter, spell_csv }
import ./plain { plain_csv }

const commas = Format.csv(',')

// Finds the rows as a reader would that got `read_size` bytes at a time.
fn expect_plain_rows(contents: [u8], read_size: Size) {
  var rows = List<List<u8>>(), start = 0, at = 0, quoting = Quoting.may_open
  while at < contents.size {
    bytes = contents[at..].first_items(read_size)
    if commas.find_end(edit quoting, bytes) is some(end) {
      at += end + 1
      rows.push(contents[start..at])
      (start, quoting) = (at, :may_open)
    } else {
      at += bytes.size
    }
  }

  if start < contents.size { rows.push(contents[start..]) }
  expected = plain_csv(contents)
  expect rows == expected.rows
  expect (quoting is :quoted) == (expected.unclosed_line is not none)
  expect commas.quoting_after(:may_open, contents) == quoting
}

fn first_end(format: Format, contents: [u8]) -> Size? {
  var quoting = Quoting.may_open
  format.find_end(edit quoting, contents)
}

test "only a quote that starts a field hides newlines" {
  for row in ["\"a\nb\"", "a,\"\n\"", "\"a\"\"\n\"", "\"\"", "5\" disk", "\"a\"b\"c", "a, \"b"] {
    expect first_end(commas, "{row}\n\"\n") == row.size
  }

  for row in ["\"C:\\\"", "\r\"a", "\u{feff}\"a", "a;\"b"] {
    expect first_end(commas, "{row}\n\"\n") == row.size
  }

  expect first_end(:csv(';'), "a;\"b\n\"\n") == 6
  expect first_end(:lines('\n'), "\"a\nb\"\n") == 2
}

test "rows end where the plain version's do, wherever the reads divide them" (
  letters: List<CsvLetter>,
) {
  expect_plain_rows(spell_csv(letters), each(1, 3, 1000))
}

test "quotes of every kind are followed across the edge of a mask" {
  set_time_limit(120s)
  edge = List.filled_by(4, _ => each(CsvLetter.all).byte)
  expect_plain_rows(concat([each("a", "\""), "a".repeat(61), edge, "a\n".repeat(40)]), 1000)
}

test "long rows end where the plain version's do, however thick their quotes" (seed: u32) {
  var rng = random.new(seed)
  mix = CsvLetter.all.flat_map(letter => List.filled(1 << rng.below(6), letter.byte))
  expect_plain_rows(List.filled_by(600, _ => mix[rng.below(mix.size)]), 64 + rng.below(300))
}
