// These tests run the real main on a simulated machine.
import file_details
import io
import sim
import tasks
import server/scenarios {
  CommandResult, check_all_or_nothing, check_concurrent, main_host, read_file, run_command,
  start_command, write_file,
}
import ./plain { plain_keep_first, plain_lines, plain_repeats }

const list_message = "the output is the input. With --dropped, it has to be another file"

const utf16_message = "the input is UTF-16. Convert it to UTF-8 first, as iconv does"

fn with_tool(scene: fn()) {
  scenarios.run(main, autostart: false, files: [("in", "b\na\nb\nc\na\n"), ("out", "old")], scene)
}

fn failure(message: Str) -> CommandResult {
  CommandResult { exit_code: 1, stderr: "keepfirst: {message}\n" }
}

// What --stats prints for a small file.
fn stats(records: Int, dropped: Int) -> Text {
  "records: {records}\ndropped: {dropped}\ncollisions: 0\ntemporary bytes: 0\n"
}

fn expect_output(arguments: Str, contents: Str, expected: Str) {
  write_file("in", contents)
  expect run_command(arguments) == CommandResult { stdout: expected }
}

fn expect_saved(arguments: Str, expected: [u8]) {
  expect run_command("{arguments} -o out") == CommandResult {}
  expect scenarios.read_file_bytes("out") == expected
}

fn expect_wrong_line(arguments: Str, message: Str) {
  result = run_command(arguments)
  expect result.exit_code == 2 and result.stdout == "" and result.stderr.contains(message)
}

fn expect_refused_as_utf16(arguments: Str) {
  expect run_command("{arguments} -o out") == failure(utf16_message) and read_file("out") == "old"
}

fn starts_with_utf16_mark(contents: [u8]) -> Bool { contents.be16(0) is some(0xfffe | 0xfeff) }

// Each of the text's characters has to fit in one unit.
fn utf16(text: Str, is_big_endian: Bool) -> List<u8> {
  var bytes = List<u8>()
  for char in "\u{feff}{text}".chars {
    if is_big_endian { bytes.put_be16(u16(Int(char))) } else { bytes.put_le16(u16(Int(char))) }
  }

  bytes
}

// What another program can do to the input, and what that makes of it and of its result.
table Change | of_input: Str?       | of_result: Str? {
  append     | "b\na\nb\nc\na\nd\n" | "b\na\nc\nd\n"
  overwrite  | "d\na\nb\nc\na\n"    | "d\na\nc\n"
  cut        | "b\n"                | "b\n"
  replace    | "d\n"                | "d\n"
  remove     | none                 | none
}

fn Change.make(self) {
  match self {
    :append => io.append_lines("in", "d\n")
    :overwrite => io.open_to_write("in").write_at(0, "d")
    :cut => io.open_to_write("in").resize(2)
    :replace => io.save("in", "d\n")
    :remove => io.remove("in")
  }
}

// --- Which records are kept ---

test "each line comes out once, where it first appears" with scenarios {
  with_tool(() => {
    expect_output("in", "b\na\nb\nc\na\n", "b\na\nc\n")
    expect_output("in", "", "")
    expect_output("in", "\n\na\n\n", "\na\n")
    expect_output("in", "a\nb\na", "a\nb\n")
    expect_output("in", "a\na\nb", "a\nb")
    expect_output("in", "\u{feff}a\na\nA\na \na\r\na\r\n", "\u{feff}a\na\nA\na \na\r\n")
    expect_output("in", "b\na\r\nb\na\n\nA\n\na\r\nc", "b\na\r\na\n\nA\nc")
    expect_output("-z -m 16M in", "x\ny\0x\0\0x\ny\0\0y\0x", "x\ny\0x\0\0y\0")
    expect_output("-z in", "a\nb\0a\0a\nb\0b\0", "a\nb\0a\0b\0")
  })
}

test "the result and the list of any bytes match the plain version" (bytes: List<u8>, is_zero: Bool)
    with scenarios {
  set_time_limit(240s)
  contents = concat([bytes, "\n\0", bytes, "\0\n", bytes])
  (option, terminator) = if is_zero { ("-z", u8(0)) } else { ("", u8('\n')) }
  records = plain_lines(contents, terminator)
  with_tool(() => {
    write_file("in", contents)
    if starts_with_utf16_mark(contents) and not is_zero {
      expect_refused_as_utf16("in")
      expect_refused_as_utf16("--dropped in")
    } else {
      expect_saved("in {option}", plain_keep_first(records, terminator))
      write_file("out", "old")
      expect_saved("--dropped {option} in", plain_repeats(records, terminator))
    }
  })
}

test "blank lines and doubled rows among shuffled ones are repeats like any others" with scenarios {
  with_tool(() => {
    contents = "a\n\nb\n\nc\n\nc\n\na\n\nd\n\nb\n\n"
    expect_output("--dropped in", contents, "\n\nc\n\na\n\n\nb\n\n")
    stderr = stats(14, 9)
    expect run_command("--stats in") == CommandResult { stdout: "a\n\nb\nc\nd\n", stderr }

    row = "1,\"x\n\ny\""
    expect_output(
      "--csv -T . in",
      "{row}\n{row}\n\n2,z\n2,z\n\n2,z\n2,z\n\n3,w\n3,w\n\n{row}\n{row}",
      "{row}\n\n2,z\n3,w\n",
    )
  })
}

test "with --csv, a record is a row" with scenarios {
  with_tool(() => {
    expect_output(
      "--csv in",
      "1,\"say \"\"hi\"\"\n2,x\nbye\"\n2,x\n3,\"\"\n2,x\n4,\"\n2,x\n\"\n1,\"say \"\"hi\"\"\n2,x\nbye\"",
      "1,\"say \"\"hi\"\"\n2,x\nbye\"\n2,x\n3,\"\"\n4,\"\n2,x\n\"\n",
    )
    expect_output(
      "--csv in",
      "1,5\" disk\nx\nx\n2,\"a\"b\"c\nx\n3, \"d\nx\n4,\"C:\\\"\nx\n1,5\" disk\n",
      "1,5\" disk\nx\n2,\"a\"b\"c\n3, \"d\n4,\"C:\\\"\n",
    )
    expect_output(
      "--csv in",
      "a\r\n\"a\"\r\na\n\"b\r\nc\"\r\n\"b\nc\"\r\n\"b\r\nc\"\r\n\n\n\"d\nc\"",
      "a\r\n\"a\"\r\na\n\"b\r\nc\"\r\n\"b\nc\"\r\n\n\"d\nc\"",
    )
    expect_output(
      "--csv --delimiter tab in",
      "1\t\"a\nend\"\n2\tb,\"c\n3\t\"d\nend\"\n2\tb,\"c\n1\t\"a\nend\"\n",
      "1\t\"a\nend\"\n2\tb,\"c\n3\t\"d\nend\"\n",
    )
    expect_output("--csv in", "", "")
    expect_output("--csv in", "\u{feff}\"a\nb\nb\n", "\u{feff}\"a\nb\n")
    expect_output("in", "\"a\nb\nb\n", "\"a\nb\n")
  })
}

// --- The list of what would be dropped ---

test "--dropped lists every copy but the first, with its own bytes" with scenarios {
  with_tool(() => {
    expect_output("--dropped in", "a\r\n\na\n\nb\na\r\nb", "\na\r\nb")
    expect_output("--dropped in", "a\nb\nab", "")
    expect_output("--dropped in", "", "")
    expect_output("--dropped -z in", "a\nb\0a\0b\0a\nb\0a\0c", "a\nb\0a\0")
    expect_output(
      "--dropped --csv -d ';' in",
      "id;note\n1;\"a\nthanks\"\n2;\"b\nid;note\nthanks\"\nid;note\n1;\"a\nthanks\"\n3;c\n",
      "id;note\n1;\"a\nthanks\"\n",
    )
  })
}

test "the list can be saved, even if it's empty" with scenarios {
  with_tool(() => {
    out = each("out", "new")
    (contents, list) = each(("fig\npear\npear\nplum\nfig\n", "pear\nfig\n"), ("fig\n", ""))
    expect_output("--dropped --out {out} in", contents, "")
    expect read_file(out) == list and read_file("in") == contents
  })
}

// --- The counts, and runs in place ---

test "an empty file has no records" with scenarios {
  with_tool(() => {
    write_file("in", "")
    expect run_command("--stats in") == CommandResult { stderr: stats(0, 0) }
  })
}

test "--dropped has the counts of an ordinary run" with scenarios {
  with_tool(() => {
    write_file("in", "pear\nfig\nplum\nfig\npear\nkiwi\nfig\n")
    stderr = stats(7, 3)
    expect run_command("--dropped --stats in")
      == CommandResult { stdout: "fig\npear\nfig\n", stderr }
    expect run_command("--stats in") == CommandResult { stdout: "pear\nfig\nplum\nkiwi\n", stderr }
  })
}

test "the result can replace the input, and counts go to standard error" with scenarios {
  with_tool(() => {
    expect run_command("in -o in --stats -m 16M") == CommandResult { stderr: stats(5, 2) }
    expect read_file("in") == "b\na\nc\n"
  })
}

test "rows can replace the input, and are what's counted" with scenarios {
  with_tool(() => {
    write_file(
      "in",
      "id,note\n1,\"a\n\nthanks\"\n2,\"b\n\nthanks\"\nid,note\n2,\"b\n\nthanks\"\n3,c\n",
    )
    stdout = "id,note\n1,\"a\n\nthanks\"\n2,\"b\n\nthanks\"\n3,c\n"
    stderr = stats(6, 2)
    expect run_command("--csv --stats in") == CommandResult { stdout, stderr }
    expect run_command("--csv --stats in -o in") == CommandResult { stderr }
    expect read_file("in") == stdout
  })
}

test "a run in place leaves a file that a second run drops nothing from" with scenarios {
  with_tool(() => {
    write_file("in", "pear\nfig\npear\nplum\nfig")
    expect run_command("in -o in --stats") == CommandResult { stderr: stats(5, 2) }
    expect read_file("in") == "pear\nfig\nplum\n"
    expect run_command("in --stats")
      == CommandResult { stdout: "pear\nfig\nplum\n", stderr: stats(3, 0) }
  })
}

// --- Wrong command lines, and files that fail ---

test "a wrong delimiter, or options that don't go together, are a wrong command line"
    with scenarios {
  with_tool(() => {
    for value in ["", ",,", "TAB", `\t`, "é", "\"", "\r", "\n"] {
      expect_wrong_line("--csv in -d '{value}'", "one ASCII character")
    }

    expect_wrong_line("--csv -z in", "--csv can't be used with -z")
    expect_wrong_line("--delimiter ';' in", "--delimiter needs --csv")
    expect_wrong_line("-d , in", "--delimiter needs --csv")
  })
}

test "a failure says what's wrong, and leaves the output alone" with scenarios {
  with_tool(() => {
    expect run_command("x -o out") == failure(`"x": no such file or folder`)
    expect run_command(". -o out") == failure(`".": it's a folder`)
    expect run_command("in -T x -o out") == failure(`"x": no such file or folder`)
    for size in ["15M", "lots", "1000P"] {
      result = run_command("in -o out --memory {size}")
      expect result.exit_code == 2 and result.stderr.contains("at least 16M")
    }

    expect read_file("out") == "old"
  })
}

test "a reader that goes away ends the tool with 141" with scenarios {
  with_tool(() => {
    process = start_command("in")
    process.close_output()
    expect process.wait_for_exit(1m) == 141
  })
}

// --- Unclosed quotes ---

test "an unclosed quote is refused, and nothing is written" with scenarios {
  with_tool(() => {
    contents = "1;\"a\nb\"\n2;\"c\nd\";\"e\nf\"\"\n3;g\n"
    write_file("in", contents)
    for out in ["", "-o out", "-o new", "-o in"] {
      expect run_command("--csv -d ';' in {out}") == failure("unclosed quote on line 4")
    }

    expect read_file("in") == contents and read_file("out") == "old" and read_file("new") is none
  })
}

test "an unclosed quote is refused before anything is listed" with scenarios {
  with_tool(() => {
    write_file("in", "a\na\n1,\"b\n")
    for out in ["", "-o out"] {
      expect run_command("--dropped --csv in {out}") == failure("unclosed quote on line 3")
    }

    expect read_file("out") == "old"
  })
}

// --- UTF-16 ---

test "UTF-16 is refused, even ahead of an unclosed quote, and nothing is written" with scenarios {
  with_tool(() => {
    // 上 has a newline's byte in it. If it's big-endian, a ∀ after that opens a quoted field.
    contents = utf16(each("A上海\nB上海\nC\n", "", "a上∀"), each(false, true))
    write_file("in", contents)
    for options in ["", "--csv", "--dropped", "--csv --dropped --stats"] {
      for out in ["", "-o out", "-o new", "-o in"] {
        expect run_command("{options} in {out}") == failure(utf16_message)
      }
    }

    expect scenarios.read_file_bytes("in") == contents
    expect read_file("out") == "old" and read_file("new") is none
  })
}

test "only UTF-16's whole mark is refused, at the very start, and not with -z" with scenarios {
  set_time_limit(120s)
  with_tool(() => {
    bytes: List<u8> = [0xff, 0xfe, '\n', 0]
    start = List.filled_by(each(1, 2), _ => bytes[each(0..4)])
    marks: List<u8> = ['\n', 0xff, 0xfe, 0, 0xfe, 0xff]
    (option, terminator) = each(("", u8('\n')), ("--csv", u8('\n')), ("-z", u8(0)))
    for contents in [start, concat([start, marks, marks, marks])] {
      write_file("in", contents)
      write_file("out", "old")
      if starts_with_utf16_mark(contents) and option != "-z" {
        expect_refused_as_utf16("{option} in")
      } else {
        expect_saved("{option} in", plain_keep_first(plain_lines(contents, terminator), terminator))
      }
    }
  })
}

test "UTF-8's mark, and UTF-16 that has no mark, are ordinary bytes" with scenarios {
  with_tool(() => {
    expect_output(
      "in",
      "\u{feff}id\nA上海\nB上海\nid\nA上海\n\u{feff}id\nC\n",
      "\u{feff}id\nA上海\nB上海\nid\nC\n",
    )
    expect_output("--csv in", "ÿþ,1\nþÿ,2\nÿþ,1\n", "ÿþ,1\nþÿ,2\n")
    expect_output("in", "a\0\n\0b\0\n\0b\0\n\0", "a\0\n\0b\0\n\0")
  })
}

// --- The guard against writing into the input. test/run.sh and test/links.py try the streams ---

test "the list isn't saved over the input, by any name" with scenarios {
  with_tool(() => {
    main_host().run_function(() => { expect file_details.make_symlink("in", "link") succeeds })
    for arguments in ["in -o in", "in -o ./in", "in -o link", "link -o in", "--csv in -o in"] {
      expect run_command("--dropped {arguments}") == failure(list_message)
      expect read_file("in") == "b\na\nb\nc\na\n"
    }
  })
}

test "a list that was refused can still be printed" with scenarios {
  with_tool(() => {
    write_file("in", "pear\nfig\npear\nplum\nfig")
    expect run_command("--dropped in -o ./in") == failure(list_message)
    expect read_file("in") == "pear\nfig\npear\nplum\nfig"
    expect run_command("--dropped in") == CommandResult { stdout: "pear\nfig" }
  })
}

test "the list isn't saved over a file that takes the input's name, at any moment" with scenarios {
  with_tool(() => {
    for operation in 1..=40 {
      (result, made) = sim.pause_at_file_operation(
        operation,
        1m,
        () => run_command("--dropped in -o in"),
        _ => main_host().run_function(() => { expect io.save("in", "d\n") succeeds }),
      )

      if made is none { break }
      expect operation < 40  // So no operation is left out.
      expect result.exit_code == 1 and read_file("in") == "d\n"
    }
  })
}

// --- Crashes, and other programs that change the files ---

test "whatever fails, the output is the old file or the whole result" with scenarios {
  set_time_limit(120s)
  with_tool(
    () => check_all_or_nothing(
      each("in -o out", "in -o in", "--csv in -o in", "--dropped in -o out")
    )
  )
}

test "two runs at once act as if one ran after the other" with scenarios {
  with_tool(() => check_concurrent("in -o out", each("in -o out", "in -o in")))
}

test "if the input grows during a run, the run fails or saves a right result" with scenarios {
  with_tool(() => {
    operation = each(1..=40)
    (result, growth) = sim.pause_at_file_operation(
      operation,
      1m,
      () => run_command("in -o out"),
      _ => scenarios.main_host()
        .edit_disk(disk => disk.files.get_or_insert("in", []).extend("d\nb\n")),
    )

    if operation == 40 { expect growth is none }  // So no operation was left out.
    if result.exit_code == 0 {
      expect read_file("out") is some("b\na\nc\n" | "b\na\nc\nd\n")
    } else {
      expect result.exit_code == 1 and result.stderr.contains("changed")
      expect read_file("out") == "old"
    }
  })
}

test "a run in place doesn't save over a newer file that has taken the input's name"
    with scenarios {
  with_tool(() => {
    (result, _) = sim.pause_at_file_operation(
      10,
      1m,
      () => run_command("in -o in"),
      _ => main_host().run_function(() => { expect io.save("in", "d\n") succeeds }),
    )

    expect read_file("in") == "d\n"
    expect result == failure(`"in": it has changed since it was read`)
  })
}

test "a run in place loses no change to its input, until its last instant" with scenarios {
  set_time_limit(120s)
  with_tool(() => {
    (arguments, change) = (each("in -o in", "in -o link", "link -o in"), each(Change.all))
    main_host().run_function(() => { expect file_details.make_symlink("in", "link") succeeds })
    var losses = 0
    for operation in 1..=40 {
      write_file("in", "b\na\nb\nc\na\n")
      (result, made) = sim.pause_at_file_operation(
        operation,
        1m,
        () => run_command(arguments),
        _ => {
          _ = tasks.sleep(1s)  // So the change has a time of its own.
          main_host().run_function(() => { expect change.make() succeeds })
        },
      )

      if made is none { break }
      expect operation < 40  // So no operation is left out.
      left = read_file("in")
      if result.exit_code != 0 {
        expect result.exit_code == 1 and left == change.of_input
      } else if left == "b\na\nc\n" {
        losses += 1
      } else {
        expect left == change.of_result
          or scenarios.read_file_bytes("in")
            == change.of_input.map(text => plain_keep_first(plain_lines(text)))
      }
    }

    // A save ends with a sync and a rename of its own, and nothing can look at the file after those
    // have begun.
    expect losses <= 2
  })
}
