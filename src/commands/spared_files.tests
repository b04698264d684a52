// Which files a try may replace, and which it has to leave alone.
import file_details
import sim
import server/scenarios {
  main_host, read_file, read_file_bytes, run_command, start_command, write_file,
}
import ../main { with_tool }
import ./runs { Attempt, failure, not_a_list, row_of_four_hunt, saved_game, small_hunt }
import ./samples { dead_end_record, longest_list, longest_record, row_of_four_diagram }
import ./samples { row_of_four_list, row_of_three_record, small_drawing, three_moves_list }

fn as_utf16(ascii: Str) -> List<u8> {
  var contents: List<u8> = [0xff, 0xfe]
  for byte in ascii.bytes { contents.put_le16(u16(byte)) }
  contents
}

fn set_mode(path: Path, mode: Int) {
  main_host().edit_disk((edit disk) => {
    with Fs, Disk, FileInfo, FileControl = edit disk {
      file_details.chmod(path, mode) catch e { panic("{e}") }
    }
  })
}

// A line that a list may have. Its move needn't be legal, straight or rightly numbered.
type ListLine =
  | blank
  | comment(List<u8>)
  | move(number: i128?, points: [(i128, i128); 3], has_comment: Bool)

fn ListLine.written(self) -> List<u8> {
  match self {
    :blank => concat([" \t"])
    :comment(bytes) => concat([" #", bytes.filter(byte => byte is not '\n' | '\r')])
    :move(number, points, has_comment) => {
      written = points.map(((x, y)) => "{x},{y}")
      label = number.map(stated => "{stated}. ") else ""
      concat([
        "{label}{written[0]} on\t{written[1]}  to {written[2]}",
        if has_comment { "# \{" } else { "" },
      ])
    }
  }
}

// A line that no list has.
type OtherLine =
  | record
  | words(before: u8)
  | move_without(word: WordIndex)
  | move_with_letter(position: u8)

// Any word of a move but its number, which may be left out.
type WordIndex = Int where 1 <= it <= 5

fn OtherLine.written(self) -> List<u8> {
  move = "12. -4,10 on 0,10 to -4,10"
  match self {
    :record => concat([row_of_three_record])
    :words(before) => concat([if before == '#' { ['x'] } else { [before] }, "notes # to keep"])
    :move_without(word) => {
      var words = move.words().list()
      _ = words.remove(word)
      concat([words.join(" ")])
    }
    :move_with_letter(position) => {
      at = Int(position) % (move.size + 1)
      concat([move[..at], "x", move[at..]])
    }
  }
}

test "a try never replaces a record, even a damaged one" with scenarios {
  contents =
    each(longest_record, row_of_three_record, "\u{feff}\n {longest_record}", longest_record[..50])
  with_tool(() => {
    write_file("best.json", contents)
    expect small_hunt("--found best.json")
      == failure(2, "best.json: it's a record, so --found can't replace it")
    expect read_file("best.json") == contents
  })
}

test "a try doesn't replace a record with a comment or in UTF-16, or a page of notes"
    with scenarios {
  contents = each(
    concat(["# mine\n", longest_record]),
    as_utf16(longest_record),
    concat(["# Ideas\n\nStart on the left.\n"]),
  )

  with_tool(() => {
    write_file("old.json", contents)
    expect row_of_four_hunt("--found old.json --record new.json") == not_a_list("old.json")
    expect read_file_bytes("old.json") == contents and read_file("new.json") is none
  })
}

test "a record with a comment above it is neither replaced nor taken as an opening" with scenarios {
  with_tool(() => {
    expect row_of_four_hunt("--record best").exit_code == 0
    write_file("old.json", "# mine\n" + (read_file("best") else panic("no record")))
    expect row_of_four_hunt("--found old.json") == not_a_list("old.json")
    expect row_of_four_hunt("--opening old.json")
      == failure(1, "old.json: line 2: expected a move, such as 1. 4,0 on 0,0 to 4,0")
  })
}

test "a try replaces another puzzle's list, even an illegal one" with scenarios {
  with_tool(() => {
    write_file("mine.txt", "# mine\r\n1. 4,0 on 0,0 to 4,0\r\n")
    write_file(
      "try.txt",
      "# from another puzzle \{\r\n\r\n7. 9,9 on 9,9 to 9,6  # not legal here\r\n-1,2 on 2,2 to -1,2",
    )

    for options in ["--opening mine.txt --found try.txt", "--opening try.txt --keep 1"] {
      result = row_of_four_hunt(options)
      expect result.exit_code == 0 and result.stdout == row_of_four_diagram
      expect read_file("try.txt") == row_of_four_list
    }
  })
}

test "a list whose lines end in a bare CR is neither an opening nor replaced" with scenarios {
  contents = "# mine\r1. 4,0 on 0,0 to 4,0\r"
  with_tool(() => {
    write_file("cr.txt", contents)
    expect row_of_four_hunt("--opening cr.txt")
      == failure(1, "cr.txt: line 1: lines must end in LF or CRLF")
    expect row_of_four_hunt("--found cr.txt") == not_a_list("cr.txt")
    expect read_file("cr.txt") == contents
  })
}

test "a try replaces any list, and no file that has another kind of line" (
  before: List<ListLine>,
  other: OtherLine?,
  after: List<ListLine>,
  has_mark: Bool,
  is_crlf: Bool,
) with scenarios {
  var lines = before.map(line => line.written())
  if other is some(line) { lines.push(line.written()) }
  lines.append(after.map(line => line.written()))
  contents = concat([
    if has_mark { "\u{feff}" } else { "" },
    lines.join(if is_crlf { "\r\n" } else { "\n" }),
  ])

  with_tool(() => {
    write_file("mine", contents)
    result = row_of_four_hunt("--found mine")
    if other is none {
      expect result.exit_code == 0 and read_file("mine") == row_of_four_list
    } else {
      expect result.exit_code == 2 and read_file_bytes("mine") == contents
      expect result.stdout == "" and result.stderr.starts_with("morpion: mine: ")
    }
  })
}

test "a file that can't take a try is refused, before anything is searched or saved"
    with scenarios {
  (path, reason) = each(
    ("nowhere/try.txt", "no such file or folder"),
    ("tries", "it's a folder"),
    ("tries/old/try.txt", "it isn't a folder"),
    ("tries/old", "access is denied"),
    ("locked/try.txt", "access is denied"),
  )

  with_tool(() => {
    write_file("tries/old", longest_list)
    write_file("locked/other", "")
    set_mode("tries/old", 0o444)
    set_mode("locked", 0o555)

    result = small_hunt("--record new.json --found {path}")
    expect result == failure(2, "\"{path}\": {reason}")
    expect read_file("new.json") is none and read_file("tries/old") == longest_list
  })
}

test "a try can't go in the hunt's record or its start, however they're spelled" with scenarios {
  before = each("", "./")
  with_tool(() => {
    if each(false, true) { write_file("best", dead_end_record) }
    saved = read_file("best")
    expect small_hunt("--record best --found {before}best")
      == failure(2, "{before}best: --found and --record can't be the same file")
    expect small_hunt("--record best --found {before}start.txt")
      == failure(2, "{before}start.txt: --found and --start can't be the same file")
    expect read_file("best") == saved and read_file("start.txt") == small_drawing
  })
}

test "a hunt that's refused neither changes nor creates its try" with scenarios {
  (options, exit_code) = each(
    ("--levels 0", 2),
    ("--opening gone", 2),
    ("--opening three.json", 1),
    ("--opening mine --keep 9", 2),
    ("--record three.json", 1),
    ("--record nowhere/best", 2),
    ("--opening mine --record three.json", 1),
  )

  with_tool(() => {
    write_file("mine", longest_list)
    if each(false, true) { write_file("try", three_moves_list) }
    before = read_file("try")
    result = small_hunt("{options} --found try")
    expect result.exit_code == exit_code and result.stdout == "" and read_file("try") == before
  })
}

test "notes that appear during a hunt are left alone, and it still saves and draws" with scenarios {
  with_tool(() => {
    hunt = start_command("{Attempt.long.command()} --found mine")
    (_, is_during_hunt) = sim.pause_at_file_operation(
      each(1..=120),
      1s,
      () => hunt.wait_for_exit(15s),
      _ => {
        // Once the try's own write has begun, another program can't count on its lock.
        is_searching =
          hunt.stderr().contains("hunting with") and not hunt.stderr().contains("stopped")
        if is_searching { write_file("mine", "notes\n") }
        is_searching
      },
    )

    if is_during_hunt == true {
      expect hunt.exit_code() == 2 and read_file("mine") == "notes\n"
      expect hunt.stderr().ends_with(not_a_list("mine").stderr)
      expect hunt.stdout().ends_with(Attempt.long.ending())
        and saved_game("best").length() == Attempt.long.length
    }
  })
}

test "a try never replaces a record that another hunt starts meanwhile" with scenarios {
  with_tool(() => {
    (trying, recording) = sim.pause_at_file_operation(
      each(1..=60),
      1m,
      () => run_command(Attempt.medium.command("--found best")),
      _ => run_command(Attempt.long.command()),
    )

    if recording is some(result) and result.exit_code == 0 {
      expect trying.exit_code == 2 and saved_game("best").length() == Attempt.long.length
    } else {
      expect trying.exit_code == 0 and (read_file("best") else "").starts_with("1. ")
    }
  })
}
