// Hunting on from an --opening.
import random
import server/scenarios {
  CommandResult, check_all_or_nothing, check_concurrent, read_file, run_command, write_file,
}
import ../helpers { cross, random_game }
import ../listing
import ../main { with_tool }
import ../puzzle { Puzzle }
import ../record { Record }
import ./runs { Attempt, cross_command, failure, saved_game, small_hunt }
import ./samples { dead_end_record, longest_diagram, longest_list }
import ./samples { longest_record, small_drawing, three_moves_diagram, three_moves_list }

// Returns how a hunt from this file is refused, having checked that it writes nothing.
fn refusal(contents: Str, options: Str = "") -> CommandResult {
  write_file("mine", contents)
  result = small_hunt("--opening mine --record new.json {options}")
  expect read_file("new.json") is none and read_file("mine") == contents
  result
}

test "a hunt keeps a list's moves, though a longer game begins otherwise" with scenarios {
  with_tool(() => {
    write_file("mine.txt", "# played by hand\n\n  -1,0   on 2,0 to -1,0  # to the left\n")
    result = small_hunt("--opening mine.txt --record best.json")
    expect result.exit_code == 0 and result.stdout == three_moves_diagram
    expect result.stderr.contains("found a game of 3 moves")
    expect run_command("moves best.json").stdout == three_moves_list
  })
}

test "a hunt improves a record's ending in place" with scenarios {
  with_tool(() => {
    write_file("best.json", dead_end_record)
    result = small_hunt("--opening best.json --keep 1 --record best.json")
    expect result.exit_code == 0 and result.stdout == longest_diagram
    expect read_file("best.json") == longest_record
  })
}

test "a hunt ends at once if the kept moves leave none, and still saves them" with scenarios {
  with_tool(() => {
    write_file("mine.txt", longest_list)
    expect small_hunt("--opening mine.txt --record best.json") == CommandResult {
      stdout: longest_diagram,
      stderr: "the kept moves leave no move on the paper, so there's nothing to search\n",
    }

    expect read_file("best.json") == longest_record and read_file("mine.txt") == longest_list
  })
}

test "a longer record is drawn, even if it begins differently" with scenarios {
  with_tool(() => {
    write_file("best.json", longest_record)
    write_file("mine.txt", "1. -1,0 on -1,0 to 2,0\n")
    result = small_hunt("--opening mine.txt --record best.json")
    expect result.exit_code == 0 and result.stdout == longest_diagram
    expect read_file("best.json") == longest_record
  })
}

test "the given game wins a tie with the hunt's own, and loses one to the record" with scenarios {
  (move, diagram) = each(
    ("1. -1,0 on -1,0 to 2,0\n", " 1---o---o---o\n"),
    ("1. 3,0 on 0,0 to 3,0\n", " o---o---o---1\n"),
  )

  with_tool(() => {
    write_file("dots", "ooo\n")
    write_file("mine.txt", move)
    hunt = "hunt --start dots --line 4 --playouts 3000 --searches 2 --seed 1"
      + " --opening mine.txt --keep 0"
    expect run_command(hunt).stdout == "{diagram}\n1 move, with touching lines of 4 dots\n"
    expect run_command("{hunt} --disjoint --record three.json").stdout
      == run_command("show three.json").stdout
    expect run_command("moves three.json").stdout == "1. 3,0 on 0,0 to 3,0\n"
  })
}

// With one playout, the hunt's own game is often the shortest of the three.
test "a hunt draws and saves the longest of the record, the given game and its own" (
  seed: Int,
  saved_length: u8,
  count: u8,
) with scenarios {
  saved = random_game(cross(4, false), seed +% 1, saved_length % 32)
  given = random_game(cross(4, false), seed, 35)
  keep = Int(count) % (given.length() + 1)
  with_tool(() => {
    hunt = cross_command(seed)
    write_file("kept", listing.write(given)[..keep].join("\n"))
    expect run_command("{hunt} --opening kept --record own").exit_code == 0
    own = saved_game("own")
    expect own.moves[..keep] == given.moves[..keep]

    write_file("given", Record.of(given).encode())
    write_file("best", Record.of(saved).encode())
    result = run_command("{hunt} --opening given --keep {keep} --record best")
    var expected = copy saved
    if given.length() > expected.length() { expected = given }
    if own.length() > expected.length() { expected = own }
    expect saved_game("best").moves == expected.moves
    expect result.exit_code == 0 and result.stdout == run_command("show best").stdout
  })
}

test "an opening is a record if it begins with a brace, after any blanks or mark" with scenarios {
  before = each("", " \t\r\n\n", "\u{feff}", "\u{feff}\r\n")
  with_tool(() => {
    write_file("mine", before + each(longest_record, longest_list, "# \{\n" + longest_list))
    expect small_hunt("--opening mine").stdout == longest_diagram
  })
}

test "a list with a byte-order mark counts from the dots, whatever the drawing's margins"
    with scenarios {
  (option, expected) = each(
    ("", " o---1---o---o---o---2---o\n\n2 moves, with touching lines of 4 dots\n"),
    ("--disjoint", " o---1---o---o   o       o\n\n1 move, with disjoint lines of 4 dots\n"),
  )

  (drawing, list) = ("\r\n .o.ooo o\r\n", "\u{feff}1. 1,0 on 0,0 to 3,0\r\n")
  with_tool(() => {
    write_file("start.txt", drawing)
    write_file("mine.txt", list)
    hunt = "hunt --start start.txt --line 4 --playouts 3000 --searches 2 --seed 1"
    result = run_command("{hunt} {option} --opening mine.txt")
    expect result.exit_code == 0 and result.stdout == expected
    expect read_file("start.txt") == drawing and read_file("mine.txt") == list
  })
}

test "a seed gives the same game from a list or a record, whatever order its dots are in" (
  seed: Int,
) with scenarios {
  given = random_game(cross(5), seed, 4)
  var dots = given.puzzle.start.keys(), rng = random.new(seed)
  rng.shuffle(edit dots)
  with_tool(() => {
    write_file("record", Record { ..Record.of(given), puzzle: Puzzle(dots, 5, true) }.encode())
    write_file("list", run_command("moves record").stdout)
    hunt = "hunt --playouts 3 --searches 2 --seed {seed}"
    from_list = run_command("{hunt} --opening list")
    expect from_list.exit_code == 0 and run_command("{hunt} --opening record") == from_list
    expect run_command("{hunt} --opening record --keep 0").stdout == run_command(hunt).stdout
  })
}

test "a bad game is refused, however few of its moves are kept" with scenarios {
  keep = each("", "--keep 0", "--keep 1", "--keep 99")
  with_tool(() => {
    clashing =
      "# the second move runs into the first\n1. 4,0 on 1,0 to 4,0\n" + "2. -1,0 on -1,0 to 2,0\n"
    expect refusal(clashing, keep)
      == failure(1, "mine: line 3: the move is illegal: its line runs into an earlier one")
    expect refusal(longest_list.replace("8.", "9."), keep)
      == failure(1, "mine: line 8: the move is numbered 9, but it's move 8")
    expect refusal(longest_list.replace("to 6,2", "to 7,2"), keep)
      == failure(1, "mine: line 8: the ends aren't those of a straight line of 4 dots")
    expect refusal("[]", keep)
      == failure(1, "mine: line 1: expected a move, such as 1. 4,0 on 0,0 to 4,0")

    expect refusal(dead_end_record.replace("south", "east"), keep)
      == failure(1, "mine: move 2 is illegal: its line passes through an empty point")
    expect refusal(dead_end_record.replace(`"length":2`, `"length":3`), keep)
      == failure(1, "mine: it states a length of 3, but lists 2")
    expect refusal(dead_end_record, "{keep} --disjoint")
      == failure(1, "mine: it's the record for other starting dots or rules")
    expect refusal(dead_end_record[..50], keep).exit_code == 1
  })
}

test "a missing opening, or a wrong --keep, is refused" with scenarios {
  with_tool(() => {
    expect refusal(dead_end_record, "--keep 3")
      == failure(2, "--keep is 3, but the game has 2 moves")
    expect refusal(dead_end_record, "--keep -1").exit_code == 2
    expect small_hunt("--keep 0 --record new.json").exit_code == 2
    expect small_hunt("--opening new.json --record new.json")
      == failure(2, `"new.json": no such file or folder`)
    expect read_file("new.json") is none
  })
}

test "a move past the paper's edge can be given, but not kept" with scenarios {
  with_tool(() => {
    write_file("dots", "ooo{".".repeat(60)}o\n")
    write_file("mine.txt", "1. -1,0 on -1,0 to 2,0\n")
    hunt = "hunt --start dots --line 4 --playouts 3000 --searches 2 --seed 1"
      + " --opening mine.txt --record best.json"
    expect run_command(hunt) == failure(2, "move 1 leaves the 64 by 64 paper, so it can't be kept")
    expect read_file("best.json") is none

    expect run_command("{hunt} --keep 0").stdout.starts_with(" 1---o---o---o")
    expect run_command("moves best.json").stdout == read_file("mine.txt")
  })
}

test "a list can't be its own record" with scenarios {
  with_tool(() => {
    write_file("mine", longest_list)
    result = small_hunt("--opening mine --record mine")
    expect result.exit_code == 1 and result.stdout == "" and read_file("mine") == longest_list
  })
}

test "whatever fails, a record that's improved in place is the old one or the new one"
    with scenarios {
  with_tool(() => {
    expect run_command(Attempt.short.command()).exit_code == 0

    // This lengthens that game, in the file that it reads it from.
    improving = "{cross_command(1, playouts: 20)} --opening best --keep 5 --record best"
    check_all_or_nothing(improving, reads: ["show best"])
  })
}

test "two hunts at once keep the longer of the games that they're given" with scenarios {
  with_tool(() => {
    write_file("start.txt", small_drawing)
    write_file("short", dead_end_record)
    write_file("long", longest_list)
    hunt = "hunt --start start.txt --line 4 --record best --opening"
    check_concurrent("{hunt} short", "{hunt} long", reads: ["moves best"])
  })
}
