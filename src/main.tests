// These tests run the real main on a simulated machine.
import file_details
import random
import sim
import unix { SignalKind }
import server/scenarios {
  CommandResult, DiskFault, HostProcess, check_all_or_nothing, check_concurrent,
}
import server/scenarios {
  main_host, read_file, read_file_bytes, run_command, start_command, write_file,
}
import ./game { Line, Move }
import ./helpers { cross, drawn, random_game }
import ./listing
import ./puzzle { Point }
import ./commands/runs { Attempt, cross_command, cross_ending, failure }
import ./commands/runs { not_a_list, row_of_four_hunt, saved_game, small_hunt }
import ./commands/samples {
  dead_end_diagram, dead_end_record, longest_diagram, longest_list, longest_record,
  row_of_four_diagram,
}
import ./commands/samples {
  row_of_four_list, row_of_three_record, small_drawing, small_puzzle, three_moves_diagram,
  three_moves_list,
}

// The machine starts with one file, which is the record for a row of three dots.
fn with_tool(scene: fn()) {
  scenarios.run(main, autostart: false, files: [("three.json", row_of_three_record)], scene)
}

test "show draws a record" with scenarios {
  with_tool(() => {
    expect run_command("show three.json")
      == CommandResult { stdout: " o---o---o---1\n\n1 move, with disjoint lines of 4 dots\n" }
  })
}

test "show says when a game isn't over" with scenarios {
  with_tool(() => {
    write_file(
      "open.json",
      row_of_three_record
        .replace(`"line_length":4`, `"line_length":2`)
        .replace(`"x":0,"y":0,"d`, `"x":2,"y":0,"d`),
    )
    expect run_command("show open.json").stdout
      .ends_with("The game could go on: it has 25 moves open.\n")
  })
}

test "moves lists a record's moves, and nothing else" with scenarios {
  with_tool(() => {
    write_file("best.json", longest_record)
    expect run_command("moves best.json") == CommandResult { stdout: longest_list }
    write_file("best.json", `{"length":0,` + small_puzzle + `,"moves":[]}`)
    expect run_command("moves best.json") == CommandResult {}
  })
}

test "show and moves refuse a record that's false, damaged or missing" with scenarios {
  command = each("show", "moves")
  with_tool(() => {
    write_file("bad", row_of_three_record.replace(`"length":1`, `"length":2`))
    expect run_command("{command} bad") == failure(1, "bad: it states a length of 2, but lists 1")
    write_file("bad", row_of_three_record.replace("east", "south"))
    expect run_command("{command} bad")
      == failure(1, "bad: move 1 is illegal: its line passes through an empty point")
    write_file("bad", "[]")
    expect run_command("{command} bad") == failure(1, "bad: it isn't a record: must be an object")
    expect run_command("{command} gone") == failure(2, `"gone": no such file or folder`)
  })
}

// Two rows of four dots, at y = 1 and 2, and a move that extends the upper one.
const margin_record = `{"length":1,"puzzle":{"line_length":5,"lines_may_touch":true,"start":[`
  + `{"x":0,"y":1},{"x":1,"y":1},{"x":2,"y":1},{"x":3,"y":1},`
  + `{"x":0,"y":2},{"x":1,"y":2},{"x":2,"y":2},{"x":3,"y":2}]},`
  + `"moves":[{"dot":{"x":4,"y":1},"line":{"x":0,"y":1,"direction":"east"}}]}`

const dotless_record =
  `{"length":0,"puzzle":{"line_length":5,"lines_may_touch":true,"start":[]},"moves":[]}`

test "every command refuses a record with a blank margin, or with no dots" with scenarios {
  hunt = "hunt --start dots --playouts 1"
  command = each("show", "moves", "{hunt} --record", "{hunt} --opening")
  (contents, reason) = each(
    (margin_record, "its starting dots' smallest x and smallest y must both be 0"),
    (dotless_record, "it has no starting dots"),
  )

  with_tool(() => {
    write_file("dots", "....\noooo\noooo\n")
    write_file("hand.json", contents)
    expect run_command("{command} hand.json") == failure(1, "hand.json: {reason}")
    expect read_file("hand.json") == contents
  })
}

test "a record needs no dot at 0,0" with scenarios {
  with_tool(() => {
    write_file(
      "slant.json",
      `{"length":1,"puzzle":{"line_length":5,"lines_may_touch":true,"start":[`
        + `{"x":3,"y":0},{"x":2,"y":1},{"x":1,"y":2},{"x":0,"y":3}]},`
        + `"moves":[{"dot":{"x":4,"y":-1},"line":{"x":0,"y":3,"direction":"northeast"}}]}`,
    )
    expect run_command("moves slant.json") == CommandResult { stdout: "1. 4,-1 on 0,3 to 4,-1\n" }
  })
}

test "hunt draws the best game for the dots and rules that it's given" with scenarios {
  with_tool(() => {
    write_file("dots", "o.ooo.o")
    hunt = "hunt --start dots --line 4 --playouts 20 --searches 2 --seed 1"
    expect run_command(hunt) == CommandResult {
      stdout: " o---2---o---o---o---1---o\n\n2 moves, with touching lines of 4 dots\n",
      stderr: "hunting with --seed 1 --searches 2\n"
        + "    0.0s  found a game of 2 moves\n"
        + "    0.0s  stopped after 40 playouts\n",
    }

    expect run_command("{hunt} --disjoint").stdout
      .ends_with("\n1 move, with disjoint lines of 4 dots\n")
  })
}

test "a hunt counts its playouts in good English" with scenarios {
  (count, words) = each((1, "1 playout"), (2, "2 playouts"), (1000, "1,000 playouts"))
  with_tool(() => {
    write_file("dots", "oooo")
    expect run_command("hunt --start dots --playouts {count} --searches 1").stderr
      .ends_with("stopped after {words}\n")
  })
}

test "a seed repeats a hunt" with scenarios {
  with_tool(() => {
    hunt = "hunt --playouts 5 --searches 2 --seed"
    expect run_command("{hunt} 1").stdout == run_command("{hunt} 1").stdout
    expect run_command("{hunt} 1").stdout != run_command("{hunt} 2").stdout
  })
}

test "hunt refuses a puzzle that it can't play" with scenarios {
  with_tool(() => {
    write_file("dots", "oo\no*")
    expect run_command("hunt --start dots")
      == failure(2, "dots: line 2: draw a dot as o, and a gap as a period or a space")
    write_file("dots", "...")
    expect run_command("hunt --start dots") == failure(2, "dots: there are no starting dots")
    write_file("dots", "o".repeat(65))
    expect run_command("hunt --start dots")
      == failure(2, "dots: the starting dots don't fit in 64 rows and 64 columns")
    expect run_command("hunt --start gone") == failure(2, `"gone": no such file or folder`)
    expect run_command("hunt --line 24")
      == failure(2, "the cross for lines of 24 is too large, so give a --start")
    for option in [
      "line 1", "line 65", "levels 0", "levels 256", "iterations 0", "searches 0", "playouts 0",
    ] {
      expect run_command("hunt --{option}").exit_code == 2
    }
  })
}

test "the record only gets longer, and each hunt draws it" (attempts: List<Attempt>)
    with scenarios {
  with_tool(() => {
    var longest = 0
    for attempt in attempts.first_items(4) {
      before = read_file("best")
      result = run_command(attempt.command())
      expect (read_file("best") != before) == (attempt.length > longest)
      longest = max(longest, attempt.length)
      expect result.stdout.ends_with(cross_ending(longest))
      expect run_command("show best") == CommandResult { stdout: result.stdout }
    }
  })
}

test "hunt leaves alone a file that it can't compare with" with scenarios {
  with_tool(() => {
    hunt = "hunt --start dots --playouts 1 --record three.json"
    other_puzzle = failure(1, "three.json: it's the record for other starting dots or rules")
    write_file("dots", "oooo")
    expect run_command("{hunt} --line 4 --disjoint") == other_puzzle
    write_file("dots", "ooo")
    expect run_command("{hunt} --line 4") == other_puzzle
    expect run_command("{hunt} --line 3 --disjoint") == other_puzzle
    expect read_file("three.json") == row_of_three_record

    for damaged in ["", row_of_three_record[..50], row_of_three_record.replace("east", "south")] {
      write_file("three.json", damaged)
      expect run_command("{hunt} --line 4 --disjoint").exit_code == 1
      expect read_file("three.json") == damaged
    }
  })
}

test "whatever fails, the record is the old one or the new one" with scenarios {
  with_tool(() => {
    expect run_command(Attempt.short.command()).exit_code == 0
    check_all_or_nothing(Attempt.long.command(), reads: ["show best"])
  })
}

test "two hunts at once keep the longer game" with scenarios {
  (first, second) = each((Attempt.medium, Attempt.long), (Attempt.long, Attempt.medium))
  with_tool(() => {
    expect run_command(Attempt.short.command()).exit_code == 0
    check_concurrent(first.command(), second.command(), reads: ["show best"])
  })
}

test "Ctrl-C ends a hunt that's waiting for a suspended hunt's lock" with scenarios {
  with_tool(() => {
    _ = sim.pause_at_file_operation(
      each(1..=20),
      1h,
      () => run_command(Attempt.short.command()),
      _ => {
        waiting = start_command(Attempt.long.command())
        if waiting.wait_for_exit(1s) is none { waiting.signal(:int) }
        expect waiting.wait_for_exit(1m) is not none
      },
    )
  })
}

// Signals a hunt just before each of its file operations in turn, as the disk takes on this fault.
fn signaled_hunt(fault: DiskFault, options: Str = "", last_operation: Int = 40) -> HostProcess {
  (operation, signal) = (each(1..=last_operation), each(SignalKind.int, :term, :hup))
  hunt = start_command("{Attempt.long.command()} {options}")
  (_, paused) = sim.pause_at_file_operation(
    operation,
    1s,
    () => hunt.wait_for_exit(15s),
    _ => {
      scenarios.set_disk_fault(fault, optional: true)
      hunt.signal(signal)
    },
  )

  if operation == 1 { expect paused is not none }
  if operation == last_operation { expect paused is none }  // So no operation was left out.
  hunt
}

test "a signal ends a hunt whose disk has stalled, and the game that it found is drawn"
    with scenarios {
  with_tool(() => {
    hunt = signaled_hunt(:stalled("."))
    expect hunt.exit_code() is not none
    expect hunt.stdout().contains("{Attempt.long.length} moves")
      == hunt.stderr().contains("found a game")
  })
}

test "a signal doesn't stop a hunt from saving its game on a slow disk" with scenarios {
  with_tool(() => {
    hunt = signaled_hunt(:slow(100ms))
    expect hunt.exit_code() == 0
    expect hunt.stdout().ends_with(Attempt.long.ending())
    expect run_command("show best") == CommandResult { stdout: hunt.stdout() }
  })
}

test "a hunt keeps a list's moves, though a longer game begins otherwise" with scenarios {
  with_tool(() => {
    write_file("mine.txt", "# played by hand\n\n  -1,0   on 2,0 to -1,0  # to the left\n")
    result = small_hunt("--opening mine.txt --record best.json")
    expect result.exit_code == 0 and result.stdout == three_moves_diagram
    expect result.stderr.contains("found a game of 3 moves")
    expect run_command("moves best.json").stdout == three_moves_list
  })
}

test "a hunt improves a record's ending in place" with scenarios {
  with_tool(() => {
    write_file("best.json", dead_end_record)
    result = small_hunt("--opening best.json --keep 1 --record best.json")
    expect result.exit_code == 0 and result.stdout == longest_diagram
    expect read_file("best.json") == longest_record
  })
}

test "a longer record is drawn, even if it begins differently" with scenarios {
  with_tool(() => {
    write_file("best.json", longest_record)
    write_file("mine.txt", "1. -1,0 on -1,0 to 2,0\n")
    result = small_hunt("--opening mine.txt --record best.json")
    expect result.exit_code == 0 and result.stdout == longest_diagram
    expect read_file("best.json") == longest_record
  })
}

test "the given game wins a tie with the hunt's own, and loses one to the record" with scenarios {
  (move, diagram) = each(
    ("1. -1,0 on -1,0 to 2,0\n", " 1---o---o---o\n"),
    ("1. 3,0 on 0,0 to 3,0\n", " o---o---o---1\n"),
  )

  with_tool(() => {
    write_file("dots", "ooo\n")
    write_file("mine.txt", move)
    hunt = "hunt --start dots --line 4 --playouts 3000 --searches 2 --seed 1"
      + " --opening mine.txt --keep 0"
    expect run_command(hunt).stdout == "{diagram}\n1 move, with touching lines of 4 dots\n"
    expect run_command("{hunt} --disjoint --record three.json").stdout
      == run_command("show three.json").stdout
    expect run_command("moves three.json").stdout == "1. 3,0 on 0,0 to 3,0\n"
  })
}

test "a hunt ends at once if the kept moves leave none, and still saves them" with scenarios {
  with_tool(() => {
    write_file("mine.txt", longest_list)
    expect small_hunt("--opening mine.txt --record best.json") == CommandResult {
      stdout: longest_diagram,
      stderr: "the kept moves leave no move on the paper, so there's nothing to search\n",
    }

    expect read_file("best.json") == longest_record and read_file("mine.txt") == longest_list
  })
}

test "an opening is a record if it begins with a brace, after any blanks or mark" with scenarios {
  before = each("", " \t\r\n\n", "\u{feff}", "\u{feff}\r\n")
  with_tool(() => {
    write_file("mine", before + each(longest_record, longest_list, "# \{\n" + longest_list))
    expect small_hunt("--opening mine").stdout == longest_diagram
  })
}

// Returns how a hunt from this file is refused, having checked that it writes nothing.
fn refusal(contents: Str, options: Str = "") -> CommandResult {
  write_file("mine", contents)
  result = small_hunt("--opening mine --record new.json {options}")
  expect read_file("new.json") is none and read_file("mine") == contents
  result
}

test "a bad game is refused, however few of its moves are kept" with scenarios {
  keep = each("", "--keep 0", "--keep 1", "--keep 99")
  with_tool(() => {
    clashing =
      "# the second move runs into the first\n1. 4,0 on 1,0 to 4,0\n" + "2. -1,0 on -1,0 to 2,0\n"
    expect refusal(clashing, keep)
      == failure(1, "mine: line 3: the move is illegal: its line runs into an earlier one")
    expect refusal(longest_list.replace("8.", "9."), keep)
      == failure(1, "mine: line 8: the move is numbered 9, but it's move 8")
    expect refusal(longest_list.replace("to 6,2", "to 7,2"), keep)
      == failure(1, "mine: line 8: the ends aren't those of a straight line of 4 dots")
    expect refusal("[]", keep)
      == failure(1, "mine: line 1: expected a move, such as 1. 4,0 on 0,0 to 4,0")

    expect refusal(dead_end_record.replace("south", "east"), keep)
      == failure(1, "mine: move 2 is illegal: its line passes through an empty point")
    expect refusal(dead_end_record.replace(`"length":2`, `"length":3`), keep)
      == failure(1, "mine: it states a length of 3, but lists 2")
    expect refusal(dead_end_record, "{keep} --disjoint")
      == failure(1, "mine: it's the record for other starting dots or rules")
    expect refusal(dead_end_record[..50], keep).exit_code == 1
  })
}

test "a missing opening, or a wrong --keep, is refused" with scenarios {
  with_tool(() => {
    expect refusal(dead_end_record, "--keep 3")
      == failure(2, "--keep is 3, but the game has 2 moves")
    expect refusal(dead_end_record, "--keep -1").exit_code == 2
    expect small_hunt("--keep 0 --record new.json").exit_code == 2
    expect small_hunt("--opening new.json --record new.json")
      == failure(2, `"new.json": no such file or folder`)
    expect read_file("new.json") is none
  })
}

test "a move past the paper's edge can be given, but not kept" with scenarios {
  with_tool(() => {
    write_file("dots", "ooo{".".repeat(60)}o\n")
    write_file("mine.txt", "1. -1,0 on -1,0 to 2,0\n")
    hunt = "hunt --start dots --line 4 --playouts 3000 --searches 2 --seed 1"
      + " --opening mine.txt --record best.json"
    expect run_command(hunt) == failure(2, "move 1 leaves the 64 by 64 paper, so it can't be kept")
    expect read_file("best.json") is none

    expect run_command("{hunt} --keep 0").stdout.starts_with(" 1---o---o---o")
    expect run_command("moves best.json").stdout == read_file("mine.txt")
  })
}

test "a list can't be its own record" with scenarios {
  with_tool(() => {
    write_file("mine", longest_list)
    result = small_hunt("--opening mine --record mine")
    expect result.exit_code == 1 and result.stdout == "" and read_file("mine") == longest_list
  })
}

test "a seed gives the same game from a list or a record, whatever order its dots are in" (
  seed: Int,
) with scenarios {
  given = random_game(cross(5), seed, 4)
  var dots = given.puzzle.start.keys(), rng = random.new(seed)
  rng.shuffle(edit dots)
  with_tool(() => {
    write_file("record", Record { ..Record.of(given), puzzle: Puzzle(dots, 5, true) }.encode())
    write_file("list", run_command("moves record").stdout)
    hunt = "hunt --playouts 3 --searches 2 --seed {seed}"
    from_list = run_command("{hunt} --opening list")
    expect from_list.exit_code == 0 and run_command("{hunt} --opening record") == from_list
    expect run_command("{hunt} --opening record --keep 0").stdout == run_command(hunt).stdout
  })
}

type Margin = Int where 0 <= it <= 2

// Returns a record of this game as another program might write it, with every point moved.
fn shifted_record(played: Game, across: Margin, down: Margin) -> List<u8> {
  start = Set.of(played.puzzle.start.map(dot => Point { x: dot.x + across, y: dot.y + down }))
  moves = played.moves.map(move => Move {
    dot: Point { x: move.dot.x + across, y: move.dot.y + down },
    line: Line { ..move.line, x: move.line.x + i32(across), y: move.line.y + i32(down) },
  })

  Record { length: moves.size, puzzle: Puzzle { ..played.puzzle, start }, moves }.encode()
}

test "if moves accepts a record, its list is the same game from a drawing of the same dots" (
  across: Margin,
  down: Margin,
  seed: Int,
) with scenarios {
  var rng = random.new(seed)
  rows = List.filled_by(4, _ => List.filled_by(4, _ => ["o", "o", "."][rng.below(3)]).join(""))
  drawing = rows.join("\n") + "o"
  played = random_game(drawn(drawing, 4), seed, 3)
  with_tool(() => {
    write_file("hand.json", shifted_record(played, across, down))
    listed = run_command("moves hand.json")
    if listed.exit_code == 0 {
      write_file("list", listed.stdout)
      write_file("dots", drawing)
      hunt = "hunt --start dots --line 4 --playouts 1 --searches 1 --opening list --record best"
      expect run_command(hunt).exit_code == 0
      expect saved_game("best").moves.first_items(played.length()) == played.moves
    }

    expect listed.exit_code == if across == 0 and down == 0 { 0 } else { 1 }
  })
}

// With one playout, the hunt's own game is often the shortest of the three.
test "a hunt draws and saves the longest of the record, the given game and its own" (
  seed: Int,
  saved_length: u8,
  count: u8,
) with scenarios {
  saved = random_game(cross(4, false), seed +% 1, saved_length % 32)
  given = random_game(cross(4, false), seed, 35)
  keep = Int(count) % (given.length() + 1)
  with_tool(() => {
    hunt = cross_command(seed)
    write_file("kept", listing.write(given)[..keep].join("\n"))
    expect run_command("{hunt} --opening kept --record own").exit_code == 0
    own = saved_game("own")
    expect own.moves[..keep] == given.moves[..keep]

    write_file("given", Record.of(given).encode())
    write_file("best", Record.of(saved).encode())
    result = run_command("{hunt} --opening given --keep {keep} --record best")
    var expected = copy saved
    if given.length() > expected.length() { expected = given }
    if own.length() > expected.length() { expected = own }
    expect saved_game("best").moves == expected.moves
    expect result.exit_code == 0 and result.stdout == run_command("show best").stdout
  })
}

test "whatever fails, a record that's improved in place is the old one or the new one"
    with scenarios {
  with_tool(() => {
    expect run_command(Attempt.short.command()).exit_code == 0

    // This lengthens that game, in the file that it reads it from.
    improving = "{cross_command(1, playouts: 20)} --opening best --keep 5 --record best"
    check_all_or_nothing(improving, reads: ["show best"])
  })
}

test "two hunts at once keep the longer of the games that they're given" with scenarios {
  with_tool(() => {
    write_file("start.txt", small_drawing)
    write_file("short", dead_end_record)
    write_file("long", longest_list)
    hunt = "hunt --start start.txt --line 4 --record best --opening"
    check_concurrent("{hunt} short", "{hunt} long", reads: ["moves best"])
  })
}

test "a try that falls short of the record replaces a longer list, and can be hunted from"
    with scenarios {
  with_tool(() => {
    write_file("best.json", longest_record)
    write_file("mine.txt", "1. -1,0 on -1,0 to 2,0\n")
    write_file("try.txt", longest_list)
    result = small_hunt("--opening mine.txt --record best.json --found try.txt")
    expect result.exit_code == 0 and result.stdout == longest_diagram
    expect read_file("best.json") == longest_record and read_file("try.txt") == three_moves_list

    expect small_hunt("--opening best.json --keep 9 --found try.txt")
      == failure(2, "--keep is 9, but the game has 8 moves")
    expect read_file("try.txt") == three_moves_list

    again = small_hunt("--opening try.txt --keep 3")
    expect again.exit_code == 0 and again.stdout == three_moves_diagram
  })
}

test "a try is the search's own game, though the given one wins their tie" with scenarios {
  with_tool(() => {
    write_file("dots", "ooo{".".repeat(60)}o\n")
    write_file("mine.txt", "1. -1,0 on -1,0 to 2,0\n")
    hunt = "hunt --start dots --line 4 --playouts 3000 --searches 2 --seed 1"
    ending = "o\n\n1 move, with touching lines of 4 dots\n"
    result = run_command("{hunt} --opening mine.txt --keep 0 --found try.txt")
    expect result.exit_code == 0 and result.stdout == " 1---o---o---o{" ".repeat(243)}{ending}"

    again = run_command("{hunt} --opening try.txt --keep 1")
    expect again.exit_code == 0 and again.stdout == " o---o---o---1{" ".repeat(239)}{ending}"
  })
}

test "a try is the kept moves if they leave nothing to search" with scenarios {
  with_tool(() => {
    write_file("mine.txt", "# stuck after two\n4,0 on 4,0 to 1,0\n4,4 on 4,1 to 4,4\n")
    for options in ["--opening mine.txt --found try.txt", "--opening try.txt --keep 2"] {
      result = small_hunt(options)
      expect result.exit_code == 0 and result.stdout == dead_end_diagram
      expect read_file("try.txt") == "1. 4,0 on 1,0 to 4,0\n2. 4,4 on 4,1 to 4,4\n"
    }
  })
}

test "a try has only the kept moves, if the given game can only go on past the paper"
    with scenarios {
  with_tool(() => {
    write_file("dots", "..o\n.o\no{"\n".repeat(61)}{".".repeat(63)}o\n")
    write_file("mine.txt", "1. 3,-1 on 0,2 to 3,-1\n")
    result = run_command("hunt --start dots --line 4 --opening mine.txt --keep 0 --found try")
    expect result.stderr.contains("nothing to search") and result.stdout.contains("\n1 move, with")
    expect result.exit_code == 0 and read_file("try") == ""
  })
}

test "a try with no moves is an empty file" with scenarios {
  with_tool(() => {
    write_file("dots", "o")
    if each(false, true) { write_file("try", longest_list) }
    hunt = "hunt --start dots --playouts 1"
    expect run_command("{hunt} --found try").exit_code == 0 and read_file("try") == ""
    expect run_command("{hunt} --opening try --found again").exit_code == 0
    expect read_file("again") == ""
  })
}

test "a try can replace the list that it started from" with scenarios {
  with_tool(() => {
    write_file("try.txt", longest_list)
    write_file("dots", small_drawing)
    hunt =
      "hunt --start dots --line 4 --playouts 1 --searches 1 --seed 1 --opening try.txt --keep 1"
    expect run_command("{hunt} --found other.txt").stdout == longest_diagram
    expect run_command("{hunt} --found try.txt").stdout == longest_diagram
    expect read_file("try.txt") == read_file("other.txt") and read_file("try.txt") != longest_list
  })
}

// A hunt that's given only the kept moves, and a new record, saves its own game there.
test "a try is the hunt's own game, whatever it had to beat, and changes nothing else" (
  seed: Int,
  saved_length: u8,
  count: u8,
) with scenarios {
  saved = Record.of(random_game(cross(4, false), seed +% 1, saved_length % 32)).encode()
  given = random_game(cross(4, false), seed, 35)
  keep = Int(count) % (given.length() + 1)
  with_tool(() => {
    hunt = cross_command(seed, playouts: 2, searches: 3)
    write_file("kept", listing.write(given)[..keep].join("\n"))
    expect run_command("{hunt} --opening kept --record own").exit_code == 0

    write_file("given", Record.of(given).encode())
    write_file("best", saved)
    write_file("same", saved)
    from_given = "{hunt} --opening given --keep {keep}"
    expect run_command("{from_given} --record best --found try")
      == run_command("{from_given} --record same")
    expect read_file("best") == read_file("same")
    expect read_file("try") == run_command("moves own").stdout
  })
}

test "a try never replaces a record, even a damaged one" with scenarios {
  contents =
    each(longest_record, row_of_three_record, "\u{feff}\n {longest_record}", longest_record[..50])
  with_tool(() => {
    write_file("best.json", contents)
    expect small_hunt("--found best.json")
      == failure(2, "best.json: it's a record, so --found can't replace it")
    expect read_file("best.json") == contents
  })
}

fn as_utf16(ascii: Str) -> List<u8> {
  var contents: List<u8> = [0xff, 0xfe]
  for byte in ascii.bytes { contents.put_le16(u16(byte)) }
  contents
}

test "a try doesn't replace a record with a comment or in UTF-16, or a page of notes"
    with scenarios {
  contents = each(
    concat(["# mine\n", longest_record]),
    as_utf16(longest_record),
    concat(["# Ideas\n\nStart on the left.\n"]),
  )

  with_tool(() => {
    write_file("old.json", contents)
    expect row_of_four_hunt("--found old.json --record new.json") == not_a_list("old.json")
    expect read_file_bytes("old.json") == contents and read_file("new.json") is none
  })
}

test "a record with a comment above it is neither replaced nor taken as an opening" with scenarios {
  with_tool(() => {
    expect row_of_four_hunt("--record best").exit_code == 0
    write_file("old.json", "# mine\n" + (read_file("best") else panic("no record")))
    expect row_of_four_hunt("--found old.json") == not_a_list("old.json")
    expect row_of_four_hunt("--opening old.json")
      == failure(1, "old.json: line 2: expected a move, such as 1. 4,0 on 0,0 to 4,0")
  })
}

test "a try replaces another puzzle's list, even an illegal one" with scenarios {
  with_tool(() => {
    write_file("mine.txt", "# mine\r\n1. 4,0 on 0,0 to 4,0\r\n")
    write_file(
      "try.txt",
      "# from another puzzle \{\r\n\r\n7. 9,9 on 9,9 to 9,6  # not legal here\r\n-1,2 on 2,2 to -1,2",
    )

    for options in ["--opening mine.txt --found try.txt", "--opening try.txt --keep 1"] {
      result = row_of_four_hunt(options)
      expect result.exit_code == 0 and result.stdout == row_of_four_diagram
      expect read_file("try.txt") == row_of_four_list
    }
  })
}

test "a list whose lines end in a bare CR is neither an opening nor replaced" with scenarios {
  contents = "# mine\r1. 4,0 on 0,0 to 4,0\r"
  with_tool(() => {
    write_file("cr.txt", contents)
    expect row_of_four_hunt("--opening cr.txt")
      == failure(1, "cr.txt: line 1: lines must end in LF or CRLF")
    expect row_of_four_hunt("--found cr.txt") == not_a_list("cr.txt")
    expect read_file("cr.txt") == contents
  })
}

// A line that a list may have. Its move needn't be legal, straight or rightly numbered.
type ListLine =
  | blank
  | comment(List<u8>)
  | move(number: i128?, points: [(i128, i128); 3], has_comment: Bool)

fn ListLine.written(self) -> List<u8> {
  match self {
    :blank => concat([" \t"])
    :comment(bytes) => concat([" #", bytes.filter(byte => byte is not '\n' | '\r')])
    :move(number, points, has_comment) => {
      written = points.map(((x, y)) => "{x},{y}")
      label = number.map(stated => "{stated}. ") else ""
      concat([
        "{label}{written[0]} on\t{written[1]}  to {written[2]}",
        if has_comment { "# \{" } else { "" },
      ])
    }
  }
}

// A line that no list has.
type OtherLine =
  | record
  | words(before: u8)
  | move_without(word: WordIndex)
  | move_with_letter(position: u8)

// Any word of a move but its number, which may be left out.
type WordIndex = Int where 1 <= it <= 5

fn OtherLine.written(self) -> List<u8> {
  move = "12. -4,10 on 0,10 to -4,10"
  match self {
    :record => concat([row_of_three_record])
    :words(before) => concat([if before == '#' { ['x'] } else { [before] }, "notes # to keep"])
    :move_without(word) => {
      var words = move.words().list()
      _ = words.remove(word)
      concat([words.join(" ")])
    }
    :move_with_letter(position) => {
      at = Int(position) % (move.size + 1)
      concat([move[..at], "x", move[at..]])
    }
  }
}

test "a try replaces any list, and no file that has another kind of line" (
  before: List<ListLine>,
  other: OtherLine?,
  after: List<ListLine>,
  has_mark: Bool,
  is_crlf: Bool,
) with scenarios {
  var lines = before.map(line => line.written())
  if other is some(line) { lines.push(line.written()) }
  lines.append(after.map(line => line.written()))
  contents = concat([
    if has_mark { "\u{feff}" } else { "" },
    lines.join(if is_crlf { "\r\n" } else { "\n" }),
  ])

  with_tool(() => {
    write_file("mine", contents)
    result = row_of_four_hunt("--found mine")
    if other is none {
      expect result.exit_code == 0 and read_file("mine") == row_of_four_list
    } else {
      expect result.exit_code == 2 and read_file_bytes("mine") == contents
      expect result.stdout == "" and result.stderr.starts_with("morpion: mine: ")
    }
  })
}

test "notes that appear during a hunt are left alone, and it still saves and draws" with scenarios {
  with_tool(() => {
    hunt = start_command("{Attempt.long.command()} --found mine")
    (_, is_during_hunt) = sim.pause_at_file_operation(
      each(1..=120),
      1s,
      () => hunt.wait_for_exit(15s),
      _ => {
        // Once the try's own write has begun, another program can't count on its lock.
        is_searching =
          hunt.stderr().contains("hunting with") and not hunt.stderr().contains("stopped")
        if is_searching { write_file("mine", "notes\n") }
        is_searching
      },
    )

    if is_during_hunt == true {
      expect hunt.exit_code() == 2 and read_file("mine") == "notes\n"
      expect hunt.stderr().ends_with(not_a_list("mine").stderr)
      expect hunt.stdout().ends_with(Attempt.long.ending())
        and saved_game("best").length() == Attempt.long.length
    }
  })
}

fn set_mode(path: Path, mode: Int) {
  main_host().edit_disk((edit disk) => {
    with Fs, Disk, FileInfo, FileControl = edit disk {
      file_details.chmod(path, mode) catch e { panic("{e}") }
    }
  })
}

test "a file that can't take a try is refused, before anything is searched or saved"
    with scenarios {
  (path, reason) = each(
    ("nowhere/try.txt", "no such file or folder"),
    ("tries", "it's a folder"),
    ("tries/old/try.txt", "it isn't a folder"),
    ("tries/old", "access is denied"),
    ("locked/try.txt", "access is denied"),
  )

  with_tool(() => {
    write_file("tries/old", longest_list)
    write_file("locked/other", "")
    set_mode("tries/old", 0o444)
    set_mode("locked", 0o555)

    result = small_hunt("--record new.json --found {path}")
    expect result == failure(2, "\"{path}\": {reason}")
    expect read_file("new.json") is none and read_file("tries/old") == longest_list
  })
}

test "a try can't go in the hunt's record or its start, however they're spelled" with scenarios {
  before = each("", "./")
  with_tool(() => {
    if each(false, true) { write_file("best", dead_end_record) }
    saved = read_file("best")
    expect small_hunt("--record best --found {before}best")
      == failure(2, "{before}best: --found and --record can't be the same file")
    expect small_hunt("--record best --found {before}start.txt")
      == failure(2, "{before}start.txt: --found and --start can't be the same file")
    expect read_file("best") == saved and read_file("start.txt") == small_drawing
  })
}

test "a hunt that's refused neither changes nor creates its try" with scenarios {
  (options, exit_code) = each(
    ("--levels 0", 2),
    ("--opening gone", 2),
    ("--opening three.json", 1),
    ("--opening mine --keep 9", 2),
    ("--record three.json", 1),
    ("--record nowhere/best", 2),
    ("--opening mine --record three.json", 1),
  )

  with_tool(() => {
    write_file("mine", longest_list)
    if each(false, true) { write_file("try", three_moves_list) }
    before = read_file("try")
    result = small_hunt("{options} --found try")
    expect result.exit_code == exit_code and result.stdout == "" and read_file("try") == before
  })
}

test "whatever fails, a try is the old list or the new one" with scenarios {
  with_tool(() => {
    if each(false, true) { write_file("try", longest_list) }
    check_all_or_nothing(Attempt.medium.command("--found try"))
  })
}

test "two hunts at once leave one of their tries" with scenarios {
  with_tool(() => {
    check_concurrent(Attempt.long.command("--found try"), Attempt.short.command("--found try"))
  })
}

test "a try never replaces a record that another hunt starts meanwhile" with scenarios {
  with_tool(() => {
    (trying, recording) = sim.pause_at_file_operation(
      each(1..=60),
      1m,
      () => run_command(Attempt.medium.command("--found best")),
      _ => run_command(Attempt.long.command()),
    )

    if recording is some(result) and result.exit_code == 0 {
      expect trying.exit_code == 2 and saved_game("best").length() == Attempt.long.length
    } else {
      expect trying.exit_code == 0 and (read_file("best") else "").starts_with("1. ")
    }
  })
}

// Checks that the try is the game of `Attempt.long`. That's played again into a record of its own,
// since the first hunt's may be on a stalled disk, or hold another game.
fn expect_long_try() {
  expect run_command(Attempt.long.command("--record again")).exit_code == 0
  expect read_file("tries/try") == run_command("moves again").stdout
}

test "a hunt that's ended by a signal writes its try, even on a slow disk" with scenarios {
  with_tool(() => {
    write_file("tries/try", longest_list)
    hunt = signaled_hunt(:slow(100ms), "--found tries/try", 120)
    expect hunt.exit_code() == 0 and hunt.stdout().ends_with(Attempt.long.ending())
    expect_long_try()
  })
}

test "a hunt that gives up on its record still writes its try, if it searched" with scenarios {
  with_tool(() => {
    write_file("tries/try", longest_list)
    expect run_command(Attempt.short.command()).exit_code == 0
    hunt = signaled_hunt(:stalled("best"), "--found tries/try", 120)
    expect hunt.exit_code() is not none
    if hunt.stderr().contains("hunting with") {
      expect hunt.stdout().ends_with(Attempt.long.ending())
      expect_long_try()
    } else {
      expect hunt.stdout() == "" and read_file("tries/try") == longest_list
    }
  })
}

test "a hunt that gives up on its try still saves and draws, and exits with 2" with scenarios {
  with_tool(() => {
    write_file("tries/try", longest_list)
    hunt = signaled_hunt(:stalled("tries"), "--found tries/try", 120)
    expect hunt.exit_code() is not none
    if hunt.stderr().contains("hunting with") {
      is_late = hunt.stderr().ends_with("morpion: tries/try: gave up waiting to save it\n")
      expect hunt.exit_code() == if is_late { 2 } else { 0 }
      expect hunt.stdout().ends_with(Attempt.long.ending())
        and saved_game("best").length() == Attempt.long.length
    }
  })
}

// The first two moves on a square of four dots, for touching lines of three.
const unfinished_record = `{"length":2,"puzzle":{"line_length":3,"lines_may_touch":true,"start":[`
  + `{"x":0,"y":0},{"x":1,"y":0},{"x":0,"y":1},{"x":1,"y":1}]},"moves":[`
  + `{"dot":{"x":2,"y":2},"line":{"x":0,"y":0,"direction":"southeast"}},`
  + `{"dot":{"x":-1,"y":2},"line":{"x":-1,"y":2,"direction":"northeast"}}]}`
  + "\n"

const unfinished_diagram = """
       o   o
         X
       o   o
     /       \\
   2           1

  2 moves, with touching lines of 3 dots
  The game could go on: it has 8 moves open.

  """

test "a record outlasts a hunt by other rules, and one that would write its try there"
    with scenarios {
  with_tool(() => {
    write_file("open.json", unfinished_record)
    write_file("start.txt", "oo\noo\n")
    expect run_command("show open.json") == CommandResult { stdout: unfinished_diagram }

    hunt = "hunt --start start.txt --line 3 --playouts 3000 --searches 2 --seed 1"
    expect run_command("{hunt} --disjoint --record open.json")
      == failure(1, "open.json: it's the record for other starting dots or rules")
    expect run_command("{hunt} --found open.json")
      == failure(2, "open.json: it's a record, so --found can't replace it")

    expect read_file("open.json") == unfinished_record and read_file("start.txt") == "oo\noo\n"
    expect run_command("show open.json") == CommandResult { stdout: unfinished_diagram }
  })
}

test "a list with a byte-order mark counts from the dots, whatever the drawing's margins"
    with scenarios {
  (option, expected) = each(
    ("", " o---1---o---o---o---2---o\n\n2 moves, with touching lines of 4 dots\n"),
    ("--disjoint", " o---1---o---o   o       o\n\n1 move, with disjoint lines of 4 dots\n"),
  )

  (drawing, list) = ("\r\n .o.ooo o\r\n", "\u{feff}1. 1,0 on 0,0 to 3,0\r\n")
  with_tool(() => {
    write_file("start.txt", drawing)
    write_file("mine.txt", list)
    hunt = "hunt --start start.txt --line 4 --playouts 3000 --searches 2 --seed 1"
    result = run_command("{hunt} {option} --opening mine.txt")
    expect result.exit_code == 0 and result.stdout == expected
    expect read_file("start.txt") == drawing and read_file("mine.txt") == list
  })
}

test "show refuses a record of legal moves that overstates its length" with scenarios {
  contents = `{"length":3,"puzzle":{"line_length":4,"lines_may_touch":true,"start":[`
    + `{"x":0,"y":0},{"x":2,"y":0},{"x":3,"y":0},{"x":4,"y":0},{"x":6,"y":0}]},"moves":[`
    + `{"dot":{"x":1,"y":0},"line":{"x":0,"y":0,"direction":"east"}},`
    + `{"dot":{"x":5,"y":0},"line":{"x":3,"y":0,"direction":"east"}}]}`
    + "\n"

  with_tool(() => {
    write_file("false.json", contents)
    expect run_command("show false.json")
      == failure(1, "false.json: it states a length of 3, but lists 2")
    expect read_file("false.json") == contents
  })
}

test "a drawing is refused at the line that has another symbol" with scenarios {
  with_tool(() => {
    write_file("start.txt", "oooo\noxoo\n")
    expect run_command("hunt --start start.txt --playouts 3000 --searches 2 --seed 1")
      == failure(2, "start.txt: line 2: draw a dot as o, and a gap as a period or a space")
    expect read_file("start.txt") == "oooo\noxoo\n"
  })
}
