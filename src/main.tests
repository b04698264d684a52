// These tests run the real main on a simulated machine.
import sim
import unix { SignalKind }
import server/scenarios {
  CommandResult, DiskFault, HostProcess, check_all_or_nothing, check_concurrent,
}
import server/scenarios { read_file, run_command, start_command, write_file }

// One move on a row of three dots, which leaves no other.
const row_record = `{"length":1,"puzzle":{"line_length":4,"lines_may_touch":false,"start":[`
  + `{"x":0,"y":0},{"x":1,"y":0},{"x":2,"y":0}]},`
  + `"moves":[{"dot":{"x":3,"y":0},"line":{"x":0,"y":0,"direction":"east"}}]}`

// Nine starting dots, for touching lines of four, and the longest game that they have.
const small_puzzle = `"puzzle":{"line_length":4,"lines_may_touch":true,"start":[`
  + `{"x":0,"y":0},{"x":1,"y":0},{"x":2,"y":0},{"x":3,"y":0},{"x":4,"y":1},`
  + `{"x":0,"y":2},{"x":1,"y":2},{"x":4,"y":2},{"x":4,"y":3}]}`

const longest_record = `{"length":8,`
  + small_puzzle
  + `,"moves":[`
  + `{"dot":{"x":4,"y":0},"line":{"x":1,"y":0,"direction":"east"}},`
  + `{"dot":{"x":4,"y":-1},"line":{"x":4,"y":-1,"direction":"south"}},`
  + `{"dot":{"x":2,"y":1},"line":{"x":1,"y":2,"direction":"northeast"}},`
  + `{"dot":{"x":3,"y":2},"line":{"x":1,"y":0,"direction":"southeast"}},`
  + `{"dot":{"x":2,"y":2},"line":{"x":0,"y":2,"direction":"east"}},`
  + `{"dot":{"x":2,"y":-1},"line":{"x":2,"y":-1,"direction":"south"}},`
  + `{"dot":{"x":5,"y":2},"line":{"x":2,"y":-1,"direction":"southeast"}},`
  + `{"dot":{"x":6,"y":2},"line":{"x":3,"y":2,"direction":"east"}}]}`
  + "\n"

const longest_list = """
  1. 4,0 on 1,0 to 4,0
  2. 4,-1 on 4,-1 to 4,2
  3. 2,1 on 1,2 to 4,-1
  4. 3,2 on 1,0 to 4,3
  5. 2,2 on 0,2 to 3,2
  6. 2,-1 on 2,-1 to 2,2
  7. 5,2 on 2,-1 to 5,2
  8. 6,2 on 3,2 to 6,2

  """

fn with_tool(scene: fn()) {
  scenarios.run(main, autostart: false, files: [("row.json", row_record)], scene)
}

fn failure(exit_code: Int, message: Str) -> CommandResult {
  CommandResult { exit_code, stderr: "morpion: {message}\n" }
}

test "show draws a record" with scenarios {
  with_tool(() => {
    expect run_command("show row.json")
      == CommandResult { stdout: " o---o---o---1\n\n1 move, with disjoint lines of 4 dots\n" }
  })
}

test "show says when a game isn't over" with scenarios {
  with_tool(() => {
    write_file(
      "open.json",
      row_record
        .replace(`"line_length":4`, `"line_length":2`)
        .replace(`"x":0,"y":0,"d`, `"x":2,"y":0,"d`),
    )
    expect run_command("show open.json").stdout
      .ends_with("The game could go on: it has 25 moves open.\n")
  })
}

test "moves lists a record's moves, and nothing else" with scenarios {
  with_tool(() => {
    write_file("best.json", longest_record)
    expect run_command("moves best.json") == CommandResult { stdout: longest_list }
    write_file("best.json", `{"length":0,` + small_puzzle + `,"moves":[]}`)
    expect run_command("moves best.json") == CommandResult {}
  })
}

test "show and moves refuse a record that's false, damaged or missing" with scenarios {
  command = each("show", "moves")
  with_tool(() => {
    write_file("bad", row_record.replace(`"length":1`, `"length":2`))
    expect run_command("{command} bad") == failure(1, "bad: it states a length of 2, but lists 1")
    write_file("bad", row_record.replace("east", "south"))
    expect run_command("{command} bad")
      == failure(1, "bad: move 1 is illegal: its line passes through an empty point")
    write_file("bad", "[]")
    expect run_command("{command} bad") == failure(1, "bad: it isn't a record: must be an object")
    expect run_command("{command} gone") == failure(2, `"gone": no such file or folder`)
  })
}

test "hunt draws the best game for the dots and rules that it's given" with scenarios {
  with_tool(() => {
    write_file("dots", "o.ooo.o")
    hunt = "hunt --start dots --line 4 --playouts 20 --searches 2 --seed 1"
    expect run_command(hunt) == CommandResult {
      stdout: " o---2---o---o---o---1---o\n\n2 moves, with touching lines of 4 dots\n",
      stderr: "hunting with --seed 1 --searches 2\n"
        + "    0.0s  found a game of 2 moves\n"
        + "    0.0s  stopped after 40 playouts\n",
    }

    expect run_command("{hunt} --disjoint").stdout
      .ends_with("\n1 move, with disjoint lines of 4 dots\n")
  })
}

test "a seed repeats a hunt" with scenarios {
  with_tool(() => {
    hunt = "hunt --playouts 5 --searches 2 --seed"
    expect run_command("{hunt} 1").stdout == run_command("{hunt} 1").stdout
    expect run_command("{hunt} 1").stdout != run_command("{hunt} 2").stdout
  })
}

test "hunt refuses a puzzle that it can't play" with scenarios {
  with_tool(() => {
    write_file("dots", "oo\no*")
    expect run_command("hunt --start dots")
      == failure(2, "dots: line 2: draw a dot as o, and a gap as a period or a space")
    write_file("dots", "...")
    expect run_command("hunt --start dots") == failure(2, "dots: there are no starting dots")
    write_file("dots", "o".repeat(65))
    expect run_command("hunt --start dots")
      == failure(2, "dots: the starting dots don't fit in 64 rows and 64 columns")
    expect run_command("hunt --start gone") == failure(2, `"gone": no such file or folder`)
    expect run_command("hunt --line 24")
      == failure(2, "the cross for lines of 24 is too large, so give a --start")
    for option in [
      "line 1", "line 65", "levels 0", "levels 256", "iterations 0", "searches 0", "playouts 0",
    ] {
      expect run_command("hunt --{option}").exit_code == 2
    }
  })
}

// Each of these plays one random game on the small cross, and keeps its record in the same file.
table Attempt | seed: Int | length: Int {
  short       | 3         | 20
  medium      | 1         | 24
  also_medium | 4         | 24
  long        | 6         | 26
}

fn Attempt.command(self) -> Text {
  "hunt --line 4 --disjoint --playouts 1 --searches 1 --seed {@seed} --record best"
}

test "the record only gets longer, and each hunt draws it" (attempts: List<Attempt>)
    with scenarios {
  with_tool(() => {
    var longest = 0
    for attempt in attempts.first_items(4) {
      before = read_file("best")
      result = run_command(attempt.command())
      expect (read_file("best") != before) == (attempt.length > longest)
      longest = max(longest, attempt.length)
      expect result.stdout.ends_with("\n{longest} moves, with disjoint lines of 4 dots\n")
      expect run_command("show best") == CommandResult { stdout: result.stdout }
    }
  })
}

test "hunt leaves alone a file that it can't compare with" with scenarios {
  with_tool(() => {
    hunt = "hunt --start dots --playouts 1 --record row.json"
    other_puzzle = failure(1, "row.json: it's the record for other starting dots or rules")
    write_file("dots", "oooo")
    expect run_command("{hunt} --line 4 --disjoint") == other_puzzle
    write_file("dots", "ooo")
    expect run_command("{hunt} --line 4") == other_puzzle
    expect run_command("{hunt} --line 3 --disjoint") == other_puzzle
    expect read_file("row.json") == row_record

    for damaged in ["", row_record[..50], row_record.replace("east", "south")] {
      write_file("row.json", damaged)
      expect run_command("{hunt} --line 4 --disjoint").exit_code == 1
      expect read_file("row.json") == damaged
    }
  })
}

test "whatever fails, the record is the old one or the new one" with scenarios {
  with_tool(() => {
    expect run_command(Attempt.short.command()).exit_code == 0
    check_all_or_nothing(Attempt.long.command(), reads: ["show best"])
  })
}

test "two hunts at once keep the longer game" with scenarios {
  (first, second) = each((Attempt.medium, Attempt.long), (Attempt.long, Attempt.medium))
  with_tool(() => {
    expect run_command(Attempt.short.command()).exit_code == 0
    check_concurrent(first.command(), second.command(), reads: ["show best"])
  })
}

test "Ctrl-C ends a hunt that's waiting for a suspended hunt's lock" with scenarios {
  with_tool(() => {
    _ = sim.pause_at_file_operation(
      each(1..=20),
      1h,
      () => run_command(Attempt.short.command()),
      _ => {
        waiting = start_command(Attempt.long.command())
        if waiting.wait_for_exit(1s) is none { waiting.signal(:int) }
        expect waiting.wait_for_exit(1m) is not none
      },
    )
  })
}

// Signals a hunt just before each of its file operations in turn, as the disk takes on this fault.
fn signaled_hunt(fault: DiskFault) -> HostProcess {
  (operation, signal) = (each(1..=40), each(SignalKind.int, SignalKind.term))
  hunt = start_command(Attempt.long.command())
  (_, paused) = sim.pause_at_file_operation(
    operation,
    1s,
    () => hunt.wait_for_exit(15s),
    _ => {
      scenarios.set_disk_fault(fault, optional: true)
      hunt.signal(signal)
    },
  )

  if operation == 1 { expect paused is not none }
  if operation == 40 { expect paused is none }  // So no operation was left out.
  hunt
}

test "a signal ends a hunt whose disk has stalled, and the game that it found is drawn"
    with scenarios {
  with_tool(() => {
    hunt = signaled_hunt(:stalled("."))
    expect hunt.exit_code() is not none
    expect hunt.stdout().contains("26 moves") == hunt.stderr().contains("found a game")
  })
}

test "a signal doesn't stop a hunt from saving its game on a slow disk" with scenarios {
  with_tool(() => {
    hunt = signaled_hunt(:slow(100ms))
    expect hunt.exit_code() == 0
    expect hunt.stdout().ends_with("\n26 moves, with disjoint lines of 4 dots\n")
    expect run_command("show best") == CommandResult { stdout: hunt.stdout() }
  })
}
