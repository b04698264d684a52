// How a hunt keeps its --record.
import server/scenarios {
  CommandResult, check_all_or_nothing, check_concurrent, read_file, run_command, write_file,
}
import ../main { with_tool }
import ./runs { Attempt, cross_ending, failure }
import ./samples { row_of_three_record }

// The first two moves on a square of four dots, for touching lines of three.
const unfinished_record = `{"length":2,"puzzle":{"line_length":3,"lines_may_touch":true,"start":[`
  + `{"x":0,"y":0},{"x":1,"y":0},{"x":0,"y":1},{"x":1,"y":1}]},"moves":[`
  + `{"dot":{"x":2,"y":2},"line":{"x":0,"y":0,"direction":"southeast"}},`
  + `{"dot":{"x":-1,"y":2},"line":{"x":-1,"y":2,"direction":"northeast"}}]}`
  + "\n"

const unfinished_diagram = """
       o   o
         X
       o   o
     /       \\
   2           1

  2 moves, with touching lines of 3 dots
  The game could go on: it has 8 moves open.

  """

test "the record only gets longer, and each hunt draws it" (attempts: List<Attempt>)
    with scenarios {
  with_tool(() => {
    var longest = 0
    for attempt in attempts.first_items(4) {
      before = read_file("best")
      result = run_command(attempt.command())
      expect (read_file("best") != before) == (attempt.length > longest)
      longest = max(longest, attempt.length)
      expect result.stdout.ends_with(cross_ending(longest))
      expect run_command("show best") == CommandResult { stdout: result.stdout }
    }
  })
}

test "hunt leaves alone a file that it can't compare with" with scenarios {
  with_tool(() => {
    hunt = "hunt --start dots --playouts 1 --record three.json"
    other_puzzle = failure(1, "three.json: it's the record for other starting dots or rules")
    write_file("dots", "oooo")
    expect run_command("{hunt} --line 4 --disjoint") == other_puzzle
    write_file("dots", "ooo")
    expect run_command("{hunt} --line 4") == other_puzzle
    expect run_command("{hunt} --line 3 --disjoint") == other_puzzle
    expect read_file("three.json") == row_of_three_record

    for damaged in ["", row_of_three_record[..50], row_of_three_record.replace("east", "south")] {
      write_file("three.json", damaged)
      expect run_command("{hunt} --line 4 --disjoint").exit_code == 1
      expect read_file("three.json") == damaged
    }
  })
}

test "a record outlasts a hunt by other rules, and one that would write its try there"
    with scenarios {
  with_tool(() => {
    write_file("open.json", unfinished_record)
    write_file("start.txt", "oo\noo\n")
    expect run_command("show open.json") == CommandResult { stdout: unfinished_diagram }

    hunt = "hunt --start start.txt --line 3 --playouts 3000 --searches 2 --seed 1"
    expect run_command("{hunt} --disjoint --record open.json")
      == failure(1, "open.json: it's the record for other starting dots or rules")
    expect run_command("{hunt} --found open.json")
      == failure(2, "open.json: it's a record, so --found can't replace it")

    expect read_file("open.json") == unfinished_record and read_file("start.txt") == "oo\noo\n"
    expect run_command("show open.json") == CommandResult { stdout: unfinished_diagram }
  })
}

test "whatever fails, the record is the old one or the new one" with scenarios {
  with_tool(() => {
    expect run_command(Attempt.short.command()).exit_code == 0
    check_all_or_nothing(Attempt.long.command(), reads: ["show best"])
  })
}

test "two hunts at once keep the longer game" with scenarios {
  (first, second) = each((Attempt.medium, Attempt.long), (Attempt.long, Attempt.medium))
  with_tool(() => {
    expect run_command(Attempt.short.command()).exit_code == 0
    check_concurrent(first.command(), second.command(), reads: ["show best"])
  })
}
