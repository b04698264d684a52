// `show` and `moves`, and which records are valid.
import random
import server/scenarios { CommandResult, read_file, run_command, write_file }
import ../game { Game, Line, Move }
import ../helpers { drawn, random_game }
import ../main { with_tool }
import ../puzzle { Point, Puzzle }
import ../record { Record }
import ./runs { failure, saved_game }
import ./samples { longest_list, longest_record, row_of_three_record, small_puzzle }

// Two rows of four dots, at y = 1 and 2, and a move that extends the upper one.
const margin_record = `{"length":1,"puzzle":{"line_length":5,"lines_may_touch":true,"start":[`
  + `{"x":0,"y":1},{"x":1,"y":1},{"x":2,"y":1},{"x":3,"y":1},`
  + `{"x":0,"y":2},{"x":1,"y":2},{"x":2,"y":2},{"x":3,"y":2}]},`
  + `"moves":[{"dot":{"x":4,"y":1},"line":{"x":0,"y":1,"direction":"east"}}]}`

const dotless_record =
  `{"length":0,"puzzle":{"line_length":5,"lines_may_touch":true,"start":[]},"moves":[]}`

type Margin = Int where 0 <= it <= 2

// Returns a record of this game as another program might write it, with every point moved.
fn shifted_record(played: Game, across: Margin, down: Margin) -> List<u8> {
  start = Set.of(played.puzzle.start.map(dot => Point { x: dot.x + across, y: dot.y + down }))
  moves = played.moves.map(move => Move {
    dot: Point { x: move.dot.x + across, y: move.dot.y + down },
    line: Line { ..move.line, x: move.line.x + i32(across), y: move.line.y + i32(down) },
  })

  Record { length: moves.size, puzzle: Puzzle { ..played.puzzle, start }, moves }.encode()
}

test "show draws a record" with scenarios {
  with_tool(() => {
    expect run_command("show three.json")
      == CommandResult { stdout: " o---o---o---1\n\n1 move, with disjoint lines of 4 dots\n" }
  })
}

test "show says when a game isn't over" with scenarios {
  with_tool(() => {
    write_file(
      "open.json",
      row_of_three_record
        .replace(`"line_length":4`, `"line_length":2`)
        .replace(`"x":0,"y":0,"d`, `"x":2,"y":0,"d`),
    )
    expect run_command("show open.json").stdout
      .ends_with("The game could go on: it has 25 moves open.\n")
  })
}

test "moves lists a record's moves, and nothing else" with scenarios {
  with_tool(() => {
    write_file("best.json", longest_record)
    expect run_command("moves best.json") == CommandResult { stdout: longest_list }
    write_file("best.json", `{"length":0,` + small_puzzle + `,"moves":[]}`)
    expect run_command("moves best.json") == CommandResult {}
  })
}

test "show and moves refuse a record that's false, damaged or missing" with scenarios {
  command = each("show", "moves")
  with_tool(() => {
    write_file("bad", row_of_three_record.replace(`"length":1`, `"length":2`))
    expect run_command("{command} bad") == failure(1, "bad: it states a length of 2, but lists 1")
    write_file("bad", row_of_three_record.replace("east", "south"))
    expect run_command("{command} bad")
      == failure(1, "bad: move 1 is illegal: its line passes through an empty point")
    write_file("bad", "[]")
    expect run_command("{command} bad") == failure(1, "bad: it isn't a record: must be an object")
    expect run_command("{command} gone") == failure(2, `"gone": no such file or folder`)
  })
}

test "show refuses a record of legal moves that overstates its length" with scenarios {
  contents = `{"length":3,"puzzle":{"line_length":4,"lines_may_touch":true,"start":[`
    + `{"x":0,"y":0},{"x":2,"y":0},{"x":3,"y":0},{"x":4,"y":0},{"x":6,"y":0}]},"moves":[`
    + `{"dot":{"x":1,"y":0},"line":{"x":0,"y":0,"direction":"east"}},`
    + `{"dot":{"x":5,"y":0},"line":{"x":3,"y":0,"direction":"east"}}]}`
    + "\n"

  with_tool(() => {
    write_file("false.json", contents)
    expect run_command("show false.json")
      == failure(1, "false.json: it states a length of 3, but lists 2")
    expect read_file("false.json") == contents
  })
}

test "every command refuses a record with a blank margin, or with no dots" with scenarios {
  hunt = "hunt --start dots --playouts 1"
  command = each("show", "moves", "{hunt} --record", "{hunt} --opening")
  (contents, reason) = each(
    (margin_record, "its starting dots' smallest x and smallest y must both be 0"),
    (dotless_record, "it has no starting dots"),
  )

  with_tool(() => {
    write_file("dots", "....\noooo\noooo\n")
    write_file("hand.json", contents)
    expect run_command("{command} hand.json") == failure(1, "hand.json: {reason}")
    expect read_file("hand.json") == contents
  })
}

test "a record needs no dot at 0,0" with scenarios {
  with_tool(() => {
    write_file(
      "slant.json",
      `{"length":1,"puzzle":{"line_length":5,"lines_may_touch":true,"start":[`
        + `{"x":3,"y":0},{"x":2,"y":1},{"x":1,"y":2},{"x":0,"y":3}]},`
        + `"moves":[{"dot":{"x":4,"y":-1},"line":{"x":0,"y":3,"direction":"northeast"}}]}`,
    )
    expect run_command("moves slant.json") == CommandResult { stdout: "1. 4,-1 on 0,3 to 4,-1\n" }
  })
}

test "if moves accepts a record, its list is the same game from a drawing of the same dots" (
  across: Margin,
  down: Margin,
  seed: Int,
) with scenarios {
  var rng = random.new(seed)
  rows = List.filled_by(4, _ => List.filled_by(4, _ => ["o", "o", "."][rng.below(3)]).join(""))
  drawing = rows.join("\n") + "o"
  played = random_game(drawn(drawing, 4), seed, 3)
  with_tool(() => {
    write_file("hand.json", shifted_record(played, across, down))
    listed = run_command("moves hand.json")
    if listed.exit_code == 0 {
      write_file("list", listed.stdout)
      write_file("dots", drawing)
      hunt = "hunt --start dots --line 4 --playouts 1 --searches 1 --opening list --record best"
      expect run_command(hunt).exit_code == 0
      expect saved_game("best").moves.first_items(played.length()) == played.moves
    }

    expect listed.exit_code == if across == 0 and down == 0 { 0 } else { 1 }
  })
}
