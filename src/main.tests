// These tests run the real main on a simulated machine.
import server/scenarios { CommandResult, run_command, write_file }

// One move on a row of three dots, which leaves no other.
const row_record = `{"length":1,"puzzle":{"line_length":4,"lines_may_touch":false,"start":[`
  + `{"x":0,"y":0},{"x":1,"y":0},{"x":2,"y":0}]},`
  + `"moves":[{"dot":{"x":3,"y":0},"line":{"x":0,"y":0,"direction":"east"}}]}`

fn with_tool(scene: fn()) {
  scenarios.run(main, autostart: false, files: [("row.json", row_record)], scene)
}

fn failure(exit_code: Int, message: Str) -> CommandResult {
  CommandResult { exit_code, stderr: "morpion: {message}\n" }
}

test "show draws a record" with scenarios {
  with_tool(() => {
    expect run_command("show row.json")
      == CommandResult { stdout: " o---o---o---1\n\n1 move, with disjoint lines of 4 dots\n" }
  })
}

test "show says when a game isn't over" with scenarios {
  with_tool(() => {
    write_file(
      "open.json",
      row_record
        .replace(`"line_length":4`, `"line_length":2`)
        .replace(`"x":0,"y":0,"d`, `"x":2,"y":0,"d`),
    )
    expect run_command("show open.json").stdout
      .ends_with("The game could go on: it has 25 moves open.\n")
  })
}

test "show refuses a record that's false, damaged or missing" with scenarios {
  with_tool(() => {
    write_file("bad", row_record.replace(`"length":1`, `"length":2`))
    expect run_command("show bad") == failure(1, "bad: it states a length of 2, but lists 1")
    write_file("bad", row_record.replace("east", "south"))
    expect run_command("show bad")
      == failure(1, "bad: move 1 is illegal: its line passes through an empty point")
    write_file("bad", "[]")
    expect run_command("show bad") == failure(1, "bad: it isn't a record: must be an object")
    expect run_command("show gone") == failure(2, `"gone": no such file or folder`)
  })
}

test "hunt draws the best game for the dots and rules that it's given" with scenarios {
  with_tool(() => {
    write_file("dots", "o.ooo.o")
    hunt = "hunt --start dots --line 4 --playouts 20 --searches 2 --seed 1"
    expect run_command(hunt) == CommandResult {
      stdout: " o---2---o---o---o---1---o\n\n2 moves, with touching lines of 4 dots\n",
      stderr: "hunting with --seed 1 --searches 2\n"
        + "    0.0s  found a game of 2 moves\n"
        + "    0.0s  stopped after 40 playouts\n",
    }

    expect run_command("{hunt} --disjoint").stdout
      .ends_with("\n1 move, with disjoint lines of 4 dots\n")
  })
}

test "a seed repeats a hunt" with scenarios {
  with_tool(() => {
    hunt = "hunt --playouts 5 --searches 2 --seed"
    expect run_command("{hunt} 1").stdout == run_command("{hunt} 1").stdout
    expect run_command("{hunt} 1").stdout != run_command("{hunt} 2").stdout
  })
}

test "hunt refuses a puzzle that it can't play" with scenarios {
  with_tool(() => {
    write_file("dots", "oo\no*")
    expect run_command("hunt --start dots")
      == failure(2, "dots: line 2: draw a dot as o, and a gap as a period or a space")
    expect run_command("hunt --start gone") == failure(2, `"gone": no such file or folder`)
    expect run_command("hunt --line 24")
      == failure(2, "the cross for lines of 24 is too large, so give a --start")
    for option in ["line 1", "line 65", "levels 0", "iterations 0", "searches 0", "playouts 0"] {
      expect run_command("hunt --{option}").exit_code == 2
    }
  })
}
