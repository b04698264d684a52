// These tests run the real main on a simulated machine.
import server/scenarios { CommandResult, run_command, write_file }

// One move on a row of three dots, which leaves no other.
const row_record = `{"length":1,"puzzle":{"line_length":4,"lines_may_touch":false,"start":[`
  + `{"x":0,"y":0},{"x":1,"y":0},{"x":2,"y":0}]},`
  + `"moves":[{"dot":{"x":3,"y":0},"line":{"x":0,"y":0,"direction":"east"}}]}`

fn with_tool(scene: fn()) {
  scenarios.run(main, autostart: false, files: [("row.json", row_record)], scene)
}

fn failure(exit_code: Int, message: Str) -> CommandResult {
  CommandResult { exit_code, stderr: "morpion: {message}\n" }
}

test "show draws a record" with scenarios {
  with_tool(() => {
    expect run_command("show row.json")
      == CommandResult { stdout: " o---o---o---1\n\n1 move, with disjoint lines of 4 dots\n" }
  })
}

test "show says when a game isn't over" with scenarios {
  with_tool(() => {
    write_file(
      "open.json",
      row_record
        .replace(`"line_length":4`, `"line_length":2`)
        .replace(`"x":0,"y":0,"d`, `"x":2,"y":0,"d`),
    )
    expect run_command("show open.json").stdout
      .ends_with("The game could go on: it has 25 moves open.\n")
  })
}

test "show refuses a record that's false, damaged or missing" with scenarios {
  with_tool(() => {
    write_file("bad", row_record.replace(`"length":1`, `"length":2`))
    expect run_command("show bad") == failure(1, "bad: it states a length of 2, but lists 1")
    write_file("bad", row_record.replace("east", "south"))
    expect run_command("show bad")
      == failure(1, "bad: move 1 is illegal: its line passes through an empty point")
    write_file("bad", "[]")
    expect run_command("show bad") == failure(1, "bad: it isn't a record: must be an object")
    expect run_command("show gone") == failure(2, `"gone": no such file or folder`)
  })
}
