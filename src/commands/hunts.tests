// A hunt's puzzle, its seed and what it prints.
import server/scenarios { CommandResult, read_file, run_command, write_file }
import ../main { with_tool }
import ./runs { failure }

test "hunt draws the best game for the dots and rules that it's given" with scenarios {
  with_tool(() => {
    write_file("dots", "o.ooo.o")
    hunt = "hunt --start dots --line 4 --playouts 20 --searches 2 --seed 1"
    expect run_command(hunt) == CommandResult {
      stdout: " o---2---o---o---o---1---o\n\n2 moves, with touching lines of 4 dots\n",
      stderr: "hunting with --seed 1 --searches 2\n"
        + "    0.0s  found a game of 2 moves\n"
        + "    0.0s  stopped after 40 playouts\n",
    }

    expect run_command("{hunt} --disjoint").stdout
      .ends_with("\n1 move, with disjoint lines of 4 dots\n")
  })
}

test "a hunt counts its playouts in good English" with scenarios {
  (count, words) = each((1, "1 playout"), (2, "2 playouts"), (1000, "1,000 playouts"))
  with_tool(() => {
    write_file("dots", "oooo")
    expect run_command("hunt --start dots --playouts {count} --searches 1").stderr
      .ends_with("stopped after {words}\n")
  })
}

test "a seed repeats a hunt" with scenarios {
  with_tool(() => {
    hunt = "hunt --playouts 5 --searches 2 --seed"
    expect run_command("{hunt} 1").stdout == run_command("{hunt} 1").stdout
    expect run_command("{hunt} 1").stdout != run_command("{hunt} 2").stdout
  })
}

test "hunt refuses a puzzle that it can't play" with scenarios {
  with_tool(() => {
    write_file("dots", "oo\no*")
    expect run_command("hunt --start dots")
      == failure(2, "dots: line 2: draw a dot as o, and a gap as a period or a space")
    write_file("dots", "...")
    expect run_command("hunt --start dots") == failure(2, "dots: there are no starting dots")
    write_file("dots", "o".repeat(65))
    expect run_command("hunt --start dots")
      == failure(2, "dots: the starting dots don't fit in 64 rows and 64 columns")
    expect run_command("hunt --start gone") == failure(2, `"gone": no such file or folder`)
    expect run_command("hunt --line 24")
      == failure(2, "the cross for lines of 24 is too large, so give a --start")
    for option in [
      "line 1", "line 65", "levels 0", "levels 256", "iterations 0", "searches 0", "playouts 0",
    ] {
      expect run_command("hunt --{option}").exit_code == 2
    }
  })
}

test "a drawing is refused at the line that has another symbol" with scenarios {
  with_tool(() => {
    write_file("start.txt", "oooo\noxoo\n")
    expect run_command("hunt --start start.txt --playouts 3000 --searches 2 --seed 1")
      == failure(2, "start.txt: line 2: draw a dot as o, and a gap as a period or a space")
    expect read_file("start.txt") == "oooo\noxoo\n"
  })
}
