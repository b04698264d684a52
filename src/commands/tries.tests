// What a hunt writes to --found.
import server/scenarios {
  check_all_or_nothing, check_concurrent, read_file, run_command, write_file,
}
import ../helpers { cross, random_game }
import ../listing
import ../main { with_tool }
import ../record { Record }
import ./runs { Attempt, cross_command, failure, small_hunt }
import ./samples { dead_end_diagram, longest_diagram, longest_list }
import ./samples { longest_record, small_drawing, three_moves_diagram, three_moves_list }

test "a try that falls short of the record replaces a longer list, and can be hunted from"
    with scenarios {
  with_tool(() => {
    write_file("best.json", longest_record)
    write_file("mine.txt", "1. -1,0 on -1,0 to 2,0\n")
    write_file("try.txt", longest_list)
    result = small_hunt("--opening mine.txt --record best.json --found try.txt")
    expect result.exit_code == 0 and result.stdout == longest_diagram
    expect read_file("best.json") == longest_record and read_file("try.txt") == three_moves_list

    expect small_hunt("--opening best.json --keep 9 --found try.txt")
      == failure(2, "--keep is 9, but the game has 8 moves")
    expect read_file("try.txt") == three_moves_list

    again = small_hunt("--opening try.txt --keep 3")
    expect again.exit_code == 0 and again.stdout == three_moves_diagram
  })
}

test "a try is the search's own game, though the given one wins their tie" with scenarios {
  with_tool(() => {
    write_file("dots", "ooo{".".repeat(60)}o\n")
    write_file("mine.txt", "1. -1,0 on -1,0 to 2,0\n")
    hunt = "hunt --start dots --line 4 --playouts 3000 --searches 2 --seed 1"
    ending = "o\n\n1 move, with touching lines of 4 dots\n"
    result = run_command("{hunt} --opening mine.txt --keep 0 --found try.txt")
    expect result.exit_code == 0 and result.stdout == " 1---o---o---o{" ".repeat(243)}{ending}"

    again = run_command("{hunt} --opening try.txt --keep 1")
    expect again.exit_code == 0 and again.stdout == " o---o---o---1{" ".repeat(239)}{ending}"
  })
}

test "a try is the kept moves if they leave nothing to search" with scenarios {
  with_tool(() => {
    write_file("mine.txt", "# stuck after two\n4,0 on 4,0 to 1,0\n4,4 on 4,1 to 4,4\n")
    for options in ["--opening mine.txt --found try.txt", "--opening try.txt --keep 2"] {
      result = small_hunt(options)
      expect result.exit_code == 0 and result.stdout == dead_end_diagram
      expect read_file("try.txt") == "1. 4,0 on 1,0 to 4,0\n2. 4,4 on 4,1 to 4,4\n"
    }
  })
}

test "a try has only the kept moves, if the given game can only go on past the paper"
    with scenarios {
  with_tool(() => {
    write_file("dots", "..o\n.o\no{"\n".repeat(61)}{".".repeat(63)}o\n")
    write_file("mine.txt", "1. 3,-1 on 0,2 to 3,-1\n")
    result = run_command("hunt --start dots --line 4 --opening mine.txt --keep 0 --found try")
    expect result.stderr.contains("nothing to search") and result.stdout.contains("\n1 move, with")
    expect result.exit_code == 0 and read_file("try") == ""
  })
}

test "a try with no moves is an empty file" with scenarios {
  with_tool(() => {
    write_file("dots", "o")
    if each(false, true) { write_file("try", longest_list) }
    hunt = "hunt --start dots --playouts 1"
    expect run_command("{hunt} --found try").exit_code == 0 and read_file("try") == ""
    expect run_command("{hunt} --opening try --found again").exit_code == 0
    expect read_file("again") == ""
  })
}

test "a try can replace the list that it started from" with scenarios {
  with_tool(() => {
    write_file("try.txt", longest_list)
    write_file("dots", small_drawing)
    hunt =
      "hunt --start dots --line 4 --playouts 1 --searches 1 --seed 1 --opening try.txt --keep 1"
    expect run_command("{hunt} --found other.txt").stdout == longest_diagram
    expect run_command("{hunt} --found try.txt").stdout == longest_diagram
    expect read_file("try.txt") == read_file("other.txt") and read_file("try.txt") != longest_list
  })
}

// A hunt that's given only the kept moves, and a new record, saves its own game there.
test "a try is the hunt's own game, whatever it had to beat, and changes nothing else" (
  seed: Int,
  saved_length: u8,
  count: u8,
) with scenarios {
  saved = Record.of(random_game(cross(4, false), seed +% 1, saved_length % 32)).encode()
  given = random_game(cross(4, false), seed, 35)
  keep = Int(count) % (given.length() + 1)
  with_tool(() => {
    hunt = cross_command(seed, playouts: 2, searches: 3)
    write_file("kept", listing.write(given)[..keep].join("\n"))
    expect run_command("{hunt} --opening kept --record own").exit_code == 0

    write_file("given", Record.of(given).encode())
    write_file("best", saved)
    write_file("same", saved)
    from_given = "{hunt} --opening given --keep {keep}"
    expect run_command("{from_given} --record best --found try")
      == run_command("{from_given} --record same")
    expect read_file("best") == read_file("same")
    expect read_file("try") == run_command("moves own").stdout
  })
}

test "whatever fails, a try is the old list or the new one" with scenarios {
  with_tool(() => {
    if each(false, true) { write_file("try", longest_list) }
    check_all_or_nothing(Attempt.medium.command("--found try"))
  })
}

test "two hunts at once leave one of their tries" with scenarios {
  with_tool(() => {
    check_concurrent(Attempt.long.command("--found try"), Attempt.short.command("--found try"))
  })
}
