// Ways to run the commands, and to read what they leave behind.
import server/scenarios { CommandResult, read_file, run_command, write_file }
import ../game { Game }
import ../record { Record }
import ./samples { small_drawing }

pub fn failure(exit_code: Int, message: Str) -> CommandResult {
  CommandResult { exit_code, stderr: "morpion: {message}\n" }
}

pub fn not_a_list(path: Str) -> CommandResult {
  failure(2, "{path}: it isn't a list of moves, so --found can't replace it")
}

pub fn saved_game(path: Str) -> Game {
  Record.decode(read_file(path) else panic("no record")).replay()
}

// Runs a hunt on a row of four dots, which has one move.
pub fn row_of_four_hunt(options: Str) -> CommandResult {
  write_file("start.txt", "oooo\n")
  run_command("hunt --start start.txt --playouts 50 --searches 1 --seed 1 {options}")
}

// Runs a hunt that's long enough to find the small puzzle's longest game.
pub fn small_hunt(options: Str) -> CommandResult {
  write_file("start.txt", small_drawing)
  run_command("hunt --start start.txt --line 4 --playouts 3000 --searches 2 --seed 1 {options}")
}

// The command for a hunt on the cross, with disjoint lines of four.
pub fn cross_command(seed: Int, playouts: Int = 1, searches: Int = 1) -> Text {
  "hunt --line 4 --disjoint --playouts {playouts} --searches {searches} --seed {seed}"
}

// The last line that such a hunt prints.
pub fn cross_ending(length: Int) -> Text { "\n{length} moves, with disjoint lines of 4 dots\n" }

// Each of these seeds plays one random game on that cross, of a known length.
pub table Attempt | seed: Int | length: Int {
  short           | 3         | 20
  medium          | 1         | 24
  also_medium     | 4         | 24
  long            | 6         | 26
}

pub fn Attempt.command(self, files: Str = "--record best") -> Text {
  "{cross_command(@seed)} {files}"
}

pub fn Attempt.ending(self) -> Text { cross_ending(@length) }
