// What the commands print about a game, and about a hunt's progress.
import io
import ./diagram
import ./game { Game }
import ./listing

pub fn count_moves(count: Int) -> Text { count.with_noun("move", "moves") }

pub fn report_progress(elapsed: Duration, message: Str) {
  io.print_error("{elapsed.float_seconds().to_fixed(1).pad_start(7)}s  {message}")
}

pub fn print_moves(played: Game) {
  claim io.printed() == listing.list_text(played.moves, played.puzzle.line_length)

  for index, line in listing.write(played) {
    invariant io.printed() == listing.list_text(played.moves[..index], played.puzzle.line_length)

    Console.print(line)
  }
}

pub fn print_game(played: Game) {
  Console.print(diagram.draw(played))
  touching = if played.puzzle.lines_may_touch { "touching" } else { "disjoint" }
  moves = count_moves(played.length())
  Console.print("{moves}, with {touching} lines of {played.puzzle.line_length} dots")

  left = played.legal_moves().size
  if left > 0 {
    Console.print("The game could go on: it has {count_moves(left)} open.")
  }
}
