// A game as a list that people read and write, with a line such as `1. 4,0 on 1,0 to 4,0` for each
// move: its number, its new dot, and its line's ends.
import ./game { Game, Move }
import ./puzzle { LineLength, Point }

pub fn write(played: Game) -> List<Text> {
  List.filled_by(played.length(), index => {
    write_move(index + 1, played.moves[index], played.puzzle.line_length)
  })
}

// A Line starts at its left end, or at its upper one if it's vertical.
fn write_move(number: Int, move: Move, line_length: LineLength) -> Text {
  (first, last) = (move.line.point(0), move.line.point(line_length - 1))
  "{number}. {write_point(move.dot)} on {write_point(first)} to {write_point(last)}"
}

fn write_point(point: Point) -> Text { "{point.x},{point.y}" }
