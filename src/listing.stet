// A game as a list that people read and write, with a line such as `1. 4,0 on 1,0 to 4,0` for each
// move: its number, its new dot, and its line's ends.
import ./game { Direction, Game, Line, Move, Refusal }
import ./puzzle { LineLength, Point, Puzzle }

pub type Problem =
  | malformed
  | wrong_number(stated: Int, actual: Int)
  | wrong_ends(line_length: Int)
  | illegal_move(Refusal)

pub data ListError { line_number: Int, problem: Problem }

pub ListError is Shown {
  fn text(self) -> LogLine {
    reason: LogLine = match @problem {
      :malformed => "expected a move, such as 1. 4,0 on 0,0 to 4,0"
      :wrong_number(stated, actual) => "the move is numbered {stated}, but it's move {actual}"
      :wrong_ends(line_length) => "the ends aren't those of a straight line of {line_length} dots"
      :illegal_move(refusal) => "the move is illegal: {refusal.message}"
    }

    "line {@line_number}: {reason}"
  }
}

pub fn write(played: Game) -> List<Text> {
  List.filled_by(played.length(), index => {
    write_move(index + 1, played.moves[index], played.puzzle.line_length)
  })
}

// A Line starts at its left end, or at its upper one if it's vertical.
fn write_move(number: Int, move: Move, line_length: LineLength) -> Text {
  (first, last) = (move.line.point(0), move.line.point(line_length - 1))
  "{number}. {write_point(move.dot)} on {write_point(first)} to {write_point(last)}"
}

fn write_point(point: Point) -> Text { "{point.x},{point.y}" }

// Each move is played before the next is read, so a failure names the first line that's wrong. The
// list is taken as bytes, since a comment may be in any encoding.
pub fn read(puzzle: Puzzle, contents: [u8]) -> Game {
  var played = Game(puzzle)
  for index, line in contents.lines() {
    play_line(edit played, line) catch problem {
      fail ListError { line_number: index + 1, problem }
    }
  }

  played
}

fn play_line(edit played: Game, line: [u8]) {
  words = line.cut('#').0.words().list()
  if words.is_empty() { return }
  move = read_move(words, played.length() + 1, played.puzzle.line_length)
  played.play(move) catch refusal { fail Problem.illegal_move(refusal) }
}

fn read_move(words: [[u8]], number: Int, line_length: LineLength) -> Move {
  label = words[0].strip_suffix(".")
  [dot, "on", one_end, "to", other_end] =
    words[if label is none { 0 } else { 1 }..] else fail Problem.malformed

  if label is some(digits) {
    stated = digits.to_int() else fail Problem.malformed
    if stated != number { fail Problem.wrong_number(stated, number) }
  }

  Move {
    dot: read_point(dot),
    line: line_between(read_point(one_end), read_point(other_end), line_length),
  }
}

fn read_point(word: [u8]) -> Point {
  (x, some(y)) = word.cut(',') else fail Problem.malformed
  Point { x: x.to_int() else fail Problem.malformed, y: y.to_int() else fail Problem.malformed }
}

fn line_between(a: Point, b: Point, line_length: LineLength) -> Line {
  (first, last) = if (a.x, a.y) <= (b.x, b.y) { (a, b) } else { (b, a) }

  // No game reaches a point that's too far away for a Line to hold.
  (some(x), some(y)) = (i32.of(first.x), i32.of(first.y)) else fail Problem.illegal_move(:gap)
  for direction in Direction.all {
    line = Line { x, y, direction }
    if line.point(line_length - 1) == last { return line }
  }

  fail Problem.wrong_ends(line_length)
}
