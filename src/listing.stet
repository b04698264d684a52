// A game as a list that people read and write, with a line such as `1. 4,0 on 1,0 to 4,0` for each
// move: its number, its new dot, and its line's ends.
part proofs/listing

import ./encoding { without_mark }
import ./game { Direction, Game, Line, Move, Refusal }
import ./puzzle { LineLength, Point, Puzzle }

pub type Problem =
  | malformed
  | bare_cr
  | wrong_number(stated: Int, actual: Int)
  | wrong_ends(line_length: Int)
  | illegal_move(Refusal)

pub data ListError { line_number: Int, problem: Problem }

pub ListError is Shown {
  fn text(self) -> LogLine {
    reason: LogLine = match @problem {
      :malformed => "expected a move, such as 1. 4,0 on 0,0 to 4,0"
      :bare_cr => "lines must end in LF or CRLF"
      :wrong_number(stated, actual) => "the move is numbered {stated}, but it's move {actual}"
      :wrong_ends(line_length) => "the ends aren't those of a straight line of {line_length} dots"
      :illegal_move(refusal) => "the move is illegal: {refusal.message}"
    }

    "line {@line_number}: {reason}"
  }
}

// The whole list for these moves, as it's printed.
pub spec fn list_text(moves: [Move], line_length: LineLength) -> [u8] {
  last = moves.last() else return []
  list_text(moves[..moves.size - 1], line_length) + move_text(moves.size, last, line_length) + "\n"
}

pub spec fn move_text(number: Int, move: Move, line_length: LineLength) -> [u8] {
  opaque

  spaced(move_words(number, move, line_length))
}

spec fn move_words(number: Int, move: Move, line_length: LineLength) -> [[u8]] {
  (line, steps) = (move.line, line_length - 1)
  [
    signed_decimal(number) + ".",
    point_text(move.dot.x, move.dot.y),
    "on".bytes,
    point_text(line.x, line.y),
    "to".bytes,
    point_text(line.x + steps * line.direction.across(), line.y + steps * line.direction.down()),
  ]
}

spec fn point_text(x: Int, y: Int) -> [u8] { signed_decimal(x) + "," + signed_decimal(y) }

spec fn spaced(words: [[u8]]) -> [u8] {
  first = words.first() else return []
  if words.size == 1 { first } else { first + " " + spaced(words[1..]) }
}

pub fn write(played: Game) -> List<Text> {
  claim result.size == played.length() and every index, line in result {
    line.bytes == move_text(index + 1, played.moves[index], played.puzzle.line_length)
  }

  List.filled_by(played.length(), index => {
    write_move(index + 1, played.moves[index], played.puzzle.line_length)
  })
}

pub fn write_all(played: Game) -> List<u8> {
  claim result == list_text(played.moves, played.puzzle.line_length)

  var contents = List<u8>()
  for line in write(played) { contents.extend("{line}\n") }

  contents
}

// A Line starts at its left end, or at its upper one if it's vertical.
fn write_move(number: Int, move: Move, line_length: LineLength) -> Text {
  claim result.bytes == move_text(number, move, line_length) by {
    unfold spaced(move_words(number, move, line_length)) 6
  }

  (first, last) = (move.line.point(0), move.line.point(line_length - 1))
  "{number}. {write_point(move.dot)} on {write_point(first)} to {write_point(last)}"
}

fn write_point(point: Point) -> Text { "{point.x},{point.y}" }

pub spec fn is_list_of(contents: [u8], puzzle: Puzzle, moves: [Move]) -> Bool {
  game.is_legal(puzzle, moves) and contents == list_text(moves, puzzle.line_length)
}

// Each move is played before the next is read, so a failure names the first line that's wrong. The
// list is taken as bytes, since a comment may be in any encoding.
pub fn read(puzzle: Puzzle, contents: [u8]) -> Game {
  claim if succeeds { identical(result.puzzle, puzzle) }

  // The list for any legal game reads back as that game.
  claim every moves: List<Move> {
    if is_list_of(contents, puzzle, moves) { succeeds and result.moves == moves }
  }

  var played = Game(puzzle)
  for index, line in split_lines(contents) {
    invariant every moves: List<Move> {
      if is_list_of(contents, puzzle, moves) { played.moves == moves[..index] }
    }

    prove every moves: List<Move> {
      if is_list_of(contents, puzzle, moves) {
        line == move_text(index + 1, moves[index], puzzle.line_length)
          and played.moves + [moves[index]] == moves[..index + 1]
          and game.is_legal(puzzle, played.moves + [moves[index]])
      }
    } by {
      game.prefix_is_legal(puzzle, moves, index + 1)
    }

    play_line(edit played, line) catch problem {
      fail ListError { line_number: index + 1, problem }
    }
  }

  played
}

fn split_lines(contents: [u8]) -> List<[u8]> {
  claim every moves: List<Move> {
    every line_length: LineLength {
      if contents == list_text(moves, line_length) { result == lines_of(moves, line_length) }
    }
  } by {
    list_begins_with_one(moves, line_length)
    lines_read_back(moves, line_length, [])
  }

  without_mark(contents).lines()
}

fn play_line(edit played: Game, line: [u8]) {
  spec number = old played.moves.size + 1
  spec line_length = old played.puzzle.line_length
  claim identical(played.puzzle, old played.puzzle)
  claim every move: Move {
    if line == move_text(number, move, line_length)
        and game.is_legal(played.puzzle, old played.moves + [move]) {
      succeeds and played.moves == old played.moves + [move]
    }
  }

  prove every move: Move {
    if line == move_text(number, move, line_length) {
      line.cut('#').0.word_list() == move_words(number, move, line_length)
    }
  } by {
    move_reads_back(number, move, line_length)
  }

  words = words_of(line) else fail Problem.bare_cr
  if words.is_empty() { return }
  move = read_move(words, played.length() + 1, played.puzzle.line_length)
  played.play(move) catch refusal { fail Problem.illegal_move(refusal) }
}

// Leaves out any comment. Returns none if a CR has more than blanks after it, since an editor may
// show that as the next line, and a comment would hide it.
fn words_of(line: [u8]) -> List<[u8]>? {
  if line.trim_end().has('\r') { return none }
  line.cut('#').0.words().list()
}

// The places in a move where its numbers go, whatever is written there.
data WrittenMove { number: [u8]?, points: [WrittenPoint; 3] }
data WrittenPoint { x: [u8], y: [u8] }

// This alone says what form a move has. Its callers differ only in what they ask of the numbers.
inline fn split_move(words: [[u8]]) -> WrittenMove? {
  number = words[0].strip_suffix(".")
  [dot, "on", one_end, "to", other_end] =
    words[if number is none { 0 } else { 1 }..] else return none
  WrittenMove { number, points: [split_point(dot), split_point(one_end), split_point(other_end)] }
}

// Without a comma, y is empty, and so isn't a number.
fn split_point(word: [u8]) -> WrittenPoint {
  claim every point: Point {
    if word == point_text(point.x, point.y) {
      parsed_int(result.x) == point.x and parsed_int(result.y) == point.y
    }
  }

  (x, y) = word.cut(',')
  WrittenPoint { x, y: y else word[..0] }
}

// To be played, a move needs the right number, numbers that fit in Ints, and a straight line.
fn read_move(words: [[u8]], number: Int, line_length: LineLength) -> Move {
  claim every move: Move {
    if words == move_words(number, move, line_length) { succeeds and result == move }
  }

  written = split_move(words) else fail Problem.malformed
  if written.number is some(digits) {
    stated = read_number(digits)
    if stated != number { fail Problem.wrong_number(stated, number) }
  }

  [dot, one_end, other_end] = written.points
  Move {
    dot: read_point(dot),
    line: line_between(read_point(one_end), read_point(other_end), line_length),
  }
}

fn read_point(written: WrittenPoint) -> Point {
  claim every point: Point {
    if parsed_int(written.x) == point.x and parsed_int(written.y) == point.y {
      succeeds and result == point
    }
  }

  Point { x: read_number(written.x), y: read_number(written.y) }
}

fn read_number(digits: [u8]) -> Int { digits.to_int() else fail Problem.malformed }

spec fn has_ends(line: Line, line_length: LineLength, a: Point, b: Point) -> Bool {
  (line.point(0) == a and line.point(line_length - 1) == b)
    or (line.point(0) == b and line.point(line_length - 1) == a)
}

fn line_between(a: Point, b: Point, line_length: LineLength) -> Line {
  claim if succeeds { has_ends(result, line_length, a, b) }
  claim every line: Line {
    if has_ends(line, line_length, a, b) { succeeds and result == line }
  }

  (first, last) = if (a.x, a.y) <= (b.x, b.y) { (a, b) } else { (b, a) }

  // No game reaches a point that's too far away for a Line to hold.
  (some(x), some(y)) = (i32.of(first.x), i32.of(first.y)) else fail Problem.illegal_move(:gap)
  for direction in Direction.all {
    line = Line { x, y, direction }
    if line.point(line_length - 1) == last { return line }
  }

  fail Problem.wrong_ends(line_length)
}

// Whether every line is blank, a comment or written as a move. That needs no puzzle, since a move
// may have any numbers, and needn't be legal.
pub fn is_list(contents: [u8]) -> Bool {
  // Whatever `moves` prints is one.
  claim every played: Game {
    if is_list_of(contents, played.puzzle, played.moves) { result }
  }

  split_lines(contents).all(line => is_list_line(line))
}

fn is_list_line(line: [u8]) -> Bool {
  claim every number: Int {
    every move: Move {
      every line_length: LineLength {
        if line == move_text(number, move, line_length) { result }
      }
    }
  } by {
    move_reads_back(number, move, line_length)
  }

  words = words_of(line) else return false
  if words.is_empty() { return true }
  written = split_move(words) else return false
  if written.number is some(digits) and not is_number(digits) { return false }
  written.points.all(point => is_number(point.x) and is_number(point.y))
}

// This takes what `to_int` does, and also numbers that are too large for it.
fn is_number(word: [u8]) -> Bool {
  claim result == (parsed_int(word) is not none)

  digits = word.strip_prefix("-") else word.strip_prefix("+") else word
  not digits.is_empty() and digits.all(byte => byte.is_digit())
}
