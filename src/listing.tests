import random
import ./helpers { cross, drawn, move_at, random_game }

// A row of dots that grows to the right, far past the search's paper.
fn long_row(length: Int) -> Game {
  var played = Game(drawn("o", 2))
  for x in 0..length { played.play(move_at((x + 1, 0), (i32(x), 0), :east)) }
  played
}

test "the left end comes first, or the upper one of a vertical line" {
  var played = Game(drawn("o", 2))
  played.play(move_at((-1, 0), (-1, 0), :east))
  played.play(move_at((0, -1), (0, -1), :south))
  played.play(move_at((1, 1), (0, 0), :southeast))
  played.play(move_at((-1, 1), (-1, 1), :northeast))
  expect write(played) == [
    "1. -1,0 on -1,0 to 0,0",
    "2. 0,-1 on 0,-1 to 0,0",
    "3. 1,1 on 0,0 to 1,1",
    "4. -1,1 on -1,1 to 0,0",
  ]
}

test "numbers have no thousands separators" {
  expect write(long_row(1001)).last() == "1001. 1001,0 on 1000,0 to 1001,0"
}

type ShortLine = Int where 2 <= it <= 7

fn as_printed(played: Game) -> Text { write(played).map(line => "{line}\n").join("") }

test "a list reads back as the same game" (
  line_length: ShortLine,
  lines_may_touch: Bool,
  seed: Int,
) {
  played = random_game(cross(line_length, lines_may_touch), seed, 8)
  expect read(played.puzzle, as_printed(played)).moves == played.moves
}

test "a game that's larger than the paper reads back too" {
  played = long_row(1001)
  expect read(played.puzzle, as_printed(played)).moves == played.moves
}

test "numbers, the order of the ends, spacing and comments make no difference" (seed: Int) {
  played = random_game(cross(4), seed, 6)
  var rng = random.new(seed), contents = List<u8>()
  for line in write(played) {
    var words = line.words().list()
    if rng.chance(0.5) { words.swap(3, 5) }
    if rng.chance(0.5) { _ = words.remove(0) }
    if rng.chance(0.5) { contents.extend(" \t\r\n\n# 1. 0,0 on 0,0 to 3,0\n\t") }
    contents.extend(words.join([" ", "\t", " \t  "][rng.below(3)]))
    if rng.chance(0.5) { contents.extend(concat(["#caf", [0xe9], " # \{"])) }
    contents.extend(["\n", "\r\n", " \r\n"][rng.below(3)])
  }

  expect read(played.puzzle, contents).moves == played.moves
  expect read(played.puzzle, contents.trim_end()).moves == played.moves
}

test "a list may begin with one byte-order mark" {
  played = random_game(cross(4), 1, 3)
  marked = "\u{feff}{as_printed(played)}"
  expect is_list(marked) and read(played.puzzle, marked).moves == played.moves
  expect not is_list("\u{feff}{marked}")
  expect read(played.puzzle, "\u{feff}{marked}") fails ListError { line_number: 1, .. }
}

test "an empty list is a game of no moves" {
  expect read(cross(5), each("", "\n", " \t\r\n# nothing yet")).moves.is_empty()
}

// Returns what's wrong with this line, as the second move on a row of dots and the third line of
// its file. The line after it is wrong too.
fn problem_with(line: Str) -> Problem? {
  row = drawn("ooo.oo", 4)
  _ = read(row, "-1,0 on -1,0 to 2,0\n\n{line}\nnonsense") catch e {
    return if e.line_number == 3 { e.problem } else { none }
  }

  panic("the last line was accepted")
}

expect problem_with("2. 3,0 on 2,0 to 5,0") is none

test "a malformed line is refused" {
  expect problem_with(
    each(
      "2.",
      "2 3,0 on 2,0 to 5,0",
      "2.3,0 on 2,0 to 5,0",
      "two. 3,0 on 2,0 to 5,0",
      ". 3,0 on 2,0 to 5,0",
      "2. 2. 3,0 on 2,0 to 5,0",
      "3,0 on 2,0",
      "3,0 on 2,0 to # 5,0",
      "3,0 on 2,0 to 5,0 too",
      "3,0 to 2,0 on 5,0",
      "3, 0 on 2,0 to 5,0",
      "3 on 2,0 to 5,0",
      "3,0 on 2,0,0 to 5,0",
      "3,0 on 2,0 to 5,",
      "3.0,0 on 2,0 to 5,0",
      "3,0 on 2,0 to 99999999999999999999,0",
    )
  ) == :malformed
}

test "a move's number counts the moves, and not the file's lines" {
  stated = each(-2, 0, 1, 3)
  expect problem_with("{stated}. 3,0 on 2,0 to 5,0") == :wrong_number(stated, 2)
}

test "a wrong number is named before a malformed point, but not before a missing word" {
  expect problem_with("7. 3,0 on 2,0 to {each("five", "5,", "99999999999999999999,0")}")
    == :wrong_number(7, 2)
  expect problem_with("7. 3,0 on 2,0 to") == :malformed
}

test "a number that's too large can't be read, but is still part of a list" {
  line = each("99999999999999999999. 3,0 on 2,0 to 5,0", "3,-99999999999999999999 on 2,0 to 9,9")
  expect problem_with(line) == :malformed and is_list(line)
}

test "the ends have to be those of a straight line of the right length" {
  end = each("2,0", "4,0", "6,0", "5,1", "3,3", "5,-2", "{Int.max_value()},0")
  expect problem_with("3,0 on 2,0 to {end}") == :wrong_ends(4)
}

test "an illegal move is refused" {
  expect problem_with("2,0 on 2,0 to 5,0") == :illegal_move(:dot_not_new)
  expect problem_with("3,0 on 1,0 to 4,0") == :illegal_move(:clash)
  expect problem_with("3,0 on 3,0 to 6,0") == :illegal_move(:gap)
  expect problem_with("9,9 on -1,0 to 2,0") == :illegal_move(:dot_off_line)
}

test "a line that's far away doesn't wrap around to a legal one" {
  far = each(1 << 32, -(1 << 32), Int.min_value(), Int.max_value() - 5)
  expect problem_with("3,0 on {far + 2},0 to {far + 5},0") == :illegal_move(:gap)
  expect problem_with("3,0 on 2,{far} to 5,{far}") == :illegal_move(:gap)
}

test "a damaged list is refused, or is still a game" (position: u16, new_byte: u8) {
  var contents = as_printed(random_game(cross(4), 1, 3)).into_bytes()
  contents[Int(position) % contents.size] = new_byte
  length: Size? = (some(read(cross(4), contents).length())) catch _ { none }
  expect length is none or length == 3 or (new_byte == '#' and length == 2)
}

type LineEnd = lf | crlf | cr_and_blanks | cr

// An editor would show every move here on a line of its own, whatever the lines end in.
test "a list is read whole, or is refused at the first line that a CR splits" (
  ends: [LineEnd; 6],
  comments: [Bool; 6],
) {
  played = random_game(cross(4), 1, 3)
  moves = write(played)
  var contents = "", line_number = 1, bad_line: Int? = none
  for index, line in ["# mine", moves[0], "", moves[1], "# next", moves[2]] {
    text = if comments[index] { "{line}  # good" } else { "{line}" }
    if contents.ends_with("\r") and text != "" and bad_line is none { bad_line = line_number }
    if ends[index] != :cr { line_number += 1 }
    contents.add(
      text + match ends[index] {
        :lf => "\n"
        :crlf => "\r\n"
        :cr_and_blanks => "\r \t\r\r\n"
        :cr => "\r"
      }
    )
  }

  expect is_list(contents) == (bad_line is none)
  if bad_line is some(number) {
    expect read(played.puzzle, contents) fails ListError { line_number: number, .. }
  } else {
    expect read(played.puzzle, contents).moves == played.moves
  }
}
