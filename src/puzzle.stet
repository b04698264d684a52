// What the enthusiast chooses: the starting dots, the line length, and whether lines may touch.

// The search keeps each row of the paper in one machine word, which sets this limit.
pub const paper_side = 64

// x counts to the right, and y counts down.
pub data Point { x: Int, y: Int }

// The number of dots on a line.
pub type LineLength = Int where 2 <= it <= paper_side

pub data Puzzle {
  line_length: LineLength,
  lines_may_touch: Bool,  // Whether two lines that run the same way may share an endpoint.
  start: Set<Point>,
} where start.all(dot => dot.is_on_paper()), "has a starting dot that's off the paper"

pub type StartError = unknown_symbol(line_number: Int) | no_dots | too_large

pub StartError is Shown {
  fn text(self) -> LogLine {
    match self {
      :unknown_symbol(line_number) =>
        "line {line_number}: draw a dot as o, and a gap as a period or a space"
      :no_dots => "there are no starting dots"
      :too_large => "the starting dots don't fit in {paper_side} rows and {paper_side} columns"
    }
  }
}

pub fn Point.is_on_paper(self) -> Bool { 0 <= @x < paper_side and 0 <= @y < paper_side }

// Whether there are starting dots, and their smallest x and smallest y are both 0. That's true of
// any puzzle that's read from a drawing, but a record may have been made by hand.
pub fn Puzzle.has_valid_start(self) -> Bool {
  @start.any(dot => dot.x == 0) and @start.any(dot => dot.y == 0)
}

// Whether these are the starting dots, with the puzzle's 0,0 moved to the corner.
spec fn Puzzle.is_drawn_at(self, corner: Point, dots: [Point]) -> Bool {
  (every start in @start {
    any dot in dots { dot.x == corner.x + start.x and dot.y == corner.y + start.y }
  })
    and every dot in dots {
      any start in @start { dot.x == corner.x + start.x and dot.y == corner.y + start.y }
    }
}

// Moves the dots up against the top and the left, so that margins don't make a different puzzle.
pub fn Puzzle.new(dots: [Point], line_length: LineLength, lines_may_touch: Bool) -> Puzzle {
  claim if succeeds { result.has_valid_start() }

  // Any game's puzzle comes back from its own dots, wherever they're drawn. So a point in a list
  // means the same to `moves` and to a hunt.
  claim every puzzle: Puzzle {
    every corner: Point {
      if puzzle.has_valid_start() and puzzle.is_drawn_at(corner, dots) {
        succeeds and result.start == puzzle.start
      }
    }
  }

  left = dots.map(dot => dot.x).min() else fail StartError.no_dots
  top = dots.map(dot => dot.y).min() else fail StartError.no_dots
  start = Set.of(dots.map(dot => Point { x: dot.x - left, y: dot.y - top }))
  if not start.all(dot => dot.is_on_paper()) { fail StartError.too_large }
  Puzzle { line_length, lines_may_touch, start }
}

// Reads a drawing with one character for each point.
pub fn parse_dots(drawing: Str) -> List<Point> {
  var dots = List<Point>()
  for y, row in drawing.lines() {
    for x, symbol in row.bytes {
      match symbol {
        'o' => dots.push(Point { x, y })
        '.' | ' ' => {}
        else => fail StartError.unknown_symbol(y + 1)
      }
    }
  }

  dots
}

// Returns the traditional start: the outline of a cross whose sides are one dot short of a line.
pub fn greek_cross(line_length: LineLength) -> List<Point> {
  arm = line_length - 2
  var dots = List<Point>()
  for y in 0..=3 * arm {
    for x in 0..=3 * arm {
      if is_on_arm_outline(x, y, arm) or is_on_arm_outline(y, x, arm) { dots.push(Point { x, y }) }
    }
  }

  dots
}

// Covers the two arms that lie along one axis: their ends, and their sides.
fn is_on_arm_outline(along: Int, across: Int, arm: Int) -> Bool {
  is_on_end = (along == 0 or along == 3 * arm) and arm <= across <= 2 * arm
  is_on_side = (across == arm or across == 2 * arm) and not (arm < along < 2 * arm)
  is_on_end or is_on_side
}
