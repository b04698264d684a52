// The search's view of a game: a bitboard for each direction, and a list of the legal moves that's
// updated as it goes.
//
// A track is a row, a column or a diagonal of the paper, held in one u64. Diagonals wrap from the
// bottom of the paper to the top, so each direction has 64 tracks, and lines that would cross that
// seam are ruled out from the start. A move changes only the four tracks through its dot.
import ./game { Direction, Line, Move }
import ./puzzle { LineLength, Point, Puzzle, paper_side }

pub const track_count = 4 * paper_side
pub const line_count = track_count * paper_side

// A line's track times 64, plus the bit where it starts. A legal line has just one empty point, so
// this identifies a move too.
pub type LineId = u16 where it < line_count

type Track = Int where 0 <= it < track_count
type Bit = Int where 0 <= it < paper_side

// Each array has a word for each track.
pub data Masks {
  dots: [u64; track_count],
  allowed: [u64; track_count],  // The starts of the lines that fit, and run into no earlier line.
  legal: [u64; track_count],    // The allowed lines that have exactly one empty point.
}

pub type Board {
  pub readonly line_length: LineLength,

  // Lines on a track clash if their starts are no further apart than this.
  pub readonly clash_distance: Bit,
  pub readonly margin: Point,  // Where the puzzle's origin is on the paper.
  pub readonly masks: Masks,
  pub readonly moves: List<LineId>,
}

pub fn Board.new(puzzle: Puzzle) -> Board {
  var board = Board {
    line_length: puzzle.line_length,
    clash_distance: puzzle.line_length - if puzzle.lines_may_touch { 2 } else { 1 },
    margin: Point {
      x: centering_margin(puzzle.start.map(dot => dot.x)),
      y: centering_margin(puzzle.start.map(dot => dot.y)),
    },
    masks: Masks { dots: [0; track_count], allowed: [0; track_count], legal: [0; track_count] },
    moves: [],
  }

  for id in 0..line_count {
    line = line_on_paper(LineId(id))
    if line.point(puzzle.line_length - 1).is_on_paper() {
      board.masks.allowed[id / paper_side] |= u64(1) << (id % paper_side)
    }
  }

  for dot in puzzle.start {
    _ = board.add_dot(Bit(dot.x + board.margin.x), Bit(dot.y + board.margin.y))
  }

  board
}

// Goes back to a position of the same puzzle, without allocating.
pub fn Board.restore(edit self, position: Board) {
  @masks = position.masks
  @moves.clear()
  @moves.extend(position.moves)
}

// Takes up a game of the same puzzle that has been played elsewhere.
pub fn Board.resume(
  edit self,
  dots: [u64; track_count],
  allowed: [u64; track_count],
  moves: [LineId],
) {
  @masks.dots = dots
  @masks.allowed = allowed
  @masks.legal.fill(0)
  for id in moves { @masks.legal[Int(id) >> 6] |= u64(1) << (Int(id) & 63) }
  @moves.clear()
  @moves.extend(moves)
}

// The move has to be one of `moves`. Those that stay legal keep their order, and new ones follow
// them. If there were at most 64, the result has a bit for each that stayed.
pub inline fn Board.play(edit self, id: LineId) -> u64 {
  (track, start) = (Int(id) >> 6, Int(id) & 63)
  (x, y) = locate(track, @empty_bit(id))

  @masks.allowed[track] &= ~@clashing_starts(start)
  @add_dot(x, y)
}

pub inline fn Board.clashing_starts(self, start: Bit) -> u64 {
  bits_between(max(start - @clash_distance, 0), start + @clash_distance)
}

// Returns a legal move in the puzzle's own coordinates.
pub fn Board.describe(self, id: LineId) -> Move {
  (x, y) = locate(Int(id) >> 6, @empty_bit(id))
  Move { dot: Point { x: x - @margin.x, y: y - @margin.y }, line: @line(id) }
}

pub fn Board.line(self, id: LineId) -> Line {
  line = line_on_paper(id)
  Line { ..line, x: i32(line.x - @margin.x), y: i32(line.y - @margin.y) }
}

inline fn Board.empty_bit(self, id: LineId) -> Bit {
  start = Int(id) & 63
  Bit(start + (~@masks.dots[Int(id) >> 6] >> start).trailing_zeros())
}

inline fn Board.add_dot(edit self, x: Bit, y: Bit) -> u64 {
  // These are in the order of Direction's cases.
  tracks = [y, 64 + x, 128 + ((y - x) & 63), 192 + ((y + x) & 63)]
  bits = [x, y, x, x]

  var dots = [u64(0); 4], newly_legal = [u64(0); 4]
  for k in 0..4 { dots[k] = @masks.dots[tracks[k]] | (u64(1) << bits[k]) }
  one_short = one_dot_short(dots, @line_length)
  for k in 0..4 {
    legal = one_short[k] & @masks.allowed[tracks[k]]
    newly_legal[k] = legal & ~@masks.legal[tracks[k]]
    @masks.dots[tracks[k]] = dots[k]
    @masks.legal[tracks[k]] = legal
  }

  kept = @drop_illegal_moves()
  for k in 0..4 { @list_moves(tracks[k], newly_legal[k]) }
  kept
}

// Whether a move survives is hard to predict, so this doesn't branch on it.
inline fn Board.drop_illegal_moves(edit self) -> u64 {
  var kept_count = 0, kept: u64 = 0
  for i in 0..@moves.size {
    id = @moves[i]
    is_legal = (@masks.legal[Int(id) >> 6] >> (Int(id) & 63)) & 1
    @moves[kept_count] = id
    kept_count += Int(is_legal)
    kept |= is_legal << (i & 63)
  }

  @moves.truncate(kept_count)
  kept
}

inline fn Board.list_moves(edit self, track: Track, starts: u64) {
  var remaining = starts
  while remaining != 0 {
    @moves.push(LineId(track * 64 + remaining.trailing_zeros()))
    remaining &= remaining - 1
  }
}

// For each of four tracks, returns the starts of the lines that lack exactly one dot.
inline fn one_dot_short(dots: [u64; 4], line_length: LineLength) -> [u64; 4] {
  var full = [u64.max_value(); 4], one_short = [u64(0); 4]
  for step in 0..line_length {
    for k in 0..4 {
      has_dot = dots[k] >> step
      one_short[k] = (one_short[k] & has_dot) | (full[k] & ~has_dot)
      full[k] &= has_dot
    }
  }

  one_short
}

inline fn bits_between(first: Bit, last: Bit) -> u64 {
  (u64.max_value() <<% first) & (u64.max_value() >> (63 - last))
}

fn centering_margin(coordinates: [Int]) -> Int {
  (low, high) = (coordinates.min() else return 0, coordinates.max() else return 0)
  (paper_side - 1 - (high - low)) / 2 - low
}

// Returns x and y. The tables say how far a step to the next track or the next bit goes, if the
// paper's points are numbered row by row. That takes no branch on the direction.
pub inline fn locate(track: Track, bit: Bit) -> (Bit, Bit) {
  direction = track >> 6
  cell = (track & 63) * [64, 1, 64, 64][direction] + bit * [1, 64, 65, -63][direction]
  (cell & 63, (cell >> 6) & 63)
}

fn line_on_paper(id: LineId) -> Line {
  (x, y) = locate(Int(id) >> 6, Int(id) & 63)
  Line { x: i32(x), y: i32(y), direction: Direction.all[Int(id) >> 12] }
}
