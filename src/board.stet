// The search's view of a game: a bitboard for each direction, and a list of the legal moves that's
// updated as it goes.
//
// A track is a row, a column or a diagonal of the paper, held in one u64. Diagonals wrap from the
// bottom of the paper to the top, so each direction has 64 tracks, and lines that would cross that
// seam are ruled out from the start. A move changes only the four tracks through its dot.
import ./bitboards {
  adds_dot, has_counted, has_line, has_no_repeats, is_open, lacks_one, lists_open,
}
import ./game { Direction, Line, Move }
import ./puzzle { LineLength, Point, Puzzle, paper_side }
import ./sheet { Sheet }

pub const track_count = 4 * paper_side
pub const line_count = track_count * paper_side

// A line's track times 64, plus the bit where it starts. A legal line has just one empty point, so
// this identifies a move too.
pub type LineId = u16 where it < line_count

pub type Track = Int where 0 <= it < track_count
pub type Bit = Int where 0 <= it < paper_side

// Where the puzzle's origin is on the paper.
pub data Margin { x: Shift, y: Shift }

type Shift = Int where -paper_side < it < paper_side

// Each array has a word for each track.
pub data Masks {
  dots: [u64; track_count],
  allowed: [u64; track_count],  // The starts of the lines that fit, and run into no earlier line.
  legal: [u64; track_count],    // The allowed lines that have exactly one empty point.
}

pub type Board {
  pub readonly line_length: LineLength,

  // Lines on a track clash if their starts are no further apart than this.
  pub readonly clash_distance: Bit,
  pub readonly margin: Margin,
  pub readonly masks: Masks,
  pub readonly moves: List<LineId>,

  // The puzzle and the moves so far, as the plain rules have them.
  pub readonly sheet: ProofOnly<Sheet>,
  pub readonly played: ProofOnly<List<Move>>,
}
  // The updated list is the one from scratch.
  claim @sheet.lists(@moves, @played)

  claim @sheet.shows(@masks.dots, @masks.allowed, @played)
  claim @line_length == @sheet.puzzle.line_length and @clash_distance == @sheet.clash_distance()
  claim @margin == @sheet.margin
  claim every track in 0..track_count { @masks.is_current(track, @line_length) }
  claim lists_bits(@moves, @masks.legal)

spec fn Masks.is_current(self, track: Track, line_length: LineLength) -> Bool {
  is_legal_word(@legal[track], @dots[track], @allowed[track], line_length)
}

spec fn is_legal_word(legal: u64, dots: u64, allowed: u64, line_length: LineLength) -> Bool {
  every start in 0..64 {
    has_bit(legal, start) == (has_bit(allowed, start) and lacks_one(dots, start, line_length))
  }
}

spec fn lists_bits(ids: [LineId], words: [u64; track_count]) -> Bool {
  has_no_repeats(ids) and every id: LineId { ids.has(id) == has_line(words, id) }
}

pub fn Board.new(puzzle: Puzzle) -> Board {
  claim identical(result.sheet.puzzle, puzzle) and result.played.is_empty()
  claim every dot in puzzle.start { result.sheet.has_point(dot) }

  line_length = puzzle.line_length
  margin = Margin {
    x: centering_margin(puzzle.start.map(dot => dot.x)),
    y: centering_margin(puzzle.start.map(dot => dot.y)),
  }

  spec laid = Sheet { puzzle, margin }
  var masks = Masks {
    dots: [0; track_count],
    allowed: lines_that_fit(line_length),
    legal: [0; track_count],
  }

  var moves = List<LineId>()
  spec fitting = masks.allowed
  prove every start in 0..64 { not lacks_one(0, start, line_length) } by {
    bitboards.blank_lacks_more(start, line_length)
  }

  for dot in puzzle.start {
    invariant every track in 0..track_count { masks.is_current(track, line_length) }
    invariant lists_bits(moves, masks.legal) and masks.allowed == fitting
    invariant every placed in puzzle.start { _rest.has(placed) or laid.has_point(placed) }
    invariant every track in 0..track_count {
      every bit in 0..64 {
        has_bit(masks.dots[track], bit)
          == (puzzle.start.has(laid.point(track, bit)) and not _rest.has(laid.point(track, bit)))
      }
    }

    (x, y) = (Bit(dot.x + margin.x), Bit(dot.y + margin.y))
    spec before = masks.dots
    _ = masks.add_dot(edit moves, line_length, x, y)
    proof sheet.dot_lands_once(laid, before, masks.dots, x, y)
  }

  prove laid.shows_dots(masks.dots, [])
  prove every id: LineId { has_line(fitting, id) == laid.has_room(laid.line(id)) }
  proof sheet.lists_agree(laid, masks.dots, masks.allowed, [], moves)
  Board {
    line_length,
    clash_distance: line_length - if puzzle.lines_may_touch { 2 } else { 1 },
    margin,
    masks,
    moves,
    sheet: proof_only(laid),
    played: proof_only([]),
  }
}

fn lines_that_fit(line_length: LineLength) -> [u64; track_count] {
  claim every id: LineId { has_line(result, id) == fits(id, line_length) }

  var starts = [u64(0); track_count]
  for id in 0..line_count {
    invariant every other: LineId {
      has_line(starts, other) == (other < id and fits(other, line_length))
    }

    if fits(LineId(id), line_length) { starts[id / paper_side] |= u64(1) << (id % paper_side) }
  }

  starts
}

fn fits(id: LineId, line_length: LineLength) -> Bool {
  line_on_paper(id).point(line_length - 1).is_on_paper()
}

// Goes back to a position of the same puzzle, without allocating.
pub fn Board.restore(edit self, position: Board) {
  proved require identical(position.sheet, @sheet)
  claim identical(@sheet, old @sheet) and @played == position.played

  @played = position.played
  @masks = position.masks
  @moves.clear()
  @moves.extend(position.moves)
}

// Takes up a game of the same puzzle that has been played elsewhere.
pub fn Board.resume(
  edit self,
  dots: [u64; track_count],
  allowed: [u64; track_count],
  moves: [LineId],
  take played: ProofOnly<List<Move>>,
) {
  proved require @sheet.shows(dots, allowed, played) and @sheet.lists(moves, played)
  claim identical(@sheet, old @sheet) and @played == played

  proof sheet.lists_agree(@sheet, dots, allowed, played, moves)
  @played = played
  @masks.dots = dots
  @masks.allowed = allowed
  mark_lines(edit @masks.legal, moves)

  @moves.clear()
  @moves.extend(moves)
}

inline fn mark_lines(edit words: [u64; track_count], ids: [LineId]) {
  claim every id: LineId { has_line(words, id) == ids.has(id) }

  words.fill(0)
  for id in ids { words[Int(id) >> 6] |= u64(1) << (Int(id) & 63) }
}

// Moves that stay legal keep their order, and new ones follow them. If there were at most 64, the
// result has a bit for each that stayed.
pub inline fn Board.play(edit self, id: LineId) -> u64 {
  proved require @moves.has(id)
  claim identical(@sheet, old @sheet) and @sheet.follows(old @played, id, @played)

  (track, start) = (Int(id) >> 6, Int(id) & 63)
  gap = @empty_bit(id)
  (x, y) = locate(track, gap)

  spec before = @masks
  @masks.allowed[track] &= ~@clashing_starts(start)
  kept = @masks.add_dot(edit @moves, @line_length, x, y)

  proof sheet.play_keeps_picture(
    @sheet, @played, id, gap, before.dots, before.allowed, @masks.dots, @masks.allowed,
  )
  @played = proof_only(@played + [@sheet.move(id, gap)])
  proof sheet.lists_agree(@sheet, @masks.dots, @masks.allowed, @played, @moves)
  kept
}

pub inline fn Board.clashing_starts(self, start: Bit) -> u64 {
  claim every bit in 0..64 {
    has_bit(result, bit) == ((bit - start).abs() <= @clash_distance)
  }

  bits_between(max(start - @clash_distance, 0), start + @clash_distance)
}

// Returns a legal move in the puzzle's own coordinates.
pub fn Board.describe(self, id: LineId) -> Move {
  proved require @moves.has(id)
  claim result.line == @sheet.line(id) and game.allows(@sheet.puzzle, @played, result)

  gap = @empty_bit(id)
  proof sheet.gap_is_allowed(@sheet, @masks.dots, @masks.allowed, @played, id, gap)
  (x, y) = locate(Int(id) >> 6, gap)
  Move { dot: Point { x: x - @margin.x, y: y - @margin.y }, line: @line(id) }
}

pub fn Board.line(self, id: LineId) -> Line {
  line = line_on_paper(id)
  Line { ..line, x: i32(line.x - @margin.x), y: i32(line.y - @margin.y) }
}

// Returns the open move that draws this line, if there is one.
pub fn Board.find(self, line: Line) -> LineId? {
  claim (result is not none) == @sheet.is_open(line, @played)
  claim if result is some(id) { @moves.has(id) and @sheet.line(id) == line }

  proof sheet.every_line_has_an_id(@sheet, line)
  @moves.first_where(id => @line(id) == line)
}

inline fn Board.empty_bit(self, id: LineId) -> Bit {
  proved require @moves.has(id)
  claim bitboards.is_only_gap(@masks.dots[Int(id) / 64], Int(id) % 64, @line_length, result)

  start = Int(id) & 63
  proof bitboards.first_gap(@masks.dots[Int(id) / 64], start, @line_length)
  Bit(start + (~@masks.dots[Int(id) >> 6] >> start).trailing_zeros())
}

// Brings the four tracks through the dot up to date, and then the list.
inline fn Masks.add_dot(
  edit self,
  edit moves: List<LineId>,
  line_length: LineLength,
  x: Bit,
  y: Bit,
) -> u64 {
  proved require lists_bits(moves, @legal)
  proved require every track in 0..track_count {
    track == bitboards.track_through(x, y, track / 64) or @is_current(track, line_length)
  }

  claim adds_dot(old @dots, @dots, x, y) and @allowed == old @allowed
  claim every track in 0..track_count { @is_current(track, line_length) }
  claim lists_bits(moves, @legal)

  // These are in the order of Direction's cases.
  tracks = [y, 64 + x, 128 + ((y - x) & 63), 192 + ((y + x) & 63)]
  bits = [x, y, x, x]
  prove every k in 0..4 {
    tracks[k] == bitboards.track_through(x, y, k)
      and tracks[k] / 64 == k
      and bits[k] == bitboards.bit_through(x, y, k)
  }

  var dots = [u64(0); 4], newly_legal = [u64(0); 4]
  for k in 0..4 { dots[k] = @dots[tracks[k]] | (u64(1) << bits[k]) }
  one_short = one_dot_short(dots, line_length)
  for k in 0..4 {
    invariant every track in 0..track_count {
      if track / 64 < k and track == tracks[track / 64] {
        @dots[track] == dots[track / 64]
          and @is_current(track, line_length)
          and newly_legal[track / 64] == @legal[track] & ~(old @legal)[track]
      } else {
        @dots[track] == (old @dots)[track] and @legal[track] == (old @legal)[track]
      }
    }

    legal = one_short[k] & @allowed[tracks[k]]

    newly_legal[k] = legal & ~@legal[tracks[k]]
    @dots[tracks[k]] = dots[k]
    @legal[tracks[k]] = legal
  }

  kept = drop_illegal_moves(edit moves, @legal)
  for k in 0..4 {
    invariant every id: LineId {
      moves.has(id) == (has_line(@legal, id) and (has_line(old @legal, id) or Int(id) / 4096 < k))
    }

    list_moves(edit moves, tracks[k], newly_legal[k])
  }

  kept
}

// Whether a move survives is hard to predict, so this doesn't branch on it.
inline fn drop_illegal_moves(edit moves: List<LineId>, legal: [u64; track_count]) -> u64 {
  proved require has_no_repeats(moves)
  claim has_no_repeats(moves)
  claim every id: LineId {
    moves.has(id) == ((old moves).has(id) and has_line(legal, id))
  }

  var kept_count = 0, kept: u64 = 0
  for i in 0..moves.size {
    id = moves[i]
    is_legal = (legal[Int(id) >> 6] >> (Int(id) & 63)) & 1
    moves[kept_count] = id
    kept_count += Int(is_legal)
    kept |= is_legal << (i & 63)
  }

  moves.truncate(kept_count)
  kept
}

inline fn list_moves(edit moves: List<LineId>, track: Track, starts: u64) {
  proved require has_no_repeats(moves)
  proved require every id in moves { Int(id) / 64 != track or not has_bit(starts, Int(id) % 64) }
  claim has_no_repeats(moves)
  claim every id: LineId {
    moves.has(id)
      == ((old moves).has(id) or (Int(id) / 64 == track and has_bit(starts, Int(id) % 64)))
  }

  var remaining = starts
  while remaining != 0 {
    invariant every bit in 0..64 { has_bit(starts, bit) or not has_bit(remaining, bit) }
    invariant every id: LineId {
      moves.has(id)
        == ((old moves).has(id)
          or (Int(id) / 64 == track
            and has_bit(starts, Int(id) % 64)
            and not has_bit(remaining, Int(id) % 64)))
    }

    moves.push(LineId(track * 64 + remaining.trailing_zeros()))
    remaining &= remaining - 1
  }
}

// For each of four tracks, returns the starts of the lines that lack exactly one dot.
inline fn one_dot_short(dots: [u64; 4], line_length: LineLength) -> [u64; 4] {
  claim every k in 0..4 {
    every start in 0..64 {
      has_bit(result[k], start) == lacks_one(dots[k], start, line_length)
    }
  }

  var full = [u64.max_value(); 4], one_short = [u64(0); 4]
  for step in 0..line_length {
    invariant every k in 0..4 { has_counted(dots[k], step, full[k], one_short[k]) }

    for k in 0..4 {
      invariant every lane in 0..4 {
        has_counted(dots[lane], if lane < k { step + 1 } else { step }, full[lane], one_short[lane])
      }

      proof bitboards.count_next(dots[k], step, full[k], one_short[k])
      has_dot = dots[k] >> step
      one_short[k] = (one_short[k] & has_dot) | (full[k] & ~has_dot)
      full[k] &= has_dot
    }
  }

  one_short
}

inline fn bits_between(first: Bit, last: Bit) -> u64 {
  claim every bit in 0..64 { has_bit(result, bit) == (first <= bit <= last) }

  (u64.max_value() <<% first) & (u64.max_value() >> (63 - last))
}

fn centering_margin(coordinates: [Int]) -> Shift {
  (low, high) = (coordinates.min() else return 0, coordinates.max() else return 0)
  (paper_side - 1 - (high - low)) / 2 - low
}

// Returns x and y. The tables say how far a step to the next track or the next bit goes, if the
// paper's points are numbered row by row. That takes no branch on the direction.
pub inline fn locate(track: Track, bit: Bit) -> (Bit, Bit) {
  claim result == (bitboards.x_at(track, bit), bitboards.y_at(track, bit))

  direction = track >> 6
  cell = (track & 63) * [64, 1, 64, 64][direction] + bit * [1, 64, 65, -63][direction]
  (cell & 63, (cell >> 6) & 63)
}

fn line_on_paper(id: LineId) -> Line {
  (x, y) = locate(Int(id) >> 6, Int(id) & 63)
  Line { x: i32(x), y: i32(y), direction: Direction.all[Int(id) >> 12] }
}
