// Plays a run of turns with the move list in vectors, exactly as the plain loop would.
//
// It's for lines of up to 5 dots and lists that fit in two rows of 16 moves. It stops before any
// other turn, or a dot that has no Crossing, and leaves that to the plain loop.
//
// Choosing a move takes as long as playing it, so the two overlap: the processor goes ahead with
// the heaviest move, which is the choice 7 times in 8, and turns back if it wasn't.
import masks
import ./board { Board, LineId, track_count }
import ./crossing { Crossing, reach }
import ./draws { Draws }
import ./keys { Key }
import ./playout { Turn, spare_options }
import ./policy { KeyTable, Policy }
import ./rows { Row, Selection }

pub const max_options = 32

pub type Sprinter {
  pub readonly dots: [u64; track_count],
  pub readonly allowed: [u64; track_count],

  // For the 9 points around a new dot, the starts of the lines through it that lack one dot.
  one_short: [u8; 512],
  clear_of: [u64; 64],  // For a line's start, the starts on its track that don't clash with it.
  line_length: u32,
  clash_distance: u32,
  running_totals: [F64; max_options] = [0.0; max_options],
}

// Returns none if the puzzle's lines are too long.
pub fn Sprinter.new(board: Board) -> Sprinter? {
  (length, distance) = (board.line_length, board.clash_distance)
  if length > reach + 1 { return none }

  var one_short = [u8(0); 512], clear_of = [u64(0); 64]
  for window in 0..512 {
    for start in reach + 1 - length..=reach {
      dots = ((window | (1 << reach)) >> start) & ((1 << length) - 1)
      if dots.count_ones() == length - 1 { one_short[window] |= u8(1) << start }
    }
  }

  for start in 0..=64 - length { clear_of[start] = ~board.clashing_starts(start) }
  Sprinter {
    dots: board.masks.dots,
    allowed: board.masks.allowed,
    one_short,
    clear_of,
    line_length: u32(length),
    clash_distance: u32(distance),
  }
}

pub simd fn Sprinter.start_from(edit self, board: Board) {
  for track in 0..track_count { @dots[track] = board.masks.dots[track] }
  for track in 0..track_count { @allowed[track] = board.masks.allowed[track] }
}

// Fills in as many of `turns` as it can. The legal moves are `options[first..first + first_count]`,
// and each turn's are written after the last's. Returns the number of turns that it played, and of
// moves that are legal then.
pub simd fn Sprinter.run(
  edit self,
  policy: Policy,
  draws: Draws,
  edit turns: [Turn],
  edit options: [LineId],
  first: Size,
  first_count: Size,
) -> (Size, Size) {
  require turns.size <= draws.ready_count(), 0 < first_count <= max_options

  table = policy.keys
  var start: Size = first, count: Int = first_count
  var front = load_keys(table, options[first..first + 16], (u64(1) << count) - 1)
  var back = load_keys(table, options[first + 16..first + 32], ((u64(1) << count) - 1) >> 16)
  var guess = rows.largest(rows.larger(front, back, 0xffff))
  limits = @limits()
  for index, edit turn in turns {
    if start > options.size - spare_options { return (index, count) }
    edit listed = options[start..start + 2 * max_options]

    bounds = draws.peek_bounds(index)
    var guessed = rows.lanes_with(front, guess), estimate: u32? = none
    if count <= 16 {
      estimate = rows.passed_over(front, bounds)
    } else {
      estimate = rows.passed_over_in_two(front, back, bounds)
      guessed |= rows.lanes_with(back, guess) << 16
    }

    passed = estimate else {
      (u32(1) << policy.choose(listed[..count], draws.peek(index), edit @running_totals)) - 1
    }

    turn.chosen = u16(passed.count_ones())
    var id = keys.id_of(guess)
    if Int(passed) + 1 != guessed {
      // This has to stay a branch, or every turn would wait for its choice.
      id = listed[Int(turn.chosen)]
    }

    was_allowed = @allowed[Int(id) >> 6]
    dot = @draw_line(id) else return (index, count)
    straight = @add_dot(table, dot, 0)
    diagonal = @add_dot(table, dot, 2)

    // The next turn waits for its guess, so that comes before the list.
    front_mask = survivors(front, id, dot, limits)
    var heaviest = rows.larger([0; 16], front, front_mask), back_mask: u16 = 0
    if count > 16 {
      back_mask = survivors(back, id, dot, limits)
      heaviest = rows.larger(heaviest, back, back_mask)
    }

    heaviest = rows.larger(heaviest, straight.row, straight.lanes)
    guess = rows.largest(rows.larger(heaviest, diagonal.row, diagonal.lanes))

    kept = Selection { row: front, lanes: front_mask }
    opened_count = straight.count() + diagonal.count()
    var next_count = kept.count() + opened_count
    if count <= 16 and next_count <= 16 {
      front = rows.merge(kept, straight, diagonal)
      turn.kept = front_mask
    } else {
      later = Selection { row: back, lanes: back_mask }
      if later.count() + opened_count > 16 {
        @remove_dot(dot)
        @allowed[Int(id) >> 6] = was_allowed
        return (index, count)
      }

      next_count += later.count()
      (front, back) = rows.prepend(kept, rows.merge(later, straight, diagonal))
      rows.store_ids(back, edit listed[count + 16..count + 32])
      turn.kept = u32(front_mask) | (u32(back_mask) << 16)
    }

    rows.store_ids(front, edit listed[count..count + 16])
    start += count
    turn.end = u32(start)
    count = next_count
    if count == 0 { return (index + 1, 0) }
  }

  (turns.size, count)
}

inline fn load_keys(table: KeyTable, ids: [LineId], selected: u64) -> Row {
  var row = [Key(0); 16]
  for k in 0..16 { row[k] = table[Int(ids[k])] }
  rows.larger([0; 16], row, selected)
}

// Rules out the lines that clash with this one, and returns its empty point.
inline fn Sprinter.draw_line(edit self, id: LineId) -> Crossing? {
  (track, start) = (Int(id) >> 6, Int(id) & 63)
  gaps = ~@dots[track] & (u64.max_value() <<% start)
  dot = try Crossing.at(track, gaps.trailing_zeros())
  @allowed[track] &= @clear_of[start]
  dot
}

// Adds a dot to the tracks of this direction and the next. Of eight lines on each, it selects those
// that the dot has opened.
inline fn Sprinter.add_dot(edit self, table: KeyTable, dot: Crossing, direction: Int) -> Selection {
  opened = @add_to_track(dot, direction) | (@add_to_track(dot, direction + 1) << 8)
  var row = [Key(0); 16]
  for k in 0..8 { row[k] = table[dot.first_line(direction) + k] }
  for k in 0..8 { row[8 + k] = table[dot.first_line(direction + 1) + k] }
  Selection { row, lanes: u16(opened) }
}

inline fn Sprinter.add_to_track(edit self, dot: Crossing, direction: Int) -> u64 {
  (track, first) = (dot.track(direction), dot.first_bit(direction))
  dots = @dots[track]
  @dots[track] = dots | (u64(1 << reach) <<% first)
  u64(@one_short[Int((dots >> first) & 511)]) & (@allowed[track] >> first)
}

inline fn Sprinter.remove_dot(edit self, dot: Crossing) {
  for direction in 0..4 {
    @dots[dot.track(direction)] &= ~(u64(1 << reach) <<% dot.first_bit(direction))
  }
}

// Ids are compared at the top of a lane, where the weight has been shifted out.
const id_shift = 18
const field_shift = 20

type Limits { clash_distance: Row, clash_range: u32, line_range: u32 }

inline fn Sprinter.limits(self) -> Limits {
  Limits {
    clash_distance: [@clash_distance << id_shift; 16],
    clash_range: (2 * @clash_distance) << id_shift,
    line_range: (@line_length - 1) << field_shift,
  }
}

// Returns the moves that neither clash with the played line nor run through its dot. Both kinds are
// a range of ids. One that spills onto the track before only meets lines that would leave the
// paper.
inline fn survivors(row: Row, played: LineId, dot: Crossing, limits: Limits) -> u16 {
  var fields = [u32(0); 8], firsts = [u32(0); 16], first_clash = [u32(0); 16]
  for k in 0..8 { fields[k] = dot.field(k & 3) }
  for k in 0..16 { firsts[k] = fields[Int((row[k] >> 12) & 7)] }
  for k in 0..16 {
    first_clash[k] = (u32(played) << id_shift) -% limits.clash_distance[k]
  }

  masks.bitmask_x16(k => {
    is_clear = (row[k] <<% id_shift) -% first_clash[k] > limits.clash_range
    misses_dot = (firsts[k] -% (row[k] -% reach)) <<% field_shift > limits.line_range
    (row[k] != 0) & is_clear & misses_dot
  })
}
