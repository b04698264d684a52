// Plays a run of turns with the move list in vectors, exactly as the plain loop would.
//
// It's for lines of up to 5 dots and lists that fit in two rows of 16 moves. It stops before any
// other turn, or a dot that has no Crossing, and leaves that to the plain loop.
//
// Choosing a move takes as long as playing it, so the two overlap: the processor goes ahead with
// the heaviest move, which is the choice 7 times in 8, and turns back if it wasn't.
part proofs/sprint

import masks
import ./bitboards {
  Words, adds_dot, bars_clashes, bit_through, dot_count, has_line, has_no_repeats, is_blank_at,
  is_near, is_open, lacks_one, lists_open, runs_through, track_through, with_bit, x_at, y_at,
}
import ./board { Bit, Board, LineId, track_count }
import ./crossing { Crossing, reach }
import ./draws { Draws }
import ./game { Move }
import ./keys { Key, id_of, stands_for }
import ./playout { Turn, end_of, records, spare_options }
import ./policy { KeyTable, Policy, has_every_key }
import ./puzzle { LineLength }
import ./rows { Row, Selection, ids_of }
import ./sheet as sheets { Sheet }

pub const max_options = 32

pub type Sprinter {
  pub readonly dots: [u64; track_count],
  pub readonly allowed: [u64; track_count],

  // For the 9 points around a new dot, the starts of the lines through it that lack one dot.
  one_short: [u8; 512],
  clear_of: [u64; 64],  // For a line's start, the starts on its track that don't clash with it.
  line_length: u32,
  clash_distance: u32,
  running_totals: [F64; max_options] = [0.0; max_options],
  pub readonly sheet: ProofOnly<Sheet>,
}
  claim @line_length == @sheet.puzzle.line_length <= reach + 1
    and @clash_distance == @sheet.clash_distance()
  claim every window in 0..512 {
    is_window_entry(@one_short[window], u64(window), @sheet.puzzle.line_length)
  }
  claim every start in 0..65 - @line_length {
    every bit in 0..64 {
      has_bit(@clear_of[start], bit) == ((bit - start).abs() > @clash_distance)
    }
  }

spec fn is_window_entry(starts: u8, window: u64, length: LineLength) -> Bool {
  every start in 0..64 {
    has_bit(starts, start)
      == (start <= reach < start + length and lacks_one(with_bit(window, reach), start, length))
  }
}

// Returns none if the puzzle's lines are too long.
pub fn Sprinter.new(board: Board) -> Sprinter? {
  claim if result is some(sprinter) { identical(sprinter.sheet, board.sheet) }

  length = board.line_length
  if length > reach + 1 { return none }

  var one_short = [u8(0); 512], clear_of = [u64(0); 64]
  for window in 0..512 { one_short[window] = window_entry(u64(window), length) }

  for start in 0..65 - length { clear_of[start] = ~board.clashing_starts(start) }

  Sprinter {
    dots: board.masks.dots,
    allowed: board.masks.allowed,
    one_short,
    clear_of,
    line_length: u32(length),
    clash_distance: u32(board.clash_distance),
    sheet: board.sheet,
  }
}

fn window_entry(window: u64, length: LineLength) -> u8 {
  require length <= reach + 1
  claim is_window_entry(result, window, length)

  dots = window | (1 << reach)
  var starts: u64 = 0
  for start in reach + 1 - length..reach + 1 {
    invariant every bit in 0..64 {
      has_bit(starts, bit)
        == (reach < bit + length and bit < start and lacks_one(dots, bit, length))
    }

    proof bitboards.gaps_by_count(dots, start, length)
    if ((dots >> start) & ((u64(1) << length) - 1)).count_ones() == length - 1 {
      starts |= u64(1) << start
    }
  }

  u8(starts)
}

pub simd fn Sprinter.start_from(edit self, board: Board) {
  claim @dots == board.masks.dots
    and @allowed == board.masks.allowed
    and identical(@sheet, old @sheet)

  for track in 0..track_count { @dots[track] = board.masks.dots[track] }
  for track in 0..track_count { @allowed[track] = board.masks.allowed[track] }
}

// Whether these turns are recorded, and the bitboards and the list that follow them are right.
pub spec fn Sprinter.is_up_to_date(
  self,
  options: [LineId],
  turns: [Turn],
  played: [Move],
  count: Size,
) -> Bool {
  end = end_of(turns)
  records(@sheet, options, turns, played)
    and @sheet.shows(@dots, @allowed, played)
    and end + count <= options.size
    and @sheet.lists(options[end..end + count], played)
}

// Fills in as many of `turns` as it can. The legal moves are `options[first..first + first_count]`,
// and each turn's are written after the last's. Returns the number of turns that it played, and of
// moves that are legal then. For the proof, `earlier` is the game's turns before these.
pub simd fn Sprinter.run(
  edit self,
  policy: Policy,
  draws: Draws,
  edit turns: [Turn],
  edit options: [LineId],
  first: Size,
  first_count: Size,
  earlier: ProofOnly<List<Turn>>,
  edit played: ProofOnly<List<Move>>,
) -> (Size, Size) {
  require turns.size <= draws.ready_count(), 0 < first_count <= max_options
  proved require first == end_of(earlier) and @is_up_to_date(options, earlier, played, first_count)
  claim identical(@sheet, old @sheet) and result.0 <= turns.size and result.1 <= max_options
  claim @is_up_to_date(options, earlier + turns[..result.0], played, result.1)
  claim (old played).is_prefix_of(played) and played.size == (old played).size + result.0

  table = policy.keys
  var start: Size = first, list = load_list(table, options, first, first_count)
  limits = @limits()
  spec var recorded = earlier
  for index, edit turn in turns {
    invariant recorded == earlier + turns[..index] and start == end_of(recorded)

    // The bitboards and the list in `options` are right, and the rows hold that same list.
    invariant 0 < list.count <= max_options
      and @is_up_to_date(options, recorded, played, list.count)
      and list.stands_for(options[start..start + list.count])

    count = list.count
    spec (dots, allowed, options_before, ids) =
      (@dots, @allowed, options, options[start..start + count])
    proof sheets.lists_agree(@sheet, dots, allowed, played, ids)
    if start > options.size - spare_options { return (index, count) }
    edit listed = options[start..start + 2 * max_options]

    // Choose a move.
    (chosen, id) = list.choose(listed[..count], policy, draws, index, edit @running_totals)
    proof listed_move(@sheet, dots, allowed, played, ids, id)

    // Play it on the bitboards, and select the moves that are legal after it.
    was_allowed = @allowed[Int(id) >> 6]
    dot = @draw_line(id) else return (index, count)
    (straight, diagonal) = @add_dot(table, dot)
    next = list.select_next(id, dot, straight, diagonal, limits)
    proof next_list(@sheet, id, dot, dots, allowed, @dots, @allowed, ids, list, next)

    // Move on to the next list. If that doesn't fit, the plain loop has to play this turn.
    kept = list.advance(next, edit listed) else {
      @take_back(id, dot, was_allowed, proof_only(dots), proof_only(allowed))
      return (index, count)
    }

    // Record the turn.
    start += count
    turn = Turn { end: u32(start), chosen, kept }

    spec move = @sheet.move(id, first_gap(dots, id))
    proof turn_is_recorded(
      self, dots, allowed, options_before, options, recorded, played, turn, id, list.count,
    )
    played = proof_only(played + [move])
    spec recorded = recorded + [turn]
    if list.count == 0 { return (index + 1, 0) }
  }

  (turns.size, list.count)
}

// The legal moves, as two rows of keys. The heaviest is the guess at which will be chosen.
data MoveList { front: Row, back: Row, count: Int, guess: Key }

// The next list, before it's packed: what's left of each row, and then the lines that were opened.
data NextList {
  kept: Selection,
  later: Selection,
  straight: Selection,
  diagonal: Selection,
  guess: Key,
}

inline fn load_list(table: KeyTable, options: [LineId], first: Size, count: Size) -> MoveList {
  proved require has_every_key(table), 0 < count <= max_options
  claim result.count == count
    and first + count <= options.size
    and result.stands_for(options[first..first + count])

  lanes = (u64(1) << count) - 1
  front = load_keys(table, options[first..first + 16], lanes)
  back = load_keys(table, options[first + 16..first + 32], lanes >> 16)
  MoveList { front, back, count, guess: rows.largest(rows.larger(front, back, 0xffff)) }
}

// Returns the place of the move that a draw picks, and that move. The keys' rough weights nearly
// always settle it, and otherwise the exact ones do.
inline fn MoveList.choose(
  self,
  ids: [LineId],
  policy: Policy,
  draws: Draws,
  draw_index: Size,
  edit running_totals: [F64; max_options],
) -> (u16, LineId) {
  proved require @stands_for(ids), has_no_repeats(ids), @count > 0
  claim result.0 < ids.size and result.1 == ids[Int(result.0)]

  bounds = draws.peek_bounds(draw_index)
  var guessed = rows.lanes_with(@front, @guess), estimate: u32? = none
  if @count <= 16 {
    estimate = rows.passed_over(@front, bounds)
  } else {
    estimate = rows.passed_over_in_two(@front, @back, bounds)
    guessed |= rows.lanes_with(@back, @guess) << 16
  }

  passed = estimate else {
    (u32(1) << policy.choose(ids, draws.peek(draw_index), edit running_totals)) - 1
  }

  chosen = u16(passed.count_ones())
  var id = id_of(@guess)
  if Int(passed) + 1 != guessed {
    // This has to stay a branch, or every turn would wait for its choice.
    id = ids[Int(chosen)]
  }

  proof if Int(passed) + 1 == guessed { right_guess(@front, @back, ids, @guess, guessed, passed) }
  (chosen, id)
}

// Selects the moves that survive the played one. The next turn waits for its guess, so that's
// worked out here, before the list is packed.
inline fn MoveList.select_next(
  self,
  played: LineId,
  dot: Crossing,
  straight: Selection,
  diagonal: Selection,
  limits: Limits,
) -> NextList {
  proved require dot.is_at(dot.x(), dot.y())
    and Int(played) % 64 + limits.sheet.puzzle.line_length <= 64
  claim result.straight == straight and result.diagonal == diagonal
  claim result.follows(self, played, dot, limits.sheet)

  kept = Selection { row: @front, lanes: survivors(@front, played, dot, limits) }
  var heaviest = rows.larger([0; 16], @front, kept.lanes), back_lanes: u16 = 0
  if @count > 16 {
    back_lanes = survivors(@back, played, dot, limits)
    heaviest = rows.larger(heaviest, @back, back_lanes)
  }

  heaviest = rows.larger(heaviest, straight.row, straight.lanes)
  guess = rows.largest(rows.larger(heaviest, diagonal.row, diagonal.lanes))
  NextList { kept, later: Selection { row: @back, lanes: back_lanes }, straight, diagonal, guess }
}

// Packs the next list into the rows, and writes it after this one in `listed`. Returns a bit for
// each move that was kept. If the next list doesn't fit, this changes nothing, and returns none.
inline fn MoveList.advance(edit self, next: NextList, edit listed: [LineId]) -> u32? {
  spec count = old @count
  proved require 0 < @count <= max_options, listed.size == 2 * max_options
  proved require next.is_sound(), @count > 16 or next.later.lanes == 0
  claim listed[..count] == (old listed)[..count]
  claim if result is not none {
    0 <= @count <= max_options
      and @stands_for(ids_of(next.keys()))
      and listed[count..count + @count] == ids_of(next.keys())
  } else {
    listed == old listed
  }

  opened_count = next.straight.count() + next.diagonal.count()
  var next_count = next.kept.count() + opened_count, kept: u32 = next.kept.lanes
  if @count <= 16 and next_count <= 16 {
    @front = rows.merge(next.kept, next.straight, next.diagonal)
  } else {
    if next.later.count() + opened_count > 16 { return none }

    next_count += next.later.count()
    (@front, @back) = rows.prepend(next.kept, rows.merge(next.later, next.straight, next.diagonal))
    rows.store_ids(@back, edit listed[@count + 16..@count + 32])
    kept |= u32(next.later.lanes) << 16
  }

  proof rows_mirror_keys(@front, @back, next.keys())
  rows.store_ids(@front, edit listed[@count..@count + 16])
  (@count, @guess) = (next_count, next.guess)
  kept
}

inline fn load_keys(table: KeyTable, ids: [LineId], selected: u64) -> Row {
  claim ids.size >= 16 and every k in 0..16 {
    result[k] == if has_bit(selected, k) { table[Int(ids[k])] } else { 0 }
  }

  var row = [Key(0); 16]
  for k in 0..16 { row[k] = table[Int(ids[k])] }
  rows.larger([0; 16], row, selected)
}

// Rules out the lines that clash with this one, and returns its empty point.
inline fn Sprinter.draw_line(edit self, id: LineId) -> Crossing? {
  spec length = old @sheet.puzzle.line_length
  spec gap = first_gap(old @dots, id)
  claim identical(self, Sprinter { ..old self, allowed: @allowed })
  claim every track in 0..track_count {
    @allowed[track] == (old @allowed)[track] or (result is not none and track == Int(id) / 64)
  }

  claim if result is some(dot) {
    gap < 64
      and dot.x() == x_at(Int(id) / 64, gap)
      and dot.y() == y_at(Int(id) / 64, gap)
      and dot.is_at(dot.x(), dot.y())
  }

  claim if result is not none and Int(id) % 64 + length <= 64 {
    bars_clashes(old @allowed, @allowed, id, @clash_distance)
  }

  (track, start) = (Int(id) >> 6, Int(id) & 63)
  gaps = ~@dots[track] & (u64.max_value() <<% start)
  dot = try Crossing.at(track, gaps.trailing_zeros())
  proof crossing.crossing_is_at_its_point(track, gaps.trailing_zeros())
  @allowed[track] &= @clear_of[start]
  dot
}

// Returns the lines that the dot has opened along its row and column, and along its diagonals.
inline fn Sprinter.add_dot(edit self, table: KeyTable, dot: Crossing) -> (Selection, Selection) {
  spec length = old @sheet.puzzle.line_length
  proved require has_every_key(table) and dot.is_at(dot.x(), dot.y())
  claim identical(self, Sprinter { ..old self, dots: @dots })
    and adds_dot(old @dots, @dots, dot.x(), dot.y())
  claim selects_opened(result.0, 0, dot, @dots, @allowed, length)
  claim selects_opened(result.1, 2, dot, @dots, @allowed, length)

  straight = @add_to_pair(table, dot, 0)
  diagonal = @add_to_pair(table, dot, 2)
  proof pair_selects_opened(straight, 0, table, dot, @dots, @allowed, length)
  proof pair_selects_opened(diagonal, 2, table, dot, @dots, @allowed, length)
  (straight, diagonal)
}

// Adds a dot to the tracks of this direction and the next. Of eight lines on each, it selects those
// that the dot has opened.
inline fn Sprinter.add_to_pair(
  edit self,
  table: KeyTable,
  dot: Crossing,
  direction: Int,
) -> Selection {
  spec length = old @sheet.puzzle.line_length
  proved require dot.is_at(dot.x(), dot.y()) and 0 <= direction <= 2
  claim identical(self, Sprinter { ..old self, dots: @dots })
  claim every track in 0..track_count {
    @dots[track]
      == if track == dot.track(direction) or track == dot.track(direction + 1) {
        with_bit((old @dots)[track], bit_through(dot.x(), dot.y(), track / 64))
      } else {
        (old @dots)[track]
      }
  }

  claim every half in 0..2 {
    every k in 0..8 {
      result.row[8 * half + k] == table[dot.first_line(direction + half) + k]
        and has_bit(result.lanes, 8 * half + k) == opens(
          @dots[dot.track(direction + half)],
          @allowed[dot.track(direction + half)],
          dot.first_bit(direction + half),
          k,
          length,
        )
    }
  }

  (first, second) = (@add_to_track(dot, direction), @add_to_track(dot, direction + 1))
  opened = first | (second << 8)

  var row = [Key(0); 16]
  for k in 0..8 { row[k] = table[dot.first_line(direction) + k] }
  for k in 0..8 { row[8 + k] = table[dot.first_line(direction + 1) + k] }
  Selection { row, lanes: u16(opened) }
}

inline fn Sprinter.add_to_track(edit self, dot: Crossing, direction: Int) -> u64 {
  spec length = old @sheet.puzzle.line_length
  proved require dot.is_at(dot.x(), dot.y()) and 0 <= direction < 4
  claim identical(self, Sprinter { ..old self, dots: @dots })
  claim every track in 0..track_count {
    @dots[track]
      == if track == dot.track(direction) {
        with_bit((old @dots)[track], dot.first_bit(direction) + reach)
      } else {
        (old @dots)[track]
      }
  }

  claim result < 256 and every k in 0..8 {
    has_bit(result, k) == opens(
      @dots[dot.track(direction)],
      @allowed[dot.track(direction)],
      dot.first_bit(direction),
      k,
      length,
    )
  }

  (track, first) = (dot.track(direction), dot.first_bit(direction))
  dots = @dots[track]
  window = (dots >> first) & 511
  proof window_finds_opened(@one_short[Int(window)], dots, @allowed[track], first, length)
  @dots[track] = dots | (u64(1 << reach) <<% first)
  u64(@one_short[Int(window)]) & (@allowed[track] >> first)
}

// Undoes `draw_line` and `add_dot`. For the proof, `dots` and `allowed` are the bitboards before
// them.
inline fn Sprinter.take_back(
  edit self,
  id: LineId,
  dot: Crossing,
  was_allowed: u64,
  dots: ProofOnly<Words>,
  allowed: ProofOnly<Words>,
) {
  proved require dot.is_at(dot.x(), dot.y()),
    is_blank_at(dots, dot.x(), dot.y()),
    adds_dot(dots, @dots, dot.x(), dot.y())
  proved require every track in 0..track_count {
    allowed[track] == if track == Int(id) / 64 { was_allowed } else { @allowed[track] }
  }

  claim @dots == dots and @allowed == allowed and identical(@sheet, old @sheet)

  @remove_dot(dot)
  @allowed[Int(id) >> 6] = was_allowed
  proof removing_undoes_adding(dots, old @dots, @dots, dot)
}

inline fn Sprinter.remove_dot(edit self, dot: Crossing) {
  proved require dot.is_at(dot.x(), dot.y())
  claim identical(self, Sprinter { ..old self, dots: @dots })
  claim every track in 0..track_count {
    @dots[track]
      == if track == dot.track(track / 64) {
        without_dot((old @dots)[track], dot.first_bit(track / 64))
      } else {
        (old @dots)[track]
      }
  }

  for direction in 0..4 {
    invariant every track in 0..track_count {
      @dots[track]
        == if track / 64 < direction and track == dot.track(track / 64) {
          without_dot((old @dots)[track], dot.first_bit(track / 64))
        } else {
          (old @dots)[track]
        }
    }

    @dots[dot.track(direction)] &= ~(u64(1 << reach) <<% dot.first_bit(direction))
  }
}

// Ids are compared at the top of a lane, where the weight has been shifted out.
const id_shift = 18
const field_shift = 20

type Limits { clash_distance: Row, clash_range: u32, line_range: u32, sheet: ProofOnly<Sheet> }
  claim @sheet.puzzle.line_length <= reach + 1
  claim every k in 0..16 { @clash_distance[k] == @sheet.clash_distance() << id_shift }
  claim @clash_range == (2 * @sheet.clash_distance()) << id_shift
  claim @line_range == (@sheet.puzzle.line_length - 1) << field_shift

inline fn Sprinter.limits(self) -> Limits {
  claim identical(result.sheet, @sheet)

  Limits {
    clash_distance: [@clash_distance << id_shift; 16],
    clash_range: (2 * @clash_distance) << id_shift,
    line_range: (@line_length - 1) << field_shift,
    sheet: @sheet,
  }
}

// Returns the moves that neither clash with the played line nor run through its dot. Both kinds are
// a range of ids. One that spills onto the track before only meets lines that would leave the
// paper.
inline fn survivors(row: Row, played: LineId, dot: Crossing, limits: Limits) -> u16 {
  proved require dot.is_at(dot.x(), dot.y())
    and Int(played) % 64 + limits.sheet.puzzle.line_length <= 64
  claim selects_survivors(Selection { row, lanes: result }, played, dot, limits.sheet)

  var fields = [u32(0); 8], firsts = [u32(0); 16], first_clash = [u32(0); 16]
  for k in 0..8 { fields[k] = dot.field(k & 3) }
  for k in 0..16 { firsts[k] = fields[Int((row[k] >> 12) & 7)] }
  for k in 0..16 {
    first_clash[k] = (u32(played) << id_shift) -% limits.clash_distance[k]
  }

  prove every k in 0..16 { firsts[k] == dot.field(Int(id_of(row[k])) / 4096) } by {
    direction_of_key(row[k])
  }

  prove every k in 0..16 {
    if Int(id_of(row[k])) % 64 + limits.sheet.puzzle.line_length <= 64 {
      ((row[k] <<% id_shift) -% first_clash[k] > limits.clash_range)
        == not is_near(played, id_of(row[k]), limits.sheet.clash_distance())
    }
  } by {
    clashes_are_a_range(
      row[k],
      played,
      u32(limits.sheet.clash_distance()),
      limits.sheet.puzzle.line_length,
    )
  }

  prove every k in 0..16 {
    ((firsts[k] -% (row[k] -% reach)) <<% field_shift > limits.line_range)
      == not runs_through(id_of(row[k]), limits.sheet.puzzle.line_length, dot.x(), dot.y())
  } by {
    lines_through_are_a_range(row[k], dot, limits.sheet.puzzle.line_length)
  }

  masks.bitmask_x16(k => {
    is_clear = (row[k] <<% id_shift) -% first_clash[k] > limits.clash_range
    misses_dot = (firsts[k] -% (row[k] -% reach)) <<% field_shift > limits.line_range
    (row[k] != 0) & is_clear & misses_dot
  })
}
