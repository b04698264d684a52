// Plays a run of turns with the move list in vectors, exactly as the plain loop would.
//
// It's for lines of up to 5 dots and lists that fit in two rows of 16 moves. It stops before any
// other turn, or a dot that has no Crossing, and leaves that to the plain loop.
//
// Choosing a move takes as long as playing it, so the two overlap: the processor goes ahead with
// the heaviest move, which is the choice 7 times in 8, and turns back if it wasn't.
part proofs/sprint

import masks
import ./bitboards {
  Words, adds_dot, bars_clashes, bit_through, dot_count, has_line, has_no_repeats, is_blank_at,
  is_near, is_open, lacks_one, lists_open, runs_through, track_through, with_bit, x_at, y_at,
}
import ./board { Bit, Board, LineId, track_count }
import ./crossing { Crossing, reach }
import ./draws { Draws }
import ./game { Move }
import ./keys { Key, id_of, stands_for }
import ./playout { Turn, end_of, records, spare_options }
import ./policy { KeyTable, Policy, has_every_key }
import ./puzzle { LineLength }
import ./rows { Row, Selection, ids_of }
import ./sheet as sheets { Sheet }

pub const max_options = 32

pub type Sprinter {
  pub readonly dots: [u64; track_count],
  pub readonly allowed: [u64; track_count],

  // For the 9 points around a new dot, the starts of the lines through it that lack one dot.
  one_short: [u8; 512],
  clear_of: [u64; 64],  // For a line's start, the starts on its track that don't clash with it.
  line_length: u32,
  clash_distance: u32,
  running_totals: [F64; max_options] = [0.0; max_options],
  pub readonly sheet: ProofOnly<Sheet>,
}
  claim @line_length == @sheet.puzzle.line_length <= reach + 1
    and @clash_distance == @sheet.clash_distance()
  claim every window in 0..512 {
    is_window_entry(@one_short[window], u64(window), @sheet.puzzle.line_length)
  }
  claim every start in 0..65 - @line_length {
    every bit in 0..64 {
      has_bit(@clear_of[start], bit) == ((bit - start).abs() > @clash_distance)
    }
  }

spec fn is_window_entry(starts: u8, window: u64, length: LineLength) -> Bool {
  every start in 0..64 {
    has_bit(starts, start)
      == (start <= reach < start + length and lacks_one(with_bit(window, reach), start, length))
  }
}

// Returns none if the puzzle's lines are too long.
pub fn Sprinter.new(board: Board) -> Sprinter? {
  claim if result is some(sprinter) { identical(sprinter.sheet, board.sheet) }

  length = board.line_length
  if length > reach + 1 { return none }

  var one_short = [u8(0); 512], clear_of = [u64(0); 64]
  for window in 0..512 { one_short[window] = window_entry(u64(window), length) }

  for start in 0..65 - length { clear_of[start] = ~board.clashing_starts(start) }

  Sprinter {
    dots: board.masks.dots,
    allowed: board.masks.allowed,
    one_short,
    clear_of,
    line_length: u32(length),
    clash_distance: u32(board.clash_distance),
    sheet: board.sheet,
  }
}

fn window_entry(window: u64, length: LineLength) -> u8 {
  require length <= reach + 1
  claim is_window_entry(result, window, length)

  dots = window | (1 << reach)
  var starts: u64 = 0
  for start in reach + 1 - length..reach + 1 {
    invariant every bit in 0..64 {
      has_bit(starts, bit)
        == (reach < bit + length and bit < start and lacks_one(dots, bit, length))
    }

    proof bitboards.gaps_by_count(dots, start, length)
    if ((dots >> start) & ((u64(1) << length) - 1)).count_ones() == length - 1 {
      starts |= u64(1) << start
    }
  }

  u8(starts)
}

pub simd fn Sprinter.start_from(edit self, board: Board) {
  claim @dots == board.masks.dots
    and @allowed == board.masks.allowed
    and identical(@sheet, old @sheet)

  for track in 0..track_count { @dots[track] = board.masks.dots[track] }
  for track in 0..track_count { @allowed[track] = board.masks.allowed[track] }
}

// Whether these turns are recorded, and the bitboards and the list that follow them are right.
pub spec fn Sprinter.is_up_to_date(
  self,
  options: [LineId],
  turns: [Turn],
  played: [Move],
  count: Size,
) -> Bool {
  end = end_of(turns)
  records(@sheet, options, turns, played)
    and @sheet.shows(@dots, @allowed, played)
    and end + count <= options.size
    and @sheet.lists(options[end..end + count], played)
}

// Fills in as many of `turns` as it can. The legal moves are `options[first..first + first_count]`,
// and each turn's are written after the last's. Returns the number of turns that it played, and of
// moves that are legal then. For the proof, `earlier` is the game's turns before these.
pub simd fn Sprinter.run(
  edit self,
  policy: Policy,
  draws: Draws,
  edit turns: [Turn],
  edit options: [LineId],
  first: Size,
  first_count: Size,
  earlier: ProofOnly<List<Turn>>,
  edit played: ProofOnly<List<Move>>,
) -> (Size, Size) {
  require turns.size <= draws.ready_count(), 0 < first_count <= max_options
  proved require first == end_of(earlier) and @is_up_to_date(options, earlier, played, first_count)
  claim identical(@sheet, old @sheet) and result.0 <= turns.size and result.1 <= max_options
  claim @is_up_to_date(options, earlier + turns[..result.0], played, result.1)
  claim (old played).is_prefix_of(played) and played.size == (old played).size + result.0

  table = policy.keys
  var start: Size = first, count: Int = first_count
  var front = load_keys(table, options[first..first + 16], (u64(1) << count) - 1)
  var back = load_keys(table, options[first + 16..first + 32], ((u64(1) << count) - 1) >> 16)
  var guess = rows.largest(rows.larger(front, back, 0xffff))
  limits = @limits()
  prove every k in 0..16 {
    has_bit((u64(1) << count) - 1, k) == (k < count)
      and has_bit(((u64(1) << count) - 1) >> 16, k) == (16 + k < count)
  } by bits

  proof first_rows(table, options[first..first + count], front, back)
  spec var recorded = earlier
  for index, edit turn in turns {
    invariant identical(@sheet, old @sheet) and 0 < count <= max_options and guess != 0
    invariant recorded == earlier + turns[..index] and start == end_of(recorded)
    invariant @is_up_to_date(options, recorded, played, count)
    invariant (old played).is_prefix_of(played) and played.size == (old played).size + index
    invariant mirror(front, back, options[start..start + count])

    spec (dots, allowed, options_before, ids) =
      (@dots, @allowed, options, options[start..start + count])
    proof sheets.lists_agree(@sheet, dots, allowed, played, ids)
    if start > options.size - spare_options { return (index, count) }
    edit listed = options[start..start + 2 * max_options]

    bounds = draws.peek_bounds(index)
    var guessed = rows.lanes_with(front, guess), estimate: u32? = none
    if count <= 16 {
      estimate = rows.passed_over(front, bounds)
    } else {
      estimate = rows.passed_over_in_two(front, back, bounds)
      guessed |= rows.lanes_with(back, guess) << 16
    }

    passed = estimate else {
      (u32(1) << policy.choose(listed[..count], draws.peek(index), edit @running_totals)) - 1
    }

    turn.chosen = u16(passed.count_ones())
    var id = id_of(guess)
    if Int(passed) + 1 != guessed {
      // This has to stay a branch, or every turn would wait for its choice.
      id = listed[..count][Int(turn.chosen)]
    }

    proof if Int(passed) + 1 == guessed { right_guess(front, back, ids, guess, guessed, passed) }
    prove turn.chosen < count and id == ids[Int(turn.chosen)]
    proof listed_move(@sheet, dots, allowed, played, ids, id)

    was_allowed = @allowed[Int(id) >> 6]
    dot = @draw_line(id) else return (index, count)
    (straight, diagonal) = @add_dot(table, dot)

    // The next turn waits for its guess, so that comes before the list.
    front_mask = survivors(front, id, dot, limits)
    var heaviest = rows.larger([0; 16], front, front_mask), back_mask: u16 = 0
    if count > 16 {
      back_mask = survivors(back, id, dot, limits)
      heaviest = rows.larger(heaviest, back, back_mask)
    }

    heaviest = rows.larger(heaviest, straight.row, straight.lanes)
    guess = rows.largest(rows.larger(heaviest, diagonal.row, diagonal.lanes))

    kept = Selection { row: front, lanes: front_mask }
    later = Selection { row: back, lanes: back_mask }

    // The four selections make up the next list, and the guess is one of its keys.
    spec next = kept.keys() + later.keys() + straight.keys() + diagonal.keys()
    proof {
      rows_select_survivors(kept, later, ids, id, dot, @sheet)
      next_list(
        @sheet, id, dot, dots, allowed, @dots, @allowed, ids, kept, later, straight, diagonal,
      )
      selection_has_a_key(kept)
      selection_has_a_key(later)
      selection_has_a_key(straight)
      selection_has_a_key(diagonal)
      prove next.size == 0 or guess != 0
    }

    opened_count = straight.count() + diagonal.count()
    var next_count = kept.count() + opened_count
    if count <= 16 and next_count <= 16 {
      front = rows.merge(kept, straight, diagonal)
      turn.kept = front_mask
    } else {
      if later.count() + opened_count > 16 {
        spec added = @dots
        @remove_dot(dot)
        @allowed[Int(id) >> 6] = was_allowed
        proof removing_undoes_adding(dots, added, @dots, dot)
        prove @allowed == allowed
        return (index, count)
      }

      next_count += later.count()
      (front, back) = rows.prepend(kept, rows.merge(later, straight, diagonal))
      rows.store_ids(back, edit listed[count + 16..count + 32])
      turn.kept = u32(front_mask) | (u32(back_mask) << 16)
    }

    prove next_count == next.size
      and rows.holds(front, next, 0)
      and (next.size <= 16 or rows.holds(back, next, 16))
    rows.store_ids(front, edit listed[count..count + 16])
    prove listed[..count] == ids and listed[count..count + next_count] == ids_of(next)
    start += count
    turn.end = u32(start)
    count = next_count

    // The turn is one that the rules allow, and the list after it is the one from scratch.
    spec move = @sheet.move(id, first_gap(dots, id))
    proof {
      prove options[start..start + count] == ids_of(next)
        and options[end_of(recorded)..start] == ids
      rows_mirror_keys(front, back, next)
      sheets.play_keeps_picture(
        @sheet,
        played,
        id,
        first_gap(dots, id),
        dots,
        allowed,
        @dots,
        @allowed,
      )
      sheets.lists_agree(@sheet, @dots, @allowed, played + [move], ids_of(next))
      playout.later_options_are_free(@sheet, options_before, options, recorded, played)
      playout.one_more_turn(@sheet, options, recorded, played, turn, played + [move])
    }

    played = proof_only(played + [move])
    spec recorded = recorded + [turn]
    prove recorded == earlier + turns[..index + 1]
    if count == 0 { return (index + 1, 0) }
  }

  (turns.size, count)
}

inline fn load_keys(table: KeyTable, ids: [LineId], selected: u64) -> Row {
  claim ids.size >= 16 and every k in 0..16 {
    result[k] == if has_bit(selected, k) { table[Int(ids[k])] } else { 0 }
  }

  var row = [Key(0); 16]
  for k in 0..16 { row[k] = table[Int(ids[k])] }
  rows.larger([0; 16], row, selected)
}

// Rules out the lines that clash with this one, and returns its empty point.
inline fn Sprinter.draw_line(edit self, id: LineId) -> Crossing? {
  spec length = old @sheet.puzzle.line_length
  spec gap = first_gap(old @dots, id)
  claim identical(self, Sprinter { ..old self, allowed: @allowed })
  claim every track in 0..track_count {
    @allowed[track] == (old @allowed)[track] or (result is not none and track == Int(id) / 64)
  }

  claim if result is some(dot) {
    gap < 64
      and dot.x() == x_at(Int(id) / 64, gap)
      and dot.y() == y_at(Int(id) / 64, gap)
      and dot.is_at(dot.x(), dot.y())
  }

  claim if result is not none and Int(id) % 64 + length <= 64 {
    bars_clashes(old @allowed, @allowed, id, @clash_distance)
  }

  (track, start) = (Int(id) >> 6, Int(id) & 63)
  gaps = ~@dots[track] & (u64.max_value() <<% start)
  dot = try Crossing.at(track, gaps.trailing_zeros())
  proof crossing.crossing_is_at_its_point(track, gaps.trailing_zeros())
  @allowed[track] &= @clear_of[start]
  dot
}

// Returns the lines that the dot has opened along its row and column, and along its diagonals.
inline fn Sprinter.add_dot(edit self, table: KeyTable, dot: Crossing) -> (Selection, Selection) {
  spec length = old @sheet.puzzle.line_length
  proved require has_every_key(table) and dot.is_at(dot.x(), dot.y())
  claim identical(self, Sprinter { ..old self, dots: @dots })
    and adds_dot(old @dots, @dots, dot.x(), dot.y())
  claim selects_opened(result.0, 0, dot, @dots, @allowed, length)
  claim selects_opened(result.1, 2, dot, @dots, @allowed, length)

  straight = @add_to_pair(table, dot, 0)
  diagonal = @add_to_pair(table, dot, 2)
  proof pair_selects_opened(straight, 0, table, dot, @dots, @allowed, length)
  proof pair_selects_opened(diagonal, 2, table, dot, @dots, @allowed, length)
  (straight, diagonal)
}

// Adds a dot to the tracks of this direction and the next. Of eight lines on each, it selects those
// that the dot has opened.
inline fn Sprinter.add_to_pair(
  edit self,
  table: KeyTable,
  dot: Crossing,
  direction: Int,
) -> Selection {
  spec length = old @sheet.puzzle.line_length
  proved require dot.is_at(dot.x(), dot.y()) and 0 <= direction <= 2
  claim identical(self, Sprinter { ..old self, dots: @dots })
  claim every track in 0..track_count {
    @dots[track]
      == if track == dot.track(direction) or track == dot.track(direction + 1) {
        with_bit((old @dots)[track], bit_through(dot.x(), dot.y(), track / 64))
      } else {
        (old @dots)[track]
      }
  }

  claim every half in 0..2 {
    every k in 0..8 {
      result.row[8 * half + k] == table[dot.first_line(direction + half) + k]
        and has_bit(result.lanes, 8 * half + k) == opens(
          @dots[dot.track(direction + half)],
          @allowed[dot.track(direction + half)],
          dot.first_bit(direction + half),
          k,
          length,
        )
    }
  }

  (first, second) = (@add_to_track(dot, direction), @add_to_track(dot, direction + 1))
  opened = first | (second << 8)

  var row = [Key(0); 16]
  for k in 0..8 { row[k] = table[dot.first_line(direction) + k] }
  for k in 0..8 { row[8 + k] = table[dot.first_line(direction + 1) + k] }
  Selection { row, lanes: u16(opened) }
}

inline fn Sprinter.add_to_track(edit self, dot: Crossing, direction: Int) -> u64 {
  spec length = old @sheet.puzzle.line_length
  proved require dot.is_at(dot.x(), dot.y()) and 0 <= direction < 4
  claim identical(self, Sprinter { ..old self, dots: @dots })
  claim every track in 0..track_count {
    @dots[track]
      == if track == dot.track(direction) {
        with_bit((old @dots)[track], dot.first_bit(direction) + reach)
      } else {
        (old @dots)[track]
      }
  }

  claim result < 256 and every k in 0..8 {
    has_bit(result, k) == opens(
      @dots[dot.track(direction)],
      @allowed[dot.track(direction)],
      dot.first_bit(direction),
      k,
      length,
    )
  }

  (track, first) = (dot.track(direction), dot.first_bit(direction))
  dots = @dots[track]
  window = (dots >> first) & 511
  proof window_finds_opened(@one_short[Int(window)], dots, @allowed[track], first, length)
  @dots[track] = dots | (u64(1 << reach) <<% first)
  u64(@one_short[Int(window)]) & (@allowed[track] >> first)
}

inline fn Sprinter.remove_dot(edit self, dot: Crossing) {
  proved require dot.is_at(dot.x(), dot.y())
  claim identical(self, Sprinter { ..old self, dots: @dots })
  claim every track in 0..track_count {
    @dots[track]
      == if track == dot.track(track / 64) {
        without_dot((old @dots)[track], dot.first_bit(track / 64))
      } else {
        (old @dots)[track]
      }
  }

  for direction in 0..4 {
    invariant every track in 0..track_count {
      @dots[track]
        == if track / 64 < direction and track == dot.track(track / 64) {
          without_dot((old @dots)[track], dot.first_bit(track / 64))
        } else {
          (old @dots)[track]
        }
    }

    @dots[dot.track(direction)] &= ~(u64(1 << reach) <<% dot.first_bit(direction))
  }
}

// Ids are compared at the top of a lane, where the weight has been shifted out.
const id_shift = 18
const field_shift = 20

type Limits { clash_distance: Row, clash_range: u32, line_range: u32, sheet: ProofOnly<Sheet> }
  claim @sheet.puzzle.line_length <= reach + 1
  claim every k in 0..16 { @clash_distance[k] == @sheet.clash_distance() << id_shift }
  claim @clash_range == (2 * @sheet.clash_distance()) << id_shift
  claim @line_range == (@sheet.puzzle.line_length - 1) << field_shift

inline fn Sprinter.limits(self) -> Limits {
  claim identical(result.sheet, @sheet)

  Limits {
    clash_distance: [@clash_distance << id_shift; 16],
    clash_range: (2 * @clash_distance) << id_shift,
    line_range: (@line_length - 1) << field_shift,
    sheet: @sheet,
  }
}

// Returns the moves that neither clash with the played line nor run through its dot. Both kinds are
// a range of ids. One that spills onto the track before only meets lines that would leave the
// paper.
inline fn survivors(row: Row, played: LineId, dot: Crossing, limits: Limits) -> u16 {
  proved require dot.is_at(dot.x(), dot.y())
    and Int(played) % 64 + limits.sheet.puzzle.line_length <= 64
  claim selects_survivors(Selection { row, lanes: result }, played, dot, limits.sheet)

  var fields = [u32(0); 8], firsts = [u32(0); 16], first_clash = [u32(0); 16]
  for k in 0..8 { fields[k] = dot.field(k & 3) }
  for k in 0..16 { firsts[k] = fields[Int((row[k] >> 12) & 7)] }
  for k in 0..16 {
    first_clash[k] = (u32(played) << id_shift) -% limits.clash_distance[k]
  }

  prove every k in 0..16 { firsts[k] == dot.field(Int(id_of(row[k])) / 4096) } by {
    direction_of_key(row[k])
  }

  prove every k in 0..16 {
    if Int(id_of(row[k])) % 64 + limits.sheet.puzzle.line_length <= 64 {
      ((row[k] <<% id_shift) -% first_clash[k] > limits.clash_range)
        == not is_near(played, id_of(row[k]), limits.sheet.clash_distance())
    }
  } by {
    clashes_are_a_range(
      row[k],
      played,
      u32(limits.sheet.clash_distance()),
      limits.sheet.puzzle.line_length,
    )
  }

  prove every k in 0..16 {
    ((firsts[k] -% (row[k] -% reach)) <<% field_shift > limits.line_range)
      == not runs_through(id_of(row[k]), limits.sheet.puzzle.line_length, dot.x(), dot.y())
  } by {
    lines_through_are_a_range(row[k], dot, limits.sheet.puzzle.line_length)
  }

  masks.bitmask_x16(k => {
    is_clear = (row[k] <<% id_shift) -% first_clash[k] > limits.clash_range
    misses_dot = (firsts[k] -% (row[k] -% reach)) <<% field_shift > limits.line_range
    (row[k] != 0) & is_clear & misses_dot
  })
}
