// A game, laid out so that a policy can learn from it eight turns at a time.
//
// Learning adds up the weights of each turn's legal moves, and then, for each move, the scales
// (1 / total) of the turns when it was legal. Floats give another sum in another order, so each
// vector lane holds one whole sum, and takes its terms in the order of the game.
//
// The turns are cut into blocks of eight. A block has an entry for each move that's legal in any of
// its turns, in the order of the move list, and eight entries make a tile. A move that outlives its
// block gets another entry in the next, which carries on its sum.
import masks
import ./board { LineId, line_count }
import ./packing
import ./playout { Playout }

// Where an entry is. The first tile is left empty, so the sum at place 0 is always 0.
pub type Place = u32

const first_place = 8

// This is room for most games.
const entries_to_add = 640

// This is added to the id of a move that was played.
pub const played_flag: u32 = 0x8000

// The moves are padded with this. It starts at the end of its track, so it's never legal.
const no_line: LineId = 63
pub const move_padding = 16

pub type Lesson {
  // These have an item for each entry, and some to spare.
  lines: List<LineId>,
  spans: List<u8>,       // The block's turns when the move is legal, with a bit for each.
  carries: List<Place>,  // The move's entry in the block before, or 0.
  sums: List<F64>,

  block_ends: List<Size>,  // Each block is padded to whole tiles.

  // Each move that was ever legal, and the entry that ends up with its whole sum.
  pub readonly moves: List<u32>,
  pub readonly last_places: List<Place>,
  pub readonly move_count: Size,

  legal_places: List<Place>,  // Scratch space, for the entries of the moves that are legal now.
}

pub fn Lesson.new() -> Lesson {
  Lesson {
    lines: [],
    spans: [],
    carries: [],
    sums: [],
    block_ends: [],
    moves: [],
    last_places: [],
    move_count: 0,
    legal_places: [],
  }
}

// Replaces the lesson with this game.
pub simd fn Lesson.study(edit self, game: Playout) {
  @block_ends.clear()
  @move_count = 0
  @make_room(move_padding)

  var carried: Size = 0
  for first in 0..game.length by 8 {
    carried = @add_small_block(game, first, carried) else @add_block(game, first, carried)
  }

  @moves[@move_count..@move_count + move_padding].fill(no_line)
  @last_places[@move_count..@move_count + move_padding].fill(0)
}

// The block's first `carried` entries have their carries already. Returns how many the next has.
fn Lesson.add_block(edit self, game: Playout, first: Size, carried: Size) -> Size {
  start = @entry_count()
  var end = start
  @legal_places.clear()
  for turn in first..min(first + 8, game.length) {
    options = game.options_at(turn)
    @make_room(end + 2 * options.size + move_padding + 8)
    for id in options[@legal_places.size..] {
      (@lines[end], @spans[end]) = (id, 0)
      if end >= start + carried { @carries[end] = 0 }
      @legal_places.push(Place(end))
      end += 1
    }

    for place in @legal_places { @spans[Int(place)] |= u8(1) << (turn & 7) }
    @retire_moves(game, turn)
  }

  @spans[end..end.round_up(8)].fill(0)
  next = @end_block(end)
  @carries[next..next + @legal_places.size].copy_from(@legal_places)
  @legal_places.size
}

// The moves that stay legal after a turn keep their order, and come first in the next turn's list.
inline fn Lesson.retire_moves(edit self, game: Playout, turn: Size) {
  next = if turn + 1 < game.length { game.options_at(turn + 1) } else { game.options[..0] }
  played = game.move_at(turn)
  var kept = 0
  for index, id in game.options_at(turn) {
    if kept < next.size and next[kept] == id {
      @legal_places[kept] = @legal_places[index]
      kept += 1
    } else {
      @moves[@move_count] = if id == played { id | played_flag } else { id }
      @last_places[@move_count] = @legal_places[index]
      @move_count += 1
    }
  }

  @legal_places.truncate(kept)
}

// A small block gives each of its entries one lane of a vector of bytes.
const lane_count = 64

type Bytes = [u8; lane_count]

// The last lane has no entry, so its number can be the position of a move that's no longer legal.
const retired = lane_count - 1

// Copying a fixed number of lines is quicker, and this covers what most turns open. The copy may
// begin at any lane, so it can run that far past the last.
const lines_per_copy = 32
const room_for_lines = lane_count + lines_per_copy

// Sorting writes a whole tile of eight each time, however few of its entries are selected.
const room_for_sorting = lane_count + 8

// A small block writes furthest when it sorts the next block's carries, which begin after its own
// lanes. This is that much, rounded up to whole vectors.
const room_for_small_block = (lane_count + room_for_sorting).round_up(lane_count)

// Like `add_block`, but it gives each entry a lane, so it returns none if there are more than 63.
inline fn Lesson.add_small_block(edit self, game: Playout, first: Size, carried: Size) -> Size? {
  start = @entry_count()
  @make_room(start + room_for_small_block)
  edit lines = @lines[start..start + room_for_lines]
  var count = 0, kept_count = 0, at = game.start(first), turn_bit = [u8(1); 64]

  // Each entry's position in the move list. Those that aren't legal yet wait after its end.
  var positions = lane_order(), spans = [u8(0); 64], played: u64 = 0

  for turn in game.turns[first..min(first + 8, game.length)] {
    (option_count, first_new, listed_count) = (turn.end - at, at + kept_count, count)
    count += option_count - kept_count
    if not 0 <= count < lane_count { return none }

    lines[listed_count..listed_count + lines_per_copy].copy_from(
      game.options[first_new..first_new + lines_per_copy]
    )
    if count > listed_count + lines_per_copy {
      lines[listed_count..count].copy_from(game.options[first_new..turn.end])
    }

    (size, chosen) = (u8(option_count), u8(turn.chosen))
    for k in 0..64 {
      spans[k] = if positions[k] < size { spans[k] | turn_bit[k] } else { spans[k] }
    }

    for k in 0..64 { turn_bit[k] = turn_bit[k] <<% 1 }
    played |= masks.bitmask_x64(k => positions[k] == chosen)
    moved = positions_after(turn.kept | (u64.max_value() <<% size))
    for k in 0..64 { positions[k] = moved[Int(positions[k] & 63)] }
    (at, kept_count) = (turn.end, turn.kept.count_ones())
  }

  @spans[start..start + lane_count].copy_from(spans)
  @carries[start + carried..start + carried + lane_count].fill(0)
  listed = (u64(1) << count) - 1
  gone = masks.bitmask_x64(k => positions[k] == retired) & listed
  @sort_entries(start, @end_block(start + count), gone, listed & ~gone, played)
  kept_count
}

inline fn lane_order() -> Bytes {
  var lanes = [u8(0); 64]
  for k in 0..64 { lanes[k] = u8(k) }
  lanes
}

// Returns where each position of a move list goes when only those in `kept` stay. No count passes
// 64, but checking for overflow makes studying a third slower.
inline fn positions_after(kept: u64) -> Bytes {
  var a = [u8(0); 64], b = [u8(0); 64]
  for k in 0..64 {
    a[k] = if has_lane(kept, k) { 1 } else { 0 }
  }

  for k in 0..64 {
    b[k] = a[k] +% if k & 7 >= 1 { a[k - 1] } else { 0 }
  }

  for k in 0..64 {
    a[k] = b[k] +% if k & 7 >= 2 { b[k - 2] } else { 0 }
  }

  for k in 0..64 {
    b[k] = a[k] +% if k & 7 >= 4 { a[k - 4] } else { 0 }
  }

  for k in 0..64 {
    a[k] = b[k] +% if k & 8 != 0 { b[(k & 48) + 7] } else { 0 }
  }

  for k in 0..64 {
    b[k] = a[k] +% if k & 16 != 0 { a[(k & 32) + 15] } else { 0 }
  }

  for k in 0..64 {
    a[k] = b[k] +% if k & 32 != 0 { b[31] } else { 0 }
  }

  for k in 0..64 {
    b[k] = if has_lane(kept, k) { a[k] -% 1 } else { retired }
  }

  for k in 0..64 {
    a[k] = b[k] | if k == retired { retired } else { 0 }
  }

  a
}

// Lists each of a small block's entries either among the moves, or as a carry of the next block.
inline fn Lesson.sort_entries(
  edit self,
  start: Size,
  end: Size,
  gone: u64,
  legal: u64,
  played: u64,
) {
  lines = @lines[start..start + lane_count]
  edit moves = @moves[@move_count..@move_count + room_for_sorting]
  edit last_places = @last_places[@move_count..@move_count + room_for_sorting]
  edit carries = @carries[end..end + room_for_sorting]
  var gone_count = 0, legal_count = 0
  for at in 0..end - start by 8 {
    var row = [u32(0); 8]
    (tile_gone, tile_played) = (u8.wrap(gone >> at), u8.wrap(played >> at))
    for k in 0..8 { row[k] = lines[at + k] }
    for k in 0..8 {
      row[k] = if (tile_played >> k) & 1 != 0 { row[k] | played_flag } else { row[k] }
    }

    moves[gone_count..gone_count + 8].copy_from(packing.pack(row, tile_gone))
    gone_count = append_places(start + at, tile_gone, edit last_places, gone_count)
    legal_count = append_places(start + at, u8.wrap(legal >> at), edit carries, legal_count)
  }

  @move_count += gone_count
}

// Writes the places of a tile's selected entries after `end`, and returns the new end.
inline fn append_places(tile_start: Size, selected: u8, edit places: [Place], end: Size) -> Size {
  first = Place(tile_start)
  var row = packing.lane_numbers(selected)
  for k in 0..8 { row[k] = row[k] | first }
  places[end..end + 8].copy_from(row)
  end + selected.count_ones()
}

inline fn has_lane(mask: u64, lane: Int) -> Bool { (mask >> lane) & 1 != 0 }

inline fn Lesson.entry_count(self) -> Size { @block_ends.last() else first_place }

// Returns where the next block starts.
inline fn Lesson.end_block(edit self, end: Size) -> Size {
  @block_ends.push(end.round_up(8))
  end.round_up(8)
}

inline fn Lesson.make_room(edit self, entry_count: Size) {
  if @lines.size < entry_count { @grow(entry_count.round_up(entries_to_add)) }
}

fn Lesson.grow(edit self, size: Size) {
  @lines.grow_to(size, 0)
  @spans.grow_to(size, 0)
  @carries.grow_to(size, 0)
  @sums.grow_to(size, 0.0)
  @moves.grow_to(size, 0)
  @last_places.grow_to(size, 0)
}

// Works out `sums` for these weights.
pub simd fn Lesson.add_up(edit self, weights: [F64; line_count]) {
  size = @entry_count()
  (lines, spans, carries) = (@lines[..size], @spans[..size], @carries[..size])
  edit sums = @sums[..size]

  // A sum has to wait for its last term, so each block's totals overlap the scales of the one
  // before.
  var start = first_place, middle = first_place, scales = [0.0; 8]
  for block in 0..=@block_ends.size {
    end = @block_ends.get(block) else size
    var totals = [0.0; 8]
    for at in middle..end by 8 {
      totals = add_weights(totals, weights, lines[at..at + 8], spans.load_le64(at))
    }

    for at in start..middle by 8 {
      carried = gather<8>(sums, carries[at..at + 8])
      sums[at..at + 8].copy_from(add_scales(carried, scales, spans.load_le64(at)))
    }

    for turn in 0..8 { scales[turn] = 1.0 / totals[turn] }
    (start, middle) = (middle, end)
  }
}

// Each lane is a turn.
inline fn add_weights(
  before: [F64; 8],
  weights: [F64; line_count],
  lines: [LineId],
  spans: u64,
) -> [F64; 8] {
  var totals = copy before
  for entry in 0..8 {
    weight = weights[Int(lines[entry])]
    for turn in 0..8 {
      is_legal = spans & span_bits.by_entry[entry][turn] != 0
      totals[turn] = if is_legal { totals[turn] + weight } else { totals[turn] }
    }
  }

  totals
}

// Each lane is a move.
inline fn add_scales(carried: [F64; 8], scales: [F64; 8], spans: u64) -> [F64; 8] {
  var sums = copy carried
  for turn in 0..8 {
    for entry in 0..8 {
      is_legal = spans & span_bits.by_turn[turn][entry] != 0
      sums[entry] = if is_legal { sums[entry] + scales[turn] } else { sums[entry] }
    }
  }

  sums
}

pub inline fn Lesson.sums_at<n>(self, places: [Place]) -> [F64; n] { gather<n>(@sums, places) }

inline fn gather<n>(sums: [F64], places: [Place]) -> [F64; n] {
  var found = [0.0; n]
  for k in 0..n { found[k] = sums[Int(places[k])] }
  found
}

// The bit of a tile's spans for each entry and turn. As tables, they're tested a row at a time.
type SpanBits { by_entry: [[u64; 8]; 8], by_turn: [[u64; 8]; 8] }

const span_bits = list_span_bits()

fn list_span_bits() -> SpanBits {
  var bits = SpanBits { by_entry: [[0; 8]; 8], by_turn: [[0; 8]; 8] }
  for entry in 0..8 {
    for turn in 0..8 {
      bits.by_entry[entry][turn] = u64(1) << (8 * entry + turn)
      bits.by_turn[turn][entry] = bits.by_entry[entry][turn]
    }
  }

  bits
}
