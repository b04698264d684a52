// A game, laid out so that a policy can learn from it eight turns at a time.
//
// Learning adds up the weights of each turn's legal moves, and then, for each move, the scales
// (1 / total) of the turns when it was legal. Floats give another sum in another order, so each
// vector lane holds one whole sum, and takes its terms in the order of the game.
//
// The turns are cut into blocks of eight. A block has an entry for each move that's legal in any of
// its turns, in the order of the move list, and eight entries make a tile. A move that outlives its
// block gets another entry in the next, which carries on its sum.
import cpu/filters
import cpu/simd
import cpu/simd512
import ./board { LineId, line_count }
import ./playout { Playout }

// Where an entry is. The first tile is left empty, so the sum at place 0 is always 0.
pub type Place = u32

const first_place = 8

// This is room for most games.
const entries_to_add = 640

// This is added to the id of a move that was played.
pub const played_flag: u16 = 0x8000

// The moves are padded with this. It starts at the end of its track, so it's never legal.
const no_line: LineId = 63
pub const move_padding = 16

pub type Lesson {
  // These have an item for each entry, and some to spare.
  lines: List<LineId>,
  spans: List<u8>,       // The block's turns when the move is legal, with a bit for each.
  carries: List<Place>,  // The move's entry in the block before, or 0.
  sums: List<F64>,

  block_ends: List<Size>,  // Each block is padded to whole tiles.

  // Each move that was ever legal, and the entry that ends up with its whole sum.
  pub readonly moves: List<u16>,
  pub readonly last_places: List<Place>,
  pub readonly move_count: Size,

  legal_places: List<Place>,  // Scratch space, for the entries of the moves that are legal now.
}

pub fn Lesson.new() -> Lesson {
  Lesson {
    lines: [],
    spans: [],
    carries: [],
    sums: [],
    block_ends: [],
    moves: [],
    last_places: [],
    move_count: 0,
    legal_places: [],
  }
}

// Replaces the lesson with this game.
pub simd fn Lesson.study(edit self, game: Playout) {
  simd512.enable()
  @block_ends.clear()
  @move_count = 0
  @make_room(move_padding)

  var carried: Size = 0
  for first in 0..game.length by 8 {
    carried = @add_small_block(game, first, carried) else @add_block(game, first, carried)
  }

  @moves[@move_count..@move_count + move_padding].fill(no_line)
  @last_places[@move_count..@move_count + move_padding].fill(0)
}

// The block's first `carried` entries have their carries already. Returns how many the next has.
fn Lesson.add_block(edit self, game: Playout, first: Size, carried: Size) -> Size {
  start = @entry_count()
  var end = start
  @legal_places.clear()
  for turn in first..min(first + 8, game.length) {
    options = game.options_at(turn)
    @make_room(end + 2 * options.size + move_padding + 8)
    for id in options[@legal_places.size..] {
      (@lines[end], @spans[end]) = (id, 0)
      if end >= start + carried { @carries[end] = 0 }
      @legal_places.push(Place(end))
      end += 1
    }

    for place in @legal_places { @spans[Int(place)] |= u8(1) << (turn & 7) }
    @retire_moves(game, turn)
  }

  @spans[end..end.round_up(8)].fill(0)
  next = @end_block(end)
  @carries[next..next + @legal_places.size].copy_from(@legal_places)
  @legal_places.size
}

// The moves that stay legal after a turn keep their order, and come first in the next turn's list.
inline fn Lesson.retire_moves(edit self, game: Playout, turn: Size) {
  next = if turn + 1 < game.length { game.options_at(turn + 1) } else { game.options[..0] }
  played = game.move_at(turn)
  var kept = 0
  for index, id in game.options_at(turn) {
    if kept < next.size and next[kept] == id {
      @legal_places[kept] = @legal_places[index]
      kept += 1
    } else {
      @moves[@move_count] = if id == played { id | played_flag } else { id }
      @last_places[@move_count] = @legal_places[index]
      @move_count += 1
    }
  }

  @legal_places.truncate(kept)
}

// Like `add_block`, but it keeps the block's entries in the bits of a word, so it returns none if
// there are more than 63.
inline fn Lesson.add_small_block(edit self, game: Playout, first: Size, carried: Size) -> Size? {
  start = @entry_count()
  @make_room(start + 192)
  edit lines = @lines[start..start + 96]
  var spans = [u8(0); 64], turn_bit = [u8(1); 64], count = 0, at = game.start(first)
  var listed: u64 = 0, legal: u64 = 0, played: u64 = 0

  // A move opens at most 20 others, so only the first turn can have over 32 to list.
  lines[32..64].copy_from(game.options[at + 32..at + 64])
  for turn in game.turns[first..min(first + 8, game.length)] {
    new_from = at + legal.count_ones()
    lines[count..count + 32].copy_from(game.options[new_from..new_from + 32])
    at = turn.end
    count += at - new_from
    if not 0 <= count < 64 { return none }

    legal |= ((u64(1) << count) - 1) ^ listed
    listed |= legal
    for k in 0..64 {
      spans[k] = if has_lane(legal, k) { spans[k] | turn_bit[k] } else { spans[k] }
    }

    for k in 0..64 { turn_bit[k] = turn_bit[k] <<% 1 }
    played |= simd.deposit_bits(u64(1) << turn.chosen, legal)
    legal = simd.deposit_bits(turn.kept, legal)
  }

  @spans[start..start + 64].copy_from(spans)
  @carries[start + carried..start + carried + 64].fill(0)
  next = @end_block(start + count)
  @list_retired(start, listed & ~legal, played)
  _ = append_places(start, legal, edit @carries, next)
  legal.count_ones()
}

inline fn Lesson.list_retired(edit self, start: Size, retired: u64, played: u64) {
  var end = @move_count
  for from in [0, 32] {
    var moves = [u16(0); 32]
    lines = @lines[start + from..start + from + 32]
    for k in 0..32 {
      moves[k] = if has_lane(played >> from, k) { lines[k] + played_flag } else { lines[k] }
    }

    end = filters.append_selected_u16(moves, (retired >> from) & 0xffff_ffff, edit @moves, end)
  }

  @move_count = append_places(start, retired, edit @last_places, @move_count)
}

// Writes the places of the selected entries after `end`, and returns the new end.
inline fn append_places(start: Size, selected: u64, edit places: [Place], end: Size) -> Size {
  first = Place(i32(start))
  edit room = places[end..end + 64]
  var count = 0
  for quarter in 0..4 {
    var row = [Place(0); 16]
    for k in 0..16 { row[k] = first + Place(16 * quarter + k) }
    mask = (selected >> (16 * quarter)) & 0xffff
    room[count..count + 16].copy_from(filters.compress_u32(row, mask))
    count += mask.count_ones()
  }

  end + count
}

inline fn has_lane(mask: u64, lane: Int) -> Bool { (mask >> lane) & 1 != 0 }

inline fn Lesson.entry_count(self) -> Size { @block_ends.last() else first_place }

// Returns where the next block starts.
inline fn Lesson.end_block(edit self, end: Size) -> Size {
  @block_ends.push(end.round_up(8))
  end.round_up(8)
}

inline fn Lesson.make_room(edit self, entry_count: Size) {
  if @lines.size < entry_count { @grow(entry_count.round_up(entries_to_add)) }
}

fn Lesson.grow(edit self, size: Size) {
  @lines.grow_to(size, 0)
  @spans.grow_to(size, 0)
  @carries.grow_to(size, 0)
  @sums.grow_to(size, 0.0)
  @moves.grow_to(size, 0)
  @last_places.grow_to(size, 0)
}

// Works out `sums` for these weights.
pub simd fn Lesson.add_up(edit self, weights: [F64; line_count]) {
  simd512.enable()
  simd.enable_gathers()
  size = @entry_count()
  (lines, spans, carries) = (@lines[..size], @spans[..size], @carries[..size])
  edit sums = @sums[..size]

  // A sum has to wait for its last term, so each block's totals overlap the scales of the one
  // before.
  var start = first_place, middle = first_place, scales = [0.0; 8]
  for block in 0..=@block_ends.size {
    end = @block_ends.get(block) else size
    var totals = [0.0; 8]
    for at in middle..end by 8 {
      totals = add_weights(totals, weights, lines[at..at + 8], spans.load_le64(at))
    }

    for at in start..middle by 8 {
      carried = gather<8>(sums, carries[at..at + 8])
      sums[at..at + 8].copy_from(add_scales(carried, scales, spans.load_le64(at)))
    }

    for turn in 0..8 { scales[turn] = 1.0 / totals[turn] }
    (start, middle) = (middle, end)
  }
}

// Each lane is a turn.
inline fn add_weights(
  before: [F64; 8],
  weights: [F64; line_count],
  lines: [LineId],
  spans: u64,
) -> [F64; 8] {
  var totals = copy before
  for entry in 0..8 {
    weight = weights[Int(lines[entry])]
    for turn in 0..8 {
      is_legal = spans & span_bits.by_entry[entry][turn] != 0
      totals[turn] = if is_legal { totals[turn] + weight } else { totals[turn] }
    }
  }

  totals
}

// Each lane is a move.
inline fn add_scales(carried: [F64; 8], scales: [F64; 8], spans: u64) -> [F64; 8] {
  var sums = copy carried
  for turn in 0..8 {
    for entry in 0..8 {
      is_legal = spans & span_bits.by_turn[turn][entry] != 0
      sums[entry] = if is_legal { sums[entry] + scales[turn] } else { sums[entry] }
    }
  }

  sums
}

pub inline fn Lesson.sums_at<n>(self, places: [Place]) -> [F64; n] { gather<n>(@sums, places) }

inline fn gather<n>(sums: [F64], places: [Place]) -> [F64; n] {
  // It only becomes one instruction if the places are in a row of their own.
  var row = [Place(0); n], found = [0.0; n]
  for k in 0..n { row[k] = places[k] }
  for k in 0..n { found[k] = sums[Int(row[k])] }
  found
}

// The bit of a tile's spans for each entry and turn. As tables, they're tested a row at a time.
type SpanBits { by_entry: [[u64; 8]; 8], by_turn: [[u64; 8]; 8] }

const span_bits = list_span_bits()

fn list_span_bits() -> SpanBits {
  var bits = SpanBits { by_entry: [[0; 8]; 8], by_turn: [[0; 8]; 8] }
  for entry in 0..8 {
    for turn in 0..8 {
      bits.by_entry[entry][turn] = u64(1) << (8 * entry + turn)
      bits.by_turn[turn][entry] = bits.by_entry[entry][turn]
    }
  }

  bits
}
