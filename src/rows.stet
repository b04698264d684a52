// A short move list in vector registers, for AVX-512. Its keys come first, and then zeros.
import masks
import cpu/simd512
import ./board { LineId }
import ./keys { Bounds, Key, absolute_margin }

pub type Row = [Key; 16]
pub type LaneCount = Int where 0 <= it <= 16

type Totals = [F32; 16]

// Returns a bit for each move that comes before the one that the draw picks, or none if the keys
// are too coarse to tell.
pub inline fn passed_over(row: Row, draw: Bounds) -> u32? {
  totals = running_totals(row)
  (below, above) = compare(totals, last_lane(totals), draw)
  if below | above == 0xffff { below } else { none }
}

pub inline fn passed_over_in_two(first: Row, second: Row, draw: Bounds) -> u32? {
  first_totals = running_totals(first)
  carried = last_lane(first_totals)
  var second_totals = running_totals(second)
  for k in 0..16 { second_totals[k] += carried[k] }

  total = last_lane(second_totals)
  (below, above) = compare(first_totals, total, draw)
  (second_below, second_above) = compare(second_totals, total, draw)
  if (below | above) & (second_below | second_above) != 0xffff { return none }
  u32(below) | (u32(second_below) << 16)
}

inline fn running_totals(row: Row) -> Totals {
  var a = [F32(0); 16], b = [F32(0); 16]
  for k in 0..16 { a[k] = F32.from_bits(row[k]) }
  for k in 0..16 {
    b[k] = a[k] + if k & 3 >= 1 { a[k - 1] } else { 0.0 }
  }

  for k in 0..16 {
    a[k] = b[k] + if k & 3 >= 2 { b[k - 2] } else { 0.0 }
  }

  for k in 0..16 {
    b[k] = a[k] + if k & 4 != 0 { a[(k & 8) + 3] } else { 0.0 }
  }

  for k in 0..16 {
    a[k] = b[k] + if k & 8 != 0 { b[7] } else { 0.0 }
  }

  a
}

inline fn last_lane(totals: Totals) -> Totals { simd512.permute2_f32x16(totals, totals, [15; 16]) }

// Returns the lanes that are surely below the draw, and those that are surely above it. If the
// total isn't finite, the last lane is neither.
inline fn compare(totals: Totals, total: Totals, draw: Bounds) -> (u16, u16) {
  var low = [F32(0); 16], high = [F32(0); 16]
  for k in 0..16 { low[k] = total[k].mul_add(draw.low, -absolute_margin) }
  for k in 0..16 { high[k] = total[k].mul_add(draw.high, absolute_margin) }
  (masks.bitmask_x16(k => totals[k] < low[k]), masks.bitmask_x16(k => totals[k] > high[k]))
}

pub inline fn lanes_with(row: Row, key: Key) -> u32 { masks.bitmask_x16(k => row[k] == key) }

// Returns the larger key in each lane, counting only the selected lanes of `other`.
pub inline fn larger(row: Row, other: Row, selected: u64) -> Row {
  var keys = copy row
  for k in 0..16 {
    keys[k] = if (selected >> k) & 1 != 0 { max(row[k], other[k]) } else { row[k] }
  }

  keys
}

pub inline fn largest(row: Row) -> Key {
  var found: Key = 0
  for k in 0..16 { found = max(found, row[k]) }
  found
}

// Returns `count` keys of the first row, and then as many of the second as fit.
pub inline fn join(first: Row, count: LaneCount, second: Row) -> Row {
  simd512.permute2_u32x16(first, second, joins[count])
}

// Returns what a `join` left out of its second row, and then keys from the third.
pub inline fn overflow(count: LaneCount, second: Row, third: Row) -> Row {
  simd512.permute2_u32x16(second, third, overflows[count])
}

const joins = list_lanes(is_join: true)
const overflows = list_lanes(is_join: false)

fn list_lanes(is_join: Bool) -> [Row; 17] {
  var rows = [[u32(0); 16]; 17]
  for count in 0..=16 {
    for k in 0..16 {
      rows[count][k] = u32(if is_join and k < count { k } else { 16 + k - count })
    }
  }

  rows
}

pub inline fn store_ids(row: Row, edit ids: [LineId]) {
  for k in 0..16 { ids[k] = keys.id_of(row[k]) }
}
