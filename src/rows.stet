// A short move list in vector registers. Its keys come first, and then zeros.
part proofs/rows

import masks
import ./bitboards
import ./board { LineId }
import ./keys { Bounds, Key, absolute_margin }
import ./packing { nibble, nibbles }

pub type Row = [Key; 16]

type Totals = [F32; 16]

// Returns a bit for each move that comes before the one that the draw picks, or none if the keys
// are too coarse to tell.
pub inline fn passed_over(row: Row, draw: Bounds) -> u32? {
  totals = running_totals(row)
  (below, above) = compare(totals, last_lane(totals), draw)
  if below | above == 0xffff { below } else { none }
}

pub inline fn passed_over_in_two(first: Row, second: Row, draw: Bounds) -> u32? {
  first_totals = running_totals(first)
  carried = last_lane(first_totals)
  var second_totals = running_totals(second)
  for k in 0..16 { second_totals[k] += carried[k] }

  total = last_lane(second_totals)
  (below, above) = compare(first_totals, total, draw)
  (second_below, second_above) = compare(second_totals, total, draw)
  if (below | above) & (second_below | second_above) != 0xffff { return none }
  u32(below) | (u32(second_below) << 16)
}

inline fn running_totals(row: Row) -> Totals {
  var a = [F32(0); 16], b = [F32(0); 16]
  for k in 0..16 { a[k] = F32.from_bits(row[k]) }
  for k in 0..16 {
    b[k] = a[k] + if k & 3 >= 1 { a[k - 1] } else { 0.0 }
  }

  for k in 0..16 {
    a[k] = b[k] + if k & 3 >= 2 { b[k - 2] } else { 0.0 }
  }

  for k in 0..16 {
    b[k] = a[k] + if k & 4 != 0 { a[(k & 8) + 3] } else { 0.0 }
  }

  for k in 0..16 {
    a[k] = b[k] + if k & 8 != 0 { b[7] } else { 0.0 }
  }

  a
}

inline fn last_lane(totals: Totals) -> Totals { [totals[15]; 16] }

// Returns the lanes that are surely below the draw, and those that are surely above it. If the
// total isn't finite, the last lane is neither.
inline fn compare(totals: Totals, total: Totals, draw: Bounds) -> (u16, u16) {
  var low = [F32(0); 16], high = [F32(0); 16]
  for k in 0..16 { low[k] = total[k].mul_add(draw.low, -absolute_margin) }
  for k in 0..16 { high[k] = total[k].mul_add(draw.high, absolute_margin) }
  (masks.bitmask_x16(k => totals[k] < low[k]), masks.bitmask_x16(k => totals[k] > high[k]))
}

pub inline fn lanes_with(row: Row, key: Key) -> u32 {
  claim every k in 0..64 { has_bit(result, k) == (k < 16 and row[k] == key) }

  masks.bitmask_x16(k => row[k] == key)
}

// Returns the larger key in each lane, counting only the selected lanes of `other`.
pub inline fn larger(row: Row, other: Row, selected: u64) -> Row {
  claim every k in 0..16 {
    result[k] == if has_bit(selected, k) { max(row[k], other[k]) } else { row[k] }
  }

  var keys = copy row
  for k in 0..16 {
    keys[k] = if (selected >> k) & 1 != 0 { max(row[k], other[k]) } else { row[k] }
  }

  keys
}

pub inline fn largest(row: Row) -> Key {
  claim every k in 0..16 { result >= row[k] }

  var found: Key = 0
  for k in 0..16 { found = max(found, row[k]) }
  found
}

// Some of a row's keys.
pub data Selection { row: Row, lanes: u16 }

pub inline fn Selection.count(self) -> Int { @lanes.count_ones() }

// The selected keys, in order.
pub spec fn Selection.keys(self) -> [Key] {
  opaque

  claim result.size == @count()
  claim every k in 0..result.size { result[k] == @row[nibble(nibbles(@lanes), k)] }

  range_list(0, @count()).map(k => @row[nibble(nibbles(@lanes), k)])
}

pub spec fn Selection.has(self, id: LineId) -> Bool {
  any k in 0..16 { has_bit(@lanes, k) and keys.id_of(@row[k]) == id }
}

// Whether each selected lane has a key, and a line of its own.
pub spec fn Selection.is_distinct(self) -> Bool {
  every k in 0..16 {
    if has_bit(@lanes, k) {
      @row[k] != 0 and every earlier in 0..k {
        not has_bit(@lanes, earlier) or keys.id_of(@row[earlier]) != keys.id_of(@row[k])
      }
    }
  }
}

pub spec fn ids_of(listed: [Key]) -> [LineId] { listed.map(key => keys.id_of(key)) }

// Whether the row has the keys from this position on, and then zeros.
pub spec fn holds(row: Row, keys: [Key], from: Int) -> Bool {
  every k in 0..16 { row[k] == (keys.get(from + k) else 0) }
}

// Returns the selected keys in order. There are at most 16, so a part that starts at lane 16 is
// empty, and it doesn't matter how far that's shifted.
pub inline fn merge(first: Selection, second: Selection, third: Selection) -> Row {
  proved require first.count() + second.count() + third.count() <= 16
  claim holds(result, first.keys() + second.keys() + third.keys(), 0)

  second_at = first.count()
  third_at = second_at + second.count()
  sources = unpack(
    nibbles(first.lanes)
      | (nibbles(second.lanes) <<% ((4 * second_at) & 63))
      | (nibbles(third.lanes) <<% ((4 * third_at) & 63))
  )

  proof nibbles_join(first.lanes, second.lanes, third.lanes)
  from_third = select(third_at + third.count(), permute(third.row, sources), [0; 16])
  from_second = select(third_at, permute(second.row, sources), from_third)
  select(second_at, permute(first.row, sources), from_second)
}

// Returns the selected keys and then all of `rest`, as two rows.
pub inline fn prepend(first: Selection, rest: Row) -> (Row, Row) {
  claim holds(result.0, first.keys() + rest, 0) and holds(result.1, first.keys() + rest, 16)

  count = first.count()
  var sources = [u32(0); 16]
  for k in 0..16 { sources[k] = u32(k) -% u32(count) }
  rotated = permute(rest, sources)
  packed = permute(first.row, unpack(nibbles(first.lanes)))
  (select(count, packed, rotated), select(count, rotated, [0; 16]))
}

// Each lane's low four bits get one nibble.
inline fn unpack(word: u64) -> Row {
  claim every k in 0..16 { Int(result[k] & 15) == nibble(word, k) }

  var lanes = [u32(0); 16]
  for k in 0..16 { lanes[k] = u32.wrap(word >> (32 * (k >> 3))) }
  for k in 0..16 { lanes[k] = lanes[k] >> (4 * (k & 7)) }
  lanes
}

// Only the low four bits of a source count.
inline fn permute(row: Row, sources: Row) -> Row {
  claim every k in 0..16 { result[k] == row[Int(sources[k] & 15)] }

  var keys = [Key(0); 16]
  for k in 0..16 { keys[k] = row[Int(sources[k] & 15)] }
  keys
}

// Returns `count` lanes of the first row, and the other lanes of the second.
inline fn select(count: Int, first: Row, second: Row) -> Row {
  claim every k in 0..16 {
    result[k] == if k < count { first[k] } else { second[k] }
  }

  var keys = [Key(0); 16]
  limit = i32(count)
  for k in 0..16 {
    keys[k] = if i32(k) < limit { first[k] } else { second[k] }
  }

  keys
}

pub inline fn store_ids(row: Row, edit ids: [LineId]) {
  claim ids.size >= 16 and every k in 0..16 { ids[k] == keys.id_of(row[k]) }

  for k in 0..16 { ids[k] = keys.id_of(row[k]) }
}
