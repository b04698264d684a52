import random
import ./draws { Draws }
import ./keys { key_of }

// Returns the choice that exact sums make, as `passed_over` gives it.
fn exact_choice(weights: [F64], draw: F64) -> u32 {
  var total = 0.0, running_total = 0.0, passed: u32 = 0
  for weight in weights { total += weight }
  for index, weight in weights {
    running_total += weight
    if running_total < draw * total { passed |= u32(1) << index }
  }

  passed
}

fn estimate(weights: [F64], ids: [LineId], draw: Bounds) -> u32? {
  var lanes = [[Key(0); 16]; 2]
  for index, weight in weights { lanes[index / 16][index % 16] = key_of(ids[index], weight) }
  if weights.size <= 16 {
    passed_over(lanes[0], draw)
  } else {
    passed_over_in_two(lanes[0], lanes[1], draw)
  }
}

type MoveCount = Int where 2 <= it <= 32

// The weights put a boundary ever closer to the draw, and the ids skew the keys as far as they can.
test "an estimate is never wrong, however near the draw is to a boundary" (
  count: MoveCount,
  seed: Int,
) {
  var draws = Draws(random.new(seed)), rng = random.new(seed +% 1)
  draws.top_up()
  (bounds, draw, before) = (draws.peek_bounds(0), draws.next(), rng.between(1, count - 1))
  for scale in [1e-90, 1e-38, 1e-30, 1.0, 1e38, 4e38, 1e90] {
    for miss in [0.0, 1e-9, 1e-6, 1e-4, 5e-4, 1e-3, 1e-2] {
      for side in [-1.0, 1.0] {
        share = (draw + side * miss).clamp(1e-9, 1.0 - 1e-9)
        weights = List.filled_by(count, index => {
          scale
            * if index < before { share / F64(before) } else { (1.0 - share) / F64(count - before) }
        })

        ids = List.filled_by(
          count,
          index => LineId(if (index < before) == (side < 0.0) { 16383 } else { 0 }),
        )
        if estimate(weights, ids, bounds) is some(passed) {
          expect passed == exact_choice(weights, draw)
        }
      }
    }
  }
}

expect estimate([1.0, 1.0, 2.0], [1, 2, 3], Bounds { low: 0.3, high: 0.4 }) == 0b1
expect estimate([1.0, 1.0, 2.0], [1, 2, 3], Bounds { low: 0.2, high: 0.3 }) is none
expect estimate([1.0, 1e39], [0, 0], Bounds { low: 0.3, high: 0.4 }) is none

// Each row has its own keys, and none of them is 0.
fn selection(number: Int, lanes: u16) -> Selection {
  var row = [Key(0); 16]
  for k in 0..16 { row[k] = Key(100 * number + k) }
  Selection { row, lanes }
}

fn selected_keys(parts: [Selection], padded_size: Size) -> List<Key> {
  var listed = List<Key>()
  for part in parts {
    for k in 0..16 {
      if (part.lanes >> k) & 1 != 0 { listed.push(part.row[k]) }
    }
  }

  listed.grow_to(padded_size, 0)
  listed
}

test "merging lists the selected keys in order, and then zeros" (a: u16, b: u16, c: u16) {
  // These share out the lanes, so they select 16 at most, and the first two ways select exactly 16.
  for lanes in [
    (a, ~a, u16(0)),
    (a & b, a & ~b, ~a),
    (a & b, ~a & c, a & ~b & c),
    (u16(0), u16(0), c),
  ] {
    parts = [selection(1, lanes.0), selection(2, lanes.1), selection(3, lanes.2)]
    expect merge(parts[0], parts[1], parts[2])[..] == selected_keys(parts, 16)[..]
  }
}

test "prepending puts the selected keys before a whole row" (some_lanes: u16) {
  for lanes in [some_lanes, 0, 0xffff] {
    parts = [selection(1, lanes), selection(2, 0xffff)]
    (front, back) = prepend(parts[0], parts[1].row)
    listed = selected_keys(parts, 32)
    expect front[..] == listed[..16] and back[..] == listed[16..]
  }
}
