// What a set of bitboards says about the moves that are open. Only proofs use this.
part proofs/bitboards

import ./board { Bit, LineId, Track, track_count }
import ./puzzle { LineLength }

pub type Words = [u64; track_count]

// Where a track's bit is on the paper.
pub spec fn x_at(track: Track, bit: Bit) -> Bit {
  if track / 64 == 1 { Bit(track - 64) } else { bit }
}

pub spec fn y_at(track: Track, bit: Bit) -> Bit {
  match track / 64 {
    0 => Bit(track)
    1 => bit
    2 => Bit((track + bit) % 64)
    else => Bit((track - bit) % 64)
  }
}

// Where a point is among the tracks of one direction.
pub spec fn track_through(x: Bit, y: Bit, direction: Int) -> Track {
  match direction {
    0 => y
    1 => Track(64 + x)
    2 => Track(128 + (64 + y - x) % 64)
    else => Track(192 + (y + x) % 64)
  }
}

pub spec fn bit_through(x: Bit, y: Bit, direction: Int) -> Bit {
  if direction == 1 { y } else { x }
}

// Whether `after` is `before` with a dot at this point, in all four directions.
pub spec fn adds_dot(before: Words, after: Words, x: Bit, y: Bit) -> Bool {
  every track in 0..track_count {
    after[track]
      == if track == track_through(x, y, track / 64) {
        with_bit(before[track], bit_through(x, y, track / 64))
      } else {
        before[track]
      }
  }
}

pub spec fn with_bit(word: u64, bit: Bit) -> u64 { word | (u64(1) << bit) }

// Whether this is the only bit of a line that has no dot.
pub spec fn is_only_gap(dots: u64, start: Int, length: Int, gap: Int) -> Bool {
  start <= gap < start + length
    and every bit in start..start + length { has_bit(dots, bit) == (bit != gap) }
}

pub spec fn lacks_one(dots: u64, start: Int, length: Int) -> Bool {
  opaque

  any gap in start..start + length { is_only_gap(dots, start, length, gap) }
}

pub spec fn has_line(words: Words, id: LineId) -> Bool {
  has_bit(words[Int(id) / 64], Int(id) % 64)
}

pub spec fn is_open(dots: Words, allowed: Words, length: LineLength, id: LineId) -> Bool {
  has_line(allowed, id) and lacks_one(dots[Int(id) / 64], Int(id) % 64, length)
}

pub spec fn has_no_repeats(ids: [LineId]) -> Bool {
  every later in 0..ids.size {
    every earlier in 0..later { ids[earlier] != ids[later] }
  }
}

// Whether the list has each open line once, and no other.
pub spec fn lists_open(ids: [LineId], dots: Words, allowed: Words, length: LineLength) -> Bool {
  has_no_repeats(ids) and every id: LineId { ids.has(id) == is_open(dots, allowed, length, id) }
}

pub spec fn is_near(a: LineId, b: LineId, distance: Int) -> Bool {
  Int(a) / 64 == Int(b) / 64 and (Int(a) - Int(b)).abs() <= distance
}

// Whether `after` is `before` without the lines that start near this one on its track.
pub spec fn bars_clashes(before: Words, after: Words, id: LineId, distance: Int) -> Bool {
  every other: LineId {
    has_line(after, other) == (has_line(before, other) and not is_near(id, other, distance))
  }
}

pub spec fn fit_their_tracks(allowed: Words, length: LineLength) -> Bool {
  every id: LineId {
    if has_line(allowed, id) { Int(id) % 64 + length <= 64 }
  }
}

pub spec fn runs_through(id: LineId, length: LineLength, x: Bit, y: Bit) -> Bool {
  direction = Int(id) / 4096
  Int(id) / 64 == track_through(x, y, direction)
    and Int(id) % 64 <= bit_through(x, y, direction) < Int(id) % 64 + length
}

pub spec fn is_blank_at(dots: Words, x: Bit, y: Bit) -> Bool {
  every direction in 0..4 {
    not has_bit(dots[track_through(x, y, direction)], bit_through(x, y, direction))
  }
}
