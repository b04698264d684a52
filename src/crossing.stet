// The four tracks that cross at a point, packed into one word.
//
// Each direction has 16 bits. The low 12 are those of the id of the line that starts four steps
// before the point, which is the first that could run through it. Those numbers change steadily
// along a track, so one multiplication finds them all.
part proofs/crossing

import ./bitboards { bit_through, track_through, x_at, y_at }
import ./board { Bit, Track, locate, track_count }
import ./puzzle { paper_side }

pub const reach = 4

pub type DirectionNumber = Int where 0 <= it < 4

pub type Crossing { fields: u64 }

// Returns none for a point that's too near the top or the left edge, or is on the shorter part of
// a diagonal that wraps.
pub inline fn Crossing.at(track: Int, bit: Int) -> Crossing? {
  fields = u64(bit) *% tracks.steps[track] +% tracks.origins[track]
  if (tracks.covered[track] >> bit) & 1 == 0 { return none }
  Crossing { fields }
}

// The low 12 bits of `first_line`, with others above them.
pub inline fn Crossing.field(self, direction: DirectionNumber) -> u16 {
  u16.wrap(@fields >> (16 * direction))
}

pub inline fn Crossing.first_line(self, direction: DirectionNumber) -> Int {
  4096 * direction + Int((@fields >> (16 * direction)) & 4095)
}

pub inline fn Crossing.track(self, direction: DirectionNumber) -> Int {
  64 * direction + Int((@fields >> (16 * direction + 6)) & 63)
}

// Only a column's bits count y, so the other three tracks share a number.
pub inline fn Crossing.first_bit(self, direction: DirectionNumber) -> Int {
  Int((if direction == 1 { @fields >> 16 } else { @fields }) & 63)
}

pub spec fn Crossing.x(self) -> Bit { (@first_bit(0) + reach) % 64 }
pub spec fn Crossing.y(self) -> Bit { (@first_bit(1) + reach) % 64 }

// Whether these are the four tracks through this point.
pub spec fn Crossing.is_at(self, x: Bit, y: Bit) -> Bool {
  every direction in 0..4 {
    @track(direction) == track_through(x, y, direction)
      and @first_bit(direction) + reach == bit_through(x, y, direction)
      and @first_line(direction) == 64 * @track(direction) + @first_bit(direction)
      and Int(@field(direction)) % 4096 == @first_line(direction) % 4096
  }
}

type Tracks {
  origins: [u64; track_count] = [0; track_count],
  steps: [u64; track_count] = [0; track_count],
  covered: [u64; track_count] = [0; track_count],
}

const tracks = list_tracks()

fn list_tracks() -> Tracks {
  var listed = Tracks {}
  for track in 0..track_count {
    listed.origins[track] = pack(unwrapped_point(track, 0))
    listed.steps[track] = pack(unwrapped_point(track, 1)) -% listed.origins[track]
    for bit in 0..paper_side {
      (x, y) = unwrapped_point(track, bit)
      if x >= reach and reach <= y < paper_side { listed.covered[track] |= u64(1) << bit }
    }
  }

  listed
}

// Returns x and y, following the longer part of a diagonal even where that leaves the paper.
fn unwrapped_point(track: Int, bit: Int) -> (Int, Int) {
  number = track % 64
  match track / 64 {
    0 => (bit, number)
    1 => (number, bit)
    2 => (bit, bit + if number < 32 { number } else { number - 64 })
    else => (bit, (if number < 32 { number + 64 } else { number }) - bit)
  }
}

// Adding 256 to each track's number keeps its field from borrowing from the next.
fn pack(point: (Int, Int)) -> u64 {
  (x, y) = point
  var fields: u64 = 0
  for direction, (track, bit) in [(y, x), (x, y), (y - x, x), (y + x, x)] {
    fields |= u64((track + 256) * 64 + bit - reach) << (16 * direction)
  }

  fields
}
