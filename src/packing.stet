// Packs the selected lanes of a vector together, in order, by looking up where they are.
part proofs/packing

pub type Eight = [u32; 8]

const lanes_of = list_lanes()

fn list_lanes() -> [[u8; 8]; 256] {
  var listed = [[u8(0); 8]; 256]
  for selected in 0..256 {
    for lane in 0..8 {
      if (selected >> lane) & 1 == 1 {
        listed[selected][(selected & ((1 << lane) - 1)).count_ones()] = u8(lane)
      }
    }
  }

  listed
}

// The numbers of the selected lanes come first, and then zeros.
pub inline fn lane_numbers(selected: u8) -> Eight {
  var numbers = [u32(0); 8]
  for k in 0..8 { numbers[k] = lanes_of[Int(selected)][k] }
  numbers
}

// The selected lanes come first, and the others mean nothing.
pub inline fn pack(row: Eight, selected: u8) -> Eight {
  numbers = lane_numbers(selected)
  var packed = [u32(0); 8]
  for k in 0..8 { packed[k] = row[Int(numbers[k] & 7)] }
  packed
}

const nibbles_of = list_nibbles()

fn list_nibbles() -> [[u32; 256]; 2] {
  var listed = [[u32(0); 256]; 2]
  for half in 0..2 {
    for selected in 0..256 {
      for k in 0..selected.count_ones() {
        listed[half][selected] |= u32(8 * half + lanes_of[selected][k]) << (4 * k)
      }
    }
  }

  listed
}

// Returns the numbers of the selected lanes of 16, in four bits each.
pub inline fn nibbles(selected: u16) -> u64 {
  (low, high) = (Int(selected & 255), Int(selected >> 8))
  u64(nibbles_of[0][low]) | (u64(nibbles_of[1][high]) << (4 * low.count_ones()))
}
