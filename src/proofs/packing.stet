// The table of nibbles is right.
part of packing

pub proof fn nibbles_are_right(selected: u16) {
  claim lists_lanes(nibbles(selected), selected)

  spec (low, high) = (Int(selected & 255), Int(selected >> 8))
  spec (low_word, high_word) = (u64(nibbles_of[0][low]), u64(nibbles_of[1][high]))
  spec (low_lanes, high_lanes) = (u16(low), u16(high << 8))
  prove are_all_right
  prove lists_lanes(low_word, low_lanes) and lists_lanes(high_word, high_lanes)
  prove selected.count_ones() == low_lanes.count_ones() + high_lanes.count_ones()
    and low_lanes.count_ones() == low.count_ones()
    and low.count_ones() <= 8 by bits
  prove every k in 0..16 {
    if k < 8 {
      is_selected(selected, k) == is_selected(low_lanes, k)
        and not is_selected(high_lanes, k)
        and rank(selected, k) == rank(low_lanes, k)
    } else {
      is_selected(selected, k) == is_selected(high_lanes, k)
        and not is_selected(low_lanes, k)
        and rank(selected, k) == low.count_ones() + rank(high_lanes, k)
    }
  } by bits

  append_nibbles(low_word, low.count_ones(), high_word, high_lanes.count_ones())
  prove nibbles(selected) == low_word | (high_word <<% ((4 * low.count_ones()) & 63))
}

pub proof fn append_nibbles(low: u64, low_count: Int, high: u64, high_count: Int) {
  require 0 <= low_count, 0 <= high_count, low_count + high_count <= 16
  require every k in low_count..16 { nibble(low, k) == 0 }
  require every k in high_count..16 { nibble(high, k) == 0 }
  claim every k in 0..16 {
    nibble(low | (high <<% ((4 * low_count) & 63)), k)
      == if k < low_count { nibble(low, k) } else { nibble(high, k - low_count) }
  }

  prove every k in 0..16 {
    nibble(low | (high <<% ((4 * low_count) & 63)), k)
      == (nibble(low, k) | if k < low_count & 15 { 0 } else { nibble(high, k - (low_count & 15)) })
  } by bits
}

// The build tries every entry of the table, so that a proof needn't know how it was made.
const are_all_right: Bool = check_all()

fn check_all() -> Bool {
  every byte in 0..256 {
    lists_lanes(nibbles_of[0][byte], u16(byte)) and lists_lanes(nibbles_of[1][byte], u16(byte << 8))
  }
}

// Whether the word has the number of each selected lane, in order, and then zeros.
pub fn lists_lanes(word: u64, selected: u16) -> Bool {
  every k in 0..16 {
    (if k < selected.count_ones() {
      is_selected(selected, nibble(word, k)) and rank(selected, nibble(word, k)) == k
    } else {
      nibble(word, k) == 0
    })
      and (not is_selected(selected, k)
        or (rank(selected, k) < selected.count_ones() and nibble(word, rank(selected, k)) == k))
  }
}

pub type Lane = Int where 0 <= it < 16

fn is_selected(selected: u16, lane: Lane) -> Bool { (selected >> lane) & 1 == 1 }

pub fn nibble(word: u64, index: Lane) -> Lane { Int((word >> (4 * index)) & 15) }

// How many of the selected lanes come before this one.
pub fn rank(selected: u16, lane: Lane) -> Int {
  (u32(selected) & ((u32(1) << lane) - 1)).count_ones()
}
