// Lemmas about selections.
part of rows

// Each selected lane has one place among the keys.
pub proof fn keys_are_selected(part: Selection) {
  spec word = nibbles(part.lanes)
  claim every k in 0..part.count() {
    has_bit(part.lanes, nibble(word, k)) and packing.rank(part.lanes, nibble(word, k)) == k
  }

  claim every lane in 0..16 {
    if has_bit(part.lanes, lane) {
      any k in 0..part.count() { nibble(word, k) == lane }
    }
  }

  packing.nibbles_are_right(part.lanes)
}

proof fn nibbles_join(first: u16, second: u16, third: u16) {
  spec second_at = first.count_ones()
  spec third_at = second_at + second.count_ones()
  spec joined = nibbles(first)
    | (nibbles(second) <<% ((4 * second_at) & 63))
    | (nibbles(third) <<% ((4 * third_at) & 63))

  require third_at + third.count_ones() <= 16

  claim every k in 0..third_at + third.count_ones() {
    nibble(joined, k)
      == if k < second_at {
        nibble(nibbles(first), k)
      } else if k < third_at {
        nibble(nibbles(second), k - second_at)
      } else {
        nibble(nibbles(third), k - third_at)
      }
  }

  packing.nibbles_are_right(first)
  packing.nibbles_are_right(second)
  packing.nibbles_are_right(third)
  packing.append_nibbles(nibbles(first), second_at, nibbles(second), second.count_ones())
  packing.append_nibbles(
    nibbles(first) | (nibbles(second) <<% ((4 * second_at) & 63)),
    third_at,
    nibbles(third),
    third.count_ones(),
  )
}

pub proof fn keys_list_selection(part: Selection) {
  require part.is_distinct()
  claim not part.keys().has(0) and bitboards.has_no_repeats(ids_of(part.keys()))
  claim every id: LineId { ids_of(part.keys()).has(id) == part.has(id) }

  keys_are_selected(part)
}
