// The table of crossings is right.
part of crossing

pub proof fn crossing_is_at_its_point(track: Track, bit: Bit) {
  claim if Crossing.at(track, bit) is some(found) {
    found.is_at(x_at(track, bit), y_at(track, bit))
  }

  prove are_all_right
  prove is_right(track, bit)

  if Crossing.at(track, bit) is some(found) {
    prove every direction in 0..4 {
      found.track(direction) == track_through(x_at(track, bit), y_at(track, bit), direction)
        and found.first_bit(direction) + reach
          == bit_through(x_at(track, bit), y_at(track, bit), direction)
    } by {
      bitboards.tracks_cross(
        found.track(direction),
        found.first_bit(direction) + reach,
        x_at(track, bit),
        y_at(track, bit),
      )
    }
  }
}

// The build tries every entry of the table, so that a proof needn't know how it was made.
const are_all_right: Bool = check_all()

fn check_all() -> Bool {
  every track in 0..track_count {
    every bit in 0..paper_side { is_right(track, bit) }
  }
}

fn is_right(track: Track, bit: Bit) -> Bool {
  found = Crossing.at(track, bit) else return true
  every direction in 0..4 {
    found.first_bit(direction) + reach < paper_side
      and locate(found.track(direction), found.first_bit(direction) + reach) == locate(track, bit)
      and Int(found.field(direction)) % 4096 == found.first_line(direction) % 4096
      and found.first_line(direction) == 64 * found.track(direction) + found.first_bit(direction)
  }
}
