import ./board { locate }

test "every crossing has the four tracks through its point" {
  set_time_limit(120s)
  var covered = 0
  for track in 0..track_count {
    for bit in 0..paper_side {
      crossing = Crossing.at(track, bit) else continue
      covered += 1
      for direction in 0..4 {
        (across, first) = (crossing.track(direction), crossing.first_bit(direction))
        expect across / 64 == direction and crossing.first_line(direction) == across * 64 + first
        expect locate(across, first + reach) == locate(track, bit)
      }
    }
  }

  expect covered > 3 * track_count * paper_side / 4
}
