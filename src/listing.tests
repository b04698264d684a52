import ./helpers { drawn, move_at }

// A row of dots that grows to the right, far past the search's paper.
fn long_row(length: Int) -> Game {
  var played = Game(drawn("o", 2))
  for x in 0..length { played.play(move_at((x + 1, 0), (i32(x), 0), :east)) }
  played
}

test "the left end comes first, or the upper one of a vertical line" {
  var played = Game(drawn("o", 2))
  played.play(move_at((-1, 0), (-1, 0), :east))
  played.play(move_at((0, -1), (0, -1), :south))
  played.play(move_at((1, 1), (0, 0), :southeast))
  played.play(move_at((-1, 1), (-1, 1), :northeast))
  expect write(played) == [
    "1. -1,0 on -1,0 to 0,0",
    "2. 0,-1 on 0,-1 to 0,0",
    "3. 1,1 on 0,0 to 1,1",
    "4. -1,1 on -1,1 to 0,0",
  ]
}

test "numbers have no thousands separators" {
  expect write(long_row(1001)).last() == "1001. 1001,0 on 1000,0 to 1001,0"
}
