import ./helpers { cross, random_game }

fn sample() -> Record { Record.of(random_game(cross(5), 1, 5)) }

test "a saved game replays to the same game" (seed: Int, lines_may_touch: Bool) {
  played = random_game(cross(4, lines_may_touch), seed, 8)
  replayed = Record.decode(Record.of(played).encode()).replay()
  expect replayed.puzzle == played.puzzle and replayed.moves == played.moves
}

test "a record can't overstate or understate its length" {
  length = each(0, 4, 6)
  expect Record { ..sample(), length }.replay() fails RecordError.wrong_length(_, 5)
}

test "a record can't repeat a move" {
  var record = sample()
  record.moves[3] = record.moves[0]
  expect record.replay() fails RecordError.illegal_move(4, :dot_not_new)
}

test "a record's puzzle has to be one that could be set" {
  (good, bad) = each((`"line_length":5`, `"line_length":1`), (`{"x":3,"y":0}`, `{"x":3,"y":64}`))
  expect Record.decode(sample().encode().replace(good, bad)) fails RecordError.unreadable(_)
}

test "a record that's cut short is refused" (position: u16) {
  contents = sample().encode().trim_end()
  expect Record.decode(contents[..Int(position) % contents.size]) fails RecordError.unreadable(_)
}

test "a damaged record is refused, or is still a whole game" (position: u16, new_byte: u8) {
  var contents = sample().encode()
  contents[Int(position) % contents.size] = new_byte
  length: Size? = (some(Record.decode(contents).replay().length())) catch _ { none }
  expect length is none or length == 5
}

// Returns the record with its starting dots in the opposite order, which makes an equal puzzle.
fn Record.with_dots_reversed(self) -> Record {
  Record { ..self, puzzle: Puzzle { ..@puzzle, start: Set.of(@puzzle.start.keys().reversed()) } }
}

test "a record that isn't beaten is written back with its dots in their own order" {
  holder = sample().with_dots_reversed()
  expect Record.of(longer_game(holder, sample().replay())).encode() == holder.encode()
}

test "a record for another puzzle is refused for that, whatever its length and its moves" {
  var record = Record { ..sample(), length: each(5, 6) }
  record.moves[3] = record.moves[0]
  expect record.replay_for(cross(5, false)) fails RecordError.other_puzzle
  expect longer_game(record, Game(cross(5, false))) fails RecordError.other_puzzle
}
