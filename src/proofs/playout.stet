// Lemmas about recording a game.
part of playout

pub proof fn later_options_are_free(
  sheet: Sheet,
  options: [LineId],
  next_options: [LineId],
  turns: [Turn],
  played: [Move],
) {
  require records(sheet, options, turns, played), end_of(turns) <= next_options.size
  require every at in 0..end_of(turns) { next_options[at] == options[at] }
  claim records(sheet, next_options, turns, played)
}

pub proof fn one_more_turn(
  sheet: Sheet,
  options: [LineId],
  turns: [Turn],
  played: [Move],
  turn: Turn,
  next_played: [Move],
) {
  spec start = end_of(turns)

  require records(sheet, options, turns, played), start + turn.chosen < turn.end <= options.size
  require sheet.lists(options[start..turn.end], played),
    sheet.follows(played, options[start + turn.chosen], next_played)

  claim records(sheet, options, turns + [turn], next_played)
}

pub proof fn same_game_is_true(opening: Board, before: Playout, after: Playout) {
  require before.is_true_to(opening), after.has_game_of(before)
  claim after.is_true_to(opening) and after.turns[..after.length] == before.turns[..before.length]
}
