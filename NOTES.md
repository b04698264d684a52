# Notes

## Open questions
- **Which endpoints may be shared?** The brief doesn't say whether the choice covers lines that meet
  at an angle. As in Morpion Solitaire's 5T and 5D, it covers only lines that run the same way.
  Lines in different directions may always meet or cross.
- **How large is the paper?** The brief gives no size, but bitboards need one, and some games with
  lines of 2 to 4 dots never end. The search plays on 64 by 64 points, with the starting dots in the
  middle. A game that was stopped by that edge is reported as one that could go on.
  But the search never tries a move past the edge, and says nothing if the best game has none left
  open. Should it warn whenever the edge hid a move, or play on larger paper, more slowly?
- **Should a hunt's memory be limited?** It isn't. A search of a game that fills the paper takes up
  to 70 MB, and `--line 2 --searches 1024` passes 20 GB in 10 s. A hunt could run fewer searches.
- **Should `show` refuse a game that's larger than the paper?** It draws any legal game, in memory
  that grows with its width times its height: 300 MB for a handmade record of 10,000 moves.

## Rules that must always hold
1. Every move adds exactly one new dot, and its line runs through that dot and through dots that
   were already there.
2. No two lines share a segment. If lines may not touch, no two that run the same way share a dot.
3. The search sees every legal move on its paper and no other: its updated move list always equals
   one computed from scratch.
4. A saved record replays legally to the length that it states.
5. My record is never lost or replaced by a shorter game, even if the program is killed or two hunts
   share the file.
6. The diagram shows the game that was played: each new dot has its move's number, and every line is
   drawn.

## Other rules
- A record belongs to one puzzle: the same starting dots, line length and touching rule. Blank margins
  don't matter, but a rotated or mirrored start is another puzzle.
- A hunt checks its record file before it starts, and creates it with an empty game if it's missing.
  A file that it can't use, even an empty one, is left as it is.
- A better game is saved as soon as it's found. If that fails, the hunt draws that game and stops.
- Of equally long games, a hunt with `--playouts` keeps the one that took its search the least work,
  counted in rounds, and then the one from the first search. So there, a game counts as found once
  every search has done that much work, or when the hunt is ended early.
- As it ends, a hunt compares the longest game that it knows with the file once more, and saves and
  draws the longer. So it puts back a record that was removed meanwhile.
- A hunt doesn't start its search from the saved record.
- A hunt that's ended by Ctrl-C or SIGTERM exits with 0. It looks at signals and the clock about ten
  times a second, but it always plays at least one game.
- A save waits for another hunt's lock or a stalled disk, even past `--time`. It gives up 5 s after
  a signal, and the hunt then draws the unsaved game and dies by that signal. A hunt that's still
  running 10 s after a signal, or gets a second Ctrl-C, dies at once.
- When a search's top level finishes, it starts afresh, until the hunt's time or playouts run out.
- In a record, x counts to the right and y down, from the top left of the starting dots.
- A line has 2 to 64 dots. The default cross fits on the paper for lines of up to 23.
- A hunt has at most 1,024 searches and 255 levels.
