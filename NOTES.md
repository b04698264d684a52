# Notes

## Open questions
None.

## Rules that must always hold
1. Every move adds exactly one new dot, and its line runs through that dot and through dots that
   were already there.
2. No two lines share a segment. If lines may not touch, no two that run the same way share a dot.
3. The search sees every legal move on its paper and no other: its updated move list always equals
   one computed from scratch.
4. A saved record replays legally to the length that it states.
5. My record is never lost or replaced by a shorter game, even if the program is killed or two hunts
   share the file.
6. The diagram shows the game that was played: each new dot has its move's number, and every line is
   drawn.
7. Every game searched begins with the kept moves, and then sees every legal move on the paper, and
   no other.
8. A hunt never draws or leaves as its record a game shorter than the one I gave it.
9. Whenever `moves` accepts a record, its list reads back as the same game, from a drawing of the
   same dots.
10. Given back as an `--opening`, the `--found` file is the longest game that the search played.
11. A killed hunt never leaves half a list in the `--found` file.
12. A seed draws the same game with `--found` as without it.
13. A hunt that's ended by Ctrl-C, SIGTERM or a closed terminal keeps its try, unless it's stuck on a
    lock, a disk or a pipe.
14. A try never replaces anything but a list of moves.

## Other rules
- A record belongs to one puzzle: the same starting dots, line length and touching rule. A drawing's
  blank margins don't matter, but a rotated or mirrored start is another puzzle.
- A hunt checks its record file before it starts, and creates it with an empty game if it's missing.
  A file that it can't use, even an empty one, is left as it is.
- A better game is saved as soon as it's found. If that fails, the hunt draws that game and stops.
- Of equally long games, a hunt with `--playouts` keeps the one that took its search the least work,
  counted in rounds, and then the one from the first search. So there, a game counts as found once
  every search has done that much work, or when the hunt is ended early.
- As it ends, a hunt compares the longest game that it knows with the file once more, and saves and
  draws the longer. So it puts back a record that was removed meanwhile.
- A hunt doesn't start its search from the saved record, unless that's given as its `--opening`.
- A hunt that's ended by Ctrl-C, SIGTERM or SIGHUP exits with 0, or with 101 if its terminal is gone
  and it can't draw. It looks at signals and the clock about ten times a second, but it plays at least
  one game, unless its kept moves leave none to play.
- A save waits for another hunt's lock or a stalled disk, even past `--time`. It gives up 5 s after
  a signal, and the hunt then draws the unsaved game and dies by that signal. A hunt that's still
  running 10 s after a signal, or gets a second Ctrl-C, dies at once.
- When a search's top level finishes, it starts afresh, until the hunt's time or playouts run out.
- In a record, x counts to the right and y down, from the top left of the starting dots.
- A line has 2 to 64 dots. The default cross fits on the paper for lines of up to 23.
- A hunt has at most 1,024 searches and 255 levels.
- An opening is a record if its first nonblank character is `{`, and otherwise a list of moves.
  A byte-order mark doesn't count, and a list's comments may be in any encoding.
- A list's move number, where there is one, is the move's place in the game, with a period after it.
  A point has no space in it. A list is refused at its first bad line, whatever is wrong there.
  Its blanks are spaces, tabs, form feeds and CRs, so a line may end in several CRs.
- The whole given game is checked before `--keep` is, so an illegal one exits with 1 whatever N is.
  Only the kept moves have to be on the paper.
- The given game is offered to the record before the search starts. If that fails, the hunt draws
  nothing, since the game is still in its own file.
- Of equally long games, the saved record wins, then the given game, and then the hunt's own.
- A file that's both `--opening` and `--record` has to be a record. A list is refused, and left alone.
- A hunt ends at once if it has an `--opening` whose kept moves leave no move on the paper, even with
  `--keep 0`.
- `--found` can't name the hunt's `--record` or `--start`, a pipe or a device.
- A list that `--found` replaces may begin with a byte-order mark. Its moves' numbers may be of any
  size, and their ends needn't make a straight line.
- The `--found` file is checked after the opening and `--keep`, and before the record.
- If a symbolic link makes `--found` and a missing `--record` the same file, the hunt creates the
  record, and is only then refused.
- Of its own equally long games, a hunt writes to `--found` the one that it would draw. Without
  `--playouts`, that's the first that it reported.
- A hunt saves its record, then writes `--found`, and then draws. One that stops because a better game
  couldn't be saved still writes `--found`. If that fails too, it says both, and exits as for the record.
- Writing `--found` waits as a save does, and gives up within 5 s of a signal, or of the record's save
  if that ends later. The hunt then draws its game, and exits with 2 and not by the signal.
- Of hunts that share a `--found` file, the last to end leaves its game there.
