# Notes

## Rules that must always hold
1. Every move adds exactly one new dot, and its line runs through that dot and through dots that
   were already there.
2. No two lines share a segment. If lines may not touch, no two that run the same way share a dot.
3. Every game that's searched begins with the kept moves. After them, the search sees every legal
   move on its paper and no other: its updated move list always equals one computed from scratch.
4. A saved record replays legally to the length that it states.
5. A record is never lost or replaced by a shorter game, even if the program is killed or two hunts
   share the file. A hunt never draws, or leaves as its record, a game shorter than the given one.
6. The diagram shows the game that was played: each new dot has its move's number, and every line is
   drawn.
7. Whenever `moves` accepts a record, its list reads back as the same game, from a drawing of the
   same dots.
8. Given back as an `--opening`, the `--found` file is the longest game that the search played. A seed
   draws the same game with `--found` as without it.
9. A hunt that's ended by Ctrl-C, SIGTERM or a closed terminal keeps its try, unless it's stuck on a
   lock, a disk or a pipe. A killed hunt never leaves half a list in the `--found` file.
10. A try never replaces anything but a list of moves.

## Other rules

### The search
- A line has 2 to 64 dots, and the default cross fits on the paper for lines of up to 23. A hunt has
  at most 1,024 searches and 255 levels.
- When a search's top level finishes, it starts afresh, until the hunt's time or playouts run out.
- Of its own equally long games, a hunt with `--playouts` keeps the one that took its search the least
  work, counted in rounds, and then the one from the first search. So there, a game counts as found
  once every search has done that much work, or when the hunt is ended early. Without `--playouts`, it
  keeps the first that it reported. The same choice holds for the diagram and for the try.
- A hunt looks at signals and the clock about ten times a second, and plays at least one game. But it
  ends at once if it has an `--opening` whose kept moves leave no move on the paper, even with `--keep 0`.

### Records
- A record belongs to one puzzle: the same starting dots, line length and touching rule. A drawing's
  blank margins don't matter, but a rotated or mirrored start is another puzzle.
- Before the search, a hunt offers the given game to its record file, which it creates if it's missing,
  even with an empty game. If that fails, the hunt draws nothing. A file that it can't use is left as
  it is, even an empty one, or a list that's also the `--opening`.
- A better game is saved as soon as it's found. If that fails, the hunt draws that game, still writes
  its try, and stops. If the try fails too, it says both, and exits as for the record.
- As it ends, a hunt compares the longest game that it knows with the file once more, and saves the
  longer. So it puts back a record that was removed meanwhile. It then writes its try, and draws last.

### Openings
- An opening is a record if its first nonblank character is `{`, and otherwise a list of moves.
- A record or a list may begin with a byte-order mark, and a list's comments may be in any encoding.
- A list's move number, where there is one, is the move's place in the game, with a period after it.
  A point has no space in it. A list is refused at its first bad line, whatever is wrong there.
  Its blanks are spaces, tabs, form feeds and CRs, so a line may end in several CRs.
- The whole given game is checked before `--keep` is, so an illegal one exits with 1 whatever N is.
  The moves that aren't kept may leave the paper.

### Tries
- `--found` can't name the hunt's `--record` or `--start`, a pipe or a device.
- In a list that `--found` replaces, numbers may be of any size, and a move's ends needn't make a
  straight line.
- The `--found` file is checked after the opening and `--keep`, and before the record. But if a symbolic
  link makes it the same file as a missing `--record`, the hunt creates the record, and is then refused.
- Of hunts that share a `--found` file, the last to end leaves its game there.

### Signals
- A hunt that's ended by Ctrl-C, SIGTERM or SIGHUP exits with 0, or with 101 if its terminal is gone
  and it can't draw. One that's still running 10 s later, or gets a second Ctrl-C, dies at once.
- Saving a record or a try waits for another hunt's lock or a stalled disk, even past `--time`.
- A record's save gives up 5 s after a signal, and the hunt then draws the unsaved game and dies by
  that signal. A try's gives up within 5 s of the signal, or of the record's save if that ends later,
  and the hunt then draws its game and exits with 2.
