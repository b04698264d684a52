# Reviews

## 2027-01-09, at 9b4c8cd
A second review of the same code, which looked where the one below didn't. One small bug was found, and
it takes a record that was written by hand or by another program. The bug below is still there.

### Bug: the list for a record with a blank margin reads back as another game
This is hand.json. Its two rows of dots are at y = 1 and 2, and its move extends the upper one.

    {"length":1,"puzzle":{"line_length":5,"lines_may_touch":true,"start":[
    {"x":0,"y":1},{"x":1,"y":1},{"x":2,"y":1},{"x":3,"y":1},
    {"x":0,"y":2},{"x":1,"y":2},{"x":2,"y":2},{"x":3,"y":2}]},
    "moves":[{"dot":{"x":4,"y":1},"line":{"x":0,"y":1,"direction":"east"}}]}

    printf '....\noooo\noooo\n' > start.txt
    morpion moves hand.json > list.txt
    morpion hunt --start start.txt --opening list.txt --playouts 50

- **Right answer:** the list is `1. 4,0 on 0,0 to 4,0`, and the hunt draws move 1 on the upper row, as
  `show hand.json` does. A list counts from the top left of the starting dots, blank margins don't
  matter, and NOTES.md's rule 9 says that what `moves` prints reads back as the same game. It would
  also be right for `show` and `moves` to refuse the record with 1, since it doesn't count from there.
- **What it did:** the list was `1. 4,1 on 0,1 to 4,1`, and the hunt drew move 1 on the lower row, with
  exit code 0 and no warning. With the same `--start`, `--opening hand.json` and `--record hand.json`
  are each refused as "the record for other starting dots or rules".

### For the owner to decide
Both were seen, and neither breaks a stated rule. The six questions below are still open too.
1. **Should a list whose lines end in a bare CR be refused?** It's read as one line, so a comment at its
   top hides every move. After `printf '# mine\r1. 7,0 on 3,0 to 7,0\r' > cr.txt`, `hunt --opening cr.txt`
   searches from the bare dots with no warning, and `--found cr.txt` then replaces the list.
2. **Should a start with no move end the hunt at once?** With `ooo` and lines of 5, as when `--line` is
   forgotten, every core plays empty games for the whole `--time`, and nothing says why. Only a hunt
   with an `--opening` ends at once.

### What was tried
Nothing else went wrong.
- Three seeded hunts without AVX-512, under valgrind, and in a release build. Each drew the same game.
- 150 small puzzles whose best games, of 3 to 13 moves, were found by brute force. Every try was as long.
- 532 hunts of 2 s, looking for panics and overruns, with up to 40 levels and a billion iterations, and
  with dots in a corner, in a strip or in clumps. A hunt of 3 minutes stayed under 6 MB.
- About 800 runs of the built program under strace, which failed a chosen file call, or sent SIGKILL or
  SIGTERM there. The record and the try were always the old ones or the new ones, and the next hunt worked.
  Files that it made seem read-only were refused before the search.
- 900 hunts that got one or two signals in their first moments. Ctrl-C at a terminal, also with `| tee`.
  Suspending a hunt, a limit on file size, closed streams, and a slow pipe that doesn't block.
- Renaming or remaking the files' folder during a hunt, and pointing their links elsewhere.
- The edges of the options' values, odd numbers and characters in lists and drawings, and an opening of a
  million moves in a row, which took under 4 s.
- Not tried: real power cuts, a network file system, or a processor without AVX2.

## 2027-01-09, at 3fda31a
One small bug was found. No game was wrong, and no record was lost or shortened.

### Bug: `--found` makes a hunt refuse a `--start` that comes from `<(…)`
In bash:

    morpion hunt --start <(printf 'oooo\n') --playouts 50 --searches 1 --seed 1 --found try.txt

- **Right answer:** it draws a game of 1 move, writes it to try.txt and exits with 0. The same command
  without `--found` draws that game, and NOTES.md's rule 12 says that a seed draws the same game with
  `--found` as without it. try.txt can be written, and isn't the start.
- **What it did:** it printed `morpion: "/dev/fd/63": access is denied` and exited with 2. Nothing was
  searched, drawn or written. The same drawing works with `--found` from a named pipe or /dev/stdin.

### For the owner to decide
Each of these was seen. README.md or NOTES.md allows it or leaves it open, but it could hurt.
1. **Should closing the terminal keep the try?** SIGHUP, which a dropped connection also sends, kills
   `hunt --time 20s --found try.txt` without writing it. The ticket says "a signal", and the program
   takes that to mean Ctrl-C or SIGTERM. Only a game that beat the `--record` survives.
2. **Should `--found` replace a longer `--opening` that's saved nowhere else?** With a list of 142
   moves and no `--record`, `hunt --opening paper.txt --keep 5 --found paper.txt --playouts 50
   --searches 1 --seed 1` left 81 moves in paper.txt, with no warning. The 142 were only drawn.
3. **Should `--found` spare a record that no longer begins with `{`?** One with `# mine` added above
   it, and one saved again as UTF-16, were each replaced by a try, though both could have been mended.
4. **Should a stuck progress line cost the try?** If standard error is a full pipe that nobody reads,
   Ctrl-C or SIGTERM kills the hunt 10 s later, with no try and no diagram. Its record is whole.
5. **May a refused hunt create the `--found` file?** After `ln -s try.txt link`, with no try.txt,
   `hunt --record link --found try.txt` exits with 2, but leaves an empty record in try.txt, so later
   hunts refuse that name too. The ticket says that it isn't created, and NOTES.md admits that it is.
6. **Are the limits in README.md still acceptable?**
   - The edge can hide the best game with no warning. With `--line 4`, the rows `oooo.`, `....o`,
     `oo..o` and `....o` give 8 moves. Add one `o` at the left of row 64, and the hunt draws 3, and
     doesn't say that the game could go on.
   - "Up to 70 MB" for a search is too low. In 10 s, one search with `--line 2` took 103 MB on a
     64 by 64 checkerboard, and 122 MB with `--levels 20 --iterations 2`.
   - A hunt draws in as much memory as `show` does: 1.9 GB for an opening of 10,000 moves along one
     diagonal, where README.md's example has 300 MB.

### What was tried
- About 270 random hunts, against a separate model of the rules: lines of 2 to 64, starts up to 64 by
  64, both touching rules, and openings with `--keep`. Each try, record, diagram and "could go on"
  line was checked, and each seed was run again on one core without `--found`. All agreed, apart from
  two that the harness timed out on a shared core. On all four cores, those took under 20 s.
- README.md's seeded examples, which give the lengths that it states.
- 60 rounds of six hunts that shared a record and a try, some through links, with half of them sent
  SIGKILL. A record swapped for a shorter one during a hunt, and one put at the `--found` name.
- Records that were cut short, doubled, deeply nested, or had repeated keys or huge numbers. Lists with
  CRLF, tabs, a byte-order mark or their moves twice. `moves` piped into `hunt`.
- Folders, pipes, devices, links and odd names as files, full or closed output, and signals. A
  read-only record, in a simulation, is refused before the search.
- Not tried: real power cuts, or a processor without AVX-512.
