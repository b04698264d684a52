# Notes

## Open questions
- **Which endpoints may be shared?** The brief doesn't say whether the choice covers lines that meet
  at an angle. As in Morpion Solitaire's 5T and 5D, it covers only lines that run the same way.
  Lines in different directions may always meet or cross.
- **How large is the paper?** The brief gives no size, but bitboards need one, and some games with
  lines of 2 or 3 dots never end. The search plays on 64 by 64 points, with the starting dots in the
  middle. A game that was stopped by that edge is reported as one that could go on.

## Rules that must always hold
1. Every move adds exactly one new dot, and its line runs through that dot and through dots that
   were already there.
2. No two lines share a segment. If lines may not touch, no two that run the same way share a dot.
3. The search sees every legal move and no other: its updated move list always equals one computed
   from scratch.
4. A saved record replays legally to the length that it states.
5. My record is never lost or replaced by a shorter game, even if the program is killed or two hunts
   share the file.
6. The diagram shows the game that was played: each new dot has its move's number, and every line is
   drawn.
