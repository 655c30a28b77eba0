# Notes

## Open questions
None.

## Rules that must always hold
1. Every printed move is legal, under the supplied rules, from the position before it.
2. Lifting a piece and putting it back is never a move.
3. When two capture routes fit the evidence, both are shown.
4. Sliding pieces, straightening them and clearing captures early, late or in any order don't change
   which moves are recovered.
5. With one piece moving at a time, sliding a piece gives the same moves and thinking times as carrying
   it there and landing at the same moment.
6. When the board stops agreeing with the moves, the arbiter is told.
7. No thinking time is negative, and no time is charged to both players.

## Other rules that a user would notice
- The federation plays the international game, and the settings may describe others.
- An illegal move that the players let stand is never printed as a move. The list resumes from a
  position that's printed in full.
- A move's thinking time runs from the last move's landing to its own. Clearing captures and
  straightening afterward don't move a landing. With no `game` or `position` line, the first move's time
  is unknown, and is left out of the total.
- A piece that's set down, lifted and set down further along its line, with no other square changing in
  between, is still making the same move, at any speed, if the longer move is legal and the later moves
  can follow it. The move ends, and is timed, where the slide ends. Clearing that move's own captures as
  the piece reaches or passes them doesn't end the slide.
- A capture that's begun has to be finished. A flying piece has to land where it can capture on, if it
  can, and no piece turns straight back between jumps.
- Crowning isn't sensed. A man is a king when the rules say so.
- A capture that ends where it began only counts once all its pieces are off the board. Until then,
  straightening its piece can move its landing, and wipe out the stops that were seen.
- A move that's taken back isn't listed. If it stood through a great many other changes, it may be
  listed, with a note.
- Touching a piece and then moving another gets no note, as it can't be told from straightening.
- A route is ruled out if the piece was set down at every stop of another and not at all of its own, if
  a piece that it spares is cleared, or if the later moves couldn't follow it. The order of clearing
  rules nothing out.
  - Only stops since the last move count. Putting the piece back starts them over, and sliding it across
    its own square doesn't. A route with no stops has none to show, so another's stops rule it out.
  - If two pieces are lifted and one is set down, either may have made that later move.
- The arbiter gets a note for:
  - an illegal move, a move out of turn, or a piece that leaves the board, after which play went on;
  - routes that fit and leave different positions;
  - a piece that stood 5 seconds where no move explains it, other than at a stop of a capture's
    first route, or on the square that it started from;
  - a piece that's missing or stray through two moves, or captured and not cleared through three;
  - a lift from an empty square, or a placement on an occupied one, even while the pieces are packed away;
  - a game that ends with the board out of place, unless the pieces were only lifted until none was left.
- Pieces that are set up again begin a new game, even with no `game` line. The old game gets a note,
  because the changes in between could hide moves, and the first of them can pass for a move or undo one.
- A line of the log that can't be read refuses the whole log.
