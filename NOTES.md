# Notes

## Rules that must always hold
1. Every printed move is legal, under the supplied rules, from the position before it.
2. Lifting a piece and putting it back is never a move, and doing so to other pieces while one is held changes
   no move or time, however often and at any pace. There's one exception. If a captured piece hasn't been cleared,
   and the held piece could land on its square, straightening it leaves the same changes as clearing it and landing
   there. The later moves then decide, and the move may be timed or listed as ending there.
3. When two capture routes fit the evidence, both are shown.
4. Sliding pieces, straightening them and clearing captures early, late or in any order don't change which moves
   are recovered. With no foul and one piece moving at a time, a slide also gives the same thinking times as
   carrying the piece and landing at the same moment. With a foul, a slide is only promised this: if it ends on a
   legal square, and the piece stands there until the opponent's move lands, it's listed and timed there, whatever
   is played afterward. README.md gives the limits. Where a slide and an illegal reply leave the same log as a legal
   game with untidy hands, the legal game wins.
5. The arbiter is told when the board stops agreeing with the moves before any result, and when the stops that were
   sensed rule out the listed capture.
6. No thinking time is negative, and no time is charged to both players.
7. A time that goes back never adds more than 3 hours to the clock.
8. No lift or placement between a result and the next `game` line changes any game.
9. The PDN has every note in the report, and replaying it gives exactly the report's moves, routes and positions,
   whatever a title or a tag contains.
10. A capture is written with every square that it lands on. `--short` writes it as its first square, an `x` and
    its last, and changes nothing else. It stays in full if that could be read as another legal capture, even one
    that the evidence rules out. In the report's move list, the pieces after `takes` help to tell captures apart.
    In PDN and in notes, only the squares do.

## Other rules that a user would notice

### Moves
- A capture that's begun has to be finished. A flying piece has to land where it can capture on, if it
  can, and no piece turns straight back between jumps.
- Crowning isn't sensed. A man is a king when the rules say so.
- An illegal move that the players let stand is never printed as a move. The list resumes from a
  position that's printed in full.
- A move that's taken back isn't listed, and if it's made again, it lands the second time.
- A captured piece that's cleared and then put back counts as not cleared.
- Until all the pieces of a capture that ends where it began are cleared, straightening its piece after it has landed
  can move its landing, and wipe out the stops that were seen. If it's set down at every stop, earlier straightening
  changes neither its routes nor its time, whenever its captures are cleared.

### Times
- A move's thinking time runs from the last move's landing to its own. Clearing captures and
  straightening afterward don't move a landing. With no `game` or `position` line, the first move's time
  is unknown, and is left out of the total. A piece that's lost doesn't restart the clock.
- If a piece lands, is set down on another square that it could legally have moved to, and comes back, with no
  other square changing meanwhile, the move lands when it comes back. Standing 5 seconds on either square before
  that gets its note.

### Slides
- A piece may be sensed on its new square before it leaves the old one. But a square that's emptied and
  filled again, 2 seconds or more before the piece is lifted, was only straightened, unless later moves
  show otherwise.
- A piece that's set down, lifted and set down further along its line, with no other square changing in
  between, is still making the same move, at any speed, if the longer move is legal. The move ends, and is
  timed, where the slide ends. Clearing that move's own captures as the piece reaches or passes them
  doesn't end the slide, and nor does clearing any of them at one of its stops.
  - If the piece is lifted before the opponent's move lands, the later moves decide where it ended.
    Straightening it doesn't count, and a reply that's slid lands where its own slide ends.
  - A reply that's taken back before anything else is played hasn't landed, so the slide can still go on
    or be taken back. After that, the slide stays in the list.
  - A piece that's sensed on another square of its line is slid or taken back, even if it was only straightened
    roughly. The note for standing 5 seconds tells the arbiter.

### Routes
- A route is ruled out if the piece was set down at every stop of another and not at all of its own, if
  a piece that it spares is cleared, or if the later moves couldn't follow it. The order of clearing
  rules nothing out.
  - Only stops since the last move count. Putting the piece back starts them over, and sliding it across
    its own square doesn't. A single jump has no stops to show, so another route's stops rule it out.
  - The route that play seems to have gone on from stays in the list.
  - If two pieces are lifted and one is set down, either may have made that later move.
  - What looks like straightening and clearing after the last move may be one more move.
  - Lifts that run into packing only count as clearing if they take off all the captured pieces first.
- Straightening while a piece is held is no evidence of a route or a pause. But if the very next change lifts one
  of those pieces again, its last straightening may be the held piece set down in its place. A piece that stands on
  a stop of its capture counts as held.

### Notes
The arbiter gets a note for:
- an illegal move, a move out of turn, or a piece that leaves the board, after which play went on;
- routes that fit and leave different positions;
- a piece that was set down at every stop of a legal route with the listed move's ends, and of no listed route.
  The note is at the move's landing, and names each such route;
- a piece that stood 5 seconds where no move explains it, other than at a stop of a capture's
  first route, or on the square that it started from;
- a piece that's missing or stray through two moves, or captured and not cleared through three;
- a lift from an empty square, or a placement on an occupied one, even while the pieces are packed away;
- a game that ends with the board out of place, unless the pieces were only lifted until none was left;
- a result that isn't a win for the other side, when the side to move has no move left. That goes for
  `0-0` too, and for a game with no moves.

### The end of a game
- Packing the pieces away at the end of a log changes no move. It begins after the longest pause among the
  last lifts, if one is over 5 seconds. Otherwise the first of them may belong to the last move.
- Until a result is logged, pieces that are set up again begin a new game, even with no `game` line. The
  old game gets a note, because the changes in between could hide moves, and the first of them can pass for
  a move or undo one. A game that only has notes is listed too, and so can get the result.
- A result with no line before it is a game with no title and no moves.

### The log and PDN
- A line of the log that can't be read refuses the whole log.
- PDN's tag names are compared letter for letter, so `Event` and `event` are two tags. A value may be empty,
  but the `=` is needed.
- In PDN, notes about the same position keep the report's order.
