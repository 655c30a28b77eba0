# Notes

## Open questions
- **Which draughts?** The brief leaves the rules to the settings file. We take the federation to play
  the international game, and let the file describe other boards, including ones that play along
  rows and columns. No rule has a default.
- **What does the board's log look like?** The brief gives no format, so README.md defines a plain
  one. A real board's output will need converting to it.
- **What follows an illegal move that the players let stand?** It's never printed as a move. The
  arbiter is told, and the list resumes from a position that's printed in full.

## Rules that must always hold
1. Every printed move is legal, under the supplied rules, from the position before it.
2. Lifting a piece and putting it back is never a move.
3. When two capture routes fit the evidence, both are shown.
4. Sliding pieces, straightening them and clearing captures early, late or in any order don't change
   which moves are recovered.
5. When the board stops agreeing with the moves, the arbiter is told.
6. No thinking time is negative, and no time is charged to both players.
