// The ways that a position can change on a real board, legal or not.
import ./moves { Move }
import ./position { Position }
import ./squares { Squares }

pub type Step = legal(Move) | irregular(Irregularity)

// Something that the rules don't allow, and that the players let stand.
pub type Irregularity =
  | illegal_move(Move)  // By either side. The other then has the turn.
  | removal(Squares)    // Pieces that left the board with no move.

// Even an illegal move needs a piece, and a free square for it.
pub fn Irregularity.could_happen_in(self, position: Position) -> Bool {
  :illegal_move(move) = self else return true
  position.occupied().has(move.from) and not position.occupied().has(move.to)
}

pub fn Step.move(self) -> read Move? {
  match self {
    :legal(move) | :irregular(:illegal_move(move)) => move
    :irregular(:removal(_)) => none
  }
}

pub fn Step.applied_to(self, before: Position) -> Position {
  match self {
    :legal(move) | :irregular(:illegal_move(move)) => move.applied_to(before)
    :irregular(:removal(squares)) => {
      var after = before
      after.remove(squares)
      after
    }
  }
}
