import ./position { Piece }
import ./samples { international, position_of }

test "an illegal move needs its piece, and a free square" {
  piece = Piece { side: :black, is_king: false }
  leap =
    Irregularity.illegal_move(Move { from: 4, stops: [], to: 17, captured: Squares.empty(), piece })
  (fen, is_possible) = each(("B:W6:B4", true), ("B:W6:B5", false), ("B:W6:B4,17", false))
  expect leap.could_happen_in(position_of(international(), fen)) == is_possible
}
