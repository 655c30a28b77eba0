// Writes moves, in full or short as in books.
import ./moves { Move, legal_moves }
import ./position { Position }
import ./rules { Rules }

pub type Style =
  | full   // 19x28x37x26
  | short  // 19x26

pub type Detail =
  | squares_only   // 19x26
  | with_captured  // 19x26 takes 23, 31, 32

// Returns the text of each move. They're all legal in `position`.
pub fn move_texts(
  rules: Rules,
  position: Position,
  moves: [Move],
  style: Style,
  detail: Detail,
) -> List<Text> {
  if style is :full or moves.all(move => move.stops.is_empty()) {
    return moves.map(move => move_text(move, detail))
  }

  legal = legal_moves(rules, position)
  moves.map(move => move_text(shortened(move, legal, detail), detail))
}

fn move_text(move: Move, detail: Detail) -> Text {
  if detail is :squares_only or not move.is_capture() { return move.notation() }
  "{move.notation()} takes {move.captured}"
}

// Leaves out a capture's stops, unless a reader needs them to tell it from another legal one.
fn shortened(move: Move, legal: [Move], detail: Detail) -> Move {
  needs_stops = legal.any(other => {
    other.is_capture()
      and (other.from, other.to) == (move.from, move.to)
      and (detail is :squares_only or other.captured == move.captured)
      and other.stops != move.stops
  })

  if needs_stops { move } else { Move { ..move, stops: [] } }
}
