// Writes moves, in full or short as in books.
import ./moves { Move, legal_moves }
import ./position { Position }
import ./rules { Rules }

pub type Style =
  | full   // 19x28x37x26
  | short  // 19x26

pub type Detail =
  | squares_only   // 19x26
  | with_captured  // 19x26 takes 23, 31, 32

// Returns the text of each move. They're all legal in `position`.
pub fn move_texts(
  rules: Rules,
  position: Position,
  moves: [Move],
  style: Style,
  detail: Detail,
) -> List<Text> {
  // No move is left out, and none is shortened unless that's asked for.
  claim result.size == moves.size
  claim every at, move in moves {
    shown = if style is :full {
      move
    } else {
      shortened(move, legal_moves(rules, position), detail)
    }

    result[at] == move_text(shown, detail)
  }

  if style is :full or moves.all(move => move.stops.is_empty()) {
    return moves.map(move => move_text(move, detail))
  }

  legal = legal_moves(rules, position)
  moves.map(move => move_text(shortened(move, legal, detail), detail))
}

fn move_text(move: Move, detail: Detail) -> Text {
  if detail is :squares_only or not move.is_capture() { return move.notation() }
  "{move.notation()} takes {move.captured}"
}

// Leaves out a capture's stops, unless a reader needs them to tell it from another legal one.
fn shortened(move: Move, legal: [Move], detail: Detail) -> Move {
  claim result == move or result == Move { ..move, stops: [] }

  // A capture that shares its ends with no other is always shortened.
  claim result.stops.is_empty() or any other in legal {
    other != move and other.is_capture() and other.from == move.from and other.to == move.to
  }

  needs_stops = legal.any(other => {
    other.is_capture()
      and (other.from, other.to) == (move.from, move.to)
      and (detail is :squares_only or other.captured == move.captured)
      and other.stops != move.stops
  })

  if needs_stops { move } else { Move { ..move, stops: [] } }
}

// Two legal captures that are left with the same squares went the same way, or else the reader is
// shown that they take different pieces.
pub proof fn shortening_hides_no_route(legal: [Move], a: Move, b: Move, detail: Detail) {
  require legal.has(a) and a.is_capture() and legal.has(b) and b.is_capture()

  spec short_a = shortened(a, legal, detail)
  spec short_b = shortened(b, legal, detail)
  claim if (short_a.from, short_a.stops, short_a.to) == (short_b.from, short_b.stops, short_b.to) {
    a.stops == b.stops or (detail is :with_captured and short_a.captured != short_b.captured)
  }
}
