// Writes moves, in full or short as in books, and their numbers and times.
import ./moves { Move, legal_moves }
import ./position { Position }
import ./rules { Rules }
import ./scoresheet { Scoresheet }

pub type Style =
  | full   // 19x28x37x26
  | short  // 19x26

pub type Detail =
  | squares_only   // 19x26
  | with_captured  // 19x26 takes 23, 31, 32

// Returns the text of each move. They're all legal in `position`.
pub fn move_texts(
  rules: Rules,
  position: Position,
  moves: [Move],
  style: Style,
  detail: Detail,
) -> List<Text> {
  // No move is left out, and none is shortened unless that's asked for.
  claim result.size == moves.size
  claim every at, move in moves {
    shown = if style is :full {
      move
    } else {
      shortened(move, legal_moves(rules, position), detail)
    }

    result[at] == move_text(shown, detail)
  }

  if style is :full or moves.all(move => move.stops.is_empty()) {
    return moves.map(move => move_text(move, detail))
  }

  legal = legal_moves(rules, position)
  moves.map(move => move_text(shortened(move, legal, detail), detail))
}

// As in "32-28", or "28x19x10" with each of the move's stops.
pub fn move_text(move: Move, detail: Detail = :squares_only) -> Text {
  path = [move.from] + move.stops + [move.to]
  squares = path.map(square => "{square}").join(if move.is_capture() { "x" } else { "-" })
  if detail is :squares_only or not move.is_capture() { return squares }
  "{squares} takes {move.captured}"
}

// Leaves out a capture's stops, unless a reader needs them to tell it from another legal one.
fn shortened(move: Move, legal: [Move], detail: Detail) -> Move {
  claim result == move or result == Move { ..move, stops: [] }

  // A capture that shares its ends with no other is always shortened.
  claim result.stops.is_empty() or any other in legal {
    other != move and other.is_capture() and other.from == move.from and other.to == move.to
  }

  needs_stops = legal.any(other => {
    other.is_capture()
      and (other.from, other.to) == (move.from, move.to)
      and (detail is :squares_only or other.captured == move.captured)
      and other.stops != move.stops
  })

  if needs_stops { move } else { Move { ..move, stops: [] } }
}

// Two legal captures that are left with the same squares went the same way, or else the reader is
// shown that they take different pieces.
pub proof fn shortening_hides_no_route(legal: [Move], a: Move, b: Move, detail: Detail) {
  require legal.has(a) and a.is_capture() and legal.has(b) and b.is_capture()

  spec short_a = shortened(a, legal, detail)
  spec short_b = shortened(b, legal, detail)
  claim if (short_a.from, short_a.stops, short_a.to) == (short_b.from, short_b.stops, short_b.to) {
    a.stops == b.stops or (detail is :with_captured and short_a.captured != short_b.captured)
  }
}

// Returns the number of each turn, and then of the one that would come next.
pub fn move_numbers(sheet: Scoresheet) -> List<Int> {
  first_mover = sheet.rules.start.to_move
  var numbers: List<Int> = [1], number = 1
  for turn in sheet.turns {
    if turn.side != first_mover and turn.after.to_move == first_mover { number += 1 }
    numbers.push(number)
  }

  numbers
}

fn nearest_tenths(time: Duration) -> Int { (time.ms() + 50) / 100 }

// Minutes and seconds, to the nearest tenth.
pub fn clock_text(time: Duration) -> Text {
  tenths = nearest_tenths(time)
  "{tenths / 600}:{(tenths / 10 % 60).zero_pad(2)}.{tenths % 10}"
}

expect [0s, 4.24s, 59.96s, 2h].map(time => clock_text(time))
  == ["0:00.0", "0:04.2", "1:00.0", "120:00.0"]

// Hours, minutes and seconds, to the nearest tenth.
pub fn elapsed_text(time: Duration) -> Text {
  tenths = nearest_tenths(time)
  (minutes, seconds) = (tenths / 600 % 60, tenths / 10 % 60)
  "{tenths / 36_000}:{minutes.zero_pad(2)}:{seconds.zero_pad(2)}.{tenths % 10}"
}

expect [0s, 4.25s, 59.96s, 3599.95s, 101h].map(time => elapsed_text(time))
  == ["0:00:00.0", "0:00:04.3", "0:01:00.0", "1:00:00.0", "101:00:00.0"]
