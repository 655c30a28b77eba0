// How far the search has got in a recording, and what holds there for every guess.
import ./costs
import ./evidence { Packing, find_packing }
import ./moves { Move }
import ./recording { Change, Recording }
import ./rules { Rules }
import ./squares { most_squares }

pub data Cursor {
  rules: read Rules,
  recording: read Recording,
  packing: Packing?,
  at: Int = 0,  // The change that's being explained.

  // The last change of each kind that was sensed on each square.
  placed_at: List<Int> = List.filled(most_squares + 1, -1),
  lifted_at: List<Int> = List.filled(most_squares + 1, -1),
  lands_at: Int = 0,     // The change that finishes the latest slide or second thought.
  settled_at: Int = -1,  // The change that finished the latest slide to be settled.
}

pub fn Cursor.new(rules: Rules, recording: Recording) -> Cursor {
  Cursor { rules, recording, packing: find_packing(recording) }
}

pub fn Cursor.change(self) -> read Change { @recording.changes[@at] }

pub fn Cursor.sense(edit self) {
  change = @recording.changes[@at]
  if change.action is :place {
    @placed_at[change.square] = @at
  } else {
    @lifted_at[change.square] = @at
  }
}

// Whether a piece is partway through a slide or a second thought.
pub fn Cursor.is_in_transit(self) -> Bool { @at < @lands_at }

pub fn Cursor.is_packing(self) -> Bool { @packing is some(packing) and @at >= packing.first }

// Whether the board stays for a while as this change leaves it.
pub fn Cursor.is_at_rest(self) -> Bool {
  @recording.changes.get(@at + 1) is some(next) and next.time - @change().time >= costs.rest
}

// A piece that slides may be sensed on its new square before it has left the old one.
pub fn Cursor.landing(self, move: Move) -> Int { max(@placed_at[move.to], @lifted_at[move.from]) }
