// A game as the search read it, with each step tied to the changes that showed it.
import ./position { Position }
import ./recording { Change, Recording }
import ./steps { Step }

// `landed` and `seen` index the recording's changes. The first is when the piece arrived, and the
// second is when the board showed the move.
pub data Ply { step: Step, landed: Int, seen: Int }

// One game, as the search read it. It followed the changes in `first..stop`, and ignored those in
// `stop..end`.
pub data Reading {
  start: Position,
  plies: List<Ply> = [],
  first: Int,
  stop: Int,
  end: Int,
  idle: Set<Int> = Set(),  // The changes that only straightened pieces while another was held.
}

// The changes between the last ply's landing and this one's, except for idle ones.
pub fn Reading.on_the_way(self, recording: Recording, index: Int) -> List<Change> {
  first = if index == 0 { @first } else { @plies[index - 1].landed + 1 }
  var changes = List<Change>()
  for at in first..@plies[index].landed {
    if not @idle.has(at) { changes.push(recording.changes[at]) }
  }

  changes
}
