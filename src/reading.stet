// A game as the search read it, with each step tied to the changes that showed it.
import ./position { Position }
import ./recording { Change, Recording }
import ./steps { Step }

// `landed` and `seen` index the recording's changes. The first is when the piece arrived, and the
// second is when the board showed the move.
pub data Ply { step: Step, landed: Int, seen: Int }

// A turn's changes end with its landing, so this is where the next turn's begin.
pub fn Ply.end(self) -> Int { @landed + 1 }

// One game, as the search read it. It followed the changes in `first..stop`, and ignored those in
// `stop..end`.
pub data Reading {
  start: Position,
  plies: List<Ply> = [],
  first: Int,
  stop: Int,
  end: Int,
  idle: Set<Int> = Set(),  // The changes that only straightened pieces while another was held.
}

// The first change since the landing before the ply at `index`. With `plies.size`, it's the first
// since the game's last landing.
pub fn Reading.turn_start(self, index: Int) -> Int {
  if index == 0 { @first } else { @plies[index - 1].end() }
}

// The evidence of which way a ply's piece went: its turn's changes before it landed. Idle ones are
// left out, since putting a piece back could pass for a stop.
//
// Nothing else that begins at a turn's start has to leave them out. The search and its landings
// only see a recording whose idle changes are unknown or gone, and a loose end reports the log as
// it is.
pub fn Reading.on_the_way(self, recording: Recording, index: Int) -> List<Change> {
  var changes = List<Change>()
  for at in @turn_start(index)..@plies[index].landed {
    if not @idle.has(at) { changes.push(recording.changes[at]) }
  }

  changes
}
