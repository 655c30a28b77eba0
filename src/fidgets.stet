// Fidgeting is straightening other pieces while one is held. Games are read as if it hadn't
// happened.
import ./evidence { end_of_straightening }
import ./reading { Reading }
import ./recording { Recording }

// The changes in `first..end` only lift pieces and put them back.
pub data Fidget { first: Int, end: Int }

// Returns the longest that begins at this change.
pub fn Fidget.at(recording: Recording, first: Int) -> Fidget? {
  var end = first
  while end_of_straightening(recording, end) is some(last) and last > end { end = last + 1 }
  if end > first { Fidget { first, end } } else { none }
}

// Returns the fidgets' changes that no move needs. Clearing a captured piece, and setting the held
// one down in its place, only looks like straightening.
pub fn idle_changes(recording: Recording, fidgets: [Fidget], readings: [Reading]) -> Set<Int> {
  changes = recording.changes
  landings = arrivals(recording, readings)
  var idle = Set<Int>()
  for Fidget { first, end } in fidgets {
    // A piece that's lifted again straight afterward may be the held one, on its way.
    next = changes.get(end)?.square
    step =
      changes[first..end].find_last_where(change => change.square == next).map(at => first + at)

    // Only whole straightenings are dropped, so the other changes' boards stay true.
    for at in first..end {
      if landings.has(at) { break }
      if idle.has(at) { continue }
      last = end_of_straightening(recording, at) else continue
      straightening = List.filled_by(last + 1 - at, n => at + n)
      if not straightening.any(change => landings.has(change) or change == step) {
        idle.extend(straightening)
      }
    }
  }

  idle
}

// The changes that set each move's piece down on its last square.
fn arrivals(recording: Recording, readings: [Reading]) -> Set<Int> {
  var found = Set<Int>()
  for reading in readings {
    found.extend(reading.plies.filter_map(ply => {
      move = try ply.step.move()
      recording.changes[..=ply.landed].find_last_where(change => change.places_on(move.to))
    }))
  }

  found
}

// Turns readings of `recording.without(idle)` into readings of the whole recording.
pub fn renumbered(
  take readings: List<Reading>,
  recording: Recording,
  idle: Set<Int>,
) -> List<Reading> {
  kept = List.filled_by(recording.changes.size + 1, at => at).filter(at => not idle.has(at))
  for edit reading in readings {
    reading.first = kept[reading.first]
    reading.stop = kept[reading.stop]
    reading.end = kept[reading.end]
    for edit ply in reading.plies { (ply.landed, ply.seen) = (kept[ply.landed], kept[ply.seen]) }
    for at in reading.first..reading.end {
      if idle.has(at) { reading.idle.add(at) }
    }
  }

  readings
}
