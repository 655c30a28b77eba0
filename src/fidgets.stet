// Fidgeting is straightening other pieces while one is held. Games are read as if it hadn't
// happened.
import ./reading { Reading }
import ./recording { Recording }
import ./straightening { end_of_straightening }

// The changes in `first..end` only lift pieces and put them back.
pub data Fidget { first: Int, end: Int }

// For each change, and the recording's end, returns the longest fidget that could begin there.
pub fn possible_fidgets(recording: Recording) -> List<Fidget?> {
  var found: List<Fidget?> = List.filled(recording.changes.size + 1, none)
  for first in reverse 0..recording.changes.size {
    if end_of_straightening(recording, first) is some(end) and end > first + 1 {
      found[first] = Fidget { first, end: found[end]?.end else end }
    }
  }

  found
}

// Returns the fidgets' changes that no move needs. Clearing a captured piece, and setting the held
// one down in its place, only looks like straightening.
pub fn idle_changes(recording: Recording, fidgets: [Fidget], readings: [Reading]) -> Set<Int> {
  changes = recording.changes
  landings = arrivals(recording, readings)
  var idle = Set<Int>()
  for Fidget { first, end } in fidgets {
    // A piece that's lifted again straight afterward may be the held one, on its way.
    next = changes.get(end)?.square
    step =
      changes[first..end].find_last_where(change => change.square == next).map(at => first + at)

    // Only whole straightenings are dropped, so the other changes' boards stay true.
    for at in first..end {
      if landings.has(at) { break }
      if idle.has(at) { continue }
      after = end_of_straightening(recording, at) else continue
      straightening = List.filled_by(after - at, n => at + n)
      if not straightening.any(change => landings.has(change) or change == step) {
        idle.extend(straightening)
      }
    }
  }

  idle
}

// The changes that set each move's piece down on its last square.
fn arrivals(recording: Recording, readings: [Reading]) -> Set<Int> {
  var found = Set<Int>()
  for reading in readings {
    found.extend(reading.plies.filter_map(ply => {
      move = try ply.step.move()
      recording.changes[..=ply.landed].find_last_where(change => change.places_on(move.to))
    }))
  }

  found
}

// Turns readings of `recording.without(idle)` into readings of the whole recording.
pub fn renumbered(
  take readings: List<Reading>,
  recording: Recording,
  idle: Set<Int>,
) -> List<Reading> {
  kept = List.filled_by(recording.changes.size + 1, at => at).filter(at => not idle.has(at))
  for edit reading in readings {
    reading.first = kept[reading.first]
    reading.stop = kept[reading.stop]
    reading.end = kept[reading.end]
    for edit ply in reading.plies { (ply.landed, ply.seen) = (kept[ply.landed], kept[ply.seen]) }
    for at in reading.first..reading.end {
      if idle.has(at) { reading.idle.add(at) }
    }
  }

  readings
}
