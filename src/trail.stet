// What one guess has read so far, and what that has cost.
import ./evidence { Table }
import ./moves { Move }
import ./reading { Ply, Reading }
import ./recording { Recording }
import ./rules { Rules }
import ./steps { Step }

pub type Entry = played(Ply, before: Table) | stopped(at: Int) | set_up_again(first: Int)

// Guesses share the entries that they have in common.
type History { entry: Entry, earlier: Frozen<History>? }

pub type Trail { pub cost: Int, history: Frozen<History>? }

pub fn Trail.new() -> Trail { Trail { cost: 0, history: none } }

pub fn Trail.then(self, take entry: Entry, cost: Int) -> Trail {
  Trail { cost: @cost + cost, history: Frozen.of(History { entry, earlier: @history }) }
}

pub fn Trail.charged(self, cost: Int) -> Trail { Trail { ..self, cost: @cost + cost } }

fn Trail.last_entry(self) -> read Entry? { @history?.entry }

// Returns none unless the trail ends with a ply.
pub fn Trail.last_step(self) -> read Step? {
  :played(ply, _) = try @last_entry() else return none
  ply.step
}

// The first change since the last landing, or else since the game began.
pub fn Trail.turn_start(self) -> Int {
  match @last_entry() {
    none => 0
    some(:played(ply, _)) => ply.end()
    some(:set_up_again(first)) => first
    some(:stopped(_)) => panic("a guess that has given up makes no more moves")
  }
}

// Whether the last step took a piece between this move's two ends, legally or not.
pub fn Trail.ends_with(self, move: Move) -> Bool {
  @last_step()?.move() is some(last) and last.has_same_ends(move)
}

// Returns the trail and the table as they were before the last ply. Nothing is refunded.
pub fn Trail.before_last_ply(self) -> (Trail, Table)? {
  history = try @history
  :played(_, before) = history.entry else return none
  (Trail { cost: @cost, history: history.earlier }, before)
}

// Returns the entries in the order that they happened.
fn Trail.entries(self) -> List<Entry> {
  var entries = List<Entry>(), remaining = @history
  while remaining is some(history) {
    entries.push(history.entry)
    remaining = history.earlier
  }

  entries.reverse()
  entries
}

// Returns a game, and one more for each time that the pieces were set up again.
pub fn Trail.readings(self, rules: Rules, recording: Recording) -> List<Reading> {
  end = recording.changes.size
  var readings = List<Reading>()
  var current = Reading { start: recording.start, first: 0, stop: end, end }
  for entry in @entries() {
    match entry {
      :played(ply, _) => current.plies.push(ply)
      :stopped(at) => current.stop = at
      :set_up_again(first) => {
        current.end = first
        readings.push(replace(edit current, Reading { start: rules.start, first, stop: end, end }))
      }
    }
  }

  readings.push(current)

  // Pieces that are taken off after the last move are the end of the game, and not a step in it.
  for edit reading in readings {
    while reading.plies.last() is some(last) and last.step.move() is none {
      _ = reading.plies.pop()
    }
  }

  readings
}
