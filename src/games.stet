// Turns a recording into the games that are reported.
import ./attention { Note, find_notes }
import ./recording { Recording }
import ./routes { fitting_routes }
import ./rules { Rules }
import ./scoresheet { Scoresheet }
import ./search { read_game }

pub data Game { title: Text, sheet: Scoresheet, notes: List<Note> }

pub fn recover_games(rules: Rules, recording: Recording) -> List<Game> {
  reading = read_game(rules, recording)
  var sheet = Scoresheet.new(rules, reading.start, recording.clock_start)
  for index, ply in reading.plies {
    routes = fitting_routes(rules, recording, reading, index, sheet.position())
    sheet.add_move(routes, recording.changes[ply.seen].board, recording.changes[ply.landed].time)
  }

  [Game { title: recording.title, notes: find_notes(recording, reading, sheet), sheet }]
}
