// Turns a recording into the games that are reported.
import ./attention { Note, find_notes }
import ./recording { Recording }
import ./routes { Choice }
import ./rules { Rules }
import ./scoresheet { Scoresheet }
import ./search { read_game }

pub data Game { title: Text, sheet: Scoresheet, notes: List<Note> }

pub fn recover_games(rules: Rules, recording: Recording) -> List<Game> {
  reading = read_game(rules, recording)
  var sheet = Scoresheet.new(rules, reading.start, recording.clock_start)
  for index, ply in reading.plies {
    ended = recording.changes[ply.landed].time
    match ply.step {
      :legal(move) => {
        choice = Choice { rules, recording, reading, index, before: sheet.position(), move }
        routes = choice.fitting_routes()
        sheet.add_move(routes, recording.changes[ply.seen].board, ended)
      }
      :irregular(irregularity) => sheet.add_irregularity(irregularity, ended)
    }
  }

  [Game { title: recording.title, notes: find_notes(recording, reading, sheet), sheet }]
}
