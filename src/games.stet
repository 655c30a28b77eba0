// Turns a recording into the games that are reported.
import ./attention {
  Note, doubts_are_noted, ending_is_noted, find_notes, impossible_changes_are_noted, is_record_of,
  result_note, stops_are_noted,
}
import ./moves { legal_moves }
import ./outcome { Outcome }
import ./reading { Reading }
import ./recording { Ending, Recording }
import ./routes { Choice }
import ./rules { Rules }
import ./scoresheet { Scoresheet, records }
import ./search { read_games }

pub data Game { title: Text, sheet: Scoresheet, notes: List<Note>, outcome: Outcome? = none }

spec fn is_game_of(game: Game, recording: Recording, reading: Reading) -> Bool {
  is_record_of(game.sheet, reading)
    and stops_are_noted(recording, reading, game.sheet, game.notes)
    and impossible_changes_are_noted(recording, reading, game.notes)
    and ending_is_noted(recording, reading, game.sheet.position(), game.notes)
}

spec fn result_is_noted(game: Game, ending: Ending) -> Bool {
  last = game.sheet.position()
  loss = if last.to_move is :white { "0-2" } else { "2-0" }
  note = Note {
    mark: ending.mark,
    turn: game.sheet.turns.size,
    concern: :doubtful_result(ending.outcome),
  }

  legal_moves(game.sheet.rules, last).size > 0
    or ending.outcome.score == loss
    or game.notes.last() == note
}

pub fn recover_games(rules: Rules, recording: Recording) -> List<Game> {
  claim every game in result { doubts_are_noted(game.sheet, game.notes) }

  // No game that the search read is dropped, and none loses its notes about the board.
  claim every reading in read_games(rules, recording) {
    if reading.first == 0 or reading.plies.size > 0 {
      any game in result { is_game_of(game, recording, reading) }
    }
  }

  // The last game gets the result, and no other has one.
  claim every at, game in result {
    game.outcome == if at == result.size - 1 { recording.ending?.outcome } else { none }
  }

  // A side that has no move left has lost, or there's a last note at the result's line.
  claim if recording.ending is some(ending) {
    result.last() is some(game) and result_is_noted(game, ending)
  }

  var games = listed_games(rules, recording)
  ending = recording.ending else return games
  last = games.pop() else panic("a recording's first game is always listed")
  spec unended = last
  ended = last.ended(ending)
  prove every reading in read_games(rules, recording) {
    if is_game_of(unended, recording, reading) { is_game_of(ended, recording, reading) }
  } by {
    more_notes_lose_nothing(unended, ended, recording, reading)
  }

  games + [ended]
}

proof fn more_notes_lose_nothing(game: Game, more: Game, recording: Recording, reading: Reading) {
  require more.sheet == game.sheet and every note in game.notes { more.notes.has(note) }
  claim if is_game_of(game, recording, reading) { is_game_of(more, recording, reading) }
}

fn listed_games(rules: Rules, recording: Recording) -> List<Game> {
  claim every game in result {
    doubts_are_noted(game.sheet, game.notes) and game.outcome is none
  }

  claim every reading in read_games(rules, recording) {
    if reading.first == 0 or reading.plies.size > 0 {
      any game in result { is_game_of(game, recording, reading) }
    }
  }

  read_games(rules, recording).filter_map(reading => {
    // The log's `game` line only speaks of the first. Pieces that are set up again and left aren't
    // a game.
    is_first = reading.first == 0
    sheet = write_up(rules, recording, reading, if is_first { recording.clock_start } else { none })
    notes = find_notes(recording, reading, sheet)
    if not is_first and sheet.turns.is_empty() and notes.is_empty() { return none }
    Game { title: if is_first { recording.title } else { "" }, sheet, notes }
  })
}

fn Game.ended(take self, ending: Ending) -> Game {
  claim result.outcome == ending.outcome and result_is_noted(result, ending)
  claim result.sheet == old @sheet and every note in old @notes { result.notes.has(note) }

  @outcome = ending.outcome
  if result_note(@sheet, ending) is some(note) { @notes.push(note) }
  self
}

fn write_up(
  rules: Rules,
  recording: Recording,
  reading: Reading,
  clock_start: Duration?,
) -> Scoresheet {
  claim is_record_of(result, reading)

  var sheet = Scoresheet.new(rules, reading.start, clock_start)
  for index, ply in reading.plies {
    invariant sheet.start == reading.start and sheet.turns.size == index
    invariant every at, turn in sheet.turns { records(turn, reading.plies[at].step) }

    (board, ended) = (recording.changes[ply.seen].board, recording.changes[ply.landed].time)
    match ply.step {
      :legal(move) => {
        choice = Choice { rules, recording, reading, index, before: sheet.position(), move }
        routes = choice.fitting_routes()

        // allow(slow-guard): this is the check that keeps an illegal move out of the report.
        sheet.add_move(routes, board, ended)
      }
      :irregular(irregularity) => sheet.add_irregularity(irregularity, board, ended)
    }
  }

  sheet
}
