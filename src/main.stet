// sensorboard --rules FILE [--short] [--pdn [--tag NAME=VALUE]...] [LOG]
import cli
import io
import system
import ./board_log { parse_log }
import ./games { Game, recover_games }
import ./notation { Style }
import ./pdn { GivenTags, pdn }
import ./report { report }
import ./rules { parse_rules }

// Recovers draughts games from a sensor board's log, or from standard input if none is named.
data Options {
  rules: cli.File,  // the event's settings file
  short: Bool,      // write a capture as 19x26, unless that could mean another
  pdn: Bool,        // print the games as PDN, in place of the report
  tags: GivenTags,  // add this tag to each game's PDN
  log: cli.File?,
}

Options is cli.Cli {
  rules as "-r --rules FILE", tags as "--tag NAME=VALUE", log as "LOG"
}

type BadInput { message: Text }

fn read_input(file: Path?) -> List<u8> {
  io.reader_or_stdin(file).read_all() catch e { fail BadInput { message: e.unquoted() } }
}

fn load_games(options: Options) -> List<Game> {
  // As a `where` on Options, this would stop `stet needs` from seeing which files are read.
  if not options.pdn and not options.tags.is_empty() {
    fail BadInput { message: "--tag needs --pdn" }
  }

  (settings, log) = (read_input(options.rules.path()), read_input(options.log?.path()))
  rules = parse_rules(settings) catch e {
    fail BadInput { message: "{options.rules.text()}: {e.reason}" }
  }

  recordings = parse_log(rules, log) catch e {
    fail BadInput { message: "line {e.line} of the log: {e.problem.message}" }
  }

  recordings.flat_map(recording => recover_games(rules, recording))
}

fn main() -> u8 {
  // It prints the report or the PDN and nothing else, and exits with 1 just if some game has a
  // note.
  claim every load_games(given) returned games {
    if io.with_stdout never failed {
      style: Style = if given.short { :short } else { :full }
      expected = if given.pdn { pdn(games, given.tags, style) } else { report(games, style) }
      io.printed() == expected.bytes
        and result == if games.all(game => game.notes.is_empty()) { 0 } else { 1 }
    } else {
      result == 3
    }
  }

  // It only goes without a report if the options or the files stop it.
  claim load_games returned _ or cli.read failed or (load_games failed and result == 2)

  options = cli.read<Options>("sensorboard") catch e { return cli.report(e) }
  games = load_games(options) catch e {
    return io.report(2, "sensorboard: {system.unquoted_line(e.message)}")
  }

  style: Style = if options.short { :short } else { :full }
  output = if options.pdn { pdn(games, options.tags, style) } else { report(games, style) }
  io.with_stdout(add => add(output)) catch e {
    return io.report(3, "sensorboard: the output is incomplete: {e}")
  }

  if games.any(game => not game.notes.is_empty()) { 1 } else { 0 }
}
