// sensorboard --rules FILE
import cli
import io
import system
import ./rules { parse_rules }

// Recovers draughts games from a sensor board's log.
data Options {
  rules: cli.File,  // the event's settings file
}

Options is cli.Cli { rules as "-r --rules FILE" }

type BadInput { message: Text }

fn run(options: Options) {
  settings = io.read(options.rules.path()) catch e { fail BadInput { message: e.unquoted() } }
  _ = parse_rules(settings) catch e {
    fail BadInput { message: "{options.rules.text()}: {e.reason}" }
  }
}

fn main() -> u8 {
  options = cli.read<Options>("sensorboard") catch e { return cli.report(e) }
  run(options) catch e {
    return io.report(2, "sensorboard: {system.unquoted_line(e.message)}")
  }

  0
}
