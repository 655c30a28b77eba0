// These tests run the real main on a simulated machine, to try its options and files. What it
// prints is tested by subject in command/, with the helpers here.
import server/scenarios { CommandResult, run_command, start_command, write_file }
import ./samples { international_json, log_of }

pub fn with_tool(scene: fn()) {
  scenarios.run(main, autostart: false, () => {
    write_file("rules.json", international_json)
    scene()
  })
}

pub fn run_on(log: Str, options: Str = "") -> CommandResult {
  run_command("--rules rules.json {options}", input: log)
}

pub fn refused(message: Str) -> CommandResult {
  CommandResult { exit_code: 2, stderr: "sensorboard: {message}\n" }
}

// Runs the tool on a log's shorthand, and expects this report.
pub fn expect_report(
  shorthand: Str,
  report: Str,
  settings: [u8] = international_json,
  exit_code: u8 = 0,
) {
  with_tool(() => {
    write_file("rules.json", settings)
    expect run_on(log_of(shorthand)) == CommandResult { exit_code, stdout: "Game 1\n{report}\n" }
  })
}

test "--help lists --short" with scenarios {
  with_tool(() => { expect run_command("--help").stdout.contains("--short") })
}

test "settings that can't be used are refused" with scenarios {
  with_tool(() => {
    write_file("bad.json", international_json.replace(`"rows": 10`, `"rows": 17`))
    expect run_command("--rules bad.json") == refused(`bad.json: "board.rows": must be 3 to 16`)
    write_file("rules.json", international_json.replace(`"capturing": "most_pieces",`, ""))
    expect run_on(log_of("-32 +28")) == refused(`rules.json: "capturing": is needed`)
    expect run_command("--rules x") == refused("x: no such file or folder")
  })
}

test "a log that can't be read is refused" with scenarios {
  with_tool(() => {
    expect run_on("1 lift 32\n2 place 51")
      == refused("line 2 of the log: expected the number of a square on this board")
    expect run_command("--rules rules.json x") == refused("x: no such file or folder")
  })
}

test "a reader that goes away ends the tool with 141" with scenarios {
  with_tool(() => {
    write_file("board.log", log_of("-32 +28"))
    process = start_command("--rules rules.json board.log")
    process.close_output()
    expect process.wait_for_exit(1m) == 141
  })
}
