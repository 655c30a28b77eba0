// These tests run the real main on a simulated machine.
import server/scenarios { CommandResult, run_command, write_file }
import ./samples { international_json }

fn with_tool(scene: fn()) {
  scenarios.run(main, autostart: false, () => {
    write_file("rules.json", international_json)
    scene()
  })
}

test "settings that can't be used are refused" with scenarios {
  with_tool(() => {
    write_file("bad.json", international_json.replace(`"rows": 10`, `"rows": 17`))
    expect run_command("--rules bad.json") == refused(`bad.json: "board.rows": must be 3 to 16`)
    expect run_command("--rules x") == refused("x: no such file or folder")
  })
}

fn refused(message: Str) -> CommandResult {
  CommandResult { exit_code: 2, stderr: "sensorboard: {message}\n" }
}
