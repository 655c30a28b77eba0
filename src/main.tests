// These tests run the real main on a simulated machine.
import server/scenarios { CommandResult, run_command, start_command, write_file }
import ./samples { international_json, log_of }

fn with_tool(scene: fn()) {
  scenarios.run(main, autostart: false, () => {
    write_file("rules.json", international_json)
    scene()
  })
}

test "settings that can't be used are refused" with scenarios {
  with_tool(() => {
    write_file("bad.json", international_json.replace(`"rows": 10`, `"rows": 17`))
    expect run_command("--rules bad.json") == refused(`bad.json: "board.rows": must be 3 to 16`)
    expect run_command("--rules x") == refused("x: no such file or folder")
  })
}

fn refused(message: Str) -> CommandResult {
  CommandResult { exit_code: 2, stderr: "sensorboard: {message}\n" }
}

fn run_on(log: Str) -> CommandResult { run_command("--rules rules.json", input: log) }

test "a game's moves and thinking times are printed" with scenarios {
  with_tool(() => {
    log = log_of("3s -32 +28 60s -19 +23 -28 +19 -14 -23 +23 -19")
      .replace("game", "game Diop - Ndiaye")
    write_file("board.log", log)
    expect run_command("-r rules.json board.log") == run_on(log)
    expect run_on(log) == CommandResult {
      stdout: """
        Game 1: Diop - Ndiaye

        Move  Side   Thinking  Played
           1  White    0:05.0  32-28
           1  Black    1:02.0  19-23
           2  White    0:02.0  28x19 takes 23
           2  Black    0:03.0  14x23 takes 19

        Thinking time: White 0:07.0, Black 1:05.0
        Final position: W:W31,33-50:B1-13,15-18,20,23

        """,
    }
  })
}

test "a log with several games" with scenarios {
  with_tool(() => {
    log = "1 lift 32\n2 place 32\n3 game \u{1b}[2J\n4 position B:W28:B23\n5 lift 23\n6 place 32\n"
    expect run_on(log) == CommandResult {
      stdout: """
        Game 1

        No moves.

        Game 2: \u{fffd}[2J
        Starting position: B:W28:B23

        Move  Side   Thinking  Played
           1  Black    0:02.0  23x32 takes 28

        Thinking time: White 0:00.0, Black 0:02.0
        Final position: W:W:B32
        White has no move left.

        """,
    }

    expect run_on("1 lift 32\n2 place 28").stdout.contains("White   unknown  32-28")
    expect run_on("") == CommandResult { stdout: "The log has no games.\n" }
  })
}

test "a log that can't be read is refused" with scenarios {
  with_tool(() => {
    expect run_on("1 lift 32\n2 place 51")
      == refused("line 2 of the log: expected the number of a square on this board")
    expect run_command("--rules rules.json x") == refused("x: no such file or folder")
  })
}

test "a reader that goes away ends the tool with 141" with scenarios {
  with_tool(() => {
    write_file("board.log", log_of("-32 +28"))
    process = start_command("--rules rules.json board.log")
    process.close_output()
    expect process.wait_for_exit(1m) == 141
  })
}

test "both routes are printed when both fit" with scenarios {
  with_tool(() => {
    expect run_on(log_of("W:W38:B5,22,23,32,33 -38 +38 -22 -33 -32 -23")).stdout.contains("""
         1  White    0:02.0  38x29x18x27x38 takes 22, 23, 32, 33
                         or  38x27x18x29x38 takes 22, 23, 32, 33

      """)
  })
}

test "a position that needs an arbiter is drawn, and the exit code is 1" with scenarios {
  with_tool(() => {
    result = run_on(log_of("W:W32,K46:BK5,23 -32 +28 -23"))
    expect result.exit_code == 1
    expect result.stdout.cut_text("For the arbiter\n\n").1 == """
      Move 1, Black to play (line 5, at 3)
        The moves stop here, and the board doesn't end in this position.
        Not explained: lift 23.
        Left empty: 23.
        Black has to capture: 23x32.
          1    .   .   .   .   B
          6  .   .   .   .   .
         11    .   .   .   .   .
         16  .   .   .   .   .
         21    .   .   b   .   .
         26  .   .   w   .   .
         31    .   .   .   .   .
         36  .   .   .   .   .
         41    .   .   .   .   .
         46  W   .   .   .   .
        B:WK46,28:BK5,23

      """
  })
}

test "each kind of note is put in words" with scenarios {
  (shorthand, words) = each(
    ("-32 +28 +28", "A placement was sensed on 28, which was occupied."),
    ("-32 +28 -19 +23 -31 +27", "White's piece went from 31 to 27, which isn't legal."),
    ("-19 +23", "Black's piece went from 19 to 23, out of turn."),
    (
      "W:W28:B14,22,23 -28 +17 -22",
      "White's piece went from 28 to 17 and took 22, which isn't legal.",
    ),
    ("W:W28:B5,23 -28 +22", "   1  White    0:02.0  (irregular, leaving B:W22:B5,23)\n"),
    ("W:W46:B1,5 -5 9s -46 +41 9s -1 +6 9s -41 +36 9s", "Taken off the board with no move: 5."),
    ("W:WK46:B19,37 -46", " or one of 1 more."),
    ("-25", "A lift was sensed from 25, which was empty."),
    ("-32 +28 20s -28 +32", "A piece stood on 28 for 0:21.0, which no move explains."),
    ("-1 -32 +28 -20 +25 +1", "The piece on 1 was off the board for 0:05.0, through 2 moves."),
    (
      "W:W28,46:B1,23 -28 +19 -1 +6 -46 +41 -6 +11",
      "The captured piece on 23 stayed on the board for 0:06.0, through 3 moves.",
    ),
  )

  with_tool(() => { expect run_on(log_of(shorthand)).stdout.contains(words) })
}
