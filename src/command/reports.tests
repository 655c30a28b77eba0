// The layout of the command's report.
import server/scenarios { CommandResult, run_command, write_file }
import /src/main { run_on, with_tool }
import /src/samples { log_of }

test "a game's moves and thinking times are printed" with scenarios {
  with_tool(() => {
    log = log_of("3s -32 +28 60s -19 +23 -28 +19 -14 -23 +23 -19")
      .replace("game", "game Diop - Ndiaye")
    write_file("board.log", log)
    expect run_command("-r rules.json board.log") == run_on(log)
    expect run_on(log) == CommandResult {
      stdout: """
        Game 1: Diop - Ndiaye

        Move  Side   Thinking  Played
           1  White    0:05.0  32-28
           1  Black    1:02.0  19-23
           2  White    0:02.0  28x19 takes 23
           2  Black    0:03.0  14x23 takes 19

        Thinking time: White 0:07.0, Black 1:05.0
        Final position: W:W31,33-50:B1-13,15-18,20,23

        """,
    }
  })
}

test "a log with several games" with scenarios {
  with_tool(() => {
    log = "1 lift 32\n2 place 32\n3 game \u{1b}[2J\n4 position B:W28:B23\n5 lift 23\n6 place 32\n"
    expect run_on(log) == CommandResult {
      stdout: """
        Game 1

        No moves.

        Game 2: \u{fffd}[2J
        Starting position: B:W28:B23

        Move  Side   Thinking  Played
           1  Black    0:02.0  23x32 takes 28

        Thinking time: White 0:00.0, Black 0:02.0
        Final position: W:W:B32
        White has no move left.

        """,
    }

    expect run_on("1 lift 32\n2 place 28").stdout.contains("White   unknown  32-28")
  })
}

test "a log with no games says so" with scenarios {
  log = each("", "# Nobody came.\n")
  with_tool(() => {
    expect run_on(log) == CommandResult { stdout: "The log has no games.\n" }
  })
}

test "straightening and packing away leave no trace in the report" with scenarios {
  log = log_of("-32 -19 +32 +19")
    + "0 game\n"
    + log_of("W:W32,33:B1,2 -33 +33 -32 +28 14-1 -28 -33 -2")
  stdout = """
    Game 1

    No moves.

    Game 2
    Starting position: W:W32,33:B1,2

    Move  Side   Thinking  Played
       1  White    0:04.0  32-28

    Thinking time: White 0:04.0, Black 0:00.0
    Final position: B:W28,33:B1,2

    """
  with_tool(() => { expect run_on(log) == CommandResult { stdout } })
}

test "both routes are printed when both fit" with scenarios {
  with_tool(() => {
    expect run_on(log_of("W:W38:B5,22,23,32,33 -38 +38 -22 -33 -32 -23")).stdout.contains("""
         1  White    0:02.0  38x29x18x27x38 takes 22, 23, 32, 33
                         or  38x27x18x29x38 takes 22, 23, 32, 33

      """)
  })
}
