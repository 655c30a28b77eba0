// These tests run the real main on a simulated machine.
import server/scenarios { CommandResult, run_command, start_command, write_file }
import ./samples { international_json, log_of, orthogonal_json }

fn with_tool(scene: fn()) {
  scenarios.run(main, autostart: false, () => {
    write_file("rules.json", international_json)
    scene()
  })
}

test "settings that can't be used are refused" with scenarios {
  with_tool(() => {
    write_file("bad.json", international_json.replace(`"rows": 10`, `"rows": 17`))
    expect run_command("--rules bad.json") == refused(`bad.json: "board.rows": must be 3 to 16`)
    expect run_command("--rules x") == refused("x: no such file or folder")
  })
}

fn refused(message: Str) -> CommandResult {
  CommandResult { exit_code: 2, stderr: "sensorboard: {message}\n" }
}

fn run_on(log: Str) -> CommandResult { run_command("--rules rules.json", input: log) }

test "a game's moves and thinking times are printed" with scenarios {
  with_tool(() => {
    log = log_of("3s -32 +28 60s -19 +23 -28 +19 -14 -23 +23 -19")
      .replace("game", "game Diop - Ndiaye")
    write_file("board.log", log)
    expect run_command("-r rules.json board.log") == run_on(log)
    expect run_on(log) == CommandResult {
      stdout: """
        Game 1: Diop - Ndiaye

        Move  Side   Thinking  Played
           1  White    0:05.0  32-28
           1  Black    1:02.0  19-23
           2  White    0:02.0  28x19 takes 23
           2  Black    0:03.0  14x23 takes 19

        Thinking time: White 0:07.0, Black 1:05.0
        Final position: W:W31,33-50:B1-13,15-18,20,23

        """,
    }
  })
}

test "a log with several games" with scenarios {
  with_tool(() => {
    log = "1 lift 32\n2 place 32\n3 game \u{1b}[2J\n4 position B:W28:B23\n5 lift 23\n6 place 32\n"
    expect run_on(log) == CommandResult {
      stdout: """
        Game 1

        No moves.

        Game 2: \u{fffd}[2J
        Starting position: B:W28:B23

        Move  Side   Thinking  Played
           1  Black    0:02.0  23x32 takes 28

        Thinking time: White 0:00.0, Black 0:02.0
        Final position: W:W:B32
        White has no move left.

        """,
    }

    expect run_on("1 lift 32\n2 place 28").stdout.contains("White   unknown  32-28")
    expect run_on("") == CommandResult { stdout: "The log has no games.\n" }
  })
}

test "a log that can't be read is refused" with scenarios {
  with_tool(() => {
    expect run_on("1 lift 32\n2 place 51")
      == refused("line 2 of the log: expected the number of a square on this board")
    expect run_command("--rules rules.json x") == refused("x: no such file or folder")
  })
}

test "a mistyped hour is refused, and isn't taken for midnight" with scenarios {
  log = each(
    "14:00:00 game\n14:00:01 lift 32\n14:00:02 place 28\n01:00:03 lift 19\n14:00:04 place 23",
    "21:59:55 game\n21:59:59 lift 32\n22:00:00 place 28\n01:00:00.1 lift 19\n01:00:01 place 23",
  )

  with_tool(() => {
    expect run_on(log) == refused("line 4 of the log: the time is earlier than the one before it")
  })
}

test "a game may pause for 3 hours over midnight, or count its hours past 24" with scenarios {
  (hour, thinking) = each(("01", "180:01.0"), ("33", "660:01.0"))
  log = "21:59:55 game\n21:59:59 lift 32\n22:00:00 place 28\n"
    + "{hour}:00:00 lift 19\n{hour}:00:01 place 23"
  with_tool(() => {
    expect run_on(log) == CommandResult {
      stdout: """
        Game 1

        Move  Side   Thinking  Played
           1  White    0:05.0  32-28
           1  Black  {thinking}  19-23

        Thinking time: White 0:05.0, Black {thinking}
        Final position: W:W28,31,33-50:B1-18,20,23

        """,
    }
  })
}

test "a game may pass midnight, and then be adjourned" with scenarios {
  log = "23:59:00 game\n23:59:58 lift 32\n0:00:01 place 28\n33:00:00 lift 19\n33:00:01 place 23"
  with_tool(() => {
    expect run_on(log) == CommandResult {
      stdout: """
        Game 1

        Move  Side   Thinking  Played
           1  White    1:01.0  32-28
           1  Black  540:00.0  19-23

        Thinking time: White 1:01.0, Black 540:00.0
        Final position: W:W28,31,33-50:B1-18,20,23

        """,
    }
  })
}

test "an hour past 24 that goes back is refused" with scenarios {
  log = "23:59:00 game\n23:59:58 lift 32\n0:30:00 place 28\n24:10:00 lift 19\n24:10:01 place 23"
  with_tool(() => {
    expect run_on(log) == refused("line 4 of the log: the time is earlier than the one before it")
  })
}

test "a reader that goes away ends the tool with 141" with scenarios {
  with_tool(() => {
    write_file("board.log", log_of("-32 +28"))
    process = start_command("--rules rules.json board.log")
    process.close_output()
    expect process.wait_for_exit(1m) == 141
  })
}

test "both routes are printed when both fit" with scenarios {
  with_tool(() => {
    expect run_on(log_of("W:W38:B5,22,23,32,33 -38 +38 -22 -33 -32 -23")).stdout.contains("""
         1  White    0:02.0  38x29x18x27x38 takes 22, 23, 32, 33
                         or  38x27x18x29x38 takes 22, 23, 32, 33

      """)
  })
}

test "a position that needs an arbiter is drawn, and the exit code is 1" with scenarios {
  with_tool(() => {
    result = run_on(log_of("W:W32,K46:BK5,23 -32 +28 -23"))
    expect result.exit_code == 1
    expect result.stdout.cut_text("For the arbiter\n\n").1 == """
      Move 1, Black to play (line 4, at 3)
        The moves stop here, and the board doesn't end in this position.
        Not explained: lift 23.
        Left empty: 23.
        Black has to capture: 23x32.
          1    .   .   .   .   B
          6  .   .   .   .   .
         11    .   .   .   .   .
         16  .   .   .   .   .
         21    .   .   b   .   .
         26  .   .   w   .   .
         31    .   .   .   .   .
         36  .   .   .   .   .
         41    .   .   .   .   .
         46  W   .   .   .   .
        B:WK46,28:BK5,23

      """
  })
}

test "each kind of note is put in words" with scenarios {
  (shorthand, words) = each(
    ("-32 +28 +28", "A placement was sensed on 28, which was occupied."),
    ("-32 +28 -19 +23 -31 +27", "White's piece went from 31 to 27, which isn't legal."),
    ("-19 +23", "Black's piece went from 19 to 23, out of turn."),
    (
      "W:W28:B14,22,23 -28 +17 -22",
      "White's piece went from 28 to 17 and took 22, which isn't legal.",
    ),
    ("W:W28:B5,23 -28 +22", "   1  White    0:02.0  (irregular, leaving B:W22:B5,23)\n"),
    ("W:W46:B1,5 -5 9s -46 +41 9s -1 +6 9s -41 +36 9s", "Taken off the board with no move: 5."),
    ("W:WK46:B19,37 -46", " or one of 1 more."),
    ("-32 +28 +25", "Not explained: place 25.\n  Left occupied: 25.\n"),
    ("-1 -2 -3 -4 -5 -6 -7 -8 -9", "lift 7, lift 8, ... (9 changes in 0:08.0)."),
    ("W:WK2,50:B13,18,24,25,29,32,34,40 -2 +27", "The routes that fit leave different positions."),
    (
      "W:W28,31,33-50:B1-19 20s -28 +32 +20 9s -32 +28 9s -19 +23 9s -28 +19 -23 9s -14 +23 -19 9s -31 +27 9s -20 +24",
      "Those changes end with the pieces set up for a new game.",
    ),
    ("-25", "A lift was sensed from 25, which was empty."),
    ("-32 +28 20s -28 +32", "A piece stood on 28 for 0:21.0, which no move explains."),
    ("-1 -32 +28 -20 +25 +1", "The piece on 1 was off the board for 0:05.0, through 2 moves."),
    (
      "W:W28,46:B1,23 -28 +19 -1 +6 -46 +41 -6 +11",
      "The captured piece on 23 stayed on the board for 0:06.0, through 3 moves.",
    ),
  )

  with_tool(() => { expect run_on(log_of(shorthand)).stdout.contains(words) })
}

// Runs the tool on a log, and expects this report.
fn expect_report(log: Str, report: Str, settings: [u8] = international_json, exit_code: u8 = 0) {
  with_tool(() => {
    write_file("rules.json", settings)
    expect run_on(log_of(log)) == CommandResult { exit_code, stdout: "Game 1\n{report}\n" }
  })
}

test "a king that's slid and then captured" with scenarios {
  log = """
    B:WK46,36:BK5,15 1.0-5 1.4+10 1.8-10 2.2+14 2.6-14 3.0+19 3.4-19 3.8+23 4.5-46 5.0+5 5.4-23
    6.5-15 7.0+20
    """
  report = """
    Starting position: B:WK46,36:BK5,15

    Move  Side   Thinking  Played
       1  Black    0:03.8  5-23
       2  White    0:01.2  46x5 takes 23
       2  Black    0:02.0  15-20

    Thinking time: White 0:01.2, Black 0:05.8
    Final position: W:WK5,36:B20
    """
  expect_report(log, report)
}

test "a king that's slid, and stands a long while before it's captured" with scenarios {
  log = """
    B:WK46,36:BK5,15 10.0-5 10.5+10 11.0-10 11.5+14 12.0-14 12.5+19 13.0-19 13.5+23 14.0-23
    14.5+28 15.0-28 15.5+32 16.0-32 16.5+37 17.0-37 17.5+41 70.0-46 70.5+5 71.0-41 80.0-15
    80.5+20
    """
  report = """
    Starting position: B:WK46,36:BK5,15

    Move  Side   Thinking  Played
       1  Black    0:17.5  5-41
       2  White    0:53.0  46x5 takes 41
       2  Black    0:10.0  15-20

    Thinking time: White 0:53.0, Black 0:27.5
    Final position: W:WK5,36:B20
    """
  expect_report(log, report)
}

test "a king that's slid out and partway back, and is never captured" with scenarios {
  log = """
    W:WK40,36:B15,16,24 1.0-40 1.4+34 1.8-34 2.2+29 2.6-29 3.0+23 3.4-23 3.8+18 4.2-18 4.6+12
    5.0-12 5.4+7 6.0-15 6.4+20 7.0-7 7.4+12 7.8-12 8.2+18 8.6-18 9.0+23 9.4-23 9.8+29 10.2-29
    10.6+34 11.5-16 11.9+21
    """
  report = """
    Starting position: W:WK40,36:B15,16,24

    Move  Side   Thinking  Played
       1  White    0:05.4  40-7
       1  Black    0:01.0  15-20
       2  White    0:04.2  7-34
       2  Black    0:01.3  16-21

    Thinking time: White 0:09.6, Black 0:02.3
    Final position: W:WK34,36:B20,21,24
    """
  expect_report(log, report, international_json.replace("most_pieces", "optional"))
}

test "a king that's slid slowly" with scenarios {
  log = """
    W:WK46,K47,36:BK5,15 20.0-46 22.5+41 25.0-41 27.5+37 30.0-37 32.5+32 35.0-32 37.5+28 40.0-28
    42.5+23 45.0-23 47.5+19 50.0-19 52.5+14 90.0-14 93.0+14 95.0-5 96.0+28 97.0-14 130.0-47
    131.0+42
    """
  report = """
    Starting position: W:WK46,K47,36:BK5,15

    Move  Side   Thinking  Played
       1  White    0:52.5  46-14
       1  Black    0:43.5  5x28 takes 14
       2  White    0:35.0  47-42

    Thinking time: White 1:27.5, Black 0:43.5
    Final position: B:WK42,36:BK28,15
    """
  expect_report(log, report)
}

test "a king that's slid along a column" with scenarios {
  log = """
    B:WK5,24:B48,K61 1.0-61 1.4+53 1.8-53 2.2+45 2.6-45 3.0+37 3.4-37 3.8+29 4.2-29 4.6+21 5.5-5
    5.9+53 6.3-21 7.5-48 8.0+56
    """
  report = """
    Starting position: B:WK5,24:BK61,48

    Move  Side   Thinking  Played
       1  Black    0:04.6  61-21
       2  White    0:01.3  5x53 takes 21
       2  Black    0:02.1  48-56

    Thinking time: White 0:01.3, Black 0:06.7
    Final position: W:WK53,24:B56
    """
  expect_report(log, report, orthogonal_json)
}

test "a king that stops short, and is cleared before its captor slides over it" with scenarios {
  log = """
    B:WK46,36:BK5,15 1.0-5 1.4+10 2.0-10 2.4-46 2.7+41 3.0-41 3.3+37 3.6-37 3.9+32 4.2-32 4.5+28
    4.8-28 5.1+23 5.4-23 5.7+19 6.0-19 6.3+14 6.6-14 6.9+10 7.2-10 7.5+5 9.0-15 9.4+20
    """
  report = """
    Starting position: B:WK46,36:BK5,15

    Move  Side   Thinking  Played
       1  Black    0:01.4  5-10
       2  White    0:06.1  46x5 takes 10
       2  Black    0:01.9  15-20

    Thinking time: White 0:06.1, Black 0:03.3
    Final position: W:WK5,36:B20
    """
  expect_report(log, report)
}

test "a king that's slid, and is cleared before its captor lands where it passed" with scenarios {
  log = """
    B:WK46,36:BK5,15 1.0-5 1.4+10 1.8-10 2.2+14 2.6-14 3.0+19 3.4-19 3.8+23 4.5-23 4.9-46 5.4+14
    7.0-15 7.4+20
    """
  report = """
    Starting position: B:WK46,36:BK5,15

    Move  Side   Thinking  Played
       1  Black    0:03.8  5-23
       2  White    0:01.6  46x14 takes 23
       2  Black    0:02.0  15-20

    Thinking time: White 0:01.6, Black 0:05.8
    Final position: W:WK14,36:B20
    """
  expect_report(log, report)
}

test "a slid king isn't cut short to hide a move to a wrong square" with scenarios {
  log = """
    W:WK46,36:B1,2 1.0-46 1.4+41 1.8-41 2.2+37 2.6-37 3.0+32 4.0-1 4.5+6 5.5-32 6.0+47 7.0-2 7.5+7
    """
  report = """
    Starting position: W:WK46,36:B1,2

    Move  Side   Thinking  Played
       1  White    0:03.0  46-32
       1  Black    0:01.5  1-6
       2  White    0:01.5  (irregular, leaving B:WK47,36:B2,6)
       2  Black    0:01.5  2-7

    Thinking time: White 0:04.5, Black 0:03.0
    Final position: W:WK47,36:B6,7

    For the arbiter

    Move 2, White to play (line 11, at 6.0)
      White's piece went from 32 to 47, which isn't legal.
        1    .   b   .   .   .
        6  b   .   .   .   .
       11    .   .   .   .   .
       16  .   .   .   .   .
       21    .   .   .   .   .
       26  .   .   .   .   .
       31    .   W   .   .   .
       36  w   .   .   .   .
       41    .   .   .   .   .
       46  .   .   .   .   .
      W:WK32,36:B2,6
    """
  expect_report(log, report, exit_code: 1)
}

test "nor to hide a capture that it missed" with scenarios {
  log = """
    W:WK48,36:BK4,15 1.3-48 1.8+42 2.0-42 2.3+37 2.5-37 2.9+31 4.2-4 4.6+9 5.6-31 5.9+26 6.5-15
    6.9+20
    """
  report = """
    Starting position: W:WK48,36:BK4,15

    Move  Side   Thinking  Played
       1  White    0:02.9  48-31
       1  Black    0:01.7  4-9
       2  White    0:01.3  (irregular, leaving B:WK26,36:BK9,15)
       2  Black    0:01.0  15-20

    Thinking time: White 0:04.2, Black 0:02.7
    Final position: W:WK26,36:BK9,20

    For the arbiter

    Move 2, White to play (line 11, at 5.9)
      White's piece went from 31 to 26, which isn't legal.
      White has to capture: 31x4.
        1    .   .   .   .   .
        6  .   .   .   B   .
       11    .   .   .   .   b
       16  .   .   .   .   .
       21    .   .   .   .   .
       26  .   .   .   .   .
       31    W   .   .   .   .
       36  w   .   .   .   .
       41    .   .   .   .   .
       46  .   .   .   .   .
      W:WK31,36:BK9,15
    """
  expect_report(log, report, exit_code: 1)
}

test "nor one that the opponent missed" with scenarios {
  log = """
    B:WK19,36:BK4,15 1.0-4 1.4+9 1.7-9 2.0+13 2.9-19 3.3+23 3.7-23 4.1+28 4.8-13 5.2+18 5.6-18
    6.0+22 6.8-28 7.4+6 8.0-22
    """
  report = """
    Starting position: B:WK19,36:BK4,15

    Move  Side   Thinking  Played
       1  Black    0:02.0  4-13
       2  White    0:02.1  (irregular, leaving B:WK28,36:BK13,15)
       2  Black    0:01.9  13-22
       3  White    0:01.4  28x6 takes 22

    Thinking time: White 0:03.5, Black 0:03.9
    Final position: B:WK6,36:B15

    For the arbiter

    Move 2, White to play (line 9, at 4.1)
      White's piece went from 19 to 28, which isn't legal.
      White has to capture: 19x8 or 19x2.
        1    .   .   .   .   .
        6  .   .   .   .   .
       11    .   .   B   .   b
       16  .   .   .   W   .
       21    .   .   .   .   .
       26  .   .   .   .   .
       31    .   .   .   .   .
       36  w   .   .   .   .
       41    .   .   .   .   .
       46  .   .   .   .   .
      W:WK19,36:BK13,15
    """
  expect_report(log, report, exit_code: 1)
}

test "nor when it's slid along a column" with scenarios {
  log = """
    W:WK57,56:B16,24 1.0-57 1.3+49 1.6-49 1.9+41 2.2-41 2.5+33 3.3-24 3.7+23 4.5-33 4.9+51 5.8-16
    6.2+15
    """
  report = """
    Starting position: W:WK57,56:B16,24

    Move  Side   Thinking  Played
       1  White    0:02.5  57-33
       1  Black    0:01.2  24-23
       2  White    0:01.2  (irregular, leaving B:WK51,56:B16,23)
       2  Black    0:01.3  16-15

    Thinking time: White 0:03.7, Black 0:02.5
    Final position: W:WK51,56:B15,23

    For the arbiter

    Move 2, White to play (line 11, at 4.9)
      White's piece went from 33 to 51, which isn't legal.
        1  . . . . . . . .
        9  . . . . . . . b
       17  . . . . . . b .
       25  . . . . . . . .
       33  W . . . . . . .
       41  . . . . . . . .
       49  . . . . . . . w
       57  . . . . . . . .
      W:WK33,56:B16,23
    """
  expect_report(log, report, orthogonal_json, exit_code: 1)
}

test "a player who tries another square and comes back is charged until then" with scenarios {
  report = """

    Move  Side   Thinking  Played
       1  White    2:00.0  32-28
       1  Black    0:06.0  19-23

    Thinking time: White 2:00.0, Black 0:06.0
    Final position: W:W28,31,33-50:B1-18,20,23
    """
  expect_report("W:W31-50:B1-20 1-32 2+28 3-28 4+27 5-27 120+28 125-19 126+23", report)
}

test "so is one who does that with a king, but not one who only straightens it" with scenarios {
  (tried, white, black) = each(("4+32 5-32", "2:00.0", "0:06.0"), ("", "0:02.0", "2:04.0"))
  report = """
    Starting position: W:WK46:B15

    Move  Side   Thinking  Played
       1  White    {white}  46-28
       1  Black    {black}  15-20

    Thinking time: White {white}, Black {black}
    Final position: W:WK28:B20
    """
  expect_report("W:WK46:B15 1-46 2+28 3-28 {tried} 120+28 125-15 126+20", report)
}

test "a piece that's straightened, and later captures in a circle" with scenarios {
  log = """
    W:W32,50:B5,17,18,27,28 1-32 2+32 60-27 61-28 62-17 63-18 64-32 66+21 68-21 70+12 72-12 74+23
    76-23 78+32 100-5 101+10
    """
  report = """
    Starting position: W:W32,50:B5,17,18,27,28

    Move  Side   Thinking  Played
       1  White    1:18.0  32x21x12x23x32 takes 17, 18, 27, 28
       1  Black    0:23.0  5-10

    Thinking time: White 1:18.0, Black 0:23.0
    Final position: W:W32,50:B10
    """
  expect_report(log, report)
}

test "a king that's set down along one route, and has another's pieces cleared" with scenarios {
  log = """
    W:WK30:B5,17,23,24,42 1-30 2+8 3-8 4+26 5-26 6+48 7-24 8-23 9-42 20-5 21+10 30-48 31+25
    """
  stdout = """
    Game 1
    Starting position: W:WK30:B5,17,23,24,42

    Move  Side   Thinking  Played
       1  White    0:06.0  30x19x37x48 takes 23, 24, 42
       1  Black    0:15.0  5-10
       2  White    0:10.0  48-25

    Thinking time: White 0:16.0, Black 0:15.0
    Final position: B:WK25:B10,17
    Result: 1-1

    For the arbiter

    Move 1, White to play (line 7, at 6)
      The piece was set down as in 30x8x26x48, which doesn't fit what followed.
      White has to capture: 30x19x28x11 or 30x19x28x6 or 30x19x37x48 or 30x8x26x48.
        1    .   .   .   .   b
        6  .   .   .   .   .
       11    .   .   .   .   .
       16  .   b   .   .   .
       21    .   .   b   b   .
       26  .   .   .   .   W
       31    .   .   .   .   .
       36  .   .   .   .   .
       41    .   b   .   .   .
       46  .   .   .   .   .
      W:WK30:B5,17,23,24,42

    """
  with_tool(() => {
    expect run_on("{log_of(log)}40 result 1-1") == CommandResult { exit_code: 1, stdout }
  })
}

test "nine pieces that are straightened while another is held" with scenarios {
  straightened = List.filled_by(9, n => "{12 + n * 4}-{n + 1} {14 + n * 4}+{n + 1}").join(" ")
  log = """
    W:W31-50:B1-20 1-33 2+28 10-19 {straightened} 48+23 60-28 61+19 62-23 70-13 71+24 72-19 80-32
    81+27 90-18 91+23
    """
  report = """

    Move  Side   Thinking  Played
       1  White    0:02.0  33-28
       1  Black    0:46.0  19-23
       2  White    0:13.0  28x19 takes 23
       2  Black    0:10.0  13x24 takes 19
       3  White    0:10.0  32-27
       3  Black    0:10.0  18-23

    Thinking time: White 0:25.0, Black 1:06.0
    Final position: W:W27,31,34-50:B1-12,14-17,20,23,24
    """
  expect_report(log, report)
}

test "a sensor that flickers while a piece is held" with scenarios {
  flickers = List.filled_by(120, n => "{11 + n / 10}.{n % 10}{["-", "+"][n % 2]}5").join(" ")
  report = """

    Move  Side   Thinking  Played
       1  White    0:02.0  33-28
       1  Black    0:22.0  19-23

    Thinking time: White 0:02.0, Black 0:22.0
    Final position: W:W28,31,32,34-50:B1-18,20,23
    """
  expect_report("W:W31-50:B1-20 1-33 2+28 10-19 {flickers} 24+23", report)
}

test "a result ends its game, and is printed after the summary" with scenarios {
  log = """
    14:00:00 game Diop - Ndiaye
    14:00:03 lift 32
    14:00:04 place 28
    14:00:10 lift 19
    14:00:11 place 23
    14:00:20 lift 28
    14:00:21 place 19
    14:00:22 lift 23
    14:05:00 result 1-1
    14:05:10 lift 14
    14:05:11 place 23
    14:05:12 lift 19
    14:06:00 lift 23
    14:06:01 place 14
    14:06:02 place 19
    14:06:03 place 32
    14:06:04 place 32
    15:00:00 game Sarr - Fall
    16:00:00 result 0-2
    17:00:00 game Ba - Gueye
    17:00:05 lift 33
    17:00:06 place 29
    """
  stdout = """
    Game 1: Diop - Ndiaye

    Move  Side   Thinking  Played
       1  White    0:04.0  32-28
       1  Black    0:07.0  19-23
       2  White    0:10.0  28x19 takes 23

    Thinking time: White 0:14.0, Black 0:07.0
    Final position: B:W19,31,33-50:B1-18,20
    Result: 1-1

    Game 2: Sarr - Fall

    No moves.
    Result: 0-2

    Game 3: Ba - Gueye

    Move  Side   Thinking  Played
       1  White    0:06.0  33-29

    Thinking time: White 0:06.0, Black 0:00.0
    Final position: B:W29,31,32,34-50:B1-20

    """
  with_tool(() => { expect run_on(log) == CommandResult { stdout } })
}

test "a result by itself is a game with no moves" with scenarios {
  with_tool(() => {
    expect run_on("5 result 0-0") == CommandResult { stdout: "Game 1\n\nNo moves.\nResult: 0-0\n" }
  })
}

test "a second result with no game line before it is refused" with scenarios {
  log = """
    14:00:00 game Diop - Ndiaye
    14:00:03 lift 32
    14:00:04 place 28
    14:05:00 result 2-0
    14:06:00 lift 28
    14:06:01 place 32
    15:00:03 lift 33
    15:00:04 place 29
    15:05:00 result 0-2
    """
  message = "line 9 of the log: the game already has a result, so a game line has to come first"
  with_tool(() => { expect run_on(log) == refused(message) })
}

test "a doubtful result gets a note, and so does a move that a result cuts off" with scenarios {
  log = """
    0 game Diop - Ndiaye
    0 position W:W28:B23
    4 lift 28
    5 place 19
    6 lift 23
    60 result 2-0
    70 lift 19
    0 game Sarr - Fall
    0 position W:W28:B23
    4 lift 28
    5 place 19
    6 lift 23
    60 result 1-1
    0 game Ba - Gueye
    2 lift 32
    3 place 28
    8 lift 19
    9 result 2-0
    10 place 23
    """
  stdout = """
    Game 1: Diop - Ndiaye
    Starting position: W:W28:B23

    Move  Side   Thinking  Played
       1  White    0:05.0  28x19 takes 23

    Thinking time: White 0:05.0, Black 0:00.0
    Final position: B:W19:B
    Black has no move left.
    Result: 2-0

    Game 2: Sarr - Fall
    Starting position: W:W28:B23

    Move  Side   Thinking  Played
       1  White    0:05.0  28x19 takes 23

    Thinking time: White 0:05.0, Black 0:00.0
    Final position: B:W19:B
    Black has no move left.
    Result: 1-1

    For the arbiter

    Move 1, Black to play (line 13, at 60)
      The result is 1-1, but Black has no move left.
        1    .   .   .   .   .
        6  .   .   .   .   .
       11    .   .   .   .   .
       16  .   .   .   w   .
       21    .   .   .   .   .
       26  .   .   .   .   .
       31    .   .   .   .   .
       36  .   .   .   .   .
       41    .   .   .   .   .
       46  .   .   .   .   .
      B:W19:B

    Game 3: Ba - Gueye

    Move  Side   Thinking  Played
       1  White    0:03.0  32-28

    Thinking time: White 0:03.0, Black 0:00.0
    Final position: B:W28,31,33-50:B1-20
    Result: 2-0

    For the arbiter

    Move 1, Black to play (line 17, at 8)
      The moves stop here, and the board doesn't end in this position.
      Not explained: lift 19.
      Left empty: 19.
        1    b   b   b   b   b
        6  b   b   b   b   b
       11    b   b   b   b   b
       16  b   b   b   b   b
       21    .   .   .   .   .
       26  .   .   w   .   .
       31    w   .   w   w   w
       36  w   w   w   w   w
       41    w   w   w   w   w
       46  w   w   w   w   w
      B:W28,31,33-50:B1-20

    """
  with_tool(() => { expect run_on(log) == CommandResult { exit_code: 1, stdout } })
}

fn pdn_of(log: Str, tags: Str = "") -> CommandResult {
  run_command("--rules rules.json --pdn {tags}", input: log)
}

test "PDN has the other routes, and a start with Black to move" with scenarios {
  log = """
    0 game Ba - Gueye
    0 position B:WK46:B15,18,37
    2 lift 18
    3 place 23
    10 lift 46
    12 place 5
    13 lift 37
    14 lift 23
    20 lift 15
    21 place 20
    40 result 2-0
    """
  stdout = """
    [White "Ba"]
    [Black "Gueye"]
    [Result "2-0"]
    [FEN "B:WK46:B15,18,37"]

    1... 18-23 \{[%emt 0:00:03.0]}
    2. 46x28x5 \{[%emt 0:00:09.0]} (2. 46x32x5)
    2... 15-20 \{[%emt 0:00:09.0]}
    2-0

    """
  with_tool(() => { expect pdn_of(log) == CommandResult { stdout } })
}

test "PDN has irregular turns and notes, and the report's exit code" with scenarios {
  log = """
    0 game Diop - Ndiaye
    1 lift 32
    2 place 28
    3 lift 19
    4 place 23
    5 lift 37
    6 place 32
    7 lift 14
    8 place 19
    9 lift 41
    10 place 37
    11 place 37
    30 result 0-2
    0 game Sarr - Fall
    0 position W:W28:B23
    4 lift 28
    5 place 19
    6 lift 23
    60 result 0-2
    """
  stdout = """
    [White "Diop"]
    [Black "Ndiaye"]
    [Result "0-2"]

    1. 32-28 \{[%emt 0:00:02.0]}
    1... 19-23 \{[%emt 0:00:02.0]}
    \{Line 7: White's piece went from 37 to 32, which isn't legal. White has to capture: 28x19.}
    /FEN "B:W28,31-36,38-50:B1-18,20,23"/
    2... 14-19 \{[%emt 0:00:02.0]}
    3. 41-37 \{[%emt 0:00:02.0]}
    \{Line 12: A placement was sensed on 37, which was occupied. The board may have missed a change.}
    0-2

    [White "Sarr"]
    [Black "Fall"]
    [Result "0-2"]
    [FEN "W:W28:B23"]

    1. 28x19 \{[%emt 0:00:05.0]}
    \{Line 19: The result is 0-2, but Black has no move left.}
    0-2

    """
  with_tool(() => { expect pdn_of(log) == CommandResult { exit_code: 1, stdout } })
}

test "PDN has the report's errors, and is empty if there are no games" with scenarios {
  with_tool(() => {
    expect pdn_of("0 game Diop - Ndiaye\n3 lift 32\n4 place 28\n60 result 1-0\n")
      == refused("line 4 of the log: expected a result of 2-0, 1-1, 0-2 or 0-0")
    expect pdn_of("# Nobody came.\n") == CommandResult {}
  })
}

test "PDN when the settings have another start, and Black moves first" with scenarios {
  with_tool(() => {
    write_file("rules.json", international_json.replace("W:W31", "B:W31"))
    expect pdn_of(log_of("-19 +23 -32 +28")).stdout.ends_with("""
      [FEN "B:W31-50:B1-20"]

      1. 19-23 \{[%emt 0:00:02.0]}
      1... 32-28 \{[%emt 0:00:02.0]}
      *

      """)
    expect pdn_of(log_of("W:W31-50:B1-20")).stdout.ends_with("[Result \"*\"]\n\n*\n")
  })
}

test "the given tags come first in each game, and values are escaped" with scenarios {
  tags = `--tag 'Event=Dakar Open' --tag 'Annotator=1=1 "x"'`
  log = """
    13:00:00 lift 31
    13:00:01 place 27
    13:00:07 lift 17
    13:00:08.5 place 21
    14:00:00 game Ibrahima "Ibou" Sène - N'Diaye - Thiès\\
    14:00:03 lift 32
    14:00:04 place 28
    14:00:15 lift 19
    14:00:15.7 place 23
    14:00:18 lift 28
    14:00:19 place 19
    14:00:20 lift 23
    15:00:18 lift 14
    15:00:18.96 place 23
    15:00:20 lift 19
    15:10:00 result 1-1
    15:10:05 lift 23
    16:00:00 game Board 4
    17:00:00 result 0-0
    """
  stdout = """
    [Event "Dakar Open"]
    [Annotator "1=1 \\"x\\""]
    [White "?"]
    [Black "?"]
    [Result "*"]

    1. 31-27
    1... 17-21 \{[%emt 0:00:07.5]}
    *

    [Event "Dakar Open"]
    [Annotator "1=1 \\"x\\""]
    [White "Ibrahima \\"Ibou\\" Sène"]
    [Black "N'Diaye - Thiès\\\\"]
    [Result "1-1"]

    1. 32-28 \{[%emt 0:00:04.0]}
    1... 19-23 \{[%emt 0:00:11.7]}
    2. 28x19 \{[%emt 0:00:03.3]}
    2... 14x23 \{[%emt 1:00:00.0]}
    1-1

    [Event "Dakar Open"]
    [Annotator "1=1 \\"x\\""]
    [White "?"]
    [Black "?"]
    [Title "Board 4"]
    [Result "0-0"]

    0-0

    """
  with_tool(() => { expect pdn_of(log, tags) == CommandResult { stdout } })
}

test "a tag's value may be empty, and its name's case counts" with scenarios {
  with_tool(() => {
    expect pdn_of("0 game", "--tag Site= --tag site=x").stdout
      .starts_with("[Site \"\"]\n[site \"x\"]\n[White ")
  })
}

test "a tag that can't be used is refused" with scenarios {
  (options, message) = each(
    ("--tag Event=x", "--tag needs --pdn"),
    ("--pdn --tag Event", "takes NAME=VALUE"),
    ("--pdn --tag =x", "takes NAME=VALUE"),
    ("--pdn --tag Round1=x", "ASCII letters only"),
    ("--pdn --tag 'My Event=x'", "ASCII letters only"),
    ("--pdn --tag Année=x", "ASCII letters only"),
    ("--pdn --tag Event=x --tag Site=y --tag Event=x", "the same name twice"),
    ("--pdn --tag White=x", "can't set"),
    ("--pdn --tag Black=x", "can't set"),
    ("--pdn --tag Title=x", "can't set"),
    ("--pdn --tag Result=2-0", "can't set"),
    ("--pdn --tag FEN=W:W1:B2", "can't set"),
  )

  with_tool(() => {
    result = run_command("--rules rules.json {options}", input: log_of("-32 +28"))
    expect result.exit_code == 2 and result.stdout == ""
    expect result.stderr.contains(message)
  })
}

fn short_of(log: Str, options: Str = "") -> CommandResult {
  run_command("--rules rules.json --short {options}", input: log)
}

// An opening that ends in 19x28x37x26.
fn triple_capture_log(title: Str) -> Text {
  log = log_of("""
    1-32 2+28 3-18 4+23 10-37 11+32 12-23 13+29 23-34 24+23 25-29 26-17 27+22 28-28 29+17 30-22
    35-19 36+26 37-23 38-32 39-31
    """)
  log.replace("game", "game {title}") + "90 result 0-2\n"
}

test "--short writes a capture by its ends, and the captured pieces follow" with scenarios {
  stdout = """
    Game 1: Diop - Ndiaye

    Move  Side   Thinking  Played
       1  White    0:02.0  32-28
       1  Black    0:02.0  18-23
       2  White    0:07.0  37-32
       2  Black    0:02.0  23-29
       3  White    0:11.0  34x23 takes 29
       3  Black    0:03.0  17-22
       4  White    0:02.0  28x17 takes 22
       4  Black    0:07.0  19x26 takes 23, 31, 32

    Thinking time: White 0:22.0, Black 0:14.0
    Final position: W:W17,33,35,36,38-50:B1-16,20,26
    Result: 0-2

    """
  log = triple_capture_log("Diop - Ndiaye")
  with_tool(() => { expect short_of(log) == CommandResult { stdout } })
}

test "--short shortens PDN's captures, but no title or tag" with scenarios {
  stdout = """
    [Event "Blitz 4x4x4"]
    [White "?"]
    [Black "?"]
    [Title "Study of 19x28x37x26"]
    [Result "0-2"]

    1. 32-28 \{[%emt 0:00:02.0]}
    1... 18-23 \{[%emt 0:00:02.0]}
    2. 37-32 \{[%emt 0:00:07.0]}
    2... 23-29 \{[%emt 0:00:02.0]}
    3. 34x23 \{[%emt 0:00:11.0]}
    3... 17-22 \{[%emt 0:00:03.0]}
    4. 28x17 \{[%emt 0:00:02.0]}
    4... 19x26 \{[%emt 0:00:07.0]}
    0-2

    """
  log = triple_capture_log("Study of 19x28x37x26")
  with_tool(() => {
    expect short_of(log, "--pdn --tag 'Event=Blitz 4x4x4'") == CommandResult { stdout }
    expect short_of(log).stdout.starts_with("Game 1: Study of 19x28x37x26\n")
  })
}

test "a king's capture is short with --short, and only then" with scenarios {
  log = log_of("""
    W:WK46,45:B37,22,12,5 1-46 2+28 3-28 4+17 5-17 6+3 7-22 8-37 9-12 16-5 17+10 18-3 19+26
    """)
  stdout = """
    Game 1
    Starting position: W:WK46,45:B5,12,22,37

    Move  Side   Thinking  Played
       1  White    0:06.0  46x3 takes 12, 22, 37
       1  Black    0:11.0  5-10
       2  White    0:02.0  3-26

    Thinking time: White 0:08.0, Black 0:11.0
    Final position: B:WK26,45:B10

    """
  with_tool(() => {
    expect short_of(log) == CommandResult { stdout }
    expect run_on(log) == CommandResult { stdout: stdout.replace("46x3", "46x28x17x3") }
  })
}

test "--short shortens the captures in a note" with scenarios {
  log = log_of("""
    W:W32,33,50:B28,18,19,1 1-50 2+44 23-44 24+50 25-33 26+24 27-28 28-19 29-18 30-1 31+6
    """)
  stdout = """
    Game 1
    Starting position: W:W32,33,50:B1,18,19,28

    Move  Side   Thinking  Played
       1  White    0:26.0  33x24 takes 18, 19, 28
       1  Black    0:05.0  1-6

    Thinking time: White 0:26.0, Black 0:05.0
    Final position: W:W24,32,50:B6

    For the arbiter

    Move 1, White to play (line 3, at 2)
      A piece stood on 44 for 0:21.0, which no move explains.
      White has to capture: 33x24.
        1    b   .   .   .   .
        6  .   .   .   .   .
       11    .   .   .   .   .
       16  .   .   b   b   .
       21    .   .   .   .   .
       26  .   .   b   .   .
       31    .   w   w   .   .
       36  .   .   .   .   .
       41    .   .   .   .   .
       46  .   .   .   .   w
      W:W32,33,50:B1,18,19,28

    """
  with_tool(() => {
    expect short_of(log) == CommandResult { exit_code: 1, stdout }
  })
}

test "--short shortens them in PDN's notes too" with scenarios {
  log = log_of("""
    W:W32,33,50:B28,18,19,1 1-50 2+44 23-44 24+50 25-32 26+14 27-28 28-19 29-1 30+6
    """)
  stdout = """
    [White "?"]
    [Black "?"]
    [Result "*"]
    [FEN "W:W32,33,50:B1,18,19,28"]

    \{Line 3: A piece stood on 44 for 0:21.0, which no move explains. White has to capture: 33x24.}
    \{Line 7: White's piece went from 32 to 14 and took 19, 28, which isn't legal. White has to capture: 33x24.}
    /FEN "B:W14,33,50:B1,18"/
    1... 1-6 \{[%emt 0:00:04.0]}
    *

    """
  with_tool(() => {
    expect short_of(log, "--pdn") == CommandResult { exit_code: 1, stdout }
  })
}

test "--short works along rows and columns" with scenarios {
  log = log_of("W:W41,48:B33,26,9 1-41 2+27 3-33 4-26 5-9 6+17")
  stdout = """
    [White "?"]
    [Black "?"]
    [Result "*"]
    [FEN "W:W41,48:B9,26,33"]

    1. 41x27 \{[%emt 0:00:02.0]}
    1... 9-17 \{[%emt 0:00:04.0]}
    *

    """
  with_tool(() => {
    write_file("rules.json", orthogonal_json)
    expect short_of(log, "--pdn") == CommandResult { stdout }
  })
}

test "--short hides no route, whether both fit, one was traced or a note lists them"
    with scenarios {
  (changes, words) = each(
    ("-46 +5 -37 -23", "46x28x5"),
    ("-46 +32 -32 +5 -37 -23", "46x32x5"),
    ("-46", "White has to capture: 46x32x19 or "),
  )

  (log, options) = (log_of("W:WK46:B23,37 {changes}"), each("", "--pdn"))
  with_tool(() => {
    result = short_of(log, options)
    expect result == run_command("--rules rules.json {options}", input: log)
    expect result.stdout.contains(words)
  })
}

test "routes that take different pieces are short in the move list, but not in PDN" with scenarios {
  log = log_of("W:WK2,50:B13,18,24,25,29,32,34,40 -2 +27")
  with_tool(() => {
    expect short_of(log).stdout.contains("""
         1  White    0:02.0  2x27 takes 13, 24, 32, 40
                         or  2x27 takes 13, 24, 32, 34

      """)
    expect short_of(log, "--pdn") == pdn_of(log)
  })
}

test "a note names each route that was traced, in full even with --short" with scenarios {
  log = log_of("W:WK16:B11,21,23,30,38 -16 +27 -27 +32 -32 +43 -43 +25 -11 -23 -30")
  options = each("", "--pdn")
  with_tool(() => {
    expect short_of(log, options).stdout
      .contains("set down as in 16x27x43x25 or 16x32x43x25, which doesn't fit what followed.")
  })
}

test "--help lists --short" with scenarios {
  with_tool(() => { expect run_command("--help").stdout.contains("--short") })
}
