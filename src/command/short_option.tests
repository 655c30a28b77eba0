// The command with --short.
import server/scenarios { CommandResult, write_file }
import /src/main { run_on, with_tool }
import /src/samples { log_of, orthogonal_json }

// An opening that ends in 19x28x37x26.
fn triple_capture_log(title: Str) -> Text {
  log = log_of("""
    1-32 2+28 3-18 4+23 10-37 11+32 12-23 13+29 23-34 24+23 25-29 26-17 27+22 28-28 29+17 30-22
    35-19 36+26 37-23 38-32 39-31
    """)
  log.replace("game", "game {title}") + "90 result 0-2\n"
}

test "--short writes a capture by its ends, and the captured pieces follow" with scenarios {
  stdout = """
    Game 1: Diop - Ndiaye

    Move  Side   Thinking  Played
       1  White    0:02.0  32-28
       1  Black    0:02.0  18-23
       2  White    0:07.0  37-32
       2  Black    0:02.0  23-29
       3  White    0:11.0  34x23 takes 29
       3  Black    0:03.0  17-22
       4  White    0:02.0  28x17 takes 22
       4  Black    0:07.0  19x26 takes 23, 31, 32

    Thinking time: White 0:22.0, Black 0:14.0
    Final position: W:W17,33,35,36,38-50:B1-16,20,26
    Result: 0-2

    """
  log = triple_capture_log("Diop - Ndiaye")
  with_tool(() => { expect run_on(log, "--short") == CommandResult { stdout } })
}

test "--short shortens PDN's captures, but no title or tag" with scenarios {
  stdout = """
    [Event "Blitz 4x4x4"]
    [White "?"]
    [Black "?"]
    [Title "Study of 19x28x37x26"]
    [Result "0-2"]

    1. 32-28 \{[%emt 0:00:02.0]}
    1... 18-23 \{[%emt 0:00:02.0]}
    2. 37-32 \{[%emt 0:00:07.0]}
    2... 23-29 \{[%emt 0:00:02.0]}
    3. 34x23 \{[%emt 0:00:11.0]}
    3... 17-22 \{[%emt 0:00:03.0]}
    4. 28x17 \{[%emt 0:00:02.0]}
    4... 19x26 \{[%emt 0:00:07.0]}
    0-2

    """
  log = triple_capture_log("Study of 19x28x37x26")
  with_tool(() => {
    expect run_on(log, "--short --pdn --tag 'Event=Blitz 4x4x4'") == CommandResult { stdout }
    expect run_on(log, "--short").stdout.starts_with("Game 1: Study of 19x28x37x26\n")
  })
}

test "a king's capture is short with --short, and only then" with scenarios {
  log = log_of("""
    W:WK46,45:B37,22,12,5 1-46 2+28 3-28 4+17 5-17 6+3 7-22 8-37 9-12 16-5 17+10 18-3 19+26
    """)
  stdout = """
    Game 1
    Starting position: W:WK46,45:B5,12,22,37

    Move  Side   Thinking  Played
       1  White    0:06.0  46x3 takes 12, 22, 37
       1  Black    0:11.0  5-10
       2  White    0:02.0  3-26

    Thinking time: White 0:08.0, Black 0:11.0
    Final position: B:WK26,45:B10

    """
  with_tool(() => {
    expect run_on(log, "--short") == CommandResult { stdout }
    expect run_on(log) == CommandResult { stdout: stdout.replace("46x3", "46x28x17x3") }
  })
}

test "--short shortens the captures in a note" with scenarios {
  log = log_of("""
    W:W32,33,50:B28,18,19,1 1-50 2+44 23-44 24+50 25-33 26+24 27-28 28-19 29-18 30-1 31+6
    """)
  stdout = """
    Game 1
    Starting position: W:W32,33,50:B1,18,19,28

    Move  Side   Thinking  Played
       1  White    0:26.0  33x24 takes 18, 19, 28
       1  Black    0:05.0  1-6

    Thinking time: White 0:26.0, Black 0:05.0
    Final position: W:W24,32,50:B6

    For the arbiter

    Move 1, White to play (line 3, at 2)
      A piece stood on 44 for 0:21.0, which no move explains.
      White has to capture: 33x24.
        1    b   .   .   .   .
        6  .   .   .   .   .
       11    .   .   .   .   .
       16  .   .   b   b   .
       21    .   .   .   .   .
       26  .   .   b   .   .
       31    .   w   w   .   .
       36  .   .   .   .   .
       41    .   .   .   .   .
       46  .   .   .   .   w
      W:W32,33,50:B1,18,19,28

    """
  with_tool(() => {
    expect run_on(log, "--short") == CommandResult { exit_code: 1, stdout }
  })
}

test "--short shortens the captures in PDN's notes" with scenarios {
  log = log_of("""
    W:W32,33,50:B28,18,19,1 1-50 2+44 23-44 24+50 25-32 26+14 27-28 28-19 29-1 30+6
    """)
  stdout = """
    [White "?"]
    [Black "?"]
    [Result "*"]
    [FEN "W:W32,33,50:B1,18,19,28"]

    \{Line 3: A piece stood on 44 for 0:21.0, which no move explains. White has to capture: 33x24.}
    \{Line 7: White's piece went from 32 to 14 and took 19, 28, which isn't legal. White has to capture: 33x24.}
    /FEN "B:W14,33,50:B1,18"/
    1... 1-6 \{[%emt 0:00:04.0]}
    *

    """
  with_tool(() => {
    expect run_on(log, "--short --pdn") == CommandResult { exit_code: 1, stdout }
  })
}

test "--short works along rows and columns" with scenarios {
  log = log_of("W:W41,48:B33,26,9 1-41 2+27 3-33 4-26 5-9 6+17")
  stdout = """
    [White "?"]
    [Black "?"]
    [Result "*"]
    [FEN "W:W41,48:B9,26,33"]

    1. 41x27 \{[%emt 0:00:02.0]}
    1... 9-17 \{[%emt 0:00:04.0]}
    *

    """
  with_tool(() => {
    write_file("rules.json", orthogonal_json)
    expect run_on(log, "--short --pdn") == CommandResult { stdout }
  })
}

test "--short hides no route, whether both fit, one was traced or a note lists them"
    with scenarios {
  (changes, words) = each(
    ("-46 +5 -37 -23", "46x28x5"),
    ("-46 +32 -32 +5 -37 -23", "46x32x5"),
    ("-46", "White has to capture: 46x32x19 or "),
  )

  (log, options) = (log_of("W:WK46:B23,37 {changes}"), each("", "--pdn"))
  with_tool(() => {
    result = run_on(log, "--short {options}")
    expect result == run_on(log, options)
    expect result.stdout.contains(words)
  })
}

test "--short keeps both ways around a circle in full" with scenarios {
  log = log_of("W:W38:B5,22,23,32,33 -38 +38 -22 -33 -32 -23")
  stdout = """
    Game 1
    Starting position: W:W38:B5,22,23,32,33

    Move  Side   Thinking  Played
       1  White    0:02.0  38x29x18x27x38 takes 22, 23, 32, 33
                       or  38x27x18x29x38 takes 22, 23, 32, 33

    Thinking time: White 0:02.0, Black 0:00.0
    Final position: B:W38:B5

    """
  with_tool(() => { expect run_on(log, "--short") == CommandResult { stdout } })
}

test "routes that take different pieces are short in the move list, but not in PDN" with scenarios {
  log = log_of("W:WK2,50:B13,18,24,25,29,32,34,40 -2 +27")
  with_tool(() => {
    expect run_on(log, "--short").stdout.contains("""
         1  White    0:02.0  2x27 takes 13, 24, 32, 40
                         or  2x27 takes 13, 24, 32, 34

      """)
    expect run_on(log, "--short --pdn") == run_on(log, "--pdn")
  })
}

test "a note names each route that was traced, in full even with --short" with scenarios {
  log = log_of("W:WK16:B11,21,23,30,38 -16 +27 -27 +32 -32 +43 -43 +25 -11 -23 -30")
  options = each("", "--pdn")
  with_tool(() => {
    expect run_on(log, "--short {options}").stdout
      .contains("set down as in 16x27x43x25 or 16x32x43x25, which doesn't fit what followed.")
  })
}
