// The command's reports of games in which pieces are straightened, or tried on other squares.
import server/scenarios { CommandResult }
import /src/main { expect_report, run_on, with_tool }
import /src/samples { log_of }

test "a piece that's straightened, and later captures in a circle" with scenarios {
  log = """
    W:W32,50:B5,17,18,27,28 1-32 2+32 60-27 61-28 62-17 63-18 64-32 66+21 68-21 70+12 72-12 74+23
    76-23 78+32 100-5 101+10
    """
  report = """
    Starting position: W:W32,50:B5,17,18,27,28

    Move  Side   Thinking  Played
       1  White    1:18.0  32x21x12x23x32 takes 17, 18, 27, 28
       1  Black    0:23.0  5-10

    Thinking time: White 1:18.0, Black 0:23.0
    Final position: W:W32,50:B10
    """
  expect_report(log, report)
}

test "nine pieces that are straightened while another is held" with scenarios {
  straightened = List.filled_by(9, n => "{12 + n * 4}-{n + 1} {14 + n * 4}+{n + 1}").join(" ")
  log = """
    W:W31-50:B1-20 1-33 2+28 10-19 {straightened} 48+23 60-28 61+19 62-23 70-13 71+24 72-19 80-32
    81+27 90-18 91+23
    """
  report = """

    Move  Side   Thinking  Played
       1  White    0:02.0  33-28
       1  Black    0:46.0  19-23
       2  White    0:13.0  28x19 takes 23
       2  Black    0:10.0  13x24 takes 19
       3  White    0:10.0  32-27
       3  Black    0:10.0  18-23

    Thinking time: White 0:25.0, Black 1:06.0
    Final position: W:W27,31,34-50:B1-12,14-17,20,23,24
    """
  expect_report(log, report)
}

test "a sensor that flickers while a piece is held" with scenarios {
  flickers = List.filled_by(120, n => "{11 + n / 10}.{n % 10}{["-", "+"][n % 2]}5").join(" ")
  report = """

    Move  Side   Thinking  Played
       1  White    0:02.0  33-28
       1  Black    0:22.0  19-23

    Thinking time: White 0:02.0, Black 0:22.0
    Final position: W:W28,31,32,34-50:B1-18,20,23
    """
  expect_report("W:W31-50:B1-20 1-33 2+28 10-19 {flickers} 24+23", report)
}

// This is the exception to rule 2 in NOTES.md.
test "straightening an uncleared piece can pass for the held one landing there" with scenarios {
  log = log_of("-32 +28 -19 +23 -28 +19 -14 -23 +23 40-23 +23 -19")
  stdout = """
    [White "?"]
    [Black "?"]
    [Result "*"]

    1. 32-28 \{[%emt 0:00:02.0]}
    1... 19-23 \{[%emt 0:00:02.0]}
    2. 28x19 \{[%emt 0:00:02.0]}
    2... 14x23 \{[%emt 0:00:03.0]}
    *

    """
  with_tool(() => { expect run_on(log, "--pdn") == CommandResult { stdout } })
}

test "a player who tries another square and comes back is charged until then" with scenarios {
  report = """

    Move  Side   Thinking  Played
       1  White    2:00.0  32-28
       1  Black    0:06.0  19-23

    Thinking time: White 2:00.0, Black 0:06.0
    Final position: W:W28,31,33-50:B1-18,20,23
    """
  expect_report("W:W31-50:B1-20 1-32 2+28 3-28 4+27 5-27 120+28 125-19 126+23", report)
}

test "trying a king on another square is charged, but straightening it isn't" with scenarios {
  (tried, white, black) = each(("4+32 5-32", "2:00.0", "0:06.0"), ("", "0:02.0", "2:04.0"))
  report = """
    Starting position: W:WK46:B15

    Move  Side   Thinking  Played
       1  White    {white}  46-28
       1  Black    {black}  15-20

    Thinking time: White {white}, Black {black}
    Final position: W:WK28:B20
    """
  expect_report("W:WK46:B15 1-46 2+28 3-28 {tried} 120+28 125-15 126+20", report)
}
