// The notes that the command prints for the arbiter.
import server/scenarios { CommandResult }
import /src/main { run_on, with_tool }
import /src/samples { log_of }

test "a position that needs an arbiter is drawn, and the exit code is 1" with scenarios {
  with_tool(() => {
    result = run_on(log_of("W:W32,K46:BK5,23 -32 +28 -23"))
    expect result.exit_code == 1
    expect result.stdout.cut_text("For the arbiter\n\n").1 == """
      Move 1, Black to play (line 4, at 3)
        The moves stop here, and the board doesn't end in this position.
        Not explained: lift 23.
        Left empty: 23.
        Black has to capture: 23x32.
          1    .   .   .   .   B
          6  .   .   .   .   .
         11    .   .   .   .   .
         16  .   .   .   .   .
         21    .   .   b   .   .
         26  .   .   w   .   .
         31    .   .   .   .   .
         36  .   .   .   .   .
         41    .   .   .   .   .
         46  W   .   .   .   .
        B:WK46,28:BK5,23

      """
  })
}

test "each kind of note is put in words" with scenarios {
  (shorthand, words) = each(
    ("-32 +28 +28", "A placement was sensed on 28, which was occupied."),
    ("-32 +28 -19 +23 -31 +27", "White's piece went from 31 to 27, which isn't legal."),
    ("-19 +23", "Black's piece went from 19 to 23, out of turn."),
    (
      "W:W28:B14,22,23 -28 +17 -22",
      "White's piece went from 28 to 17 and took 22, which isn't legal.",
    ),
    ("W:W28:B5,23 -28 +22", "   1  White    0:02.0  (irregular, leaving B:W22:B5,23)\n"),
    ("W:W46:B1,5 -5 9s -46 +41 9s -1 +6 9s -41 +36 9s", "Taken off the board with no move: 5."),
    ("W:WK46:B19,37 -46", " or one of 1 more."),
    ("-32 +28 +25", "Not explained: place 25.\n  Left occupied: 25.\n"),
    ("-1 -2 -3 -4 -5 -6 -7 -8 -9", "lift 7, lift 8, ... (9 changes in 0:08.0)."),
    ("W:WK2,50:B13,18,24,25,29,32,34,40 -2 +27", "The routes that fit leave different positions."),
    (
      "W:W28,31,33-50:B1-19 20s -28 +32 +20 9s -32 +28 9s -19 +23 9s -28 +19 -23 9s -14 +23 -19 9s -31 +27 9s -20 +24",
      "Those changes end with the pieces set up for a new game.",
    ),
    ("-25", "A lift was sensed from 25, which was empty."),
    ("-32 +28 20s -28 +32", "A piece stood on 28 for 0:21.0, which no move explains."),
    ("-1 -32 +28 -20 +25 +1", "The piece on 1 was off the board for 0:05.0, through 2 moves."),
    (
      "W:W28,46:B1,23 -28 +19 -1 +6 -46 +41 -6 +11",
      "The captured piece on 23 stayed on the board for 0:06.0, through 3 moves.",
    ),
  )

  with_tool(() => { expect run_on(log_of(shorthand)).stdout.contains(words) })
}

test "a king that's set down along one route, and has another's pieces cleared" with scenarios {
  log = """
    W:WK30:B5,17,23,24,42 1-30 2+8 3-8 4+26 5-26 6+48 7-24 8-23 9-42 20-5 21+10 30-48 31+25
    """
  stdout = """
    Game 1
    Starting position: W:WK30:B5,17,23,24,42

    Move  Side   Thinking  Played
       1  White    0:06.0  30x19x37x48 takes 23, 24, 42
       1  Black    0:15.0  5-10
       2  White    0:10.0  48-25

    Thinking time: White 0:16.0, Black 0:15.0
    Final position: B:WK25:B10,17
    Result: 1-1

    For the arbiter

    Move 1, White to play (line 7, at 6)
      The piece was set down as in 30x8x26x48, which doesn't fit what followed.
      White has to capture: 30x19x28x11 or 30x19x28x6 or 30x19x37x48 or 30x8x26x48.
        1    .   .   .   .   b
        6  .   .   .   .   .
       11    .   .   .   .   .
       16  .   b   .   .   .
       21    .   .   b   b   .
       26  .   .   .   .   W
       31    .   .   .   .   .
       36  .   .   .   .   .
       41    .   b   .   .   .
       46  .   .   .   .   .
      W:WK30:B5,17,23,24,42

    """
  with_tool(() => {
    expect run_on("{log_of(log)}40 result 1-1") == CommandResult { exit_code: 1, stdout }
  })
}
