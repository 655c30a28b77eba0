// What the command makes of a log's result lines.
import server/scenarios { CommandResult }
import /src/main { refused, run_on, with_tool }

test "a result ends its game, and is printed after the summary" with scenarios {
  log = """
    14:00:00 game Diop - Ndiaye
    14:00:03 lift 32
    14:00:04 place 28
    14:00:10 lift 19
    14:00:11 place 23
    14:00:20 lift 28
    14:00:21 place 19
    14:00:22 lift 23
    14:05:00 result 1-1
    14:05:10 lift 14
    14:05:11 place 23
    14:05:12 lift 19
    14:06:00 lift 23
    14:06:01 place 14
    14:06:02 place 19
    14:06:03 place 32
    14:06:04 place 32
    15:00:00 game Sarr - Fall
    16:00:00 result 0-2
    17:00:00 game Ba - Gueye
    17:00:05 lift 33
    17:00:06 place 29
    """
  stdout = """
    Game 1: Diop - Ndiaye

    Move  Side   Thinking  Played
       1  White    0:04.0  32-28
       1  Black    0:07.0  19-23
       2  White    0:10.0  28x19 takes 23

    Thinking time: White 0:14.0, Black 0:07.0
    Final position: B:W19,31,33-50:B1-18,20
    Result: 1-1

    Game 2: Sarr - Fall

    No moves.
    Result: 0-2

    Game 3: Ba - Gueye

    Move  Side   Thinking  Played
       1  White    0:06.0  33-29

    Thinking time: White 0:06.0, Black 0:00.0
    Final position: B:W29,31,32,34-50:B1-20

    """
  with_tool(() => { expect run_on(log) == CommandResult { stdout } })
}

test "a result by itself is a game with no moves" with scenarios {
  with_tool(() => {
    expect run_on("5 result 0-0") == CommandResult { stdout: "Game 1\n\nNo moves.\nResult: 0-0\n" }
  })
}

test "a second result with no game line before it is refused" with scenarios {
  log = """
    14:00:00 game Diop - Ndiaye
    14:00:03 lift 32
    14:00:04 place 28
    14:05:00 result 2-0
    14:06:00 lift 28
    14:06:01 place 32
    15:00:03 lift 33
    15:00:04 place 29
    15:05:00 result 0-2
    """
  message = "line 9 of the log: the game already has a result, so a game line has to come first"
  with_tool(() => { expect run_on(log) == refused(message) })
}

test "a doubtful result gets a note, and so does a move that a result cuts off" with scenarios {
  log = """
    0 game Diop - Ndiaye
    0 position W:W28:B23
    4 lift 28
    5 place 19
    6 lift 23
    60 result 2-0
    70 lift 19
    0 game Sarr - Fall
    0 position W:W28:B23
    4 lift 28
    5 place 19
    6 lift 23
    60 result 1-1
    0 game Ba - Gueye
    2 lift 32
    3 place 28
    8 lift 19
    9 result 2-0
    10 place 23
    """
  stdout = """
    Game 1: Diop - Ndiaye
    Starting position: W:W28:B23

    Move  Side   Thinking  Played
       1  White    0:05.0  28x19 takes 23

    Thinking time: White 0:05.0, Black 0:00.0
    Final position: B:W19:B
    Black has no move left.
    Result: 2-0

    Game 2: Sarr - Fall
    Starting position: W:W28:B23

    Move  Side   Thinking  Played
       1  White    0:05.0  28x19 takes 23

    Thinking time: White 0:05.0, Black 0:00.0
    Final position: B:W19:B
    Black has no move left.
    Result: 1-1

    For the arbiter

    Move 1, Black to play (line 13, at 60)
      The result is 1-1, but Black has no move left.
        1    .   .   .   .   .
        6  .   .   .   .   .
       11    .   .   .   .   .
       16  .   .   .   w   .
       21    .   .   .   .   .
       26  .   .   .   .   .
       31    .   .   .   .   .
       36  .   .   .   .   .
       41    .   .   .   .   .
       46  .   .   .   .   .
      B:W19:B

    Game 3: Ba - Gueye

    Move  Side   Thinking  Played
       1  White    0:03.0  32-28

    Thinking time: White 0:03.0, Black 0:00.0
    Final position: B:W28,31,33-50:B1-20
    Result: 2-0

    For the arbiter

    Move 1, Black to play (line 17, at 8)
      The moves stop here, and the board doesn't end in this position.
      Not explained: lift 19.
      Left empty: 19.
        1    b   b   b   b   b
        6  b   b   b   b   b
       11    b   b   b   b   b
       16  b   b   b   b   b
       21    .   .   .   .   .
       26  .   .   w   .   .
       31    w   .   w   w   w
       36  w   w   w   w   w
       41    w   w   w   w   w
       46  w   w   w   w   w
      B:W28,31,33-50:B1-20

    """
  with_tool(() => { expect run_on(log) == CommandResult { exit_code: 1, stdout } })
}
