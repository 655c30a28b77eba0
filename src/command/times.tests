// How the command reads times of day, around midnight and over an adjournment.
import server/scenarios { CommandResult }
import /src/main { refused, run_on, with_tool }

test "a mistyped hour is refused, and isn't taken for midnight" with scenarios {
  log = each(
    "14:00:00 game\n14:00:01 lift 32\n14:00:02 place 28\n01:00:03 lift 19\n14:00:04 place 23",
    "21:59:55 game\n21:59:59 lift 32\n22:00:00 place 28\n01:00:00.1 lift 19\n01:00:01 place 23",
  )

  with_tool(() => {
    expect run_on(log) == refused("line 4 of the log: the time is earlier than the one before it")
  })
}

test "a game may pause for 3 hours over midnight, or count its hours past 24" with scenarios {
  (hour, thinking) = each(("01", "180:01.0"), ("33", "660:01.0"))
  log = "21:59:55 game\n21:59:59 lift 32\n22:00:00 place 28\n"
    + "{hour}:00:00 lift 19\n{hour}:00:01 place 23"
  with_tool(() => {
    expect run_on(log) == CommandResult {
      stdout: """
        Game 1

        Move  Side   Thinking  Played
           1  White    0:05.0  32-28
           1  Black  {thinking}  19-23

        Thinking time: White 0:05.0, Black {thinking}
        Final position: W:W28,31,33-50:B1-18,20,23

        """,
    }
  })
}

test "a game may pass midnight, and then be adjourned" with scenarios {
  log = "23:59:00 game\n23:59:58 lift 32\n0:00:01 place 28\n33:00:00 lift 19\n33:00:01 place 23"
  with_tool(() => {
    expect run_on(log) == CommandResult {
      stdout: """
        Game 1

        Move  Side   Thinking  Played
           1  White    1:01.0  32-28
           1  Black  540:00.0  19-23

        Thinking time: White 1:01.0, Black 540:00.0
        Final position: W:W28,31,33-50:B1-18,20,23

        """,
    }
  })
}

test "an hour past 24 that goes back is refused" with scenarios {
  log = "23:59:00 game\n23:59:58 lift 32\n0:30:00 place 28\n24:10:00 lift 19\n24:10:01 place 23"
  with_tool(() => {
    expect run_on(log) == refused("line 4 of the log: the time is earlier than the one before it")
  })
}
