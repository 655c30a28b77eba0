// The command with --pdn and --tag.
import server/scenarios { CommandResult, write_file }
import /src/main { refused, run_on, with_tool }
import /src/samples { international_json, log_of }

test "PDN has the other routes, and a start with Black to move" with scenarios {
  log = """
    0 game Ba - Gueye
    0 position B:WK46:B15,18,37
    2 lift 18
    3 place 23
    10 lift 46
    12 place 5
    13 lift 37
    14 lift 23
    20 lift 15
    21 place 20
    40 result 2-0
    """
  stdout = """
    [White "Ba"]
    [Black "Gueye"]
    [Result "2-0"]
    [FEN "B:WK46:B15,18,37"]

    1... 18-23 \{[%emt 0:00:03.0]}
    2. 46x28x5 \{[%emt 0:00:09.0]} (2. 46x32x5)
    2... 15-20 \{[%emt 0:00:09.0]}
    2-0

    """
  with_tool(() => { expect run_on(log, "--pdn") == CommandResult { stdout } })
}

test "PDN has irregular turns and notes, and the report's exit code" with scenarios {
  log = """
    0 game Diop - Ndiaye
    1 lift 32
    2 place 28
    3 lift 19
    4 place 23
    5 lift 37
    6 place 32
    7 lift 14
    8 place 19
    9 lift 41
    10 place 37
    11 place 37
    30 result 0-2
    0 game Sarr - Fall
    0 position W:W28:B23
    4 lift 28
    5 place 19
    6 lift 23
    60 result 0-2
    """
  stdout = """
    [White "Diop"]
    [Black "Ndiaye"]
    [Result "0-2"]

    1. 32-28 \{[%emt 0:00:02.0]}
    1... 19-23 \{[%emt 0:00:02.0]}
    \{Line 7: White's piece went from 37 to 32, which isn't legal. White has to capture: 28x19.}
    /FEN "B:W28,31-36,38-50:B1-18,20,23"/
    2... 14-19 \{[%emt 0:00:02.0]}
    3. 41-37 \{[%emt 0:00:02.0]}
    \{Line 12: A placement was sensed on 37, which was occupied. The board may have missed a change.}
    0-2

    [White "Sarr"]
    [Black "Fall"]
    [Result "0-2"]
    [FEN "W:W28:B23"]

    1. 28x19 \{[%emt 0:00:05.0]}
    \{Line 19: The result is 0-2, but Black has no move left.}
    0-2

    """
  with_tool(() => {
    expect run_on(log, "--pdn") == CommandResult { exit_code: 1, stdout }
  })
}

test "PDN's move numbers go on after a move out of turn" with scenarios {
  log = log_of("-32 +28 12-37 +32 23-16 +21 34-35 +30 45-11 +16")
  stdout = """
    [White "?"]
    [Black "?"]
    [Result "*"]

    1. 32-28 \{[%emt 0:00:02.0]}
    \{Line 5: White's piece went from 37 to 32, out of turn.}
    /FEN "B:W28,31-36,38-50:B1-20"/
    1... 16-21 \{[%emt 0:00:11.0]}
    2. 35-30 \{[%emt 0:00:11.0]}
    2... 11-16 \{[%emt 0:00:11.0]}
    *

    """
  with_tool(() => {
    expect run_on(log, "--pdn") == CommandResult { exit_code: 1, stdout }
  })
}

test "PDN has the note for an uncleared piece straight after its capture" with scenarios {
  log = log_of("W:W28,46:B1,23 -28 +19 -1 +6 -46 +41 -6 +11")
  stdout = """
    [White "?"]
    [Black "?"]
    [Result "*"]
    [FEN "W:W28,46:B1,23"]

    1. 28x19 \{[%emt 0:00:02.0]}
    \{Line 3: The captured piece on 23 stayed on the board for 0:06.0, through 3 moves.}
    1... 1-6 \{[%emt 0:00:02.0]}
    2. 46-41 \{[%emt 0:00:02.0]}
    2... 6-11 \{[%emt 0:00:02.0]}
    *

    """
  with_tool(() => {
    expect run_on(log, "--pdn") == CommandResult { exit_code: 1, stdout }
  })
}

test "PDN has a note about the starting position before the first move" with scenarios {
  log = log_of("-1 -32 +28 -20 +25 +1")
  stdout = """
    [White "?"]
    [Black "?"]
    [Result "*"]

    \{Line 2: The piece on 1 was off the board for 0:05.0, through 2 moves.}
    1. 32-28 \{[%emt 0:00:03.0]}
    1... 20-25 \{[%emt 0:00:02.0]}
    *

    """
  with_tool(() => {
    expect run_on(log, "--pdn") == CommandResult { exit_code: 1, stdout }
  })
}

test "PDN has the report's errors, and is empty if there are no games" with scenarios {
  with_tool(() => {
    expect run_on("0 game Diop - Ndiaye\n3 lift 32\n4 place 28\n60 result 1-0\n", "--pdn")
      == refused("line 4 of the log: expected a result of 2-0, 1-1, 0-2 or 0-0")
    expect run_on("# Nobody came.\n", "--pdn") == CommandResult {}
  })
}

test "PDN when the settings have another start, and Black moves first" with scenarios {
  with_tool(() => {
    write_file("rules.json", international_json.replace("W:W31", "B:W31"))
    expect run_on(log_of("-19 +23 -32 +28"), "--pdn").stdout.ends_with("""
      [FEN "B:W31-50:B1-20"]

      1. 19-23 \{[%emt 0:00:02.0]}
      1... 32-28 \{[%emt 0:00:02.0]}
      *

      """)
    expect run_on(log_of("W:W31-50:B1-20"), "--pdn").stdout.ends_with("[Result \"*\"]\n\n*\n")
  })
}

test "the given tags come first in each game, and values are escaped" with scenarios {
  tags = `--tag 'Event=Dakar Open' --tag 'Annotator=1=1 "x"'`
  log = """
    13:00:00 lift 31
    13:00:01 place 27
    13:00:07 lift 17
    13:00:08.5 place 21
    14:00:00 game Ibrahima "Ibou" Sène - N'Diaye - Thiès\\
    14:00:03 lift 32
    14:00:04 place 28
    14:00:15 lift 19
    14:00:15.7 place 23
    14:00:18 lift 28
    14:00:19 place 19
    14:00:20 lift 23
    15:00:18 lift 14
    15:00:18.96 place 23
    15:00:20 lift 19
    15:10:00 result 1-1
    15:10:05 lift 23
    16:00:00 game Board 4
    17:00:00 result 0-0
    """
  stdout = """
    [Event "Dakar Open"]
    [Annotator "1=1 \\"x\\""]
    [White "?"]
    [Black "?"]
    [Result "*"]

    1. 31-27
    1... 17-21 \{[%emt 0:00:07.5]}
    *

    [Event "Dakar Open"]
    [Annotator "1=1 \\"x\\""]
    [White "Ibrahima \\"Ibou\\" Sène"]
    [Black "N'Diaye - Thiès\\\\"]
    [Result "1-1"]

    1. 32-28 \{[%emt 0:00:04.0]}
    1... 19-23 \{[%emt 0:00:11.7]}
    2. 28x19 \{[%emt 0:00:03.3]}
    2... 14x23 \{[%emt 1:00:00.0]}
    1-1

    [Event "Dakar Open"]
    [Annotator "1=1 \\"x\\""]
    [White "?"]
    [Black "?"]
    [Title "Board 4"]
    [Result "0-0"]

    0-0

    """
  with_tool(() => {
    expect run_on(log, "--pdn {tags}") == CommandResult { stdout }
  })
}

test "a tag's value may be empty, and its name's case counts" with scenarios {
  with_tool(() => {
    expect run_on("0 game", "--pdn --tag Site= --tag site=x").stdout
      .starts_with("[Site \"\"]\n[site \"x\"]\n[White ")
  })
}

test "a tag that can't be used is refused" with scenarios {
  (options, message) = each(
    ("--tag Event=x", "--tag needs --pdn"),
    ("--pdn --tag Event", "takes NAME=VALUE"),
    ("--pdn --tag =x", "takes NAME=VALUE"),
    ("--pdn --tag Round1=x", "ASCII letters only"),
    ("--pdn --tag 'My Event=x'", "ASCII letters only"),
    ("--pdn --tag Année=x", "ASCII letters only"),
    ("--pdn --tag Event=x --tag Site=y --tag Event=x", "the same name twice"),
    ("--pdn --tag White=x", "can't set"),
    ("--pdn --tag Black=x", "can't set"),
    ("--pdn --tag Title=x", "can't set"),
    ("--pdn --tag Result=2-0", "can't set"),
    ("--pdn --tag FEN=W:W1:B2", "can't set"),
  )

  with_tool(() => {
    result = run_on(log_of("-32 +28"), options)
    expect result.exit_code == 2 and result.stdout == ""
    expect result.stderr.contains(message)
  })
}
