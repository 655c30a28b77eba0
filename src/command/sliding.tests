// The command's reports of games with slides, first legal ones and then ones with a foul.
import server/scenarios
import /src/main { expect_report }
import /src/samples { international_json, orthogonal_json }

test "a king that's slid and then captured" with scenarios {
  log = """
    B:WK46,36:BK5,15 1.0-5 1.4+10 1.8-10 2.2+14 2.6-14 3.0+19 3.4-19 3.8+23 4.5-46 5.0+5 5.4-23
    6.5-15 7.0+20
    """
  report = """
    Starting position: B:WK46,36:BK5,15

    Move  Side   Thinking  Played
       1  Black    0:03.8  5-23
       2  White    0:01.2  46x5 takes 23
       2  Black    0:02.0  15-20

    Thinking time: White 0:01.2, Black 0:05.8
    Final position: W:WK5,36:B20
    """
  expect_report(log, report)
}

test "a king that's slid, and stands a long while before it's captured" with scenarios {
  log = """
    B:WK46,36:BK5,15 10.0-5 10.5+10 11.0-10 11.5+14 12.0-14 12.5+19 13.0-19 13.5+23 14.0-23
    14.5+28 15.0-28 15.5+32 16.0-32 16.5+37 17.0-37 17.5+41 70.0-46 70.5+5 71.0-41 80.0-15
    80.5+20
    """
  report = """
    Starting position: B:WK46,36:BK5,15

    Move  Side   Thinking  Played
       1  Black    0:17.5  5-41
       2  White    0:53.0  46x5 takes 41
       2  Black    0:10.0  15-20

    Thinking time: White 0:53.0, Black 0:27.5
    Final position: W:WK5,36:B20
    """
  expect_report(log, report)
}

test "a king that's slid out and partway back, and is never captured" with scenarios {
  log = """
    W:WK40,36:B15,16,24 1.0-40 1.4+34 1.8-34 2.2+29 2.6-29 3.0+23 3.4-23 3.8+18 4.2-18 4.6+12
    5.0-12 5.4+7 6.0-15 6.4+20 7.0-7 7.4+12 7.8-12 8.2+18 8.6-18 9.0+23 9.4-23 9.8+29 10.2-29
    10.6+34 11.5-16 11.9+21
    """
  report = """
    Starting position: W:WK40,36:B15,16,24

    Move  Side   Thinking  Played
       1  White    0:05.4  40-7
       1  Black    0:01.0  15-20
       2  White    0:04.2  7-34
       2  Black    0:01.3  16-21

    Thinking time: White 0:09.6, Black 0:02.3
    Final position: W:WK34,36:B20,21,24
    """
  expect_report(log, report, international_json.replace("most_pieces", "optional"))
}

test "a king that's slid slowly" with scenarios {
  log = """
    W:WK46,K47,36:BK5,15 20.0-46 22.5+41 25.0-41 27.5+37 30.0-37 32.5+32 35.0-32 37.5+28 40.0-28
    42.5+23 45.0-23 47.5+19 50.0-19 52.5+14 90.0-14 93.0+14 95.0-5 96.0+28 97.0-14 130.0-47
    131.0+42
    """
  report = """
    Starting position: W:WK46,K47,36:BK5,15

    Move  Side   Thinking  Played
       1  White    0:52.5  46-14
       1  Black    0:43.5  5x28 takes 14
       2  White    0:35.0  47-42

    Thinking time: White 1:27.5, Black 0:43.5
    Final position: B:WK42,36:BK28,15
    """
  expect_report(log, report)
}

test "a king that's slid along a column" with scenarios {
  log = """
    B:WK5,24:B48,K61 1.0-61 1.4+53 1.8-53 2.2+45 2.6-45 3.0+37 3.4-37 3.8+29 4.2-29 4.6+21 5.5-5
    5.9+53 6.3-21 7.5-48 8.0+56
    """
  report = """
    Starting position: B:WK5,24:BK61,48

    Move  Side   Thinking  Played
       1  Black    0:04.6  61-21
       2  White    0:01.3  5x53 takes 21
       2  Black    0:02.1  48-56

    Thinking time: White 0:01.3, Black 0:06.7
    Final position: W:WK53,24:B56
    """
  expect_report(log, report, orthogonal_json)
}

test "a king that stops short, and is cleared before its captor slides over it" with scenarios {
  log = """
    B:WK46,36:BK5,15 1.0-5 1.4+10 2.0-10 2.4-46 2.7+41 3.0-41 3.3+37 3.6-37 3.9+32 4.2-32 4.5+28
    4.8-28 5.1+23 5.4-23 5.7+19 6.0-19 6.3+14 6.6-14 6.9+10 7.2-10 7.5+5 9.0-15 9.4+20
    """
  report = """
    Starting position: B:WK46,36:BK5,15

    Move  Side   Thinking  Played
       1  Black    0:01.4  5-10
       2  White    0:06.1  46x5 takes 10
       2  Black    0:01.9  15-20

    Thinking time: White 0:06.1, Black 0:03.3
    Final position: W:WK5,36:B20
    """
  expect_report(log, report)
}

test "a king that's slid, and is cleared before its captor lands where it passed" with scenarios {
  log = """
    B:WK46,36:BK5,15 1.0-5 1.4+10 1.8-10 2.2+14 2.6-14 3.0+19 3.4-19 3.8+23 4.5-23 4.9-46 5.4+14
    7.0-15 7.4+20
    """
  report = """
    Starting position: B:WK46,36:BK5,15

    Move  Side   Thinking  Played
       1  Black    0:03.8  5-23
       2  White    0:01.6  46x14 takes 23
       2  Black    0:02.0  15-20

    Thinking time: White 0:01.6, Black 0:05.8
    Final position: W:WK14,36:B20
    """
  expect_report(log, report)
}

test "a slid king isn't cut short to hide a move to a wrong square" with scenarios {
  log = """
    W:WK46,36:B1,2 1.0-46 1.4+41 1.8-41 2.2+37 2.6-37 3.0+32 4.0-1 4.5+6 5.5-32 6.0+47 7.0-2 7.5+7
    """
  report = """
    Starting position: W:WK46,36:B1,2

    Move  Side   Thinking  Played
       1  White    0:03.0  46-32
       1  Black    0:01.5  1-6
       2  White    0:01.5  (irregular, leaving B:WK47,36:B2,6)
       2  Black    0:01.5  2-7

    Thinking time: White 0:04.5, Black 0:03.0
    Final position: W:WK47,36:B6,7

    For the arbiter

    Move 2, White to play (line 11, at 6.0)
      White's piece went from 32 to 47, which isn't legal.
        1    .   b   .   .   .
        6  b   .   .   .   .
       11    .   .   .   .   .
       16  .   .   .   .   .
       21    .   .   .   .   .
       26  .   .   .   .   .
       31    .   W   .   .   .
       36  w   .   .   .   .
       41    .   .   .   .   .
       46  .   .   .   .   .
      W:WK32,36:B2,6
    """
  expect_report(log, report, exit_code: 1)
}

test "a slid king isn't cut short to hide a capture that it missed" with scenarios {
  log = """
    W:WK48,36:BK4,15 1.3-48 1.8+42 2.0-42 2.3+37 2.5-37 2.9+31 4.2-4 4.6+9 5.6-31 5.9+26 6.5-15
    6.9+20
    """
  report = """
    Starting position: W:WK48,36:BK4,15

    Move  Side   Thinking  Played
       1  White    0:02.9  48-31
       1  Black    0:01.7  4-9
       2  White    0:01.3  (irregular, leaving B:WK26,36:BK9,15)
       2  Black    0:01.0  15-20

    Thinking time: White 0:04.2, Black 0:02.7
    Final position: W:WK26,36:BK9,20

    For the arbiter

    Move 2, White to play (line 11, at 5.9)
      White's piece went from 31 to 26, which isn't legal.
      White has to capture: 31x4.
        1    .   .   .   .   .
        6  .   .   .   B   .
       11    .   .   .   .   b
       16  .   .   .   .   .
       21    .   .   .   .   .
       26  .   .   .   .   .
       31    W   .   .   .   .
       36  w   .   .   .   .
       41    .   .   .   .   .
       46  .   .   .   .   .
      W:WK31,36:BK9,15
    """
  expect_report(log, report, exit_code: 1)
}

test "a slid king isn't cut short to hide a capture that the opponent missed" with scenarios {
  log = """
    B:WK19,36:BK4,15 1.0-4 1.4+9 1.7-9 2.0+13 2.9-19 3.3+23 3.7-23 4.1+28 4.8-13 5.2+18 5.6-18
    6.0+22 6.8-28 7.4+6 8.0-22
    """
  report = """
    Starting position: B:WK19,36:BK4,15

    Move  Side   Thinking  Played
       1  Black    0:02.0  4-13
       2  White    0:02.1  (irregular, leaving B:WK28,36:BK13,15)
       2  Black    0:01.9  13-22
       3  White    0:01.4  28x6 takes 22

    Thinking time: White 0:03.5, Black 0:03.9
    Final position: B:WK6,36:B15

    For the arbiter

    Move 2, White to play (line 9, at 4.1)
      White's piece went from 19 to 28, which isn't legal.
      White has to capture: 19x8 or 19x2.
        1    .   .   .   .   .
        6  .   .   .   .   .
       11    .   .   B   .   b
       16  .   .   .   W   .
       21    .   .   .   .   .
       26  .   .   .   .   .
       31    .   .   .   .   .
       36  w   .   .   .   .
       41    .   .   .   .   .
       46  .   .   .   .   .
      W:WK19,36:BK13,15
    """
  expect_report(log, report, exit_code: 1)
}

test "a king that's slid along a column isn't cut short to hide a foul" with scenarios {
  log = """
    W:WK57,56:B16,24 1.0-57 1.3+49 1.6-49 1.9+41 2.2-41 2.5+33 3.3-24 3.7+23 4.5-33 4.9+51 5.8-16
    6.2+15
    """
  report = """
    Starting position: W:WK57,56:B16,24

    Move  Side   Thinking  Played
       1  White    0:02.5  57-33
       1  Black    0:01.2  24-23
       2  White    0:01.2  (irregular, leaving B:WK51,56:B16,23)
       2  Black    0:01.3  16-15

    Thinking time: White 0:03.7, Black 0:02.5
    Final position: W:WK51,56:B15,23

    For the arbiter

    Move 2, White to play (line 11, at 4.9)
      White's piece went from 33 to 51, which isn't legal.
        1  . . . . . . . .
        9  . . . . . . . b
       17  . . . . . . b .
       25  . . . . . . . .
       33  W . . . . . . .
       41  . . . . . . . .
       49  . . . . . . . w
       57  . . . . . . . .
      W:WK33,56:B16,23
    """
  expect_report(log, report, orthogonal_json, exit_code: 1)
}
