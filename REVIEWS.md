# Reviews
Bugs 1 to 3 of the first review, and 1 and 2 of the second, have been fixed. The others are open. The owner has
agreed that `--short` leaves a capture in full when another has the same ends.

## 2027-01-08, at 1ea160f
Logs are written here with `;` between lines. They use rules/international.json, unless others are named.

### What was tried
- 40,000 legal games from a separate move generator, under five sets of rules, with slides, straightening,
  clearing at various times and packing away. No move was wrong. One game had wrong times (bug 2).
- 33,000 games with other habits: two hands, knocked pieces, bouncing sensors, moves tried and taken back, and
  very late clearing. 70 had a wrong move or time, and all of those had a note (bugs 3 and 4).
- 150,000 logs with changes dropped, swapped or added. None crashed it.
- 3,137 carried captures of several jumps, 259 with more than one route. The routes and `--short` were right.
- A sensor that flickers 20,000 times, in nine patterns. Each took under a second.
- By hand: midnight, results, odd titles, logs cut short or joined, bad arguments, and the gaps listed below.

### Bugs, worst first
**1. A game that passes midnight and is then adjourned charges a player an extra day, with no note.**

    23:59:00 game; 23:59:58 lift 32; 0:00:01 place 28; 33:00:00 lift 19; 33:00:01 place 23

- Right: Black took `540:00.0`, since README.md says that "9 the next morning is `33:00:00`". That's what is
  printed if the third line has `24:00:01`, or the last two have `9:00:00` and `9:00:01`.
- Seen: `19-23` takes `1980:00.0`, and the exit code is 0.

**2. A piece that's lifted and put back is taken for a capture that's made a minute later, with no note.**
White straightens 32, thinks, clears four pieces and then makes a capture that ends where it began.

    0 position W:W32,50:B5,17,18,27,28; 1 lift 32; 2 place 32
    60 lift 27; 61 lift 28; 62 lift 17; 63 lift 18
    64 lift 32; 66 place 21; 68 lift 21; 70 place 12; 72 lift 12; 74 place 23; 76 lift 23; 78 place 32
    100 lift 5; 101 place 10

- Right: `32x21x12x23x32` alone, in `1:18.0`, and then Black in `0:23.0`, as without the straightening. SPEC.md
  says that lifting a piece and putting it back is never a move.
- Seen: the capture is timed at the straightening, `0:02.0`, and Black is charged `1:39.0`. The main line is
  `32x23x12x21x32`, which goes the wrong way round, and the route that was played is only an `or`. Exit code 0.
- NOTES.md lets straightening move such a capture's landing until its pieces are cleared. Here the capture
  hadn't begun, and the whole of it was sensed after they were cleared.

**3. Straightening other pieces while holding the one to be moved loses legal moves, and invents fouls.**
Black holds 19, and straightens 1 to 9 in turn, with a change every 2 seconds.

    0 game; 1 lift 33; 2 place 28; 10 lift 19
    12 lift 1; 14 place 1; 16 lift 2; 18 place 2; 20 lift 3; 22 place 3; 24 lift 4; 26 place 4; 28 lift 5
    30 place 5; 32 lift 6; 34 place 6; 36 lift 7; 38 place 7; 40 lift 8; 42 place 8; 44 lift 9; 46 place 9
    48 place 23; 60 lift 28; 61 place 19; 62 lift 23; 70 lift 13; 71 place 24; 72 lift 19
    80 lift 32; 81 place 27; 90 lift 18; 91 place 23

- Right: `33-28 19-23 28x19 13x24 32-27 18-23` and no note, by rule 4 of NOTES.md. Eight straightenings give that.
- Seen: `19-23` and `28x19` become irregular turns. The notes say that 19 was taken off the board and that White
  moved out of turn. Black's 46 seconds are charged to White. Exit code 1.
- Six straightenings are enough to lose a log's last move. Quick ones count too: at 0.1 seconds a change, it
  takes 48 in mid-game, and a single flickering sensor can do the same.

**4. Putting knocked pieces back can split a game in two, if one of them touches a wrong square.**

    0 game A - B; 10 lift 41; 10 lift 42; 10 lift 43; 10 lift 44; 10 lift 45; 10 lift 46; 10 lift 47
    10 lift 48; 10 lift 49; 11 place 26; 11.5 lift 26; 12 place 41; 14 place 42; 16 place 43; 18 place 44
    20 place 45; 22 place 46; 24 place 47; 26 place 48; 28 place 49; 40 lift 32; 41 place 28; 50 result 1-1

- Right: one game, A - B, with `32-28` and the result. With eight pieces it stays one game. NOTES.md has a new
  game begin when the pieces are set up again, but here nothing had been played.
- Seen with `--pdn`: A - B has no moves, no result and a note. A second game, between `?` and `?`, gets the move,
  with no time, and the result. Exit code 1.

### Gaps for the owner to decide
Each was tried. README.md or NOTES.md names all but the last three.
- **A foul can vanish, along with real moves.** White ignores a capture with `11-16`, and `7-11` and a slid
  `16x2` follow: `0 position W:WK11,47:B7; 1 lift 11; 2 place 16; 3 lift 7; 4 place 11; 5 lift 11; 6 lift 16;
  7 place 11; 8 lift 11; 9 place 7; 10 lift 7; 11 place 2`. Only `11x2` is printed, with exit code 0. Should a
  close call get a note?
- **A move that's changed within 5 seconds gets no note.** `0 game; 1 lift 32; 2 place 28; 6 lift 28;
  6.5 place 32; 8 lift 33; 9 place 29` prints `33-29`. Nor does a king that stands 4 seconds and goes further.
- **An hour that's mistyped forward is believed.** `14:00:00 game; 14:00:03 lift 32; 19:00:04 place 28` charges
  `300:04.0`, with exit code 0.
- **A captured piece that's put back at the end gets no note.** `0 position W:W28,50:B23,1; 1 lift 28;
  2 place 19; 3 lift 23; 10 place 23; 20 result 2-0` exits with 0.
- **`--short` leaves a capture in full when another has the same ends.** That's the open question in NOTES.md.
- **A log whose lines end in a bare carriage return is read as one line.** If that begins with `game` or `#`,
  no moves are printed, and the exit code is 0.
- **A log that's cut inside its last number can give another legal move.** `0 position W:WK18,50:B15; 1 lift 18;
  2 place 4`, cut from `place 45`, prints `18-4`, with exit code 0.
- **A single jump can look like a longer capture written short.** Under Russian rules, `B:W6,7,14,15,23:BK18` has
  both `18x27` and `18x9x2x11x18x27`. A database that goes by a move's ends could confuse them.

## 2027-01-08, second review, at 5081923
Logs are written as above. The program hasn't changed since the first review, whose findings aren't repeated.

### What was tried
- 150,000 short legal games from random positions with many kings, by a separate move generator. A third had
  random boards and settings. The habits included early clearing, slides sensed on two squares at once, a last
  capture left uncleared, and packing with breaks. None crashed. 100 had a wrong or missing move, 36 of them with
  no note. Some of those logs could fairly be read either way, and others led to bugs 3 and 4.
- 15,000 tidy games, with and without packing that has a break in it. One changed (bug 3).
- 6,000 logs that end in a capture whose routes take different pieces. 43 hid the route that was played, all of
  them packed away with the capture uncleared (the second gap).
- The speed of about 6,000 short games with a flying king on every square of 8 by 8 and 10 by 10 boards.
- By hand: changes of mind, late clearing of a capture that ends where it began, odd tags, and a full disk.

### Bugs, worst first
**1. A player who tries another square and comes back has the time charged to the opponent, with no note.**
White touches 28 and then 27, holds the piece for two minutes, and settles on 28.

    0 game; 1 lift 32; 2 place 28; 3 lift 28; 4 place 27; 5 lift 27; 120 place 28; 125 lift 19; 126 place 23

- Right: White took `2:00.0` and Black `0:06.0`. NOTES.md says of a move that's taken back, "if it's made again, it
  lands the second time". Those times are printed if the piece also touches 32 before it's held.
- Seen: White takes `0:02.0` and Black `2:04.0`, and the exit code is 0.
- A king does the same: `0 position W:WK46:B15; 1 lift 46; 2 place 28; 3 lift 28; 4 place 32; 5 lift 32;
  120 place 28; 125 lift 15; 126 place 20`.

**2. Clearing the wrong piece turns a foul into a legal capture that wasn't played, with no note.**
The king is set down on 8, 26 and 48, so it jumps 24, 17 and 42. White takes off 23 in place of 17, and play goes on.

    0 position W:WK30:B5,17,23,24,42; 1 lift 30; 2 place 8; 3 lift 8; 4 place 26; 5 lift 26; 6 place 48
    7 lift 24; 8 lift 23; 9 lift 42; 20 lift 5; 21 place 10; 30 lift 48; 31 place 25; 40 result 1-1

- Right: a note and exit code 1, by rule 6 of NOTES.md. It also says that a route is ruled out "if the piece was
  set down at every stop of another and not at all of its own".
- Seen: `30x19x37x48` alone, though the king never touched 19 or 37. The exit code is 0.

**3. A break while packing away changes the moves before it.**
Four tidy moves are played. One piece is put away, and the other three a minute later.

    0 position B:W6,7,K10:BK27; 1 lift 27; 2 place 13; 3 lift 10; 4 place 32; 5 lift 13; 6 place 22
    7 lift 32; 8 place 37; 20 lift 22; 81 lift 37; 82 lift 6; 83 lift 7

- Right: `27-13 10-32 13-22 32-37` and no note, as with no packing, or with no break in it. NOTES.md says that
  packing "changes no move". Even if `lift 22` isn't counted as packing, it comes after all four moves.
- Seen: `27-32 10x37`, neither of which was played, and a note about a piece on 22. Exit code 1.
- It happens on a full board too. After `0 game; 1 lift 32; 2 place 28`, lift all 40 pieces in the order of their
  squares, one every 2 seconds from time 30, with a minute's break before square 41. `32-28` is lost, and a note
  says "Black's piece went from 1 to 28 and took 32, out of turn."

**4. A slid capture becomes two invented fouls, if its victim is cleared first and the sensors overlap.**
Black takes off 20 and slides the king from 42 to 15. It's sensed on each square just before it leaves the last.

    0 position B:WK4,K20:BK9,K42; 1 lift 20; 2 place 38; 2.1 lift 42; 3 place 33; 3.1 lift 38
    4 place 29; 4.1 lift 33; 5 place 24; 5.1 lift 29; 6 lift 24; 7 place 15; 30 lift 4; 31 place 36; 32 lift 9

- Right: `1... 42x15 2. 4x36` and no note, by rules 4 and 5 of NOTES.md. That's printed if the king is carried, or
  if 20 is cleared afterward.
- Seen: `42x15` is gone. The notes say that Black went from 42 to 33 illegally, and then to 15 out of turn.
  White's reply is numbered 3. Exit code 1.

### Gaps for the owner to decide
Each was tried. README.md or NOTES.md allows or names the first four.
- **A captured king can be listed as moving further than it did.** `0 position W:WK22,34:BK50; 1 lift 22;
  2 place 33; 60 lift 33; 61 place 44; 61.1 lift 50; 61.5 lift 44; 62 place 39; 62.5 lift 39; 63 place 28` is
  `22-33 50x28`, with bug 4's habits. It prints `22-39`, and charges Black's minute to White. There is a note, but
  none if the king stood on 33 for under 5 seconds.
- **The order of packing can hide a route, and its note.** `0 position W:WK30:B31,33,34,38; 1 lift 30; 2 place 36`
  shows two routes and exits with 1. Add `33 lift 38; 34 lift 34; 35 lift 31; 36 lift 33; 37 lift 36`, and
  `30x39x22x36` is gone, with exit code 0.
- **A winning capture that ends where it began vanishes if it isn't cleared**, even when every stop was sensed.
  `0 position W:W32:B17,18,27,28; 1 lift 32; 2 place 21; 3 lift 21; 4 place 12; 5 lift 12; 6 place 23; 7 lift 23;
  8 place 32; 20 result 2-0` has no moves and no note.
- **A forgotten `game` line after a result loses the whole next game**, with exit code 0, unless that game has a
  `result` or `position` line. Should many ignored changes get a warning?
- **A 10 by 10 board can be slow, though README.md only warns of larger ones.** With rules/orthogonal.json made
  10 by 10, and a start of `W:W71-90:B11-30`, these four moves take about 30 seconds and 320 MB. On 8 by 8, no
  game took over about 0.1 seconds.

      0 position W:WK64,81,84,90,92:B3,9,12,19,21,27,30,33,35,41,50,52,55,57,58,77,79,80,83,88
      11 lift 84; 12 place 82; 13 lift 83; 24 lift 80; 25 place 100; 26 lift 90; 37 lift 82; 38 place 72
      49 lift 100; 50 place 44; 51 lift 92; 52 lift 81; 53 lift 72; 54 lift 64

- **A piece may be on two squares for any length of time.** `0 game; 1 place 28; 300 lift 32; 370 lift 19;
  371 place 23`, as from a sensor that sticks, charges White `5:00.0`, with no note.
- **A `position` line may have a man on its far row**, as when a `K` is left out. `0 position W:W3:B15;
  5 result 0-2` exits with 0, and in `W:W3,50:B15` the king's move `3-9` is called illegal.
