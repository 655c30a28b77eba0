# Reviews

## 2027-01-08, at 1ea160f
Logs are written here with `;` between lines. They use rules/international.json, unless others are named.

### What was tried
- 40,000 legal games from a separate move generator, under five sets of rules, with slides, straightening,
  clearing at various times and packing away. No move was wrong. One game had wrong times (bug 2).
- 33,000 games with other habits: two hands, knocked pieces, bouncing sensors, moves tried and taken back, and
  very late clearing. 70 had a wrong move or time, and all of those had a note (bugs 3 and 4).
- 150,000 logs with changes dropped, swapped or added. None crashed it.
- 3,137 carried captures of several jumps, 259 with more than one route. The routes and `--short` were right.
- A sensor that flickers 20,000 times, in nine patterns. Each took under a second.
- By hand: midnight, results, odd titles, logs cut short or joined, bad arguments, and the gaps listed below.

### Bugs, worst first
**1. A game that passes midnight and is then adjourned charges a player an extra day, with no note.**

    23:59:00 game; 23:59:58 lift 32; 0:00:01 place 28; 33:00:00 lift 19; 33:00:01 place 23

- Right: Black took `540:00.0`, since README.md says that "9 the next morning is `33:00:00`". That's what is
  printed if the third line has `24:00:01`, or the last two have `9:00:00` and `9:00:01`.
- Seen: `19-23` takes `1980:00.0`, and the exit code is 0.

**2. A piece that's lifted and put back is taken for a capture that's made a minute later, with no note.**
White straightens 32, thinks, clears four pieces and then makes a capture that ends where it began.

    0 position W:W32,50:B5,17,18,27,28; 1 lift 32; 2 place 32
    60 lift 27; 61 lift 28; 62 lift 17; 63 lift 18
    64 lift 32; 66 place 21; 68 lift 21; 70 place 12; 72 lift 12; 74 place 23; 76 lift 23; 78 place 32
    100 lift 5; 101 place 10

- Right: `32x21x12x23x32` alone, in `1:18.0`, and then Black in `0:23.0`, as without the straightening. SPEC.md
  says that lifting a piece and putting it back is never a move.
- Seen: the capture is timed at the straightening, `0:02.0`, and Black is charged `1:39.0`. The main line is
  `32x23x12x21x32`, which goes the wrong way round, and the route that was played is only an `or`. Exit code 0.
- NOTES.md lets straightening move such a capture's landing until its pieces are cleared. Here the capture
  hadn't begun, and the whole of it was sensed after they were cleared.

**3. Straightening other pieces while holding the one to be moved loses legal moves, and invents fouls.**
Black holds 19, and straightens 1 to 9 in turn, with a change every 2 seconds.

    0 game; 1 lift 33; 2 place 28; 10 lift 19
    12 lift 1; 14 place 1; 16 lift 2; 18 place 2; 20 lift 3; 22 place 3; 24 lift 4; 26 place 4; 28 lift 5
    30 place 5; 32 lift 6; 34 place 6; 36 lift 7; 38 place 7; 40 lift 8; 42 place 8; 44 lift 9; 46 place 9
    48 place 23; 60 lift 28; 61 place 19; 62 lift 23; 70 lift 13; 71 place 24; 72 lift 19
    80 lift 32; 81 place 27; 90 lift 18; 91 place 23

- Right: `33-28 19-23 28x19 13x24 32-27 18-23` and no note, by rule 4 of NOTES.md. Eight straightenings give that.
- Seen: `19-23` and `28x19` become irregular turns. The notes say that 19 was taken off the board and that White
  moved out of turn. Black's 46 seconds are charged to White. Exit code 1.
- Six straightenings are enough to lose a log's last move. Quick ones count too: at 0.1 seconds a change, it
  takes 48 in mid-game, and a single flickering sensor can do the same.

**4. Putting knocked pieces back can split a game in two, if one of them touches a wrong square.**

    0 game A - B; 10 lift 41; 10 lift 42; 10 lift 43; 10 lift 44; 10 lift 45; 10 lift 46; 10 lift 47
    10 lift 48; 10 lift 49; 11 place 26; 11.5 lift 26; 12 place 41; 14 place 42; 16 place 43; 18 place 44
    20 place 45; 22 place 46; 24 place 47; 26 place 48; 28 place 49; 40 lift 32; 41 place 28; 50 result 1-1

- Right: one game, A - B, with `32-28` and the result. With eight pieces it stays one game. NOTES.md has a new
  game begin when the pieces are set up again, but here nothing had been played.
- Seen with `--pdn`: A - B has no moves, no result and a note. A second game, between `?` and `?`, gets the move,
  with no time, and the result. Exit code 1.

### Gaps for the owner to decide
Each was tried. README.md or NOTES.md names all but the last three.
- **A foul can vanish, along with real moves.** White ignores a capture with `11-16`, and `7-11` and a slid
  `16x2` follow: `0 position W:WK11,47:B7; 1 lift 11; 2 place 16; 3 lift 7; 4 place 11; 5 lift 11; 6 lift 16;
  7 place 11; 8 lift 11; 9 place 7; 10 lift 7; 11 place 2`. Only `11x2` is printed, with exit code 0. Should a
  close call get a note?
- **A move that's changed within 5 seconds gets no note.** `0 game; 1 lift 32; 2 place 28; 6 lift 28;
  6.5 place 32; 8 lift 33; 9 place 29` prints `33-29`. Nor does a king that stands 4 seconds and goes further.
- **An hour that's mistyped forward is believed.** `14:00:00 game; 14:00:03 lift 32; 19:00:04 place 28` charges
  `300:04.0`, with exit code 0.
- **A captured piece that's put back at the end gets no note.** `0 position W:W28,50:B23,1; 1 lift 28;
  2 place 19; 3 lift 23; 10 place 23; 20 result 2-0` exits with 0.
- **`--short` leaves a capture in full when another has the same ends.** That's the open question in NOTES.md.
- **A log whose lines end in a bare carriage return is read as one line.** If that begins with `game` or `#`,
  no moves are printed, and the exit code is 0.
- **A log that's cut inside its last number can give another legal move.** `0 position W:WK18,50:B15; 1 lift 18;
  2 place 4`, cut from `place 45`, prints `18-4`, with exit code 0.
- **A single jump can look like a longer capture written short.** Under Russian rules, `B:W6,7,14,15,23:BK18` has
  both `18x27` and `18x9x2x11x18x27`. A database that goes by a move's ends could confuse them.
