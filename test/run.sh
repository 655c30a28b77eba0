#!/bin/sh
# Tries the built program, $PROGRAM, on the README's examples and on long logs.
set -eu
project=$(dirname "$0")/..

# Runs the program on a log and any options, saves what it prints in `out`, and checks its exit code.
recover() {
  expected=$1 code=0
  shift
  "$PROGRAM" --rules "$project/rules/international.json" "$@" > out || code=$?
  [ "$code" = "$expected" ] || { echo "$*: expected exit code $expected, but got $code"; exit 1; }
}

# Prints the README's fenced block of this kind.
readme_block() {
  sed -n '/^```'"$1"'$/,/^```$/p' "$project/README.md" | grep -v '^```'
}

expect_lines() {
  found=$(grep -c -- "$2" out || true)
  [ "$found" = "$1" ] || { echo "expected $1 lines with '$2', but got $found"; exit 1; }
}

recover 1 "$project/examples/round3.log"
readme_block text | diff - out

readme_block log | diff - "$project/examples/round4.log"
recover 1 "$project/examples/round4.log" --pdn --tag "Event=Dakar Open" --tag Round=4
readme_block pdn | diff - out

for format in "" --pdn; do
  recover 0 "$project/examples/round5.log" $format
  mv out full
  recover 0 "$project/examples/round5.log" $format --short
  diff full out | sed -n 's/^< /-/p; s/^> /+/p' >> shortened
done
readme_block diff | diff - shortened

# A report that can't be written mustn't pass for one that was.
if [ -c /dev/full ]; then
  code=0
  "$PROGRAM" --rules "$project/rules/international.json" "$project/examples/round3.log" \
    > /dev/full 2> out || code=$?
  [ "$code" = 3 ] || { echo "a full disk: expected exit code 3, but got $code"; exit 1; }
  expect_lines 1 'the output is incomplete'
fi

# A whole tournament's games.
for _ in $(seq 500); do cat "$project/examples/round3.log"; done > many.log
recover 1 many.log
expect_lines 500 '37x28 takes 32'
recover 1 many.log --pdn
expect_lines 500 '^4\. 37x28 '

# One game in which two kings go back and forth for 100,000 moves.
awk 'BEGIN {
  print "0 position W:WK46:BK1"
  split("46 41 1 6 41 46 6 1", squares)
  for (i = 0; i < 200000; i++) print i * 3, (i % 2 ? "place" : "lift"), squares[i % 8 + 1]
}' > long.log
recover 0 long.log
expect_lines 25000 'White .* 46-41'

# The same game as PDN, with a note in every fourth move.
awk '{ print } / place 41$/ { print } END { print $1, "result 1-1" }' long.log > noted.log
recover 1 noted.log --pdn
expect_lines 25000 '^[0-9]*\. 46-41 '
expect_lines 25000 '^{Line [0-9]*: A placement was sensed on 41'

# And for 20,000 moves, each slid over three squares.
awk 'BEGIN {
  print "0 position W:WK46:BK3"
  split("46 41 37 32 28 3 9 14 20 25 28 32 37 41 46 25 20 14 9 3", squares)
  for (move = 0; move < 20000; move++) for (step = 1; step < 5; step++) {
    print ++now, "lift", squares[move % 4 * 5 + step]
    print ++now, "place", squares[move % 4 * 5 + step + 1]
  }
}' > slid.log
recover 0 slid.log
expect_lines 5000 'White  *0:08.0  46-28'

# A sensor flickers 20,000 times at each ~, mostly while a piece is held. This needs under a second.
echo "-28 ~1 +10 -23 -14 -1 ~50 +1 -1 ~10 +6 ~50 ~6 ~10" | awk '{
  print "0 position W:W28,50:B1,14,23"
  for (i = 1; i <= NF; i++) {
    square = substr($i, 2)
    if ($i ~ /^~/) for (n = 0; n < 40000; n++) print i, (n % 2 ? "place" : "lift"), square
    else print i, ($i ~ /^-/ ? "lift" : "place"), square
  }
}' > flicker.log
timeout 3 "$PROGRAM" --rules "$project/rules/international.json" flicker.log > out ||
  { echo "a flickering sensor: too slow, or got a note"; exit 1; }
expect_lines 1 'White  *0:03.0  28x19x10'
expect_lines 1 'Black  *0:08.0  1-6'

# A board that has gone haywire.
awk 'BEGIN { for (i = 0; i < 100000; i++) print i, (i % 3 ? "lift" : "place"), i * 7 % 50 + 1 }' > noise.log
recover 1 noise.log
expect_lines 1 'The moves stop here'

# After a result, that's no part of the game.
{ echo "0 result 0-0"; cat noise.log; } > ended.log
recover 0 ended.log
expect_lines 1 'No moves'

# A king that has thousands of ways to take 16 pieces. Each of these needs well under a second.
victims="2 5 11 14 22 25 26 31 34 37 41 43 47 48 52 60"
for capturing in most_pieces compulsory optional; do
  sed "s/most_pieces/$capturing/" "$project/rules/orthogonal.json" > maze.json
  for cleared_at in 1 4; do
    {
      echo "0 position W:WK3:B$(echo "$victims" | tr ' ' ,)"
      for square in $victims; do [ "$square" = 25 ] || echo "$cleared_at lift $square"; done
      printf '1 lift 25\n2 lift 3\n3 place 25\n'
    } | sort -n > maze.log
    timeout 8 "$PROGRAM" --rules maze.json maze.log > out ||
      { echo "$capturing, cleared at $cleared_at: too slow, or got a note"; exit 1; }
    expect_lines 412 ' takes '
  done

  # They'd all be 3x25, so they stay in full.
  timeout 8 "$PROGRAM" --rules maze.json --short maze.log | diff - out
done
