#!/bin/sh
# Tries the built program, $PROGRAM.
set -eu
project=$(dirname "$0")/..

printf '1 lift 32\n2 place 28\n' | "$PROGRAM" --rules "$project/rules/international.json" > out
grep -q 32-28 out
