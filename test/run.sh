#!/bin/sh
# Tries the built program, $PROGRAM.
set -eu
project=$(dirname "$0")/..

"$PROGRAM" --rules "$project/rules/international.json"
