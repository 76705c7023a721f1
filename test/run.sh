#!/bin/sh
# Runs the built program, $PROGRAM, on the examples. It starts in an empty folder.
set -eu
examples=$(dirname "$0")/../examples

"$PROGRAM" closures "$examples/harbour.txt" "$examples/morning.csv" | grep -q 'harbour: 3 closures'
"$PROGRAM" --help | grep -q usage
