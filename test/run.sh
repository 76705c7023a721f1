#!/bin/sh
# Runs the built program, $PROGRAM, on the examples. It starts in an empty folder.
set -eu
examples=$(dirname "$0")/../examples

"$PROGRAM" "$examples/harbour.txt" | grep -q 'harbour: 6 parts'
"$PROGRAM" --help | grep -q usage
