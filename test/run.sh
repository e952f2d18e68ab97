#!/bin/sh
# Runs the built program, $PROGRAM, on searches whose answers ringers already know.
set -eu

expect_line() {
  grep -qE -- "$1" out || { echo "expected a line like '$1', but got:"; cat out; exit 1; }
}

# Plain Bob Doubles has four extents with bobs alone, one for each bell that can be left unaffected.
"$PROGRAM" count -b 5 -m 5.1.5.1.5,125 -c bob=145 -l 120 > out
expect_line '^ +120 +3 +4$'
