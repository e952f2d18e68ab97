#!/bin/sh
# Runs the built program, $PROGRAM, on searches whose answers ringers know, and on the largest ones.
set -eu
. "$(dirname "$0")/helpers.sh"

# Plain Bob Doubles has four extents with bobs alone, one for each bell that can be left unaffected.
"$PROGRAM" count -b 5 -m 5.1.5.1.5,125 -c bob=145 -l 120 > out
expect_line '^ +120 +3 +4$'

# Cambridge Surprise Minor has 400 extents with bobs alone.
"$PROGRAM" count -b 6 -m x36x14x12x36x14x56,12 -c bob=14 -l 720 --min-length 720 > out
expect_line '^ +total +400$'

# Stedman Doubles has its calls in the middle of the lead too.
"$PROGRAM" show 10 -b 5 -m 3.1.5.3.1.3,1 -c single=345@6 -c single=145 -l 120 > out
expect_true_touch 120

# Bobs alone reach only half the rows of Plain Bob Minor.
minor_with_bobs count -l 720
expect_line '^ +360 '
minor_with_bobs count -l 720 --min-length 361
expect_line '^ +total +0$'

# The last of over a million touches can be printed.
minor_with_singles show 1143765 -l 240
expect_line '^Touch 1143765 of 1143765: 240 changes'
expect_true_touch 240

# With singles there are too many touches to count, so no count may be left unmarked.
minor_with_singles count -l 720
expect_line '^INCOMPLETE'
expect_line '^ +total +at least [0-9]+$'
if grep -E '^ +[0-9]' out | grep -v ' at least '; then exit 1; fi

# Even so, it finds extents when it's asked for them.
minor_with_singles show 1 -l 720 --min-length 720 --learner 6
expect_line '^INCOMPLETE'
expect_true_touch 720

# No touch has 400 changes, and one that leaves a bell alone is a whole number of courses of 60.
minor_with_singles show 1 -l 720 --min-length 400 --learner 3
expect_line '^Calls that disturb a learner: 0$'
expect_true_touch 420

# No extent leaves two learners alone, and the kindest disturbs them twice.
minor_with_singles show 1 -l 720 --min-length 720 --learner 2 --learner 3
expect_line '^INCOMPLETE'
expect_line '^Calls that disturb a learner: 2$'
if grep 'fewer disturbing calls' out; then exit 1; fi
expect_true_touch 720

# So does the kindest 360 of Little Bob.
"$PROGRAM" show 1 -b 6 -m x16x14,12 -c bob=14 -c single=1234 -l 360 --min-length 360 \
  --learner 3 --learner 4 > out
expect_line '^Calls that disturb a learner: 2$'
expect_true_touch 360

# A conductor's options narrow the search enough for these to be complete.
minor_with_singles count -l 720 --min-length 720 --observe 6 --call-at 5 --call-at 6
expect_line '^ +total +19472$'
minor_with_singles count -l 720 --min-length 720 --parts 5
expect_line '^ +total +96$'
minor_with_singles count -l 360 --min-length 360 --parts 2
expect_line '^ +total +24140$'

# There are too many extents in two parts to count, but one can still be printed.
minor_with_singles show 1 -l 720 --min-length 720 --parts 2 --observe 6
expect_line '^INCOMPLETE'
expect_line '^Calling: [pBS]{30} x2$'
expect_true_touch 720

# These find nothing by themselves, so they give their touches in parts.
"$PROGRAM" show 1 -b 6 -m 3,1x1x1x -c bob=3.1 -c single=3.123 -l 720 --min-length 637 > out
expect_line '^Only touches in 6 parts were found.$'
expect_true_touch 648
minor_with_singles show 11 -l 720 --min-length 720 \
  --observe 2 --call-at 3 --call-at 4 --call-at 5 --call-at 6
expect_line '^Touch 11 of at least 11:'
expect_true_touch 720
"$PROGRAM" show 440 -b 6 -m x14x36x16,16 -c bob=14 -c single=1456 -l 720 --min-length 720 \
  --observe 6 --call-at 2 --call-at 3 --call-at 5 --call-at 6 > out
expect_line '^Only touches in 3 parts were found.$'
expect_line '^Touch 440 of at least 440:'
expect_true_touch 720

# A 720 in two parts disturbs these learners only 12 times, so 15 may not be called the kindest.
minor_with_singles count -l 720 --min-length 720 --learner 2 --learner 4 --learner 6
expect_line '^A touch with fewer disturbing calls than any found may be missing.$'

# Counts that couldn't be written aren't a success.
if [ -c /dev/full ]; then
  status=0
  "$PROGRAM" count -b 5 -m 5.1 -l 10 > /dev/full 2> out || status=$?
  [ "$status" -eq 3 ] || { echo "expected exit code 3, but got $status"; exit 1; }
  expect_line '^touches: the output is incomplete'
fi
