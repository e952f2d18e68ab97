# Touches That Come Round

`touches` counts the touches of a method on five or six bells: the sequences that start from rounds
and come back to it without repeating a row. It lists those that a band can manage, and prints any
of them by number.

Build it with `stet release -o out/touches`.

## Counting

Give the number of bells, one lead of the method, its calls and a maximum length. This is Plain Bob
Doubles:

    $ out/touches count --bells 5 --method 5.1.5.1.5,125 --call bob=145 --max-length 120
    changes  calls  touches
         20      2        1
         40      0        1
         60      3        2
        100      4        5
        120      3        4
      total              13

## Choosing a touch

Touches are numbered from 1. With `--learner`, those with the fewest calls that disturb that bell
come first. Then shorter ones come first, and then those with fewer calls. In a calling, `p` is a
plain lead, and a capital is a call's first letter.

    $ out/touches list -b 5 -m 5.1.5.1.5,125 -c bob=145 -l 120 --learner 5 --limit 3
    number  changes  calls  disturbing  calling
         1       40      0           0  pppp
         2      120      3           0  pppBpppBpppB
         3       20      2           1  BB
    Touches listed: 3 of 13

`show` prints a touch's rows, with its calls and the learner's path. Give it the same options, since
the numbers depend on them.

    $ out/touches show 2 -b 5 -m 5.1.5.1.5,125 -c bob=145 -l 120 --learner 5
    Touch 2 of 13: 120 changes, 3 calls
    Calling: pppBpppBpppB
    Calls that disturb a learner: 0

      0  12345  . . . . 5
      1  21435  . . . . 5
      2  24153  . . . 5 .
    ...
    119  13245  . . . . 5
    120  12345  . . . . 5  bob

| Option | Meaning |
|-|-|
| `--learner BELL` | A learner's bell. Repeat it for several learners. |
| `--max-disturbing N` | The most calls that may disturb a learner. |
| `--max-calls N` | The most calls. |
| `--min-length N` | The fewest changes. |
| `--parts N` | Keep to touches that ring one part N times. |
| `--observe BELL` | The bell that the conductor watches. Calls are written by its position. |
| `--call-at PLACE` | A position at which calls may be made. Repeat it for several. It needs `--observe`. |
| `--work-limit N` | How many leads the search may try, or twice that with a learner, and up to N more if it finds nothing. The default, 200 million, takes a few seconds. |
| `--from N`, `--limit N` | For `list`, the first number, and how many touches (20 by default). |
| `--skip-rotations` | For `list`, print a calling once, and not from each of its leads. |

## Calling from memory

A conductor watches one bell, calls when it reaches certain places, and repeats a short part.

    $ out/touches list -b 6 -m x16x16x16,12 -c bob=14 -c single=1234 --min-length 720 -l 720 \
        --parts 3 --observe 6 --call-at 5 --call-at 6 -n 3
    number  changes  calls  positions
         1      720     15  B6 S6 B6 B5 S6 x3
         2      720     15  B6 B5 S6 B6 S6 x3
         3      720     15  S6 B6 B5 S6 B6 x3
    Touches listed: 3 of 80

`--parts N` keeps the touches that are one part, a whole number of leads, rung N times, with rounds at
the very end of the last lead. A part may itself repeat, so `pppp` is in 1, 2 and 4 parts, and
`--parts 1` just drops touches that end partway through a lead. If N is 2 or more, a calling is written
as one part, as in `pppB x3`, and `show` draws its line between parts with `=`. Lengths, calls,
disturbing calls, their limits and the warning are still about the whole touch.

`--observe BELL` changes no count or number. It has `list` give positions in place of the calling, and
`show` give both. A call's position is the place in which its last change leaves that bell, even if
the touch comes round before that change. For the tenor in Plain Bob Minor, 5 is Wrong and 6 is Home.

- `B5 S6` is a bob at position 5, and then a single at 6. A touch with no calls is `plain`.
- Each `'` is a chance to pass: a time, since the previous call or the start, that a call with that
  letter could have been made at that position, true or not. So `S4'` is a single at the second chance.
- With two parts or more, positions that are the same list N times, marks included, are written once,
  with ` xN`. Otherwise they're all written out.

`--call-at PLACE` keeps the touches whose every call is at one of the given positions.

`--parts` and `--call-at` narrow the search itself, so they can make it complete. For Plain Bob Minor
with bobs and singles, the default work limit is enough for the 720s with the tenor called at 5 and 6,
the 720s in five parts, and the 360s in two. All the 720s in three parts need `--work-limit 300000000`.

## Skipping rotations

Two touches are rotations of each other if both come round at the very end of a lead, and moving some
whole leads from the start of one's calling to its end gives the other's, as with `pBpBpB` and `BpBpBp`.
`list --skip-rotations` prints just one of each set. The 40 720s of Cambridge in three parts are really
four:

    $ out/touches list -b 6 -m x36x14x12x36x14x56,12 -c bob=14 --min-length 720 -l 720 \
        --parts 3 --observe 6 --skip-rotations
    number  changes  calls  positions
         1      720      9  B6 B5 B6 x3
         2      720      9  B6 B2 B2 B3 B5 B4 B2 B4 B6
        21      720     21  B2 B4 B5 B6 B4 B5 B3 B5 B6 B4 B3 B2 B6 B4 B3 B5 B3 B5 B3 B2 B6
        22      720     21  B2 B4 B5 B3 B2 B4 B5 B6 B2 B6 B4 B5 B6 B4 B3 B5 B3 B2 B6 B2 B6
    Touches listed: 4 of 40

- The one that's listed has the lowest number in its set. So it disturbs the learners least, and of those
  that tie, its calling comes first.
- Only touches that have a number take part. None is left out for a rotation that breaks a limit, or that
  a search which was cut short didn't find.
- Touches keep their numbers, so the list has gaps, and `show` takes the same numbers, without this
  option. `--from N` starts at the first that's listed from N on, and `--limit` counts the lines. Neither
  changes which touches are left out.

## Methods and calls

Both are in place notation. A change is the places that stay still, or `x` or `-` if every pair
swaps, and dots separate changes. If there are commas, each block is rung forward and back, unless
it begins with `+`. A lone block is rung forward and back if it begins with `&`.

A call replaces the last changes of the lead. With `@N`, it replaces those that end at change N.

| Method | Options |
|-|-|
| Grandsire Doubles | `-b 5 -m 3,1.5.1.5.1 -c bob=3.1 -c single=3.123` |
| Stedman Doubles | `-b 5 -m 3.1.5.3.1.3,1 -c single=345@6 -c single=145` |
| Plain Bob Minor | `-b 6 -m x16x16x16,12 -c bob=14 -c single=1234` |
| Cambridge Surprise Minor | `-b 6 -m x36x14x12x36x14x56,12 -c bob=14` |

## The work limit

A search that reaches its work limit says so, and writes "at least" before every count.

    $ out/touches count -b 6 -m x16x16x16,12 -c bob=14 -c single=1234 -l 720
    INCOMPLETE: the search reached its work limit, so its counts are lower bounds.
    Touches of 275 changes or more may be missing. Raise --work-limit, or narrow the search.
    ...
      total         at least 7153439

Short touches are found first, so to reach long ones, use `--min-length`, `--max-calls`,
`--max-disturbing`, `--parts` or `--call-at`.

If `--min-length` is more than the number of different rows that the method and its calls can reach, there
can be no touch, and the answer is an exact 0 at any work limit. Little Bob reaches only 480 rows, for example.

### With a learner

If there's a learner, a search that's cut short looks again with no disturbing calls allowed, then with
one, and so on, staying below any `--max-disturbing`. It stops at the first look that finds a touch or
runs out of work. The looks share one further `--work-limit`, so counting may try twice as many leads.
Whatever the first search or a look found is counted once, and numbered in the usual order.

    $ out/touches list -b 6 -m x16x16x16,12 -c bob=14 -c single=1234 --min-length 720 -l 720 \
        --learner 2 --learner 3 -n 1
    INCOMPLETE: the search reached its work limit, so its counts are lower bounds.
    ...
         1      720     18           2  ppBppppBppppSppppBppppBppppSSpppSppSpSppSpSppppSppSpSppSpSSp

If a look finishes and finds a touch, touch 1 is the very best. But if the looks run out of work, a
kinder touch may still be missing, and the warning ends with this line:

    A touch with fewer disturbing calls than any found may be missing.

It's left out if there's no touch, if touch 1 has no disturbing call, or if the looks finished for every
allowance below touch 1's. Without it, no touch within your limits has fewer disturbing calls than touch 1.

### If nothing is found

A search can use up its work on one start that never comes round. So if it's cut short, and neither it nor
a look has found anything, it tries for touches in 6 parts, then in 5, 4, 3 and 2. It stops at the first
try that finds any.

    $ out/touches count -b 6 -m 3,1x1x1x -c bob=3.1 -c single=3.123 --min-length 720 -l 720
    INCOMPLETE: the search reached its work limit, so its counts are lower bounds.
    Touches of 720 changes or more may be missing. Raise --work-limit, or narrow the search.
    Only touches in 6 parts were found.

    changes  calls      touches
        720     60  at least 20
      total         at least 20

- Each try may use a further fifth of `--work-limit`, rounded down. It keeps all of your other limits, and
  has no looks of its own.
- With `--parts P`, only the multiples of P that are above P are tried.
- The touches are counted, numbered, listed and shown as usual, and written as your own options ask. Every
  count is still "at least".

**"At least 0" can still hide touches.** They may not be in any of those parts, or the tries may run out of
work too. It can also mean that there are none, as the search couldn't tell.

## What's proved, and what's tested

src/definition.stet says what a touch, its length, its calls, its disturbances, its parts, its
positions and its rotations are. The proofs hold for any method and any limits, including `--parts` and
`--call-at`, whenever the program gives an answer. They start after the command line has been read. Apart
from "at least" and the warning, they stop before the touches are numbered and the answer is written out.
A "look" is one of the further searches for a learner, and a "try" is one of those in parts. "The work limit"
describes both.

**Proved.**

- Every touch that's counted starts and ends in rounds, repeats no other row, and moves no bell more
  than one place between rows. It rings only the method and its calls, keeps within the limits, and
  is counted under its true length, calls and disturbances.
- No touch is counted twice, even if two callings would ring its rows. So no count is too high.
- A complete search misses no touch, so its counts are exact, even a 0 that needed no search. One that's
  cut short misses none that's shorter than the length it reports.
- Counting tries at most `--work-limit` leads, or twice that with a learner. If that finds nothing, the
  tries take at most `--work-limit` more. A search is only cut short once it has used all of its
  limit. `list` and `show` then search again to fetch their touches, which is extra work.
- Every touch that the first search, a look or a try finds is counted. If a look finishes, no touch is
  missing that has as few disturbing calls as that look allowed.
- A search that's cut short only ends with no touch if every try was made, with a fifth of the work limit and
  all of the other limits, and found nothing. The touches that a try gives are all in its number of parts.
- With a learner, if the looks don't run out of work, any touch that's missing has more disturbing calls
  than one that's counted, or has the most that `--max-disturbing` allows.
- If there's a touch, and the warning doesn't say that one with fewer disturbing calls may be missing, no
  touch within the limits has fewer than the kindest that's counted. That this is touch 1 is only tested.
- If a search is cut short, the answer starts with INCOMPLETE and names the length from which touches may
  be missing, and each count is marked as a lower bound. A complete search has no such warning or mark.
- In a touch with no disturbing calls, the learners ring the places that they would with no calls.
- A conductor who makes each call at its position, passing the given number of chances, and then rings
  plain, rings exactly that touch.
- `--skip-rotations` chooses exactly one of each set of rotations that were counted, even if the search
  was cut short. None in its set has fewer disturbing calls, and of those that tie, its calling comes first.
- The rows that are worked out for `show` start and end in rounds, repeat no other row, and move no bell
  more than one place. That they're the rows of the calling above them is only tested.

**Checked at run time.** As a method is read, each part of its lead is checked to have choices of one
length, for the right number of bells, and with different letters. Each touch that's listed or shown is
rung afresh from its calling, and the program stops if it isn't a touch of the length that the search
gave.

**Only tested.**

- Reading the options and the notation, and placing the calls in the lead.
- That a search ends without a crash.
- That one that's cut short finds some touches in Plain Bob, Cambridge and Kent Minor, whatever the minimum
  length, if that's the only limit. Nothing promises a touch in other searches.
- That a minimum length beyond the rows in reach is always answered without a search.
- That the tries stop at the first that finds a touch, and that the warning names its parts.
- That the line about fewer disturbing calls is left out when the looks have ruled such a touch out.
- That `--parts` and `--call-at` save work, and that `--observe` alone changes no count.
- Numbering the touches, putting first those that suit a learner, and fetching one by its number.
- That the pages of `--skip-rotations` have each chosen touch once, under the number that `show` takes.
- That the looks stop at the first that finds a touch, and stay below `--max-disturbing`. The proofs
  would let them go on within their work limit.
- Which count goes in which cell, the rest of the warning's words, the callings' letters, and what
  `show` writes beside the rows, including which learners a call disturbs.
- How positions and parts are written: the `'` marks, `plain`, ` xN`, and the line between parts.

The tests compare the search, and all that the three commands print, with a slow model, on real and
made-up methods and at many work limits. A second model checks the looks and the tries, and a model
conductor rings each touch from its positions.
The scripts in test/ run the largest searches on the built program.
