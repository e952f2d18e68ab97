# Touches That Come Round

`touches` is a command that helps a bell-ringing conductor choose something for a band to ring. It counts
the sequences on five or six bells that come back to their starting order without repeating one. It lists
those that the band can manage, and prints any of them in full.

## The ringers' words

- A **row** is one order of the bells, such as 21435. The row 12345 is called **rounds**.
- A **change** leads from one row to the next, by swapping some pairs of neighboring bells.
- A **method** is a pattern of changes that's rung over and over, and a **lead** is one time through it.
- A **call** is an order from the conductor that replaces a few of a lead's changes. The usual calls are
  named **bob** and **single**. A lead with no call is **plain**, and a **calling** says which calls are
  made in which leads.
- A **touch** starts from rounds, repeats no row, and ends the first time that rounds comes up again, even
  partway through a lead. Its length is its number of changes, so "a 720" is a touch of 720 changes.
- A call **disturbs** a learner if, in any row, it puts the learner's bell in another place than a plain
  lead would have. The fewer such calls a touch has, the **kinder** it is.

## Counting

Build the program with `stet release -o out/touches`. Then give it the number of bells, one lead of the
method, its calls and a maximum length. The method and the calls are written as the places whose bells stay
still at each change, which "Methods and calls" explains below. This counts the touches of a method named
Plain Bob Doubles, which has 13 of up to 120 changes:

    $ out/touches count --bells 5 --method 5.1.5.1.5,125 --call bob=145 --max-length 120
    changes  calls  touches
         20      2        1
         40      0        1
         60      3        2
        100      4        5
        120      3        4
      total              13

A large search stops at a work limit, and then writes "at least" before every count. **"At least 0" doesn't
mean that there are no touches.** "The work limit" below says what to do about it.

## Choosing a touch

Touches are numbered from 1. With `--learner`, those with the fewest calls that disturb that bell
come first. Then shorter ones come first, and then those with fewer calls. In a calling, `p` is a
plain lead, and a capital is a call's first letter.

    $ out/touches list -b 5 -m 5.1.5.1.5,125 -c bob=145 -l 120 --learner 5 --limit 3
    number  changes  calls  disturbing  calling
         1       40      0           0  pppp
         2      120      3           0  pppBpppBpppB
         3       20      2           1  BB
    Touches listed: 3 of 13

`show` prints a touch's rows, with its calls and the learner's path. Give it the same options, since
the numbers depend on them.

    $ out/touches show 2 -b 5 -m 5.1.5.1.5,125 -c bob=145 -l 120 --learner 5
    Touch 2 of 13: 120 changes, 3 calls
    Calling: pppBpppBpppB
    Calls that disturb a learner: 0

      0  12345  . . . . 5
      1  21435  . . . . 5
      2  24153  . . . 5 .
    ...
    119  13245  . . . . 5
    120  12345  . . . . 5  bob

The options that limit a touch apply to `count` too, so counts and numbers are always about the same touches.

| Option | Meaning |
|-|-|
| `--learner BELL` | A learner's bell. Repeat it for several learners. |
| `--max-disturbing N` | The most calls that may disturb a learner. |
| `--max-calls N` | The most calls. |
| `--min-length N` | The fewest changes. |
| `--parts N` | Keep to touches that ring one part N times. |
| `--observe BELL` | The bell that the conductor watches. Calls are written by its position. |
| `--call-at PLACE` | A position at which calls may be made. Repeat it for several. It needs `--observe`. |
| `--work-limit N` | How many leads the search may try, or twice that with a learner, and up to N more if it finds nothing. The default, 200 million, takes a few seconds. |
| `--from N`, `--limit N` | For `list`, the first number, and how many touches (20 by default). |
| `--skip-rotations` | For `list`, print a calling once, and not from each of its leads. |

## Calling from memory

A conductor watches one bell, calls when it reaches certain places, and repeats a short part.

    $ out/touches list -b 6 -m x16x16x16,12 -c bob=14 -c single=1234 --min-length 720 -l 720 \
        --parts 3 --observe 6 --call-at 5 --call-at 6 -n 3
    number  changes  calls  positions
         1      720     15  B6 S6 B6 B5 S6 x3
         2      720     15  B6 B5 S6 B6 S6 x3
         3      720     15  S6 B6 B5 S6 B6 x3
    Touches listed: 3 of 80

`--parts N` keeps the touches that are one part, a whole number of leads, rung N times, with rounds at
the very end of the last lead. A part may itself repeat, so `pppp` is in 1, 2 and 4 parts, and
`--parts 1` just drops touches that end partway through a lead. If N is 2 or more, a calling is written
as one part, as in `pppB x3`, and `show` draws its line between parts with `=`. Lengths, calls,
disturbing calls, their limits and the warning are still about the whole touch.

`--observe BELL` changes no count or number. It has `list` give positions in place of the calling, and
`show` give both. A call's position is the place in which its last change leaves that bell, even if
the touch comes round before that change. For the tenor, or last bell, in Plain Bob Minor, ringers
call position 5 Wrong and position 6 Home.

- `B5 S6` is a bob at position 5, and then a single at 6. A touch with no calls is `plain`.
- Each `'` is a chance to pass: a time, since the previous call or the start, that a call with that
  letter could have been made at that position, true or not. So `S4'` is a single at the second chance.
- With two parts or more, positions that are the same list N times, marks included, are written once,
  with ` xN`. Otherwise they're all written out.

`--call-at PLACE` keeps the touches whose every call is at one of the given positions.

`--parts` and `--call-at` narrow the search itself, so they can make it complete. For Plain Bob Minor
with bobs and singles, the default work limit is enough for the 720s with the tenor called at 5 and 6,
the 720s in five parts, and the 360s in two. All the 720s in three parts need `--work-limit 300000000`.

## Skipping rotations

Two touches are rotations of each other if both come round at the very end of a lead, and moving some
whole leads from the start of one's calling to its end gives the other's, as with `pBpBpB` and `BpBpBp`.
They ring different rows, so each is counted and has its own number, but `list --skip-rotations` prints just
one of each set. The 40 720s of Cambridge in three parts are really four:

    $ out/touches list -b 6 -m x36x14x12x36x14x56,12 -c bob=14 --min-length 720 -l 720 \
        --parts 3 --observe 6 --skip-rotations
    number  changes  calls  positions
         1      720      9  B6 B5 B6 x3
         2      720      9  B6 B2 B2 B3 B5 B4 B2 B4 B6
        21      720     21  B2 B4 B5 B6 B4 B5 B3 B5 B6 B4 B3 B2 B6 B4 B3 B5 B3 B5 B3 B2 B6
        22      720     21  B2 B4 B5 B3 B2 B4 B5 B6 B2 B6 B4 B5 B6 B4 B3 B5 B3 B2 B6 B2 B6
    Touches listed: 4 of 40

- The one that's listed has the lowest number in its set. So it disturbs the learners least, and of those
  that tie, its calling comes first.
- Only touches that have a number take part. None is left out for a rotation that breaks a limit, or that
  a search which was cut short didn't find.
- Touches keep their numbers, so the list has gaps, and `show` takes the same numbers, without this
  option. `--from N` starts at the first that's listed from N on, and `--limit` counts the lines. Neither
  changes which touches are left out.

## Methods and calls

Both are in place notation. A change is the places that stay still, or `x` or `-` if every pair
swaps, and dots separate changes. If there are commas, each block is rung forward and back, unless
it begins with `+`. A lone block is rung forward and back if it begins with `&`.

A call replaces the last changes of the lead. With `@N`, it replaces those that end at change N.

| Method | Options |
|-|-|
| Grandsire Doubles | `-b 5 -m 3,1.5.1.5.1 -c bob=3.1 -c single=3.123` |
| Stedman Doubles | `-b 5 -m 3.1.5.3.1.3,1 -c single=345@6 -c single=145` |
| Plain Bob Minor | `-b 6 -m x16x16x16,12 -c bob=14 -c single=1234` |
| Cambridge Surprise Minor | `-b 6 -m x36x14x12x36x14x56,12 -c bob=14` |

## The work limit

A search that reaches its work limit says so, and writes "at least" before every count.

    $ out/touches count -b 6 -m x16x16x16,12 -c bob=14 -c single=1234 -l 720
    INCOMPLETE: the search reached its work limit, so its counts are lower bounds.
    Touches of 275 changes or more may be missing. Raise --work-limit, or narrow the search.
    ...
      total         at least 7153439

Short touches are found first, so to reach long ones, use `--min-length`, `--max-calls`,
`--max-disturbing`, `--parts` or `--call-at`.

If `--min-length` is more than the number of different rows that the method and its calls can reach, there
can be no touch, and the answer is an exact 0 at any work limit. Little Bob reaches only 480 rows, for example.

### With a learner

If there's a learner, a search that's cut short is followed by **looks**: further searches with no disturbing
calls allowed, then with one, and so on. They stay below any `--max-disturbing`, and keep all of your other
limits. They stop at the first look that finds a touch or runs out of work. The looks share one further
`--work-limit`, so counting may try twice as many leads.
Whatever the first search or a look found is counted once, and numbered in the usual order.

    $ out/touches list -b 6 -m x16x16x16,12 -c bob=14 -c single=1234 --min-length 720 -l 720 \
        --learner 2 --learner 3 -n 1
    INCOMPLETE: the search reached its work limit, so its counts are lower bounds.
    Touches of 720 changes or more may be missing. Raise --work-limit, or narrow the search.

    number  changes  calls  disturbing  calling
         1      720     18           2  ppBppppBppppSppppBppppBppppSSpppSppSpSppSpSppppSppSpSppSpSSp
    Touches listed: 1 of at least 35887

If a look finishes and finds a touch, touch 1 is the very best. But if the looks run out of work, a
kinder touch may still be missing, and the warning ends with this line:

    A touch with fewer disturbing calls than any found may be missing.

It's left out if there's no touch, if touch 1 has no disturbing call, or if the looks finished for every
allowance below touch 1's. Without it, no touch within your limits has fewer disturbing calls than touch 1.

### If nothing is found

A search can use up its work on one start that never comes round. So if it's cut short, and neither it nor
a look has found anything, it makes **tries**: searches for touches in 6 parts, then in 5, 4, 3 and 2. It stops
at the first try that finds any.

    $ out/touches count -b 6 -m 3,1x1x1x -c bob=3.1 -c single=3.123 --min-length 720 -l 720
    INCOMPLETE: the search reached its work limit, so its counts are lower bounds.
    Touches of 720 changes or more may be missing. Raise --work-limit, or narrow the search.
    Only touches in 6 parts were found.

    changes  calls      touches
        720     60  at least 20
      total         at least 20

- Each try may use a further fifth of `--work-limit`, rounded down. It keeps all of your other limits, and
  has no looks of its own.
- With `--parts P`, only the multiples of P that are above P are tried.
- The touches are counted, numbered, listed and shown as usual, and written as your own options ask. Every
  count is still "at least".

**"At least 0" can still hide touches.** They may not be in any of those parts, or the tries may run out of
work too. It can also mean that there are none, as the search couldn't tell.

## What's proved, and what's tested

**These are proved** for every method and all limits, whenever the program gives an answer. The proofs start
once the command line has been read, and src/definition.stet defines their terms.

- **Every touch that's counted is true.** It starts and ends in rounds, repeats no other row, and moves no
  bell more than one place at a time. It rings only your method and calls, keeps to your limits, and is counted
  just once, under its real length, calls and disturbing calls.
- **A complete search misses nothing,** so its counts are exact. One that's cut short says INCOMPLETE, marks
  its counts as lower bounds, and misses no touch shorter than the length that it names.
- **Counting keeps to the work limit,** with the extra for looks and tries that's described above. It's only
  cut short once the limit is used up, and then only ends with nothing if every try failed too. Whatever a look
  or a try finds is counted. `list` and `show` search a second time, which is extra work.
- **Learners aren't misled.** With no disturbing calls, they ring just what they would with no calls at all.
  A look that finishes misses no touch that it allows. If any touch is counted, none within your limits is
  kinder than the kindest of those, unless the warning says that one may be missing.
- **Positions can be trusted.** A conductor who makes each call at its position, after passing the given number
  of chances, rings exactly that touch.
- **`--skip-rotations` chooses exactly one** of each set of rotations that were counted, and none in the set is
  kinder to the learners.

**These are checked on every run.** The method and its calls have to fit together. Each touch that's listed or
shown is rung afresh from its calling, and the program stops unless it's true and has the right length.

**The rest is only tested,** mostly against slow, simple models, on real and made-up methods and at many work
limits. The scripts in test/ also run the largest searches on the built program. That covers:

- Reading the options and the notation, and placing the calls in the lead.
- Numbering the touches, so that the kindest is touch 1, and fetching the right ones for `list` and `show`.
- All that's printed, apart from the parts of the warning and the marks above. That includes which count goes
  in which cell, how callings and positions are written, and that the rows shown belong to their calling.
- That the looks and the tries stop when they should, and that the warning's extra lines come only when needed.
- That the program ends without a crash, that `--parts`, `--call-at` and an unreachable `--min-length` save
  work, and that `--observe` alone changes no count.
- That a search which is cut short still finds some touches in Plain Bob, Cambridge and Kent Minor, if its only
  limit is a minimum length. Nothing promises that of other searches, so "at least 0" can hide touches.
