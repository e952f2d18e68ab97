# Notes

## Open questions

There are none.

## Rules that must always hold

1. A touch starts and ends in rounds, and no other row comes twice.
2. No bell moves more than one place between rows.
3. A touch rings only my method and my calls, and keeps within all of my limits.
4. A count that isn't marked as a lower bound is exact, even if it's 0. One that is marked is never too
   high, and a search that's cut short says so.
5. Every touch that's counted has just one number. Given that number and the same search, `show` prints
   the touch that `list` has on that line.
6. Touches that leave my learners alone come first, and in those the learners ring just their plain
   course.
7. If the looks up to some allowance of disturbing calls all finish, no touch within that allowance is
   missing. No touch within my limits has fewer disturbing calls than touch 1, unless the warning says
   that one may be missing.
8. The looks and the tries only add touches. Nothing that the first search found is lost, and a search
   that's cut short isn't empty if one of the tries finds a touch.
9. Counting tries at most `--work-limit` leads, or twice that with a learner, whatever the other options.
   Only if that's cut short with nothing found may it try more: a fifth of the limit, rounded down, for
   each try in parts.
10. If I make each written call at its position, passing one chance for each `'`, and then ring plain
    until rounds, I ring exactly that touch.
11. A complete search with `--parts` or `--call-at` gives exactly those touches that fit them, in the
    order that they have without them.
12. With `--skip-rotations`, over all of the pages, each set of rotations is listed exactly once, by its
    lowest number. Only touches that have a number take part.

## Other rules

Touches and their numbers:

- Two callings that ring the same rows are one touch. So a call that would come round before it differs
  from the plain method isn't made, and isn't counted. If two calls would come round before they differ
  from each other, the one given first is named, and `--call-at` goes by its position alone.
- Touches that tie are in order of their callings: plain first, and then the calls as they were given.
- If a search is cut short, only the touches that it found are numbered, so another work limit may
  give other numbers.

The work limit:

- A look that runs out of work gets no tries of its own. So adding `--max-disturbing 0` can give an
  undisturbed touch that the same search misses without it, as in Stedman Doubles with
  `--learner 2 --work-limit 60`. The warning then says that a kinder touch may be missing.
- The looks stop at the first that finds a touch, even one that the first search had found.
- The length that the warning names is the first search's, whatever a look or a try goes on to find.
- A work limit below 5 leaves no work for the tries in parts, so none is made.
- Every lead that's tried counts toward the limit, even in the later parts of a touch in parts. If calls
  are made partway through a lead, each piece of the lead counts as one. Checking rotations is free.
- The rows in reach, which `--min-length` is compared with, leave out any that are only reached after
  rounds, by a lead that's false in itself, or by one that `--call-at` or `--parts` rules out.

What's printed:

- If calls are made partway through a lead, a calling has a letter for each piece of the lead, with
  spaces between leads.
- The positions of a touch with no calls are just `plain`, with no ` xN`. Its calling does have the ` xN`.
- Calls with one letter share their chances, even if they end at different changes of the lead. Chances
  are counted from the previous call, even if that was in the part before.
- `show` writes a call's name at the first row that it replaces, and not where it would be spoken.

The command line:

- Places are written in rising order, and first and last place may be left out where they're implied.
  A change that moves no bell is refused, and so is `x` on five bells.
- A call's name is an ASCII letter, and then any letters, digits and dashes.
- A call lies within one lead, and can't equal the plain method. Calls that end at the same change need
  different first letters and different changes.
- Calls that end at different changes may not overlap, so Grandsire's calls are refused as `bob=3@9`
  and `single=3.123`. Padding the bob to `3.1` gives the same touches.
- These are mistakes too: an `--observe` or `--call-at` that isn't from 1 to `--bells`, `--parts` below 1,
  and an option of `list` with `count` or `show`.
- If an option that takes one value is given twice, the last is used.
- The exit code is 0 even if the search was cut short or found nothing. It's 1 if `show` has no touch with
  that number, and then only a one-line error is printed. It's 2 for a mistake on the command line, 3 if
  the answer couldn't be written, 141 if the reader went away, as after `| head`, and 101 if the help
  couldn't be written.
