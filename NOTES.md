# Notes

## Open questions

- Should a learner's look that runs out of work with nothing have tries in parts too? For now there are tries
  only if nothing at all was found, as the ticket says. So adding `--max-disturbing 0` can give an undisturbed
  touch that the same search misses without it, as in Stedman Doubles with `--learner 2 --work-limit 60`. If
  touch 1 then disturbs a learner, the warning does say that a kinder touch may be missing.

## Rules that must always hold

1. A touch starts and ends in rounds, and no other row comes twice.
2. No bell moves more than one place between rows.
3. A count that isn't marked as a lower bound is exact, even if it's 0, and one that is marked is never
   too high.
4. A touch rings only my method and my calls, and keeps within my maximum length and my band's limits.
5. Every touch that's counted has one number, and I can print it by that number.
6. Touches that leave my learners alone come first, and in those the learners ring just their plain
   course.
7. When a search is cut short, and the looks up to some allowance all finish, no touch within that
   allowance is missing. So touch 1 is then the very best, if any of them found one.
8. Looking again never loses a touch that the first search found, and never counts one twice.
9. Counting tries at most `--work-limit` leads, or twice that with a learner. Only if that's cut short
   with nothing found may it try more: a fifth of the limit, rounded down, for each try in parts.
10. If I make each written call at its position, passing one chance for each `'`, and then ring plain
    until rounds, I ring exactly that touch.
11. A complete search with `--parts` or `--call-at` gives exactly those touches that fit them, in the
    order that they have without them. One that's cut short says so, gives no others, and keeps to
    rule 9.
12. With `--skip-rotations`, over all of the pages, each set of rotations is listed exactly once, by its
    lowest number. Only touches that have a number take part.
13. `show`, given a listed number and the same search, prints the touch on that line.
14. A search that's cut short isn't empty if one of the tries in parts finds a touch.
15. If there's a learner and a touch, and the warning doesn't say that one with fewer disturbing calls may
    be missing, no touch within my limits has fewer than touch 1.

## Other rules

- A band is the calls that it knows, its learners' bells, and optional limits on a touch's length, its
  calls, and the calls that disturb a learner. Those limits apply to counting too, so that counts and
  numbers are always about the same touches.
- A call disturbs a learner if it puts that bell, in any row, in another place than the plain method
  would have.
- A touch ends the first time that rounds comes up, even partway through a lead.
- Two callings that ring the same rows are one touch. A calling that is started at another lead rings
  other rows, so rotations are different touches, each with its own number.
- Calls that end at different changes may not overlap, so Grandsire's calls are refused as `bob=3@9`
  and `single=3.123`. Padding the bob to `3.1` gives the same touches.
- A touch's length is its number of changes, so the closing rounds counts and the opening one doesn't.
- A call that would come round before it differs from the plain method isn't made, and isn't counted.
  If two calls would come round before they differ from each other, the one given first is named.
- Touches that tie are in order of their callings: plain first, and then the calls as they were given.
- If a search is cut short, only the touches that it found are numbered, so another work limit may
  give other numbers.
- The looks stop at the first that finds a touch, even one that the first search had found.
- A work limit below 5 leaves no work for the tries in parts, so none is made.
- A try in parts that finishes makes no count exact, and doesn't change the length that the warning names.
- The rows in reach, which `--min-length` is compared with, leave out any that are only reached after
  rounds, by a lead that's false in itself, or by one that `--call-at` or `--parts` rules out.
- If `show` has no touch with that number, it prints only its one-line error, and none of the warning.
- If calls are made partway through a lead, a calling has a letter for each part of the lead, with
  spaces between leads, and each part that's tried counts toward the work limit.
- `--parts` and `--call-at` narrow the search itself, and the looks too. For Plain Bob Minor with bobs
  and singles, these are complete at the default work limit: the 720s with bell 6 called at 5 and 6, the
  720s in five parts, and the 360s in two.
- With `--parts`, the leads that are tried in the later parts count toward the work limit too.
- If two calls would come round before they differ, `--call-at` goes by the position of the one that's
  named, even if the other's would have fitted.
- The positions of a touch with no calls are just `plain`, with no ` xN`. Its calling does have the ` xN`.
- Calls with one letter share their chances, even if they end at different changes of the lead.
- Chances are counted from the previous call, even if that was in the part before.
- An `--observe` or `--call-at` that isn't from 1 to `--bells`, `--parts` below 1, and `--call-at` without
  `--observe` are mistakes on the command line.
- `list` and `show` run the search a second time to fetch their touches, so they may do twice the work.
  Checking a touch's rotations doesn't count toward the work limit.
- `--skip-rotations` is a mistake on the command line with `count` or `show`, as `--from` is.
- A call lies within one lead. Calls that end at the same change need different first letters and
  different changes, and can't equal the plain method.
- A call's name is an ASCII letter, and then any letters, digits and dashes.
- Places are written in rising order, and first and last place may be left out where they're implied.
  A change that moves no bell is refused, and so is `x` on five bells.
- `show` writes a call's name at the first row that it replaces, and not where it would be spoken.
- The exit code is 0 even if the search was cut short or found nothing, 1 if `show` has no touch with
  that number, 2 for a mistake on the command line, and 3 if the answer couldn't be written. It's 141
  if the reader went away, as after `| head`, and 101 if the help couldn't be written.
- If an option that takes one value is given twice, the last is used.
