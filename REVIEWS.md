# Reviews

## 2027-01-09, at 6049500

One bug: no long touch of Grandsire Minor is found. No wrong count, number or row turned up.

### Bugs

**1. No touch of Grandsire Minor is found with a minimum length of 637 or more.**

    touches count -b 6 -m 3,1x1x1x -c bob=3.1 -c single=3.123 --min-length 720 -l 720

- Right answer: at least one touch. README.md says that in common methods, a search that's cut short still
  finds some touches, whatever the minimum length, and it excepts only calls every few changes, as in
  Original. This is a standard method with a lead of 12 changes, and it has 720s: with `--parts 5` the
  program counts 48 at once. Its first, `BBBSBBSSBSSS x5`, was rung separately, and is true and comes round.
- What it did: INCOMPLETE, and `total  at least 0`. `list` is empty, and `show 1` exits with 1. Raising the
  work limit, as the warning advises, still finds none at 4,000,000,000 (43 s). Nor does `--learner 6`, or
  giving the single first. `--min-length 637` finds none either, while 636 finds 3.

### Known gaps, for the owner to decide

- **Touch 1 may not be the kindest, and the output doesn't say when it is.** For the 720s of Plain Bob Minor
  (`-b 6 -m x16x16x16,12 -c bob=14 -c single=1234 --min-length 720 -l 720`) with learners 2, 4 and 6, touch 1
  has 15 disturbing calls, but adding `--parts 2` finds one with 12. README.md allows that if the looks run
  out of work. But the warning is the same as when a look finishes, so a conductor can't tell the two apart.
- **`--skip-rotations` may shorten nothing when a search is cut short.** It lists all 35,671 of those same
  720s, since no two that were found are rotations. That's as the ticket asks.
- **Long touches of Original aren't found,** which the owner has accepted. With `-b 6 -m x16 -c bob=14 -l 720`,
  that's so at `--min-length 200`, and for the 720s with `--parts 3`, or with the tenor called at 5 and 6.

### What was tried

- A separately written brute-force model, on about 13,000 searches of real and made-up methods, of which
  5,000 had touches. They mixed calls partway through a lead, learners, every limit, `--parts`, `--observe`,
  `--call-at` and small work limits. `count`, `list`, `show`, pages and `--skip-rotations` all agreed.
- Seven Minor methods at minimum lengths from 250 to 720, with and without `--parts 2`. That found bug 1.
- Deep pages of searches with millions of touches. The slowest took 29 s: Original with `--parts 5`, a
  learner and `--from 300000`, which takes about as long without `--skip-rotations`.
- The largest Int in the numeric limits, repeated options, odd and broken notation, calls outside the lead,
  a full disk, a closed output, `| head`, and each example in README.md. All were as documented.
