# Reviews

## 2027-01-09, second review, at d832ad1

One new bug: with some sets of calling positions, no long touch is found, even in Plain Bob Minor. No wrong
count, number or row turned up. The Grandsire bug in the review below is still there.

### Bugs

**1. With some sets of `--call-at` positions, no long touch of Plain Bob or Double Court Minor is found.**

    touches count -b 6 -m x16x16x16,12 -c bob=14 -c single=1234 --min-length 720 -l 720 \
        --observe 2 --call-at 3 --call-at 4 --call-at 5 --call-at 6

    touches count -b 6 -m x14x36x16,16 -c bob=14 -c single=1456 --min-length 720 -l 720 \
        --observe 6 --call-at 2 --call-at 3 --call-at 4 --call-at 5

- Right answer: at least one touch each. README.md says that in common methods, Plain Bob among them, a
  search that's cut short still finds some touches, whatever the minimum length, and it offers `--call-at` as
  a way to reach long ones. Thousands fit: adding `--parts 3` counts exactly 1,745 and 2,277. Touch 1 of
  each, `pppBppppSppppBpBppSp x3`, was rung separately. It's a true 720, with every call at a given position.
- What it did: INCOMPLETE, and `total  at least 0`. `list` is empty, and `show 1` exits with 1. Raising the
  work limit, as the warning advises, still finds none at 4,000,000,000 (about 50 s). Without `--call-at`,
  both find tens of thousands, and adding `--learner 6` finds over 19,000 that fit the positions.
- It isn't just the 720s. The first finds none at `--min-length 420`, or at any higher one that was tried,
  while 408 finds 890,931. The second finds none at 444, while 432 finds 854,001.
- The 720s of both are missed at positions 2, 3, 5 and 6 too, and those of Reverse Bob (`x16x16x56,16`) with
  the second's other options. Observing the tenor in Plain Bob, no set of two to four positions failed.

### Known gaps, for the owner to decide

- **"At least 0" looks the same whether touches were missed or none can exist,** and the warning advises more
  work either way. Little Bob (`-b 6 -m x16x14,12 -c bob=14 -c single=1234 --min-length 720 -l 720`) has no
  720, since its treble never passes fourth place, but it gets the same answer as bug 1.

### What was tried

- About 750 searches for long touches, in 18 Minor methods and several of Doubles, with calls in another
  order, a third call, half-lead calls, exact lengths, `--max-calls`, `--parts` and sets of positions. That
  found bug 1. Plain Bob Minor also gives "at least 0" for exactly 696 or 708 changes, and for 720s with 12
  or 13 calls, but no such touch was found another way either, so those aren't counted as bugs.
- Sixteen complete searches of Minor, of up to 65,679 touches and 720 changes. Every touch was rung separately.
  Each list was then filtered by a script for two learners, parts, positions and rotations, in 14 ways, and the
  program's lists matched line for line, with their numbers and `'` marks.
- A lead of 720 changes with 60 calling points, which counts as Plain Bob does, a call at every change, and
  Doubles written for six bells, which counts as it does on five.
- Time and memory. Listing all 1,143,765 touches of Plain Bob Minor up to 240 changes took 36 s and 630 MB
  with `--observe`. No count or page of 20 at the default work limit took over 23 s or 15 MB.
- Misplaced and misspelled options, invalid UTF-8 and escape codes in a method or a call, and the README's
  `stet release` on a fresh clone. All were as documented.

## 2027-01-09, at 6049500

One bug: no long touch of Grandsire Minor is found. No wrong count, number or row turned up.

### Bugs

**1. No touch of Grandsire Minor is found with a minimum length of 637 or more.**

    touches count -b 6 -m 3,1x1x1x -c bob=3.1 -c single=3.123 --min-length 720 -l 720

- Right answer: at least one touch. README.md says that in common methods, a search that's cut short still
  finds some touches, whatever the minimum length, and it excepts only calls every few changes, as in
  Original. This is a standard method with a lead of 12 changes, and it has 720s: with `--parts 5` the
  program counts 48 at once. Its first, `BBBSBBSSBSSS x5`, was rung separately, and is true and comes round.
- What it did: INCOMPLETE, and `total  at least 0`. `list` is empty, and `show 1` exits with 1. Raising the
  work limit, as the warning advises, still finds none at 4,000,000,000 (43 s). Nor does `--learner 6`, or
  giving the single first. `--min-length 637` finds none either, while 636 finds 3.

### Known gaps, for the owner to decide

- **Touch 1 may not be the kindest, and the output doesn't say when it is.** For the 720s of Plain Bob Minor
  (`-b 6 -m x16x16x16,12 -c bob=14 -c single=1234 --min-length 720 -l 720`) with learners 2, 4 and 6, touch 1
  has 15 disturbing calls, but adding `--parts 2` finds one with 12. README.md allows that if the looks run
  out of work. But the warning is the same as when a look finishes, so a conductor can't tell the two apart.
- **`--skip-rotations` may shorten nothing when a search is cut short.** It lists all 35,671 of those same
  720s, since no two that were found are rotations. That's as the ticket asks.
- **Long touches of Original aren't found,** which the owner has accepted. With `-b 6 -m x16 -c bob=14 -l 720`,
  that's so at `--min-length 200`, and for the 720s with `--parts 3`, or with the tenor called at 5 and 6.

### What was tried

- A separately written brute-force model, on about 13,000 searches of real and made-up methods, of which
  5,000 had touches. They mixed calls partway through a lead, learners, every limit, `--parts`, `--observe`,
  `--call-at` and small work limits. `count`, `list`, `show`, pages and `--skip-rotations` all agreed.
- Seven Minor methods at minimum lengths from 250 to 720, with and without `--parts 2`. That found bug 1.
- Deep pages of searches with millions of touches. The slowest took 29 s: Original with `--parts 5`, a
  learner and `--from 300000`, which takes about as long without `--skip-rotations`.
- The largest Int in the numeric limits, repeated options, odd and broken notation, calls outside the lead,
  a full disk, a closed output, `| head`, and each example in README.md. All were as documented.
