# Notes

## Open questions about the spec

SPEC.md is a brief, so each of these is a decision that the owner may want to change.

- **What can "a particular band manage"?** Here a band is the calls that it knows, its learners'
  bells, and optional limits on a touch's length, its calls, and the calls that disturb a learner.
  Those limits apply to counting too, so that counts and numbers are always about the same touches.
- **When is a learner's path "undisturbed"?** When no call puts that bell, in any row, in another
  place than the plain method would have. Touches with the fewest disturbing calls come first.
- **May a touch come round partway through a lead?** Yes. It ends the first time that rounds comes up.
- **Are two callings that ring the same rows one touch?** Yes. But a calling that is started at
  another lead rings other rows, so rotations are different touches.

## Rules that must always hold

1. A touch starts and ends in rounds, and no other row comes twice.
2. No bell moves more than one place between rows.
3. A count that isn't marked as a lower bound is exact, and one that is marked is never too high.
4. A touch rings only my method and my calls, and keeps within my maximum length and my band's limits.
5. Every touch that's counted has one number, and I can print it by that number.
6. Touches that leave my learners alone come first, and in those the learners ring just their plain
   course.
