// Which touches `list --skip-rotations` prints.
import server/scenarios
import ./tool { expect_output, grandsire, minor_with_singles, plain_bob, stedman, with_tool }

test "a touch is listed once, and not from every lead" with scenarios {
  with_tool(() => {
    expect_output(
      "list {plain_bob} -l 120 --skip-rotations",
      """
        number  changes  calls  calling
             1       20      2  BB
             2       40      0  pppp
             3       60      3  pBpBpB
             5      100      4  ppBpBppBpB
            10      120      3  pppBpppBpppB
        Touches listed: 5 of 13
        """,
    )
  })
}

test "a page without rotations starts at the next touch that's listed" with scenarios {
  with_tool(() => {
    expect_output(
      "list {minor_with_singles} -l 120 --observe 1 --skip-rotations --from 11 -n 5",
      """
        number  changes  calls  positions
            12       72      4  S1' B1 S1' B1
            21       72      6  B1 B1 S1 B1 B1 S1
            24       72      6  S1 S1 S1 S1 S1 S1
            25       96      3  S1''' B1' S1'
            33       96      4  S1' S1' S1' S1'
        Touches listed: 5 of 175
        """,
    )
  })
}

test "the 40 extents of Cambridge in three parts are really four" with scenarios {
  with_tool(() => {
    expect_output(
      "list -b 6 -m x36x14x12x36x14x56,12 -l 720 -c bob=14 --min-length 720 --parts 3 "
        + "--observe 6 --skip-rotations",
      """
        number  changes  calls  positions
             1      720      9  B6 B5 B6 x3
             2      720      9  B6 B2 B2 B3 B5 B4 B2 B4 B6
            21      720     21  B2 B4 B5 B6 B4 B5 B3 B5 B6 B4 B3 B2 B6 B4 B3 B5 B3 B5 B3 B2 B6
            22      720     21  B2 B4 B5 B3 B2 B4 B5 B6 B2 B6 B4 B5 B6 B4 B3 B5 B3 B2 B6 B2 B6
        Touches listed: 4 of 40
        """,
    )
  })
}

test "a touch that comes round partway through a lead has no rotations" with scenarios {
  with_tool(() => {
    expect_output(
      "list {grandsire} -l 40 --skip-rotations",
      """
        number  changes  calls  calling
             1       20      2  BB
             2       30      0  ppp
             3       39      1  pBpp
             4       40      2  pSpS
             6       40      4  BSBS
             8       40      4  SSSS
        Touches listed: 6 of 8
        """,
    )
  })
}

test "a rotation moves whole leads, and not parts of one" with scenarios {
  with_tool(() => {
    expect_output(
      "list {stedman} -l 120 --min-length 120 --skip-rotations",
      """
        number  changes  calls  calling
             1      120      2  pp pp pp pp pS pp pp pp pp pS
             2      120      2  pp pp pp pp Sp pp pp pp pp Sp
            11      120      4  pp pp Sp pp pS pp pp Sp pp pS
        Touches listed: 3 of 15
        """,
    )
  })
}

test "no touch is left out for a rotation that's called at other positions" with scenarios {
  with_tool(() => {
    expect_output(
      "list {plain_bob} -l 120 --observe 5 --call-at 2 --call-at 3 --call-at 4 --skip-rotations",
      """
        number  changes  calls  positions
             1       40      0  plain
             2       60      3  B4 B4 B4
             3      100      4  B3 B2 B4 B4
             6      120      3  B2 B3 B4
        Touches listed: 4 of 8
        """,
    )
  })
}

test "touches in parts are listed without their rotations" with scenarios {
  with_tool(() => {
    expect_output(
      "list {plain_bob} -l 120 --parts 2 --observe 5 --skip-rotations",
      """
        number  changes  calls  positions
             1       20      2  B4 B5
             2       40      0  plain
             3      100      4  B2 B5 x2
        Touches listed: 3 of 7
        """,
    )
  })
}

// The calling that comes first, pppBpppBpppB, disturbs this learner at every call.
test "of each set of rotations, a learner is given the kindest" with scenarios {
  with_tool(() => {
    expect_output(
      "list {plain_bob} -l 120 --learner 2 --skip-rotations",
      """
        number  changes  calls  disturbing  calling
             1       40      0           0  pppp
             2      120      3           0  pBpppBpppBpp
             3       20      2           2  BB
             4       60      3           2  pBpBpB
             6      100      4           2  pBppBpBppB
        Touches listed: 5 of 13
        """,
    )
  })
}
