// The options for a conductor: `--observe`, `--call-at` and `--parts`.
import server/scenarios { run_command }
import ./tool { expect_output, grandsire, minor_with_singles, plain_bob, stedman, with_tool }

test "watching a bell changes no count, even if the search is cut short" with scenarios {
  with_tool(() => {
    arguments = "count {minor_with_singles} -l 120 --learner 2 --work-limit {each(500, 1_000_000)}"
    expect run_command("{arguments} --observe 6") == run_command(arguments)
  })
}

test "only touches that are called at the given positions are listed" with scenarios {
  with_tool(() => {
    expect_output(
      "list {grandsire} -l 80 --observe 3 --call-at 2 --call-at 5",
      """
        number  changes  calls  positions
             1       30      0  plain
             2       39      1  B2
             3       40      2  S5 S5
             4       49      2  B5 B2
             5       49      2  S5 S2
             6       60      3  B5 B5 B5
             7       80      4  B5 S5 B5 S5
             8       80      4  S5 B5 S5 B5
        Touches listed: 8 of 8
        """,
    )
  })
}

test "the extents with the tenor called Wrong and Home are all counted" with scenarios {
  set_time_limit(120s)
  with_tool(() => {
    expect_output(
      "count {minor_with_singles} -l 720 --min-length 720 --observe 6 --call-at 5 --call-at 6",
      """
        changes  calls  touches
            720     14       36
            720     15       80
            720     16     1428
            720     17     1560
            720     18     6144
            720     19     2448
            720     20     6048
            720     21     1728
          total           19472
        """,
    )
  })
}

test "one part drops the touches that end partway through a lead" with scenarios {
  with_tool(() => {
    expect_output(
      "list {grandsire} -l 40 --parts 1",
      """
        number  changes  calls  calling
             1       20      2  BB
             2       30      0  ppp
             3       40      2  pSpS
             4       40      2  SpSp
             5       40      4  BSBS
             6       40      4  SBSB
             7       40      4  SSSS
        Touches listed: 7 of 7
        """,
    )
  })
}

test "an extent in three parts is written as one part's positions" with scenarios {
  with_tool(() => {
    expect_output(
      "list {minor_with_singles} -l 720 --min-length 720 --parts 3 --observe 6 "
        + "--call-at 5 --call-at 6 -n 5",
      """
        number  changes  calls  positions
             1      720     15  B6 S6 B6 B5 S6 x3
             2      720     15  B6 B5 S6 B6 S6 x3
             3      720     15  S6 B6 B5 S6 B6 x3
             4      720     15  B5 S5 B5 S5 B6 x3
             5      720     15  B5 S5 B6 B5 S5 x3
        Touches listed: 5 of 80
        """,
    )
  })
}

test "calls and disturbances are counted over all the parts" with scenarios {
  set_time_limit(120s)
  with_tool(() => {
    expect_output(
      "list {minor_with_singles} -l 360 --learner 2 --learner 3 --min-length 360 --parts 2 -n 5",
      """
        number  changes  calls  disturbing  calling
             1      360      6           0  ppBppppBppppSpp x2
             2      360      6           0  ppBppppSppppBpp x2
             3      360      6           0  ppSppppBppppBpp x2
             4      360      8           3  ppBppppSppSppSp x2
             5      360      8           3  ppBpppSppSppSpp x2
        Touches listed: 5 of 24140
        """,
    )
  })
}

test "positions are written out in full unless each part's are the same" with scenarios {
  with_tool(() => {
    expect_output(
      "list {stedman} -l 120 --parts 2 --observe 5",
      """
        number  changes  calls  positions
             1       48      4  S5 S1 S3' S2'
             2      120      2  S4' S5'
             3      120      2  S2' x2
             4      120      2  S2 S2'
             5      120      2  S3' x2
             6      120      2  S3 S3'
             7      120      2  S1' x2
             8      120      2  S5' S4'
             9      120      2  S4 S5'
            10      120      2  S1 S1'
            11      120      2  S5 S4'
            12      120      4  S1' S4 S2' S5'
            13      120      4  S5' S1' S4 S2'
            14      120      4  S4 S3 S5 S2
            15      120      4  S1 S3' x2
            16      120      4  S5 S2 S4' S3
        Touches listed: 16 of 16
        """,
    )
  })
}

test "a plain course has its parts in its calling, but its positions are just plain"
    with scenarios {
  with_tool(() => {
    output = run_command("show 1 {plain_bob} --min-length 40 -l 40 --parts 4 --observe 5").stdout
    expect output.contains("Calling: p x4\nPositions of bell 5: plain\n")
  })
}

test "a touch is shown with its positions, and a double line between its parts" with scenarios {
  with_tool(() => {
    expect_output(
      "show 1 {stedman} -l 48 --learner 4 --parts 2 --observe 5",
      """
        Touch 1 of 1: 48 changes, 4 calls
        Calling: Sp Sp x2
        Positions of bell 5: S5 S1 S3' S2'
        Calls that disturb a learner: 1

          0  12345  . . . 4 .
          1  21354  . . . . 4
          2  23145  . . . 4 .
          3  32415  . . 4 . .
          4  23451  . . 4 . .
          5  24315  . 4 . . .
          6  42315  4 . . . .  single
          7  43251  4 . . . .
          8  34215  . 4 . . .
          9  43125  4 . . . .
         10  41352  4 . . . .
         11  14325  . 4 . . .
         12  13452  . . 4 . .
             -----
         13  31425  . . 4 . .
         14  34152  . 4 . . .
         15  43512  4 . . . .
         16  34521  . 4 . . .
         17  35412  . . 4 . .
         18  53412  . . 4 . .  single
         19  54321  . 4 . . .
         20  45312  4 . . . .
         21  54132  . 4 . . .
         22  51423  . . 4 . .
         23  15432  . . 4 . .
         24  14523  . 4 . . .
             =====
         25  41532  4 . . . .
         26  45123  4 . . . .
         27  54213  . 4 . . .
         28  45231  4 . . . .
         29  42513  4 . . . .
         30  24513  . 4 . . .  single
         31  25431  . . 4 . .
         32  52413  . . 4 . .
         33  25143  . . . 4 .
         34  21534  . . . . 4
         35  12543  . . . 4 .
         36  15234  . . . . 4
             -----
         37  51243  . . . 4 .
         38  52134  . . . . 4
         39  25314  . . . . 4
         40  52341  . . . 4 .
         41  53214  . . . . 4
         42  35214  . . . . 4  single (disturbs 4)
         43  32541  . . . 4 .
         44  23514  . . . . 4
         45  32154  . . . . 4
         46  31245  . . . 4 .
         47  13254  . . . . 4
         48  12345  . . . 4 .
        """,
    )
  })
}
