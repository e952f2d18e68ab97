// What's printed when a search reaches its work limit: the warning, the marks and the tries.
import server/scenarios { run_command }
import ./tool {
  Warning, expect_cut_short, expect_output, expect_refusal, little_bob, minor_with_singles,
  plain_bob, with_tool,
}

test "at the work limit, every count is marked as a lower bound" with scenarios {
  with_tool(() => {
    expect_cut_short(
      "count {plain_bob} --max-length 60 --work-limit 10",
      Warning { missing_from: 40 },
      """
        changes  calls     touches
             20      2  at least 1
             40      0  at least 1
          total         at least 2
        """,
    )
  })
}

test "a list says that it's incomplete at the work limit" with scenarios {
  with_tool(() => {
    output = run_command("list {plain_bob} --max-length 60 --work-limit 10").stdout
    expect output.starts_with("INCOMPLETE")
      and output.ends_with("Touches listed: 2 of at least 2\n")
  })
}

test "long touches are found even if none has exactly the minimum length" with scenarios {
  with_tool(() => {
    minor = "{minor_with_singles} --work-limit 50000"
    result = run_command("show 1 {minor} --min-length 400 --max-length 720")
    expect result.exit_code == 0 and result.stdout.contains(": 408 changes, ")
  })
}

test "Little Bob reaches 480 rows, so it has exactly no longer touch" with scenarios {
  with_tool(() => {
    expect_output(
      "count {little_bob} -l 720 --min-length {each(481, 720)} --work-limit 1",
      """
        changes  calls  touches
          total               0
        """,
    )
    expect_cut_short(
      "count {little_bob} -l 720 --min-length 480 --work-limit 4",
      Warning { missing_from: 480 },
      """
        changes  calls     touches
          total         at least 0
        """,
    )
  })
}

test "a length beyond the rows in reach needs no search, whatever the other options"
    with scenarios {
  with_tool(() => {
    expect_output(
      "list {little_bob} --min-length 720 -l 720 --learner 6 --observe 6 --work-limit 1 "
        + "--skip-rotations",
      """
        number  changes  calls  disturbing  positions
        Touches listed: 0 of 0
        """,
    )
  })
}

const grandsire_minor = "-b 6 -m 3,1x1x1x -c bob=3.1 -c single=3.123 --work-limit 20000000"

test "a search that finds nothing gives its touches in six parts" with scenarios {
  set_time_limit(120s)
  with_tool(() => {
    expect_cut_short(
      "count {grandsire_minor} --min-length 720 -l 720",
      Warning { missing_from: 720, only_in_parts: 6 },
      """
        changes  calls      touches
            720     60  at least 20
          total         at least 20
        """,
    )
  })
}

test "if there's no touch in six parts either, it gives those in five" with scenarios {
  set_time_limit(120s)
  with_tool(() => {
    expect_cut_short(
      "list {grandsire_minor} --min-length 660 -l 660 --from 2 -n 2",
      Warning { missing_from: 660, only_in_parts: 5 },
      """
        number  changes  calls  calling
             2      660     50  pBSSSBSSSSBpBSSSBSSSSBpBSSSBSSSSBpBSSSBSSSSBpBSSSBSSSSB
             3      660     50  pSSSSSBSSSSpSSSSSBSSSSpSSSSSBSSSSpSSSSSBSSSSpSSSSSBSSSS
        Touches listed: 2 of at least 143
        """,
    )
  })
}

test "the warning names the parts of the try that found touches, down to two" with scenarios {
  with_tool(() => {
    original = "-b 5 -m 3.1 -c bob=5 -c single=145 --min-length 56 -l 56"
    expect_cut_short(
      "list {original} --observe 5 --work-limit 300",
      Warning { missing_from: 56, only_in_parts: 4 },
      """
        number  changes  calls  positions
             1       56     16  B3'' B2 B2 S1 B2 B1 B1 S3 B1 B4 B5 S4 B5'' B3' B4 S5
        Touches listed: 1 of at least 1
        """,
    )
    expect_cut_short(
      "list {original} --work-limit 200",
      Warning { missing_from: 56, only_in_parts: 2 },
      """
        number  changes  calls  calling
             1       56     10  ppBppBppBppBpSppBppBppBppBpS
        Touches listed: 1 of at least 1
        """,
    )
  })
}

test "the touches in parts keep to the calling positions, and are written in full" with scenarios {
  set_time_limit(120s)
  with_tool(() => {
    expect_cut_short(
      "list {minor_with_singles} --min-length 720 -l 720 --observe 2 --call-at 3 --call-at 4 "
        + "--call-at 5 --call-at 6 --work-limit 20000000 -n 3",
      Warning { missing_from: 720, only_in_parts: 6 },
      """
        number  changes  calls  positions
             1      720     24  B4 S4 B6 B5 B5 S3 B3 B3 B4 S4 B6 B5 B5 S3 B3 B3 B4 S4 B6 B5 B5 S3 B3 B3
             2      720     24  B5 S3 B3 B3 B4 S4 B6 B5 B5 S3 B3 B3 B4 S4 B6 B5 B5 S3 B3 B3 B4 S4 B6 B5
             3      720     24  B5 S4 S4 S5 B6 S5 S3 S3 B5 S4 S4 S5 B6 S5 S3 S3 B5 S4 S4 S5 B6 S5 S3 S3
        Touches listed: 3 of at least 11
        """,
    )
  })
}

test "touches in six parts are written in the two that were asked for" with scenarios {
  set_time_limit(120s)
  with_tool(() => {
    expect_cut_short(
      "list {grandsire_minor} --min-length 720 -l 720 --parts 2 --skip-rotations",
      Warning { missing_from: 720, only_in_parts: 6 },
      """
        number  changes  calls  calling
             1      720     60  BBBBSBSSSSBBBBSBSSSSBBBBSBSSSS x2
             2      720     60  BBBBSSSSBSBBBBSSSSBSBBBBSSSSBS x2
        Touches listed: 2 of at least 20
        """,
    )
  })
}

test "the warning says when touch 1 may not be the kindest" with scenarios {
  set_time_limit(120s)
  with_tool(() => {
    expect_cut_short(
      "list {minor_with_singles} --min-length 720 -l 720 --learner 2 --learner 4 --learner 6 "
        + "--work-limit 20000000 -n 1",
      Warning { missing_from: 720, may_lack_kinder: true },
      """
        number  changes  calls  disturbing  calling
             1      720     15          15  ppppBppppBppppSppppBpppBppppBppppBBpppBpppSppppSSppppBppppSS
        Touches listed: 1 of at least 9773
        """,
    )
  })
}

test "the warning names the parts first, and then says that a kinder touch may be missing"
    with scenarios {
  set_time_limit(120s)
  with_tool(() => {
    expect_cut_short(
      "list {grandsire_minor} --min-length 720 -l 720 --learner 6 -n 2",
      Warning { missing_from: 720, only_in_parts: 6, may_lack_kinder: true },
      """
        number  changes  calls  disturbing  calling
             1      720     60          54  BBBBSBSSSSBBBBSBSSSSBBBBSBSSSSBBBBSBSSSSBBBBSBSSSSBBBBSBSSSS
             2      720     60          54  BBBBSSSSBSBBBBSSSSBSBBBBSSSSBSBBBBSSSSBSBBBBSSSSBSBBBBSSSSBS
        Touches listed: 2 of at least 20
        """,
    )
  })
}

test "a touch that a try finds is shown by its number, and there is no other" with scenarios {
  with_tool(() => {
    search = "-b 5 -m 5.1 -c bob=145 --min-length 24 -l 24 --learner 2 --work-limit 100"
    expect_cut_short(
      "show 1 {search}",
      Warning { missing_from: 24, only_in_parts: 6, may_lack_kinder: true },
      """
        Touch 1 of at least 1: 24 changes, 6 calls
        Calling: pBpBpBpBpBpB
        Calls that disturb a learner: 2

          0  12345  . 2 . . .
          1  21435  2 . . . .
          2  24153  2 . . . .
             -----
          3  42513  . 2 . . .
          4  45213  . . 2 . .  bob
             -----
          5  54123  . . . 2 .
          6  51432  . . . . 2
             -----
          7  15342  . . . . 2
          8  13542  . . . . 2  bob (disturbs 2)
             -----
          9  31452  . . . . 2
         10  34125  . . . 2 .
             -----
         11  43215  . . 2 . .
         12  42315  . 2 . . .  bob
             -----
         13  24135  2 . . . .
         14  21453  2 . . . .
             -----
         15  12543  . 2 . . .
         16  15243  . . 2 . .  bob
             -----
         17  51423  . . . 2 .
         18  54132  . . . . 2
             -----
         19  45312  . . . . 2
         20  43512  . . . . 2  bob (disturbs 2)
             -----
         21  34152  . . . . 2
         22  31425  . . . 2 .
             -----
         23  13245  . . 2 . .
         24  12345  . 2 . . .  bob
        """,
    )
    expect_refusal(
      "show 2 {search}",
      1,
      "touch 2 wasn't found: the search reached its work limit with 1 touch, which is a lower bound",
    )
  })
}
