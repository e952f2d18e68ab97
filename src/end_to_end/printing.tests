// What each command prints for a search that's complete.
import server/scenarios { run_command, start_command }
import ./tool { expect_output, expect_refusal, grandsire, plain_bob, with_tool }

test "counts touches by length and number of calls" with scenarios {
  with_tool(() => {
    expect_output(
      "count {plain_bob} --max-length 60",
      """
        changes  calls  touches
             20      2        1
             40      0        1
             60      3        2
          total               4
        """,
    )
    expect_output(
      "count {plain_bob} --max-length 19",
      """
        changes  calls  touches
          total               0
        """,
    )
  })
}

test "lists touches by number, a page at a time" with scenarios {
  with_tool(() => {
    expect_output(
      "list {plain_bob} --max-length 60",
      """
        number  changes  calls  calling
             1       20      2  BB
             2       40      0  pppp
             3       60      3  pBpBpB
             4       60      3  BpBpBp
        Touches listed: 4 of 4
        """,
    )
    expect_output(
      "list {plain_bob} --max-length 120 --from 10 --limit 1",
      """
        number  changes  calls  calling
            10      120      3  pppBpppBpppB
        Touches listed: 1 of 13
        """,
    )
    expect_output(
      "list {plain_bob} --max-length 60 --from 5",
      """
        number  changes  calls  calling
        Touches listed: 0 of 4
        """,
    )
  })
}

test "a list has 20 touches unless it's asked for more, and then it has them all" with scenarios {
  with_tool(() => {
    hunt = "list -b 5 -m 5.1 -c bob=3.1 -c single=3.123 -l 26"
    expect run_command(hunt).stdout.contains("Touches listed: 20 of ")
    expect run_command("{hunt} -n 1001").stdout.contains("Touches listed: 1001 of ")
  })
}

test "a page may ask for the largest number of touches that there could be" with scenarios {
  with_tool(() => {
    expect_output(
      "list {grandsire} -l 60 --learner 3 --from 18 -n 9223372036854775807",
      """
        number  changes  calls  disturbing  calling
            18       59      4           4  BSpSBp
            19       59      4           4  BSBpSp
            20       59      4           4  SSSpSp
        Touches listed: 3 of 20
        """,
    )
  })
}

test "shows a touch's rows, with each call where it takes effect" with scenarios {
  with_tool(() => {
    expect_output(
      "show 1 -b 5 -m 3,1.5.1.5.1 -c bob=3.1 -l 30",
      """
        Touch 1 of 2: 20 changes, 2 calls
        Calling: BB

          0  12345
          1  21354
          2  23145
          3  32415
          4  34251
          5  43521
          6  45312
          7  54132
          8  51423
          9  15432  bob
         10  14523
             -----
         11  41532
         12  45123
         13  54213
         14  52431
         15  25341
         16  23514
         17  32154
         18  31245
         19  13254  bob
         20  12345
        """,
    )
  })
}

test "a touch can come round partway through a call" with scenarios {
  with_tool(() => {
    expect_output(
      "show 1 -b 5 -m 5.1.3.1 -c back=5.3.3 -l 2 --learner 1",
      """
        Touch 1 of 1: 2 changes, 1 call
        Calling: B
        Calls that disturb a learner: 1

          0  12345  1 . . . .
          1  21435  . 1 . . .
          2  12345  1 . . . .  back (disturbs 1)
        """,
    )
  })
}

test "only the touches that the band can manage are listed" with scenarios {
  with_tool(() => {
    expect_output(
      "list {plain_bob} -l 120 --min-length 60 --max-calls 3 --learner 5 --max-disturbing 2",
      """
        number  changes  calls  disturbing  calling
             1      120      3           0  pppBpppBpppB
             2       60      3           2  pBpBpB
        Touches listed: 2 of 2
        """,
    )
    expect run_command("list {plain_bob} -l 120 --max-calls 2").stdout.ends_with("2 of 2\n")
  })
}

test "the two lengths may be equal, and the last bell may be a learner's" with scenarios {
  with_tool(() => {
    minor = "-b 6 -m x16x16x16,12 --min-length 60 --max-length 60 --learner 6"
    expect run_command("list {minor}").stdout.ends_with("Touches listed: 1 of 1\n")
    expect_refusal("show 2 {minor}", 1, "there's no touch 2, since the search has only 1 touch")
  })
}

test "a method may begin with a dash, and the options may come first" with scenarios {
  with_tool(() => {
    expect_output(
      "-b 6 -m -16-16-16,12 -l 9223372036854775807 count",
      """
        changes  calls  touches
             60      0        1
          total               1
        """,
    )
  })
}

test "a reader that goes away ends the tool with 141" with scenarios {
  with_tool(() => {
    process = start_command("count {plain_bob} --max-length 60")
    process.close_output()
    expect process.wait_for_exit(1m) == 141
  })
}
