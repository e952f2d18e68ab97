// These tests run the real main on a simulated machine.
import server/scenarios { run_command, start_command }
import ./end_to_end/tool {
  Warning, expect_cut_short, expect_output, expect_refusal, grandsire, little_bob,
  minor_with_singles, plain_bob, stedman, with_tool,
}

test "counts touches by length and number of calls" with scenarios {
  with_tool(() => {
    expect_output(
      "count {plain_bob} --max-length 60",
      """
        changes  calls  touches
             20      2        1
             40      0        1
             60      3        2
          total               4
        """,
    )
    expect_output(
      "count {plain_bob} --max-length 19",
      """
        changes  calls  touches
          total               0
        """,
    )
  })
}

test "at the work limit, every count is marked as a lower bound" with scenarios {
  with_tool(() => {
    expect_cut_short(
      "count {plain_bob} --max-length 60 --work-limit 10",
      Warning { missing_from: 40 },
      """
        changes  calls     touches
             20      2  at least 1
             40      0  at least 1
          total         at least 2
        """,
    )
  })
}

test "lists touches by number, a page at a time" with scenarios {
  with_tool(() => {
    expect_output(
      "list {plain_bob} --max-length 60",
      """
        number  changes  calls  calling
             1       20      2  BB
             2       40      0  pppp
             3       60      3  pBpBpB
             4       60      3  BpBpBp
        Touches listed: 4 of 4
        """,
    )
    expect_output(
      "list {plain_bob} --max-length 120 --from 10 --limit 1",
      """
        number  changes  calls  calling
            10      120      3  pppBpppBpppB
        Touches listed: 1 of 13
        """,
    )
    expect_output(
      "list {plain_bob} --max-length 60 --from 5",
      """
        number  changes  calls  calling
        Touches listed: 0 of 4
        """,
    )
  })
}

test "a list says that it's incomplete at the work limit" with scenarios {
  with_tool(() => {
    output = run_command("list {plain_bob} --max-length 60 --work-limit 10").stdout
    expect output.starts_with("INCOMPLETE")
      and output.ends_with("Touches listed: 2 of at least 2\n")
  })
}

test "shows a touch's rows, with each call where it takes effect" with scenarios {
  with_tool(() => {
    expect_output(
      "show 1 -b 5 -m 3,1.5.1.5.1 -c bob=3.1 -l 30",
      """
        Touch 1 of 2: 20 changes, 2 calls
        Calling: BB

          0  12345
          1  21354
          2  23145
          3  32415
          4  34251
          5  43521
          6  45312
          7  54132
          8  51423
          9  15432  bob
         10  14523
             -----
         11  41532
         12  45123
         13  54213
         14  52431
         15  25341
         16  23514
         17  32154
         18  31245
         19  13254  bob
         20  12345
        """,
    )
  })
}

test "a number past the last touch is refused, saying whether the search was complete"
    with scenarios {
  with_tool(() => {
    expect_refusal(
      "show 5 {plain_bob} -l 60",
      1,
      "there's no touch 5, since the search has only 4 touches",
    )
    expect_refusal(
      "show 3 {plain_bob} -l 60 --work-limit 10",
      1,
      "touch 3 wasn't found: the search reached its work limit with 2 touches, which is a lower bound",
    )

    output = run_command("show 1 {plain_bob} -l 60 --work-limit 10").stdout
    expect output.starts_with("INCOMPLETE") and output.contains("Touch 1 of at least 2:")
  })
}

test "touches that leave the learner undisturbed are counted, and come first" with scenarios {
  with_tool(() => {
    expect_output(
      "count {plain_bob} -l 120 --learner 5",
      """
        changes  calls  touches  undisturbed
             20      2        1            0
             40      0        1            1
             60      3        2            0
            100      4        5            0
            120      3        4            1
          total              13            2
        """,
    )
    expect_output(
      "list {plain_bob} -l 120 --learner 5 -n 3",
      """
        number  changes  calls  disturbing  calling
             1       40      0           0  pppp
             2      120      3           0  pppBpppBpppB
             3       20      2           1  BB
        Touches listed: 3 of 13
        """,
    )
    expect_refusal(
      "list {plain_bob} -l 120 --learner {each(0, 6)}",
      2,
      "--learner has to be one of the bells (see --help)",
    )
  })
}

test "a search that's cut short still puts an undisturbed extent first" with scenarios {
  with_tool(() => {
    minor = "{minor_with_singles} --work-limit 50000"
    output = run_command("show 1 {minor} --min-length 720 --max-length 720 --learner 2").stdout
    expect output.starts_with("INCOMPLETE") and output.contains("Calls that disturb a learner: 0\n")
  })
}

test "a learner is offered the plain course that only the first search found" with scenarios {
  with_tool(() => {
    limits = "--min-length 50 --max-length 120 --work-limit 50"
    output = run_command("list {stedman} {limits} --learner 1").stdout
    expect output.ends_with("  pp pp pp pp pp\nTouches listed: 1 of at least 1\n")
  })
}

test "if no extent leaves two learners alone, the kindest comes first" with scenarios {
  with_tool(() => {
    extents = "{minor_with_singles} --min-length 720 -l 720 --learner 2 --learner 3"
    expect_cut_short(
      "list {extents} --work-limit 10000000 -n 2",
      Warning { missing_from: 720 },
      """
        number  changes  calls  disturbing  calling
             1      720     18           2  ppBppppBppppSppppBppppBppppSSpppSppSpSppSpSppppSppSpSppSpSSp
             2      720     18           2  ppBppppBppppSppppBppppBppppSSpSppppSpSppSpSppSppppSpSppSpSSp
        Touches listed: 2 of at least 4351
        """,
    )
    expect_cut_short(
      "list {extents} --max-disturbing 5 --work-limit 10000000 --from 215 -n 5",
      Warning { missing_from: 720 },
      """
        number  changes  calls  disturbing  calling
           215      720     18           2  pSSpSppSpSppSppppSpSppSpSppSpppSBppppSppppBppppBppppSppppBpp
           216      720     18           2  pSSpSppSpSppSppppSpSppSpSppSpppSSppppBppppBppppSppppBppppBpp
           217      720     19           5  ppppBpppSpSppSpSppSppppSpSppSpSppSBpBpSppppSppSppppBppppSppB
           218      720     19           5  ppppBpppSpSpSppppSSpSppSppppSpSppSpSppSBpBppppSppppBppppSppB
           219      720     19           5  ppppBpSppppSpSpSppSpSppSppppSpSppSpSppSBpBppppSppppBppppSppB
        Touches listed: 5 of at least 219
        """,
    )
  })
}

test "the touches that a later look finds are counted with the first search's" with scenarios {
  with_tool(() => {
    expect_cut_short(
      "count {little_bob} --min-length 360 -l 360 --learner 3 --learner 4 --work-limit 1000000",
      Warning { missing_from: 360 },
      """
        changes  calls        touches  undisturbed
            360     10     at least 5   at least 0
            360     11    at least 45   at least 0
            360     12   at least 362   at least 0
            360     13   at least 736   at least 0
            360     14  at least 1143   at least 0
            360     15   at least 815   at least 0
            360     16   at least 774   at least 0
            360     17   at least 569   at least 0
            360     18   at least 187   at least 0
            360     19    at least 10   at least 0
            360     20     at least 2   at least 0
          total         at least 4648   at least 0
        """,
    )
  })
}

const short_for_two = "{minor_with_singles} --min-length 108 -l 108 --learner 3 --learner 4"

test "a touch that a later look finds is listed first" with scenarios {
  with_tool(() => {
    expect_cut_short(
      "list {short_for_two} --work-limit 1000 -n 3",
      Warning { missing_from: 108 },
      """
        number  changes  calls  disturbing  calling
             1      108      5           2  SppSBpBpB
             2      108      5           4  ppBppSSSS
             3      108      5           4  ppBSpBpBS
        Touches listed: 3 of at least 56
        """,
    )
  })
}

test "a touch that a later look finds is shown by its number" with scenarios {
  with_tool(() => {
    expect_cut_short("show 1 {short_for_two} --work-limit 1000", Warning { missing_from: 108 }, """
      Touch 1 of at least 56: 108 changes, 5 calls
      Calling: SppSBpBpB
      Calls that disturb a learner: 2

        0  123456  . . 3 4 . .
        1  214365  . . 4 3 . .
        2  241635  . 4 . . 3 .
        3  426153  4 . . . . 3
        4  462513  4 . . . . 3
        5  645231  . 4 . . 3 .
        6  654321  . . 4 3 . .
        7  563412  . . 3 4 . .
        8  536142  . 3 . . 4 .
        9  351624  3 . . . . 4
       10  315264  3 . . . . 4
       11  132546  . 3 . . 4 .
       12  132564  . 3 . . . 4  single
           ------
       13  315246  3 . . . 4 .
       14  351426  3 . . 4 . .
       15  534162  . 3 4 . . .
       16  543612  . 4 3 . . .
       17  456321  4 . . 3 . .
       18  465231  4 . . . 3 .
       19  642513  . 4 . . . 3
       20  624153  . . 4 . . 3
       21  261435  . . . 4 3 .
       22  216345  . . . 3 4 .
       23  123654  . . 3 . . 4
       24  126345  . . . 3 4 .
           ------
       25  213654  . . 3 . . 4
       26  231564  . 3 . . . 4
       27  325146  3 . . . 4 .
       28  352416  3 . . 4 . .
       29  534261  . 3 4 . . .
       30  543621  . 4 3 . . .
       31  456312  4 . . 3 . .
       32  465132  4 . . . 3 .
       33  641523  . 4 . . . 3
       34  614253  . . 4 . . 3
       35  162435  . . . 4 3 .
       36  164253  . . 4 . . 3
           ------
       37  612435  . . . 4 3 .
       38  621345  . . . 3 4 .
       39  263154  . . 3 . . 4
       40  236514  . 3 . . . 4
       41  325641  3 . . . 4 .
       42  352461  3 . . 4 . .
       43  534216  . 3 4 . . .
       44  543126  . 4 3 . . .
       45  451362  4 . . 3 . .
       46  415632  4 . . . 3 .
       47  146523  . 4 . . . 3
       48  146532  . 4 . . 3 .  single
           ------
       49  415623  4 . . . . 3
       50  451263  4 . . . . 3
       51  542136  . 4 . . 3 .
       52  524316  . . 4 3 . .
       53  253461  . . 3 4 . .
       54  235641  . 3 . . 4 .
       55  326514  3 . . . . 4
       56  362154  3 . . . . 4
       57  631245  . 3 . . 4 .
       58  613425  . . 3 4 . .
       59  164352  . . 4 3 . .
       60  146325  . 4 . 3 . .  bob (disturbs 3, 4)
           ------
       61  413652  4 . 3 . . .
       62  431562  4 3 . . . .
       63  345126  3 4 . . . .
       64  354216  3 . 4 . . .
       65  532461  . 3 . 4 . .
       66  523641  . . 3 . 4 .
       67  256314  . . . 3 . 4
       68  265134  . . . . 3 4
       69  621543  . . . . 4 3
       70  612453  . . . 4 . 3
       71  164235  . . 4 . 3 .
       72  162453  . . . 4 . 3
           ------
       73  614235  . . 4 . 3 .
       74  641325  . 4 . 3 . .
       75  463152  4 . 3 . . .
       76  436512  4 3 . . . .
       77  345621  3 4 . . . .
       78  354261  3 . 4 . . .
       79  532416  . 3 . 4 . .
       80  523146  . . 3 . 4 .
       81  251364  . . . 3 . 4
       82  215634  . . . . 3 4
       83  126543  . . . . 4 3
       84  162534  . . . . 3 4  bob
           ------
       85  615243  . . . . 4 3
       86  651423  . . . 4 . 3
       87  564132  . . 4 . 3 .
       88  546312  . 4 . 3 . .
       89  453621  4 . 3 . . .
       90  435261  4 3 . . . .
       91  342516  3 4 . . . .
       92  324156  3 . 4 . . .
       93  231465  . 3 . 4 . .
       94  213645  . . 3 . 4 .
       95  126354  . . . 3 . 4
       96  123645  . . 3 . 4 .
           ------
       97  216354  . . . 3 . 4
       98  261534  . . . . 3 4
       99  625143  . . . . 4 3
      100  652413  . . . 4 . 3
      101  564231  . . 4 . 3 .
      102  546321  . 4 . 3 . .
      103  453612  4 . 3 . . .
      104  435162  4 3 . . . .
      105  341526  3 4 . . . .
      106  314256  3 . 4 . . .
      107  132465  . 3 . 4 . .
      108  123456  . . 3 4 . .  bob (disturbs 3, 4)
      """)
  })
}

test "the looks share one work limit, so they may run out before the kindest touch" with scenarios {
  with_tool(() => {
    expect_cut_short(
      "list {short_for_two} --work-limit 500 -n 3",
      Warning { missing_from: 108, may_lack_kinder: true },
      """
        number  changes  calls  disturbing  calling
             1      108      5           4  ppBppSSSS
             2      108      5           4  ppBSpBpBS
             3      108      5           4  ppBSpBpSB
        Touches listed: 3 of at least 26
        """,
    )

    learners = "--learner 2 --learner 3 --learner 4"
    expect_cut_short(
      "list {minor_with_singles} --min-length 720 -l 720 {learners} --work-limit 1000000 -n 1",
      Warning { missing_from: 720, may_lack_kinder: true },
      """
        number  changes  calls  disturbing  calling
             1      720     16          10  ppppBppppBppppSppppBppppBpppBpppSppppSSpppSppppSBpSppppSppSS
        Touches listed: 1 of at least 1181
        """,
    )
  })
}

test "looking again gets no more work than the limit, however small that is" with scenarios {
  with_tool(() => {
    expect_cut_short(
      "count {plain_bob} -l 120 --learner 5 --work-limit 1",
      Warning { missing_from: 1 },
      """
        changes  calls     touches  undisturbed
          total         at least 0   at least 0
        """,
    )
  })
}

test "a touch is shown with the learners' paths, and the calls that disturb them" with scenarios {
  with_tool(() => {
    output = run_command("show 2 {plain_bob} -l 40 --learner 4 --learner 5").stdout
    expect output.starts_with("""
      Touch 2 of 2: 20 changes, 2 calls
      Calling: BB
      Calls that disturb a learner: 2

        0  12345  . . . 4 5
        1  21435  . . 4 . 5
        2  24153  . 4 . 5 .
      """)
    expect output.contains("\n 10  12354  . . . 5 4  bob (disturbs 5)\n     -----\n")
    expect output.ends_with("\n 20  12345  . . . 4 5  bob (disturbs 4)\n")
    expect run_command("show 2 {plain_bob} -l 120 --learner 5").stdout.count("  bob\n") == 3
  })
}

test "a touch can come round partway through a call" with scenarios {
  with_tool(() => {
    expect_output(
      "show 1 -b 5 -m 5.1.3.1 -c back=5.3.3 -l 2 --learner 1",
      """
        Touch 1 of 1: 2 changes, 1 call
        Calling: B
        Calls that disturb a learner: 1

          0  12345  1 . . . .
          1  21435  . 1 . . .
          2  12345  1 . . . .  back (disturbs 1)
        """,
    )
  })
}

test "a call isn't said to disturb a learner in rows that come after rounds" with scenarios {
  with_tool(() => {
    output = run_command("show 1 -b 5 -m 5.345.1 -c back=5.3 -l 2 --learner 1").stdout
    expect output.ends_with("\n  2  12345  1 . . . .  back\n")
  })
}

test "a list has 20 touches unless it's asked for more, and then it has them all" with scenarios {
  with_tool(() => {
    hunt = "list -b 5 -m 5.1 -c bob=3.1 -c single=3.123 -l 26"
    expect run_command(hunt).stdout.contains("Touches listed: 20 of ")
    expect run_command("{hunt} -n 1001").stdout.contains("Touches listed: 1001 of ")
  })
}

test "the two lengths may be equal, and the last bell may be a learner's" with scenarios {
  with_tool(() => {
    minor = "-b 6 -m x16x16x16,12 --min-length 60 --max-length 60 --learner 6"
    expect run_command("list {minor}").stdout.ends_with("Touches listed: 1 of 1\n")
    expect_refusal("show 2 {minor}", 1, "there's no touch 2, since the search has only 1 touch")
  })
}

test "only the touches that the band can manage are listed" with scenarios {
  with_tool(() => {
    expect_output(
      "list {plain_bob} -l 120 --min-length 60 --max-calls 3 --learner 5 --max-disturbing 2",
      """
        number  changes  calls  disturbing  calling
             1      120      3           0  pppBpppBpppB
             2       60      3           2  pBpBpB
        Touches listed: 2 of 2
        """,
    )
    expect run_command("list {plain_bob} -l 120 --max-calls 2").stdout.ends_with("2 of 2\n")
  })
}

test "long touches are found even if none has exactly the minimum length" with scenarios {
  with_tool(() => {
    minor = "{minor_with_singles} --work-limit 50000"
    result = run_command("show 1 {minor} --min-length 400 --max-length 720")
    expect result.exit_code == 0 and result.stdout.contains(": 408 changes, ")
  })
}

test "limits that make no sense are refused" with scenarios {
  with_tool(() => {
    expect_refusal(
      "list {plain_bob} -l 9 --min-length 10",
      2,
      "--min-length is above --max-length (see --help)",
    )
    expect_refusal(
      "list {plain_bob} -l 9 --max-disturbing 0",
      2,
      "--max-disturbing needs a --learner (see --help)",
    )
    expect_refusal(
      "list {plain_bob} -l 9 --max-calls -1",
      2,
      "--max-calls: can't be negative (see --help)",
    )
  })
}

test "a method may begin with a dash, and the options may come first" with scenarios {
  with_tool(() => {
    expect_output(
      "-b 6 -m -16-16-16,12 -l 9223372036854775807 count",
      """
        changes  calls  touches
             60      0        1
          total               1
        """,
    )
  })
}

test "a mistake on the command line is explained" with scenarios {
  with_tool(() => {
    expect_refusal("count -b 5 -m 5.16 -l 9", 2, "in the method, '6' isn't a place from 1 to 5")
    expect_refusal(
      "count -b 5 -m 5.1 -c bob -l 9",
      2,
      "'bob' isn't a call such as bob=14, or single=345@6",
    )
    expect_refusal("count -b 7 -m 7.1 -l 9", 2, "--bells: has to be 5 or 6 (see --help)")
    expect_refusal("count {plain_bob} -l 0", 2, "--max-length: has to be at least 1 (see --help)")
    expect run_command("--help").stdout.contains("usage")
  })
}

test "each mistake in a method or a call has its own message" with scenarios {
  cases = [
    ("-m 5..1", "in the method, a change is missing"),
    ("-m 41", "in the method, the places in '41' have to rise"),
    ("-m x", "in the method, 'x' leaves a bell with no neighbor to swap with"),
    ("-m 5.1 -c bob=234", "in the call bob, '234' moves no bell, so it would repeat a row"),
    ("-m 5.1 -c bob=3@3", "the call bob doesn't fit in the lead of 2 changes"),
    ("-m 5.1 -c bob=3.5 -c early=3@1", "the call bob overlaps one that ends at change 1"),
    ("-m 5.1 -c bob=1", "the call bob is the same as the changes that it replaces"),
    ("-m 5.1 -c bob=3 -c long=5.3", "the calls bob and long ring the same changes"),
    ("-m 5.1 -c bob=3 -c big=145", "the calls bob and big need different first letters"),
  ]
  with_tool(() => {
    for (arguments, message) in cases { expect_refusal("count -b 5 -l 9 {arguments}", 2, message) }
  })
}

test "a reader that goes away ends the tool with 141" with scenarios {
  with_tool(() => {
    process = start_command("count {plain_bob} --max-length 60")
    process.close_output()
    expect process.wait_for_exit(1m) == 141
  })
}

test "watching a bell changes no count, even if the search is cut short" with scenarios {
  with_tool(() => {
    arguments = "count {minor_with_singles} -l 120 --learner 2 --work-limit {each(500, 1_000_000)}"
    expect run_command("{arguments} --observe 6") == run_command(arguments)
  })
}

test "the bell that's watched has to be one of the bells" with scenarios {
  with_tool(() => {
    expect_refusal(
      "count {plain_bob} -l 9 --observe {each(-1, 0, 6)}",
      2,
      "--observe has to be one of the bells (see --help)",
    )
  })
}

test "only touches that are called at the given positions are listed" with scenarios {
  with_tool(() => {
    expect_output(
      "list {grandsire} -l 80 --observe 3 --call-at 2 --call-at 5",
      """
        number  changes  calls  positions
             1       30      0  plain
             2       39      1  B2
             3       40      2  S5 S5
             4       49      2  B5 B2
             5       49      2  S5 S2
             6       60      3  B5 B5 B5
             7       80      4  B5 S5 B5 S5
             8       80      4  S5 B5 S5 B5
        Touches listed: 8 of 8
        """,
    )
  })
}

test "the extents with the tenor called Wrong and Home are all counted" with scenarios {
  set_time_limit(120s)
  with_tool(() => {
    expect_output(
      "count {minor_with_singles} -l 720 --min-length 720 --observe 6 --call-at 5 --call-at 6",
      """
        changes  calls  touches
            720     14       36
            720     15       80
            720     16     1428
            720     17     1560
            720     18     6144
            720     19     2448
            720     20     6048
            720     21     1728
          total           19472
        """,
    )
  })
}

test "a calling position has to be a place, and needs a bell to watch" with scenarios {
  with_tool(() => {
    expect_refusal(
      "count {minor_with_singles} -l 120 --call-at 5",
      2,
      "--call-at needs --observe (see --help)",
    )
    expect_refusal(
      "count {plain_bob} -l 9 --observe 5 --call-at 5 --call-at {each(-1, 0, 6)}",
      2,
      "--call-at has to be one of the places (see --help)",
    )
  })
}

test "one part drops the touches that end partway through a lead" with scenarios {
  with_tool(() => {
    expect_output(
      "list {grandsire} -l 40 --parts 1",
      """
        number  changes  calls  calling
             1       20      2  BB
             2       30      0  ppp
             3       40      2  pSpS
             4       40      2  SpSp
             5       40      4  BSBS
             6       40      4  SBSB
             7       40      4  SSSS
        Touches listed: 7 of 7
        """,
    )
  })
}

test "there has to be at least one part" with scenarios {
  with_tool(() => {
    expect_refusal(
      "count {plain_bob} -l 9 --parts {each(-1, 0)}",
      2,
      "--parts: has to be at least 1 (see --help)",
    )
  })
}

test "an extent in three parts is written as one part's positions" with scenarios {
  with_tool(() => {
    expect_output(
      "list {minor_with_singles} -l 720 --min-length 720 --parts 3 --observe 6 "
        + "--call-at 5 --call-at 6 -n 5",
      """
        number  changes  calls  positions
             1      720     15  B6 S6 B6 B5 S6 x3
             2      720     15  B6 B5 S6 B6 S6 x3
             3      720     15  S6 B6 B5 S6 B6 x3
             4      720     15  B5 S5 B5 S5 B6 x3
             5      720     15  B5 S5 B6 B5 S5 x3
        Touches listed: 5 of 80
        """,
    )
  })
}

test "calls and disturbances are counted over all the parts" with scenarios {
  set_time_limit(120s)
  with_tool(() => {
    expect_output(
      "list {minor_with_singles} -l 360 --learner 2 --learner 3 --min-length 360 --parts 2 -n 5",
      """
        number  changes  calls  disturbing  calling
             1      360      6           0  ppBppppBppppSpp x2
             2      360      6           0  ppBppppSppppBpp x2
             3      360      6           0  ppSppppBppppBpp x2
             4      360      8           3  ppBppppSppSppSp x2
             5      360      8           3  ppBpppSppSppSpp x2
        Touches listed: 5 of 24140
        """,
    )
  })
}

test "positions are written out in full unless each part's are the same" with scenarios {
  with_tool(() => {
    expect_output(
      "list {stedman} -l 120 --parts 2 --observe 5",
      """
        number  changes  calls  positions
             1       48      4  S5 S1 S3' S2'
             2      120      2  S4' S5'
             3      120      2  S2' x2
             4      120      2  S2 S2'
             5      120      2  S3' x2
             6      120      2  S3 S3'
             7      120      2  S1' x2
             8      120      2  S5' S4'
             9      120      2  S4 S5'
            10      120      2  S1 S1'
            11      120      2  S5 S4'
            12      120      4  S1' S4 S2' S5'
            13      120      4  S5' S1' S4 S2'
            14      120      4  S4 S3 S5 S2
            15      120      4  S1 S3' x2
            16      120      4  S5 S2 S4' S3
        Touches listed: 16 of 16
        """,
    )
  })
}

test "a touch is shown with its positions, and a double line between its parts" with scenarios {
  with_tool(() => {
    expect_output(
      "show 1 {stedman} -l 48 --learner 4 --parts 2 --observe 5",
      """
        Touch 1 of 1: 48 changes, 4 calls
        Calling: Sp Sp x2
        Positions of bell 5: S5 S1 S3' S2'
        Calls that disturb a learner: 1

          0  12345  . . . 4 .
          1  21354  . . . . 4
          2  23145  . . . 4 .
          3  32415  . . 4 . .
          4  23451  . . 4 . .
          5  24315  . 4 . . .
          6  42315  4 . . . .  single
          7  43251  4 . . . .
          8  34215  . 4 . . .
          9  43125  4 . . . .
         10  41352  4 . . . .
         11  14325  . 4 . . .
         12  13452  . . 4 . .
             -----
         13  31425  . . 4 . .
         14  34152  . 4 . . .
         15  43512  4 . . . .
         16  34521  . 4 . . .
         17  35412  . . 4 . .
         18  53412  . . 4 . .  single
         19  54321  . 4 . . .
         20  45312  4 . . . .
         21  54132  . 4 . . .
         22  51423  . . 4 . .
         23  15432  . . 4 . .
         24  14523  . 4 . . .
             =====
         25  41532  4 . . . .
         26  45123  4 . . . .
         27  54213  . 4 . . .
         28  45231  4 . . . .
         29  42513  4 . . . .
         30  24513  . 4 . . .  single
         31  25431  . . 4 . .
         32  52413  . . 4 . .
         33  25143  . . . 4 .
         34  21534  . . . . 4
         35  12543  . . . 4 .
         36  15234  . . . . 4
             -----
         37  51243  . . . 4 .
         38  52134  . . . . 4
         39  25314  . . . . 4
         40  52341  . . . 4 .
         41  53214  . . . . 4
         42  35214  . . . . 4  single (disturbs 4)
         43  32541  . . . 4 .
         44  23514  . . . . 4
         45  32154  . . . . 4
         46  31245  . . . 4 .
         47  13254  . . . . 4
         48  12345  . . . 4 .
        """,
    )
  })
}

test "a plain course has its parts in its calling, but its positions are just plain"
    with scenarios {
  with_tool(() => {
    output = run_command("show 1 {plain_bob} --min-length 40 -l 40 --parts 4 --observe 5").stdout
    expect output.contains("Calling: p x4\nPositions of bell 5: plain\n")
  })
}

test "a touch is listed once, and not from every lead" with scenarios {
  with_tool(() => {
    expect_output(
      "list {plain_bob} -l 120 --skip-rotations",
      """
        number  changes  calls  calling
             1       20      2  BB
             2       40      0  pppp
             3       60      3  pBpBpB
             5      100      4  ppBpBppBpB
            10      120      3  pppBpppBpppB
        Touches listed: 5 of 13
        """,
    )
  })
}

test "a page without rotations starts at the next touch that's listed" with scenarios {
  with_tool(() => {
    expect_output(
      "list {minor_with_singles} -l 120 --observe 1 --skip-rotations --from 11 -n 5",
      """
        number  changes  calls  positions
            12       72      4  S1' B1 S1' B1
            21       72      6  B1 B1 S1 B1 B1 S1
            24       72      6  S1 S1 S1 S1 S1 S1
            25       96      3  S1''' B1' S1'
            33       96      4  S1' S1' S1' S1'
        Touches listed: 5 of 175
        """,
    )
  })
}

test "the 40 extents of Cambridge in three parts are really four" with scenarios {
  with_tool(() => {
    expect_output(
      "list -b 6 -m x36x14x12x36x14x56,12 -l 720 -c bob=14 --min-length 720 --parts 3 "
        + "--observe 6 --skip-rotations",
      """
        number  changes  calls  positions
             1      720      9  B6 B5 B6 x3
             2      720      9  B6 B2 B2 B3 B5 B4 B2 B4 B6
            21      720     21  B2 B4 B5 B6 B4 B5 B3 B5 B6 B4 B3 B2 B6 B4 B3 B5 B3 B5 B3 B2 B6
            22      720     21  B2 B4 B5 B3 B2 B4 B5 B6 B2 B6 B4 B5 B6 B4 B3 B5 B3 B2 B6 B2 B6
        Touches listed: 4 of 40
        """,
    )
  })
}

test "a touch that comes round partway through a lead has no rotations" with scenarios {
  with_tool(() => {
    expect_output(
      "list {grandsire} -l 40 --skip-rotations",
      """
        number  changes  calls  calling
             1       20      2  BB
             2       30      0  ppp
             3       39      1  pBpp
             4       40      2  pSpS
             6       40      4  BSBS
             8       40      4  SSSS
        Touches listed: 6 of 8
        """,
    )
  })
}

test "a rotation moves whole leads, and not parts of one" with scenarios {
  with_tool(() => {
    expect_output(
      "list {stedman} -l 120 --min-length 120 --skip-rotations",
      """
        number  changes  calls  calling
             1      120      2  pp pp pp pp pS pp pp pp pp pS
             2      120      2  pp pp pp pp Sp pp pp pp pp Sp
            11      120      4  pp pp Sp pp pS pp pp Sp pp pS
        Touches listed: 3 of 15
        """,
    )
  })
}

test "no touch is left out for a rotation that's called at other positions" with scenarios {
  with_tool(() => {
    expect_output(
      "list {plain_bob} -l 120 --observe 5 --call-at 2 --call-at 3 --call-at 4 --skip-rotations",
      """
        number  changes  calls  positions
             1       40      0  plain
             2       60      3  B4 B4 B4
             3      100      4  B3 B2 B4 B4
             6      120      3  B2 B3 B4
        Touches listed: 4 of 8
        """,
    )
  })
}

test "touches in parts are listed without their rotations" with scenarios {
  with_tool(() => {
    expect_output(
      "list {plain_bob} -l 120 --parts 2 --observe 5 --skip-rotations",
      """
        number  changes  calls  positions
             1       20      2  B4 B5
             2       40      0  plain
             3      100      4  B2 B5 x2
        Touches listed: 3 of 7
        """,
    )
  })
}

// The calling that comes first, pppBpppBpppB, disturbs this learner at every call.
test "of each set of rotations, a learner is given the kindest" with scenarios {
  with_tool(() => {
    expect_output(
      "list {plain_bob} -l 120 --learner 2 --skip-rotations",
      """
        number  changes  calls  disturbing  calling
             1       40      0           0  pppp
             2      120      3           0  pBpppBpppBpp
             3       20      2           2  BB
             4       60      3           2  pBpBpB
             6      100      4           2  pBppBpBppB
        Touches listed: 5 of 13
        """,
    )
  })
}

test "only a list can skip rotations" with scenarios {
  with_tool(() => {
    result = run_command("{each("count", "show 1")} {plain_bob} -l 120 --skip-rotations")
    expect result.exit_code == 2 and result.stdout == ""
    expect result.stderr.contains("skip-rotations")
  })
}

const grandsire_minor = "-b 6 -m 3,1x1x1x -c bob=3.1 -c single=3.123 --work-limit 20000000"

test "a search that finds nothing gives its touches in six parts" with scenarios {
  set_time_limit(120s)
  with_tool(() => {
    expect_cut_short(
      "count {grandsire_minor} --min-length 720 -l 720",
      Warning { missing_from: 720, only_in_parts: 6 },
      """
        changes  calls      touches
            720     60  at least 20
          total         at least 20
        """,
    )
  })
}

test "the touches in parts keep to the calling positions, and are written in full" with scenarios {
  set_time_limit(120s)
  with_tool(() => {
    expect_cut_short(
      "list {minor_with_singles} --min-length 720 -l 720 --observe 2 --call-at 3 --call-at 4 "
        + "--call-at 5 --call-at 6 --work-limit 20000000 -n 3",
      Warning { missing_from: 720, only_in_parts: 6 },
      """
        number  changes  calls  positions
             1      720     24  B4 S4 B6 B5 B5 S3 B3 B3 B4 S4 B6 B5 B5 S3 B3 B3 B4 S4 B6 B5 B5 S3 B3 B3
             2      720     24  B5 S3 B3 B3 B4 S4 B6 B5 B5 S3 B3 B3 B4 S4 B6 B5 B5 S3 B3 B3 B4 S4 B6 B5
             3      720     24  B5 S4 S4 S5 B6 S5 S3 S3 B5 S4 S4 S5 B6 S5 S3 S3 B5 S4 S4 S5 B6 S5 S3 S3
        Touches listed: 3 of at least 11
        """,
    )
  })
}

test "if there's no touch in six parts either, it gives those in five" with scenarios {
  set_time_limit(120s)
  with_tool(() => {
    expect_cut_short(
      "list {grandsire_minor} --min-length 660 -l 660 --from 2 -n 2",
      Warning { missing_from: 660, only_in_parts: 5 },
      """
        number  changes  calls  calling
             2      660     50  pBSSSBSSSSBpBSSSBSSSSBpBSSSBSSSSBpBSSSBSSSSBpBSSSBSSSSB
             3      660     50  pSSSSSBSSSSpSSSSSBSSSSpSSSSSBSSSSpSSSSSBSSSSpSSSSSBSSSS
        Touches listed: 2 of at least 143
        """,
    )
  })
}

test "touches in six parts are written in the two that were asked for" with scenarios {
  set_time_limit(120s)
  with_tool(() => {
    expect_cut_short(
      "list {grandsire_minor} --min-length 720 -l 720 --parts 2 --skip-rotations",
      Warning { missing_from: 720, only_in_parts: 6 },
      """
        number  changes  calls  calling
             1      720     60  BBBBSBSSSSBBBBSBSSSSBBBBSBSSSS x2
             2      720     60  BBBBSSSSBSBBBBSSSSBSBBBBSSSSBS x2
        Touches listed: 2 of at least 20
        """,
    )
  })
}

test "Little Bob reaches 480 rows, so it has exactly no longer touch" with scenarios {
  with_tool(() => {
    expect_output(
      "count {little_bob} -l 720 --min-length {each(481, 720)} --work-limit 1",
      """
        changes  calls  touches
          total               0
        """,
    )
    expect_cut_short(
      "count {little_bob} -l 720 --min-length 480 --work-limit 4",
      Warning { missing_from: 480 },
      """
        changes  calls     touches
          total         at least 0
        """,
    )
  })
}

test "the warning says when touch 1 may not be the kindest" with scenarios {
  set_time_limit(120s)
  with_tool(() => {
    expect_cut_short(
      "list {minor_with_singles} --min-length 720 -l 720 --learner 2 --learner 4 --learner 6 "
        + "--work-limit 20000000 -n 1",
      Warning { missing_from: 720, may_lack_kinder: true },
      """
        number  changes  calls  disturbing  calling
             1      720     15          15  ppppBppppBppppSppppBpppBppppBppppBBpppBpppSppppSSppppBppppSS
        Touches listed: 1 of at least 9773
        """,
    )
  })
}

test "the warning names the parts first, and then says that a kinder touch may be missing"
    with scenarios {
  set_time_limit(120s)
  with_tool(() => {
    expect_cut_short(
      "list {grandsire_minor} --min-length 720 -l 720 --learner 6 -n 2",
      Warning { missing_from: 720, only_in_parts: 6, may_lack_kinder: true },
      """
        number  changes  calls  disturbing  calling
             1      720     60          54  BBBBSBSSSSBBBBSBSSSSBBBBSBSSSSBBBBSBSSSSBBBBSBSSSSBBBBSBSSSS
             2      720     60          54  BBBBSSSSBSBBBBSSSSBSBBBBSSSSBSBBBBSSSSBSBBBBSSSSBSBBBBSSSSBS
        Touches listed: 2 of at least 20
        """,
    )
  })
}
