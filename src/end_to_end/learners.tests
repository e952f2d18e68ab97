// What `--learner` does, first in a complete search, and then in one that has to look again.
import server/scenarios { run_command }
import ./tool {
  Warning, expect_cut_short, expect_output, little_bob, minor_with_singles, plain_bob, stedman,
  with_tool,
}

test "touches that leave the learner undisturbed are counted, and come first" with scenarios {
  with_tool(() => {
    expect_output(
      "count {plain_bob} -l 120 --learner 5",
      """
        changes  calls  touches  undisturbed
             20      2        1            0
             40      0        1            1
             60      3        2            0
            100      4        5            0
            120      3        4            1
          total              13            2
        """,
    )
    expect_output(
      "list {plain_bob} -l 120 --learner 5 -n 3",
      """
        number  changes  calls  disturbing  calling
             1       40      0           0  pppp
             2      120      3           0  pppBpppBpppB
             3       20      2           1  BB
        Touches listed: 3 of 13
        """,
    )
  })
}

test "a touch is shown with the learners' paths, and the calls that disturb them" with scenarios {
  with_tool(() => {
    output = run_command("show 2 {plain_bob} -l 40 --learner 4 --learner 5").stdout
    expect output.starts_with("""
      Touch 2 of 2: 20 changes, 2 calls
      Calling: BB
      Calls that disturb a learner: 2

        0  12345  . . . 4 5
        1  21435  . . 4 . 5
        2  24153  . 4 . 5 .
      """)
    expect output.contains("\n 10  12354  . . . 5 4  bob (disturbs 5)\n     -----\n")
    expect output.ends_with("\n 20  12345  . . . 4 5  bob (disturbs 4)\n")
    expect run_command("show 2 {plain_bob} -l 120 --learner 5").stdout.count("  bob\n") == 3
  })
}

test "a call isn't said to disturb a learner in rows that come after rounds" with scenarios {
  with_tool(() => {
    output = run_command("show 1 -b 5 -m 5.345.1 -c back=5.3 -l 2 --learner 1").stdout
    expect output.ends_with("\n  2  12345  1 . . . .  back\n")
  })
}

test "a search that's cut short still puts an undisturbed extent first" with scenarios {
  with_tool(() => {
    minor = "{minor_with_singles} --work-limit 50000"
    output = run_command("show 1 {minor} --min-length 720 --max-length 720 --learner 2").stdout
    expect output.starts_with("INCOMPLETE") and output.contains("Calls that disturb a learner: 0\n")
  })
}

test "a learner is offered the plain course that only the first search found" with scenarios {
  with_tool(() => {
    limits = "--min-length 50 --max-length 120 --work-limit 50"
    output = run_command("list {stedman} {limits} --learner 1").stdout
    expect output.ends_with("  pp pp pp pp pp\nTouches listed: 1 of at least 1\n")
  })
}

test "if no extent leaves two learners alone, the kindest comes first" with scenarios {
  with_tool(() => {
    extents = "{minor_with_singles} --min-length 720 -l 720 --learner 2 --learner 3"
    expect_cut_short(
      "list {extents} --work-limit 10000000 -n 2",
      Warning { missing_from: 720 },
      """
        number  changes  calls  disturbing  calling
             1      720     18           2  ppBppppBppppSppppBppppBppppSSpppSppSpSppSpSppppSppSpSppSpSSp
             2      720     18           2  ppBppppBppppSppppBppppBppppSSpSppppSpSppSpSppSppppSpSppSpSSp
        Touches listed: 2 of at least 4351
        """,
    )
    expect_cut_short(
      "list {extents} --max-disturbing 5 --work-limit 10000000 --from 215 -n 5",
      Warning { missing_from: 720 },
      """
        number  changes  calls  disturbing  calling
           215      720     18           2  pSSpSppSpSppSppppSpSppSpSppSpppSBppppSppppBppppBppppSppppBpp
           216      720     18           2  pSSpSppSpSppSppppSpSppSpSppSpppSSppppBppppBppppSppppBppppBpp
           217      720     19           5  ppppBpppSpSppSpSppSppppSpSppSpSppSBpBpSppppSppSppppBppppSppB
           218      720     19           5  ppppBpppSpSpSppppSSpSppSppppSpSppSpSppSBpBppppSppppBppppSppB
           219      720     19           5  ppppBpSppppSpSpSppSpSppSppppSpSppSpSppSBpBppppSppppBppppSppB
        Touches listed: 5 of at least 219
        """,
    )
  })
}

test "the touches that a later look finds are counted with the first search's" with scenarios {
  with_tool(() => {
    expect_cut_short(
      "count {little_bob} --min-length 360 -l 360 --learner 3 --learner 4 --work-limit 1000000",
      Warning { missing_from: 360 },
      """
        changes  calls        touches  undisturbed
            360     10     at least 5   at least 0
            360     11    at least 45   at least 0
            360     12   at least 362   at least 0
            360     13   at least 736   at least 0
            360     14  at least 1143   at least 0
            360     15   at least 815   at least 0
            360     16   at least 774   at least 0
            360     17   at least 569   at least 0
            360     18   at least 187   at least 0
            360     19    at least 10   at least 0
            360     20     at least 2   at least 0
          total         at least 4648   at least 0
        """,
    )
  })
}

const short_for_two = "{minor_with_singles} --min-length 108 -l 108 --learner 3 --learner 4"

test "a touch that a later look finds is listed first" with scenarios {
  with_tool(() => {
    expect_cut_short(
      "list {short_for_two} --work-limit 1000 -n 3",
      Warning { missing_from: 108 },
      """
        number  changes  calls  disturbing  calling
             1      108      5           2  SppSBpBpB
             2      108      5           4  ppBppSSSS
             3      108      5           4  ppBSpBpBS
        Touches listed: 3 of at least 56
        """,
    )
  })
}

test "a page without rotations has both a look's touches and the first search's" with scenarios {
  with_tool(() => {
    expect_cut_short(
      "list {short_for_two} --work-limit 1000 --skip-rotations -n 6",
      Warning { missing_from: 108 },
      """
        number  changes  calls  disturbing  calling
             1      108      5           2  SppSBpBpB
             2      108      5           4  ppBppSSSS
             3      108      5           4  ppBSpBpBS
             4      108      5           4  ppBSpBpSB
             6      108      5           4  ppSBpBpSB
             7      108      5           4  ppSBBSppB
        Touches listed: 6 of at least 56
        """,
    )
  })
}

test "the looks share one work limit, so they may run out before the kindest touch" with scenarios {
  with_tool(() => {
    expect_cut_short(
      "list {short_for_two} --work-limit 500 -n 3",
      Warning { missing_from: 108, may_lack_kinder: true },
      """
        number  changes  calls  disturbing  calling
             1      108      5           4  ppBppSSSS
             2      108      5           4  ppBSpBpBS
             3      108      5           4  ppBSpBpSB
        Touches listed: 3 of at least 26
        """,
    )

    learners = "--learner 2 --learner 3 --learner 4"
    expect_cut_short(
      "list {minor_with_singles} --min-length 720 -l 720 {learners} --work-limit 1000000 -n 1",
      Warning { missing_from: 720, may_lack_kinder: true },
      """
        number  changes  calls  disturbing  calling
             1      720     16          10  ppppBppppBppppSppppBppppBpppBpppSppppSSpppSppppSBpSppppSppSS
        Touches listed: 1 of at least 1181
        """,
    )
  })
}

test "a look that runs out of work gets no tries of its own" with scenarios {
  with_tool(() => {
    expect_cut_short(
      "list {stedman} -l 720 --learner 2 --work-limit 60",
      Warning { missing_from: 40, may_lack_kinder: true },
      """
        number  changes  calls  disturbing  calling
             1       38      2           1  pp Sp pS p
        Touches listed: 1 of at least 1
        """,
    )
  })
}

test "looking again gets no more work than the limit, however small that is" with scenarios {
  with_tool(() => {
    expect_cut_short(
      "count {plain_bob} -l 120 --learner 5 --work-limit 1",
      Warning { missing_from: 1 },
      """
        changes  calls     touches  undisturbed
          total         at least 0   at least 0
        """,
    )
  })
}

test "a touch that a later look finds is shown by its number" with scenarios {
  with_tool(() => {
    expect_cut_short("show 1 {short_for_two} --work-limit 1000", Warning { missing_from: 108 }, """
      Touch 1 of at least 56: 108 changes, 5 calls
      Calling: SppSBpBpB
      Calls that disturb a learner: 2

        0  123456  . . 3 4 . .
        1  214365  . . 4 3 . .
        2  241635  . 4 . . 3 .
        3  426153  4 . . . . 3
        4  462513  4 . . . . 3
        5  645231  . 4 . . 3 .
        6  654321  . . 4 3 . .
        7  563412  . . 3 4 . .
        8  536142  . 3 . . 4 .
        9  351624  3 . . . . 4
       10  315264  3 . . . . 4
       11  132546  . 3 . . 4 .
       12  132564  . 3 . . . 4  single
           ------
       13  315246  3 . . . 4 .
       14  351426  3 . . 4 . .
       15  534162  . 3 4 . . .
       16  543612  . 4 3 . . .
       17  456321  4 . . 3 . .
       18  465231  4 . . . 3 .
       19  642513  . 4 . . . 3
       20  624153  . . 4 . . 3
       21  261435  . . . 4 3 .
       22  216345  . . . 3 4 .
       23  123654  . . 3 . . 4
       24  126345  . . . 3 4 .
           ------
       25  213654  . . 3 . . 4
       26  231564  . 3 . . . 4
       27  325146  3 . . . 4 .
       28  352416  3 . . 4 . .
       29  534261  . 3 4 . . .
       30  543621  . 4 3 . . .
       31  456312  4 . . 3 . .
       32  465132  4 . . . 3 .
       33  641523  . 4 . . . 3
       34  614253  . . 4 . . 3
       35  162435  . . . 4 3 .
       36  164253  . . 4 . . 3
           ------
       37  612435  . . . 4 3 .
       38  621345  . . . 3 4 .
       39  263154  . . 3 . . 4
       40  236514  . 3 . . . 4
       41  325641  3 . . . 4 .
       42  352461  3 . . 4 . .
       43  534216  . 3 4 . . .
       44  543126  . 4 3 . . .
       45  451362  4 . . 3 . .
       46  415632  4 . . . 3 .
       47  146523  . 4 . . . 3
       48  146532  . 4 . . 3 .  single
           ------
       49  415623  4 . . . . 3
       50  451263  4 . . . . 3
       51  542136  . 4 . . 3 .
       52  524316  . . 4 3 . .
       53  253461  . . 3 4 . .
       54  235641  . 3 . . 4 .
       55  326514  3 . . . . 4
       56  362154  3 . . . . 4
       57  631245  . 3 . . 4 .
       58  613425  . . 3 4 . .
       59  164352  . . 4 3 . .
       60  146325  . 4 . 3 . .  bob (disturbs 3, 4)
           ------
       61  413652  4 . 3 . . .
       62  431562  4 3 . . . .
       63  345126  3 4 . . . .
       64  354216  3 . 4 . . .
       65  532461  . 3 . 4 . .
       66  523641  . . 3 . 4 .
       67  256314  . . . 3 . 4
       68  265134  . . . . 3 4
       69  621543  . . . . 4 3
       70  612453  . . . 4 . 3
       71  164235  . . 4 . 3 .
       72  162453  . . . 4 . 3
           ------
       73  614235  . . 4 . 3 .
       74  641325  . 4 . 3 . .
       75  463152  4 . 3 . . .
       76  436512  4 3 . . . .
       77  345621  3 4 . . . .
       78  354261  3 . 4 . . .
       79  532416  . 3 . 4 . .
       80  523146  . . 3 . 4 .
       81  251364  . . . 3 . 4
       82  215634  . . . . 3 4
       83  126543  . . . . 4 3
       84  162534  . . . . 3 4  bob
           ------
       85  615243  . . . . 4 3
       86  651423  . . . 4 . 3
       87  564132  . . 4 . 3 .
       88  546312  . 4 . 3 . .
       89  453621  4 . 3 . . .
       90  435261  4 3 . . . .
       91  342516  3 4 . . . .
       92  324156  3 . 4 . . .
       93  231465  . 3 . 4 . .
       94  213645  . . 3 . 4 .
       95  126354  . . . 3 . 4
       96  123645  . . 3 . 4 .
           ------
       97  216354  . . . 3 . 4
       98  261534  . . . . 3 4
       99  625143  . . . . 4 3
      100  652413  . . . 4 . 3
      101  564231  . . 4 . 3 .
      102  546321  . 4 . 3 . .
      103  453612  4 . 3 . . .
      104  435162  4 3 . . . .
      105  341526  3 4 . . . .
      106  314256  3 . 4 . . .
      107  132465  . 3 . 4 . .
      108  123456  . . 3 4 . .  bob (disturbs 3, 4)
      """)
  })
}
