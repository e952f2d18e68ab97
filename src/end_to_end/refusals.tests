// What the program refuses, and what it says.
import server/scenarios { run_command }
import ./tool { expect_refusal, minor_with_singles, plain_bob, with_tool }

test "a mistake on the command line is explained" with scenarios {
  with_tool(() => {
    expect_refusal("count -b 5 -m 5.16 -l 9", 2, "in the method, '6' isn't a place from 1 to 5")
    expect_refusal(
      "count -b 5 -m 5.1 -c bob -l 9",
      2,
      "'bob' isn't a call such as bob=14, or single=345@6",
    )
    expect_refusal("count -b 7 -m 7.1 -l 9", 2, "--bells: has to be 5 or 6 (see --help)")
    expect_refusal("count {plain_bob} -l 0", 2, "--max-length: has to be at least 1 (see --help)")
    expect run_command("--help").stdout.contains("usage")
  })
}

test "each mistake in a method or a call has its own message" with scenarios {
  cases = [
    ("-m 5..1", "in the method, a change is missing"),
    ("-m 41", "in the method, the places in '41' have to rise"),
    ("-m x", "in the method, 'x' leaves a bell with no neighbor to swap with"),
    ("-m 5.1 -c bob=234", "in the call bob, '234' moves no bell, so it would repeat a row"),
    ("-m 5.1 -c bob=3@3", "the call bob doesn't fit in the lead of 2 changes"),
    ("-m 5.1 -c bob=3.5 -c early=3@1", "the call bob overlaps one that ends at change 1"),
    ("-m 5.1 -c bob=1", "the call bob is the same as the changes that it replaces"),
    ("-m 5.1 -c bob=3 -c long=5.3", "the calls bob and long ring the same changes"),
    ("-m 5.1 -c bob=3 -c big=145", "the calls bob and big need different first letters"),
  ]
  with_tool(() => {
    for (arguments, message) in cases { expect_refusal("count -b 5 -l 9 {arguments}", 2, message) }
  })
}

test "limits that make no sense are refused" with scenarios {
  with_tool(() => {
    expect_refusal(
      "list {plain_bob} -l 9 --min-length 10",
      2,
      "--min-length is above --max-length (see --help)",
    )
    expect_refusal(
      "list {plain_bob} -l 9 --max-disturbing 0",
      2,
      "--max-disturbing needs a --learner (see --help)",
    )
    expect_refusal(
      "list {plain_bob} -l 9 --max-calls -1",
      2,
      "--max-calls: can't be negative (see --help)",
    )
  })
}

test "a learner's bell has to be one of the bells" with scenarios {
  with_tool(() => {
    expect_refusal(
      "list {plain_bob} -l 120 --learner {each(0, 6)}",
      2,
      "--learner has to be one of the bells (see --help)",
    )
  })
}

test "the bell that's watched has to be one of the bells" with scenarios {
  with_tool(() => {
    expect_refusal(
      "count {plain_bob} -l 9 --observe {each(-1, 0, 6)}",
      2,
      "--observe has to be one of the bells (see --help)",
    )
  })
}

test "a calling position has to be a place, and needs a bell to watch" with scenarios {
  with_tool(() => {
    expect_refusal(
      "count {minor_with_singles} -l 120 --call-at 5",
      2,
      "--call-at needs --observe (see --help)",
    )
    expect_refusal(
      "count {plain_bob} -l 9 --observe 5 --call-at 5 --call-at {each(-1, 0, 6)}",
      2,
      "--call-at has to be one of the places (see --help)",
    )
  })
}

test "there has to be at least one part" with scenarios {
  with_tool(() => {
    expect_refusal(
      "count {plain_bob} -l 9 --parts {each(-1, 0)}",
      2,
      "--parts: has to be at least 1 (see --help)",
    )
  })
}

test "only a list can skip rotations" with scenarios {
  with_tool(() => {
    result = run_command("{each("count", "show 1")} {plain_bob} -l 120 --skip-rotations")
    expect result.exit_code == 2 and result.stdout == ""
    expect result.stderr.contains("skip-rotations")
  })
}

test "a number past the last touch is refused, saying whether the search was complete"
    with scenarios {
  with_tool(() => {
    expect_refusal(
      "show 5 {plain_bob} -l 60",
      1,
      "there's no touch 5, since the search has only 4 touches",
    )
    expect_refusal(
      "show 3 {plain_bob} -l 60 --work-limit 10",
      1,
      "touch 3 wasn't found: the search reached its work limit with 2 touches, which is a lower bound",
    )

    output = run_command("show 1 {plain_bob} -l 60 --work-limit 10").stdout
    expect output.starts_with("INCOMPLETE") and output.contains("Touch 1 of at least 2:")
  })
}
