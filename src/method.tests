import ./samples

fn letters(method: Method) -> List<Text> {
  method.sections.map(section => section.choices.map(choice => choice.letter()).join(""))
}

fn doubles_with(calls: List<Text>) -> Method { Method.parse(5, "5.1.5.1.5,125", calls) }

test "a call replaces the last changes of the lead" {
  grandsire = samples.grandsire_doubles()
  expect letters(grandsire) == ["pBS"]
  expect grandsire.sections[0].choices.map(choice => choice.changes) == [
    notation.parse("3.1.5.1.5.1.5.1.5.1", 5),
    notation.parse("3.1.5.1.5.1.5.1.3.1", 5),
    notation.parse("3.1.5.1.5.1.5.1.3.123", 5),
  ]
}

test "a call partway through the lead cuts it in two" {
  stedman = samples.stedman_doubles()
  expect letters(stedman) == ["pS", "pS"]
  expect stedman.section(2).choices[1].changes == notation.parse("3.1.5.3.1.345", 5)
  expect stedman.section(3).choices[1].changes == notation.parse("1.3.5.1.3.145", 5)
}

test "the lead end closes a section, even if no call is made there" {
  expect letters(doubles_with([])) == ["p"]
  expect letters(doubles_with(["half=345@5"])) == ["pH", "p"]
}

test "a call that's badly written is refused" {
  for text in ["145", "=145", "2nd=145", "-bob=145", "a b=145", "bob=145@", "bob=145@end"] {
    expect doubles_with([text]) fails :not_a_call(_)
  }

  expect doubles_with(["bob=16"]) fails :bad_call("bob", :not_a_place('6', 5))
  expect Method.parse(5, "", []) fails :bad_method(:missing_change)
}

test "a call's name may go on with digits and dashes" {
  expect letters(doubles_with(["place4=145", "bob-2=123"])) == ["pPB"]
}

test "a call has to fit in the lead, clear of the calls before it" {
  for text in ["bob=145@0", "bob=145@-1", "bob=145@11", "bob=3.145@1", "bob=&1.3.1.3.1.3"] {
    expect doubles_with([text]) fails :outside_lead("bob", 10)
  }

  expect doubles_with(["bob=3.145", "early=3@9"]) fails :overlaps("bob", 9)
  expect letters(doubles_with(["bob=3.145", "early=3@8"])) == ["pE", "pB"]
}

test "choices that couldn't be told apart are refused" {
  expect doubles_with(["bob=125"]) fails :changes_nothing("bob")
  expect doubles_with(["bob=145", "long=5.4"]) fails :same_changes("bob", "long")
  expect doubles_with(["bob=145", "Big=123"]) fails :same_letter("bob", "Big")
}

test "a call is compared with every choice before it" {
  calls: List<Text> = ["bob=145", "single=123", "extreme=345"]
  expect doubles_with(calls + ["new=125"]) fails :changes_nothing("new")
  for (name, changes) in [("bob", "145"), ("single", "123"), ("extreme", "345")] {
    expect doubles_with(calls + ["new={changes}"]) fails :same_changes(rival, "new")
      and rival == name
    expect doubles_with(calls + ["{name}=3"]) fails :same_letter(_, _)
  }
}

expect samples.grandsire_doubles().calling_text([0, 1, 2, 0]) == "pBSp"
expect samples.stedman_doubles().calling_text([0, 1, 1, 0, 0]) == "pS Sp p"
