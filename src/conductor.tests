import ./samples

fn written(method: Method, bell: Int, calling: [Int]) -> Text {
  cues(method, bell, calling).map(cue => cue.text()).join(" ")
}

// For the tenor in Plain Bob Minor, Wrong is the first lead of a course, and Home is the last.
expect written(samples.plain_bob_minor(), 6, [1, 0, 0, 0, 2]) == "B5 S6"

test "chances are counted from the previous call, at both ends of Stedman's lead" {
  expect written(samples.stedman_doubles(), 5, [1, 0, 1, 0, 1, 0, 1, 0]) == "S5 S1 S3' S2'"
}

test "a call has the position that its last change would give, though rounds comes first" {
  // The bob's first change brings rounds, and its second would take the 3 to seconds place.
  expect written(Method.parse(5, "3.5.1", ["bob=3.1"]), 3, [1]) == "B2"
}
