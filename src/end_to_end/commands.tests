// Compares all that each command prints with what the model's touches say that it should.
import random
import server/scenarios { CommandResult, run_command }
import ./tool { Warning, kinder_line, with_tool }
import ../model { Pattern, Touch }

// The touches that a search should have found, by number, and what it should warn of.
data Answer { pattern: Pattern, touches: List<Touch>, warning: Warning? = none }

fn Answer.complete(pattern: Pattern, max_length: Int) -> Answer {
  touches = model.touches(pattern, max_length).sorted_by(
    touch => (touch.disturbances(), touch.length(), touch.calls(), pattern.calling(touch))
  )
  Answer { pattern, touches }
}

fn Answer.has_learners(self) -> Bool { not @pattern.learners.is_empty() }

fn Answer.figure(self, count: Int) -> Text {
  if @warning is none { "{count}" } else { "at least {count}" }
}

fn Answer.warning_text(self) -> Text { @warning?.text() else "" }

fn Answer.counts(self) -> Text {
  var text = @warning_text() + "changes calls touches"
  text.add(if @has_learners() { " undisturbed\n" } else { "\n" })
  groups = @touches.group_by(touch => (touch.length(), touch.calls()))
  for (length, calls) in groups.keys().sorted() {
    text.add("{length} {calls} {@figures(groups[(length, calls)])}\n")
  }

  text + "total {@figures(@touches)}\n"
}

fn Answer.figures(self, touches: [Touch]) -> Text {
  if not @has_learners() { return @figure(touches.size) }
  "{@figure(touches.size)} {@figure(touches.count(touch => touch.disturbances() == 0))}"
}

fn Answer.list(self) -> Text { @page(List.filled_by(@touches.size, at => at + 1)) }

// The number of each touch that isn't a rotation of one that has been listed already.
fn Answer.without_rotations(self) -> List<Int> {
  var numbers = List<Int>(), seen = Set<(Int, List<Int>)>()
  for at, touch in @touches {
    if seen.has((touch.length(), @pattern.calling(touch))) { continue }
    numbers.push(at + 1)
    for calling in @pattern.rotations(touch) { seen.add((touch.length(), calling)) }
  }

  numbers
}

fn Answer.page(self, numbers: [Int]) -> Text {
  var text = @warning_text() + "number changes calls"
  if @has_learners() { text.add(" disturbing") }
  text.add(if @pattern.observed is none { " calling\n" } else { " positions\n" })
  for number in numbers { text.add("{number} {@summary(@touches[number - 1])}\n") }
  text + "Touches listed: {numbers.size} of {@figure(@touches.size)}\n"
}

fn Answer.summary(self, touch: Touch) -> Text {
  disturbing = if @has_learners() { " {touch.disturbances()}" } else { "" }
  calls = if @pattern.observed is none { @calling(touch) } else { @positions(touch) }
  "{touch.length()} {touch.calls()}{disturbing} {calls}"
}

fn Answer.positions(self, touch: Touch) -> Text {
  positions = @pattern.positions(touch)
  expect @pattern.conducted(positions) == touch.rows
  if positions.is_empty() { return "plain" }
  if @pattern.parts is some(parts) and parts >= 2 {
    for size in 1..=positions.size {
      part = positions[..size].join(" ")
      if "{part} ".repeat(parts) == "{positions.join(" ")} " { return "{part} x{parts}" }
    }
  }

  positions.join(" ")
}

fn Answer.calling(self, touch: Touch) -> Text {
  letters = @pattern.calling(touch).map(call => if call == 0 {
    "p"
  } else {
    @pattern.calls[call - 1].name.first_bytes(1).upper_ascii()
  })

  per_lead = @pattern.part_ends().size
  leads = letters.chunks(per_lead).map(lead => lead.join(""))
  gap = if per_lead == 1 { "" } else { " " }
  if @pattern.parts is some(parts) and parts >= 2 {
    return "{leads.last_items(leads.size / parts).join(gap)} x{parts}"
  }

  leads.join(gap)
}

fn Answer.show(self, number: Int) -> Text {
  touch = @touches[number - 1]
  var text = @warning_text() + "Touch {number} of {@figure(@touches.size)}: "
  text.add("{touch.length().with_noun("change", "changes")}, ")
  text.add("{touch.calls().with_noun("call", "calls")}\nCalling: {@calling(touch)}\n")
  if @pattern.observed is some(bell) { text.add("Positions of bell {bell}: {@positions(touch)}\n") }
  if @has_learners() {
    text.add("Calls that disturb a learner: {touch.disturbances()}\n")
  }

  text.add("\n")
  for at, row in touch.rows {
    text.add("{"{at}".pad_start(3)}  {row}")
    if @has_learners() {
      text.add(" ")
      for bell in row.chars {
        text.add(if @pattern.learners.has(Int(bell) - Int('0')) { " {bell}" } else { " ." })
      }
    }

    for made in touch.made.filter(made => made.after + 1 == at) {
      text.add("  {made.call.name}")
      bells = made.disturbed.sorted().map(bell => "{bell}")
      if not bells.is_empty() { text.add(" (disturbs {bells.join(", ")})") }
    }

    text.add("\n")
    if at % @pattern.lead.size == 0 and row != touch.rows[0] {
      ends_part = at * (@pattern.parts else 1) % touch.length() == 0
      text.add("     {(if ends_part { "=" } else { "-" }).repeat(row.size)}\n")
    }
  }

  text
}

fn options(pattern: Pattern, max_length: Int) -> Text {
  calls = pattern.calls.map(call => " -c {call.text()}").join("")
  learners = pattern.learners.map(bell => " --learner {bell}").join("")
  var text = "-b {pattern.stage} -m {model.written(pattern.lead)} -l {max_length}{calls}{learners}"
  if pattern.parts is some(parts) { text.add(" --parts {parts}") }
  if pattern.observed is some(bell) { text.add(" --observe {bell}") }
  for place in pattern.call_at { text.add(" --call-at {place}") }
  text
}

// How columns line up is left to the other tests, so this puts one space between words.
fn table_printed(arguments: Str) -> Text {
  result = run_command(arguments)
  expect result.exit_code == 0 and result.stderr == ""
  result.stdout.split('\n').map(line => line.words().list().join(" ")).join("\n")
}

// Shows about `shown` of the touches, spread evenly.
fn expect_printed(arguments: Str, answer: Answer, shown: Int) {
  expect table_printed("count {arguments}") == answer.counts()
  expect table_printed("list {arguments} -n 1000000") == answer.list()
  expect table_printed("list {arguments} -n 1000000 --skip-rotations")
    == answer.page(answer.without_rotations())
  for at in 0..min(shown, answer.touches.size) {
    number = answer.touches.size - at * max(1, answer.touches.size / shown)
    expect run_command("show {number} {arguments}") == CommandResult { stdout: answer.show(number) }
  }

  expect run_command("show {answer.touches.size + 1} {arguments}").exit_code == 1
}

// The model can't know where a search stops, so this takes that from the list. Only a list with a
// warning may leave out touches, and only those of the lengths that it warns of.
fn Answer.as_far_as_listed(self, arguments: Str) -> Answer {
  list = table_printed("list {arguments} -n 1000000")
  if not list.starts_with("INCOMPLETE") { return self }

  missing_from = list.lines()[1].words().get(2)?.to_int() else panic("the warning has a length")
  listed = Set.of(list.lines().filter_map(line => line.cut(' ').1))
  touches = @touches.filter(touch => touch.length() < missing_from or listed.has(@summary(touch)))
  only_in_parts = list.lines()[2].strip_prefix("Only touches in ")?.first_bytes(1).to_int()
  if only_in_parts is some(parts) {
    in_parts = Pattern { ..@pattern, parts }
    expect not touches.is_empty() and touches.all(touch => in_parts.is_in_parts(touch))
  }

  may_lack_kinder = list.contains(kinder_line)
  if may_lack_kinder {
    expect touches[0].disturbances() > 0
  } else if touches.first() is some(first) {
    expect first.disturbances() == @touches[0].disturbances()
  }

  Answer { ..self, touches, warning: Warning { missing_from, only_in_parts, may_lack_kinder } }
}

fn stedman(learners: List<Int>) -> Pattern {
  lead: List<Text> = ["3", "1", "5", "3", "1", "3", "1", "3", "5", "1", "3", "1"]
  slow = model.Call { name: "slow", changes: ["345"], ends_at: 6 }
  quick = model.Call { name: "quick", changes: ["145"], ends_at: 12 }
  Pattern { stage: 5, lead, calls: [slow, quick], learners }
}

test "every touch of Stedman Doubles is printed as the model says" with scenarios {
  pattern = stedman(each([], [2, 5]))
  answer = Answer.complete(pattern, 120)
  expect answer.touches.any(touch => Set.of(touch.made.map(made => made.call)).size == 2)
  with_tool(() => {
    expect_printed(options(pattern, 120), answer, answer.touches.size)
  })
}

test "a search that's cut short warns in every command, and marks every count" with scenarios {
  pattern = stedman(each([], [2, 5]))
  arguments = "{options(pattern, 120)} --work-limit {each(1, 300)}"
  with_tool(() => {
    answer = Answer.complete(pattern, 120).as_far_as_listed(arguments)
    expect answer.warning is not none
    expect_printed(arguments, answer, 2)
  })
}

// Checks a complete search, and then one with a small work limit. The model is slow, so the touches
// are only a few leads long.
fn expect_made_up_printed(pattern: Pattern, edit rng: random.Rng) {
  max_length = (if pattern.part_ends().size > 2 { 3 } else { 4 }) * pattern.lead.size + rng.below(3)
  answer = Answer.complete(pattern, max_length)
  limited = "{options(pattern, max_length)} --work-limit {1 + rng.below(100)}"
  with_tool(() => {
    expect_printed(options(pattern, max_length), answer, 4)
    expect_printed(limited, answer.as_far_as_listed(limited), 2)
  })
}

test "a made-up method is printed as the model says, at any work limit" (seed: u64) with scenarios {
  set_time_limit(120s)
  var rng = random.new(seed)
  pattern = model.any_pattern(edit rng)
  expect_made_up_printed(pattern, edit rng)
}

test "a made-up method is printed for its conductor as the model says" (seed: u64) with scenarios {
  set_time_limit(120s)
  var rng = random.new(seed)
  var pattern = model.any_pattern(edit rng)
  pattern.observed = 1 + rng.below(pattern.stage)
  if rng.below(2) == 0 { pattern.parts = 1 + rng.below(3) }
  pattern.call_at = List.filled_by(rng.below(6), _ => 1 + rng.below(pattern.stage))
  expect_made_up_printed(pattern, edit rng)
}

test "the touches that a try finds are printed as the model says" with scenarios {
  set_time_limit(120s)
  bob = model.Call { name: "bob", changes: ["145"], ends_at: 2 }
  pattern = Pattern {
    stage: 5,
    lead: ["5", "1"],
    calls: [bob],
    learners: each([], [2]),
    observed: each(none, 3),
  }

  all = Answer.complete(pattern, 24)
  longest = Answer { ..all, touches: all.touches.filter(touch => touch.length() == 24) }
  with_tool(() => {
    var tries = 0
    for work in 50..=150 by 20 {
      arguments = "{options(pattern, 24)} --min-length 24 --work-limit {work}"
      answer = longest.as_far_as_listed(arguments)
      expect_printed(arguments, answer, 2)
      if answer.warning?.only_in_parts is not none { tries += 1 }
    }

    expect tries > 0
  })
}

// Stedman's two singles share a letter here, as they do for ringers.
test "every touch of Stedman Doubles can be conducted from its positions" with scenarios {
  named = stedman([])
  calls = named.calls.map(call => model.Call { ..call, name: "single" })
  pattern = Pattern { ..named, calls, observed: each(1, 5) }
  answer = Answer.complete(pattern, 120)
  expect answer.list().contains("'")
  with_tool(() => expect_printed(options(pattern, 120), answer, 3))
}

test "every touch of Stedman Doubles in parts is printed as the model says" with scenarios {
  pattern = Pattern { ..stedman([2]), parts: each(1, 2, 5), observed: each(none, 3) }
  answer = Answer.complete(pattern, 120)
  expect not answer.touches.is_empty()
  with_tool(() => expect_printed(options(pattern, 120), answer, 4))
}

test "every page without rotations is as the model says, at any work limit" with scenarios {
  set_time_limit(120s)
  pattern = stedman(each([], [2], [2, 5]))
  complete = Answer.complete(pattern, 120)
  arguments = "{options(pattern, 120)} --work-limit {each(300, 1000, 1_000_000)}"
  with_tool(() => {
    answer = complete.as_far_as_listed(arguments)
    numbers = answer.without_rotations()
    for from in 1..=answer.touches.size + 1 {
      expect table_printed("list {arguments} --skip-rotations --from {from} -n 2")
        == answer.page(numbers.filter(number => number >= from).first_items(2))
    }
  })
}
