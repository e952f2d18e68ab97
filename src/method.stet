// A method is a lead of changes that's rung over and over, and the calls that may alter it. Here
// the lead is cut into sections, each of which ends where a call may end. So a touch is settled by
// making one choice for each section in turn.
import ./definition { changes_in_lead, comes_before, row_after }
import ./notation
import ./rows { Change, Row, Stage }

pub type Method { pub readonly stage: Stage, pub readonly sections: List<Section> }
  where not sections.is_empty(),
    every section in sections { section.fits(stage) },
    every section in sections { section.has_distinct_letters() }

// The choices have the same number of changes, and no two have the same changes.
pub type Section { pub readonly choices: List<Choice> }

// There's a plain choice, and every choice is as long as that one, and is for this many bells.
pub fn Section.fits(self, stage: Int) -> Bool {
  not @choices.is_empty() and @choices.all(choice => {
    1 <= choice.changes.size == @choices[plain].changes.size
      and choice.changes.all(change => change.sources.size == stage)
  })
}

pub fn Section.has_distinct_letters(self) -> Bool {
  for later, choice in @choices {
    if @choices[..later].any(other => other.letter() == choice.letter()) { return false }
  }

  true
}

// The row that all of a choice's changes lead to, even if rounds comes up on the way.
pub fn Section.last_row(self, choice: Int, take start: Row) -> Row {
  require 0 <= choice < @choices.size
  spec changes = @choices[choice].changes
  claim result == row_after(start, changes, changes.size)

  var row = start
  for change in @choices[choice].changes { row = row.after(change) }
  row
}

// The index of the choice that makes no call. The calls follow it in the order they were given.
pub const plain = 0

// One way to ring a whole section.
pub data Choice { changes: List<Change>, call: Call? }

// A call replaces as many changes as it has, up to and including change `ends_at` of the lead.
pub data Call { name: Text, changes: List<Change>, ends_at: Int }

pub type Problem =
  | bad_method(notation.Problem)
  | bad_call(name: Text, notation.Problem)
  | not_a_call(Text)
  | outside_lead(name: Text, lead_size: Int)
  | overlaps(name: Text, calling_point: Int)
  | changes_nothing(Text)
  | same_changes(Text, Text)
  | same_letter(Text, Text)

pub fn Problem.message(self) -> Text {
  match self {
    :bad_method(problem) => "in the method, {problem.message()}"
    :bad_call(name, problem) => "in the call {name}, {problem.message()}"
    :not_a_call(text) => "'{text}' isn't a call such as bob=14, or single=345@6"
    :outside_lead(name, size) =>
      "the call {name} doesn't fit in the lead of {size.with_noun("change", "changes")}"
    :overlaps(name, point) => "the call {name} overlaps one that ends at change {point}"
    :changes_nothing(name) => "the call {name} is the same as the changes that it replaces"
    :same_changes(first, second) => "the calls {first} and {second} ring the same changes"
    :same_letter(first, second) => "the calls {first} and {second} need different first letters"
  }
}

// Each call is written NAME=NOTATION, with @N after it unless it ends at the lead's last change.
pub fn Method.parse(stage: Stage, lead_text: Str, call_texts: [Text]) -> Method {
  lead = notation.parse(lead_text, stage) catch e { fail Problem.bad_method(e) }
  var calls = List<Call>()
  for text in call_texts { calls.push(parse_call(text, stage, lead.size)) }

  var ends = (calls.map(call => call.ends_at) + [lead.size]).sorted()
  ends.dedup()

  var sections = List<Section>(), start = 0
  for end in ends {
    var section = Section { choices: [Choice { changes: lead[start..end], call: none }] }
    for call in calls {
      if call.ends_at != end { continue }
      call_start = end - call.changes.size
      if call_start < start { fail Problem.overlaps(call.name, start) }
      section.add(call, lead[start..call_start] + call.changes)
    }

    sections.push(section)
    start = end
  }

  Method { stage, sections }
}

// Returns the section that's rung after `done` others, which may be in a later lead.
pub fn Method.section(self, done: Size) -> read Section { @sections[done % @sections.size] }

pub fn Method.ends_lead(self, section: Int) -> Bool { section == @sections.size - 1 }

// A calling has the index of a choice for each section in turn.
pub fn Method.changes(self, calling: [Int]) -> List<Change> {
  var changes = List<Change>()
  for done, choice in calling { changes.extend(@section(done).choices[choice].changes) }
  changes
}

pub fn Method.lead_size(self) -> Int {
  claim result == changes_in_lead(self)

  @sections.sum(section => section.choices[plain].changes.size)
}

// Callings are in order of their first difference: plain, and then the calls as they were given.
pub fn is_earlier(first: [Int], second: [Int]) -> Bool {
  claim result == comes_before(first, second)

  for at in 0..min(first.size, second.size) {
    if first[at] != second[at] { return first[at] < second[at] }
  }

  false
}

// A letter for each choice. If a lead has several sections, spaces separate the leads.
pub fn Method.calling_text(self, calling: [Int]) -> Text {
  var text = ""
  for done, choice in calling {
    if @sections.size > 1 and done > 0 and done % @sections.size == 0 { text.add(" ") }
    text.add(@section(done).choices[choice].letter())
  }

  text
}

// How the choice is written in a calling: p for plain, or the call's first letter as a capital.
pub fn Choice.letter(self) -> Text {
  if @call is some(call) { call.name.first_bytes(1).upper_ascii() } else { "p" }
}

fn parse_call(text: Str, stage: Stage, lead_size: Int) -> Call {
  (name, some(definition)) = text.cut('=') else fail Problem.not_a_call(text)
  if not is_call_name(name) { fail Problem.not_a_call(text) }

  (changes_text, position) = definition.cut('@')
  changes = notation.parse(changes_text, stage) catch e { fail Problem.bad_call(name, e) }
  ends_at = if position is some(digits) {
    digits.to_int() else fail Problem.not_a_call(text)
  } else {
    lead_size
  }

  if not (changes.size <= ends_at <= lead_size) { fail Problem.outside_lead(name, lead_size) }

  Call { name, changes, ends_at }
}

fn is_call_name(name: Str) -> Bool {
  name.get(0) is some(first)
    and first.is_letter()
    and name.bytes.all(byte => byte.is_letter() or byte.is_digit() or byte == '-')
}

// Refuses a call that couldn't be told from another choice, either as it's rung or as it's written.
fn Section.add(edit self, call: Call, changes: [Change]) {
  choice = Choice { changes, call }
  for other in @choices {
    if other.call is some(rival) {
      if other.changes == changes { fail Problem.same_changes(rival.name, call.name) }
      if other.letter() == choice.letter() { fail Problem.same_letter(rival.name, call.name) }
    } else if other.changes == changes {
      fail Problem.changes_nothing(call.name)
    }
  }

  @choices.push(choice)
}
