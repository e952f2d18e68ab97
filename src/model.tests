// A slow and obvious search, written from the spec, to check the real one against. It rings one
// change at a time, keeps rows as text, and calls nothing of the program's.
import random

// A change is the places that it keeps, in full, such as "125". It's "" if every pair swaps.
pub data Call { name: Text, changes: List<Text>, ends_at: Int }

pub data Pattern {
  stage: Int,
  lead: List<Text>,
  calls: List<Call>,
  learners: List<Int> = [],
  parts: Int? = none,
  observed: Int? = none,
  call_at: List<Int> = [],
}

pub data Touch { rows: List<Text>, made: List<Made> = [] }

// One call in a touch. `after` is how many changes were rung before its first.
pub data Made { call: Call, after: Int, disturbed: List<Int> = [] }

pub fn Touch.length(self) -> Int { @rows.size - 1 }

pub fn Touch.calls(self) -> Int { @made.size }

pub fn Touch.disturbances(self) -> Int { @made.count(made => not made.disturbed.is_empty()) }

// Each different sequence of rows, by the calling that has the fewest calls, and of those the
// first.
pub fn touches(pattern: Pattern, max_length: Int) -> List<Touch> {
  var found = List<Touch>()
  go_on(pattern, max_length, Touch { rows: ["123456".first_bytes(pattern.stage)] }, edit found)

  var fewest = Map<List<Text>, Touch>()
  for touch in found.sorted_by(touch => (touch.calls(), pattern.calling(touch))) {
    _ = fewest.get_or_insert(touch.rows, touch)
  }

  fewest.values().filter(touch => pattern.is_called_in_place(touch) and pattern.is_in_parts(touch))
}

pub fn Pattern.is_in_parts(self, touch: Touch) -> Bool {
  parts = @parts else return true
  if touch.length() % (parts * @lead.size) != 0 { return false }
  calling = @calling(touch)
  Set.of(calling.chunks(calling.size / parts).map(part => copy part)).size == 1
}

fn Pattern.is_called_in_place(self, touch: Touch) -> Bool {
  @call_at.is_empty()
    or touch.made.all(made => @call_at.has(@position(made.call, touch.rows[made.after])))
}

// The changes of the lead at which a part of it ends.
pub fn Pattern.part_ends(self) -> List<Int> {
  Set.of(@calls.map(call => call.ends_at) + [@lead.size]).keys().sorted()
}

// For each part of a lead that the touch begins, the call that's made in it, from 1, or else 0.
pub fn Pattern.calling(self, touch: Touch) -> List<Int> {
  var calling = List<Int>()
  for at in 0..touch.length() {
    if at == 0 or @part_ends().has((at - 1) % @lead.size + 1) { calling.push(0) }
    if touch.made.first_where(made => made.after == at) is some(made) {
      calling[calling.size - 1] = 1 + (@calls.find(made.call) else panic("it was given"))
    }
  }

  calling
}

// The callings that come from moving whole leads from the start of the touch's to its end. There
// are none if it comes round partway through a lead.
pub fn Pattern.rotations(self, touch: Touch) -> List<List<Int>> {
  if touch.length() % @lead.size != 0 { return [] }
  var leads = @calling(touch).chunks(@part_ends().size).map(lead => copy lead)
  var rotations = List<List<Int>>()
  for _ in 0..touch.length() / @lead.size {
    leads.push(leads.remove(0))
    rotations.push(leads.flat_map(lead => lead))
  }

  rotations
}

// Where the observed bell would be after the whole of a call that's rung from this row.
fn Pattern.position(self, call: Call, start: Str) -> Int {
  var row: Text = start
  for change in call.changes { row = changed(row, change) }
  1 + (place(@observed else panic("there's a bell to watch"), row) else panic("it's rung"))
}

// The calls that could start after these rows, and how each would be written, as in "B5".
fn Pattern.chances(self, rows: [Text]) -> List<(Call, Text)> {
  @calls.filter(call => call.start() == (rows.size - 1) % @lead.size).map(call => {
    (call, "{call.name.first_bytes(1).upper_ascii()}{@position(call, rows[rows.size - 1])}")
  })
}

// Each of the touch's calls by its position, with a mark for each chance that was passed.
pub fn Pattern.positions(self, touch: Touch) -> List<Text> {
  var positions = List<Text>(), previous_end = 0
  for made in touch.made {
    (_, name) = @chances(touch.rows[..made.after + 1]).first_where(((call, _)) => call == made.call)
      else panic("it was made there")
    var marks = ""
    for at in previous_end..made.after {
      if @chances(touch.rows[..at + 1]).any(((_, other)) => other == name) { marks.add("'") }
    }

    positions.push("{name}{marks}")
    previous_end = made.after + made.call.changes.size
  }

  positions
}

// The rows that a conductor rings who knows only these positions, until a row comes again.
pub fn Pattern.conducted(self, positions: [Text]) -> List<Text> {
  var rows: List<Text> = ["123456".first_bytes(@stage)], made = 0, marks = ""
  loop {
    var changes: List<Text> = [@lead[(rows.size - 1) % @lead.size]]
    next = positions.get(made) else ""
    if @chances(rows).first_where(((_, name)) => name == next.first_bytes(2))
        is some((call, name)) {
      if next == "{name}{marks}" {
        (changes, made, marks) = (call.changes, made + 1, "")
      } else {
        marks.add("'")
      }
    }

    for change in changes {
      row = changed(rows[rows.size - 1], change)
      if rows.has(row) { return rows + [row] }
      rows.push(row)
    }
  }
}

// How many different rows the method and its calls can reach, rounds included, true or not.
pub fn Pattern.rows_in_reach(self) -> Int {
  home: Text = "123456".first_bytes(@stage)
  var rows = Set.of([home]), seen = Set<(Int, Text)>(), waiting: List<(Int, Text)> = [(0, home)]
  while waiting.pop() is some((position, start)) {
    var ways = @calls.filter(call => call.start() == position).map(call => call.changes)
    ways.push([@lead[position]])
    for changes in ways {
      var row = start
      for change in changes {
        row = changed(row, change)
        rows.add(row)
      }

      next = ((position + changes.size) % @lead.size, row)
      if not seen.has(next) { waiting.push(next) }
      seen.add(next)
    }
  }

  rows.size
}

// Rings either the next plain change, or the whole of a call that starts at that change.
fn go_on(pattern: Pattern, max_length: Int, so_far: Touch, edit found: List<Touch>) {
  position = so_far.length() % pattern.lead.size
  ring(pattern, max_length, so_far, [pattern.lead[position]], edit found)
  for call in pattern.calls {
    if call.start() == position {
      made = so_far.made + [Made { call, after: so_far.length() }]
      ring(pattern, max_length, Touch { ..so_far, made }, call.changes, edit found)
    }
  }
}

fn ring(
  pattern: Pattern,
  max_length: Int,
  so_far: Touch,
  changes: [Text],
  edit found: List<Touch>,
) {
  var touch = so_far, plain_row = so_far.rows[so_far.rows.size - 1]
  for change in changes {
    if touch.rows.size > max_length { return }
    plain_row = changed(plain_row, pattern.lead[(touch.rows.size - 1) % pattern.lead.size])
    row = changed(touch.rows[touch.rows.size - 1], change)
    for bell in pattern.learners {
      if place(bell, row) != place(bell, plain_row) {
        touch.made[touch.made.size - 1].disturbed.push_unique(bell)
      }
    }

    is_repeat = touch.rows.has(row)
    touch.rows.push(row)
    if row == touch.rows[0] { found.push(touch) }
    if is_repeat { return }
  }

  go_on(pattern, max_length, touch, edit found)
}

pub fn place(bell: Int, row: Str) -> Size? { row.find_bytes("{bell}") }

fn changed(row: Str, kept: Str) -> Text {
  var next = ""
  while next.size < row.size {
    at = next.size
    next.add(
      if kept.contains("{at + 1}") {
        "{row[at..at + 1]}"
      } else {
        "{row[at + 1..at + 2]}{row[at..at + 1]}"
      }
    )
  }

  next
}

// The notation that a conductor would type.
pub fn written(changes: [Text]) -> Text {
  changes.map(change => if change.is_empty() { "x" } else { "{change}" }).join(".")
}

pub fn Call.text(self) -> Text { "{@name}={written(@changes)}@{@ends_at}" }

const changes_on_five: List<Text> = ["1", "3", "5", "123", "125", "145", "345"]

const changes_on_six: List<Text> = [
  "", "12", "14", "16", "34", "36", "56", "1234", "1236", "1256", "1456", "3456",
]

// Makes up a method with a short lead, and up to three calls anywhere in it. No change follows
// itself in the lead, since that would end most searches at once.
pub fn any_pattern(edit rng: random.Rng) -> Pattern {
  stage = 5 + rng.below(2)
  all = if stage == 5 { changes_on_five } else { changes_on_six }
  var lead = List<Text>()
  for _ in 0..2 + rng.below(5) {
    others = all.filter(change => lead.last() != change)
    lead.push(others[rng.below(others.size)])
  }

  var calls = List<Call>()
  for name in ["bob", "single", "extreme"] {
    ends_at = if rng.below(2) == 0 { lead.size } else { 1 + rng.below(lead.size) }
    size = 1 + rng.below(min(ends_at, 2))
    call = Call { name, changes: List.filled_by(size, _ => all[rng.below(all.size)]), ends_at }
    if call.altered(lead) != lead and calls.all(other => can_both_be_given(call, other, lead)) {
      calls.push(call)
    }
  }

  Pattern { stage, lead, calls, learners: List.filled_by(rng.below(3), _ => 1 + rng.below(stage)) }
}

fn Call.start(self) -> Int { @ends_at - @changes.size }

fn Call.altered(self, lead: [Text]) -> List<Text> { lead[..@start()] + @changes + lead[@ends_at..] }

fn can_both_be_given(a: Call, b: Call, lead: [Text]) -> Bool {
  if a.ends_at == b.ends_at { return a.altered(lead) != b.altered(lead) }
  a.ends_at <= b.start() or b.ends_at <= a.start()
}
