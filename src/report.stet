// The text that the commands print.
import unicode
import ./band { Band }
import ./census { Census }
import ./conductor { cues }
import ./page { Entry }
import ./rows { Row }
import ./score { Score }
import ./touch { Touch }

// A line for each length and number of calls that some touch has, and then the total.
pub fn counts(census: Census) -> Text {
  var lines: List<List<Text>> = [["changes", "calls", "touches"]]
  if census.band.has_learners() { lines[0].push("undisturbed") }

  kinds = Set.of(census.scores().map(score => (score.length, score.calls)))
  for (length, calls) in kinds.keys().sorted() {
    cells = count_cells(census, score => score.length == length and score.calls == calls)
    lines.push(["{length}", "{calls}"] + cells)
  }

  lines.push(["total", ""] + count_cells(census, _ => true))
  unicode.format_table(lines, [:right, :right, :right, :right])
}

fn count_cells(census: Census, is_counted: fn(Score) -> Bool) -> List<Text> {
  var cells: List<Text> = [census.count(is_counted).text()]
  if census.band.has_learners() {
    cells.push(census.count(score => is_counted(score) and score.disturbances == 0).text())
  }

  cells
}

// A line for each entry, and then how many touches there are in all.
pub fn list(census: Census, entries: [Entry]) -> Text {
  var headings: List<Text> = ["number", "changes", "calls"]
  if census.band.has_learners() { headings.push("disturbing") }

  observed = census.band.conductor.observed
  var lines: List<List<Text>> = [
    headings + [if observed is none { "calling" } else { "positions" }],
  ]
  for entry in entries {
    var cells: List<Text> = [
      "{entry.number}",
      "{entry.ring(census.method).length()}",
      "{entry.score.calls}",
    ]
    if census.band.has_learners() { cells.push("{entry.score.disturbances}") }
    cells.push(
      if observed is some(bell) { positions(census, bell, entry) } else { calling(census, entry) }
    )
    lines.push(cells)
  }

  table = unicode.format_table(lines, List.filled(headings.size, unicode.Align.right))
  "{table}Touches listed: {entries.size} of {census.total().text()}\n"
}

// A summary of one touch, and then its rows, with a line under each lead and the learners'
// paths beside them.
pub fn show(census: Census, entry: Entry) -> Text {
  touch = entry.ring(census.method)
  changes = touch.length().with_noun("change", "changes")
  calls = entry.score.calls.with_noun("call", "calls")
  var text = "Touch {entry.number} of {census.total().text()}: {changes}, {calls}\n"
  text.add("Calling: {calling(census, entry)}\n")
  if census.band.conductor.observed is some(bell) {
    text.add("Positions of bell {bell}: {positions(census, bell, entry)}\n")
  }

  if census.band.has_learners() {
    text.add("Calls that disturb a learner: {entry.score.disturbances}\n")
  }

  text.add("\n")
  notes = call_notes(census, entry, touch)
  part_length = touch.length() / census.band.conductor.part_count()
  for at, row in touch.rows {
    text.add("{"{at}".pad_start(3)}  {row.text()}")
    if census.band.has_learners() { text.add("  {learners_only(census.band, row)}") }
    if notes.get(at) is some(note) { text.add("  {note}") }
    text.add("\n")

    is_between_leads = 0 < at < touch.length() and at % census.method.lead_size() == 0
    mark = if at % part_length == 0 { "=" } else { "-" }
    if is_between_leads { text.add("     {mark.repeat(row.bells.size)}\n") }
  }

  text
}

fn calling(census: Census, entry: Entry) -> Text {
  parts = census.band.conductor.part_count()
  repeated(census.method.calling_text(entry.calling[..entry.calling.size / parts]), parts)
}

fn positions(census: Census, bell: Int, entry: Entry) -> Text {
  calls = cues(census.method, bell, entry.calling).map(cue => cue.text())
  if calls.is_empty() { return "plain" }

  // The bell may start each part somewhere else, and then the parts' positions can differ.
  parts = census.band.conductor.part_count()
  part = calls[..calls.size / parts]
  is_repeated =
    calls.size % parts == 0 and calls.chunks(part.size).all(each_part => each_part == part)
  if is_repeated { repeated(part.join(" "), parts) } else { calls.join(" ") }
}

fn repeated(part: Str, times: Int) -> Text {
  if times == 1 { part } else { "{part} x{times}" }
}

// The row with a dot for every other bell, so that the learners' paths stand out down the page.
fn learners_only(band: Band, row: Row) -> Text {
  row.bells.map(bell => if band.learners.has(bell) { "{bell}" } else { "." }).join(" ")
}

// Each call's name and whom it disturbs, by the first row that its changes lead to.
fn call_notes(census: Census, entry: Entry, touch: Touch) -> Map<Int, Text> {
  var notes = Map<Int, Text>(), start = 0
  for done, index in entry.calling {
    section = census.method.section(done)
    choice = section.choices[index]
    end = start + choice.changes.size
    if choice.call is some(call) {
      length = min(end, touch.length()) - start  // It may come round partway through the call.
      disturbed = census.band.disturbed_by(section, index, touch.rows[start], length)
      bells = disturbed.map(bell => "{bell}").join(", ")
      notes[end - call.changes.size + 1] = if disturbed.is_empty() {
        call.name
      } else {
        "{call.name} (disturbs {bells})"
      }
    }

    start = end
  }

  notes
}

pub fn no_such_touch(census: Census, number: Int) -> Text {
  found = census.total().phrase()
  match census.coverage {
    :complete => "there's no touch {number}, since the search has only {found}"
    :cut_short(_) => "touch {number} wasn't found: the search reached its work limit with {found}"
  }
}

// What goes above the output of every command.
pub fn warning(census: Census) -> Text {
  :cut_short(frontier) = census.coverage else return ""
  var text = """
    INCOMPLETE: the search reached its work limit, so its counts are lower bounds.
    Touches of {frontier.shortest.with_noun("change", "changes")} or more may be missing. Raise --work-limit, or narrow the search.

    """
  if census.only_in_parts() is some(parts) {
    text.add("Only touches in {parts} parts were found.\n")
  }

  if census.may_lack_kinder() {
    text.add("A touch with fewer disturbing calls than any found may be missing.\n")
  }

  text + "\n"
}
