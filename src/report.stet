// The text that the commands print.
import unicode
import ./census { Census }

// A line for each length and number of calls that some touch has, and then the total.
pub fn counts(census: Census) -> Text {
  var lines: List<List<Text>> = [["changes", "calls", "touches"]]
  for group in census.groups {
    lines.push(["{group.score.length}", "{group.score.calls}", "{group.count}"])
  }

  lines.push(["total", "", "{census.total()}"])
  unicode.format_table(lines, [:right, :right, :right])
}
