// The text that the commands print.
import unicode
import ./census { Census, Entry }

// A line for each length and number of calls that some touch has, and then the total.
pub fn counts(census: Census) -> Text {
  var lines: List<List<Text>> = [["changes", "calls", "touches"]]
  for group in census.groups {
    lines.push(["{group.score.length}", "{group.score.calls}", count_text(census, group.count)])
  }

  lines.push(["total", "", count_text(census, census.total())])
  warning(census) + unicode.format_table(lines, [:right, :right, :right])
}

// A line for each entry, and then how many touches there are in all.
pub fn list(census: Census, entries: [Entry]) -> Text {
  var lines: List<List<Text>> = [["number", "changes", "calls", "calling"]]
  for entry in entries {
    length = census.ring(entry).length()
    calling = census.method.calling_text(entry.calling)
    lines.push(["{entry.number}", "{length}", "{entry.score.calls}", calling])
  }

  table = unicode.format_table(lines, [:right, :right, :right])
  "{warning(census)}{table}Touches listed: {entries.size} of {count_text(census, census.total())}\n"
}

// Each count carries its own mark, so that a line which is copied or filtered out keeps it.
fn count_text(census: Census, count: Int) -> Text {
  claim if census.coverage is not :complete { result == "at least {count}" }
  claim if census.coverage is :complete { result == "{count}" }

  match census.coverage {
    :complete => "{count}"
    :cut_short => "at least {count}"
  }
}

fn warning(census: Census) -> Text {
  match census.coverage {
    :complete => ""
    :cut_short => """
      INCOMPLETE: the search reached its work limit, so its counts are lower bounds.
      Touches may be missing. To find more, raise --work-limit.


      """
  }
}
