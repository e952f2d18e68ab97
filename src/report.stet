// The text that the commands print.
import unicode
import ./census { Census }

// A line for each length and number of calls that some touch has, and then the total.
pub fn counts(census: Census) -> Text {
  var lines: List<List<Text>> = [["changes", "calls", "touches"]]
  for group in census.groups {
    lines.push(["{group.score.length}", "{group.score.calls}", count_text(census, group.count)])
  }

  lines.push(["total", "", count_text(census, census.total())])
  warning(census) + unicode.format_table(lines, [:right, :right, :right])
}

// Each count carries its own mark, so that a line which is copied or filtered out keeps it.
fn count_text(census: Census, count: Int) -> Text {
  claim if census.coverage is not :complete { result == "at least {count}" }
  claim if census.coverage is :complete { result == "{count}" }

  match census.coverage {
    :complete => "{count}"
    :cut_short => "at least {count}"
  }
}

fn warning(census: Census) -> Text {
  match census.coverage {
    :complete => ""
    :cut_short => """
      INCOMPLETE: the search reached its work limit, so its counts are lower bounds.
      Touches may be missing. To find more, raise --work-limit.


      """
  }
}
