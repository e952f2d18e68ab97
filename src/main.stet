// The command line of `touches`. This is the only module that uses ports.
import cli
import io
import system
import ./band { Band }
import ./census { Census }
import ./conductor { Conductor }
import ./limits { Limits, default_work }
import ./method { Method }
import ./numbers { Count, Positive }
import ./page { Entry, fetch }
import ./report
import ./rotations { is_first_rotation }
import ./rows { Stage }

// Finds the touches of a method that come round without repeating a row.
data Options {
  bells: Stage,  // how many bells: 5 or 6
  method: cli.AnyText,  // one lead in place notation, such as x16x16x16,12
  calls: List<Text>,  // a call, such as bob=14. It ends the lead, or with @N, ends at change N
  max_length: Positive,  // the most changes in a touch
  min_length: Positive = 1,  // the fewest changes in a touch
  max_calls: Count?,  // the most calls in a touch
  learners: List<Int>,  // a learner's bell. Touches that disturb it least come first
  max_disturbing: Count?,  // the most calls that may disturb a learner
  parts: Positive?,  // keep to touches that ring one part N times
  observe: Int?,  // the bell that the conductor watches. Calls are written by its position
  call_at: List<Int>,  // a position at which calls may be made
  // give up after trying N leads. A learner adds N more, and so does finding no touch
  work_limit: Positive = default_work,
  command: Command,
}
  where min_length <= max_length, "--min-length is above --max-length",
    learners.all(bell => 1 <= bell <= bells), "--learner has to be one of the bells",
    max_disturbing is none or not learners.is_empty(), "--max-disturbing needs a --learner",
    1 <= (observe else 1) <= bells, "--observe has to be one of the bells",
    call_at.all(place => 1 <= place <= bells), "--call-at has to be one of the places",
    call_at.is_empty() or observe is not none, "--call-at needs --observe"

type Command =
  | count                   // count the touches by length and number of calls
  | list(Page)              // list the touches by number, best first
  | show(number: Positive)  // print the rows of the touch with this number

data Page {
  from: Positive = 1,    // start at touch number N
  limit: Positive = 20,  // list at most N touches
  skip_rotations: Bool,  // list a touch once, and not from each of its leads
}

Page is cli.Cli {
  from as "--from N", limit as "-n --limit N", skip_rotations as "--skip-rotations"
}

fn Page.entries(self, census: Census) -> List<Entry> {
  fetch(census, @from, @limit, (score, calling) => {
    not @skip_rotations or is_first_rotation(census, score, calling)
  })
}

Options is cli.Cli {
  bells as "-b --bells N",
  method as "-m --method NOTATION",
  calls as "-c --call CALL",
  max_length as "-l --max-length N",
  min_length as "--min-length N",
  max_calls as "--max-calls N",
  learners as "--learner BELL",
  max_disturbing as "--max-disturbing N",
  parts as "--parts N",
  observe as "--observe BELL",
  call_at as "--call-at PLACE",
  work_limit as "--work-limit N",
  command as "COMMAND"
}

fn Options.limits(self) -> Limits {
  conductor = Conductor { parts: @parts, observed: @observe, call_at: @call_at }
  band = Band {
    learners: @learners,
    max_calls: @max_calls,
    max_disturbances: @max_disturbing,
    conductor,
  }

  Limits { min_length: @min_length, max_length: @max_length, band, work: @work_limit }
}

fn report_error(exit_code: u8, message: Str) -> u8 {
  io.report(exit_code, "touches: {system.unquoted_line(message)}")
}

// Apart from the help, all that's printed goes through `print_answer`.
claim never uses Stdout except [print_answer, cli.read, cli.report]

fn print_answer(census: Census, answer: Str) {
  // A search that was cut short says so first, and a complete one doesn't.
  claim if succeeds and census.coverage is not :complete {
    io.printed() is some(out) and out.starts_with("INCOMPLETE") and out.ends_with(answer)
  }

  // The length that it warns of is the one below which the census misses nothing.
  claim if succeeds and census.coverage is :cut_short(frontier) {
    io.printed() is some(out)
      and out.contains("Touches of {frontier.shortest.with_noun("change", "changes")} or more")
  }

  // Learners are never given a touch as the kindest while a kinder one is missing.
  claim if succeeds and not census.found.is_empty() and not census.has_a_kindest() {
    io.printed() is some(out)
      and out.contains("A touch with fewer disturbing calls than any found may be missing.")
  }

  claim if succeeds and census.coverage is :complete { io.printed() == answer.bytes }

  output = report.warning(census) + answer
  io.with_stdout(add => add(output))
}

fn main() -> u8 {
  options = cli.read<Options>("touches") catch e { return cli.report(e) }
  method = Method.parse(options.bells, options.method.text(), options.calls) catch problem {
    return report_error(2, problem.message())
  }

  census = Census(method, options.limits())
  output = match options.command {
    :count => report.counts(census)
    :list(page) => report.list(census, page.entries(census))
    :show(number) => {
      [entry] =
        fetch(census, number, 1) else return report_error(1, report.no_such_touch(census, number))
      report.show(census, entry)
    }
  }

  print_answer(census, output) catch e {
    return report_error(3, "the output is incomplete: {e.text()}")
  }

  0
}
