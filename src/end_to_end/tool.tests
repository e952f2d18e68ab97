// The tests in this folder run the real main on a simulated machine. This is what they share.
import server/scenarios { CommandResult, run_command }
import ../main

pub const plain_bob = "--bells 5 --method 5.1.5.1.5,125 --call bob=145"
pub const grandsire = "-b 5 -m 3,1.5.1.5.1 -c bob=3.1 -c single=3.123"
pub const stedman = "-b 5 -m 3.1.5.3.1.3,1 -c single=345@6 -c single=145"
pub const minor_with_singles = "-b 6 -m x16x16x16,12 -c bob=14 -c single=1234"
pub const little_bob = "-b 6 -m x16x14,12 -c bob=14 -c single=1234"

pub fn with_tool(scene: fn()) { scenarios.run(main.main, autostart: false, scene) }

pub fn expect_output(arguments: Str, lines: Str) {
  expect run_command(arguments) == CommandResult { stdout: "{lines}\n" }
}

pub fn expect_cut_short(arguments: Str, warning: Warning, lines: Str) {
  expect_output(arguments, warning.text() + lines)
}

pub fn expect_refusal(arguments: Str, exit_code: u8, message: Str) {
  expect run_command(arguments) == CommandResult { exit_code, stderr: "touches: {message}\n" }
}

// What a search that's cut short should say first. The words are written out here, and not taken
// from the program, so that a slip in the program's can't change both.
pub data Warning { missing_from: Int, only_in_parts: Int? = none, may_lack_kinder: Bool = false }

pub const kinder_line = "A touch with fewer disturbing calls than any found may be missing."

pub fn Warning.text(self) -> Text {
  changes = if @missing_from == 1 { "change" } else { "changes" }
  var text = "INCOMPLETE: the search reached its work limit, so its counts are lower bounds.\n"
    + "Touches of {@missing_from} {changes} or more may be missing. "
    + "Raise --work-limit, or narrow the search.\n"
  if @only_in_parts is some(parts) { text.add("Only touches in {parts} parts were found.\n") }
  if @may_lack_kinder { text.add("{kinder_line}\n") }
  text + "\n"
}
