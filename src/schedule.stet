// Which lengths each pass of a search looks for. A single pass could spend all its work on long
// touches that start alike, and miss the short ones. So the passes go from short to long, though
// each has to repeat the work of the one before.
//
// None of this changes what a complete search finds, but it all decides which touches are found by
// one that's cut short.
import ./numbers { Positive }

// A pass should cost this many times the one before, so that little work goes on repeating it.
const pass_growth = 3

// The pass that's due is for the touches from `shortest` to `longest` changes long.
pub type Schedule {
  pub readonly shortest: Int,
  pub readonly longest: Int,
  width: Int = 1,      // How many lengths that pass had, before any widening.
  last_cost: Int = 0,  // The work that the latest pass to finish took.
}
  claim @shortest <= @longest and @width >= 1

pub fn Schedule.new(min_length: Positive) -> Schedule {
  Schedule { shortest: min_length, longest: min_length }
}

// Goes on from a pass that finished at this cost. No touch that it left out is shorter than
// `next_length`.
pub fn Schedule.move_on(edit self, next_length: Int, cost: Int) {
  // If the cost is growing too slowly, the next pass takes twice as many lengths. Otherwise it
  // takes half as many, so that a search which runs out of work has finished as many lengths as it
  // could.
  is_growing_slowly = cost / pass_growth < @last_cost
  @width = if is_growing_slowly { 2 * @width } else { @width.ceil_div(2) }
  (@shortest, @longest, @last_cost) = (next_length, next_length + @width - 1, cost)
}

// Starts again after a pass that was given up, since there may be no touch of its lengths. The new
// pass reaches `next_length`, the least that the old one left out, and then as far again as the old
// one spanned. That at least doubles its lengths, so few passes are given up.
pub fn Schedule.widen(edit self, next_length: Int) {
  proved require next_length > @longest

  @longest = next_length + (@longest - @shortest)
}
