// Draws limits at random. Each test gives the ranges in which its own cases are likely to come up.
import random
import ./band { Band }
import ./conductor { Conductor }
import ./limits { Limits }
import ./numbers { Count, Positive }

// A number from `low` to `high`, both included.
pub data Range { low: Int, high: Int }

pub fn from_to(low: Int, high: Int) -> Range { Range { low, high } }

// A limit that's only set in one draw out of `one_in`.
pub data Seldom { one_in: Int, range: Range }

pub fn one_in(draws: Int, range: Range) -> Seldom { Seldom { one_in: draws, range } }

pub data Ranges {
  min_length: Range,
  extra_length: Range = from_to(0, 0),  // How far the maximum length is above the minimum.
  work: Range,
  learner_count: Range,
  learner_bell: Range,
  max_calls: Seldom? = none,
  max_disturbances: Seldom? = none,
  parts: Seldom? = none,
  position_count: Seldom? = none,  // With this, the conductor always watches a bell.
}

pub fn Ranges.draw(self, edit rng: random.Rng) -> Limits {
  one_to_five = from_to(1, 5)  // Every method has these bells and places.
  conductor = Conductor {
    parts: draw_seldom(@parts, edit rng).map(parts => Positive(parts)),
    observed: if @position_count is none { none } else { one_to_five.draw(edit rng) },
    call_at: one_to_five.draw_list(draw_seldom(@position_count, edit rng) else 0, edit rng),
  }

  band = Band {
    learners: @learner_bell.draw_list(@learner_count.draw(edit rng), edit rng),
    max_calls: draw_seldom(@max_calls, edit rng).map(most => Count(most)),
    max_disturbances: draw_seldom(@max_disturbances, edit rng).map(most => Count(most)),
    conductor,
  }

  min_length = @min_length.draw(edit rng)
  max_length = min_length + @extra_length.draw(edit rng)
  Limits { min_length, max_length, band, work: @work.draw(edit rng) }
}

fn Range.draw(self, edit rng: random.Rng) -> Int { @low + rng.below(@high - @low + 1) }

fn Range.draw_list(self, size: Int, edit rng: random.Rng) -> List<Int> {
  List.filled_by(size, _ => @draw(edit rng))
}

fn draw_seldom(limit: Seldom?, edit rng: random.Rng) -> Int? {
  seldom = try limit
  if rng.below(seldom.one_in) == 0 { seldom.range.draw(edit rng) } else { none }
}
