// What comes of the searches that follow one that's cut short. There are two kinds: the looks for
// touches that are kinder to the learners (looks.stet), and the tries in parts (tries.stet). They
// stop at the first that finds a touch, so at most one of them adds to the census.
import ./numbers { Positive }
import ./score { Score }
import ./search { Coverage, Search }
import ./tally { Found }

pub data Further {
  least_disturbances: Int = 0,  // The looks have shown that no touch has fewer disturbing calls.
  source: Source? = none,
}

// The look or the try that found a touch.
pub data Source {
  kind: Kind,
  search: Search,
  coverage: Coverage,
  scores: Set<Score>,  // It has every touch that's counted with one of these.
}

pub type Kind = look | try_in(parts: Positive)

// If the touches came from a try, its number of parts.
pub fn Further.only_in_parts(self) -> Positive? {
  if @source is some(source) and source.kind is :try_in(parts) { parts } else { none }
}

pub spec fn Further.reaches(self, touch: [Int]) -> Bool {
  @source is some(source) and source.search.reaches(source.coverage, touch)
}

pub spec fn Further.scores_truly(self, found: [Found]) -> Bool {
  if @source is some(source) { source.search.scores_truly(found) }
}

// It has every touch that any search has found, whether that was the first, a look or a try.
pub spec fn has_every_find(found: [Found]) -> Bool {
  every Search.run(_) returned outcome {
    every touch in outcome.tally.found { found.has(touch) }
  }
}
