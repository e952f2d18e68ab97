// Methods that ringers know, for the tests of every module.
import ./method { Method }

pub fn plain_bob_doubles() -> Method { Method.parse(5, "5.1.5.1.5,125", ["bob=145"]) }

pub fn grandsire_doubles() -> Method { Method.parse(5, "3,1.5.1.5.1", ["bob=3.1", "single=3.123"]) }

pub fn stedman_doubles() -> Method {
  Method.parse(5, "3.1.5.3.1.3,1", ["single=345@6", "single=145"])
}

pub fn plain_bob_minor() -> Method { Method.parse(6, "x16x16x16,12", ["bob=14", "single=1234"]) }

// With a call at every other change, a search for long touches often finds nothing.
pub fn original_doubles() -> Method { Method.parse(5, "3.1", ["bob=5", "single=145"]) }
