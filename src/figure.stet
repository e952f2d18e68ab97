// A count of touches, which is either exact or a lower bound, and how each is worded.

// Its number is private, so other modules can't print it without its mark.
pub type Figure { number: Int, pub readonly is_exact: Bool }

pub fn Figure.new(number: Int, is_exact: Bool) -> Figure { Figure { number, is_exact } }

pub spec fn Figure.value(self) -> Int { @number }

// Each count carries its own mark, so that a line which is copied or filtered out keeps it.
pub fn Figure.text(self) -> Text {
  claim if not @is_exact { result == "at least {@number}" }
  claim if @is_exact { result == "{@number}" }

  if @is_exact { "{@number}" } else { "at least {@number}" }
}

// The count in words that can end a sentence.
pub fn Figure.phrase(self) -> Text {
  spec plain = @number.with_noun("touch", "touches")
  claim result == if @is_exact { plain } else { "{plain}, which is a lower bound" }

  touches = @number.with_noun("touch", "touches")
  if @is_exact { touches } else { "{touches}, which is a lower bound" }
}
