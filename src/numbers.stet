// The ranges that options and limits keep to. The command line prints these messages.

pub type Positive = Int where it >= 1, "has to be at least 1"

pub type Count = Int where it >= 0, "can't be negative"
