// What a touch, or a piece of one, amounts to.

// Better touches have lower scores, and the fields are compared in this order.
pub data Score {
  disturbances: Int = 0,  // How many calls disturb a learner.
  length: Int = 0,
  calls: Int = 0,
}

pub Score is Ordered

pub fn Score.plus(self, other: Score) -> Score {
  Score {
    disturbances: @disturbances + other.disturbances,
    length: @length + other.length,
    calls: @calls + other.calls,
  }
}

pub fn Score.least_of_each(self, other: Score) -> Score {
  Score {
    disturbances: min(@disturbances, other.disturbances),
    length: min(@length, other.length),
    calls: min(@calls, other.calls),
  }
}
