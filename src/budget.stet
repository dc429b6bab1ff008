// Bounds a search by its work and not by the clock, so that the same input always gets the same
// report.

pub type Budget { steps_left: Int }
pub data OutOfSteps {}

pub fn Budget.new(steps: Int) -> Budget { Budget { steps_left: steps } }

pub fn Budget.spend(edit self, steps: Int) {
  require steps >= 0

  if steps > @steps_left { fail OutOfSteps {} }
  @steps_left -= steps
}

pub fn Budget.raise_to_at_least(edit self, steps: Int) { @steps_left = max(@steps_left, steps) }
