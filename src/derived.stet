// An unknown that's worked out from others, in a way that no sum can say. On each side of 0 in its
// argument, though, linear conditions say it exactly.
import big { Integer }
import ./linear { Linear, Multiple, Point, Unknown, Values }
import ./percent { Rate, whole }

// `excess` is the argument or 0, whichever is larger.
pub type Operation = excess | share(Rate)

pub spec fn Operation.exact(self, argument: Int) -> Int {
  match self {
    :excess => max(argument, 0)
    :share(rate) => percent.exact_share(rate, argument)
  }
}

pub fn Operation.apply(self, argument: Integer) -> Integer {
  claim result.value() == @exact(argument.value())

  match self {
    :excess => if argument.negative { Integer.from_int(0) } else { argument }
    :share(rate) => percent.share(rate, argument)
  }
}

pub data Formula { operation: Operation, argument: Linear }

pub spec fn Formula.at(self, point: Point) -> Int { @operation.exact(@argument.at(point)) }

// Says that `unknown + start` is the formula's value. Like a condition, it may follow from others.
pub data Derived { unknown: Unknown, start: Integer, formula: Formula, origins: List<Size> = [] }

pub spec fn Derived.holds_at(self, point: Point) -> Bool {
  point.at(@unknown) + @start.value() == @formula.at(point)
}

// The unknown is how far the formula moves, so it's 0 while the others are.
pub fn Derived.new(unknown: Unknown, take formula: Formula) -> Derived {
  Derived { unknown, start: formula.operation.apply(formula.argument.constant), formula }
}

// Returns the formula's value, in terms of the unknown.
pub fn Derived.value(self) -> Linear {
  claim every point: Point { result.at(point) == point.at(@unknown) + @start.value() }
  claim every multiple in result.multiples { multiple.unknown == @unknown }

  Linear([Multiple { unknown: @unknown, factor: Integer.from_int(1) }], @start)
}

pub fn Derived.is_excess(self) -> Bool { @formula.operation is :excess }

pub fn Derived.is_right(self, values: Values) -> Bool {
  @value().evaluate(values) == @formula.operation.apply(@formula.argument.evaluate(values))
}

// Returns sums that are at least 0, whatever the argument's sign.
pub fn Derived.bounds(self) -> List<Linear> {
  claim every point: Point {
    if @holds_at(point) {
      every sum in result { sum.at(point) >= 0 }
    }
  }

  match @formula.operation {
    :excess => [@value(), @value().minus(@formula.argument)]
    :share(rate) => [@room_below(rate), @room_above(rate)]
  }
}

// How much a share could fall before it's more than a half below the true share, in millionths.
pub fn Derived.room_below(self, rate: Rate) -> Linear {
  @rounding(rate).minus_constant(Integer.from_int(-whole / 2))
}

pub fn Derived.room_above(self, rate: Rate) -> Linear {
  @rounding(rate).negated().minus_constant(Integer.from_int(-whole / 2))
}

// How far a share is above the true share, in millionths.
fn Derived.rounding(self, rate: Rate) -> Linear {
  claim every point: Point {
    result.at(point)
      == (point.at(@unknown) + @start.value()) * whole - @formula.argument.at(point) * rate
  }

  @value().times(Integer.from_int(whole)).minus(@formula.argument.times(Integer.from_int(rate)))
}
