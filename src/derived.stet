// An unknown that's worked out from others, in a way that no sum can say. On each side of 0 in its
// argument, though, linear conditions say it exactly.
import big { Integer }
import ./linear { Linear, Multiple, Point, Unknown, Values }
import ./percent { Rate, whole }
import ./solver { Condition, all_hold_at }

// `excess` is the argument or 0, whichever is larger.
pub type Operation = excess | share(Rate)

pub spec fn Operation.exact(self, argument: Int) -> Int {
  match self {
    :excess => max(argument, 0)
    :share(rate) => percent.exact_share(rate, argument)
  }
}

pub fn Operation.apply(self, argument: Integer) -> Integer {
  claim result.value() == @exact(argument.value())

  match self {
    :excess => if argument.negative { Integer.from_int(0) } else { argument }
    :share(rate) => percent.share(rate, argument)
  }
}

pub data Formula { operation: Operation, argument: Linear }

pub spec fn Formula.at(self, point: Point) -> Int { @operation.exact(@argument.at(point)) }

// The formula's value when every unknown is 0.
pub spec fn Formula.start(self) -> Int { @operation.exact(@argument.constant.value()) }

// The unknown is how far the formula is from its start, so it's 0 while the others are.
pub data Derived { unknown: Unknown, formula: Formula }

pub spec fn Derived.holds_at(self, point: Point) -> Bool {
  point.at(@unknown) + @formula.start() == @formula.at(point)
}

pub spec fn all_follow(derived: [Derived], point: Point) -> Bool {
  every each in derived { each.holds_at(point) }
}

// Returns the formula's value, in terms of the unknown.
pub fn Derived.value(self) -> Linear {
  claim every point: Point { result.at(point) == point.at(@unknown) + @formula.start() }
  claim every multiple in result.multiples { multiple.unknown == @unknown }

  start = @formula.operation.apply(@formula.argument.constant)
  Linear([Multiple { unknown: @unknown, factor: Integer.from_int(1) }], start)
}

pub fn Derived.is_right(self, values: Values) -> Bool {
  @value().evaluate(values) == @formula.operation.apply(@formula.argument.evaluate(values))
}

// Returns what's true whatever the argument's sign.
pub fn Derived.bounds(self) -> List<Condition> {
  claim every point: Point {
    if @holds_at(point) { all_hold_at(result, point) }
  }

  sums: List<Linear> = match @formula.operation {
    :excess => [@value(), @value().minus(@formula.argument)]
    :share(rate) => [@room_below(rate), @room_above(rate)]
  }

  sums.map(sum => Condition { sum, is_equation: false, origins: [] })
}

// Returns what else is true when the argument is negative, or when it isn't. With the bounds, this
// leaves the unknown only its right value.
pub fn Derived.side(self, is_negative: Bool, origin: Size) -> List<Condition> {
  claim every condition in result { condition.origins == [origin] }
  claim every point: Point {
    if @holds_at(point) and is_negative == (@formula.argument.at(point) < 0) {
      all_hold_at(result, point)
    }
  }

  (argument, one) = (@formula.argument, Integer.from_int(1))
  sign = if is_negative { argument.negated().minus_constant(one) } else { argument }
  sum = match @formula.operation {
    :excess => if is_negative { @value() } else { @value().minus(argument) }

    // The bounds allow a half to go either way, and this rules out going toward zero.
    :share(rate) =>
      (if is_negative { @room_above(rate) } else { @room_below(rate) }).minus_constant(one)
  }

  [
    Condition { sum: sign, is_equation: false, origins: [origin] },
    Condition { sum, is_equation: @formula.operation is :excess, origins: [origin] },
  ]
}

// How much a share could fall before it's more than a half below the true share, in millionths.
fn Derived.room_below(self, rate: Rate) -> Linear {
  @rounding(rate).minus_constant(Integer.from_int(-whole / 2))
}

fn Derived.room_above(self, rate: Rate) -> Linear {
  @rounding(rate).negated().minus_constant(Integer.from_int(-whole / 2))
}

// How far a share is above the true share, in millionths.
fn Derived.rounding(self, rate: Rate) -> Linear {
  claim every point: Point {
    result.at(point)
      == (point.at(@unknown) + @formula.start()) * whole - @formula.argument.at(point) * rate
  }

  @value().times(Integer.from_int(whole)).minus(@formula.argument.times(Integer.from_int(rate)))
}
