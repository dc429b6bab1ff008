// A sum of whole multiples of unknowns and a constant, such as 3x - 2y + 7.
import big { Integer, Nat }

pub type Unknown = Size
pub data Multiple { unknown: Unknown, factor: Integer }

// A value for each unknown. One that's left out is 0.
pub type Values = Map<Unknown, Integer>

pub type Linear { pub readonly multiples: List<Multiple>, pub readonly constant: Integer }
  claim are_in_order(@multiples)
  claim every multiple in @multiples { multiple.factor.value() != 0 }

spec fn are_in_order(multiples: [Multiple]) -> Bool {
  every j in 0..multiples.size {
    every i in 0..j { multiples[i].unknown < multiples[j].unknown }
  }
}

// A whole number of any size for each unknown, for claims. One past the end of the list is 0.
pub spec data Point { values: List<Int> }

pub spec fn Point.at(self, unknown: Int) -> Int { @values.get(unknown) else 0 }

pub spec fn Point.moved(self, unknown: Size, distance: Int) -> Point {
  opaque

  claim every other: Unknown {
    result.at(other) == @at(other) + if other == unknown { distance } else { 0 }
  }

  unknowns = range_list(0, max(@values.size, unknown + 1))
  Point { values: unknowns.map(other => @at(other) + if other == unknown { distance } else { 0 }) }
}

pub spec fn Multiple.at(self, point: Point) -> Int { @factor.value() * point.at(@unknown) }

pub spec fn total_at(multiples: [Multiple], point: Point) -> Int {
  multiples.sum(multiple => multiple.at(point))
}

pub spec fn Linear.at(self, point: Point) -> Int { total_at(@multiples, point) + @constant.value() }

pub spec fn mentions(multiples: [Multiple], unknown: Int) -> Bool {
  any multiple in multiples { multiple.unknown == unknown }
}

pub spec fn Linear.factor(self, unknown: Int) -> Int {
  if @multiples.first_where(each => each.unknown == unknown) is some(multiple) {
    multiple.factor.value()
  } else {
    0
  }
}

pub spec fn is_multiple(number: Int, divisor: Int) -> Bool {
  if divisor == 0 { number == 0 } else { number.floor_div(divisor) * divisor == number }
}

pub spec fn Linear.has_common_factor(self, divisor: Int) -> Bool {
  every multiple in @multiples { is_multiple(multiple.factor.value(), divisor) }
}

// Adds up multiples that may be in any order, and may repeat an unknown.
pub fn Linear.new(take parts: List<Multiple>, take constant: Integer) -> Linear {
  claim result.constant == constant
  claim every point: Point { total_at(result.multiples, point) == total_at(parts, point) }
  claim every multiple in result.multiples { mentions(parts, multiple.unknown) }

  parts.sort_by(part => part.unknown)
  spec sorted = parts
  var multiples = List<Multiple>()
  for done, part in take parts {
    invariant are_in_order(multiples)
    invariant every multiple in multiples { mentions(sorted[..done], multiple.unknown) }
    invariant every point: Point {
      total_at(multiples, point) == total_at(sorted[..done], point)
    }

    if edit multiples.last() is some(last) and last.unknown == part.unknown {
      last.factor = last.factor.add(part.factor)
    } else {
      multiples.push(part)
    }
  }

  multiples.retain(multiple => not multiple.factor.is_zero())
  Linear { multiples, constant }
}

// Returns none if the sum doesn't have this unknown.
pub fn Linear.factor_of(self, unknown: Unknown) -> Integer? {
  claim if result is some(factor) {
    factor.value() == @factor(unknown) and factor.value() != 0
  } else {
    @factor(unknown) == 0
  }

  multiple = try @multiples.get(@multiples.partition_point(each => each.unknown < unknown))
  if multiple.unknown == unknown { multiple.factor } else { none }
}

pub fn Linear.without(self, unknown: Unknown) -> Linear {
  claim not mentions(result.multiples, unknown)

  Linear { multiples: @multiples.filter(each => each.unknown != unknown), constant: @constant }
}

// Returns the sum as it is while every other unknown is 0.
pub fn Linear.only(self, unknowns: Set<Unknown>) -> Linear {
  claim result.constant == @constant
  claim every point: Point {
    if every each in @multiples { unknowns.has(each.unknown) or point.at(each.unknown) == 0 } {
      result.at(point) == @at(point)
    }
  }

  Linear { multiples: @multiples.filter(each => unknowns.has(each.unknown)), constant: @constant }
}

pub fn Linear.plus(take self, other: Linear) -> Linear {
  claim every point: Point { result.at(point) == @at(point) + other.at(point) }

  Linear(@multiples + other.multiples, @constant.add(other.constant))
}

pub fn Linear.minus(take self, other: Linear) -> Linear {
  claim every point: Point { result.at(point) == @at(point) - other.at(point) }

  @plus(other.negated())
}

pub fn Linear.negated(self) -> Linear {
  claim every point: Point { result.at(point) == -@at(point) }

  @times(Integer.from_int(-1))
}

pub fn Linear.minus_constant(self, amount: Integer) -> Linear {
  claim every point: Point { result.at(point) == @at(point) - amount.value() }

  Linear { multiples: @multiples, constant: @constant.sub(amount) }
}

pub fn Linear.times(self, scale: Integer) -> Linear {
  claim every point: Point { result.at(point) == @at(point) * scale.value() }
  claim every multiple in result.multiples { mentions(@multiples, multiple.unknown) }

  parts = @multiples.map(each => Multiple { ..each, factor: each.factor.mul(scale) })
  proof totals_scale(@multiples, parts, scale.value())
  Linear(parts, @constant.mul(scale))
}

// Divides each factor and the constant, rounding down.
pub fn Linear.divided_by(self, divisor: Integer) -> Linear {
  claim result.constant.value() == @constant.value().floor_div(divisor.value())
  claim if @has_common_factor(divisor.value()) {
    every point: Point {
      total_at(result.multiples, point) * divisor.value() == total_at(@multiples, point)
    }
  }

  claim every multiple in result.multiples { mentions(@multiples, multiple.unknown) }

  constant = floor_div(@constant, divisor)
  parts = @multiples.map(each => Multiple { ..each, factor: floor_div(each.factor, divisor) })
  proof if @has_common_factor(divisor.value()) { totals_scale(parts, @multiples, divisor.value()) }
  Linear(parts, constant)
}

proof fn totals_scale(plain: [Multiple], scaled: [Multiple], scale: Int) {
  require scaled.size == plain.size
  require every i, each in plain {
    scaled[i].unknown == each.unknown and scaled[i].factor.value() == each.factor.value() * scale
  }

  claim every point: Point { total_at(scaled, point) == total_at(plain, point) * scale }

  if plain.size > 0 {
    totals_scale(plain[..plain.size - 1], scaled[..plain.size - 1], scale)
  }
}

// Moving one unknown changes a sum by that unknown's factor times the distance.
pub proof fn Linear.follows_move(self, point: Point, unknown: Unknown, distance: Int) {
  spec moved = point.moved(unknown, distance)
  claim @at(moved) == @at(point) + @factor(unknown) * distance

  if @multiples.find_where(each => each.unknown == unknown) is some(index) {
    sum_differs_at(@multiples, index, each => each.at(moved), each => each.at(point))
  }
}

// Returns the greatest common divisor of the factors, which is 0 if there are none.
pub fn Linear.common_factor(self) -> Integer {
  claim result.value() >= 0 and @has_common_factor(result.value())

  var divisor = Nat.zero()
  for multiple in @multiples {
    if is_unit(multiple.factor) { return Integer.from_int(1) }
    divisor = divisor.gcd(multiple.factor.magnitude)
  }

  // The library's gcd isn't proved, and a wrong one could make a contradiction out of nothing.
  common = divisor.to_integer()
  if not @multiples.all(multiple => divides(common, multiple.factor)) {
    panic("the common factor doesn't divide a factor")
  }

  common
}

pub fn Linear.evaluate(self, values: Values) -> Integer {
  var total = @constant
  for multiple in @multiples {
    if values.get(multiple.unknown) is some(value) { total = total.add(value.mul(multiple.factor)) }
  }

  total
}

// Estimates the work of one operation on the sum. A long number counts for the square of its
// length, as it does in a multiplication.
pub fn Linear.weight(self) -> Int {
  1
    + @constant.magnitude.limbs.size.pow(2)
    + @multiples.sum(each => each.factor.magnitude.limbs.size.pow(2))
}

// Returns whether the number is 1 or -1.
pub fn is_unit(number: Integer) -> Bool {
  claim result == (number.value() == 1 or number.value() == -1)

  number.magnitude.to_u64() == 1
}

pub fn divides(divisor: Integer, number: Integer) -> Bool {
  claim divisor.value() != 0 and result == is_multiple(number.value(), divisor.value())

  floor_div(number, divisor).mul(divisor).compare(number) == 0
}

pub fn floor_div(number: Integer, divisor: Integer) -> Integer {
  claim divisor.value() != 0 and result.value() == number.value().floor_div(divisor.value())

  division = number.div_rem_floor(divisor) else panic("a factor is never 0")
  division.quotient
}
