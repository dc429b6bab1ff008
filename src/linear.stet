// A sum of whole multiples of unknowns and a constant, such as 3x - 2y + 7.
import big { Integer, Nat }

pub type Unknown = Size
pub data Multiple { unknown: Unknown, factor: Integer }

// A value for each unknown. One that's left out is 0.
pub type Values = Map<Unknown, Integer>

// The multiples are in order of their unknowns, and none has a factor of 0.
pub type Linear { pub readonly multiples: List<Multiple>, pub readonly constant: Integer }

// Adds up multiples that may be in any order, and may repeat an unknown.
pub fn Linear.new(take parts: List<Multiple>, take constant: Integer) -> Linear {
  parts.sort_by(part => part.unknown)
  var multiples = List<Multiple>()
  for part in take parts {
    if edit multiples.last() is some(last) and last.unknown == part.unknown {
      last.factor = last.factor.add(part.factor)
    } else {
      multiples.push(part)
    }
  }

  multiples.retain(multiple => not multiple.factor.is_zero())
  Linear { multiples, constant }
}

// Returns none if the sum doesn't have this unknown.
pub fn Linear.factor_of(self, unknown: Unknown) -> Integer? {
  multiple = try @multiples.get(@multiples.partition_point(each => each.unknown < unknown))
  if multiple.unknown == unknown { multiple.factor } else { none }
}

pub fn Linear.without(self, unknown: Unknown) -> Linear {
  Linear { multiples: @multiples.filter(each => each.unknown != unknown), constant: @constant }
}

pub fn Linear.plus(take self, other: Linear) -> Linear {
  Linear(@multiples + other.multiples, @constant.add(other.constant))
}

pub fn Linear.minus_constant(self, amount: Integer) -> Linear {
  Linear { multiples: @multiples, constant: @constant.sub(amount) }
}

pub fn Linear.times(self, scale: Integer) -> Linear { @map_numbers(number => number.mul(scale)) }

// Divides each factor and the constant, rounding down.
pub fn Linear.divided_by(self, divisor: Integer) -> Linear {
  @map_numbers(number => floor_div(number, divisor))
}

fn Linear.map_numbers(self, f: fn(Integer) -> Integer) -> Linear {
  Linear(
    @multiples.map(each => Multiple { unknown: each.unknown, factor: f(each.factor) }),
    f(@constant),
  )
}

// Returns the greatest common divisor of the factors, which is 0 if there are none.
pub fn Linear.common_factor(self) -> Integer {
  var divisor = Nat.zero()
  for multiple in @multiples {
    if is_unit(multiple.factor) { return Integer.from_int(1) }
    divisor = divisor.gcd(multiple.factor.magnitude)
  }

  divisor.to_integer()
}

pub fn Linear.evaluate(self, values: Values) -> Integer {
  var total = @constant
  for multiple in @multiples {
    if values.get(multiple.unknown) is some(value) { total = total.add(value.mul(multiple.factor)) }
  }

  total
}

// Estimates the work of one operation on the sum. A long number counts for the square of its
// length, as it does in a multiplication.
pub fn Linear.weight(self) -> Int {
  1
    + @constant.magnitude.limbs.size.pow(2)
    + @multiples.sum(each => each.factor.magnitude.limbs.size.pow(2))
}

// Returns whether the number is 1 or -1.
pub fn is_unit(number: Integer) -> Bool { number.magnitude.to_u64() == 1 }

pub fn floor_div(number: Integer, divisor: Integer) -> Integer {
  division = number.div_rem_floor(divisor) else panic("a factor is never 0")
  division.quotient
}
