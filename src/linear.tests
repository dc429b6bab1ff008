type Few = Int where 0 <= it < 3
data Written { parts: List<(Few, i8)>, constant: i8 }

fn Written.linear(self) -> Linear {
  parts = @parts.map(((unknown, factor)) => Multiple { unknown, factor: Integer.from_int(factor) })
  Linear(parts, Integer.from_int(@constant))
}

fn Written.at(self, point: [i8; 3]) -> Int {
  @parts.sum(((unknown, factor)) => Int(factor) * point[unknown]) + @constant
}

test "sums and multiples agree with plain arithmetic" (
  a: Written,
  b: Written,
  scale: i8,
  point: [i8; 3],
) {
  var values = Map<Unknown, Integer>()
  for unknown, value in point { values[unknown] = Integer.from_int(value) }
  sum = a.linear().times(Integer.from_int(scale)).plus(b.linear())
  expect sum.evaluate(values).to_int() == a.at(point) * scale + b.at(point)
}

test "an unknown has its total factor, or none if that's 0" (written: Written, unknown: Few) {
  total = written.parts.sum(part => if part.0 == unknown { Int(part.1) } else { 0 })
  found = written.linear().factor_of(unknown)
  expect if total == 0 { found is none } else { found == Integer.from_int(total) }
  expect written.linear().without(unknown).factor_of(unknown) is none
}

test "division rounds down" {
  sum = Written { parts: [(0, 6), (1, -9)], constant: -1 }.linear()
  expect sum.divided_by(sum.common_factor())
    == Written { parts: [(0, 2), (1, -3)], constant: -1 }.linear()
}
