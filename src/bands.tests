import random

// That a band holds is proved. These tests are of how tight it is.
fn limits_of(band: Band, length: Int?) -> (Int?, Int?) {
  (least, most) = band.limits(length.map(last => Integer.from_int(last)))
  (least?.to_int(), most?.to_int())
}

test "a stretch of one move gives exact values" {
  var rng = random.new(1)
  for _ in 0..2000 {
    var value = Integer.from_int(rng.between(-1000, 1000))
    var band = Band(value, step: rng.between(-1, 1))
    for _ in 0..4 {
      operation: Operation = if rng.chance(0.5) {
        :excess
      } else {
        :share(Rate(rng.below(2 * whole)))
      }

      (offset, factor) =
        (Integer.from_int(rng.between(-99, 99)), Integer.from_int(rng.between(-3, 3)))
      value = operation.apply(offset.add(value.mul(factor)))
      band = Band(offset).plus(band, factor).apply(operation, Integer.from_int(0))
      expect limits_of(band, 0) == (value.to_int(), value.to_int())
    }
  }
}

test "a pay less a share of it only rises" {
  pay = Band(Integer.from_int(1000), step: 1)
  net = pay.plus(pay.apply(:share(200_000), none), Integer.from_int(-1))
  expect limits_of(net, none) == (800, none) and limits_of(net, 1000) == (800, 1600)
}

test "a pay that's over its cap stays at the cap" {
  over = Band(Integer.from_int(50), step: 1).apply(:excess, none)
  capped = Band(Integer.from_int(850), step: 1).plus(over, Integer.from_int(-1))
  expect limits_of(capped.apply(:share(62_000), none), none) == (50, 50)
}
