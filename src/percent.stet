// A percentage of a whole number, rounded to the nearest whole number.
import big { Integer }
import ./linear { floor_div }

// A rate is counted in millionths, so 7.5% is 75,000, and this is 100%.
pub const whole = 1_000_000
pub type Rate = Int where 0 <= it <= 10 * whole

// A half goes away from zero.
pub spec fn exact_share(rate: Rate, amount: Int) -> Int {
  // It's never more than a half from the true share, and never that far on the side toward zero.
  claim if amount >= 0 {
    -whole < 2 * (result * whole - amount * rate) <= whole
  } else {
    -whole <= 2 * (result * whole - amount * rate) < whole
  }

  if amount >= 0 {
    (amount * rate + whole / 2).floor_div(whole)
  } else {
    -(whole / 2 - amount * rate).floor_div(whole)
  }
}

pub fn share(rate: Rate, amount: Integer) -> Integer {
  claim result.value() == exact_share(rate, amount.value())

  size = floor_div(amount.abs().mul_int(rate).add_int(whole / 2), Integer.from_int(whole))
  if amount.negative { size.neg() } else { size }
}
