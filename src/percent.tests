fn share_of(rate: Rate, amount: Int) -> Int? { share(rate, Integer.from_int(amount)).to_int() }

test "a half goes away from zero, and anything less doesn't" {
  expect share_of(500_000, 5) == 3 and share_of(500_000, -5) == -3
  expect share_of(1, 499_999) == 0 and share_of(1, -499_999) == 0
  expect share_of(1, 500_000) == 1 and share_of(1, -500_000) == -1
}

test "a share rounds as the library does" (rate: Rate, amount: Int) {
  expect share_of(rate, amount) == amount.mul_div(rate, 1_000_000, :half_up)
}
