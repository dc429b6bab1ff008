import random
import ./budget { OutOfSteps }

// A condition on three unknowns, in plain numbers.
data Row { factors: [Int; 3], constant: Int, is_equation: Bool = false }

fn Row.holds(self, point: [Int; 3]) -> Bool {
  sum = @factors[0] * point[0] + @factors[1] * point[1] + @factors[2] * point[2] + @constant
  if @is_equation { sum == 0 } else { sum >= 0 }
}

fn solve_rows(rows: [Row], steps: Size = 100_000_000) -> Answer {
  var conditions = List<Condition>(), budget = Budget(steps)
  for index, row in rows {
    parts = List.filled_by(3, unknown => {
      Multiple { unknown, factor: Integer.from_int(row.factors[unknown]) }
    })

    sum = Linear(parts, Integer.from_int(row.constant))
    conditions.push(Condition { sum, is_equation: row.is_equation, origins: [index] })
  }

  solve(conditions, edit budget)
}

fn point_of(values: Values) -> [Int; 3] {
  var point = [0; 3]
  for unknown, value in values {
    point[unknown] = value.to_int() else panic("the rows are small")
  }

  point
}

fn has_small_solution(rows: [Row]) -> Bool {
  for x in -6..=6 {
    for y in -6..=6 {
      for z in -6..=6 {
        if rows.all(row => row.holds([x, y, z])) { return true }
      }
    }
  }

  false
}

// Rows come in pairs that leave a narrow strip, since that's where fractions fit and whole numbers
// may not.
fn random_rows(edit rng: random.Rng) -> List<Row> {
  var rows = List<Row>()
  for _ in 0..rng.between(1, 4) {
    factors = [rng.between(-7, 7), rng.between(-7, 7), rng.between(-7, 7)]
    constant = rng.between(-12, 12)
    rows.push(Row { factors, constant, is_equation: rng.chance(0.2) })
    if rng.chance(0.8) {
      opposite = [-factors[0], -factors[1], -factors[2]]
      rows.push(Row { factors: opposite, constant: rng.between(0, 6) - constant })
    }
  }

  rows
}

test "a solution holds, and a contradiction's origins have no small solution" {
  var rng = random.new(1), solved = 0
  for _ in 0..3000 {
    rows = random_rows(edit rng)
    match solve_rows(rows) {
      :solved(values) => {
        expect rows.all(row => row.holds(point_of(values)))
        solved += 1
      }
      :contradiction(origins) => expect not has_small_solution(origins.map(index => rows[index]))
    }
  }

  expect 500 < solved < 2500
}

// From Pugh's paper: 27 <= 11x + 13y <= 45 and -10 <= 7x - 9y <= 4.
fn rows_with_only_fractions() -> List<Row> {
  [
    Row { factors: [11, 13, 0], constant: -27 },
    Row { factors: [-11, -13, 0], constant: 45 },
    Row { factors: [7, -9, 0], constant: 10 },
    Row { factors: [-7, 9, 0], constant: 4 },
  ]
}

test "fractions aren't a solution" {
  expect solve_rows(rows_with_only_fractions()) == :contradiction([0, 1, 2, 3])
  expect solve_rows([Row { factors: [2, 4, 6], constant: 1, is_equation: true }])
    == :contradiction([0])
}

test "a contradiction leaves out conditions that play no part" {
  rows = [
    Row { factors: [1, 0, 0], constant: -5 },
    Row { factors: [0, 1, 1], constant: 3, is_equation: true },
    Row { factors: [-1, 0, 0], constant: 4 },
  ]

  expect solve_rows(rows) == :contradiction([0, 2])
}

test "an unknown stays as near 0 as its bounds allow" {
  rows = [
    Row { factors: [2, 0, 0], constant: -9 },
    Row { factors: [0, -1, 0], constant: -7 },
    Row { factors: [0, 0, 1], constant: 100 },
  ]

  expect solve_rows(rows) is :solved(values) and point_of(values) == [5, -7, 0]
}

test "running out of steps isn't an answer" {
  expect solve_rows(rows_with_only_fractions(), steps: 50) fails OutOfSteps {}
}

// A fraction such as 765 in 10,000.
data Rate { parts: Int, whole: Int }

fn Rate.share_of(self, amount: Int) -> Int { (amount * @parts + @whole / 2) / @whole }

// Says that the unknown `share` is this rate of unknown 0, to the nearest whole number.
fn Rate.rows(self, share: Int) -> List<Row> {
  var at_least = Row { factors: [-@parts, 0, 0], constant: @whole / 2 - 1 }
  var at_most = Row { factors: [@parts, 0, 0], constant: @whole / 2 }
  at_least.factors[share] = @whole
  at_most.factors[share] = -@whole
  [at_least, at_most]
}

test "with rates and real amounts, the solver agrees with trying each amount in a range" {
  set_time_limit(120s)
  var rng = random.new(2), solved = 0
  for round in 0..200 {
    whole = if round % 5 == 0 { 10_000 } else { 100 }
    first = Rate { parts: rng.between(1, whole / 2), whole }
    second = Rate { parts: rng.between(1, whole / 2), whole }
    low = rng.below(10.pow(rng.between(4, 12)))
    high = low + rng.below(40)

    // The two shares have to add up to a total, which rounding may skip over.
    near = rng.between(low, high)
    total = first.share_of(near) + second.share_of(near) + rng.between(-2, 2)
    rows = first.rows(1) + second.rows(2) + [
      Row { factors: [1, 0, 0], constant: -low },
      Row { factors: [-1, 0, 0], constant: high },
      Row { factors: [0, 1, 1], constant: -total, is_equation: true },
    ]

    has_solution = any amount in low..=high {
      first.share_of(amount) + second.share_of(amount) == total
    }

    answer = solve_rows(rows)
    expect (answer is :solved(_)) == has_solution
    if answer is :solved(values) {
      expect rows.all(row => row.holds(point_of(values)))
      solved += 1
    }
  }

  expect 30 < solved < 170
}

test "narrow strips around a far-off point are never called a contradiction" {
  set_time_limit(120s)
  var rng = random.new(3)
  for _ in 0..150 {
    point = [rng.between(-90_000, 900_000), rng.below(10_000_000), rng.below(50_000)]
    var rows = List<Row>()
    for _ in 0..3 {
      factors = [rng.between(-15, 15), rng.between(-15, 15), rng.between(-15, 15)]
      at_point = factors[0] * point[0] + factors[1] * point[1] + factors[2] * point[2]
      opposite = [-factors[0], -factors[1], -factors[2]]
      rows.push(Row { factors, constant: rng.below(6) - at_point })
      rows.push(Row { factors: opposite, constant: rng.below(6) + at_point })
    }

    expect solve_rows(rows) is :solved(values) and rows.all(row => row.holds(point_of(values)))
  }
}

// Wages are unknown 0, and each rate's share of them is another. The shares add up to `total`.
fn payslip_conditions(rates: [Rate], total: Int) -> List<Condition> {
  var conditions = List<Condition>(), shares = List<Multiple>()
  for index, rate in rates {
    share = Unknown(index + 1)
    shares.push(Multiple { unknown: share, factor: Integer.from_int(1) })
    for row in rate.rows(1) {
      parts: List<Multiple> = [
        Multiple { unknown: 0, factor: Integer.from_int(row.factors[0]) },
        Multiple { unknown: share, factor: Integer.from_int(row.factors[1]) },
      ]

      sum = Linear(parts, Integer.from_int(row.constant))
      conditions.push(Condition { sum, is_equation: false, origins: [index] })
    }
  }

  sum = Linear(shares, Integer.from_int(-total))
  conditions + [Condition { sum, is_equation: true, origins: [rates.size] }]
}

test "however fine its rates, a payslip takes a small part of the default steps" {
  var rng = random.new(4), solved = 0
  for _ in 0..300 {
    whole = 10.pow(rng.between(2, 7))
    rates = List.filled_by(rng.between(2, 5), _ => {
      Rate { parts: rng.between(whole / 100, whole / 2), whole }
    })

    near = rng.between(10_000, 10_000_000)
    total = rates.sum(rate => rate.share_of(near)) + rng.between(-2, 2)

    // Each share grows by at least 1 for every 100 of wages.
    right_wages = List
      .filled_by(1000, step => near - 500 + step)
      .filter(wages => rates.sum(rate => rate.share_of(wages)) == total)

    var budget = Budget(200_000)
    match solve(payslip_conditions(rates, total), edit budget) {
      :solved(values) => {
        expect values.get(0)?.to_int() is some(wages) and right_wages.has(wages)
        solved += 1
      }
      :contradiction(_) => expect right_wages == []
    }
  }

  expect 100 < solved < 290
}
