import big { Integer }
import random
import ./budget { OutOfSteps }
import ./derived { Formula, Operation }
import ./linear { Linear, Multiple }

// A sum in plain numbers, with a factor for each of the first few unknowns.
data Row { factors: List<Int>, constant: Int }

fn Row.at(self, point: [Int]) -> Int {
  var total = @constant
  for unknown, factor in @factors { total += factor * point[unknown] }
  total
}

fn Row.linear(self) -> Linear {
  parts = List.filled_by(@factors.size, unknown => {
    Multiple { unknown, factor: Integer.from_int(@factors[unknown]) }
  })

  Linear(parts, Integer.from_int(@constant))
}

// Unknowns 0 and 1 are free, and there's a derived one for each formula. Each row has to be at
// least 0.
data Problem { formulas: List<(Operation, Row)>, rows: List<Row> }

fn Problem.answer(self, steps: Int = 100_000_000) -> Answer {
  derived = List.filled_by(@formulas.size, index => {
    (operation, argument) = @formulas[index]
    Derived(2 + index, Formula { operation, argument: argument.linear() })
  })

  conditions = List.filled_by(@rows.size, index => {
    Condition { sum: @rows[index].linear(), is_equation: false, origins: [index] }
  })

  var budget = Budget(steps)
  solve(System { conditions, derived }, edit budget)
}

fn worked_out(operation: Operation, argument: Int) -> Int {
  match operation {
    :excess => max(argument, 0)
    :share(rate) => argument.mul_div(rate, 1_000_000, :half_up) else panic("the rows are small")
  }
}

fn Problem.passes(self, x: Int, y: Int) -> Bool {
  var point: List<Int> = [x, y]
  for (operation, argument) in @formulas {
    point.push(worked_out(operation, argument.at(point)) - worked_out(operation, argument.constant))
  }

  @rows.all(row => row.at(point) >= 0)
}

fn random_row(edit rng: random.Rng, size: Int) -> Row {
  factors = List.filled_by(size, _ => if rng.chance(0.4) { 0 } else { rng.between(-2, 2) })
  Row { factors, constant: rng.between(-6, 6) }
}

// Most of these often give exactly a half.
const rates: [Int; 5] = [500_000, 250_000, 1_500_000, 100_000, 333_333]

fn random_problem(edit rng: random.Rng) -> Problem {
  formulas = List.filled_by(rng.between(1, 3), index => {
    operation: Operation = if rng.chance(0.6) { :excess } else { :share(rates[rng.below(5)]) }
    (operation, random_row(edit rng, 2 + index))
  })

  var rows = List<Row>()
  for _ in 0..rng.between(1, 3) {
    row = random_row(edit rng, 2 + formulas.size)
    rows.push(row)
    if rng.chance(0.6) {
      rows.push(Row { factors: row.factors.map(factor => -factor), constant: -row.constant })
    }
  }

  Problem { formulas, rows }
}

fn plain(values: Values, unknown: Size) -> Int {
  (values.get(unknown) else Integer.from_int(0)).to_int() else panic("the rows are small")
}

test "a solution holds, and a contradiction's origins have no small solution" {
  var rng = random.new(1), solved = 0
  for _ in 0..2000 {
    problem = random_problem(edit rng)
    match problem.answer() {
      :solved(values) => {
        expect problem.passes(plain(values, 0), plain(values, 1))
        solved += 1
      }
      :contradiction(origins) => {
        alone = Problem { ..problem, rows: origins.map(index => problem.rows[index]) }
        expect every x in -15..=15 {
          every y in -15..=15 { not alone.passes(x, y) }
        }
      }
    }
  }

  expect 500 < solved < 1500
}

// Asks for an excess above 0 while its argument is below 0, which only a split can rule out.
fn needs_a_split() -> Problem {
  Problem {
    formulas: [(:excess, Row { factors: [1], constant: 0 })],
    rows: [Row { factors: [0, 0, 1], constant: -1 }, Row { factors: [-1], constant: -1 }],
  }
}

test "running out of steps isn't an answer" {
  expect needs_a_split().answer() == :contradiction([0, 1])
  expect needs_a_split().answer(steps: 30) fails OutOfSteps {}
}
