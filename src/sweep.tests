import random
import ./conditions { Conditions }
import ./every_move { nearest_value }
import ./forms { Form, changes_of }
import ./nearest
import ./reading { read_form }
import ./repair { attempt_on, repaired_amounts }
import ./samples

test "a sweep finds what trying each move finds, or else gives up" {
  var rng = random.new(1), solved = 0, blocked = 0
  for _ in 0..1500 {
    rules = List.filled_by(rng.between(1, 3), index => {
      symbol = ["=", "<=", ">="][rng.below(3)]
      "c{index}: {samples.random_sum(edit rng, 2, 3)} {symbol} {samples.random_sum(edit rng, 2, 2)}\n"
    })

    form = read_form(rules.join(""), "b0 = {rng.between(-60, 60)}\nb1 = {rng.between(-30, 30)}")
    if form.passes(Map()) { continue }

    conditions = Conditions(form)
    var budget = Budget(100_000_000)
    system = conditions.system_for([0], conditions.affected_by([0]), edit budget)
    match solve(system, 0, edit budget) else continue {
      :solved(values) => {
        move = values[0].to_int() else panic("the form is small")
        found = changes_of([(0, form.entries[0].amount + move)])
        expect form.passes(found)
        expect nearest_value(form, 0, max_move: 200) == if move.abs() <= 200 { found } else { none }
        solved += 1
      }
      :contradiction(checks) => {
        alone = Form { ..form, checks: checks.map(id => form.checks[id]) }
        expect nearest_value(alone, 0, max_move: 200) is none
        blocked += 1
      }
    }
  }

  expect solved > 300 and blocked > 300
}

// These always pass, and have enough terms for a sweep.
fn idle_checks() -> Text {
  List.filled_by(nearest.few_derived, index => "idle{index}: max(a, {index}) >= 0\n").join("")
}

test "a sweep gives the larger of two values that are as near" {
  apart = "{idle_checks()}c: max(a - 500, 500 - a) >= 100"
  expect repaired_amounts(apart, "a = 499", [0]) == ["400"]
  expect repaired_amounts(apart, "a = 500", [0]) == ["600"]
}

test "the solver settles what a sweep gives up on" {
  odd_and_even = "odd: a = 2 * percent(50, a - 1) + 1\neven: a = 2 * percent(50, a)\n"
  expect attempt_on(read_form(odd_and_even + idle_checks(), "a = 5"), [0]) == :blocked([0, 1])

  millions = "c: a = 1000000 * percent(0.0001, a)\nd: a = 2 * percent(50, a)\n"
  expect repaired_amounts(millions + idle_checks(), "a = 7400001", [0]) == ["7000000"]
}
