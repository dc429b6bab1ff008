import ./forms { Form }
import ./reading { read_form }
import ./samples

pub fn attempt_on(form: Form, boxes: [BoxId]) -> Attempt {
  var budget = Budget(100_000_000)
  attempt(Conditions(form), boxes, edit budget)
}

pub fn repaired_amounts(rules: Str, entries: Str, boxes: [BoxId]) -> List<Text>? {
  :repaired(changes) = attempt_on(read_form(rules, entries), boxes) else return none
  changes.values().map(amount => amount.text())
}

test "a box moves no further than it has to" {
  expect repaired_amounts("c: 3 * a <= b", "a = 900\nb = 100", [0]) == ["33"]
  expect repaired_amounts("c: 3 * a <= b", "a = 900\nb = 100\nc = 7", [2, 1]) == ["7", "2700"]
}

test "a value may need more than 64 bits" {
  expect repaired_amounts("c: a = 1000 * b", "a = 0\nb = 9223372036854775807", [0])
    == ["9223372036854775807000"]
}

test "a repair mustn't break a check that passed" {
  form = read_form("spare: b >= 0\nsum: a = b\ncap: a <= 5", "a = 5\nb = 6")
  expect attempt_on(form, [0]) == :blocked([1, 2])
}

test "a box that cancels out repairs nothing" {
  expect attempt_on(read_form("c: a + b = a + 1", "a = 5\nb = 6"), [0]) == :blocked([0])
}

test "a repair passes, and has just the boxes that were asked for" (
  sample: samples.Sample,
  is_free: [Bool; samples.box_count],
) {
  form = sample.form()
  boxes = List.filled_by(samples.box_count, box => BoxId(box)).filter(box => is_free[box])
  if attempt_on(form, boxes) is :repaired(changes) {
    expect form.passes(changes) and changes.keys() == boxes
  }
}

test "a repair may move a min to its other sum" {
  rules = "c: credit = min(percent(50, tax), 2000)"
  form = read_form(rules, "credit = 700\ntax = 9000")
  expect not form.passes(Map())
  expect attempt_on(form, [1]) is :repaired(changes) and changes[1].to_int() == 1400
  expect attempt_on(read_form(rules, "credit = 2001\ntax = 9000"), [1]) == :blocked([0])
}

test "a single box gets the nearest value in any range, and the larger of two that are as near" {
  apart = "c: max(a - 500, 500 - a) >= 100"
  expect repaired_amounts(apart, "a = 499", [0]) == ["400"]
  expect repaired_amounts(apart, "a = 500", [0]) == ["600"]
  expect repaired_amounts("c: min(a - 500, 500 - a) <= -100", "a = 500", [0]) == ["600"]
  expect repaired_amounts("{apart}\nd: a <= 599", "a = 500", [0]) == ["400"]
}
