import big { Integer }
import random
import ./forms { Relation }
import ./every_subset { smallest_sets, solver_can_repair }
import ./known_forms { two_mistakes }
import ./reading { read_form }
import ./samples

const generous = Limits { max_boxes: 10, max_sets: 1000, max_steps: 100_000_000 }

fn search(form: Form, limits: Limits = generous) -> Outcome {
  find_smallest(form, Conditions(form), limits)
}

fn Outcome.sets(self) -> List<List<BoxId>> { @repairs.map(changes => changes.keys()) }

// Tries every value from `low` to `high` for each box, without the solver.
fn small_values_repair(form: Form, boxes: [BoxId], low: Int = 0, high: Int = 2) -> Bool {
  count = high - low + 1
  for code in 0..count.pow(boxes.size) {
    var changes = Map<BoxId, Integer>()
    for place, box in boxes {
      changes[box] = Integer.from_int(low + code / count.pow(place) % count)
    }

    if form.passes(changes) { return true }
  }

  false
}

// Has random checks, and limits that keep each box from 0 to 2.
fn random_form(edit rng: random.Rng, box_count: Int, check_count: Int) -> Form {
  var rules = "", entries = ""
  for box in 0..box_count {
    entries.add(samples.entry_line(box, rng.below(3), is_verified: rng.chance(0.15)))
    rules.add("low{box}: b{box} >= 0\nhigh{box}: b{box} <= 2\n")
  }

  for index in 0..check_count {
    terms = List.filled_by(3, _ => "{rng.between(1, 3)} * b{rng.below(box_count)}")
    symbol = Relation.all[rng.below(3)].symbol
    rules.add("c{index}: {terms[0]} + {rng.below(3)} {symbol} {terms[1]} + {terms[2]}\n")
  }

  read_form(rules, entries)
}

fn expect_exactly(form: Form, expected: List<List<BoxId>>) {
  outcome = search(form)
  expect outcome.sets() == expected
  expect outcome.repairs.all(changes => form.passes(changes) and changes.size == outcome.size)
  match outcome.ending {
    :complete => expect not expected.is_empty()
    :impossible(checks) => {
      alone = Form { ..form, checks: checks.map(check => form.checks[check]) }
      expect smallest_sets(alone, boxes => solver_can_repair(alone, boxes)) == []
    }
    :unfinished(_) => panic("the limits are generous")
  }
}

test "the search finds what trying every value of every subset finds" {
  var rng = random.new(1)
  for _ in 0..400 {
    form = random_form(edit rng, 5, 4)
    if form.passes(Map()) { continue }
    expect_exactly(form, smallest_sets(form, boxes => small_values_repair(form, boxes)))
  }
}

test "the search finds what trying every value finds, with min, max and percent" {
  set_time_limit(120s)
  var rng = random.new(5), sizes = Map<Int, Int>()
  for _ in 0..1000 {
    form = samples.files_with_terms(edit rng, 3).with_limits().form()
    if form.passes(Map()) { continue }
    expected = smallest_sets(form, boxes => small_values_repair(form, boxes, -5, 5))
    expect_exactly(form, expected)
    sizes.increment(expected.first()?.size else 0)
  }

  expect every size in 0..=3 { sizes[size] > 5 }
}

test "the search finds what solving for every subset finds, on larger forms" {
  var rng = random.new(2)
  for _ in 0..60 {
    form = random_form(edit rng, 8, 6)
    if form.passes(Map()) { continue }
    expect_exactly(form, smallest_sets(form, boxes => solver_can_repair(form, boxes)))
  }
}

test "the search finds what solving for every subset finds, where values are unbounded" (
  sample: samples.Sample,
) {
  form = sample.form()
  if form.passes(Map()) { return }
  expect_exactly(form, smallest_sets(form, boxes => solver_can_repair(form, boxes)))
}

// The wages decide every other box, and nothing bounds them.
const payslip_rules = """
  tax_low:    10000 * tax >= 765 * wages - 4999
  tax_high:   10000 * tax <= 765 * wages + 5000
  state_low:  10000 * state >= 431 * wages - 4999
  state_high: 10000 * state <= 431 * wages + 5000
  withheld:   withheld = tax + state
  net:        net = wages - withheld
  """

fn right_payslip(wages: Int) -> [Int; 5] {
  (tax, state) = ((765 * wages + 5000).floor_div(10_000), (431 * wages + 5000).floor_div(10_000))
  [wages, tax, state, tax + state, wages - tax - state]
}

// Compares the entries with each right payslip that could share a figure with them, without the
// solver. A figure is shared only if the wages are near where its rate would put them.
fn smallest_payslip_sets(amounts: [Int; 5]) -> List<List<BoxId>> {
  var sets = Set<List<BoxId>>()
  for shared, rate in [10_000, 765, 431, 765 + 431, 10_000 - 765 - 431] {
    middle = amounts[shared] * 10_000 / rate
    for wages in middle - 30..=middle + 30 {
      right = right_payslip(wages)
      sets.add(List.filled_by(5, box => BoxId(box)).filter(box => right[box] != amounts[box]))
    }
  }

  least = sets.map(boxes => boxes.size).min()
  sets.keys().filter(boxes => boxes.size == least).sorted()
}

test "on a payslip with rates and typos, the search finds what working out each payslip finds" {
  var rng = random.new(3)
  for _ in 0..150 {
    var amounts = right_payslip(rng.below(10.pow(rng.between(4, 9))))
    for _ in 0..rng.between(1, 5) {
      amounts[rng.below(5)] += rng.between(-9, 9) * 10.pow(rng.below(4))
    }

    var entries = ""
    for box, name in ["wages", "tax", "state", "withheld", "net"] {
      entries.add("{name} = {amounts[box]}\n")
    }

    form = read_form(payslip_rules, entries)
    if not form.passes(Map()) { expect_exactly(form, smallest_payslip_sets(amounts)) }
  }
}

test "with any number of steps, the search is either complete or says that it isn't" {
  all_sets: List<List<BoxId>> = [[0, 2], [0, 3], [1, 2], [1, 3]]
  var seen_sizes = Set<Int>()
  for max_steps in 1..300 {
    outcome = search(two_mistakes.form(), Limits { ..generous, max_steps })
    expect outcome.sets().all(boxes => all_sets.has(boxes))
    expect outcome.ending
      == if outcome.sets() == all_sets { :complete } else { :unfinished(:steps) }
    seen_sizes.add(outcome.repairs.size)
  }

  expect seen_sizes.size == 5
}

test "the search is unfinished only if there are more sets than were asked for" {
  expect search(two_mistakes.form(), Limits { ..generous, max_sets: 4 }).ending == :complete
  outcome = search(two_mistakes.form(), Limits { ..generous, max_sets: 3 })
  expect outcome.ending == :unfinished(:sets) and outcome.repairs.size == 3
}

test "the search is unfinished if it needs more boxes than were allowed" {
  expect search(two_mistakes.form(), Limits { ..generous, max_boxes: 2 }).ending == :complete
  expect search(two_mistakes.form(), Limits { ..generous, max_boxes: 1 })
    == Outcome { size: 1, repairs: [], ending: :unfinished(:boxes) }
}

test "a contradiction is found even if it's longer than the largest set" {
  form = read_form(
    "p: a = b\nq: b = c\nr: c = d\ns: d = e",
    "a = 1 verified\nb = 2\nc = 3\nd = 4\ne = 5 verified",
  )

  expect search(form, Limits { ..generous, max_boxes: 1 }).ending == :impossible([0, 1, 2, 3])
}

// Whether this many steps are enough to solve for all the unverified boxes at once.
fn is_settled_within(form: Form, steps: Int) -> Bool {
  boxes = List.filled_by(form.entries.size, box => BoxId(box))
  var budget = Budget(steps)
  unverified = boxes.filter(box => not form.entries[box].is_verified)
  _ = repair.attempt(Conditions(form), unverified, edit budget) catch _ { return false }
  true
}

test "at any limits, the search says that nothing works if --max-steps is enough to show just that" {
  var rng = random.new(4), hopeless_forms = 0
  for _ in 0..200 {
    form = random_form(edit rng, 5, 4)
    if smallest_sets(form, boxes => small_values_repair(form, boxes)) != [] { continue }
    hopeless_forms += 1

    var needed = 1
    while not is_settled_within(form, needed) { needed += 1 }
    for max_boxes in 1..=5 {
      for max_steps in [needed, needed + rng.below(3 * needed)] {
        expect search(form, Limits { ..generous, max_boxes, max_steps }).ending is :impossible(_)
      }
    }
  }

  expect hopeless_forms > 50
}
