// Ordinary forms with min, max and percent mustn't run out of steps. Most of these get a tenth of
// the default.
import random
import ./diagnosis { diagnose }
import ./forms { BoxId, Form }
import ./reading { read_form }
import ./search { Limits }

const limits = Limits { max_boxes: 6, max_sets: 1000, max_steps: 1_000_000 }
const return_rules: [u8] = embed "../examples/return.rules"
const given_boxes = """
  main_job second_job tips profit gains losses interest dividends benefits loan_interest retirement
  bills state_tax property_tax gifts mortgage care_costs main_withheld second_withheld estimated
  """

// Fills in the box on the left of each check, in turn.
fn worked_out(take form: Form) -> Form {
  for check in copy form.checks {
    :box(box) = check.left[0].operand else panic("a line starts with its box")
    form.entries[box].amount = form.total(Map(), check.right).to_int() else panic("it's small")
  }

  form
}

fn right_return(edit rng: random.Rng) -> Form {
  rules = return_rules.utf8_lossy()
  var entries = ""
  for name in given_boxes.words() {
    entries.add("{name} = {rng.below([1, 3000, 12_000, 90_000][rng.below(4)])}\n")
  }

  for line in rules.lines() {
    if line.cut(':') is (name, some(_)) { entries.add("{name} = 0\n") }
  }

  worked_out(read_form(rules, entries))
}

fn mistake(edit rng: random.Rng) -> Int {
  [1, -1][rng.below(2)] * rng.between(1, 9) * 10.pow(rng.below(6))
}

test "three mistyped figures on a return of 50 boxes are always diagnosed" {
  var rng = random.new(1), exactly_found = 0
  for _ in 0..300 {
    var form = right_return(edit rng)
    expect form.entries.size == 50 and form.passes(Map())

    var boxes = List.filled_by(50, box => BoxId(box))
    rng.shuffle(edit boxes)
    mistyped = boxes[..3].sorted()
    for box in mistyped { form.entries[box].amount += mistake(edit rng) }

    for box in boxes[3..3 + rng.below(20)] { form.entries[box].is_verified = true }

    findings = diagnose(form, limits) else continue
    expect findings.is_finished() and findings.ending == :complete
    expect findings.size <= 3
    if findings.size == 3 {
      expect findings.examples.any(example => example.changes.keys() == mistyped)
      exactly_found += 1
    }
  }

  expect exactly_found > 100
}

// Has 52 stubs, and two verified totals of them. The second is off by `error`. A # stands for a
// week's number.
fn stubs(lines: [Str], first_total: Str, second_total: Str, error: Int) -> Form {
  var rules = "", entries = "year = 0 verified\nw2 = 0 verified\n"
  for week in 0..52 {
    entries.add("pay{week} = {700 + 9 * week}\ncut{week} = 0\nnet{week} = 0\n")
    for index, line in lines {
      rules.add("c{index}_{week}: {line.replace("#", "{week}")}\n")
    }
  }

  for (name, part) in [("year", first_total), ("w2", second_total)] {
    parts = List.filled_by(52, week => part.replace("#", "{week}"))
    rules.add("{name}: {name} = {parts.join(" + ")}\n")
  }

  var form = worked_out(read_form(rules, entries))
  form.entries[1].amount += error
  form
}

// Returns the names of the checks that are said to rule out any diagnosis.
fn hopeless_checks(form: Form) -> List<Text>? {
  findings = try diagnose(form, limits)
  :impossible(checks) = findings.ending else return none
  expect findings.is_finished()
  checks.map(check => form.checks[check].name)
}

test "there is no diagnosis when verified totals of 52 stubs with capped deductions disagree" {
  cut = each("min(pay#, 800)", "min(percent(6.2, pay#), 55)", "percent(7.65, min(pay#, 800))")
  total = each("pay#"[..], "net#", "pay# - {cut}")
  form = stubs(["cut# = {cut}", "net# = pay# - cut#"], total, total, 500)
  expect hopeless_checks(form) is some(names) and names.has("year") and names.has("w2")
}

test "there is no diagnosis when gross and net totals are further apart than the caps allow" {
  form = stubs(["cut# = min(percent(6.2, pay#), 55)", "net# = pay# - cut#"], "pay#", "net#", -9000)
  expect hopeless_checks(form) is not none
}

// Adds up a percentage of the part of `taxable` that lies in each bracket.
fn brackets(starts: [Int], rates: Str) -> Text {
  var parts = List<Text>()
  for index, rate in rates.words().list() {
    capped = if starts.get(index + 1) is some(end) { "min(taxable, {end})" } else { "taxable" }
    parts.push("percent({rate}, max(0, {capped} - {starts[index]}))")
  }

  parts.join(" + ")
}

test "typos are diagnosed when one box feeds two tables of tax brackets" {
  federal =
    brackets([0, 11_600, 47_150, 100_525, 191_950, 243_725, 609_350], "10 12 22 24 32 35 37")
  state = brackets(
    [0, 10_412, 24_684, 38_959, 54_081, 68_350, 349_137, 418_961],
    "1 2 4 6 8 9.3 10.3 11.3",
  )
  rules = """
    t: taxable = max(0, wages + other - deduction)
    f: federal = {federal}
    s: state = {state}
    n: net = wages - federal - state - percent(7.65, min(wages, 168600))
    """

  var rng = random.new(2)
  for _ in 0..60 {
    given =
      "wages = {rng.below(10.pow(rng.between(4, 6)))}\nother = {rng.below(9000)}\ndeduction = 14600"
    var form = worked_out(read_form(rules, "{given}\ntaxable = 0\nfederal = 0\nstate = 0\nnet = 0"))
    for _ in 0..3 { form.entries[rng.below(7)].amount += mistake(edit rng) }
    findings = diagnose(form, Limits { ..limits, max_steps: 5_000_000 }) else continue
    expect findings.is_finished() and findings.ending == :complete
  }
}

test "a mistyped cap that 52 stubs share is found" {
  total = List.filled_by(52, week => "min({700 + 9 * week}, cap)").join(" + ")
  var form = worked_out(read_form("c: total = {total}", "total = 0 verified\ncap = 950"))
  form.entries[1].amount = 590
  findings = diagnose(form, Limits { ..limits, max_steps: 10_000_000 }) else panic("it fails")
  expect findings.is_finished() and findings.examples[0].changes[1].to_int() == 950
}

test "two mistyped boxes that have to fit fine rates get values as near as the true ones" {
  var rng = random.new(3), pairs = 0
  for _ in 0..150 {
    first = ["33.3333", "66.6667", "16.6667"][rng.below(3)]
    second = ["41.6667", "8.3333", "7.65"][rng.below(3)]
    rules = """
      x: p = percent({first}, a) + percent({first}, b)
      y: q = percent({second}, a) + percent({second}, b)
      z: total = a + b
      """

    given = "a = {rng.below(900_000)}\nb = {rng.below(900_000)}\n"
    var form =
      worked_out(read_form(rules, given + "p = 0 verified\nq = 0 verified\ntotal = 0 verified\n"))
    for box in 0..2 { form.entries[box].amount += rng.between(1, 99) }

    findings = diagnose(form, Limits { ..limits, max_steps: 10_000_000 }) else panic("it fails")
    for example in findings.examples {
      if example.changes.size < 2 { continue }
      pairs += 1
      for box, amount in example.changes {
        expect amount.sub_int(form.entries[box].amount).to_int() is some(move) and move.abs() <= 99
      }
    }
  }

  expect pairs > 20
}

// A # stands for a row's own amount, and a % for its rate.
const shared_terms: List<Text> = [
  "percent(%, max(0, # - shared))",
  "percent(%, shared + #)",
  "min(#, shared)",
  "percent(%, min(shared + #, 60000))",
  "shared - percent(%, max(0, shared - #))",
  "percent(50, percent(%, shared - #))",
  "max(# - shared, shared - #)",
]

// Box 0 is in every term. Each has a check of its own, or they add up to a verified total.
fn sharing_form(edit rng: random.Rng, term: Str, has_rows: Bool) -> Form {
  var entries = "shared = {rng.between(5000, 50_000)}\n", terms = List<Text>()
  for row in 0..if has_rows { [30, 200, 1000][rng.below(3)] } else { [12, 24, 52][rng.below(3)] } {
    rate = ["20", "6.2", "1.45", "33.3333", "0.1"][rng.below(5)]
    terms.push(term.replace("#", "own{row}").replace("%", rate))
    entries.add("own{row} = {rng.below(60_000)}{if has_rows { "" } else { " verified" }}\n")
    if has_rows { entries.add("line{row} = 0\n") }
  }

  rules = if has_rows {
    List.filled_by(terms.size, row => "c{row}: line{row} = {terms[row]}\n").join("")
  } else {
    "c: total = {terms.join(" + ")}"
  }

  worked_out(read_form(rules, entries + "total = 0 verified"))
}

test "one typo is found, however many terms share a box" {
  set_time_limit(120s)
  (term, has_rows) = (each(shared_terms), each(true, false))
  var rng = random.new(4)
  for round in 0..8 {
    var form = sharing_form(edit rng, term, has_rows)

    // After a typo in one row, the search has to show that the shared box can't be to blame.
    box = BoxId(if has_rows and round % 2 == 1 { rng.between(1, 60) } else { 0 })
    error = mistake(edit rng) * [1, 1, 1_000_000_000][rng.below(3)]
    form.entries[box].amount += error

    findings = diagnose(form, Limits { ..limits, max_steps: 5_000_000 }) else continue
    expect findings.is_finished() and findings.ending == :complete
    example =
      findings.examples.first_where(each => each.changes.keys() == [box]) else panic("it's missed")

    // The example is as near as the true value, and the next one toward the entry fails.
    move = example.changes[box].sub_int(form.entries[box].amount)
    expect move.abs().to_int() is some(distance) and distance <= error.abs()
    expect not form.passes(Map.of_pairs([(box, example.changes[box].sub_int(move.sign()))]))
  }
}
