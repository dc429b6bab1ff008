// These tests call the real Python, unless they set its next answer.
import random
import ./reading { read_form }
import ./samples

fn blamed_names(rules: Str, entries: Str) -> List<Text> {
  form = read_form(rules, entries)
  blame(form).map(box => form.entries[box].name)
}

// Has the old checker work out every check, with the changes written into the form. This is the
// model for `failed_after_each`, which works out only some.
fn failed_in_whole_form(form: Form, changes: Changes) -> List<Text> {
  var values = entered_values(form)
  for box, amount in changes { values[box].amount = amount }
  :ok([names]) =
    OldChecker.answer(form.rules_text, values, :failed_checks) else panic("the Python failed")
  names
}

test "the old checker blames the most-mentioned box, and again for the failures that are left" {
  rules = "p: a = c\nq: b = c\nr: d = e\ns: a = b"
  expect blamed_names(rules, "a = 1\nb = 1\nc = 2\nd = 3\ne = 4") == ["c", "d"]
  expect blamed_names(rules, "a = 1\nb = 1\nc = 2 verified\ne = 4\nd = 3") == ["a", "b", "e"]
  expect blamed_names("p: a = 2", "a = 1 verified") == []
}

test "the old checker fails the same checks as this program" (sample: samples.Sample) {
  form = sample.form()
  expect failed_checks(form) == form.failed_checks().map(check => check.name)
}

test "the old checker reads the same spacing and comments as this program" {
  form = read_form("\u{feff}# é\r\n\r\n\tc : - 2 * a+007>=b # a = 1\r\nd:-a=-5", "a = 5\nb = -2")
  expect failed_checks(form) == ["c"]
}

// Rules that only this program could read would be reported as a fault of the old checker's.
fn expect_refused_or_agreed(rules: Str) {
  form = read_form(rules, "a = 5\nb = -2") catch _ { return }
  expect failed_checks(form) == form.failed_checks().map(check => check.name)
}

test "the old checker can read any accepted rules, with any character added anywhere" {
  rules = each("c: 2 * a >= b\n\nd: a = 1", "c:min(a,percent(7.5,b))=0")
  for code in u32(0)..0x10000 {
    c = Char.of(code) else continue
    for at in 0..=rules.size { expect_refused_or_agreed("{rules[..at]}{c}{rules[at..]}") }
  }
}

test "the old checker can read any accepted rules, with any character repeated many times" {
  rules = each("c: 2 * a >= b - 1 # why\n", "c:max(b,percent(7.5,a))=0")
  at = each(0..rules.size)
  expect_refused_or_agreed("{rules[..at]}{each("0", " ", "a", "\n").repeat(5000)}{rules[at..]}")
}

test "the old checker is given changed values, of any size" {
  form = read_form("c: a = -9223372036854775807 * b", "a = 0\nb = 1000")
  amount = Integer.from_int(-9223372036854775807).mul_int(1000)
  expect failed_in_whole_form(form, Map.of_pairs([(BoxId(0), amount)])) == []
  confirm(form, [Map.of_pairs([(BoxId(0), amount)])])
}

test "examples that are sent together get the answers that they'd get in the whole form" {
  var rng = random.new(2), passed = 0
  for _ in 0..300 {
    form = samples.files_with_terms(edit rng, 6).form()
    examples = List.filled_by(10, _ => {
      var changes = Changes()
      for _ in 0..rng.below(3) {
        changes[BoxId(rng.below(6))] = Integer.from_int(rng.between(-3, 3))
      }

      changes
    })

    alone = examples.map(changes => failed_in_whole_form(form, changes))
    named = examples.map(changes => named_values(form, changes))
    expect ask(form, :failed_after_each(named)) == alone
    passed += alone.count(names => names.is_empty())
  }

  expect passed > 100
}

test "an exception in the old checker is a fault" {
  form = Form { entries: [], checks: [], rules_text: "nonsense" }
  expect failed_checks(form) fails Fault { .. }
  expect blame(form) fails Fault { .. }
  expect confirm(form, []) fails Fault { .. }
}

test "blame for a verified box or an unknown one is refused" {
  OldChecker.answer.answer_next(:ok([[each("a", "z")]]))
  expect blame(read_form("c: a = b", "a = 1 verified\nb = 2")) fails Fault { .. }
}

// Has rules that only the old checker has read.
fn with_rules(rules: Str, entries: Str) -> Form {
  Form { ..read_form("", entries), rules_text: rules }
}

test "the old checker works out min, max and percent" {
  (term, value) = each(
    ("min(a, 7 - b)", 5),
    ("max(a, 7 - b)", 9),
    ("1 - 2 * max (min, min(-a, b))", -5),
    ("percent(50, a)", 3),
    ("percent(50, -a)", -3),
    ("percent(49.9999, a) + percent(49.9999, a)", 4),
    ("percent(1.15, 3000)", 35),
    ("percent(0, a) + percent(1000.0000, b)", -20),
    ("percent(50, 9223372036854775807)", 4611686018427387904),
  )

  form =
    with_rules("right: {term} = {value}\nwrong: {value + 1} = {term}", "a = 5\nb = -2\nmin = 3")
  expect failed_checks(form) == ["wrong"]
}

test "the old checker refuses a term that's badly written" {
  too_deep = "min(1, ".repeat(21) + "1" + ")".repeat(21)
  term = each(
    "sum(a, a)",
    "min(a)",
    "min(a, 10,000)",
    "max(a, a",
    "(a)",
    "percent(a, 5)",
    "percent(1.23456, a)",
    "percent(1000.0001, a)",
    too_deep[..],
  )

  expect failed_checks(with_rules("c: a = {term}", "a = 1")) fails Fault { .. }
}

test "a check mentions each box in it once, even in the sum that wasn't chosen" {
  entries = "a = 1\nb = 2\nc = 900"
  expect blame(with_rules("p: 0 = min(a, c)\nq: 0 = min(b, percent(5, c))", entries)) == [2]
  expect blame(with_rules("p: b = max(c, c + min(c, c))", entries)) == [1]
}

test "the old checker works out drawn terms as this program does, however large the values" {
  var rng = random.new(1)
  for _ in 0..500 {
    size = 10.pow(rng.between(1, 18))
    entries = List.filled_by(3, box => samples.entry_line(box, rng.between(-size, size))).join("")
    form = read_form("c: x = {samples.random_sum(edit rng, 3, 3)}", entries + "x = 0")
    total = form.total(Map(), form.checks[0].right)
    expect failed_in_whole_form(form, Map.of_pairs([(BoxId(3), total)])) == []
  }
}
