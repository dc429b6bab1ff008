import ./forms { Form, changes_of }
import ./reading { read_form }
import ./repair { attempt_on }

fn nearest_within(form: Form, repair: Changes, steps: Int) -> Example {
  conditions = Conditions(form)
  var examples = Examples(conditions, steps, 1)
  examples.nearest(repair)
}

test "however few steps there are for making an example nearer, it still passes" {
  form = read_form("c: 545 * a + 180 * b = 719745", "a = 1200\nb = 340")
  :repaired(first) = attempt_on(form, [0, 1]) else panic("the form can be repaired")
  var seen = Set<Text>()
  for steps in 0..1000 {
    Example { changes, is_nearest } = nearest_within(form, first, steps)
    expect form.passes(changes) and changes.keys() == [0, 1]
    seen.add("{changes[0]}, {changes[1]}{if is_nearest { "" } else { "?" }}")
  }

  expect seen.keys() == ["1173, 447?", "1209, 338?", "1209, 338"]
}

test "boxes get the larger of two values in their order" {
  form = read_form("c: max(a, -a) >= 5\nd: a + b = 0\ne: max(c, -c) = a", "a = 0\nb = 0\nc = 0")
  :repaired(first) = attempt_on(form, [0, 1, 2]) else panic("the form can be repaired")
  expect nearest_within(form, first, 100_000).changes.values().map(amount => amount.text())
    == ["5", "-5", "5"]

  mirrored = read_form("c: max(a, -a) >= 5\nd: a + b = 0", "a = 0\nb = 0")
  given = changes_of([(1, -9), (0, 9)])
  expect nearest_within(mirrored, given, 100_000).changes.values().map(amount => amount.text())
    == ["5", "-5"]
}

test "a large change elsewhere doesn't excuse a group's, and the boxes keep their order" {
  form = read_form("p: a + c = 10\nq: b = 9000", "a = 0\nb = 0\nc = 0")
  example = nearest_within(form, changes_of([(2, 10), (1, 9000), (0, 0)]), 10_000)
  expect example == Example { changes: changes_of([(2, 5), (1, 9000), (0, 5)]), is_nearest: true }
  expect example.changes.keys() == [2, 1, 0]
}

test "an example that uses up the steps leaves the next one its share" {
  form = read_form("p: 545 * a + 181 * b + c + d = 5", "a = 0\nb = 0\nc = 0\nd = 0")
  conditions = Conditions(form)
  var examples = Examples(conditions, 600, 2)
  expect not examples.nearest(changes_of([(0, 181_093), (1, -545_280)])).is_nearest
  expect examples.nearest(changes_of([(2, 2), (3, 3)])).is_nearest
}
