import ./reading { read_form }

// Builds changes from each box and its new amount.
pub fn changes_of(pairs: [(BoxId, Int)]) -> Changes {
  Map.of(pairs, ((box, amount)) => (box, Integer.from_int(amount)))
}

fn failed_names(rules: Str, entries: Str) -> List<Text> {
  read_form(rules, entries).failed_checks().map(check => check.name)
}

test "a limit allows its own value, and a sum allows only that" {
  rules = "sum: a = 2 * b + 1\nhigh: a <= 2 * b + 1\nlow: a >= 2 * b + 1"
  expect failed_names(rules, "a = 6\nb = 3") == ["sum", "low"]
  expect failed_names(rules, "a = 7\nb = 3") == []
  expect failed_names(rules, "a = 8\nb = 3") == ["sum", "high"]
}

test "a sum doesn't overflow" {
  expect failed_names("c: a + a + 9223372036854775807 * a >= a", "a = 9223372036854775807") == []
}

test "a change takes the place of the entry" {
  form = read_form("c: a = b", "a = 1\nb = 2")
  expect not form.passes(Map())
  expect form.passes(changes_of([(1, 1)]))
}
