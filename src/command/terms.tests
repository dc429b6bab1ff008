// Forms whose checks have min, max and percent.
import server/scenarios { CommandResult }
import /src/main { run_on }

test "percentages are exact, and min, max and percent can still be names" with scenarios {
  rules = """
    up: a = percent(50, 5)
    down: b = percent(50, min - 10)
    below_half: c = percent(7.5, 1006) + percent(0.0001, 499999)
    exact: d = percent(1.15, 3000)
    names: percent = 2 * min(min, max) - max (min, max(max, -7))
    """

  form = """
    a = 3
    b = -3
    c = 75
    d = 35
    min = 5
    max = 8
    percent = 2
    """

  stdout = "The form passes every check. There is nothing to diagnose.\n"
  expect run_on(rules, form) == CommandResult { exit_code: 0, stdout }
}

test "a capped box can be blamed, and so can its result" with scenarios {
  rules = "cap: allowed = min(claimed, 2500)\nfloor: claimed >= 0\n"
  stdout = """
    The form fails 1 of 2 checks:
      cap: needs 2050 = 2500

    Old checker, by the most-mentioned box:
      Blame claimed. For example:
        claimed = 2050  # was 3100

    Search, for the smallest sets:
      Blame claimed. For example:
        claimed = 2050  # was 3100
      Blame allowed. For example:
        allowed = 2500  # was 2050
      Complete: found 2 sets of 1 box. No other set this small works.

    """

  expect run_on(rules, "claimed = 3100\nallowed = 2050\n") == CommandResult { exit_code: 1, stdout }
}

test "a typo in a line that feeds a max is found, though it moves the max to its other sum"
    with scenarios {
  rules = """
    schedule_a: itemized = min(state_tax + property_tax, 10000) + mortgage
    larger: deduction = max(itemized, 14600)
    taxable_line: taxable = max(0, agi - deduction)
    """

  form = """
    state_tax = 7000
    property_tax = 5000
    mortgage = 11500
    itemized = 12500
    deduction = 21500
    agi = 80000
    taxable = 58500
    """

  stdout = """
    The form fails 2 of 3 checks:
      schedule_a: needs 12500 = 21500
      larger: needs 21500 = 14600

    Old checker, by the most-mentioned box:
      Blame itemized. For example:
        itemized = 21500  # was 12500

    Search, for the smallest sets:
      Blame itemized. For example:
        itemized = 21500  # was 12500
      Complete: found 1 set of 1 box. No other set this small works.

    """

  expect run_on(rules, form) == CommandResult { exit_code: 1, stdout }
}

test "one fix moves two maxes to their other sums" with scenarios {
  rules = "refund_line: refund = max(0, paid - tax)\nowed_line: owed = max(0, tax - paid)\n"
  stdout = """
    The form fails 2 of 2 checks:
      refund_line: needs 700 = 0
      owed_line: needs 0 = 700

    Old checker, by the most-mentioned box:
      Blame paid. For example:
        paid = 6400  # was 5000

    Search, for the smallest sets:
      Blame paid. For example:
        paid = 6400  # was 5000
      Complete: found 1 set of 1 box. No other set this small works.

    """

  expect run_on(rules, "tax = 5700 verified\npaid = 5000\nrefund = 700\nowed = 0\n")
    == CommandResult { exit_code: 1, stdout }
}
