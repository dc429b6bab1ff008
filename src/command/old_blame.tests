// The old checker's part of the report.
import server/scenarios { CommandResult }
import /src/known_forms { needless_blame }
import /src/main { run_on }
import /src/old_checker { OldChecker }

test "the old blame is in the old module's order, and the search's is in the form's"
    with scenarios {
  stdout = """
    The form fails 3 of 3 checks:
      gift_cap: needs 4000 <= 1000
      w2: needs 25000 = 52000
      income: needs 52300 = 25300

    Old checker, by the most-mentioned box:
      Blame wages, gifts. For example:
        wages = 52000  # was 25000
        gifts = 1000  # was 4000

    Search, for the smallest sets:
      Blame gifts, wages. For example:
        gifts = 1000  # was 4000
        wages = 52000  # was 25000
      Complete: found 1 set of 2 boxes. No other set this small works.

    """

  expect run_on(
    "gift_cap: gifts <= 1000\nw2: wages = w2_wages\nincome: total = wages + 300\n",
    "gifts = 4000\nwages = 25000\nw2_wages = 52000 verified\ntotal = 52300 verified\n",
  ) == CommandResult { exit_code: 1, stdout }
}

test "a box that the old checker needn't have blamed keeps its entry" with scenarios {
  outcome = run_on(needless_blame.rules, needless_blame.entries)

  expect outcome.stdout.contains("  Blame a, b, c. For example:\n    a = 0  # as entered\n")
  expect outcome.stdout.contains("  Blame b, c. For example:\n")
}

test "the old blame can have a box that the search's set does without" with scenarios {
  rules = """
    first: bonus + wages >= 100
    second: bonus + tips >= 100
    w2: wages >= 100
    tip_log: tips >= 100
    """

  form = "bonus = 0\nwages = 10\ntips = 20\n"
  stdout = """
    The form fails 4 of 4 checks:
      first: needs 10 >= 100
      second: needs 20 >= 100
      w2: needs 10 >= 100
      tip_log: needs 20 >= 100

    Old checker, by the most-mentioned box:
      Blame bonus, wages, tips. For example:
        bonus = 0  # as entered
        wages = 100  # was 10
        tips = 100  # was 20

    Search, for the smallest sets:
      Blame wages, tips. For example:
        wages = 100  # was 10
        tips = 100  # was 20
      Complete: found 1 set of 2 boxes. No other set this small works.

    """

  expect run_on(rules, form) == CommandResult { exit_code: 1, stdout }
}

test "nothing is reported if the old checker disagrees" with scenarios {
  OldChecker.answer.answer_next(:ok([[]]))
  expect run_on("p: a = b", "a = 1\nb = 2") == CommandResult {
    exit_code: 4,
    stderr: "which-box: the old checker disagrees about which checks fail\n",
  }
}
