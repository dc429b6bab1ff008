// What the command says when a search stops at a limit, and forms that mustn't reach the defaults.
import server/scenarios { CommandResult }
import /src/known_forms { low_tips, two_mistakes }
import /src/main { run_likeliest, run_on }
import /src/samples

test "a search that stops at any limit is labeled, with what it knows" with scenarios {
  (option, value, known) = each(
    ("--max-boxes", 1, "No set of up to 1 box works."),
    ("--max-sets", 3, "Found 3 sets of 2 boxes. No smaller set works, but others of this size do."),
    ("--max-steps", 1, "Nothing was found yet. A diagnosis needs at least 1 box."),
    ("--max-steps", 12, "Nothing was found yet. A diagnosis needs at least 2 boxes."),
    (
      "--max-steps",
      70,
      "Found 1 set of 2 boxes. No smaller set works, but others of this size may.",
    ),
  )

  outcome = run_on(two_mistakes.rules, two_mistakes.entries, "rules form {option} {value}")
  expect outcome.exit_code == 3 and not outcome.stdout.contains("Complete")
  expect outcome.stdout.ends_with("  UNFINISHED: the search stopped at {option}.\n  {known}\n")
}

test "the search is unfinished if only a set beyond --max-boxes works" with scenarios {
  stdout = """
    The form fails 3 of 3 checks:
      income: needs 53500 = 49900
      w2: needs 49000 >= 50000
      tip_log: needs 900 >= 1000

    Old checker, by the most-mentioned box:
      Blame wages, tips. For example:
        wages = 50800  # was 49000
        tips = 2700  # was 900

    Search, for the smallest sets:
      UNFINISHED: the search stopped at --max-boxes.
      No set of up to 1 box works.

    """

  expect run_on(low_tips.rules, low_tips.entries, "rules form --max-boxes 1")
    == CommandResult { exit_code: 3, stdout }
}

test "an unfinished search for the old blame's values is labeled" with scenarios {
  expect run_on("p: a = b", "a = 1\nb = 2", "rules form --max-steps 1").stdout.contains(
    "  UNFINISHED: it blames a,\n  but the search for their values stopped at --max-steps.\n"
  )
}

test "the exit code says unfinished even if only the old blame's search is" with scenarios {
  outcome = run_on("p: v = 1\nq: a = b", "v = 2 verified\na = 1\nb = 2", "rules form --max-steps 1")
  expect outcome.stdout.contains("UNFINISHED: it blames a,")
  expect outcome.stdout.contains("Complete: there is no diagnosis.")
  expect outcome.exit_code == 3
}

test "an empty blame needs no search, so it doesn't leave a complete report unfinished"
    with scenarios {
  outcome = run_on("same: a = b", "a = 1 verified\nb = 2 verified", "rules form --max-steps 2")
  expect outcome.stdout.contains("Complete") and not outcome.stdout.contains("UNFINISHED")
  expect outcome.exit_code == 1
}

test "a payslip with four everyday rates is diagnosed within the default steps" with scenarios {
  rules = """
    pension_low:  10000 * pension >= 620 * wages - 4999
    pension_high: 10000 * pension <= 620 * wages + 5000
    health_low:   10000 * health >= 145 * wages - 4999
    health_high:  10000 * health <= 145 * wages + 5000
    federal_low:  10000 * federal >= 2200 * wages - 4999
    federal_high: 10000 * federal <= 2200 * wages + 5000
    state_low:    10000 * state >= 495 * wages - 4999
    state_high:   10000 * state <= 495 * wages + 5000
    withheld:     withheld = pension + health + federal + state
    """

  // The wages should be 52345, and each tax was worked out from the typo.
  form = """
    wages = 25345
    pension = 1571
    health = 368
    federal = 5576
    state = 1255
    withheld = 18111 verified
    """

  outcome = run_on(rules, form)
  expect outcome.stdout.contains("  Blame wages, pension, health, federal, state. For example:\n")
  expect outcome.exit_code == 1
}

// The taxes are right for an allowance of 12570.
fn shared_allowance(rows: Int) -> samples.Files {
  var rules = "", entries = "allowance = 21570\n"
  for row in 1..=rows {
    rules.add("c{row}: tax{row} = percent(20, max(0, pay{row} - allowance))\n")
    entries.add("pay{row} = {15_000 + 100 * row}\ntax{row} = {486 + 20 * row}\n")
  }

  samples.Files { rules, entries }
}

test "one typo in a box that many rows share is found by both searches" with scenarios {
  files = shared_allowance(each(100, 200, 1000))
  ending = """
    Old checker, by the most-mentioned box:
      Blame allowance. For example:
        allowance = 12572  # was 21570

    Search, for the smallest sets:
      Blame allowance. For example:
        allowance = 12572  # was 21570
      Complete: found 1 set of 1 box. No other set this small works.

    """

  full = run_on(files.rules, files.entries)
  expect full.stdout.ends_with(ending) and full.exit_code == 1

  stdout =
    "Blame allowance. For example:\n  allowance = 12572  # was 21570\nThe only set this small.\n"
  expect run_likeliest(files.rules, files.entries) == CommandResult { exit_code: 1, stdout }
}

test "one typo under dozens of percentages is found by both searches" with scenarios {
  (count, total, entered_total) = each((24, 62_068, 21_892), (52, 136_150, 49_102))
  terms = List.filled_by(count, index => "percent(6.2, pay + {37 * (index + 1)})").join(" + ")
  stdout = """
    The form fails 1 of 1 check:
      year: needs {total} = {entered_total}

    Old checker, by the most-mentioned box:
      Blame pay. For example:
        pay = 41250  # was 14250

    Search, for the smallest sets:
      Blame pay. For example:
        pay = 41250  # was 14250
      Complete: found 1 set of 1 box. No other set this small works.

    """

  expect run_on("year: total = {terms}\n", "pay = 14250\ntotal = {total} verified\n")
    == CommandResult { exit_code: 1, stdout }
}
