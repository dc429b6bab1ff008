// An example's values are the nearest to the entries, or else its heading says that they may not
// be.
import random
import server/scenarios { CommandResult }
import /src/known_forms { low_tips }
import /src/main { run_and_read_back, run_likeliest, run_on }
import /src/read_back
import /src/samples
import /src/search { Limits }

test "a fix beyond a cap is the nearest that rounds right" with scenarios {
  rules = """
    social_security: ss = percent(6.2, min(wages, 168600))
    medicare_line: medicare = percent(1.45, wages)
    """

  stdout = """
    The form fails 2 of 2 checks:
      social_security: needs 10453 = 6696
      medicare_line: needs 2610 = 1566

    Old checker, by the most-mentioned box:
      Blame wages. For example:
        wages = 179966  # was 108000

    Search, for the smallest sets:
      Blame wages. For example:
        wages = 179966  # was 108000
      Complete: found 1 set of 1 box. No other set this small works.

    """

  expect run_on(rules, "wages = 108000\nss = 10453\nmedicare = 2610\n")
    == CommandResult { exit_code: 1, stdout }
}

test "of two equally near values, the larger is shown" with scenarios {
  rules = "apart: max(estimate - actual, actual - estimate) >= 100\n"
  stdout = """
    The form fails 1 of 1 check:
      apart: needs 0 >= 100

    Old checker, by the most-mentioned box:
      Blame estimate. For example:
        estimate = 600  # was 500

    Search, for the smallest sets:
      Blame estimate. For example:
        estimate = 600  # was 500
      Complete: found 1 set of 1 box. No other set this small works.

    """

  expect run_on(rules, "estimate = 500\nactual = 500 verified\n")
    == CommandResult { exit_code: 1, stdout }
}

test "example values are near their entries when two boxes have to change together" with scenarios {
  outcome = run_on(
    "miles: mills = 545 * business + 180 * medical",
    "business = 1200\nmedical = 340\nmills = 719745 verified",
  )

  expect outcome.stdout.contains("    business = 1209  # was 1200\n    medical = 338  # was 340\n")
}

test "the old blame's example is as near its entries as the search's" with scenarios {
  stdout = """
    The form fails 3 of 3 checks:
      income: needs 53500 = 49900
      w2: needs 49000 >= 50000
      tip_log: needs 900 >= 1000

    Old checker, by the most-mentioned box:
      Blame wages, tips. For example:
        wages = 50800  # was 49000
        tips = 2700  # was 900

    Search, for the smallest sets:
      Blame wages, tips. For example:
        wages = 50800  # was 49000
        tips = 2700  # was 900
      Complete: found 1 set of 2 boxes. No other set this small works.

    """

  expect run_on(low_tips.rules, low_tips.entries) == CommandResult { exit_code: 1, stdout }
}

test "boxes that no check ties together are brought near their entries as separate groups"
    with scenarios {
  rules = """
    income: total = wages + tips
    w2: wages >= 50000
    tip_log: tips >= 1000
    paid: gifts + dues = 310
    receipt: gifts >= 201
    card: dues >= 101
    """

  form = "wages = 49000\ntips = 900\ntotal = 53500 verified\ngifts = 200\ndues = 100\n"
  stdout = """
    The form fails 6 of 6 checks:
      income: needs 53500 = 49900
      w2: needs 49000 >= 50000
      tip_log: needs 900 >= 1000
      paid: needs 300 = 310
      receipt: needs 200 >= 201
      card: needs 100 >= 101

    Old checker, by the most-mentioned box:
      Blame wages, gifts, tips, dues. For example:
        wages = 50800  # was 49000
        gifts = 205  # was 200
        tips = 2700  # was 900
        dues = 105  # was 100

    Search, for the smallest sets:
      Blame wages, tips, gifts, dues. For example:
        wages = 50800  # was 49000
        tips = 2700  # was 900
        gifts = 205  # was 200
        dues = 105  # was 100
      Complete: found 1 set of 4 boxes. No other set this small works.

    """

  expect run_on(rules, form) == CommandResult { exit_code: 1, stdout }
}

const thirds = samples.Files {
  rules: """
    x: p = percent(33.3333, a) + percent(33.3333, b)
    y: q = percent(41.6667, a) + percent(41.6667, b)
    z: total = a + b
    """,
  entries: """
    a = 442328
    b = 304144
    p = 248794 verified
    q = 310992 verified
    total = 746380 verified
    """,
}

test "an example is near its entries when two boxes have to fit fine rates" with scenarios {
  stdout = """
    The form fails 3 of 3 checks:
      x: needs 248794 = 248824
      y: needs 310992 = 311030
      z: needs 746380 = 746472

    Old checker, by the most-mentioned box:
      Not a diagnosis: it blames a,
      but no values for just those boxes pass every check.

    Search, for the smallest sets:
      Blame a, b. For example:
        a = 442283  # was 442328
        b = 304097  # was 304144
      Complete: found 1 set of 2 boxes. No other set this small works.

    """

  expect run_on(thirds.rules, thirds.entries) == CommandResult { exit_code: 1, stdout }
}

// Both `a` and `b` have to change. So does any one of the five boxes in each of five other checks.
fn two_rates_and_many_ties() -> samples.Files {
  var rules = "t: t = percent(12, a) + percent(22, b)\nca: a <= 50000\ncb: b <= 50000\n"
  var entries = "t = 7000 verified\na = 90000\nb = 80000\n"
  for row in 0..5 {
    boxes = List.filled_by(5, column => "r{row}c{column}")
    rules.add("row{row}: {boxes.join(" + ")} = 60\n")
    for box in boxes { entries.add("{box} = 10\n") }
  }

  samples.Files { rules, entries }
}

test "raising --max-sets doesn't make the examples worse" with scenarios {
  (limits, count) =
    each(("", 20), (" --max-sets 5000", 3125), (" --max-sets 5000 --max-steps 100000000", 3125))

  files = two_rates_and_many_ties()
  report = run_on(files.rules, files.entries, "rules form --max-boxes 7{limits}").stdout
  example = ". For example:\n    a = 27062  # was 90000\n    b = 17061  # was 80000\n"
  expect report.count(example) == count + 1
}

test "an example that ran out of steps says that nearer values may work" with scenarios {
  heading = "Blame wages, tips. For example, though nearer values may work:\n"
  full = run_on(low_tips.rules, low_tips.entries, "rules form --max-steps 100")
  expect full.stdout.count("  {heading}") == 2
  expect full.exit_code == 1 and not full.stdout.contains("UNFINISHED")

  short = run_likeliest(low_tips.rules, low_tips.entries, "--max-steps 100")
  expect short.stdout.starts_with(heading) and short.stdout.ends_with("The only set this small.\n")
  expect short.exit_code == 1
}

test "--likeliest keeps the warning that nearer values may work" with scenarios {
  form = "wages = 49000\ntips = 900\ntotal = 51000 verified\n"
  stdout = """
    Blame wages, tips. For example, though nearer values may work:
      wages = 50000  # was 49000
      tips = 1000  # was 900
    The only set this small.

    """

  expect run_likeliest(low_tips.rules, form, "--max-steps 200")
    == CommandResult { exit_code: 1, stdout }
}

test "at any --max-steps, an example is the nearest or says that it may not be" with scenarios {
  var rng = random.new(4), counts = Map<read_back.Statement, Int>()
  for _ in 0..400 {
    files = samples.nearly_right_files(edit rng, has_own_limits: rng.chance(0.5))
    limits = Limits {
      max_boxes: 3,
      max_sets: 3,
      max_steps: rng.between(50, 10.pow(rng.between(2, 4))),
    }

    for statement in run_and_read_back(files, limits) { counts.increment(statement) }
    expect not run_and_read_back(files, Limits { ..limits, max_steps: Int.max_value() })
      .has(:nearer_may_work)
  }

  expect counts[:nearest_of_several] > 30 and counts[:nearer_may_work] > 30
}
