// These tests run the real main on a simulated machine.
import random
import server/scenarios { CommandResult, run_command }
import ./known_forms { needless_blame }
import ./old_checker { OldChecker }
import ./read_back
import ./samples

// Runs the command on a machine that has these files, each a name and its text.
pub fn run_with_files(files: [(Str, Str)], arguments: Str) -> CommandResult {
  var outcome = CommandResult {}
  scenarios.run(main, autostart: false, files: files.map(x => (x.0, x.1.bytes)), () => {
    outcome = run_command(arguments)
  })

  outcome
}

pub fn run_on(rules: Str, form: Str, arguments: Str = "rules form") -> CommandResult {
  run_with_files([("rules", rules), ("form", form)], arguments)
}

pub fn run_likeliest(rules: Str, form: Str, options: Str = "") -> CommandResult {
  run_on(rules, form, "rules form --likeliest {options}".trim_end())
}

// Runs the command, checks all that it printed, and returns the kinds of thing that it said.
pub fn run_and_read_back(files: samples.Files, limits: Limits) -> Set<read_back.Statement> {
  options = "--max-boxes {limits.max_boxes} --max-sets {limits.max_sets}"
  outcome =
    run_on(files.rules, files.entries, "rules form {options} --max-steps {limits.max_steps}")
  expect outcome.stderr == ""

  said = read_back.check_report(files, limits, outcome.stdout)
  is_unfinished = outcome.stdout.contains("UNFINISHED")
  expect outcome.exit_code == if said.has(:passes) { 0 } else if is_unfinished { 3 } else { 1 }
  said
}

test "a form that passes gets no diagnosis" with scenarios {
  expect run_on("c: a = 1", "a = 1")
    == CommandResult { stdout: "The form passes every check. There is nothing to diagnose.\n" }
}

const income_rules: [u8] = embed "../examples/income.rules"
const typo_form: [u8] = embed "../examples/typo.form"

test "the example's two typos are found, where the old checker goes wrong" with scenarios {
  stdout = """
    The form fails 4 of 9 checks:
      w2_total: needs 25000 = 52000
      income: needs 52300 = 25300
      earned: needs 53200 = 26200
      adjusted: needs 47000 = 47900

    Old checker, by the most-mentioned box:
      Not a diagnosis: it blames wages, tips,
      but no values for just those boxes pass every check.

    Search, for the smallest sets:
      Blame wages, retirement. For example:
        wages = 52000  # was 25000
        retirement = 6500  # was 5600
      Complete: found 1 set of 2 boxes. No other set this small works.

    """

  expect run_on(income_rules.utf8_lossy(), typo_form.utf8_lossy())
    == CommandResult { exit_code: 1, stdout }
}

test "both diagnoses come with values, and ties are listed" with scenarios {
  stdout = """
    The form fails 1 of 1 check:
      sum: needs 9 = 12

    Old checker, by the most-mentioned box:
      Blame b. For example:
        b = -1  # was 2

    Search, for the smallest sets:
      Blame b. For example:
        b = -1  # was 2
      Blame total. For example:
        total = 12  # was 9
      Complete: found 2 sets of 1 box. No other set this small works.

    """

  expect run_on("sum: total = a + b", "a = 10 verified\nb = 2\ntotal = 9")
    == CommandResult { exit_code: 1, stdout }
}

test "all that a report says is true, and the old checker accepts the printed values"
    with scenarios {
  var rng = random.new(1), seen = Set<read_back.Statement>()
  for _ in 0..600 {
    limits = Limits {
      max_boxes: rng.between(1, 4),
      max_sets: rng.between(1, 5),
      max_steps: if rng.chance(0.4) { rng.between(1, 200) } else { 100_000 },
    }

    seen.add_all(run_and_read_back(samples.random_files(edit rng), limits))
  }

  // Drawn forms seldom get a needless blame, or run out of steps between two sets.
  tied = samples.Files {
    rules: needless_blame.rules + "t: d = e",
    entries: needless_blame.entries + "d = 1\ne = 2",
  }

  for max_steps in 1..200 by 5 {
    seen.add_all(run_and_read_back(tied, Limits { max_boxes: 3, max_sets: 2, max_steps }))
  }

  expect read_back.Statement.all.filter(statement => not seen.has(statement)) == []
}

test "that's so with min, max and percent too" with scenarios {
  var rng = random.new(2), seen = Set<read_back.Statement>()
  for _ in 0..300 {
    limits = Limits {
      max_boxes: rng.between(1, 3),
      max_sets: rng.between(1, 4),
      max_steps: if rng.chance(0.4) { rng.between(1, 2000) } else { 1_000_000 },
    }

    seen.add_all(run_and_read_back(samples.files_with_terms(edit rng, 4).with_limits(), limits))
  }

  expect seen.has_all(Set.of([
    read_back.Statement.complete,
    :one_impossible_check,
    :old_cannot_work,
    :old_unfinished,
    :others_may,
  ]))
}

test "a box that the old checker needn't have blamed keeps its entry" with scenarios {
  outcome = run_on(needless_blame.rules, needless_blame.entries)

  expect outcome.stdout.contains("  Blame a, b, c. For example:\n    a = 0  # as entered\n")
  expect outcome.stdout.contains("  Blame b, c. For example:\n")
}

test "nothing is reported if the old checker disagrees" with scenarios {
  OldChecker.failed_checks.answer_next([])
  expect run_on("p: a = b", "a = 1\nb = 2") == CommandResult {
    exit_code: 4,
    stderr: "which-box: the old checker disagrees about which checks fail\n",
  }
}

test "the old blame is in the old module's order, and the search's is in the form's"
    with scenarios {
  stdout = """
    The form fails 3 of 3 checks:
      gift_cap: needs 4000 <= 1000
      w2: needs 25000 = 52000
      income: needs 52300 = 25300

    Old checker, by the most-mentioned box:
      Blame wages, gifts. For example:
        wages = 52000  # was 25000
        gifts = 1000  # was 4000

    Search, for the smallest sets:
      Blame gifts, wages. For example:
        gifts = 1000  # was 4000
        wages = 52000  # was 25000
      Complete: found 1 set of 2 boxes. No other set this small works.

    """

  expect run_on(
    "gift_cap: gifts <= 1000\nw2: wages = w2_wages\nincome: total = wages + 300\n",
    "gifts = 4000\nwages = 25000\nw2_wages = 52000 verified\ntotal = 52300 verified\n",
  ) == CommandResult { exit_code: 1, stdout }
}

test "a typo in a line that feeds a max is found, though it moves the max to its other sum"
    with scenarios {
  rules = """
    schedule_a: itemized = min(state_tax + property_tax, 10000) + mortgage
    larger: deduction = max(itemized, 14600)
    taxable_line: taxable = max(0, agi - deduction)
    """

  form = """
    state_tax = 7000
    property_tax = 5000
    mortgage = 11500
    itemized = 12500
    deduction = 21500
    agi = 80000
    taxable = 58500
    """

  stdout = """
    The form fails 2 of 3 checks:
      schedule_a: needs 12500 = 21500
      larger: needs 21500 = 14600

    Old checker, by the most-mentioned box:
      Blame itemized. For example:
        itemized = 21500  # was 12500

    Search, for the smallest sets:
      Blame itemized. For example:
        itemized = 21500  # was 12500
      Complete: found 1 set of 1 box. No other set this small works.

    """

  expect run_on(rules, form) == CommandResult { exit_code: 1, stdout }
}

test "one fix moves two maxes to their other sums" with scenarios {
  rules = "refund_line: refund = max(0, paid - tax)\nowed_line: owed = max(0, tax - paid)\n"
  stdout = """
    The form fails 2 of 2 checks:
      refund_line: needs 700 = 0
      owed_line: needs 0 = 700

    Old checker, by the most-mentioned box:
      Blame paid. For example:
        paid = 6400  # was 5000

    Search, for the smallest sets:
      Blame paid. For example:
        paid = 6400  # was 5000
      Complete: found 1 set of 1 box. No other set this small works.

    """

  expect run_on(rules, "tax = 5700 verified\npaid = 5000\nrefund = 700\nowed = 0\n")
    == CommandResult { exit_code: 1, stdout }
}

test "percentages are exact, and min, max and percent can still be names" with scenarios {
  rules = """
    up: a = percent(50, 5)
    down: b = percent(50, min - 10)
    below_half: c = percent(7.5, 1006) + percent(0.0001, 499999)
    exact: d = percent(1.15, 3000)
    names: percent = 2 * min(min, max) - max (min, max(max, -7))
    """

  form = """
    a = 3
    b = -3
    c = 75
    d = 35
    min = 5
    max = 8
    percent = 2
    """

  stdout = "The form passes every check. There is nothing to diagnose.\n"
  expect run_on(rules, form) == CommandResult { exit_code: 0, stdout }
}

test "a capped box can be blamed, and so can its result" with scenarios {
  rules = "cap: allowed = min(claimed, 2500)\nfloor: claimed >= 0\n"
  stdout = """
    The form fails 1 of 2 checks:
      cap: needs 2050 = 2500

    Old checker, by the most-mentioned box:
      Blame claimed. For example:
        claimed = 2050  # was 3100

    Search, for the smallest sets:
      Blame claimed. For example:
        claimed = 2050  # was 3100
      Blame allowed. For example:
        allowed = 2500  # was 2050
      Complete: found 2 sets of 1 box. No other set this small works.

    """

  expect run_on(rules, "claimed = 3100\nallowed = 2050\n") == CommandResult { exit_code: 1, stdout }
}
