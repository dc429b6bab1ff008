// Which set --likeliest chooses, and how it's shown.
import random
import server/scenarios { CommandResult }
import /src/known_forms { needless_blame, two_mistakes }
import /src/likeliest_model
import /src/main { run_likeliest, run_on }
import /src/samples

const sum_rules = "income: total = wages + interest\n"
const swapped_form = "interest = 9875\ntotal = 51125\nwages = 14250\n"

test "the likeliest set is the one with a slip, though it's listed last" with scenarios {
  stdout = """
    Blame wages. For example:
      wages = 41250  # was 14250, a slip
    The likeliest of 3 sets.

    """

  expect run_likeliest(sum_rules, swapped_form) == CommandResult { exit_code: 1, stdout }
}

const return_rules: [u8] = embed "../../examples/return.rules"
const return_form: [u8] = embed "../../examples/return.form"

test "the likeliest set of the example return is its typo" with scenarios {
  stdout = """
    Blame dividends. For example:
      dividends = 1840  # was 1480, a slip
    The likeliest of 2 sets.

    """

  expect run_likeliest(return_rules.utf8_lossy(), return_form.utf8_lossy())
    == CommandResult { exit_code: 1, stdout }
}

test "with no slips, the likeliest set is the first" with scenarios {
  stdout = """
    Blame interest. For example:
      interest = 20787  # was 987
    The likeliest of 3 sets.

    """

  expect run_likeliest(sum_rules, "interest = 987\nwages = 21450\ntotal = 42237\n")
    == CommandResult { exit_code: 1, stdout }
}

test "of sets with as many slips, the first is the likeliest" with scenarios {
  stdout = """
    Blame total. For example:
      total = 42125  # was 42425, a slip
    The likeliest of 3 sets.

    """

  form = "interest = 875\ntotal = 42425\nwages = 41250\n"
  expect run_on(sum_rules, form, "--likeliest --max-boxes 2 rules form")
    == CommandResult { exit_code: 1, stdout }
}

test "a dropped digit and an added one are both slips" with scenarios {
  form = """
    total = 51125 verified
    interest = 9875
    wages = 4150
    withheld = 5630 verified
    held1 = 4817
    held2 = 8113
    """

  stdout = """
    Blame wages, held2. For example:
      wages = 41250  # was 4150, a slip
      held2 = 813  # was 8113, a slip
    The likeliest of 4 sets.

    """

  expect run_likeliest("{sum_rules}held: withheld = held1 + held2\n", form)
    == CommandResult { exit_code: 1, stdout }
}

test "a dropped minus sign is a slip" with scenarios {
  stdout = """
    Blame profit. For example:
      profit = -1875  # was 1875, a slip
    The likeliest of 3 sets.

    """

  form = "wages = 41250\nprofit = 1875\ntotal = 39375\n"
  expect run_likeliest("income: total = wages + profit\n", form)
    == CommandResult { exit_code: 1, stdout }
}

test "a slip goes by the entry as it's printed, not as it was written" with scenarios {
  expect run_likeliest("c: a = 105", "a = 005").stdout.contains("  a = 105  # was 5\n")
  expect run_likeliest("c: a = 15", "a = 005").stdout.contains("  a = 15  # was 5, a slip\n")
}

test "a slip is missed if it gives a value that works but isn't the nearest" with scenarios {
  rules = "ss: tax = percent(6.2, pay)\n"
  form = "tax = 2558\npay = 14260\n"
  stdout = """
    Blame tax. For example:
      tax = 884  # was 2558
    The likeliest of 2 sets.

    """

  expect run_likeliest(rules, form) == CommandResult { exit_code: 1, stdout }
}

test "a set that ties with none is called the only one, and just its slips are marked"
    with scenarios {
  rules = """
    salt: taxes_paid = min(state_tax + property_tax, 10000)
    loss: gain = max(net_gain, -3000)
    """

  form = """
    state_tax = 7200 verified
    property_tax = 4100 verified
    taxes_paid = 1000
    net_gain = -5400 verified
    gain = 300
    """

  stdout = """
    Blame taxes_paid, gain. For example:
      taxes_paid = 10000  # was 1000, a slip
      gain = -3000  # was 300
    The only set this small.

    """

  expect run_likeliest(rules, form) == CommandResult { exit_code: 1, stdout }
}

test "a form that passes has no likeliest set" with scenarios {
  expect run_likeliest(sum_rules, "interest = 9875\ntotal = 51125\nwages = 41250\n")
    == CommandResult { stdout: "The form passes every check. There is nothing to diagnose.\n" }
}

test "with no diagnosis, --likeliest gives the full report" with scenarios {
  stdout = """
    The form fails 1 of 1 check:
      income: needs 51125 = 24125

    Old checker, by the most-mentioned box:
      It finds no box to blame.

    Search, for the smallest sets:
      Complete: there is no diagnosis.
      Whatever the unverified boxes hold, one of these checks fails: income.

    """

  expect run_likeliest(sum_rules, swapped_form.replace("\n", " verified\n"))
    == CommandResult { exit_code: 1, stdout }
}

test "the likeliest of a list that was cut short is labeled, and isn't the only set"
    with scenarios {
  (count, sets) = each((1, "1 set"), (2, "2 sets"))
  stdout = """
    Blame total. For example:
      total = 24125  # was 51125
    The likeliest of {sets}.
    UNFINISHED: the search stopped at --max-sets.
    Found {sets} of 1 box. No smaller set works, but others of this size do.

    """

  form = "total = 51125\ninterest = 9875\nwages = 14250\n"
  outcome = run_likeliest("income: total = interest + wages", form, "--max-sets {count}")
  expect outcome == CommandResult { exit_code: 3, stdout }
}

test "a set isn't called the only one if the steps ran out before a second was found"
    with scenarios {
  stdout = """
    Blame a, c. For example:
      a = 2  # was 1, a slip
      c = 4  # was 3, a slip
    The likeliest of 1 set.
    UNFINISHED: the search stopped at --max-steps.
    Found 1 set of 2 boxes. No smaller set works, but others of this size may.

    """

  expect run_likeliest(two_mistakes.rules, two_mistakes.entries, "--max-steps 70")
    == CommandResult { exit_code: 3, stdout }
}

// Only the old checker blames `a`, which is in so many checks that its values take more steps.
const costly_blame = samples.Files {
  rules: needless_blame.rules
    + List.filled_by(20, index => "t{index}: a <= {index + 5}\n").join(""),
  entries: needless_blame.entries,
}

test "--likeliest says why it exits with 3 if only the old blame's search is unfinished"
    with scenarios {
  stdout = """
    Blame b, c. For example:
      b = 1  # was 0, a slip
      c = 1  # was 0, a slip
    The only set this small.
    UNFINISHED: the search for the old checker's values stopped at --max-steps.

    """

  expect run_likeliest(costly_blame.rules, costly_blame.entries, "--max-steps 100")
    == CommandResult { exit_code: 3, stdout }
}

test "--likeliest takes no value, and changes no refusal" with scenarios {
  value = each("=true", "=1", " true")
  expect run_on(sum_rules, swapped_form, "rules form --likeliest{value}").exit_code == 2
  expect run_likeliest(sum_rules, "wages = x") == run_on(sum_rules, "wages = x")
}

// Has three sums of two boxes each, and up to three of its figures mistyped.
fn mistyped_sums(edit rng: random.Rng) -> samples.Files {
  var rules = "", amounts = List<Text>()
  for at in 0..9 by 3 {
    (a, b) = (rng.between(-200, 2000), rng.between(0, 200))
    rules.add("c{at}: b{at} + b{at + 1} = b{at + 2}\n")
    amounts.append(["{a}", "{b}", "{a + b}"])
  }

  for _ in 0..3 {
    edit amount = amounts[rng.below(9)]
    slips = likeliest_model.slips_of(amount).keys().filter(typed => typed.to_int() is not none)
    amount = slips[rng.below(slips.size)]
  }

  samples.Files { rules, entries: List.filled_by(9, box => "b{box} = {amounts[box]}\n").join("") }
}

test "--likeliest shows the full report's first set with the most slips, at any limits"
    with scenarios {
  set_time_limit(120s)
  var rng = random.new(3), reports = List<Text>()
  for _ in 0..400 {
    files = match rng.below(8) {
      0 => costly_blame
      1 | 2 => samples.random_files(edit rng)
      3 => samples.files_with_terms(edit rng, 4).with_limits()
      else => mistyped_sums(edit rng)
    }

    max_steps = if rng.chance(0.4) { rng.between(1, 300) } else { 100_000 }
    limits =
      "--max-boxes {rng.between(2, 4)} --max-sets {rng.between(1, 30)} --max-steps {max_steps}"
    full = run_on(files.rules, files.entries, "rules form {limits}")
    expect full.stderr == "" and not full.stdout.contains("slip")

    stdout = likeliest_model.likeliest_report(full.stdout)
    expect run_likeliest(files.rules, files.entries, limits) == CommandResult { ..full, stdout }
    reports.push(stdout)
  }

  kinds: List<Str> = [
    "passes every check",
    "there is no diagnosis",
    "Nothing was found yet",
    "No set of up to",
    "The only set this small",
    "The likeliest of 27 sets",
    "others of this size do",
    "others of this size may",
    "the old checker's values",
  ]

  expect kinds.filter(kind => not reports.any(text => text.contains(kind))) == []
}
