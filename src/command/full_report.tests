// The full report's layout, and that all it says is true.
import random
import server/scenarios { CommandResult }
import /src/known_forms { needless_blame }
import /src/main { run_and_read_back, run_on }
import /src/read_back
import /src/samples
import /src/search { Limits }

test "a form that passes gets no diagnosis" with scenarios {
  expect run_on("c: a = 1", "a = 1")
    == CommandResult { stdout: "The form passes every check. There is nothing to diagnose.\n" }
}

test "both diagnoses come with values, and ties are listed" with scenarios {
  stdout = """
    The form fails 1 of 1 check:
      sum: needs 9 = 12

    Old checker, by the most-mentioned box:
      Blame b. For example:
        b = -1  # was 2

    Search, for the smallest sets:
      Blame b. For example:
        b = -1  # was 2
      Blame total. For example:
        total = 12  # was 9
      Complete: found 2 sets of 1 box. No other set this small works.

    """

  expect run_on("sum: total = a + b", "a = 10 verified\nb = 2\ntotal = 9")
    == CommandResult { exit_code: 1, stdout }
}

test "an example can be beyond 64 bits" with scenarios {
  rules = "scale: cents = 100 * dollars\n"
  form = "cents = 0\ndollars = 9000000000000000000 verified\n"
  stdout = """
    The form fails 1 of 1 check:
      scale: needs 0 = 900000000000000000000

    Old checker, by the most-mentioned box:
      Blame cents. For example:
        cents = 900000000000000000000  # was 0

    Search, for the smallest sets:
      Blame cents. For example:
        cents = 900000000000000000000  # was 0
      Complete: found 1 set of 1 box. No other set this small works.

    """

  expect run_on(rules, form) == CommandResult { exit_code: 1, stdout }
}

const income_rules: [u8] = embed "../../examples/income.rules"
const typo_form: [u8] = embed "../../examples/typo.form"

test "the example's two typos are found, where the old checker goes wrong" with scenarios {
  stdout = """
    The form fails 4 of 9 checks:
      w2_total: needs 25000 = 52000
      income: needs 52300 = 25300
      earned: needs 53200 = 26200
      adjusted: needs 47000 = 47900

    Old checker, by the most-mentioned box:
      Not a diagnosis: it blames wages, tips,
      but no values for just those boxes pass every check.

    Search, for the smallest sets:
      Blame wages, retirement. For example:
        wages = 52000  # was 25000
        retirement = 6500  # was 5600
      Complete: found 1 set of 2 boxes. No other set this small works.

    """

  expect run_on(income_rules.utf8_lossy(), typo_form.utf8_lossy())
    == CommandResult { exit_code: 1, stdout }
}

test "all that a report says is true, and the old checker accepts the printed values"
    with scenarios {
  var rng = random.new(1), seen = Set<read_back.Statement>()
  for _ in 0..600 {
    limits = Limits {
      max_boxes: rng.between(1, 4),
      max_sets: rng.between(1, 5),
      max_steps: if rng.chance(0.4) { rng.between(1, 200) } else { 100_000 },
    }

    seen.add_all(run_and_read_back(samples.random_files(edit rng), limits))
  }

  // Drawn forms seldom get a needless blame, or run out of steps between two sets.
  tied = samples.Files {
    rules: needless_blame.rules + "t: d = e",
    entries: needless_blame.entries + "d = 1\ne = 2",
  }

  for max_steps in 1..200 by 5 {
    seen.add_all(run_and_read_back(tied, Limits { max_boxes: 3, max_sets: 2, max_steps }))
  }

  expect read_back.Statement.all.filter(statement => not seen.has(statement)) == []
}

test "all that a report says is true of forms with min, max and percent" with scenarios {
  var rng = random.new(2), seen = Set<read_back.Statement>()
  for _ in 0..300 {
    limits = Limits {
      max_boxes: rng.between(1, 3),
      max_sets: rng.between(1, 4),
      max_steps: if rng.chance(0.4) { rng.between(1, 2000) } else { 1_000_000 },
    }

    seen.add_all(run_and_read_back(samples.files_with_terms(edit rng, 4).with_limits(), limits))
  }

  expect seen.has_all(Set.of([
    read_back.Statement.complete,
    :one_impossible_check,
    :old_cannot_work,
    :old_unfinished,
    :others_may,
  ]))
}
