// Forms that no change to the unverified boxes can mend.
import server/scenarios { CommandResult }
import /src/main { run_on }
import /src/samples

test "verified boxes aren't blamed, even if nothing else can be" with scenarios {
  stdout = """
    The form fails 1 of 1 check:
      same: needs 1 = 2

    Old checker, by the most-mentioned box:
      It finds no box to blame.

    Search, for the smallest sets:
      Complete: there is no diagnosis.
      Whatever the unverified boxes hold, one of these checks fails: same.

    """

  expect run_on("same: a = b", "a = 1 verified\nb = 2 verified\nc = 3")
    == CommandResult { exit_code: 1, stdout }
}

test "there is no diagnosis when a verified figure is above its cap" with scenarios {
  rules = "cap: credit = min(tax, 2000)\n"
  stdout = """
    The form fails 1 of 1 check:
      cap: needs 2500 = 1800

    Old checker, by the most-mentioned box:
      Not a diagnosis: it blames tax,
      but no values for just those boxes pass every check.

    Search, for the smallest sets:
      Complete: there is no diagnosis.
      Whatever the unverified boxes hold, one of these checks fails: cap.

    """

  expect run_on(rules, "tax = 1800\ncredit = 2500 verified\n")
    == CommandResult { exit_code: 1, stdout }
}

// The stubs have to add up to both a verified year's pay, which they do, and a verified W-2 figure.
fn pay_stubs(stubs: [Text], pay: Int, w2_wages: Int) -> samples.Files {
  sum = stubs.join(" + ")
  samples.Files {
    rules: "stubs: year_pay = {sum}\nw2: w2_wages = {sum}\n",
    entries: stubs.map(stub => "{stub} = {pay}\n").join("")
      + "year_pay = {stubs.size * pay} verified\nw2_wages = {w2_wages} verified\n",
  }
}

fn monthly_stubs() -> samples.Files {
  months = "jan feb mar apr may jun jul aug sep oct nov dec".words().map(month => "{month}")
  pay_stubs(months, 4000, 48_500)
}

test "there is no diagnosis when verified totals of many boxes disagree" with scenarios {
  weekly_stubs = pay_stubs(List.filled_by(52, week => "week{week + 1}"), 900, 48_600)
  (files, needs, blamed) =
    each((monthly_stubs(), "48500 = 48000", "jan"), (weekly_stubs, "48600 = 46800", "week1"))

  stdout = """
    The form fails 1 of 2 checks:
      w2: needs {needs}

    Old checker, by the most-mentioned box:
      Not a diagnosis: it blames {blamed},
      but no values for just those boxes pass every check.

    Search, for the smallest sets:
      Complete: there is no diagnosis.
      Whatever the unverified boxes hold, one of these checks fails: stubs, w2.

    """

  expect run_on(files.rules, files.entries) == CommandResult { exit_code: 1, stdout }
}

test "the search is unfinished if there are too few steps to show that nothing works"
    with scenarios {
  stdout = """
    The form fails 1 of 2 checks:
      w2: needs 48500 = 48000

    Old checker, by the most-mentioned box:
      UNFINISHED: it blames jan,
      but the search for their values stopped at --max-steps.

    Search, for the smallest sets:
      UNFINISHED: the search stopped at --max-steps.
      Nothing was found yet. A diagnosis needs at least 1 box.

    """

  files = monthly_stubs()
  expect run_on(files.rules, files.entries, "rules form --max-steps 1")
    == CommandResult { exit_code: 3, stdout }
}
