# Which Box Is Wrong

Finds the smallest sets of entries that could explain a tax form's failed checks. It prints them
beside the diagnosis of the old Python module, legacy/formcheck.py, which blames the most-mentioned
box. Each diagnosis comes with example values that the old module accepts.

## Running it

Building needs Python 3.11 or later and a C compiler. Keep tmp/main.foreign beside the program.

    stet build
    tmp/main examples/income.rules examples/typo.form

```text
The form fails 4 of 9 checks:
  w2_total: needs 25000 = 52000
  income: needs 52300 = 25300
  earned: needs 53200 = 26200
  adjusted: needs 47000 = 47900

Old checker, by the most-mentioned box:
  Not a diagnosis: it blames wages, tips,
  but no values for just those boxes pass every check.

Search, for the smallest sets:
  Blame wages, retirement. For example:
    wages = 52000  # was 25000
    retirement = 6500  # was 5600
  Complete: found 1 set of 2 boxes. No other set this small works.
```

The first file has a named check on each line, and needs at least one. A check compares two sums by
`=`, `<=` or `>=`, and a sum adds and subtracts boxes, whole numbers and whole multiples of boxes.

    income:   total_income = wages + interest
    gift_cap: 2 * gifts <= total_income - 100   # a comment

The second has an entry on each line, and needs one for every box that the checks mention.

    wages = 25000
    interest = 300 verified
    total_income = 52300
    gifts = 400

The search is bounded. If it stops at one of these limits, the report says `UNFINISHED`, and what's
known so far.

| Option | Default | Limit |
|-|-|-|
| `--max-boxes N` | 6 | the size of a set, up to 1,000 |
| `--max-sets N` | 20 | how many equally small sets are listed |
| `--max-steps N` | 10000000 | the work of each search. The default takes a second or two at most, and up to 800 MB on a huge form |

If it stops with no set found, it gets `--max-steps` more to see whether anything at all can work. If
those show that nothing can, as when two verified totals disagree, it says that there is no diagnosis
instead.

| Exit code | Meaning |
|-|-|
| 0 | The form passes. |
| 1 | It fails, and the search finished. |
| 2 | An option or a file is wrong, or main.foreign is missing. |
| 3 | It fails, and a search is unfinished. |
| 4 | The old checker broke down or disagreed, or the report couldn't be written. |
| 101 | The program found a bug in itself. |

## How sure it is

**Proved,** for every form, and for whole numbers of any size:
- A form that passes every check gets no diagnosis, and one that fails any is never called passing.
  Whether a check passes is worked out exactly.
- No form is called passing unless it was put to at least one check.
- No set that's smaller than the search's can make the form pass, even if the search is unfinished.
  Its sets all have the size that it gives, and none is listed twice.
- A complete list misses no set of that size. So a list that was cut short, at any limit, is never
  called complete.
- If there's no diagnosis, then one of the named checks fails whatever the unverified boxes hold.
- If the search stops at `--max-boxes`, no set of up to that many boxes works. If it stops at
  `--max-sets`, it has listed that many, and another set of the same size works.
- The search never blames a verified box.
- The old blame's values are for exactly the boxes that it blamed. If it's "not a diagnosis", no
  values for just those boxes pass.
- If either search runs out of steps, it's marked unfinished, unless it's the search for sets, has
  found none, and then shows that there is no diagnosis. A report with an unfinished search has the
  word `UNFINISHED`, and once that's printed the exit code is 3. Any other report exits with 0 if the
  form passes, and 1 if it fails.

**Where the proofs stop.** They start from the form and the limits as they were read. All but the last
end at the findings, before those are worded. They're about runs that give a report, so they don't say
that the search will get anywhere within its steps, or that the program won't crash.

**Checked on every run,** with a proof that no findings can skip the checks. If one fails, there's no
report.
- With just a diagnosis's boxes changed to its example values, the form passes every check. The
  solver's "can't pass" is proved, but the values that it finds are only checked.
- The old checker, which reads the rules for itself, accepts those values too.
- The old checker blames no verified box.
- Each common factor that the solver gets from the library's gcd divides the numbers that it came from.

**Only tested:**
- Reading the files and the options. Generated forms and rules read back as they were written, no
  kind of line break hides a line, and the old checker can read the rules that are accepted.
- That the boxes shown as the old blame are the ones that the Python named, in its order.
- The report's words and numbers. For 600 drawn forms and limits, a test reads the printed report,
  puts its values into the form for the old checker, and checks each thing that it says.
- That the search finishes, and finds values when there are some. It's compared with trying every
  value on small forms, and with plain arithmetic on payslips that have rates and real amounts.
- That a form with no diagnosis is told so, whichever limit stops the search, if `--max-steps` is
  enough to show just that.
- That example values, the old blame's and the search's, are the nearest to their entries, steps
  allowing, and that ties are in the form's order.
- Exit codes 2 and 4, and the Python itself.
