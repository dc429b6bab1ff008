# Which Box Is Wrong

Finds the smallest sets of entries that could explain a tax form's failed checks. It prints them
beside the diagnosis of the old Python module, legacy/formcheck.py, which blames the most-mentioned
box. Each diagnosis comes with example values that the old module accepts.

## Running it

Building needs Python 3.11 or later and a C compiler. Keep tmp/main.foreign beside the program.

    stet build
    tmp/main examples/income.rules examples/typo.form

```text
The form fails 4 of 9 checks:
  w2_total: needs 25000 = 52000
  income: needs 52300 = 25300
  earned: needs 53200 = 26200
  adjusted: needs 47000 = 47900

Old checker, by the most-mentioned box:
  Not a diagnosis: it blames wages, tips,
  but no values for just those boxes pass every check.

Search, for the smallest sets:
  Blame wages, retirement. For example:
    wages = 52000  # was 25000
    retirement = 6500  # was 5600
  Complete: found 1 set of 2 boxes. No other set this small works.
```

The first file has a named check on each line. A check compares two sums by `=`, `<=` or `>=`, and a
sum adds and subtracts boxes, whole numbers and whole multiples of boxes.

    income:   total_income = wages + interest
    gift_cap: 2 * gifts <= total_income - 100   # a comment

The second has an entry on each line, and needs one for every box that the checks mention.

    wages = 25000
    interest = 300 verified
    total_income = 52300
    gifts = 400

The search is bounded. If it stops at one of these limits, the report says `UNFINISHED`, and what's
known so far.

| Option | Default | Limit |
|-|-|-|
| `--max-boxes N` | 6 | the size of a set, up to 1,000 |
| `--max-sets N` | 20 | how many equally small sets are listed |
| `--max-steps N` | 10000000 | the work done. The default is under a second's worth, and can take about 100 MB |

| Exit code | Meaning |
|-|-|
| 0 | The form passes. |
| 1 | It fails, and the search finished. |
| 2 | An option or a file is wrong. |
| 3 | It fails, and a search is unfinished. |
| 4 | The old checker broke down or disagreed, or the report couldn't be written. |

## How sure it is

**Proved,** of the form as it was read and the findings before they're worded:
- A form that passes every check gets no diagnosis, and one that fails any is never called passing.
- Whether a check passes is worked out exactly, however large the sums.
- If the search for the smallest sets runs out of steps, it's marked unfinished.

**Checked on every run,** with a proof that no findings can skip the checks:
- With just a diagnosis's boxes changed to its example values, the form passes every check.
- The old checker, which reads the rules for itself, accepts those values too.
- No verified box is blamed, by the search or by the old checker.

**Only tested:**
- That the sets are the smallest, that a complete list misses none, and that "there is no diagnosis"
  and "not a diagnosis" are true. The search is compared with trying every subset and every value on
  small forms.
- That a search which stops at `--max-boxes` or `--max-sets` is marked unfinished, and so is one for
  the old blame's values that runs out of steps.
- Reading the files, wording the report, the exit codes and the Python itself.
