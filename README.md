# Which Box Is Wrong

Finds the smallest sets of entries that could explain a tax form's failed checks. It prints them
beside the diagnosis of the old Python module, legacy/formcheck.py, which blames the most-mentioned
box. Each diagnosis comes with example values that the old module accepts.

## Running it

Building needs Python 3.11 or later and a C compiler. Keep tmp/main.foreign beside the program.

    stet build
    tmp/main examples/income.rules examples/typo.form

```text
The form fails 4 of 9 checks:
  w2_total: needs 25000 = 52000
  income: needs 52300 = 25300
  earned: needs 53200 = 26200
  adjusted: needs 47000 = 47900

Old checker, by the most-mentioned box:
  Not a diagnosis: it blames wages, tips,
  but no values for just those boxes pass every check.

Search, for the smallest sets:
  Blame wages, retirement. For example:
    wages = 52000  # was 25000
    retirement = 6500  # was 5600
  Complete: found 1 set of 2 boxes. No other set this small works.
```

The first file has a named check on each line, and needs at least one. A check compares two sums by
`=`, `<=` or `>=`, and a sum adds and subtracts boxes, whole numbers and whole multiples of boxes.

    income:   total_income = wages + interest
    gift_cap: 2 * gifts <= total_income - 100   # a comment

Three more terms can stand wherever a box can, and they nest up to 20 deep. examples/return.rules has
a whole return that uses them.

    salt:    taxes_paid = min(state_tax + property_tax, 10000)
    medical: allowed = max(0, bills - percent(7.5, agi))

| Term | Value |
|-|-|
| `min(SUM, SUM)` | the smaller of exactly two sums |
| `max(SUM, SUM)` | the larger of exactly two sums |
| `percent(RATE, SUM)` | that percentage of the sum, rounded to the nearest whole number. A half goes away from zero, so 2.5 is 3 and -2.5 is -3 |

A rate is from 0 to 1000, with no sign and up to four decimals, as in `50` or `7.65`. No other number
can have decimals, and brackets can't stand by themselves. The three words are special only before
`(`, so boxes and checks can have those names.

A comma that has a number directly before it and exactly three digits directly after it is refused,
since it could be a thousands comma. So write `10000`, and `max(0, 100 - used)` with a blank.

The second file has an entry on each line, and needs one for every box that the checks mention.

    wages = 25000
    interest = 300 verified
    total_income = 52300
    gifts = 400

The search is bounded. If it stops at one of these limits, the report says `UNFINISHED`, and what's
known so far.

| Option | Default | Limit |
|-|-|-|
| `--max-boxes N` | 6 | the size of a set, up to 1,000 |
| `--max-sets N` | 20 | how many equally small sets are listed |
| `--max-steps N` | 10000000 | the work of each search. The default takes a second or two at most, and up to 800 MB on a huge form |

If it stops with no set found, it gets `--max-steps` more to see whether anything at all can work. If
those show that nothing can, as when two verified totals disagree, it says that there is no diagnosis
instead.

Work on `min`, `max` and `percent` counts as steps. A return of 50 boxes with three mistyped figures
takes less than a tenth of the default. One typo is found even in a box that thousands of rows share,
or under hundreds of percentages. The steps can run out where:
- several boxes have to change together to fit many roundings, or rates with many decimals
- a box that hundreds of rows or dozens of percentages share has to change along with another box
- a box's dozens of percentages cancel out, so that only their roundings decide a check
- one check has about 10,000 or more terms of one box
- showing that nothing works means adding up dozens of separate roundings or floors
- there are very many sets to try, or hundreds that each affect a check of thousands of boxes
- a set has many boxes that many limits tie together

An example is the nearest to the entries: its largest change is as small as it can be, and no box could
be nearer without another being farther. The examples get steps of their own for that, up to twice
`--max-steps` in all. If those run out, the values still pass, but the heading says so:

    Blame a, b. For example, though nearer values may work:

That changes no exit code, and a high enough `--max-steps` clears it. A single box's example is always
the nearest.

When sets tie, `--likeliest` says where to look first. It takes no value, and can go with any other
option. In place of the full report, it gives the listed set that has the most slips, or the first of
those that have as many.

```text
Blame wages. For example:
  wages = 41250  # was 14250, a slip
The likeliest of 3 sets.
```

A box's change is a slip if its entry and its example, as they're printed, differ in just one of these
ways: one digit is changed, added or dropped; two neighboring digits are swapped; or the minus sign is
added or dropped. If no other set is as small, the last line is `The only set this small.` If there's
no set to choose, the report is the full one.

It looks only at the nearest value, so it can miss a slip where a range of values works. Take
`tax = percent(6.2, pay)`, with `tax = 2558` and `pay = 14260`. A pay of 41260 works and is one swap
away, but the example is 41250, which isn't a slip.

The searches and the exit codes are the same with it. If either search stops at a limit, `UNFINISHED`
lines follow the count. A set that wasn't found can't be chosen, so if it stops at `--max-sets`, raise
that.

| Exit code | Meaning |
|-|-|
| 0 | The form passes. |
| 1 | It fails, and the search finished. |
| 2 | An option or a file is wrong, or main.foreign is missing. |
| 3 | It fails, and a search is unfinished. |
| 4 | The old checker broke down or disagreed, or the report couldn't be written. |
| 101 | The program found a bug in itself. |

## How sure it is

**Proved,** for every form, with or without `min`, `max` and `percent`, and for whole numbers of any
size:
- A form that passes every check gets no diagnosis, and one that fails any is never called passing.
  Whether a check passes is worked out exactly. A percentage is never more than a half from the true
  one, and a half goes away from zero.
- No form is called passing unless it was put to at least one check.
- No set that's smaller than the search's can make the form pass, even if the search is unfinished.
  Its sets all have the size that it gives, and none is listed twice.
- A complete list misses no set of that size. So a list that was cut short, at any limit, is never
  called complete.
- If there's no diagnosis, then one of the named checks fails whatever the unverified boxes hold.
- If the search stops at `--max-boxes`, no set of up to that many boxes works. If it stops at
  `--max-sets`, it has listed that many.
- The search never blames a verified box.
- The old blame's values are for exactly the boxes that it blamed. If it's "not a diagnosis", no
  values for just those boxes pass.
- `--likeliest` shows one of the search's sets, none of them has more slips, and each one before it
  has fewer. Counting each set's slips is only tested. With no set to choose, the report is the full
  one.
- Two strings of digits count as a slip just when one digit is changed, added or dropped, or two
  neighbors are swapped. Getting the digits from the numbers, and the minus sign, are only tested.
- A search that runs out of steps is marked unfinished. The one exception is a search that has found
  no set, and then shows that there is no diagnosis.
- A single box's example is never marked as one that could be nearer. That it is the nearest is only
  tested.
- A report with an unfinished search has the word `UNFINISHED`, and exits with 3. Any other report
  exits with 0 if the form passes, and 1 if it fails.

**Where the proofs stop.** They start from the form and the limits that the search is handed, and end
at what it finds and which set is chosen. Except for the word `UNFINISHED`, they don't cover how that's
worded. They're about runs that print a report, so they don't say that the search will get anywhere
within its steps, how long a run takes, or that the program won't crash.

**Checked on every run,** with a proof that no findings can skip the checks. If one fails, there's no
report.
- With just a diagnosis's boxes changed to its example values, the form passes every check. The
  search's "can't pass" is proved, but the values that it finds are only checked.
- If the search stops at `--max-sets`, one more set of the same size makes the form pass.
- The old checker, which reads the rules for itself, accepts each diagnosis's values too. It works
  out every check once, and for each diagnosis just those that failed or mention a changed box. That
  this gives the same answer as working them all out again is only tested.
- The old checker blames no verified box.
- Each common factor that the solver gets from the library's gcd divides the numbers that it came from.

**Only tested:**
- Reading the files and the options, and handing them to the search. Generated forms and rules read
  back as they were written, no kind of line break hides a line, and the old checker can read the
  rules that are accepted. A number with a thousands comma is refused wherever it stands.
- That the boxes shown as the old blame are the ones that the Python named, in its order.
- The report's words and numbers. For 600 drawn forms and limits, a test reads the printed report,
  puts its values into the form for the old checker, and checks each thing that it says.
- The words, marks and count of `--likeliest`. For 400 drawn forms and limits, its report and exit
  code are what a slow model works out from the full report, by making every slip in each entry.
- That the search finishes, and finds values when there are some. It's compared with trying every
  value on small forms, and with plain arithmetic on payslips that have rates and real amounts.
- That ordinary forms don't run out of steps: 300 drawn returns with three mistyped figures, two
  tables of tax brackets, 52 stubs with capped deductions whose verified totals disagree, and one typo
  where up to 1,000 rows or 52 terms share a box.
- That the steps bound the time of the search and the examples, on rules that are made to be too hard.
  They don't bound the old checker's.
- That thousands of tied sets on a large form take seconds.
- That a form with no diagnosis is told so, whichever limit stops the search, if `--max-steps` is
  enough to show just that.
- That example values, the old blame's and the search's, are the nearest to their entries unless the
  heading says that they may not be, and that ties are in the form's order. A single box's value is
  the nearest at any limit, and the larger of two that are as near.
- Exit codes 2 and 4, and the Python itself.
