# Which Box Is Wrong

One mistyped figure on a tax form can make half a dozen of the form's checks fail, and none of them
says which figure is wrong. This command finds the fewest figures that could be to blame, and shows
values for them that would make the whole form pass.

- A **box** is one named figure on the form, such as `wages`. Its **entry** is the whole number that
  was typed into it.
- A **check** is a sum or a limit that the boxes have to meet, such as
  `total_income = wages + interest`.
- A **verified** box is one that you know is right, perhaps because you've compared it with a
  payslip. It's never blamed.
- A **diagnosis** is a set of boxes that could be changed to pass every check. Each comes with an
  **example** of values that do.

The command replaces the blaming in an older Python module, legacy/formcheck.py, which picks whichever
box is mentioned in the most failures. The report calls that module the old checker, and shows its
answer too.

## Diagnosing a form

Building needs Stet, Python 3.11 or later and a C compiler. The command takes a file of checks and
then a file of entries. If you move the program, keep tmp/main.foreign beside it.

    stet build
    tmp/main examples/income.rules examples/typo.form

```text
The form fails 4 of 9 checks:
  w2_total: needs 25000 = 52000
  income: needs 52300 = 25300
  earned: needs 53200 = 26200
  adjusted: needs 47000 = 47900

Old checker, by the most-mentioned box:
  Not a diagnosis: it blames wages, tips,
  but no values for just those boxes pass every check.

Search, for the smallest sets:
  Blame wages, retirement. For example:
    wages = 52000  # was 25000
    retirement = 6500  # was 5600
  Complete: found 1 set of 2 boxes. No other set this small works.
```

### Reading the report

If the form passes every check, the report just says so. Otherwise it has three parts.

1. The first lists each failed check, with what its two sides come to.
2. The second has the boxes that the old checker blames. They get an example if there is one, in which
   a box that needn't change is marked `as entered`. Here there is none, so they're "Not a diagnosis".
3. The third lists the diagnoses that have the fewest boxes. Here, look at `wages` and `retirement`.

The third part ends in one of three ways.
- `Complete: found …` means that every smallest set is listed.
- `Complete: there is no diagnosis.` means that no change to the unverified boxes can work, as when two
  verified totals disagree. It names some checks that can't all pass, which may not be the fewest.
- `UNFINISHED` means that the search stopped at one of its [limits](#limits). It says which, and what's
  known so far.

An example isn't always the true figure, since many values may work. It's the nearest to the entries:
its largest change is as small as it can be, and no box could be nearer without another being farther.

| Exit code | Meaning |
|-|-|
| 0 | The form passes. |
| 1 | The form fails, and the search finished. |
| 2 | An option or a file is wrong, or main.foreign is missing. |
| 3 | The form fails, and a search is unfinished. |
| 4 | The old checker broke down or disagreed, or the report couldn't be written. |
| 101 | The program found a bug in itself. |

### Choosing among tied sets

When several sets are equally small, `--likeliest` says where to look first. It takes no value, and
can go with any other option. In this return of 50 boxes, either `interest` or `dividends` could be
wrong, but only one of them by a slip of the keys.

    tmp/main examples/return.rules examples/return.form --likeliest

```text
Blame dividends. For example:
  dividends = 1840  # was 1480, a slip
The likeliest of 2 sets.
```

In place of the full report, it gives the listed set that has the most slips, or the first of those
that have as many. A box's change is a slip if its entry and its example, as they're printed with no
leading zeros, differ in just one of these ways:
- One digit is changed, added or dropped.
- Two neighboring digits are swapped.
- The minus sign is added or dropped.

If no other set is as small, the last line is `The only set this small.` If a search is unfinished,
`UNFINISHED` lines follow the count. If there's no set to choose, the report is the full one.

## Writing the two files

The rules file has a named check on each line, and needs at least one. A check compares two sums by
`=`, `<=` or `>=`, and a sum adds and subtracts boxes, whole numbers and whole multiples of boxes. In
either file, `#` starts a comment.

    income:   total_income = wages + interest
    gift_cap: 2 * gifts <= total_income - 100   # a comment

The form has an entry on each line, and needs one for every box that the checks mention.

    wages = 25000
    interest = 300 verified
    total_income = 52300
    gifts = 400

In a check, three more terms can stand wherever a box can, and they nest up to 20 deep.

    salt:    taxes_paid = min(state_tax + property_tax, 10000)
    medical: allowed = max(0, bills - percent(7.5, agi))

| Term | Value |
|-|-|
| `min(SUM, SUM)` | This is the smaller of exactly two sums. |
| `max(SUM, SUM)` | This is the larger of exactly two sums. |
| `percent(RATE, SUM)` | This is that percentage of the sum, rounded by itself to the nearest whole number. A half goes away from zero, so 2.5 is 3 and -2.5 is -3. |

A rate is from 0 to 1000, with no sign and up to four decimals, as in `50` or `7.65`. No other number
can have decimals, and brackets can't stand by themselves. The three words are special only in lower
case and before `(`, so boxes and checks can have those names.

A comma that has a number or a rate directly before it and exactly three digits directly after it is
refused, since it could be a thousands comma. So write `10000`, and put a blank in
`max(0, 100 - used)` and `percent(50, 100)`.

## Limits

**The search is bounded** by three options. If it stops at one, you can raise that and try again.

| Option | Default | What it limits |
|-|-|-|
| `--max-boxes N` | 6 | It limits the size of a set, and can be up to 1,000. |
| `--max-sets N` | 20 | It limits how many equally small sets are listed. |
| `--max-steps N` | 10000000 | It limits the work of each search. The default takes a second or two at most, and up to 800 MB on a huge form. |

If the search stops with no set found, it gets `--max-steps` more to see whether anything at all can
work. If those show that nothing can, the report says that there is no diagnosis. Otherwise it's
`UNFINISHED`, at the limit that stopped the search.

**Some forms run out of steps.** A return of 50 boxes with three mistyped figures takes less than a
tenth of the default. One typo is found even in a box that thousands of rows share, or under hundreds
of percentages. But the steps can run out where:
- several boxes have to change together to fit many roundings, or rates with many decimals
- a box that hundreds of rows or dozens of percentages share has to change along with another box
- a box's dozens of percentages cancel out, so that only their roundings decide a check
- one check has about 10,000 or more terms of one box
- showing that nothing works means adding up dozens of separate roundings or floors
- there are very many sets to try, or hundreds that each affect a check of thousands of boxes
- a set has many boxes that many limits tie together

**An example of several boxes may not be the nearest.** The examples get steps of their own, up to
twice `--max-steps` in all. If those run out, the values still pass, but the heading says so:

    Blame a, b. For example, though nearer values may work:

That doesn't make the report `UNFINISHED` or change the exit code, and a high enough `--max-steps`
clears it.

**`--likeliest` can miss a slip.** It can't choose a set that wasn't found, so if the search stops at
`--max-sets`, raise that. It also looks only at the nearest value, where a range of values may work.
Take `tax = percent(6.2, pay)`, with `tax = 2558` and `pay = 14260`. A pay of 41260 works and is one
swap away, but the example is 41250, which isn't a slip.

**A rules file that's cut short at a line's end goes unnoticed,** since a box needn't be in any check.
The report of a passing form doesn't say how many checks it was put to.

**The old checker has no time limit,** and the options don't bound it. A form with 10,000 separate
failed checks took it 15 seconds.

## How sure it is

Each promise below is backed in one of three ways.
- **Proved** means that it holds for every form, with or without `min`, `max` and `percent`, and for
  whole numbers of any size.
- **Checked on every run** means that the program tests it, and prints no report if the test fails.
  It's proved that no findings can skip those tests.
- **Only tested** means that it held in the cases that the tests try.

The proofs start from the form and the limits that the search is handed, and end at what it finds and
which set is chosen. Except for the word `UNFINISHED`, they don't cover how that's worded. They're
about runs that print a report, so they don't say that the search will get anywhere within its steps,
how long a run takes, or that the program won't crash.

### Whether the form passes

**Proved:** A form that passes every check gets no diagnosis, and one that fails any is never called
passing. Nor is one that was put to no check. Whether a check passes is worked out exactly. A
percentage is never more than a half from the true one, and a half goes away from zero.

**Only tested:** The files and the options are read rightly and handed to the search. Generated forms
and rules read back as they were written, no kind of line break hides a line, and the old checker can
read the rules that are accepted. A number with a thousands comma is refused wherever it stands.

### That a diagnosis works

**Proved:** The search never blames a verified box. The old blame's values are for exactly the boxes
that it blamed, and if it's "Not a diagnosis", no values for just those boxes pass.

**Checked on every run:** With just a diagnosis's boxes changed to its example values, the form passes
every check. The old checker, which reads the rules for itself, accepts those values too. It blames no
verified box.

**Only tested:** For each example, the old checker works out just the checks that failed or mention a
changed box, and this gives the same answer as working them all out again. The boxes shown as the old
blame are the ones that the Python named, in its order. The Python itself is only tested too.

### That no better diagnosis is missed

**Proved:**
- No set that's smaller than the search's can make the form pass, even if the search is unfinished.
  Its sets all have the size that it gives, and none is listed twice.
- A complete list misses no set of that size. So a list that was cut short, at any limit, is never
  called complete.
- If there's no diagnosis, then one of the named checks fails whatever the unverified boxes hold.

**Checked on every run:** Each common factor that the solver gets from the library's gcd divides the
numbers that it came from. The proofs above rely on that.

**Only tested:**
- The search finishes, and finds values when there are some. It's compared with trying every value on
  small forms, and with plain arithmetic on payslips that have rates and real amounts.
- Ordinary forms don't run out of steps. The tests have 300 drawn returns with three mistyped figures,
  two tables of tax brackets, 52 stubs with capped deductions whose verified totals disagree, and one
  typo where up to 1,000 rows or 52 terms share a box.
- A form with no diagnosis is told so, whichever limit stops the search, if `--max-steps` is enough to
  show just that.

### That a search stops, and says so

**Proved:**
- A search that runs out of steps is marked unfinished. The one exception is a search that has found
  no set, and then shows that there is no diagnosis.
- If the search stops at `--max-boxes`, no set of up to that many boxes works. If it stops at
  `--max-sets`, it has listed that many.
- A report with an unfinished search has the word `UNFINISHED`, and exits with 3. Any other report
  exits with 0 if the form passes, and 1 if it fails.

**Checked on every run:** If the search stops at `--max-sets`, one more set of the same size makes the
form pass.

**Only tested:** The steps bound the time of the search and the examples, on rules that are made to be
too hard. Thousands of tied sets on a large form take seconds.

### That an example is the nearest

**Proved:** A single box's example is never marked as one that could be nearer.

**Only tested:** An example, the old blame's or the search's, is the nearest to its entries unless its
heading says that it may not be. A single box's value is the nearest at any limit, and the larger of
two that are as near.

### That `--likeliest` chooses well

**Proved:** It shows one of the search's sets, none of them has more slips, and each one before it has
fewer. With no set to choose, the report is the full one. Two strings of digits count as a slip just
when one digit is changed, added or dropped, or two neighbors are swapped.

**Only tested:** Counting each set's slips is only tested, along with getting the digits from the
numbers, and the minus sign. So are the words, marks and count that it prints. For 400 drawn forms and
limits, its report and exit code are what a slow model works out from the full report, by making every
slip in each entry.

### That the report says what was found

**Only tested:** For 600 drawn forms and limits, a test reads the printed report, puts its values into
the form for the old checker, and checks its words and numbers, and that ties are in the form's order.
Exit codes 2 and 4 are only tested too.

## Working on it

NOTES.md has the rules that must always hold, and the finer ones that this page leaves out. Before a
change lands, it has to pass `stet prove --thorough` and `stet test --thorough --scripts`.

- src/main.stet reads the files with `reading`, gets the findings from `diagnosis`, and prints them
  with `report`.
- `search` chooses the sets to try. For each, `repair` asks the solver about the checks, which
  `conditions` has translated, and `recheck` tries any values on the form itself.
- `examples` and `nearest` bring those values near the entries, and `old_checker` calls the Python.
- The longer proofs are in src/proofs/. Each module's tests are beside it, those of the whole command
  are in src/command/ by subject, and the scripts in test/ run the built program.
