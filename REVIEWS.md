# Reviews

## 2027-01-09, of 9bb3aa2

One bug was found, and it's about time. No wrong diagnosis was found.

### Bug: `--likeliest` takes minutes on a large form with many tied sets
The input is a payroll of 6,000 rows, in which six have the same swapped digits in their pay:

    seq 6000 | sed 's/.*/c&: net& = pay& - tax& - dues&/' > rules
    seq 6000 | sed 's/.*/pay& = 41250\ntax& = 4817\ndues& = 312\nnet& = 36121/' |
      sed -E 's/^(pay[1-6] =) 41250/\1 14250/' > form
    tmp/main rules form --likeliest --max-sets 5000

- **Right:** the six `pay` boxes and `The likeliest of 4,096 sets.`, in seconds. At the default
  `--max-sets` this form takes 1 second and stops at that limit, and README.md then says to raise it.
  The same 4,096 sets take half a second on a form of just those six rows. `--max-steps` is the
  default, which README.md says takes "a second or two at most" for each search and bounds the time.
- **Seen:** the right eight lines, after 3 minutes 18 seconds with no output. 3,000 rows took 94
  seconds, and 500 rows took 15.

### For the owner to decide
These are as the ticket, README.md or NOTES.md says, but could hurt a user.
- **Raising `--max-sets` can make the examples worse, with no mark.** Take `t = percent(12, a) +
  percent(22, b)`, `a <= 50000` and `b <= 50000`, with `t = 7000 verified`, `a = 90000` and
  `b = 80000`. Add five failing checks of five other boxes each, and give `--max-boxes 7`. The example
  has `a = 27062`, `b = 17061`. With `--max-sets 5000 --max-steps 100000000`, the same set has
  `a = -33321`, `b = 49997`. `--likeliest` counts its slips from these values.
- **`--likeliest` can miss a slip where a range of values works,** since it looks only at the nearest.
  For `tax = percent(6.2, pay)` with `tax = 2558` and then `pay = 14260`, a true pay of 41260 is one
  swap away. But the example is 41250, which isn't a slip, so it blames `tax`.
- **A thousands comma can pass a wrong form,** if a `min` or `max` also lacks its second sum.
  `ded = min(state + 10,000)` is read as the smaller of `state + 10` and 0, so `ded = 0` passes.
- **A rules file that's cut short at a line's end goes unnoticed,** since a box needn't be in any
  check. The report of a passing form doesn't say how many checks it was put to.
- **The old module has no time limit.** 10,000 separate failed checks took 15 seconds.
- **One percentage taken many times can use up the steps.** A verified total of 24 terms like
  `percent(6.2, pay + 37)`, with `pay` mistyped, ends UNFINISHED with no set. With 12 terms it's found.

### What was tried
- 12,000 random forms of 2 to 5 boxes with nested `min`, `max` and `percent`, against a separate
  evaluator: whether the form passes, each example, its nearness, missed sets of one or two boxes
  with values near their entries, and the exact `--likeliest` report. All agreed, but for 21 that
  were labeled UNFINISHED.
- 4,000 fillings of examples/return.rules with one to five slips, some in verified boxes. None ran out
  of steps, and no finished search missed the true set when it was among the smallest.
- About 80 odd files and options: signs, leading zeros, 64-bit edges, rates, Unicode blanks, line
  breaks, byte-order marks and other encodings.
- Files that were doubled, swapped, cut short, linked or piped, a full disk, and a missing main.foreign.
- Sums, chains and caps of 1,000 and 10,000 boxes, and loan tables of up to 360 months.

## 2027-01-09, a second review, of 09fbb13

No new bug was found. The code is the same as in the review above, so its bug is still open.

### For the owner to decide
NOTES.md allows the first of these, and the second is labeled UNFINISHED, but they could hurt a user.
- **A form of five boxes can get a wild example at the default limits, with no mark.** The rules are:

      x: p = percent(33.3333, a) + percent(33.3333, b)
      y: q = percent(41.6667, a) + percent(41.6667, b)
      z: total = a + b

  Enter `a = 442328` and `b = 304144`, with `p = 248794`, `q = 310992` and `total = 746380` verified.
  The report is "Complete" in 0.2 seconds, with `a = 1384566` and `b = -638186`. But `a = 442283` and
  `b = 304097` pass, each within 50 of its entry. No `--max-steps` helps, since the examples' steps
  stop at 10 million. A scratch copy without that cap gave the near values in 0.6 seconds. Of 416 such
  forms with a rate of 33.3333, 11 had an example that wasn't the nearest. None was seen in 784 whose
  rates had at most two decimals.
- **One typo in a box that a few hundred rows share isn't found.** Take 200 checks like
  `tax1 = percent(20, max(0, pay1 - allowance))`, with pays of 15100, 15200 and so on, and taxes that
  are right for an allowance of 12570. Enter `allowance = 21570`. Both searches stop at `--max-steps`
  with no values, though the old module names the right box. It's found with 100 rows. With 1,000, a
  hundred times the default steps aren't enough. README.md's list of where steps run out doesn't have
  this case, since each check has just one percentage.

### What was tried
- 4,500 forms of 13 realistic kinds, such as payrolls, VAT, credits, partners' shares, depreciation,
  carried losses, grids and ledgers. Each had one to four slips, some in verified boxes. Every example
  passed a separate evaluator and spared the verified boxes. 11 ran out of steps, and said so. On 1,040
  more, the old blame's boxes and their order were those that legacy/formcheck.py gives by itself.
- 5,000 random forms of 6 to 14 boxes, built from a known answer, with amounts up to 10^15. None
  crashed or missed that answer when it was among the smallest. Shuffling both files changed no
  complete list, and at random limits `--likeliest` exited with 3 just when it said UNFINISHED. Each
  full report was the same as that of 342c047, from before `--likeliest`.
- README.md's costs. 6,000 fillings of examples/return.rules with three slips never needed more than
  a tenth of the default steps. Eight kinds of form of 10 to 3,000 rows each took under a second and
  240 MB. At a hundred times the default steps, the worst of 12 took 74 seconds and 3.8 GB.
- A payroll of 400,000 rows with one typo, which got its four sets in 51 seconds.
- An empty environment, hostile Python settings and modules, closed streams, a deleted folder, the
  program run through a link, 16 runs at once, and NUL in comments. Killing the program while the old
  module was busy left nothing running.
