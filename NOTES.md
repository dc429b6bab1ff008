# Notes

## Rules that must always hold
1. Every diagnosis comes with whole-number values that pass all the checks by exact arithmetic, and
   the old checker accepts them.
2. Those values change only the boxes that the diagnosis names.
3. A box that's marked verified is never blamed.
4. A form that already passes gets no diagnosis.
5. When the search calls a set the smallest, no smaller set can make the form pass. When it says that
   it's complete, no set of that size is missing, and when it says that nothing works, nothing does.
   That includes fixes that change which sum a `min` or `max` takes, or how a percentage rounds.
6. A search that stopped early, without showing that nothing works, is labeled UNFINISHED.
7. No form is called passing unless it was put to at least one check.
8. No rules can keep a search going past `--max-steps`. Work on `min`, `max` and `percent` counts.
   All the examples together take at most twice that, however many sets there are.
9. The set that `--likeliest` shows is one that the search lists without it, with the same values,
   and none of those has more slips. The option changes nothing but the report.
10. An example is the nearest, by the rules below, unless its heading says that nearer values may
    work. A single box's never says so, and a high enough `--max-steps` clears it.

## Other rules
- A line ends with LF or CR LF, as it does for the old module. A comment that runs on past any other
  kind of line break, such as CR alone, is refused.
- An invisible character in the rules is refused, unless it's in a comment or is the byte-order mark
  at the file's start.
- A name starts with an ASCII letter, and goes on with letters, digits and underscores. Case matters.
- A number in a file is plain digits, with no commas or cents, and has to fit in 64 bits. Sums and
  example values can be of any size, so an example beyond 64 bits can't be pasted into the form.
- `min` and `max` take exactly two sums. `percent` takes a rate from 0 to 1000, with up to four
  decimals, and one sum. It rounds by itself, with a half going away from zero. They nest 20 deep.
- Those three words are special only in lower case and before `(`.
- A rate counts as a number before a comma, so `percent(50,100)` is refused. A line's comma is
  reported before any other mistake in its check.
- A value may be negative, unless a check such as `tips >= 0` forbids it.
- A box that's entered twice is refused, and so are two checks with one name. A box that no check
  mentions is allowed.
- A rules file with no checks is refused with `NAME: there are no checks`. Any other refusal comes
  first.
- "Smallest" means fewest boxes. Larger sets aren't listed, and ties are in the form's order. If
  there are more than `--max-sets`, those listed are the first that were found.
- Where the boxes could take several values, the example's largest change is as small as it can be,
  and no box could be nearer its entry without another being farther. That goes for the old blame's
  too. It also holds within each group of a set's boxes that no check ties to the rest.
- The examples share their own `--max-steps` for this. The search's go first, in the order that
  they're listed, and then the old blame's. Once those steps run low, each still gets an equal share.
  An example that runs out changes no exit code, and adds no UNFINISHED line.
- For a single box the example is always the nearest, over all the ranges that work. So finding it
  is part of the search's own steps, and a search that can't afford it is UNFINISHED.
- Of two equally near values for a box, the example has the larger. In a set of several, the boxes
  get that choice in the order that they're shown.
- legacy/formcheck.py is the old module, and it has no time limit.
- The old module passes over verified boxes, and breaks a tie by the form's order. If it blames a box
  that needn't change, that box's example is marked "as entered".
- To the old module, a failed check mentions each box that's written anywhere in it, once, even in
  the sum that a `min` or `max` didn't take.
- The old blame is shown in the order that the old module blamed.
- An old blame with no passing values is shown as "Not a diagnosis", with its boxes and no values.
- The search for the old blame's values gets its own `--max-steps`, and the other limits don't apply
  to it. If the old module blames no box, there's no such search, so it's never unfinished.
- If a limit stops the search with no set found, whether anything at all can work is a question with
  its own `--max-steps`. If those show that nothing does, the search's section is "Complete: there
  is no diagnosis". Otherwise it's UNFINISHED, at the limit that stopped the search.
- If the old blame's search is unfinished, the exit code is 3, even when there is no diagnosis.
- If no change to unverified boxes can work, the report names some checks that can't all pass. They
  may not be the fewest that can't.
- With `--likeliest`, of the sets with the most slips, the one that's listed first is shown. With no
  set to choose, the report is the full one.
- A slip is one digit changed, added or dropped, two neighboring digits swapped, or the minus sign
  added or dropped. It goes by the numbers as they're printed, with no leading zeros. So 105 for 5
  isn't a slip, and nor is -5 for 0 or for 15.
- If the search for sets is unfinished, `--likeliest` chooses among those that were found, and the
  full report's two UNFINISHED lines follow the count. It says "The only set this small." only if that
  search is complete, and otherwise "The likeliest of 1 set."
- `--likeliest` doesn't show the old blame. But if the search for its values is unfinished, the exit
  code is still 3, so a last line says UNFINISHED and why.
