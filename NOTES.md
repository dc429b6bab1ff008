# Notes

## Rules that must always hold
1. Every diagnosis comes with whole-number values that pass all the checks by exact arithmetic, and
   the old checker accepts them.
2. Those values change only the boxes that the diagnosis names.
3. A box that's marked verified is never blamed.
4. A form that already passes gets no diagnosis.
5. No form is called passing unless it was put to at least one check.
6. When the search calls a set the smallest, no smaller set can make the form pass. When it says that
   it's complete, no set of that size is missing, and when it says that nothing works, nothing does.
   That includes fixes that change which sum a `min` or `max` takes, or how a percentage rounds.
7. A search that stopped early, without showing that nothing works, is labeled UNFINISHED.
8. No rules can keep a search going past `--max-steps`. Work on `min`, `max` and `percent` counts.
   All the examples together take at most twice that, however many sets there are.
9. An example is the nearest to its entries, unless its heading says that nearer values may work. A
   single box's never says so, and a high enough `--max-steps` clears it.
10. The set that `--likeliest` shows is one that the search lists without it, with the same values,
    and none of those has more slips. The exit code doesn't depend on the option.

## Other rules
These are the ones that neither SPEC.md nor README.md gives.

### The files
- A line ends with LF or CR LF. A comment that runs on past any other kind of line break, such as CR
  alone, is refused.
- An invisible character in the rules is refused, unless it's in a comment or is the byte-order mark
  at the file's start.
- A name starts with an ASCII letter, and goes on with letters, digits and underscores. Case matters.
  A box that's entered twice is refused, and so are two checks with one name.
- A number in a file is plain digits, and has to fit in 64 bits. Sums and example values can be of any
  size, so an example beyond 64 bits can't be pasted into the form.
- A value may be negative, unless a check such as `tips >= 0` forbids it.
- A thousands comma is reported before any other mistake in its check. A rules file with no checks is
  refused after any other mistake, with `NAME: there are no checks`.

### The search
- Tied sets are listed in the form's order. If there are more than `--max-sets`, those listed are the
  first that were found.
- An example is the nearest within each group of its boxes that no check ties to the rest. Of two
  equally near values a box gets the larger, and the boxes get that choice in the order that they're
  shown. Finding a single box's value is part of its search's own steps, so a search that can't afford
  it is UNFINISHED. The other examples share one `--max-steps`, first the search's as they're listed
  and then the old blame's, and once those run low each still gets an equal share.

### The old blame
- The old module passes over verified boxes, and breaks a tie by the form's order. A failed check
  mentions each box that's written anywhere in it, once, even in the sum that a `min` or `max` didn't
  take. The boxes are shown in the order that they were blamed.
- The search for the old blame's values gets its own `--max-steps`, and the other limits don't apply
  to it. If it's unfinished, the exit code is 3, even when there is no diagnosis. If the old module
  blames no box, there's no such search.

### `--likeliest`
- If the search for sets is unfinished, the full report's two UNFINISHED lines follow the count, and
  a lone set is "The likeliest of 1 set." and not the only one.
- The old blame isn't shown, but if the search for its values is unfinished, a last line says so.
