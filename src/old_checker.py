"""The Python side of old_checker.stet."""

import sys
from collections import defaultdict

import formcheck

# The reader has checked that each number fits in 64 bits, but it allows any count of leading zeros.
sys.set_int_max_str_digits(0)


def _amounts(values):
    return {value.name: value.amount for value in values}


def failed_checks(rules, values):
    checks = formcheck.parse_rules(rules)
    return [check.name for check in formcheck.failed_checks(checks, _amounts(values))]


def failed_after_each(rules, values, examples):
    checks, amounts = formcheck.parse_rules(rules), _amounts(values)
    failing, mentioning = set(), defaultdict(set)
    for index, check in enumerate(checks):
        if formcheck.failed_checks([check], amounts):
            failing.add(index)
        # The old module has no public way to list a check's boxes, and it isn't ours to change.
        # Its private one is what its own blame goes by, and a copy here could drift from that.
        for box in formcheck._boxes(check.left + check.right):
            mentioning[box].add(index)

    answers = []
    for changes in map(_amounts, examples):
        # Any other check passes as entered, and has none of these boxes written in it.
        affected = sorted(failing.union(*(mentioning[box] for box in changes)))
        entered = {box: amounts[box] for box in changes}
        amounts.update(changes)
        failed = formcheck.failed_checks([checks[index] for index in affected], amounts)
        answers.append([check.name for check in failed])
        amounts.update(entered)
    return answers


def blame(rules, values, verified):
    return formcheck.blame(formcheck.parse_rules(rules), _amounts(values), set(verified))
