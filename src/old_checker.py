"""The Python side of old_checker.stet."""

import sys
from collections import defaultdict

import formcheck
from stet import Question

# The reader has checked that each number fits in 64 bits, but it allows any count of leading zeros.
sys.set_int_max_str_digits(0)


def answer(rules, values, question):
    checks, amounts = formcheck.parse_rules(rules), _amounts(values)
    match question:
        case Question.failed_checks:
            return [_failed_names(checks, amounts)]
        case Question.failed_after_each(examples):
            return _failed_after_each(checks, amounts, examples)
        case Question.blame(verified):
            return [formcheck.blame(checks, amounts, set(verified))]


def _amounts(values):
    return {value.name: value.amount for value in values}


def _failed_names(checks, amounts):
    return [check.name for check in formcheck.failed_checks(checks, amounts)]


def _failed_after_each(checks, amounts, examples):
    failing, mentioning = set(), defaultdict(set)
    for index, check in enumerate(checks):
        if formcheck.failed_checks([check], amounts):
            failing.add(index)
        # The old module has no public way to list a check's boxes, and it isn't ours to change.
        # Its private one is what its own blame goes by, and a copy here could drift from that.
        for box in formcheck._boxes(check.left + check.right):
            mentioning[box].add(index)

    answers = []
    for changes in map(_amounts, examples):
        # Any other check passes as entered, and has none of these boxes written in it.
        affected = sorted(failing.union(*(mentioning[box] for box in changes)))
        entered = {box: amounts[box] for box in changes}
        amounts.update(changes)
        answers.append(_failed_names([checks[index] for index in affected], amounts))
        amounts.update(entered)
    return answers
