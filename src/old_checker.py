"""The Python side of old_checker.stet."""

import sys

import formcheck

# The reader has checked that each number fits in 64 bits, but it allows any count of leading zeros.
sys.set_int_max_str_digits(0)


def _amounts(values):
    return {value.name: value.amount for value in values}


def failed_checks(rules, values):
    checks = formcheck.parse_rules(rules)
    return [check.name for check in formcheck.failed_checks(checks, _amounts(values))]


def blame(rules, values, verified):
    return formcheck.blame(formcheck.parse_rules(rules), _amounts(values), set(verified))
