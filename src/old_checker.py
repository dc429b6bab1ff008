"""The Python side of old_checker.stet."""

import formcheck


def _amounts(values):
    return {value.name: value.amount for value in values}


def failed_checks(rules, values):
    checks = formcheck.parse_rules(rules)
    return [check.name for check in formcheck.failed_checks(checks, _amounts(values))]


def blame(rules, values, verified):
    return formcheck.blame(formcheck.parse_rules(rules), _amounts(values), set(verified))
