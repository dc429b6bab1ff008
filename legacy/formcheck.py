"""The rule writers' old checker.

It evaluates sums and limits, written one to a line:

    income: total = wages + interest
    gift_cap: 2 * gifts <= total    # a comment

and explains failures by blaming the most-mentioned box.
"""

import operator
import re
from collections import Counter, namedtuple

# Each side is a list of (factor, box) pairs, where the box of a plain number is None.
Check = namedtuple("Check", "name left compare right")

_COMPARISONS = {"=": operator.eq, "<=": operator.le, ">=": operator.ge}
_CHECK = re.compile(r"(\w+):([^<>=]+)(<=|>=|=)([^<>=]+)")
_TERM = re.compile(r"([+-]?)(?:(?:(\d+)\*)?([A-Za-z]\w*)|(\d+))")


def parse_rules(text):
    """Returns the checks in a rules file. Raises ValueError for a line that isn't one."""
    checks = []
    for line in text.removeprefix("\ufeff").split("\n"):
        line = "".join(line.partition("#")[0].split())
        if not line:
            continue
        match = _CHECK.fullmatch(line)
        if not match:
            raise ValueError(f"not a check: {line}")
        name, left, symbol, right = match.groups()
        checks.append(Check(name, _parse_side(left), _COMPARISONS[symbol], _parse_side(right)))
    return checks


def _parse_side(text):
    terms = []
    for part in re.split(r"(?<=.)(?=[+-])", text):
        match = _TERM.fullmatch(part)
        if not match:
            raise ValueError(f"not a term: {part}")
        sign, factor, box, number = match.groups()
        terms.append((int(sign + (factor or number or "1")), box))
    return terms


def _total(terms, values):
    return sum(factor if box is None else factor * values[box] for factor, box in terms)


def failed_checks(checks, values):
    """Returns the checks that fail, given a dict of each box's value."""
    return [
        check
        for check in checks
        if not check.compare(_total(check.left, values), _total(check.right, values))
    ]


def blame(checks, values, verified):
    """Blames the box in the most failures, sets those aside, and repeats until none is left.

    A tie goes to the box that comes first in `values`. Verified boxes are passed over.
    """
    position = {box: index for index, box in enumerate(values)}
    failures = [
        {box for _, box in check.left + check.right if box is not None and box not in verified}
        for check in failed_checks(checks, values)
    ]
    blamed = []
    while mentions := Counter(box for boxes in failures for box in boxes):
        worst = min(mentions, key=lambda box: (-mentions[box], position[box]))
        blamed.append(worst)
        failures = [boxes for boxes in failures if worst not in boxes]
    return blamed
