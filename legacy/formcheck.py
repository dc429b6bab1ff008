"""The rule writers' old checker.

It evaluates sums and limits, written one to a line:

    income: total = wages + interest
    gift_cap: 2 * gifts <= total    # a comment
    medical: allowed = max(0, min(bills, 9000) - percent(7.5, total))

and explains failures by blaming the most-mentioned box.
"""

import operator
import re
from collections import Counter, namedtuple

# Each side is a sum, which is a list of (factor, operand) pairs. An operand is the name of a box, a
# Call, or None for a plain number.
Check = namedtuple("Check", "name left compare right")

# A min, max or percent. Its value is the function of its sums' totals.
Call = namedtuple("Call", "function sums")

_COMPARISONS = {"=": operator.eq, "<=": operator.le, ">=": operator.ge}
_CHECK = re.compile(r"(\w+):([^<>=]+)(<=|>=|=)([^<>=]+)")
_TERM = re.compile(r"([+-]?)(?:(?:(\d+)\*)?([A-Za-z]\w*)(\(?)|(\d+))")
_RATE = re.compile(r"(\d+)(?:\.(\d{1,4}))?,")
_MAX_DEPTH = 20


def parse_rules(text):
    """Returns the checks in a rules file. Raises ValueError for a line that isn't one."""
    checks = []
    for line in text.removeprefix("\ufeff").split("\n"):
        line = "".join(line.partition("#")[0].split())
        if not line:
            continue
        match = _CHECK.fullmatch(line)
        if not match:
            raise ValueError(f"not a check: {line}")
        name, left, symbol, right = match.groups()
        checks.append(Check(name, _parse_side(left), _COMPARISONS[symbol], _parse_side(right)))
    return checks


def _parse_side(text):
    terms, end = _parse_sum(text, 0, 0)
    if end < len(text):
        raise ValueError(f"not a term: {text[end:]}")
    return terms


def _parse_sum(text, at, depth):
    """Returns the sum that starts at `at`, inside `depth` calls, and where it ends."""
    terms = []
    while not terms or text.startswith(("+", "-"), at):
        match = _TERM.match(text, at)
        if not match:
            raise ValueError(f"not a term: {text[at:]}")
        sign, factor, operand, bracket, number = match.groups()
        at = match.end()
        if bracket:
            operand, at = _parse_call(operand, text, at, depth + 1)
        terms.append((int(sign + (factor or number or "1")), operand))
    return terms, at


def _parse_call(word, text, at, depth):
    """Returns the call whose opening bracket is just before `at`, and where it ends."""
    if depth > _MAX_DEPTH:
        raise ValueError(f"nested too deep: {text}")
    if word in ("min", "max"):
        function, endings = min if word == "min" else max, ",)"
    elif word == "percent" and (rate := _RATE.match(text, at)):
        function, endings, at = _percent(*rate.groups("")), ")", rate.end()
    else:
        raise ValueError(f"not a term: {word}({text[at:]}")
    sums = []
    for ending in endings:
        terms, at = _parse_sum(text, at, depth)
        if not text.startswith(ending, at):
            raise ValueError(f"{word} is missing a {ending} in {text}")
        sums.append(terms)
        at += 1
    return Call(function, sums), at


def _percent(whole, decimals):
    """Returns a function that takes this percentage, and rounds a half away from zero."""
    numerator, denominator = int(whole + decimals), 100 * 10 ** len(decimals)
    if numerator > 10 * denominator:
        raise ValueError(f"a rate above 1000: {whole}.{decimals}")

    def share(amount):
        size, rest = divmod(abs(amount) * numerator, denominator)
        if 2 * rest >= denominator:
            size += 1
        return -size if amount < 0 else size

    return share


def _total(terms, values):
    total = 0
    for factor, operand in terms:
        if operand is None:
            total += factor
        elif type(operand) is str:
            total += factor * values[operand]
        else:
            total += factor * operand.function(*(_total(inner, values) for inner in operand.sums))
    return total


def _boxes(terms):
    """Yields each box that's written anywhere in a sum."""
    for _, operand in terms:
        if type(operand) is str:
            yield operand
        elif operand is not None:
            for inner in operand.sums:
                yield from _boxes(inner)


def failed_checks(checks, values):
    """Returns the checks that fail, given a dict of each box's value."""
    return [
        check
        for check in checks
        if not check.compare(_total(check.left, values), _total(check.right, values))
    ]


def blame(checks, values, verified):
    """Blames the box in the most failures, sets those aside, and repeats until none is left.

    A tie goes to the box that comes first in `values`. Verified boxes are passed over.
    """
    position = {box: index for index, box in enumerate(values)}
    failures = [
        {box for box in _boxes(check.left + check.right) if box not in verified}
        for check in failed_checks(checks, values)
    ]
    blamed = []
    while mentions := Counter(box for boxes in failures for box in boxes):
        worst = min(mentions, key=lambda box: (-mentions[box], position[box]))
        blamed.append(worst)
        failures = [boxes for boxes in failures if worst not in boxes]
    return blamed
