#!/usr/bin/env python3
"""Runs the built program, $PROGRAM, on a very large form, and on forms that are too hard for it."""

import os
import random
import re
import subprocess
import time


def run(rules, amounts, verified=(), options=()):
    """Returns the exit code and the whole report."""
    with open("rules", "w") as file:
        file.writelines(f"c{index}: {rule}\n" for index, rule in enumerate(rules))
    with open("form", "w") as file:
        for box, amount in amounts.items():
            file.write(f"{box} = {amount}{' verified' if box in verified else ''}\n")
    command = [os.environ["PROGRAM"], "rules", "form", *options]
    done = subprocess.run(command, capture_output=True, text=True, timeout=50)
    assert done.stderr == "", done.stderr
    return done.returncode, done.stdout


def search(rules, amounts, verified=(), options=()):
    """Returns the exit code and just the search's section of the full report."""
    code, report = run(rules, amounts, verified, options)
    return code, report.partition("Search, for the smallest sets:\n")[2]


def typos_in_a_large_grid():
    """Each of 10,000 cells is in a row's total and a column's, so six typos have one explanation."""
    rng = random.Random(1)
    side = range(100)
    amounts = {f"r{row}c{column}": rng.randrange(100_000) for row in side for column in side}
    rules = [f"{cell} >= 0" for cell in amounts]
    totals = {f"row{row}": [f"r{row}c{column}" for column in side] for row in side}
    totals |= {f"column{column}": [f"r{row}c{column}" for row in side] for column in side}
    for total, cells in totals.items():
        amounts[total] = sum(amounts[cell] for cell in cells)
        rules.append(f"{total} = {' + '.join(cells)}")

    truth = {f"r{7 * index}c{11 * index}": None for index in range(6)}
    for index, cell in enumerate(truth):
        truth[cell] = amounts[cell]
        amounts[cell] += 10**index

    code, report = search(rules, amounts)
    assert code == 1 and "Complete: found 1 set of 6 boxes" in report, report
    assert {box: int(value) for box, value in re.findall(r"(\w+) = (\d+)", report)} == truth, report


def verified_totals_that_disagree():
    """The search runs out of steps before it has tried each of these 10,000 boxes alone."""
    stubs = {f"stub{index}": 9 for index in range(10_000)}
    totals = {"year_pay": 90_000, "w2_wages": 90_500}
    rules = [f"{total} = {' + '.join(stubs)}" for total in totals]
    rules += [f"{stub} >= 0" for stub in stubs]
    code, report = search(rules, stubs | totals, verified=totals)
    assert code == 1 and report.endswith("one of these checks fails: c0, c1.\n"), report


def too_many_sets_to_try():
    """This is the vertex cover problem, on a graph with 200 nodes."""
    rng = random.Random(2)
    amounts = {f"b{index}": 0 for index in range(200)}
    rules = ["{} + {} >= 1".format(*rng.sample(list(amounts), 2)) for _ in range(1000)]
    code, report = search(rules, amounts, options=["--max-boxes", "1000"])
    assert code == 3 and "UNFINISHED: the search stopped at --max-steps" in report, report


def too_many_limits_to_solve():
    """Removing one box from these squares the number of conditions."""
    rng = random.Random(3)
    amounts = {f"b{index}": 0 for index in range(12)}
    rules = [
        " ".join(f"{rng.choice('+-')} {rng.randrange(2, 10**9)} * {box}" for box in amounts)
        for _ in range(60)
    ]
    code, report = search([f"0 {rule} >= 1" for rule in rules], amounts)
    assert code == 3 and "UNFINISHED: the search stopped at --max-steps" in report, report


def capped_totals_that_disagree():
    """Each of 10,000 caps is written out in both totals."""
    stubs = {f"stub{index}": 9 for index in range(10_000)}
    totals = {"year_pay": 50_000, "w2_wages": 50_500}
    rules = [f"{total} = {' + '.join(f'min({stub}, 5)' for stub in stubs)}" for total in totals]
    code, report = search(rules, stubs | totals, verified=totals)
    assert code == 1 and report.endswith("one of these checks fails: c0, c1.\n"), report


def too_many_terms_of_one_box():
    """One box is in 20,000 terms of one check."""
    terms = " + ".join(f"percent(7.5, min(x, {index}))" for index in range(10_000))
    code, report = search([f"{terms} = 3000001"], {"x": 0})
    assert code == 3 and "UNFINISHED: the search stopped at --max-steps" in report, report


def too_many_signs_to_try():
    """60 boxes need signs that make them add up to 2."""
    rng = random.Random(4)
    amounts = {f"b{index}": 0 for index in range(60)}
    rules = [f"max({box}, -{box}) = {2 * rng.randrange(10**18)}" for box in amounts]
    rules.append(f"{' + '.join(amounts)} = 2")
    code, report = search(rules, amounts, options=["--max-boxes", "60"])
    assert code == 3 and "UNFINISHED: the search stopped at --max-steps" in report, report


def huge_factors_nested_twenty_deep():
    term = "x"
    for _ in range(10):
        term = f"9223372036854775807 * percent(1000, max({term}, 0))"
    code, report = search([f"y = {term}"], {"x": 1, "y": 0})
    assert code == 1 and "x = 0  # was 1" in report, report
    assert f"y = {92233720368547758070**10}  # was 0" in report, report


def likeliest_of_a_thousand_sets():
    """Any of these boxes could make up the total, but only the last by swapping two digits."""
    amounts = {f"b{index}": 99_990 for index in range(999)} | {"b999": 14_250}
    total = sum(amounts.values()) + 27_000
    options = ["--likeliest", "--max-sets", "1000", "--max-steps", "100000000"]
    code, report = run([f"{' + '.join(amounts)} = {total}"], amounts, options=options)
    assert code == 1 and report.splitlines() == [
        "Blame b999. For example:",
        "  b999 = 41250  # was 14250, a slip",
        "The likeliest of 1,000 sets.",
    ], report


def payroll(rows, typos):
    """Any of a row's four boxes could explain its typo."""
    rules = [f"net{row} = pay{row} - tax{row} - dues{row}" for row in range(rows)]
    amounts = {}
    for row in range(rows):
        pay = 14250 if row < typos else 41250
        amounts |= {f"pay{row}": pay, f"tax{row}": 4817, f"dues{row}": 312, f"net{row}": 36121}
    return rules, amounts


def many_ties_on_a_large_form():
    rules, amounts = payroll(6000, typos=6)
    code, report = run(rules, amounts, options=["--likeliest", "--max-sets", "5000"])
    assert code == 1 and report.splitlines() == [
        "Blame pay0, pay1, pay2, pay3, pay4, pay5. For example:",
        *(f"  pay{row} = 41250  # was 14250, a slip" for row in range(6)),
        "The likeliest of 4,096 sets.",
    ], report

    code, report = search(rules, amounts, options=["--max-sets", "5000"])
    assert code == 1 and report.count("For example:") == 4096, report[-500:]


def seconds_to_list(rules, amounts, sets):
    start = time.monotonic()
    _, report = search(rules, amounts, options=["--max-boxes", "10", "--max-sets", str(sets)])
    assert report.count("For example") == sets, report[-500:]
    return time.monotonic() - start


def checks_that_a_set_leaves_alone_cost_it_nothing():
    """Many sets and many checks cost about what each does alone, and not their product."""
    kinds = [
        (["a# = b# + c#"], 7, {"a": 9, "b": 1, "c": 2}),
        (["a# <= b#", "b# >= 0"], 10, {"a": 9, "b": 1}),
        (["a# = percent(50, max(0, b# - c#))"], 7, {"a": 9, "b": 8, "c": 2}),
    ]
    for lines, rows, wrong in kinds:
        rules = [line.replace("#", str(row)) for row in range(rows) for line in lines]
        amounts = {f"{box}{row}": wrong[box] for row in range(rows) for box in wrong}
        more_rules = [line.replace("#", f"_{row}") for row in range(5000) for line in lines]
        more_amounts = {f"{box}_{row}": 0 for row in range(5000) for box in wrong}
        large = (rules + more_rules, amounts | more_amounts)
        apart = seconds_to_list(rules, amounts, 1000) + seconds_to_list(*large, 1)
        together = seconds_to_list(*large, 1000)
        assert together < 1 + 5 * apart, (lines, apart, together)


def allowance_that_many_rows_share():
    rows = range(20_000)
    rules = [f"tax{row} = percent(20, max(0, pay{row} - allowance))" for row in rows]
    amounts = {"allowance": 21570}
    for row in rows:
        amounts |= {f"pay{row}": 15_000 + 100 * row, f"tax{row}": 486 + 20 * row}
    code, report = search(rules, amounts)
    assert code == 1 and "allowance = 12572  # was 21570" in report, report


def roundings_that_never_add_up():
    """The sum is even wherever x is, but no stretch of its values can be ruled out."""
    terms = " + ".join(f"2 * percent(50, x + {index}) - x" for index in range(500))
    code, report = search([f"{terms} = 124751"], {"x": 0})
    assert code == 3 and "UNFINISHED: the search stopped at --max-steps" in report, report


def too_many_hard_examples():
    """Each of 1,250 sets has two boxes whose nearest values take more than the default steps."""
    shares = [" + ".join(f"percent({rate}, {box})" for box in "abc") for rate in (16.6667, 41.6667)]
    rules = [f"{shares[0]} = 1136154", f"{shares[1]} = 2840380", "a + b + c = 6816908"]
    amounts = {"a": 6224759, "b": 573330, "c": 20850}
    for row in range(4):
        boxes = {f"r{row}c{column}": 10 for column in range(5)}
        rules.append(f"{' + '.join(boxes)} = 60")
        amounts |= boxes
    code, report = search(rules, amounts, options=["--max-sets", "5000"])
    assert code == 1 and "Complete: found 1,250 sets" in report, report[-500:]
    assert "though nearer values may work" in report, report[-500:]


typos_in_a_large_grid()
verified_totals_that_disagree()
too_many_sets_to_try()
too_many_limits_to_solve()
capped_totals_that_disagree()
too_many_terms_of_one_box()
too_many_signs_to_try()
huge_factors_nested_twenty_deep()
likeliest_of_a_thousand_sets()
many_ties_on_a_large_form()
checks_that_a_set_leaves_alone_cost_it_nothing()
allowance_that_many_rows_share()
roundings_that_never_add_up()
too_many_hard_examples()
