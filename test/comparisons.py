#!/usr/bin/env python3
"""Checks each comparison of each pair of values against Python's own answer.

The proofs take those answers as given, since the code and its claims share them.
"""
from itertools import product

from harness import Report

VALUES = ["", "a", "ab", "B", "1", "é", "\uff5e", "\U0001f3a5", 0, -0.0, 1, 1.0, -2.5, 2**53 - 1]
VALUES += [True, False, None]
OPERATORS = ["==", "!=", "<", "<=", ">", ">=", "is", "is not", "in", "not in"]
TESTS = [f"a {operator} b" for operator in OPERATORS]
TESTS += ["a.startswith(b)", "a.endswith(b)", "a in (b, 7)", "a", "not a"]

script, expected = [], {}
for number, (a, b) in enumerate(product(VALUES, repeat=2)):
    script += [f"on('go', lambda: emit('pair{number}', {a!r}, {b!r}))"]
    script += [f"@on('pair{number}')", f"def handler{number}(a, b):"]
    for at, test in enumerate(TESTS):
        name = f"pair{number}_test{at}"
        script += [f"  emit('{name}_True') if {test} else emit('{name}_False')"]
        try:
            answer = bool(eval(test, {"a": a, "b": b}))
        except (TypeError, AttributeError):
            answer = None
        # Whether two equal texts or numbers are one object is up to Python.
        if " is " in test and a == b and not {type(a), type(b)} & {bool, type(None)}:
            answer = None
        expected[name] = (answer, f"{test}, for {a!r} and {b!r}")

reached = Report({"show.py": "\n".join(script)}, "go").unsubscribed_in_cascade
for name, (answer, case) in expected.items():
    outcomes = {outcome for outcome in (True, False) if f"{name}_{outcome}" in reached}
    assert outcomes == ({True, False} if answer is None else {answer}), f"{case}: {outcomes}"
