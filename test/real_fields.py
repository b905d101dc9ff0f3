#!/usr/bin/env python3
"""Holds the fields that handlers work out to what Python really gives them.

The proofs take each step's answer as given, since the code and its claims share it.
"""
import random
import re
import sys
from itertools import product

from harness import NOT_KNOWN, Pattern, Recorder, Report, Storm, check_match, kinds_of, try_seeds
from trials import fill

VALUES = ["", " aB", "é", 0, 1, -7, 2**53 - 1, 2 - 2**53, 0.5, True, None]
FORMULAS = ["a + b", "a - b", "f'{a}.{b}'", "f'{a + b}'", "(a + b).strip().upper()", "a + b - b"]


def should_be_known(formula, a, b):
    """Goes by the rules for a user, given that Python has an answer."""
    if not {type(a), type(b)} <= {int, str}:
        return False
    if "upper" in formula:
        return (a + b).isascii()
    if formula == "f'{a}.{b}'" or isinstance(a, str):
        return True
    return abs(a - b if formula == "a - b" else a + b) < 2**53


def test_results():
    cases, script = list(product(FORMULAS, VALUES, VALUES)), ""
    for at, (formula, a, b) in enumerate(cases):
        script += f"on('go', lambda: emit('in{at}', {a!r}, {b!r}))\n"
        script += f"on('in{at}', lambda a, b: emit('out{at}', x={formula}))\n"

    report = Report({"show.py": script}, "go")
    shown = dict(re.findall(r"out(\d+) \{(.*)\}", report.text))
    assert not report.has_warnings
    for at, (formula, a, b) in enumerate(cases):
        try:
            wanted = eval(formula)
        except (TypeError, AttributeError):
            wanted = NOT_KNOWN
        if wanted is not NOT_KNOWN and not should_be_known(formula, a, b):
            wanted = NOT_KNOWN
        assert Pattern("", shown[str(at)]).fields == {"x": wanted}, (cases[at], shown[str(at)])


EVENTS = ["go", "page", "view"]
STORM_DEPTH = 300  # More than there are events with different contents, unless they run away.
SUMS = ["e['n'] + 1", "e['n'] - 1", "e['n'] - 2", "3 - e['n']", "after(e['n'])", "e['n']", "0"]
TEXTS = ["f\"c{e['n']}\"", "f\"c{e['n'] + 1}\"", "e['t'] + 'x'", "e['t'].upper()", "e['t']", "'c1'"]
TESTS = ["e['n'] > 3", "e['n'] < 0", "e['n'] == 2", "e['t'] == 'c2'", "e['t'].endswith('xx')"]
SENDS = [
    "bus.emit({event!r}, dict(n={sum}, t={text}))",
    "bus.emit({event!r}, dict(e, n={sum}))",
    "n = {sum}; n += 2; n -= 2; send_{event}(n, {text})",
]
HELPERS = [f"def send_{event}(n, t): bus.emit({event!r}, dict(n=n, t=t))" for event in EVENTS]

FOLLOWED = "NO GUARD as far as followed"
LABELS = ["guarded", FOLLOWED, "NO GUARD once it starts", "NO GUARD"]  # From best to worst.

# Counters that never stop from n=1, each with its test and the fields that it passes on.
COUNTERS = [
    ("e['n'] > 0", "n=e['n'] + 1"),
    ("e['n'] != 0", "n=e['n'] - 2"),
    ("e['n']", "n=e['n'] + e['n']"),  # It gets to 2^53.
    ("e['t'] != 'stop'", "t=e['t'] + 'x'"),
    ("e['t'].lower() not in ('', 'stop')", "t=e['t'] + e['t']"),  # It gets to 10,000 characters.
    ("e['t'] != 'c0'", "n=e['n'] + 1, t=f\"c{e['n']}\""),
]

# Ways to go round with one, each with the label that it should have.
ROUNDS = [
    ("if $test: emit('go', dict(e, $fields))", FOLLOWED),
    ("if not ($test): return\n  emit('go', dict(e, $fields))", FOLLOWED),
    ("emit('x', dict(e, $fields))\n@on('x')\ndef back(e): $test and emit('go', e)", FOLLOWED),
    ("if $test or busy(): emit('go', dict(e, $fields))", FOLLOWED),
    ("if $test and e['kept']: emit('go', dict(e, $fields))", FOLLOWED),
    ("if $test: emit('go', dict(e, $fields, other=e['other'] + 1))", FOLLOWED),
    ("if $test and busy(): emit('go', dict(e, $fields))", "guarded"),
    ("emit('x', dict(e, $fields))\n@once('x')\ndef back(e): $test and emit('go', e)", "guarded"),
    ("if $test and e['other']: emit('go', dict(e, $fields, other=e['other'] + 1))", "guarded"),
    ("if busy(): emit('go', dict(e, $fields))\n  if $test: emit('go', load())", "guarded"),
]


def test_labels():
    """A counter that was never known, or any other guard, leaves its loop guarded."""
    for (test, fields), (body, label) in product(COUNTERS, ROUNDS):
        files = {"show.py": fill(f"@on('go')\ndef go(e):\n  {body}", test=test, fields=fields)}
        report = Report(files, "go", n=1, t="c")
        assert max(report.labels, key=LABELS.index) == label, report.context
        assert FOLLOWED not in (unknown := Report(files, "go")).labels, unknown.context


def script(rng):
    lines = ["def after(n): return n + 1", *HELPERS]
    for number in range(rng.randint(2, 4)):
        event = rng.choice(EVENTS) if number else "go"
        lines += [f"@bus.on({event!r})", f"def handler{number}(e):"]
        lines += [f"  if {test}: return" for test in rng.sample(TESTS, rng.randint(0, 3))]
        parts = dict(event=rng.choice(EVENTS), sum=rng.choice(SUMS), text=rng.choice(TEXTS))
        lines += [f"  ran('handler{number}')", "  " + rng.choice(SENDS).format(**parts)]
    return "\n".join(lines)


class Bus(Recorder):
    def __init__(self):
        super().__init__(STORM_DEPTH)
        self.announced = []

    def on(self, event):
        return self.handlers[event].append

    def emit(self, event, contents):
        self.announced.append((event, contents))
        self.deliver(event, contents, lambda handler: handler(contents))


def check(seed):
    """A cascade that really ends has to match exactly. A storm has to be cut, and covered."""
    rng, real = random.Random(seed), Bus()
    code, start = script(rng), {"n": rng.randint(0, 2), "t": "c"}
    report = Report({"show.py": code}, "go", **start)
    exec(compile(code, "show.py", "exec"), {"bus": real, "ran": real.ran})
    try:
        real.emit("go", start)
    except Storm:
        pass

    tree = report.text.partition("\n\n")[0]
    shown = [Pattern(*each) for each in re.findall(r"(\w+) \{(.*)\}", tree)]
    with report.explaining(seed):
        assert not report.has_warnings and real.runs <= report.most_runs, f"it ran {real.runs}"
        for each in real.announced:
            assert any(pattern.fits(*each) for pattern in shown), f"{each} isn't shown"
        if real.is_storm:
            assert "cut here: NO GUARD" in tree, "it's a storm, and all of its tests can be read"
        else:
            check_match(report, real)
            assert "=?" not in tree
            for pattern in shown:
                assert any(pattern.fits(*each) for each in real.announced), "it never happens"
    return kinds_of(report, real) + ["given up"] * ("=?" in tree) + [*report.labels]


if __name__ == "__main__":
    sys.setrecursionlimit(10 * STORM_DEPTH)
    test_results()
    test_labels()
    try_seeds(check, 150, {"storm", "given up", "repeat", "plain", "ruled out", FOLLOWED})
