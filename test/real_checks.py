#!/usr/bin/env python3
"""Checks that a lookup guards a loop, and is shown, exactly if some real run fails there.

A generated handler tests some keys and looks some up, in the same table or in others, and then goes
round the loop. Nothing but a missing key can stop it. It's run on every kind of key and coin.
"""
import random
import re
from itertools import product
from traceback import walk_tb
from types import SimpleNamespace

from harness import Report, try_seeds
from trials import fill, indented

TABLES = "STU"
ROWS = ["a", "b", "c"]
ODD_ROW = " D "  # It's in every table, so that no text method is sure to keep a key in one.
VALUES = [*ROWS, *map(str.upper, ROWS), *(f" {row}" for row in ROWS), ODD_ROW, "z"]
CONTENTS = [{"k": k, "j": j} for k in VALUES for j in ("a", "b", "c", "z")] + [{"j": "a"}]

KEYS = ["e['k']", "e['k']", "e.get('k')", "e['j']", "e['k'].lower()", "e['k'].strip()"]
WITH_DEFAULTS = ["e.get('k')", "e.get('k', 'a')", "e.get('k', 'z')"]

# Each is the body of a function. `$use` has the lookups, which these may or may not protect.
SHAPES = [
    "if $key in $table: $use",
    "if $key not in $table: log()\nelse: $use",
    "if $key in $table and coin(): $use",
    "if coin() and not $key not in $table: $use",
    "if $key in $table:\n  if coin(): $use",
    "if $key in $table:\n  for side in ('l', 'r'): $use",
    "if $key not in $table: return\n$use",
    "if $key not in $table or coin(): return\n$use",
    "if $key not in $table or $table[$key] == 'x': return\n$use",
    "if not has($table, $key) or $table.get($key) == 'x': return\n$use",
    "if $key in $table: return $use",
    "for side in ('l', 'r'):\n  if $key not in $table: continue\n  $use",
    "is_known = $key in $table\nif is_known: $use",
    "if has($table, $key): $use",
    "$key in $table and $use",
    "if $key in $table or $key in U: $use",
    "if $key in $table or coin(): $use",
    "if $key in $table: log()\n$use",
    "if $key in $table: log()\nelse: $use",
    "if coin():\n  if $key not in $table: return\n$use",
    "if coin(): $use",
    "if coin(): return $use",
    "try: $use\nexcept KeyError: log()",
]
USES = [
    "bus.emit($table[$key])",
    "bus.emit($table[$key])",
    "bus.emit($table[$key], also=$other[$key])",
    "bus.emit($other.get($key, 'mic'), also=$table[$key])",
    "bus.emit(find($table, $key))",
    "play($table, $key)",
    "coin() and bus.emit($table[$key])",
]
HELPERS = """
def has(table, key): return key in table
def find(table, key): return table[key]
def play(table, key): bus.emit('mic', sound=table[key])
"""

# The ways round the loop, each with the label that it has if a lookup can fail.
RETURNS = {"k=fresh(), j=fresh()": "guarded", "e": "NO GUARD once it starts"}


def write_function(rng, name):
    keys = WITH_DEFAULTS if rng.random() < 0.15 else KEYS
    key, table = rng.choice(keys), rng.choice(TABLES)
    used_key, used_table = rng.choice([key] * 12 + keys), rng.choice(table * 4 + TABLES)
    use = fill(rng.choice(USES), key=used_key, table=used_table, other=rng.choice(TABLES))
    body = fill(rng.choice(SHAPES), key=key, table=table, use=use)
    return [f"def {name}(e):", *indented(body.splitlines())]


def write_script(rng, contents):
    lines, names = [HELPERS], ["first", "second"][:rng.randint(1, 2)]
    for table in TABLES:
        keys = [*rng.sample(ROWS, rng.randint(1, 3)), ODD_ROW]
        rng.shuffle(keys)
        lines.append(f"{table} = { {key: rng.choice(['mic', 'light']) for key in keys} }")
    for name in names:
        lines += write_function(rng, name)
    lines += ["@bus.on('go')", "def press(e):", *(f"  {name}(e)" for name in names)]
    lines += ["  bus.emit('back', e)", f"bus.on('back', lambda e: bus.emit('go', {contents}))"]
    return "\n".join(lines)


def failures_of(script):
    """Returns the variables at each place where some run doesn't find its key in a table."""
    bus = SimpleNamespace(on=lambda *_: lambda handler: handler, emit=lambda *_, **fields: None)
    names, failures = {"bus": bus, "log": lambda: None}, []
    exec(script, names)
    for contents, coins in product(CONTENTS, product([False, True], repeat=4)):
        names["coin"] = iter([*coins, *[True] * 4]).__next__
        try:
            names["press"](contents)
        except KeyError as error:
            if error.args != ("k",):  # That's the field, and no table.
                *_, (frame, _) = walk_tb(error.__traceback__)
                failures.append(names | frame.f_locals)
    return failures


def is_false(test, variables):
    try:
        return not eval(test, variables)
    except (NameError, KeyError):  # It's about another place.
        return False


def check(seed):
    rng = random.Random(seed)
    contents, label_if_it_fails = rng.choice(list(RETURNS.items()))
    script = write_script(rng, contents)
    report, failures = Report({"show.py": script}, "go"), failures_of(script)
    expected = label_if_it_fails if failures else "NO GUARD"
    with report.explaining(seed):
        assert not report.has_warnings
        assert report.labels == {expected}, f"{len(failures)} runs fail, so it's {expected}"

        # These are the loop's lines for what follows the lookups, in the tree and under "Loops".
        for line in report.find(r".*[─→] back\b(.*)"):
            tests = re.findall(r"(?:\[|; )if (.*?)(?=; |\]$)", line)
            assert bool(tests) == bool(failures), f"{len(failures)} runs fail, but it says: {line}"
            if expected == "guarded":
                for variables in failures:
                    assert any(is_false(test, variables) for test in tests), f"it only says: {line}"
    return [expected]


if __name__ == "__main__":
    try_seeds(check, 200, {"NO GUARD", *RETURNS.values()})
