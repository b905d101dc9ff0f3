#!/usr/bin/env python3
"""Runs handlers that mix several lookups with every kind of block. No count may be too low."""
import random

from harness import Report, check_bounds, try_seeds
from keypad import EVENTS, KEYS, execute
from trials import indented

HELPERS = """
def find(table, key): return table[key]
def or_mic(table, key):
  row = table.get(key)
  if row: return row
  return 'mic'
def say(name, key): bus.emit(name, key=key)
def start(): say('go', 1)
"""


class Writer:
    """`name` always holds an event's name, `key` a key, and `d` a dictionary with one."""

    def __init__(self, rng):
        self.choose = rng.choice
        self.rng = rng

    def table(self, rows):
        keys = self.rng.sample(KEYS, self.rng.randint(1, 3))
        return "{" + ", ".join(f"{key!r}: {self.choose(rows)}" for key in keys) + "}"

    def key(self):
        return self.choose(["e['key']", "e['key']", "e.get('other', 2)", "key", "key", "1"])

    def name(self):
        table, key = self.choose("NM"), self.key()
        found = [f"{table}[{key}]", f"find({table}, {key})", f"or_mic({table}, {key})"]
        found += [f"{table}.get({key}, 'screen')", f"({table}.get({key}) or 'mic')"]
        return self.choose(found + ["name"] * 5 + [f"({found[0]} if {key} in {table} else 'mic')"])

    def condition(self):
        tests = [f"{self.name()} == 'mic'", f"{self.key()} not in N", "coin()", "key == 1"]
        test = self.choose(tests + ["d['key'] == 2"])
        return self.choose([test, test, f"not {test}", f"{test} or coin()", f"coin() and {test}"])

    def simple(self, jumps):
        key = self.choose([self.key(), f"K[{self.key()}]"])
        lines = [f"bus.emit({self.name()}, key={key})", f"say({self.name()}, {key})"] * 2
        lines += [f"bus.emit({self.name()}, dict(d))", f"F[{self.key()}]({key})"]
        lines += [f"name = {self.name()}", f"key = K.get({self.key()}, 1)", f"d['key'] = {key}"]
        return self.choose(lines + [f"if {self.condition()}: {self.choose(jumps)}"] * 2)

    def statement(self, depth, jumps):
        def inner(*more):
            return self.block(depth - 1, jumps + list(more))

        match self.choose(["simple"] * 6 + ["if", "else", "for", "range", "try"] * (depth > 0)):
            case "if":
                return [f"if {self.condition()}:", *inner()]
            case "else":
                return [f"if {self.condition()}:", *inner(), "else:", *inner()]
            case "for":
                return ["for side in ('l', 'r'):", *inner("break", "continue")]
            case "range":
                return ["for n in range(2):", *inner("break", "continue")]
            case "try":
                return ["try:", *inner(), self.choose(["except KeyError:", "finally:"]), *inner()]
        return [self.simple(jumps)]

    def block(self, depth, jumps):
        count = self.rng.randint(1, 2) + depth
        return indented([line for _ in range(count) for line in self.statement(depth, jumps)])

    def script(self):
        names = list(map(repr, EVENTS[1:]))
        functions = [f"lambda key: say({name}, key)" for name in names]
        lines = [HELPERS, f"N = {self.table(names)}", f"M = {self.table(names)}"]
        lines += [f"K = {self.table(list(map(repr, KEYS)))}", f"F = {self.table(functions)}"]
        lines += ["@bus.on('go')", "def press(e):", "  ran('press')"]
        lines += ["  key, d = K.get(e['key'], 2), {'key': 1}", "  name = N.get(e['key'], 'mic')"]
        lines += self.block(2, ["return", "raise KeyError"])
        for event in EVENTS[1:]:
            for at, key in enumerate(KEYS):
                lines += [f"@bus.on({event!r})", f"def {event}{at}(e):"]
                lines += [f"  if e['key'] == {key!r}: ran('{event}{at}')"]
        return "\n".join(lines)


def check(seed):
    rng = random.Random(seed)
    script, start = Writer(rng).script(), {"key": rng.choice(KEYS)} if seed % 2 else {}
    report = Report({"show.py": script}, "go", **start)
    if report.has_warnings:  # A variable that's set on one side of a test isn't known.
        return ["warned"]
    with report.explaining(seed):
        for _ in range(20):
            check_bounds(report, execute(script, rng, start.get("key") or rng.choice(KEYS)))
    return ["read"]


if __name__ == "__main__":
    try_seeds(check, 150, {"read"})
