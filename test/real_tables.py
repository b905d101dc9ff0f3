#!/usr/bin/env python3
"""Holds the reports on generated tables to their rows written out, and to real runs.

Each script is written twice: with lookups, and with an `if` and its `elif`s in place of each.
"""
import random

from harness import Report, check_bounds, check_match, kinds_of, try_seeds
from keypad import EVENTS, KEYS, execute
from trials import indented

# Ways to set `a` and `b` from the table T, each with what's done if the key is missing. The rest of
# the handler follows, and is also at any $body.
LOOKUPS = [
    (["a, b = T[$key]"], "raise KeyError"),
    (["k = $key", "row = T[k]", "a = row[0]", "b = row[-1]"], "raise KeyError"),
    (["a, b = find(T, $key)"], "raise KeyError"),
    (["a, b = T.get($key, $default)"], "a, b = $default"),
    (["row = T.get($key) or $default", "a, b = row"], "a, b = $default"),
    (["row = T.get($key)", "if row is None: return", "a, b = row"], "return"),
    (["if not (row := T.get($key)): return", "a, b = row"], "return"),
    (["if $key not in T: return", "a, b = T[$key]"], "return"),
    (
        ["if $key in T:", "  a, b = T[$key]", "$body", "  return", "a, b = $default"],
        "a, b = $default",
    ),
]
HELPERS = [
    "def find(table, key): return table[key]",
    "def say(name, key): bus.emit(name, key=key)",
]


class Writer:
    def __init__(self, rng, is_exact):
        self.rng, self.is_exact = rng, is_exact
        self.with_tables, self.written_out = [*HELPERS], [*HELPERS]
        self.tests_a_row = False

    def both(self, *lines):
        self.with_tables += lines
        self.written_out += lines

    def row(self, events):
        return self.rng.choice(events), self.rng.choice(KEYS)

    def condition(self):
        key = repr(self.rng.choice(KEYS))
        if self.rng.random() < 0.4:
            self.tests_a_row = True
            return self.rng.choice([f"b == {key}", f"b not in ({key}, 1)", "a.startswith('s')"])
        return self.rng.choice([f"e['key'] != {key}"] + ["coin()"] * (not self.is_exact))

    def statement(self, events, depth):
        key = self.rng.choice(["b", "b", "e['key']"] + ["fresh()"] * (not self.is_exact))
        name = self.rng.choice(["a", "a", "a", repr(self.rng.choice(events))])
        announcement = self.rng.choice([f"bus.emit({name}, key={key})", f"say({name}, {key})"])
        match self.rng.choice(["plain"] * 4 + ["if", "else", "return", "for"] * (depth > 0)):
            case "if":
                return [f"if {self.condition()}:", *indented(self.block(events, depth - 1))]
            case "else":
                inner = indented(self.block(events, depth - 1))
                return [f"if {self.condition()}:", *inner, "else:", f"  {announcement}"]
            case "return":
                return [f"if {self.condition()}: return", announcement]
            case "for":
                return ["for side in ('l', 'r'):", *indented(self.block(events, depth - 1))]
        return [announcement]

    def block(self, events, depth):
        count = self.rng.randint(1, 2)
        return [line for _ in range(count) for line in self.statement(events, depth)]

    def handler(self, number, event, events):
        table = {key: self.row(events) for key in self.rng.sample(KEYS, self.rng.randint(1, 4))}
        lookup, if_missing = self.rng.choice(LOOKUPS)
        default, key = repr(self.row(events)), self.rng.choice(["e['key']", "e.get('key')"])
        body = [f"ran('handler{number}')", *self.block(events, 2)]
        self.both(f"T{number} = {table}", f"@bus.on({event!r})", f"def handler{number}(e):")
        if "find" in lookup[0]:  # Its call is work, so the handler runs whatever the key.
            self.both("  " + body.pop(0))
        for line in lookup:
            line = line.replace("T", f"T{number}").replace("$key", key).replace("$default", default)
            self.with_tables += indented(indented(body) if line == "$body" else [line])
        self.with_tables += indented(body)

        for at, (each, row) in enumerate(table.items()):
            self.written_out.append(f"  {'elif' if at else 'if'} {key} == {each!r}:")
            self.written_out += indented(indented([f"a, b = {row}", *body]))
        rest = [if_missing.replace("$default", default)] + body * ("$default" in if_missing)
        self.written_out += ["  else:", *indented(indented(rest))]

    def scripts(self):
        for number in range(self.rng.randint(1, 4)):
            at = self.rng.randrange(len(EVENTS)) if number else 0
            events = EVENTS if self.rng.random() < 0.3 else EVENTS[at + 1:] or ["unheard"]
            self.handler(number, EVENTS[at], events)
        self.both("def start(): say('go', 1)")  # An unused helper's name couldn't be told.
        return "\n".join(self.with_tables), "\n".join(self.written_out)


def summary(report):
    ruled_out = sorted(report.find(r"(.*): every handler's condition rules it out"))
    labels = sorted(report.find(r"loop \d+: (.*)"))
    return report.most_runs, labels, ruled_out, report.unsubscribed_in_cascade


def check(seed):
    rng, is_exact = random.Random(seed), seed % 3 == 0
    writer, key = Writer(rng, is_exact), rng.choice(KEYS)
    script, written_out = writer.scripts()
    start = {"key": key} if seed % 3 < 2 else {}
    report, plain = (Report({"show.py": each}, "go", **start) for each in (script, written_out))
    with report.explaining(f"{seed}, written out as {plain.context}"):
        assert not report.has_warnings
        assert summary(report) == summary(plain)

        # Written out, a row's event is listed even at a call that a test of the row rules out.
        listed, all_listed = ({event for event, _ in x.unsubscribed} for x in (report, plain))
        assert listed <= all_listed if writer.tests_a_row else listed == all_listed

        for _ in range(1 if is_exact else 10):
            real = execute(script, rng, key if start else rng.choice(KEYS))
            check_bounds(report, real)
        if is_exact:
            check_match(report, real)
    return [*kinds_of(report, real), *report.labels]


if __name__ == "__main__":
    wanted = {"storm", "repeat", "plain", "ruled out", "unheard"}
    try_seeds(check, 150, wanted | {"guarded", "NO GUARD once it starts", "NO GUARD"})
