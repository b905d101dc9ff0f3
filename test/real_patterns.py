#!/usr/bin/env python3
"""Runs generated scripts with patterns and built names on a real bus. All contents are known."""
import random
import re

from harness import Recorder, Report, Storm, check_bounds, check_match, kinds_of, try_seeds

NAMES = ["go", "a_x", "a_1", "b_x", "b_a_x"]
PATTERNS = ["a_*", "*_x", "*a*", "b_*_x", "*1", "g*o*", "*_*_*", "a_x*"]
VALUES = {"to": ["a", "b", " B_a"], "n": ["x", "X", 1]}
STORM_DEPTH = 200  # More than there are names with different contents.
BUILT = [
    "f\"{e['to'].strip().lower()}_{e['n']}\"",
    "f\"{e['to']}_{e['n']}\".lower().strip()",
    "e['to'].strip() + '_x'",
    "'a_x' if e['n'] == 1 else 'b_x'",
    "f\"a_{1 if e['to'] == 'a' else 'x'}\"",
    "e['to'].strip()",
]


def script(rng):
    lines = []
    for number in range(rng.randint(2, 4)):
        events = rng.sample(NAMES[1:] + PATTERNS, rng.randint(1, 2)) if number else ["go"]
        lines += [f"@bus.on({event!r})" for event in events] + [f"def handler{number}(e):"]
        field = rng.choice(list(VALUES))
        if number and rng.random() < 0.5:
            lines.append(f"  if e[{field!r}] == {rng.choice(VALUES[field])!r}: return")
        lines.append(f"  ran('handler{number}')")
        for _ in range(rng.choice([0, 1, 1]) if number else 2):
            name = rng.choice(BUILT + [repr(rng.choice(NAMES))])
            lines.append(f"  bus.emit({name}, dict(e, {field}={rng.choice(VALUES[field])!r}))")
    return "\n".join(lines + ["  return"])


class Patterns(list):
    """Pairs of a pattern and a handler, which are looked up by an event's name."""

    def __getitem__(self, event):
        return [each for text, each in self if re.fullmatch(text.replace("*", ".*"), event)]


class Bus(Recorder):
    def __init__(self):
        super().__init__(STORM_DEPTH)
        self.handlers = Patterns()

    def on(self, pattern):
        return lambda handler: self.handlers.append((pattern, handler)) or handler

    def emit(self, event, contents):
        self.deliver(event, contents, lambda handler: handler(contents))


def check(seed):
    rng, real = random.Random(seed), Bus()
    code, start = script(rng), {name: rng.choice(values) for name, values in VALUES.items()}
    report = Report({"show.py": code}, "go", **start)
    exec(compile(code, "show.py", "exec"), {"bus": real, "ran": real.ran})
    try:
        real.emit("go", start)
    except Storm:
        pass
    with report.explaining(seed):
        assert not report.has_warnings
        check_bounds(report, real)
        check_match(report, real)
    return kinds_of(report, real)


if __name__ == "__main__":
    try_seeds(check, 150, {"storm", "repeat", "plain", "ruled out", "unheard"})
