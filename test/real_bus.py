#!/usr/bin/env python3
"""Runs generated scripts on a real event bus, and compares what happens with the reports.

An exact script's conditions only test known contents, so its report has to match exactly. The
others also flip coins and edit the contents in place, so their counts have to be upper bounds.
"""
import os
import random
import re
import subprocess
import sys
from collections import Counter, defaultdict
from pathlib import Path

EVENTS = ["go", "scene", "mic", "screen"]
SCENES = ["brb", "live"]
LEVELS = [0, 1, True, 2.5]
START = {"scene": "brb", "level": 1}

# A chain of announcements that's this long has repeated an event with the same contents.
STORM_DEPTH = len(EVENTS) * len(SCENES) * len(LEVELS) + 1


class Writer:
    def __init__(self, rng, is_exact):
        self.rng, self.is_exact = rng, is_exact

    def choose(self, exact, inexact):
        return self.rng.choice(exact if self.is_exact else exact + inexact)

    def condition(self):
        if self.rng.random() < 0.25:
            joint = self.rng.choice(["and", "or", "and not"])
            return f"({self.condition()} {joint} {self.condition()})"
        scene, level = self.rng.choice(SCENES), self.rng.choice(LEVELS)
        operator = self.rng.choice(["==", "!=", "<", "<=", ">", ">="])
        return self.choose(
            [
                f"e['scene'] {operator} {scene!r}",
                f"e.get('level') {operator} {level}",
                f"e['level'] in ({level}, 7)",
                f"e['scene'].startswith({scene[0]!r})",
                "e['level'] is True",
                "e['level']",
            ],
            ["coin()", "coin()", "e.get('mark')", "'mark' not in e"],
        )

    def announcement(self, events):
        scene, level = self.rng.choice(SCENES), self.rng.choice(LEVELS)
        payload = self.choose(
            [
                "e",
                f"{{**e, 'scene': {scene!r}}}",
                f"dict(e, level={level})",
                f"scene={scene!r}, level=e['level']",
            ],
            ["{**e, 'level': coin()}"],
        )
        return f"bus.emit({self.rng.choice(events)!r}, {payload})"

    def block(self, events, depth, extras):
        lines = []
        for _ in range(self.rng.randint(1, 2)):
            lines += self.statement(events, depth, extras)
        return ["  " + line for line in lines]

    def statement(self, events, depth, extras):
        def inner(*more):
            return self.block(events, depth - 1, extras + list(more))

        if depth == 0 or self.rng.random() < 0.35:
            exact = [self.announcement(events)] * 4 + ["return"] + extras
            return [self.choose(exact, ["e['mark'] = 1", "e.update(scene='live')"])]
        match self.choose(["if", "if", "else", "each"], ["range", "while", "try"]):
            case "if":
                return [f"if {self.condition()}:", *inner()]
            case "else":
                return [f"if {self.condition()}:", *inner(), "else:", *inner()]
            case "each":
                return ["for side in ('left', 'right'):", *inner("break", "continue")]
            case "range":
                return ["for n in range(2):", *inner("break", "continue"), "else:", *inner()]
            case "while":
                return ["while coin():", *inner("break", "continue")]
        return ["try:", *inner("1 / coin()"), "except ZeroDivisionError:", *inner()]

    def script(self):
        lines = []
        for number in range(self.rng.randint(2, 6)):
            at = self.rng.randrange(len(EVENTS)) if number else 0
            events = EVENTS if self.rng.random() < 0.3 else EVENTS[at + 1:] or ["unheard"]
            lines += [f"def helper{number}(e):", *self.block(events, 1, [])]
            lines += [f"@bus.on({EVENTS[at]!r})", f"def handler{number}(e):"]
            if number and self.rng.random() < 0.6:
                lines += [f"  if {self.condition()}: return"]
            lines += [f"  ran('handler{number}')", *self.block(events, 2, [f"helper{number}(e)"])]
        return "\n".join(lines)


class Storm(Exception):
    pass


class Bus:
    def __init__(self):
        self.handlers, self.depth = defaultdict(list), 0

    def on(self, event):
        return self.handlers[event].append

    def emit(self, event, contents=None, **fields):
        self.depth += 1
        if self.depth > STORM_DEPTH:
            raise Storm
        for handler in self.handlers[event]:
            handler(contents or fields)
        self.depth -= 1


def execute(script, rng):
    """Returns how often each handler ran, and whether the run was stopped as a storm."""
    bus, runs = Bus(), []
    exec(script, {"bus": bus, "ran": runs.append, "coin": lambda: rng.random() < 0.5})
    try:
        bus.emit("go", **START)
    except Storm:
        return Counter(runs), True
    return Counter(runs), False


def check(seed):
    rng, is_exact = random.Random(seed), seed % 2 == 0
    script = Writer(rng, is_exact).script()
    Path("show.py").write_text(script)
    fields = [f"--with={name}={value}" for name, value in START.items()]
    command = [os.environ["PROGRAM"], "go", "show.py", *fields]
    report = subprocess.check_output(command, encoding="utf-8", timeout=60)
    most = Counter()
    for count, name in re.findall(r"^ +([\d,]+|unbounded)  (\w+)\(\)", report, re.MULTILINE):
        most[name] = float("inf") if count == "unbounded" else int(count.replace(",", ""))

    for _ in range(1 if is_exact else 20):
        runs, is_storm = execute(script, rng)
        context = f"seed {seed} ran {runs}\n{script}\n{report}"
        assert runs <= most, context
        assert "may be incomplete" not in report, context
        if is_exact:
            assert is_storm == ("cut here: NO GUARD" in report), context
            assert is_storm or (runs == most and "Loops: none" in report), context
        else:
            assert not is_storm or "cut here" in report, context
    return "storm" if is_storm else "repeat" if max(runs.values()) > 1 else "plain"


kinds = Counter(map(check, range(int(sys.argv[1]) if sys.argv[1:] else 200)))
print(kinds)
assert len(kinds) == 3, "the generated scripts should include every kind of cascade"
