#!/usr/bin/env python3
"""Runs generated scripts on a real event bus, and compares what happens with the reports.

An exact script's conditions only test known contents, so its report has to match exactly. The
others also flip coins and edit the contents in place, so their counts have to be upper bounds.
"""
import random

from harness import RecordingBus, Report, Storm, check_bounds, check_match, kinds_of, try_seeds

EVENTS = ["go", "scene", "mic", "screen"]
SCENES = ["brb", "live"]
LEVELS = [0, 1, True, 2.5]
START = {"scene": "brb", "level": 1}

# A chain of announcements that's this long has repeated an event with the same contents.
STORM_DEPTH = len(EVENTS) * len(SCENES) * len(LEVELS) + 1


class Writer:
    def __init__(self, rng, is_exact):
        self.rng, self.is_exact = rng, is_exact

    def choose(self, exact, inexact):
        return self.rng.choice(exact if self.is_exact else exact + inexact)

    def condition(self):
        if self.rng.random() < 0.25:
            joint = self.rng.choice(["and", "or", "and not"])
            return f"({self.condition()} {joint} {self.condition()})"
        scene, level = self.rng.choice(SCENES), self.rng.choice(LEVELS)
        operator = self.rng.choice(["==", "!=", "<", "<=", ">", ">="])
        return self.choose(
            [
                f"e['scene'] {operator} {scene!r}",
                f"e.get('level') {operator} {level}",
                f"e['level'] in ({level}, 7)",
                f"e['scene'].startswith({scene[0]!r})",
                "e['level'] is True",
                "e['level']",
            ],
            ["coin()", "coin()", "e.get('mark')", "'mark' not in e"],
        )

    def announcement(self, events):
        scene, level = self.rng.choice(SCENES), self.rng.choice(LEVELS)
        payload = self.choose(
            [
                "e",
                f"{{**e, 'scene': {scene!r}}}",
                f"dict(e, level={level})",
                f"scene={scene!r}, level=e['level']",
            ],
            ["{**e, 'level': coin()}"],
        )
        return f"bus.emit({self.rng.choice(events)!r}, {payload})"

    def block(self, events, depth, extras):
        lines = []
        for _ in range(self.rng.randint(1, 2)):
            lines += self.statement(events, depth, extras)
        return ["  " + line for line in lines]

    def statement(self, events, depth, extras):
        def inner(*more):
            return self.block(events, depth - 1, extras + list(more))

        if depth == 0 or self.rng.random() < 0.35:
            exact = [self.announcement(events)] * 4 + ["return"] + extras
            return [self.choose(exact, ["e['mark'] = 1", "e.update(scene='live')"])]
        match self.choose(["if", "if", "else", "each"], ["range", "while", "try"]):
            case "if":
                return [f"if {self.condition()}:", *inner()]
            case "else":
                return [f"if {self.condition()}:", *inner(), "else:", *inner()]
            case "each":
                return ["for side in ('left', 'right'):", *inner("break", "continue")]
            case "range":
                return ["for n in range(2):", *inner("break", "continue"), "else:", *inner()]
            case "while":
                return ["while coin():", *inner("break", "continue")]
        return ["try:", *inner("1 / coin()"), "except ZeroDivisionError:", *inner()]

    def script(self):
        lines = []
        for number in range(self.rng.randint(2, 6)):
            at = self.rng.randrange(len(EVENTS)) if number else 0
            events = EVENTS if self.rng.random() < 0.3 else EVENTS[at + 1:] or ["unheard"]
            lines += [f"def helper{number}(e):", *self.block(events, 1, [])]
            lines += [f"@bus.on({EVENTS[at]!r})", f"def handler{number}(e):"]
            if number and self.rng.random() < 0.6:
                lines += [f"  if {self.condition()}: return"]
            lines += [f"  ran('handler{number}')", *self.block(events, 2, [f"helper{number}(e)"])]
        return "\n".join(lines)


def execute(script, rng):
    bus = RecordingBus(STORM_DEPTH)
    names = {"bus": bus, "ran": bus.ran, "coin": lambda: rng.random() < 0.5}
    exec(compile(script, "show.py", "exec"), names)
    try:
        bus.emit("go", **START)
    except Storm:
        pass
    return bus


def check(seed):
    rng, is_exact = random.Random(seed), seed % 2 == 0
    script = Writer(rng, is_exact).script()
    report = Report({"show.py": script}, "go", **START)
    with report.explaining(seed):
        assert not report.has_warnings
        for _ in range(1 if is_exact else 20):
            real = execute(script, rng)
            check_bounds(report, real)
        if is_exact:
            check_match(report, real)
    return kinds_of(report, real)


if __name__ == "__main__":
    try_seeds(check, 200, {"storm", "repeat", "plain", "ruled out", "unheard"})
