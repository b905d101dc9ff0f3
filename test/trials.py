"""Runs small scripts on a real bus, and holds each one's report to what happened.

A script starts at the event "go", and announces "mic" wherever it wants to be counted. It can call
`coin` and the functions of `Outside`, which stand for libraries that the report can't see into.
"""
import random
import re
import sys
import textwrap
from collections import defaultdict
from dataclasses import dataclass
from multiprocessing import Pool
from types import ModuleType

from harness import Report

# How well the reader has to follow a script.
EXACT = 0  # The report matches the run.
BOUNDED = 1  # The report covers the run.
WARNED = 2  # The report covers the run, or else says that it may be incomplete.

HEADER = "@bus.on('mic')\ndef mute(*args): count()\nbus.on('go', lambda: None)\n"


@dataclass
class Trial:
    script: str
    grade: int = BOUNDED


def fill(template, **parts):
    """A part that has several lines is indented like its $word."""

    def part(match):
        text = parts[match[2]]
        return textwrap.indent(text, match[1]) if match[1] else text

    return re.sub(r"(^ +)?\$([a-z]+)", part, template.strip("\n"), flags=re.MULTILINE)


def indented(lines):
    return ["  " + line for line in lines]


class Bus:
    """Hands each handler just what was announced."""

    def __init__(self):
        self.handlers = defaultdict(list)

    def on(self, event, *handlers, **options):
        """Its options, such as a filter, never turn an event away."""
        self.handlers[event] += handlers
        return handlers[0] if handlers else lambda handler: self.on(event, handler)

    def emit(self, event, *args, **fields):
        for handler in list(self.handlers[event]):
            handler(*args, **fields)


class Outside:
    def __init__(self):
        self.waiting = []

    def same(self, value):
        return value

    def now(self, function, *args):
        function(*args)

    def later(self, function, *args):
        self.waiting.append(lambda: function(*args))

    def each(self, functions):
        for function in functions:
            function()

    def wait(self):
        while self.waiting:
            self.waiting.pop(0)()

    submit = offload = remove_after = later


def runs_of_mute(script, seed):
    rng, bus, runs = random.Random(seed), Bus(), []
    module = sys.modules["show"] = ModuleType("show")
    module.bus, module.outside = bus, Outside()
    module.coin, module.count = lambda: rng.random() < 0.5, lambda: runs.append(1)
    exec(script, vars(module))
    runs.clear()
    bus.emit("go")
    module.outside.wait()
    return len(runs)


def fault_of(trial):
    script = HEADER + trial.script
    real = max(runs_of_mute(script, seed) for seed in range(8))
    assert real or trial.grade == EXACT, f"this tests nothing:\n{script}"
    report = Report({"show.py": script}, "go")
    if report.has_warnings:
        return None if trial.grade == WARNED else f"it could be read\n{report.context}"
    most = report.most_runs["mute"]
    is_right = real == most if trial.grade == EXACT else real <= most
    return None if is_right else f"mute() ran {real} times\n{report.context}"


def try_all(trials):
    with Pool(3) as pool:
        results = pool.map(fault_of, trials)
    faults = [fault for fault in results if fault]
    assert not faults, f"{faults[0]}\n{len(faults)} of {len(results)} reports are wrong"
