#!/usr/bin/env python3
"""Checks the label on a loop, by trying every way to stop it in generated scripts that really run.

The starting contents aren't given. Every coin is tried both ways, as is every fresh value. Each
script wants all of its fields true, or all false, so that its tests never contradict each other.
"""
import random
from collections import defaultdict
from dataclasses import dataclass
from itertools import product

from harness import Report, try_seeds

EVENTS = ["go", "scene"]
FIELDS = ["x", "y"]
LABELS = ["no loop", "guarded", "NO GUARD once it starts", "NO GUARD"]  # From best to worst.


class Writer:
    def __init__(self, rng):
        self.rng = rng
        self.wanted = rng.choice(["", "not "])
        self.is_by_position = rng.random() < 0.3

    def field(self):
        name = self.rng.choice(FIELDS)
        return name if self.is_by_position else f"e[{name!r}]"

    def condition(self):
        if self.rng.random() < 0.25:
            return f"({self.condition()} {self.rng.choice(['and', 'or'])} {self.condition()})"
        return "coin()" if self.rng.random() < 0.2 else self.wanted + self.field()

    def value(self):
        return self.rng.choice([self.field(), self.field(), "fresh()", "fresh()", "True", "False"])

    def announcement(self):
        name = self.rng.choice(FIELDS)
        by_position = [f"{self.value()}, {self.value()}"] * 3 + ["x, y", "*load().values()"]
        as_dictionary = [
            "e",
            "load()",
            f"dict(e, {name}=fresh())",
            f"dict(e, {name}={self.value()})",
            f"dict(load(), {name}={self.field()})",
            f"dict(x={self.value()}, y={self.value()})",
        ]
        payload = self.rng.choice(by_position if self.is_by_position else as_dictionary)
        return f"emit({self.rng.choice(EVENTS)!r}, {payload})"

    def statement(self):
        emit, test = self.announcement, self.condition
        return self.rng.choice(
            [[f"if {test()}: {emit()}"]] * 8
            + [[f"if not {test()}: return", emit()]] * 4
            + [[f"if {test()}:", f"  if coin(): {emit()}", f"  else: {emit()}"]] * 2
            + [[emit()]]
        )

    def script(self):
        lines, parameters = [], "x, y" if self.is_by_position else "e"
        for number in range(self.rng.randint(1, 3)):
            event = self.rng.choice(EVENTS) if number else "go"
            lines += [f"@on({event!r})", f"def handler{number}({parameters}):"]
            lines += ["  " + line for line in self.statement()]
        return "\n".join(lines)


class Game:
    """Runs each handler on each state that can come up, which is an event and its values."""

    def __init__(self, script, is_by_position, is_fickle):
        game = self

        @dataclass(frozen=True)
        class Unread:
            """A value that the scripts don't spell out. If it's fickle, each test flips a coin."""

            truth: bool

            def __bool__(self):
                return game.coin() if is_fickle else self.truth

        self.handlers, self.is_by_position = defaultdict(list), is_by_position
        names = {"on": lambda event: self.handlers[event].append, "emit": self.emit}
        names |= {"coin": self.coin, "fresh": lambda: Unread(self.coin())}
        names["load"] = lambda: {name: names["fresh"]() for name in FIELDS}
        exec(script, names)

        self.endings = {}  # By state and handler, the states that each way to run it announces.
        pending = [("go", *map(Unread, truths)) for truths in product([False, True], repeat=2)]
        for state in pending:
            if state not in self.endings:
                self.endings[state] = [self.play(each, state) for each in self.handlers[state[0]]]
                pending += self.successors(state)

    def coin(self):
        if self.flips == len(self.coins):
            self.coins.append(False)
        self.flips += 1
        return self.coins[self.flips - 1]

    def emit(self, event, *values):
        values = values if self.is_by_position else [values[0][name] for name in FIELDS]
        self.announced.add((event, *values))

    def play(self, handler, state):
        endings, self.coins = [], []
        while True:
            self.flips, self.announced = 0, set()
            handler(*state[1:]) if self.is_by_position else handler(dict(zip(FIELDS, state[1:])))
            endings.append(self.announced)
            while self.coins and self.coins[-1]:
                self.coins.pop()
            if not self.coins:
                return endings
            self.coins[-1] = True

    def successors(self, state):
        return [each for endings in self.endings[state] for ending in endings for each in ending]

    def goes_on(self, for_coins):
        """Whether some states announce each other for good, for `all` or for `any` coins."""
        left, before = set(self.endings), None
        while left != before:
            before = left
            left = {
                state
                for state in before
                if any(for_coins(ending & before for ending in run) for run in self.endings[state])
            }
        return bool(left)


def true_label(script, is_by_position):
    if Game(script, is_by_position, is_fickle=True).goes_on(all):
        return "NO GUARD"
    game = Game(script, is_by_position, is_fickle=False)
    if game.goes_on(all):
        return "NO GUARD once it starts"
    return "guarded" if game.goes_on(any) else "no loop"


def check(seed):
    writer = Writer(random.Random(seed))
    script = writer.script()
    report = Report({"show.py": script}, "go")
    expected = true_label(script, writer.is_by_position)
    with report.explaining(seed):
        worst = max(report.labels, key=LABELS.index, default="no loop")
        assert worst == expected and not report.has_warnings, f"its worst loop is: {expected}"
    return [expected]


if __name__ == "__main__":
    try_seeds(check, 200, set(LABELS))
