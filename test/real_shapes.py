#!/usr/bin/env python3
"""Like real_bus.py, but with several modules that are written in all the ways of shapes.py."""
import builtins
import random
import sys
import textwrap
from types import ModuleType

from harness import Recorder, Report, Storm, check_bounds, check_match, kinds_of, try_seeds
from shapes import BY_KEYWORD, CONVENTIONS, LISTENERS, ROUTES
from trials import EXACT, WARNED, fill

EVENTS = ["go", "scene", "mic"]
SCENES = ["brb", "live"]
LEVELS = [0, 1, 2.5]
START = {"scene": "brb", "level": 1}
STORM_DEPTH = len(EVENTS) * len(SCENES) * len(LEVELS) + 1

BUS = """
class Bus:
  def on(self, event, handler=None, when=None, once=False):
    if handler is None: return lambda handler: self.on(event, handler, when, once)
    spent = []
    def gate(*args, **fields):
      if spent or when and not when(*args, **fields): return
      if once: spent.append(True)
      handler(*args, **fields)
    recorder.handlers[event].append(gate)
    return handler
  def once(self, event, handler=None, when=None): return self.on(event, handler, when, True)
  def emit(self, event, *args, **fields):
    recorder.deliver(event, contents_of(args, fields), lambda handler: handler(*args, **fields))
bus = Bus()
announce = bus.emit"""
NAMES = "".join(f"{event.upper()} = {event!r}\n" for event in EVENTS + ["unheard"])
NAMES += "class Events:\n" + textwrap.indent(NAMES, "  ")
HEADER = """import eventbus, names, contextlib, functools, threading
from eventbus import bus, announce as say
from names import *
"""


class Writer:
    def __init__(self, rng, worst_grade):
        self.rng, self.worst_grade, self.grade, self.count = rng, worst_grade, EXACT, 0
        self.conventions = {event: rng.choice(CONVENTIONS) for event in EVENTS + ["unheard"]}
        self.conventions["go"] = BY_KEYWORD
        self.files = {"eventbus.py": BUS, "names.py": NAMES}  # Each only imports earlier ones.
        self.used = []

    def pick(self, shapes):
        shape = self.rng.choice([each for each in shapes if each.grade <= self.worst_grade])
        self.grade = max(self.grade, shape.grade)
        self.used.append(repr(shape))
        return shape

    def new_name(self, stem):
        self.count += 1
        return f"{stem}{self.count}"

    def event(self, event):
        constant = event.upper()
        return self.rng.choice([repr(event), constant, f"names.{constant}", f"Events.{constant}"])

    def condition(self, signature):
        scene, level = self.rng.choice(SCENES), self.rng.choice(LEVELS)
        return self.rng.choice([f"{signature.scene} == {scene!r}", f"{signature.level} > {level}"])

    def contents(self, signature):
        """Returns the expressions for what's passed on, which may be new or what was received."""
        scene = self.rng.choice([signature.scene, *map(repr, SCENES)])
        level = self.rng.choice([signature.level, repr(self.rng.choice(LEVELS))])
        whole = signature.whole or f"dict(scene={scene}, level={level})"
        return {"scene": scene, "level": level, "whole": whole}

    def announcement(self, signature, events):
        event = self.rng.choice(events)
        arguments = self.rng.choice(self.conventions[event].arguments)
        verb = self.rng.choice(["bus.emit", "eventbus.bus.emit", "say"])
        return f"{verb}({self.event(event)}, {fill(arguments, **self.contents(signature))})"

    def block(self, signature, events, module, depth):
        lines = []
        for _ in range(self.rng.choice([1, 1, 2])):
            is_direct = depth == 0 or self.rng.random() < 0.4
            code = (
                self.announcement(signature, events)
                if is_direct
                else self.route(signature, events, module, depth - 1)
            )
            if self.rng.random() < 0.3:
                code = f"if {self.condition(signature)}:\n{textwrap.indent(code, '  ')}"
            lines.append(code)
        return "\n".join(lines)

    def route(self, signature, events, module, depth):
        """`module` is a list of the definitions and imports that the code needs."""
        route, name = self.pick(ROUTES), self.new_name("tool")
        home = module if self.rng.random() < 0.5 else []
        inner = route.signature or signature
        body = self.block(inner, events, home if route.signature else module, depth)
        home.append(fill(route.code, name=name, parameters=inner.parameters, body=body))
        api = name
        if route.code and home is not module:
            self.files[f"{name}_file.py"] = HEADER + "\n".join(home)
            statement, api = self.rng.choice([
                (f"import {name}_file", f"{name}_file.{name}"),
                (f"from {name}_file import {name} as my_{name}", f"my_{name}"),
                (f"from {name}_file import *", name),
            ])
            module.append(statement)
        return fill(route.use, name=name, api=api, body=body, **self.contents(signature))

    def write_handler(self, event, module):
        listener, name = self.pick(LISTENERS), self.new_name("handler")
        signature = self.pick(self.conventions[event].signatures)
        later = EVENTS[EVENTS.index(event) + 1:] or ["unheard"]
        events = EVENTS if self.rng.random() < 0.15 else later
        label = fill(listener.label, name=name)
        body = f"ran({label!r})\n" + self.block(signature, events, module, 2)
        if event != "go" and self.rng.random() < 0.4:
            body = f"if {self.condition(signature)}: return\n{body}"
        parts = {"name": name, "event": self.event(event), "body": body}
        parts |= {"parameters": signature.parameters, "scene": signature.scene}
        module.append(fill(listener.code, **parts))

    def write(self):
        modules = {"a.py": [], "b.py": []}
        for event in ["go", "scene", *self.rng.choices(EVENTS, k=self.rng.randint(0, 2))]:
            self.write_handler(event, self.rng.choice(list(modules.values())))
        return self.files | {name: HEADER + "\n".join(code) for name, code in modules.items()}


def contents_of(args, fields):
    """Names the contents as the report does."""
    if args and isinstance(args[0], dict):
        return args[0]
    return fields.get("data") or {f"#{at}": value for at, value in enumerate(args, 1)} | fields


def flipped(value):
    """Swaps the scenes, as a library that the report can't see into might."""
    if isinstance(value, dict):
        return {name: flipped(each) for name, each in value.items()}
    return {"brb": "live", "live": "brb"}.get(value, value)


def execute(files, rng):
    real = Recorder(STORM_DEPTH)
    builtins.ran, builtins.coin = real.ran, lambda: rng.random() < 0.5
    builtins.recorder, builtins.contents_of, builtins.flipped = real, contents_of, flipped
    for name, code in files.items():
        module = sys.modules[name.removesuffix(".py")] = ModuleType(name)
        exec(compile(code, name, "exec"), vars(module))
    try:
        sys.modules["eventbus"].bus.emit("go", **START)
    except Storm:
        pass
    return real


def check(seed):
    rng = random.Random(seed)
    writer = Writer(rng, worst_grade=seed % 3)
    files = writer.write()
    given = dict(files)
    if rng.random() < 0.5:  # The bus may be a library.
        del given["eventbus.py"]
    report = Report(given, "go", **START)
    if writer.grade == WARNED and report.has_warnings:
        return ["warned", *writer.used]

    with report.explaining(seed):
        assert not report.has_warnings
        for _ in range(1 if writer.grade == EXACT else 10):
            real = execute(files, rng)
            check_bounds(report, real)
        if writer.grade == EXACT:
            check_match(report, real)
    return kinds_of(report, real) + writer.used


if __name__ == "__main__":
    signatures = [each for convention in CONVENTIONS for each in convention.signatures]
    shapes = set(map(repr, LISTENERS + ROUTES + signatures))
    try_seeds(check, 240, {"storm", "repeat", "plain", "ruled out", "unheard"} | shapes)
