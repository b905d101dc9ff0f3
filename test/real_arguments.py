#!/usr/bin/env python3
"""Tries each way to announce with each signature that can take it, when both use the name `on`.

The handler tests for the value that it really gets, so the report can't leave it out.
"""
from itertools import product
from types import SimpleNamespace

from trials import BOUNDED, EXACT, Trial, try_all

ARGUMENTS = [
    "{'on': 1}",
    "{'on': 1}, on=2",
    "{}, on=2",
    "{'on': 1}, 3",
    "{'on': 1}, source=3",
    "{'on': 1}, **{'on': 2}",
    "outside.same({'on': 1}), on=2",
    "3, on=2",
    "on=2",
]
SIGNATURES = [
    "e",
    "on",
    "e, on",
    "e, on=0",
    "e, *, on=0",
    "e, source, on=0",
    "e, source=0",
    "e, **rest",
    "e, *more, **rest",
    "on, /, **rest",
    "**rest",
]
READINGS = ["on", "e.get('on')", "rest.get('on')", "peek(e)"]
PEEK = "def peek(d): return d.get('on')\n"


def value_of(arguments, signature, reading):
    names = {"outside": SimpleNamespace(same=lambda value: value)}
    exec(f"{PEEK}value = (lambda {signature}: {reading})({arguments})", names)
    return names["value"]


def trials():
    for arguments, signature, reading in product(ARGUMENTS, SIGNATURES, READINGS):
        try:
            value = value_of(arguments, signature, reading)
        except (TypeError, NameError, AttributeError):
            continue
        if isinstance(value, dict):  # A parameter that's named for a key is taken to be that field.
            continue
        start = f"{PEEK}bus.on('go', lambda: bus.emit('x', {arguments}))\n"
        handler = f"@bus.on('x')\ndef handle({signature}):\n  if {reading} {{}}: bus.emit('mic')"
        yield Trial(start + handler.format(f"== {value}"), BOUNDED)
        if arguments == "on=2" or (arguments, reading) == ("{'on': 1}", "e.get('on')"):
            yield Trial(start + handler.format(f"!= {value}"), EXACT)

    for signature in ["e, source=0", "e, **rest"]:
        yield Trial(f"""
def fix(d): d['on'] = 2
bus.on('x', lambda {signature}: fix(e))
bus.on('x', lambda e: e['on'] == 2 and bus.emit('mic'))
bus.on('go', lambda: bus.emit('x', {{'on': 1}}))""")


if __name__ == "__main__":
    try_all(list(trials()))
