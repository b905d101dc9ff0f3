#!/usr/bin/env python3
"""However a handler gets a function to run, the report covers it or says that it may not."""
from itertools import product

from templates import CALLERS
from trials import BOUNDED, EXACT, WARNED, Trial, fill, try_all

SCRIPT = """
import dataclasses, functools
def hush(*args): bus.emit('mic')
$code
$caller
"""

# Ways to hold a function, each with the setup that puts `hush` there.
HOLDERS = [
    ("actions = {}\nactions['brb'] = hush", "actions['brb']()"),
    ("actions = {}\nactions['brb'] = hush", "actions.get('brb')()"),
    ("actions = []\nactions.append(hush)", "for action in actions: action()"),
    ("actions = []\nactions.append(hush)\ndef run(f): f()", "run(actions[0])"),
    ("chosen = None", "(chosen or hush)()"),
    ("chosen = None", "action = chosen or hush\naction()"),
    ("def choose(f):\n  global chosen\n  chosen = f\nchoose(hush)", "chosen()"),
    ("def wrap(f): return lambda: f()\naction = wrap(outside.same(hush))", "action()"),
    ("@dataclasses.dataclass\nclass Key: action: object\nkey = Key(hush)", "key.action()"),
    ("class Key:\n  def press(self): pass\nkey = Key()\nkey.press = hush", "key.press()"),
    ("class Key:\n  @property\n  def action(self): return hush", "Key().action()"),
    ("def steps():\n  while True: yield hush()\nshow = steps()", "next(show)"),
    ("bus.on('ask', lambda reply: reply())", "bus.emit('ask', hush)"),
    ("bus.on('ask', lambda n, reply: reply())", "bus.emit('ask', 1, reply=hush)"),
    ("bus.on('ask', lambda e: e['reply']())", "bus.emit('ask', {'reply': hush})"),
    ("bus.on('ask', lambda e: e.get('reply')())", "bus.emit('ask', {'reply': hush})"),
]

# Methods that run with no call that names them.
IMPLICIT = {
    "__setattr__": "Desk().scene = 1",
    "__getattr__": "Desk().scene",
    "__setitem__": "Desk()['scene'] = 1",
    "__getitem__": "Desk()['scene']",
    "__delitem__": "del Desk()['scene']",
    "__contains__": "1 in Desk()",
    "__eq__": "Desk() == 1",
    "__iadd__": "desk = Desk(); desk += 1",
    "__new__": "Desk()",
    "__post_init__": "Desk()",
}

# These can be followed.
READABLE = [
    ("class Desk:\n  @functools.cached_property\n  def level(self): hush()", "Desk().level"),
    ("""
class Desk:
  def __init__(self): hush()
  @classmethod
  def another(cls): return cls()""", "Desk().another(); [Desk][0].another()"),
]
for method in ["update", "clear", "copy", "draw"]:
    screen = f"class Screen:\n  def {method}(self): hush()\nbus.on('x', lambda it: it.{method}())"
    READABLE.append((screen, "bus.emit('x', Screen())"))

# A recursion only writes out one of its calls of a helper.
RECURSIONS = []
for first in ["if MODE == 'b': hush()", "if MODE == 'b': hush(); return", "MODE or hush()"]:
    again = f"MODE = 'a'\ndef again(n):\n  {first}\n  hush()\n  if n: again(n - 1)"
    RECURSIONS.append((again, "again(2)"))


def trials():
    implicit = [
        (f"@dataclasses.dataclass\nclass Desk:\n  def {method}(self, *args): hush()", use)
        for method, use in IMPLICIT.items()
    ]
    for cases, grade in [(HOLDERS + implicit, WARNED), (READABLE, EXACT), (RECURSIONS, BOUNDED)]:
        for (code, use), caller in product(cases, CALLERS):
            yield Trial(fill(SCRIPT, code=code, caller=fill(caller, use=use)), grade)


if __name__ == "__main__":
    try_all(list(trials()))
