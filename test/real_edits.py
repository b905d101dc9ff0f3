#!/usr/bin/env python3
"""A change to a dictionary has to be noticed, wherever that's kept and however it's reached."""
from itertools import product

from trials import EXACT, Trial, fill, try_all

SCRIPT = """
STATE, history = {'on': True}, []
class Desk:
  def __init__(self): self.state = {'on': True}
desk = Desk()
$code
bus.on('go', lambda: bus.emit('scene', {'on': False}))
@bus.on('scene')
def handle(e):
  own = {}
  $body
"""
PRIVATE = ["e", "own"]
SHARED = ["STATE", "desk.state"]

# Each gets from the dictionary $d to a second name, `it`, and makes the $change there. The first
# part is in the handler.
ROUTES = [
    ("it = $d or dict()\n$change", ""),
    ("it = $d if coin() else {}\n$change", ""),
    ("for it in [$d] + []: $change", ""),
    ("it, n = $d, 1\n$change", ""),
    ("desk.last = $d\nit = desk.last\n$change", ""),
    ("history.append($d)\nit = history[-1]\n$change", ""),
    ("STATE['last'] = $d\nit = STATE['last']\n$change", ""),
    ("desk.last = $d\n$d['on'] = False\nfix()", "def fix():\n  it = desk.last\n  $change"),
    ("desk.last = $d\nbus.emit('x')", "@bus.on('x')\ndef fix():\n  it = desk.last\n  $change"),
    ("keep($d)\nit = last\n$change", "def keep(d):\n  global last\n  last = d"),
    ("fix($d)", "def fix(d): deeper(d)\ndef deeper(it): $change"),
    ("fix(1, $d)", "def fix(n, *all):\n  for it in all: $change"),
    ("fix(*[$d])", "def fix(it): $change"),
    ("fix(**{'it': $d})", "def fix(it): $change"),
    ("fix($d, 2)", "def fix(it, n):\n  if n: fix(it, n - 1)\n  else: $change"),
    ("it, n = pair($d)\n$change", "def pair(d): return d, 1"),
    ("def fix():\n  it = $d\n  $change\ndef outer(): fix()\nouter()", ""),
    ("bus.emit('x', $d)", "@bus.on('x')\ndef fix(it): $change"),
    ("bus.emit('x', 1, it=$d)", "@bus.on('x')\ndef fix(n, it): $change"),
    ("bus.emit('x', {'vote': $d})", "@bus.on('x')\ndef fix(e):\n  it = e['vote']\n  $change"),
]
CHANGES = ["it['on'] = True", "it.update(on=True)", "it['ON'.lower()] = True", "it |= {'on': True}"]
IF_ON = "if $d['on']: bus.emit('mic')"


def script(d, steps, code, change=""):
    body, code = fill(steps, d=d, change=change), fill(code, d=d, change=change)
    return fill(SCRIPT, body=body, code=code)


def trials():
    for row, (steps, code) in enumerate(ROUTES):
        steps = f"$d['on'] = False\n{steps}\n{IF_ON}"
        for column, d in enumerate(PRIVATE + SHARED):
            yield Trial(script(d, steps, code, CHANGES[(row + column) % len(CHANGES)]))
        yield Trial(script("own", steps, code, "len(it)"), EXACT)

    for d, use in product(SHARED, ["fix()", "outer()", "bus.emit('x')"]):
        code = "@bus.on('x')\ndef fix(): $d['on'] = True\ndef outer(): fix()"
        yield Trial(script(d, f"$d['on'] = False\n{use}\n{IF_ON}", code))
    for d in SHARED:
        yield Trial(script(d, f"if coin(): $d['on'] = False\n{IF_ON}", ""))

    # Setup code reads a setting that a helper has loaded.
    yield Trial("""
CONFIG = {'on': False}
def load(): CONFIG['on'] = True
load()
def wire(is_on): bus.on('go', lambda: is_on and bus.emit('mic'))
wire(CONFIG['on'])""")


if __name__ == "__main__":
    try_all(list(trials()))
