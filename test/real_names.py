#!/usr/bin/env python3
"""What a helper is called mustn't change the report, even if the bus could have that name."""
from itertools import product

from trials import EXACT, WARNED, Trial, fill, try_all

SCRIPT = """
def hush(): bus.emit('mic')
def deeper(): hush()
bus.on('x', lambda e={}: e.get('auto') and hush())
$code
bus.on('go', lambda: $use)
"""

# A helper's body, and its argument.
BODIES = [
    ("$bus.emit('mic', word)", "'hi'"),
    ("$bus.emit('m' + word)", "'ic'"),
    ("$bus.emit(f'm{word}')", "'ic'"),
    ("$bus.emit(event='mic')", "'hi'"),
    ("name = 'mic'; $bus.emit(name)", "'hi'"),
    ("deeper()", "'hi'"),
    ("$bus.emit(word)", "'mic'"),
    ("$bus.emit(word); $bus.emit(word)", "'mic'"),
    ("[$bus.emit(word) for _ in range(2)]", "'mic'"),
    ("$bus.emit(word, {'auto': True})", "'x'"),
]

METHOD = "  def $name(self, word): $body\n"
INHERITED = "class Alert(type(bus)):\n  def __init__(self): self.handlers = bus.handlers\n"
HOMES = [
    ("def $name(word): $body", "bus", "$name", EXACT),
    (f"class Alert:\n{METHOD}", "bus", "Alert().$name", EXACT),
    (f"{INHERITED}{METHOD}", "self", "Alert().$name", EXACT),
    (f"class Alert:\n{METHOD}", "bus", "outside.same(Alert()).$name", WARNED),
]


def trials():
    for name, (body, word), (code, bus, use, grade) in product(["tell", "trigger"], BODIES, HOMES):
        code = fill(code, name=name, body=fill(body, bus=bus))
        yield Trial(fill(SCRIPT, code=code, use=f"{fill(use, name=name)}({word})"), grade)

    for name in ["hear", "listen"]:
        yield Trial(f"""
def {name}(word): return bus.on('g' + word)
@{name}('o')
def handle(): bus.emit('mic')""", EXACT)
    for name in ["tell", "trigger"]:
        yield Trial(f"""
class Hub:
  def on(self, event, handler): bus.on(event, handler)
  def emit(self, event): bus.emit(event)
  def {name}(self, word): self.emit('mic')
Hub().on('go', lambda: Hub().{name}('hi'))""", EXACT)


if __name__ == "__main__":
    try_all(list(trials()))
