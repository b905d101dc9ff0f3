#!/usr/bin/env python3
"""A helper's second call has its own answer, whatever it's given and whatever the first one got."""
from itertools import product

from trials import WARNED, Trial, fill, try_all

SCRIPT = """
$first
$second
def ask(box, key): return $answer
@bus.on('go')
def handle():
  ask(one(), $key)
  $use
"""

# Ways for the function $name to give something that has $value at $key.
BOXES = [
    "$name_box = {$key: $value}\ndef $name(): return $name_box",
    "$name_box = {}\n$name_box[$key] = $value\ndef $name(): return $name_box",
    "class $name_box: rows = {$key: $value}\ndef $name(): return $name_box.rows",
    "def $name(): return {$key: $value}",
    "def $name(value=$value): return {$key: value, 'b': 1}",
    "def $name(): return dict({$key: $value})",
]

# Each answer, with how it's used, and the key that the first box has.
ANSWERS = [
    ("box.get(key)", "bus.emit(ask(two(), $key))", "$key"),
    ("key in box", "if ask(two(), $key): bus.emit('mic')", "'other'"),
]

if __name__ == "__main__":
    trials = []
    for first, second, (answer, use, row), key in product(BOXES, BOXES, ANSWERS, ["0", "'a'"]):
        first = fill(first, name="one", key=fill(row, key=key), value="'light'")
        second = fill(second, name="two", key=key, value="'mic'")
        parts = {"first": first, "second": second, "answer": answer, "use": fill(use, key=key)}
        trials.append(Trial(fill(SCRIPT, key=key, **parts), WARNED))
    try_all(trials)
