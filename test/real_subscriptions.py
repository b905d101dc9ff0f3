#!/usr/bin/env python3
"""Each handler counts as often as it's subscribed, whatever else its subscription is given."""
from itertools import product

from trials import EXACT, WARNED, Trial, fill, try_all

FUNCTIONS = "def hush(): bus.emit('mic')\ndef other(): return True\n"
SUBSCRIPTIONS = [
    ("bus.on('go', hush)", EXACT),
    ("bus.on('go', hush, priority=2)", EXACT),
    ("bus.on('go', hush, when=other)", EXACT),
    ("bus.on('go', hush, other)", WARNED),
    ("bus.on('go', other, hush)", WARNED),
    ("bus.on('go', other, *[hush])", WARNED),
    ("bus.on('go', other, outside.same(hush))", WARNED),
]
for extra in ["when=other", "when=coin", "check=other", "on_error=other", "priority=2"]:
    SUBSCRIPTIONS.append((f"@bus.on('go', {extra})\ndef handle(): hush()", EXACT))

SETUPS = [
    ("$it", EXACT),
    ("def wire():\n  $it\nwire(), wire()", EXACT),
    ("for side in ('left', 'right'):\n  $it", EXACT),
    ("for side in 'lr':\n  $it", WARNED),
    ("def wire(n):\n  $it\n  if n: wire(n - 1)\nwire(2)", WARNED),
    ("def wire(side):\n  $it\nlist(map(wire, 'lr'))", WARNED),
]

if __name__ == "__main__":
    try_all([
        Trial(FUNCTIONS + fill(setup, it=subscription), max(grade, setup_grade))
        for (subscription, grade), (setup, setup_grade) in product(SUBSCRIPTIONS, SETUPS)
    ])
