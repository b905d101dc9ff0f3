#!/usr/bin/env python3
"""A dictionary is a table just if the scripts never change it, by whichever name."""
from itertools import product

from templates import ALIASES
from trials import EXACT, WARNED, Trial, fill, try_all

SCRIPT = """
import contextlib, dataclasses, functools, json, operator
$home
$alias
bus.on('go', lambda: bus.emit('key', {'n': 1}))
@bus.on('key')
def press(e): bus.emit($list[1])
"""

# Where a table is kept, and an expression for it.
HOMES = [
    ("KEYS = {1: 'idle'}", "KEYS"),
    ("class Desk:\n  def __init__(self): self.keys = {1: 'idle'}\ndesk = Desk()", "desk.keys"),
    ("class Desk: keys = {1: 'idle'}", "Desk.keys"),
]

# More ways to get a second name, `xs`, for the $list, and to $change it there.
BIND = "def bind(xs): $change\n"
HANDOFFS = [
    "xs = outside.same($list)\n$change",
    "xs = outside.same([$list])[0]\n$change",
    f"{BIND}other = bind\nother($list)",
    f"{BIND}outside.now(bind, $list)",
    f"{BIND}functools.partial(bind, $list)()",
    f"{BIND}list(map(bind, [$list]))",
    f"{BIND}def run(f, it): f(it)\nrun(bind, $list)",
    f"{BIND}{{0: bind}}[0]($list)",
    f"{BIND}bind(*[$list])",
    "def bind(**named):\n  for xs in named.values(): $change\nbind(all=$list)",
    "get = lambda: $list\nxs = get()\n$change",
    "def get(): return $list\nother = get\nxs = other()\n$change",
    "def pages(): yield $list\nfor xs in pages(): $change",
    "@contextlib.contextmanager\ndef page(): yield $list\nwith page() as xs: $change",
    "match $list:\n  case xs: $change",
    "for xs in [it for it in [$list]]: $change",
    "for xs in [] + [$list]: $change",
    "both = []\nboth += [$list]\nxs = both.pop()\n$change",
    "for n, xs in enumerate([$list]): $change",
    "xs = {**{0: $list}}[0]\n$change",
    "xs = {}.get('all', $list)\n$change",
    "@dataclasses.dataclass\nclass Page: all: dict\nxs = Page($list).all\n$change",
    "class Base:\n  def __init__(self, xs): $change\nclass Page(Base): pass\nPage($list)",
    "setattr(outside, 'all', $list)\nxs = getattr(outside, 'all')\n$change",
    "page = $list\nname = 'page'\nxs = globals()[name]\n$change",
]
CHANGES = [
    "xs[1] = 'mic'",
    "xs.update({1: 'mic'})",
    "xs |= {1: 'mic'}",
    "xs.__setitem__(1, 'mic')",
    "dict.update(xs, {1: 'mic'})",
    "operator.setitem(xs, 1, 'mic')",
]
READS = ["len(xs)", "copy = dict(xs); copy[1] = 'mic'", "copy = xs.copy(); copy.clear()"]
READS += ["text = json.dumps(xs); text += '.'"]


def trials():
    aliases = [alias.replace("$list, []", "$list, {}") for alias in ALIASES] + HANDOFFS
    for at, ((home, name), alias) in enumerate(product(HOMES, aliases)):
        script = fill(SCRIPT, home=home, alias=alias, list="$list")
        yield Trial(fill(script, list=name, change=CHANGES[(at + at // 6) % 6]), WARNED)
        kept = script.replace("'idle'", "'mic'")
        yield Trial(fill(kept, list=name, change=READS[at % len(READS)]), EXACT)


if __name__ == "__main__":
    try_all(list(trials()))
