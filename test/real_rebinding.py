#!/usr/bin/env python3
"""However often a script imports or sets a name, the report goes by the one that Python does.

If coins decide that, the report has to cover each way that they fall, or say that it may not.
"""
import random
from itertools import product

from harness import Report, try_seeds
from projects import check_covers, check_exact, really_heard
from trials import fill

RIG = "from rig import bus, coin\n"
COINS = ["".join(each) for each in product("yn", repeat=2)]

# What the name `it` can be, and how it's used. Each says who it belongs to.
CUT = "bus.emit('mic', who='$who')"
WIRE = f"bus.on('go', lambda: {CUT})"
KINDS = [
    ("it = '$who'", "bus.emit('mic', who=it)"),
    (f"def it(): {CUT}", "it()"),
    (f"def it(): {WIRE}", "it()"),
    (f"class it:\n  def cut(self): {CUT}", "it().cut()"),
    (f"class it:\n  def __init__(self): {WIRE}", "it()"),
    ("class it:\n  who = '$who'", "bus.emit('mic', who=it.who)"),
    ("import tools_$who as it", "it.cut()"),
]

# Scripts that may or may not give `it` to a star import.
SOURCES = {
    "plain": "$it",
    "other": "$it",
    "relay": "from plain import *",
    "listed": "$it\n__all__ = ['it']",
    "unlisted": "$it\n__all__ = []",
    "empty": "",
}
DOUBTFUL_SOURCES = {
    "sometimes": "if coin(1):\n  $it",
    "added": "$it\n__all__ = []\nif coin(1): __all__.append('it')",
    "broken": "$it\nif coin(1): raise ImportError",
}
CHOICES = [
    "if coin(0):\n  $first",
    "if coin(0):\n  $first\nelse:\n  $second",
    "try:\n  if coin(0): raise ImportError\n  $first\nexcept ImportError:\n  $second",
    "try:\n  $first\nexcept ImportError: pass",
    "match coin(0):\n  case True:\n    $first\n  case _:\n    $second",
    "for _ in range(coin(0)):\n  $first",
]

# Where the name is bound and used. `$late` binds it again when it may be too late to matter.
HOMES = {
    "$binds\ndef press():\n  $use\nbus.on('go', press)\n$late": "handler",
    "$binds\nfirst = it\n$late\ndef press():\n  it = first\n  $use\nbus.on('go', press)": "handler",
    "def press():\n  $binds\n  $use\n  $late\nbus.on('go', press)": "local",
    "def near(): deep()\ndef deep():\n  $binds\n  $use\nbus.on('go', lambda: near())": "local",
    "$binds\n$use\n$late": "setup",
    "$binds\ndef wire():\n  $use\nwire()\n$late": "setup",
}


def check(seed):
    rng, is_sure = random.Random(seed), seed % 2 == 0
    definition, use = rng.choice(KINDS)
    homes = [home for home, kind in HOMES.items() if (kind == "setup") == (WIRE in definition)]
    home = rng.choice(homes)
    sources = SOURCES if is_sure else SOURCES | DOUBTFUL_SOURCES
    files = {f"tools_{who}.py": RIG + fill(f"def cut(): {CUT}", who=who) for who in sources}
    files["tools_deck.py"] = RIG + fill(f"def cut(): {CUT}", who="deck")
    for who, code in sources.items():
        files[f"{who}.py"] = RIG + fill(code, it=fill(definition, who=who))

    def an_import():
        is_star = HOMES[home] != "local" and rng.random() < 0.6
        return f"from {rng.choice(list(sources))} import {'*' if is_star else 'it'}"

    binds = [an_import() for _ in range(rng.randint(1, 2))]
    binds.insert(rng.randint(0, len(binds)), fill(definition, who="deck"))
    if not is_sure:
        binds[-2:] = [fill(rng.choice(CHOICES), first=binds[-2], second=binds[-1])]
    late = rng.choice(["pass", an_import()])
    files["deck.py"] = RIG + fill(home, binds="\n".join(binds), use=use, late=late)
    files["start.py"] = RIG + "bus.on('go', lambda: None)"

    runs = really_heard(files, COINS[:1] if is_sure else COINS)
    if not runs:
        return []
    report = Report(files, "go")
    with report.explaining(seed):
        for heard in runs:
            check_covers(report, heard)
            if is_sure and HOMES[home] != "setup":
                check_exact(report, heard)
            elif is_sure:  # A function that nothing calls is taken to subscribe once.
                assert not report.has_warnings
        if len({str(heard) for heard in runs}) > 1 and "it()" in use:
            assert "can't tell which function is called here" in report.text
    return [home, use + definition, "warned" if report.has_warnings else "read"]


if __name__ == "__main__":
    try_seeds(check, 240, {*HOMES, *(use + code for code, use in KINDS), "warned", "read"})
