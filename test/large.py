#!/usr/bin/env python3
"""Runs the built program on cascades with far too many routes to list one by one."""
import os
import subprocess
from pathlib import Path


def report(handlers):
    """Each handler is its event, its name and its lines."""
    script = ""
    for event, name, lines in handlers:
        script += f"@on({event!r})\ndef {name}(e):\n" + "".join(f"  {line}\n" for line in lines)
    Path("show.py").write_text(script)
    command = [os.environ["PROGRAM"], "e0", "show.py"]
    return subprocess.check_output(command, encoding="utf-8", timeout=120)


def test_layers():
    """2,000 handlers, where each of 100 layers runs the next one 20 times."""
    text = report((f"e{n // 20}", f"h{n}", [f"emit('e{n // 20 + 1}')"]) for n in range(2000))
    assert f"{20**99:,}  h1999()" in text


def test_tangle():
    """100 events that all announce each other."""
    text = report((f"e{n}", f"h{n}", [f"emit('e{m}')" for m in range(100)]) for n in range(100))
    assert text.count("cut here: NO GUARD") == 100 * 100 - 99


def test_marks(count=10):
    """Each handler adds its own mark to the contents, so every set of marks is announced."""
    handlers = [("e0", "start", ["emit('e1')"])]
    for n in range(count):
        handlers.append(("e1", f"h{n}", [f"if not e.get('m{n}'): emit('e1', dict(e, m{n}=True))"]))
    assert "Loops: none" in report(handlers)


def test_changes(count=12):
    """Each handler changes its own field, so a loop can go round with any set of them changed."""
    for guard, label in [("e['n{}'] < 3", "guarded"), ("e['on']", "NO GUARD once it starts")]:
        lines = [f"if {guard.format(n)}: emit('e0', dict(e, n{n}=now()))" for n in range(count)]
        text = report(("e0", f"h{n}", [line]) for n, line in enumerate(lines))
        assert text.count(f": {label}\n") == 2**count - 1


def test_long_handler():
    """One handler with 300 branches, of which only one is taken."""
    branches = ["if a: pass"] + [f"elif e['key'] == {n}: emit('e1')" for n in range(300)]
    assert "1  last()" in report([("e0", "first", branches), ("e1", "last", ["pass"])])


if __name__ == "__main__":
    test_layers()
    test_tangle()
    test_marks()
    test_changes()
    test_long_handler()
