#!/usr/bin/env python3
"""A script that nothing imports, and that doesn't use the bus, leaves the report as it was."""
import re
from itertools import product
from multiprocessing import Pool

from harness import Report
from trials import fill

BODY = """
import time, threading
from video import actions
SCENE = 'brb'
@$on('go')
def press(e):
  time.sleep(1)
  actions.run()
  if obs.live(): $emit('scene', name=obs.current)
  threading.Timer(1, lambda: $emit('scene', name=SCENE)).start()
def show(e): $emit('go')
$subscribe('scene', show)
"""
RIGS = [
    ("from rig import bus, obs", "bus.on", "bus.announce", "bus.subscribe"),
    ("import rig; from rig import obs", "rig.bus.listen", "rig.bus.trigger", "rig.on"),
    ("from rig import on, emit, subscribe, obs", "on", "emit", "subscribe"),
    ("from rig.bus import once, fire as say, on; from rig import obs", "once", "say", "on"),
]
VIDEO = {
    "video/actions.py": "from rig import bus\nimport helpers\ndef run(): bus.emit(helpers.MIC)",
    "helpers.py": "MIC = 'mic'",
}

# It may have nothing in it, or by chance the names that the scripts take from somewhere else.
CONTENTS = ["print('We are live')", "def live(): return False\ncurrent = MIC = 'x'\ndef run(): 1"]

# Python would really import a script with one of these paths.
IMPORTED = {"rig.py", "threading.py", "video.py", "helpers.py", "video/actions.py"}


def cases():
    """Every word of the scripts is tried as a name, in several folders at once."""
    for (imports, on, emit, subscribe), code in product(RIGS, CONTENTS):
        body = fill(BODY, on=on, emit=emit, subscribe=subscribe)
        files = VIDEO | {"deck.py": f"{imports}\n{body}"}
        words = sorted({"__init__", *re.findall(r"[a-z]\w+", "\n".join(files.values()))})
        for path in ["{}.py", "tools/{}.py", "video/{}.py", "old/{}/__init__.py", "bus/{}.py"]:
            names = [name for name in map(path.format, words) if name not in IMPORTED]
            for some in [names, *(names[start::4] for start in range(4))]:
                yield files, dict.fromkeys(some, code)


def check(case):
    files, added = case
    before, after = Report(files, "go"), Report(files | added, "go")
    assert "cut here" in before.text and "─ mic" in before.text and not before.has_warnings
    assert after.text == before.text, f"{after.context}\nWithout them:\n{before.text}"


if __name__ == "__main__":
    with Pool(2) as pool:
        pool.map(check, list(cases()))
