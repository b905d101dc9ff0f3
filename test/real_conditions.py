#!/usr/bin/env python3
"""A handler is listed just if it acts, however its test is written and whatever is around it."""
from itertools import product

from harness import Report
from trials import HEADER, fill, runs_of_mute

SCRIPT = """
import enum
class Scene(enum.Enum): BRB = 1; LIVE = 2
$other
bus.on('go', lambda: bus.emit('scene', $sent))
@bus.on('scene')
def handle(scene):
  $body
"""
OTHERS = ["", "def remember(x):\n  global scene, wanted\n  scene = wanted = x"]

# A test, with a value that passes and one that doesn't.
TESTS = [("scene == 'brb'", "'brb'", "'live'"), ("scene is Scene.BRB", "Scene.BRB", "Scene.LIVE")]
BODIES = [
    "if $test: count()",
    "wanted = $test\nif wanted: count()",
    "$test and count()",
    "return not ($test) or count()",
    "return count() if $test else None",
    "None if not ($test) else coin() and count() or count()",
    "count() or $test and count()",
]

for other, (test, *values), body in product(OTHERS, TESTS, BODIES):
    for sent in values:
        script = HEADER + fill(SCRIPT, other=other, sent=sent, body=fill(body, test=test))
        report = Report({"show.py": script}, "go")
        with report.explaining(body):
            acts = runs_of_mute(script, seed=0) > 0
            assert report.most_runs["handle"] == acts, f"whether it acts: {acts}"
