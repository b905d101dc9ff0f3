#!/usr/bin/env python3
"""What outside code calls back has to be in the report, however and whenever it's called."""
from itertools import product

from trials import BOUNDED, EXACT, Trial, fill, try_all

SCRIPT = """
import threading
def hush(*args): bus.emit('mic')
class Desk:
  def hush(self, *args): bus.emit('mic')
  def __call__(self, *args): bus.emit('mic')
  @staticmethod
  def quiet(*args): bus.emit('mic')
class Alert:
  def __init__(self, *args): bus.emit('mic')
class Poll:
  def submit(self, vote): pass
unknown = outside.same(Desk())
@bus.on('go')
def handle():
  $body
"""
CALLABLES = ["hush", "lambda *_: hush()", "Desk().hush", "unknown.hush", "unknown.quiet", "Desk()"]
CALLABLES += ["Alert"]
USES = [
    ("outside.now($f)", EXACT),
    ("outside.later(function=$f)", EXACT),
    ("outside.submit($f)", EXACT),
    ("outside.offload($f)", EXACT),
    ("outside.remove_after(lambda: outside.now($f))", EXACT),
    ("outside.each([$f, $f])", EXACT),
    ("job = threading.Thread(target=$f); job.start(); job.join()", EXACT),
    ("list(map($f, 'lr'))", BOUNDED),
    ("list(filter($f, 'lr'))", BOUNDED),
    ("sorted('lr', key=lambda side: outside.now($f) or 0)", BOUNDED),
]

# Ways to make something false, to make it true, and to read it.
SWITCHES = [
    ("on = False", "on = True", "on"),
    ("d = {'on': False}", "d['on'] = True", "d['on']"),
    ("d = {'on': False}\ndef fix(it): it.update(on=True)", "fix(d)", "d.get('on')"),
]
TIMINGS = [
    "$off\noutside.later(lambda: $read and hush())\n$on",
    "$off\ndef check():\n  if $read: hush()\noutside.later(check)\nif coin(): $on",
    "$off\ndef soon(f): outside.later(f)\nsoon(lambda: $read and hush())\n$on",
]
EDITS = [
    "d = {'on': True}\noutside.later(lambda: d.update(on=False))",
    "d = {}\noutside.later(lambda: d.update(on=True))\nd['on'] = False\noutside.wait()",
    "d = {'on': False}\noutside.now(lambda it: it.update(on=True), d)",
    "d = {'on': False}\nlist(map(lambda it: it.update(on=True), [d]))",
]


def trial(body, grade=BOUNDED):
    return Trial(fill(SCRIPT, body=body), grade)


def trials():
    for callable, (use, grade) in product(CALLABLES, USES):
        yield trial(fill(use, f=callable), grade)
    for job in ["Job()", "outside.same(Job())"]:
        kind = "class Job(threading.Thread):\n  def run(self): hush()"
        yield trial(f"{kind}\njob = {job}; job.start(); job.join()", EXACT)
    for (off, on, read), timing in product(SWITCHES, TIMINGS):
        yield trial(fill(timing, off=off, on=on, read=read))
        yield trial(fill(timing, off=off.partition("\n")[0], on="pass", read=read), EXACT)
    yield trial("isinstance(unknown, Alert), repr(unknown)", EXACT)
    for edit in EDITS:
        yield trial(f"{edit}\nif d['on']: hush()")


if __name__ == "__main__":
    try_all(list(trials()))
