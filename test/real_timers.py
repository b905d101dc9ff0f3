#!/usr/bin/env python3
"""A function that a timer or a thread is given is followed or reported, as a direct call's is."""
from itertools import product

from templates import CALLERS
from trials import EXACT, WARNED, Trial, fill, try_all

SCRIPT = """
import asyncio, dataclasses, functools, sched, threading
from concurrent.futures import ThreadPoolExecutor
from threading import Timer as Delay
def hush(): bus.emit('mic')
def stay(): pass
def finish(job): job.start(); job.join()
$code
$kind
$caller
"""

# Ways to run $f, each with the definitions that it needs.
RUNNERS = [
    ("", "finish(threading.Timer(0, $f))"),
    ("", "finish(Delay(interval=0, function=$f))"),
    ("", "finish(threading.Thread(None, $f))"),
    ("", "finish(threading.Thread(target=functools.partial($f)))"),
    ("", "finish(threading.Thread(**{'target': $f}))"),
    ("def soon(it): finish(threading.Thread(target=it, daemon=True))", "soon($f)"),
    ("class Soon(Delay): pass", "finish(Soon(0, $f))"),
    ("class Soon(Delay):\n  def __init__(s, it): super().__init__(0, it)", "finish(Soon($f))"),
    ("class Soon(Delay):\n  def __init__(s, it): Delay.__init__(s, 0, it)", "finish(Soon($f))"),
    ("", "with ThreadPoolExecutor() as crew: crew.submit($f)"),
    ("", "asyncio.run(asyncio.to_thread($f))"),
    ("", "plan = sched.scheduler(); plan.enter(0, 1, $f); plan.run()"),
    ("", "it = asyncio.new_event_loop(); it.call_later(0, $f); it.stop(); it.run_forever()"),
]

DESK = """
class Desk:
  def __init__(self): self.action = stay
  def arm(self): self.action = hush
  def on_2(self): hush()
desk = Desk()
desk.arm()"""

# Each has its setup code, the lines that come before the timer, and the function.
CHOSEN = [
    ("", "$run", "hush if outside else stay"),
    ("", "if outside: f = hush\nelse: f = stay\n$run", "f"),
    ("chosen = None", "$run", "chosen or hush"),
    ("actions = {}\nactions[2] = hush", "$run", "actions[2]"),
    ("actions = {}\nactions[2] = hush", "$run", "actions.get(2, stay)"),
    ("actions = {}\nactions[2] = hush\nACTION = actions[1 + 1]", "$run", "ACTION"),
    ("todo = []\ntodo.append(hush)", "for f in todo:\n  $run", "f"),
    (DESK, "$run", "getattr(desk, f'on_{1 + 1}')"),
    (DESK, "$run", "desk.action"),
    ("functools.spare = hush", "$run", "functools.spare"),
    ("def act(): pass\ndef arm():\n  global act\n  act = hush\narm()", "$run", "act"),
    ("@dataclasses.dataclass\nclass Key: act: object\nkey = Key(hush)", "f = key.act\n$run", "f"),
    ("", "def ask(e):\n  $run\nbus.on('ask', ask)\nbus.emit('ask', {'then': hush})", "e['then']"),
]
TOLD = [
    ("", "$run", "hush"),
    ("", "f = hush\n$run", "f"),
    ("actions = {2: hush, 3: stay}", "$run", "actions[2]"),
    (DESK, "$run", "desk.on_2"),
    ("", "$run", "threading.get_ident"),
]


def trials():
    for cases, grade in [(CHOSEN, WARNED), (TOLD, EXACT)]:
        for at, ((code, lines, f), (kind, run)) in enumerate(product(cases, RUNNERS)):
            use = fill(lines, run=fill(run, f=f))
            caller = fill(CALLERS[at % 2], use=use)
            yield Trial(fill(SCRIPT, code=code, kind=kind, caller=caller), grade)


if __name__ == "__main__":
    try_all(list(trials()))
