#!/usr/bin/env python3
"""A method's call of its namesake is reported just if the scripts really make several objects."""
from itertools import product
from multiprocessing import Pool

from harness import Report
from trials import HEADER, Bus, Outside, fill

WARNING = "can't tell whose refresh() is called here"

# Each object of a `Counted` class is a child of the one before. The last has a library's object.
SCRIPT = """
import copy
class Panel(Counted):
  def refresh(self):
    $act
    $descend
  def each_child(self): self.child.refresh()
$make
$start
"""
ACT, DESCEND = "bus.emit('mic')", "self.child.refresh()"
START = "bus.on('go', lambda: top.refresh())"
ONE, TWO = "top = Panel()", "top = Panel()\nPanel()"

# Ways to make one object or several.
MAKES = [
    ONE,
    TWO,
    "top, *rest = [Panel() for n in range(2)]",
    "top = Panel()\nfor n in outside.same([1]): Panel()",
    "top = Panel() if outside else Panel()",
    "if outside: top = Panel()\nelse: top = Panel()",
    "match outside:\n  case None: top = Panel()\n  case _: top = Panel()",
    "def make():\n  if outside: return Panel()\n  return Panel()\ntop = make()",
    "def make():\n  if outside: Panel()\n  return Panel()\ntop = make()",
    "while True:\n  top = Panel()\n  break",
    "def make(): return Panel()\ntop = make()",
    "def make(): return Panel()\ntop = make()\nmake()",
    "def make(): return Panel()\ndef both(): return make()\ntop = both()\nboth()",
    "def make(): return Panel()\ntop, *rest = [make() for n in 'ab']",
    "def make(n):\n  made = Panel()\n  if n: make(n - 1)\n  return made\ntop = make(1)",
    "make = lambda: Panel()\ntop = make()\nmake()",
    "def make(kind): return kind()\ntop = make(Panel)\nmake(Panel)",
    "Kind = Panel\ntop = Kind()\nKind()",
    "top = Panel()\noutside.now(Panel)",
    "top = Panel()\n@bus.on('add')\ndef add(): Panel()\nbus.emit('add')",
    "top = Panel()\ncopy.copy(top)",
    "top = Panel()\ntype(top)()",
    "top = Panel()\ntop.__class__()",
    "top = Panel()\ncopy.copy([1])\nclass Other: pass\nOther(), Other()",
    "top: Panel = Panel()\ndef f(it: Panel) -> Panel: isinstance(it, (Panel, int)); Panel.refresh",
    "class Box(Panel): pass\ntop = Box()",
    "class Box(Panel): pass\ntop = Panel()\nBox()",
    "class Box(Panel):\n  def refresh(self): super().refresh()\ntop = Panel()\nBox()",
    "class Box(Panel):\n  is_counted = False\n  def refresh(self): pass\ntop = Panel()\nBox()",
    "class Box(Panel):\n  @classmethod\n  def new(cls): return cls()\ntop = Box.new()",
    "class Box(Panel):\n  @classmethod\n  def new(cls): return cls()\ntop = Box.new()\nBox.new()",
    "class App:\n  def __init__(self): self.panel = Panel()\ntop = App().panel",
    "class App:\n  def __init__(self): self.panel = Panel()\ntop = App().panel\nApp()",
    "class App:\n  def __init__(self): self.panel = Panel()\n"
    "class Show(App):\n  def __init__(self): super().__init__()\ntop = Show().panel",
    "class App:\n  def __init__(self): self.panel = Panel()\n"
    "app = App()\ntop = app.panel\napp.__init__()",
]
DESCENDS = [
    "for child in outside.same([self.child]): child.refresh()",
    "outside.same([self.child])[0].refresh()",
    "self.each_child()",
    "again = self.child.refresh; again()",
    "outside.now(self.child.refresh)",
    "outside.now(lambda: self.child.refresh())",
]
STARTS = [START, "bus.on('go', top.refresh)", "bus.on('go', lambda: outside.same(top).refresh())"]
ACTS = [ACT, "bus.on('mic', mute)", "hush()"]

# With these there's nothing to report, since the class is known or nothing is announced.
HARMLESS = [
    dict(descend="super().refresh()"),
    dict(descend="Part().refresh()", make=f"class Part(Counted): is_counted = False\n{TWO}"),
    dict(act="len('')"),
    dict(act="len('')", start="@bus.on('go')\ndef refresh(): top.refresh(); bus.emit('mic')"),
]


def script(act=ACT, descend=DESCEND, make=TWO, start=START):
    code = fill(SCRIPT, act=act, descend=descend, make=make, start=start)
    return f"{HEADER}def hush(): bus.emit('mic')\n{code}"


def run(code):
    """Returns how many objects have the method, and how often `mute` runs."""
    made, runs = [], []

    class Library:
        def refresh(self):
            pass

    class Counted(Library):
        is_counted = True

        def __new__(cls):
            new = super().__new__(cls)
            new.child = Library()
            if cls.is_counted:
                if made:
                    made[-1].child = new
                made.append(new)
            return new

        def __copy__(self):
            return type(self)()

    names = {"bus": Bus(), "outside": Outside(), "Counted": Counted}
    exec(code, names | {"count": lambda: runs.append(1)})
    names["bus"].emit("go")
    return len(made), len(runs)


def fault_of(code, is_harmless):
    objects, runs = run(code)
    report = Report({"show.py": code}, "go")
    if runs > report.most_runs["mute"] and not report.has_warnings:
        return f"mute() ran {runs} times\n{report.context}"
    if (WARNING in report.text) != (objects > 1 and not is_harmless):
        return f"it made {objects} objects\n{report.context}"
    return None


def cases():
    for make in MAKES:
        yield script(make=make), False
    for descend, start, make in product(DESCENDS, STARTS, [ONE, TWO]):
        yield script(descend=descend, start=start, make=make), False
    for act, make in product(ACTS, [ONE, TWO]):
        yield script(act=act, make=make), False
    yield script(make="top, other = [globals()['Panel']() for n in 'ab']"), False
    for parts in HARMLESS:
        yield script(**parts), True


if __name__ == "__main__":
    with Pool(3) as pool:
        results = pool.starmap(fault_of, cases())
    faults = [fault for fault in results if fault]
    assert not faults, f"{faults[0]}\n{len(faults)} of {len(results)} reports are wrong"
