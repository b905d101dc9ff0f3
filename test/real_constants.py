#!/usr/bin/env python3
"""Whatever a script changes, by whichever name, mustn't be taken for a constant."""
from itertools import product

from templates import ALIASES
from trials import EXACT, Trial, fill, try_all

# Where a list is kept, and an expression for it.
HOMES = [
    ("SCREENS = ['left']", "SCREENS"),
    ("class Desk:\n  def __init__(self): self.screens = ['left']\ndesk = Desk()", "desk.screens"),
    ("class Desk: screens = ['left']", "Desk.screens"),
]

# Ways to make the $change in one of the ALIASES.
CHANGES = ["xs.append('right')", "xs += ['right']", "xs[1:] = ['right']"]


def lists():
    use = "for side in $list: bus.emit('mic')"
    for at, ((home, name), alias) in enumerate(product(HOMES, ALIASES)):
        script = f"{home}\n{alias}\n@bus.on('go')\ndef handle():\n  {use}"
        yield Trial(fill(script, list=name, change=CHANGES[(at + at // len(ALIASES)) % 3]))
        yield Trial(fill(script, list=name, change="len(xs)"), EXACT)
    for alias in ALIASES:
        if "bus.on" not in alias:
            body = fill(f"sides = ['left']\n{alias}\n{use}", list="sides", change=CHANGES[0])
            yield Trial(fill("@bus.on('go')\ndef handle():\n  $body", body=body))


# Each makes a `config` whose scene is "live".
CONFIGS = [
    "class Config:\n  scene = 'live'\n  def load(self, saved): $load\nconfig = Config()",
    """
class Config:
  def __init__(self): self.scene = 'live'
  def load(self, saved): $load
config = Config()""",
    """
class Base: scene = 'live'
class Config(Base):
  def load(self, saved): $load
config = Config()""",
]
LOADS = [
    "$owner.scene = saved['scene']",
    "setattr($owner, 'scene', saved['scene'])",
    "[setattr($owner, key, saved[key]) for key in saved]",
    "$owner.__dict__.update(saved)",
    "vars($owner)['scene'] = saved['scene']",
]
IF_BRB = "@bus.on('go')\ndef handle():\n  if $scene == 'brb': bus.emit('mic')"


def attributes():
    saved, use = "{'scene': 'brb'}", fill(IF_BRB, scene="config.scene")
    for config, load in product(CONFIGS, LOADS):
        inside = fill(config, load=fill(load, owner="self"))
        yield Trial(f"{inside}\nconfig.load({saved})\n{use}")
        helper = f"def load(owner, saved): {fill(load, owner='owner')}\nload(config, {saved})"
        yield Trial(f"{fill(config, load='pass')}\n{helper}\n{use}")
    for config in CONFIGS:
        yield Trial(f"{fill(config, load='print(vars(self))')}\n{use}", EXACT)
    for load in [f"globals().update({saved})", "globals()['scene'] = 'brb'"]:
        yield Trial(f"scene = 'live'\n{load}\n{fill(IF_BRB, scene='scene')}")


def subclasses():
    base = """
class Screen:
  scene = 'live'
  def show(self):
    if self.scene == 'brb': bus.emit('mic')"""
    others = [
        "class Break(Screen): scene = 'brb'",
        "class Pause: scene = 'brb'\nclass Break(Pause, Screen): pass",
        "class Break(Screen):\n  @property\n  def scene(self): return 'brb'",
    ]
    for other, screen in product(others, ["Break()", "outside.same(Break())"]):
        yield Trial(f"{base}\n{other}\nscreen = {screen}\nbus.on('go', lambda: screen.show())")


def enums():
    for base, value in product(["Enum", "str, Enum"], ["'brb'", "'live'"]):
        scenes = f"from enum import Enum\nclass Scene({base}): BRB = 'brb'; AWAY = {value}"
        use = "bus.on('go', lambda: Scene.AWAY == Scene.BRB and bus.emit('mic'))"
        yield Trial(f"{scenes}\n{use}", EXACT)


if __name__ == "__main__":
    try_all([*lists(), *attributes(), *subclasses(), *enums()])
