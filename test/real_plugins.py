#!/usr/bin/env python3
"""However plugins are made, and whatever they replace, the report covers them or warns."""
from itertools import product

from trials import BOUNDED, EXACT, WARNED, Trial, fill, try_all

CLASSES = """
import inspect, sys
PLUGINS, BY_NAME = [], {}
def register(cls): PLUGINS.append(cls); return cls
def named(name):
  def keep(cls): BY_NAME[name] = cls; return cls
  return keep
def start(cls): cls(); return cls
class Registry(type):
  def __init__(cls, name, bases, body):
    if bases: PLUGINS.append(cls)
class Starter(type):
  def __init__(cls, name, bases, body):
    if bases: cls()
$wire
class Plugin($meta):
  def __init__(self): $init
  def handle(self): bus.emit('mic')
  @classmethod
  def create(cls): return cls()
  $hook
$decorator
class Left(Plugin): $left
$decorator
class Right(Plugin): pass
$make
"""
PLAIN = dict(init="bus.on('go', self.handle)", left="pass", wire="", meta="", hook="", decorator="")
WIRE = "def wire(cls): bus.on('go', cls().handle); return cls"
HOOK = "def __init_subclass__(cls): "
EACH = "for cls in PLUGINS: cls()"
MEMBERS = "inspect.getmembers(sys.modules[__name__], inspect.isclass)"

# Ways to make one object of each subclass, or more.
MAKES = [
    (dict(make="for cls in (Left, Right): cls()"), EXACT),
    (dict(make="Left.create(), Right.create()"), EXACT),
    (dict(make="Left(), Right(), repr(Plugin.__subclasses__())"), EXACT),
    (dict(make="Left(), Right()", decorator="@register"), EXACT),
    (dict(make="", decorator="@start"), EXACT),
    (dict(make="", wire=WIRE, decorator="@wire", init="pass"), EXACT),
    (dict(make="", hook=f"{HOOK}cls()"), EXACT),
    (dict(make="", meta="metaclass=Starter"), BOUNDED),
    (dict(make="for cls in Plugin.__subclasses__(): cls()"), WARNED),
    (dict(make="for cls in Plugin.__subclasses__(): cls.create()"), WARNED),
    (dict(make="every = [cls() for cls in sorted(Plugin.__subclasses__(), key=str)]"), WARNED),
    (dict(make="list(map(start, Plugin.__subclasses__()))"), WARNED),
    (dict(make="outside.each(Plugin.__subclasses__())"), WARNED),
    (dict(make=EACH, decorator="@register"), WARNED),
    (dict(make=EACH, hook=f"{HOOK}PLUGINS.append(cls)"), WARNED),
    (dict(make=EACH, meta="metaclass=Registry"), WARNED),
    (dict(make=f"PLUGINS[:] = [Left, Right]\n{EACH}"), WARNED),
    (dict(make=f"register(Left), register(Right)\nfor side in 'lr':\n  {EACH}"), WARNED),
    (dict(make="outside.each(PLUGINS)", decorator="@register"), WARNED),
    (dict(make="BY_NAME['a'](), BY_NAME['a']()", decorator="@named('a')"), WARNED),
    (dict(make="for cls in {'l': Left, 'r': Right}.values(): cls()"), WARNED),
    (dict(make="for name in ('Left', 'Right'): globals()[name]()"), WARNED),
    (dict(make=f"for _, cls in {MEMBERS}:\n  if Plugin in cls.__bases__: cls()"), WARNED),
]

# What else may be so, which mustn't hide the plugins.
SETTINGS = [
    ("$make", "pass"),
    ("$make", "\n  def __init__(self): Plugin.__init__(self)"),
    ("def load():\n  pass\n  $make\ndef near(): load()\ndef main(): near()\nmain()", "pass"),
    ("$make\nLeft()", "pass"),
]

# An object whose class can't be told, and ways for its subclass to change what it does.
REPLACED = """
import typing
class Plugin(typing.Generic[typing.AnyStr]):
  def handle(self):
    $use
  $base
class Mixin:
  $method
$subclass
left = outside.same(Left())
bus.on('go', lambda: left.handle())
bus.on('x', lambda on: on and bus.emit('mic'))
"""
SUBCLASSES = [
    "class Left(Plugin):\n  $method",
    "class Left(Plugin[str]):\n  $method",
    "class Left(Mixin, Plugin): pass",
    "class Middle(Plugin): pass\nclass Left(Middle):\n  $method",
    "class Left(Plugin): it = Mixin.__dict__['it']",
]
TEST = "if self.it(): bus.emit('mic')"
METHODS = [
    ("def it(self): return False", "def it(self): return True", TEST),
    ("def it(self): return False", "it = lambda self: True", TEST),
    ("@staticmethod\ndef it(): return False", "@staticmethod\ndef it(): return True", TEST),
    ("def it(self): return False", "def it(self): return True", "bus.emit('x', on=self.it())"),
    ("def it(self): pass", "def it(self): bus.emit('mic')", "self.it()"),
    ("@property\ndef it(self): pass", "@property\ndef it(self): bus.emit('mic')", "self.it"),
    (
        "def it(self, fields): pass",
        "def it(self, fields): fields['on'] = True",
        "fields = {'on': False}\nself.it(fields)\nbus.emit('x', **fields)",
    ),
    (
        "def it(self, fields): pass",
        "def it(self, fields): fields['on'] = True",
        "fields = {'on': False}\noutside.same(self).it(fields)\nbus.emit('x', **fields)",
    ),
]


def trials():
    for (parts, grade), (setting, left) in product(MAKES, SETTINGS):
        make = fill(setting, make=parts["make"])
        yield Trial(fill(CLASSES, **PLAIN | parts | dict(make=make, left=left)), grade)
    yield Trial(fill(CLASSES, **PLAIN | dict(make="", decorator="@outside.now")), WARNED)

    for subclass, (base, method, use) in product(SUBCLASSES, METHODS):
        parts = dict(base=base, method=method, use=use, subclass=fill(subclass, method=method))
        is_guessed = "__dict__" in subclass or "property" in method  # Guesses don't nest.
        yield Trial(fill(REPLACED, **parts), WARNED if is_guessed else BOUNDED)


if __name__ == "__main__":
    try_all(list(trials()))
