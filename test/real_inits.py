#!/usr/bin/env python3
"""An object's attribute is known just if real runs set it once, and always to the same value."""
import random
import re
from collections import Counter
from itertools import product
from multiprocessing import Pool

from harness import Report
from trials import Bus, Outside, fill

# `Counted` is a library's class. The $code makes the object `mic`.
SCRIPT = """
class Device(Counted):
  def __init__(self, name, options=None):
    self.name = name
    $hook
class Wired(Device):
  def __init__(self, name): super().__init__(name)
$code
@bus.on('go')
def press(): bus.emit('seen', name=mic.name)
"""
MIC = "class Mic(Wired):\n  def __init__(self, names):\n    $body\nmic = Mic($names)"

# Each is an `__init__`'s body, which may $set the attribute to `x`.
BODIES = [
    "x = 'desk'\n$set",
    "for x in names: $set",
    "for x in outside.same(names + ['lav']): x = 'desk'; $set",
    "for n in range(2): x = 'desk'; $set",
    "for n in range(1): x = 'desk'; $set",
    "for x in names:\n  $set\n  if x == 'desk' and coin(): break",
    "for x in names:\n  $set\n  break",
    "for x in names:\n  $set\n  return",
    "for x in names:\n  $set\n  if coin(): continue\n  break",
    "for x in names:\n  for n in (1, 2):\n    $set\n    break",
    "for x in names + ['lav']:\n  if coin():\n    $set\n    break",
    "for x in ['desk', 'boom']:\n  if x == 'boom' or coin():\n    $set\n    break",
    "for n in names: pass\nelse: x = 'desk'; $set",
    "x = 'desk'\nwhile True:\n  $set\n  if coin(): break",
    "x = 'desk'\nwhile True:\n  $set\n  break",
    "for x in names:\n  try:\n    $set\n    1 / coin()\n    break\n  except Exception: pass",
    "try: x = 'desk'\nfinally: x = 'desk'; $set",
]
SETS = ["super().__init__(x)", "Device.__init__(self, x)"]
OWN_SETS = ["self.name = x", "setattr(self, 'name', x)"]

# Bodies with several calls of a base's `__init__`.
CALLS = [
    "Device.__init__(self, 'desk'); Device.__init__(self, 'desk')",
    "Device.__init__(self, 'desk', {}); Wired.__init__(self, 'boom')",
    "[Device.__init__(self, x) for x in ('desk', 'boom')]",
    "if coin(): super().__init__('desk')\nelse: super().__init__('desk')",
    "if coin(): super().__init__('desk')\nelse: super().__init__('boom')",
    "if coin(): Device.__init__(self, 'desk', {})\nelse: Wired.__init__(self, 'boom')",
    "super().__init__('desk')\nif names: self.__init__([])",
]

# A class's method, and what a script does to its object.
RESETS = [
    ("def reset(self): self.__init__('boom')", "mic.reset()"),
    ("def reset(self): super().__init__('boom')", "mic.reset()"),
    ("def reset(self): Device.__init__(self, 'boom')", "mic.reset()"),
    ("def reset(self): type(self).__init__(self, 'boom')", "mic.reset()"),
    ("def reset(self): outside.now(lambda: self.__init__('boom'))", "mic.reset()"),
    ("def __init__(self, x): super().__init__(x)\nreset = __init__", "mic.reset('boom')"),
    ("def __init__(self, x): self.reset(x)\ndef reset(self, x): super().__init__(x)",
     "mic.reset('boom')"),
    ("pass", "mic.__init__('boom')"),
    ("pass", "Mic.__init__(mic, 'boom')"),
    ("pass", "outside.same(mic).__init__('boom')"),
    ("pass", "outside.now(mic.__init__, 'boom')"),
    ("pass", "getattr(mic, '__init__')('boom')"),
    ("all = []\ndef __new__(cls, x):\n  cls.all.append(super().__new__(cls))\n  return cls.all[0]",
     "Mic('boom')"),
]

# Each leaves `mic` as it was made.
BYSTANDERS = [
    "class Lamp(Device):\n  def reset(self): self.__init__('red')\nLamp('blue').reset()",
    "class Lamp(Device):\n  def reset(self): super().__init__('red')\nLamp('blue').reset()",
    "lamp = Wired('blue')\nlamp.__init__('red')",
    "class Mic(Device):\n  def reset(self): super(Device, self).__init__()",
    "class Mic(Device):\n  def __new__(cls, x):\n    made = super().__new__(cls)\n    return made",
    "class Mic(Device):\n  def __init__(self, x): self.wire(x)\n"
    "  def wire(self, x): super().__init__(x); bus.emit('wired')",
    "for side in ('left', 'right'): Mic(side)",
]

# One object's `__init__` sets another's attribute.
OTHERS = [
    "class Desk:\n  def __init__(self, it, x): it.name = x; bus.emit('made')\n"
    "def main():\n  it = Mic()\n  Desk(it, 'desk')\n  $more\n  return it\nmic = main()",
    "class Desk:\n  def __init__(self, it, x):\n    self.input = Mic()\n    self.input.name = x\n"
    "it = Desk(0, 'desk')\n$more\nmic = it.input",
]


def scripts(hook):
    whole = fill(SCRIPT, hook=hook, code="$code")
    bare = whole.replace("self.name = name", "pass")
    for body, names in product(BODIES, ["['desk']", "['desk', 'boom']"]):
        for template, setter in [*product([whole], SETS), *product([bare], OWN_SETS)]:
            yield fill(template, code=fill(MIC, body=fill(body, set=setter), names=names))
    for body in CALLS:
        yield fill(whole, code=fill(MIC, body=body, names="['desk']"))
    for (method, use), place in product(RESETS, ["$use", "bus.on('go', lambda: $use)"]):
        code = fill("class Mic(Device):\n  $method\nmic = Mic('desk')", method=method)
        yield fill(whole, code=f"{code}\n{fill(place, use=use)}")
    for code in BYSTANDERS:
        yield fill(whole, code=f"class Mic(Device): pass\n{code}\nmic = Mic('desk')")
    for code, more in product(OTHERS, ["pass", "Desk(it, 'boom')", "Desk(it, 'desk')"]):
        yield fill(bare, code=f"class Mic(Counted): pass\n{fill(code, more=more)}")


def shown_by_a_run(script, seed):
    rng, sets = random.Random(seed), Counter()

    class Counted:
        name = None

        def __setattr__(self, name, value):
            sets[self, name] += 1
            super().__setattr__(name, value)

    names = {"bus": Bus(), "outside": Outside(), "Counted": Counted}
    names["coin"] = lambda: rng.random() < 0.5
    exec(script, names)
    names["bus"].emit("go")
    return "?" if sets[names["mic"], "name"] > 1 else f'"{names["mic"].name}"'


def fault_of(script, is_followed):
    real = {shown_by_a_run(script, seed) for seed in range(16)}
    expected = real.pop() if len(real) == 1 else "?"
    report = Report({"show.py": script}, "go")
    [shown] = re.findall(r"seen \{name=(.*)\}", report.text)
    is_right = shown == expected or shown == "?" and not is_followed
    return None if is_right else f"the name should be {expected}\n{report.context}"


if __name__ == "__main__":
    # The reader may not follow a base's `__init__` at all, unless it uses the bus.
    cases = [(script, True) for script in scripts("bus.emit('made')")]
    cases += [(script, False) for script in scripts("pass")]
    with Pool(3) as pool:
        faults = [fault for fault in pool.starmap(fault_of, cases) if fault]
    assert not faults, f"{faults[0]}\n{len(faults)} of {len(cases)} reports are wrong"
