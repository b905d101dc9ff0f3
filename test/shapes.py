"""The ways to write a handler, and to get from there to an announcement, for real_shapes.py.

In a template, $name is a new name, and $body is more generated code.
"""
from dataclasses import dataclass

from trials import BOUNDED, EXACT, WARNED


@dataclass
class Signature:
    """A function's parameters, and how its body gets at the contents."""

    parameters: str
    scene: str = "scene"
    level: str = "level"
    whole: str | None = None  # A dictionary with both fields.
    grade: int = EXACT


DICTIONARY = Signature("e", "e['scene']", "e.get('level')", whole="e")
KEYWORDS = Signature("**fields", "fields['scene']", "fields.get('level', 7)", whole="fields")
NAMED = Signature("scene, level")


@dataclass
class Convention:
    """The ways to write one event's arguments, and the parameters that can take them."""

    arguments: list
    signatures: list


BY_KEYWORD = Convention(
    ["scene=$scene, level=$level", "**{'level': $level}, scene=$scene", "**$whole"],
    [
        NAMED,
        KEYWORDS,
        Signature("level, scene='live'"),
        Signature("*, scene, level, volume=3"),
        Signature("scene, **rest", level="rest['level']", whole="dict(rest, scene=scene)"),
    ],
)
CONVENTIONS = [
    BY_KEYWORD,
    Convention(
        ["{'scene': $scene, 'level': $level}", "$whole", "{**$whole, 'scene': $scene}"],
        [DICTIONARY, Signature("event, volume=3", "event['scene']", "event['level']", "event")],
    ),
    Convention(
        ["data=dict(scene=$scene, level=$level)", "data=$whole"],
        [Signature("data", "data['scene']", "data['level']", whole="data")],
    ),
    Convention(
        ["$scene, $level", "$scene, level=$level"],
        [NAMED, Signature("name, level=7, volume=3", scene="name")],
    ),
    Convention(
        ["$scene, $level"],
        [
            Signature("a, b, /", "a", "b"),
            Signature("scene, *rest", level="rest[0]", grade=BOUNDED),
            Signature("*args, **rest", "args[0]", "args[1]", grade=BOUNDED),
        ],
    ),
    Convention(["$scene", "scene=$scene"], [Signature("scene", level="1")]),
]


@dataclass
class Listener:
    """Subscribes a function to $event. The report calls that `label`."""

    code: str
    label: str = "$name"
    grade: int = EXACT


FUNCTION = "def $name($parameters):\n  $body"
LISTENERS = [
    Listener(f"@bus.on($event)\n{FUNCTION}"),
    Listener(f"{FUNCTION}\nbus.on($event, $name)"),
    Listener(f"{FUNCTION}\nfor _ in ('l', 'r'): bus.on($event, handler=$name)"),
    Listener("""
def wire_$name(wanted):
  @bus.on($event)
  def $name($parameters):
    if $scene != wanted: return
    $body
wire_$name('brb'), wire_$name('live'), wire_$name('brb')"""),
    Listener(label="$name.handle", code="""
class $name:
  def __init__(self, hub, wanted):
    self.wanted_$name = wanted
    hub.on($event, self.handle)
  def handle(self, $parameters):
    if $scene != self.wanted_$name: return
    $body
screens_$name = [$name(bus, each) for each in ('brb', 'live', 'live')]"""),
    Listener(label="$name.handle", code="""
class Base$name:
  def __init__(self): bus.on($event, self.handle)
  def handle(self, *args, **fields): bus.emit('unheard')
class $name(Base$name):
  def __init__(self): super().__init__()
  def handle(self, $parameters):
    $body
$name()"""),
    Listener(label="$name.handle", code="""
class $name:
  @classmethod
  def handle(cls, $parameters):
    $body
bus.on($event, $name.handle)"""),
    Listener(label="$name.handle", code="""
class $name:
  @staticmethod
  def handle($parameters):
    $body
bus.on($event, $name().handle)"""),
]


# Filters and `once`.
LISTENERS += [
    Listener(f"@bus.on($event, when=lambda $parameters: $scene == 'brb')\n{FUNCTION}"),
    Listener(f"""
def wants_$name($parameters): return $scene != 'brb'
{FUNCTION}
bus.on($event, $name, when=wants_$name)"""),
    Listener(grade=BOUNDED, code=f"""
def wants_$name($parameters):
  if $scene == 'brb': return coin()
  return True
@bus.on($event, when=wants_$name)
{FUNCTION}"""),
    Listener(grade=BOUNDED, code=f"""
{FUNCTION}
for wanted_$name in ('brb', 'live'):
  bus.on($event, $name, when=lambda $parameters: $scene == wanted_$name)"""),
    Listener(f"@bus.once($event)\n{FUNCTION}", grade=BOUNDED),
    Listener(f"@bus.on($event, once=True)\n@bus.on($event)\n{FUNCTION}", grade=BOUNDED),
    Listener(f"def my_$name(f): return bus.on($event, f)\n@my_$name\n{FUNCTION}"),
]


def wrapping(body):
    """Returns a decorator, whose wrapper has this body."""
    return f"def wrap_$name(f):\n  def wrapper(*args, **fields):\n    {body}\n  return wrapper\n"


CALL = "f(*args, **fields)"
WRAPPERS = [
    (wrapping(f"return {CALL}"), EXACT),
    (wrapping(f"if coin(): {CALL}"), BOUNDED),
    (wrapping(f"{CALL}; {CALL}"), WARNED),
    (wrapping(f"for _ in range(2): {CALL}"), WARNED),
    (wrapping("f(*map(flipped, args), **flipped(fields))"), WARNED),
    (wrapping(f"fields.update(flipped(fields)); {CALL}"), WARNED),
    (wrapping(f"bus.emit('unheard'); {CALL}"), WARNED),
    (wrapping(f"tell_$name(); {CALL}") + "def tell_$name(): bus.emit('unheard')\n", WARNED),
    ("""
class wrap_$name:
  def __init__(self, f): self.f = f
  def __call__(self, *args, **fields): self.f(*args, **fields); self.f(*args, **fields)
""", WARNED),
]
for code, grade in WRAPPERS:
    LISTENERS.append(Listener(f"{code}@bus.on($event)\n@wrap_$name\n{FUNCTION}", grade=grade))

# The bus is given the function before it's wrapped.
LISTENERS.append(Listener(f"{wrapping('pass')}@wrap_$name\n@bus.on($event)\n{FUNCTION}"))


@dataclass
class Route:
    """A handler runs `use`, which leads to a $body. `code` may be in another module."""

    use: str
    code: str = ""
    signature: Signature | None = None  # If it's None, the $body is in `use`.
    grade: int = EXACT


def helper(use, code, grade=EXACT):
    return Route(use, code, NAMED, grade)


ROUTES = [
    helper("$api($scene, level=$level)", FUNCTION),
    helper("$api(**$whole)", FUNCTION, BOUNDED),
    helper("$api(*[$scene, $level])", FUNCTION, BOUNDED),
    Route("$api($whole)", FUNCTION, DICTIONARY),
    Route("$api(level=$level, scene=$scene)", FUNCTION, KEYWORDS),
    Route("$api(**$whole)", FUNCTION, KEYWORDS, BOUNDED),
    Route("def $name():\n  $body\n$name()"),
    helper("$api.act($scene, $level)", """
class Desk$name:
  def act(self, $parameters):
    $body
$name = Desk$name()"""),
    helper("$api().act($scene, $level)", """
class Base$name:
  def act(self, scene, level): self.finish(scene, level)
  def finish(self, scene, level): bus.emit('unheard')
class $name(Base$name):
  def act(self, scene, level): super().act(scene, level)
  def finish(self, $parameters):
    $body"""),
    helper("$api.part_$name.act($scene, $level)", """
class Part$name:
  def act(self, $parameters):
    $body
class Desk$name:
  def __init__(self): self.part_$name = Part$name()
$name = Desk$name()"""),
]
ROUTES += [
    helper("$api($scene, $level)", f"{code}@wrap_$name\n{FUNCTION}", grade)
    for code, grade in WRAPPERS
]


def manager(enter="return self", leave="pass"):
    return f"""
class $name:
  def __enter__(self): {enter}
  def __exit__(self, kind, *rest): {leave}"""


ANNOUNCING = manager(leave="bus.emit('unheard')")
SWALLOWING = manager(leave="return kind is KeyError")
ROUTES += [
    Route("with threading.RLock():\n  $body"),
    Route("with $api() as $name_desk, threading.RLock():\n  $body", manager()),
    Route("with $api():\n  $body", manager(enter="bus.emit('unheard')")),
    Route("with $api():\n  $body", ANNOUNCING),
    Route("with $api():\n  $body\n  if coin(): return", ANNOUNCING, grade=BOUNDED),
    Route("with $api(): raise KeyError\n$body", SWALLOWING, grade=BOUNDED),
    Route("with contextlib.suppress(KeyError): raise KeyError\n$body", grade=BOUNDED),
    helper("with $api($scene, $level): pass", """
@contextlib.contextmanager
def $name($parameters):
  yield
  $body"""),
    Route("with $api(): raise KeyError\n$body", grade=BOUNDED, code="""
@contextlib.contextmanager
def $name():
  try: yield
  except KeyError: pass"""),
    helper("with $api() as $name_desk: $name_desk.act($scene, $level)", f"""{manager()}
  def act(self, $parameters):
    $body"""),
]

# Methods that aren't where they first seem to be.
ROUTES += [
    helper("$api($scene, $level)", """
class Action$name:
  def __call__(self, $parameters):
    $body
$name = Action$name()"""),
    helper("$api().act($scene, $level)", """
class Root$name:
  def act(self, $parameters):
    $body
class Left$name(Root$name): pass
class Right$name:
  def act(self, scene, level): pass
class $name(Left$name, Right$name): pass"""),
    helper("$api().act($scene, $level)", """
class Root$name:
  def act(self, scene, level): pass
class Left$name(Root$name):
  def act(self, scene, level): super().act(scene, level)
class Right$name(Root$name):
  def act(self, $parameters):
    $body
class $name(Left$name, Right$name): pass"""),
    helper("$api[0].start_$name($scene, $level)", grade=BOUNDED, code="""
class Base$name:
  def start_$name(self, scene, level): self.finish_$name(scene, level)
  def finish_$name(self, scene, level): pass
class Desk$name(Base$name):
  def finish_$name(self, $parameters):
    $body
$name = list([Desk$name()])"""),
    Route("$api.state_$name", signature=Signature("self", "'brb'", "1"), code="""
class Desk$name:
  @property
  def state_$name($parameters):
    $body
$name = Desk$name()"""),
]

# Functions that are handed around, or chosen as the script runs.
RELAY = """
def inner_$name(action, *args): action(*args)
def outer_$name(action, *args): inner_$name(action, *args)
"""
ROUTES += [
    helper("$api[0]($scene, $level)", f"{FUNCTION}\n$name = [$name]", WARNED),
    helper("$api($scene, $level)", f"{FUNCTION}\n$name = functools.partial($name)", WARNED),
    helper("$api($scene, $level)", grade=WARNED, code="""
if threading:
  def $name($parameters):
    $body
else:
  def $name(scene, level): pass"""),
    helper("$api.press($scene, $level)", grade=WARNED, code="""
class Button$name:
  def __init__(self): self.action_$name = None
  def press(self, scene, level): self.finish(scene, level)
  def finish(self, scene, level): self.action_$name(scene, level)
def act_$name($parameters):
  $body
$name = Button$name()
$name.action_$name = act_$name"""),
    helper("$api($scene, $level)", grade=BOUNDED, code=f"""{RELAY}
def $name(scene, level): outer_$name(act_$name, scene, level)
def act_$name($parameters):
  $body"""),
    Route("$api()\n$body", f"{RELAY}def $name(): outer_$name(bus.emit, 'unheard')", grade=WARNED),
    helper("$api($scene, $level)", grade=BOUNDED, code="""
def inner_$name(actions, *args):
  for action in actions: action(*args)
def outer_$name(actions, *args): inner_$name(actions, *args)
def $name(scene, level): outer_$name([act_$name], scene, level)
def act_$name($parameters):
  $body"""),
]
