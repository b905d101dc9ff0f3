// How handlers are subscribed, filtered and decorated.
import server/scenarios
import ../cascades
import ../contents { Contents }
import ../loops
import ../main { expect_report }
import ../reader { listeners, mutes, read_files, read_lines, runs_of, verdict, warned }

fn wrapper(body: Str) -> Text {
  "def wrap(f):\n  def wrapper(*a, **k):\n    {body}\n  return wrapper"
}

test "setup code subscribes each time that it's called" {
  screens = """
    class Screen:
      def __init__(self, scene):
        self.scene = scene
        on('scene', self.draw)
      def draw(self, e):
        if e['name'] == self.scene: paint()
    def main(): Screen('brb'), Screen('brb'), Screen('live')
    """

  expect runs_of("Screen.draw", "pass", screens) == "2"
  relays = "def relay(a, b): on(a, lambda e: emit(b))\nrelay('scene', 'x')\nrelay('x', 'mic')"
  expect mutes("pass", relays) == "1"
  expect runs_of("f", "pass", "def on_scene(f): on('scene', f)\n@on_scene\ndef f(): pass") == "1"
}

test "a handler that subscribes is reported" {
  found = read_lines(["@on('a')", "def again(): on('a', again)"])
  expect warned(found) == ["2: a handler subscribes this each time it runs, but it's counted once"]
}

test "a subscription's filter is a condition of its handler" {
  handler = "@on('scene', when=lambda e: e['name'] == NAME)\ndef f(e): pass"
  expect runs_of("f", "pass", "NAME = 'brb'\n{handler}") == "1"
  expect runs_of("f", "pass", "NAME = 'live'\n{handler}") == "0"
}

test "a handler that subscribes once runs once" {
  expect runs_of("f", "emit('x'); emit('x')", "@once('x')\ndef f(e): pass") == "1"
  expect verdict("emit('go')", each("@once('go')", "@on('go', once=True)")) == :guarded
}

test "what a filter announces is followed" {
  expect mutes("pass", "on('scene', lambda e: 1, when=lambda e: emit('mic'))") == "1"
}

test "a bus that announces events of its own is still the bus" {
  expect mutes("Bus().emit('mic')", "class Bus:\n  def emit(self, name): self.emit('log')") == "1"
}

test "a subscription in a loop counts for each item, or else is reported" {
  expect listeners(read_lines(["for name in ('a', 'b'): on(name, lambda: 1)"]))
    == ["a <lambda>", "b <lambda>"]
  expect warned(read_lines(["for screen in screens: on('a', lambda: 1)"]))
    == ["1: a loop subscribes this on each round, but it's counted once"]
}

test "a helper that's named like the bus isn't taken for it" {
  helper = each(
    "def trigger(name): emit('m' + name)",
    "def trigger(name): switch(name)\ndef switch(name): emit('mic')",
    "def trigger(name): emit(event='mic', text=name)",
    "class Alert(Emitter):\n  def trigger(self, name): self.emit('mic')\ntrigger = Alert().trigger",
  )
  expect mutes("trigger('ic')", helper) == "1"
  expect mutes("fire('mic')", "def fire(name): emit(name); emit(name)") == "2"
}

test "a function that's given to a subscribing decorator isn't its handler" {
  found = read_lines([
    "def is_live(e): return live",
    "@on('a', {each("", "check=")}is_live)",
    "def f(e): 1",
  ])
  expect listeners(found) == ["a f"]
}

test "a filter that can't be read may guard a loop" {
  expect verdict("emit('go')", "@on('go', when=obs.is_idle)") == :guarded
}

test "subscriptions that aren't all counted are reported" {
  expect warned(read_lines(["on('a', lambda: 1, lambda: 2)"]))
    == ["1: can't tell which handler is subscribed here"]
  expect warned(read_lines([
    "def wire(n):",
    "  on('a', lambda: 1)",
    "  if n: wire(n - 1)",
    "wire(2)",
  ])) == ["2: a loop subscribes this on each round, but it's counted once"]
}

test "a decorator may guard a loop, or announce events itself" {
  decorated = "def wrap(f):\n  def wrapper(e):\n    BODY\n  return wrapper\n@on('go')\n@wrap"
  expect verdict("emit('go')", decorated.replace("BODY", "if not busy: f(e)")) == :guarded
  expect verdict("emit('go')", decorated.replace("BODY", "log(); f(e)")) == :endless
  expect warned(read_lines([decorated.replace("BODY", "emit('ran')"), "def f(): pass"]))
    == ["6: the events that this decorator announces aren't followed"]
}

test "a decorator only guards what it wraps and can skip" {
  calm = wrapper("if not busy: f(*a, **k)")
  expect verdict("emit('go')", "{calm}\n@wrap\n@on('go')") == :endless
  expect verdict("again()", "{calm}\n@wrap\ndef again(): emit('go')\n@on('go')") == :guarded
  logging = wrapper("if debug: log()\n    f(*a, **k)")
  expect verdict("emit('go')", "{logging}\n@on('go')\n@wrap") == :endless
}

test "a decorator that repeats a call or changes its arguments is reported, if that matters" {
  wrap = wrapper(
    each(
      "f(*a, **k); f(*a, **k)",
      "while busy(): f(*a, **k)",
      "f(*a, x=1)",
      "k['x'] = 1; f(*a, **k)",
      "later(f, *a)",
    )
  )
  warning = "6: can't tell how often this decorator calls its function, or with what"
  expect warned(read_lines([wrap, "@on('a')", "@wrap", "def g(): pass"])) == [warning]
  expect warned(read_lines([wrap, "", "@wrap", "def g(): emit('a')", "on('b', lambda: g())"]))
    == [warning]
  expect warned(read_lines([wrap, "", "@wrap", "def g(): pass", "on('b', lambda: g())"])) == []
}

test "a decorator guards a handler that an earlier script subscribes" {
  found = read_files([
    ("a.py", "from b import f\non('go', f)"),
    ("b.py", "def calm(f):\n  def g():\n    if ok: f()\n  return g\n@calm\ndef f(): emit('go')"),
  ])
  expect loops.find(cascades.expand(found.subscriptions, "go", Contents {}))[0].verdict == :guarded
}

test "a bus with its own names still has filters, and handlers that run once" with scenarios {
  script = """
    from rig import bus, obs
    @bus.hook("deck.press", when=lambda e: e["key"] == 1)
    def go_live(e):
        obs.start()
    @bus.hook("deck.press", when=lambda e: e["key"] == 2)
    def take_a_break(e):
        bus.send("mic.mute")
        bus.send("mic.mute")
    @bus.once("mic.mute")
    def greet(e):
        obs.say("brb")
    @bus.hook("mic.mute")
    def mute(e):
        obs.mute()
    """

  stdout = """
    deck.press \{key=2, …}
    └─ take_a_break()  deck.py:6
       ├─ mic.mute  [*1]
       │  ├─ greet()  deck.py:10
       │  └─ mute()  deck.py:13
       └─ mic.mute  [same as *1]

    Most runs of each handler:
      2  mute()          deck.py:13  can fire more than once
      1  take_a_break()  deck.py:6
      1  greet()         deck.py:10

    Loops: none

    Unheard events: none

    """

  expect_report(
    "--announce send --subscribe hook --with key=2 deck.press deck.py",
    [("deck.py", script)],
    stdout,
  )
}
