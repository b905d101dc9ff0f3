// Events' names that are built from fields, and the patterns that subscribe to them.
import shlex
import server/scenarios { run_command, write_file }
import ../main { expect_report, refusal, with_tool }
import ../reader { events, mutes, names_from, passed_on, read_lines, runs_of, warned }

test "a pattern's filter, once and changes in place work as a name's do" {
  filtered = "@on('sc*', when=lambda e: e['name'] == NAME)\ndef f(e): pass"
  expect runs_of("f", "pass", "NAME = 'brb'\n{filtered}") == "1"
  expect runs_of("f", "pass", "NAME = 'live'\n{filtered}") == "0"
  expect runs_of("f", "emit('x.a'); emit('x.b')", "@once('x.*')\ndef f(e): pass") == "1"

  body = "e = \{'name': 'brb'}\nemit('x.a.b', e)\nif e['name'] == 'live': emit('mic')"
  rename = "def rename(e): e['name'] = 'live'"
  expect mutes(body, "{rename}\non('{each("*", "x.*", "*a*b")}', rename)") == "1"
  expect mutes(body, "{rename}\non('{each("y*", "*b*a*", "x.a.*.b")}', rename)") == "0"
}

test "a pattern's handler doesn't confuse a dictionary with the parameters beside it" {
  loud = "@on('x.*')\ndef f(e, quiet=False):\n  if not quiet: emit('mic')"
  expect mutes("emit('x.a', \{'quiet': True})", loud) == "1"
}

test "a name is built from fields and constants" {
  expect names_from("emit(e['scene'])") == "Brb "
  expect names_from(
    each(
      `emit(f"{TOP}.{e['scene'].strip().lower()}.{e['key']}")`,
      `emit((TOP + "." + e["scene"]).lower().strip() + f".{e.key}")`,
      `name = f"SCENE.{e.scene}".strip(); name += ".3"; emit(event=name.lower())`,
      `(lambda name: emit(f"scene.{name}"))(e["scene"].strip().lower() + ".3")`,
    ),
    "TOP = 'scene'",
  ) == "scene.brb.3"
  expect names_from("emit('x', 'a')", "on('x', lambda it: emit(it) or emit(f'\{it}b'))") == "x,a,ab"
}

test "a name isn't known if a part is unknown, isn't text or has a format" {
  name = each(
    `e["free"]`,
    `e["key"]`,
    `"a" + e["key"]`,
    `f"a{e['level']}"`,
    `f"a{e['on']}"`,
    `f"a{e.get('other')}"`,
    `f"a{e['key']:02}"`,
    `f"a{e['scene']!r}"`,
    `f"{3:02}{e['scene']}"`,
  )
  expect names_from("emit({name})") == "?"
  expect names_from("if not e['on']: emit({name})") == ""
}

test "an Enum's member can name an event through a field, but isn't text in an f-string" {
  relay = "class Ev(Enum): A = 1\non('x', lambda e: emit(e['to']) or emit(f'to.\{e.to}'))"
  expect names_from("emit('x', to=Ev.A)", relay) == "x,Ev.A,?"
}

test "an unknown name that isn't built from fields and constants is reported wherever it is" {
  name = each(`f"{e['x']}.{pick()}"`, `f"light.{3:02}"`)
  expect warned(read_lines(["on('a', lambda e: emit({name}))"]))
    == ["1: can't tell which event is announced here"]
}

test "text that's built from a field fills another" {
  expect passed_on("a='x'", "e", `b=f"{e['a']}", c=e["a"] + "y"`) == `{b="x", c="xy"}`
}

test "a built name's handlers may change the contents, or take them beside other parameters" {
  body = "d = \{'n': 1}\nemit('x.' + e['name'], d)\nif d['n'] == 2: emit('mic')"
  expect mutes(body, "def f(e): e['n'] = 2\non('{each("x.brb", "*b")}', f)") == "1"
  expect mutes(body, "def f(e): e['n'] = 2\non('{each("y.brb", "y*")}', f)") == "0"
  loud = "@on('brb')\ndef f(e, quiet=False):\n  if not quiet: emit('mic')"
  expect mutes("emit(e['name'], \{'quiet': True})", loud) == "1"
}

test "events that differ in what a name could be built from don't share a place" {
  relay = "on('x', lambda e: emit(e.get('to', 'a')))"
  expect names_from("emit('x')\nemit('x', **load())", relay) == "x,x,a,?"
}

test "a field that a later handler has captured isn't read from that handler's event" {
  found = read_lines(["@on('a')", "def f(e):", "  to = e['to']", "  on('b', lambda e: emit(to))"])
  expect warned(found).has("4: can't tell which event is announced here")
  kept = read_lines([
    "class Reply:",
    "  def __init__(self, to): self.to = to; on('b', self.send)",
    "  def send(self, e): emit(self.to)",
    "on('a', lambda e: Reply(e['to']))",
  ])
  expect warned(kept).has("3: can't tell which event is announced here")
}

test "a conditional name is read like an if" {
  body = each(
    `emit("light.1" if TEST else "light.0")`,
    `name = "LIGHT.1" if TEST else "LIGHT.0"; emit(name.lower())`,
    `emit(f"light.{1 if TEST else 0}")`,
    `emit("light." + ("1" if TEST else "0" if e["on"] else "2"))`,
  )
  expect names_from(body.replace("TEST", "e['key'] == 3")) == "light.1"
  expect names_from(body.replace("TEST", "e['key'] == 4")) == "light.0"
  expect names_from(body.replace("TEST", "busy()")) == "light.1,light.0"
  expect mutes("emit('mic' if a else 'mic')") == "1"
  expect names_from(`emit(f"light.{e['key'] if a else e['free']}")`) == "light.3,?"
}

test "each side of a conditional name is announced or reported, but neither fills a field" {
  found = read_lines(["def f(): emit('a' if x else 'b' if y else pick())"])
  expect events(found) == ["a", "b"]
  expect warned(found) == ["1: can't tell which event is announced here"]
  expect passed_on("a=1", "e", "b='x' if e['a'] else 'y'") == `{b=?}`
}

test "each pattern that fits is a run, and a bare * keeps nothing off the unheard events"
    with scenarios {
  script = """
    from rig import bus, obs
    @bus.on("deck.press")
    def press(e):
        bus.emit("scene.brb")
        bus.emit("mic.mutte")
    @bus.on("scene.*")
    @bus.on("*.brb")
    def redraw(e):
        obs.draw()
    @bus.on("*")
    def log(e):
        print(e)
    """

  stdout = """
    deck.press
    ├─ press()  deck.py:3
    │  ├─ scene.brb
    │  │  ├─ redraw()  deck.py:8
    │  │  ├─ redraw()  deck.py:8
    │  │  └─ log()  deck.py:11
    │  └─ mic.mutte
    │     └─ log()  deck.py:11
    └─ log()  deck.py:11

    Most runs of each handler:
      3  log()     deck.py:11  can fire more than once
      2  redraw()  deck.py:8   can fire more than once
      1  press()   deck.py:3

    Loops: none

    Unheard events:
      mic.mutte: announced at deck.py:5, but nothing subscribes

    """

  expect_report("deck.press deck.py", [("deck.py", script)], stdout)
}

test "a bare * neither accepts a starting event nor hides one that's ruled out" with scenarios {
  with_tool(() => {
    write_file("b.py", "on('*', lambda e: log(e))\non('a*', lambda e: e['on'] and act())")
    start = each("b", "*")
    expect run_command(shlex.join([start, "b.py"]))
      == refusal("the scripts never mention \"{start}\". Their events are: a*")
    report = run_command("ab b.py --with on=False").stdout
    expect report.starts_with("ab \{on=False, …}\n└─ <lambda>()  b.py:1\n\n")
    expect report.ends_with("ab \{on=False, …}: every handler's condition rules it out\n")
  })
}

test "a name is built from known fields, and only reported if it's reached" with scenarios {
  script = """
    from rig import bus, obs
    @bus.on("deck.press")
    def press(e):
        bus.emit(f"scene.\{e['scene'].lower()}")
        bus.emit(f"light.\{e['key']}")
        bus.emit("sound." + e["sound"])
    @bus.on("scene.brb")
    def brb(e):
        obs.show("brb")
    @bus.on("chat")
    def chat(e):
        bus.emit("command." + e["text"])
    """

  stdout = """
    deck.press \{key=3, scene="BRB", …}
    └─ press()  deck.py:3
       ├─ scene.brb
       │  └─ brb()  deck.py:8
       └─ light.3  [unheard]

    Most runs of each handler:
      1  press()  deck.py:3
      1  brb()    deck.py:8

    Loops: none

    Unheard events:
      light.3: announced at deck.py:5, but nothing subscribes

    The report may be incomplete:
      deck.py:6: can't tell which event is announced here

    """

  expect_report("deck.press deck.py --with scene=BRB --with key=3", [("deck.py", script)], stdout)
}
