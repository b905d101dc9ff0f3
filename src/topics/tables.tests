// Lookups in a dictionary that the scripts never change.
import server/scenarios
import ../main { expect_report }
import ../reader {
  events, listeners, mutes, names_from, noted, read_lines, runs_of, verdict, warned,
}

const tables = """
  def hush(): emit('quiet')
  NAMES = \{3: 'three', 'brb': 'away', 2: 'one', 2.0: 'two', None: 'none'}
  PAIRS = \{3: ('scene', 'brb'), 4: ('mic', 'desk')}
  ACTIONS = \{3: hush, 4: lambda: emit('loud'), 5: (lambda a, b: a < b and emit('xy'), 'x', 'y')}
  """

test "a constant key picks its row" {
  expect names_from("emit(NAMES[3]); emit(NAMES.get('BRB'.lower())); emit(NAMES[2])", tables)
    == "three,away,two"
  expect names_from("emit(NAMES.get(9, 'other')); emit(NAMES.get(9) or 'or')", tables) == "other,or"
  expect names_from("emit('in' if 9 in NAMES else 'out'); emit(NAMES.get(9))", tables) == "out,?"
  expect listeners(read_lines([tables, "on(NAMES[3], ACTIONS[3])"])) == ["three hush"]
}

test "a row is unpacked, indexed, tested and called" {
  body = each(
    "a, b = PAIRS[3]; emit(f'\{a}.\{b}')",
    "row = PAIRS.get(3)\nif row is not None: emit(row[0] + '.' + row[-1])",
    "(lambda a, b: emit(a + '.' + b))(*PAIRS[3])",
  )
  expect names_from(body, tables) == "scene.brb"
  expect names_from("ACTIONS[3](); f, *rest = ACTIONS[5]; f(*rest)", tables) == "quiet,xy"
  expect names_from("for name in PAIRS.get(9, ()): emit(name)", tables) == ""
  expect verdict("f = T.get(1)\nif f: f()", "T = \{1: lambda: emit('go')}\n@on('go')") == :endless
}

test "a table is found wherever it's kept" {
  (home, name) = each(
    ("class Desk: keys = \{3: 'mic'}", "Desk.keys"),
    ("class Desk:\n  def __init__(self): self.keys = \{3: 'mic'}\ndesk = Desk()", "desk.keys"),
    ("def keys(): return \{3: 'mic'}", "keys()"),
    ("", "\{3: 'mic'}"),
  )
  expect mutes("emit({name}[3])", home) == "1"
  expect mutes("emit(KEYS['a'])", "KEYS = dict(a='mic')") == "1"
}

test "a missing key ends the handler, which is left out if it has done nothing yet" {
  expect names_from("emit('a'); emit(NAMES[9]); emit('b')", tables) == "a"
  expect names_from("try: emit(NAMES[9])\nexcept KeyError: emit('b')", tables) == "b"
  expect runs_of("handle", each("emit(NAMES[9])", "desk.scene = NAMES[9]"), tables) == "0"
  expect runs_of("handle", each("show(log(), NAMES[9])", "log()\nif NAMES[9]: pass"), tables) == "1"
}

test "any other row is reported if it's used as a name or called" {
  row = each("pick()", "['a']", "('a', pick())", "\{0: 'a'}", "Desk")
  lines = [
    "class Desk: pass",
    "T = \{1: {row}}",
    "@on('a')",
    "def f(e):",
    "  emit(T[1][0])",
    "  T[1]()",
  ]
  expect warned(read_lines(lines.map(line => line[..]))) == [
    "5: can't tell which event is announced here",
    "6: can't tell which function is called here",
  ]
}

test "a dictionary that's changed, replaced or not written out with constant keys is no table" {
  made = each(
    "T = \{1: 'a'}; T[2] = 'b'",
    "T = \{1: 'a'}; U = T; U.update(more)",
    "T = \{1: 'a'}; T = \{1: 'b'}",
    "T = \{1: 'a'}; globals().update(saved)",
    "T = \{1: 'a', **more}",
    "T = \{1: 'a', pick(): 'b'}",
    "T = \{}",
  )
  expect warned(read_lines([made, "on('x', lambda: emit(T[1]))"]))
    == ["2: can't tell which event is announced here"]
}

test "code that a row rules out still has its own events and subscriptions listed" {
  found =
    read_lines(["T = \{1: 0, 2: 'row'}", "if T[1]: emit('own'); emit(T[2]); on('a', lambda: 1)"])
  expect events(found) == ["own"] and listeners(found) == ["a <lambda>"]
}

test "each row has one note, in the lookup's words, and a default comes last" {
  body = each("emit(T.get(k, 'c'))", "name = T.get(k)\nif name is None: name = 'c'\nemit(name)")
  expect noted("k = e.key.lower()\n{body}") == ["b if k == 2", "a if k == 1", "c if k not in T"]
  expect noted("emit(T[e.k]); emit(T[e.j])")
    == ["b if e.k == 2", "a if e.k == 1", "b if e.j == 2", "a if e.j == 1"]
  expect noted("name, _ = U[e.k]\nemit(name)")
    == ["x if e.k == 1", "y if e.k == 2", "x if e.k == 3"]
}

test "what doesn't use the row is shown once" {
  expect noted("name = T.get(e.k)\nemit('c')\nif name: emit(name)\nemit('d')")
    == ["c", "b if e.k == 2", "a if e.k == 1", "d"]
  expect noted("emit(T[e.k] if on else 'c')")
    == ["b if on if e.k == 2", "a if on if e.k == 1", "c unless on"]
  expect noted("p, q = T[e.k], 1\nr = T[e.j]\nemit(p)\nemit(r)").size == 4
}

test "what only some rows get to says which" {
  expect noted("T[e.k]\nemit('c')") == ["c if e.k in T"]
  expect noted("if not U[e.k][1]: return\nemit('c')") == ["c if e.k in [1, 3]"]
  expect noted("if T.get(e.k) == 'a': return\nemit('c')") == ["c if e.k not in [1]"]
  expect noted("emit('c')", "@on('go', when=lambda e: T[e.k] == 'a')") == ["c if e.k == 1"]
}

test "a row is followed out of a helper, into a dictionary and through another table" {
  rows: List<Text> = ["b if k == 2", "a if k == 1"]
  expect noted("emit(find(e.k))", "def find(k): return T[k]\n@on('go')") == rows
  expect noted("k = e.k\nd = \{}\nd['to'] = T[k]\nemit(d['to'])") == rows
  expect noted("k = e.k\nemit(\{'a': 'a', 'b': 'b'}[T[k]])") == rows
  expect noted("emit(find(e.k))", "def find(k): return \{1: 'a'}[k]\n@on('go')") == ["a if k == 1"]
}

test "one key picks the same row of two tables" {
  expect noted("emit(T[e.k], to=U[e.k][0])") == [`b {to="y"} if e.k == 2`, `a {to="x"} if e.k == 1`]
}

test "a row that's used twice is still one row" {
  sides = "SIDES = \{1: ('mic', 'x'), 2: ('x', 'mic')}"
  uses = each(
    "emit(a)\nemit(b)",
    "if c: emit(a)\nother = b\nemit(other)",
    "for n in (0, 1): emit(a if n else b)",
    "def say(): emit(a)\nsay()\nemit(b)",
  )
  expect mutes("a, b = SIDES[e.sender]\n{uses}", sides) == "1"
}

test "a key that's neither a constant nor a field isn't looked up" {
  expect warned(read_lines(["T = \{1: 'a'}", "on('x', lambda e: emit(T[int(e['key'])]))"]))
    == ["2: can't tell which event is announced here"]
}

test "a missing key in a callback or a task doesn't end the handler" {
  others = "T = \{1: 'a'}\nasync def press(e): emit(T[e['name']])"
  later = each("Timer(1, lambda: emit(T[e['name']])).start()", "create_task(press(e))")
  expect mutes("{later}\nemit('mic')", others) == "1"
  expect mutes("await press(e)\nemit('mic')", others) == "0"
}

test "a name isn't reported in code that no row gets to" {
  expect noted("log()\nif T[e.k] != 'z': return\nname = T.get(e.j)\nif on: name = 'c'\nemit(name)")
    == []
}

test "a helper that's given two tables reads each of them" {
  helpers = "def has(table, key): return key in table\ndef find(table, key): return table[key]"
  others = "A = \{'brb': 'light'}\nB = \{'brb': 'mic', 3: 'mic'}\n{helpers}"
  expect mutes("emit(find(A, 'brb')); emit(find(B, 'brb'))", others) == "1"
  expect mutes("if has(A, e.volume): return\nif has(B, e.volume): emit('mic')", others) == "1"
}

test "a known key picks its row, and a misspelled row is unheard" with scenarios {
  script = """
    from rig import bus, obs
    BUTTONS = \{"brb": "scene.brb", "live": "scene.live", "mute": "mic.mutte"}
    @bus.on("deck.press")
    def press(e):
        bus.emit(BUTTONS[e["key"]])
    @bus.on("scene.brb")
    def light_button(e):
        bus.emit("deck.press", key="brb")
    @bus.on("scene.live")
    def go_live(e):
        obs.start()
    """

  stdout = """
    deck.press \{key="brb", …}  [*1]
    └─ press()  deck.py:4
       └─ scene.brb
          └─ light_button()  deck.py:7
             └─ deck.press \{key="brb", …}  [loop 1 back to *1, cut here: NO GUARD]

    Most runs of each handler:
      unbounded  press()         deck.py:4  can fire more than once
      unbounded  light_button()  deck.py:7  can fire more than once

    Loops:
      loop 1: NO GUARD
        deck.press → press() → scene.brb  deck.py:5
        scene.brb → light_button() → deck.press  deck.py:8

    Unheard events:
      mic.mutte: announced at deck.py:5, but nothing subscribes  [outside this cascade]

    """

  expect_report("deck.press deck.py --with key=brb", [("deck.py", script)], stdout)
}

test "an unknown key shows every row, and the largest counts" with scenarios {
  script = """
    from rig import bus, obs
    BUTTONS = \{1: ("scene.switch", "brb"), 2: ("scene.switch", "game"), 3: ("mic.mute", "desk")}
    @bus.on("deck.press")
    def press(e):
        event, name = BUTTONS[e["key"]]
        bus.emit(event, name=name)
    @bus.on("scene.switch")
    def switch(e):
        obs.show(e["name"])
        if e["name"] == "brb":
            bus.emit("mic.mute", name="desk")
    @bus.on("mic.mute")
    def mute(e):
        obs.mute(e["name"])
    """

  stdout = """
    deck.press
    └─ press()  deck.py:4
       ├─ scene.switch \{name="brb"}  [if e['key'] == 1]
       │  └─ switch()  deck.py:8
       │     └─ mic.mute \{name="desk"}  [same as *1]
       ├─ scene.switch \{name="game"}  [if e['key'] == 2]
       │  └─ switch()  deck.py:8
       └─ mic.mute \{name="desk"}  [if e['key'] == 3; *1]
          └─ mute()  deck.py:13

    Most runs of each handler:
      1  press()   deck.py:4
      1  switch()  deck.py:8
      1  mute()    deck.py:13

    Loops: none

    Unheard events: none

    """

  expect_report("deck.press deck.py", [("deck.py", script)], stdout)
}

test "rows are tested and called" with scenarios {
  script = """
    from rig import bus, obs
    SCENES = \{"!brb": "brb", "!game": "game"}
    def hush():
        bus.emit("mic.mute")
    ACTIONS = \{"brb": hush, "game": lambda: bus.emit("audio.duck")}
    @bus.on("chat")
    def command(e):
        text = e["text"].lower()
        if text in SCENES:
            bus.emit("scene", name=SCENES[text])
    @bus.on("chat")
    def read_aloud(e):
        if e["text"].lower() not in SCENES:
            obs.speak(e["text"])
    @bus.on("scene")
    def enter(e):
        action = ACTIONS.get(e["name"])
        if action:
            action()
    @bus.on("mic.mute")
    def mute(e):
        obs.mute()
    """

  stdout = """
    chat \{text="!BRB", …}
    └─ command()  deck.py:7
       └─ scene \{name="brb"}
          └─ enter()  deck.py:16
             └─ mic.mute
                └─ mute()  deck.py:21

    Most runs of each handler:
      1  command()  deck.py:7
      1  enter()    deck.py:16
      1  mute()     deck.py:21

    Loops: none

    Unheard events:
      audio.duck: announced at deck.py:5, but nothing subscribes  [outside this cascade]

    """

  expect_report("chat deck.py --with 'text=!BRB'", [("deck.py", script)], stdout)
}

test "a missing key ends the handler, or gives the default" with scenarios {
  script = """
    from rig import bus, obs
    BUTTONS = \{1: "scene.brb"}
    @bus.on("deck.press")
    def strict(e):
        bus.emit("click")
        bus.emit(BUTTONS[e["key"]])
        bus.emit("click")
    @bus.on("deck.press")
    def lenient(e):
        bus.emit(BUTTONS.get(e["key"], "deck.unbound"))
        bus.emit("light.on" if e["key"] == 1 else "light.off")
    @bus.on("scene.brb")
    @bus.on("light.on")
    def show(e):
        obs.show()
    @bus.on("click")
    def click(e):
        obs.click()
    """

  stdout = """
    deck.press \{key=9, …}
    ├─ strict()  deck.py:4
    │  └─ click
    │     └─ click()  deck.py:17
    └─ lenient()  deck.py:9
       ├─ deck.unbound  [unheard]
       └─ light.off  [unheard]

    Most runs of each handler:
      1  strict()   deck.py:4
      1  lenient()  deck.py:9
      1  click()    deck.py:17

    Loops: none

    Unheard events:
      deck.unbound: announced at deck.py:10, but nothing subscribes
      light.off: announced at deck.py:11, but nothing subscribes

    """

  expect_report("deck.press deck.py --with key=9", [("deck.py", script)], stdout)
}

test "a dictionary that's changed under another name is no table" with scenarios {
  script = """
    from rig import bus, obs
    BUTTONS = \{1: "scene.brb"}
    @bus.on("deck.press")
    def press(e):
        bus.emit(BUTTONS[e["key"]])
    @bus.on("deck.bind")
    def bind(e):
        page = BUTTONS
        page[e["key"]] = e["event"]
    @bus.on("scene.brb")
    def brb(e):
        obs.show("brb")
    """

  stdout = """
    deck.press \{key=1, …}
    └─ press()  deck.py:4

    Most runs of each handler:
      1  press()  deck.py:4

    Loops: none

    Unheard events: none

    The report may be incomplete:
      deck.py:5: can't tell which event is announced here

    """

  expect_report("deck.press deck.py --with key=1", [("deck.py", script)], stdout)
}
