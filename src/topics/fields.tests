// Fields that are worked out from other fields.
import server/scenarios
import ../cascades
import ../contents { Contents }
import ../main { expect_report }
import ../reader { cascade_of, mutes, names_from, outcome, passed_on, read_lines, warned }

// Returns the contents of "out", after a handler with this body has been given some fields.
fn worked_out(body: Str, others: Str = "") -> Text {
  found = read_lines([
    "class Scene(Enum): BRB = 1",
    `on("go", lambda: emit("in", key=2, side=" Left", on=True, scene=Scene.BRB))`,
    others,
    `@on("in")`,
    `def handle(e):`,
    body.lines().map(line => "  {line}").join("\n"),
  ])

  expect warned(found) == []
  cascade = cascades.expand(found.subscriptions, "go", Contents {})
  cascade.nodes.filter(node => node.event == "out").map(node => "{node.contents}").join(" ")
}

test "a plain Enum's member isn't text that can be lowered" {
  scenes = "class Scene(Enum): BRB = 1\non('x', lambda s: s.lower() == 'brb' and emit('mic'))"
  expect mutes("emit('x', Scene.BRB)", scenes) == "1"
  expect mutes("emit('x', 'Show.BRB')", scenes) == "0"
}

test "a field's own lower() is followed, since it may be one of the scripts' objects" {
  fader = "class Fader:\n  def lower(self): emit('mic')\non('x', lambda e: e['it'].lower())"
  expect mutes("emit('x', it=Fader())", fader) == "1"
}

test "a sum is worked out however it gets to its field" {
  body = each(
    `emit("out", n=e["key"] + 1)`,
    `emit("out", {"n": 5 - e["key"]})`,
    `emit("out", n=e.get("other", 1) + e.key)`,
    `emit("out", n=LAST)`,
    `n = e["key"]; n += 4; n -= 3; emit("out", n=n)`,
    `d = {"n": 1}; d["n"] += e["key"]; emit("out", **d)`,
    `emit("out", n=before(before(e["key"] + 3)))`,
    `emit("out", n=PAGES[e["key"]] - 7)`,
  )
  others = "LAST = 4 - 1\nPAGES = \{1: 0, 2: 10}\ndef before(n): return n - 1"
  expect worked_out(body, others) == `{n=3}`
  expect passed_on("1", "n", "n + 1, n - 1") == `{#1=2, #2=0}`
}

test "text is worked out as a name is, and may hold a sum" {
  body = each(
    `emit("out", t=f"{e['side'].strip().lower()}{e['key']}")`,
    `emit("out", t=(e["side"] + "2").lower().strip())`,
    `t = "le"; t += "ft"; t += f"{e['key']}"; emit("out", t=t)`,
    `emit("out", t=f"LEFT{e['key'] + 1 - 1}".lower())`,
  )
  expect worked_out(body) == `{t="left2"}`
}

test "an f-string makes text of a sum" {
  expect worked_out(`n = e["key"] + e["key"]; emit("out", a=n + n, b=f"{n}", c=f"{n}" + f"{n}")`)
    == `{a=8, b="4", c="44"}`
}

test "anything else that's worked out isn't known" {
  value = each(
    `-e["key"]`,
    `e["key"] + True`,
    `e["key"] - pick()`,
    `e["key"] + 0.5 + 0.5`,
    `f"{e['key']}" + 1`,
    `f"{e['key'] - 1:02}"`,
    `f"{e['side']!r}"`,
    `f"{e['on']}"`,
    `"ab" - "b"`,
    `e["scene"] + "x"`,
    `Scene.BRB + e["side"]`,
    `(1 if e["on"] else 2) + 1`,
  )
  expect worked_out("emit('out', x={value})") == `{x=?}`
  expect worked_out(`x = Scene.BRB; x += "x"; emit("out", x=x)`) == `{x=?}`
}

test "a formula has at most 100 parts" {
  (ones, wanted) = each((99, `{n=101}`), (100, `{n=?}`))
  expect worked_out("emit('out', n=e['key']{" + 1".repeat(ones)})") == wanted
}

test "a sum isn't known if its variable or its field may have changed" {
  body = each(
    "n = 0\nwhile busy(): n += 1; emit('out', n=n)",
    "n = e['key']\nif busy(): n -= 1\nemit('out', n=n)",
    "d = \{'n': 0}\nfor _ in range(3): d['n'] += 1; emit('out', n=d['n'])",
    "e['key'] += 1\nemit('out', n=e['key'])",
    "n = 0\ndef bump():\n  nonlocal n\n  n += 1\nbump()\nemit('out', n=n + 1)",
  )
  expect worked_out(body) == `{n=?}`
}

test "a count in a dictionary isn't known if a recursion, a generator or a task changes it" {
  body = each(
    "def again():\n  emit('out', n=d['n'] + 1, m=d['m'])\n  d['n'] += 1\n  again()\nagain()",
    "def again():\n  d['n'] += 1\n  if busy(): again()\nagain()\nemit('out', d)",
    "def steps():\n  d['n'] += 1\n  yield\nlater = steps()\nemit('out', d)",
    "async def bump(): d['n'] += 1\ncreate_task(bump())\nemit('out', d)",
  )
  expect worked_out("d = dict(n=0, m=1 + 1)\n{body}") == `{m=2, n=?}`
}

test "a lone data= that's worked out is a field" {
  expect worked_out(`emit("out", data=e["key"] + 1)`) == `{data=3, …}`
  expect worked_out(`emit("out", data=e["other"] + 1)`) == `{data=?, …}`
}

test "a sum isn't worked out in a condition, a key or a name" {
  expect outcome("e['volume'] {each("+", "-")} 1 == 9") == "either"
  expect mutes("next = e['volume'] - 1\nif next == 9: emit('mic')") == "1"
  expect worked_out(`emit("out", n=T[e["key"] - 1])`, "T = \{1: 5}") == `{n=?}`
  expect names_from(`emit(f"page.{e['key'] + 1}")`) == "?"
  name = each(`f"{e['a']}.{e['key'] - 1}"`, `(e["key"] - 1) if busy() else e["key"] - 2`)
  expect warned(read_lines(["on('a', lambda e: emit({name}))"]))
    == ["1: can't tell which event is announced here"]
}

test "events that differ in what a field could be worked out from don't share a place" {
  relay = "on('x', lambda e: emit('out', n=e.get('n', 0) + 1))"
  expect worked_out("emit('x')\nemit('x', **load())", relay) == `{n=1} {n=?}`
  expect cascade_of([
    "on('go', lambda e: emit('x', n=e['n'] + 1))",
    "on('x', lambda: emit('go'))",
  ]).nodes.size == 2
}

test "a field is announced as its text methods leave it" with scenarios {
  script = """
    from lib import bus
    @bus.on("chat")
    def switch(e):
        bus.emit("scene", by=e["user"].lower(), name=e["text"].strip().lower())
    @bus.on("scene")
    def on_break(e):
        if e["name"] == "brb":
            print("back soon")
    @bus.on("scene")
    def on_live(e):
        if e["name"] == "live":
            print("hello")
    """

  stdout = """
    chat \{text=" BRB ", user=7, …}
    └─ switch()  chat.py:3
       └─ scene \{by=?, name="brb"}
          └─ on_break()  chat.py:6

    Most runs of each handler:
      1  switch()    chat.py:3
      1  on_break()  chat.py:6

    Loops: none

    Unheard events: none

    """

  expect_report("chat chat.py --with 'text= BRB ' --with user=7", [("chat.py", script)], stdout)
}

test "text that's worked out from a known field rules out a handler" with scenarios {
  script = """
    from rig import bus, obs
    @bus.on("deck.press")
    def press(e):
        bus.emit("scene.switch", name=f"cam\{e['key']}")
    @bus.on("scene.switch")
    def face(e):
        if e["name"] == "cam1":
            bus.emit("mic.open")
    @bus.on("scene.switch")
    def desk(e):
        if e["name"] == "cam2":
            bus.emit("mic.open")
    @bus.on("mic.open")
    def open_mic(e):
        obs.unmute()
    """

  stdout = """
    deck.press \{key=2, …}
    └─ press()  deck.py:3
       └─ scene.switch \{name="cam2"}
          └─ desk()  deck.py:10
             └─ mic.open
                └─ open_mic()  deck.py:14

    Most runs of each handler:
      1  press()     deck.py:3
      1  desk()      deck.py:10
      1  open_mic()  deck.py:14

    Loops: none

    Unheard events: none

    """

  expect_report("deck.press deck.py --with key=2", [("deck.py", script)], stdout)
}

test "text that's worked out from an unknown field isn't known" with scenarios {
  script = """
    from rig import bus, obs
    @bus.on("deck.press")
    def press(e):
        bus.emit("scene.switch", name=f"cam\{e['key']}")
    @bus.on("scene.switch")
    def face(e):
        if e["name"] == "cam1":
            bus.emit("mic.open")
    @bus.on("scene.switch")
    def desk(e):
        if e["name"] == "cam2":
            bus.emit("mic.open")
    @bus.on("mic.open")
    def open_mic(e):
        obs.unmute()
    """

  stdout = """
    deck.press
    └─ press()  deck.py:3
       └─ scene.switch \{name=?}
          ├─ face()  deck.py:6
          │  └─ mic.open  [if e['name'] == 'cam1'; *1]
          │     └─ open_mic()  deck.py:14
          └─ desk()  deck.py:10
             └─ mic.open  [if e['name'] == 'cam2'; same as *1]

    Most runs of each handler:
      2  open_mic()  deck.py:14  can fire more than once
      1  press()     deck.py:3
      1  face()      deck.py:6
      1  desk()      deck.py:10

    Loops: none

    Unheard events: none

    """

  expect_report("deck.press deck.py", [("deck.py", script)], stdout)
}

test "a sum is known through a variable and a helper" with scenarios {
  script = """
    from rig import bus, obs
    def show(level):
        bus.emit("meter.show", level + 1)
    @bus.on("knob.turn")
    def turn(e):
        quieter = e["level"] - e["step"]
        bus.emit("music.set", \{"level": quieter})
        show(e["level"] + e["step"])
    @bus.on("music.set")
    def silence(e):
        if e["level"] <= 0:
            obs.mute()
    @bus.on("music.set")
    def play(e):
        if e["level"] > 0:
            obs.play()
    @bus.on("meter.show")
    def meter(height):
        if height == 16:
            bus.emit("light.red")
    """

  stdout = """
    knob.turn \{level=5, step=10, …}
    └─ turn()  deck.py:5
       ├─ music.set \{level=-5}
       │  └─ silence()  deck.py:10
       └─ meter.show \{#1=16}
          └─ meter()  deck.py:18
             └─ light.red  [unheard]

    Most runs of each handler:
      1  turn()     deck.py:5
      1  silence()  deck.py:10
      1  meter()    deck.py:18

    Loops: none

    Unheard events:
      light.red: announced at deck.py:20, but nothing subscribes

    """

  expect_report("knob.turn deck.py --with level=5 --with step=10", [("deck.py", script)], stdout)
}

test "a worked-out field picks a row and builds a name" with scenarios {
  script = """
    from rig import bus, obs
    SOUNDS = \{"left-brb": "sound.chime", "left-live": "sound.horn"}
    @bus.on("deck.press")
    def press(e):
        bus.emit("view.pick", view=e["side"] + "-" + e["scene"].lower())
    @bus.on("view.pick")
    def pick(e):
        bus.emit(SOUNDS[e["view"]])
        bus.emit(f"screen.\{e['view']}")
    @bus.on("sound.*")
    def play(e):
        obs.play()
    @bus.on("screen.left-*")
    def left(e):
        obs.draw()
    """

  stdout = """
    deck.press \{scene="BRB", side="left", …}
    └─ press()  deck.py:4
       └─ view.pick \{view="left-brb"}
          └─ pick()  deck.py:7
             ├─ sound.chime
             │  └─ play()  deck.py:11
             └─ screen.left-brb
                └─ left()  deck.py:14

    Most runs of each handler:
      1  press()  deck.py:4
      1  pick()   deck.py:7
      1  play()   deck.py:11
      1  left()   deck.py:14

    Loops: none

    Unheard events: none

    """

  expect_report(
    "deck.press deck.py --with scene=BRB --with side=left",
    [("deck.py", script)],
    stdout,
  )
}

test "anything else that's worked out stays unknown, with no warning" with scenarios {
  script = """
    from rig import bus, obs
    @bus.on("deck.press")
    def press(e):
        bus.emit("log.sums", a=e["key"] + 1, b=e["key"] * 2, c=e["gain"] + 1, d=e["live"] + 1)
        bus.emit("log.large", a=e["key"] + 9007199254740989, b=e["key"] + 9007199254740990)
        bus.emit("log.texts", a=f"cam\{e['key']:02}", b=f"\{e['who']}\{e['key']}", c="cam" + obs.name())
        bus.emit("log.mixed", a="cam" + e["key"])
    @bus.on("log.*")
    def log(e):
        print(e)
    """

  stdout = """
    deck.press \{gain=0.5, key=2, live=True, …}
    └─ press()  deck.py:3
       ├─ log.sums \{a=3, b=?, c=?, d=?}
       │  └─ log()  deck.py:9
       ├─ log.large \{a=9007199254740991, b=?}
       │  └─ log()  deck.py:9
       ├─ log.texts \{a=?, b=?, c=?}
       │  └─ log()  deck.py:9
       └─ log.mixed \{a=?}
          └─ log()  deck.py:9

    Most runs of each handler:
      4  log()    deck.py:9  can fire more than once
      1  press()  deck.py:3

    Loops: none

    Unheard events: none

    """

  expect_report(
    "deck.press deck.py --with key=2 --with gain=0.5 --with live=true",
    [("deck.py", script)],
    stdout,
  )
}

test "a worked-out field shares a place with an equal constant" with scenarios {
  script = """
    from rig import bus, obs
    @bus.on("deck.next")
    def next_page(e):
        bus.emit("page.show", page=e["page"] + 1)
    @bus.on("deck.next")
    def sound_page(e):
        bus.emit("page.show", page=2)
    @bus.on("page.show")
    def draw(e):
        obs.draw(e["page"])
    """

  stdout = """
    deck.next \{page=1, …}
    ├─ next_page()  deck.py:3
    │  └─ page.show \{page=2}  [*1]
    │     └─ draw()  deck.py:9
    └─ sound_page()  deck.py:6
       └─ page.show \{page=2}  [same as *1]

    Most runs of each handler:
      2  draw()        deck.py:9  can fire more than once
      1  next_page()   deck.py:3
      1  sound_page()  deck.py:6

    Loops: none

    Unheard events: none

    """

  expect_report("deck.next deck.py --with page=1", [("deck.py", script)], stdout)
}
