// Whether a loop is guarded. checked_lookups.tests has the loops that go through a table.
import server/scenarios
import ../loops
import ../main { expect_report }
import ../reader { cascade_of, verdict }

test "a for isn't a guard, but a condition inside it may be" {
  expect verdict("for screen in screens: emit('go')") == :endless_once_started
  expect verdict("for screen in screens:\n  if screen.busy: return\nemit('go')") == :guarded
}

test "a field that one way round changes doesn't guard another way" {
  unseen = "if not e.get('seen'): emit('go', e)"
  other = each("load()", "dict(e, seen=now())")
  expect verdict(unseen, "on('go', lambda e: busy() and emit('go', {other}))\n@on('go')")
    == :endless_once_started
}

test "a field isn't a guard if it's kept while the others change" {
  expect verdict("if e['on']: emit('go', dict(load(), on=e['on']))") == :endless_once_started
  expect verdict("if e['on']: emit('go', dict(load(), off=e['on']))") == :guarded
}

test "a guard is no use if a field can get round it" {
  expect verdict("if e['force'] or busy(): emit('go', e)") == :endless_once_started
  expect verdict("if e['force'] and busy(): emit('go', e)") == :guarded
}

test "a counter guards a loop, unless the loop sets it back" {
  count = "if e['n'] < 3: emit('x', dict(e, n=e['n'] + 1))"
  expect verdict(count, "on('x', lambda e: emit('go', e))\n@on('go')") == :guarded
  expect verdict(count, "on('x', lambda e: emit('go', dict(e, n=e['first'])))\n@on('go')")
    == :endless_once_started
}

test "a mark that's left in the contents ends or guards a loop" {
  expect verdict("if e.get('seen'): return\ne['seen'] = True\nemit('go', e)") is none
  expect verdict("if 'a' in e['seen']: return\ne['seen'].add('a')\nemit('go', e)") == :guarded
  expect verdict("if e.get('seen'): return\nemit('go', e)") == :endless_once_started
}

test "an event that returns without the field that set it off isn't a loop" {
  expect verdict("if {each("e.get('again')", "'again' in e")}: emit('go')") is none
}

test "a text beyond ASCII that a loop never changes isn't a guard" {
  field = each("e['text']", "e.get('other', 'É')")
  expect verdict("if {field}.lower() == 'é': emit('go', text='É')") == :endless_once_started
}

test "a loop whose counter never stops is still cut and labeled" {
  start = "on('go', lambda: emit('tick', n=0))\n@on('tick')"
  expect verdict("emit('tick', n=e['n'] + 1)", start) == :endless
  expect verdict("if busy(): emit('tick', n=e['n'] - 1)", start) == :guarded
  expect verdict("if e['n'] < 500: emit('tick', n=e['n'] + 1)", start) is none
  expect verdict("if e['n'] < 2: emit('tick', n=1 - e['n'])", start) == :endless
}

test "a test of a counter that's given up on is no guard, though the loop may end later" {
  start = "on('go', lambda: emit('tick', n=3600))\n@on('tick')"
  expect verdict("if e['n'] > 0: emit('tick', n=e['n'] - 1)", start) == :endless_as_followed
  expect verdict("if e['n'] > 0: emit('tick', n=e['n'] - 2)", start) is none
  expect verdict("if e['n'] != 0: emit('tick', n=e['n'] - 7)", start) == :endless_as_followed
}

test "a counter is a guard if it was never known, or is tested against what wasn't" {
  start = "on('go', lambda: emit('tick', n=1, last=pick()))\n@on('tick')"
  body = each(
    "if e['n'] < e['last']: emit('tick', dict(e, n=e['n'] + 1))",
    "if e['n'] > 0: emit('tick', dict(e, n=e['n'] + e['last']))",
    "if e['n'] > 0: emit('tick', n=e['n'] + 0.5)",
    "if e['n'] > 0: emit('tick', n=e['n'] * 2)",
    "if e['n'] % 9: emit('tick', n=e['n'] + 1)",
    "e['n'] += 1\nif e['n'] > 0: emit('tick', e)",
  )
  expect verdict(body, start) == :guarded
}

test "one announcement's counter is given up on in one loop, and never known in another" {
  cascade = cascade_of([
    "on('go', lambda: [emit('tick', 'a', 1), emit('tick', 'b', pick())])",
    "on('tick', lambda who, n: n > 0 and emit('tick', who, n + 1))",
  ])
  expect loops.find(cascade).map(each => each.verdict) == [:guarded, :endless_as_followed]
}

test "a loop through tests of lowered and stripped text has no guard" with scenarios {
  script = """
    from lib import bus
    @bus.on("chat")
    def brb(e):
        if e["text"].strip().lower() == "!brb":
            bus.emit("scene", name="Break")
    @bus.on("chat")
    def live(e):
        text = e["text"].lower()
        if text.startswith("!live"):
            bus.emit("scene", name="Live")
    @bus.on("scene")
    def echo(e):
        if e["name"].upper() == "BREAK":
            bus.emit("chat", text="!Brb")
    """

  stdout = """
    chat \{text=" !BRB", …}
    └─ brb()  chat.py:3
       └─ scene \{name="Break"}  [*1]
          └─ echo()  chat.py:12
             └─ chat \{text="!Brb"}
                └─ brb()  chat.py:3
                   └─ scene \{name="Break"}  [loop 1 back to *1, cut here: NO GUARD]

    Most runs of each handler:
      unbounded  brb()   chat.py:3   can fire more than once
      unbounded  echo()  chat.py:12  can fire more than once

    Loops:
      loop 1: NO GUARD
        scene → echo() → chat  chat.py:14
        chat → brb() → scene  chat.py:5

    Unheard events: none

    """

  expect_report("chat chat.py --with 'text= !BRB'", [("chat.py", script)], stdout)
}

test "a text method doesn't make an unchanged field a guard" with scenarios {
  script = """
    from lib import bus
    @bus.on("scene")
    def sync(e):
        if e["name"].lower() == "brb":
            bus.emit("scene", name=e["name"])
    """

  stdout = """
    scene
    └─ sync()  sync.py:3
       └─ scene \{name=?}  [if e['name'].lower() == 'brb'; *1]
          └─ sync()  sync.py:3
             └─ scene \{name=?}  [if e['name'].lower() == 'brb'; loop 1 back to *1, cut here: NO GUARD once it starts]

    Most runs of each handler:
      unbounded  sync()  sync.py:3  can fire more than once

    Loops:
      loop 1: NO GUARD once it starts
        scene → sync() → scene  sync.py:5  [if e['name'].lower() == 'brb']

    Unheard events: none

    """

  expect_report("scene sync.py", [("sync.py", script)], stdout)
}

test "a loop through patterns shows real names" with scenarios {
  script = """
    from rig import bus
    @bus.on("scene.*")
    def sync(e):
        bus.emit("screen.left.show")
    @bus.on("screen.*")
    def shown(e):
        bus.emit("scene.synced")
    """

  stdout = """
    scene.brb
    └─ sync()  deck.py:3
       └─ screen.left.show  [*1]
          └─ shown()  deck.py:6
             └─ scene.synced
                └─ sync()  deck.py:3
                   └─ screen.left.show  [loop 1 back to *1, cut here: NO GUARD]

    Most runs of each handler:
      unbounded  sync()   deck.py:3  can fire more than once
      unbounded  shown()  deck.py:6  can fire more than once

    Loops:
      loop 1: NO GUARD
        screen.left.show → shown() → scene.synced  deck.py:7
        scene.synced → sync() → screen.left.show  deck.py:4

    Unheard events: none

    """

  expect_report("scene.brb deck.py", [("deck.py", script)], stdout)
}

test "a countdown is followed to its end" with scenarios {
  script = """
    from rig import bus, obs
    @bus.on("deck.start")
    def start(e):
        bus.emit("count.down", left=2)
    @bus.on("count.down")
    def tick(e):
        if e["left"] > 0:
            bus.emit("count.down", left=e["left"] - 1)
        else:
            bus.emit("stream.live")
    @bus.on("stream.live")
    def go_live(e):
        obs.start()
    """

  stdout = """
    deck.start
    └─ start()  deck.py:3
       └─ count.down \{left=2}
          └─ tick()  deck.py:6
             └─ count.down \{left=1}
                └─ tick()  deck.py:6
                   └─ count.down \{left=0}
                      └─ tick()  deck.py:6
                         └─ stream.live
                            └─ go_live()  deck.py:12

    Most runs of each handler:
      3  tick()     deck.py:6   can fire more than once
      1  start()    deck.py:3
      1  go_live()  deck.py:12

    Loops: none

    Unheard events: none

    """

  expect_report("deck.start deck.py", [("deck.py", script)], stdout)
}

test "a counter that never stops has no guard as far as it's followed" with scenarios {
  deck = """
    from rig import bus, obs
    @bus.on("tick")
    def tick(e):
        if e["n"] > 0:
            bus.emit("tick", n=e["n"] + 1)
    """

  stdout = """
    tick \{n=1, …}
    └─ tick()  deck.py:3
       └─ tick \{n=?}  [*1]
          └─ tick()  deck.py:3
             └─ tick \{n=?}  [if e['n'] > 0; loop 1 back to *1, cut here: NO GUARD as far as followed]

    Most runs of each handler:
      unbounded  tick()  deck.py:3  can fire more than once

    Loops:
      loop 1: NO GUARD as far as followed
        tick → tick() → tick  deck.py:5  [if e['n'] > 0]

    Unheard events: none

    """

  files = [("deck.py", deck)]
  expect_report("--with n=1 tick deck.py", files, stdout)
}

test "any other guard beside a counter leaves its loop guarded" with scenarios {
  deck = """
    from rig import bus, obs
    @bus.on("tick")
    def tick(e):
        if e["n"] > 0 and obs.live():
            bus.emit("tick", n=e["n"] + 1)
    """

  stdout = """
    tick \{n=1, …}
    └─ tick()  deck.py:3
       └─ tick \{n=?}  [if e['n'] > 0 and obs.live(); *1]
          └─ tick()  deck.py:3
             └─ tick \{n=?}  [if e['n'] > 0 and obs.live(); loop 1 back to *1, cut here: guarded]

    Most runs of each handler:
      unbounded  tick()  deck.py:3  can fire more than once

    Loops:
      loop 1: guarded
        tick → tick() → tick  deck.py:5  [if e['n'] > 0 and obs.live()]

    Unheard events: none

    """

  files = [("deck.py", deck)]
  expect_report("--with n=1 tick deck.py", files, stdout)
}

test "a counter that's tested against an unknown field leaves its loop guarded" with scenarios {
  script = """
    from rig import bus
    @bus.on("page")
    def turn(e):
        if e["n"] < e["last"]:
            bus.emit("page", n=e["n"] + 1, last=e["last"])
    """

  stdout = """
    page \{n=1, …}
    └─ turn()  deck.py:3
       └─ page \{last=?, n=?}  [if e['n'] < e['last']; *1]
          └─ turn()  deck.py:3
             └─ page \{last=?, n=?}  [if e['n'] < e['last']; loop 1 back to *1, cut here: guarded]

    Most runs of each handler:
      unbounded  turn()  deck.py:3  can fire more than once

    Loops:
      loop 1: guarded
        page → turn() → page  deck.py:5  [if e['n'] < e['last']]

    Unheard events: none

    """

  expect_report("--with n=1 page deck.py", [("deck.py", script)], stdout)
}
