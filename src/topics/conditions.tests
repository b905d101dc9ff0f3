// The conditions and the blocks that decide how often a handler announces.
import server/scenarios
import ../main { expect_report }
import ../reader { events, mutes, outcome, read_lines, runs_of, warned }

test "simple conditions are settled" {
  holding = each(
    `e["name"] == BRB`,
    `"live" != e.name`,
    `1 < e["volume"] <= 3`,
    `e["volume"] >= 3.0`,
    `e["volume"] > -1`,
    `e["muted"]`,
    `e["muted"] is True`,
    `e.get("x") is None`,
    `e["name"] in BREAKS`,
    `e["name"] not in {"a", "b"}`,
    `"name" in e`,
    `"x" not in e`,
    `"r" in e["name"]`,
    `e["name"].startswith(("x", "br"))`,
    `e["name"].endswith("rb")`,
    `busy() or e["muted"]`,
    `e["muted"] and not e.get("x", 0)`,
    `(n := e["volume"]) and n == 3`,
    `(e or {}).get("muted")`,
    `e["name"].upper() == "BRB"`,
    `e.name.upper().strip().lower() == BRB.lower()`,
    `e.get("x", " A").strip().endswith("A")`,
  )
  expect outcome(holding) == "holds" and outcome("not ({holding})") == "fails"
}

test "other conditions are left open" {
  expect outcome(
    each(
      `busy() and e["muted"]`,
      `e["name"].title() == "Brb"`,
      `e["name"].strip("b") == "r"`,
      `e["volume"].lower() == "3"`,
      `e["name"] in SEEN`,
      `ENABLED`,
      `e.sender == "x"`,
    )
  ) == "either"
}

test "a handler is left out if all that it does is ruled out" {
  expect runs_of("handle", "'Docs.'\nname = e.get('name')\nif name != 'live': return\ngo_live()")
    == "0"
  expect runs_of("handle", "if e['name'] == 'live': pass") == "0"
  expect runs_of("handle", "assert e['name'] == 'live'\ngo_live()") == "0"
  expect runs_of(
    "handle",
    each("log(e)", "x.seen = 1", "global n; n = 1") + "\nif e['name'] == 'live': go_live()",
  ) == "1"
  expect runs_of("handle", "return") == "1"
}

test "a handler is left out by a second test, whatever the first one gives" {
  first = each("busy()", "e['muted']")
  body = each(
    "if not {first}: return\nif e['name'] != NAME: return\ngo_live()",
    "if not {first}: return\nif e['name'] == NAME: go_live()",
    "if {first}:\n  if e['name'] == NAME: go_live()",
  )
  expect runs_of("handle", body, "NAME = 'live'") == "0"
  expect runs_of("handle", body, "NAME = 'brb'") == "1"
}

test "announcements that exclude each other count once" {
  expect mutes("if a: emit('mic')\nelif b: emit('mic')\nelse: emit('mic')") == "1"
  expect mutes("if a:\n  emit('mic')\n  return\nemit('mic')") == "1"
  expect mutes("emit('mic') if a else emit('mic')") == "1"
  expect mutes("if a: emit('mic')\nif b: emit('mic')") == "2"
  expect mutes("e['muted'] or emit('mic')") == "0"
}

test "a variable is only known if it's the same on every path" {
  expect mutes("n = 1\nn = 2\nif n == 1: emit('mic')") == "0"
  expect mutes("n = 1\nif a: n = 2\nif n == {each(1, 2)}: emit('mic')") == "1"
}

test "a parameter that's only sometimes replaced isn't known" {
  expect events(read_lines(["def say(name):", "  if not name: name = 'a'", "  emit(name)"])) == []
}

test "an announcement in a loop counts for each round" {
  expect mutes("for side in ('left', 'right'): emit('mic')") == "2"
  expect mutes("for n in ['brb', 'ad', 'brb']:\n  if n != e['name']: continue\n  emit('mic')")
    == "2"
  expect mutes("for i in range(3): [emit('mic') for j in range(1, 5)]") == "12"
  expect mutes("for i in range(0): emit('mic')") == "0"
  expect mutes(each("for x in xs", "while busy()") + ": emit('mic')") == "unbounded"
  expect mutes("for x in xs:\n  if x:\n    emit('mic')\n    break\nelse: emit('mic')") == "1"
  expect mutes("n = 0\nfor i in range(2):\n  if n: emit('mic')\n  n = 1") != "0"
}

test "any line of a try may raise" {
  expect mutes("try: return emit('mic')\nexcept A: emit('mic')\nexcept B: emit('mic')") == "2"
  expect mutes("try:\n  if a: return\nfinally: emit('mic')\nemit('mic')") == "2"
  expect mutes("try: n = 1; f(); n = 2\n{each("except", "finally")}:\n  if n == 1: emit('mic')")
    == "1"
  expect mutes("with suppress(A): raise A\nemit('mic')") == "1"
  expect mutes("with lock: raise A\nemit('mic')") == "0"
}

test "a with block calls its manager, which may let the handler go on" {
  quiet = "class Quiet:\n  def __enter__(self): emit('mic')\n  def __exit__(self, *a): emit('mic')"
  expect mutes("with lock(), Quiet():\n  if a: return", quiet) == "2"
  expect warned(read_lines([quiet, "def f(x):", "  with x: emit('a')"]))
    == ["5: can't tell whose __enter__() is called here"]
  calm = each(
    "class calm:\n  def __exit__(self, *a): return True",
    "@contextmanager\ndef calm():\n  try: yield\n  except A: pass",
  )
  expect mutes("with calm(): raise A\nemit('mic')", calm) == "1"
}

test "a match takes its first case that fits" {
  cases = "\n  case 'ad': emit('mic')\n  case 'x' | 'brb': pass\n  case _: emit('mic')"
  expect mutes("match e['name']:{cases}") == "0"
  expect mutes("match other:{cases}") == "1"
  expect mutes("match e:\n  case \{'name': 'brb', 'muted': True}: emit('mic')") == "1"
  expect mutes("match e:\n  case \{'name': 'brb'} if not e['muted']: emit('mic')") == "0"
}

test "a handler is left out if its test is in an expression" {
  body = each("e['name'] == NAME and duck()", "duck() if e['name'] == NAME else None")
  expect runs_of("handle", "{each("", "return ")}{body}", "NAME = 'live'") == "0"
  expect runs_of("handle", body, "NAME = 'brb'") == "1"
}

test "a condition that's built up over a long list can be read" {
  words = List.filled_by(300, n => "'w{n}'").join(", ")
  expect mutes("ok = True\nfor w in [{words}]: ok = ok and w not in e['name']\nif ok: emit('mic')")
    == "1"
}

test "a condition that Python can't write out again can be read" {
  expect mutes("if e['volume'] != 0x{"f".repeat(5000)}: emit('mic')") == "1"
}

test "a for over a range counts its rounds, and any other has no limit" with scenarios {
  script = """
    from rig import bus, obs
    @bus.on("raid")
    def celebrate(e):
        for n in range(3):
            bus.emit("light.flash")
        for viewer in obs.viewers():
            bus.emit("chat.greet")
    @bus.on("light.flash")
    def flash(e):
        obs.flash()
    @bus.on("chat.greet")
    def greet(e):
        obs.say("hello")
    """

  stdout = """
    raid
    └─ celebrate()  alerts.py:3
       ├─ light.flash  [3 times]
       │  └─ flash()  alerts.py:9
       └─ chat.greet  [if obs.viewers() has items; any number of times]
          └─ greet()  alerts.py:12

    Most runs of each handler:
      unbounded  greet()      alerts.py:12  can fire more than once
              3  flash()      alerts.py:9   can fire more than once
              1  celebrate()  alerts.py:3

    Loops: none

    Unheard events: none

    """

  expect_report("raid alerts.py", [("alerts.py", script)], stdout)
}
