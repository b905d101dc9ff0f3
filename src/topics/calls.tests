// Helpers, callbacks, timers and the calls whose function is chosen as the script runs.
import server/scenarios
import ../main { expect_report }
import ../reader { mutes, read_files, read_lines, warned }

fn timer_warnings(use: Str) -> List<Text> {
  warned(read_lines(["on('a', lambda e: {use})", "from rig import bus, obs", "bus.emit('b')"]))
}

test "announcements are followed into helpers, with their arguments" {
  say = "def say(name, loud=False, **rest):\n  if not loud: emit(name, **rest)"
  expect mutes("say('mic')\nsay(name='mic')\nsay('mic', e['muted'])", say) == "2"
  expect mutes("if is_live(e): emit('mic')", "def is_live(x): return x['name'] == 'live'") == "0"
  expect mutes("announce('Hello!')", "def announce(text): emit('mic', text=text)") == "1"
  expect mutes("down(2)", "def down(n):\n  if n == 0: emit('mic')\n  else: down(n - 1); down(0)")
    == "unbounded"
}

test "a callback is taken to be called, unless it's being unsubscribed" {
  expect mutes("Timer(1, lambda: emit('mic')).start()") == "1"
  expect mutes("bus.off('scene', handle)\nemit('mic')") == "1"
  expect warned(read_lines(["later(1, bus.emit, 'a')"]))
    == ["1: can't tell which event is announced here"]
}

test "helpers that announce nothing don't take exponential time" {
  var helpers = ""
  for n in 0..60 { helpers += "def f{n}(e): f{n + 1}(e); f{n + 1}(e)\n" }
  expect mutes("f0(e)\nemit('mic')", helpers) == "1"
}

test "a tangle of methods that never reach the bus isn't explored" {
  var tangle = ""
  for n in 0..40 {
    tangle += "class C{n}:\n  def m{n}(self, s): x.m{n + 1}(s + 'a'); x.m{n + 1}(s + 'b')\n"
  }

  expect mutes("x.m0('')\nemit('mic')", tangle) == "1"
}

test "a handler's call through a table is reported" {
  found =
    read_lines(["@on('a')", "def f(e): " + each("ACTIONS[e.key]()", "g = ACTIONS.get(e); g()")])
  expect warned(found) == ["2: can't tell which function is called here"]
}

test "a call of a function that may have been replaced is reported" {
  replaced = each(
    "def act(): emit('b')\nact = partial(act)",
    "if a:\n  def act(): emit('b')\nelse:\n  def act(): pass",
  )
  warning: List<Text> = ["1: can't tell which function is called here"]
  expect warned(read_lines(["on('a', lambda: act())", replaced])) == warning
  importer = each("from b import act; on('a', lambda: act())", "import b; on('a', lambda: b.act())")
  expect warned(read_files([("a.py", importer), ("b.py", replaced)])) == warning
}

test "a call of a stored callback is reported, but not one of a library's method" {
  found = read_lines([
    "class Button:",
    "  def bind(self, action): self.action = action",
    "  def press(self): self.obs.mute(); self.finish()",
    "  def finish(self): self.action()",
    "@on('a')",
    "def mute(): Button().press(); emit('b')",
  ])
  expect warned(found) == ["4: can't tell which function is called here"]
}

test "a library's function isn't taken for a method of the same name" {
  desk = "class Desk:\n  def print(self): self.obs.print(); emit('mic')"
  expect mutes("print(e)\ndesk.print()", desk) == "1"
  expect warned(read_lines([desk, "on('a', lambda: print())"])) == []
}

test "a callback may run after its variables have changed" {
  expect mutes("ready = False\nlater(1, lambda: ready and emit('mic'))\nready = True") == "1"
}

test "a callback is followed whatever kind of callable it is, and whoever is given it" {
  desk = "class Desk:\n  def hush(self): emit('mic')\n  def submit(self, vote): pass"
  use = each(
    "Timer(1, desk.hush).start()",
    "offload(lambda: emit('mic'))",
    "pool.submit(lambda: emit('mic'))",
  )
  expect mutes(use, desk) == "1"
  expect mutes("Job().start()", "class Job(Thread):\n  def run(self): emit('mic')") == "1"
}

test "a callback that's given to map runs for each item" {
  expect mutes("list(map(lambda screen: emit('mic'), screens))") == "unbounded"
}

test "a call of a function that arrives in the contents, or from a registry, is reported" {
  code = each(
    "def f(e): e['reply']()",
    "def f(done): done()",
    "def f(): (chosen or hush)()",
    "def run(name): ACTIONS[name]()\ndef press(): run('brb')\ndef f(): press()",
  )
  expect warned(read_lines([code, "on('a', f)"])) == ["1: can't tell which function is called here"]
}

test "a recursion's second call of a helper isn't lost with its first" {
  again =
    "MODE = 'a'\ndef hush(): emit('mic')\ndef again():\n  if MODE == 'b': hush()\n  hush(); again()"
  expect mutes("again()", again) == "unbounded"
}

test "a kept generator, a class that's a callback and a property's function aren't lost" {
  expect warned(read_lines(["def steps():", "  yield; emit('b')", "show = steps()"]))
    == ["1: can't tell when this generator runs"]
  expect mutes("later(1, Alert)", "class Alert:\n  def __init__(self): emit('mic')") == "1"
  key = "class Key:\n  @property\n  def action(self): return chosen"
  expect warned(read_lines(["on('a', lambda: Key().action())", key]))
    == ["1: can't tell which function is called here"]
}

test "each kind of timer and thread reports a function that can't be told" {
  use = each(
    "Process(target=e['then'])",
    "_thread.start_new_thread(e['then'], ())",
    "loop.run_in_executor(None, e['then'])",
    "loop.call_at(1, e['then'])",
    "loop.call_soon(e['then'])",
    "loop.call_soon_threadsafe(e['then'])",
    "plan.enterabs(1, 1, e['then'])",
    "root.after(1, e['then'])",
    "root.after_idle(e['then'])",
    "QTimer.singleShot(1, e['then'])",
    "obs.timer_add(e['then'], 1)",
    "self.pool.map(e['then'], [1])",
    "Pool().apply_async(e['then'])",
    "Timer(*e['timer'])",
    "Timer(1, getattr(bus, e['verb']))",
  )
  expect timer_warnings(use) == ["1: can't tell which function is called here"]
}

test "a library's function and plain data give a timer or a thread no warning" {
  use = each(
    "Timer(e['wait'], obs.show, (e['title'],), e['more'])",
    "Thread(target=self.obs.show, name=e['name'], args=e['args'])",
    "Timer(1, obs.show if e['on'] else obs.hide)",
    "Timer(1, getattr(obs, e['action']))",
    "Timer(1, partial(obs.show, e['title']))",
    "Thread(daemon=e['daemon'])",
    "(lambda f: Timer(1, f))(print)",
    "poll.submit(e['vote'])",
  )
  expect timer_warnings(use) == []
}

test "a function that's chosen for a timer or a thread is reported" with scenarios {
  deck = """
    from rig import bus, obs
    from threading import Thread, Timer
    def hush():
        bus.emit("mic.mute")
    def stay():
        pass
    ACTIONS = \{}
    ACTIONS[2] = hush
    @bus.on("deck.press")
    def press(e):
        Timer(3, hush if e["key"] == 2 else stay).start()
        Thread(target=ACTIONS[e["key"]]).start()
        Timer(5, hush).start()
        Timer(e["wait"], obs.show, args=(e["title"],)).start()
    @bus.on("mic.mute")
    def mute(e):
        obs.mute()
    """

  stdout = """
    deck.press \{key=2, …}
    └─ press()  deck.py:10
       └─ mic.mute
          └─ mute()  deck.py:16

    Most runs of each handler:
      1  press()  deck.py:10
      1  mute()   deck.py:16

    Loops: none

    Unheard events: none

    The report may be incomplete:
      deck.py:11: can't tell which function is called here
      deck.py:12: can't tell which function is called here

    """

  files = [("deck.py", deck)]
  expect_report("--with key=2 deck.press .", files, stdout)
}

test "a timer's function is picked from a table, row by row" with scenarios {
  script = """
    from threading import Timer
    from rig import bus, obs
    def hush():
        bus.emit("mic.mute")
    def leave():
        bus.emit("mic.mute")
        bus.emit("stream.stop")
    ACTIONS = \{1: hush, 2: leave}
    @bus.on("deck.press")
    def press(e):
        Timer(3, ACTIONS[e["key"]]).start()
    @bus.on("mic.mute")
    def mute(e):
        obs.mute()
    """

  stdout = """
    deck.press
    └─ press()  deck.py:10
       ├─ mic.mute  [if e['key'] == 1; *1]
       │  └─ mute()  deck.py:13
       ├─ mic.mute  [if e['key'] == 2; same as *1]
       └─ stream.stop  [if e['key'] == 2; unheard]

    Most runs of each handler:
      1  press()  deck.py:10
      1  mute()   deck.py:13

    Loops: none

    Unheard events:
      stream.stop: announced at deck.py:7, but nothing subscribes

    """

  expect_report("deck.press deck.py", [("deck.py", script)], stdout)
}
