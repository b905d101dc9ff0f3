// These tests call the real Python.
import ./cascades { Cascade }
import ./contents { Contents }
import ./counts
import ./loops { Verdict }
import ./notes { circumstances }
import ./tree

pub fn read_files(files: [(Str, Str)]) -> Scripts {
  Reader.read(files.map(((name, code)) => Source { name, code: code.bytes }), Verbs {})
}

pub fn read_lines(lines: [Str]) -> Scripts { read_files([("show.py", lines.join("\n"))]) }

pub fn listeners(found: Scripts) -> List<Text> {
  found.subscriptions.map(each => "{each.event} {each.handler.name}")
}

pub fn events(found: Scripts) -> List<Text> { found.announced.map(mention => copy mention.event) }

pub fn warned(found: Scripts) -> List<Text> {
  found.warnings.map(each => "{each.place.line}: {each.message}")
}

pub fn cascade_of(lines: [Str]) -> Cascade {
  cascades.expand(read_lines(lines).subscriptions, "go", Contents {})
}

// Announces `sent` to a handler with these parameters, and returns what that passes on.
pub fn passed_on(sent: Str, parameters: Str, passed: Str) -> Text {
  cascade = cascade_of([
    "on('go', lambda: emit('in', {sent}))",
    "on('in', lambda {parameters}: emit('out', {passed}))",
  ])
  "{cascade.nodes[2].contents}"
}

// Returns the most runs of `target`, after `handle(e)` has been given a scene with this body.
pub fn runs_of(target: Str, body: Str, others: Str = "") -> Text {
  cascade = cascade_of([
    `on("go", lambda: emit("scene", name="brb", volume=3, muted=True))`,
    `@on("mic")`,
    `def mute(e): pass`,
    others,
    `@on("scene")`,
    `def handle(e):`,
    body.lines().map(line => "  {line}").join("\n"),
  ])

  for handler, count in counts.most_runs(cascade) {
    if handler.name == target {
      return if count is :finite(most) { "{most}" } else { "unbounded" }
    }
  }

  "0"
}

pub fn mutes(body: Str, others: Str = "") -> Text { runs_of("mute", body, others) }

// Says whether the condition holds, fails or may do either.
pub fn outcome(condition: Str) -> Str {
  constants = "BRB = 'brb'\nBREAKS = [BRB, 'ad']\nSEEN = ['x']\nSEEN.append(y)\nENABLED = False"
  then = mutes("if {condition}: emit('mic')", constants)
  otherwise = mutes("if {condition}: return\nemit('mic')", constants)
  expect then == "1" or otherwise == "1"
  if then == "0" { "fails" } else if otherwise == "0" { "holds" } else { "either" }
}

// Returns the verdict on the loop that a handler of "go" makes with this body.
pub fn verdict(body: Str, above: Str = "@on('go')") -> Verdict? {
  cascade = cascade_of([above, "def handle(e):", body.lines().map(line => "  {line}").join("\n")])
  loops.find(cascade).first()?.verdict
}

fn wrapper(body: Str) -> Text {
  "def wrap(f):\n  def wrapper(*a, **k):\n    {body}\n  return wrapper"
}

// Returns what `handle(e)` announces with this body, and a ? if it reaches a name that isn't known.
pub fn names_from(body: Str, others: Str = "") -> Text {
  found = read_lines([
    `on("go", lambda: emit("in", scene="Brb ", key=3, level=0.5, on=True, free=pick()))`,
    others,
    `@on("in")`,
    `def handle(e):`,
    body.lines().map(line => "  {line}").join("\n"),
  ])

  expect warned(found) == []
  cascade = cascades.expand(found.subscriptions, "go", Contents {})
  names = cascade.nodes[2..].map(node => copy node.event)
  (names + cascade.unnamed_places().map(_ => "?")).join(",")
}

// Returns what a handler announces with this body when nothing is known, with the notes on each.
pub fn noted(body: Str, above: Str = "@on('go')") -> List<Text> {
  found = read_lines([
    "T = \{2: 'b', 1: 'a'}",
    "U = \{1: ('x', True), 2: ('y', False), 3: ('x', True)}",
    above,
    "def handle(e):",
    body.lines().map(line => "  {line}").join("\n"),
  ])

  expect warned(found) == []
  cascade = cascades.expand(found.subscriptions, "go", Contents {})
  expect cascade.unnamed_places().is_empty()
  run = cascade.nodes[0].runs[0]
  cascade.links(run).map(link => {
    notes = circumstances(cascade, run, link)
    ([tree.describe(cascade.nodes[link.target])] + notes).join(" ")
  })
}

test "subscriptions are found as decorators and as calls" {
  expect listeners(read_lines([
    `@bus.on("a")`,
    `@subscribe("b", "c")`,
    `async def mute(event): pass`,
    `bus.add_listener(["d", "e"], mute)`,
    `pub.subscribe(mute, "f")`,
    `bus.on(event="g", handler=lambda: 1)`,
    `bus.on("h")(mute)`,
    `class Screen:`,
    `    @on("i")`,
    `    def draw(self): pass`,
  ]))
    == [
      "b mute", "c mute", "a mute", "d mute", "e mute", "f mute", "g <lambda>", "h mute",
      "i Screen.draw",
    ]
}

test "what can't be read is reported" {
  expect warned(read_lines([
    `name = "a"`,
    `def rename(): global name; name = "b"`,
    `def press(): bus.emit(name)`,
    `bus.on(pick(), press)`,
    `bus.on("a", handlers[0])`,
    `bus.on("scene.*", press)`,
  ]))
    == [
      "3: can't tell which event is announced here",
      "4: can't tell which event is subscribed to here",
      "5: can't tell which handler is subscribed here",
    ]
}

test "the bus's own code isn't reported" {
  expect warned(read_lines([
    `class Bus:`,
    `    def on(self, name):`,
    `        return lambda handler: self.subscribe(name, handler)`,
  ])) == []
}

test "a script is read in the encoding that it declares" {
  code = concat(["# coding: latin-1\nemit('caf", [0xe9], "')"])
  expect events(Reader.read([Source { name: "a.py", code }], Verbs {})) == ["café"]
}

test "a script that Python can't parse is refused" {
  expect read_lines(["pass", "def ("]) fails Unparsable { message: "show.py:2: invalid syntax" }
  expect read_lines([each("\0", "# coding: runes")]) fails Unparsable { .. }
  expect read_lines(["-".repeat(100_000) + "1"]) fails Unparsable { .. }
  expect read_lines(["a" + "+a".repeat(each(5000, 100_000))]) fails Unparsable { .. }
}

test "contents are followed as a dictionary" {
  sent = each(`{"a": 1}`, `a=1`, `dict(a=1)`, `**{"a": 1}`)
  expect passed_on(sent, "e", each("e", "**e", "e.copy()", "dict(e)")) == `{a=1}`
  expect passed_on(sent, "**e", `{**e, "b": -2.5}`) == `{a=1, b=-2.5}`
  expect passed_on(sent, "e", `w=e["a"], x=e.a, y=e.get("b"), z=e.get("b", "?")`)
    == `{w=1, x=1, y=None, z="?"}`
  expect passed_on(`data={"a": 1}`, "data", `x=data["a"]`) == `{x=1}`
}

test "contents are followed as parameters" {
  expect passed_on(each(`1, True`, `b=True, a=1`), "a, b, c=3", "x=a, y=b, z=c")
    == `{x=1, y=True, z=3}`
  expect passed_on(each(`1`, `a=1`), "a", "a") == `{#1=1}`
}

test "what might be anything isn't taken as known" {
  expect passed_on("a=1", "e", `{"a": 2, **e}`) == `{a=?}`
  expect passed_on("a=1", "e", each(`{**e, **other}`, `{**e, key: 2}`, `*rest`)) == `{…}`
  expect passed_on("a=1", "e", `x=e["a"] * 2, y=9007199254740993, z="\ud800"`) == `{x=?, y=?, z=?}`
  expect passed_on(each("load()", "data=load()", `e={"a": 1}`), "e", `x=e.get("a")`) == `{x=?}`
  expect passed_on("a=1", "e=None", "x=e") == `{x=?}`
}

test "simple conditions are settled" {
  holding = each(
    `e["name"] == BRB`,
    `"live" != e.name`,
    `1 < e["volume"] <= 3`,
    `e["volume"] >= 3.0`,
    `e["volume"] > -1`,
    `e["muted"]`,
    `e["muted"] is True`,
    `e.get("x") is None`,
    `e["name"] in BREAKS`,
    `e["name"] not in {"a", "b"}`,
    `"name" in e`,
    `"x" not in e`,
    `"r" in e["name"]`,
    `e["name"].startswith(("x", "br"))`,
    `e["name"].endswith("rb")`,
    `busy() or e["muted"]`,
    `e["muted"] and not e.get("x", 0)`,
    `(n := e["volume"]) and n == 3`,
    `(e or {}).get("muted")`,
    `e["name"].upper() == "BRB"`,
    `e.name.upper().strip().lower() == BRB.lower()`,
    `e.get("x", " A").strip().endswith("A")`,
  )
  expect outcome(holding) == "holds" and outcome("not ({holding})") == "fails"
}

test "other conditions are left open" {
  expect outcome(
    each(
      `busy() and e["muted"]`,
      `e["name"].title() == "Brb"`,
      `e["name"].strip("b") == "r"`,
      `e["volume"].lower() == "3"`,
      `e["name"] in SEEN`,
      `ENABLED`,
      `e.sender == "x"`,
    )
  ) == "either"
}

test "a list that's changed under another name isn't a constant" {
  change =
    each("def add(xs): xs.append('brb')\nadd(LIVE)", "desk.scenes = LIVE\ndesk.scenes.append(x)")
  expect mutes("if e['name'] in LIVE: emit('mic')", "LIVE = ['live']\n{change}") == "1"
  expect mutes("if e['name'] in LIVE: emit('mic')", "LIVE = ['live']\nprint(LIVE)") == "0"
}

test "a handler is left out if all that it does is ruled out" {
  expect runs_of("handle", "'Docs.'\nname = e.get('name')\nif name != 'live': return\ngo_live()")
    == "0"
  expect runs_of("handle", "if e['name'] == 'live': pass") == "0"
  expect runs_of("handle", "assert e['name'] == 'live'\ngo_live()") == "0"
  expect runs_of(
    "handle",
    each("log(e)", "x.seen = 1", "global n; n = 1") + "\nif e['name'] == 'live': go_live()",
  ) == "1"
  expect runs_of("handle", "return") == "1"
}

test "a handler is left out by a second test, whatever the first one gives" {
  first = each("busy()", "e['muted']")
  body = each(
    "if not {first}: return\nif e['name'] != NAME: return\ngo_live()",
    "if not {first}: return\nif e['name'] == NAME: go_live()",
    "if {first}:\n  if e['name'] == NAME: go_live()",
  )
  expect runs_of("handle", body, "NAME = 'live'") == "0"
  expect runs_of("handle", body, "NAME = 'brb'") == "1"
}

test "announcements that exclude each other count once" {
  expect mutes("if a: emit('mic')\nelif b: emit('mic')\nelse: emit('mic')") == "1"
  expect mutes("if a:\n  emit('mic')\n  return\nemit('mic')") == "1"
  expect mutes("emit('mic') if a else emit('mic')") == "1"
  expect mutes("if a: emit('mic')\nif b: emit('mic')") == "2"
  expect mutes("e['muted'] or emit('mic')") == "0"
}

test "a variable is only known if it's the same on every path" {
  expect mutes("n = 1\nn = 2\nif n == 1: emit('mic')") == "0"
  expect mutes("n = 1\nif a: n = 2\nif n == {each(1, 2)}: emit('mic')") == "1"
}

test "a parameter that's only sometimes replaced isn't known" {
  expect events(read_lines(["def say(name):", "  if not name: name = 'a'", "  emit(name)"])) == []
}

test "an announcement in a loop counts for each round" {
  expect mutes("for side in ('left', 'right'): emit('mic')") == "2"
  expect mutes("for n in ['brb', 'ad', 'brb']:\n  if n != e['name']: continue\n  emit('mic')")
    == "2"
  expect mutes("for i in range(3): [emit('mic') for j in range(1, 5)]") == "12"
  expect mutes("for i in range(0): emit('mic')") == "0"
  expect mutes(each("for x in xs", "while busy()") + ": emit('mic')") == "unbounded"
  expect mutes("for x in xs:\n  if x:\n    emit('mic')\n    break\nelse: emit('mic')") == "1"
  expect mutes("n = 0\nfor i in range(2):\n  if n: emit('mic')\n  n = 1") != "0"
}

test "any line of a try may raise" {
  expect mutes("try: return emit('mic')\nexcept A: emit('mic')\nexcept B: emit('mic')") == "2"
  expect mutes("try:\n  if a: return\nfinally: emit('mic')\nemit('mic')") == "2"
  expect mutes("try: n = 1; f(); n = 2\n{each("except", "finally")}:\n  if n == 1: emit('mic')")
    == "1"
  expect mutes("with suppress(A): raise A\nemit('mic')") == "1"
  expect mutes("with lock: raise A\nemit('mic')") == "0"
}

test "a with block calls its manager, which may let the handler go on" {
  quiet = "class Quiet:\n  def __enter__(self): emit('mic')\n  def __exit__(self, *a): emit('mic')"
  expect mutes("with lock(), Quiet():\n  if a: return", quiet) == "2"
  expect warned(read_lines([quiet, "def f(x):", "  with x: emit('a')"]))
    == ["5: can't tell whose __enter__() is called here"]
  calm = each(
    "class calm:\n  def __exit__(self, *a): return True",
    "@contextmanager\ndef calm():\n  try: yield\n  except A: pass",
  )
  expect mutes("with calm(): raise A\nemit('mic')", calm) == "1"
}

test "a match takes its first case that fits" {
  cases = "\n  case 'ad': emit('mic')\n  case 'x' | 'brb': pass\n  case _: emit('mic')"
  expect mutes("match e['name']:{cases}") == "0"
  expect mutes("match other:{cases}") == "1"
  expect mutes("match e:\n  case \{'name': 'brb', 'muted': True}: emit('mic')") == "1"
  expect mutes("match e:\n  case \{'name': 'brb'} if not e['muted']: emit('mic')") == "0"
}

test "setup code subscribes each time that it's called" {
  screens = """
    class Screen:
      def __init__(self, scene):
        self.scene = scene
        on('scene', self.draw)
      def draw(self, e):
        if e['name'] == self.scene: paint()
    def main(): Screen('brb'), Screen('brb'), Screen('live')
    """

  expect runs_of("Screen.draw", "pass", screens) == "2"
  relays = "def relay(a, b): on(a, lambda e: emit(b))\nrelay('scene', 'x')\nrelay('x', 'mic')"
  expect mutes("pass", relays) == "1"
  expect runs_of("f", "pass", "def on_scene(f): on('scene', f)\n@on_scene\ndef f(): pass") == "1"
}

test "a handler that subscribes is reported" {
  found = read_lines(["@on('a')", "def again(): on('a', again)"])
  expect warned(found) == ["2: a handler subscribes this each time it runs, but it's counted once"]
}

test "a subscription's filter is a condition of its handler" {
  handler = "@on('scene', when=lambda e: e['name'] == NAME)\ndef f(e): pass"
  expect runs_of("f", "pass", "NAME = 'brb'\n{handler}") == "1"
  expect runs_of("f", "pass", "NAME = 'live'\n{handler}") == "0"
}

test "a handler that subscribes once runs once" {
  expect runs_of("f", "emit('x'); emit('x')", "@once('x')\ndef f(e): pass") == "1"
  expect verdict("emit('go')", each("@once('go')", "@on('go', once=True)")) == :guarded
}

test "a decorator may guard a loop, or announce events itself" {
  decorated = "def wrap(f):\n  def wrapper(e):\n    BODY\n  return wrapper\n@on('go')\n@wrap"
  expect verdict("emit('go')", decorated.replace("BODY", "if not busy: f(e)")) == :guarded
  expect verdict("emit('go')", decorated.replace("BODY", "log(); f(e)")) == :endless
  expect warned(read_lines([decorated.replace("BODY", "emit('ran')"), "def f(): pass"]))
    == ["6: the events that this decorator announces aren't followed"]
}

test "a decorator only guards what it wraps and can skip" {
  calm = wrapper("if not busy: f(*a, **k)")
  expect verdict("emit('go')", "{calm}\n@wrap\n@on('go')") == :endless
  expect verdict("again()", "{calm}\n@wrap\ndef again(): emit('go')\n@on('go')") == :guarded
  logging = wrapper("if debug: log()\n    f(*a, **k)")
  expect verdict("emit('go')", "{logging}\n@on('go')\n@wrap") == :endless
}

test "a decorator that repeats a call or changes its arguments is reported, if that matters" {
  wrap = wrapper(
    each(
      "f(*a, **k); f(*a, **k)",
      "while busy(): f(*a, **k)",
      "f(*a, x=1)",
      "k['x'] = 1; f(*a, **k)",
      "later(f, *a)",
    )
  )
  warning = "6: can't tell how often this decorator calls its function, or with what"
  expect warned(read_lines([wrap, "@on('a')", "@wrap", "def g(): pass"])) == [warning]
  expect warned(read_lines([wrap, "", "@wrap", "def g(): emit('a')", "on('b', lambda: g())"]))
    == [warning]
  expect warned(read_lines([wrap, "", "@wrap", "def g(): pass", "on('b', lambda: g())"])) == []
}

test "a dictionary that's built in steps is followed" {
  live = "@on('x')\ndef f(e):\n  if e['name'] == 'live': emit('mic')"
  change = each(
    "d['name'] = 'live'",
    "d.update(name='live')",
    "d |= \{'name': 'live'}",
    "if a: d['name'] = 'live'",
    "d[key] = 1",
  )
  expect mutes("d = dict(e)\n{change}\nemit('x', d)", live) == "1"
  expect mutes("d = dict(e)\nif a: d['other'] = 1\nemit('x', d)", live) == "0"
  expect mutes("d = dict(e)\nfor i in range(2):\n  emit('x', d)\n  {change}", live) != "0"
}

test "a field that another handler changes in place isn't known" {
  rename = "def rename(e): e['name'] = 'live'\n"
  if_live = "if e['name'] == 'live': emit('mic')"
  expect mutes(if_live, "{rename}on('scene', rename)") == "1"
  expect mutes(if_live, "{rename}on('scene', lambda e: emit('x', e))\non('x', rename)") == "1"
  expect mutes("e = \{'name': 'brb'}\nemit('x', e)\n{if_live}", "{rename}on('x', rename)") == "1"

  // A change to a copy, or by a handler that's left out, makes no difference.
  expect mutes(if_live, "{rename}on('scene', lambda e: emit('x', \{**e}))\non('x', rename)") == "0"
  expect mutes(if_live, "{rename}on('scene', rename, when=lambda e: e['volume'] > 5)") == "0"
}

test "a change in place is noticed, however it's reached" {
  if_live = "if e['name'] == 'live': emit('mic')"
  editor = each(
    "def f(e):\n  if not e: e = \{}\n  e['name'] = 'live'",
    "def f(e):\n  t = e if a else \{}\n  t.update(name='live'); e.get('x')",
    "def fix(e): e['name'] = 'live'\ndef f(e):\n  if fix(e) and e['volume'] > 5: duck()",
    "def f(e):\n  if e.pop('name') and e['volume'] > 5: duck()",
  )
  expect mutes(if_live, "{editor}\non('scene', f)") == "1"
  second = "@on('x')\ndef f(e, n): e['name'] = 'live'"
  expect mutes("e = \{'name': 'brb'}\nemit('x', e, 1)\n{if_live}", second) == "1"
}

test "what a filter announces is followed" {
  expect mutes("pass", "on('scene', lambda e: 1, when=lambda e: emit('mic'))") == "1"
}

test "values that go to *args aren't passed on with the keywords" {
  expect passed_on("1, a=2", "*args, **rest", "**rest") == `{#1=?, a=2}`
}

test "an Enum's members can be events and contents" {
  enums = """
    class Ev(Enum): X = auto(); Y = 'mic'
    class Name(str, Enum): BRB = 'brb'
    on(Ev.X, lambda which: which == Ev.Y and emit(Ev.Y.value))
    """

  expect mutes("emit(Ev.X, Ev.X); emit(Ev.X, Ev.Y)", enums) == "1"
  expect mutes("if e['name'] != Name.BRB: emit('mic')", enums) == "0"
}

test "a dataclass's default isn't a constant" {
  config = "@dataclass\nclass Config:\n  scene: str = 'live'\nconfig = Config('brb')"
  expect mutes("if e['name'] == config.scene: emit('mic')", config) == "1"
}

test "a bus that announces events of its own is still the bus" {
  expect mutes("Bus().emit('mic')", "class Bus:\n  def emit(self, name): self.emit('log')") == "1"
}

test "a decorator guards a handler that an earlier script subscribes" {
  found = read_files([
    ("a.py", "from b import f\non('go', f)"),
    ("b.py", "def calm(f):\n  def g():\n    if ok: f()\n  return g\n@calm\ndef f(): emit('go')"),
  ])
  expect loops.find(cascades.expand(found.subscriptions, "go", Contents {}))[0].verdict == :guarded
}

test "a subscription in a loop counts for each item, or else is reported" {
  expect listeners(read_lines(["for name in ('a', 'b'): on(name, lambda: 1)"]))
    == ["a <lambda>", "b <lambda>"]
  expect warned(read_lines(["for screen in screens: on('a', lambda: 1)"]))
    == ["1: a loop subscribes this on each round, but it's counted once"]
}

test "a list isn't a constant if it's changed by way of a call, a dictionary or +=" {
  change = each(
    "def scenes(): return LIVE\nscenes().append('brb')",
    "show = \{'scenes': LIVE}\nshow['scenes'].append('brb')",
    "def add(xs): xs += ['brb']\nadd(LIVE)",
  )
  expect mutes("if e['name'] in LIVE: emit('mic')", "LIVE = ['live']\n{change}") == "1"
}

test "an attribute isn't a constant if setattr or a subclass may replace it" {
  screen = """
    class Screen:
      scene = 'live'
      def show(self, name): name == self.scene and emit('mic')
    """

  change = each("class Break(Screen): scene = 'brb'", "setattr(Screen, key, value)")
  expect mutes("screens[0].show(e['name'])", "{screen}\n{change}") == "1"
}

test "a dictionary that other code shares isn't known, even just after it's set" {
  state = "STATE = \{'live': True}\non('check', lambda: STATE.update(live=True))"
  before = each("STATE['live'] = False\nemit('check')", "if a: STATE['live'] = False")
  expect mutes("{before}\nif STATE['live']: emit('mic')", state) == "1"
}

test "a change to the contents is noticed after they've been stored" {
  editor = "def f(e):\n  desk.last = e\n  desk.last['name'] = 'live'\non('scene', f)"
  expect mutes("if e['name'] == 'live': emit('mic')", editor) == "1"
}

test "a method of the contents isn't taken for a dictionary's" {
  screen = "class Screen:\n  def update(self): emit('mic')\non('x', lambda screen: screen.update())"
  expect mutes("emit('x', Screen())", screen) == "1"
}

test "a helper that's named like the bus isn't taken for it" {
  helper = each(
    "def trigger(name): emit('m' + name)",
    "def trigger(name): switch(name)\ndef switch(name): emit('mic')",
    "def trigger(name): emit(event='mic', text=name)",
    "class Alert(Emitter):\n  def trigger(self, name): self.emit('mic')\ntrigger = Alert().trigger",
  )
  expect mutes("trigger('ic')", helper) == "1"
  expect mutes("fire('mic')", "def fire(name): emit(name); emit(name)") == "2"
}

test "a function that's given to a subscribing decorator isn't its handler" {
  found = read_lines([
    "def is_live(e): return live",
    "@on('a', {each("", "check=")}is_live)",
    "def f(e): 1",
  ])
  expect listeners(found) == ["a f"]
}

test "a filter that can't be read may guard a loop" {
  expect verdict("emit('go')", "@on('go', when=obs.is_idle)") == :guarded
}

test "subscriptions that aren't all counted are reported" {
  expect warned(read_lines(["on('a', lambda: 1, lambda: 2)"]))
    == ["1: can't tell which handler is subscribed here"]
  expect warned(read_lines([
    "def wire(n):",
    "  on('a', lambda: 1)",
    "  if n: wire(n - 1)",
    "wire(2)",
  ])) == ["2: a loop subscribes this on each round, but it's counted once"]
}

test "a dictionary isn't confused with the keywords or the parameters beside it" {
  forced = "@on('x')\ndef f(e, force=False):\n  if e['force']: emit('mic')"
  expect mutes("emit('x', \{'force': True}, force=False)", forced) == "1"
  loud = "@on('x')\ndef f(e, quiet=False):\n  if not quiet: emit('mic')"
  expect mutes("emit('x', \{'quiet': True})", loud) == "1"
}

test "a handler is left out if its test is in an expression" {
  body = each("e['name'] == NAME and duck()", "duck() if e['name'] == NAME else None")
  expect runs_of("handle", "{each("", "return ")}{body}", "NAME = 'live'") == "0"
  expect runs_of("handle", body, "NAME = 'brb'") == "1"
}

test "another function's global doesn't hide a variable of the same name" {
  body = "name = e['name']\nif name == 'live': go_live()"
  expect runs_of("handle", body, "def rename(to): global name; name = to") == "0"
}

test "an Enum's member is itself" {
  scenes = "class Scene(Enum): BRB = 1\non('x', lambda s: s is not Scene.BRB and emit('mic'))"
  expect mutes("emit('x', Scene.BRB)", scenes) == "0"
}

test "a condition that's built up over a long list can be read" {
  words = List.filled_by(300, n => "'w{n}'").join(", ")
  expect mutes("ok = True\nfor w in [{words}]: ok = ok and w not in e['name']\nif ok: emit('mic')")
    == "1"
}

test "a condition that Python can't write out again can be read" {
  expect mutes("if e['volume'] != 0x{"f".repeat(5000)}: emit('mic')") == "1"
}
