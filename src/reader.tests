// These tests call the real Python.
import ./cascades { Cascade }
import ./contents { Contents }

fn read_files(files: [(Str, Str)]) -> Scripts {
  Reader.read(files.map(((name, code)) => Source { name, code: code.bytes }), Verbs {})
}

fn read_lines(lines: [Str]) -> Scripts { read_files([("show.py", lines.join("\n"))]) }

fn Scripts.listeners(self) -> List<Text> {
  @subscriptions.map(each => "{each.event} {each.handler.name}")
}

fn Scripts.events(self) -> List<Text> { @announced.map(mention => copy mention.event) }
fn Scripts.warned(self) -> List<Text> { @warnings.map(each => "{each.place.line}: {each.message}") }

test "subscriptions are found as decorators and as calls" {
  expect read_lines([
    `@bus.on("a")`,
    `@subscribe("b", "c")`,
    `async def mute(event): pass`,
    `bus.add_listener(["d", "e"], mute)`,
    `pub.subscribe(mute, "f")`,
    `bus.on(event="g", handler=lambda: 1)`,
    `bus.on("h")(mute)`,
    `class Screen:`,
    `    @on("i")`,
    `    def draw(self): pass`,
  ]).listeners()
    == [
      "b mute", "c mute", "a mute", "d mute", "e mute", "f mute", "g <lambda>", "h mute",
      "i Screen.draw",
    ]
}

test "names are followed through constants and imports" {
  found = read_files([
    ("show/events.py", "MIC = 'mic'\nclass Scene:\n  SET = 'scene' + '.set'\ndef log(e): pass"),
    ("other/events.py", "MIC = 'wrong'"),
    ("show/a.py", "import events as ev\nfrom bus import emit as say\nsay(f'\{ev.MIC}.muted')"),
    ("show/b.py", "from .events import *\nbus.emit(Scene.SET)\nbus.on(MIC, log)"),
  ])
  expect found.events() == ["mic.muted", "scene.set"] and found.listeners() == ["mic log"]
  expect found.warned() == []
}

test "what can't be read is reported" {
  expect read_lines([
    `name = "a"`,
    `def rename(): global name; name = "b"`,
    `def press(): bus.emit(name)`,
    `bus.on(pick(), press)`,
    `bus.on("a", handlers[0])`,
    `bus.on("scene.*", press)`,
  ]).warned()
    == [
      "3: can't tell which event is announced here",
      "4: can't tell which event is subscribed to here",
      "5: can't tell which handler is subscribed here",
      "6: the * in this event's name isn't read as a wildcard",
    ]
}

test "the bus's own code isn't reported" {
  expect read_lines([
    `class Bus:`,
    `    def on(self, name):`,
    `        return lambda handler: self.subscribe(name, handler)`,
  ]).warned() == []
}

test "a script is read in the encoding that it declares" {
  code = concat(["# coding: latin-1\nemit('caf", [0xe9], "')"])
  expect Reader.read([Source { name: "a.py", code }], Verbs {}).events() == ["café"]
}

test "a script that Python can't parse is refused" {
  expect read_lines(["pass", "def ("]) fails Unparsable { message: "show.py:2: invalid syntax" }
  expect read_lines([each("\0", "# coding: runes")]) fails Unparsable { .. }
  expect read_lines(["-".repeat(100_000) + "1"]) fails Unparsable { .. }
  expect read_lines(["a" + "+a".repeat(each(5000, 100_000))]) fails Unparsable { .. }
}

fn cascade_of(lines: [Str]) -> Cascade {
  cascades.expand(read_lines(lines).subscriptions, "go", Contents {})
}

// Announces `sent` to a handler with these parameters, and returns what that passes on.
fn passed_on(sent: Str, parameters: Str, passed: Str) -> Text {
  cascade = cascade_of([
    "on('go', lambda: emit('in', {sent}))",
    "on('in', lambda {parameters}: emit('out', {passed}))",
  ])
  "{cascade.nodes[2].contents}"
}

test "contents are followed as a dictionary" {
  sent = each(`{"a": 1}`, `a=1`, `dict(a=1)`, `**{"a": 1}`)
  expect passed_on(sent, "e", each("e", "**e", "e.copy()", "dict(e)")) == `{a=1}`
  expect passed_on(sent, "**e", `{**e, "b": -2.5}`) == `{a=1, b=-2.5}`
  expect passed_on(sent, "e", `w=e["a"], x=e.a, y=e.get("b"), z=e.get("b", "?")`)
    == `{w=1, x=1, y=None, z="?"}`
  expect passed_on(`data={"a": 1}`, "data", `x=data["a"]`) == `{x=1}`
}

test "contents are followed as parameters" {
  expect passed_on(each(`1, True`, `b=True, a=1`), "a, b, c=3", "x=a, y=b, z=c")
    == `{x=1, y=True, z=3}`
  expect passed_on(each(`1`, `a=1`), "a", "a") == `{#1=1}`
}

test "what might be anything isn't taken as known" {
  expect passed_on("a=1", "e", `{"a": 2, **e}`) == `{a=?}`
  expect passed_on("a=1", "e", each(`{**e, **other}`, `{**e, key: 2}`, `*rest`)) == `{…}`
  expect passed_on("a=1", "e", `x=e["a"] + 1, y=9007199254740993, z="\ud800"`) == `{x=?, y=?, z=?}`
  expect passed_on(each("load()", "data=load()", `e={"a": 1}`), "e", `x=e.get("a")`) == `{x=?}`
  expect passed_on("a=1", "e=None", "x=e") == `{x=?}`
}
