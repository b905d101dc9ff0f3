// These tests call the real Python.
import ./cascades { Cascade }
import ./contents { Contents }
import ./counts
import ./loops { Verdict }
import ./notes { circumstances }
import ./tree

pub fn read_files(files: [(Str, Str)]) -> Scripts {
  Reader.read(files.map(((name, code)) => Source { name, code: code.bytes }), Verbs {})
}

pub fn read_lines(lines: [Str]) -> Scripts { read_files([("show.py", lines.join("\n"))]) }

pub fn listeners(found: Scripts) -> List<Text> {
  found.subscriptions.map(each => "{each.event} {each.handler.name}")
}

pub fn events(found: Scripts) -> List<Text> { found.announced.map(mention => copy mention.event) }

pub fn warned(found: Scripts) -> List<Text> {
  found.warnings.map(each => "{each.place.line}: {each.message}")
}

pub fn cascade_of(lines: [Str]) -> Cascade {
  cascades.expand(read_lines(lines).subscriptions, "go", Contents {})
}

// Announces `sent` to a handler with these parameters, and returns what that passes on.
pub fn passed_on(sent: Str, parameters: Str, passed: Str) -> Text {
  cascade = cascade_of([
    "on('go', lambda: emit('in', {sent}))",
    "on('in', lambda {parameters}: emit('out', {passed}))",
  ])
  "{cascade.nodes[2].contents}"
}

// Returns the most runs of `target`, after `handle(e)` has been given a scene with this body.
pub fn runs_of(target: Str, body: Str, others: Str = "") -> Text {
  cascade = cascade_of([
    `on("go", lambda: emit("scene", name="brb", volume=3, muted=True))`,
    `@on("mic")`,
    `def mute(e): pass`,
    others,
    `@on("scene")`,
    `def handle(e):`,
    body.lines().map(line => "  {line}").join("\n"),
  ])

  for handler, count in counts.most_runs(cascade) {
    if handler.name == target {
      return if count is :finite(most) { "{most}" } else { "unbounded" }
    }
  }

  "0"
}

pub fn mutes(body: Str, others: Str = "") -> Text { runs_of("mute", body, others) }

// Says whether the condition holds, fails or may do either.
pub fn outcome(condition: Str) -> Str {
  constants = "BRB = 'brb'\nBREAKS = [BRB, 'ad']\nSEEN = ['x']\nSEEN.append(y)\nENABLED = False"
  then = mutes("if {condition}: emit('mic')", constants)
  otherwise = mutes("if {condition}: return\nemit('mic')", constants)
  expect then == "1" or otherwise == "1"
  if then == "0" { "fails" } else if otherwise == "0" { "holds" } else { "either" }
}

// Returns the verdict on the loop that a handler of "go" makes with this body.
pub fn verdict(body: Str, above: Str = "@on('go')") -> Verdict? {
  cascade = cascade_of([above, "def handle(e):", body.lines().map(line => "  {line}").join("\n")])
  loops.find(cascade).first()?.verdict
}

// Returns what `handle(e)` announces with this body, and a ? if it reaches a name that isn't known.
pub fn names_from(body: Str, others: Str = "") -> Text {
  found = read_lines([
    `on("go", lambda: emit("in", scene="Brb ", key=3, level=0.5, on=True, free=pick()))`,
    others,
    `@on("in")`,
    `def handle(e):`,
    body.lines().map(line => "  {line}").join("\n"),
  ])

  expect warned(found) == []
  cascade = cascades.expand(found.subscriptions, "go", Contents {})
  names = cascade.nodes[2..].map(node => copy node.event)
  (names + cascade.unnamed_places().map(_ => "?")).join(",")
}

// Returns what a handler announces with this body when nothing is known, with the notes on each.
pub fn noted(body: Str, above: Str = "@on('go')") -> List<Text> {
  found = read_lines([
    "T = \{2: 'b', 1: 'a'}",
    "U = \{1: ('x', True), 2: ('y', False), 3: ('x', True)}",
    above,
    "def handle(e):",
    body.lines().map(line => "  {line}").join("\n"),
  ])

  expect warned(found) == []
  cascade = cascades.expand(found.subscriptions, "go", Contents {})
  expect cascade.unnamed_places().is_empty()
  run = cascade.nodes[0].runs[0]
  cascade.links(run).map(link => {
    notes = circumstances(cascade, run, link)
    ([tree.describe(cascade.nodes[link.target])] + notes).join(" ")
  })
}

test "subscriptions are found as decorators and as calls" {
  expect listeners(read_lines([
    `@bus.on("a")`,
    `@subscribe("b", "c")`,
    `async def mute(event): pass`,
    `bus.add_listener(["d", "e"], mute)`,
    `pub.subscribe(mute, "f")`,
    `bus.on(event="g", handler=lambda: 1)`,
    `bus.on("h")(mute)`,
    `class Screen:`,
    `    @on("i")`,
    `    def draw(self): pass`,
  ]))
    == [
      "b mute", "c mute", "a mute", "d mute", "e mute", "f mute", "g <lambda>", "h mute",
      "i Screen.draw",
    ]
}

test "what can't be read is reported" {
  expect warned(read_lines([
    `name = "a"`,
    `def rename(): global name; name = "b"`,
    `def press(): bus.emit(name)`,
    `bus.on(pick(), press)`,
    `bus.on("a", handlers[0])`,
    `bus.on("scene.*", press)`,
  ]))
    == [
      "3: can't tell which event is announced here",
      "4: can't tell which event is subscribed to here",
      "5: can't tell which handler is subscribed here",
    ]
}

test "the bus's own code isn't reported" {
  expect warned(read_lines([
    `class Bus:`,
    `    def on(self, name):`,
    `        return lambda handler: self.subscribe(name, handler)`,
  ])) == []
}

test "a script is read in the encoding that it declares" {
  code = concat(["# coding: latin-1\nemit('caf", [0xe9], "')"])
  expect events(Reader.read([Source { name: "a.py", code }], Verbs {})) == ["café"]
}

test "a script that Python can't parse is refused" {
  expect read_lines(["pass", "def ("]) fails Unparsable { message: "show.py:2: invalid syntax" }
  expect read_lines([each("\0", "# coding: runes")]) fails Unparsable { .. }
  expect read_lines(["-".repeat(100_000) + "1"]) fails Unparsable { .. }
  expect read_lines(["a" + "+a".repeat(each(5000, 100_000))]) fails Unparsable { .. }
}
