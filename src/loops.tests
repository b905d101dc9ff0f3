import ./contents { Contents }
import ./samples { Event, Sketches, emit, if_busy, if_scene, on, set_off_by, text }
import ./scripts { Subscription }

fn verdicts(take subscriptions: List<Subscription>) -> List<Verdict> {
  find(cascades.expand(subscriptions, "go", Contents {})).map(found => found.verdict)
}

test "routes that meet aren't a loop" {
  expect verdicts([on("go", "a", [emit("x"), emit("y")]), on("x", "b", [emit("y")])]) == []
}

test "one guard anywhere in a loop is enough" {
  expect verdicts([on("go", "a", [emit("x")]), on("x", "b", [emit("go")])]) == [:endless]
  expect verdicts([on("go", "a", [emit("x")]), on("x", "b", [if_busy(2), emit("go")])])
    == [:guarded]
}

test "a condition on the way to a loop doesn't guard it" {
  expect verdicts([on("go", "a", [if_busy(2), emit("x")]), on("x", "b", [emit("x")])]) == [:endless]
}

test "a guarded route doesn't hide an unguarded one" {
  expect verdicts([on("go", "a", [if_busy(2), emit("go")]), on("go", "b", [emit("go")])])
    == [:endless]
  expect verdicts([on("go", "a", [if_busy(2), emit("x")]), on("x", "b", [emit("go"), emit("x")])])
    == [:endless]
}

test "a branch that loops on both sides isn't a guard" {
  expect verdicts([
    on("go", "a", [if_busy(3), emit("go", text("a")), :jump(4), emit("go", text("b"))]),
  ]) == [:endless]
}

test "a condition that the loop itself satisfies isn't a guard" {
  expect verdicts([on("go", "a", [if_scene("brb", 2), emit("go", text("brb"))])]) == [:endless]
}

test "a condition that the loop itself contradicts ends it" {
  expect verdicts([on("go", "a", [if_scene("brb", 2), emit("go", text("live"))])]) == []
}

test "a condition on an unknown field is only a guard if the loop changes the field" {
  expect verdicts([on("go", "a", [if_scene("brb", 2), emit("go")])]) == [:endless_once_started]
  expect verdicts([on("go", "a", [if_scene("brb", 2), emit("go", :opaque)])]) == [:guarded]
}

test "separate loops are judged separately" {
  expect verdicts([on("go", "a", [emit("x"), if_busy(3), emit("go")]), on("x", "b", [emit("x")])])
    == [:guarded, :endless]
}

// The claims take a loop's nodes as given.
test "the loops are the events that can set each other off" (sketches: Sketches) {
  cascade = cascades.expand(samples.subscribe(sketches), "go", Contents {})
  found = find(cascade).map(each => each.nodes.map(node => copy cascade.nodes[node].event).sorted())
  var expected = List<List<Text>>()
  for event in set_off_by(sketches, :go) {
    ring = set_off_by(sketches, event).keys().filter(each => set_off_by(sketches, each).has(event))
    if not ring.is_empty() {
      expected.push_unique(ring.map(each => "{each.name}").sorted())
    }
  }

  expect found.sorted() == expected.sorted()
}
