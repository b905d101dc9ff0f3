import ./formulas { Formula }
import ./payloads { Payload }
import ./samples { emit, if_scene, on, text }

// Lists each node's event, followed by the handlers that it runs.
fn outline(take subscriptions: List<Subscription>) -> List<Text> {
  cascade = expand(subscriptions, "go", Contents {})
  cascade.nodes.map(node => {
    names = node.runs.map(run => " {cascade.subscriptions[run.subscription].handler.name}")
    "{node.event}:{names.join("")}"
  })
}

test "an event that nobody hears is a cascade by itself" { expect outline([]) == ["go:"] }

test "contents that are passed on rule out a later handler" {
  expect outline([
    on("go", "press", [emit("relay", text("brb"))]),
    on("relay", "forward", [emit("scene")]),
    on("scene", "mute", [if_scene("brb", 2), :work]),
    on("scene", "unmute", [if_scene("live", 2), emit("mic")]),
  ]) == ["go: press", "relay: forward", "scene: mute"]
}

test "an event is expanded once for each set of contents" {
  steps = [emit("scene", text("brb")), emit("scene", text("live")), emit("scene", text("brb"))]
  expect outline([on("go", "press", steps), on("scene", "mute", [if_scene("brb", 2), :work])])
    == ["go: press", "scene: mute", "scene:"]
}

test "the order of an event's fields doesn't give it another node" {
  cascade = expand(
    [on("go", "a", [announce_fields(["x", "y"]), announce_fields(["y", "x"])])],
    "go",
    Contents {},
  )
  expect cascade.nodes.size == 2
}

fn announce_fields(names: [Str]) -> Step {
  payload = Payload {
    base: :empty,
    fields: Map.of(names, name => ("{name}", Formula.term(text(name)))),
  }

  :announce(Announcement { event: :fixed("next"), payload, times: 1, place: samples.somewhere() })
}

test "a loop is expanded once" {
  expect outline([on("go", "a", [emit("back")]), on("back", "b", [emit("go")])])
    == ["go: a", "back: b"]
}
