import ./contents { Contents }
import ./samples { emit, if_busy, if_scene, on, text }
import ./scripts { Subscription }

// Adds a handler for the event "mic", and returns its count in the cascade of "go".
fn mic_runs(take subscriptions: List<Subscription>) -> Count? {
  mute = on("mic", "mute", [:work])
  most_runs(cascades.expand(subscriptions + [mute], "go", Contents {})).get(mute.handler)
}

test "separate routes add up" {
  expect mic_runs([
    on("go", "a", [emit("mic"), emit("scene")]),
    on("go", "b", [emit("scene")]),
    on("scene", "c", [emit("mic")]),
  ]) == Count.of(3)
}

test "a handler that's subscribed twice runs twice" {
  expect mic_runs([on("go", "a", [emit("mic")]), on("mic", "mute", [:work])]) == Count.of(2)
}

test "only the larger side of a branch counts" {
  expect mic_runs([on("go", "a", [if_busy(3), emit("mic"), :jump(5), emit("mic"), emit("mic")])])
    == Count.of(2)
}

test "repeats multiply" {
  expect mic_runs([on("go", "a", [emit("x", times: 2)]), on("x", "b", [emit("mic", times: 3)])])
    == Count.of(6)
  expect mic_runs([on("go", "a", [emit("mic", times: none)])]) == Count.unbounded
  expect mic_runs([on("go", "a", [emit("x", times: none), emit("mic")])]) == Count.of(1)
}

test "a loop only makes a count unbounded if each round can add to it" {
  expect mic_runs([on("go", "a", [emit("mic"), emit("go")])]) == Count.unbounded
  expect mic_runs([on("go", "a", [emit("mic"), emit("x")]), on("x", "b", [emit("x")])])
    == Count.of(1)
  expect mic_runs([on("go", "a", [if_busy(3), emit("go"), :jump(4), emit("mic")])]) == Count.of(1)
}

test "a loop that the contents stop is counted exactly" {
  expect mic_runs([
    on("go", "a", [emit("mic", text("brb"))]),
    on("mic", "echo", [if_scene("brb", 2), emit("mic", text("live"))]),
  ]) == Count.of(2)
}

test "a count beyond 64 bits is exact" {
  var subscriptions: List<Subscription> = [on("go", "a", [emit("0")]), on("70", "z", [emit("mic")])]
  for n in 0..70 {
    subscriptions.push(on("{n}", "h{n}", [emit("{n + 1}"), emit("{n + 1}")]))
  }

  expect mic_runs(subscriptions) == Count.finite(Nat.from_u64(1).shl(70))
}
