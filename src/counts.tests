import ./contents { Contents }
import ./samples { Call, Event, Sketches, emit, if_busy, if_scene, on, text }
import ./scripts { Subscription }

// Adds a handler for the event "mic", and returns its count in the cascade of "go".
fn mic_runs(take subscriptions: List<Subscription>) -> Count? {
  mute = on("mic", "mute", [:work])
  most_runs(cascades.expand(subscriptions + [mute], "go", Contents {})).get(mute.handler)
}

test "separate routes add up" {
  expect mic_runs([
    on("go", "a", [emit("mic"), emit("scene")]),
    on("go", "b", [emit("scene")]),
    on("scene", "c", [emit("mic")]),
  ]) == Count.of(3)
}

test "a handler that's subscribed twice runs twice" {
  expect mic_runs([on("go", "a", [emit("mic")]), on("mic", "mute", [:work])]) == Count.of(2)
}

test "only the larger side of a branch counts" {
  expect mic_runs([on("go", "a", [if_busy(3), emit("mic"), :jump(5), emit("mic"), emit("mic")])])
    == Count.of(2)
}

test "repeats multiply" {
  expect mic_runs([on("go", "a", [emit("x", times: 2)]), on("x", "b", [emit("mic", times: 3)])])
    == Count.of(6)
  expect mic_runs([on("go", "a", [emit("mic", times: none)])]) == Count.unbounded
  expect mic_runs([on("go", "a", [emit("x", times: none), emit("mic")])]) == Count.of(1)
}

test "a loop only makes a count unbounded if each round can add to it" {
  expect mic_runs([on("go", "a", [emit("mic"), emit("go")])]) == Count.unbounded
  expect mic_runs([on("go", "a", [emit("mic"), emit("x")]), on("x", "b", [emit("x")])])
    == Count.of(1)
  expect mic_runs([on("go", "a", [if_busy(3), emit("go"), :jump(4), emit("mic")])]) == Count.of(1)
}

test "a loop that the contents stop is counted exactly" {
  expect mic_runs([
    on("go", "a", [emit("mic", text("brb"))]),
    on("mic", "echo", [if_scene("brb", 2), emit("mic", text("live"))]),
  ]) == Count.of(2)
}

test "a count beyond 64 bits is exact" {
  var subscriptions: List<Subscription> = [on("go", "a", [emit("0")]), on("70", "z", [emit("mic")])]
  for n in 0..70 {
    subscriptions.push(on("{n}", "h{n}", [emit("{n + 1}"), emit("{n + 1}")]))
  }

  expect mic_runs(subscriptions) == Count.finite(Nat.from_u64(1).shl(70))
}

const no_limit = 1_000_000

// Follows the routes one announcement further each time. A route needn't repeat an event to reach
// a finite count, so one that's still rising after every event has had its turn has no limit.
fn modeled_runs(sketches: Sketches, handler: Int) -> Int {
  var runs = List.filled(Event.all.size, 0), depth = 0
  loop {
    var deeper = List.filled(runs.size, 0)
    for number, sketch in sketches {
      deeper[Int(sketch.event)] += (if number == handler { 1 } else { 0 })
        + sketch.lines.sum(line => match line {
          :plain(call) | :guarded(call) => runs_of(call, runs)
          :one_of(a, b) => max(runs_of(a, runs), runs_of(b, runs))
        })
    }

    depth += 1
    for at in 0..runs.size {
      if deeper[at] >= no_limit or (deeper[at] != runs[at] and depth > runs.size) {
        deeper[at] = no_limit
      }
    }

    if deeper == runs { return runs[Int(Event.go)] }
    runs = deeper
  }
}

fn runs_of(call: Call, runs: [Int]) -> Int {
  runs[Int(call.event)] * match call.repeat {
    :once => 1
    :twice => 2
    :freely => no_limit
  }
}

// The claims only say that no count is too low.
test "every count is just what following each route gives" (sketches: Sketches) {
  subscriptions = samples.subscribe(sketches)
  counts = most_runs(cascades.expand(subscriptions, "go", Contents {}))
  for number, subscription in subscriptions {
    expected: Count? = match modeled_runs(sketches, number) {
      0 => none
      runs if runs == no_limit => :unbounded
      runs => Count.of(u64(runs))
    }

    expect counts.get(subscription.handler) == expected
  }
}

test "a handler that subscribes once is capped, unless it also subscribes for good" {
  press = on("go", "a", [emit("mic"), emit("mic"), emit("mic")])
  once = Subscription { ..on("mic", "mute", [:work]), is_once: true }
  counts = most_runs(cascades.expand([press, once, once], "go", Contents {}))
  expect counts[once.handler] == Count.of(2)
  expect mic_runs([press, once]) is some(count) and not Count.of(4).exceeds(count)
}
