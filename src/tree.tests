import graph
import ./contents { Contents }
import ./samples { Event, Sketches, emit, if_busy, lookup, on, set_off_by, text }
import ./scripts { Split, Subscription, Way }

fn drawn(take subscriptions: List<Subscription>) -> Text {
  cascade = cascades.expand(subscriptions, "go", Contents {})
  draw(cascade, loops.find(cascade)).trim_end()
}

test "an event that's reached twice is expanded nearest the start" {
  expect drawn([
    on("go", "a", [emit("x"), emit("y", times: 2)]),
    on("x", "b", [emit("y")]),
    on("y", "c", [if_busy(2), :jump(3), emit("z", text("brb"))]),
  ]) == """
    go
    └─ a()  show.py:1
       ├─ x
       │  └─ b()  show.py:1
       │     └─ y  [same as *1]
       └─ y  [2 times; *1]
          └─ c()  show.py:1
             └─ z \{scene="brb", …}  [unless busy; unheard]
    """
}

test "each loop is cut and labeled" {
  expect drawn([on("go", "a", [emit("x"), if_busy(3), emit("go")]), on("x", "b", [emit("x")])])
    == """
      go  [*1]
      └─ a()  show.py:1
         ├─ x  [*2]
         │  └─ b()  show.py:1
         │     └─ x  [loop 2 back to *2, cut here: NO GUARD]
         └─ go  [if busy; loop 1 back to *1, cut here: guarded]
      """
}

test "a row has one note, and what follows the rows only says which ones get that far" {
  ways: List<Way> = [Way { row: 0, at: 0 }, Way { row: 1, at: 3 }, Way { row: none, at: 6 }]
  split = Split { key: "k", table_name: "T", keys: ["1", "2"], ways, end: 8 }
  steps = [
    lookup(:row(split), "k == 1", 3),
    emit("a"),
    :jump(8),
    lookup(:row(none), "k == 2", 6),
    emit("b"),
    :jump(8),
    lookup(:row(none), "k not in T", 7),
    :jump(11),
    emit("c"),
    lookup(:row(none), "j == 1", 10),
    emit("d"),
  ]
  expect drawn([on("go", "f", steps)]) == """
    go
    └─ f()  show.py:1
       ├─ a  [if k == 1; unheard]
       ├─ b  [if k == 2; unheard]
       ├─ c  [if k in T; unheard]
       └─ d  [if j == 1; unheard]
    """
}

test "a name can't add a line or a terminal escape" {
  expect drawn([on("go", "a", [emit("x\n\x1b[2J")])]).ends_with("x\u{fffd}\u{fffd}[2J  [unheard]")
}

test "each handler and announcement is drawn once, and each loop is cut" (sketches: Sketches) {
  lines = drawn(samples.subscribe(sketches)).lines().map(line => without_twigs(line))
  var size = 1
  for number, sketch in sketches {
    is_reached = sketch.event == :go or set_off_by(sketches, :go).has(sketch.event)
    expect lines.count(line => line.starts_with("{number}()")) == if is_reached { 1 } else { 0 }
    if is_reached { size += 1 + sketch.calls().size }
  }

  expect lines.size == size
  for event in Event.all {
    mentions = lines.filter(line => line.starts_with(event.name))
    is_heard = sketches.any(sketch => sketch.event == event)
    expect mentions.all(line => line.contains("unheard") != is_heard)
    if mentions.any(line => line.contains("cut here")) {
      expect set_off_by(sketches, event).has(event)
    }
  }
}

fn without_twigs(line: Str) -> Text { line.cut_text("─ ").1 else line }

test "no way round a loop misses a cut" (sketches: Sketches) {
  var above = List<Text>(), uncut = List<(Text, Text)>()
  for line in drawn(samples.subscribe(sketches)).lines() {
    name = without_twigs(line)
    above.truncate((line.char_count() - name.char_count()) / 3)
    above.push(name.cut(' ').0)
    is_announcement = above.size > 1 and above.size % 2 == 1
    if is_announcement and not line.contains("cut here") {
      uncut.push((above[above.size - 3], above[above.size - 1]))
    }
  }

  expect graph.dependency_order(Event.all.map(event => "{event.name}"), uncut) is :sorted(_)
}
