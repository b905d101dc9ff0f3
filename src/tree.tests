import ./contents { Contents }
import ./samples { emit, if_busy, on, text }
import ./scripts { Subscription }

fn drawn(take subscriptions: List<Subscription>) -> Text {
  cascade = cascades.expand(subscriptions, "go", Contents {})
  draw(cascade, loops.find(cascade)).trim_end()
}

test "an event that's reached twice is expanded nearest the start" {
  expect drawn([
    on("go", "a", [emit("x"), emit("y", times: 2)]),
    on("x", "b", [emit("y")]),
    on("y", "c", [if_busy(2), :jump(3), emit("z", text("brb"))]),
  ]) == """
    go
    └─ a()  show.py:1
       ├─ x
       │  └─ b()  show.py:1
       │     └─ y  [same as *1]
       └─ y  [2 times; *1]
          └─ c()  show.py:1
             └─ z \{scene="brb", …}  [unless busy; unheard]
    """
}

test "each loop is cut and labeled" {
  expect drawn([on("go", "a", [emit("x"), if_busy(3), emit("go")]), on("x", "b", [emit("x")])])
    == """
      go  [*1]
      └─ a()  show.py:1
         ├─ x  [*2]
         │  └─ b()  show.py:1
         │     └─ x  [loop 2 back to *2, cut here: NO GUARD]
         └─ go  [if busy; loop 1 back to *1, cut here: guarded]
      """
}

test "a name can't add a line or a terminal escape" {
  expect drawn([on("go", "a", [emit("x\n\x1b[2J")])]).ends_with("x\u{fffd}\u{fffd}[2J  [unheard]")
}
