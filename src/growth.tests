import ./conditions { Condition }
import ./contents { Field }
import ./formulas { Formula }
import ./samples { on }
import ./scripts { Announcement, Branch, Step }
import ./values { Value }

fn field(name: Str) -> Formula { :operand(:field(Field { name }), []) }
fn number(value: Int) -> Formula { :term(:literal(:number(F64(value)))) }
fn text(value: Str) -> Formula { :term(samples.text(value)) }
fn plus(take left: Formula, take right: Formula) -> Formula { :combined(left, :plus, right) }

// Announces the contents that were received, with these fields set.
fn emit(event: Str, fields: [(Str, Formula)] = []) -> Step {
  payload = Payload { base: :received, fields: Map.of(fields, each => ("{each.0}", copy each.1)) }
  :announce(Announcement { event: :fixed(event), payload, times: 1, place: samples.somewhere() })
}

fn count(event: Str, name: Str) -> Step { emit(event, [(name, plus(field(name), number(1)))]) }

fn if_below(name: Str, limit: Int, otherwise: Size) -> Step {
  condition = Condition.compared(:field(Field { name }), :less, :literal(:number(F64(limit))))
  :branch(Branch { condition, source: name, otherwise })
}

// Lists the nodes that follow from "go", where each of these fields starts as the same value.
fn outline(subscriptions: [Subscription], names: [Str], start: Value = :number(0.0)) -> List<Text> {
  known = Contents {
    fields: Map.of(names, name => ("{name}", some(copy start))),
    is_complete: true,
  }

  cascades.expand(subscriptions, "go", known).nodes.map(node => "{node.event} {node.contents}")
}

test "a counter that never stops is given up on" {
  expect outline([on("go", "a", [count("go", "n")])], ["n"]) == [`go {n=0}`, `go {n=?}`]
}

test "a counter is followed to its end, unless that's about 3,000 rounds away" {
  (rounds, nodes) = each((2900, 2901), (3100, 2))
  expect outline([on("go", "a", [if_below("n", rounds, 2), count("go", "n")])], ["n"]).size == nodes
}

test "a text that keeps growing is given up on before it's too long" {
  longer = emit("go", [("t", plus(field("t"), text(each("!", " (and again)"))))])
  expect outline([on("go", "a", [longer])], ["t"], :text("")) == [`go {t=""}`, `go {t=?}`]
}

test "a counter is traced through other events and fields" {
  there = emit("back", [("m", plus(field("n"), number(1))), ("n", number(0))])
  back = emit("go", [("n", :term(:field(Field { name: "m" }))), ("m", number(0))])
  reader = emit("show", [("page", plus(field("n"), number(5)))])
  nodes = outline([on("go", "a", [there, reader]), on("back", "b", [back])], ["n", "m"])
  expect nodes == [
    `go {m=0, n=0}`,
    `back {m=?, n=0}`,
    `show {m=0, n=0, page=5}`,
    `go {m=0, n=?}`,
    `show {m=0, n=?, page=?}`,
  ]
}

test "the fields beside a counter stay known" {
  step = emit("go", [
    ("n", plus(field("n"), number(1))),
    ("side", :combined(number(1), :minus, field("side"))),
    ("label", :formatted(field("n"))),
  ])
  expect outline([on("go", "a", [step])], ["n", "side"]) == [
    `go {n=0, side=0}`,
    `go {label="0", n=?, side=1}`,
    `go {label=?, n=?, side=0}`,
    `go {label=?, n=?, side=1}`,
  ]
}

test "a short count is kept, though each round of an endless one sets it off" {
  endless = on("go", "a", [count("go", "n"), emit("blink")])
  short = on("blink", "b", [if_below("m", 3, 2), count("blink", "m")])
  nodes = outline([endless, short], ["n", "m"])
  expect nodes.size == 10 and nodes.has(`blink {m=3, n=0}`) and nodes.has(`blink {m=3, n=?}`)
}

test "counters that each end are given up on if they have too many combinations" {
  names: List<Str> = ["a", "b", "c"]
  subscriptions = names.map(name => on("go", name, [if_below(name, 100, 2), count("go", name)]))
  expect outline(subscriptions, names).size == 8
}

test "values that double with no loop are followed as far as they fit" {
  var subscriptions = List<Subscription>()
  for layer in 0..40 {
    steps = ["a", "b"].map(letter => emit("e{layer + 1}", [("t", plus(field("t"), text(letter)))]))
    subscriptions.push(on(if layer == 0 { "go" } else { "e{layer}" }, "h", steps))
  }

  nodes = outline(subscriptions, ["t"], :text(""))
  expect nodes.has(`e10 {t="abababbbba"}`) and nodes.last() == `e40 {t=?}`
}

test "a field with one value weighs nothing, however far it goes" {
  var subscriptions: List<Subscription> = [on("go", "h", [count("e0", "n")])]
  for at in 0..4000 {
    subscriptions.push(on("e{at}", "h", [count("e{at + 1}", "n")]))
  }

  expect outline(subscriptions, ["n"]).last() == `e4000 {n=4001}`
}
