import ./contents { Field }

fn if_muted(otherwise: Size) -> Step {
  :branch(Branch {
    condition: :truthy(:field(Field { name: "muted" })),
    source: "muted",
    otherwise,
  })
}

fn muted(flag: Bool) -> Contents { Contents { fields: Map.of_pairs([("muted", :flag(flag))]) } }

test "a handler is left out only if its condition is known to be false" {
  steps: Steps = [if_muted(2), :work]
  expect can_act(steps, muted(true)) and can_act(steps, Contents {})
  expect not can_act(steps, muted(false))
}

test "a handler that works before its condition stays in" {
  expect can_act([:work, if_muted(3), :work], muted(false))
}

test "a settled branch takes one side, and an open one takes both" {
  steps: Steps = [if_muted(3), :work, :jump(4), :work]
  expect reachable(steps, muted(true)) == [true, true, true, false, true]
  expect reachable(steps, muted(false)) == [true, false, false, true, true]
  expect reachable(steps, Contents {}) == [true, true, true, true, true]
}
