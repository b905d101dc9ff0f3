// Which of a handler's steps can be reached, given what's known of the event's contents.
import ./conditions
import ./contents { Contents }
import ./scripts { Branch, Step, Steps }
import ./values { Value }

// Whether a handler could get from step `at` to step `goal`, when a real event has these fields.
pub spec fn could_reach(steps: Steps, actual: Map<Text, Value>, at: Int, goal: Int) -> Bool {
  decreases max(steps.size - at, 0)

  if at == goal { return true }
  step = steps.get(at) else return false
  match step {
    :work | :announce(_) => could_reach(steps, actual, at + 1, goal)
    :jump(to) => could_reach(steps, actual, to, goal)
    :branch(branch) => (branch.condition.could_give(actual, true)
        and could_reach(steps, actual, at + 1, goal))
      or (branch.condition.could_give(actual, false)
        and could_reach(steps, actual, branch.otherwise, goal))
  }
}

// Whether a handler could do more than test and return, when a real event has these fields.
pub spec fn could_act(steps: Steps, actual: Map<Text, Value>) -> Bool {
  any at, step in steps {
    step is :work | :announce(_) and could_reach(steps, actual, 0, at)
  }
}

// Whether some way from the first step to step `goal` passes no test that the contents contradict.
pub spec fn is_open(steps: Steps, known: Contents, goal: Int) -> Bool {
  decreases max(goal, 0)

  goal == 0 or any at in 0..min(goal, steps.size) {
    is_open(steps, known, at) and may_lead(steps[at], known, at, goal)
  }
}

spec fn may_lead(step: Step, known: Contents, at: Int, to: Int) -> Bool {
  match step {
    :work | :announce(_) => to == at + 1
    :jump(target) => to == target
    :branch(branch) => (to == at + 1 and not branch.condition.rules_out(known, true))
      or (to == branch.otherwise and not branch.condition.rules_out(known, false))
  }
}

// Returns a flag for each step, and one more for the end.
pub fn reachable(steps: Steps, known: Contents) -> List<Bool> {
  claim result.size == steps.size + 1
  claim every actual: Map<Text, Value> {
    every at in 0..steps.size {
      if known.describes(actual) and could_reach(steps, actual, 0, at) { result[at] }
    }
  }

  claim if is_contradicted(steps, known) {
    every at in 1..steps.size { not result[at] }
  }

  claim every at in 0..=steps.size { result[at] == is_open(steps, known, at) }

  var is_reached = List.filled(steps.size + 1, false)
  is_reached[0] = true
  for at, step in steps {
    invariant every done in 0..=at { is_reached[done] == is_open(steps, known, done) }
    invariant every to in 1..=steps.size {
      is_reached[to] == any done in 0..at {
        is_open(steps, known, done) and may_lead(steps[done], known, done, to)
      }
    }

    if not is_reached[at] { continue }
    match step {
      :work | :announce(_) => is_reached[at + 1] = true
      :jump(to) => is_reached[to] = true
      :branch(branch) => {
        outcome = branch.condition.decide(known)
        if outcome != false { is_reached[at + 1] = true }
        if outcome != true { is_reached[branch.otherwise] = true }
      }
    }
  }

  prove every actual: Map<Text, Value> {
    every at in 0..steps.size {
      if known.describes(actual) and could_reach(steps, actual, 0, at) { is_reached[at] }
    }
  } by {
    real_routes_are_open(steps, known, actual, 0, at)
  }

  is_reached
}

// Whether the whole handler is under a condition that the known contents make false.
spec fn is_contradicted(steps: Steps, known: Contents) -> Bool {
  steps.first() is some(:branch(branch))
    and branch.otherwise == steps.size
    and branch.condition.decide(known) == false
}

// Whether the handler can get to a step that does something, without a contradicted test.
pub spec fn has_open_action(steps: Steps, known: Contents) -> Bool {
  any at, step in steps { step is :work | :announce(_) and is_open(steps, known, at) }
}

// Whether the handler belongs in the cascade, because it can do more than test and return.
pub fn can_act(steps: Steps, known: Contents) -> Bool {
  claim result == has_open_action(steps, known)
  claim if is_contradicted(steps, known) { not result }
  claim every actual: Map<Text, Value> {
    every at, step in steps {
      if known.describes(actual)
          and could_reach(steps, actual, 0, at)
          and step is :work | :announce(_) {
        result
      }
    }
  }

  is_reached = reachable(steps, known)
  for at, step in steps {
    if is_reached[at] and step is :work | :announce(_) { return true }
  }

  false
}

// The usual `if not wanted: return`, whatever comes after it.
pub proof fn an_early_return_leaves_a_handler_out(steps: Steps, known: Contents, check: Branch) {
  require steps.size >= 2, identical(steps[0], :branch(check))
  require steps[1] is :jump(end) and end == steps.size
  require check.condition.rules_out(known, false)

  claim not can_act(steps, known)

  prove every at in 2..steps.size { not is_open(steps, known, at) }
}

// Of several nested tests, one that's contradicted is enough, however the others go.
pub proof fn a_later_test_leaves_a_handler_out(steps: Steps, known: Contents, last: Size) {
  require last < steps.size
  require every at in 0..=last {
    steps[at] is :branch(branch) and branch.otherwise == steps.size
  }

  require steps[last] is :branch(branch) and branch.condition.rules_out(known, true)

  claim not can_act(steps, known)

  prove every at in last + 1..steps.size { not is_open(steps, known, at) }
}

pub proof fn real_routes_are_open(
  steps: Steps,
  known: Contents,
  actual: Map<Text, Value>,
  at: Size,
  goal: Size,
) {
  require known.describes(actual), at <= steps.size

  claim if is_open(steps, known, at) and could_reach(steps, actual, at, goal) {
    is_open(steps, known, goal)
  }

  decreases steps.size - at

  if at == steps.size { return }
  real_routes_are_open(steps, known, actual, at + 1, goal)
  if steps[at] is :jump(to) { real_routes_are_open(steps, known, actual, to, goal) }
  if steps[at] is :branch(branch) {
    // A side that a real event could take is never ruled out.
    conditions.only_the_impossible_is_ruled_out(branch.condition, known, actual, true)
    conditions.only_the_impossible_is_ruled_out(branch.condition, known, actual, false)
    real_routes_are_open(steps, known, actual, branch.otherwise, goal)
  }
}
