// Finds the nodes that go on setting each other off, whatever their guards do.
import ./cascades { Node, Run }

// An outcome that a fork could keep on every round. Any other outcome is up to a guard.
pub data Hold { node: Int, subscription: Int, at: Int, outcome: Bool }

// Whether a run announces one of the targets from move `at` on, whichever way the guards go.
pub spec fn must_announce(
  node: Int,
  run: Run,
  at: Int,
  targets: Set<Int>,
  holds: Set<Hold>,
) -> Bool {
  decreases max(run.moves.size - at, 0)

  move = run.moves.get(at) else return false
  match move {
    :next | :unnamed => must_announce(node, run, at + 1, targets, holds)
    :jump(to) => must_announce(node, run, to, targets, holds)
    :announce(target, _) => targets.has(target) or must_announce(node, run, at + 1, targets, holds)
    :fork(to) => {
      if_true = must_announce(node, run, at + 1, targets, holds)
      if_false = must_announce(node, run, to, targets, holds)
      (if_true and if_false)
        or (if_true and holds.has(Hold { node, subscription: run.subscription, at, outcome: true }))
        or (if_false
          and holds.has(Hold { node, subscription: run.subscription, at, outcome: false }))
    }
  }
}

spec fn goes_on(nodes: [Node], number: Int, targets: Set<Int>, holds: Set<Hold>) -> Bool {
  nodes.get(number) is some(node)
    and any run in node.runs { must_announce(number, run, 0, targets, holds) }
}

// Whether some of the members can't help announcing each other, so that nothing can stop them.
pub spec fn hold_a_storm(nodes: [Node], members: [Int], holds: Set<Hold>) -> Bool {
  any storm: Set<Int> {
    not storm.is_empty() and is_storm(nodes, members, storm, holds)
  }
}

spec fn is_storm(nodes: [Node], members: [Int], storm: Set<Int>, holds: Set<Hold>) -> Bool {
  every number in storm { members.has(number) and goes_on(nodes, number, storm, holds) }
}

// Discards each member that a guard can keep from announcing those that remain.
pub fn keeps_going(nodes: [Node], members: [Int], holds: Set<Hold>) -> Bool {
  claim result == hold_a_storm(nodes, members, holds)

  announcers = announcers_among(nodes, members)
  var remaining = Set.of(members), to_check = copy members
  while to_check.pop() is some(number) {
    invariant every each in remaining { members.has(each) }

    // A member that's been kept only has to be checked again when one of its targets is discarded.
    invariant every each in remaining {
      to_check.has(each) or goes_on(nodes, each, remaining, holds)
    }

    invariant every storm: Set<Int> {
      if is_storm(nodes, members, storm, holds) {
        every each in storm { remaining.has(each) }
      }
    }

    if not remaining.has(number) { continue }
    if nodes[number].runs.any(run => announces(number, run, remaining, holds)) { continue }

    spec before = remaining
    prove every storm: Set<Int> {
      if is_storm(nodes, members, storm, holds) { not storm.has(number) }
    } by {
      it_goes_on_with_the_same_targets(nodes, number, storm, before, holds)
    }

    _ = remaining.swap_remove(number)
    prove every each in remaining {
      if goes_on(nodes, each, before, holds) and not is_announcer(nodes, each, number) {
        goes_on(nodes, each, remaining, holds)
      }
    } by {
      it_goes_on_with_the_same_targets(nodes, each, before, remaining, holds)
    }

    if announcers.get(number) is some(affected) { to_check.extend(affected) }
  }

  prove is_storm(nodes, members, remaining, holds)
  not remaining.is_empty()
}

pub fn announces(node: Int, run: Run, targets: Set<Int>, holds: Set<Hold>) -> Bool {
  claim result == must_announce(node, run, 0, targets, holds)

  var must = List.filled(run.moves.size + 1, false)
  for at, move in reverse run.moves {
    invariant every done in at..must.size {
      must[done] == must_announce(node, run, done, targets, holds)
    }

    must[at] = match move {
      :next | :unnamed => must[at + 1]
      :jump(to) => must[to]
      :announce(target, _) => targets.has(target) or must[at + 1]
      :fork(to) if must[at + 1] == must[to] => must[to]
      :fork(_) =>
        holds.has(Hold { node, subscription: run.subscription, at, outcome: must[at + 1] })
    }
  }

  must[0]
}

spec fn is_announcer(nodes: [Node], number: Int, target: Int) -> Bool {
  nodes.get(number) is some(node) and any run in node.runs { has_target(run, target) }
}

spec fn has_target(run: Run, target: Int) -> Bool {
  any move in run.moves { move is :announce(to, _) and to == target }
}

// Returns the members that can announce each node.
fn announcers_among(nodes: [Node], members: [Int]) -> Map<Int, List<Int>> {
  claim every member in members {
    every target: Int {
      if is_announcer(nodes, member, target) {
        result.get(target) is some(listed) and listed.has(member)
      }
    }
  }

  var announcers = Map<Int, List<Int>>()
  for member in members {
    for run in nodes[member].runs {
      for move in run.moves {
        if move is :announce(target, _) { announcers.get_or_insert(target, []).push(member) }
      }
    }
  }

  announcers
}

proof fn it_goes_on_with_the_same_targets(
  nodes: [Node],
  number: Int,
  a: Set<Int>,
  b: Set<Int>,
  holds: Set<Hold>,
) {
  claim if goes_on(nodes, number, a, holds)
      and every target in a { b.has(target) or not is_announcer(nodes, number, target) } {
    goes_on(nodes, number, b, holds)
  }

  node = nodes.get(number) else return
  prove every run in node.runs {
    if must_announce(number, run, 0, a, holds)
        and every target in a { b.has(target) or not has_target(run, target) } {
      must_announce(number, run, 0, b, holds)
    }
  } by {
    it_announces_the_same_targets(number, run, 0, a, b, holds)
  }
}

proof fn it_announces_the_same_targets(
  node: Int,
  run: Run,
  at: Size,
  a: Set<Int>,
  b: Set<Int>,
  holds: Set<Hold>,
) {
  require every target in a { b.has(target) or not has_target(run, target) }

  claim if must_announce(node, run, at, a, holds) { must_announce(node, run, at, b, holds) }
  decreases max(run.moves.size - at, 0)

  move = run.moves.get(at) else return
  it_announces_the_same_targets(node, run, at + 1, a, b, holds)
  if move is :jump(to) | :fork(to) { it_announces_the_same_targets(node, run, to, a, b, holds) }
}
