// The most times that each handler could run in a cascade.
part count_rules

import big { Nat }
import graph
import ./cascades { Cascade, Moves, Node, Run }
import ./scripts { Handler, Times }

// Routes multiply, so 64 events in a row are enough to overflow an Int.
pub type Count = finite(Nat) | unbounded

pub fn Count.of(number: u64) -> Count { :finite(Nat.from_u64(number)) }

pub fn Count.exceeds(self, other: Count) -> Bool {
  :finite(limit) = other else return false
  :finite(number) = self else return true
  number.compare(limit) > 0
}

fn Count.plus(self, other: Count) -> Count {
  if self is :finite(a) and other is :finite(b) { :finite(a.add(b)) } else { :unbounded }
}

fn Count.repeated(self, times: Times?) -> Count {
  :finite(number) = self else return :unbounded
  if times is some(factor) { return :finite(number.mul(Nat.from_u64(u64(factor)))) }
  if number.is_zero() { self } else { :unbounded }
}

fn larger(a: Count, b: Count) -> Count {
  if b.exceeds(a) { b } else { a }
}

// Whether some way through the moves from `at` on sets off at least `total` runs, if announcing
// a node once sets off as many as its count says.
spec fn could_total(moves: Moves, by_node: [Count], at: Int, total: Int) -> Bool {
  claim if total <= 0 { result }
  decreases max(moves.size - at, 0)

  if total <= 0 { return true }
  move = moves.get(at) else return false
  match move {
    :next | :unnamed => could_total(moves, by_node, at + 1, total)
    :jump(to) => could_total(moves, by_node, to, total)
    :fork(to) =>
      could_total(moves, by_node, at + 1, total) or could_total(moves, by_node, to, total)
    :announce(node, times) => match (by_node.get(node), times) {
      (some(:finite(each)), some(factor)) =>
        could_total(moves, by_node, at + 1, total - each.value() * factor)
      (some(:finite(each)), none) => each.value() > 0 or could_total(moves, by_node, at + 1, total)
      else => true
    }
  }
}

spec fn Count.is_at_least(self, total: Int) -> Bool {
  if self is :finite(number) { number.value() >= total }
}

// The most runs that one pass through a handler could set off. Announcements in a row add up,
// and of the two sides of a fork, the larger counts.
fn most_from(moves: Moves, by_node: [Count]) -> Count {
  claim every total: Int {
    result.is_at_least(total) == could_total(moves, by_node, 0, total)
  }

  claim every tally: Tally {
    if tally.is_within(by_node) { result.is_at_least(busiest(moves, tally, 0)) }
  }

  var most = List.filled(moves.size + 1, Count.of(0))
  for at, move in reverse moves {
    invariant every done in at..most.size {
      every total: Int {
        most[done].is_at_least(total) == could_total(moves, by_node, done, total)
      }
    }

    invariant every tally: Tally {
      every done in at..most.size {
        if tally.is_within(by_node) { most[done].is_at_least(busiest(moves, tally, done)) }
      }
    }

    most[at] = match move {
      :next | :unnamed => most[at + 1]
      :jump(to) => most[to]
      :fork(to) => larger(most[at + 1], most[to])
      :announce(node, times) => by_node[node].repeated(times).plus(most[at + 1])
    }
  }

  most[0]
}

// The most times that one announcement of this node could run the handler.
fn most_at(cascade: Cascade, node: Node, handler: Handler, by_node: [Count]) -> Count {
  claim is_enough(cascade, node, handler, by_node, result)

  var total = Count.of(0)
  for run in node.runs {
    if cascade.subscriptions[run.subscription].handler == handler {
      total = total.plus(Count.of(1))
    }

    total = total.plus(most_from(run.moves, by_node))
  }

  total
}

// Works back from the last events to the first. A node is unbounded until it has been counted, so
// no count is too low even if the components are out of order.
fn most_runs_of(cascade: Cascade, components: graph.Components, handler: Handler) -> Count {
  claim is_never_exceeded(cascade, handler, 0, result)

  var by_node = List.filled(cascade.nodes.size, Count.unbounded)
  for component in 0..components.count {
    invariant are_never_exceeded(cascade, handler, by_node)

    count_component(cascade, components.members(component), handler, edit by_node)
  }

  by_node[0]
}

// The nodes of a component all lead to each other, so they share one count. If going round once
// more would raise it, it grows without end.
fn count_component(cascade: Cascade, members: [u32], handler: Handler, edit by_node: List<Count>) {
  proved require are_never_exceeded(cascade, handler, by_node)
  claim are_never_exceeded(cascade, handler, by_node)

  spec before = by_node
  fill(edit by_node, members, Count.of(0))
  var most = Count.of(0)
  for at, member in members {
    invariant every done in members[..at] {
      is_enough(cascade, cascade.nodes[done], handler, by_node, most)
    }

    most = larger(most, most_at(cascade, cascade.nodes[member], handler, by_node))
  }

  if most != Count.of(0) {
    fill(edit by_node, members, most)
    if grows(cascade, members, handler, by_node, most) { fill(edit by_node, members, :unbounded) }
  }

  proof counts_that_hold_for_a_round_hold_for_good(cascade, handler, before, by_node)
}

fn grows(
  cascade: Cascade,
  members: [u32],
  handler: Handler,
  by_node: [Count],
  most: Count,
) -> Bool {
  claim result or every member in members {
    is_enough(cascade, cascade.nodes[member], handler, by_node, most)
  }

  members.any(member => most_at(cascade, cascade.nodes[member], handler, by_node).exceeds(most))
}

fn fill(edit by_node: List<Count>, members: [u32], count: Count) {
  claim by_node.size == old by_node.size
  claim every member in members { member < by_node.size and by_node[member] == count }
  claim every node in 0..by_node.size {
    by_node[node] == (old by_node)[node] or any member in members { member == node }
  }

  for member in members { by_node[member] = count }
}

// A handler that only subscribes with `once` can't run more often than it subscribes.
fn allowance(cascade: Cascade, handler: Handler) -> Count {
  if cascade.subscriptions.any(each => each.handler == handler and not each.is_once) {
    return :unbounded
  }

  Count.of(u64(cascade.subscriptions.count(each => each.handler == handler)))
}

// Returns a count for each handler in the cascade, beginning with those nearest the start.
pub fn most_runs(cascade: Cascade) -> Map<Handler, Count> {
  claim every node in cascade.nodes {
    every run in node.runs {
      cascade.subscriptions.get(run.subscription) is some(each) and result.has(each.handler)
    }
  }

  claim every handler, count in result {
    is_never_exceeded(cascade, handler, 0, count) or is_used_up_by(cascade, handler, count)
  }

  components = cascade.routes().strongly_connected_components()
  var counts = Map<Handler, Count>()
  for node in cascade.nodes {
    for run in node.runs {
      handler = cascade.subscriptions[run.subscription].handler
      if counts.has(handler) { continue }
      by_routes = most_runs_of(cascade, components, handler)
      allowed = allowance(cascade, handler)
      counts[handler] = if by_routes.exceeds(allowed) { allowed } else { by_routes }
    }
  }

  counts
}
