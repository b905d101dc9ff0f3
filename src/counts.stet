// The most times that each handler could run in a cascade.
import big { Nat }
import graph
import ./cascades { Cascade, Moves, Node }
import ./scripts { Handler, Times }

// Routes multiply, so 64 events in a row are enough to overflow an Int.
pub type Count = finite(Nat) | unbounded

pub fn Count.of(number: u64) -> Count { :finite(Nat.from_u64(number)) }

pub fn Count.exceeds(self, other: Count) -> Bool {
  :finite(limit) = other else return false
  :finite(number) = self else return true
  number.compare(limit) > 0
}

fn Count.plus(self, other: Count) -> Count {
  if self is :finite(a) and other is :finite(b) { :finite(a.add(b)) } else { :unbounded }
}

fn Count.repeated(self, times: Times?) -> Count {
  :finite(number) = self else return :unbounded
  if times is some(factor) { return :finite(number.mul(Nat.from_u64(u64(factor)))) }
  if number.is_zero() { self } else { :unbounded }
}

fn larger(a: Count, b: Count) -> Count {
  if b.exceeds(a) { b } else { a }
}

// Whether some way through the moves from `at` on sets off at least `total` runs, if announcing
// a node once sets off as many as its count says.
spec fn could_total(moves: Moves, by_node: [Count], at: Int, total: Int) -> Bool {
  claim if total <= 0 { result }
  decreases max(moves.size - at, 0)

  if total <= 0 { return true }
  move = moves.get(at) else return false
  match move {
    :next => could_total(moves, by_node, at + 1, total)
    :jump(to) => could_total(moves, by_node, to, total)
    :fork(to) =>
      could_total(moves, by_node, at + 1, total) or could_total(moves, by_node, to, total)
    :announce(node, times) => match (by_node.get(node), times) {
      (some(:finite(each)), some(factor)) =>
        could_total(moves, by_node, at + 1, total - each.value() * factor)
      (some(:finite(each)), none) => each.value() > 0 or could_total(moves, by_node, at + 1, total)
      else => true
    }
  }
}

spec fn Count.is_at_least(self, total: Int) -> Bool {
  if self is :finite(number) { number.value() >= total }
}

// The most runs that one pass through a handler could set off. Announcements in a row add up,
// and of the two sides of a fork, the larger counts.
fn most_from(moves: Moves, by_node: [Count]) -> Count {
  claim every total: Int {
    result.is_at_least(total) == could_total(moves, by_node, 0, total)
  }

  var most = List.filled(moves.size + 1, Count.of(0))
  for at, move in reverse moves {
    invariant every done in at..most.size {
      every total: Int {
        most[done].is_at_least(total) == could_total(moves, by_node, done, total)
      }
    }

    most[at] = match move {
      :next => most[at + 1]
      :jump(to) => most[to]
      :fork(to) => larger(most[at + 1], most[to])
      :announce(node, times) => by_node[node].repeated(times).plus(most[at + 1])
    }
  }

  most[0]
}

// The most times that one announcement of this node could run the handler.
fn most_at(cascade: Cascade, node: Node, handler: Handler, by_node: [Count]) -> Count {
  var total = Count.of(0)
  for run in node.runs {
    if cascade.subscriptions[run.subscription].handler == handler {
      total = total.plus(Count.of(1))
    }

    total = total.plus(most_from(run.moves, by_node))
  }

  total
}

// Works back from the last events to the first. The nodes of a component all lead to each other,
// so they share one count. If going round once more would raise it, it grows without end.
fn most_runs_of(cascade: Cascade, components: graph.Components, handler: Handler) -> Count {
  var by_node = List.filled(cascade.nodes.size, Count.of(0))
  for component in 0..components.count {
    members = components.members(component)
    var most = Count.of(0)
    for member in members {
      most = larger(most, most_at(cascade, cascade.nodes[member], handler, by_node))
    }

    if most == Count.of(0) { continue }

    for member in members { by_node[member] = most }
    if members.any(
      member => most_at(cascade, cascade.nodes[member], handler, by_node).exceeds(most)
    ) {
      for member in members { by_node[member] = :unbounded }
    }
  }

  by_node[0]
}

// A handler that only subscribes with `once` can't run more often than it subscribes.
fn allowance(cascade: Cascade, handler: Handler) -> Count {
  if cascade.subscriptions.any(each => each.handler == handler and not each.is_once) {
    return :unbounded
  }

  Count.of(u64(cascade.subscriptions.count(each => each.handler == handler)))
}

// Returns a count for each handler in the cascade, beginning with those nearest the start.
pub fn most_runs(cascade: Cascade) -> Map<Handler, Count> {
  components = cascade.routes().strongly_connected_components()
  var counts = Map<Handler, Count>()
  for node in cascade.nodes {
    for run in node.runs {
      handler = cascade.subscriptions[run.subscription].handler
      if counts.has(handler) { continue }
      by_routes = most_runs_of(cascade, components, handler)
      allowed = allowance(cascade, handler)
      counts[handler] = if by_routes.exceeds(allowed) { allowed } else { by_routes }
    }
  }

  counts
}
