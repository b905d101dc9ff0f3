// How often a handler runs when a cascade is played out route by route, which no count may miss.
part of counts

// The runs that one announcement of each node sets off, and the rounds that a `for` or a `while`
// of unknown length makes.
spec data Tally { by_node: List<Int>, rounds: Int }

spec fn Tally.is_within(self, counts: [Count]) -> Bool {
  @rounds >= 0
    and @by_node.size == counts.size
    and every node, runs in @by_node { runs >= 0 and counts[node].is_at_least(runs) }
}

// The runs that the busiest way through the moves from `at` on sets off.
spec fn busiest(moves: Moves, tally: Tally, at: Int) -> Int {
  claim result >= 0
  decreases max(moves.size - at, 0)

  move = moves.get(at) else return 0
  match move {
    :next | :unnamed => busiest(moves, tally, at + 1)
    :jump(to) => busiest(moves, tally, to)
    :fork(to) => max(busiest(moves, tally, at + 1), busiest(moves, tally, to))
    :announce(node, times) => {
      rounds = if times is some(known) { known } else { tally.rounds }
      max((tally.by_node.get(node) else 0) * rounds, 0) + busiest(moves, tally, at + 1)
    }
  }
}

// Each of a node's runs adds its own routes, and counts itself if it's the handler's.
spec fn runs_from(cascade: Cascade, runs: [Run], handler: Handler, tally: Tally) -> Int {
  claim result >= 0

  runs.sum(run => {
    is_own = cascade.subscriptions.get(run.subscription) is some(each) and each.handler == handler
    (if is_own { 1 } else { 0 }) + busiest(run.moves, tally, 0)
  })
}

// Plays the cascade out along every route of at most `depth` announcements.
spec fn played(cascade: Cascade, handler: Handler, rounds: Size, depth: Int) -> Tally {
  claim result.rounds == rounds and result.by_node.size == cascade.nodes.size
  claim every runs in result.by_node { runs >= 0 }
  decreases max(depth, 0)

  if depth <= 0 { return Tally { by_node: cascade.nodes.map(_ => 0), rounds } }
  below = played(cascade, handler, rounds, depth - 1)
  Tally {
    by_node: cascade.nodes.map(node => runs_from(cascade, node.runs, handler, below)),
    rounds,
  }
}

// Whether announcing the node never runs the handler more often than this, however long it goes on.
spec fn is_never_exceeded(cascade: Cascade, handler: Handler, node: Int, count: Count) -> Bool {
  every rounds: Size {
    every depth: Size {
      played(cascade, handler, rounds, depth).by_node.get(node) is some(runs)
        and count.is_at_least(runs)
    }
  }
}

// Whether the handler only subscribes with `once`, and does so this many times.
spec fn is_used_up_by(cascade: Cascade, handler: Handler, count: Count) -> Bool {
  (every each in cascade.subscriptions {
    if each.handler == handler { each.is_once }
  })
    and count is :finite(number)
    and number.value() == cascade.subscriptions.count(each => each.handler == handler)
}

spec fn are_never_exceeded(cascade: Cascade, handler: Handler, by_node: [Count]) -> Bool {
  by_node.size == cascade.nodes.size
    and every node, count in by_node { is_never_exceeded(cascade, handler, node, count) }
}

// Whether the count covers the node, as long as the counts of what it announces cover those.
spec fn is_enough(
  cascade: Cascade,
  node: Node,
  handler: Handler,
  by_node: [Count],
  count: Count,
) -> Bool {
  every tally: Tally {
    if tally.is_within(by_node) {
      count.is_at_least(runs_from(cascade, node.runs, handler, tally))
    }
  }
}

proof fn counts_that_hold_for_a_round_hold_for_good(
  cascade: Cascade,
  handler: Handler,
  before: [Count],
  by_node: [Count],
) {
  require are_never_exceeded(cascade, handler, before), by_node.size == before.size
  require every node, count in by_node {
    count == before[node] or is_enough(cascade, cascade.nodes[node], handler, by_node, count)
  }

  claim are_never_exceeded(cascade, handler, by_node)

  prove every rounds: Size {
    every depth: Size { played(cascade, handler, rounds, depth).is_within(by_node) }
  } by {
    they_hold_to_a_depth(cascade, handler, before, by_node, rounds, depth)
  }
}

proof fn they_hold_to_a_depth(
  cascade: Cascade,
  handler: Handler,
  before: [Count],
  by_node: [Count],
  rounds: Size,
  depth: Size,
) {
  require are_never_exceeded(cascade, handler, before), by_node.size == before.size
  require every node, count in by_node {
    count == before[node] or is_enough(cascade, cascade.nodes[node], handler, by_node, count)
  }

  claim played(cascade, handler, rounds, depth).is_within(by_node)
  decreases depth

  if depth > 0 {
    they_hold_to_a_depth(cascade, handler, before, by_node, rounds, depth - 1)
  }
}
