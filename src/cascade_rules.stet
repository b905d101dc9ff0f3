// What `expand` has to build, and what that means for the events that are really announced.
part of cascades

// Whether a node with this event and these contents stands for the announcement.
pub spec fn stands_for(
  subscriptions: [Subscription],
  event: Str,
  contents: Contents,
  announced: Contents,
) -> Bool {
  any known: Contents {
    is_delivered_as(subscriptions, event, announced, known)
      and are_alike(subscriptions, event, contents, known)
  }
}

// Whether a handler that's given `known` announces the event that `contents` stands for.
spec fn leads_to(
  subscriptions: [Subscription],
  known: Contents,
  announcement: Announcement,
  contents: Contents,
) -> Bool {
  opaque

  any built: Contents {
    announcement.payload.gives(known, built)
      and stands_for(subscriptions, announcement.event, contents, built)
  }
}

// Whether a step that can be reached comes to this move.
spec fn is_move_for(
  subscriptions: [Subscription],
  nodes: [Node],
  known: Contents,
  step: Step,
  move: Move,
) -> Bool {
  match step {
    :work => move is :next
    :jump(to) => move == :jump(to)
    :announce(announcement) => move is :announce(target, times)
      and times == announcement.times
      and target < nodes.size
      and nodes[target].event == announcement.event
      and leads_to(subscriptions, known, announcement, nodes[target].contents)
    :branch(branch) if branch.condition.rules_out(known, false) => move is :next
    :branch(branch) if branch.condition.rules_out(known, true) => move == :jump(branch.otherwise)
    :branch(branch) => move == :fork(branch.otherwise)
  }
}

spec fn are_moves_for(
  subscriptions: [Subscription],
  nodes: [Node],
  known: Contents,
  steps: Steps,
  moves: [Move],
) -> Bool {
  moves.size == steps.size and every at, step in steps {
    if flow.is_open(steps, known, at) {
      is_move_for(subscriptions, nodes, known, step, moves[at])
    } else {
      moves[at] is :next
    }
  }
}

// Whether these are the runs of just the event's subscriptions that can act, each once.
spec fn are_runs_for(
  subscriptions: [Subscription],
  nodes: [Node],
  event: Str,
  known: Contents,
  runs: [Run],
) -> Bool {
  (every run in runs { is_run_for(subscriptions, nodes, event, known, run) })
    and (every number, each in subscriptions {
      if each.event == event and flow.has_open_action(each.steps, known) {
        any run in runs { run.subscription == number }
      }
    })
    and every later in 0..runs.size {
      every earlier in 0..later { runs[earlier].subscription < runs[later].subscription }
    }
}

spec fn is_run_for(
  subscriptions: [Subscription],
  nodes: [Node],
  event: Str,
  known: Contents,
  run: Run,
) -> Bool {
  subscriptions.get(run.subscription) is some(subscription)
    and subscription.event == event
    and flow.has_open_action(subscription.steps, known)
    and are_moves_for(subscriptions, nodes, known, subscription.steps, run.moves)
}

// Whether every node has been expanded as these rules say.
pub spec fn Cascade.is_whole(self) -> Bool {
  every node in @nodes {
    are_runs_for(@subscriptions, @nodes, node.event, node.contents, node.runs)
  }
}

// Whether the nodes begin with the older ones' events and contents.
spec fn extends(nodes: [Node], older: [Node]) -> Bool {
  older.size <= nodes.size and every at, node in older {
    nodes[at].event == node.event and identical(nodes[at].contents, node.contents)
  }
}

// Whether nodes have only been added.
spec fn Expansion.follows(self, older: Expansion) -> Bool {
  identical(@listeners, older.listeners)
    and older.nodes.size <= @nodes.size
    and every at, node in older.nodes { identical(@nodes[at], node) }
}

proof fn runs_outlast_new_nodes(
  subscriptions: [Subscription],
  older: [Node],
  nodes: [Node],
  event: Str,
  known: Contents,
  runs: [Run],
) {
  require extends(nodes, older), are_runs_for(subscriptions, older, event, known, runs)
  claim are_runs_for(subscriptions, nodes, event, known, runs)
}
