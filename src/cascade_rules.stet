// What `expand` has to build, and what that means for the events that are really announced.
part of cascades

// Whether a node with this event and these contents stands for the announcement.
pub spec fn stands_for(
  subscriptions: [Subscription],
  event: Str,
  contents: Contents,
  announced: Contents,
) -> Bool {
  any known: Contents {
    is_delivered_as(subscriptions, event, announced, known)
      and are_alike(subscriptions, event, contents, known)
  }
}

// Whether a handler that's given `known` announces the event that `contents` stands for.
spec fn leads_to(
  subscriptions: [Subscription],
  known: Contents,
  announcement: Announcement,
  event: Text,
  contents: Contents,
) -> Bool {
  opaque

  announcement.event.gives(known, event) and any built: Contents {
    announcement.payload.gives(known, built) and stands_for(subscriptions, event, contents, built)
  }
}

// Whether a step that can be reached comes to this move.
spec fn is_move_for(
  subscriptions: [Subscription],
  nodes: [Node],
  known: Contents,
  step: Step,
  move: Move,
) -> Bool {
  match step {
    :work => move is :next
    :jump(to) => move == :jump(to)
    :announce(announcement) if move is :unnamed => every event: Text {
      not announcement.event.gives(known, event)
    }
    :announce(announcement) => move is :announce(target, times)
      and times == announcement.times
      and target < nodes.size
      and leads_to(subscriptions, known, announcement, nodes[target].event, nodes[target].contents)
    :branch(branch) if branch.condition.rules_out(known, false) => move is :next
    :branch(branch) if branch.condition.rules_out(known, true) => move == :jump(branch.otherwise)
    :branch(branch) => move == :fork(branch.otherwise)
  }
}

spec fn are_moves_for(
  subscriptions: [Subscription],
  nodes: [Node],
  known: Contents,
  steps: Steps,
  moves: [Move],
) -> Bool {
  moves.size == steps.size and every at, step in steps {
    if flow.is_open(steps, known, at) {
      is_move_for(subscriptions, nodes, known, step, moves[at])
    } else {
      moves[at] is :next
    }
  }
}

// Whether these are the runs of just the event's subscriptions that can act, each once.
spec fn are_runs_for(
  subscriptions: [Subscription],
  nodes: [Node],
  event: Str,
  known: Contents,
  runs: [Run],
) -> Bool {
  (every run in runs { is_run_for(subscriptions, nodes, event, known, run) })
    and (every number, each in subscriptions {
      if each.hears(event) and flow.has_open_action(each.steps, known) {
        any run in runs { run.subscription == number }
      }
    })
    and every later in 0..runs.size {
      every earlier in 0..later { runs[earlier].subscription < runs[later].subscription }
    }
}

spec fn is_run_for(
  subscriptions: [Subscription],
  nodes: [Node],
  event: Str,
  known: Contents,
  run: Run,
) -> Bool {
  subscriptions.get(run.subscription) is some(subscription)
    and subscription.hears(event)
    and flow.has_open_action(subscription.steps, known)
    and are_moves_for(subscriptions, nodes, known, subscription.steps, run.moves)
}

pub spec fn Cascade.starts_with(self, event: Str, known: Contents) -> Bool {
  @nodes.first() is some(start)
    and start.event == event
    and stands_for(@subscriptions, event, start.contents, known)
}

// Whether the subscriptions that are followed are those that were found, except that a field that's
// worked out may have become one that could hold anything.
pub spec fn are_same_but_for_given_up(found: [Subscription], followed: [Subscription]) -> Bool {
  followed.size == found.size and every number, each in found {
    identical(Subscription { ..followed[number], steps: each.steps }, each)
      and followed[number].steps.size == each.steps.size
      and every at, step in each.steps { is_same_step(step, followed[number].steps[at]) }
  }
}

spec fn is_same_step(found: Step, followed: Step) -> Bool {
  if found is :announce(first) and followed is :announce(second) {
    identical(Announcement { ..second, payload: first.payload }, first)
      and second.payload.is_vaguer_than(first.payload)
  } else {
    identical(found, followed)
  }
}

// Whether every node has been expanded as these rules say.
pub spec fn Cascade.is_whole(self) -> Bool {
  every node in @nodes {
    are_runs_for(@subscriptions, @nodes, node.event, node.contents, node.runs)
  }
}

// Whether nodes have only been added.
spec fn Expansion.follows(self, older: Expansion) -> Bool {
  identical(@listeners, older.listeners)
    and older.nodes.size <= @nodes.size
    and every at, node in older.nodes { identical(@nodes[at], node) }
}

// Whether the node accounts for a real event, in which a handler finds the fields `seen`.
pub spec fn Cascade.covers(self, node: Int, event: Str, seen: Map<Text, Value>) -> Bool {
  @nodes.get(node) is some(found) and found.event == event and any known: Contents {
    are_alike(@subscriptions, event, found.contents, known) and known.describes(seen)
  }
}

// The next two lemmas are the start and the step of an induction. Between them, every event that's
// really set off is covered by a node, and every handler that acts on it is there. That stops
// at an announcement whose name isn't known.
pub proof fn the_start_is_covered(
  cascade: Cascade,
  event: Str,
  known: Contents,
  sent: Map<Text, Value>,
  seen: Map<Text, Value>,
) {
  require cascade.starts_with(event, known)
  require known.describes(sent), listeners.could_become(cascade.subscriptions, event, sent, seen)

  claim cascade.covers(0, event, seen)

  what_stands_for_covers(cascade, 0, known, sent, seen)
}

pub proof fn no_handler_or_route_is_missing(
  cascade: Cascade,
  node: Size,
  event: Str,
  subscription: Size,
  actual: Map<Text, Value>,
  at: Size,
) {
  require cascade.is_whole(), subscription < cascade.subscriptions.size
  require cascade.covers(node, event, actual), cascade.subscriptions[subscription].hears(event)
  require flow.could_act(cascade.subscriptions[subscription].steps, actual)
  require at < cascade.subscriptions[subscription].steps.size
  require flow.could_reach(cascade.subscriptions[subscription].steps, actual, 0, at)

  spec steps = cascade.subscriptions[subscription].steps
  claim any run in cascade.nodes[node].runs {
    run.subscription == subscription
      and run.moves.get(at) is some(move)
      and cascade.allows(node, steps[at], move, actual)
  }

  spec contents = cascade.nodes[node].contents
  prove every known: Contents {
    if are_alike(cascade.subscriptions, event, contents, known) and known.describes(actual) {
      flow.has_open_action(steps, contents) and flow.is_open(steps, contents, at)
    }
  } by {
    sharing.the_alike_are_judged_alike(cascade.subscriptions, subscription, event, contents, known)
    prove every goal in 0..steps.size {
      if flow.could_reach(steps, actual, 0, goal) { flow.is_open(steps, known, goal) }
    } by {
      flow.real_routes_are_open(steps, known, actual, 0, goal)
    }
  }

  prove every known: Contents {
    every move: Move {
      if are_alike(cascade.subscriptions, event, contents, known)
          and known.describes(actual)
          and is_move_for(cascade.subscriptions, cascade.nodes, contents, steps[at], move) {
        cascade.allows(node, steps[at], move, actual)
      }
    }
  } by {
    sharing.the_alike_are_judged_alike(cascade.subscriptions, subscription, event, contents, known)
    its_move_allows_a_step(cascade, node, known, steps[at], move, actual)
  }
}

// Whether the move leaves room for all that the step could really do with these fields.
pub spec fn Cascade.allows(
  self,
  node: Int,
  step: Step,
  move: Move,
  actual: Map<Text, Value>,
) -> Bool {
  opaque

  match step {
    :work => move is :next
    :jump(to) => move == :jump(to)
    :branch(branch) => move == :fork(branch.otherwise)
      or (move is :next and not branch.condition.could_give(actual, false))
      or (move == :jump(branch.otherwise) and not branch.condition.could_give(actual, true))
    // The report lists such a place. A name whose parts are all known is never one.
    :announce(announcement) if move is :unnamed => @nodes.get(node) is some(source)
      and every event: Text { not announcement.event.gives(source.contents, event) }
    :announce(announcement) => move is :announce(target, times)
      and times == announcement.times
      and @nodes.get(node) is some(source)
      and every event: Text {
        every sent: Map<Text, Value> {
          every seen: Map<Text, Value> {
            if announcement.event.could_be(actual, event)
                and announcement.payload.could_send(source.contents, actual, sent)
                and listeners.could_become(@subscriptions, event, sent, seen) {
              @covers(target, event, seen)
            }
          }
        }
      }
  }
}

proof fn its_move_allows_a_step(
  cascade: Cascade,
  node: Size,
  known: Contents,
  step: Step,
  move: Move,
  actual: Map<Text, Value>,
) {
  require node < cascade.nodes.size, known.describes(actual)
  require sharing.have_same_fields(cascade.nodes[node].contents, known)
  require is_move_for(
    cascade.subscriptions,
    cascade.nodes,
    cascade.nodes[node].contents,
    step,
    move,
  )
  require if step is :branch(branch) {
    sharing.is_decided_alike(branch.condition, cascade.nodes[node].contents, known)
  }

  require if step is :announce(each) {
    sharing.is_built_alike(each.payload, cascade.nodes[node].contents, known)
      and sharing.is_named_alike(each.event, cascade.nodes[node].contents, known)
  }

  claim cascade.allows(node, step, move, actual)

  if step is :branch(branch) {
    // A side that a real event could take is never ruled out.
    conditions.only_the_impossible_is_ruled_out(branch.condition, known, actual, true)
    conditions.only_the_impossible_is_ruled_out(branch.condition, known, actual, false)
  }

  if step is :announce(announcement) and move is :announce(target, _) {
    spec event = cascade.nodes[target].event
    event_names.a_known_name_is_the_real_one(announcement.event, known, actual)
    prove every built: Contents {
      every sent: Map<Text, Value> {
        every seen: Map<Text, Value> {
          if announcement.payload.gives(known, built)
              and stands_for(cascade.subscriptions, event, cascade.nodes[target].contents, built)
              and announcement.payload.could_send(cascade.nodes[node].contents, actual, sent)
              and listeners.could_become(cascade.subscriptions, event, sent, seen) {
            cascade.covers(target, event, seen)
          }
        }
      }
    } by {
      payloads.gives_only_truths(announcement.payload, known, built)
      what_stands_for_covers(cascade, target, built, sent, seen)
    }
  }
}

proof fn what_stands_for_covers(
  cascade: Cascade,
  number: Size,
  announced: Contents,
  sent: Map<Text, Value>,
  seen: Map<Text, Value>,
) {
  require number < cascade.nodes.size, announced.describes(sent)

  spec node = cascade.nodes[number]

  require stands_for(cascade.subscriptions, node.event, node.contents, announced)
  require listeners.could_become(cascade.subscriptions, node.event, sent, seen)

  claim cascade.covers(number, node.event, seen)

  prove every known: Contents {
    if is_delivered_as(cascade.subscriptions, node.event, announced, known) {
      known.describes(seen)
    }
  } by {
    listeners.edits_leave_it_true(cascade.subscriptions, node.event, announced, known, sent, seen)
  }
}
