// Expands an event into everything that it can set off.
//
// The result is a graph with one node for each event and set of known contents. Routes that meet
// share a node, and a loop is a cycle. Contents only hold values from the scripts or the command
// line, what lower(), upper() and strip() make of those, and as many worked-out ones as growth.stet
// allows. So there are finitely many nodes. A name may be built from values, but never becomes one.
part cascade_rules

import graph
import ./conditions
import ./contents { Contents }
import ./event_names
import ./flow
import ./formulas { Formula }
import ./growth { Growth, WorkedField }
import ./listeners { Listeners, is_delivered_as }
import ./payloads
import ./scripts { Announcement, Place, Step, Steps, Subscription, Times }
import ./sharing { NodeKey, are_alike }
import ./values { Value }

// What a step comes to for one node's contents. A step that's out of reach is just `next`.
pub type Move =
  | next
  | announce(node: Size, times: Times?)
  | unnamed  // An announcement whose name has a part that isn't known.
  | jump(Size)
  | fork(Size)  // An unsettled branch, which goes to the next move or to this one.

pub type Moves = List<Move>
  where every at, move in it {
    if move is :jump(to) | :fork(to) { at < to <= it.size }
  }

// One subscription's response to an event, with a move for each of its steps.
pub data Run { subscription: Size, moves: Moves }

pub data Node { event: Text, contents: Contents, runs: List<Run> = [] }

pub fn Node.is_heard(self) -> Bool { not @runs.is_empty() }

// The nodes are in breadth-first order, so the first is the starting event.
pub data Cascade {
  subscriptions: List<Subscription>,
  nodes: List<Node>,

  // What was there, for each field that was given up on.
  given_up: Map<WorkedField, Formula> = Map(),
}

type Expansion { listeners: Listeners, nodes: List<Node> = [], numbers: Map<NodeKey, Size> = Map() }
  claim every key, number in @numbers {
    number < @nodes.size
      and key.is_for(@listeners.subscriptions, @nodes[number].event, @nodes[number].contents)
  }

// If some worked-out fields take too many values, this gives up on them and starts again.
pub fn expand(subscriptions: [Subscription], event: Str, known: Contents) -> Cascade {
  claim are_same_but_for_given_up(subscriptions, result.subscriptions)
  claim result.starts_with(event, known) and result.is_whole()

  var followed = copy subscriptions, given_up = Map<WorkedField, Formula>()
  loop {
    invariant are_same_but_for_given_up(subscriptions, followed)

    var grown = Growth()
    if try_to_expand(followed, event, known, edit grown) is some(cascade) {
      return Cascade { ..cascade, given_up }
    }

    for worked in grown.fields_to_give_up() {
      invariant are_same_but_for_given_up(subscriptions, followed)

      if subscriptions[worked.subscription].steps[worked.at] is :announce(announcement) {
        given_up[worked] = announcement.payload.fields[worked.field]
      }

      give_up_on(edit followed, worked)
    }
  }
}

fn give_up_on(edit subscriptions: List<Subscription>, worked: WorkedField) {
  claim are_same_but_for_given_up(old subscriptions, subscriptions)

  if edit subscriptions[worked.subscription].steps[worked.at] is :announce(announcement)
      and announcement.payload.works_out(worked.field) {
    announcement.payload.fields[worked.field] = :term(:opaque)
  }
}

// Returns none if it grows too much.
fn try_to_expand(
  subscriptions: [Subscription],
  event: Str,
  known: Contents,
  edit grown: Growth,
) -> Cascade? {
  claim if result is some(cascade) {
    identical(cascade.subscriptions[..], subscriptions)
      and cascade.starts_with(event, known)
      and cascade.is_whole()
  }

  var expansion = Expansion { listeners: Listeners(subscriptions) }
  var at = 0
  _ = expansion.node_for(event, known)
  while at < expansion.nodes.size {
    invariant every node in expansion.nodes[..at] {
      are_runs_for(subscriptions, expansion.nodes, node.event, node.contents, node.runs)
    }

    spec before = expansion.nodes
    node = expansion.nodes[at]
    expansion.nodes[at].runs = expansion.runs_of(node.event, node.contents)
    prove every done in 0..at {
      are_runs_for(
        subscriptions,
        expansion.nodes,
        before[done].event,
        before[done].contents,
        before[done].runs,
      )
    }

    grown.note(subscriptions, expansion.nodes, at)
    if grown.is_too_much() { return none }
    at += 1
  }

  Cascade { subscriptions, nodes: expansion.nodes }
}

// Returns the number of the event's node, which is added if it's new.
fn Expansion.node_for(edit self, event: Str, announced: Contents) -> Size {
  claim @follows(old self) and result < @nodes.size and result <= old @nodes.size
  claim @nodes[result].event == event
  claim stands_for(@listeners.subscriptions, event, @nodes[result].contents, announced)

  known = @listeners.as_delivered(event, announced)
  key = NodeKey(@listeners, event, known)
  if @numbers.get(key) is some(number) {
    proof sharing.only_the_alike_share_a_key(
      @listeners.subscriptions,
      key,
      @nodes[number].event,
      @nodes[number].contents,
      event,
      known,
    )
    return number
  }

  @numbers[key] = @nodes.size
  @nodes.push(Node { event, contents: known })
  @nodes.size - 1
}

fn Expansion.runs_of(edit self, event: Str, known: Contents) -> List<Run> {
  claim @follows(old self)
  claim are_runs_for(@listeners.subscriptions, @nodes, event, known, result)

  var runs = List<Run>()
  numbers = @listeners.of(event)
  for at, subscription in numbers {
    invariant every run in runs {
      is_run_for(@listeners.subscriptions, @nodes, event, known, run)
        and numbers[..at].has(run.subscription)
    }

    steps = @listeners.subscriptions[subscription].steps
    if flow.can_act(steps, known) {
      runs.push(Run { subscription, moves: @moves_of(steps, known) })
    }
  }

  runs
}

fn Expansion.moves_of(edit self, steps: Steps, known: Contents) -> Moves {
  claim @follows(old self)
  claim are_moves_for(@listeners.subscriptions, @nodes, known, steps, result)

  is_reached = flow.reachable(steps, known)
  var moves = List.filled(steps.size, Move.next)
  for at, step in steps {
    if is_reached[at] { moves[at] = @move_for(step, known) }
  }

  moves
}

fn Expansion.move_for(edit self, step: Step, known: Contents) -> Move {
  claim @follows(old self)
  claim is_move_for(@listeners.subscriptions, @nodes, known, step, result)

  match step {
    :work => :next
    :jump(to) => :jump(to)
    :announce(announcement) => {
      event = announcement.event.build(known) else return :unnamed
      node = @node_for(event, announcement.payload.build(known))
      :announce(node, announcement.times)
    }
    :branch(branch) => match branch.condition.decide(known) {
      some(true) => :next
      some(false) => :jump(branch.otherwise)
      none => :fork(branch.otherwise)
    }
  }
}

// An announcement that a run can reach, at its step `at`, and the node that it leads to.
pub data Link { at: Size, announcement: read Announcement, target: Size }

// Where a link is in the cascade. Unlike a Link, it can be a key.
pub data Site { node: Int, subscription: Size, at: Size }

pub fn Link.site(self, node: Int, run: Run) -> Site {
  Site { node, subscription: run.subscription, at: @at }
}

pub fn Cascade.links(self, run: Run) -> List<Link> {
  var links = List<Link>()
  for at, step in @subscriptions[run.subscription].steps {
    if step is :announce(announcement) and run.moves[at] is :announce(target, _) {
      links.push(Link { at, announcement, target })
    }
  }

  links
}

// Returns the places that the cascade reaches, but whose events it can't name.
pub fn Cascade.unnamed_places(self) -> Set<Place> {
  claim every node in @nodes {
    every run in node.runs {
      every at, move in run.moves {
        if move is :unnamed
            and @subscriptions.get(run.subscription)?.steps.get(at)
              is some(:announce(announcement)) {
          result.has(announcement.place)
        }
      }
    }
  }

  var places = Set<Place>()
  for node in @nodes {
    for run in node.runs {
      for at, step in @subscriptions[run.subscription].steps {
        if step is :announce(announcement) and run.moves[at] is :unnamed {
          places.add(announcement.place)
        }
      }
    }
  }

  places
}

// Returns a graph with an edge from each node to each one that it can announce.
pub fn Cascade.routes(self) -> graph.Graph {
  graph.Graph.of(@nodes, (edges, node) => {
    for run in node.runs {
      for link in @links(run) { edges.add(link.target) }
    }
  })
}
