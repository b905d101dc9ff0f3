// Tells whether some contents would keep a loop going, in spite of its conditions.
//
// One way round may change a field that another leaves alone. So a node is visited once for each
// set of changes that can arrive there, and each of those visits is a lap.
import ./cascades { Cascade, Link, Move, Node, Run, Site }
import ./changes { Changes }
import ./giving_up { ByNode }
import ./storms { Hold }

type Lap { node: Int, changes: Changes, given_up: List<Text> }

// An announcement that stays in the loop.
type Passage { node: Int, run: read Run, link: Link }

type Laps {
  cascade: read Cascade,
  given_up_by_node: read ByNode,
  passages: Set<Site>,  // Those to follow.
  found: List<Lap> = [],
  numbers: Map<Lap, Size> = Map(),
  expanded: List<Node> = [],  // The first of the laps, whose moves announce other laps.
  holds: Set<Hold> = Set(),
}

// Whether the right contents get past the loop's conditions on every round.
pub fn keep_going_once_started(cascade: Cascade, nodes: [Int]) -> Bool {
  nothing_given_up: ByNode = Map()
  have_a_storm(cascade, nodes, nothing_given_up)
}

// Whether it's only tests of fields that are given up on that keep it from doing so.
pub fn keep_going_as_followed(cascade: Cascade, nodes: [Int], given_up_by_node: ByNode) -> Bool {
  nodes.any(node => given_up_by_node.has(node)) and have_a_storm(cascade, nodes, given_up_by_node)
}

// A test of a field that's given up on is no guard, so long as the loop gives it no other value.
fn have_a_storm(cascade: Cascade, nodes: [Int], given_up_by_node: ByNode) -> Bool {
  var laps = Laps {
    cascade,
    given_up_by_node,
    passages: repeatable_passages(cascade, nodes, given_up_by_node),
  }

  for node in nodes {
    _ = laps.number_of(Lap {
      node,
      changes: Changes {},
      given_up: given_up_by_node.get(node) else [],
    })
  }

  // There may be very many laps, but a storm is usually among the first.
  while laps.expanded.size < laps.found.size {
    for _ in 0..=laps.expanded.size {
      if laps.expanded.size < laps.found.size { laps.expand_next() }
    }

    members = List.filled_by(laps.expanded.size, number => number)
    if storms.keeps_going(laps.expanded, members, laps.holds) { return true }
  }

  false
}

fn Laps.number_of(edit self, take lap: Lap) -> Size {
  if @numbers.get(lap) is some(number) { return number }
  @numbers[lap] = @found.size
  @found.push(lap)
  @found.size - 1
}

fn Laps.expand_next(edit self) {
  number = @expanded.size
  lap = @found[number]
  node = @cascade.nodes[lap.node]
  var runs = List<Run>()
  for run in node.runs {
    var moves = run.moves.map(move => if move is :announce(_, _) { Move.next } else { move })
    for link in @cascade.links(run) {
      if not @passages.has(link.site(lap.node, run)) { continue }
      changes = lap.changes.after(@cascade, lap.node, link.announcement.payload, link.target)
      given_up = if @given_up_by_node.has(link.target) {
        giving_up.after(@cascade, lap.node, lap.given_up, run, link)
      } else {
        []
      }

      moves[link.at] = :announce(@number_of(Lap { node: link.target, changes, given_up }), 1)
    }

    runs.push(Run { ..run, moves })
    @holds.add_all(holds_of(@cascade, lap, number, run))
  }

  @expanded.push(Node { ..node, runs })
}

fn holds_of(cascade: Cascade, lap: Lap, number: Int, run: Run) -> Set<Hold> {
  known = cascade.nodes[lap.node].contents
  var holds = Set<Hold>()
  for at, step in cascade.subscriptions[run.subscription].steps {
    :branch(branch) = step else continue
    for outcome in [true, false] {
      if lap.changes.can_hold(branch.condition, known, lap.given_up, outcome) {
        holds.add(Hold { node: number, subscription: run.subscription, at, outcome })
      }
    }
  }

  holds
}

// Leaves out each announcement that gives its own handler a guard for good, as a counter does. No
// storm can rely on one, and following them would take a lap for every set of counters.
fn repeatable_passages(cascade: Cascade, nodes: [Int], given_up_by_node: ByNode) -> Set<Site> {
  members = Set.of(nodes)
  var passages = List<Passage>()
  for node in nodes {
    for run in cascade.nodes[node].runs {
      for link in cascade.links(run) {
        if members.has(link.target) { passages.push(Passage { node, run, link }) }
      }
    }
  }

  var answers = Map<Changes, Bool>(), repeatable = Set<Site>()
  var goes_on = Map<(Lap, Int), Bool>()  // A table's rows are many passages with one answer.
  for passage in passages {
    made = passage.carry(cascade, Changes {})
    fields =
      made.fields.filter(name => lasts(cascade, passages, Changes { fields: [name] }, edit answers))
    applied = made.applied.filter(
      each => lasts(cascade, passages, Changes { applied: [each] }, edit answers)
    )
    lap = Lap {
      node: passage.node,
      changes: Changes { fields, applied },
      given_up: given_up_by_node.get(passage.node) else [],
    }

    can_repeat = goes_on.get_or_insert_by(
      (lap, passage.run.subscription),
      () => storms.announces(
        passage.node,
        passage.run,
        members,
        holds_of(cascade, lap, passage.node, passage.run),
      ),
    )
    if can_repeat { repeatable.add(passage.link.site(passage.node, passage.run)) }
  }

  repeatable
}

// Whether every passage keeps the change. `answers` remembers those that have been tried.
fn lasts(
  cascade: Cascade,
  passages: [Passage],
  change: Changes,
  edit answers: Map<Changes, Bool>,
) -> Bool {
  answers.get_or_insert_by(
    change,
    () => passages.all(each => each.carry(cascade, change).includes(change)),
  )
}

fn Passage.carry(self, cascade: Cascade, changes: Changes) -> Changes {
  changes.after(cascade, @node, @link.announcement.payload, @link.target)
}
