// Finds a cascade's feedback loops, and judges whether anything could stop each one.
import graph
import ./cascades { Cascade, Node, Run }
import ./conditions { Condition }
import ./contents { Contents, Field, Term, first_position }
import ./payloads { Payload }

pub table Verdict      | label: Str {
  // It goes round again whichever way its conditions go.
  endless              | "NO GUARD"

  // It has conditions, but they give the same answers on every round.
  endless_once_started | "NO GUARD once it starts"
  guarded              | "guarded"
}

// Nodes that can all set each other off.
pub data Loop { nodes: List<Int>, verdict: Verdict }

// Returns the loops, beginning with those nearest the start.
pub fn find(cascade: Cascade) -> List<Loop> {
  routes = cascade.routes()
  var groups = Map<Int, List<Int>>()
  for node, cycle in routes.cycles() {
    if cycle is some(group) { groups.get_or_insert(group, []).push(node) }
  }

  announcers = routes.reversed()
  groups.map((_, nodes) => Loop { nodes, verdict: judge(cascade, announcers, nodes) })
}

fn judge(cascade: Cascade, announcers: graph.Graph, nodes: [Int]) -> Verdict {
  if keeps_going(cascade, announcers, nodes, (_, _) => true) { return :endless }

  changes = changes_in(cascade, nodes)
  if keeps_going(
    cascade,
    announcers,
    nodes,
    (condition, known) => changes.can_flip(condition, known),
  ) {
    return :endless_once_started
  }

  :guarded
}

// Whether some of the nodes go on announcing each other, whatever the guards do. It discards each
// node that a guard can keep from announcing those that remain.
fn keeps_going(
  cascade: Cascade,
  announcers: graph.Graph,
  nodes: [Int],
  is_guard: fn(Condition, Contents) -> Bool,
) -> Bool {
  var remaining = Set.of(nodes), to_check = copy nodes
  while to_check.pop() is some(number) {
    if not remaining.has(number) { continue }
    node = cascade.nodes[number]
    if node.runs.any(run => announces_despite_guards(cascade, node, run, remaining, is_guard)) {
      continue
    }

    _ = remaining.swap_remove(number)
    for announcer in announcers.successors(number) { to_check.push(announcer) }
  }

  not remaining.is_empty()
}

fn announces_despite_guards(
  cascade: Cascade,
  node: Node,
  run: Run,
  targets: Set<Int>,
  is_guard: fn(Condition, Contents) -> Bool,
) -> Bool {
  steps = cascade.subscriptions[run.subscription].steps
  var announces = List.filled(run.moves.size + 1, false)
  for at, move in reverse run.moves {
    announces[at] = match move {
      :next => announces[at + 1]
      :jump(to) => announces[to]
      :announce(target, _) => targets.has(target) or announces[at + 1]
      :fork(to) if steps[at] is :branch(branch) and is_guard(branch.condition, node.contents) =>
        announces[at + 1] and announces[to]
      :fork(_) if steps[at] is :branch(branch) and branch.condition is :has_items =>
        announces[at + 1]
      :fork(to) => announces[at + 1] or announces[to]
    }
  }

  announces[0]
}

// The fields that may get a new, unknown value as a loop goes round. Setting one to a literal
// doesn't count, since that leads to a node where the field is known.
type Changes { fields: Set<Text> = Set(), is_everything: Bool = false }

fn changes_in(cascade: Cascade, nodes: [Int]) -> Changes {
  members = Set.of(nodes)
  var changes = Changes {}
  loop {
    before = copy changes
    for number in nodes {
      node = cascade.nodes[number]
      for run in node.runs {
        match cascade.subscriptions[run.subscription].edits {
          some(:anything) => changes.is_everything = true
          some(:fields(names)) => changes.fields.extend(names)
          none => {}
        }

        for link in cascade.links(run) {
          if members.has(link.target) { changes.add(link.announcement.payload, node.contents) }
        }
      }
    }

    if changes == before { return changes }
  }
}

fn Changes.add(edit self, payload: Payload, known: Contents) {
  match payload.base {
    :unreadable => @is_everything = true
    :parameter(name) => if @fields.has(name) { @fields.add(first_position) }
    :empty | :received => {}
  }

  for name, term in payload.fields {
    if @affects(term, known) { @fields.add(name) }
  }
}

fn Changes.affects(self, term: Term, known: Contents) -> Bool {
  if known.value_of(term) is not none { return false }
  :field(field) = term else return true
  if @is_everything or @fields.has(field.name) { return true }

  // A key may be inside a value that was passed by position, and a field that the event lacks may
  // be an attribute that the bus supplies.
  position = field.position else first_position
  @fields.has(position) or (known.lacks(field.name) and known.lacks(position))
}

// Whether the condition could give another answer on a later round.
fn Changes.can_flip(self, condition: Condition, known: Contents) -> Bool {
  if condition.decide(known) is not none { return false }
  match condition {
    :truthy(term) => @affects(term, known)
    :compared(left, _, right) => @affects(left, known) or @affects(right, known)
    :has_key(name) => @affects(:field(Field { name }), known)
    :has_items => false
    :negated(inner) => @can_flip(inner, known)
    :both(a, b) | :either(a, b) => @can_flip(a, known) or @can_flip(b, known)
  }
}
