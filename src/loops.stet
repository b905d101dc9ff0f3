// Finds a cascade's feedback loops, and judges whether anything could stop each one.
import ./cascades { Cascade }
import ./conditions { Condition }
import ./contents { Contents, Field, Term, first_position }
import ./payloads { Payload }
import ./storms { Hold }

pub table Verdict      | label: Str {
  // It goes round again whichever way its conditions go.
  endless              | "NO GUARD"

  // It has conditions, but they give the same answers on every round.
  endless_once_started | "NO GUARD once it starts"
  guarded              | "guarded"
}

// Nodes that can all set each other off.
pub data Loop { nodes: List<Int>, verdict: Verdict }

// Returns the loops, beginning with those nearest the start.
pub fn find(cascade: Cascade) -> List<Loop> {
  // A loop is `endless` exactly if it goes on with every one of its forks against it.
  claim every each in result {
    (each.verdict is :endless) == storms.hold_a_storm(cascade.nodes, each.nodes, no_holds)
  }

  var groups = Map<Int, List<Int>>()
  for node, cycle in cascade.routes().cycles() {
    if cycle is some(group) { groups.get_or_insert(group, []).push(node) }
  }

  groups.values().map(nodes => Loop { nodes, verdict: judge(cascade, nodes) })
}

const no_holds = Set<Hold>()

fn judge(cascade: Cascade, nodes: [Int]) -> Verdict {
  claim (result is :endless) == storms.hold_a_storm(cascade.nodes, nodes, no_holds)

  if storms.keeps_going(cascade.nodes, nodes, no_holds) { return :endless }
  if storms.keeps_going(cascade.nodes, nodes, holds_in(cascade, nodes)) {
    return :endless_once_started
  }

  :guarded
}

fn holds_in(cascade: Cascade, nodes: [Int]) -> Set<Hold> {
  changes = changes_in(cascade, nodes)
  var holds = Set<Hold>()
  for node in nodes {
    for run in cascade.nodes[node].runs {
      for at, step in cascade.subscriptions[run.subscription].steps {
        :branch(branch) = step else continue
        if changes.can_flip(branch.condition, cascade.nodes[node].contents) { continue }
        hold = Hold { node, subscription: run.subscription, at, outcome: true }
        holds.add(hold)
        if branch.condition is not :has_items { holds.add(Hold { ..hold, outcome: false }) }
      }
    }
  }

  holds
}

// The fields that may get a new, unknown value as a loop goes round. Setting one to a literal
// doesn't count, since that leads to a node where the field is known.
type Changes { fields: Set<Text> = Set(), is_everything: Bool = false }

fn changes_in(cascade: Cascade, nodes: [Int]) -> Changes {
  members = Set.of(nodes)
  var changes = Changes {}
  loop {
    before = copy changes
    for number in nodes {
      node = cascade.nodes[number]
      for run in node.runs {
        match cascade.subscriptions[run.subscription].edits {
          some(:anything) => changes.is_everything = true
          some(:fields(names)) => changes.fields.extend(names)
          none => {}
        }

        for link in cascade.links(run) {
          if members.has(link.target) { changes.add(link.announcement.payload, node.contents) }
        }
      }
    }

    if changes == before { return changes }
  }
}

fn Changes.add(edit self, payload: Payload, known: Contents) {
  match payload.base {
    :unreadable => @is_everything = true
    :parameter(name) => if @fields.has(name) { @fields.add(first_position) }
    :empty | :received => {}
  }

  for name, term in payload.fields {
    if @affects(term, known) { @fields.add(name) }
  }
}

fn Changes.affects(self, term: Term, known: Contents) -> Bool {
  if known.value_of(term) is not none { return false }
  :field(field) = term else return true
  if @is_everything or @fields.has(field.name) { return true }

  // A key may be inside a value that was passed by position, and a field that the event lacks may
  // be an attribute that the bus supplies.
  position = field.position else first_position
  @fields.has(position) or (known.lacks(field.name) and known.lacks(position))
}

// Whether the condition could give another answer on a later round.
fn Changes.can_flip(self, condition: Condition, known: Contents) -> Bool {
  if condition.decide(known) is not none { return false }
  match condition {
    :truthy(term) => @affects(term, known)
    :compared(left, _, right) => @affects(left, known) or @affects(right, known)
    :has_key(name) => @affects(:field(Field { name }), known)
    :has_items => false
    :negated(inner) => @can_flip(inner, known)
    :both(a, b) | :either(a, b) => @can_flip(a, known) or @can_flip(b, known)
  }
}
