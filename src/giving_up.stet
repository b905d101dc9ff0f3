// Tells which of a cascade's `?` fields would be known, but for the limits on following a field.
//
// That's one that took too many values or got too large, and any that's passed on or worked out
// from it.
import ./cascades { Cascade, Link, Run }
import ./conditions { Condition }
import ./contents { Contents }
import ./formulas { Formula }
import ./growth { WorkedField }

// For each node that has any, the fields that are given up on by some route to it, in order.
pub type ByNode = Map<Int, List<Text>>

pub fn find(cascade: Cascade) -> ByNode {
  var found: ByNode = Map(), is_pending = List.filled(cascade.nodes.size, true)
  var pending = List.filled_by(cascade.nodes.size, node => node).reversed()
  while pending.pop() is some(node) {
    is_pending[node] = false
    received = copy (found.get(node) else [])
    for run in cascade.nodes[node].runs {
      for link in cascade.links(run) {
        for name in after(cascade, node, received, run, link) {
          edit names = found.get_or_insert(link.target, [])
          if names.has(name) { continue }
          names.push(name)
          names.sort()
          if not is_pending[link.target] { pending.push(link.target) }
          is_pending[link.target] = true
        }
      }
    }
  }

  found
}

// Returns those that a link passes on from node `from`, where these are given up on.
pub fn after(cascade: Cascade, from: Int, received: [Text], run: Run, link: Link) -> List<Text> {
  known = cascade.nodes[from].contents
  payload = link.announcement.payload
  var names = List<Text>()
  for name, value in cascade.nodes[link.target].contents.fields {
    if value is not none or is_changed_in_place(cascade, link.target, name) { continue }
    worked = WorkedField { subscription: run.subscription, at: link.at, field: name }
    is_given_up = if cascade.given_up.get(worked) is some(formula) {
      formula.could_be_followed(known, received)
    } else if payload.fields.get(name) is some(formula) {
      formula.work_out(known) is none and formula.could_be_followed(known, received)
    } else {
      payload.inputs_of(name, known).all(input => received.has(input))
    }

    if is_given_up { names.push(name) }
  }

  names.sorted()
}

fn is_changed_in_place(cascade: Cascade, node: Int, name: Str) -> Bool {
  cascade.nodes[node].runs.any(run => match cascade.subscriptions[run.subscription].edits {
    some(:anything) => true
    some(:fields(names)) => names.has(name)
    none => false
  })
}

// Whether a single test would have been settled, if these fields hadn't been given up on.
pub fn would_settle(condition: Condition, known: Contents, names: [Text]) -> Bool {
  if names.is_empty() { return false }
  match condition {
    :truthy(term) => Formula.term(term).could_be_followed(known, names)
    :compared(left, _, right) =>
      [left, right].all(term => Formula.term(term).could_be_followed(known, names))
    :has_key(name) => names.has(name)
    else => false
  }
}
