// Finds a cascade's feedback loops, and judges whether anything could stop each one.
import ./cascades { Cascade }
import ./giving_up
import ./laps
import ./storms { Hold }

pub table Verdict      | label: Str {
  // It goes round again whichever way its conditions go.
  endless              | "NO GUARD"

  // It has conditions, but the right contents get past them on every round.
  endless_once_started | "NO GUARD once it starts"

  // Its only guards test fields that were known, and then given up on.
  endless_as_followed  | "NO GUARD as far as followed"
  guarded              | "guarded"
}

// Nodes that can all set each other off.
pub data Loop { nodes: List<Int>, verdict: Verdict }

// Returns the loops, beginning with those nearest the start.
pub fn find(cascade: Cascade) -> List<Loop> {
  // A loop is `endless` exactly if it goes on with every one of its forks against it.
  claim every each in result {
    (each.verdict is :endless) == storms.hold_a_storm(cascade.nodes, each.nodes, no_holds)
  }

  var groups = Map<Int, List<Int>>()
  for node, cycle in cascade.routes().cycles() {
    if cycle is some(group) { groups.get_or_insert(group, []).push(node) }
  }

  var found = List<Loop>()
  for _, nodes in groups { found.push(Loop { nodes, verdict: judge(cascade, nodes) }) }
  if found.all(each => each.verdict is not :guarded) { return found }

  // Finding these takes a walk through the whole cascade, so it waits until a loop has a guard.
  given_up = giving_up.find(cascade)
  for edit each in found {
    if each.verdict is :guarded and laps.keep_going_as_followed(cascade, each.nodes, given_up) {
      each.verdict = :endless_as_followed
    }
  }

  found
}

const no_holds = Set<Hold>()

// Here a field that's given up on is like any other that isn't known.
fn judge(cascade: Cascade, nodes: [Int]) -> Verdict {
  claim (result is :endless) == storms.hold_a_storm(cascade.nodes, nodes, no_holds)

  if storms.keeps_going(cascade.nodes, nodes, no_holds) { return :endless }
  if laps.keep_going_once_started(cascade, nodes) { :endless_once_started } else { :guarded }
}
