// Tells when worked-out fields take too many values for a cascade to end, and which are to blame.
//
// A loop such as `emit("tick", n=e["n"] + 1)` has new contents on every round. It can't be told
// from a long countdown without following it, so each is followed until it weighs too much.
import graph
import ./cascades { Node }
import ./contents { Contents }
import ./payloads { Payload }
import ./scripts { Subscription }
import ./values { Identity }

// A line of the tree weighs this much, plus its depth and its worked-out texts.
const line_weight = 200

// This is enough that a text which a loop adds a few words to is stopped before it's too long.
const byte_weight = 5

// This is about 50,000 lines side by side, or 3,000 events in a row.
const max_weight = 10_000_000

// A field that the announcement at step `at` of a subscription works out.
pub data WorkedField { subscription: Size, at: Size, field: Text }

type Tally {
  worked: WorkedField,
  values: Set<Identity> = Set(),
  inputs: Set<Size> = Set(),  // The tallies of the fields whose values it has worked with.
  weight: Int = 0,
}

// Where a value was last worked out. A field's first value only takes the place of a `?`, and it's
// the extra ones that make a cascade grow.
type Origin { tally: Size, is_extra: Bool }

// The route by which a node was first reached, and the fields that were worked out on the way.
type Trail { depth: Size = 0, origins: Map<Text, Origin> = Map() }

fn Trail.extras(self) -> List<Size> {
  @origins.values().filter(origin => origin.is_extra).map(origin => origin.tally)
}

fn Trail.weight_of_a_line(self, contents: Contents) -> Int {
  var weight = line_weight + @depth
  for field, _ in @origins {
    if contents.fields[field] is some(:text(text)) { weight += byte_weight * text.size }
  }

  weight
}

pub type Growth {
  trails: List<Trail> = [Trail {}],  // By node.
  tallies: List<Tally> = [],
  numbers: Map<WorkedField, Size> = Map(),
  weight: Int = 0,
}

pub fn Growth.new() -> Growth { Growth {} }

pub fn Growth.is_too_much(self) -> Bool { @weight > max_weight }

// Weighs node `from`, which has just been expanded. Its new nodes are numbered as they're met.
pub fn Growth.note(edit self, subscriptions: [Subscription], nodes: [Node], from: Size) {
  received = nodes[from].contents
  var lines = nodes[from].runs.size, blamed = Set<Size>()
  for run in nodes[from].runs {
    for at, step in subscriptions[run.subscription].steps {
      if step is :announce(announcement) and run.moves[at] is :announce(to, _) {
        delivery = Delivery {
          subscription: run.subscription,
          at,
          payload: announcement.payload,
          received,
          sent: nodes[to].contents,
        }

        trail = @trail_after(from, delivery)
        lines += 1
        blamed.extend(trail.extras())
        if to == @trails.size { @trails.push(trail) }
      }
    }
  }

  held = @trails[from].extras()
  if held.is_empty() { return }
  weight = lines * @trails[from].weight_of_a_line(received)
  @weight += weight
  blamed.extend(held)
  for number in blamed { @tallies[number].weight += weight }
}

// An announcement that leads from one node to another.
type Delivery {
  subscription: Size,
  at: Size,
  payload: read Payload,
  received: read Contents,
  sent: read Contents,
}

fn Growth.trail_after(edit self, from: Size, delivery: Delivery) -> Trail {
  var trail = Trail { depth: @trails[from].depth + 1 }
  for field, known in delivery.sent.fields {
    value = known else continue
    names = delivery.payload.inputs_of(field, delivery.received)
    inputs = names.filter_map(name => copy @trails[from].origins.get(name))
    if delivery.payload.works_out(field) {
      worked = WorkedField { subscription: delivery.subscription, at: delivery.at, field }
      trail.origins[field] = @count(worked, value.identity(), inputs)
    } else if inputs.first() is some(origin) {
      trail.origins[field] = origin
    }
  }

  trail
}

fn Growth.count(edit self, worked: WorkedField, value: Identity, inputs: [Origin]) -> Origin {
  number = copy @numbers.get_or_insert(worked, @tallies.size)
  if number == @tallies.size { @tallies.push(Tally { worked }) }
  edit tally = @tallies[number]
  tally.values.add(value)
  for input in inputs { tally.inputs.add(input.tally) }
  Origin { tally: number, is_extra: tally.values.size > 1 }
}

// Returns the fields that add most. Those that feed on their own values go first, so that one
// that only reads a counter isn't blamed for it.
pub fn Growth.fields_to_give_up(self) -> List<WorkedField> {
  inputs = graph.Graph.of(@tallies, (edges, tally) => {
    for input in tally.inputs { edges.add(input) }
  })

  var suspects = List<read Tally>()
  for number, cycle in inputs.cycles() {
    if cycle is not none and @tallies[number].weight > 0 { suspects.push(@tallies[number]) }
  }

  if suspects.is_empty() {
    for tally in @tallies { suspects.push(tally) }
  }

  // Taking those near the worst too saves starting again for each of many counters.
  worst = suspects.map(tally => tally.blame()).max() else return []
  suspects.filter(tally => 2 * tally.blame() > worst).map(tally => copy tally.worked)
}

// A field that only takes turns between two values weighs as much as a counter beside it.
fn Tally.blame(self) -> Int { @weight * @values.size }
