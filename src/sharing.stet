// Decides which announcements share a node of the cascade.
import ./conditions { Condition }
import ./contents { Contents }
import ./event_names { Name }
import ./flow
import ./formulas { Formula }
import ./listeners { Listeners, is_looked_beyond }
import ./payloads { Payload }
import ./scripts { Subscription }
import ./values { Identity }

pub type NodeKey { event: Text, fields: List<(Text, Identity?)>, is_complete: Bool }

// The starting event may have other fields. Unless that matters, a loop is cut on its return.
pub fn NodeKey.new(bus: Listeners, event: Str, known: Contents) -> NodeKey {
  claim result.is_for(bus.subscriptions, event, known)

  fields = known.fields.keys().sorted().map(name => (copy name, identity_of(known, name)))
  NodeKey { event, fields, is_complete: known.is_complete and bus.look_beyond(event, known) }
}

fn identity_of(known: Contents, name: Str) -> Identity? {
  if known.fields.get(name) is some(some(value)) { value.identity() } else { none }
}

pub spec fn NodeKey.is_for(
  self,
  subscriptions: [Subscription],
  event: Str,
  known: Contents,
) -> Bool {
  opaque

  @event == event
    and @is_complete == (known.is_complete and is_looked_beyond(subscriptions, event, known))
    and (every field in @fields {
      known.fields.has(field.0) and field.1 == identity_of(known, field.0)
    })
    and every name, _ in known.fields {
      any field in @fields { field.0 == name }
    }
}

pub spec fn have_same_fields(a: Contents, b: Contents) -> Bool {
  every name: Text { identical(a.fields.get(name), b.fields.get(name)) }
}

// Whether two sets of contents differ in nothing that the event's handlers look at.
pub spec fn are_alike(subscriptions: [Subscription], event: Str, a: Contents, b: Contents) -> Bool {
  have_same_fields(a, b)
    and (a.is_complete and is_looked_beyond(subscriptions, event, a))
      == (b.is_complete and is_looked_beyond(subscriptions, event, b))
}

pub proof fn only_the_alike_share_a_key(
  subscriptions: [Subscription],
  key: NodeKey,
  event: Str,
  a: Contents,
  other_event: Str,
  b: Contents,
) {
  require key.is_for(subscriptions, event, a), key.is_for(subscriptions, other_event, b)

  claim event == other_event and are_alike(subscriptions, event, a, b)
}

// Sharing a node changes nothing: each handler's tests, routes and announcements come out the same.
pub proof fn the_alike_are_judged_alike(
  subscriptions: [Subscription],
  number: Size,
  event: Str,
  a: Contents,
  b: Contents,
) {
  require number < subscriptions.size, subscriptions[number].hears(event)
  require are_alike(subscriptions, event, a, b)

  spec steps = subscriptions[number].steps
  claim every step in steps {
    if step is :branch(branch) { is_decided_alike(branch.condition, a, b) }
  }

  claim every goal in 0..=steps.size {
    flow.is_open(steps, a, goal) == flow.is_open(steps, b, goal)
  }

  claim every step in steps {
    if step is :announce(announcement) {
      is_built_alike(announcement.payload, a, b) and is_named_alike(announcement.event, a, b)
    }
  }

  prove every step in steps {
    if step is :branch(branch) { is_decided_alike(branch.condition, a, b) }
  } by {
    if step is :branch(branch) { decided_alike(branch.condition, b, a) }
  }

  prove every step in steps {
    if step is :announce(announcement) { is_built_alike(announcement.payload, a, b) }
  } by {
    if step is :announce(announcement) { built_alike(announcement.payload, b, a) }
  }

  prove every step in steps {
    if step is :announce(announcement) { is_named_alike(announcement.event, a, b) }
  } by {
    if step is :announce(announcement) { named_alike(announcement.event, b, a) }
  }
}

pub spec fn is_decided_alike(condition: Condition, a: Contents, b: Contents) -> Bool {
  condition.rules_out(a, true) == condition.rules_out(b, true)
    and condition.rules_out(a, false) == condition.rules_out(b, false)
}

pub spec fn is_built_alike(payload: Payload, a: Contents, b: Contents) -> Bool {
  every built: Contents { payload.gives(a, built) == payload.gives(b, built) }
}

pub spec fn is_named_alike(name: Name, a: Contents, b: Contents) -> Bool {
  every event: Text { name.gives(a, event) == name.gives(b, event) }
}

proof fn decided_alike(condition: Condition, a: Contents, b: Contents) {
  require have_same_fields(a, b)

  claim if a.is_complete == b.is_complete or not condition.looks_beyond(a) {
    is_decided_alike(condition, a, b)
  }
}

proof fn built_alike(payload: Payload, a: Contents, b: Contents) {
  require have_same_fields(a, b)

  claim if a.is_complete == b.is_complete or not payload.looks_beyond(a) {
    is_built_alike(payload, a, b)
  }

  prove every _, formula in payload.fields { is_worked_out_alike(formula, a, b) } by {
    worked_out_alike(formula, a, b)
  }
}

spec fn is_worked_out_alike(formula: Formula, a: Contents, b: Contents) -> Bool {
  if a.is_complete == b.is_complete or not formula.looks_beyond(a) {
    identical(formula.value_in(a), formula.value_in(b))
  }
}

proof fn worked_out_alike(formula: Formula, a: Contents, b: Contents) {
  require have_same_fields(a, b)

  claim is_worked_out_alike(formula, a, b)

  if formula is :formatted(inner) | :converted(inner, _) { worked_out_alike(inner, a, b) }
  if formula is :combined(left, _, right) {
    worked_out_alike(left, a, b)
    worked_out_alike(right, a, b)
  }
}

proof fn named_alike(name: Name, a: Contents, b: Contents) {
  require have_same_fields(a, b)

  claim if a.is_complete == b.is_complete or not name.looks_beyond(a) { is_named_alike(name, a, b) }

  if name is :converted(inner, _) { named_alike(inner, a, b) }
  if name is :joined(left, right) {
    named_alike(left, a, b)
    named_alike(right, a, b)
  }
}
