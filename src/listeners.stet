// Finds an event's subscriptions, and what they can rely on in the contents that they share.
import ./contents { Contents }
import ./flow
import ./patterns
import ./scripts { Subscription }
import ./values { Value }

pub type Listeners {
  pub readonly subscriptions: [Subscription],
  by_name: Map<Text, List<Size>>,
  starred: List<Size>,
}
  claim every event: Text {
    are_named(@subscriptions, event, @by_name.get(event) else [])
  }
  claim are_starred(@subscriptions, @starred)

spec fn are_named(subscriptions: [Subscription], event: Str, numbers: [Size]) -> Bool {
  (every number in numbers {
    number < subscriptions.size
      and subscriptions[number].event == event
      and not patterns.has_star(event)
  })
    and (every number, each in subscriptions {
      if each.event == event and not patterns.has_star(event) { numbers.has(number) }
    })
    and are_in_order(numbers)
}

spec fn are_starred(subscriptions: [Subscription], numbers: [Size]) -> Bool {
  (every number in numbers {
    number < subscriptions.size and patterns.has_star(subscriptions[number].event)
  })
    and (every number, each in subscriptions {
      if patterns.has_star(each.event) { numbers.has(number) }
    })
    and are_in_order(numbers)
}

spec fn are_in_order(numbers: [Size]) -> Bool {
  every later in 0..numbers.size {
    every earlier in 0..later { numbers[earlier] < numbers[later] }
  }
}

// Whether these are the numbers of the event's subscriptions, each once and in order.
pub spec fn are_listeners(subscriptions: [Subscription], event: Str, numbers: [Size]) -> Bool {
  (every number in numbers {
    number < subscriptions.size and subscriptions[number].hears(event)
  })
    and (every number, each in subscriptions {
      if each.hears(event) { numbers.has(number) }
    })
    and are_in_order(numbers)
}

pub fn Listeners.new(subscriptions: [Subscription]) -> Listeners {
  claim identical(result.subscriptions, subscriptions)

  var by_name = Map<Text, List<Size>>(), starred = List<Size>()
  for number, subscription in subscriptions {
    invariant every event: Text {
      are_named(subscriptions[..number], event, by_name.get(event) else [])
    }

    if patterns.has_star(subscription.event) {
      starred.push(number)
    } else {
      by_name.get_or_insert(subscription.event, []).push(number)
    }
  }

  Listeners { subscriptions, by_name, starred }
}

pub fn Listeners.of(self, event: Str) -> List<Size> {
  claim are_listeners(@subscriptions, event, result)

  fitting = @starred.filter(number => patterns.fits(@subscriptions[number].event, event))
  ((@by_name.get(event) else []) + fitting).sorted()
}

// Whether it could matter to any of the event's handlers that it has fields besides the known ones.
pub spec fn is_looked_beyond(subscriptions: [Subscription], event: Str, known: Contents) -> Bool {
  any each in subscriptions { each.hears(event) and each.looks_beyond(known) }
}

pub fn Listeners.look_beyond(self, event: Str, known: Contents) -> Bool {
  claim result == is_looked_beyond(@subscriptions, event, known)

  @of(event).any(number => @subscriptions[number].looks_beyond(known))
}

// Whether one of the event's handlers gets as far as changing the contents that were announced.
// Once one has, any of the others may too.
pub spec fn is_edited(subscriptions: [Subscription], event: Str, announced: Contents) -> Bool {
  any each in subscriptions {
    each.hears(event) and each.edits is not none and flow.has_open_action(each.steps, announced)
  }
}

pub spec fn edits_anything(subscriptions: [Subscription], event: Str) -> Bool {
  any each in subscriptions { each.hears(event) and each.edits is some(:anything) }
}

pub spec fn edits_field(subscriptions: [Subscription], event: Str, name: Text) -> Bool {
  any each in subscriptions {
    each.hears(event) and each.edits is some(:fields(names)) and names.has(name)
  }
}

// Whether a handler could find the fields `seen`, in a real event that was announced with `sent`.
pub spec fn could_become(
  subscriptions: [Subscription],
  event: Str,
  sent: Map<Text, Value>,
  seen: Map<Text, Value>,
) -> Bool {
  is_touched = any each in subscriptions {
    each.hears(event) and each.edits is not none and flow.could_act(each.steps, sent)
  }

  every name: Text {
    identical(seen.get(name), sent.get(name))
      or (is_touched
        and (edits_anything(subscriptions, event) or edits_field(subscriptions, event, name)))
  }
}

// Whether `known` is what was announced, less just what the event's handlers may change.
pub spec fn is_delivered_as(
  subscriptions: [Subscription],
  event: Str,
  announced: Contents,
  known: Contents,
) -> Bool {
  if not is_edited(subscriptions, event, announced) { return identical(known, announced) }
  if edits_anything(subscriptions, event) {
    return known.fields.is_empty() and not known.is_complete
  }

  known.is_complete == announced.is_complete and every name: Text {
    if edits_field(subscriptions, event, name) {
      known.fields.get(name) is some(none)
    } else {
      identical(known.fields.get(name), announced.fields.get(name))
    }
  }
}

// An event's handlers share its contents, and their order isn't known. So a field that one of
// them may change isn't known to any.
pub fn Listeners.as_delivered(self, event: Str, announced: Contents) -> Contents {
  claim is_delivered_as(@subscriptions, event, announced, result)

  numbers = @of(event)
  if not numbers.any(number => can_edit(@subscriptions[number], announced)) { return announced }

  var known = announced
  for at, number in numbers {
    invariant every done in numbers[..at] { @subscriptions[done].edits is not some(:anything) }
    invariant known.is_complete == announced.is_complete
    invariant every name: Text {
      if any done in numbers[..at] {
        @subscriptions[done].edits is some(:fields(names)) and names.has(name)
      } {
        known.fields.get(name) is some(none)
      } else {
        identical(known.fields.get(name), announced.fields.get(name))
      }
    }

    match @subscriptions[number].edits {
      some(:anything) => return Contents {}
      some(:fields(names)) => known.forget(names)
      none => {}
    }
  }

  known
}

fn can_edit(subscription: Subscription, announced: Contents) -> Bool {
  subscription.edits is not none and flow.can_act(subscription.steps, announced)
}

// What's known of an event stays true, whatever its handlers change and in whichever order.
pub proof fn edits_leave_it_true(
  subscriptions: [Subscription],
  event: Str,
  announced: Contents,
  known: Contents,
  sent: Map<Text, Value>,
  seen: Map<Text, Value>,
) {
  require is_delivered_as(subscriptions, event, announced, known), announced.describes(sent)
  require could_become(subscriptions, event, sent, seen)

  claim known.describes(seen)

  prove every each in subscriptions {
    every at in 0..each.steps.size {
      if flow.could_reach(each.steps, sent, 0, at) { flow.is_open(each.steps, announced, at) }
    }
  } by {
    flow.real_routes_are_open(each.steps, announced, sent, 0, at)
  }
}
