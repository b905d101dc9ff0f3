// How an announcement builds its event's contents from the ones that its handler received.
import ./contents { Contents, first_position }
import ./formulas { Formula }
import ./values { Value }

// What a payload starts from, before its own fields are set.
pub type Base =
  | empty
  | unreadable
  | received
  | parameter(Text)  // The handler's only parameter, which is all of the contents or one field.

pub data Payload { base: Base, fields: Map<Text, Formula> = Map() }

// Whether the announcement could really have the fields `sent`, when its handler got `actual`.
// `known` only says whether a lone parameter is named for a field, which is how it's read.
pub spec fn Payload.could_send(
  self,
  known: Contents,
  actual: Map<Text, Value>,
  sent: Map<Text, Value>,
) -> Bool {
  every name: Text {
    match (@fields.get(name), @base) {
      (some(formula), _) => if sent.get(name) is some(value) {
        formula.could_be(actual, value)
      } else {
        formula is :term(:opaque)
      }
      (none, :empty) => not sent.has(name)
      (none, :unreadable) => true
      (none, :parameter(field)) if known.fields.has(field) => if name == first_position {
        not actual.has(field) or identical(sent.get(name), actual.get(field))
      } else {
        not sent.has(name)
      }
      (none, :received | :parameter(_)) => identical(sent.get(name), actual.get(name))
    }
  }
}

pub fn Payload.build(self, received: Contents) -> Contents {
  // Nothing is taken as known of the new event unless it's true.
  claim every actual: Map<Text, Value> {
    every sent: Map<Text, Value> {
      if received.describes(actual) and @could_send(received, actual, sent) {
        result.describes(sent)
      }
    }
  }

  // Nothing that's known is lost on the way.
  claim @gives(received, result)

  var built = @base.build(received)
  spec inherited = built
  for name, formula in @fields {
    invariant every each: Text {
      if @fields.has(each) and not _rest.has(each) {
        identical(built.fields.get(each), some(@fields[each].value_in(received)))
      } else {
        identical(built.fields.get(each), inherited.fields.get(each))
      }
    }

    built.fields[name] = formula.work_out(received)
  }

  proof gives_only_truths(self, received, built)
  built
}

// Whether `built` is all that can be known of the new event's contents.
pub spec fn Payload.gives(self, received: Contents, built: Contents) -> Bool {
  is_complete = match @base {
    :empty => true
    :unreadable => false
    :received => received.is_complete
    :parameter(name) => received.is_complete or received.fields.has(name)
  }

  built.is_complete == is_complete and every name: Text {
    identical(built.fields.get(name), @field_sent(received, name))
  }
}

// What the new event lists under this name, if anything.
spec fn Payload.field_sent(self, received: Contents, name: Text) -> Value?? {
  if @fields.get(name) is some(formula) { return some(formula.value_in(received)) }
  match @base {
    :empty | :unreadable => none
    :parameter(field) if received.fields.has(field) => if name == first_position {
      received.fields.get(field)
    } else {
      none
    }
    :received | :parameter(_) => received.fields.get(name)
  }
}

fn Base.build(self, received: Contents) -> Contents {
  match self {
    :empty => Contents { is_complete: true }
    :unreadable => Contents {}
    :parameter(name) if received.fields.has(name) => Contents {
      fields: Map.of_pairs([(first_position, received.fields[name])]),
      is_complete: true,
    }
    :received | :parameter(_) => received
  }
}

pub fn Payload.works_out(self, name: Str) -> Bool {
  @fields.get(name) is some(formula) and formula is not :term(_)
}

// Returns the names of the received fields that one of the new event's is made from.
pub fn Payload.inputs_of(self, name: Str, received: Contents) -> List<Text> {
  if @fields.get(name) is some(formula) { return formula.inputs(received) }
  if @base is :parameter(field) and received.fields.has(field) { [field] } else { [name] }
}

pub fn Payload.looks_beyond(self, known: Contents) -> Bool {
  @base is :received | :parameter(_) or @fields.any((_, formula) => formula.looks_beyond(known))
}

pub proof fn gives_only_truths(payload: Payload, received: Contents, built: Contents) {
  require payload.gives(received, built)

  claim every actual: Map<Text, Value> {
    every sent: Map<Text, Value> {
      if received.describes(actual) and payload.could_send(received, actual, sent) {
        built.describes(sent)
      }
    }
  }

  prove every _, formula in payload.fields {
    every actual: Map<Text, Value> { formula.is_true_to(received, actual) }
  } by {
    formulas.a_known_value_is_the_real_one(formula, received, actual)
  }
}

// Whether it's the other payload, except that it may not tell what that works out.
pub spec fn Payload.is_vaguer_than(self, other: Payload) -> Bool {
  @base == other.base and every name: Text {
    identical(@fields.get(name), other.fields.get(name))
      or (other.works_out(name) and @fields.get(name) is some(:term(:opaque)))
  }
}

// Giving up on a field never rules out an event that could really be announced.
pub proof fn a_vaguer_payload_could_send_as_much(
  vaguer: Payload,
  payload: Payload,
  known: Contents,
  actual: Map<Text, Value>,
  sent: Map<Text, Value>,
) {
  require vaguer.is_vaguer_than(payload), payload.could_send(known, actual, sent)

  claim vaguer.could_send(known, actual, sent)
}
