// How an announcement builds its event's contents from the ones that its handler received.
import ./contents { Contents, Term, first_position }

// What a payload starts from, before its own fields are set.
pub type Base =
  | empty
  | unreadable
  | received
  | parameter(Text)  // The handler's only parameter, which is all of the contents or one field.

pub data Payload { base: Base, fields: Map<Text, Term> = Map() }

pub fn Payload.build(self, received: Contents) -> Contents {
  var built = @base.build(received)
  for name, term in @fields { built.fields[name] = received.value_of(term) }
  built
}

fn Base.build(self, received: Contents) -> Contents {
  match self {
    :empty => Contents { is_complete: true }
    :unreadable => Contents {}
    :parameter(name) if received.fields.has(name) => Contents {
      fields: Map.of_pairs([(first_position, received.fields[name])]),
      is_complete: true,
    }
    :received | :parameter(_) => received
  }
}

pub fn Payload.looks_beyond(self, known: Contents) -> Bool {
  @base is :received | :parameter(_) or @fields.any((_, term) => term.looks_beyond(known))
}
