// What's known about an event's contents, and how a handler reads them.
import ./values { TextMethod, Value }

// Fields are named by their keyword or their key. Values that were passed by position are named
// #1, #2 and so on.
pub data Contents {
  fields: Map<Text, Value?> = Map(),  // A field that's none may hold anything, or be missing.
  is_complete: Bool = false,          // Whether the event is known to have no other fields.
}

pub const first_position = "#1"

// A field as a handler reads it.
pub data Field {
  name: Text,
  position: Text? = none,   // For a parameter, the name that it has when it's passed by position.
  fallback: Value? = none,  // What the handler gets if the field is missing, if that's known.
}

// Returns the name that these contents would list it under.
pub fn Field.name_in(self, known: Contents) -> Str {
  if known.fields.has(@name) { @name } else { @position else @name }
}

// A field with some methods called on it, as in `e["text"].strip().lower()`.
pub data Conversion {
  field: Field,
  methods: List<TextMethod>,
  enums: List<Text> = [],  // Their members are known by texts like "Scene.BRB", but aren't text.
}

// Returns what the methods make of the field's value, or none if that isn't known.
pub fn Conversion.apply(self, value: Value) -> Value? {
  :text(text) = value else return none
  if is_member(text, @enums) { return none }
  :text(try values.convert(text, @methods))
}

// Returns the value if a name or a formula can be built from it, as from a text or a number. The
// members of these Enums are known by texts, but may give others.
pub fn as_operand(value: Value, enums: [Text]) -> Value? {
  match value {
    :text(text) => if is_member(text, enums) { none } else { value }
    :number(_) => value
    :flag(_) | :null => none
  }
}

// Whether the text stands for a member of one of these Enums.
fn is_member(text: Str, enums: [Text]) -> Bool {
  text.cut('.') is (owner, some(_)) and enums.has(owner)
}

// An expression in a handler.
pub type Term = literal(Value) | field(Field) | converted(Conversion) | opaque

// Returns the field that the term reads, if it reads one.
pub fn Term.source(self) -> read Field? {
  match self {
    :field(field) => field
    :converted(conversion) => conversion.field
    :literal(_) | :opaque => none
  }
}

pub fn Term.methods(self) -> List<TextMethod> {
  if self is :converted(conversion) { conversion.methods } else { [] }
}

// Whether a real event with these fields fits what's known.
pub spec fn Contents.describes(self, actual: Map<Text, Value>) -> Bool {
  (every name, known in @fields {
    if known is some(value) { identical(actual.get(name), some(value)) }
  })
    and (if @is_complete {
      every name, _ in actual { @fields.has(name) }
    })
}

// Whether the term could have this value when a real event has these fields.
pub spec fn Term.could_be(self, actual: Map<Text, Value>, value: Value) -> Bool {
  match self {
    :literal(literal) => identical(value, literal)
    :opaque => true
    :field(field) => field.could_be(actual, value)
    :converted(conversion) => any original: Value {
      conversion.field.could_be(actual, original)
        and (if conversion.apply(original) is some(converted) { identical(value, converted) })
    }
  }
}

// A parameter's name and position have to agree, since Python doesn't let a call give it two
// values.
pub spec fn Field.could_be(self, actual: Map<Text, Value>, value: Value) -> Bool {
  by_name = actual.get(@name)
  by_position = actual.get(@position else @name)
  (if by_name is some(found) { identical(value, found) })
    and (if by_position is some(found) { identical(value, found) })
    and (if by_name is none and by_position is none and @fallback is some(fallback) {
      identical(value, fallback)
    })
}

// Returns none if the term's value isn't known.
pub fn Contents.value_of(self, term: Term) -> Value? {
  claim every actual: Map<Text, Value> {
    every value: Value {
      if @describes(actual) and term.could_be(actual, value) and result is some(known) {
        identical(known, value)
      }
    }
  }

  // What's known is never passed over: a literal, a listed field, or a missing field's fallback.
  claim if term is :literal(value) { identical(result, some(value)) }
  claim if term is :field(field) {
    if @fields.get(field.name) is some(listed) {
      identical(result, listed)
    } else if field.position is some(position) and @fields.get(position) is some(listed) {
      identical(result, listed)
    } else if @is_complete and not @fields.has(first_position) {
      identical(result, field.fallback)
    }
  }

  // A conversion is known if its field holds ASCII text, and never if it holds anything but text.
  claim if term is :converted(conversion) {
    if @read(conversion.field) is some(:text(text)) {
      if text.bytes.is_ascii() and conversion.enums.is_empty() { result is some(:text(_)) }
    } else {
      result is none
    }
  }

  match term {
    :literal(value) => value
    :opaque => none
    :field(field) => @read(field)
    :converted(conversion) => conversion.apply(try @read(conversion.field))
  }
}

fn Contents.read(self, field: Field) -> Value? {
  if @fields.has(field.name) { return @fields[field.name] }
  position = field.position else return if @lacks(field.name) { field.fallback } else { none }
  if @fields.has(position) { return @fields[position] }
  if @is_complete { field.fallback } else { none }
}

// Whether the event surely has no such key. A value that was passed by position may be a
// dictionary itself, with any keys.
pub fn Contents.lacks(self, key: Str) -> Bool {
  @is_complete and not @fields.has(key) and not @fields.has(first_position)
}

pub fn Contents.forget(edit self, names: [Text]) {
  claim @is_complete == old @is_complete
  claim every name: Text {
    if names.has(name) {
      @fields.get(name) is some(none)
    } else {
      identical(@fields.get(name), (old @fields).get(name))
    }
  }

  for name in names { @fields[name] = none }
}

// Whether the term reads a field that these contents don't list.
pub fn Term.looks_beyond(self, known: Contents) -> Bool {
  @source() is some(field)
    and not known.fields.has(field.name)
    and not known.fields.has(field.position else field.name)
}

// Shows a field that isn't known as `?`, and ends with `…` if there may be others.
pub Contents is Shown {
  fn text(self) -> Text {
    var parts =
      @fields.keys().sorted().map(name => "{name}={@fields[name].map(value => "{value}") else "?"}")
    if not @is_complete { parts.push("…") }
    "\{{parts.join(", ")}}"
  }
}
