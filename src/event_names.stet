// How an announcement builds its event's name from the contents that its handler received.
//
// A Name and a Formula read a value by the same two steps, `as_operand` and `in_f_string`. These
// differences are meant:
// - A name is text, so it has no sums, and a number is only part of one in an f-string.
// - A plain Enum's member can name an event, so a part's `enums` are only set in an f-string. A
//   formula can't work with such a member at all.
// - A name isn't passed on to the next handler, so it can't grow, and has no limit on its length.
import ./contents { Contents, Term }
import ./values { TextMethod, Value }

// A term as a part of a name.
pub data Part {
  term: Term,
  is_formatted: Bool = false,  // It's in an f-string, where a whole number gives its digits.
  enums: List<Text> = [],      // Those whose members may not give the texts that they're known by.
}

pub type Name = fixed(Text) | part(Part) | joined(Name, Name) | converted(Name, List<TextMethod>)

// Returns the text that the part gives for this value, or none if that isn't known.
pub fn Part.spell(self, value: Value) -> Text? {
  claim if value is :text(text) and @enums.is_empty() { result == some(text) }
  claim if value is :flag(_) | :null or (value is :number(_) and not @is_formatted) {
    result is none
  }

  if value is :number(_) and not @is_formatted { return none }
  (try contents.as_operand(value, @enums)).in_f_string()
}

// Whether the name could come out as `text` when a real event has these fields.
pub spec fn Name.could_be(self, actual: Map<Text, Value>, text: Text) -> Bool {
  match self {
    :fixed(fixed) => text == fixed
    :part(part) => any value: Value {
      part.term.could_be(actual, value)
        and (if part.spell(value) is some(spelled) { text == spelled })
    }
    :joined(left, right) => any start: Text {
      any end: Text {
        left.could_be(actual, start)
          and right.could_be(actual, end)
          and text.bytes == start.bytes + end.bytes
      }
    }
    :converted(inner, methods) => any original: Text {
      inner.could_be(actual, original)
        and (if values.convert(original, methods) is some(converted) { text == converted })
    }
  }
}

// Whether the known contents settle every part, and together those give `text`.
pub spec fn Name.gives(self, known: Contents, text: Text) -> Bool {
  match self {
    :fixed(fixed) => text == fixed
    :part(part) => known.value_of(part.term) is some(value) and part.spell(value) == some(text)
    :joined(left, right) => any start: Text {
      any end: Text {
        left.gives(known, start)
          and right.gives(known, end)
          and text.bytes == start.bytes + end.bytes
      }
    }
    :converted(inner, methods) => any original: Text {
      inner.gives(known, original) and values.convert(original, methods) == some(text)
    }
  }
}

// Returns none if a part isn't known.
pub fn Name.build(self, known: Contents) -> Text? {
  claim if result is some(built) { @gives(known, built) }
  claim every text: Text {
    if @gives(known, text) { result == some(text) }
  }

  match self {
    :fixed(fixed) => fixed
    :part(part) => part.spell(try known.value_of(part.term))
    :joined(left, right) => (try left.build(known)) + (try right.build(known))
    :converted(inner, methods) => values.convert(try inner.build(known), methods)
  }
}

pub fn Name.looks_beyond(self, known: Contents) -> Bool {
  match self {
    :fixed(_) => false
    :part(part) => part.term.looks_beyond(known)
    :joined(left, right) => left.looks_beyond(known) or right.looks_beyond(known)
    :converted(inner, _) => inner.looks_beyond(known)
  }
}

// No real event that fits what's known could give another name.
pub proof fn a_known_name_is_the_real_one(name: Name, known: Contents, actual: Map<Text, Value>) {
  require known.describes(actual)

  claim every text: Text {
    every real: Text {
      if name.gives(known, text) and name.could_be(actual, real) { real == text }
    }
  }

  if name is :converted(inner, _) { a_known_name_is_the_real_one(inner, known, actual) }
  if name is :joined(left, right) {
    a_known_name_is_the_real_one(left, known, actual)
    a_known_name_is_the_real_one(right, known, actual)
  }
}
