// How an announcement works out a field from the contents that its handler received.
//
// event_names.stet says how a Formula differs from a Name, and why.
import ./contents { Contents, Term }
import ./values { TextMethod, Value, Whole }

pub type Operator = plus | minus

pub type Formula =
  | term(Term)  // It's passed on as it is.

  // A term that's worked with. The members of these Enums are known by texts, but aren't text.
  | operand(Term, enums: List<Text>)
  | formatted(Formula)  // It's in an f-string.
  | converted(Formula, TextMethod)
  | combined(Formula, Operator, Formula)

// A field can be built from itself on each lap of a loop, so its text needs a limit, where a name
// needs none. The reader has the same limit on the texts that it builds from constants.
const max_text_chars = 10_000

fn short_text(take text: Text) -> Value? {
  if text.char_count() <= max_text_chars { :text(text) } else { none }
}

// Each of the next three returns what one step of a formula gives, or none if that isn't known.
fn format(value: Value) -> Value? { short_text(try value.in_f_string()) }

fn convert(value: Value, method: TextMethod) -> Value? {
  :text(text) = value else return none
  :text(try values.convert(text, [method]))
}

fn combine(left: Value, operator: Operator, right: Value) -> Value? {
  // Where Python would raise, or take True for 1, nothing is known.
  claim match result {
    some(:text(_)) => left is :text(_) and operator is :plus and right is :text(_)
    some(_) => left is :number(_) and right is :number(_)
    none => true
  }

  if left is :text(start) and operator is :plus and right is :text(end) {
    return short_text(start + end)
  }

  a = try left.whole_number()
  b = try right.whole_number()
  :number(F64(try Whole.of(if operator is :plus { a + b } else { a - b })))
}

// Whether the formula could have this value when a real event has these fields.
pub spec fn Formula.could_be(self, actual: Map<Text, Value>, value: Value) -> Bool {
  match self {
    :term(term) => term.could_be(actual, value)
    :operand(term, _) => term.could_be(actual, value)
    :formatted(inner) => any original: Value {
      inner.could_be(actual, original) and allows(format(original), value)
    }
    :converted(inner, method) => any original: Value {
      inner.could_be(actual, original) and allows(convert(original, method), value)
    }
    :combined(left, operator, right) => any a: Value {
      any b: Value {
        left.could_be(actual, a)
          and right.could_be(actual, b)
          and allows(combine(a, operator, b), value)
      }
    }
  }
}

spec fn allows(known: Value?, real: Value) -> Bool {
  if known is some(value) { identical(value, real) }
}

// The value, if the known contents settle every part and every step.
pub spec fn Formula.value_in(self, known: Contents) -> Value? {
  match self {
    :term(term) => known.value_of(term)
    :operand(term, enums) => contents.as_operand(try known.value_of(term), enums)
    :formatted(inner) => format(try inner.value_in(known))
    :converted(inner, method) => convert(try inner.value_in(known), method)
    :combined(left, operator, right) =>
      combine(try left.value_in(known), operator, try right.value_in(known))
  }
}

// Returns none if the value isn't known.
pub fn Formula.work_out(self, known: Contents) -> Value? {
  claim identical(result, @value_in(known))

  match self {
    :term(term) => known.value_of(term)
    :operand(term, enums) => contents.as_operand(try known.value_of(term), enums)
    :formatted(inner) => format(try inner.work_out(known))
    :converted(inner, method) => convert(try inner.work_out(known), method)
    :combined(left, operator, right) =>
      combine(try left.work_out(known), operator, try right.work_out(known))
  }
}

// Whether it would be known but for the limits on following a field, as those `given_up` would.
pub fn Formula.could_be_followed(self, known: Contents, given_up: [Text]) -> Bool {
  if @work_out(known) is not none { return true }
  match self {
    :term(term) | :operand(term, _) =>
      term.source() is some(field) and given_up.has(field.name_in(known))
    :formatted(inner) | :converted(inner, _) =>
      inner.work_out(known) is none and inner.could_be_followed(known, given_up)
    :combined(left, operator, right) => {
      // If both sides are known and of the right kind, it's only the result that's too large.
      sides = [left.work_out(known), right.work_out(known)].filter_map(side => side)
      are_alike = sides.all(side => side.whole_number() is not none)
        or (operator is :plus and sides.all(side => side is :text(_)))
      are_alike
        and left.could_be_followed(known, given_up)
        and right.could_be_followed(known, given_up)
    }
  }
}

// Returns the names of the fields that it reads.
pub fn Formula.inputs(self, known: Contents) -> List<Text> {
  match self {
    :term(term) | :operand(term, _) => if term.source() is some(field) {
      [field.name_in(known)]
    } else {
      []
    }
    :formatted(inner) | :converted(inner, _) => inner.inputs(known)
    :combined(left, _, right) => left.inputs(known) + right.inputs(known)
  }
}

// Whether it could matter that the event has fields besides the known ones. A missing field can
// only be worked with if it has a fallback.
pub fn Formula.looks_beyond(self, known: Contents) -> Bool {
  match self {
    :term(term) => term.looks_beyond(known)
    :operand(term, _) =>
      term.looks_beyond(known) and term.source()?.fallback is some(:text(_) | :number(_))
    :formatted(inner) | :converted(inner, _) => inner.looks_beyond(known)
    :combined(left, _, right) => left.looks_beyond(known) or right.looks_beyond(known)
  }
}

// Whether a real event that fits what's known could only give the value that's worked out.
pub spec fn Formula.is_true_to(self, known: Contents, actual: Map<Text, Value>) -> Bool {
  every real: Value {
    if known.describes(actual) and @could_be(actual, real) { allows(@value_in(known), real) }
  }
}

pub proof fn a_known_value_is_the_real_one(
  formula: Formula,
  known: Contents,
  actual: Map<Text, Value>,
) {
  claim formula.is_true_to(known, actual)

  if formula is :formatted(inner) | :converted(inner, _) {
    a_known_value_is_the_real_one(inner, known, actual)
  }

  if formula is :combined(left, _, right) {
    a_known_value_is_the_real_one(left, known, actual)
    a_known_value_is_the_real_one(right, known, actual)
  }
}
