// The conditions that handlers place on an event's contents.
import ./contents { Contents, Term }
import ./values { Comparison, Value }

pub type Condition =
  | truthy(Term)
  | compared(Term, Comparison, Term)
  | has_key(Text)
  | has_items  // A `for` has something to loop over. That's never known, but it isn't a guard.
  | negated(Condition)
  | both(Condition, Condition)
  | either(Condition, Condition)

// Whether Python could give the condition this outcome when a real event has these fields.
pub spec fn Condition.could_give(self, actual: Map<Text, Value>, outcome: Bool) -> Bool {
  match self {
    :truthy(term) => any value: Value {
      term.could_be(actual, value) and value.is_truthy() == outcome
    }
    :compared(left, comparison, right) => any a: Value {
      any b: Value {
        left.could_be(actual, a)
          and right.could_be(actual, b)
          and values.compare(a, comparison, b) != some(not outcome)
      }
    }
    :has_key(key) => actual.has(key) == outcome
    :has_items => true
    :negated(inner) => inner.could_give(actual, not outcome)
    :both(a, b) if outcome => a.could_give(actual, true) and b.could_give(actual, true)
    :both(a, b) => a.could_give(actual, false) or b.could_give(actual, false)
    :either(a, b) if outcome => a.could_give(actual, true) or b.could_give(actual, true)
    :either(a, b) => a.could_give(actual, false) and b.could_give(actual, false)
  }
}

// Whether the known contents contradict this outcome of the condition.
pub spec fn Condition.rules_out(self, known: Contents, outcome: Bool) -> Bool {
  match self {
    :truthy(term) => known.value_of(term) is some(value) and value.is_truthy() != outcome
    :compared(left, comparison, right) => known.value_of(left) is some(a)
      and known.value_of(right) is some(b)
      and values.compare(a, comparison, b) == some(not outcome)
    :has_key(key) if outcome => known.lacks(key)
    :has_key(key) => known.fields.get(key) is some(some(_))
    :has_items => false
    :negated(inner) => inner.rules_out(known, not outcome)
    :both(a, b) if outcome => a.rules_out(known, true) or b.rules_out(known, true)
    :both(a, b) => a.rules_out(known, false) and b.rules_out(known, false)
    :either(a, b) if outcome => a.rules_out(known, true) and b.rules_out(known, true)
    :either(a, b) => a.rules_out(known, false) or b.rules_out(known, false)
  }
}

// Returns the condition's outcome, or none if the known contents don't settle it.
pub fn Condition.decide(self, known: Contents) -> Bool? {
  // No real event that fits what's known could go the other way.
  claim every actual: Map<Text, Value> {
    if known.describes(actual) and result is some(outcome) { not @could_give(actual, not outcome) }
  }

  // Every contradiction is noticed.
  claim (result == true) == @rules_out(known, false)
  claim (result == false) == @rules_out(known, true)

  // A test of a known field against another text is never left open.
  claim if self is :compared(:field(field), :equal, :literal(:text(wanted)))
      and known.fields.get(field.name) is some(some(:text(found))) {
    result == some(found == wanted)
  }

  match self {
    :truthy(term) => (try known.value_of(term)).is_truthy()
    :compared(left, comparison, right) =>
      values.compare(try known.value_of(left), comparison, try known.value_of(right))
    :has_key(key) => if known.fields.get(key) is some(some(_)) {
      true
    } else if known.lacks(key) {
      false
    } else {
      none
    }
    :has_items => none
    :negated(inner) => not try inner.decide(known)
    :both(a, b) => combine(a.decide(known), b.decide(known), decisive: false)
    :either(a, b) => combine(a.decide(known), b.decide(known), decisive: true)
  }
}

// One decisive side settles an `and` or an `or`, even if the other side isn't known.
fn combine(a: Bool?, b: Bool?, decisive: Bool) -> Bool? {
  if a == decisive or b == decisive {
    decisive
  } else if a is none or b is none {
    none
  } else {
    not decisive
  }
}

pub fn Condition.looks_beyond(self, known: Contents) -> Bool {
  match self {
    :truthy(term) => term.looks_beyond(known)
    :compared(left, _, right) => left.looks_beyond(known) or right.looks_beyond(known)
    :has_key(key) => not known.fields.has(key)
    :has_items => false
    :negated(inner) => inner.looks_beyond(known)
    :both(a, b) | :either(a, b) => a.looks_beyond(known) or b.looks_beyond(known)
  }
}

pub proof fn only_the_impossible_is_ruled_out(
  condition: Condition,
  known: Contents,
  actual: Map<Text, Value>,
  outcome: Bool,
) {
  require known.describes(actual)

  claim not (condition.rules_out(known, outcome) and condition.could_give(actual, outcome))
}
