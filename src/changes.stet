// Which fields have been given a new, unknown value since a loop began to go round.
import ./cascades { Cascade }
import ./conditions { Condition }
import ./contents { Contents, Field, Term, first_position }
import ./giving_up
import ./payloads { Payload }
import ./values { TextMethod }

// A method that has been applied to a listed field, so that another call would leave it alone.
pub data Applied { field: Text, method: TextMethod }

// Setting a field to a literal doesn't count, since that leads to a node where the field is known.
pub data Changes {
  fields: List<Text> = [],  // Among those that the node lists, in order.
  has_unlisted: Bool = false,

  // A field that's only lowered, say, soon stops changing. But it can no longer equal "BRB".
  applied: List<Applied> = [],
}

pub fn Changes.includes(self, other: Changes) -> Bool {
  other.fields.all(name => @fields.has(name)) and other.applied.all(each => @applied.has(each))
}

// Returns the changes that arrive at node `to`, when a handler of node `from` announces this.
pub fn Changes.after(self, cascade: Cascade, from: Int, payload: Payload, to: Int) -> Changes {
  known = cascade.nodes[from].contents
  var next = match payload.base {
    :empty => Changes {}
    :unreadable => Changes { has_unlisted: true }
    :parameter(name) if known.fields.has(name) => if @fields.has(name) {
      Changes { fields: [first_position] }
    } else {
      Changes { applied: @applied_to(:field(Field { name }), known, first_position) }
    }
    :received | :parameter(_) => copy self
  }

  next.fields.retain(name => not payload.fields.has(name))
  next.applied.retain(each => not payload.fields.has(each.field))
  for name, formula in payload.fields {
    match formula {
      :term(term) if @affects(term, known) => next.fields.push(name)
      :term(term) => next.applied.append(@applied_to(term, known, name))
      else => if formula.work_out(known) is none { next.fields.push(name) }
    }
  }

  for run in cascade.nodes[to].runs {
    match cascade.subscriptions[run.subscription].edits {
      some(:anything) => return Changes { has_unlisted: true }
      some(:fields(names)) => next.fields.extend(names)
      none => {}
    }
  }

  next.fields.sort()
  next.fields.dedup()
  next.applied.sort_by(each => (each.field[..], Int(each.method)))
  next
}

// Returns what has been applied to a field that's given the term's value.
fn Changes.applied_to(self, term: Term, known: Contents, field: Str) -> List<Applied> {
  @methods_behind(term, known).map(method => Applied { field, method })
}

// Returns the methods that would leave the term's value alone.
fn Changes.methods_behind(self, term: Term, known: Contents) -> List<TextMethod> {
  field = term.source() else return []
  name = field.name_in(known)
  var methods = @applied.filter(each => each.field == name).map(each => each.method)
  for method in term.methods() {
    if method is :lower | :upper { methods.retain(each => each is :strip) }
    methods.push_unique(method)
  }

  methods
}

// Whether a term equals another, if that's settled by what has been applied to its field.
fn Changes.decide_equal(self, term: Term, other: Term, known: Contents) -> Bool? {
  field = try term.source()
  earlier = @methods_behind(:field(field), known)
  if earlier.is_empty() { return none }
  if other is :literal(:text(text)) {
    return if (try values.convert(text, @methods_behind(term, known))) == text {
      none
    } else {
      false
    }
  }

  is_idle = (term.methods() + other.methods()).all(method => earlier.has(method))
  if is_idle and other.source() == field { true } else { none }
}

fn Changes.affects(self, term: Term, known: Contents) -> Bool {
  field = term.source() else return term is :opaque
  if known.value_of(:field(field)) is not none { return false }
  if known.fields.has(field.name) { return @fields.has(field.name) }

  // A key may be inside a value that was passed by position, and a field that the event lacks may
  // be an attribute that the bus supplies.
  position = field.position else first_position
  if known.fields.has(position) {
    @fields.has(position)
  } else {
    @has_unlisted or known.lacks(field.name)
  }
}

// Whether the fields that haven't changed could give the condition this outcome by themselves, with
// those that have been given up on.
pub fn Changes.can_hold(
  self,
  condition: Condition,
  known: Contents,
  given_up: [Text],
  outcome: Bool,
) -> Bool {
  if condition.decide(known) is some(settled) { return settled == outcome }
  if giving_up.would_settle(condition, known, given_up) { return true }
  if condition is :compared(a, :equal, b)
      and (@decide_equal(a, b, known) else @decide_equal(b, a, known)) == some(not outcome) {
    return false
  }

  match condition {
    :truthy(term) => not @affects(term, known)
    :compared(left, _, right) => not @affects(left, known) and not @affects(right, known)
    :has_key(name) => not @affects(:field(Field { name }), known)
    :has_items => outcome
    :negated(inner) => @can_hold(inner, known, given_up, not outcome)
    :both(a, b) if outcome =>
      @can_hold(a, known, given_up, true) and @can_hold(b, known, given_up, true)
    :both(a, b) => @can_hold(a, known, given_up, false) or @can_hold(b, known, given_up, false)
    :either(a, b) if outcome =>
      @can_hold(a, known, given_up, true) or @can_hold(b, known, given_up, true)
    :either(a, b) => @can_hold(a, known, given_up, false) and @can_hold(b, known, given_up, false)
  }
}
