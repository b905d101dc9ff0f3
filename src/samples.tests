// Short ways for tests to write subscriptions without any Python.
import ./contents { Field, Term }
import ./payloads { Payload }
import ./scripts { Announcement, Branch, Handler, Place, Role, Step, Subscription, Times }

pub fn somewhere() -> Place { Place { file: "show.py", line: 1 } }

pub fn on(event: Str, name: Str, take steps: List<Step>) -> Subscription {
  Subscription { event, handler: Handler { name, place: somewhere() }, steps }
}

// Announces the event with the contents that were received, and with a new scene if there's one.
pub fn emit(event: Str, take scene: Term? = none, times: Times? = 1) -> Step {
  var payload = Payload { base: :received }
  if scene is some(term) { payload.fields["scene"] = :term(term) }
  :announce(Announcement { event: :fixed(event), payload, times, place: somewhere() })
}

pub fn text(value: Str) -> Term { :literal(:text(value)) }

pub fn if_scene(name: Str, otherwise: Size) -> Step {
  scene = Term.field(Field { name: "scene" })
  :branch(Branch { condition: :compared(scene, :equal, text(name)), source: name, otherwise })
}

pub fn lookup(role: Role, source: Str, otherwise: Size) -> Step {
  :branch(Branch { condition: :truthy(:opaque), source, otherwise, role })
}

pub fn if_busy(otherwise: Size) -> Step {
  :branch(Branch { condition: :truthy(:opaque), source: "busy", otherwise })
}

// Generated cascades. With so few events, most have loops and routes that meet.
pub type Event = go | scene | mic | screen
pub type Repeat = once | twice | freely
pub data Call { event: Event, repeat: Repeat }
pub type Line = plain(Call) | guarded(Call) | one_of(Call, Call)
pub type Lines = List<Line> where it.size <= 2
pub data Sketch { event: Event, lines: Lines }
pub type Sketches = List<Sketch> where it.size <= 6

// Each handler is named for its position.
pub fn subscribe(sketches: Sketches) -> List<Subscription> {
  var subscriptions = List<Subscription>()
  for number, sketch in sketches {
    var steps: List<Step> = [:work]
    for line in sketch.lines {
      at = steps.size
      match line {
        :plain(call) => steps.push(call.step())
        :guarded(call) => steps.append([if_busy(at + 2), call.step()])
        :one_of(a, b) => steps.append([if_busy(at + 3), a.step(), :jump(at + 4), b.step()])
      }
    }

    subscriptions.push(on(sketch.event.name, "{number}", steps))
  }

  subscriptions
}

fn Call.step(self) -> Step {
  match @repeat {
    :once => emit(@event.name)
    :twice => emit(@event.name, times: 2)
    :freely => emit(@event.name, times: none)
  }
}

pub fn Sketch.calls(self) -> List<Call> {
  var calls = List<Call>()
  for line in @lines {
    match line {
      :plain(call) | :guarded(call) => calls.push(call)
      :one_of(a, b) => calls.append([a, b])
    }
  }

  calls
}

// The events that one or more announcements can lead to.
pub fn set_off_by(sketches: Sketches, start: Event) -> Set<Event> {
  var found = Set<Event>()
  for _ in Event.all {
    for sketch in sketches {
      if sketch.event == start or found.has(sketch.event) {
        for call in sketch.calls() { found.add(call.event) }
      }
    }
  }

  found
}
