// Short ways for tests to write subscriptions without any Python.
import ./contents { Field, Term }
import ./payloads { Payload }
import ./scripts { Announcement, Branch, Handler, Place, Step, Subscription, Times }

pub fn somewhere() -> Place { Place { file: "show.py", line: 1 } }

pub fn on(event: Str, name: Str, take steps: List<Step>) -> Subscription {
  Subscription { event, handler: Handler { name, place: somewhere() }, steps }
}

// Announces the event with the contents that were received, and with a new scene if there's one.
pub fn emit(event: Str, take scene: Term? = none, times: Times? = 1) -> Step {
  var payload = Payload { base: :received }
  if scene is some(term) { payload.fields["scene"] = term }
  :announce(Announcement { event, payload, times, place: somewhere() })
}

pub fn text(value: Str) -> Term { :literal(:text(value)) }

pub fn if_scene(name: Str, otherwise: Size) -> Step {
  scene = Term.field(Field { name: "scene" })
  :branch(Branch { condition: :compared(scene, :equal, text(name)), source: name, otherwise })
}

pub fn if_busy(otherwise: Size) -> Step {
  :branch(Branch { condition: :truthy(:opaque), source: "busy", otherwise })
}
