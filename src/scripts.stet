// What was found in the scripts: who listens to each event, and what each listener does.
import ./conditions { Condition }
import ./contents { Contents }
import ./event_names { Name }
import ./patterns
import ./payloads { Payload }

pub data Place { file: Text, line: Size }

pub Place is Shown {
  fn text(self) -> Text { "{@file}:{@line}" }
}

pub type Times = Int where it >= 1

pub data Announcement {
  event: Name,
  payload: Payload,
  times: Times?,  // How often the loops around it can repeat it, or none if that isn't known.
  place: Place,
}

// One way through a lookup in a table.
pub data Way {
  row: Size?,                 // Its number in the table, or none if the key is missing.
  at: Size,                   // The step that picks it.
  failures: List<Size> = [],  // The steps on it where the key may turn out to be missing.
}

// A lookup as it's written out. Its texts are in the script's words.
pub data Split {
  key: Text,
  table_name: Text,
  keys: List<Text>,
  ways: List<Way>,
  end: Size,  // The first step after its ways.
}

// A lookup in a table is written as an `if` and its `elif`s, but it isn't worded like them.
pub type Role =
  | test

  // It picks a row or the default, which needs no word about the rows before it. The first of a
  // lookup's ways lists them all.
  | row(Split?)

// Goes on to the next step if the condition holds, and to step `otherwise` if it doesn't.
pub data Branch {
  condition: Condition,
  source: Text,  // The condition as the script words it.
  otherwise: Size,
  role: Role = :test,
}

// `work` is anything else that a handler does, such as muting a microphone.
pub type Step = work | announce(Announcement) | branch(Branch) | jump(Size)

// A handler's body, with its helpers written out in place. It has no cycles, since a loop in
// Python is recorded in its announcements' `times`. A jump past the last step ends it.
pub type Steps = List<Step>
  where every at, step in it {
    match step {
      :branch(branch) => at < branch.otherwise <= it.size
      :jump(to) => at < to <= it.size
      :work | :announce(_) => true
    }
  }

pub data Handler { name: Text, place: Place }

// What a handler changes in place, in the contents that it shares with the event's other handlers.
pub type Edits = fields(List<Text>) | anything

pub data Subscription {
  event: Text,  // A name, or a pattern with stars.
  handler: Handler,
  steps: Steps,
  is_once: Bool = false,
  edits: Edits? = none,
}

pub spec fn Subscription.hears(self, event: Str) -> Bool { patterns.matches(@event, event) }

// Whether it could matter to the handler that the event has fields besides the known ones.
pub fn Subscription.looks_beyond(self, known: Contents) -> Bool {
  @steps.any(step => match step {
    :announce(announcement) =>
      announcement.event.looks_beyond(known) or announcement.payload.looks_beyond(known)
    :branch(branch) => branch.condition.looks_beyond(known)
    :work | :jump(_) => false
  })
}

// A place that announces an event whatever the contents, whether or not it's in a handler.
pub data Mention { event: Text, place: Place }

// Something that couldn't be read, and that the report may be wrong without.
pub data Warning { place: Place, message: Text }

pub data Scripts {
  subscriptions: List<Subscription>,
  announced: List<Mention>,
  warnings: List<Warning>,
}

// Returns every name and pattern that's announced or subscribed to, but for a bare `*`, in
// alphabetical order.
pub fn Scripts.event_names(self) -> List<Text> {
  var names = Set.of(@announced.map(mention => copy mention.event))
  for subscription in @subscriptions {
    if not patterns.is_catch_all(subscription.event) { names.add(subscription.event) }
  }

  names.keys().sorted()
}

// A bare `*` isn't a mention, or any misspelled event would have one.
pub fn Scripts.mentions(self, event: Str) -> Bool {
  @announced.any(mention => mention.event == event)
    or @subscriptions.any(
      each => not patterns.is_catch_all(each.event) and patterns.fits(each.event, event)
    )
}
