// cascade [--with FIELD=VALUE]... EVENT SCRIPT...
//
// Prints everything that an event can set off in some Python scripts.
import cli
import io
import system
import ./contents { Contents }
import ./reader { Reader, Verbs }
import ./report
import ./sources
import ./values

// Maps the cascade that EVENT sets off. Each SCRIPT is a Python file, or a folder of them.
data Options {
  event: Text,
  scripts: Files,
  fields: List<Text>,     // what's known of the event's contents, such as scene=brb
  announce: List<Text>,   // another name for the call that announces an event
  subscribe: List<Text>,  // another name for the call that subscribes a handler
}

type Files = List<cli.File> where it.size > 0

Options is cli.Cli {
  event as "EVENT",
  scripts as "SCRIPT",
  fields as "-w --with FIELD=VALUE",
  announce as "--announce NAME",
  subscribe as "--subscribe NAME"
}

type BadInput { message: Text }

fn known_contents(fields: [Text]) -> Contents {
  var known = Contents {}
  for field in fields {
    (name, value) = field.cut('=')
    word = (if name.is_empty() { none } else { value })
      else fail BadInput { message: "--with needs FIELD=VALUE, but got \"{field}\"" }
    if known.fields.has(name) { fail BadInput { message: "--with gives \"{name}\" twice" } }
    known.fields[name] = values.parse(word)
  }

  known
}

// A name that's given for one kind of call stops being a default for the other.
fn verbs_of(options: Options) -> Verbs {
  if options.announce.first_where(name => options.subscribe.has(name)) is some(name) {
    fail BadInput { message: "\"{name}\" can't both announce and subscribe" }
  }

  defaults = Verbs {}
  Verbs {
    announce: defaults.announce.filter(name => not options.subscribe.has(name)) + options.announce,
    subscribe: defaults.subscribe.filter(name => not options.announce.has(name))
      + options.subscribe,
  }
}

fn map_cascade(options: Options) -> Text {
  known = known_contents(options.fields)
  verbs = verbs_of(options)
  loaded = sources.load(options.scripts) catch e { fail BadInput { message: "{e}" } }
  if loaded.is_empty() { fail BadInput { message: "found no Python scripts" } }

  found = Reader.read(loaded, verbs) catch e { fail BadInput { message: e.message } }
  if not found.mentions(options.event) {
    events = found.event_names()
    hint = if events.is_empty() {
      "No events were found, so your bus may need --announce and --subscribe"
    } else {
      "Their events are: {events.join(", ")}"
    }

    doubt = match found.warnings.first() {
      some(each) => ". But some places can't be read, such as {each.place}: {each.message}"
      none => ""
    }

    fail BadInput { message: "the scripts never mention \"{options.event}\". {hint}{doubt}" }
  }

  report.write(found, options.event, known)
}

fn main() -> u8 {
  options = cli.read<Options>("cascade") catch e { return cli.report(e) }
  output = map_cascade(options) catch e {
    return io.report(2, "cascade: {system.unquoted_line(e.message)}")
  }

  io.with_stdout(print => print(output)) catch e {
    return io.report(3, "cascade: the output is incomplete: {e}")
  }

  0
}
