// Reads scripts with Python's ast, without running them. reader.py answers the port.
import ./scripts { Scripts }

// The code is bytes, since a script may declare its own encoding.
pub data Source {
  name: Text,
  code: List<u8>,
  other_names: List<Text> = [],  // It may be imported by these too, as by a link's.
}

// The names of the functions and methods that make up the event bus.
pub data Verbs {
  announce: List<Text> = ["emit", "announce", "publish", "dispatch", "fire", "trigger"],
  subscribe: List<Text> = ["on", "once", "subscribe", "listen", "add_listener"],
}

pub data Unparsable { message: Text }

pub port Reader {
  read(sources: [Source], verbs: Verbs) readonly -> Scripts fails Unparsable
}
