// Writes the report: the tree, the run counts, the loops, the unheard events and the warnings.
import unicode
import ./cascades { Cascade }
import ./contents { Contents }
import ./counts { Count }
import ./listeners { Listeners }
import ./loops { Loop }
import ./notes
import ./patterns
import ./scripts { Mention, Scripts, Warning }
import ./tree { add_line }

pub fn write(found: Scripts, event: Str, known: Contents) -> Text {
  cascade = cascades.expand(found.subscriptions, event, known)
  cycles = loops.find(cascade)
  var report = tree.draw(cascade, cycles)
  report += section("Most runs of each handler", run_counts(cascade))
  report += section("Loops", loop_lines(cascade, cycles))
  report += section("Unheard events", unheard_lines(found, cascade))
  warnings = warnings_of(found, cascade)
  if not warnings.is_empty() {
    var lines = ""
    for warning in warnings {
      add_line(edit lines, "{warning.place}: {warning.message}", [])
    }

    report += section("The report may be incomplete", lines)
  }

  report
}

fn warnings_of(found: Scripts, cascade: Cascade) -> List<Warning> {
  var warnings = Set.of(found.warnings)
  for place in cascade.unnamed_places() {
    warnings.add(Warning { place, message: "can't tell which event is announced here" })
  }

  warnings.keys().sorted_by(each => (each.place.file[..], each.place.line, each.message[..]))
}

fn section(title: Str, body: Str) -> Text {
  if body.is_empty() { return "\n{title}: none\n" }
  "\n{title}:\n" + body.lines().map(line => "  {line}\n").join("")
}

fn run_counts(cascade: Cascade) -> Text {
  var entries = counts.most_runs(cascade).entry_list()
  entries.sort_with((a, b) => a.value.exceeds(b.value))
  var rows = List<List<Text>>()
  for entry in entries {
    number = if entry.value is :finite(most) { most.decimal().with_commas() } else { "unbounded" }
    var row: List<Text> = [number, "{entry.key.name}()", "{entry.key.place}"]
    if entry.value.exceeds(Count.of(1)) { row.push("can fire more than once") }
    rows.push(row)
  }

  unicode.format_table(rows, [:right])
}

fn loop_lines(cascade: Cascade, cycles: [Loop]) -> Text {
  var lines = ""
  for number, cycle in cycles {
    add_line(edit lines, "loop {number + 1}: {cycle.verdict.label}", [])
    for line in links_of(cascade, cycle) { lines += line }
  }

  lines
}

// Returns a line for each announcement that's part of the loop.
fn links_of(cascade: Cascade, cycle: Loop) -> Set<Text> {
  members = Set.of(cycle.nodes)
  var lines = Set<Text>()
  for node in cycle.nodes {
    for run in cascade.nodes[node].runs {
      handler = cascade.subscriptions[run.subscription].handler
      for link in cascade.links(run) {
        if not members.has(link.target) { continue }
        route =
          "{cascade.nodes[node].event} → {handler.name}() → {cascade.nodes[link.target].event}"
        var line = ""
        add_line(
          edit line,
          "  {route}  {link.announcement.place}",
          notes.circumstances(cascade, run, link, cycle.verdict),
        )
        lines.add(line)
      }
    }
  }

  lines
}

// A bare `*` hears everything, as a logger does, so it would hide every misspelled event.
fn has_audience(bus: Listeners, numbers: [Size]) -> Bool {
  numbers.any(number => not patterns.is_catch_all(bus.subscriptions[number].event))
}

fn unheard_lines(found: Scripts, cascade: Cascade) -> Text {
  bus = Listeners(found.subscriptions)
  reached = Set.of(cascade.nodes.map(node => copy node.event))
  var lines = "", elsewhere = ""
  for node in cascade.nodes {
    is_heard = has_audience(bus, node.runs.map(run => run.subscription))
    if not is_heard and has_audience(bus, bus.of(node.event)) {
      add_line(edit lines, "{tree.describe(node)}: every handler's condition rules it out", [])
    }
  }

  for mention in mentions_of(found, cascade) {
    if has_audience(bus, bus.of(mention.event)) { continue }
    line = "{mention.event}: announced at {mention.place}, but nothing subscribes"
    if reached.has(mention.event) {
      add_line(edit lines, line, [])
    } else {
      add_line(edit elsewhere, line, ["outside this cascade"])
    }
  }

  lines + elsewhere
}

// Adds the names that are built in this cascade to those that the scripts spell out.
fn mentions_of(found: Scripts, cascade: Cascade) -> List<Mention> {
  var mentions = Set.of(found.announced)
  for node in cascade.nodes {
    for run in node.runs {
      for link in cascade.links(run) {
        if link.announcement.event is :fixed(_) { continue }
        mentions.add(Mention {
          event: cascade.nodes[link.target].event,
          place: link.announcement.place,
        })
      }
    }
  }

  mentions.keys().sorted_by(each => (each.event[..], each.place.file[..], each.place.line))
}
