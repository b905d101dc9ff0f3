// Draws a cascade as a tree. Each node is expanded once, where it's nearest the start. Its other
// announcements refer to that place, which also cuts every loop.
import printf
import ./cascades { Cascade, Node, Run, Site }
import ./loops { Loop, Verdict }
import ./notes { circumstances }

type Tree {
  cascade: read Cascade,
  loops: [Loop],
  loop_of: Map<Int, Int> = Map(),
  expanded_at: Map<Int, Site> = Map(),
  references: Map<Int, Int> = Map(),  // The numbers of the nodes that appear more than once.
}

pub fn draw(cascade: Cascade, found: [Loop]) -> Text {
  tree = lay_out(cascade, found)
  var drawing = ""
  add_line(edit drawing, describe(cascade.nodes[0]), tree.notes_on_expansion(0))
  tree.draw_runs(edit drawing, 0, "")
  drawing
}

fn lay_out(cascade: Cascade, found: [Loop]) -> Tree {
  var tree = Tree { cascade, loops: found }
  for number, each in found {
    for node in each.nodes { tree.loop_of[node] = number }
  }

  for number, node in cascade.nodes {
    for run in node.runs {
      for link in cascade.links(run) {
        if link.target != 0 and not tree.expanded_at.has(link.target) {
          tree.expanded_at[link.target] = link.site(number, run)
        } else if cascade.nodes[link.target].is_heard() and not tree.references.has(link.target) {
          tree.references[link.target] = tree.references.size + 1
        }
      }
    }
  }

  tree
}

fn Tree.draw_runs(self, edit drawing: Text, node: Int, indent: Str) {
  runs = @cascade.nodes[node].runs
  for at, run in runs {
    handler = @cascade.subscriptions[run.subscription].handler
    (fork, below) = twigs(at == runs.size - 1)
    add_line(edit drawing, "{indent}{fork}{handler.name}()  {handler.place}", [])
    @draw_links(edit drawing, node, run, "{indent}{below}")
  }
}

fn Tree.draw_links(self, edit drawing: Text, node: Int, run: Run, indent: Str) {
  links = @cascade.links(run)
  for at, link in links {
    is_expanded = @expanded_at.get(link.target) == link.site(node, run)
    var notes = circumstances(@cascade, run, link, @verdict_on(node, link.target))
    notes += if is_expanded {
      @notes_on_expansion(link.target)
    } else {
      @notes_on_repeat(node, link.target)
    }

    (fork, below) = twigs(at == links.size - 1)
    add_line(edit drawing, "{indent}{fork}{describe(@cascade.nodes[link.target])}", notes)
    if is_expanded { @draw_runs(edit drawing, link.target, "{indent}{below}") }
  }
}

table twigs(is_last: Bool) -> (Str, Str) {
  false => ("├─ ", "│  ")
  true  => ("└─ ", "   ")
}

fn Tree.notes_on_expansion(self, node: Int) -> List<Text> {
  if not @cascade.nodes[node].is_heard() { return ["unheard"] }
  if @references.get(node) is some(number) { ["*{number}"] } else { [] }
}

fn Tree.notes_on_repeat(self, from: Int, to: Int) -> List<Text> {
  if not @cascade.nodes[to].is_heard() { return ["unheard"] }
  if @loop_of.get(from) is some(number) and @loop_of.get(to) == number {
    return [
      "loop {number + 1} back to *{@references[to]}, cut here: {@loops[number].verdict.label}",
    ]
  }

  ["same as *{@references[to]}"]
}

// Returns none unless the announcement stays in a loop.
fn Tree.verdict_on(self, from: Int, to: Int) -> Verdict? {
  number = try @loop_of.get(from)
  if @loop_of.get(to) == number { @loops[number].verdict } else { none }
}

pub fn describe(node: Node) -> Text {
  if node.contents.fields.is_empty() { node.event } else { "{node.event} {node.contents}" }
}

// Names and values come from the scripts, so they may hold line breaks or terminal escapes.
pub fn add_line(edit output: Text, line: Str, notes: [Text]) {
  suffix = if notes.is_empty() { "" } else { "  [{notes.join("; ")}]" }
  output.add("{printf.replace_control_chars("{line}{suffix}")}\n")
}
