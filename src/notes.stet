// Words the notes that say when an announcement is made, and how often.
import ./cascades { Cascade, Link, Run }
import ./loops { Verdict }
import ./scripts { Branch, Split, Step, Way }

// The verdict is on the loop that the announcement is part of.
pub fn circumstances(
  cascade: Cascade,
  run: Run,
  link: Link,
  verdict: Verdict? = none,
) -> List<Text> {
  approach = Approach(cascade.subscriptions[run.subscription].steps, run, link.at)
  rows = approach.rows()
  shows_guards = verdict is some(:guarded | :endless_as_followed)
  var needs = approach.lookups()
  needs.retain(lookup => not rows.any(row => stands_for(row, lookup, shows_guards)))
  needs = needs + approach.tests() + rows
  needs.sort_by(need => need.at)

  // Each round of a loop that's written out tests the same words again.
  var notes = Set.of(needs.map(need => copy need.note)).keys()
  match link.announcement.times {
    some(1) => {}
    some(times) => notes.push("{times} times")
    none => notes.push("any number of times")
  }

  notes
}

// Something that has to hold by step `at`, or else the announcement is out of reach.
type Need { at: Size, branch: read Branch, note: Text }

// A row's own note stands for the lookups before it. Where a loop's guards are shown, it only
// stands for a lookup of the key whose value it gives.
fn stands_for(row: Need, lookup: Need, shows_guards: Bool) -> Bool {
  not shows_guards
    or (row.branch.condition is :compared(key, _, _)
      and lookup.branch.condition is :compared(looked_up, _, _)
      and key == looked_up)
}

// The ways through a run that get to its step `goal`.
type Approach {
  steps: [Step],
  run: read Run,
  goal: Size,
  leads_there: List<Bool>,  // For each step up to the goal.
}

fn Approach.new(steps: [Step], run: Run, goal: Size) -> Approach {
  var approach = Approach { steps, run, goal, leads_there: List.filled(goal + 1, true) }
  for at in reverse 0..goal {
    approach.leads_there[at] = match run.moves[at] {
      :next | :announce(_, _) | :unnamed => approach.leads_from(at + 1)
      :jump(to) => approach.leads_from(to)
      :fork(to) => approach.leads_from(at + 1) or approach.leads_from(to)
    }
  }

  approach
}

fn Approach.leads_from(self, at: Size) -> Bool { at <= @goal and @leads_there[at] }

// Returns the branch at this step, if it's unsettled and may lead to the goal.
fn Approach.fork_at(self, at: Size) -> read Branch? {
  if @run.moves[at] is :fork(_) and @leads_there[at] and @steps[at] is :branch(branch) {
    branch
  } else {
    none
  }
}

// Returns the ordinary tests that only lead to the goal by one of their sides.
fn Approach.tests(self) -> List<Need> {
  var needs = List<Need>()
  for at in 0..@goal {
    branch = @fork_at(at) else continue
    if_true = @leads_from(at + 1)
    if branch.role is :test and if_true != @leads_from(branch.otherwise) {
      needs.push(Need {
        at,
        branch,
        note: "{if if_true { "if" } else { "unless" }} {branch.source}",
      })
    }
  }

  needs
}

// Returns the rows that every way to the goal picks.
fn Approach.rows(self) -> List<Need> {
  var needs = List<Need>()
  var skipped_to = 0  // Some way to the goal skips the steps before this one.
  for at, move in @run.moves[..@goal] {
    (:jump(to) | :fork(to)) = move else continue
    is_on_every_way = skipped_to <= at
    if @leads_from(to) { skipped_to = max(skipped_to, to) }
    is_picked = is_on_every_way and skipped_to <= at + 1 and @leads_from(at + 1)
    if is_picked and @fork_at(at) is some(branch) and branch.role is :row(split) {
      // The only way through a lookup is no condition on what follows it.
      if split is some(lookup) and lookup.ways.size == 1 and lookup.end <= @goal { continue }
      needs.push(Need { at, branch, note: "if {branch.source}" })
    }
  }

  needs
}

// Returns the lookups that end before the goal, and that only get to it by some of their ways.
fn Approach.lookups(self) -> List<Need> {
  var needs = List<Need>()
  for at in 0..@goal {
    branch = @fork_at(at) else continue
    if branch.role is :row(some(split)) and split.end <= @goal {
      passing = split.ways.filter(way => @gets_past(way))
      if 0 < passing.size < split.ways.size {
        needs.push(Need { at: split.end, branch, note: "if {takes_one_of(split, passing)}" })
      }
    }
  }

  needs
}

// Whether a way leads to the goal even where its key turns out to be missing.
fn Approach.gets_past(self, way: Way) -> Bool {
  @leads_there[way.at + 1] and way.failures.all(at => @run.moves[at] is :next or @leads_there[at])
}

// Says that a lookup's key takes one of these ways.
fn takes_one_of(split: Split, ways: [Way]) -> Text {
  rows = ways.filter_map(way => way.row)
  if rows.size == ways.size {
    if rows is [only] { return "{split.key} == {split.keys[only]}" }
    return "{split.key} in {listed(split, rows)}"
  }

  taken = Set.of(rows)
  var others = List<Size>()
  for row in 0..split.keys.size {
    if not taken.has(row) { others.push(row) }
  }

  "{split.key} not in {listed(split, others)}"
}

fn listed(split: Split, rows: [Size]) -> Text {
  if rows.size == split.keys.size { return split.table_name }
  "[{rows.map(row => copy split.keys[row]).join(", ")}]"
}
