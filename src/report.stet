// Words a rehearsal or a sweep for the person who asked for it.
import unicode
import ./findings { Outcome, Verdict }
import ./ledger { Entry, Event, Ledger, Move, Side }
import ./rehearsal { Rehearsal }
import ./spans
import ./sweep { Fault, Sweep, Trial }
import ./workflow { Workflow }

table summary(verdict: Verdict) -> Str {
  :completed                       => "completed"
  :completed_with_undo_trouble     => "completed, but an optional part was NOT cleanly rolled back"
  :rolled_back_cleanly             => "failed, and was cleanly rolled back"
  :rolled_back_after_undo_failures => "failed, and was rolled back with errors"
  :not_fully_rolled_back           => "failed, and was NOT fully rolled back"
  :stuck                           => "is stuck, and will never finish"
}

table heading(outcome: Outcome) -> Str {
  :cannot_be_rehearsed => "Can't be rehearsed"
  :stuck               => "Stuck"
  :needs_a_person      => "Needs a person"
  :rolled_back_cleanly => "Cleanly rolled back"
  :completed           => "Completed"
}

table verb(side: Side, move: Move) -> Str {
  :forward | :started    => "started"
  :forward | :succeeded  => "succeeded"
  :forward | :failed     => "FAILED"
  :forward | :unanswered => "TIMED OUT"
  :undo    | :started    => "started to undo"
  :undo    | :succeeded  => "undid"
  :undo    | :failed     => "FAILED to undo"
  :undo    | :unanswered => "TIMED OUT undoing"
  _        | :tolerated  => "FAILED, but tolerated"
}

// The widths of a timeline's first two columns.
pub data Widths { time: Size = 0, name: Size = 0 }

// A report can be far larger than the rehearsal, since a long name widens every line. So it's
// printed a piece at a time, and a timeline's line is only worded when its turn comes.
pub type Piece = words(Text) | line(entry: Size, Widths)

// A sweep's report is printed in the same way, since it may repeat a long name for each trial.
pub type SweepPiece = words(Text) | trial(read Trial)

pub fn pieces(flow: Workflow, rehearsal: Rehearsal) -> List<Piece> {
  record = rehearsal.ledger
  var report = List<Piece>()
  add_timeline(edit report, "Timeline", flow, record, _ => true)
  add_timeline(edit report, "Undo steps taken", flow, record, event => {
    event is :step(:undo, move) and move != :started
  })

  report.push(:words(conclusion(flow, rehearsal)))
  report
}

// `first` is the rehearsal of the script as it is.
pub fn sweep_pieces(flow: Workflow, first: Rehearsal, swept: Sweep) -> List<SweepPiece> {
  var report: List<SweepPiece> = [:words("Without faults: {result_words(flow, first)}.\n\n")]
  for trials in swept.listed.chunks_by(trial => trial.outcome) {
    report.push(:words("{heading(trials[0].outcome)}\n"))
    for trial in trials { report.push(:trial(trial)) }
    report.push(:words("\n"))
  }

  if not swept.untried.is_empty() {
    report.push(:words(section("Not tried", swept.untried.join("\n"))))
  }

  clean = swept.listed.count(trial => trial.outcome.is_clean())
  report.push(:words("Result: {clean} clean, {swept.listed.size - clean} NOT clean.\n"))
  report
}

pub fn Piece.text(self, flow: Workflow, record: Ledger) -> Text {
  match self {
    :words(words) => words
    :line(at, widths) => timeline_line(flow, record.entries[at], widths)
  }
}

pub fn SweepPiece.text(self, flow: Workflow) -> Text {
  match self {
    :words(words) => words
    :trial(trial) => trial_line(flow, trial)
  }
}

// The line can be pasted into a script.
fn trial_line(flow: Workflow, trial: Trial) -> Text {
  var line = ""
  if trial.kept is some(fault) { line.add("  {script_line(flow, fault)}") }
  line.add("  {script_line(flow, trial.fault)}")
  if trial.first_left is some(node) { line.add("  # leaves {trial.left}, first {flow.name(node)}") }
  line + "\n"
}

fn script_line(flow: Workflow, fault: Fault) -> Text { "{fault.step(flow)}: {fault.answers()}" }

fn result_words(flow: Workflow, rehearsal: Rehearsal) -> Text {
  "{flow.name(workflow.root)} {summary(findings.verdict(rehearsal))}"
}

// Returns all that comes after the timelines, whose size doesn't depend on the retries.
fn conclusion(flow: Workflow, rehearsal: Rehearsal) -> Text {
  record = rehearsal.ledger
  left = findings.left_behind(rehearsal)
  var report = section("Left behind", leftovers(flow, record, left))
  report += section("Needs attention", concerns(flow, record, left))
  dropped = dropped_groups(flow, rehearsal)
  if not dropped.is_empty() { report += section("Completed without", dropped.join("\n")) }
  if not rehearsal.unreached.is_empty() {
    report += section("In the script, but never reached", rehearsal.unreached.join("\n"))
  }

  report + "Result: {result_words(flow, rehearsal)}.\n"
}

// Returns the outermost groups that a completed workflow rolled back along the way.
fn dropped_groups(flow: Workflow, rehearsal: Rehearsal) -> List<Text> {
  if rehearsal.ending != :completed { return [] }
  rehearsal.unwound.filter_map(node => {
    parent = try flow.nodes[node].parent
    if rehearsal.unwound.has(parent) { none } else { flow.name(node) }
  })
}

fn section(title: Str, body: Str) -> Text {
  var written = "{title}\n"
  for line in body.lines() { written.add("  {line}\n") }
  if body.is_empty() { written.add("  nothing\n") }
  written + "\n"
}

// Adds a section with a line for each entry whose event is wanted.
fn add_timeline(
  edit report: List<Piece>,
  title: Str,
  flow: Workflow,
  record: Ledger,
  is_wanted: fn(Event) -> Bool,
) {
  var shown = List<Size>(), widths = Widths {}
  for at, entry in record.entries {
    if not is_wanted(entry.event) { continue }
    shown.push(at)
    widths.time = max(widths.time, spans.text(entry.at).size)
    widths.name = max(widths.name, flow.subject(entry.node, entry.event).size)
  }

  if shown.is_empty() { return report.push(:words(section(title, ""))) }
  report.push(:words("{title}\n"))
  for at in shown { report.push(:line(at, widths)) }
  report.push(:words("\n"))
}

// Times and names are ASCII, so their sizes are their widths.
fn timeline_line(flow: Workflow, entry: Entry, widths: Widths) -> Text {
  time = spans.text(entry.at).pad_start(widths.time)
  name = flow.subject(entry.node, entry.event).pad_end(widths.name)
  "  {time}  {name}  {happening(flow, entry)}\n"
}

fn happening(flow: Workflow, entry: Entry) -> Text {
  detail = entry.detail.value
  :step(side, move) = entry.event else return detail

  var happened = "{verb(side, move)}"
  if side == :undo { happened.add(" {flow.name(entry.node)}") }
  if not detail.is_empty() { happened.add(" ({detail})") }
  happened
}

fn leftovers(flow: Workflow, record: Ledger, left: [Size]) -> Text {
  unicode.format_table(left.map(node => [flow.name(node), standing(flow, record, node)]), [])
}

// Says why an action that was left behind wasn't undone.
fn standing(flow: Workflow, record: Ledger, node: Size) -> Text {
  if record.latest_move(node, :forward) != :succeeded { return "may have happened" }

  match record.latest_move(node, :undo) {
    some(:failed) => "still in effect, since its undo failed"
    some(_) => "may or may not have been undone"
    none if flow.action(node).undo == :manually => "still in effect, and only a person can undo it"
    none => match record.blocker(node) {
      some(later) => "still in effect, held back by {flow.name(later)}"
      none => "still in effect, since the workflow is stuck"
    }
  }
}

// Lists the causes that a person has to deal with, latest action first.
fn concerns(flow: Workflow, record: Ledger, left: [Size]) -> Text {
  left_behind = Set.of(left)
  var written = ""
  for node in reverse 0..flow.nodes.size {
    if concern(flow, record, node, left_behind.has(node)) is some(line) { written.add("{line}\n") }
  }

  for node in undone_after_failures(record) {
    written.add("{flow.step(node, :undo).name} failed before it succeeded. ")
    written.add("Check that {flow.name(node)} was undone properly.\n")
  }

  if left.size > 1 {
    written.add("Work through what's left behind in the order listed.\n")
  }

  written
}

fn undone_after_failures(record: Ledger) -> Set<Size> {
  var nodes = Set<Size>()
  for entry in record.entries {
    if entry.event == :step(:undo, :failed) and not record.is_in_effect(entry.node) {
      nodes.add(entry.node)
    }
  }

  nodes
}

fn concern(flow: Workflow, record: Ledger, node: Size, is_left: Bool) -> Text? {
  :action(action) = flow.nodes[node].kind else return none
  name = action.forward.name
  done = record.latest_move(node, :forward)
  if done == :started or (done == :unanswered and is_left) {
    return "{name} never answered. Find out whether it happened."
  }

  if not is_left { return none }

  match action.undo {
    :nothing => none
    :manually => "{name} has no undo step. Undo it by hand."
    :step(undo) => match try record.latest_move(node, :undo) {
      :started | :unanswered => "{undo.name} never answered. Find out whether {name} was undone."
      :failed => "{undo.name} failed. Undo {name} by hand."
      :succeeded => none
      :tolerated => panic("the ledger never tolerates an undo step's failure")
    }
  }
}
