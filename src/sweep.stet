// Rehearses a script again with a fault added to each step in turn, to find those that end badly.
part proofs/sweep

import ./engine
import ./findings { Outcome }
import ./ledger { Side }
import ./rehearsal { Rehearsal }
import ./script { Script }
import ./workflow { Workflow }

// A step fails or hangs at every attempt, or it fails this many times and then succeeds.
pub type Kind = fail | hang | recover(failures: Size)

pub table Choice | kinds: List<Kind> {
  fail           | [:fail]
  hang           | [:hang]
  both           | [:fail, :hang]
}

// How one of an action's two steps answers in a trial.
pub data Fault { node: Size, side: Side, kind: Kind }

pub data Trial {
  kept: Fault?,  // the action's fault, in a trial that builds on another
  fault: Fault,
  outcome: Outcome,
  left: Size = 0,            // how many actions it leaves behind
  first_left: Size? = none,  // the one that its own report would list first
}

pub data Sweep {
  outcome: Outcome,     // the worst among the first rehearsal and the trials
  listed: List<Trial>,  // in the report's order
  untried: List<Text>,  // the steps that got no fault
}

// What the command line asks for.
pub data Plan { choice: Choice, tries_undos: Bool }

type Sweeper {
  flow: read Workflow,
  script: read Script,
  plan: Plan,
  outcome: Outcome,
  action_trials: List<Trial> = [],
  undo_trials: Map<Fault, Trial> = Map(),  // just the worst so far for each fault
}
  claim every fault, trial in @undo_trials { trial.fault == fault }

// The exit code of a rehearsal by itself.
spec fn code_of(rehearsal: Rehearsal) -> Int {
  if rehearsal.ending == :stuck or not findings.is_tidy(rehearsal) { return 3 }
  if rehearsal.ending == :completed { 0 } else { 1 }
}

// Whether this is the highest of `least` and the codes of the rehearsals that have been made, where
// one that was refused counts as 3.
spec fn is_highest(code: Int, least: Int) -> Bool {
  code >= least
    and (every engine.rehearse returned rehearsal { code >= code_of(rehearsal) })
    and (code == 3 or not engine.rehearse failed _)
    and (code == least
      or (code == 3 and engine.rehearse failed _)
      or any engine.rehearse returned rehearsal { code == code_of(rehearsal) })
}

spec fn harm(outcome: Outcome) -> Int {
  match outcome {
    :completed => 0
    :rolled_back_cleanly => 1
    :needs_a_person => 2
    :stuck => 3
    :cannot_be_rehearsed => 4
  }
}

// Whether a line for `listed` accounts for the trial: it's the same one, or it has the same fault
// of the same undo step and is at least as bad.
spec fn stands_for(listed: Trial, trial: Trial) -> Bool {
  if trial.fault.side == :forward { return listed == trial }
  listed.fault == trial.fault
    and (harm(listed.outcome), listed.left) >= (harm(trial.outcome), trial.left)
}

// `first` is the rehearsal of the script as it is.
pub fn run(flow: Workflow, script: Script, first: Rehearsal, plan: Plan) -> Sweep {
  claim is_highest(result.outcome.exit_code, code_of(first))

  // It hides nothing.
  claim every run_trial returned made {
    any line in result.listed { stands_for(line, made.0) }
  }

  var sweeper = Sweeper { flow, script, plan, outcome: findings.outcome(findings.verdict(first)) }
  sweeper.try_undos(none, first)
  for fault in sweeper.faults_to_try(first, :forward) {
    invariant every run_trial returned made { sweeper.shows(made.0) }

    sweeper.try_action(fault)
  }

  var listed = sweeper.action_trials + sweeper.undo_trials.values()
  listed.sort_with((a, b) => a.is_listed_before(b))
  Sweep { outcome: sweeper.outcome, untried: untried(flow, plan, listed), listed }
}

// Makes the trial of an action's step, and all that are built on it.
fn Sweeper.try_action(edit self, fault: Fault) {
  claim is_highest(@outcome.exit_code, (old @outcome).exit_code)
  claim @hides_nothing(old self)

  base = @try_fault(none, fault) else return
  @try_undos(fault, base)

  recovery = fault.recovery(base) else return
  if @try_fault(none, recovery) is some(recovered) { @try_undos(recovery, recovered) }
}

// If a step was retried in its `fail` trial, returns the fault in which the last attempt succeeds.
fn Fault.recovery(self, rehearsal: Rehearsal) -> Fault? {
  if @kind != :fail { return none }
  attempts = rehearsal.ledger.entries.count(
    entry => entry.node == @node and entry.event == :step(@side, :started)
  )
  if attempts > 1 { Fault { ..self, kind: :recover(attempts - 1) } } else { none }
}

fn Sweeper.try_undos(edit self, kept: Fault?, base: Rehearsal) {
  claim is_highest(@outcome.exit_code, (old @outcome).exit_code)
  claim @hides_nothing(old self)

  if not @plan.tries_undos { return }
  for fault in @faults_to_try(base, :undo) { _ = @try_fault(kept, fault) }
}

// Returns a fault of each kind for each step on this side that started, unless the script names it.
fn Sweeper.faults_to_try(self, base: Rehearsal, side: Side) -> List<Fault> {
  var faults = List<Fault>()
  for node in 0..@flow.nodes.size {
    has_started = base.ledger.latest_move(node, side) is not none
    if not has_started or @script.names(@flow.step(node, side).name) { continue }
    for kind in @plan.choice.kinds { faults.push(Fault { node, side, kind }) }
  }

  faults
}

// Makes a trial and notes it. Returns its rehearsal, or none if that's refused.
fn Sweeper.try_fault(edit self, kept: Fault?, fault: Fault) -> Rehearsal? {
  claim is_highest(@outcome.exit_code, (old @outcome).exit_code)
  claim @hides_nothing(old self)

  (trial, rehearsal) = run_trial(@flow, @script, kept, fault)
  @add(trial)
  rehearsal
}

fn Sweeper.add(edit self, trial: Trial) {
  if trial.outcome.is_worse_than(@outcome) { @outcome = trial.outcome }
  if trial.fault.side == :forward { return @action_trials.push(trial) }

  edit worst = @undo_trials.get_or_insert(trial.fault, trial)
  if trial.is_listed_before(worst) { worst = trial }
}

// A rehearsal uses up its script's answers, so each trial takes a copy.
fn run_trial(
  flow: Workflow,
  take script: Script,
  kept: Fault?,
  fault: Fault,
) -> (Trial, Rehearsal?) {
  // A trial tells the truth about its one rehearsal.
  claim engine.rehearse.calls.size == 1
  claim result.0.kept == kept and result.0.fault == fault
  claim (result.0.outcome == :cannot_be_rehearsed) == engine.rehearse failed _
  claim every engine.rehearse returned rehearsal {
    result.0.outcome.exit_code == code_of(rehearsal)
      and (result.0.outcome == :stuck) == (rehearsal.ending == :stuck)
      and result.0.left == findings.left_behind(rehearsal).size
      and result.0.first_left == findings.left_behind(rehearsal).first()
  }

  if kept is some(earlier) { earlier.add_to(edit script, flow) }
  fault.add_to(edit script, flow)
  rehearsal = engine.rehearse(flow, script) catch _ {
    return (Trial { kept, fault, outcome: :cannot_be_rehearsed }, none)
  }

  left = findings.left_behind(rehearsal)
  outcome = findings.outcome(findings.verdict(rehearsal))
  (Trial { kept, fault, outcome, left: left.size, first_left: left.first() }, rehearsal)
}

pub fn Fault.step(self, flow: Workflow) -> Str { flow.step(@node, @side).name }

// The report prints these same words, which is why its lines can be pasted into a script.
pub fn Fault.answers(self) -> Text {
  match @kind {
    :fail => "fail"
    :hang => "hang"
    :recover(1) => "fail, ok"
    :recover(failures) => "fail times {failures}, ok"
  }
}

fn Fault.add_to(self, edit script: Script, flow: Workflow) {
  script.add(@step(flow), @answers()) catch _ { panic("a fault's answers are valid in a script") }
}

table rank(kind: Kind) -> Int {
  :fail       => 0
  :hang       => 1
  :recover(_) => 2
}

// Steps go in the order written, and each one's faults by their rank.
fn Fault.is_listed_before(self, other: Fault) -> Bool {
  if @node != other.node { return @node < other.node }
  if @side != other.side { return @side == :forward }
  rank(@kind) < rank(other.kind)
}

// The worst trial comes first, and of those that are as bad, the one with the fewest faults.
fn Trial.is_listed_before(self, other: Trial) -> Bool {
  if @outcome != other.outcome { return @outcome.is_worse_than(other.outcome) }
  if @left != other.left { return @left > other.left }

  match (@kept, other.kept) {
    (none, some(_)) => true
    (some(_), none) => false
    (some(kept), some(other_kept)) if kept != other_kept => kept.is_listed_before(other_kept)
    else => @fault.is_listed_before(other.fault)
  }
}

// Each step that got a fault has a listed trial in which that's the last fault.
fn untried(flow: Workflow, plan: Plan, listed: [Trial]) -> List<Text> {
  tried = Set.of(listed.map(trial => (trial.fault.node, trial.fault.side)))
  var steps = List<Text>()
  for at, node in flow.nodes {
    :action(action) = node.kind else continue
    if not tried.has((at, :forward)) { steps.push(action.forward.name) }
    if plan.tries_undos and action.undo is :step(undo) and not tried.has((at, :undo)) {
      steps.push(undo.name)
    }
  }

  steps
}
