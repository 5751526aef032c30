// Rehearses a script again with a fault added to each step in turn, to find those that end badly.
import ./engine { Rehearsal }
import ./findings { Outcome }
import ./ledger { Side }
import ./script { Script }
import ./workflow { Workflow }

pub type Kind = fail | hang

pub table Choice | kinds: List<Kind> {
  fail           | [:fail]
  hang           | [:hang]
  both           | [:fail, :hang]
}

// One of an action's two steps gives this answer to every attempt.
pub data Fault { node: Size, side: Side, kind: Kind }

// `first_left` is the action that a rehearsal's own report would list first as left behind.
pub data Trial { fault: Fault, outcome: Outcome, left: Size = 0, first_left: Size? = none }

pub data Sweep {
  outcome: Outcome,     // the worst among the first rehearsal and the trials
  listed: List<Trial>,  // in the report's order
  untried: List<Text>,  // the steps that got no fault
}

// `first` is the rehearsal of the script as it is.
pub fn run(flow: Workflow, answers: Script, first: Rehearsal, choice: Choice) -> Sweep {
  var listed = List<Trial>(), outcome = findings.outcome(findings.verdict(first))
  for fault in faults_to_try(flow, answers, first, choice) {
    trial = run_trial(flow, copy answers, fault)
    listed.push(trial)
    if Int(trial.outcome) < Int(outcome) { outcome = trial.outcome }
  }

  listed.sort_by(trial => trial.place())
  Sweep { outcome, untried: untried(flow, listed), listed }
}

// Returns a fault of each kind for each step that started, unless the script names it.
fn faults_to_try(
  flow: Workflow,
  answers: Script,
  rehearsal: Rehearsal,
  choice: Choice,
) -> List<Fault> {
  side = Side.forward
  var faults = List<Fault>()
  for node in 0..flow.nodes.size {
    has_started = rehearsal.ledger.latest_move(node, side) is not none
    if not has_started or answers.names(flow.step(node, side).name) { continue }
    for kind in choice.kinds { faults.push(Fault { node, side, kind }) }
  }

  faults
}

fn run_trial(flow: Workflow, take answers: Script, fault: Fault) -> Trial {
  answers.add(fault.step(flow), if fault.kind == :fail { :fail("") } else { :hang })
  rehearsal = engine.rehearse(flow, answers) catch _ {
    return Trial { fault, outcome: :cannot_be_rehearsed }
  }

  left = findings.left_behind(rehearsal)
  outcome = findings.outcome(findings.verdict(rehearsal))
  Trial { fault, outcome, left: left.size, first_left: left.first() }
}

pub fn Fault.step(self, flow: Workflow) -> Str { flow.step(@node, @side).name }

// Steps go in the order written, and `fail` before `hang`.
fn Fault.place(self) -> (Size, Int, Int) { (@node, Int(@side), Int(@kind)) }

// The report lists trials by this key, so the worst has the lowest.
fn Trial.place(self) -> (Int, Int, (Size, Int, Int)) { (Int(@outcome), -@left, @fault.place()) }

fn untried(flow: Workflow, listed: [Trial]) -> List<Text> {
  tried = Set.of(listed.map(trial => trial.fault.node))
  var steps = List<Text>()
  for at, node in flow.nodes {
    if node.kind is :action(action) and not tried.has(at) { steps.push(action.forward.name) }
  }

  steps
}
