// Judges a rehearsal by what its ledger says happened.
import ./ledger { Entry, Ledger }
import ./rehearsal { Rehearsal }
import ./workflow { Workflow }

pub type Verdict =
  | completed
  | completed_with_undo_trouble  // An optional group failed, and wasn't cleanly rolled back.
  | rolled_back_cleanly
  | rolled_back_after_undo_failures
  | not_fully_rolled_back
  | stuck

// What a verdict comes to. Only a sweep's trial can have the first of these.
pub table Outcome     | severity: Int | exit_code: u8 {
  cannot_be_rehearsed | 4             | 3
  stuck               | 3             | 3
  needs_a_person      | 2             | 3
  rolled_back_cleanly | 1             | 1
  completed           | 0             | 0
}

pub fn Outcome.is_worse_than(self, other: Outcome) -> Bool { @severity > other.severity }
pub fn Outcome.is_clean(self) -> Bool { self is :rolled_back_cleanly | :completed }

pub table outcome(verdict: Verdict) -> Outcome {
  :completed                       => :completed
  :completed_with_undo_trouble     => :needs_a_person
  :rolled_back_cleanly             => :rolled_back_cleanly
  :rolled_back_after_undo_failures => :needs_a_person
  :not_fully_rolled_back           => :needs_a_person
  :stuck                           => :stuck
}

spec fn has_undo_failure(entries: [Entry]) -> Bool {
  any entry in entries {
    entry.event == :step(:undo, :failed) or entry.event == :step(:undo, :unanswered)
  }
}

spec fn has_nothing_left(record: Ledger) -> Bool {
  every at in 0..record.entries.size {
    ledger.leaves_nothing(record.roles, record.entries, at, record.entries.size)
  }
}

// Whether the action isn't meant to stay, and yet is or may be in effect.
pub spec fn is_leftover(rehearsal: Rehearsal, node: Size) -> Bool {
  (rehearsal.ending != :completed or rehearsal.unwound.has(node))
    and ledger.has_effect(rehearsal.ledger.roles, rehearsal.ledger.entries, node)
}

// Whether no undo step failed or went unanswered, and nothing was left behind.
pub spec fn is_tidy(rehearsal: Rehearsal) -> Bool {
  not has_undo_failure(rehearsal.ledger.entries)
    and every node in 0..rehearsal.ledger.roles.size { not is_leftover(rehearsal, node) }
}

// Returns the actions that should have been undone and weren't. They're latest first, which is a
// safe order to undo them in.
pub fn left_behind(rehearsal: Rehearsal) -> List<Size> {
  // Unless it's meant to stay, each attempt at an action has failed, was undone or is listed.
  claim every at, entry in rehearsal.ledger.entries {
    (rehearsal.ending == :completed and not rehearsal.unwound.has(entry.node))
      or ledger.leaves_nothing(
        rehearsal.ledger.roles, rehearsal.ledger.entries, at, rehearsal.ledger.entries.size,
      )
      or result.has(entry.node)
  }

  // Nothing else is listed, so nobody is asked to undo what never ran, failed or was undone.
  claim every node in result { is_leftover(rehearsal, node) }

  // Each is listed once, and before any that was written above it.
  claim every at, node in result {
    every above in result[at + 1..] { above < node }
  }

  var left = List<Size>()
  for node in reverse 0..rehearsal.ledger.roles.size {
    invariant every later in node..rehearsal.ledger.roles.size {
      if is_left_behind(rehearsal, later) { left.has(later) }
    }

    invariant every listed in left { listed >= node and is_leftover(rehearsal, listed) }

    if is_left_behind(rehearsal, node) { left.push(node) }
  }

  left
}

fn is_left_behind(rehearsal: Rehearsal, node: Size) -> Bool {
  is_unwanted = rehearsal.ending != :completed or rehearsal.unwound.has(node)
  is_unwanted and rehearsal.ledger.is_in_effect(node)
}

pub fn verdict(rehearsal: Rehearsal) -> Verdict {
  // After any attempt at an undo step has failed, the result is never a clean one.
  claim if has_undo_failure(rehearsal.ledger.entries) {
    result is not :rolled_back_cleanly | :completed
  }

  // A rollback is never said to have undone everything if an action is, or may be, still in effect.
  claim if result is :rolled_back_cleanly | :rolled_back_after_undo_failures {
    rehearsal.ending == :rolled_back and has_nothing_left(rehearsal.ledger)
  }

  // The verdict says how the workflow ended.
  claim (result is :completed | :completed_with_undo_trouble) == (rehearsal.ending == :completed)
  claim (result == :stuck) == (rehearsal.ending == :stuck)

  // It's a clean one whenever it can be, and says that a rollback fell short only if it did.
  claim (result is :completed | :rolled_back_cleanly)
    == (rehearsal.ending != :stuck and is_tidy(rehearsal))
  claim (result == :not_fully_rolled_back)
    == (rehearsal.ending == :rolled_back and not has_nothing_left(rehearsal.ledger))

  is_anything_left = not left_behind(rehearsal).is_empty()
  has_undo_failed =
    rehearsal.ledger.entries.any(entry => entry.event is :step(:undo, :failed | :unanswered))

  match rehearsal.ending {
    :completed if is_anything_left or has_undo_failed => :completed_with_undo_trouble
    :completed => :completed
    :rolled_back if is_anything_left => :not_fully_rolled_back
    :rolled_back if has_undo_failed => :rolled_back_after_undo_failures
    :rolled_back => :rolled_back_cleanly
    :stuck => :stuck
  }
}

// A person who works down the list never undoes an action while one that followed from it is still
// waiting further down.
pub proof fn listed_in_a_safe_order(flow: Workflow, rehearsal: Rehearsal) {
  require workflow.describes(rehearsal.ledger.roles, flow.nodes)
  claim if left_behind(rehearsal) returns left {
    every at, node in left {
      workflow.has_undo(flow.nodes, node)
        and every waiting in left[at + 1..] { not workflow.follows(flow.nodes, waiting, node) }
    }
  }
}
