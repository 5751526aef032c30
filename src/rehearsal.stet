// A finished rehearsal, and the check that its ledger bears out the ending that the engine gave it.
import ./ledger { Ledger }
import ./workflow { Workflow, root }

// A workflow is stuck if it's still waiting for a step that will never answer.
pub type Ending = completed | rolled_back | stuck

pub data Rehearsal {
  ledger: Ledger,
  ending: Ending,
  unwound: Set<Size>,     // the nodes that a rollback went through, whether or not it undid them
  unreached: List<Text>,  // the steps in the script that were never attempted
}

// The verdict rests on `ending` and `unwound`, which the ledger has no say in. This checks them
// against it, so that a slip in scheduling can't pass for a workflow that completed.
pub fn Rehearsal.is_borne_out(self, flow: Workflow) -> Bool {
  var is_waiting = false, is_settled = true
  for node in 0..flow.nodes.size {
    moves = [@ledger.latest_move(node, :forward), @ledger.latest_move(node, :undo)]
    if moves.has(:started) { is_waiting = true }
    if not @is_settled(flow, node) { is_settled = false }
  }

  match @ending {
    :completed => not is_waiting and is_settled and not @unwound.has(root)
    :rolled_back => not is_waiting and is_settled and @unwound.has(root)
    :stuck => is_waiting
  }
}

// A rollback takes in all of the workflow or of an optional group. Any other action has succeeded
// or had its failure tolerated, and nothing has tried to undo it.
fn Rehearsal.is_settled(self, flow: Workflow, node: Size) -> Bool {
  if flow.nodes[node].parent is some(parent) and @unwound.has(parent) { return @unwound.has(node) }
  if @unwound.has(node) { return flow.rolls_itself_back(node) }

  flow.nodes[node].kind is :group(_)
    or (@ledger.latest_move(node, :forward) is some(:succeeded | :tolerated)
      and @ledger.latest_move(node, :undo) is none)
}
