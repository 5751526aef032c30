// The record of a rehearsal, and the rules about what may be added to it.
//
// A step only starts if the ledger accepts its entry. So the claims here hold for every timeline,
// whatever the code that schedules the steps does.
part proofs/ledger

// An action has two steps: the one that does it, and the one that undoes it.
pub type Side = forward | undo

// A step that fails is taken to have had no effect. Nobody knows whether an unanswered one had any.
// A tolerated failure had no effect either, but the step isn't tried again.
pub type Move = started | succeeded | failed | tolerated | unanswered

pub type Event = step(Side, Move) | remark

// `at` is in milliseconds. `node` is the position of an action or a group in the workflow's text.
pub data Entry { at: Int, node: Size, event: Event, detail: Frozen<Text> = Frozen.of("") }

// What the rules need to know about a node. `rank` is the position that it would have if the
// branches of every parallel group were written in the opposite order.
pub data Role { rank: Int, needs_undo: Bool }

// The latest move of each of a node's steps.
data Latest { forward: Move? = none, undo: Move? = none }

pub type Ledger {
  pub readonly roles: List<Role>,
  pub readonly entries: List<Entry>,
  latest: List<Latest>,
}
  claim @latest.size == @roles.size
  claim every entry in @entries { entry.node < @roles.size }
  claim is_summary(@latest, @entries)

  // Only an action that completed is undone.
  claim every at, entry in @entries {
    if entry.event is :step(:undo, _) {
      happened(@entries, 0, at, entry.node, :forward, :succeeded)
    }
  }

  // Once a step has succeeded, gone unanswered or had its failure tolerated, it never moves again.
  // So a retry doesn't repeat a success, and no action is undone twice.
  claim every at, entry in @entries {
    if entry.event is :step(side, _) {
      not happened(@entries, 0, at, entry.node, side, :succeeded)
        and not happened(@entries, 0, at, entry.node, side, :unanswered)
        and not happened(@entries, 0, at, entry.node, side, :tolerated)
    }
  }

  // No undo step's failure is tolerated. Nor does an undo step ever run for an action whose failure
  // was, since it would remove what was there before the workflow.
  claim every entry in @entries {
    if entry.event is :step(:undo, move) {
      move != :tolerated
        and not happened(@entries, 0, @entries.size, entry.node, :forward, :tolerated)
    }
  }

  // A step only starts again after its earlier attempt has failed.
  claim every again, entry in @entries {
    every first in 0..again {
      if entry.event is :step(side, :started)
          and says(@entries[first], entry.node, side, :started) {
        happened(@entries, first, again, entry.node, side, :failed)
      }
    }
  }

  // When an undo starts, every attempt at an action that followed has failed or been undone.
  claim every at, entry in @entries {
    every earlier in 0..at {
      if entry.event == :step(:undo, :started)
          and @entries[earlier].node > entry.node
          and @roles[@entries[earlier].node].rank > @roles[entry.node].rank {
        leaves_nothing(@roles, @entries, earlier, at)
      }
    }
  }

spec fn says(entry: Entry, node: Int, side: Side, move: Move) -> Bool {
  entry.node == node and entry.event == :step(side, move)
}

// Whether one of the entries in `from..to` records this move.
pub spec fn happened(
  entries: [Entry],
  from: Int,
  to: Int,
  node: Int,
  side: Side,
  move: Move,
) -> Bool {
  any at, entry in entries { from <= at < to and says(entry, node, side, move) }
}

// Whether one of the entries in `from..to` says that the action failed, tolerated or not.
pub spec fn has_failed(entries: [Entry], from: Int, to: Int, node: Int) -> Bool {
  happened(entries, from, to, node, :forward, :failed)
    or happened(entries, from, to, node, :forward, :tolerated)
}

// If the entry at `at` starts an action that needs undoing, then before `to` that attempt
// has failed, or the action has been undone.
pub spec fn leaves_nothing(roles: [Role], entries: [Entry], at: Int, to: Int) -> Bool {
  entry = entries.get(at) else return true
  role = roles.get(entry.node) else return false
  entry.event != :step(:forward, :started)
    or not role.needs_undo
    or has_failed(entries, at, to, entry.node)
    or happened(entries, 0, to, entry.node, :undo, :succeeded)
}

// Whether some attempt at an action that needs undoing has neither failed nor been undone.
pub spec fn has_effect(roles: [Role], entries: [Entry], node: Int) -> Bool {
  any at, entry in entries {
    entry.node == node and not leaves_nothing(roles, entries, at, entries.size)
  }
}

pub fn Ledger.new(take roles: List<Role>) -> Ledger {
  Ledger { latest: List.filled(roles.size, Latest {}), roles, entries: [] }
}

pub fn Ledger.latest_move(self, node: Size, side: Side) -> Move? {
  match side {
    :forward => @latest[node].forward
    :undo => @latest[node].undo
  }
}

// Whether the action has, or may have, an effect that hasn't been undone.
pub fn Ledger.is_in_effect(self, node: Size) -> Bool {
  claim result == has_effect(@roles, @entries, node)

  latest = @latest[node]
  @roles[node].needs_undo
    and latest.forward is some(:started | :succeeded | :unanswered)
    and latest.undo != :succeeded
}

// Returns the first action that follows from this one and is still in effect. One node follows from
// another if it comes later whichever way round the parallel branches are written.
pub fn Ledger.blocker(self, node: Size) -> Size? {
  claim (result is none) == every later in node + 1..@roles.size {
    not (@roles[later].rank > @roles[node].rank and @is_in_effect(later))
  }

  rank = @roles[node].rank
  for later in node + 1..@roles.size {
    if @roles[later].rank > rank and @is_in_effect(later) { return later }
  }

  none
}

fn Ledger.allows(self, node: Size, side: Side, move: Move) -> Bool {
  latest = @latest_move(node, side)
  if side == :undo and move == :tolerated { return false }
  if move != :started { return latest == :started }
  if latest is not none and latest != :failed { return false }

  match side {
    :forward => true
    :undo => @latest[node].forward == :succeeded and @blocker(node) is none
  }
}

// Adds the entry and returns true, unless it would break a rule.
pub fn Ledger.record(edit self, take entry: Entry) -> Bool {
  require entry.node < @roles.size
  claim @entries == if result { old @entries + [old entry] } else { old @entries }
  claim @roles == old @roles

  if entry.event is :step(side, move) {
    if not @allows(entry.node, side, move) { return false }
    match side {
      :forward => @latest[entry.node].forward = move
      :undo => @latest[entry.node].undo = move
    }
  }

  @entries.push(entry)
  true
}
