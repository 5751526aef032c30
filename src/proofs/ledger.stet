part of ledger

spec fn latest_of(latest: [Latest], node: Int, side: Side) -> Move? {
  both = try latest.get(node)
  if side == :forward { both.forward } else { both.undo }
}

spec fn has_unfailed_attempt(entries: [Entry], node: Int) -> Bool {
  any at, entry in entries {
    says(entry, node, :forward, :started) and not has_failed(entries, at, entries.size, node)
  }
}

// Ties each step's latest move to the entries, so that the rules needn't search them.
spec fn is_summary(latest: [Latest], entries: [Entry]) -> Bool {
  (every at, entry in entries {
    if entry.event is :step(side, move) {
      now = latest_of(latest, entry.node, side)
      now is not none
        and (if move is :succeeded | :tolerated | :unanswered { now == move })
        and (if move == :started and now == :failed {
          happened(entries, at, entries.size, entry.node, side, :failed)
        })
        and (if move == :started and now == :tolerated {
          happened(entries, at, entries.size, entry.node, side, :tolerated)
        })
    }
  })
    and every node, both in latest {
      (if both.forward == :succeeded {
        happened(entries, 0, entries.size, node, :forward, :succeeded)
      })
        and (if both.undo == :succeeded {
          happened(entries, 0, entries.size, node, :undo, :succeeded)
        })
        and (if both.undo is not none { both.forward == :succeeded })
        and (if both.forward is some(:started | :succeeded | :unanswered) {
          has_unfailed_attempt(entries, node)
        })
    }
}
