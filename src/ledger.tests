// Action 0, then 1 and 2 side by side, and then 3, which has nothing to undo.
fn diamond() -> Ledger {
  Ledger([
    Role { rank: 0, needs_undo: true },
    Role { rank: 2, needs_undo: true },
    Role { rank: 1, needs_undo: true },
    Role { rank: 3, needs_undo: false },
  ])
}

fn Ledger.accepts(edit self, node: Size, side: Side, move: Move) -> Bool {
  @record(Entry { at: 0, node, event: :step(side, move) })
}

fn Ledger.attempt(edit self, node: Size, side: Side, ending: Move) -> Bool {
  @accepts(node, side, :started) and @accepts(node, side, ending)
}

test "a step is only tried again after it has failed" {
  var ledger = diamond()
  ending = each(Move.succeeded, Move.failed, Move.tolerated, Move.unanswered)
  expect ledger.accepts(0, :forward, :started)
  expect not ledger.accepts(0, :forward, :started)
  expect ledger.accepts(0, :forward, ending)
  expect ledger.accepts(0, :forward, :started) == (ending == :failed)
}

test "only a completed action is undone, and only once" {
  var ledger = diamond()
  ending = each(Move.succeeded, Move.failed, Move.tolerated, Move.unanswered)
  expect not ledger.accepts(0, :undo, :started)
  expect ledger.attempt(0, :forward, ending)
  expect ledger.attempt(0, :undo, :succeeded) == (ending == :succeeded)
  expect not ledger.accepts(0, :undo, :started)
}

test "an undo waits for the actions that followed, but not for those beside it" {
  var ledger = diamond()
  for node in 0..4 { expect ledger.attempt(node, :forward, :succeeded) }

  expect not ledger.accepts(0, :undo, :started)
  expect ledger.attempt(1, :undo, :succeeded)
  expect ledger.attempt(2, :undo, :failed)
  expect ledger.blocker(0) == 2
  expect ledger.attempt(2, :undo, :succeeded)
  expect ledger.attempt(0, :undo, :succeeded)
}

test "an action that may have happened holds back the ones before it" {
  var ledger = diamond()
  expect ledger.attempt(0, :forward, :succeeded)
  expect ledger.attempt(1, :forward, :unanswered)
  expect not ledger.accepts(0, :undo, :started)
}

test "an action whose failure was tolerated isn't in effect, and holds nothing back" {
  var ledger = diamond()
  expect ledger.attempt(0, :forward, :succeeded)
  expect ledger.attempt(1, :forward, :failed) and ledger.attempt(1, :forward, :tolerated)
  expect not ledger.is_in_effect(1)
  expect ledger.accepts(0, :undo, :started)
}

test "an undo step's failure is never tolerated" {
  var ledger = diamond()
  expect ledger.attempt(0, :forward, :succeeded) and ledger.accepts(0, :undo, :started)
  expect not ledger.accepts(0, :undo, :tolerated)
}
