// What a rehearsal's report says, and the exit code that goes with it.
import server/scenarios { CommandResult }
import ./tool { expect_in_report, expect_report, rehearse, run_tool, shop }

with scenarios

test "a failed undo is reported, with all that it leaves behind" {
  expected = """
    Timeline
      0s  reserve  started
      1s  reserve  succeeded
      1s  charge   started
      3s  charge   succeeded
      3s  ship     started
      4s  ship     FAILED (no van)
      4s  shop     failed, so it's rolled back
      4s  refund   started to undo charge
      5s  refund   FAILED to undo charge
      5s  reserve  not undone: charge has to be dealt with first

    Undo steps taken
      5s  refund  FAILED to undo charge

    Left behind
      charge   still in effect, since its undo failed
      reserve  still in effect, held back by charge

    Needs attention
      refund failed. Undo charge by hand.
      Work through what's left behind in the order listed.

    In the script, but never reached
      notify

    Result: shop failed, and was NOT fully rolled back.

    """

  answers = `ship: fail "no van"  refund: fail  notify: ok`
  expect run_tool("w s", [("w", shop), ("s", answers)])
    == CommandResult { exit_code: 3, stdout: expected }
}

test "each branch that can't be undone holds back its own actions, and those before the group" {
  flow = `
    workflow trip {
      do open_case undo close_case
      parallel book {
        scope air { do hold_seat undo release_seat  do buy_ticket undo refund_ticket }
        scope stay { do hold_room undo release_room  do sign_lease undo manually }
        do rent_car undo return_car
      }
      do pay undo refund
      do notify undo nothing
    }
    `

  expected = """
    Timeline
      0s  open_case      started
      1s  open_case      succeeded
      1s  hold_seat      started
      1s  hold_room      started
      1s  rent_car       started
      2s  hold_seat      succeeded
      2s  hold_room      succeeded
      2s  rent_car       succeeded
      2s  buy_ticket     started
      2s  sign_lease     started
      3s  buy_ticket     succeeded
      3s  sign_lease     succeeded
      3s  pay            started
      4s  pay            FAILED (declined)
      4s  trip           failed, so it's rolled back
      4s  sign_lease     not undone: that takes a person
      4s  hold_room      not undone: sign_lease has to be dealt with first
      4s  refund_ticket  started to undo buy_ticket
      4s  return_car     started to undo rent_car
      5s  refund_ticket  FAILED to undo buy_ticket (no refunds)
      5s  return_car     undid rent_car
      5s  hold_seat      not undone: buy_ticket has to be dealt with first
      5s  open_case      not undone: hold_seat has to be dealt with first

    Undo steps taken
      5s  refund_ticket  FAILED to undo buy_ticket (no refunds)
      5s  return_car     undid rent_car

    Left behind
      sign_lease  still in effect, and only a person can undo it
      hold_room   still in effect, held back by sign_lease
      buy_ticket  still in effect, since its undo failed
      hold_seat   still in effect, held back by buy_ticket
      open_case   still in effect, held back by hold_seat

    Needs attention
      sign_lease has no undo step. Undo it by hand.
      refund_ticket failed. Undo buy_ticket by hand.
      Work through what's left behind in the order listed.

    In the script, but never reached
      notify

    Result: trip failed, and was NOT fully rolled back.

    """

  answers = `pay: fail "declined"  refund_ticket: fail "no refunds"  notify: ok`
  expect_report(flow, answers, 3, expected)
}

test "each way of ending has its words and its exit code" {
  expect rehearse(shop, none).stdout.ends_with("attention\n  nothing\n\nResult: shop completed.\n")
  expect_in_report(shop, "", 0, "Result: shop completed.")
  expect_in_report(shop, "ship: fail", 1, "Result: shop failed, and was cleanly rolled back.")
  expect_in_report(shop, "notify: fail", 3, "ship has no undo step. Undo it by hand.")
  expect_in_report(shop, "notify: hang", 3, "notify never answered. Find out whether it happened.")
  expect_in_report(shop, "ship: fail  refund: hang", 3, "Find out whether charge was undone.")
  expect_in_report(shop, "ship: hang", 3, "Result: shop is stuck, and will never finish.")
}

test "an undo step that hangs leaves the workflow stuck, even under a limit" {
  flow = `
    workflow w limit 10s {
      do a undo ua
      do b undo ub
      do c undo uc
    }
    `

  expected = """
    Timeline
      0s  a   started
      1s  a   succeeded
      1s  b   started
      2s  b   succeeded
      2s  c   started
      3s  c   FAILED
      3s  w   failed, so it's rolled back
      3s  ub  started to undo b

    Undo steps taken
      nothing

    Left behind
      b  may or may not have been undone
      a  still in effect, held back by b

    Needs attention
      ub never answered. Find out whether b was undone.
      Work through what's left behind in the order listed.

    Result: w is stuck, and will never finish.

    """

  expect_report(flow, "c: fail  ub: hang", 3, expected)
}

test "a rollback isn't clean if an undo step needed a retry" {
  flow = `workflow w { do a undo un-a retry 1  do b undo un-b }`
  ending = "un-a failed before it succeeded. Check that a was undone properly.\n\n"
    + "Result: w failed, and was rolled back with errors."
  expect_in_report(flow, "b: fail  un-a: fail, ok", 3, ending)
}

test "the timeline shows each of an undo step's attempts, and the growing waits between them" {
  flow = `
    workflow w {
      do a undo ua retry 2 wait 2s backoff 3
      do b undo ub
    }
    `

  expected = """
    Timeline
       0s  a   started
       1s  a   succeeded
       1s  b   started
       2s  b   FAILED
       2s  w   failed, so it's rolled back
       2s  ua  started to undo a
       3s  ua  FAILED to undo a (busy)
       3s  a   waiting 2s to retry its undo
       5s  ua  started to undo a (attempt 2)
       6s  ua  FAILED to undo a (busy)
       6s  a   waiting 6s to retry its undo
      12s  ua  started to undo a (attempt 3)
      13s  ua  undid a

    Undo steps taken
       3s  ua  FAILED to undo a (busy)
       6s  ua  FAILED to undo a (busy)
      13s  ua  undid a

    Left behind
      nothing

    Needs attention
      ua failed before it succeeded. Check that a was undone properly.

    Result: w failed, and was rolled back with errors.

    """

  expect_report(flow, `b: fail  ua: fail "busy" times 2, ok`, 3, expected)
}

test "the timeline says why a step with retries left wasn't retried" {
  flow = `workflow w limit 1m { do a timeout 5s retry 1 wait 1h undo un-a }`
  expect_in_report(flow, "a: fail", 1, "1m  a  not retried: a group around it has failed")
  expect_in_report(flow, "a: hang", 3, "5s  a  not retried: a may have succeeded")
}

test "a step with nothing to undo that times out isn't retried, or left for a person" {
  flow = `
    workflow w retry 1 {
      do a undo ua
      do check timeout 5s retry 2 undo nothing
    }
    `

  expected = """
    Timeline
      0s  a      started
      1s  a      succeeded
      1s  check  started
      6s  check  TIMED OUT (no answer in 5s)
      6s  check  not retried: check may have succeeded
      6s  w      not retried: check may have succeeded
      6s  w      failed, so it's rolled back
      6s  ua     started to undo a
      7s  ua     undid a

    Undo steps taken
      7s  ua  undid a

    Left behind
      nothing

    Needs attention
      nothing

    Result: w failed, and was cleanly rolled back.

    """

  expect_report(flow, "check: hang, ok", 1, expected)
}
