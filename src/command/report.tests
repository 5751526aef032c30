// What a rehearsal's report says, and the exit code that goes with it.
import server/scenarios { CommandResult }
import ./tool { expect_in_report, rehearse, run_tool, shop }

with scenarios

test "a failed undo is reported, with all that it leaves behind" {
  expected = """
    Timeline
      0s  reserve  started
      1s  reserve  succeeded
      1s  charge   started
      3s  charge   succeeded
      3s  ship     started
      4s  ship     FAILED (no van)
      4s  shop     failed, so it's rolled back
      4s  refund   started to undo charge
      5s  refund   FAILED to undo charge
      5s  reserve  not undone: charge has to be dealt with first

    Undo steps taken
      5s  refund  FAILED to undo charge

    Left behind
      charge   still in effect, since its undo failed
      reserve  still in effect, held back by charge

    Needs attention
      refund failed. Undo charge by hand.
      Work through what's left behind in the order listed.

    In the script, but never reached
      notify

    Result: shop failed, and was NOT fully rolled back.

    """

  answers = `ship: fail "no van"  refund: fail  notify: ok`
  expect run_tool("w s", [("w", shop), ("s", answers)])
    == CommandResult { exit_code: 3, stdout: expected }
}

test "each way of ending has its words and its exit code" {
  expect rehearse(shop, none).stdout.ends_with("attention\n  nothing\n\nResult: shop completed.\n")
  expect_in_report(shop, "", 0, "Result: shop completed.")
  expect_in_report(shop, "ship: fail", 1, "Result: shop failed, and was cleanly rolled back.")
  expect_in_report(shop, "notify: fail", 3, "ship has no undo step. Undo it by hand.")
  expect_in_report(shop, "notify: hang", 3, "notify never answered. Find out whether it happened.")
  expect_in_report(shop, "ship: fail  refund: hang", 3, "Find out whether charge was undone.")
  expect_in_report(shop, "ship: hang", 3, "Result: shop is stuck, and will never finish.")
}

test "a rollback isn't clean if an undo step needed a retry" {
  flow = `workflow w { do a undo un-a retry 1  do b undo un-b }`
  ending = "un-a failed before it succeeded. Check that a was undone properly.\n\n"
    + "Result: w failed, and was rolled back with errors."
  expect_in_report(flow, "b: fail  un-a: fail, ok", 3, ending)
}

test "the timeline says why a step with retries left wasn't retried" {
  flow = `workflow w limit 1m { do a timeout 5s retry 1 wait 1h undo un-a }`
  expect_in_report(flow, "a: fail", 1, "1m  a  not retried: a group around it has failed")
  expect_in_report(flow, "a: hang", 3, "5s  a  not retried: a may have succeeded")
}
