// Times that fall after the clock's end.
import server/scenarios
import ./tool { expect_report, refusal, rehearse, shop }

with scenarios

test "a rehearsal that would outlast the clock is refused" {
  expect rehearse(shop, "ship: ok after 9223372036854775807ms")
    == refusal("the rehearsal would outlast the clock's 292 million years")
}

test "a wait that's too long for the clock can be cut short" {
  flow = `workflow w limit 1m { do a retry 100 wait 1s backoff 9223372036854775807 undo ua }`
  expected = """
    Timeline
      0s  a  started
      1s  a  FAILED
      1s  a  waiting 1s to retry
      2s  a  started (attempt 2)
      3s  a  FAILED
      3s  a  waiting over 292 million years to retry
      1m  w  REACHED ITS LIMIT of 1m
      1m  a  not retried: a group around it has failed
      1m  w  failed, so it's rolled back

    Undo steps taken
      nothing

    Left behind
      nothing

    Needs attention
      nothing

    Result: w failed, and was cleanly rolled back.

    """

  expect_report(flow, "a: fail", 1, expected)
}

test "an answer and a limit that fall due after the clock's end can be cut short" {
  flow = `
    workflow w limit 1m {
      do a undo ua
      scope s limit 9223372036854775807ms { do check undo nothing }
    }
    `

  expected = """
    Timeline
        0s  a      started
        1s  a      succeeded
        1s  check  started
        1m  w      REACHED ITS LIMIT of 1m
        1m  check  TIMED OUT (cut off by w's limit)
        1m  w      failed, so it's rolled back
        1m  ua     started to undo a
      1m1s  ua     undid a

    Undo steps taken
      1m1s  ua  undid a

    Left behind
      nothing

    Needs attention
      nothing

    Result: w failed, and was cleanly rolled back.

    """

  expect_report(flow, "check: ok after 9223372036854775807ms", 1, expected)
}
