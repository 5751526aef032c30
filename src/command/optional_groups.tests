// Optional groups, which are rolled back alone.
import server/scenarios
import ./tool { expect_in_report, expect_report }

with scenarios

test "a workflow that completes says which optional groups it went without" {
  flow = `workflow w { scope o optional { do a undo un-a  do b undo un-b } }`
  unclean = "but an optional part was NOT cleanly rolled back."
  expect_in_report(flow, "b: fail", 0, "Completed without\n  o\n\nResult: w completed.")
  expect_in_report(flow, "b: fail  un-a: fail", 3, unclean)
}

// Rollbacks at the very moment of an outer limit

test "a rollback whose last undo answers at the very moment of a limit is in time" {
  flow = `
    workflow w limit 5s {
      do pay undo refund
      scope gift optional { do check undo nothing  do pack undo unpack  do ship undo recall }
    }
    `

  expected = """
    Timeline
      0s  pay     started
      1s  pay     succeeded
      1s  check   started
      2s  check   succeeded
      2s  pack    started
      3s  pack    succeeded
      3s  ship    started
      4s  ship    FAILED
      4s  gift    failed, but is optional, so it alone is rolled back
      4s  unpack  started to undo pack
      5s  unpack  undid pack

    Undo steps taken
      5s  unpack  undid pack

    Left behind
      nothing

    Needs attention
      nothing

    Completed without
      gift

    Result: w completed.

    """

  expect_report(flow, "ship: fail", 0, expected)
}

test "a rollback that begins at the very moment of a limit is in time if it has nothing to undo" {
  flow = `
    workflow w limit 2s {
      do pay undo refund
      scope gift optional {
        do pack undo unpack
        parallel send { do ship undo recall  do mail undo manually }
      }
    }
    `

  expected = """
    Timeline
      0s  pay   started
      1s  pay   succeeded
      1s  pack  started
      2s  pack  FAILED
      2s  gift  failed, but is optional, so it alone is rolled back

    Undo steps taken
      nothing

    Left behind
      nothing

    Needs attention
      nothing

    Completed without
      gift

    Result: w completed.

    """

  expect_report(flow, "pack: fail", 0, expected)
}

test "an action that was about to start is passed over at the very moment of a limit" {
  flow = `
    workflow w limit 1s {
      parallel o optional {
        scope s { do a undo nothing  do b undo ub }
        do c undo uc
      }
    }
    `

  expected = """
    Timeline
      0s  a  started
      0s  c  started
      1s  a  succeeded
      1s  c  FAILED
      1s  o  failed, but is optional, so it alone is rolled back

    Undo steps taken
      nothing

    Left behind
      nothing

    Needs attention
      nothing

    Completed without
      o

    Result: w completed.

    """

  expect_report(flow, "c: fail", 0, expected)
}

test "an undo step that starts at the very moment of a limit is late, even if it takes no time" {
  flow = `
    workflow w limit 3s {
      do pay undo refund
      scope gift optional { do pack undo unpack takes 0s  do ship undo recall }
    }
    `

  expected = """
    Timeline
      0s  pay     started
      1s  pay     succeeded
      1s  pack    started
      2s  pack    succeeded
      2s  ship    started
      3s  ship    FAILED
      3s  gift    failed, but is optional, so it alone is rolled back
      3s  w       REACHED ITS LIMIT of 3s
      3s  unpack  started to undo pack
      3s  unpack  undid pack
      3s  w       failed, so it's rolled back
      3s  refund  started to undo pay
      4s  refund  undid pay

    Undo steps taken
      3s  unpack  undid pack
      4s  refund  undid pay

    Left behind
      nothing

    Needs attention
      nothing

    Result: w failed, and was cleanly rolled back.

    """

  expect_report(flow, "ship: fail", 1, expected)
}

// Groups that have failed for good

test "a declined card isn't charged again because another branch is retried" {
  flow = `
    workflow w retry 1 { parallel p {
      parallel o optional { do charge undo refund  do slow takes 10s undo us }
      do x takes 5s undo ux
    } }
    `

  expected = """
    Timeline
       0s  charge  started
       0s  slow    started
       0s  x       started
       1s  charge  FAILED (declined)
       5s  x       FAILED
      10s  slow    succeeded
      10s  w       resumed (attempt 2)
      10s  o       not resumed: it has failed for good
      10s  o       failed, but is optional, so it alone is rolled back
      10s  us      started to undo slow
      10s  x       started
      11s  us      undid slow
      15s  x       succeeded

    Undo steps taken
      11s  us  undid slow

    Left behind
      nothing

    Needs attention
      nothing

    Completed without
      o

    Result: w completed.

    """

  expect_report(flow, `charge: fail "declined", ok  x: fail, ok`, 0, expected)
}

test "a group can fail for good after it's stopped, but not if it has a retry left" {
  flow = `
    workflow w retry 1 {
      parallel p {
        scope gift optional { do hold undo release  do charge takes 5s undo refund }
        scope mail optional { do post takes 4s retry 1 undo recall }
        scope demo optional limit 3s grace 1m { do seed takes 7s undo wipe  do tour undo nothing }
        do manual takes 2s undo manual_undo
      }
    }
    `

  expected = """
    Timeline
       0s  hold     started
       0s  post     started
       0s  seed     started
       0s  manual   started
       1s  hold     succeeded
       1s  charge   started
       2s  manual   FAILED
       3s  demo     REACHED ITS LIMIT of 3s
       4s  post     FAILED
       4s  post     not retried: a group around it has failed
       6s  charge   FAILED (declined)
       7s  seed     succeeded
       7s  w        resumed (attempt 2)
       7s  gift     not resumed: it has failed for good
       7s  demo     not resumed: it has failed for good
       7s  gift     failed, but is optional, so it alone is rolled back
       7s  release  started to undo hold
       7s  post     started
       7s  demo     failed, but is optional, so it alone is rolled back
       7s  wipe     started to undo seed
       7s  manual   started
       8s  release  undid hold
       8s  wipe     undid seed
       9s  manual   succeeded
      11s  post     succeeded

    Undo steps taken
      8s  release  undid hold
      8s  wipe     undid seed

    Left behind
      nothing

    Needs attention
      nothing

    Completed without
      gift
      demo

    Result: w completed.

    """

  answers = `charge: fail "declined", ok  post: fail, ok  manual: fail, ok`
  expect_report(flow, answers, 0, expected)
}

test "the timeline says why an optional group wasn't resumed" {
  body = `parallel p { do a undo un-a  scope o optional { do b timeout 5s undo nothing } }`
  flow = "workflow w retry 1 \{ {body} }"
  expect_in_report(flow, "a: fail, ok  b: hang", 0, "5s  o  not resumed: b may have succeeded")
}

test "a group that isn't resumed names its step that timed out, even if another failed first" {
  flow = `
    workflow w retry 1 wait 1s {
      parallel p {
        parallel o optional {
          do a takes 3s undo ua
          do b timeout 5s undo ub
          do c takes 4s undo uc
        }
        do x takes 2s undo ux
      }
    }
    `

  expected = """
    Timeline
      0s  a   started
      0s  b   started
      0s  c   started
      0s  x   started
      2s  x   FAILED
      3s  a   FAILED
      4s  c   succeeded
      5s  b   TIMED OUT (no answer in 5s)
      5s  w   waiting 1s to retry
      6s  w   resumed (attempt 2)
      6s  o   not resumed: b may have succeeded
      6s  o   failed, but is optional, so it alone is rolled back
      6s  b   not undone: it isn't known to have completed
      6s  uc  started to undo c
      6s  x   started
      7s  uc  undid c
      8s  x   succeeded

    Undo steps taken
      7s  uc  undid c

    Left behind
      b  may have happened

    Needs attention
      b never answered. Find out whether it happened.

    Completed without
      o

    Result: w completed, but an optional part was NOT cleanly rolled back.

    """

  expect_report(flow, "a: fail  b: hang  x: fail, ok", 3, expected)
}

test "a group that isn't resumed doesn't reach its limit again" {
  late = `scope s { do a undo ua  scope o optional limit 0s { do b undo ub } }`
  flow = "workflow w retry 1 \{ parallel p \{ {late}  do x undo ux } }"
  lines = "it has failed for good\n  1s  o  failed, but is optional"
  expect_in_report(flow, "x: fail, ok", 0, lines)
}
