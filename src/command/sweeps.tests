// What a sweep tries, and how it lists the trials.
import server/scenarios
import ./tool { expect_in_report, expect_report, rehearse }

with scenarios

const order = `
  workflow order {
    do reserve_stock undo release_stock
    parallel prepare {
      do charge_card takes 3s retry 2 wait 5s undo refund_card
      do print_label undo void_label
    }
    do book_courier timeout 30s undo cancel_courier
  }
  `

// Faults in actions

test "a sweep tries each action with each kind of fault, and lists the worst first" {
  expected = """
    Without faults: order completed.

    Stuck
      charge_card: hang  # leaves 3, first print_label
      print_label: hang  # leaves 3, first print_label
      reserve_stock: hang  # leaves 1, first reserve_stock

    Needs a person
      book_courier: hang  # leaves 4, first book_courier

    Cleanly rolled back
      reserve_stock: fail
      charge_card: fail
      print_label: fail
      book_courier: fail

    Completed
      charge_card: fail times 2, ok

    Result: 5 clean, 4 NOT clean.

    """

  expect_report(order, none, 3, expected, options: "--sweep both")
}

test "a trial that completes without an optional group is clean" {
  flow = `
    workflow signup {
      do check_id undo nothing
      do open_account undo close_account
      scope gift optional {
        do reserve_mug undo release_mug
        do ship_mug undo recall_mug
      }
      do sign_contract undo manually
      do send_welcome undo nothing
    }
    `

  expected = """
    Without faults: signup completed.

    Needs a person
      send_welcome: fail  # leaves 4, first sign_contract

    Cleanly rolled back
      check_id: fail
      open_account: fail
      sign_contract: fail

    Completed
      reserve_mug: fail
      ship_mug: fail

    Result: 5 clean, 1 NOT clean.

    """

  expect_report(flow, none, 3, expected, options: "--sweep fail")
}

test "a sweep leaves alone the steps that the script names or doesn't reach" {
  flow = `
    workflow w {
      do a undo ua
      do b undo ub
      do c undo uc
      do d undo ud
    }
    `

  expected = """
    Without faults: w failed, and was cleanly rolled back.

    Cleanly rolled back
      a: fail
      b: fail

    Not tried
      c
      d

    Result: 2 clean, 0 NOT clean.

    """

  expect_report(flow, "c: fail", 1, expected, options: "--sweep fail")
}

test "a sweep in which everything completes exits with 0" {
  flow = `
    workflow extras {
      scope mug optional { do pick timeout 5s undo nothing }
      scope card optional limit 10s { do post undo nothing }
    }
    `

  expected = """
    Without faults: extras completed.

    Completed
      pick: hang
      post: hang

    Result: 2 clean, 0 NOT clean.

    """

  expect_report(flow, none, 0, expected, options: "--sweep hang")
}

test "the first rehearsal counts towards a sweep's exit code, but not its last line" {
  flow = `workflow w { do a undo ua  do b undo ub }`
  expected = """
    Without faults: w is stuck, and will never finish.

    Cleanly rolled back
      a: fail

    Not tried
      b

    Result: 1 clean, 0 NOT clean.

    """

  expect_report(flow, "b: hang", 3, expected, options: "--sweep fail")
}

test "a sweep's line can be pasted even if its steps are named like answers" {
  flow = `workflow w { do ok undo fail  do hang undo nothing }`
  line = "  hang: fail  fail: hang  # leaves 1, first ok\n"
  expect rehearse(flow, none, "--sweep both --undos").stdout.contains("{line}\nNeeds a person")
  expect_in_report(flow, line, 3, "Left behind\n  ok  may or may not have been undone\n\n")
}

// Recoveries

test "a sweep tries a step that fails and then recovers" {
  flow = `workflow w limit 20s { do a takes 4s retry 1 wait 10s undo ua  do b takes 4s undo ub }`
  expected = """
    Without faults: w completed.

    Needs a person
      a: fail, ok  # leaves 2, first b

    Cleanly rolled back
      a: fail
      b: fail

    Result: 2 clean, 1 NOT clean.

    """

  expect_report(flow, none, 3, expected, options: "--sweep fail")
}

test "a recovery counts the attempts after a group resumes, and is built on" {
  flow = `
    workflow w limit 12s grace 1m {
      scope s retry 1 wait 2s {
        do a retry 1 wait 1s undo ua
      }
      do b takes 4s timeout 5s undo ub
      do c undo nothing
    }
    `

  expected = """
    Without faults: w completed.

    Stuck
      a: fail times 3, ok  ub: hang  # leaves 2, first b
      a: fail times 3, ok  ua: hang  # leaves 1, first a

    Needs a person
      b: hang  # leaves 2, first b
      a: fail times 3, ok  ub: fail  # leaves 2, first b
      a: hang  # leaves 1, first a
      a: fail times 3, ok  ua: fail  # leaves 1, first a

    Cleanly rolled back
      a: fail
      a: fail times 3, ok
      b: fail
      c: fail
      c: hang

    Result: 5 clean, 6 NOT clean.

    """

  expect_report(flow, none, 3, expected, options: "--sweep both --undos")
}

// Faults in undo steps

test "--undos lists the worst trial for each fault of an undo step" {
  expected = """
    Without faults: order completed.

    Needs a person
      charge_card: fail  void_label: fail  # leaves 2, first print_label
      print_label: fail  refund_card: fail  # leaves 2, first charge_card
      charge_card: fail  release_stock: fail  # leaves 1, first reserve_stock

    Cleanly rolled back
      reserve_stock: fail
      charge_card: fail
      print_label: fail
      book_courier: fail

    Completed
      charge_card: fail times 2, ok

    Not tried
      cancel_courier

    Result: 5 clean, 3 NOT clean.

    """

  expect_report(order, none, 3, expected, options: "--sweep fail --undos")
}

test "an undo step that starts in the first rehearsal is tried by itself" {
  flow = `
    workflow deploy limit 1m {
      do lint timeout 10s undo nothing
      do build undo remove_build timeout 5s
      do migrate undo unmigrate
      do announce undo retract
    }
    `

  expected = """
    Without faults: deploy failed, and was cleanly rolled back.

    Needs a person
      migrate: hang  # leaves 2, first migrate
      build: hang  # leaves 1, first build
      remove_build: fail  # leaves 1, first build
      remove_build: hang  # leaves 1, first build

    Cleanly rolled back
      lint: fail
      lint: hang
      build: fail
      migrate: fail

    Not tried
      unmigrate
      announce
      retract

    Result: 4 clean, 4 NOT clean.

    """

  answers = `announce: fail "no channel"  unmigrate: ok after 2s`
  expect_report(flow, answers, 3, expected, options: "--sweep both --undos")
}

// Trials that can't be rehearsed

test "a sweep carries on after a trial that would outlast the clock" {
  flow = `workflow w { do a retry 99 wait 1d backoff 9 undo ua  do b undo ub }`
  expected = """
    Without faults: w completed.

    Can't be rehearsed
      a: fail

    Cleanly rolled back
      b: fail

    Result: 1 clean, 1 NOT clean.

    """

  expect_report(flow, none, 3, expected, options: "--sweep fail")
}

test "a trial that's too long comes first, and doesn't stop the sweep" {
  flow = `
    workflow w {
      do a undo ua retry 999999999 wait 1m
      do b undo ub
      do c undo uc
    }
    `

  expected = """
    Without faults: w completed.

    Can't be rehearsed
      b: fail  ua: fail

    Needs a person
      c: fail  ub: fail  # leaves 2, first b

    Cleanly rolled back
      a: fail
      b: fail
      c: fail

    Not tried
      uc

    Result: 3 clean, 2 NOT clean.

    """

  expect_report(flow, none, 3, expected, options: "--sweep fail --undos")
}

test "no more trials are built on one that can't be rehearsed" {
  flow = `workflow w { do a undo ua  do b undo ub takes 9223372036854775807ms  do c undo uc }`
  expected = """
    Without faults: w completed.

    Can't be rehearsed
      c: fail

    Needs a person
      b: fail  ua: fail  # leaves 1, first a

    Cleanly rolled back
      a: fail
      b: fail

    Not tried
      ub
      uc

    Result: 2 clean, 2 NOT clean.

    """

  expect_report(flow, none, 3, expected, options: "--sweep fail --undos")
}
