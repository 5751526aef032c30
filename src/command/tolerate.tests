// Failures that a step tolerates.
import server/scenarios
import ./tool { expect_report }

with scenarios

test "a workflow carries on after a failure that's tolerated" {
  flow = `
    workflow signup {
      do create_account tolerate "already exists" undo delete_account
      do activate_plan undo deactivate_plan
    }
    `

  expected = """
    Timeline
      0s  create_account  started
      1s  create_account  FAILED, but tolerated (already exists)
      1s  activate_plan   started
      2s  activate_plan   succeeded

    Undo steps taken
      nothing

    Left behind
      nothing

    Needs attention
      nothing

    Result: signup completed.

    """

  answers = `create_account: fail "already exists"`
  expect_report(flow, answers, 0, expected)
}

test "a step is retried until it fails with a reason that it tolerates" {
  flow = `
    workflow signup {
      do create_account retry 3 wait 5s tolerate "already exists", "duplicate" takes 2s timeout 4s
        undo delete_account
      do activate_plan undo deactivate_plan
    }
    `

  expected = """
    Timeline
       0s  create_account  started
       2s  create_account  FAILED (busy)
       2s  create_account  waiting 5s to retry
       7s  create_account  started (attempt 2)
      11s  create_account  FAILED, but tolerated (duplicate)
      11s  activate_plan   started
      12s  activate_plan   succeeded

    Undo steps taken
      nothing

    Left behind
      nothing

    Needs attention
      nothing

    Result: signup completed.

    """

  answers = `create_account: fail "busy", fail "duplicate" after 4s, ok`
  expect_report(flow, answers, 0, expected)
}

test "only the whole of one of the step's own reasons is tolerated" {
  flow = `
    workflow signup {
      do reserve_name tolerate "taken" undo release_name
      do create_account tolerate "already exists" retry 3 undo delete_account
    }
    `

  expected = """
    Timeline
      0s  reserve_name    started
      1s  reserve_name    succeeded
      1s  create_account  started
      2s  create_account  FAILED (Already exists)
      2s  create_account  started (attempt 2)
      3s  create_account  FAILED (already exists here)
      3s  create_account  started (attempt 3)
      4s  create_account  FAILED (taken)
      4s  create_account  started (attempt 4)
      5s  create_account  FAILED
      5s  signup          failed, so it's rolled back
      5s  release_name    started to undo reserve_name
      6s  release_name    undid reserve_name

    Undo steps taken
      6s  release_name  undid reserve_name

    Left behind
      nothing

    Needs attention
      nothing

    Result: signup failed, and was cleanly rolled back.

    """

  answers = `create_account: fail "Already exists", fail "already exists here", fail "taken", fail`
  expect_report(flow, answers, 1, expected)
}

test "a group that resumes doesn't repeat a tolerated failure" {
  flow = `
    workflow site {
      parallel hosting optional retry 1 wait 10s {
        do create_database tolerate "already exists" undo drop_database
        scope web {
          do build_site takes 2s undo nothing
          do deploy_site undo remove_site
        }
      }
    }
    `

  expected = """
    Timeline
       0s  create_database  started
       0s  build_site       started
       1s  create_database  FAILED, but tolerated (already exists)
       2s  build_site       succeeded
       2s  deploy_site      started
       3s  deploy_site      FAILED
       3s  hosting          waiting 10s to retry
      13s  hosting          resumed (attempt 2)
      13s  deploy_site      started
      14s  deploy_site      succeeded

    Undo steps taken
      nothing

    Left behind
      nothing

    Needs attention
      nothing

    Result: site completed.

    """

  answers = `create_database: fail "already exists"  deploy_site: fail, ok`
  expect_report(flow, answers, 0, expected)
}

test "a timeout isn't tolerated, and nor is an answer that comes too late" {
  flow = `
    workflow signup {
      do create_account timeout 5s tolerate "already exists", "no answer in 5s" undo delete_account
      do activate_plan undo deactivate_plan
    }
    `

  expected = """
    Timeline
      0s  create_account  started
      5s  create_account  TIMED OUT (no answer in 5s)
      5s  signup          failed, so it's rolled back
      5s  create_account  not undone: it isn't known to have completed

    Undo steps taken
      nothing

    Left behind
      create_account  may have happened

    Needs attention
      create_account never answered. Find out whether it happened.

    Result: signup failed, and was NOT fully rolled back.

    """

  answers = `create_account: fail "already exists" after 6s`
  expect_report(flow, answers, 3, expected)
}

test "a rollback doesn't delete an account that already existed" {
  undo = each("delete_account", "manually")
  flow = """
    workflow signup \{
      do reserve_name undo release_name
      do create_account tolerate "already exists" undo {undo}
      do activate_plan undo deactivate_plan
    }
    """

  expected = """
    Timeline
      0s  reserve_name    started
      1s  reserve_name    succeeded
      1s  create_account  started
      2s  create_account  FAILED, but tolerated (already exists)
      2s  activate_plan   started
      3s  activate_plan   FAILED
      3s  signup          failed, so it's rolled back
      3s  release_name    started to undo reserve_name
      4s  release_name    undid reserve_name

    Undo steps taken
      4s  release_name  undid reserve_name

    Left behind
      nothing

    Needs attention
      nothing

    Result: signup failed, and was cleanly rolled back.

    """

  answers = `create_account: fail "already exists"  activate_plan: fail`
  expect_report(flow, answers, 1, expected)
}

test "a sweep's fault isn't tolerated" {
  flow = `
    workflow signup {
      do create_account tolerate "already exists" undo delete_account
      do activate_plan tolerate "already active" undo deactivate_plan
    }
    `

  expected = """
    Without faults: signup completed.

    Cleanly rolled back
      create_account: fail
      activate_plan: fail

    Result: 2 clean, 0 NOT clean.

    """

  expect_report(flow, none, 1, expected, options: "--sweep fail")
}

test "a sweep never tries the undo step of a failure that the script has tolerated" {
  flow = `
    workflow w {
      do a tolerate "exists" undo ua
      do b retry 1 undo ub
      do c undo uc
    }
    `

  expected = """
    Without faults: w completed.

    Needs a person
      c: fail  ub: fail  # leaves 1, first b

    Cleanly rolled back
      b: fail
      c: fail

    Completed
      b: fail, ok

    Not tried
      a
      ua
      uc

    Result: 3 clean, 1 NOT clean.

    """

  expect_report(flow, `a: fail "exists"`, 3, expected, options: "--sweep fail --undos")
}
