// These tests run the real main on a simulated machine.
import system { FakeDisk, FakeEnv }
import tasks
import server/scenarios { CommandResult }
import ./command/tool { expect_in_report, expect_report, refusal, rehearse, run_tool, shop }

test "a failed undo is reported, with all that it leaves behind" with scenarios {
  expected = """
    Timeline
      0s  reserve  started
      1s  reserve  succeeded
      1s  charge   started
      3s  charge   succeeded
      3s  ship     started
      4s  ship     FAILED (no van)
      4s  shop     failed, so it's rolled back
      4s  refund   started to undo charge
      5s  refund   FAILED to undo charge
      5s  reserve  not undone: charge has to be dealt with first

    Undo steps taken
      5s  refund  FAILED to undo charge

    Left behind
      charge   still in effect, since its undo failed
      reserve  still in effect, held back by charge

    Needs attention
      refund failed. Undo charge by hand.
      Work through what's left behind in the order listed.

    In the script, but never reached
      notify

    Result: shop failed, and was NOT fully rolled back.

    """

  answers = `ship: fail "no van"  refund: fail  notify: ok`
  expect run_tool("w s", [("w", shop), ("s", answers)])
    == CommandResult { exit_code: 3, stdout: expected }
}

test "each way of ending has its words and its exit code" with scenarios {
  expect rehearse(shop, none).stdout.ends_with("attention\n  nothing\n\nResult: shop completed.\n")
  expect_in_report(shop, "", 0, "Result: shop completed.")
  expect_in_report(shop, "ship: fail", 1, "Result: shop failed, and was cleanly rolled back.")
  expect_in_report(shop, "notify: fail", 3, "ship has no undo step. Undo it by hand.")
  expect_in_report(shop, "notify: hang", 3, "notify never answered. Find out whether it happened.")
  expect_in_report(shop, "ship: fail  refund: hang", 3, "Find out whether charge was undone.")
  expect_in_report(shop, "ship: hang", 3, "Result: shop is stuck, and will never finish.")
}

test "input that can't be rehearsed is refused" with scenarios {
  misspelled = "\n  shipp: fail"
  expect run_tool("x", []) == refusal("x: no such file or folder")
  expect run_tool("binary", [("binary", [u8(255)])]) == refusal("binary: isn't UTF-8")
  expect run_tool("s", [("s", misspelled)])
    == refusal("s:2:3: expected `workflow`, but found `shipp`")
  expect run_tool("w s", [("w", shop), ("s", misspelled)])
    == refusal("s:2:3: the workflow has no step named `shipp`")
  expect rehearse(shop, "ship: ok after 9223372036854775807ms")
    == refusal("the rehearsal would outlast the clock's 292 million years")
}

test "a rollback isn't clean if an undo step needed a retry" with scenarios {
  flow = `workflow w { do a undo un-a retry 1  do b undo un-b }`
  ending = "un-a failed before it succeeded. Check that a was undone properly.\n\n"
    + "Result: w failed, and was rolled back with errors."
  expect_in_report(flow, "b: fail  un-a: fail, ok", 3, ending)
}

test "a workflow that completes says which optional groups it went without" with scenarios {
  flow = `workflow w { scope o optional { do a undo un-a  do b undo un-b } }`
  unclean = "but an optional part was NOT cleanly rolled back."
  expect_in_report(flow, "b: fail", 0, "Completed without\n  o\n\nResult: w completed.")
  expect_in_report(flow, "b: fail  un-a: fail", 3, unclean)
}

test "the timeline says why a step with retries left wasn't retried" with scenarios {
  flow = `workflow w limit 1m { do a timeout 5s retry 1 wait 1h undo un-a }`
  expect_in_report(flow, "a: fail", 1, "1m  a  not retried: a group around it has failed")
  expect_in_report(flow, "a: hang", 3, "5s  a  not retried: a may have succeeded")
}

test "the timeline says why an optional group wasn't resumed" with scenarios {
  body = `parallel p { do a undo un-a  scope o optional { do b timeout 5s undo nothing } }`
  flow = "workflow w retry 1 \{ {body} }"
  expect_in_report(flow, "a: fail, ok  b: hang", 0, "5s  o  not resumed: b may have succeeded")
}

test "`times` on a step's last answer is refused" with scenarios {
  (flow, answers, place) = each(
    (`workflow w { do a retry 3 undo ua }`, "a: fail times 2\n", "1:9"),
    (
      `workflow w { do pay retry 3 undo refund }`,
      "pay: fail times 2, ok\nrefund: fail, ok times 1\n",
      "2:18",
    ),
  )

  message = "the last answer repeats for ever, so remove `times` or add another answer after it"
  expect run_tool("w s", [("w", flow), ("s", answers)]) == refusal("s:{place}: {message}")
}

test "a rollback whose last undo answers at the very moment of a limit is in time" with scenarios {
  flow = `
    workflow w limit 5s {
      do pay undo refund
      scope gift optional { do check undo nothing  do pack undo unpack  do ship undo recall }
    }
    `

  expected = """
    Timeline
      0s  pay     started
      1s  pay     succeeded
      1s  check   started
      2s  check   succeeded
      2s  pack    started
      3s  pack    succeeded
      3s  ship    started
      4s  ship    FAILED
      4s  gift    failed, but is optional, so it alone is rolled back
      4s  unpack  started to undo pack
      5s  unpack  undid pack

    Undo steps taken
      5s  unpack  undid pack

    Left behind
      nothing

    Needs attention
      nothing

    Completed without
      gift

    Result: w completed.

    """

  expect_report(flow, "ship: fail", 0, expected)
}

test "so is one that begins at that moment, and has nothing to undo" with scenarios {
  flow = `
    workflow w limit 2s {
      do pay undo refund
      scope gift optional {
        do pack undo unpack
        parallel send { do ship undo recall  do mail undo manually }
      }
    }
    `

  expected = """
    Timeline
      0s  pay   started
      1s  pay   succeeded
      1s  pack  started
      2s  pack  FAILED
      2s  gift  failed, but is optional, so it alone is rolled back

    Undo steps taken
      nothing

    Left behind
      nothing

    Needs attention
      nothing

    Completed without
      gift

    Result: w completed.

    """

  expect_report(flow, "pack: fail", 0, expected)
}

test "but an undo step starts after that moment's limits, even if it takes no time" with scenarios {
  flow = `
    workflow w limit 3s {
      do pay undo refund
      scope gift optional { do pack undo unpack takes 0s  do ship undo recall }
    }
    `

  expected = """
    Timeline
      0s  pay     started
      1s  pay     succeeded
      1s  pack    started
      2s  pack    succeeded
      2s  ship    started
      3s  ship    FAILED
      3s  gift    failed, but is optional, so it alone is rolled back
      3s  w       REACHED ITS LIMIT of 3s
      3s  unpack  started to undo pack
      3s  unpack  undid pack
      3s  w       failed, so it's rolled back
      3s  refund  started to undo pay
      4s  refund  undid pay

    Undo steps taken
      3s  unpack  undid pack
      4s  refund  undid pay

    Left behind
      nothing

    Needs attention
      nothing

    Result: w failed, and was cleanly rolled back.

    """

  expect_report(flow, "ship: fail", 1, expected)
}

// Standard output that keeps nothing but its size.
shared type Drain { size: Int = 0 }

Drain is Stdout {
  fn write(edit self, data: [u8]) { @size += data.size }
  fn flush(self) -> Stdout.flush { :done }
  fn write_unbuffered(self, _data: [u8], _more_ms: Int) -> Stdout.write_unbuffered {
    panic("a report is buffered")
  }
}

// Puts 20 KB of text wherever the workflow or the script says LONG, and expects a report of over
// 16 MB to be printed with 4 MB of memory.
fn expect_little_memory(flow: Str, answers: Str, code: u8, options: List<Text> = []) {
  long = "x".repeat(20_000)
  var disk = FakeDisk.new()
  disk.write_file("w", flow.replace("LONG", long))
  disk.write_file("s", answers.replace("LONG", long))
  with Fs, Disk, FileInfo, FileControl = edit disk,
      Env = FakeEnv { arguments: options + ["w", "s"] },
      Stdout = Drain {} {
    expect tasks.isolated(limits: tasks.Limits { memory: 4 << 20 }, () => main()) == code
    expect Stdout.size > 16 << 20
  }
}

test "a long reason isn't kept once for each retry" {
  expect_little_memory(`workflow w { do a retry 1000 undo ua }`, `a: fail "LONG"`, 1)
}

// Each kind of line that a retry repeats, with the long text in each place that it can come from.
test "nor is any other text, whichever lines repeat it" {
  stopped = `do a takes 0s undo ua  scope o optional { do LONG timeout 5s undo nothing }`
  (body, answers, code) = each(
    ("do LONG retry 500 wait 1s undo ua", "LONG: fail", 1),
    ("do LONG undo nothing  do a retry 500 undo ua", "a: fail", 1),
    ("do a undo ua retry 500  do b undo ub", `b: fail  ua: fail "LONG"`, 3),
    ("do a undo LONG retry 500  do b undo ub", "b: fail  LONG: fail", 3),
    ("do LONG undo ua retry 500 wait 1s  do b undo ub", "b: fail  ua: fail", 3),
    ("scope s retry 500 wait 1s \{ scope LONG limit 0s \{ do a undo ua } }", "", 1),
    ("parallel p retry 500 \{ {stopped} }", "a: fail after 1s, fail  LONG: hang", 1),
  )

  expect_little_memory("workflow w \{ {body} }", answers, u8(code))
}

// Sweeps

const order = `
  workflow order {
    do reserve_stock undo release_stock
    parallel prepare {
      do charge_card takes 3s retry 2 wait 5s undo refund_card
      do print_label undo void_label
    }
    do book_courier timeout 30s undo cancel_courier
  }
  `

test "a sweep tries each action with each kind of fault, and lists the worst first" with scenarios {
  expected = """
    Without faults: order completed.

    Stuck
      charge_card: hang  # leaves 3, first print_label
      print_label: hang  # leaves 3, first print_label
      reserve_stock: hang  # leaves 1, first reserve_stock

    Needs a person
      book_courier: hang  # leaves 4, first book_courier

    Cleanly rolled back
      reserve_stock: fail
      charge_card: fail
      print_label: fail
      book_courier: fail

    Completed
      charge_card: fail times 2, ok

    Result: 5 clean, 4 NOT clean.

    """

  expect_report(order, none, 3, expected, options: "--sweep both")
}

test "a trial that completes without an optional group is clean" with scenarios {
  flow = `
    workflow signup {
      do check_id undo nothing
      do open_account undo close_account
      scope gift optional {
        do reserve_mug undo release_mug
        do ship_mug undo recall_mug
      }
      do sign_contract undo manually
      do send_welcome undo nothing
    }
    `

  expected = """
    Without faults: signup completed.

    Needs a person
      send_welcome: fail  # leaves 4, first sign_contract

    Cleanly rolled back
      check_id: fail
      open_account: fail
      sign_contract: fail

    Completed
      reserve_mug: fail
      ship_mug: fail

    Result: 5 clean, 1 NOT clean.

    """

  expect_report(flow, none, 3, expected, options: "--sweep fail")
}

test "a sweep leaves alone the steps that the script names or doesn't reach" with scenarios {
  flow = `
    workflow w {
      do a undo ua
      do b undo ub
      do c undo uc
      do d undo ud
    }
    `

  expected = """
    Without faults: w failed, and was cleanly rolled back.

    Cleanly rolled back
      a: fail
      b: fail

    Not tried
      c
      d

    Result: 2 clean, 0 NOT clean.

    """

  expect_report(flow, "c: fail", 1, expected, options: "--sweep fail")
}

test "a sweep in which everything completes exits with 0" with scenarios {
  flow = `
    workflow extras {
      scope mug optional { do pick timeout 5s undo nothing }
      scope card optional limit 10s { do post undo nothing }
    }
    `

  expected = """
    Without faults: extras completed.

    Completed
      pick: hang
      post: hang

    Result: 2 clean, 0 NOT clean.

    """

  expect_report(flow, none, 0, expected, options: "--sweep hang")
}

test "the first rehearsal counts towards a sweep's exit code, but not its last line"
    with scenarios {
  flow = `workflow w { do a undo ua  do b undo ub }`
  expected = """
    Without faults: w is stuck, and will never finish.

    Cleanly rolled back
      a: fail

    Not tried
      b

    Result: 1 clean, 0 NOT clean.

    """

  expect_report(flow, "b: hang", 3, expected, options: "--sweep fail")
}

test "a sweep carries on after a trial that would outlast the clock" with scenarios {
  flow = `workflow w { do a retry 99 wait 1d backoff 9 undo ua  do b undo ub }`
  expected = """
    Without faults: w completed.

    Can't be rehearsed
      a: fail

    Cleanly rolled back
      b: fail

    Result: 1 clean, 1 NOT clean.

    """

  expect_report(flow, none, 3, expected, options: "--sweep fail")
}

test "a sweep is refused just as its first rehearsal would be" with scenarios {
  flow = `workflow w { do a retry 999999999 undo ua }`
  (answers, cause) = each(
    ("a: fail", "too long"),
    ("a: fail after 9223372036854775807ms", "outlast the clock"),
    ("b: fail", "no step named"),
  )

  result = rehearse(flow, answers, options: "--sweep fail")
  expect result.exit_code == 2 and result.stdout == "" and result.stderr.contains(cause)
  expect result == rehearse(flow, answers)
}

test "a sweep needs a kind that it knows" with scenarios {
  expect run_tool("--sweep ok w", [("w", shop)])
    == refusal("--sweep has to be one of fail, hang, both (see --help)")
  expect run_tool("--sweep w", [("w", shop)])
    == refusal("too few arguments for WORKFLOW [SCRIPT]: expected at least 1 (see --help)")
}

test "--undos lists the worst trial for each fault of an undo step" with scenarios {
  expected = """
    Without faults: order completed.

    Needs a person
      charge_card: fail  void_label: fail  # leaves 2, first print_label
      print_label: fail  refund_card: fail  # leaves 2, first charge_card
      charge_card: fail  release_stock: fail  # leaves 1, first reserve_stock

    Cleanly rolled back
      reserve_stock: fail
      charge_card: fail
      print_label: fail
      book_courier: fail

    Completed
      charge_card: fail times 2, ok

    Not tried
      cancel_courier

    Result: 5 clean, 3 NOT clean.

    """

  expect_report(order, none, 3, expected, options: "--sweep fail --undos")
}

test "an undo step that starts in the first rehearsal is tried by itself" with scenarios {
  flow = `
    workflow deploy limit 1m {
      do lint timeout 10s undo nothing
      do build undo remove_build timeout 5s
      do migrate undo unmigrate
      do announce undo retract
    }
    `

  expected = """
    Without faults: deploy failed, and was cleanly rolled back.

    Needs a person
      migrate: hang  # leaves 2, first migrate
      build: hang  # leaves 1, first build
      remove_build: fail  # leaves 1, first build
      remove_build: hang  # leaves 1, first build

    Cleanly rolled back
      lint: fail
      lint: hang
      build: fail
      migrate: fail

    Not tried
      unmigrate
      announce
      retract

    Result: 4 clean, 4 NOT clean.

    """

  answers = `announce: fail "no channel"  unmigrate: ok after 2s`
  expect_report(flow, answers, 3, expected, options: "--sweep both --undos")
}

test "a trial that's too long comes first, and doesn't stop the sweep" with scenarios {
  flow = `
    workflow w {
      do a undo ua retry 999999999 wait 1m
      do b undo ub
      do c undo uc
    }
    `

  expected = """
    Without faults: w completed.

    Can't be rehearsed
      b: fail  ua: fail

    Needs a person
      c: fail  ub: fail  # leaves 2, first b

    Cleanly rolled back
      a: fail
      b: fail
      c: fail

    Not tried
      uc

    Result: 3 clean, 2 NOT clean.

    """

  expect_report(flow, none, 3, expected, options: "--sweep fail --undos")
}

test "no more trials are built on one that can't be rehearsed" with scenarios {
  flow = `workflow w { do a undo ua  do b undo ub takes 9223372036854775807ms  do c undo uc }`
  expected = """
    Without faults: w completed.

    Can't be rehearsed
      c: fail

    Needs a person
      b: fail  ua: fail  # leaves 1, first a

    Cleanly rolled back
      a: fail
      b: fail

    Not tried
      ub
      uc

    Result: 2 clean, 2 NOT clean.

    """

  expect_report(flow, none, 3, expected, options: "--sweep fail --undos")
}

test "--undos needs a sweep" with scenarios {
  expect run_tool("--undos w", [("w", shop)]) == refusal("--undos needs --sweep (see --help)")
}

test "a sweep's line can be pasted even if its steps are named like answers" with scenarios {
  flow = `workflow w { do ok undo fail  do hang undo nothing }`
  line = "  hang: fail  fail: hang  # leaves 1, first ok\n"
  expect rehearse(flow, none, "--sweep both --undos").stdout.contains("{line}\nNeeds a person")
  expect_in_report(flow, line, 3, "Left behind\n  ok  may or may not have been undone\n\n")
}

test "a sweep keeps neither a long name nor a rehearsal for each trial" {
  actions = List.filled_by(450, at => "do a{at} undo nothing").join("\n")
  flow = "workflow w \{ do LONG undo manually  {actions} }"
  expect_little_memory(flow, "", 3, options: ["--sweep", "both"])
}

test "a sweep tries a step that fails and then recovers" with scenarios {
  flow = `workflow w limit 20s { do a takes 4s retry 1 wait 10s undo ua  do b takes 4s undo ub }`
  expected = """
    Without faults: w completed.

    Needs a person
      a: fail, ok  # leaves 2, first b

    Cleanly rolled back
      a: fail
      b: fail

    Result: 2 clean, 1 NOT clean.

    """

  expect_report(flow, none, 3, expected, options: "--sweep fail")
}

test "a recovery counts the attempts after a group resumes, and is built on" with scenarios {
  flow = `
    workflow w limit 12s grace 1m {
      scope s retry 1 wait 2s {
        do a retry 1 wait 1s undo ua
      }
      do b takes 4s timeout 5s undo ub
      do c undo nothing
    }
    `

  expected = """
    Without faults: w completed.

    Stuck
      a: fail times 3, ok  ub: hang  # leaves 2, first b
      a: fail times 3, ok  ua: hang  # leaves 1, first a

    Needs a person
      b: hang  # leaves 2, first b
      a: fail times 3, ok  ub: fail  # leaves 2, first b
      a: hang  # leaves 1, first a
      a: fail times 3, ok  ua: fail  # leaves 1, first a

    Cleanly rolled back
      a: fail
      a: fail times 3, ok
      b: fail
      c: fail
      c: hang

    Result: 5 clean, 6 NOT clean.

    """

  expect_report(flow, none, 3, expected, options: "--sweep both --undos")
}

// Tolerated failures

test "a workflow carries on after a failure that's tolerated" with scenarios {
  flow = `
    workflow signup {
      do create_account tolerate "already exists" undo delete_account
      do activate_plan undo deactivate_plan
    }
    `

  expected = """
    Timeline
      0s  create_account  started
      1s  create_account  FAILED, but tolerated (already exists)
      1s  activate_plan   started
      2s  activate_plan   succeeded

    Undo steps taken
      nothing

    Left behind
      nothing

    Needs attention
      nothing

    Result: signup completed.

    """

  answers = `create_account: fail "already exists"`
  expect_report(flow, answers, 0, expected)
}

test "a step is retried until it fails with a reason that it tolerates" with scenarios {
  flow = `
    workflow signup {
      do create_account retry 3 wait 5s tolerate "already exists", "duplicate" takes 2s timeout 4s
        undo delete_account
      do activate_plan undo deactivate_plan
    }
    `

  expected = """
    Timeline
       0s  create_account  started
       2s  create_account  FAILED (busy)
       2s  create_account  waiting 5s to retry
       7s  create_account  started (attempt 2)
      11s  create_account  FAILED, but tolerated (duplicate)
      11s  activate_plan   started
      12s  activate_plan   succeeded

    Undo steps taken
      nothing

    Left behind
      nothing

    Needs attention
      nothing

    Result: signup completed.

    """

  answers = `create_account: fail "busy", fail "duplicate" after 4s, ok`
  expect_report(flow, answers, 0, expected)
}

test "only the whole of one of the step's own reasons is tolerated" with scenarios {
  flow = `
    workflow signup {
      do reserve_name tolerate "taken" undo release_name
      do create_account tolerate "already exists" retry 3 undo delete_account
    }
    `

  expected = """
    Timeline
      0s  reserve_name    started
      1s  reserve_name    succeeded
      1s  create_account  started
      2s  create_account  FAILED (Already exists)
      2s  create_account  started (attempt 2)
      3s  create_account  FAILED (already exists here)
      3s  create_account  started (attempt 3)
      4s  create_account  FAILED (taken)
      4s  create_account  started (attempt 4)
      5s  create_account  FAILED
      5s  signup          failed, so it's rolled back
      5s  release_name    started to undo reserve_name
      6s  release_name    undid reserve_name

    Undo steps taken
      6s  release_name  undid reserve_name

    Left behind
      nothing

    Needs attention
      nothing

    Result: signup failed, and was cleanly rolled back.

    """

  answers = `create_account: fail "Already exists", fail "already exists here", fail "taken", fail`
  expect_report(flow, answers, 1, expected)
}

test "a group that resumes doesn't repeat a tolerated failure" with scenarios {
  flow = `
    workflow site {
      parallel hosting optional retry 1 wait 10s {
        do create_database tolerate "already exists" undo drop_database
        scope web {
          do build_site takes 2s undo nothing
          do deploy_site undo remove_site
        }
      }
    }
    `

  expected = """
    Timeline
       0s  create_database  started
       0s  build_site       started
       1s  create_database  FAILED, but tolerated (already exists)
       2s  build_site       succeeded
       2s  deploy_site      started
       3s  deploy_site      FAILED
       3s  hosting          waiting 10s to retry
      13s  hosting          resumed (attempt 2)
      13s  deploy_site      started
      14s  deploy_site      succeeded

    Undo steps taken
      nothing

    Left behind
      nothing

    Needs attention
      nothing

    Result: site completed.

    """

  answers = `create_database: fail "already exists"  deploy_site: fail, ok`
  expect_report(flow, answers, 0, expected)
}

test "a timeout isn't tolerated, and nor is an answer that comes too late" with scenarios {
  flow = `
    workflow signup {
      do create_account timeout 5s tolerate "already exists", "no answer in 5s" undo delete_account
      do activate_plan undo deactivate_plan
    }
    `

  expected = """
    Timeline
      0s  create_account  started
      5s  create_account  TIMED OUT (no answer in 5s)
      5s  signup          failed, so it's rolled back
      5s  create_account  not undone: it isn't known to have completed

    Undo steps taken
      nothing

    Left behind
      create_account  may have happened

    Needs attention
      create_account never answered. Find out whether it happened.

    Result: signup failed, and was NOT fully rolled back.

    """

  answers = `create_account: fail "already exists" after 6s`
  expect_report(flow, answers, 3, expected)
}

test "a sweep's fault isn't tolerated" with scenarios {
  flow = `
    workflow signup {
      do create_account tolerate "already exists" undo delete_account
      do activate_plan tolerate "already active" undo deactivate_plan
    }
    `

  expected = """
    Without faults: signup completed.

    Cleanly rolled back
      create_account: fail
      activate_plan: fail

    Result: 2 clean, 0 NOT clean.

    """

  expect_report(flow, none, 1, expected, options: "--sweep fail")
}

test "an empty reason is refused, and so is `tolerate` on an undo step" with scenarios {
  start = "workflow signup \{\n  do create_account tolerate \"already exists\""
  expect rehearse(start + ", \"\" undo delete_account\n}\n", none)
    == refusal("w:2:48: a reason can't be empty")
  expect rehearse(start + "\n    undo delete_account tolerate \"not found\"\n}\n", none)
    == refusal("w:3:25: an undo step can't tolerate a failure")
}

test "a rollback doesn't delete an account that already existed" with scenarios {
  undo = each("delete_account", "manually")
  flow = """
    workflow signup \{
      do reserve_name undo release_name
      do create_account tolerate "already exists" undo {undo}
      do activate_plan undo deactivate_plan
    }
    """

  expected = """
    Timeline
      0s  reserve_name    started
      1s  reserve_name    succeeded
      1s  create_account  started
      2s  create_account  FAILED, but tolerated (already exists)
      2s  activate_plan   started
      3s  activate_plan   FAILED
      3s  signup          failed, so it's rolled back
      3s  release_name    started to undo reserve_name
      4s  release_name    undid reserve_name

    Undo steps taken
      4s  release_name  undid reserve_name

    Left behind
      nothing

    Needs attention
      nothing

    Result: signup failed, and was cleanly rolled back.

    """

  answers = `create_account: fail "already exists"  activate_plan: fail`
  expect_report(flow, answers, 1, expected)
}

// Optional groups that have failed for good

test "a declined card isn't charged again because another branch is retried" with scenarios {
  flow = `
    workflow w retry 1 { parallel p {
      parallel o optional { do charge undo refund  do slow takes 10s undo us }
      do x takes 5s undo ux
    } }
    `

  expected = """
    Timeline
       0s  charge  started
       0s  slow    started
       0s  x       started
       1s  charge  FAILED (declined)
       5s  x       FAILED
      10s  slow    succeeded
      10s  w       resumed (attempt 2)
      10s  o       not resumed: it has failed for good
      10s  o       failed, but is optional, so it alone is rolled back
      10s  us      started to undo slow
      10s  x       started
      11s  us      undid slow
      15s  x       succeeded

    Undo steps taken
      11s  us  undid slow

    Left behind
      nothing

    Needs attention
      nothing

    Completed without
      o

    Result: w completed.

    """

  expect_report(flow, `charge: fail "declined", ok  x: fail, ok`, 0, expected)
}

test "a group can fail for good after it's stopped, but not if it has a retry left" with scenarios {
  flow = `
    workflow w retry 1 {
      parallel p {
        scope gift optional { do hold undo release  do charge takes 5s undo refund }
        scope mail optional { do post takes 4s retry 1 undo recall }
        scope demo optional limit 3s grace 1m { do seed takes 7s undo wipe  do tour undo nothing }
        do manual takes 2s undo manual_undo
      }
    }
    `

  expected = """
    Timeline
       0s  hold     started
       0s  post     started
       0s  seed     started
       0s  manual   started
       1s  hold     succeeded
       1s  charge   started
       2s  manual   FAILED
       3s  demo     REACHED ITS LIMIT of 3s
       4s  post     FAILED
       4s  post     not retried: a group around it has failed
       6s  charge   FAILED (declined)
       7s  seed     succeeded
       7s  w        resumed (attempt 2)
       7s  gift     not resumed: it has failed for good
       7s  demo     not resumed: it has failed for good
       7s  gift     failed, but is optional, so it alone is rolled back
       7s  release  started to undo hold
       7s  post     started
       7s  demo     failed, but is optional, so it alone is rolled back
       7s  wipe     started to undo seed
       7s  manual   started
       8s  release  undid hold
       8s  wipe     undid seed
       9s  manual   succeeded
      11s  post     succeeded

    Undo steps taken
      8s  release  undid hold
      8s  wipe     undid seed

    Left behind
      nothing

    Needs attention
      nothing

    Completed without
      gift
      demo

    Result: w completed.

    """

  answers = `charge: fail "declined", ok  post: fail, ok  manual: fail, ok`
  expect_report(flow, answers, 0, expected)
}

test "a group that isn't resumed doesn't reach its limit again" with scenarios {
  late = `scope s { do a undo ua  scope o optional limit 0s { do b undo ub } }`
  flow = "workflow w retry 1 \{ parallel p \{ {late}  do x undo ux } }"
  lines = "it has failed for good\n  1s  o  failed, but is optional"
  expect_in_report(flow, "x: fail, ok", 0, lines)
}

// Slips

test "a slip for `manually` is refused, and isn't run as an undo step" with scenarios {
  flow = "workflow w \{\n  do b undo Manual\n  do c undo uc\n}\n"
  expect rehearse(flow, "c: fail") == refusal(
    "w:2:13: an undo step can't be named `Manual`. Did you mean `undo manually` or `undo nothing`?"
  )
}

test "an option that's given twice is refused, however it's written" with scenarios {
  (arguments, option) = each(
    ("--sweep hang --sweep fail w", "--sweep"),
    ("--sweep fail --sweep fail w", "--sweep"),
    ("--sweep=hang w --sweep fail", "--sweep"),
    ("--undos --sweep fail --undos w", "--undos"),
  )

  expect run_tool(arguments, [("w", shop)]) == refusal("{option} was given twice (see --help)")
}

test "a file that's named like an option isn't a second use of it" with scenarios {
  expect run_tool("--sweep fail --undos -- --undos", [("--undos", shop)])
    == run_tool("--sweep fail --undos w", [("w", shop)])
}

// The clock's end

test "a wait that's too long for the clock can be cut short" with scenarios {
  flow = `workflow w limit 1m { do a retry 100 wait 1s backoff 9223372036854775807 undo ua }`
  expected = """
    Timeline
      0s  a  started
      1s  a  FAILED
      1s  a  waiting 1s to retry
      2s  a  started (attempt 2)
      3s  a  FAILED
      3s  a  waiting over 292 million years to retry
      1m  w  REACHED ITS LIMIT of 1m
      1m  a  not retried: a group around it has failed
      1m  w  failed, so it's rolled back

    Undo steps taken
      nothing

    Left behind
      nothing

    Needs attention
      nothing

    Result: w failed, and was cleanly rolled back.

    """

  expect_report(flow, "a: fail", 1, expected)
}

test "so can an answer and a limit that fall due after its end" with scenarios {
  flow = `
    workflow w limit 1m {
      do a undo ua
      scope s limit 9223372036854775807ms { do check undo nothing }
    }
    `

  expected = """
    Timeline
        0s  a      started
        1s  a      succeeded
        1s  check  started
        1m  w      REACHED ITS LIMIT of 1m
        1m  check  TIMED OUT (cut off by w's limit)
        1m  w      failed, so it's rolled back
        1m  ua     started to undo a
      1m1s  ua     undid a

    Undo steps taken
      1m1s  ua  undid a

    Left behind
      nothing

    Needs attention
      nothing

    Result: w failed, and was cleanly rolled back.

    """

  expect_report(flow, "check: ok after 9223372036854775807ms", 1, expected)
}
