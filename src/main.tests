// These tests run the real main on a simulated machine.
import system { FakeDisk, FakeEnv }
import tasks
import server/scenarios { CommandResult }
import ./command/tool { expect_in_report, expect_report, refusal, rehearse, run_tool, shop }

test "a failed undo is reported, with all that it leaves behind" with scenarios {
  expected = """
    Timeline
      0s  reserve  started
      1s  reserve  succeeded
      1s  charge   started
      3s  charge   succeeded
      3s  ship     started
      4s  ship     FAILED (no van)
      4s  shop     failed, so it's rolled back
      4s  refund   started to undo charge
      5s  refund   FAILED to undo charge
      5s  reserve  not undone: charge has to be dealt with first

    Undo steps taken
      5s  refund  FAILED to undo charge

    Left behind
      charge   still in effect, since its undo failed
      reserve  still in effect, held back by charge

    Needs attention
      refund failed. Undo charge by hand.
      Work through what's left behind in the order listed.

    In the script, but never reached
      notify

    Result: shop failed, and was NOT fully rolled back.

    """

  answers = `ship: fail "no van"  refund: fail  notify: ok`
  expect run_tool("w s", [("w", shop), ("s", answers)])
    == CommandResult { exit_code: 3, stdout: expected }
}

test "each way of ending has its words and its exit code" with scenarios {
  expect rehearse(shop, none).stdout.ends_with("attention\n  nothing\n\nResult: shop completed.\n")
  expect_in_report(shop, "", 0, "Result: shop completed.")
  expect_in_report(shop, "ship: fail", 1, "Result: shop failed, and was cleanly rolled back.")
  expect_in_report(shop, "notify: fail", 3, "ship has no undo step. Undo it by hand.")
  expect_in_report(shop, "notify: hang", 3, "notify never answered. Find out whether it happened.")
  expect_in_report(shop, "ship: fail  refund: hang", 3, "Find out whether charge was undone.")
  expect_in_report(shop, "ship: hang", 3, "Result: shop is stuck, and will never finish.")
}

test "input that can't be rehearsed is refused" with scenarios {
  misspelled = "\n  shipp: fail"
  expect run_tool("x", []) == refusal("x: no such file or folder")
  expect run_tool("binary", [("binary", [u8(255)])]) == refusal("binary: isn't UTF-8")
  expect run_tool("s", [("s", misspelled)])
    == refusal("s:2:3: expected `workflow`, but found `shipp`")
  expect run_tool("w s", [("w", shop), ("s", misspelled)])
    == refusal("s:2:3: the workflow has no step named `shipp`")
  expect rehearse(shop, "ship: ok after 9223372036854775807ms")
    == refusal("the rehearsal would outlast the clock's 292 million years")
}

test "a rollback isn't clean if an undo step needed a retry" with scenarios {
  flow = `workflow w { do a undo un-a retry 1  do b undo un-b }`
  ending = "un-a failed before it succeeded. Check that a was undone properly.\n\n"
    + "Result: w failed, and was rolled back with errors."
  expect_in_report(flow, "b: fail  un-a: fail, ok", 3, ending)
}

test "a workflow that completes says which optional groups it went without" with scenarios {
  flow = `workflow w { scope o optional { do a undo un-a  do b undo un-b } }`
  unclean = "but an optional part was NOT cleanly rolled back."
  expect_in_report(flow, "b: fail", 0, "Completed without\n  o\n\nResult: w completed.")
  expect_in_report(flow, "b: fail  un-a: fail", 3, unclean)
}

test "the timeline says why a step with retries left wasn't retried" with scenarios {
  flow = `workflow w limit 1m { do a timeout 5s retry 1 wait 1h undo un-a }`
  expect_in_report(flow, "a: fail", 1, "1m  a  not retried: a group around it has failed")
  expect_in_report(flow, "a: hang", 3, "5s  a  not retried: a may have succeeded")
}

test "the timeline says why an optional group wasn't resumed" with scenarios {
  body = `parallel p { do a undo un-a  scope o optional { do b timeout 5s undo nothing } }`
  flow = "workflow w retry 1 \{ {body} }"
  expect_in_report(flow, "a: fail, ok  b: hang", 0, "5s  o  not resumed: b may have succeeded")
}

test "`times` on a step's last answer is refused" with scenarios {
  (flow, answers, place) = each(
    (`workflow w { do a retry 3 undo ua }`, "a: fail times 2\n", "1:9"),
    (
      `workflow w { do pay retry 3 undo refund }`,
      "pay: fail times 2, ok\nrefund: fail, ok times 1\n",
      "2:18",
    ),
  )

  message = "the last answer repeats for ever, so remove `times` or add another answer after it"
  expect run_tool("w s", [("w", flow), ("s", answers)]) == refusal("s:{place}: {message}")
}

test "a rollback whose last undo answers at the very moment of a limit is in time" with scenarios {
  flow = `
    workflow w limit 5s {
      do pay undo refund
      scope gift optional { do check undo nothing  do pack undo unpack  do ship undo recall }
    }
    `

  expected = """
    Timeline
      0s  pay     started
      1s  pay     succeeded
      1s  check   started
      2s  check   succeeded
      2s  pack    started
      3s  pack    succeeded
      3s  ship    started
      4s  ship    FAILED
      4s  gift    failed, but is optional, so it alone is rolled back
      4s  unpack  started to undo pack
      5s  unpack  undid pack

    Undo steps taken
      5s  unpack  undid pack

    Left behind
      nothing

    Needs attention
      nothing

    Completed without
      gift

    Result: w completed.

    """

  expect_report(flow, "ship: fail", 0, expected)
}

test "so is one that begins at that moment, and has nothing to undo" with scenarios {
  flow = `
    workflow w limit 2s {
      do pay undo refund
      scope gift optional {
        do pack undo unpack
        parallel send { do ship undo recall  do mail undo manually }
      }
    }
    `

  expected = """
    Timeline
      0s  pay   started
      1s  pay   succeeded
      1s  pack  started
      2s  pack  FAILED
      2s  gift  failed, but is optional, so it alone is rolled back

    Undo steps taken
      nothing

    Left behind
      nothing

    Needs attention
      nothing

    Completed without
      gift

    Result: w completed.

    """

  expect_report(flow, "pack: fail", 0, expected)
}

test "but an undo step starts after that moment's limits, even if it takes no time" with scenarios {
  flow = `
    workflow w limit 3s {
      do pay undo refund
      scope gift optional { do pack undo unpack takes 0s  do ship undo recall }
    }
    `

  expected = """
    Timeline
      0s  pay     started
      1s  pay     succeeded
      1s  pack    started
      2s  pack    succeeded
      2s  ship    started
      3s  ship    FAILED
      3s  gift    failed, but is optional, so it alone is rolled back
      3s  w       REACHED ITS LIMIT of 3s
      3s  unpack  started to undo pack
      3s  unpack  undid pack
      3s  w       failed, so it's rolled back
      3s  refund  started to undo pay
      4s  refund  undid pay

    Undo steps taken
      3s  unpack  undid pack
      4s  refund  undid pay

    Left behind
      nothing

    Needs attention
      nothing

    Result: w failed, and was cleanly rolled back.

    """

  expect_report(flow, "ship: fail", 1, expected)
}

// Standard output that keeps nothing but its size.
shared type Drain { size: Int = 0 }

Drain is Stdout {
  fn write(edit self, data: [u8]) { @size += data.size }
  fn flush(self) -> Stdout.flush { :done }
  fn write_unbuffered(self, _data: [u8], _more_ms: Int) -> Stdout.write_unbuffered {
    panic("a report is buffered")
  }
}

// Puts 20 KB of text wherever the workflow or the script says LONG, and expects a report of over
// 16 MB to be printed with 4 MB of memory.
fn expect_little_memory(flow: Str, answers: Str, code: u8, options: List<Text> = []) {
  long = "x".repeat(20_000)
  var disk = FakeDisk.new()
  disk.write_file("w", flow.replace("LONG", long))
  disk.write_file("s", answers.replace("LONG", long))
  with Fs, Disk, FileInfo, FileControl = edit disk,
      Env = FakeEnv { arguments: options + ["w", "s"] },
      Stdout = Drain {} {
    expect tasks.isolated(limits: tasks.Limits { memory: 4 << 20 }, () => main()) == code
    expect Stdout.size > 16 << 20
  }
}

test "a long reason isn't kept once for each retry" {
  expect_little_memory(`workflow w { do a retry 1000 undo ua }`, `a: fail "LONG"`, 1)
}

// Each kind of line that a retry repeats, with the long text in each place that it can come from.
test "nor is any other text, whichever lines repeat it" {
  stopped = `do a takes 0s undo ua  scope o optional { do LONG timeout 5s undo nothing }`
  (body, answers, code) = each(
    ("do LONG retry 500 wait 1s undo ua", "LONG: fail", 1),
    ("do LONG undo nothing  do a retry 500 undo ua", "a: fail", 1),
    ("do a undo ua retry 500  do b undo ub", `b: fail  ua: fail "LONG"`, 3),
    ("do a undo LONG retry 500  do b undo ub", "b: fail  LONG: fail", 3),
    ("do LONG undo ua retry 500 wait 1s  do b undo ub", "b: fail  ua: fail", 3),
    ("scope s retry 500 wait 1s \{ scope LONG limit 0s \{ do a undo ua } }", "", 1),
    ("parallel p retry 500 \{ {stopped} }", "a: fail after 1s, fail  LONG: hang", 1),
  )

  expect_little_memory("workflow w \{ {body} }", answers, u8(code))
}

test "a sweep is refused just as its first rehearsal would be" with scenarios {
  flow = `workflow w { do a retry 999999999 undo ua }`
  (answers, cause) = each(
    ("a: fail", "too long"),
    ("a: fail after 9223372036854775807ms", "outlast the clock"),
    ("b: fail", "no step named"),
  )

  result = rehearse(flow, answers, options: "--sweep fail")
  expect result.exit_code == 2 and result.stdout == "" and result.stderr.contains(cause)
  expect result == rehearse(flow, answers)
}

test "a sweep needs a kind that it knows" with scenarios {
  expect run_tool("--sweep ok w", [("w", shop)])
    == refusal("--sweep has to be one of fail, hang, both (see --help)")
  expect run_tool("--sweep w", [("w", shop)])
    == refusal("too few arguments for WORKFLOW [SCRIPT]: expected at least 1 (see --help)")
}

test "--undos needs a sweep" with scenarios {
  expect run_tool("--undos w", [("w", shop)]) == refusal("--undos needs --sweep (see --help)")
}

test "a sweep keeps neither a long name nor a rehearsal for each trial" {
  actions = List.filled_by(450, at => "do a{at} undo nothing").join("\n")
  flow = "workflow w \{ do LONG undo manually  {actions} }"
  expect_little_memory(flow, "", 3, options: ["--sweep", "both"])
}

test "an empty reason is refused, and so is `tolerate` on an undo step" with scenarios {
  start = "workflow signup \{\n  do create_account tolerate \"already exists\""
  expect rehearse(start + ", \"\" undo delete_account\n}\n", none)
    == refusal("w:2:48: a reason can't be empty")
  expect rehearse(start + "\n    undo delete_account tolerate \"not found\"\n}\n", none)
    == refusal("w:3:25: an undo step can't tolerate a failure")
}

// Optional groups that have failed for good

test "a declined card isn't charged again because another branch is retried" with scenarios {
  flow = `
    workflow w retry 1 { parallel p {
      parallel o optional { do charge undo refund  do slow takes 10s undo us }
      do x takes 5s undo ux
    } }
    `

  expected = """
    Timeline
       0s  charge  started
       0s  slow    started
       0s  x       started
       1s  charge  FAILED (declined)
       5s  x       FAILED
      10s  slow    succeeded
      10s  w       resumed (attempt 2)
      10s  o       not resumed: it has failed for good
      10s  o       failed, but is optional, so it alone is rolled back
      10s  us      started to undo slow
      10s  x       started
      11s  us      undid slow
      15s  x       succeeded

    Undo steps taken
      11s  us  undid slow

    Left behind
      nothing

    Needs attention
      nothing

    Completed without
      o

    Result: w completed.

    """

  expect_report(flow, `charge: fail "declined", ok  x: fail, ok`, 0, expected)
}

test "a group can fail for good after it's stopped, but not if it has a retry left" with scenarios {
  flow = `
    workflow w retry 1 {
      parallel p {
        scope gift optional { do hold undo release  do charge takes 5s undo refund }
        scope mail optional { do post takes 4s retry 1 undo recall }
        scope demo optional limit 3s grace 1m { do seed takes 7s undo wipe  do tour undo nothing }
        do manual takes 2s undo manual_undo
      }
    }
    `

  expected = """
    Timeline
       0s  hold     started
       0s  post     started
       0s  seed     started
       0s  manual   started
       1s  hold     succeeded
       1s  charge   started
       2s  manual   FAILED
       3s  demo     REACHED ITS LIMIT of 3s
       4s  post     FAILED
       4s  post     not retried: a group around it has failed
       6s  charge   FAILED (declined)
       7s  seed     succeeded
       7s  w        resumed (attempt 2)
       7s  gift     not resumed: it has failed for good
       7s  demo     not resumed: it has failed for good
       7s  gift     failed, but is optional, so it alone is rolled back
       7s  release  started to undo hold
       7s  post     started
       7s  demo     failed, but is optional, so it alone is rolled back
       7s  wipe     started to undo seed
       7s  manual   started
       8s  release  undid hold
       8s  wipe     undid seed
       9s  manual   succeeded
      11s  post     succeeded

    Undo steps taken
      8s  release  undid hold
      8s  wipe     undid seed

    Left behind
      nothing

    Needs attention
      nothing

    Completed without
      gift
      demo

    Result: w completed.

    """

  answers = `charge: fail "declined", ok  post: fail, ok  manual: fail, ok`
  expect_report(flow, answers, 0, expected)
}

test "a group that isn't resumed doesn't reach its limit again" with scenarios {
  late = `scope s { do a undo ua  scope o optional limit 0s { do b undo ub } }`
  flow = "workflow w retry 1 \{ parallel p \{ {late}  do x undo ux } }"
  lines = "it has failed for good\n  1s  o  failed, but is optional"
  expect_in_report(flow, "x: fail, ok", 0, lines)
}

// Slips

test "a slip for `manually` is refused, and isn't run as an undo step" with scenarios {
  flow = "workflow w \{\n  do b undo Manual\n  do c undo uc\n}\n"
  expect rehearse(flow, "c: fail") == refusal(
    "w:2:13: an undo step can't be named `Manual`. Did you mean `undo manually` or `undo nothing`?"
  )
}

test "an option that's given twice is refused, however it's written" with scenarios {
  (arguments, option) = each(
    ("--sweep hang --sweep fail w", "--sweep"),
    ("--sweep fail --sweep fail w", "--sweep"),
    ("--sweep=hang w --sweep fail", "--sweep"),
    ("--undos --sweep fail --undos w", "--undos"),
  )

  expect run_tool(arguments, [("w", shop)]) == refusal("{option} was given twice (see --help)")
}

test "a file that's named like an option isn't a second use of it" with scenarios {
  expect run_tool("--sweep fail --undos -- --undos", [("--undos", shop)])
    == run_tool("--sweep fail --undos w", [("w", shop)])
}

// The clock's end

test "a wait that's too long for the clock can be cut short" with scenarios {
  flow = `workflow w limit 1m { do a retry 100 wait 1s backoff 9223372036854775807 undo ua }`
  expected = """
    Timeline
      0s  a  started
      1s  a  FAILED
      1s  a  waiting 1s to retry
      2s  a  started (attempt 2)
      3s  a  FAILED
      3s  a  waiting over 292 million years to retry
      1m  w  REACHED ITS LIMIT of 1m
      1m  a  not retried: a group around it has failed
      1m  w  failed, so it's rolled back

    Undo steps taken
      nothing

    Left behind
      nothing

    Needs attention
      nothing

    Result: w failed, and was cleanly rolled back.

    """

  expect_report(flow, "a: fail", 1, expected)
}

test "so can an answer and a limit that fall due after its end" with scenarios {
  flow = `
    workflow w limit 1m {
      do a undo ua
      scope s limit 9223372036854775807ms { do check undo nothing }
    }
    `

  expected = """
    Timeline
        0s  a      started
        1s  a      succeeded
        1s  check  started
        1m  w      REACHED ITS LIMIT of 1m
        1m  check  TIMED OUT (cut off by w's limit)
        1m  w      failed, so it's rolled back
        1m  ua     started to undo a
      1m1s  ua     undid a

    Undo steps taken
      1m1s  ua  undid a

    Left behind
      nothing

    Needs attention
      nothing

    Result: w failed, and was cleanly rolled back.

    """

  expect_report(flow, "check: ok after 9223372036854775807ms", 1, expected)
}
