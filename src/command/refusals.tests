// Workflows and scripts that are refused, and what the message says.
import server/scenarios
import ./tool { refusal, rehearse, run_tool, shop }

with scenarios

test "a file that can't be read or parsed is refused" {
  misspelled = "\n  shipp: fail"
  expect run_tool("x", []) == refusal("x: no such file or folder")
  expect run_tool("binary", [("binary", [u8(255)])]) == refusal("binary: isn't UTF-8")
  expect run_tool("s", [("s", misspelled)])
    == refusal("s:2:3: expected `workflow`, but found `shipp`")
  expect run_tool("w s", [("w", shop), ("s", misspelled)])
    == refusal("s:2:3: the workflow has no step named `shipp`")
}

test "`times` on a step's last answer is refused" {
  (flow, answers, place) = each(
    (`workflow w { do a retry 3 undo ua }`, "a: fail times 2\n", "1:9"),
    (
      `workflow w { do pay retry 3 undo refund }`,
      "pay: fail times 2, ok\nrefund: fail, ok times 1\n",
      "2:18",
    ),
  )

  message = "the last answer repeats for ever, so remove `times` or add another answer after it"
  expect run_tool("w s", [("w", flow), ("s", answers)]) == refusal("s:{place}: {message}")
}

test "an empty reason is refused, and so is `tolerate` on an undo step" {
  start = "workflow signup \{\n  do create_account tolerate \"already exists\""
  expect rehearse(start + ", \"\" undo delete_account\n}\n", none)
    == refusal("w:2:48: a reason can't be empty")
  expect rehearse(start + "\n    undo delete_account tolerate \"not found\"\n}\n", none)
    == refusal("w:3:25: an undo step can't tolerate a failure")
}

test "a slip for `manually` is refused, and isn't run as an undo step" {
  flow = "workflow w \{\n  do b undo Manual\n  do c undo uc\n}\n"
  expect rehearse(flow, "c: fail") == refusal(
    "w:2:13: an undo step can't be named `Manual`. Did you mean `undo manually` or `undo nothing`?"
  )
}

test "a sweep is refused just as its first rehearsal would be" {
  flow = `workflow w { do a retry 999999999 undo ua }`
  (answers, cause) = each(
    ("a: fail", "too long"),
    ("a: fail after 9223372036854775807ms", "outlast the clock"),
    ("b: fail", "no step named"),
  )

  result = rehearse(flow, answers, options: "--sweep fail")
  expect result.exit_code == 2 and result.stdout == "" and result.stderr.contains(cause)
  expect result == rehearse(flow, answers)
}
