// How the command line is read. The tests of what the command then does are in command/, which has
// a file for each subject.
import server/scenarios
import ./command/tool { refusal, run_tool, shop }

with scenarios

test "a sweep needs a kind that it knows" {
  expect run_tool("--sweep ok w", [("w", shop)])
    == refusal("--sweep has to be one of fail, hang, both (see --help)")
  expect run_tool("--sweep w", [("w", shop)])
    == refusal("too few arguments for WORKFLOW [SCRIPT]: expected at least 1 (see --help)")
}

test "--undos needs a sweep" {
  expect run_tool("--undos w", [("w", shop)]) == refusal("--undos needs --sweep (see --help)")
}

test "an option that's given twice is refused, however it's written" {
  (arguments, option) = each(
    ("--sweep hang --sweep fail w", "--sweep"),
    ("--sweep fail --sweep fail w", "--sweep"),
    ("--sweep=hang w --sweep fail", "--sweep"),
    ("--undos --sweep fail --undos w", "--undos"),
  )

  expect run_tool(arguments, [("w", shop)]) == refusal("{option} was given twice (see --help)")
}

test "a file that's named like an option isn't a second use of it" {
  expect run_tool("--sweep fail --undos -- --undos", [("--undos", shop)])
    == run_tool("--sweep fail --undos w", [("w", shop)])
}
