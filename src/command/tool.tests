// Helpers for the tests in this folder, which run the real main. Each run gets a simulated machine
// of its own.
import server/scenarios { CommandResult }
import ../main

// A workflow for the tests that need no particular one.
pub const shop = `
  workflow shop {
    do reserve undo release
    do charge takes 2s undo refund
    do ship undo manually
    do notify undo nothing
  }
  `

// Each of the machine's files is a name and its contents.
pub fn run_tool(arguments: Str, files: [(Str, [u8])], input: Str = "") -> CommandResult {
  var result: CommandResult? = none
  scenarios.run(main.main, autostart: false, files: files, () => {
    result = scenarios.run_command(arguments, input)
  })

  result else panic("the scene has run")
}

// Puts the workflow in the file w, and the script, if there is one, on standard input.
pub fn rehearse(flow: Str, answers: Str?, options: Str = "") -> CommandResult {
  operands = if answers is none { "w" } else { "w -" }
  run_tool("{options} {operands}", [("w", flow)], answers else "")
}

// Expects just this report on a rehearsal, or on a sweep if the options ask for one.
pub fn expect_report(flow: Str, answers: Str?, exit_code: u8, stdout: Str, options: Str = "") {
  expect rehearse(flow, answers, options) == CommandResult { exit_code, stdout }
}

pub fn expect_in_report(flow: Str, answers: Str, exit_code: u8, words: Str) {
  result = rehearse(flow, answers)
  expect result.exit_code == exit_code and result.stderr == ""
  expect result.stdout.contains(words)
}

pub fn refusal(message: Str) -> CommandResult {
  CommandResult { exit_code: 2, stderr: "rehearse: {message}\n" }
}
