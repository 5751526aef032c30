import ./parser
import ./samples { Sample }
import ./script

// Ends each line with a comment, and then with this line break.
fn commented(lines: [Str], line_break: Str) -> Text {
  "# first{line_break}" + lines.map(line => "{line} #\ta \"remark\" é{line_break}").join("")
}

test "comments and the kind of line ending change nothing" (seed: Int) {
  line_break = each("\n", "\r\n", "\r", "\u{c}")
  sample = Sample(seed, :tangled)
  answers = samples.script_text(sample.script)
  flow = parser.parse(sample.workflow)
  expect script.parse(commented(answers.lines(), line_break), flow) == script.parse(answers, flow)
  expect parser.parse(commented(sample.workflow.lines(), line_break)) == flow
}

test "any other line break is refused after a comment, and never hides the next line" {
  line_break = each("\u{b}", "\u{85}", "\u{2028}", "\u{2029}")
  flow = parser.parse(`workflow w { do a undo b }`)
  expect script.parse("# first{line_break}a: fail", flow) fails scan.ParseError { .. }
}
