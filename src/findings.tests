import ./engine
import ./parser
import ./script

// Returns the verdict, and then the actions that were left behind.
fn judged(body: Str, answers: Str) -> Text {
  flow = parser.parse("workflow w \{ {body} }")
  rehearsal = engine.rehearse(flow, script.parse(answers, flow))
  var told = "{verdict(rehearsal).name}"
  for node in left_behind(rehearsal) { told.add(" {flow.name(node)}") }
  told
}

const chain = `do a undo A  do b undo B  do c undo nothing  do d undo D`

expect judged(chain, "") == "completed"
expect judged(chain, "a: fail") == "rolled_back_cleanly"
expect judged(chain, "d: fail") == "rolled_back_cleanly"
expect judged(chain, "d: fail  A: fail") == "not_fully_rolled_back a"
expect judged(chain, "d: fail  B: fail") == "not_fully_rolled_back b a"
expect judged(chain, "d: hang") == "stuck d b a"
expect judged("do a undo manually  do b undo B", "b: fail") == "not_fully_rolled_back a"

expect judged("do a undo A retry 1  do b undo B", "b: fail  A: fail, ok")
  == "rolled_back_after_undo_failures"

expect judged("do a undo A  do b timeout 5s undo B", "b: hang") == "not_fully_rolled_back b a"
expect judged("do a undo A  do b timeout 5s undo nothing", "b: hang") == "rolled_back_cleanly"

const extras = `do a undo A  scope o optional { do b undo B retry 1  do c undo C }  do d undo D`

expect judged(extras, "c: fail") == "completed"
expect judged(extras, "c: fail  B: fail") == "completed_with_undo_trouble b"
expect judged(extras, "c: fail  B: fail, ok") == "completed_with_undo_trouble"
expect judged(extras, "c: fail  B: fail  d: fail") == "not_fully_rolled_back b a"

const lenient = `do a undo A  do b tolerate "dup" undo manually  do c undo C`

expect judged(lenient, `b: fail "dup"`) == "completed"
expect judged(lenient, `b: fail "dup"  c: fail`) == "rolled_back_cleanly"
expect judged(lenient, `b: fail "dup"  c: fail  A: fail`) == "not_fully_rolled_back a"
expect judged(lenient, `b: fail "dup"  c: hang`) == "stuck c a"
