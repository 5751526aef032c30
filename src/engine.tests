import ./parser
import ./spans

// Rehearses a workflow with this body, and returns the moves and the ending in short, as in
// "0s a started, 1s a succeeded: completed".
fn moves(body: Str, answers: Str, settings: Str = "") -> Text {
  flow = parser.parse("workflow w {settings} \{ {body} }")
  rehearsal = rehearse(flow, script.parse(answers, flow))
  var told = List<Text>()
  for entry in rehearsal.ledger.entries {
    :step(side, move) = entry.event else continue
    told.push("{spans.text(entry.at)} {flow.step(entry.node, side).name} {move.name}")
  }

  "{told.join(", ")}: {rehearsal.ending.name}"
}

// The same with only the starts, as in "0s a, 1s b: completed".
fn starts(body: Str, answers: Str, settings: Str = "") -> Text {
  (told, ending) = moves(body, answers, settings).cut(':')
  started = told.split_text(", ").filter_map(move => move.strip_suffix(" started"))
  "{started.join(", ")}:{ending else ""}"
}

const chain = `do a undo A  scope s { do b takes 5s undo B takes 2s  do c undo C }  do d undo D`

test "actions run in order, and take as long as the script or else the workflow says" {
  expect starts(chain, "") == "0s a, 1s b, 6s c, 7s d: completed"
  expect starts(chain, "b: ok after 1m") == "0s a, 1s b, 1m1s c, 1m2s d: completed"
  expect moves("do a undo A", "") == "0s a started, 1s a succeeded: completed"
}

test "a failure undoes the completed actions, latest first" {
  expect starts(chain, "d: fail") == "0s a, 1s b, 6s c, 7s d, 8s C, 9s B, 11s A: rolled_back"
  expect starts(chain, "c: fail") == "0s a, 1s b, 6s c, 7s B, 9s A: rolled_back"
  expect starts(chain, "a: fail") == "0s a: rolled_back"
}

test "an undo that fails or takes a person holds back the actions before it" {
  expect starts(chain, "d: fail  B: fail") == "0s a, 1s b, 6s c, 7s d, 8s C, 9s B: rolled_back"
  expect starts("do a undo A  do b undo manually  do c undo C", "c: fail")
    == "0s a, 1s b, 2s c: rolled_back"
}

test "an action with nothing to undo holds nothing back" {
  expect starts("do a undo A  do b undo nothing  do c undo C", "c: fail")
    == "0s a, 1s b, 2s c, 3s A: rolled_back"
}

test "a step that never answers leaves the workflow stuck" {
  expect starts(chain, "b: hang") == "0s a, 1s b: stuck"
  expect starts(chain, "c: fail  B: hang") == "0s a, 1s b, 6s c, 7s B: stuck"
}
