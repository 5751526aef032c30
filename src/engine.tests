import ./clock
import ./parser
import ./spans

// Rehearses a workflow with this body, and returns the moves and the ending in short, as in
// "0s a started, 1s a succeeded: completed".
fn moves(body: Str, answers: Str, settings: Str = "") -> Text {
  flow = parser.parse("workflow w {settings} \{ {body} }")
  rehearsal = rehearse(flow, script.parse(answers, flow))
  var told = List<Text>()
  for entry in rehearsal.ledger.entries {
    :step(side, move) = entry.event else continue
    told.push("{spans.text(entry.at)} {flow.step(entry.node, side).name} {move.name}")
  }

  "{told.join(", ")}: {rehearsal.ending.name}"
}

// The same with only the starts, as in "0s a, 1s b: completed".
fn starts(body: Str, answers: Str, settings: Str = "") -> Text {
  (told, ending) = moves(body, answers, settings).cut(':')
  started = told.split_text(", ").filter_map(move => move.strip_suffix(" started"))
  "{started.join(", ")}:{ending else ""}"
}

const chain = `do a undo A  scope s { do b takes 5s undo B takes 2s  do c undo C }  do d undo D`

test "actions run in order, and take as long as the script or else the workflow says" {
  expect starts(chain, "") == "0s a, 1s b, 6s c, 7s d: completed"
  expect starts(chain, "b: ok after 1m") == "0s a, 1s b, 1m1s c, 1m2s d: completed"
  expect moves("do a undo A", "") == "0s a started, 1s a succeeded: completed"
}

test "a failure undoes the completed actions, latest first" {
  expect starts(chain, "d: fail") == "0s a, 1s b, 6s c, 7s d, 8s C, 9s B, 11s A: rolled_back"
  expect starts(chain, "c: fail") == "0s a, 1s b, 6s c, 7s B, 9s A: rolled_back"
  expect starts(chain, "a: fail") == "0s a: rolled_back"
}

test "an undo that fails or takes a person holds back the actions before it" {
  expect starts(chain, "d: fail  B: fail") == "0s a, 1s b, 6s c, 7s d, 8s C, 9s B: rolled_back"
  expect starts("do a undo A  do b undo manually  do c undo C", "c: fail")
    == "0s a, 1s b, 2s c: rolled_back"
}

test "an action with nothing to undo holds nothing back" {
  expect starts("do a undo A  do b undo nothing  do c undo C", "c: fail")
    == "0s a, 1s b, 2s c, 3s A: rolled_back"
}

test "a step that never answers leaves the workflow stuck" {
  expect starts(chain, "b: hang") == "0s a, 1s b: stuck"
  expect starts(chain, "c: fail  B: hang") == "0s a, 1s b, 6s c, 7s B: stuck"
}

const branches = `
  do a undo A
  parallel p {
    scope left { do l1 undo L1  do l2 undo L2  do l3 undo L3 }
    do r takes 10s undo R takes 5s
  }
  do z undo Z
  `

test "branches run side by side, and the next action waits for them all" {
  expect starts(branches, "") == "0s a, 1s l1, 1s r, 2s l2, 3s l3, 11s z: completed"
}

test "branches are undone side by side, and the action before them waits for them all" {
  expect starts(branches, "z: fail")
    .ends_with("z, 12s L3, 12s R, 13s L2, 14s L1, 17s A: rolled_back")
}

test "a step that's running when another branch fails is waited for, and then undone" {
  expect starts(branches, "l2: fail")
    == "0s a, 1s l1, 1s r, 2s l2, 11s L1, 11s R, 16s A: rolled_back"
}

test "nothing starts at the moment when another branch fails" {
  expect starts(branches, "r: fail after 1s") == "0s a, 1s l1, 1s r, 2s L1, 3s A: rolled_back"
}

test "a failed undo holds back its own branch, but not the others" {
  expect starts(branches, "z: fail  L3: fail").ends_with("z, 12s L3, 12s R: rolled_back")
  expect starts(branches, "z: fail  R: fail").ends_with("12s R, 13s L2, 14s L1: rolled_back")
}

test "a failure stops the outer branches while its own group is still waiting" {
  nested = `
    parallel outer {
      parallel inner { do x undo X  do slow takes 9s undo nothing }
      scope other { do y takes 2s undo Y  do z undo Z }
    }
    `

  expect starts(nested, "x: fail") == "0s x, 0s slow, 0s y, 9s Y: rolled_back"
}

test "a failed step is retried after growing waits, until it succeeds or runs out of retries" {
  body = "do a undo A  do b retry 3 wait 2s backoff 3 undo B"
  expect starts(body, "b: fail, ok") == "0s a, 1s b, 4s b: completed"
  expect starts(body, "b: fail") == "0s a, 1s b, 4s b, 11s b, 30s b, 31s A: rolled_back"
  expect starts("do a retry 1 undo A", "a: fail") == "0s a, 1s a: rolled_back"
}

test "an undo step has retries of its own" {
  body = "do a undo A  do b retry 1 undo B retry 1 wait 5s  do c undo C"
  expect starts(body, "b: fail, ok  c: fail  B: fail, ok")
    .ends_with("4s B, 10s B, 11s A: rolled_back")
  expect starts(body, "c: fail  B: fail").ends_with("3s B, 9s B: rolled_back")
}

test "a step that will be retried doesn't stop other branches, but they can stop its retries" {
  body = "parallel p \{ do a retry 1 wait 1h undo A  scope s \{ do b undo B  do c undo C } }"
  expect starts(body, "a: fail, ok") == "0s a, 0s b, 1s c, 1h1s a: completed"
  expect starts(body, "a: fail, ok  c: fail") == "0s a, 0s b, 1s c, 2s B: rolled_back"
}

test "waits that outgrow the clock are an error" {
  expect starts("do a retry 99 wait 1s backoff 2 undo A", "a: fail") fails clock.Overflow {}
}

test "a limit beyond the clock's end is an error only if it's reached" {
  body = `do a undo A  scope s limit 9223372036854775807ms { do b undo B }`
  expect starts(body, "") == "0s a, 1s b: completed"
  expect starts(body, "b: hang") fails clock.Overflow {}
}

test "a grace that ends beyond the clock's end is an error only if there's a step to cut off" {
  body = `scope o optional { do a undo A  do b undo B }`
  settings = "limit 1m grace 9223372036854775807ms"
  expect starts(body, "b: fail  A: hang", settings) == "0s a, 1s b, 2s A: stuck"
  expect starts(body, "b: hang", settings) fails clock.Overflow {}
}

test "a large retry isn't an error in itself" {
  expect starts("do a retry 999999999 undo A", "a: fail times 2, ok")
    == "0s a, 1s a, 2s a: completed"
}

test "a scope's retry resumes at the step that failed" {
  body = `do a undo A  scope s retry 1 wait 10s { do b undo B  do c retry 1 undo C }`
  expect starts(body, "c: fail times 3, ok") == "0s a, 1s b, 2s c, 3s c, 14s c, 15s c: completed"
  expect starts(body, "c: fail").ends_with("3s c, 14s c, 15s c, 16s B, 17s A: rolled_back")
}

test "a retry resumes the branches that were stopped, and leaves the finished ones alone" {
  expect starts(branches, "l2: fail, ok", "retry 1")
    == "0s a, 1s l1, 1s r, 2s l2, 11s l2, 12s l3, 13s z: completed"
  expect starts(branches, "r: fail after 1s, ok", "retry 1")
    == "0s a, 1s l1, 1s r, 2s l2, 2s r, 3s l3, 12s z: completed"
}

test "a scope that will be retried doesn't stop the branches beside it" {
  body = `parallel p { scope s retry 1 { do a undo A }  scope t { do b undo B  do c undo C } }`
  expect starts(body, "a: fail, ok") == "0s a, 0s b, 1s a, 1s c: completed"
}

test "a step that times out isn't retried or undone, and holds back the actions before it" {
  body = "do a undo A  do b timeout 5s retry 3 undo B"
  expect moves(body, each("b: hang", "b: ok after 6s", "b: fail after 6s, ok"), "retry 3")
    == "0s a started, 1s a succeeded, 1s b started, 6s b unanswered: rolled_back"
}

test "an answer at the very moment of the timeout counts" {
  expect starts("do a timeout 5s undo A", "a: ok after 5s") == "0s a: completed"
}

test "an undo step that times out isn't retried" {
  expect starts("do a undo A  do b undo B timeout 5s retry 3  do c undo C", "c: fail  B: hang")
    == "0s a, 1s b, 2s c, 3s B: rolled_back"
}

test "a timeout rules out a retry that was already due, and so stops the outer branches" {
  body = `
    parallel outer {
      parallel inner retry 1 { do x undo X  do slow timeout 5s undo SLOW }
      scope other { do y takes 5s undo Y  do z undo Z }
    }
    `

  expect starts(body, "x: fail, ok  slow: hang") == "0s x, 0s slow, 0s y, 5s Y: rolled_back"
}

test "a group that ends at the very moment of its limit is in time, but nothing starts then" {
  expect starts(chain, "", "limit 8s") == "0s a, 1s b, 6s c, 7s d: completed"
  expect starts(chain, "", "limit 7s") == "0s a, 1s b, 6s c, 7s C, 8s B, 10s A: rolled_back"
  expect starts(chain, "", "limit 0s") == ": rolled_back"
}

test "a limit cuts off a running step, whose outcome is then unknown" {
  expect moves(chain, each("", "b: hang"), "limit 3s").ends_with("3s b unanswered: rolled_back")
  expect moves(chain, "", "limit 3s grace 2s").ends_with("5s b unanswered: rolled_back")
}

test "a step that succeeds within the grace is too late, and is undone" {
  expect starts(chain, "", "limit 3s grace 3s") == "0s a, 1s b, 6s B, 8s A: rolled_back"
  expect starts("do a takes 2s undo A", "", "limit 1s grace 5s") == "0s a, 2s A: rolled_back"
}

test "a limit covers all of a group's attempts, and cuts its waits short" {
  expect starts(chain, "b: fail", "limit 20s retry 9 wait 6s")
    == "0s a, 1s b, 12s b, 20s A: rolled_back"
  expect starts("do a undo A  do b retry 1 wait 1h undo B", "b: fail", "limit 1m")
    == "0s a, 1s b, 1m A: rolled_back"
}

test "an outer retry gives a group its time again" {
  body = `scope s limit 2s { do a undo A  do b undo B  do c undo C }`
  expect starts(body, "", "retry 1 wait 1s") == "0s a, 1s b, 3s c: completed"
}

test "a limit doesn't apply to the rollback" {
  expect moves(chain, "b: fail  A: ok after 1h", "limit 10s")
    .ends_with("1h6s A succeeded: rolled_back")
}

const extras = `do a undo A  scope o optional { do b undo B  do c undo C }  do d undo D`

test "an optional group that fails is rolled back alone, before the workflow carries on" {
  expect starts(extras, "c: fail") == "0s a, 1s b, 2s c, 3s B, 4s d: completed"
  expect starts(extras, "c: fail  B: fail") == "0s a, 1s b, 2s c, 3s B, 4s d: completed"
}

test "an optional group that succeeded is undone with the rest" {
  expect starts(extras, "d: fail") == "0s a, 1s b, 2s c, 3s d, 4s C, 5s B, 6s A: rolled_back"
}

test "an optional group that was rolled back isn't run or undone again" {
  expect starts(extras, "c: fail, ok  d: fail", "retry 1")
    == "0s a, 1s b, 2s c, 3s B, 4s d, 5s d, 6s A: rolled_back"
  expect starts(extras, "c: fail  B: fail, ok  d: fail")
    == "0s a, 1s b, 2s c, 3s B, 4s d: rolled_back"
}

test "an outer limit lets an optional group's rollback finish" {
  expect starts(extras, "c: fail  B: ok after 1m", "limit 10s")
    == "0s a, 1s b, 2s c, 3s B, 1m3s A: rolled_back"
}

test "at the very moment of an outer limit, a rollback is in time if no undo step is left" {
  expect starts(`scope o optional { do a undo A  do b undo B }`, "b: fail", "limit 3s")
    == "0s a, 1s b, 2s A: completed"

  body = `scope o optional { do check undo nothing  do a undo A  do b undo B }`
  expect starts(body, "b: fail", "limit 3s999ms") == "0s check, 1s a, 2s b, 3s A: rolled_back"
  expect starts(body, "b: fail", "limit 4s") == "0s check, 1s a, 2s b, 3s A: completed"
  expect starts(body, "b: fail", "limit 4s1ms") == "0s check, 1s a, 2s b, 3s A: completed"
}

test "a rollback only goes out of a group once that moment's answers are in" {
  // x fails as B answers, so `outer` is stopped, and isn't rolled back until w resumes.
  body = `
    parallel p {
      parallel outer optional {
        scope inner optional { do b undo B  do c undo C }
        do d takes 3s undo D
        do e undo E
      }
      do x takes 3s undo X
    }
    `

  expect starts(body, "c: fail  d: fail after 2s500ms, ok  x: fail, ok", "retry 1 wait 1s")
    == "0s b, 0s d, 0s e, 0s x, 1s c, 2s B, 4s E, 4s x: completed"
}

test "an action that was about to start doesn't make a rollback late, in either branch" {
  chained = `scope s { do a undo nothing  do b undo B }`
  body = each("{chained}  do c undo C", "do c undo C  {chained}")
  expect starts("parallel o optional \{ {body} }", "c: fail", "limit 1s").ends_with(": completed")
}

type Length = Int where 1 <= it <= 3
data Branch { actions: Length, is_nested: Bool }

// Every step takes 1s, so the other branches are at each stage as `x` fails: over, or about to
// start an action or a group.
test "however many actions its branches have, a group with nothing to undo is dropped in time" (
  others: List<Branch>,
  seconds: Length,
) {
  var parts = List<Text>()
  for at, branch in others {
    var part = ""
    for step in 0..branch.actions {
      action = "do a{at}.{step} undo {if step < seconds { "nothing" } else { "u{at}.{step}" }} "
      part.add(if branch.is_nested { "scope s{at}.{step} \{ {action} } " } else { action })
    }

    parts.push("scope s{at} \{ {part} }")
  }

  parts.insert(each(0, parts.size / 2, parts.size), "do x takes {seconds}s undo X")
  expect starts("parallel o optional \{ {parts.join(" ")} }", "x: fail", "limit {seconds}s")
    .ends_with(": completed")
}

test "a wait that's cut short still ends after that moment's limits" {
  body = `parallel o optional { do a takes 500ms retry 1 wait 1h undo A  do c undo C }`
  expect starts(body, "a: fail  c: fail", "limit 1s") == "0s a, 0s c: rolled_back"
  expect starts(body, "a: fail  c: fail", "limit 1s1ms") == "0s a, 0s c: completed"
}

test "a resumed optional group doesn't repeat a step that timed out" {
  body = `parallel p { do x undo X  scope o optional { do b timeout 5s undo B } }`
  expect starts(body, "x: fail, ok  b: hang, ok", "retry 1") == "0s x, 0s b, 5s x: completed"
}

test "nothing starts again in an optional group after a timeout, in either order of its branches" {
  slow = `scope s { do c takes 10s undo C  do d undo manually }`
  check = `do b timeout 5s undo nothing`
  (written, first_starts) =
    each(("{slow} {check}", "0s x, 0s c, 0s b"), ("{check} {slow}", "0s x, 0s b, 0s c"))

  body = "parallel p \{ do x takes 8s undo X  parallel o optional \{ {written} } }"
  expect starts(body, "x: fail, ok  b: hang", "retry 1")
    == "{first_starts}, 10s x, 10s C: completed"
}

test "a retry that's left anywhere on the way up lets a stopped optional group resume" {
  (of_group, of_scope, of_step) =
    each(("retry 1", "", ""), ("", "retry 1", ""), ("", "", "retry 1"))
  group = "scope o optional {of_group} \{ scope s {of_scope} \{ do a takes 2s {of_step} undo A } }"
  expect starts("parallel p \{ do x undo X  {group} }", "x: fail, ok  a: fail, ok", "retry 1")
    == "0s x, 0s a, 2s x, 2s a: completed"
}

test "an optional group that fails for good doesn't take a stopped one around it along" {
  group = `scope outer optional { scope inner optional { do a takes 2s undo A }  do b undo B }`
  expect starts("parallel p \{ do x undo X  {group} }", "x: fail, ok  a: fail, ok", "retry 1")
    == "0s x, 0s a, 2s x, 2s b: completed"
}

const lenient = `do a undo A  do b takes 5s retry 1 tolerate "dup" undo B  do c undo C`

test "a rollback passes over a tolerated failure, but undoes that step if it succeeded" {
  expect starts(lenient, `b: fail "dup"  c: fail`) == "0s a, 1s b, 6s c, 7s A: rolled_back"
  expect starts(lenient, "c: fail") == "0s a, 1s b, 6s c, 7s B, 8s A: rolled_back"
}

test "a failure is tolerated at a limit's very moment, and in a grace without saving its group" {
  body = `do a takes 2s tolerate "dup" undo A`
  told = "0s a started, 2s a tolerated"
  expect moves(body, `a: fail "dup"`, "limit 2s") == "{told}: completed"
  expect moves(body, `a: fail "dup"`, "limit 1s grace 1s") == "{told}: rolled_back"
}

test "a step that's cut off isn't tolerated, whatever its reasons" {
  body = `do a takes 2s tolerate "dup", "cut off by w's limit" undo A`
  expect moves(body, `a: fail "dup"`, "limit 1s") == "0s a started, 1s a unanswered: rolled_back"
}

test "a failure that's tolerated after another branch has failed isn't tried again on a resume" {
  body = "parallel p retry 1 \{ do x takes 2s undo X  scope s \{ {lenient} } }"
  expect starts(body, `x: fail, ok  b: fail "dup", ok`) == "0s x, 0s a, 1s b, 6s x, 6s c: completed"
}

test "a step's reasons don't cover its undo step" {
  expect moves(lenient, `c: fail  B: fail "dup"`).ends_with("8s B failed: rolled_back")
}
