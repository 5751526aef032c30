// Checks the rules in NOTES.md against the reports that random workflows print.
import ./samples { Call, Line, Sample }
import ./styles { Style }

type State = untried | running | succeeded | failed | tolerated | timed_out

// What the timeline has said so far about one step.
data Seen { state: State = :untried, attempts: Int = 0, since: Int = 0 }

type Audit {
  sample: Sample,
  forward: List<Seen>,
  undo: List<Seen>,
  rolled_back: Set<Size> = Set(),   // the groups whose rollback has begun
  failed_undos: Set<Size> = Set(),  // the actions whose undo step has failed, first to fail first
  passed_over: Set<Size> = Set(),   // the actions that the timeline says weren't undone

  retries_left: List<Int>,             // for each action's step and each group
  failed_for_good: Set<Size> = Set(),  // optional groups, and the workflow itself
  overtaken: Set<Size> = Set(),        // those of them around which a group has since resumed
  not_resumed: Set<Size> = Set(),      // those that the timeline says weren't resumed
}

fn Audit.actions(self) -> List<Size> {
  var found = List<Size>()
  for id, part in @sample.parts {
    if part.forward is not none { found.push(id) }
  }

  found
}

fn Audit.is_in_effect(self, id: Size) -> Bool {
  @sample.parts[id].needs_undo()
    and @forward[id].state is :running | :succeeded | :timed_out
    and @undo[id].state != :succeeded
}

fn Audit.holder(self, id: Size) -> Size? {
  @actions().first_where(other => @sample.follows(other, id) and @is_in_effect(other))
}

fn Audit.is_held_back(self, id: Size) -> Bool { @holder(id) is not none }

fn Audit.is_dropped(self, id: Size) -> Bool {
  @sample.parts[id].path.any(group => @rolled_back.has(group))
}

// Whether a step has timed out, and this action is bound to be rolled back along with it.
fn Audit.is_doomed(self, id: Size) -> Bool {
  path = @sample.parts[id].path
  @actions()
    .any(other => @forward[other].state == :timed_out and path.has(@sample.falls_with(other)))
}

fn Audit.check_start(self, id: Size, at: Int) {
  expect not @is_dropped(id)
  expect not @is_doomed(id)
  expect not @sample.parts[id].path.any(group => @failed_for_good.has(group))
  expect at < (@sample.parts[0].limit else Int.max_value())
  for other in @actions() {
    if @sample.follows(other, id) { expect @forward[other].state == :untried }
    if @sample.follows(id, other) {
      expect @forward[other].state is :succeeded | :tolerated or @is_dropped(other)
      expect @forward[other].state != :running and @undo[other].state != :running
    }
  }
}

fn Audit.check_undo_start(self, id: Size, call: Call) {
  expect @forward[id].state == :succeeded and @is_dropped(id) and not @is_held_back(id)
  expect @undo[id].attempts <= call.retries.count
}

// Follows one step's lines, which have to match what the script has for it.
fn Seen.take_in(edit self, line: Line, call: Call) {
  if line.is_start() {
    expect @state is :untried | :failed
    self = Seen { state: :running, attempts: @attempts + 1, since: line.at }
    return
  }

  expect @state == :running
  cue = call.cue(@attempts - 1)
  took = line.at - @since
  expect took <= (call.timeout else took)
  if line.what.starts_with("TIMED OUT") {
    expect cue.word == "hang" or took < cue.after
    @state = :timed_out
  } else if call.tolerates(cue) {
    expect took == cue.after and line.what == "FAILED, but tolerated ({cue.reason else ""})"
    @state = :tolerated
  } else {
    expect not line.what.contains("tolerated")
    @state = if line.what.starts_with("FAILED") { :failed } else { :succeeded }
    expect took == cue.after and cue.word == if @state == :failed { "fail" } else { "ok" }
  }
}

// Works out which groups have failed for good, from the lines of a group or an action's step. It
// takes no notice of what has been stopped.
fn Audit.follow_failures(edit self, id: Size, what: Str) {
  group = @sample.falls_with(id)
  is_late = what.starts_with("REACHED ITS LIMIT")
  if is_late { @retries_left[id] = 0 }
  if what.contains("(attempt ") { @retries_left[id] -= 1 }

  has_failed = is_late or (what.starts_with("FAILED") and not what.contains("tolerated"))
  can_retry = @sample.parts[id].path.any(part => part >= group and @retries_left[part] > 0)
  if what.starts_with("TIMED OUT") or (has_failed and not can_retry) { @failed_for_good.add(group) }
}

// What's inside a group that resumes gets its retries afresh.
fn Audit.resume(edit self, id: Size) {
  expect not @sample.parts[id].path.any(group => @failed_for_good.has(group))
  for inner, part in @sample.parts {
    if inner == id or not part.path.has(id) { continue }
    @retries_left[inner] = part.retry_count()
    if @failed_for_good.has(inner) { @overtaken.add(inner) }
  }
}

fn Audit.check_not_resumed(self, id: Size, what: Str) {
  expect @overtaken.has(id) and not @is_dropped(id)
  timed_out = @actions()
    .filter(action => @forward[action].state == :timed_out and @sample.falls_with(action) == id)
  if timed_out.is_empty() {
    expect what == "not resumed: it has failed for good"
  } else {
    expect timed_out.any(action => what == "not resumed: n{action} may have succeeded")
  }
}

fn Audit.take_in(edit self, line: Line) {
  id = Size(line.name[1..].to_int() else panic("a name ends with its position"))
  part = @sample.parts[id]
  if line.name == "n{id}" { @follow_failures(id, line.what) }
  if line.what.starts_with("failed, ") {
    expect (id == 0 or part.is_optional) and not @rolled_back.has(id)
    expect @failed_for_good.has(id) and @not_resumed.has(id) == @overtaken.has(id)
    @rolled_back.add(id)
  } else if line.what.starts_with("resumed") {
    @resume(id)
  } else if line.what.starts_with("not resumed") {
    @check_not_resumed(id, line.what)
    @not_resumed.add(id)
  } else if part.undo is some(call) and call.name == line.name {
    if line.is_start() { @check_undo_start(id, call) }
    @undo[id].take_in(line, call)
    if @undo[id].state == :failed { @failed_undos.add(id) }
  } else if line.what.starts_with("not undone") {
    expect line.what == "not undone: {@obstacle(id)}" and @is_in_effect(id) and @is_dropped(id)
    @passed_over.add(id)
  } else if part.forward is some(call) and not is_remark(line) {
    if line.is_start() { @check_start(id, line.at) }
    @forward[id].take_in(line, call)
  }
}

fn is_remark(line: Line) -> Bool {
  line.what.starts_with("not ") or line.what.starts_with("waiting")
}

// Whether the rules, or the workflow's own text, kept this action from being undone.
fn Audit.has_excuse(self, id: Size) -> Bool {
  call = @sample.parts[id].undo else return true
  @forward[id].state == :timed_out
    or @is_held_back(id)
    or @undo[id].state == :timed_out
    or (@undo[id].state == :failed and @undo[id].attempts == call.retries.count + 1)
}

// Says why a rollback can't start to undo this action now.
fn Audit.obstacle(self, id: Size) -> Text {
  if @forward[id].state == :timed_out { return "it isn't known to have completed" }
  if @holder(id) is some(other) { return "n{other} has to be dealt with first" }
  expect @sample.parts[id].is_manual
  "that takes a person"
}

// Says how an action that's left behind stands at the end.
fn Audit.standing(self, id: Size, is_stuck: Bool) -> Text {
  if @forward[id].state is :running | :timed_out { return "may have happened" }
  if @undo[id].state is :running | :timed_out { return "may or may not have been undone" }
  if @undo[id].state == :failed { return "still in effect, since its undo failed" }
  if @sample.parts[id].is_manual { return "still in effect, and only a person can undo it" }
  if @holder(id) is some(other) { return "still in effect, held back by n{other}" }
  expect is_stuck
  "still in effect, since the workflow is stuck"
}

// Returns all that a person should be told. `left` has what's left behind, in the order written.
fn Audit.advice(self, left: [Size]) -> List<Text> {
  var advice = List<Text>()
  for id in reverse @actions() {
    is_left = left.has(id)
    if @forward[id].state == :running or (is_left and @forward[id].state == :timed_out) {
      advice.push("n{id} never answered. Find out whether it happened.")
    } else if is_left and @sample.parts[id].is_manual {
      advice.push("n{id} has no undo step. Undo it by hand.")
    } else if @undo[id].state is :running | :timed_out {
      advice.push("u{id} never answered. Find out whether n{id} was undone.")
    } else if @undo[id].state == :failed {
      advice.push("u{id} failed. Undo n{id} by hand.")
    }
  }

  for id in @failed_undos {
    if @undo[id].state == :succeeded {
      advice.push("u{id} failed before it succeeded. Check that n{id} was undone properly.")
    }
  }

  if left.size > 1 {
    advice.push("Work through what's left behind in the order listed.")
  }

  advice
}

// Returns the groups that rolled themselves back, and aren't inside another that did.
fn Audit.outermost_dropped(self) -> List<Text> {
  groups = @rolled_back.keys().sorted()
  groups
    .filter(id => @sample.parts[id].path.count(group => groups.has(group)) == 1)
    .map(id => "n{id}")
}

fn Audit.new(take sample: Sample) -> Audit {
  unseen = List.filled(sample.parts.size, Seen {})
  retries_left = sample.parts.map(part => part.retry_count())
  Audit { sample, forward: unseen, undo: unseen, retries_left }
}

fn Audit.follow_timeline(edit self, lines: [Line]) {
  expect lines.map(line => line.at).is_sorted()
  for line in lines { @take_in(line) }
}

// What the report has to say, once the whole timeline has been followed

fn Audit.is_stuck(self) -> Bool { (@forward + @undo).any(seen => seen.state == :running) }
fn Audit.has_failed(self) -> Bool { @rolled_back.has(0) }
fn Audit.has_completed(self) -> Bool { not @is_stuck() and not @has_failed() }

// Returns the actions that are left behind, in the order written.
fn Audit.left(self) -> List<Size> {
  is_stuck = @is_stuck()
  @actions().filter(id => @is_in_effect(id) and (is_stuck or @is_dropped(id)))
}

// Whether it ended with no undo step having failed or timed out, and with nothing left behind.
fn Audit.is_clean(self, lines: [Line]) -> Bool {
  not @is_stuck()
    and @left().is_empty()
    and undo_outcomes(lines).all(line => line.what.starts_with("undid"))
}

fn undo_outcomes(lines: [Line]) -> List<Line> {
  lines.filter(line => line.name.starts_with("u") and not line.is_start())
}

// Unless the workflow is stuck, each rollback has begun, and has undone all that it could.
fn Audit.check_rollbacks(self) {
  if @is_stuck() { return }
  expect @failed_for_good.all(group => @is_dropped(group))
  for id in @left() {
    expect @has_excuse(id)
    expect @passed_over.has(id) == (@undo[id].attempts == 0)
  }
}

fn check_undo_steps_taken(printed: Str, lines: [Line]) {
  expect samples.timeline(printed, "Undo steps taken") == undo_outcomes(lines)
}

fn Audit.check_left_behind(self, printed: Str) {
  expect samples.section(printed, "Left behind")
    == @left().reversed().map(id => "n{id} {@standing(id, @is_stuck())}")
}

fn Audit.check_needs_attention(self, printed: Str, lines: [Line]) {
  advice = samples.section(printed, "Needs attention")
  expect advice == @advice(@left())
  expect advice.is_empty() == @is_clean(lines)
}

fn Audit.check_completed_without(self, printed: Str) {
  expect samples.optional_section(printed, "Completed without")
    == if @has_completed() { @outermost_dropped() } else { [] }
  if @has_completed() {
    expect @actions().all(id => @forward[id].state is :succeeded | :tolerated or @is_dropped(id))
  }
}

fn Audit.check_never_reached(self, printed: Str, lines: [Line]) {
  scripted = @sample.script.map(line => line.0)
  expect samples.optional_section(printed, "In the script, but never reached")
    == scripted.filter(step => not lines.any(line => line.name == step and line.is_start()))
}

fn result_line(printed: Str) -> Text { printed.lines().last() else panic("a report isn't empty") }

fn Audit.check_result(self, printed: Str, lines: [Line]) {
  result = result_line(printed)
  is_clean = @is_clean(lines)
  expect result.contains("stuck") == @is_stuck()
  expect result.starts_with("Result: n0 completed") == @has_completed()
  expect result.ends_with("completed.") == (is_clean and not @has_failed())
  expect result.ends_with("was cleanly rolled back.") == (is_clean and @has_failed())
  expect result.ends_with("NOT fully rolled back.")
    == (not @is_stuck() and @has_failed() and not @left().is_empty())
}

// Checks the report for one sample, and returns it.
fn audit(seed: Int, style: Style, is_lenient: Bool = false) -> Text {
  var checks = Audit(Sample(seed, style, is_lenient))
  printed = checks.sample.report()
  lines = samples.timeline(printed)
  checks.follow_timeline(lines)
  checks.check_rollbacks()

  check_undo_steps_taken(printed, lines)
  checks.check_left_behind(printed)
  checks.check_needs_attention(printed, lines)
  checks.check_completed_without(printed)
  checks.check_never_reached(printed, lines)
  checks.check_result(printed, lines)
  printed
}

test "a random workflow keeps every rule" (seed: Int) {
  style = each(Style.tangled, Style.troubled, Style.crowded, Style.racing)
  _ = audit(seed, style, each(false, true))
}

test "the rules hold in workflows that between them end in every way and give every reason" {
  set_time_limit(120s)
  var results = Set<Text>()
  var unsaid: List<Text> = [
    "it isn't known to have completed",
    "has to be dealt with first",
    "that takes a person",
    "may have happened",
    "may or may not have been undone",
    "since its undo failed",
    "only a person can undo it",
    "held back by",
    "since the workflow is stuck",
    "whether it happened",
    "has no undo step",
    "was undone.",
    "failed. Undo",
    "failed before it succeeded",
    "in the order listed",
    "Completed without",
    "never reached",
  ]

  for seed in 0..1000 {
    printed = audit(seed, :tangled)
    results.add(result_line(printed))
    unsaid.retain(words => not printed.contains(words))
  }

  expect results.size == 6
  expect unsaid == []
}

test "the rules hold when many steps fail or time out" {
  set_time_limit(120s)
  for seed in 0..2000 { _ = audit(seed, :troubled) }
}

test "the rules hold when optional groups often fail for good while they're stopped" {
  set_time_limit(120s)
  var not_resumed = 0
  for seed in 0..2000 {
    if audit(seed, :racing).contains("it has failed for good") { not_resumed += 1 }
  }

  expect not_resumed > 20
}

test "the rules hold when steps tolerate failures, however the workflow then ends" {
  set_time_limit(120s)
  var results = Set<Text>()
  for seed in 0..2000 {
    printed = audit(seed, styles.any_but_racing(seed), is_lenient: true)
    if printed.contains("but tolerated") { results.add(result_line(printed)) }
  }

  expect results.size == 6
}
