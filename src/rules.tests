// Checks the rules in NOTES.md against the reports that random workflows print.
import ./samples { Call, Line, Sample }

type State = untried | running | succeeded | failed | timed_out

// What the timeline has said so far about one step.
data Seen { state: State = :untried, attempts: Int = 0, since: Int = 0 }

type Audit {
  sample: Sample,
  forward: List<Seen>,
  undo: List<Seen>,
  rolled_back: Set<Size> = Set(),  // the groups whose rollback has begun
}

fn Audit.actions(self) -> List<Size> {
  var found = List<Size>()
  for id, part in @sample.parts {
    if part.forward is not none { found.push(id) }
  }

  found
}

fn Audit.is_in_effect(self, id: Size) -> Bool {
  @sample.parts[id].needs_undo()
    and @forward[id].state is :running | :succeeded | :timed_out
    and @undo[id].state != :succeeded
}

fn Audit.is_held_back(self, id: Size) -> Bool {
  @actions().any(other => @sample.follows(other, id) and @is_in_effect(other))
}

fn Audit.is_dropped(self, id: Size) -> Bool {
  @sample.parts[id].path.any(group => @rolled_back.has(group))
}

fn Audit.check_start(self, id: Size, at: Int) {
  expect not @is_dropped(id)
  expect at < (@sample.parts[0].limit else Int.max_value())
  for other in @actions() {
    if @sample.follows(other, id) { expect @forward[other].state == :untried }
    if @sample.follows(id, other) {
      expect @forward[other].state == :succeeded or @is_dropped(other)
      expect @forward[other].state != :running and @undo[other].state != :running
    }
  }
}

fn Audit.check_undo_start(self, id: Size, call: Call) {
  expect @forward[id].state == :succeeded and @is_dropped(id) and not @is_held_back(id)
  expect @undo[id].attempts <= call.retries.count
}

// Follows one step's lines, which have to match what the script has for it.
fn Seen.take_in(edit self, line: Line, call: Call) {
  if line.what.starts_with("started") {
    expect @state is :untried | :failed
    self = Seen { state: :running, attempts: @attempts + 1, since: line.at }
    return
  }

  expect @state == :running
  cue = call.cue(@attempts - 1)
  took = line.at - @since
  expect took <= (call.timeout else took)
  if line.what.starts_with("TIMED OUT") {
    expect cue.word == "hang" or took < cue.after
    @state = :timed_out
  } else {
    @state = if line.what.starts_with("FAILED") { :failed } else { :succeeded }
    expect took == cue.after and cue.word == if @state == :failed { "fail" } else { "ok" }
  }
}

fn Audit.take_in(edit self, line: Line) {
  id = Size(line.name[1..].to_int() else panic("a name ends with its position"))
  part = @sample.parts[id]
  is_start = line.what.starts_with("started")
  if line.what.starts_with("failed, ") {
    expect (id == 0 or part.is_optional) and not @rolled_back.has(id)
    @rolled_back.add(id)
  } else if part.undo is some(call) and call.name == line.name {
    if is_start { @check_undo_start(id, call) }
    @undo[id].take_in(line, call)
  } else if part.forward is some(call) and not is_remark(line) {
    if is_start { @check_start(id, line.at) }
    @forward[id].take_in(line, call)
  }
}

fn is_remark(line: Line) -> Bool {
  line.what.starts_with("not ") or line.what.starts_with("waiting")
}

// Whether the rules, or the workflow's own text, kept this action from being undone.
fn Audit.has_excuse(self, id: Size) -> Bool {
  call = @sample.parts[id].undo else return true
  @forward[id].state == :timed_out
    or @is_held_back(id)
    or @undo[id].state == :timed_out
    or (@undo[id].state == :failed and @undo[id].attempts == call.retries.count + 1)
}

// Checks the report for one sample, and returns its last line.
fn audit(seed: Int) -> Text {
  sample = Sample(seed, :tangled)
  printed = sample.report()
  unseen = List.filled(sample.parts.size, Seen {})
  var checks = Audit { sample, forward: unseen, undo: unseen }
  lines = samples.timeline(printed)
  expect lines.map(line => line.at).is_sorted()
  for line in lines { checks.take_in(line) }

  is_stuck = (checks.forward + checks.undo).any(seen => seen.state == :running)
  left =
    checks.actions().filter(id => checks.is_in_effect(id) and (is_stuck or checks.is_dropped(id)))
  listed = samples.section(printed, "Left behind").map(words => words[0])
  expect listed == left.reversed().map(id => "n{id}")
  expect is_stuck or left.all(id => checks.has_excuse(id))

  undo_lines =
    lines.filter(line => line.name.starts_with("u") and not line.what.starts_with("started"))
  expect samples.section(printed, "Undo steps taken").map(words => words[1])
    == undo_lines.map(line => line.name)

  is_clean =
    not is_stuck and left.is_empty() and undo_lines.all(line => line.what.starts_with("undid"))
  has_failed = checks.rolled_back.has(0)
  result: Text = printed.lines().last() else panic("a report isn't empty")
  expect samples.section(printed, "Needs attention").is_empty() == is_clean
  expect result.contains("stuck") == is_stuck
  expect result.ends_with("was cleanly rolled back.") == (is_clean and has_failed)
  expect result.ends_with("completed.") == (is_clean and not has_failed)
  if not is_stuck and not has_failed {
    expect checks.actions()
      .all(id => checks.forward[id].state == :succeeded or checks.is_dropped(id))
  }

  result
}

test "a random workflow keeps every rule" (seed: Int) { _ = audit(seed) }

test "so do a thousand more, which between them end in every way" {
  set_time_limit(120s)
  var results = Set<Text>()
  for seed in 0..1000 { results.add(audit(seed)) }
  expect results.size == 6
}
