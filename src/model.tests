// A plain, recursive version of the language, written from README.md and NOTES.md. It says exactly
// what should happen when, which the rules alone don't. It has no queue, and runs each branch of a
// parallel group to its end before it looks at the next.
import ./samples { Call, Part, Retries, Sample }
import ./spans
import ./styles { Style }

// Within one millisecond, what's due goes in this order, and then in the order written.
type Turn = answer | pass | limit | cutoff | start

// Something can be due only because a later turn has been taken, as when a step that takes no time
// starts, and then answers. It comes right after its cause, so `turns` begins with such causes.
data Instant { ms: Int, turns: List<(Int, Size)> = [] }

Instant is Ordered

const forever = Instant { ms: 1 << 60 }

fn Instant.then(self, delay: Int, kind: Turn, id: Size) -> Instant {
  if self == forever { return forever }
  turn = (Int(kind), id)
  causes = @turns.filter(cause => delay == 0 and cause >= turn)
  Instant { ms: @ms + delay, turns: causes + [turn] }
}

fn earliest(a: Instant, b: Instant) -> Instant {
  if a < b { a } else { b }
}

fn latest(a: Instant, b: Instant) -> Instant {
  if a < b { b } else { a }
}

// Nothing starts from `stop` on, and no answer is waited for beyond `cutoff`.
data Bounds {
  stop: Instant = forever,
  cutoff: Instant = forever,
  deadlines: List<Int> = [],    // when the limits of the groups around the part fall
  call_off: Instant = forever,  // when a part that's about to start loses its turn
}

// How a part went. The group around it can tell that it has failed for good before it ends.
data Run {
  end: Instant,
  is_done: Bool = false,
  failed_at: Instant = forever,
  timed_out_at: Instant = forever,  // which also rules out the retries of the groups around it
  is_spent: Bool = false,  // It failed with no retry to take, whether or not it was stopped.
}

// Adds another part of the same group.
fn Run.include(edit self, other: Run) {
  @end = latest(@end, other.end)
  @is_done = @is_done and other.is_done
  @failed_at = earliest(@failed_at, other.failed_at)
  @timed_out_at = earliest(@timed_out_at, other.timed_out_at)
  @is_spent = @is_spent or other.is_spent
}

type Model {
  sample: read Sample,
  lines: List<(Instant, Text)> = [],
  attempts: Map<Text, Int> = Map(),
  done: Set<Size> = Set(),       // A group that has been rolled back counts as done.
  tolerated: Set<Size> = Set(),  // These are done, but had no effect.
  timed_out: Set<Size> = Set(),
  failed_for_good: Set<Size> = Set(),
  rolled_back: Set<Size> = Set(),
  left_behind: Set<Size> = Set(),
}

fn Model.say(edit self, at: Instant, line: Str) {
  if at != forever { @lines.push((at, "{at.ms} {line}")) }
}

// Returns when a part next has its turn, which is at once if it's stopped while it waits.
fn turn_after(from: Instant, delay: Int, id: Size, stop: Instant) -> Instant {
  earliest(from.then(delay, :start, id), stop.then(0, :start, id))
}

// Returns the wait after this attempt.
fn Model.wait(edit self, at: Instant, id: Size, retries: Retries, attempt: Int, of: Str) -> Int {
  wait = retries.wait * retries.backoff.pow(attempt - 1)
  if wait > 0 { @say(at, "n{id} waiting {spans.text(wait)} to retry{of}") }
  wait
}

// Runs a step or an undo step, with its retries.
fn Model.call(edit self, call: Call, id: Size, from: Instant, bounds: Bounds) -> Run {
  is_undo = call.name != "n{id}"
  (start, success, failure, silence) = if is_undo {
    ("started to undo n{id}", "undid n{id}", "FAILED to undo n{id}", "TIMED OUT undoing n{id}")
  } else {
    ("started", "succeeded", "FAILED", "TIMED OUT")
  }

  var now = from, wait = 0, attempt = 1
  loop {
    now = turn_after(now, wait, id, bounds.stop)
    if now > bounds.stop { return Run { end: now } }

    cue = call.cue(@attempts.get(call.name) else 0)
    @attempts.increment(call.name)
    @say(now, "{call.name} {start}{if attempt > 1 { " (attempt {attempt})" } else { "" }}")

    answered = if cue.word == "hang" { forever } else { now.then(cue.after, :answer, id) }
    timeout = if call.timeout is some(span) { now.then(span, :answer, id) } else { forever }
    now = earliest(earliest(answered, timeout), bounds.cutoff.then(0, :answer, id))
    if now == forever { return Run { end: forever } }
    if now < answered {
      why: Text = if now == timeout and call.timeout is some(span) {
        "no answer in {spans.text(span)}"
      } else {
        "cut off by n{bounds.cutoff.turns[bounds.cutoff.turns.size - 1].1}'s limit"
      }

      @say(now, "{call.name} {silence} ({why})")
      @timed_out.add(id)
      return Run { end: now, failed_at: now, timed_out_at: now }
    }

    reason: Text = if cue.reason is some(given) { " ({given})" } else { "" }
    if call.tolerates(cue) {
      @say(now, "{call.name} FAILED, but tolerated{reason}")
      @tolerated.add(id)
      return Run { end: now, is_done: true }
    }

    @say(now, "{call.name} {if cue.word == "ok" { success } else { failure }}{reason}")
    if cue.word == "ok" { return Run { end: now, is_done: true } }
    if attempt > call.retries.count or now >= bounds.stop {
      return Run { end: now, failed_at: now, is_spent: attempt > call.retries.count }
    }

    wait = @wait(now, id, call.retries, attempt, if is_undo { " its undo" } else { "" })
    attempt += 1
  }
}

// An optional group that fails at the moment of an outer limit doesn't wait for the starts' turn.
fn Model.call_off(self, id: Size, part: Part, from: Instant, bounds: Bounds) -> Instant {
  if not part.is_optional or bounds.deadlines.is_empty() { return bounds.call_off }
  var alone = Model { ..self, lines: [] }
  turn = alone.run_group(id, part, from, bounds).failed_at.then(0, :pass, id)
  if turn < bounds.stop and bounds.deadlines.has(turn.ms) { turn } else { bounds.call_off }
}

fn Model.run(edit self, id: Size, from: Instant, bounds: Bounds) -> Run {
  if @done.has(id) { return Run { end: from, is_done: true } }
  if from >= bounds.stop { return Run { end: from } }
  if from < bounds.call_off < from.then(0, :start, id) { return Run { end: bounds.call_off } }

  part = copy @sample.parts[id]
  var run = match part.forward {
    some(call) => @call(call, id, from, bounds)
    none =>
      @run_group(id, part, from, Bounds { ..bounds, call_off: @call_off(id, part, from, bounds) })
  }

  // The failure of an optional group goes no further.
  if not run.is_done and (id == 0 or part.is_optional) {
    if run.is_spent { @failed_for_good.add(id) }
    if run.end >= bounds.stop { return Run { end: run.end } }
    how = if id == 0 { "so it's" } else { "but is optional, so it alone is" }
    @say(run.end, "n{id} failed, {how} rolled back")
    run = Run { end: @undo(id, run.end), is_done: true }
  }

  if run.is_done { @done.add(id) }
  run
}

// Runs a group with its retries, and within its limit.
fn Model.run_group(edit self, id: Size, part: Part, from: Instant, outer: Bounds) -> Run {
  if @failed_for_good.has(id) { return Run { end: turn_after(from, 0, id, outer.stop) } }

  deadline = if part.limit is some(span) { from.then(span, :limit, id) } else { forever }
  bounds = Bounds {
    stop: earliest(outer.stop, deadline),
    cutoff: earliest(outer.cutoff, deadline.then(part.grace, :cutoff, id)),
    deadlines: if part.limit is none { outer.deadlines } else { outer.deadlines + [deadline.ms] },
    call_off: outer.call_off,
  }

  var run = Run { end: from }, wait = 0
  for attempt in 1..=part.retries.count + 1 {
    now = turn_after(run.end, wait, id, bounds.stop)
    run = Run { end: now }
    if now > bounds.stop or @timed_out.any(action => @sample.falls_with(action) == id) { break }
    if attempt > 1 { @say(now, "n{id} resumed (attempt {attempt})") }

    run = @run_children(part, now, bounds)
    if run.is_done or attempt > part.retries.count { break }

    // With retries left, only a timeout fails the group for good.
    run.failed_at = run.timed_out_at
    run.is_spent = false
    if run.timed_out_at != forever or run.end >= bounds.stop { break }
    wait = @wait(run.end, id, part.retries, attempt, "")
  }

  if deadline < run.end and part.limit is some(span) {
    @say(deadline, "n{id} REACHED ITS LIMIT of {spans.text(span)}")
    run.include(Run { end: deadline, failed_at: deadline, is_spent: true })
  }

  run
}

fn Model.run_children(edit self, part: Part, from: Instant, outer: Bounds) -> Run {
  var bounds = outer, run = Run { end: from, is_done: true }

  // Try each branch by itself, to learn when the first of them fails for good and stops the rest.
  if part.is_parallel {
    for child in part.children {
      var alone = Model { ..self, lines: [] }
      run.failed_at = earliest(run.failed_at, alone.run(child, from, outer).failed_at)
    }
  }

  for child in part.children {
    bounds.stop = earliest(bounds.stop, run.failed_at)
    run.include(@run(child, if part.is_parallel { from } else { copy run.end }, bounds))
  }

  run
}

// Rolls a part back, and returns when that's over. All but the undo steps is passing over.
fn Model.undo(edit self, id: Size, from: Instant) -> Instant {
  if @rolled_back.has(id) { return from }
  @rolled_back.add(id)
  part = copy @sample.parts[id]
  turn = from.then(0, :pass, id)
  var end = turn
  for child in reverse part.children {
    end = latest(end, @undo(child, if part.is_parallel { turn } else { end }))
  }

  if part.forward is none { return end.then(0, :pass, id) }
  if @tolerated.has(id) { return end }
  if not part.needs_undo() or not (@done.has(id) or @timed_out.has(id)) { return end }
  is_held_back = @left_behind.any(other => @sample.follows(other, id))
  if @done.has(id) and not is_held_back and part.undo is some(call) {
    run = @call(call, id, turn, Bounds {})
    if run.is_done { return run.end }
    end = run.end
  } else {
    @say(turn, "n{id} not undone")
  }

  @left_behind.add(id)
  end
}

// Compares every line of the timeline, except those on what wasn't retried or resumed. The reason
// why an action wasn't undone is left to rules.tests.
fn compare(seed: Int, style: Style, is_lenient: Bool = false) {
  sample = Sample(seed, style, is_lenient)
  var model = Model { sample }
  _ = model.run(0, Instant { ms: 0 }, Bounds {})
  model.lines.sort_with((a, b) => a.0 < b.0)

  printed = samples.timeline(sample.report()).filter(line => not line.what.starts_with("not re"))
  expect (seed, printed.map(line => "{line.at} {line.name} {line.what.cut(':').0}"))
    == (seed, model.lines.map(line => line.1))
}

test "timelines match the model without parallel groups" {
  set_time_limit(120s)
  for seed in 0..2000 { compare(seed, :plain) }
}

test "timelines match the model with parallel groups, and limits that tie with other events" {
  set_time_limit(120s)
  for seed in 0..2000 { compare(seed, :tangled) }
}

test "timelines match the model when many steps fail or time out" {
  set_time_limit(120s)
  for seed in 0..1000 { compare(seed, :troubled) }
}

test "timelines match the model when optional groups often fail at the very moment of a limit" {
  set_time_limit(120s)
  for seed in 0..2000 { compare(seed, :crowded) }
}

test "timelines match the model when optional groups often fail for good while they're stopped" {
  set_time_limit(120s)
  for seed in 0..2000 { compare(seed, :racing) }
}

test "timelines match the model when steps tolerate some of their failures" {
  set_time_limit(120s)
  for seed in 0..2000 { compare(seed, styles.any_but_racing(seed), is_lenient: true) }
}

test "a timeline matches the model for any seed" (seed: Int) {
  compare(seed, each(Style.tangled, Style.troubled, Style.crowded, Style.racing), each(false, true))
}
