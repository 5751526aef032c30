// A plain, recursive version of the language without parallel groups, written from README.md. It
// says exactly when each step should start, which the rules alone don't.
import ./samples { Call, Retries, Sample }

const forever = 1 << 60

type Outcome = done | failed | unknown

// A step will never answer, so nothing more happens.
data Stuck {}

// Nothing starts from `stop` on, and no answer is waited for beyond `cutoff`.
data Bounds { stop: Int, cutoff: Int }

type Model {
  sample: Sample,
  now: Int = 0,
  starts: List<Text> = [],
  attempts: Map<Text, Int> = Map(),
  outcomes: Map<Size, Outcome> = Map(),  // A group that has been rolled back counts as done.
  rolled_back: Set<Size> = Set(),
  left_behind: Set<Size> = Set(),
}

// Waits before a retry, and returns whether there is one.
fn Model.wait(edit self, retries: Retries, used: Int, bounds: Bounds) -> Bool {
  if used == retries.count or @now >= bounds.stop { return false }
  @now = min(@now + retries.wait * retries.backoff.pow(used), bounds.stop)
  @now < bounds.stop
}

fn Model.call(edit self, call: Call, bounds: Bounds) -> Outcome {
  var used = 0
  loop {
    cue = call.cue(@attempts.get(call.name) else 0)
    @attempts.increment(call.name)
    @starts.push("{call.name} at {@now}")
    answered = if cue.word == "hang" { forever } else { @now + cue.after }
    @now = min(min(answered, @now + (call.timeout else forever)), bounds.cutoff)
    if @now == forever { fail Stuck {} }
    if @now < answered { return :unknown }
    if cue.word == "ok" { return :done }
    if not @wait(call.retries, used, bounds) { return :failed }
    used += 1
  }
}

fn Model.run(edit self, id: Size, bounds: Bounds) -> Outcome {
  if @outcomes.get(id) == :done { return :done }
  if @now >= bounds.stop { return :failed }
  if @outcomes.get(id) == :unknown { return :unknown }

  part = copy @sample.parts[id]
  if part.forward is some(call) {
    outcome = @call(call, bounds)
    @outcomes[id] = outcome
    return outcome
  }

  outcome = @run_group(part, bounds)
  if outcome != :done {
    if id != 0 and not part.is_optional { return outcome }
    if @now >= bounds.stop { return :failed }
    @undo(id)
  }

  @outcomes[id] = :done
  :done
}

fn Model.run_group(edit self, part: samples.Part, outer: Bounds) -> Outcome {
  deadline = @now + (part.limit else forever)
  bounds = Bounds {
    stop: min(outer.stop, deadline),
    cutoff: min(outer.cutoff, deadline + part.grace),
  }

  var used = 0
  loop {
    var outcome = Outcome.done
    for child in part.children {
      if outcome == :done { outcome = @run(child, bounds) }
    }

    if outcome == :done and @now > deadline { return :failed }
    if outcome != :failed or not @wait(part.retries, used, bounds) { return outcome }
    used += 1
  }
}

fn Model.undo(edit self, id: Size) {
  if @rolled_back.has(id) { return }
  @rolled_back.add(id)
  part = copy @sample.parts[id]
  for child in reverse part.children { @undo(child) }

  outcome = @outcomes.get(id) else return
  if not part.needs_undo() or outcome == :failed { return }
  if outcome == :done and @left_behind.all(other => other < id) and part.undo is some(call) {
    if @call(call, Bounds { stop: forever, cutoff: forever }) == :done { return }
  }

  @left_behind.add(id)
}

test "without parallel groups, every step starts just when the model says" {
  set_time_limit(120s)
  for seed in 0..2000 {
    sample = Sample(seed, :plain)
    var model = Model { sample }
    _ = model.run(0, Bounds { stop: forever, cutoff: forever }) catch Stuck {} {}

    started = samples.timeline(sample.report()).filter(line => line.what.starts_with("started"))
    expect (seed, started.map(line => "{line.name} at {line.at}")) == (seed, model.starts)
  }
}
