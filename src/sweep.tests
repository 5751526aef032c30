// Compares sweeps of random workflows with a plain model, which writes out each trial's script and
// reads the usual report on it.
import random
import scan
import ./parser
import ./report
import ./samples { Sample }
import ./styles { Style }

const headings: List<Text> = [
  "Can't be rehearsed",
  "Stuck",
  "Needs a person",
  "Cleanly rolled back",
  "Completed",
]

// What the usual report says. `heading` is a position in `headings`.
data Told { heading: Size, result: Text = "", left: List<Text> = [], started: List<Text> = [] }

// Each fault is a step's name and its answer.
data Tried { faults: List<(Text, Text)>, told: Told }

// `steps` has the steps and undo steps in the order written, and `named` those in the script.
data Subject { workflow: Text, script: Text, steps: List<Text>, named: List<Text> }

// A sample's script names nearly every step, so this keeps just a few of its lines. In some, the
// backoffs are so steep that a second retry would outlast the clock.
fn Subject.new(seed: Int, style: Style, is_lenient: Bool) -> Subject {
  sample = Sample(seed, style, is_lenient)
  var rng = random.new(seed), steps = List<Text>()
  lines = sample.script.first_items(rng.below(6))
  for part in sample.parts {
    if part.forward is some(call) { steps.push(call.name) }
    if part.undo is some(call) { steps.push(call.name) }
  }

  backoff = if rng.chance(0.3) { Int.max_value() } else { 2 }
  Subject {
    workflow: sample.workflow.replace("backoff 2", "backoff {backoff}"),
    script: samples.script_text(lines),
    steps,
    named: lines.map(line => line.0),
  }
}

fn Subject.rehearsed_with(self, line: Str) -> Told {
  printed = samples.report_on(@workflow, "{@script}\n{line}") catch e {
    // Only the engine may refuse it. A line that can't be read is a bug in the sweep.
    if e is scan.ParseError(_) { panic("a trial's line is valid in a script") }
    return Told { heading: 0 }
  }

  result = printed.cut_text("Result: ").1 else panic("a report ends with its result")
  Told {
    heading: match result {
      "n0 is stuck, and will never finish.\n" => 1
      "n0 failed, and was cleanly rolled back.\n" => 3
      "n0 completed.\n" => 4
      else => 2
    },
    result,
    left: samples.section(printed, "Left behind").map(left => copy left.cut(' ').0),
    started: samples.timeline(printed).filter(event => event.is_start()).map(start => start.name),
  }
}

fn written(faults: [(Text, Text)]) -> Text { samples.script_text(faults, separator: "  ") }

fn Told.comment(self) -> Text {
  if @left.is_empty() { "" } else { "  # leaves {@left.size}, first {@left[0]}" }
}

// A sample's steps start with n, and its undo steps with u.
fn Subject.built_on(self, base: Tried, initial: Str, answers: [Text]) -> List<Tried> {
  var trials = List<Tried>()
  for step in @steps {
    if not step.starts_with(initial) or not base.told.started.has(step) or @named.has(step) {
      continue
    }

    for answer in answers {
      faults = base.faults + [(step, answer)]
      trials.push(Tried { told: @rehearsed_with(written(faults)), faults })
    }
  }

  trials
}

// Returns one more trial for each `fail` trial whose step was attempted more than once. One that
// can't be rehearsed has no attempts to count.
fn Subject.recoveries(self, trials: [Tried]) -> List<Tried> {
  trials.filter_map(trial => {
    (step, answer) = trial.faults[0]
    attempts = trial.told.started.count(name => name == step)
    if answer != "fail" or attempts < 2 { return none }

    recovery: Text = if attempts == 2 { "fail, ok" } else { "fail times {attempts - 1}, ok" }
    faults: List<(Text, Text)> = [(step, recovery)]
    told = @rehearsed_with(written(faults))
    expect told.heading == 0 or told.started.count(name => name == step) == attempts
    Tried { faults, told }
  })
}

fn Subject.comes_before(self, a: Tried, b: Tried) -> Bool {
  if a.told.heading != b.told.heading { return a.told.heading < b.told.heading }
  if a.told.left.size != b.told.left.size { return a.told.left.size > b.told.left.size }
  if a.faults.size != b.faults.size { return a.faults.size < b.faults.size }
  for at, (step, answer) in a.faults {
    (other_step, other_answer) = b.faults[at]
    if step != other_step {
      return @steps.first_where(name => name == step or name == other_step) == step
    }

    if answer != other_answer { return answer == "fail" or other_answer.ends_with("ok") }
  }

  false
}

// Returns the report and the exit code.
fn Subject.modeled(self, plan: Plan) -> (Text, u8) {
  answers: List<Text> = if plan.choice == :both { ["fail", "hang"] } else { [plan.choice.name] }
  first = Tried { faults: [], told: @rehearsed_with("") }
  lasting = @built_on(first, "n", answers)
  of_actions = lasting + @recoveries(lasting)
  var trials = copy of_actions
  if plan.tries_undos {
    for base in [first] + of_actions { trials.append(@built_on(base, "u", answers)) }
  }

  trials.sort_with((a, b) => @comes_before(a, b))
  var listed = List<Tried>()
  for trial in trials {
    is_beaten = listed.any(other => other.faults.last() == trial.faults.last())
    if of_actions.has(trial) or not is_beaten { listed.push(trial) }
  }

  var printed = "Without faults: {first.told.result}\n"
  for at, heading in headings {
    lines = listed
      .filter(trial => trial.told.heading == at)
      .map(trial => "  {written(trial.faults)}{trial.told.comment()}\n")
    if not lines.is_empty() { printed.add("{heading}\n{lines.join("")}\n") }
  }

  faulted = trials.flat_map(trial => trial.faults.map(fault => fault.0))
  missed =
    @steps.filter(step => (plan.tries_undos or step.starts_with("n")) and not faulted.has(step))
  if not missed.is_empty() { printed.add("Not tried\n  {missed.join("\n  ")}\n\n") }

  clean = listed.count(trial => trial.told.heading >= 3)
  printed.add("Result: {clean} clean, {listed.size - clean} NOT clean.\n")

  codes: List<u8> = [3, 3, 3, 1, 0]
  highest = ([first] + trials).map(trial => codes[trial.told.heading]).max()
  (printed, highest else panic("there's a first rehearsal"))
}

fn Subject.swept(self, plan: Plan) -> (Text, u8) {
  flow = parser.parse(@workflow)
  answers = script.parse(@script, flow)
  first = engine.rehearse(flow, answers)
  swept = run(flow, answers, first, plan)
  pieces = report.sweep_pieces(flow, first, swept)
  (pieces.map(piece => piece.text(flow)).join(""), swept.outcome.exit_code)
}

// Adds each listed line to the script, comment and all, and rehearses it alone.
fn Subject.check_lines(self, printed: Str) {
  var heading: Size? = none
  for line in printed.lines() {
    if not line.starts_with("  ") {
      heading = headings.find_where(title => title == line)
    } else if heading is some(at) {
      told = @rehearsed_with(line)
      expect told.heading == at
      expect line.ends_with(told.comment()) and line.contains("#") == not told.left.is_empty()
    }
  }
}

test "a sweep prints what the model does, and each of its lines ends that way by itself" {
  set_time_limit(120s)
  var codes = Set<u8>(), unseen = headings + ["Not tried"]
  var unlisted: List<Text> = [": fail, ok\n", ": fail times 2, ok\n", ", ok  # leaves", ", ok  u"]
  for seed in 0..2500 {
    subject = Subject(seed, styles.any_but_racing(seed), is_lenient: seed >= 2000)
    plan = Plan { choice: Choice.all[seed % 3], tries_undos: seed % 5 < 3 }

    // The command refuses such a script before it gets to the sweep.
    if subject.rehearsed_with("").heading == 0 { continue }

    (printed, code) = subject.swept(plan)
    expect (printed, code) == subject.modeled(plan)
    subject.check_lines(printed)
    codes.add(code)
    unseen.retain(heading => not printed.contains("\n{heading}\n"))
    unlisted.retain(words => not printed.contains(words))
  }

  expect codes.size == 3 and unseen == [] and unlisted == []
}
