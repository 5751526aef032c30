// Random workflows and scripts. They have types of their own, and reach the program only as text,
// so the tests that use them share nothing with the code that they check.
import random { Rng }
import ./engine
import ./parser
import ./report
import ./script
import ./spans
import ./styles { Odds, Style, TimeoutOdds, minute }

const reasons: List<Text> = ["busy", "dup", "Dup", "dup key", "no answer in 2m"]

pub data Retries { count: Int, wait: Int, backoff: Int }
pub data Cue { word: Text, after: Int, reason: Text? = none }  // The word is ok, fail or hang.

pub data Call {
  name: Text,
  timeout: Int?,
  retries: Retries,
  cues: List<Cue>,
  tolerated: List<Text>,
}

// An action has a `forward` call, and a group has `children`. Its name is n and its position.
pub data Part {
  path: List<Size>,  // from the workflow down to this part
  forward: Call? = none,
  undo: Call? = none,
  is_manual: Bool = false,
  children: List<Size> = [],
  is_parallel: Bool = false,
  is_optional: Bool = false,
  retries: Retries = Retries { count: 0, wait: 0, backoff: 1 },
  limit: Int? = none,
  grace: Int = 0,
}

// The script has a step's name and its answers on each line.
pub data Sample {
  odds: Odds,
  is_lenient: Bool,  // Most failures give a reason, and most actions tolerate some.
  parts: List<Part> = [],
  workflow: Text = "",
  script: List<(Text, Text)> = [],
}

// A line of the printed timeline.
pub data Line { at: Int, name: Text, what: Text }

pub fn Sample.new(seed: Int, style: Style, is_lenient: Bool = false) -> Sample {
  var sample = Sample { odds: style.odds(), is_lenient }, rng = random.new(seed)
  sample.add_group(edit rng, [])
  rng.shuffle(edit sample.script)
  sample
}

pub fn Part.needs_undo(self) -> Bool { @undo is not none or @is_manual }
pub fn Part.retry_count(self) -> Int { (@forward?.retries else @retries).count }
pub fn Call.cue(self, attempt: Int) -> Cue { @cues[min(attempt, @cues.size - 1)] }
pub fn Call.tolerates(self, cue: Cue) -> Bool { @tolerated.any(reason => cue.reason == reason) }

// One action follows another if it comes later in the innermost group that holds both, and that
// group isn't parallel.
pub fn Sample.follows(self, later: Size, earlier: Size) -> Bool {
  common = @parts[later].path.last_where(id => @parts[earlier].path.has(id)) else panic("one tree")
  later > earlier and common != earlier and not @parts[common].is_parallel
}

// Returns the group that's rolled back if this action fails for good.
pub fn Sample.falls_with(self, action: Size) -> Size {
  @parts[action].path.last_where(id => @parts[id].is_optional) else 0
}

fn Sample.add_group(edit self, edit rng: Rng, above: [Size]) {
  id = @parts.size
  odds = @odds.of_group(above.size)
  var part = Part {
    path: above + [id],
    is_parallel: id > 0 and odds.parallel > 0.0 and rng.chance(odds.parallel),
    is_optional: id > 0 and rng.chance(odds.optional),
  }

  @workflow.add(if id == 0 { "workflow" } else if part.is_parallel { "parallel" } else { "scope" })
  @workflow.add(" n{id}{if part.is_optional { " optional" } else { "" }}")
  part.retries = @add_retries(edit rng, odds.no_retries)
  if rng.chance(odds.limit) {
    var limit = odds.limit_length.draw(edit rng)
    if not @odds.can_limits_tie { limit += 1 + rng.below(minute - 1) }
    part.limit = limit
    part.grace = rng.below(4) * minute
    @workflow.add(" limit {limit}ms grace {part.grace}ms")
  }

  @workflow.add(" \{\n")
  @parts.push(part)
  for _ in 0..=rng.below(4) {
    child = @parts.size
    @parts[id].children.push(child)
    if above.size < 3 and rng.chance(@odds.nesting) {
      @add_group(edit rng, part.path)
    } else {
      @add_action(edit rng, part.path)
    }
  }

  @workflow.add("}\n")
}

fn Sample.add_action(edit self, edit rng: Rng, above: [Size]) {
  id = @parts.size
  is_optional = above.any(group => @parts[group].is_optional)
  timeouts = if is_optional { @odds.optional_timeout } else { @odds.timeout }
  @workflow.add("do ")
  var part = Part { path: above + [id], forward: @add_call(edit rng, "n{id}", timeouts) }
  @workflow.add(" undo ")
  match rng.below(20) {
    0 => {
      part.is_manual = true
      @workflow.add("manually")
    }
    1..=3 => @workflow.add("nothing")
    else => part.undo = @add_call(edit rng, "u{id}", @odds.timeout)
  }

  @workflow.add("\n")
  @parts.push(part)
}

fn Sample.add_call(edit self, edit rng: Rng, name: Str, timeouts: TimeoutOdds) -> Call {
  @workflow.add(name)
  timeout: Int? = if rng.chance(timeouts.chance) { timeouts.length.draw(edit rng) } else { none }
  if timeout is some(span) { @workflow.add(" timeout {span}ms") }

  tolerated: List<Text> = if name.starts_with("n") { @add_tolerated(edit rng) } else { [] }
  takes = @odds.delay.draw(edit rng)
  @workflow.add(" takes {takes}ms")
  cues: List<Cue> = if rng.chance(0.1) {
    [Cue { word: "ok", after: takes }]
  } else {
    @add_cues(edit rng, name, takes)
  }

  Call { name, timeout, retries: @add_retries(edit rng, 0.6), cues, tolerated }
}

fn Sample.add_tolerated(edit self, edit rng: Rng) -> List<Text> {
  if not @is_lenient { return [] }
  tolerated = reasons.filter(_ => rng.chance(0.5))
  if not tolerated.is_empty() { @workflow.add(" tolerate \"{tolerated.join("\", \"")}\"") }
  tolerated
}

// Gives the step a line in the script, and returns its answers one by one.
fn Sample.add_cues(edit self, edit rng: Rng, name: Str, takes: Int) -> List<Cue> {
  var cues = List<Cue>(), written = List<Text>()
  last = rng.below(3)
  for at in 0..=last {
    word: Text = match rng.below(50) {
      0 => "hang"
      drawn if drawn <= @odds.failures_in_50 => "fail"
      else => "ok"
    }

    has_reason = @is_lenient and word == "fail" and rng.chance(0.9)
    reason: Text? = if has_reason { reasons[rng.below(reasons.size)] } else { none }
    cue = Cue { word, after: @odds.delay.draw(edit rng), reason }
    times = if rng.chance(0.2) { 2 } else { 1 }
    cues.grow_by(times, cue)

    var answer = "{word}"
    if reason is some(given) { answer.add(" \"{given}\"") }
    if word != "hang" and cue.after != takes { answer.add(" after {cue.after}ms") }
    if times > 1 and at < last { answer.add(" times {times}") }
    written.push(answer)
  }

  @script.push((name, written.join(", ")))
  cues
}

fn Sample.add_retries(edit self, edit rng: Rng, chance_of_none: F64) -> Retries {
  if rng.chance(chance_of_none) { return Retries { count: 0, wait: 0, backoff: 1 } }
  retries = Retries {
    count: 1 + rng.below(2),
    wait: rng.below(3) * minute,
    backoff: 1 + rng.below(2),
  }

  @workflow.add(" retry {retries.count} wait {retries.wait}ms backoff {retries.backoff}")
  retries
}

// Returns the workflow as a scope, to go inside another.
pub fn Sample.as_scope(self) -> Text { "scope{@workflow.trim_prefix("workflow")}" }

// Writes out a script, given each line's step and answers.
pub fn script_text(lines: [(Text, Text)], separator: Str = "\n") -> Text {
  lines.map(((step, answers)) => "{step}: {answers}").join(separator)
}

// Returns what the program prints for a workflow and a script.
pub fn report_on(workflow: Str, answers: Str, max_lines: Size = engine.max_timeline_lines) -> Text {
  flow = parser.parse(workflow)
  rehearsal = engine.rehearse(flow, script.parse(answers, flow), max_lines)
  report.pieces(flow, rehearsal).map(piece => piece.text(flow, rehearsal.ledger)).join("")
}

pub fn Sample.report(self, max_lines: Size = engine.max_timeline_lines) -> Text {
  report_on(@workflow, script_text(@script), max_lines)
}

// Returns the lines under one of a report's titles, with one space between words.
pub fn section(printed: Str, title: Str) -> List<Text> {
  body = printed.cut_text("{title}\n").1 else panic("the report has no {title}")
  lines = body.cut_text("\n\n").0.lines().filter(line => line != "  nothing")
  lines.map(line => line.words().list().join(" "))
}

// The same for a section that's left out if it would be empty.
pub fn optional_section(printed: Str, title: Str) -> List<Text> {
  if not printed.contains("{title}\n") { return [] }
  lines = section(printed, title)
  expect not lines.is_empty()
  lines
}

pub fn timeline(printed: Str, title: Str = "Timeline") -> List<Line> {
  section(printed, title).map(line => {
    words = line.words().list()
    Line {
      at: spans.parse(words[0]) else panic("a line starts with its time"),
      name: words[1],
      what: words[2..].join(" "),
    }
  })
}

pub fn Line.is_start(self) -> Bool { @what.starts_with("started") }
