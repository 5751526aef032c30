// A script says how the outside world answers each attempt at a step.
import ./reader { Reader }
import ./spans { Millis }
import ./workflow { Workflow }

pub type Reply = ok | fail(reason: Text) | hang

// With no `after`, the answer takes as long as the workflow says that the step does.
pub data Answer { reply: Reply, after: Millis? = none }

data Repeat { answer: Answer, times: Int }

// The answers that a step has yet to give. The last one is never used up.
data Cue { repeats: Deque<Repeat>, last: Answer, was_asked: Bool = false }

pub type Script { cues: Map<Text, Cue> }

// Returns a script in which every step succeeds.
pub fn Script.new() -> Script { Script { cues: Map() } }

pub fn Script.names(self, step: Str) -> Bool { @cues.has(step) }

// Adds a line for the step. `answers` is what a script would have after the colon.
pub fn Script.add(edit self, step: Str, answers: Str) {
  require not @names(step)

  var input = Reader(answers)
  cue = parse_cue(edit input)
  if not input.is_at_end() { fail input.expected("the end of the answers") }
  @cues[step] = cue
}

// Gives the answer to the next attempt at a step. One that the script doesn't mention succeeds.
pub fn Script.answer(edit self, step: Str) -> Answer {
  edit cue = @cues.get(step) else return Answer { reply: :ok }
  cue.was_asked = true
  if cue.repeats.is_empty() { return cue.last }

  answer = cue.repeats[0].answer
  cue.repeats[0].times -= 1
  if cue.repeats[0].times == 0 { _ = cue.repeats.pop_front() }
  answer
}

// Returns the steps that the script mentions, but that haven't been attempted.
pub fn Script.unreached(self) -> List<Text> {
  @cues.filter_map((step, cue) => if cue.was_asked { none } else { step })
}

pub fn parse(text: Str, flow: Workflow) -> Script {
  steps = flow.step_names()
  var input = Reader(text), cues = Map<Text, Cue>()
  while not input.is_at_end() {
    mark = input.mark()
    step = input.name()

    // A misspelled step would otherwise succeed, and the failure would never be rehearsed.
    if not steps.has(step) {
      fail input.error_at(mark, "the workflow has no step named `{step}`")
    }

    if cues.has(step) {
      fail input.error_at(mark, "`{step}` already has its answers")
    }

    if not input.eat_symbol(":") { fail input.expected("`:`") }
    cues[step] = parse_cue(edit input)
  }

  Script { cues }
}

fn parse_cue(edit input: Reader) -> Cue {
  var repeats = Deque<Repeat>()
  loop {
    (repeat, times_mark) = parse_repeat(edit input)
    if input.eat_symbol(",") {
      repeats.push_back(repeat)
    } else if times_mark is some(mark) {
      fail input.error_at(
        mark,
        "the last answer repeats for ever, so remove `times` or add another answer after it",
      )
    } else {
      return Cue { repeats, last: repeat.answer }
    }
  }
}

fn parse_reply(edit input: Reader) -> Reply {
  if input.eat_keyword("ok") { return :ok }
  if input.eat_keyword("hang") { return :hang }
  if input.eat_keyword("fail") { return :fail(input.quoted_text() else "") }
  fail input.expected("`ok`, `fail` or `hang`")
}

// Also returns where the word `times` is, if it's written.
fn parse_repeat(edit input: Reader) -> (Repeat, Size?) {
  var repeat = Repeat { answer: Answer { reply: parse_reply(edit input) }, times: 1 }
  var given = Set<Text>(), times_mark: Size? = none
  loop {
    mark = input.mark()
    if input.eat_setting("after", edit given) {
      if repeat.answer.reply is :hang { fail input.error_at(mark, "`hang` never answers") }
      repeat.answer.after = input.span()
    } else if input.eat_setting("times", edit given) {
      repeat.times = input.number(least: 1)
      times_mark = mark
    } else {
      return (repeat, times_mark)
    }
  }
}
