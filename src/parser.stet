// Reads a workflow's text. README.md describes the language.
import ./ledger { Side }
import ./reader { Reader }
import ./workflow { Action, Group, Limit, Order, Retry, Step, Undo, Workflow }

// The parser and the engine recurse once for each level, so this keeps them within the stack.
const max_nesting = 1000

// An undo step with such a name would seem to succeed, though its writer meant that there's none.
const undo_slips: List<Text> = ["manual", "manually", "none", "nothing"]

type Parser { input: Reader, flow: Workflow = Workflow(), names: Set<Text> = Set() }

pub fn parse(text: Str) -> Workflow {
  var parser = Parser { input: Reader(text) }
  if not parser.input.eat_keyword("workflow") { fail parser.input.expected("`workflow`") }
  parser.group(:sequence, none, 0)
  if not parser.input.is_at_end() { fail parser.input.expected("the end of the file") }
  parser.flow
}

// A script and a report refer to things by name, so no two may share one.
fn Parser.new_name(edit self) -> Text {
  mark = @input.mark()
  name = @input.name()
  if @names.has(name) {
    fail @input.error_at(mark, "the name `{name}` is already used")
  }

  @names.add(name)
  name
}

fn Parser.group(edit self, order: Order, parent: Size?, depth: Int) {
  proved require @flow.can_add_to(parent)
  claim workflow.grew_inside(old @flow.nodes, @flow.nodes, parent else -1)

  mark = @input.mark()
  if depth > max_nesting {
    fail @input.error_at(mark, "groups are nested more than {max_nesting} deep")
  }

  group = @heading(order)
  if parent is none and group.is_optional {
    fail @input.error_at(mark, "the workflow itself can't be optional")
  }

  node = @flow.add(parent, :group(group))
  while not @input.eat_symbol("}") { @child(node, depth + 1) }

  if @flow.group(node).children.is_empty() {
    fail @input.error_at(mark, "`{@flow.name(node)}` has nothing in it")
  }
}

// Reads a group's name and settings, and its opening brace.
fn Parser.heading(edit self, order: Order) -> Group {
  var group = Group { name: @new_name(), order }, given = Set<Text>()
  while not @input.eat_symbol("\{") {
    if @input.eat_setting("optional", edit given) {
      group.is_optional = true
    } else if @input.eat_setting("retry", edit given) {
      group.retry = @retry()
    } else if @input.eat_setting("limit", edit given) {
      within = @input.span()
      grace = if @input.eat_keyword("grace") { @input.span() } else { 0 }
      group.limit = Limit { within, grace }
    } else {
      fail @input.expected("`optional`, `retry`, `limit` or `\{`")
    }
  }

  group
}

fn Parser.child(edit self, parent: Size, depth: Int) {
  proved require @flow.can_add_to(parent)
  claim workflow.grew_inside(old @flow.nodes, @flow.nodes, parent)

  if @input.eat_keyword("do") {
    forward = @step(:forward)
    undo = @undo(forward.name)
    _ = @flow.add(parent, :action(Action { forward, undo }))
  } else if @input.eat_keyword("scope") {
    @group(:sequence, parent, depth)
  } else if @input.eat_keyword("parallel") {
    @group(:parallel, parent, depth)
  } else {
    fail @input.expected("`do`, `scope`, `parallel` or `}`")
  }
}

fn Parser.undo(edit self, action: Str) -> Undo {
  if not @input.eat_keyword("undo") {
    fail @input.expected("`undo NAME`, `undo nothing` or `undo manually` for `{action}`")
  }

  if @input.eat_keyword("nothing") { return :nothing }
  if @input.eat_keyword("manually") { return :manually }

  mark = @input.mark()
  name = @input.next_word()
  if undo_slips.has(name.lower_ascii()) {
    fail @input.error_at(
      mark,
      "an undo step can't be named `{name}`. Did you mean `undo manually` or `undo nothing`?",
    )
  }

  :step(@step(:undo))
}

fn Parser.step(edit self, side: Side) -> Step {
  var step = Step { name: @new_name() }, given = Set<Text>()
  loop {
    mark = @input.mark()
    if @input.eat_setting("takes", edit given) {
      step.takes = @input.span()
    } else if @input.eat_setting("timeout", edit given) {
      step.timeout = @input.span()
    } else if @input.eat_setting("retry", edit given) {
      step.retry = @retry()
    } else if @input.eat_setting("tolerate", edit given) {
      if side == :undo {
        fail @input.error_at(mark, "an undo step can't tolerate a failure")
      }

      step.tolerated = @reasons()
    } else {
      return step
    }
  }
}

fn Parser.retry(edit self) -> Retry {
  count = @input.number(least: 0)
  if not @input.eat_keyword("wait") { return Retry { count } }
  wait = @input.span()
  backoff = if @input.eat_keyword("backoff") { @input.number(least: 1) } else { 1 }
  Retry { count, wait, backoff }
}

// An empty reason would match a `fail` that gives none.
fn Parser.reasons(edit self) -> Set<Text> {
  var reasons = Set<Text>()
  loop {
    mark = @input.mark()
    reason = @input.quoted_text() else fail @input.expected("a reason in quotes")
    if reason.is_empty() { fail @input.error_at(mark, "a reason can't be empty") }
    reasons.add(reason)
    if not @input.eat_symbol(",") { return reasons }
  }
}
