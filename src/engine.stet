// Runs a workflow against a script. This decides when to try each step, and the ledger decides
// whether it may be tried.
import ./agenda { Agenda }
import ./clock
import ./ledger { Entry, Event, Ledger, Move, Side }
import ./rehearsal { Ending, Rehearsal }
import ./script { Script }
import ./spans { Millis }
import ./workflow { Node, Retry, Step, Workflow, root }

pub const max_timeline_lines = 1_000_000

// The timeline would have too many lines. `name` is the step or group of the first line too many.
pub data TooLong { name: Text }

// A node is busy on one side at a time. It's unwound once a rollback has done what it can with it.
type Phase = idle | busy(Side) | finished | unwound

// How an attempt ends in the outside world, which knows nothing of what's tolerated.
type Fate = Move where it is :succeeded | :failed | :unanswered

// Why a node may never be attempted again. An outer retry gives a node its retries and its time
// afresh, but can't lift a ban.
type Ban =
  | failed_for_good       // It rolls itself back, and a failure has left it no retry to take.
  | doubtful(step: Text)  // It can't finish without this step, which went unanswered.

// A node's progress starts afresh each time that it's begun, on either side.
data Progress {
  phase: Phase = :idle,
  attempts: Int = 0,
  is_stopped: Bool = false,  // A group around it has failed, so it mustn't start anything new.
  is_late: Bool = false,     // It has reached its limit.

  // One of an action's attempts has failed, or a group's latest attempt has. A group's fails at
  // once, even if its steps are still running.
  has_failed: Bool = false,

  // For an action: how the attempt that's under way will end.
  coming: (Fate, Text)? = none,

  // For a group, in its current attempt or its rollback.
  children_visited: Size = 0,
  children_busy: Size = 0,
}

type Engine {
  flow: read Workflow,
  script: Script,
  ledger: Ledger,
  agenda: Agenda,
  progress: List<Progress>,
  bans: List<Ban?>,
  max_lines: Size,
  is_anything_left: Bool = false,  // A rollback has left an action in effect.

  // Lines that say the same share their text, since each retry may repeat a long name or reason.
  details: Map<Text, Frozen<Text>> = Map(),
}
  claim workflow.describes(@ledger.roles, @flow.nodes)
  claim @ledger.entries.size <= @max_lines
  claim every detail, kept in @details { kept.value == detail }
  claim tolerates_only_own_reasons(@flow.nodes, @ledger.entries)

spec fn tolerates_only_own_reasons(nodes: [Node], entries: [Entry]) -> Bool {
  every entry in entries {
    if entry.event == :step(:forward, :tolerated) {
      workflow.tolerates(nodes, entry.node, entry.detail.value)
    }
  }
}

// Whether, each time an action's undo starts, every attempt at an action that follows it in the
// workflow, and that has something to undo, has failed or been undone.
spec fn undoes_in_order(nodes: [Node], entries: [Entry]) -> Bool {
  every at, undo in entries {
    every earlier in 0..at {
      later = entries[earlier].node
      if undo.event == :step(:undo, :started)
          and entries[earlier].event == :step(:forward, :started)
          and workflow.is_action(nodes, undo.node)
          and workflow.follows(nodes, later, undo.node)
          and workflow.has_undo(nodes, later) {
        ledger.has_failed(entries, earlier, at, later)
          or ledger.happened(entries, 0, at, later, :undo, :succeeded)
      }
    }
  }
}

pub fn rehearse(
  flow: Workflow,
  take script: Script,
  max_lines: Size = max_timeline_lines,
) -> Rehearsal {
  claim if succeeds { workflow.describes(result.ledger.roles, flow.nodes) }
  claim if succeeds { undoes_in_order(flow.nodes, result.ledger.entries) }
  claim if succeeds {
    tolerates_only_own_reasons(flow.nodes, result.ledger.entries)
  }

  claim if succeeds { result.is_borne_out(flow) }
  claim if succeeds { result.ledger.entries.size <= max_lines }

  var engine = Engine {
    flow,
    script,
    ledger: Ledger(flow.roles()),
    agenda: Agenda(),
    progress: List.filled(flow.nodes.size, Progress {}),
    bans: List.filled(flow.nodes.size, none),
    max_lines,
  }

  engine.begin(root, :forward)
  while engine.agenda.ring_next() is some((node, alarm)) {
    match alarm {
      :answer => engine.end_attempt(node)
      :call_off => engine.call_off(node)
      :pass => engine.pass(node)
      :limit => engine.reach_limit(node)
      :cutoff => engine.cut_off(node, "cut off by {flow.name(node)}'s limit")
      :wake => engine.wake(node)
    }
  }

  ending: Ending = match engine.progress[root].phase {
    :finished => :completed
    :unwound => :rolled_back
    :busy(_) => :stuck
    :idle => panic("a workflow that fails is always rolled back")
  }

  var unwound = Set<Size>()
  for node, progress in engine.progress {
    if progress.phase == :unwound { unwound.add(node) }
  }

  rehearsal = Rehearsal {
    ending,
    unwound,
    unreached: engine.script.unreached(),
    ledger: engine.ledger,
  }

  if not rehearsal.is_borne_out(flow) { panic("a rehearsal ends as its ledger says") }
  rehearsal
}

fn Engine.side(self, node: Size) -> Side {
  :busy(side) = @progress[node].phase else panic("only a busy node is worked on")
  side
}

fn Engine.add_line(edit self, node: Size, event: Event, detail: Str) {
  proved require if event == :step(:forward, :tolerated) {
    workflow.tolerates(@flow.nodes, node, detail)
  }

  at = @agenda.read_clock()
  if @ledger.entries.size >= @max_lines { fail TooLong { name: @flow.subject(node, event) } }

  kept = @details.get_or_insert_by(detail, () => Frozen.of(detail))
  if not @ledger.record(Entry { at, node, event, detail: kept }) {
    panic("a step only moves as the ledger allows")
  }
}

fn Engine.record(edit self, node: Size, move: Move, detail: Str) {
  proved require if move == :tolerated and @side(node) == :forward {
    workflow.tolerates(@flow.nodes, node, detail)
  }

  @add_line(node, :step(@side(node), move), detail)
}

fn Engine.remark(edit self, node: Size, detail: Str) { @add_line(node, :remark, detail) }

fn Engine.begin(edit self, node: Size, side: Side) {
  @progress[node] = Progress { phase: :busy(side) }
  @cancel_limit(node)
  if side == :undo { return @agenda.set(node, :pass, 0) }

  // A banned group gives up as soon as it wakes. It makes no attempt, so it has no limit to reach.
  @agenda.set(node, :wake, 0)
  match @bans[node] {
    some(:doubtful(step)) => @remark(node, "not resumed: {step} may have succeeded")
    some(:failed_for_good) => @remark(node, "not resumed: it has failed for good")
    none => if @flow.limit(node) is some(limit) { @agenda.set(node, :limit, limit.within) }
  }
}

fn Engine.wake(edit self, node: Size) {
  if @progress[node].is_stopped or @is_final(node) { return @give_up(node) }

  if @flow.nodes[node].kind is :group(_) { @try_group(node) } else { @start_attempt(node) }
}

// Takes a rollback into, through or out of a group, or over an action. An undo step is a new start,
// so it waits until this moment's limits have counted.
fn Engine.pass(edit self, node: Size) {
  if @flow.nodes[node].kind is :group(_) {
    @advance(node)
  } else if @can_undo(node) {
    @agenda.set(node, :wake, 0)
  } else {
    @pass_over(node)
  }
}

// Ends a node's turn, and lets its group carry on.
fn Engine.end(edit self, node: Size, phase: Phase) {
  @progress[node].phase = phase
  if phase == :unwound and @ledger.is_in_effect(node) { @is_anything_left = true }
  @cancel_limit(node)
  parent = @flow.nodes[node].parent else return
  @progress[parent].children_busy -= 1
  if @side(parent) == :forward { @advance(parent) } else { @agenda.set(parent, :pass, 0) }
}

// Actions

// Only what's been left behind can hold an action back, so the long search for it is seldom needed.
fn Engine.can_undo(self, node: Size) -> Bool {
  @flow.action(node).undo is :step(_)
    and @ledger.latest_move(node, :forward) == :succeeded
    and (not @is_anything_left or @ledger.blocker(node) is none)
}

fn Engine.pass_over(edit self, node: Size) {
  if @ledger.is_in_effect(node) {
    reason: Text = if @ledger.latest_move(node, :forward) != :succeeded {
      "it isn't known to have completed"
    } else if @ledger.blocker(node) is some(later) {
      "{@flow.name(later)} has to be dealt with first"
    } else {
      "that takes a person"
    }

    @remark(node, "not undone: {reason}")
  }

  @end(node, :unwound)
}

// Starts the action's step and asks the script how it will end.
fn Engine.start_attempt(edit self, node: Size) {
  attempt = @progress[node].attempts + 1
  @record(node, :started, if attempt == 1 { "" } else { "attempt {attempt}" })
  @progress[node].attempts = attempt

  step = @flow.step(node, @side(node))
  answer = @script.answer(step.name)
  delay = answer.after else step.takes
  if step.timeout is some(timeout) and (answer.reply is :hang or delay > timeout) {
    return @end_attempt_after(node, timeout, :unanswered, "no answer in {spans.text(timeout)}")
  }

  match answer.reply {
    :ok => @end_attempt_after(node, delay, :succeeded, "")
    :fail(reason) => @end_attempt_after(node, delay, :failed, reason)
    :hang => {}
  }
}

fn Engine.end_attempt_after(edit self, node: Size, delay: Millis, fate: Fate, detail: Str) {
  @progress[node].coming = (fate, detail)
  @agenda.set(node, :answer, delay)
}

fn judge(step: Step, fate: Fate, detail: Str) -> Move {
  // Only a failure is tolerated, so a timeout never is, whatever its words.
  claim (result == :tolerated) == (fate == :failed and step.tolerated.has(detail))
  claim result == :tolerated or result == fate

  if fate == :failed and step.tolerated.has(detail) { :tolerated } else { fate }
}

fn Engine.end_attempt(edit self, node: Size) {
  (fate, detail) = @progress[node].coming.take() else panic("an answer's alarm is set with it")
  step = @flow.step(node, @side(node))
  move = judge(step, fate, detail)
  @record(node, move, detail)

  if move is :succeeded | :tolerated {
    return @end(node, if @side(node) == :forward { :finished } else { :unwound })
  }

  @fail_upward(node, if move == :unanswered { :doubtful(step.name) } else { :failed_for_good })
  @retry_or_give_up(node)
}

// Groups

fn Engine.try_group(edit self, node: Size) {
  attempts = @progress[node].attempts + 1
  @progress[node] = Progress { phase: @progress[node].phase, attempts }
  if attempts > 1 { @remark(node, "resumed (attempt {attempts})") }
  @advance(node)
}

// Begins whichever children may go next, or ends the group if there's none to begin or to wait for.
fn Engine.advance(edit self, node: Size) {
  side = @side(node)
  children = @flow.group(node).children
  while @progress[node].children_visited < children.size and @may_begin_child(node) {
    visited = @progress[node].children_visited
    child = children[if side == :forward { visited } else { children.size - 1 - visited }]
    @progress[node].children_visited += 1
    if @is_over(child, side) { continue }

    @progress[node].children_busy += 1
    @begin(child, side)
  }

  if @progress[node].children_busy > 0 { return }
  if side == :undo {
    @end(node, :unwound)
  } else if not @progress[node].has_failed and children.all(child => @is_over(child, side)) {
    @end(node, :finished)
  } else {
    @retry_or_give_up(node)
  }
}

fn Engine.may_begin_child(self, node: Size) -> Bool {
  progress = @progress[node]
  has_room = progress.children_busy == 0 or @flow.group(node).order == :parallel
  has_room and not progress.has_failed and not progress.is_stopped
}

// A resumed group skips what an earlier attempt finished. An optional group that has been rolled
// back is never run or rolled back again.
fn Engine.is_over(self, node: Size, side: Side) -> Bool {
  phase = @progress[node].phase
  phase == :unwound or (phase == :finished and side == :forward)
}

// Failures

// Marks the node's attempt as failed, and those of the groups around it if it can't recover. This
// doesn't wait for the running steps to answer, so that no other branch starts more work meanwhile.
// The group that rolls itself back gets `ban`, unless there's a retry left on the way up to it.
fn Engine.fail_upward(edit self, node: Size, ban: Ban?) {
  // A step that went unanswered rules out every retry on the way.
  if ban is some(:doubtful(step)) {
    if @may_retry(node) { @remark(node, "not retried: {step} may have succeeded") }
    @bans[node] = ban
  }

  if not @progress[node].has_failed { @stop_children(node) }
  @progress[node].has_failed = true
  if @may_retry(node) or @side(node) == :undo { return }

  // A node that's been stopped can't take its retry now, but having one still averts the ban.
  earned = if @has_retry_left(node) { none } else { ban }
  if @flow.rolls_itself_back(node) { return @prepare_rollback(node, earned) }
  @fail_upward(@flow.nodes[node].parent else panic("the workflow rolls itself back"), earned)
}

// Deals with a failure that has come up to the group where it stops.
fn Engine.prepare_rollback(edit self, group: Size, ban: Ban?) {
  // A later failure neither lifts a ban nor hides a step that went unanswered.
  if @bans[group] is none { @bans[group] = ban }

  // Its rollback can't wait for the starts' turn if an outer limit comes before that.
  if @flow.nodes[group].parent is some(parent) and @is_limit_due(parent) {
    @agenda.set(group, :call_off, 0)
  }
}

// Hurries a failed optional group on to its rollback, unless it's since been stopped from outside.
fn Engine.call_off(edit self, group: Size) {
  if not @progress[group].is_stopped { @call_off_starts(group) }
}

// Ends the parts of a failed group that were about to make their first attempt.
fn Engine.call_off_starts(edit self, node: Size) {
  if @progress[node].phase != :busy(:forward) { return }

  if @progress[node].attempts == 0 {
    @agenda.cancel(node, :wake)
    @give_up(node)
  } else if @flow.nodes[node].kind is :group(group) {
    for child in group.children { @call_off_starts(child) }
  }
}

// A step that's running can't be called back, so it's left to answer.
fn Engine.stop_children(edit self, node: Size) {
  :group(group) = @flow.nodes[node].kind else return
  for child in group.children {
    if @progress[child].phase == :busy(:forward) and not @progress[child].is_stopped {
      @progress[child].is_stopped = true
      @cut_wait_short(child)
      @stop_children(child)
    }
  }
}

fn Engine.cut_wait_short(edit self, node: Size) {
  if @agenda.is_set(node, :wake) { @agenda.set(node, :wake, 0) }
}

fn Engine.retry(self, node: Size) -> Retry {
  match @flow.nodes[node].kind {
    :action(_) => @flow.step(node, @side(node)).retry
    :group(group) => group.retry
  }
}

// Whether the node mustn't be tried again, even if it hasn't used up its retries.
fn Engine.is_final(self, node: Size) -> Bool { @progress[node].is_late or @bans[node] is not none }

fn Engine.has_retry_left(self, node: Size) -> Bool {
  @progress[node].attempts <= @retry(node).count and not @is_final(node)
}

fn Engine.may_retry(self, node: Size) -> Bool {
  @has_retry_left(node) and not @progress[node].is_stopped
}

fn Engine.was_denied_a_retry(self, node: Size) -> Bool {
  @progress[node].has_failed and @has_retry_left(node)
}

fn Engine.retry_or_give_up(edit self, node: Size) {
  if not @may_retry(node) { return @give_up(node) }

  wait = @retry(node).wait_after(@progress[node].attempts)
  if wait > 0 {
    @remark(node, "waiting {clock.delay_text(wait)} to retry{@of_undo(node)}")
  }

  @agenda.set(node, :wake, wait)
}

fn Engine.of_undo(self, node: Size) -> Str {
  if @side(node) == :undo { " its undo" } else { "" }
}

// Ends a node that won't finish, or starts its rollback. One that was stopped is left as it is,
// since the group that stopped it may yet resume it.
fn Engine.give_up(edit self, node: Size) {
  if @side(node) == :undo { return @end(node, :unwound) }
  if @was_denied_a_retry(node) { @remark(node, "not retried: a group around it has failed") }
  if @progress[node].is_stopped or not @flow.rolls_itself_back(node) { return @end(node, :idle) }

  @remark(
    node,
    if node == root {
      "failed, so it's rolled back"
    } else {
      "failed, but is optional, so it alone is rolled back"
    },
  )
  @begin(node, :undo)
}

// Time limits

fn Engine.cancel_limit(edit self, node: Size) {
  @agenda.cancel(node, :limit)
  @agenda.cancel(node, :cutoff)
}

// Whether the group, or one around it, is about to reach its limit at this very moment.
fn Engine.is_limit_due(self, node: Size) -> Bool {
  @agenda.is_due(node, :limit)
    or (@flow.nodes[node].parent is some(parent) and @is_limit_due(parent))
}

fn Engine.reach_limit(edit self, node: Size) {
  limit = @flow.limit(node) else panic("only a group with a limit sets this alarm")
  @remark(node, "REACHED ITS LIMIT of {spans.text(limit.within)}")
  @progress[node].is_late = true
  @fail_upward(node, :failed_for_good)
  @cut_wait_short(node)
  @agenda.set(node, :cutoff, limit.grace)
}

// Stops waiting for the actions that are running inside the node. Undo steps are left to finish.
fn Engine.cut_off(edit self, node: Size, detail: Str) {
  match @flow.nodes[node].kind {
    :group(group) => for child in group.children { @cut_off(child, detail) }
    :action(_) => if @ledger.latest_move(node, :forward) == :started {
      @end_attempt_after(node, 0, :unanswered, detail)
    }
  }
}
