// A workflow, as a tree of groups and actions.
part proofs/workflow

import ./clock { Time }
import ./ledger { Event, Role, Side }
import ./spans { Millis }

// There may be `count` more attempts after the first. Each wait is `backoff` times the one before.
pub data Retry { count: Int = 0, wait: Millis = 0, backoff: Int = 1 }
  where count >= 0 and backoff >= 1

// Returns the wait after this many attempts.
pub fn Retry.wait_after(self, attempts: Int) -> Time {
  require attempts >= 1

  if @wait == 0 { return 0 }
  growth = @backoff.checked_pow(attempts - 1) else return clock.overlong
  Time(@wait.checked_mul(growth) else return clock.overlong)
}

// Something that the workflow asks the outside world to do, and that the script answers.
pub data Step {
  name: Text,
  takes: Millis = 1000,
  timeout: Millis? = none,
  retry: Retry = Retry {},
  tolerated: Set<Text> = Set(),  // the reasons for which it may fail harmlessly
}

pub type Undo = step(Step) | nothing | manually

pub data Action { forward: Step, undo: Undo }

pub type Order = sequence | parallel

// A group fails if it isn't done `within` this time, counting all its attempts. The steps that are
// running then have `grace` more in which to answer.
pub data Limit { within: Millis, grace: Millis }

pub data Group {
  name: Text,
  order: Order,
  is_optional: Bool = false,  // If it fails, it alone is rolled back and the workflow carries on.
  retry: Retry = Retry {},
  limit: Limit? = none,
  children: List<Size> = [],
}

pub type Kind = action(Action) | group(Group)

pub data Node { parent: Size?, kind: Kind }

// The nodes are in the order that they were written, so the workflow's own group comes first.
pub type Workflow { pub readonly nodes: List<Node> }
  // Every node but the first is inside a group that was opened above it, and hasn't been closed.
  claim every node in 0..@nodes.size {
    parent = parent_of(@nodes, node)
    parent < node and (parent < 0) == (node == root) and is_open(@nodes, parent, node)
  }

  // A group's children are just the nodes that have it as their parent, in the order written.
  claim every node in 1..@nodes.size { children_of(@nodes, parent_of(@nodes, node)).has(node) }
  claim every group in 0..@nodes.size {
    children = children_of(@nodes, group)
    every at, child in children {
      parent_of(@nodes, child) == group and every before in 0..at { children[before] < child }
    }
  }

pub const root: Size = 0

// Returns -1 if there's none.
pub spec fn parent_of(nodes: [Node], node: Int) -> Int {
  if nodes.get(node) is some(found) and found.parent is some(parent) { parent } else { -1 }
}

pub spec fn children_of(nodes: [Node], node: Int) -> [Size] {
  if nodes.get(node) is some(found) and found.kind is :group(group) { group.children } else { [] }
}

// Whether all that's written after the group, and before `to`, is inside it.
pub spec fn is_open(nodes: [Node], group: Int, to: Int) -> Bool {
  every inner in group + 1..to { parent_of(nodes, inner) >= group }
}

// Whether `nodes` starts with nodes that have the same parents, and the rest are inside the group.
pub spec fn grew_inside(before: [Node], nodes: [Node], group: Int) -> Bool {
  before.size <= nodes.size
    and (every node in 0..before.size { parent_of(nodes, node) == parent_of(before, node) })
    and every node in before.size..nodes.size { parent_of(nodes, node) >= group }
}

// Whether the next node may have this parent.
pub spec fn Workflow.can_add_to(self, parent: Size?) -> Bool {
  group = parent else return @nodes.size == 0
  group < @nodes.size and is_open(@nodes, group, @nodes.size)
}

pub fn Workflow.new() -> Workflow { Workflow { nodes: [] } }

// Adds a node after all the others, as the last child of its parent, and returns its position.
pub fn Workflow.add(edit self, parent: Size?, take kind: Kind) -> Size {
  proved require @can_add_to(parent)
  proved require if kind is :group(group) { group.children.is_empty() }
  claim result == (old @nodes).size and @nodes.size == result + 1
  claim @nodes[result] == Node { parent, kind: old kind }
  claim grew_inside(old @nodes, @nodes, parent else -1)

  node = @nodes.size
  if parent is some(outer) {
    :group(group) = edit @nodes[outer].kind else panic("only a group has children")
    group.children.push(node)
  }

  @nodes.push(Node { parent, kind })
  node
}

pub fn Workflow.group(self, node: Size) -> read Group {
  :group(group) = @nodes[node].kind else panic("only a group has children")
  group
}

pub fn Workflow.action(self, node: Size) -> read Action {
  :action(action) = @nodes[node].kind else panic("only an action has steps")
  action
}

pub fn Workflow.step(self, node: Size, side: Side) -> read Step {
  action = @action(node)
  if side == :forward { return action.forward }
  :step(undo) = action.undo else panic("only an undo step that was written is run")
  undo
}

pub fn Workflow.limit(self, node: Size) -> Limit? {
  if @nodes[node].kind is :group(group) { group.limit } else { none }
}

// Whether a failure of this node is dealt with by rolling it back, and so goes no further.
pub fn Workflow.rolls_itself_back(self, node: Size) -> Bool {
  node == root or (@nodes[node].kind is :group(group) and group.is_optional)
}

pub fn Workflow.name(self, node: Size) -> Str {
  match @nodes[node].kind {
    :action(action) => action.forward.name
    :group(group) => group.name
  }
}

// Returns the name of the step or group that a line of the timeline is about.
pub fn Workflow.subject(self, node: Size, event: Event) -> Str {
  if event is :step(side, _) { @step(node, side).name } else { @name(node) }
}

pub fn Workflow.step_names(self) -> Set<Text> {
  var names = Set<Text>()
  for node in @nodes {
    :action(action) = node.kind else continue
    names.add(action.forward.name)
    if action.undo is :step(undo) { names.add(undo.name) }
  }

  names
}

// Whether the node is `outer` itself, or is written somewhere inside it.
pub spec fn is_within(nodes: [Node], node: Int, outer: Int) -> Bool {
  decreases node

  parent = parent_of(nodes, node)
  node == outer or (0 <= parent < node and is_within(nodes, parent, outer))
}

pub spec fn is_sequence(nodes: [Node], node: Int) -> Bool {
  nodes.get(node) is some(found) and found.kind is :group(group) and group.order == :sequence
}

// One node follows from another if they're in different parts of a group that isn't parallel, and
// its part is written later.
pub spec fn follows(nodes: [Node], later: Int, earlier: Int) -> Bool {
  any second in 0..nodes.size {
    any first in 0..second {
      parent_of(nodes, first) == parent_of(nodes, second)
        and is_sequence(nodes, parent_of(nodes, second))
        and is_within(nodes, earlier, first)
        and is_within(nodes, later, second)
    }
  }
}

pub spec fn is_action(nodes: [Node], node: Int) -> Bool {
  nodes.get(node) is some(found) and found.kind is :action(_)
}

// Whether the node is an action that's written with an undo step, or with `undo manually`.
pub spec fn has_undo(nodes: [Node], node: Int) -> Bool {
  nodes.get(node) is some(found)
    and found.kind is :action(action)
    and action.undo is :step(_) | :manually
}

// Whether the node is an action whose step is written with this reason after `tolerate`.
pub spec fn tolerates(nodes: [Node], node: Int, reason: Str) -> Bool {
  nodes.get(node) is some(found)
    and found.kind is :action(action)
    and action.forward.tolerated.has(reason)
}

// Whether the roles tell a ledger just what the workflow says: which actions have something to
// undo, and which follow from which.
pub spec fn describes(roles: [Role], nodes: [Node]) -> Bool {
  roles.size == nodes.size
    and (every node, role in roles { role.needs_undo == has_undo(nodes, node) })
    and every earlier in 0..nodes.size {
      every later in 0..nodes.size {
        if is_action(nodes, earlier) {
          follows(nodes, later, earlier)
            == (later > earlier and roles[later].rank > roles[earlier].rank)
        }
      }
    }
}

pub fn Workflow.roles(self) -> List<Role> {
  claim describes(result, @nodes)

  ends = @ends()
  ranks = @ranks(ends)
  prove every earlier in 0..@nodes.size {
    every later in 0..@nodes.size {
      if is_action(@nodes, earlier) {
        follows(@nodes, later, earlier) == (later > earlier and ranks[later] > ranks[earlier])
      }
    }
  } by {
    ranks_tell_what_follows(self, ends, ranks, later, earlier)
  }

  List.filled_by(@nodes.size, node => Role {
    rank: ranks[node],
    needs_undo: @nodes[node].kind is :action(action) and action.undo is not :nothing,
  })
}

// Returns, for each node, the position just past all that's inside it.
fn Workflow.ends(self) -> List<Int> {
  claim are_ends(@nodes, result)

  var ends = List.filled(@nodes.size, 0)
  for node in reverse 0..@nodes.size {
    invariant every done in node..@nodes.size { ends_at(@nodes, done, ends[done]) }

    if @nodes[node].kind is :group(group) and group.children.last() is some(last) {
      ends[node] = ends[last]
    } else {
      ends[node] = node + 1
    }
  }

  ends
}

// Numbers the nodes as if the branches of every parallel group were written in the opposite order.
fn Workflow.ranks(self, ends: [Int]) -> List<Int> {
  proved require are_ends(@nodes, ends)
  claim are_ranks(@nodes, ends, result)

  var ranks = List.filled(@nodes.size, 0)
  for node in 0..@nodes.size {
    parent = @nodes[node].parent else continue
    ranks[node] = ranks[parent] + match @group(parent).order {
      :sequence => node - parent
      :parallel => 1 + ends[parent] - ends[node]
    }
  }

  ranks
}
