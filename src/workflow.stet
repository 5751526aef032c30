// A workflow, as a tree of groups and actions.
import ./ledger { Role, Side }
import ./spans { Millis }

// There may be `count` more attempts after the first. Each wait is `backoff` times the one before.
pub data Retry { count: Int = 0, wait: Millis = 0, backoff: Int = 1 }
  where count >= 0 and backoff >= 1

// Returns the wait after this many attempts, or none if it's too long for the clock.
pub fn Retry.wait_after(self, attempts: Int) -> Millis? {
  require attempts >= 1

  if @wait == 0 { return 0 }
  Millis.of(try @wait.checked_mul(try @backoff.checked_pow(attempts - 1)))
}

// Something that the workflow asks the outside world to do, and that the script answers.
pub data Step { name: Text, takes: Millis = 1000, timeout: Millis? = none, retry: Retry = Retry {} }

pub type Undo = step(Step) | nothing | manually

pub data Action { forward: Step, undo: Undo }

pub type Order = sequence | parallel

// A group fails if it isn't done `within` this time, counting all its attempts. The steps that are
// running then have `grace` more in which to answer.
pub data Limit { within: Millis, grace: Millis }

pub data Group {
  name: Text,
  order: Order,
  is_optional: Bool = false,  // If it fails, it alone is rolled back and the workflow carries on.
  retry: Retry = Retry {},
  limit: Limit? = none,
  children: List<Size> = [],
}

pub type Kind = action(Action) | group(Group)

pub data Node { parent: Size?, kind: Kind }

// The nodes are in the order that they were written, so the workflow's own group comes first.
pub type Workflow { pub readonly nodes: List<Node> }
  // Every node but the first is inside a group that was opened above it, and hasn't been closed.
  claim every node in 0..@nodes.size {
    parent = parent_of(@nodes, node)
    parent < node and (parent < 0) == (node == root) and is_open(@nodes, parent, node)
  }

  // A group's children are just the nodes that have it as their parent, in the order written.
  claim every node in 1..@nodes.size { children_of(@nodes, parent_of(@nodes, node)).has(node) }
  claim every group in 0..@nodes.size {
    children = children_of(@nodes, group)
    every at, child in children {
      parent_of(@nodes, child) == group and every before in 0..at { children[before] < child }
    }
  }

pub const root: Size = 0

// Returns -1 if there's none.
pub spec fn parent_of(nodes: [Node], node: Int) -> Int {
  if nodes.get(node) is some(found) and found.parent is some(parent) { parent } else { -1 }
}

pub spec fn children_of(nodes: [Node], node: Int) -> [Size] {
  if nodes.get(node) is some(found) and found.kind is :group(group) { group.children } else { [] }
}

// Whether all that's written after the group, and before `to`, is inside it.
pub spec fn is_open(nodes: [Node], group: Int, to: Int) -> Bool {
  every inner in group + 1..to { parent_of(nodes, inner) >= group }
}

// Whether `nodes` starts with nodes that have the same parents, and the rest are inside the group.
pub spec fn grew_inside(before: [Node], nodes: [Node], group: Int) -> Bool {
  before.size <= nodes.size
    and (every node in 0..before.size { parent_of(nodes, node) == parent_of(before, node) })
    and every node in before.size..nodes.size { parent_of(nodes, node) >= group }
}

// Whether the next node may have this parent.
pub spec fn Workflow.can_add_to(self, parent: Size?) -> Bool {
  group = parent else return @nodes.size == 0
  group < @nodes.size and is_open(@nodes, group, @nodes.size)
}

pub fn Workflow.new() -> Workflow { Workflow { nodes: [] } }

// Adds a node after all the others, as the last child of its parent, and returns its position.
pub fn Workflow.add(edit self, parent: Size?, take kind: Kind) -> Size {
  proved require @can_add_to(parent)
  proved require if kind is :group(group) { group.children.is_empty() }
  claim result == (old @nodes).size and @nodes.size == result + 1
  claim @nodes[result] == Node { parent, kind: old kind }
  claim grew_inside(old @nodes, @nodes, parent else -1)

  node = @nodes.size
  if parent is some(outer) {
    :group(group) = edit @nodes[outer].kind else panic("only a group has children")
    group.children.push(node)
  }

  @nodes.push(Node { parent, kind })
  node
}

pub fn Workflow.group(self, node: Size) -> read Group {
  :group(group) = @nodes[node].kind else panic("only a group has children")
  group
}

pub fn Workflow.action(self, node: Size) -> read Action {
  :action(action) = @nodes[node].kind else panic("only an action has steps")
  action
}

pub fn Workflow.step(self, node: Size, side: Side) -> read Step {
  action = @action(node)
  if side == :forward { return action.forward }
  :step(undo) = action.undo else panic("only an undo step that was written is run")
  undo
}

pub fn Workflow.limit(self, node: Size) -> Limit? {
  if @nodes[node].kind is :group(group) { group.limit } else { none }
}

// Whether a failure of this node is dealt with by rolling it back, and so goes no further.
pub fn Workflow.rolls_itself_back(self, node: Size) -> Bool {
  node == root or (@nodes[node].kind is :group(group) and group.is_optional)
}

pub fn Workflow.name(self, node: Size) -> Str {
  match @nodes[node].kind {
    :action(action) => action.forward.name
    :group(group) => group.name
  }
}

pub fn Workflow.step_names(self) -> Set<Text> {
  var names = Set<Text>()
  for node in @nodes {
    :action(action) = node.kind else continue
    names.add(action.forward.name)
    if action.undo is :step(undo) { names.add(undo.name) }
  }

  names
}

pub fn Workflow.roles(self) -> List<Role> {
  ranks = @ranks()
  List.filled_by(@nodes.size, node => Role {
    rank: ranks[node],
    needs_undo: @nodes[node].kind is :action(action) and action.undo is not :nothing,
  })
}

// Numbers the nodes as if the branches of every parallel group were written in the opposite order.
fn Workflow.ranks(self) -> List<Int> {
  var ranks = List.filled(@nodes.size, 0), next_rank = 0
  var stack: List<Size> = [root]
  while stack.pop() is some(node) {
    ranks[node] = next_rank
    next_rank += 1
    :group(group) = @nodes[node].kind else continue
    match group.order {
      :sequence => stack.extend(group.children.reversed())
      :parallel => stack.extend(group.children)
    }
  }

  ranks
}
