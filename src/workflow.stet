// A workflow, as a tree of groups and actions.
import ./ledger { Role, Side }
import ./spans { Millis }

// There may be `count` more attempts after the first. Each wait is `backoff` times the one before.
pub data Retry { count: Int = 0, wait: Millis = 0, backoff: Int = 1 }
  where count >= 0 and backoff >= 1

// Returns the wait after this many attempts, or none if it's too long for the clock.
pub fn Retry.wait_after(self, attempts: Int) -> Millis? {
  require attempts >= 1

  if @wait == 0 { return 0 }
  Millis.of(try @wait.checked_mul(try @backoff.checked_pow(attempts - 1)))
}

// Something that the workflow asks the outside world to do, and that the script answers.
pub data Step { name: Text, takes: Millis = 1000, timeout: Millis? = none, retry: Retry = Retry {} }

pub type Undo = step(Step) | nothing | manually

pub data Action { forward: Step, undo: Undo }

pub type Order = sequence | parallel

// A group fails if it isn't done `within` this time, counting all its attempts. The steps that are
// running then have `grace` more in which to answer.
pub data Limit { within: Millis, grace: Millis }

pub data Group {
  name: Text,
  order: Order,
  is_optional: Bool = false,  // If it fails, it alone is rolled back and the workflow carries on.
  retry: Retry = Retry {},
  limit: Limit? = none,
  children: List<Size> = [],
}

pub type Kind = action(Action) | group(Group)

pub data Node { parent: Size?, kind: Kind }

// The nodes are in the order that they were written, so the workflow's own group comes first.
pub data Workflow { nodes: List<Node> }

pub const root: Size = 0

pub fn Workflow.group(self, node: Size) -> read Group {
  :group(group) = @nodes[node].kind else panic("only a group has children")
  group
}

pub fn Workflow.action(self, node: Size) -> read Action {
  :action(action) = @nodes[node].kind else panic("only an action has steps")
  action
}

pub fn Workflow.step(self, node: Size, side: Side) -> read Step {
  action = @action(node)
  if side == :forward { return action.forward }
  :step(undo) = action.undo else panic("only an undo step that was written is run")
  undo
}

pub fn Workflow.limit(self, node: Size) -> Limit? {
  if @nodes[node].kind is :group(group) { group.limit } else { none }
}

// Whether a failure of this node is dealt with by rolling it back, and so goes no further.
pub fn Workflow.rolls_itself_back(self, node: Size) -> Bool {
  node == root or (@nodes[node].kind is :group(group) and group.is_optional)
}

pub fn Workflow.name(self, node: Size) -> Str {
  match @nodes[node].kind {
    :action(action) => action.forward.name
    :group(group) => group.name
  }
}

pub fn Workflow.step_names(self) -> Set<Text> {
  var names = Set<Text>()
  for node in @nodes {
    :action(action) = node.kind else continue
    names.add(action.forward.name)
    if action.undo is :step(undo) { names.add(undo.name) }
  }

  names
}

pub fn Workflow.roles(self) -> List<Role> {
  ranks = @ranks()
  List.filled_by(@nodes.size, node => Role {
    rank: ranks[node],
    needs_undo: @nodes[node].kind is :action(action) and action.undo is not :nothing,
  })
}

// Numbers the nodes as if the branches of every parallel group were written in the opposite order.
fn Workflow.ranks(self) -> List<Int> {
  var ranks = List.filled(@nodes.size, 0), next_rank = 0
  var stack: List<Size> = [root]
  while stack.pop() is some(node) {
    ranks[node] = next_rank
    next_rank += 1
    :group(group) = @nodes[node].kind else continue
    match group.order {
      :sequence => stack.extend(group.children.reversed())
      :parallel => stack.extend(group.children)
    }
  }

  ranks
}
