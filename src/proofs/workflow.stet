// Why two numberings tell which nodes follow from which. In both, a node and all that's inside it
// take up one run of numbers, and the runs of a group's parts don't overlap. They come in the same
// order in both if the group is a sequence, and in opposite orders if it's parallel.
part of workflow

spec fn ends_at(nodes: [Node], node: Int, end: Int) -> Bool {
  node < end <= nodes.size and is_open(nodes, node, end) and parent_of(nodes, end) < node
}

spec fn are_ends(nodes: [Node], ends: [Int]) -> Bool {
  ends.size == nodes.size and every node, end in ends { ends_at(nodes, node, end) }
}

spec fn is_ranked(nodes: [Node], ends: [Int], ranks: [Int], node: Int) -> Bool {
  parent = parent_of(nodes, node)
  0 <= parent < node < ranks.size
    and ranks.size == ends.size
    and ranks[node] - ranks[parent]
      == if is_sequence(nodes, parent) { node - parent } else { 1 + ends[parent] - ends[node] }
}

spec fn are_ranks(nodes: [Node], ends: [Int], ranks: [Int]) -> Bool {
  ranks.size == nodes.size and every node in 1..nodes.size { is_ranked(nodes, ends, ranks, node) }
}

proof fn ends_at_once(flow: Workflow, node: Int) {
  require 0 <= node < flow.nodes.size, children_of(flow.nodes, node).size == 0
  claim ends_at(flow.nodes, node, node + 1)
}

proof fn is_within_its_run(flow: Workflow, ends: [Int], node: Int, outer: Int) {
  require are_ends(flow.nodes, ends), 0 <= node < ends.size, 0 <= outer < ends.size
  claim is_within(flow.nodes, node, outer) == (outer <= node < ends[outer])
  claim if is_within(flow.nodes, node, outer) { ends[node] <= ends[outer] }
  decreases node

  if node > 0 {
    is_within_its_run(flow, ends, parent_of(flow.nodes, node), outer)
  }
}

proof fn ranks_nest(flow: Workflow, ends: [Int], ranks: [Int], node: Int, outer: Int) {
  require are_ends(flow.nodes, ends), are_ranks(flow.nodes, ends, ranks)
  require 0 <= node < ends.size, 0 <= outer < ends.size, is_within(flow.nodes, node, outer)
  claim ranks[outer] <= ranks[node]
  claim ranks[node] + ends[node] - node <= ranks[outer] + ends[outer] - outer
  decreases node

  if node != outer {
    parent = parent_of(flow.nodes, node)
    ranks_nest(flow, ends, ranks, parent, outer)
  }
}

// Whether the two nodes are within `first` and `second`, which are parts of one group.
spec fn part_at(nodes: [Node], later: Int, earlier: Int, second: Int, first: Int) -> Bool {
  0 <= first < second < nodes.size
    and parent_of(nodes, first) == parent_of(nodes, second)
    and is_within(nodes, earlier, first)
    and is_within(nodes, later, second)
}

proof fn ranks_follow_the_parting(
  flow: Workflow,
  ends: [Int],
  ranks: [Int],
  later: Int,
  earlier: Int,
  second: Int,
  first: Int,
) {
  require are_ends(flow.nodes, ends), are_ranks(flow.nodes, ends, ranks)
  require 0 <= later < ends.size, 0 <= earlier < ends.size
  require part_at(flow.nodes, later, earlier, second, first)
  claim later > earlier
  claim (ranks[later] > ranks[earlier]) == is_sequence(flow.nodes, parent_of(flow.nodes, second))

  // The two parts' runs of nodes don't overlap, so neither do their ranks.
  prove ends[first] <= second

  is_within_its_run(flow, ends, earlier, first)
  is_within_its_run(flow, ends, later, second)
  ranks_nest(flow, ends, ranks, earlier, first)
  ranks_nest(flow, ends, ranks, later, second)
}

// Climbs from two nodes, neither within the other, to the parts of the group that holds both.
spec fn parting(flow: Workflow, later: Int, earlier: Int) -> (Int, Int) {
  decreases later + earlier

  above_later = parent_of(flow.nodes, later)
  above_earlier = parent_of(flow.nodes, earlier)
  if not (0 <= above_later < later and 0 <= above_earlier < earlier) { return (later, earlier) }
  if above_later > above_earlier { return parting(flow, above_later, earlier) }
  if above_later < above_earlier { return parting(flow, later, above_earlier) }
  (later, earlier)
}

proof fn nodes_part(flow: Workflow, ends: [Int], later: Int, earlier: Int) {
  require are_ends(flow.nodes, ends), 0 <= earlier < ends.size, ends[earlier] <= later < ends.size
  claim part_at(
    flow.nodes,
    later,
    earlier,
    parting(flow, later, earlier).0,
    parting(flow, later, earlier).1,
  )
  decreases later + earlier

  above_later = parent_of(flow.nodes, later)
  above_earlier = parent_of(flow.nodes, earlier)
  if above_later > above_earlier {
    nodes_part(flow, ends, above_later, earlier)
  } else if above_later < above_earlier {
    nodes_part(flow, ends, later, above_earlier)
  }
}

proof fn ranks_tell_what_follows(
  flow: Workflow,
  ends: [Int],
  ranks: [Int],
  later: Int,
  earlier: Int,
) {
  require are_ends(flow.nodes, ends), are_ranks(flow.nodes, ends, ranks)
  require 0 <= later < ends.size, is_action(flow.nodes, earlier)
  claim follows(flow.nodes, later, earlier) == (later > earlier and ranks[later] > ranks[earlier])

  prove every second in 0..ends.size {
    every first in 0..second {
      if part_at(flow.nodes, later, earlier, second, first) {
        later > earlier
          and (ranks[later] > ranks[earlier])
            == is_sequence(flow.nodes, parent_of(flow.nodes, second))
      }
    }
  } by {
    ranks_follow_the_parting(flow, ends, ranks, later, earlier, second, first)
  }

  if later > earlier {
    ends_at_once(flow, earlier)
    nodes_part(flow, ends, later, earlier)
  }
}
