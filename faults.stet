// Says what counts as a tree or a forest, and finds the fault in an array that isn't one.
import ./graphs { children_in, graph_of, is_tree, reached }
import ./node { Node }
import ./work { prefetch_distance }

// Indexes are stored in 32 bits, and this one is kept to mean "no node".
pub const no_rank: u32 = 0xffff_ffff

// Why an array isn't a tree. Each node is named by its index.
pub type NotATree =
  | too_many_nodes
  | root_out_of_range(root: Int)
  | link_out_of_range(parent: Int, child: Int)
  | cycle(parent: Int, ancestor: Int)
  | shared_child(child: Int, first_parent: Int, second_parent: Int)

NotATree is Shown {
  fn text(self) -> Text {
    match self {
      :too_many_nodes => "the array has more than {no_rank} nodes"
      :root_out_of_range(root) => "the root, {root}, is outside the array"
      :link_out_of_range(parent, child) => "node {parent} links to {child}, outside the array"
      :cycle(parent, ancestor) => "node {parent} links back to node {ancestor}, making a cycle"
      :shared_child(child, first, second) =>
        "node {child} is a child of node {first}, and again of node {second}"
    }
  }
}

// Why some trees aren't a forest, if NotATree has no case for it.
pub type NotAForest = repeated_root(root: Int) | linked_root(root: Int, parent: Int)

NotAForest is Shown {
  fn text(self) -> Text {
    match self {
      :repeated_root(root) => "root {root} is listed twice"
      :linked_root(root, parent) => "root {root} is a child of node {parent}"
    }
  }
}

// A node's rank is its place in breadth-first order.
pub data Walk {
  // The array index of each rank.
  indexes: List<u32>,
  // The rank at each array index, or no_rank if the root doesn't reach it.
  ranks: List<u32>,
}

// Fails with the first fault that a breadth-first walk meets.
pub fn walk<T: Node>(nodes: [T], root: Int) -> Walk fails NotATree {
  // What's accepted is a tree. Each link leads to a later rank, so there's no cycle, and no two
  // links lead to the same node.
  claim if succeeds {
    result.indexes.size > 0
      and result.indexes[0] == root
      and ranks_match(result.indexes, result.ranks)
      and result.ranks.size == nodes.size
      and links_form_tree(nodes, result.indexes, result.ranks, result.indexes.size, 0)
  }

  // Every tree is accepted, and is listed in breadth-first order.
  claim succeeds == is_tree(graph_of(nodes), root)
  claim if succeeds {
    result.indexes == reached(graph_of(nodes), [root], nodes.size)
  }

  claim never panics
  claim terminates

  spec graph = graph_of(nodes)
  if nodes.size > no_rank { fail :too_many_nodes }
  if not 0 <= root < nodes.size { fail :root_out_of_range(root) }

  var ranks = List.filled(nodes.size, no_rank), indexes = List<u32>(), child_starts = List<u32>()
  indexes.reserve_exact(nodes.size)
  child_starts.reserve_exact(nodes.size + 1)
  ranks[root] = 0
  indexes.push(u32(root))

  for rank in 0..nodes.size {
    invariant ranks_match(indexes, ranks)
    invariant rank <= indexes.size <= nodes.size

    // The links that have been read so far form a tree.
    invariant links_form_tree(nodes, indexes, ranks, rank, 0)
    invariant indexes == reached(graph, [root], rank) and only_listed_have_ranks(indexes, ranks)
    invariant child_starts.size == rank
      and are_starts(child_starts, indexes.size)
      and (rank > 0 or indexes.size == 1)

    parent = indexes.get(rank) else break
    if indexes.get(rank + prefetch_distance) is some(later) { nodes.prefetch(later) }
    child_starts.push(u32(indexes.size))

    node = nodes[parent]
    proof graphs.a_forest_walks_cleanly(graph, [root], rank + 1)
    for position in 0..node.link_count() {
      invariant ranks_match(indexes, ranks)
      invariant links_form_tree(nodes, indexes, ranks, rank, position)
      invariant indexes == reached(graph, [root], rank) + children_in(node, position, nodes.size)
      invariant only_listed_have_ranks(indexes, ranks) and are_starts(child_starts, indexes.size)

      child = node.link(position) else continue
      proof graphs.links_only_add(node, position + 1, node.link_count(), nodes.size)
      prove reached(graph, [root], rank + 1)[indexes.size]
        == if 0 <= child < nodes.size { child } else { nodes.size }
      if not 0 <= child < nodes.size { fail :link_out_of_range(parent, child) }
      if ranks[child] != no_rank { fail second_link(indexes, child_starts, rank, ranks[child]) }
      proof pigeonhole_in_range(indexes + [u32(child)], index => Int(index), 0, nodes.size)
      ranks[child] = u32(indexes.size)
      indexes.push(u32(child))
    }
  }

  proof graphs.a_clean_walk_shows_a_forest(graph, [root], indexes.size)
  proof graphs.walk_only_adds(graph, [root], indexes.size, nodes.size)
  Walk { indexes, ranks }
}

// Says what's wrong with a link from one rank to another that has already been reached.
fn second_link(indexes: [u32], child_starts: [u32], from: Int, to: Int) -> NotATree {
  require 0 <= from < child_starts.size <= indexes.size and 0 <= to < indexes.size
  require child_starts[0] == 1 and every rank, start in child_starts { rank < start }

  var ancestor = from
  while ancestor > to {
    decreases ancestor

    ancestor = parent_of(child_starts, ancestor)
  }

  if ancestor == to { return :cycle(indexes[from], indexes[to]) }
  :shared_child(indexes[to], indexes[parent_of(child_starts, to)], indexes[from])
}

fn parent_of(child_starts: [u32], rank: Int) -> Int {
  claim -1 <= result < child_starts.size
  claim result == -1 or child_starts[result] <= rank
  claim result + 1 == child_starts.size or rank < child_starts[result + 1]

  child_starts.partition_point(start => start <= rank) - 1
}

// Fails with the first fault among the roots, or else the first that a breadth-first walk of each
// tree in turn meets.
pub fn walk_forest<T: Node>(nodes: [T], roots: [Int]) fails NotATree | NotAForest {
  if nodes.size > no_rank { fail :too_many_nodes }

  // The parent of each index that has been reached. A root is its own.
  var parents = List.filled(nodes.size, no_rank)
  for root in roots {
    if not 0 <= root < nodes.size { fail :root_out_of_range(root) }
    if parents[root] != no_rank { fail :repeated_root(root) }
    parents[root] = u32(root)
  }

  var waiting = Deque<u32>()
  for tree, root in roots {
    if roots.get(tree + prefetch_distance) is some(later) { nodes.prefetch(later) }
    waiting.push_back(u32(root))
    while waiting.pop_front() is some(parent) {
      if waiting.get(prefetch_distance) is some(later) { nodes.prefetch(later) }
      for position in 0..nodes[parent].link_count() {
        child = nodes[parent].link(position) else continue
        if not 0 <= child < nodes.size { fail :link_out_of_range(parent, child) }
        if parents[child] != no_rank {
          if is_at_or_above(parents, child, parent) { fail :cycle(parent, child) }
          if parents[child] == child { fail :linked_root(child, parent) }
          fail :shared_child(child, parents[child], parent)
        }

        parents[child] = parent
        if waiting.size <= prefetch_distance { nodes.prefetch(child) }
        waiting.push_back(u32(child))
      }
    }
  }
}

fn is_at_or_above(parents: [u32], upper: Int, lower: u32) -> Bool {
  var index = lower
  while index != upper and parents[index] != index { index = parents[index] }
  index == upper
}

// The claims above are written in terms of these definitions.

spec fn ranks_match(indexes: [u32], ranks: [u32]) -> Bool {
  every rank, index in indexes { index < ranks.size and ranks[index] == rank }
}

spec fn are_starts(child_starts: [u32], limit: Int) -> Bool {
  every rank, start in child_starts {
    rank < start <= limit
      and (rank > 0 or start == 1)
      and every earlier in 0..rank { child_starts[earlier] <= start }
  }
}

spec fn only_listed_have_ranks(indexes: [u32], ranks: [u32]) -> Bool {
  every index, rank in ranks {
    rank == no_rank or (rank < indexes.size and indexes[rank] == index)
  }
}

// Looks at the links of the first `done` ranks, and at the first `more` links of the next.
spec fn links_form_tree<T: Node>(
  nodes: [T],
  indexes: [u32],
  ranks: [u32],
  done: Int,
  more: Int,
) -> Bool {
  every rank, parent in indexes {
    every position in 0..nodes[parent].link_count() {
      if (rank, position) < (done, more) and nodes[parent].link(position) is some(child) {
        0 <= child < nodes.size
          and rank < ranks[child] < indexes.size
          and indexes[ranks[child]] == child
          and not is_linked_earlier(nodes, indexes, child, rank, position)
      }
    }
  }
}

spec fn is_linked_earlier<T: Node>(
  nodes: [T],
  indexes: [u32],
  child: Int,
  rank: Int,
  position: Int,
) -> Bool {
  any other_rank, other in indexes {
    any other_position in 0..nodes[other].link_count() {
      (other_rank, other_position) < (rank, position) and nodes[other].link(other_position) == child
    }
  }
}
