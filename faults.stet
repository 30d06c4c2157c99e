// Names the fault in an array that isn't a tree or a forest. This plain walk is kept apart from the
// quick reader in shape.stet, and only runs once that has given up.
import ./graphs { children_in, graph_of, is_tree, reached }
import ./node { Node, max_array_size }
import ./work { prefetch_distance }

// Why an array isn't a tree. Each node is named by its index.
pub type NotATree =
  | too_many_nodes
  | root_out_of_range(root: Int)
  | link_out_of_range(parent: Int, child: Int)
  | cycle(parent: Int, ancestor: Int)
  | shared_child(child: Int, first_parent: Int, second_parent: Int)

NotATree is Shown {
  fn text(self) -> Text {
    match self {
      :too_many_nodes => "the array has more than {max_array_size} nodes"
      :root_out_of_range(root) => "the root, {root}, is outside the array"
      :link_out_of_range(parent, child) => "node {parent} links to {child}, outside the array"
      :cycle(parent, ancestor) => "node {parent} links back to node {ancestor}, making a cycle"
      :shared_child(child, first, second) =>
        "node {child} is a child of node {first}, and again of node {second}"
    }
  }
}

// Why some trees aren't a forest, if NotATree has no case for it.
pub type NotAForest = repeated_root(root: Int) | linked_root(root: Int, parent: Int)

NotAForest is Shown {
  fn text(self) -> Text {
    match self {
      :repeated_root(root) => "root {root} is listed twice"
      :linked_root(root, parent) => "root {root} is a child of node {parent}"
    }
  }
}

// Stands for the parent of a node that hasn't been reached. No array is long enough to have it as
// an index.
const no_parent: u32 = 0xffff_ffff

// Fails with the first fault among the roots, or else the first that a breadth-first walk of each
// tree in turn meets. Returns the indexes in the order that it met them.
pub fn walk<T: Node>(nodes: [T], roots: [Int]) -> List<u32> fails NotATree | NotAForest {
  // With one root, just the trees are accepted, and they're listed in breadth-first order.
  claim if roots.size == 1 {
    if is_tree(graph_of(nodes), roots[0]) { succeeds } else { fails NotATree }
  }

  claim if roots.size == 1 and succeeds { result == reached(graph_of(nodes), roots, nodes.size) }

  claim never panics
  claim terminates

  proof graphs.a_forest_walks_cleanly(graph_of(nodes), roots, 0)
  if nodes.size > max_array_size { fail :too_many_nodes }

  // A root is its own parent.
  var parents = List.filled(nodes.size, no_parent)
  for tree, root in roots {
    invariant parents.size == nodes.size and has_just_roots(parents, roots[..tree])
    invariant unreached_count(parents) == nodes.size - tree

    if not 0 <= root < nodes.size { fail :root_out_of_range(root) }
    if parents[root] != no_parent { fail :repeated_root(root) }
    parents[root] = u32(root)
  }

  var indexes = List<u32>()
  indexes.reserve_exact(nodes.size)
  for tree, root in roots {
    invariant parents.size == nodes.size and lead_upward(parents)
    invariant indexes.size + unreached_count(parents) <= nodes.size - roots.size + tree
    invariant every listed in roots { is_reached(parents, listed) }
    invariant tree > 0 or (indexes.is_empty() and has_just_roots(parents, roots))
    invariant if roots.size == 1 and tree == 1 {
      is_tree(graph_of(nodes), roots[0]) and indexes == reached(graph_of(nodes), roots, nodes.size)
    }

    if roots.get(tree + prefetch_distance) is some(later) { nodes.prefetch(later) }
    walk_tree(nodes, u32(root), edit parents, edit indexes)
  }

  indexes
}

// Gives each node under a root its parent, and adds the tree's indexes to the list.
fn walk_tree<T: Node>(nodes: [T], root: u32, edit parents: [u32], edit indexes: List<u32>)
    fails NotATree | NotAForest {
  require parents.size == nodes.size <= max_array_size
  spec graph = graph_of(nodes)
  spec is_ready = lead_upward(old parents) and is_reached(old parents, root)
  spec is_alone = (old indexes).is_empty() and has_just_roots(old parents, [root])
  claim if is_alone {
    if is_tree(graph, root) { succeeds } else { fails NotATree }
  }

  claim if is_alone and succeeds { indexes == reached(graph, [root], nodes.size) }
  claim if is_ready { has_grown(old parents, parents) }
  spec most_listed = (old indexes).size + unreached_count(old parents) + 1
  claim indexes.size + unreached_count(parents) <= most_listed
  claim terminates

  first = indexes.size
  indexes.push(root)
  for rank in 0..nodes.size {
    invariant first + rank <= indexes.size <= most_listed - unreached_count(parents)
    invariant if is_ready {
      has_grown(old parents, parents) and are_reached(parents, indexes, first)
    }

    invariant if is_alone {
      indexes == reached(graph, [root], rank) and lists_just(indexes, parents)
    }

    parent = indexes.get(first + rank) else break
    if indexes.get(first + rank + prefetch_distance) is some(later) { nodes.prefetch(later) }

    node = nodes[parent]
    proof graphs.a_forest_walks_cleanly(graph, [root], rank + 1)
    for position in 0..node.link_count() {
      invariant first + rank < indexes.size <= most_listed - unreached_count(parents)
      invariant if is_ready {
        has_grown(old parents, parents) and are_reached(parents, indexes, first)
      }

      invariant if is_alone {
        indexes == reached(graph, [root], rank) + children_in(node, position, nodes.size)
          and lists_just(indexes, parents)
      }

      child = node.link(position) else continue
      proof graphs.links_only_add(node, position + 1, node.link_count(), nodes.size)
      prove if is_alone {
        reached(graph, [root], rank + 1)[indexes.size]
          == if 0 <= child < nodes.size { child } else { nodes.size }
      }

      if not 0 <= child < nodes.size { fail :link_out_of_range(parent, child) }
      if parents[child] != no_parent {
        if parents[child] == child and child != root { fail :linked_root(child, parent) }
        if is_at_or_above(parents, child, parent) { fail :cycle(parent, child) }
        fail :shared_child(child, parents[child], parent)
      }

      // If few nodes are waiting, this one's turn comes before the prefetch above would reach it.
      if indexes.size - first - rank <= prefetch_distance { nodes.prefetch(child) }
      parents[child] = parent
      indexes.push(u32(child))
    }
  }

  proof if is_alone {
    pigeonhole_in_range(indexes, index => Int(index), 0, nodes.size)
    graphs.a_clean_walk_shows_a_forest(graph, [root], indexes.size)
    graphs.walk_only_adds(graph, [root], indexes.size, nodes.size)
  }
}

fn is_at_or_above(parents: [u32], upper: Int, lower: u32) -> Bool {
  // No way up to a root has more steps than the array has nodes.
  var index = lower
  for _ in 0..parents.size {
    invariant if lead_upward(parents) and is_reached(parents, lower) { is_reached(parents, index) }

    if index == upper or parents[index] == index { break }
    index = parents[index]
  }

  index == upper
}

// The claims above are written in terms of these definitions.

spec fn is_reached(parents: [u32], index: Int) -> Bool {
  0 <= index < parents.size and parents[index] != no_parent
}

spec fn unreached_count(parents: [u32]) -> Int { parents.count(parent => parent == no_parent) }

spec fn are_reached(parents: [u32], indexes: [u32], start: Int) -> Bool {
  every at, index in indexes { at < start or is_reached(parents, index) }
}

// The parent of a node that has been reached has been reached too.
spec fn lead_upward(parents: [u32]) -> Bool {
  every parent in parents { parent == no_parent or is_reached(parents, parent) }
}

spec fn has_grown(before: [u32], after: [u32]) -> Bool {
  after.size == before.size
    and lead_upward(after)
    and every index, parent in before { parent == no_parent or after[index] == parent }
}

spec fn has_just_roots(parents: [u32], roots: [Int]) -> Bool {
  (every root in roots { is_reached(parents, root) }) and every index, parent in parents {
    parent == no_parent or (parent == index and roots.has(index))
  }
}

// Each node that has been reached is listed once, and no other is. Only the first is a root.
spec fn lists_just(indexes: [u32], parents: [u32]) -> Bool {
  indexes.all_distinct(index => index)
    and are_reached(parents, indexes, 0)
    and every index, parent in parents {
      parent == no_parent
        or (indexes.any(listed => listed == index) and (parent != index or index == indexes[0]))
    }
}
