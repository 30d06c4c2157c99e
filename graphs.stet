// Says what a tree and a forest are, in terms that only claims and proofs use.
part proofs/breadth_first

import ./blocks { Blocks }
import ./node { Node, max_array_size }

// The children of the node at each index, in their order.
pub spec fn graph_of<T: Node>(nodes: [T]) -> [[Int]] {
  nodes.map(node => children_in(node, node.link_count(), nodes.size))
}

// Looks at a node's first `links` links. One that leads outside the array is listed as `size`.
pub spec fn children_in<T: Node>(node: T, links: Int, size: Int) -> [Int] {
  if not 0 < links <= node.link_count() { return [] }
  earlier = children_in(node, links - 1, size)
  child = node.link(links - 1) else return earlier
  earlier + [if 0 <= child < size { child } else { size }]
}

pub spec fn children_at(graph: [[Int]], index: Int) -> [Int] {
  if 0 <= index < graph.size { graph[index] } else { [] }
}

// Which child a lookup picks at each step down from the root.
pub spec data Route { turns: List<Int> }

// Where the turns lead, or none if one of them picks a child that isn't there.
pub spec fn follow(graph: [[Int]], root: Int, turns: [Int]) -> Int? {
  turn = turns.last() else return root
  parent = follow(graph, root, turns[..turns.size - 1]) else return none
  children_at(graph, parent).get(turn)
}

pub spec fn is_in_tree(graph: [[Int]], root: Int, index: Int) -> Bool {
  opaque

  any route: Route { follow(graph, root, route.turns) == index }
}

// No route leaves the array, and no two lead to the same node, as they would with a cycle or a
// shared child. The array also has to be short enough for 32-bit indexes.
pub spec fn is_tree(graph: [[Int]], root: Int) -> Bool {
  opaque

  graph.size <= max_array_size and every route: Route {
    if follow(graph, root, route.turns) is some(index) {
      0 <= index < graph.size and every other: Route {
        if follow(graph, root, other.turns) == index { other.turns == route.turns }
      }
    }
  }
}

pub spec fn is_in_forest(graph: [[Int]], roots: [Int], index: Int) -> Bool {
  roots.any(root => is_in_tree(graph, root, index))
}

// Each root has a tree, and no node is in two of them. So no node can be reached twice.
pub spec fn is_forest(graph: [[Int]], roots: [Int]) -> Bool {
  opaque

  claim if roots.size == 1 { result == is_tree(graph, roots[0]) }

  graph.size <= max_array_size and every tree, root in roots {
    is_tree(graph, root) and every earlier in 0..tree {
      every index: Int {
        not (is_in_tree(graph, root, index) and is_in_tree(graph, roots[earlier], index))
      }
    }
  }
}

pub spec fn is_parent(graph: [[Int]], root: Int, index: Int, child: Int) -> Bool {
  is_in_tree(graph, root, index) and children_at(graph, index).has(child)
}

// The indexes from the root down to a node of a tree, if that's within `steps` of it.
pub spec fn path_to(graph: [[Int]], root: Int, index: Int, steps: Int) -> [Int] {
  decreases max(steps, 0)

  if index == root or steps <= 0 { return [index] }
  parent = range_list(0, graph.size).find_where(other => is_parent(graph, root, other, index))
    else return [index]
  path_to(graph, root, parent, steps - 1) + [index]
}

// Each lookup reads the nodes from the root to its end, and pays once for each block among them.
// With `moves`, each node is at the index that's listed for it there.
pub spec fn true_count(
  graph: [[Int]],
  root: Int,
  blocks: Blocks,
  lookups: [Int],
  moves: [u32]?,
) -> Int {
  lookups.sum(end => blocks.touched_by(moved(path_to(graph, root, end, graph.size), moves)))
}

// The same for each tree of a forest, counting just the lookups that end in it.
pub spec fn true_counts(
  graph: [[Int]],
  roots: [Int],
  blocks: Blocks,
  lookups: [Int],
  moves: [u32]?,
) -> [Int] {
  roots.map(root => own_count(graph, root, blocks, lookups, moves))
}

pub spec fn own_count(
  graph: [[Int]],
  root: Int,
  blocks: Blocks,
  lookups: [Int],
  moves: [u32]?,
) -> Int {
  true_count(graph, root, blocks, ends_in(graph, root, lookups), moves)
}

pub spec fn ends_in(graph: [[Int]], root: Int, lookups: [Int]) -> [Int] {
  lookups.filter(end => is_in_tree(graph, root, end))
}

// It's one more than the highest new index of a node that a root reaches, or 0 if there's none.
pub spec fn is_length_in_use(
  length: Int,
  graph: [[Int]],
  roots: [Int],
  new_indexes: [u32],
) -> Bool {
  (every index, new_index in new_indexes {
    if is_in_forest(graph, roots, index) { new_index < length }
  })
    and (length == 0 or any index, new_index in new_indexes {
      is_in_forest(graph, roots, index) and new_index + 1 == length
    })
}

pub spec fn moved(indexes: [Int], moves: [u32]?) -> [Int] {
  new_indexes = moves else return indexes
  indexes.map(index => if 0 <= index < new_indexes.size { Int(new_indexes[index]) } else { index })
}

// The indexes that a breadth-first walk has listed, once it has read the first `done` of them.
pub spec fn reached(graph: [[Int]], roots: [Int], done: Int) -> [Int] {
  claim roots.is_prefix_of(result)

  if done <= 0 { return roots }
  earlier = reached(graph, roots, done - 1)
  parent = earlier.get(done - 1) else return earlier
  earlier + children_at(graph, parent)
}
