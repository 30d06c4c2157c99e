// An array holds a forest just if a breadth-first walk stays inside it, and lists no index twice.
part of graphs

pub spec fn is_clean(graph: [[Int]], listed: [Int]) -> Bool {
  listed.all_distinct(index => index) and every index in listed { 0 <= index < graph.size }
}

// Where the children of a rank start in the walk's list.
pub spec fn start_of(graph: [[Int]], roots: [Int], rank: Int) -> Int {
  reached(graph, roots, rank).size
}

// The rank of the node that some turns lead to, from the root of one of the trees.
pub spec fn rank_after(graph: [[Int]], roots: [Int], tree: Int, turns: [Int]) -> Int {
  turn = turns.last() else return tree
  start_of(graph, roots, rank_after(graph, roots, tree, turns[..turns.size - 1])) + turn
}

pub proof fn walk_only_adds(graph: [[Int]], roots: [Int], done: Int, later: Int) {
  require done <= later
  claim reached(graph, roots, done).is_prefix_of(reached(graph, roots, later))
  claim if start_of(graph, roots, done) <= done {
    reached(graph, roots, later) == reached(graph, roots, done)
  }

  decreases later - done

  if done < later { walk_only_adds(graph, roots, done, later - 1) }
}

// The turns that lead to a rank which the walk has listed.
spec fn turns_to(graph: [[Int]], roots: [Int], done: Int, rank: Int) -> [Int] {
  if done <= 0 { return [] }
  start = start_of(graph, roots, done - 1)
  if rank < start { return turns_to(graph, roots, done - 1, rank) }
  turns_to(graph, roots, done - 1, done - 1) + [rank - start]
}

// The tree whose root those turns start at.
spec fn tree_at(graph: [[Int]], roots: [Int], done: Int, rank: Int) -> Int {
  if done <= 0 { return rank }
  is_earlier = rank < start_of(graph, roots, done - 1)
  tree_at(graph, roots, done - 1, if is_earlier { rank } else { done - 1 })
}

proof fn each_rank_has_a_route(graph: [[Int]], roots: [Int], done: Int, rank: Int) {
  require 0 <= rank < start_of(graph, roots, done)

  spec tree = tree_at(graph, roots, done, rank)
  spec turns = turns_to(graph, roots, done, rank)
  claim 0 <= tree < roots.size
    and follow(graph, roots[tree], turns) == reached(graph, roots, done)[rank]
    and rank_after(graph, roots, tree, turns) == rank

  decreases max(done, 0)

  if done > 0 {
    each_rank_has_a_route(
      graph,
      roots,
      done - 1,
      if rank < start_of(graph, roots, done - 1) { rank } else { done - 1 },
    )
  }
}

pub proof fn one_route_each(graph: [[Int]], root: Int, route: Route, other: Route) {
  require is_tree(graph, root)
  claim graph.size <= max_array_size
  claim if follow(graph, root, route.turns) is some(index) {
    0 <= index < graph.size
      and (follow(graph, root, other.turns) != index or other.turns == route.turns)
  }
}

proof fn a_route_ends_in_the_tree(graph: [[Int]], root: Int, route: Route) {
  claim if follow(graph, root, route.turns) is some(index) { is_in_tree(graph, root, index) }
}

pub proof fn routes_end_in_the_forest(graph: [[Int]], roots: [Int]) {
  require is_forest(graph, roots)
  claim every root in roots {
    every route: Route {
      if follow(graph, root, route.turns) is some(index) {
        0 <= index < graph.size and is_in_forest(graph, roots, index)
      }
    }
  }
}

pub proof fn a_child_is_in_the_tree(graph: [[Int]], root: Int, parent: Int, turn: Int) {
  require is_in_tree(graph, root, parent), 0 <= turn < children_at(graph, parent).size

  spec child = children_at(graph, parent)[turn]
  claim is_in_tree(graph, root, child)

  prove every route: Route {
    follow(graph, root, route.turns) != parent or is_in_tree(graph, root, child)
  } by {
    a_route_ends_in_the_tree(graph, root, Route { turns: route.turns + [turn] })
  }
}

proof fn ranks_differ(graph: [[Int]], roots: [Int], done: Int, rank: Int, other: Int) {
  require is_forest(graph, roots), 0 <= other <= rank < start_of(graph, roots, done)
  claim graph.size <= max_array_size and 0 <= reached(graph, roots, done)[rank] < graph.size
  claim other == rank or reached(graph, roots, done)[rank] != reached(graph, roots, done)[other]

  each_rank_has_a_route(graph, roots, done, rank)
  each_rank_has_a_route(graph, roots, done, other)

  // If the two routes start at different roots, they end in different trees.
  a_route_ends_in_the_tree(graph, roots[tree_at(graph, roots, done, rank)], Route {
    turns: turns_to(graph, roots, done, rank),
  })

  a_route_ends_in_the_tree(graph, roots[tree_at(graph, roots, done, other)], Route {
    turns: turns_to(graph, roots, done, other),
  })
}

pub proof fn a_forest_walks_cleanly(graph: [[Int]], roots: [Int], done: Int) {
  claim if is_forest(graph, roots) {
    is_clean(graph, reached(graph, roots, done))
      and start_of(graph, roots, done) <= graph.size <= max_array_size
  }

  if is_forest(graph, roots) {
    listed = reached(graph, roots, done)
    prove every rank in 0..listed.size { 0 <= listed[rank] < graph.size } by {
      ranks_differ(graph, roots, done, rank, rank)
    }

    prove every rank in 0..listed.size {
      every other in 0..rank { listed[rank] != listed[other] }
    } by {
      ranks_differ(graph, roots, done, rank, other)
    }

    pigeonhole_in_range(listed, index => index, 0, graph.size)
  }
}

// A walk that has read all `size` of the nodes that it listed has come to the end of every route.
pub proof fn each_route_has_a_rank(
  graph: [[Int]],
  roots: [Int],
  size: Int,
  tree: Int,
  turns: [Int],
) {
  require start_of(graph, roots, size) == size
  require 0 <= tree < roots.size, follow(graph, roots[tree], turns) is not none

  spec rank = rank_after(graph, roots, tree, turns)
  claim 0 <= rank < size and follow(graph, roots[tree], turns) == reached(graph, roots, size)[rank]
  claim if turns.size > 0 {
    parent = rank_after(graph, roots, tree, turns[..turns.size - 1])
    0 <= parent < size
      and start_of(graph, roots, parent) <= rank < start_of(graph, roots, parent + 1)
  }

  decreases turns.size

  if turns.size > 0 {
    each_route_has_a_rank(graph, roots, size, tree, turns[..turns.size - 1])
    parent = rank_after(graph, roots, tree, turns[..turns.size - 1])
    walk_only_adds(graph, roots, parent + 1, size)
  }
}

proof fn routes_have_their_own_ranks(
  graph: [[Int]],
  roots: [Int],
  size: Int,
  a_tree: Int,
  a: [Int],
  b_tree: Int,
  b: [Int],
) {
  require start_of(graph, roots, size) == size, 0 <= a_tree < roots.size, 0 <= b_tree < roots.size
  require follow(graph, roots[a_tree], a) is not none, follow(graph, roots[b_tree], b) is not none
  require rank_after(graph, roots, a_tree, a) == rank_after(graph, roots, b_tree, b)
  claim a_tree == b_tree and a == b
  decreases a.size

  each_route_has_a_rank(graph, roots, size, a_tree, a)
  each_route_has_a_rank(graph, roots, size, b_tree, b)
  if a.size > 0 and b.size > 0 {
    above_a = rank_after(graph, roots, a_tree, a[..a.size - 1])
    above_b = rank_after(graph, roots, b_tree, b[..b.size - 1])
    if above_a < above_b { walk_only_adds(graph, roots, above_a + 1, above_b) }
    if above_b < above_a { walk_only_adds(graph, roots, above_b + 1, above_a) }
    routes_have_their_own_ranks(
      graph,
      roots,
      size,
      a_tree,
      a[..a.size - 1],
      b_tree,
      b[..b.size - 1],
    )
  }
}

proof fn routes_part(
  graph: [[Int]],
  roots: [Int],
  size: Int,
  a_tree: Int,
  a: [Int],
  b_tree: Int,
  b: [Int],
) {
  require start_of(graph, roots, size) == size, is_clean(graph, reached(graph, roots, size))
  require 0 <= a_tree < roots.size, 0 <= b_tree < roots.size
  claim if follow(graph, roots[a_tree], a) is some(index) {
    0 <= index < graph.size
      and (follow(graph, roots[b_tree], b) != index or (a_tree == b_tree and a == b))
  }

  if follow(graph, roots[a_tree], a) is not none {
    each_route_has_a_rank(graph, roots, size, a_tree, a)
    if follow(graph, roots[b_tree], b) == follow(graph, roots[a_tree], a) {
      each_route_has_a_rank(graph, roots, size, b_tree, b)
      routes_have_their_own_ranks(graph, roots, size, a_tree, a, b_tree, b)
    }
  }
}

proof fn trees_part(graph: [[Int]], roots: [Int], size: Int, tree: Int, other_tree: Int) {
  require start_of(graph, roots, size) == size, is_clean(graph, reached(graph, roots, size))
  require graph.size <= max_array_size, 0 <= other_tree <= tree < roots.size
  claim other_tree < tree or is_tree(graph, roots[tree])
  claim other_tree == tree or every index: Int {
    not (is_in_tree(graph, roots[tree], index) and is_in_tree(graph, roots[other_tree], index))
  }

  prove every route: Route {
    if follow(graph, roots[tree], route.turns) is some(index) { 0 <= index < graph.size }
  } by {
    routes_part(graph, roots, size, tree, route.turns, tree, [])
  }

  prove every route: Route {
    every other: Route {
      if follow(graph, roots[tree], route.turns) is some(index)
          and follow(graph, roots[other_tree], other.turns) == index {
        other_tree == tree and other.turns == route.turns
      }
    }
  } by {
    routes_part(graph, roots, size, tree, route.turns, other_tree, other.turns)
  }
}

pub proof fn a_clean_walk_shows_a_forest(graph: [[Int]], roots: [Int], size: Int) {
  require graph.size <= max_array_size, start_of(graph, roots, size) == size
  claim is_forest(graph, roots) == is_clean(graph, reached(graph, roots, size))

  a_forest_walks_cleanly(graph, roots, size)
  if is_clean(graph, reached(graph, roots, size)) {
    prove every tree, root in roots { is_tree(graph, root) } by {
      trees_part(graph, roots, size, tree, tree)
    }

    prove every tree, root in roots {
      every earlier in 0..tree {
        every index: Int {
          not (is_in_tree(graph, root, index) and is_in_tree(graph, roots[earlier], index))
        }
      }
    } by {
      trees_part(graph, roots, size, tree, earlier)
    }
  }
}

pub proof fn a_walk_lists_the_forest(graph: [[Int]], roots: [Int], size: Int, index: Int) {
  require start_of(graph, roots, size) == size
  claim is_in_forest(graph, roots, index) == reached(graph, roots, size).has(index)

  if reached(graph, roots, size).find(index) is some(rank) {
    each_rank_has_a_route(graph, roots, size, rank)
  } else {
    prove every tree, root in roots {
      every route: Route { follow(graph, root, route.turns) != index }
    } by {
      if follow(graph, root, route.turns) is not none {
        each_route_has_a_rank(graph, roots, size, tree, route.turns)
      }
    }
  }
}

pub proof fn links_only_add<T: Node>(node: T, links: Int, later: Int, size: Int) {
  require 0 <= links <= later <= node.link_count()
  claim children_in(node, links, size).is_prefix_of(children_in(node, later, size))
  decreases later - links

  if links < later { links_only_add(node, links, later - 1, size) }
}

// The children of several nodes, one node after another.
pub spec fn children_of_all(graph: [[Int]], parents: [Int]) -> [Int] {
  last = parents.last() else return []
  children_of_all(graph, parents[..parents.size - 1]) + children_at(graph, last)
}

pub proof fn children_join(graph: [[Int]], parents: [Int], start: Int, end: Int) {
  require 0 <= start <= end <= parents.size
  claim children_of_all(graph, parents[..end])
    == children_of_all(graph, parents[..start]) + children_of_all(graph, parents[start..end])
  decreases end - start

  if start < end { children_join(graph, parents, start, end - 1) }
}

// A walk can read any number of the nodes that it has listed in one go.
pub proof fn walk_in_rounds(graph: [[Int]], roots: [Int], done: Int, end: Int) {
  require 0 <= done <= end <= start_of(graph, roots, done)
  claim reached(graph, roots, end)
    == reached(graph, roots, done) + children_of_all(graph, reached(graph, roots, done)[done..end])
  decreases end - done

  if done < end { walk_in_rounds(graph, roots, done, end - 1) }
}
