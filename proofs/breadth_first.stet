// An array holds a tree just if a breadth-first walk stays inside it, and lists no index twice.
part of graphs

pub spec fn is_clean(graph: [[Int]], listed: [Int]) -> Bool {
  listed.all_distinct(index => index) and every index in listed { 0 <= index < graph.size }
}

// Where the children of a rank start in the walk's list.
pub spec fn start_of(graph: [[Int]], root: Int, rank: Int) -> Int {
  reached(graph, root, rank).size
}

// The rank of the node that some turns lead to.
pub spec fn rank_after(graph: [[Int]], root: Int, turns: [Int]) -> Int {
  turn = turns.last() else return 0
  start_of(graph, root, rank_after(graph, root, turns[..turns.size - 1])) + turn
}

pub proof fn walk_only_adds(graph: [[Int]], root: Int, done: Int, later: Int) {
  require done <= later
  claim reached(graph, root, done).is_prefix_of(reached(graph, root, later))
  claim if start_of(graph, root, done) <= done {
    reached(graph, root, later) == reached(graph, root, done)
  }

  decreases later - done

  if done < later { walk_only_adds(graph, root, done, later - 1) }
}

// The turns that lead to a rank which the walk has listed.
spec fn turns_to(graph: [[Int]], root: Int, done: Int, rank: Int) -> [Int] {
  if done <= 0 { return [] }
  start = start_of(graph, root, done - 1)
  if rank < start { return turns_to(graph, root, done - 1, rank) }
  turns_to(graph, root, done - 1, done - 1) + [rank - start]
}

proof fn each_rank_has_a_route(graph: [[Int]], root: Int, done: Int, rank: Int) {
  require 0 <= rank < start_of(graph, root, done)
  claim follow(graph, root, turns_to(graph, root, done, rank)) == reached(graph, root, done)[rank]
  claim rank_after(graph, root, turns_to(graph, root, done, rank)) == rank
  decreases max(done, 0)

  if done > 0 {
    each_rank_has_a_route(
      graph,
      root,
      done - 1,
      if rank < start_of(graph, root, done - 1) { rank } else { done - 1 },
    )
  }
}

pub proof fn one_route_each(graph: [[Int]], root: Int, route: Route, other: Route) {
  require is_tree(graph, root)
  claim graph.size <= no_rank
  claim if follow(graph, root, route.turns) is some(index) {
    0 <= index < graph.size
      and (follow(graph, root, other.turns) != index or other.turns == route.turns)
  }
}

proof fn ranks_differ(graph: [[Int]], root: Int, done: Int, rank: Int, other: Int) {
  require is_tree(graph, root), 0 <= other <= rank < start_of(graph, root, done)
  claim graph.size <= no_rank and 0 <= reached(graph, root, done)[rank] < graph.size
  claim other == rank or reached(graph, root, done)[rank] != reached(graph, root, done)[other]

  each_rank_has_a_route(graph, root, done, rank)
  each_rank_has_a_route(graph, root, done, other)
}

pub proof fn a_tree_walks_cleanly(graph: [[Int]], root: Int, done: Int) {
  claim if is_tree(graph, root) {
    is_clean(graph, reached(graph, root, done))
      and start_of(graph, root, done) <= graph.size <= no_rank
  }

  if is_tree(graph, root) {
    listed = reached(graph, root, done)
    prove every rank in 0..listed.size { 0 <= listed[rank] < graph.size } by {
      ranks_differ(graph, root, done, rank, rank)
    }

    prove every rank in 0..listed.size {
      every other in 0..rank { listed[rank] != listed[other] }
    } by {
      ranks_differ(graph, root, done, rank, other)
    }

    pigeonhole_in_range(listed, index => index, 0, graph.size)
  }
}

// A walk that has read all `size` of the nodes that it listed has come to the end of every route.
pub proof fn each_route_has_a_rank(graph: [[Int]], root: Int, size: Int, turns: [Int]) {
  require start_of(graph, root, size) == size, follow(graph, root, turns) is not none
  claim 0 <= rank_after(graph, root, turns) < size
  claim follow(graph, root, turns) == reached(graph, root, size)[rank_after(graph, root, turns)]
  claim if turns.size > 0 {
    parent = rank_after(graph, root, turns[..turns.size - 1])
    0 <= parent < size
      and start_of(graph, root, parent)
        <= rank_after(graph, root, turns)
        < start_of(graph, root, parent + 1)
  }

  decreases turns.size

  if turns.size > 0 {
    each_route_has_a_rank(graph, root, size, turns[..turns.size - 1])
    parent = rank_after(graph, root, turns[..turns.size - 1])
    walk_only_adds(graph, root, parent + 1, size)
  }
}

proof fn routes_have_their_own_ranks(graph: [[Int]], root: Int, size: Int, a: [Int], b: [Int]) {
  require start_of(graph, root, size) == size
  require follow(graph, root, a) is not none, follow(graph, root, b) is not none
  require rank_after(graph, root, a) == rank_after(graph, root, b)
  claim a == b
  decreases a.size

  each_route_has_a_rank(graph, root, size, a)
  each_route_has_a_rank(graph, root, size, b)
  if a.size > 0 and b.size > 0 {
    (above_a, above_b) =
      (rank_after(graph, root, a[..a.size - 1]), rank_after(graph, root, b[..b.size - 1]))
    if above_a < above_b { walk_only_adds(graph, root, above_a + 1, above_b) }
    if above_b < above_a { walk_only_adds(graph, root, above_b + 1, above_a) }
    routes_have_their_own_ranks(graph, root, size, a[..a.size - 1], b[..b.size - 1])
  }
}

proof fn routes_part(graph: [[Int]], root: Int, size: Int, a: [Int], b: [Int]) {
  require start_of(graph, root, size) == size, is_clean(graph, reached(graph, root, size))
  claim if follow(graph, root, a) is some(index) {
    0 <= index < graph.size and (follow(graph, root, b) != index or a == b)
  }

  if follow(graph, root, a) is not none {
    each_route_has_a_rank(graph, root, size, a)
    if follow(graph, root, b) == follow(graph, root, a) {
      each_route_has_a_rank(graph, root, size, b)
      routes_have_their_own_ranks(graph, root, size, a, b)
    }
  }
}

pub proof fn a_clean_walk_shows_a_tree(graph: [[Int]], root: Int, size: Int) {
  require graph.size <= no_rank, start_of(graph, root, size) == size
  claim is_tree(graph, root) == is_clean(graph, reached(graph, root, size))

  a_tree_walks_cleanly(graph, root, size)
  if is_clean(graph, reached(graph, root, size)) {
    prove every route: Route {
      if follow(graph, root, route.turns) is some(index) { 0 <= index < graph.size }
    } by {
      routes_part(graph, root, size, route.turns, [])
    }

    prove every route: Route {
      every other: Route {
        if follow(graph, root, route.turns) is some(index)
            and follow(graph, root, other.turns) == index {
          other.turns == route.turns
        }
      }
    } by {
      routes_part(graph, root, size, route.turns, other.turns)
    }
  }
}

pub proof fn a_walk_lists_the_tree(graph: [[Int]], root: Int, size: Int, index: Int) {
  require start_of(graph, root, size) == size
  claim is_in_tree(graph, root, index) == reached(graph, root, size).has(index)

  if reached(graph, root, size).find(index) is some(rank) {
    each_rank_has_a_route(graph, root, size, rank)
  } else {
    prove every route: Route { follow(graph, root, route.turns) != index } by {
      each_route_has_a_rank(graph, root, size, route.turns)
    }
  }
}

pub proof fn links_only_add<T: Node>(node: T, links: Int, later: Int, size: Int) {
  require 0 <= links <= later <= node.link_count()
  claim children_in(node, links, size).is_prefix_of(children_in(node, later, size))
  decreases later - links

  if links < later { links_only_add(node, links, later - 1, size) }
}

// The children of several nodes, one node after another.
pub spec fn children_of_all(graph: [[Int]], parents: [Int]) -> [Int] {
  last = parents.last() else return []
  children_of_all(graph, parents[..parents.size - 1]) + children_at(graph, last)
}

pub proof fn children_join(graph: [[Int]], parents: [Int], start: Int, end: Int) {
  require 0 <= start <= end <= parents.size
  claim children_of_all(graph, parents[..end])
    == children_of_all(graph, parents[..start]) + children_of_all(graph, parents[start..end])
  decreases end - start

  if start < end { children_join(graph, parents, start, end - 1) }
}

// A walk can read any number of the nodes that it has listed in one go.
pub proof fn walk_in_rounds(graph: [[Int]], root: Int, done: Int, end: Int) {
  require 0 <= done <= end <= start_of(graph, root, done)
  claim reached(graph, root, end)
    == reached(graph, root, done) + children_of_all(graph, reached(graph, root, done)[done..end])
  decreases end - done

  if done < end { walk_in_rounds(graph, root, done, end - 1) }
}
