// Once the links are repaired and the nodes have moved, each route ends at the same node as before.
part of links

pub proof fn routes_follow_the_nodes<T: Node>(
  before: [T],
  after: [T],
  new_indexes: [u32],
  root: Int,
) {
  require before.size == after.size == new_indexes.size, 0 <= root < before.size
  require every index, new_index in new_indexes {
    new_index < after.size and has_right_links(before[index], after[new_index], new_indexes)
  }

  claim every route: Route {
    follow(graph_of(after), new_indexes[root], route.turns)
      == redirected(follow(graph_of(before), root, route.turns), new_indexes)
  }

  prove every index, new_index in new_indexes {
    are_redirected(graph_of(before)[index], graph_of(after)[new_index], new_indexes)
  } by {
    children_keep_their_order(
      before[index],
      after[new_index],
      before[index].link_count(),
      new_indexes,
    )
  }

  prove every route: Route {
    follow(graph_of(after), new_indexes[root], route.turns)
      == redirected(follow(graph_of(before), root, route.turns), new_indexes)
  } by {
    a_route_follows(graph_of(before), graph_of(after), new_indexes, root, route.turns)
  }
}

pub proof fn routes_follow_each_tree<T: Node>(
  before: [T],
  after: [T],
  new_indexes: [u32],
  roots: [Int],
) {
  require before.size == after.size == new_indexes.size
  require every root in roots { 0 <= root < before.size }
  require every index, new_index in new_indexes {
    new_index < after.size and has_right_links(before[index], after[new_index], new_indexes)
  }

  claim every root in roots {
    every route: Route {
      follow(graph_of(after), new_indexes[root], route.turns)
        == redirected(follow(graph_of(before), root, route.turns), new_indexes)
    }
  } by {
    routes_follow_the_nodes(before, after, new_indexes, root)
  }
}

spec fn are_redirected(before: [Int], after: [Int], new_indexes: [u32]) -> Bool {
  after.size == before.size
    and every at, child in after { child == redirected(before[at], new_indexes) }
}

proof fn children_keep_their_order<T: Node>(before: T, after: T, links: Int, new_indexes: [u32]) {
  require has_right_links(before, after, new_indexes),
    every index in new_indexes { index < new_indexes.size }
  claim are_redirected(
    children_in(before, links, new_indexes.size),
    children_in(after, links, new_indexes.size),
    new_indexes,
  )
  decreases max(links, 0)

  if links > 0 {
    children_keep_their_order(before, after, links - 1, new_indexes)
  }
}

proof fn a_route_follows(
  before: [[Int]],
  after: [[Int]],
  new_indexes: [u32],
  root: Int,
  turns: [Int],
) {
  require before.size == after.size == new_indexes.size, 0 <= root < before.size
  require every index, new_index in new_indexes {
    new_index < after.size and are_redirected(before[index], after[new_index], new_indexes)
  }

  claim follow(after, new_indexes[root], turns)
    == redirected(follow(before, root, turns), new_indexes)
  decreases turns.size

  if turns.size > 0 {
    a_route_follows(before, after, new_indexes, root, turns[..turns.size - 1])
  }
}
