// Repairs the links between nodes that are about to move.
import ./faults { Node, are_alike }
import ./graphs { Route, children_in, follow, graph_of, is_tree }
import ./work { Grain }

// Makes each link to an index lead to `new_indexes[index]`.
pub fn repair<T: Node>(edit nodes: [T], new_indexes: [u32], grain: Grain) {
  claim are_repaired(old nodes, nodes, nodes.size, new_indexes)

  if T.is_thread_safe {
    work.each_chunk(edit nodes, grain, (_, edit chunk) => repair_chunk(edit chunk, new_indexes))
  } else {
    for chunk in 0..nodes.size.ceil_div(grain) {
      repair_chunk(edit nodes.chunk_up_to(chunk, grain), new_indexes)
    }
  }
}

const batch_size = 512

// A node with up to this many links has them listed in a batch.
const most_listed = 16

// Whether a link is empty is hard to predict, so this lists the others without a branch, and then
// repairs those. Each is listed as its node times `most_listed`, plus its position.
fn repair_chunk<T: Node>(edit nodes: [T], new_indexes: [u32]) {
  require nodes.size <= work.largest_grain
  claim are_repaired(old nodes, nodes, nodes.size, new_indexes)

  var batch = [u32(0); batch_size], count: Size = 0
  for node in 0..nodes.size {
    invariant count <= batch_size and is_batch(batch[..count], node * most_listed)
    invariant not can_hold<T>(new_indexes) or every listed in batch[..count] {
      listed % most_listed < nodes[listed / most_listed].link_count()
    }

    invariant not can_hold<T>(new_indexes)
      or await_batch(old nodes, nodes, node, batch[..count], new_indexes)

    if count > batch_size - most_listed {
      repair_batch(edit nodes, batch[..count], new_indexes)
      count = 0
    }

    link_count = nodes[node].link_count()
    if link_count > most_listed {
      spec before = nodes
      for position in 0..link_count {
        invariant every at, other in nodes { at == node or identical(other, before[at]) }
        invariant not can_hold<T>(new_indexes)
          or is_repaired_up_to(before[node], nodes[node], position, new_indexes)

        repair_link(edit nodes[node], position, new_indexes)
      }

      continue
    }

    if new_indexes.size > work.cached_size {
      for position in 0..link_count { new_indexes.prefetch(nodes[node].link(position) else 0) }
    }

    spec earlier = batch[..count]
    for position in 0..link_count {
      invariant count <= batch_size and is_batch(batch[..count], node * most_listed + position)
      invariant not can_hold<T>(new_indexes) or every listed in batch[..count] {
        listed % most_listed < nodes[listed / most_listed].link_count()
      }

      invariant every at in 0..node {
        every link in 0..most_listed {
          is_listed(batch[..count], at, link) == is_listed(earlier, at, link)
        }
      }

      invariant every link in 0..position {
        is_listed(batch[..count], node, link) == (nodes[node].link(link) is not none)
      }

      spec listed = batch[..count]
      batch[count] = u32(node * most_listed + position)
      count += Int(nodes[node].link(position) is not none)
      prove batch[..count]
        == if nodes[node].link(position) is none {
          listed
        } else {
          listed + [u32(node * most_listed + position)]
        }
    }
  }

  repair_batch(edit nodes, batch[..count], new_indexes)
}

fn repair_batch<T: Node>(edit nodes: [T], batch: [u32], new_indexes: [u32]) {
  spec is_ready = can_hold<T>(new_indexes)
    and is_batch(batch, (old nodes).size * most_listed)
    and every listed in batch {
      listed % most_listed < (old nodes)[listed / most_listed].link_count()
    }

  claim not is_ready or have_had_batch(old nodes, nodes, batch, new_indexes)

  for done, listed in batch {
    invariant not is_ready or have_had_batch(old nodes, nodes, batch[..done], new_indexes)

    repair_link(edit nodes[listed / most_listed], listed % most_listed, new_indexes)
  }
}

inline fn repair_link<T: Node>(edit node: T, position: Size, new_indexes: [u32]) {
  // This holds whatever `set_link` does.
  claim node.link(position) == redirected((old node).link(position), new_indexes)

  claim not can_hold<T>(new_indexes)
    or position >= (old node).link_count()
    or (are_alike(old node, node) and every other in 0..node.link_count() {
      node.link(other)
        == if other == position {
          redirected((old node).link(other), new_indexes)
        } else {
          (old node).link(other)
        }
    })

  child = node.link(position) else return

  // A node outside the tree may hold junk. That led nowhere before, and still does.
  new_child = new_indexes.get(child) else return
  if new_child == child { return }

  node.set_link(position, new_child)
  if node.link(position) != Int(new_child) {
    panic(
      "a link can hold the index of any node of the tree, even the root's, or of a gap that's closed"
    )
  }
}

// The claims above are written in terms of these definitions.

// A link can hold the new index of each node that moves.
pub spec fn can_hold<T: Node>(new_indexes: [u32]) -> Bool {
  every index, new_index in new_indexes { new_index == index or T.is_proved_to_hold(new_index) }
}

// What a link has to hold, once the nodes have moved.
pub spec fn redirected(link: Int?, new_indexes: [u32]) -> Int? {
  child = link else return none
  if 0 <= child < new_indexes.size { Int(new_indexes[child]) } else { child }
}

pub spec fn is_repaired<T: Node>(before: T, after: T, new_indexes: [u32]) -> Bool {
  after.link_count() == before.link_count() and every position in 0..before.link_count() {
    after.link(position) == redirected(before.link(position), new_indexes)
  }
}

spec fn is_repaired_up_to<T: Node>(before: T, after: T, end: Int, new_indexes: [u32]) -> Bool {
  are_alike(before, after) and every position in 0..before.link_count() {
    link = before.link(position)
    after.link(position) == if position < end { redirected(link, new_indexes) } else { link }
  }
}

// The nodes before `end` are repaired, and the others are as they were.
pub spec fn are_repaired<T: Node>(before: [T], after: [T], end: Int, new_indexes: [u32]) -> Bool {
  after.size == before.size and every at, node in after {
    if at < end {
      is_repaired(before[at], node, new_indexes)
        and (not can_hold<T>(new_indexes) or are_alike(before[at], node))
    } else {
      identical(node, before[at])
    }
  }
}

spec fn is_batch(batch: [u32], limit: Int) -> Bool {
  batch.all_distinct(listed => listed) and every listed in batch { listed < limit }
}

spec fn is_listed(batch: [u32], node: Int, position: Int) -> Bool {
  position < most_listed and batch.any(listed => listed == node * most_listed + position)
}

// Just the links in the batch have been repaired.
spec fn have_had_batch<T: Node>(before: [T], after: [T], batch: [u32], new_indexes: [u32]) -> Bool {
  after.size == before.size and every at, node in after {
    are_alike(before[at], node) and every position in 0..node.link_count() {
      link = before[at].link(position)
      node.link(position)
        == if is_listed(batch, at, position) { redirected(link, new_indexes) } else { link }
    }
  }
}

// All the links of the nodes before `end` have been repaired, but for those in the batch.
spec fn await_batch<T: Node>(
  before: [T],
  after: [T],
  end: Int,
  batch: [u32],
  new_indexes: [u32],
) -> Bool {
  after.size == before.size and every at, node in after {
    are_alike(before[at], node) and every position in 0..node.link_count() {
      link = before[at].link(position)
      node.link(position)
        == if at >= end or is_listed(batch, at, position) {
          link
        } else {
          redirected(link, new_indexes)
        }
    }
  }
}

pub proof fn routes_follow_the_nodes<T: Node>(
  before: [T],
  after: [T],
  new_indexes: [u32],
  root: Int,
) {
  require before.size == after.size == new_indexes.size, 0 <= root < before.size
  require every index, new_index in new_indexes {
    new_index < after.size and is_repaired(before[index], after[new_index], new_indexes)
  }

  claim every route: Route {
    follow(graph_of(after), new_indexes[root], route.turns)
      == redirected(follow(graph_of(before), root, route.turns), new_indexes)
  }

  prove every index, new_index in new_indexes {
    are_redirected(graph_of(before)[index], graph_of(after)[new_index], new_indexes)
  } by {
    children_keep_their_order(
      before[index],
      after[new_index],
      before[index].link_count(),
      new_indexes,
    )
  }

  prove every route: Route {
    follow(graph_of(after), new_indexes[root], route.turns)
      == redirected(follow(graph_of(before), root, route.turns), new_indexes)
  } by {
    a_route_follows(graph_of(before), graph_of(after), new_indexes, root, route.turns)
  }
}

pub proof fn routes_follow_each_tree<T: Node>(
  before: [T],
  after: [T],
  new_indexes: [u32],
  roots: [Int],
) {
  require before.size == after.size == new_indexes.size
  require every root in roots { 0 <= root < before.size }
  require every index, new_index in new_indexes {
    new_index < after.size and is_repaired(before[index], after[new_index], new_indexes)
  }

  claim every root in roots {
    every route: Route {
      follow(graph_of(after), new_indexes[root], route.turns)
        == redirected(follow(graph_of(before), root, route.turns), new_indexes)
    }
  } by {
    routes_follow_the_nodes(before, after, new_indexes, root)
  }
}

spec fn are_redirected(before: [Int], after: [Int], new_indexes: [u32]) -> Bool {
  after.size == before.size
    and every at, child in after { child == redirected(before[at], new_indexes) }
}

proof fn children_keep_their_order<T: Node>(before: T, after: T, links: Int, new_indexes: [u32]) {
  require is_repaired(before, after, new_indexes),
    every index in new_indexes { index < new_indexes.size }
  claim are_redirected(
    children_in(before, links, new_indexes.size),
    children_in(after, links, new_indexes.size),
    new_indexes,
  )
  decreases max(links, 0)

  if links > 0 {
    children_keep_their_order(before, after, links - 1, new_indexes)
  }
}

proof fn a_route_follows(
  before: [[Int]],
  after: [[Int]],
  new_indexes: [u32],
  root: Int,
  turns: [Int],
) {
  require before.size == after.size == new_indexes.size, 0 <= root < before.size
  require every index, new_index in new_indexes {
    new_index < after.size and are_redirected(before[index], after[new_index], new_indexes)
  }

  claim follow(after, new_indexes[root], turns)
    == redirected(follow(before, root, turns), new_indexes)
  decreases turns.size

  if turns.size > 0 {
    a_route_follows(before, after, new_indexes, root, turns[..turns.size - 1])
  }
}
