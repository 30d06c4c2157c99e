// Repairs the links between nodes that are about to move.
part proofs/routes

import ./graphs { Route, children_in, follow, graph_of }
import ./node { Node, are_alike }
import ./work { Grain }

// Makes each link to an index lead to `new_indexes[index]`, and panics if a node ends up with any
// other links.
pub fn repair<T: Node>(edit nodes: [T], new_indexes: [u32], grain: Grain) {
  claim are_repaired(old nodes, nodes, nodes.size, new_indexes)

  if T.is_thread_safe {
    work.each_chunk(edit nodes, grain, (_, edit chunk) => repair_chunk(edit chunk, new_indexes))
  } else {
    for chunk in 0..nodes.size.ceil_div(grain) {
      repair_chunk(edit nodes.chunk_up_to(chunk, grain), new_indexes)
    }
  }
}

// A batch is a run of whole nodes. It ends once it has this many nodes or this many children, so
// that it stays in the cache while it's read, repaired and checked.
const batch_size = 64

// Whether a link is empty is hard to predict, so a node with up to this many has them listed
// without a branch.
const most_narrow = 16

// A link of a node in a batch.
type Link = u64

inline fn link_at(node: Size, position: Size) -> Link { u64(position) * batch_size + u64(node) }
inline fn node_of(link: Link) -> Size { Size(link % batch_size) }
inline fn position_of(link: Link) -> Size { Size(link / batch_size) }

// How many links a node has, and how many of those aren't empty.
data Counts { links: Size = 0, children: Size = 0 }

fn repair_chunk<T: Node>(edit nodes: [T], new_indexes: [u32]) {
  claim are_repaired(old nodes, nodes, nodes.size, new_indexes)

  var counts = List.filled(min(nodes.size, batch_size), Counts {})
  var links = List<Link>.filled(counts.size + most_narrow, 0), targets = List<Int>(), done: Size = 0
  while done < nodes.size {
    // No node is split between batches.
    invariant are_repaired(old nodes, nodes, done, new_indexes)

    (size, listed) = read_batch(nodes[done..], new_indexes, edit counts, edit links)
    targets.grow_to(listed, 0)
    repair_batch(
      edit nodes[done..done + size],
      counts[..size],
      links[..listed],
      new_indexes,
      edit targets[..listed],
    )
    done += size
  }
}

// Counts the links of the first batch, and lists those that aren't empty. Returns how many entries
// it wrote to each list.
fn read_batch<T: Node>(
  nodes: [T],
  new_indexes: [u32],
  edit counts: [Counts],
  edit links: List<Link>,
) -> (Size, Size) {
  require counts.size <= batch_size
  claim result.0 <= nodes.size and result.1 <= links.size
  claim are_described(nodes, result.0, counts, links[..result.1])

  var listed: Size = 0
  for at, node in nodes {
    invariant listed <= links.size and are_described(nodes, at, counts, links[..listed])

    if at >= counts.size or listed >= batch_size { return (at, listed) }
    nodes.prefetch(at + work.prefetch_distance)

    spec earlier = links[..listed]
    link_count = node.link_count()
    var children: Size = 0
    if link_count <= most_narrow {
      if new_indexes.size > work.cached_size {
        for position in 0..link_count { new_indexes.prefetch(node.link(position) else 0) }
      }

      links.grow_to(listed + most_narrow, 0)
      edit room = links[listed..listed + most_narrow]
      for position in 0..link_count {
        invariant children <= position and room[..children] == links_in(node, at, position)

        room[children] = link_at(at, position)
        children += Int(node.link(position) is not none)
      }
    } else {
      for position in 0..link_count {
        new_indexes.prefetch(node.link(position) else continue)
        links.grow_to(listed + children + 1, 0)
        links[listed + children] = link_at(at, position)
        children += 1
      }
    }

    counts[at] = Counts { links: link_count, children }
    listed += children
    prove links[..listed] == earlier + links_in(node, at, link_count)
    proof one_more_is_described(nodes, at, counts, earlier)
  }

  (nodes.size, listed)
}

// Setting a link may change the node's others. So this works out every link's target before it
// sets any, and only checks the nodes once they're all set. `targets` is only there for its memory.
fn repair_batch<T: Node>(
  edit nodes: [T],
  counts: [Counts],
  links: [Link],
  new_indexes: [u32],
  edit targets: [Int],
) {
  require counts.size == nodes.size, targets.size == links.size
  spec is_ready = are_described(old nodes, nodes.size, counts, links)
  claim not is_ready or are_repaired(old nodes, nodes, nodes.size, new_indexes)

  has_changes = find_targets(nodes, links, new_indexes, edit targets)
  if not has_changes { return }

  set_links(edit nodes, links, targets)
  check_links(nodes, counts, links, targets)
  proof if is_ready {
    prove every at, node in nodes { has_right_links((old nodes)[at], node, new_indexes) } by {
      empty_links_stay_empty((old nodes)[at], node, node.link_count())
    }
  }
}

// Lists the index that each link has to hold, and returns whether any holds another.
inline fn find_targets<T: Node>(
  nodes: [T],
  links: [Link],
  new_indexes: [u32],
  edit targets: [Int],
) -> Bool {
  var has_changes = false
  for at, link in links {
    invariant every done in 0..at {
      held = nodes[node_of(links[done])].link(position_of(links[done]))
      targets[done] == redirected(held, new_indexes) and (has_changes or targets[done] == held)
    }

    child = nodes[node_of(link)].link(position_of(link)) else panic("no empty link is listed")

    // A node outside the tree may hold junk. That led nowhere before, and still does.
    targets[at] = if new_indexes.get(child) is some(new_child) { Int(new_child) } else { child }
    has_changes |= targets[at] != child
  }

  has_changes
}

inline fn set_links<T: Node>(edit nodes: [T], links: [Link], targets: [Int]) {
  spec is_proved = can_be_set(old nodes, links, targets)
  claim if is_proved {
    every index, node in nodes { are_alike((old nodes)[index], node) }
  }

  for at, link in links {
    edit node = nodes[node_of(link)]
    if node.link(position_of(link)) is some(child) and child != targets[at] {
      node.set_link(position_of(link), u32(targets[at]))
    }
  }
}

inline fn check_links<T: Node>(nodes: [T], counts: [Counts], links: [Link], targets: [Int]) {
  if not (fit_counts(nodes, counts) and lead_to(nodes, links, targets)) {
    panic(
      "a link can hold the index of any node of the tree, even the root's, or of a gap that's closed, and setting it changes no other link"
    )
  }
}

// Whether each node has as many links as it had, and no more children.
inline fn fit_counts<T: Node>(nodes: [T], counts: [Counts]) -> Bool {
  require counts.size == nodes.size
  claim not result or every at, node in nodes {
    node.link_count() == counts[at].links
      and children_before(node, node.link_count()) <= counts[at].children
  }

  // Only an empty link could have gained a child.
  had_empty_links = counts.any(count => count.children < count.links)
  for at, node in nodes {
    if node.link_count() != counts[at].links { return false }
    if had_empty_links and child_count(node) > counts[at].children { return false }
  }

  true
}

inline fn child_count<T: Node>(node: T) -> Size {
  claim result == children_before(node, node.link_count())

  var count: Size = 0
  for position in 0..node.link_count() { count += Int(node.link(position) is not none) }
  count
}

inline fn lead_to<T: Node>(nodes: [T], links: [Link], targets: [Int]) -> Bool {
  for at, link in links {
    if nodes[node_of(link)].link(position_of(link)) != targets[at] { return false }
  }

  true
}

// The claims above are written in terms of these definitions.

// The nodes' `set_link` is proved for the new index of each node that moves. Only the claims about
// contents need this, since the links are checked.
pub spec fn is_set_link_proved<T: Node>(new_indexes: [u32]) -> Bool {
  every index, new_index in new_indexes { new_index == index or T.is_proved_to_hold(new_index) }
}

// Each link already holds its target, or `set_link` is proved for that.
spec fn can_be_set<T: Node>(nodes: [T], links: [Link], targets: [Int]) -> Bool {
  targets.size == links.size and every at, link in links {
    node_of(link) < nodes.size
      and position_of(link) < nodes[node_of(link)].link_count()
      and (nodes[node_of(link)].link(position_of(link)) == targets[at]
        or T.is_proved_to_hold(targets[at]))
      and every other, twin in links { twin != link or targets[other] == targets[at] }
  }
}

// What a link has to hold, once the nodes have moved.
pub spec fn redirected(link: Int?, new_indexes: [u32]) -> Int? {
  child = link else return none
  if 0 <= child < new_indexes.size { Int(new_indexes[child]) } else { child }
}

pub spec fn has_right_links<T: Node>(before: T, after: T, new_indexes: [u32]) -> Bool {
  after.link_count() == before.link_count() and every position in 0..before.link_count() {
    after.link(position) == redirected(before.link(position), new_indexes)
  }
}

// It has the right links, and the same contents if its `set_link` is proved.
pub spec fn is_repaired<T: Node>(before: T, after: T, new_indexes: [u32]) -> Bool {
  has_right_links(before, after, new_indexes)
    and (not is_set_link_proved<T>(new_indexes) or are_alike(before, after))
}

// The nodes before `end` are repaired, and the others are as they were.
pub spec fn are_repaired<T: Node>(before: [T], after: [T], end: Int, new_indexes: [u32]) -> Bool {
  after.size == before.size and every at, node in after {
    if at < end { is_repaired(before[at], node, new_indexes) } else { identical(node, before[at]) }
  }
}

// How many of a node's first links aren't empty.
spec fn children_before<T: Node>(node: T, end: Int) -> Int {
  claim 0 <= result <= max(end, 0)
  decreases max(end, 0)

  if not 0 < end <= node.link_count() { return 0 }
  children_before(node, end - 1) + Int(node.link(end - 1) is not none)
}

// The counts of the nodes before `end` are right, and just their links that aren't empty are
// listed.
spec fn are_described<T: Node>(nodes: [T], end: Int, counts: [Counts], links: [Link]) -> Bool {
  0 <= end <= min(nodes.size, counts.size)
    and links.all(link => node_of(link) < end and position_of(link) < counts[node_of(link)].links)
    and every at in 0..end {
      has_counts(nodes[at], counts[at]) and every position in 0..counts[at].links {
        nodes[at].link(position) is none or is_listed(links, at, position)
      }
    }
}

spec fn has_counts<T: Node>(node: T, counts: Counts) -> Bool {
  counts.links == node.link_count() and counts.children == children_before(node, counts.links)
}

spec fn is_listed(links: [Link], node: Int, position: Int) -> Bool {
  links.any(link => node_of(link) == node and position_of(link) == position)
}

// What's listed for the first links of the node at a place in a batch.
spec fn links_in<T: Node>(node: T, at: Int, end: Int) -> [Link] {
  claim if 0 <= at < batch_size and 0 <= end <= node.link_count() {
    result.size == children_before(node, end)
      and result.all(link => node_of(link) == at and position_of(link) < end)
      and every position in 0..end {
        node.link(position) is none or is_listed(result, at, position)
      }
  }

  decreases max(end, 0)

  if not (0 <= at < batch_size and 0 < end <= node.link_count()) { return [] }
  earlier = links_in(node, at, end - 1)
  if node.link(end - 1) is none { earlier } else { earlier + [link_at(at, end - 1)] }
}

proof fn one_more_is_described<T: Node>(nodes: [T], at: Int, counts: [Counts], links: [Link]) {
  require 0 <= at < min(nodes.size, counts.size), counts.size <= batch_size
  require are_described(nodes, at, counts, links), has_counts(nodes[at], counts[at])
  claim are_described(nodes, at + 1, counts, links + links_in(nodes[at], at, counts[at].links))
}

// If no link was emptied, and there are no more children than before, then no link was filled.
proof fn empty_links_stay_empty<T: Node>(before: T, after: T, end: Int) {
  require 0 <= end <= before.link_count() == after.link_count()
  require every position in 0..end {
    before.link(position) is none or after.link(position) is not none
  }

  claim children_before(before, end) <= children_before(after, end)
  claim if children_before(after, end) <= children_before(before, end) {
    every position in 0..end {
      before.link(position) is not none or after.link(position) is none
    }
  }

  decreases end

  if end > 0 { empty_links_stay_empty(before, after, end - 1) }
}
