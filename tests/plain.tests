// Slow and obvious versions of what the package does. They call none of its code.
import ../treelayout { Blocks, Order, TreeReport }
import ./trees { Labeled, children_of, members_under, moved }

// The indexes on the way from one node down to another, or none if there's no way.
fn path(nodes: [Labeled], from: Int, to: Int) -> List<Int>? {
  if from == to { return [to] }
  for child in children_of(nodes[from]) {
    if path(nodes, child, to) is some(rest) { return [from] + rest }
  }

  none
}

// Runs each lookup, and notes the block of every byte that it reads.
pub fn blocks_touched(nodes: [Labeled], root: Int, blocks: Blocks, lookups: [Int]) -> Int {
  lookups.sum(end => {
    var touched = Set<Int>()
    for index in path(nodes, root, end) else panic("a lookup ends in the tree") {
      for byte in 0..blocks.node_bytes {
        touched.add((blocks.offset + index * blocks.node_bytes + byte) / blocks.block_bytes)
      }
    }

    Int(touched.size)
  })
}

// The same, for nodes that are too large to go through a byte at a time.
pub fn blocks_spanned(nodes: [Labeled], root: Int, blocks: Blocks, lookups: [Int]) -> Int {
  lookups.sum(end => {
    var touched = Set<Int>()
    for index in path(nodes, root, end) else panic("a lookup ends in the tree") {
      start = blocks.offset + index * blocks.node_bytes
      last = start + blocks.node_bytes - 1
      for block in start / blocks.block_bytes..=last / blocks.block_bytes { touched.add(block) }
    }

    Int(touched.size)
  })
}

pub fn blocks_by_tree(nodes: [Labeled], roots: [Int], blocks: Blocks, lookups: [Int]) -> List<Int> {
  roots.map(root => {
    members = members_under(nodes, root)
    blocks_touched(nodes, root, blocks, lookups.filter(end => members.has(end)))
  })
}

pub fn length_in_use(nodes: [Labeled], roots: [Int]) -> Int {
  roots.flat_map(root => members_under(nodes, root)).map(index => index + 1).max() else 0
}

// Spells out all that a lookup could see from a node: the contents, and every link in its order.
pub fn outline(nodes: [Labeled], index: Int) -> Text {
  parts =
    nodes[index].links.map(link => if link is some(child) { outline(nodes, child) } else { "-" })
  "{nodes[index].label}({parts.join(" ")})"
}

// The first levels of the subtree at `top`, as a list of indexes for each level.
fn levels_from(nodes: [Labeled], top: Int, limit: Int) -> List<List<Int>> {
  var levels = List<List<Int>>(), level: List<Int> = [top]
  while not level.is_empty() and levels.size < limit {
    levels.push(level)
    level = level.flat_map(index => children_of(nodes[index]))
  }

  levels
}

pub fn van_emde_boas(nodes: [Labeled], top: Int, limit: Int) -> List<Int> {
  levels = levels_from(nodes, top, limit)
  if levels.size == 1 { return [top] }
  cut = levels.size / 2
  van_emde_boas(nodes, top, cut)
    + levels[cut].flat_map(index => van_emde_boas(nodes, index, levels.size - cut))
}

// A node's traffic, and the size of its subtree.
fn weight(nodes: [Labeled], visits: [u64], index: Int) -> (F64, Int) {
  below = children_of(nodes[index]).map(child => weight(nodes, visits, child))
  (max(F64(visits[index]), below.sum(child => child.0)), 1 + below.sum(child => child.1))
}

// Returns the tree's indexes in their new order.
pub fn by_traffic(nodes: [Labeled], root: Int, blocks: Blocks, visits: [u64]) -> List<Int> {
  by_traffic_into(members_under(nodes, root).sorted(), nodes, root, blocks, visits)
}

// The same, if the tree is to fill these slots.
fn by_traffic_into(
  slots: [Int],
  nodes: [Labeled],
  root: Int,
  blocks: Blocks,
  visits: [u64],
) -> List<Int> {
  members = levels_from(nodes, root, nodes.size).flatten()
  weights = Map.of(members, index => (index, weight(nodes, visits, index)))
  busiest_first = members.sorted_by(index => (-weights[index].0, -weights[index].1))
  rooms = slots
    .chunks_by(slot => (blocks.offset + slot * blocks.node_bytes) / blocks.block_bytes)
    .map(block => Int(block.size))

  var packed = List<List<Int>>(), twigs = List<Int>(), waiting: List<Int> = [root]
  while waiting.pop() is some(top) {
    if weights[top].1 < rooms[packed.size] {
      twigs.push(top)
      continue
    }

    (block, left_out) = grow(nodes, busiest_first, top, rooms[packed.size])
    packed.push(block)
    waiting.append(left_out.reversed())
  }

  waiting = twigs.sorted_by(twig => (-weights[twig].0, -weights[twig].1)).reversed()
  while waiting.pop() is some(top) {
    free = List.filled_by(packed.size, at => rooms[at] - packed[at].size)
    var at = free.find_min_by(room => -room) else panic("the root filled a block")
    if free[at] < weights[top].1 and packed.size < rooms.size {
      at = packed.size
      packed.push([])
    }

    (part, left_out) = grow(nodes, busiest_first, top, rooms[at] - packed[at].size)
    packed[at].append(part)
    waiting.append(left_out.reversed())
  }

  packed.flatten()
}

// Takes up to `room` nodes from the top of a subtree. Returns them, and the children left out.
fn grow(nodes: [Labeled], busiest_first: [Int], top: Int, room: Int) -> (List<Int>, List<Int>) {
  var taken = List<Int>(), offered: List<Int> = [top]
  while taken.size < room and not offered.is_empty() {
    next = offered.remove(0)
    taken.push(next)
    offered = (offered + children_of(nodes[next])).sorted_by(
      index => busiest_first.find(index) else panic("it's a member")
    )
  }

  (taken, offered)
}

// The slots that a tree of a forest gets, and the old indexes of the nodes that fill them.
pub data Share { slots: List<Int>, sources: List<Int> }

pub fn shares(
  nodes: [Labeled],
  roots: [Int],
  blocks: Blocks,
  order: Order,
  close_gaps: Bool = false,
) -> List<Share> {
  var pool = roots.flat_map(root => members_under(nodes, root)).sorted()
  if close_gaps { pool = List.filled_by(pool.size, slot => Int(slot)) }

  roots.map(root => {
    slots = pool[..members_under(nodes, root).size].list()
    pool.remove_range(0, slots.size)
    sources = match order {
      :van_emde_boas => van_emde_boas(nodes, root, nodes.size)
      :by_traffic(visits) => by_traffic_into(slots, nodes, root, blocks, visits)
    }

    Share { slots, sources }
  })
}

pub data ForestOutcome { new_indexes: List<Int>, trees: List<TreeReport> }

pub fn forest_outcome(
  nodes: [Labeled],
  roots: [Int],
  blocks: Blocks,
  lookups: [Int],
  order: Order,
  close_gaps: Bool = false,
) -> ForestOutcome {
  unmoved = List.filled_by(nodes.size, index => Int(index))
  offers = shares(nodes, roots, blocks, order, close_gaps)
  var new_indexes = copy unmoved
  for share in offers {
    for at, source in share.sources { new_indexes[source] = share.slots[at] }
  }

  if close_gaps {
    reached = offers.flat_map(share => share.sources)
    for at, index in unmoved.filter(index => not reached.has(index)) {
      new_indexes[index] = reached.size + at
    }
  }

  before = blocks_by_tree(nodes, roots, blocks, lookups)
  offered = blocks_if_moved(nodes, roots, blocks, lookups, new_indexes)
  var is_kept = List.filled(roots.size, false)
  for tree, share in offers {
    if share.sources.sorted() == share.slots and offered[tree] > before[tree] {
      is_kept[tree] = true
      for source in share.sources { new_indexes[source] = source }
    }
  }

  if blocks_if_moved(nodes, roots, blocks, lookups, new_indexes).sum() > before.sum() {
    (new_indexes, is_kept) = (unmoved, List.filled(roots.size, true))
  }

  after = blocks_if_moved(nodes, roots, blocks, lookups, new_indexes)
  reports = List.filled_by(roots.size, tree => TreeReport {
    root: new_indexes[roots[tree]],
    node_count: offers[tree].sources.size,
    blocks_before: before[tree],
    blocks_after: after[tree],
    kept_old_layout: is_kept[tree],
  })

  ForestOutcome { new_indexes, trees: reports }
}

fn blocks_if_moved(
  nodes: [Labeled],
  roots: [Int],
  blocks: Blocks,
  lookups: [Int],
  new_indexes: [Int],
) -> List<Int> {
  new_roots = roots.map(root => new_indexes[root])
  blocks_by_tree(moved(nodes, new_indexes), new_roots, blocks, lookups.map(end => new_indexes[end]))
}

// Says what's first wrong with a forest. It keeps the whole way to each node that it has reached.
pub fn first_fault(nodes: [Labeled], roots: [Int]) -> Text? {
  for at, root in roots {
    if not 0 <= root < nodes.size { return "the root, {root}, is outside the array" }
    if roots[..at].has(root) { return "root {root} is listed twice" }
  }

  var ways = Map<Int, List<Int>>()
  for root in roots {
    ways[root] = [root]
    var waiting: List<Int> = [root]
    while not waiting.is_empty() {
      parent = waiting.remove(0)
      for child in children_of(nodes[parent]) {
        if not 0 <= child < nodes.size {
          return "node {parent} links to {child}, outside the array"
        }

        if ways[parent].has(child) {
          return "node {parent} links back to node {child}, making a cycle"
        }

        if roots.has(child) { return "root {child} is a child of node {parent}" }
        if ways.get(child) is some(way) {
          return "node {child} is a child of node {way[way.size - 2]}, and again of node {parent}"
        }

        ways[child] = ways[parent] + [child]
        waiting.push(child)
      }
    }
  }

  none
}
