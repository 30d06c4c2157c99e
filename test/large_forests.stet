// Rearranges and refuses forests of millions of nodes, on real threads. A pass over the array for
// each tree wouldn't finish in time.
import random
import treelayout { Blocks, ForestReport, Order }
import ./reference/simple { Tree }
import ./support/items { FixedItem, check_moved }
import ./support/timing { check_time }

const lines = Blocks { node_bytes: 24, offset: 8 }

type Item = FixedItem<3>

// Node k of tree t is at index count * k + t, and node 0 is its root. Every fifth tree is a chain.
fn grow_side_by_side(edit rng: random.Rng, count: Size, size: Size) -> List<Item> {
  var items = List.filled_by(count * size, id => Item { id })
  for tree in 0..count {
    var empty_links: List<Int> = [0, 1, 2]
    for node in 1..size {
      pick = if tree % 5 == 4 { empty_links.size - 1 } else { rng.below(empty_links.size) }
      link = empty_links.swap_remove(pick)
      items[count * (link / 3) + tree].children[link % 3] = u32(count * node + tree)
      empty_links.extend([3 * node, 3 * node + 1, 3 * node + 2])
    }
  }

  items
}

fn check_moves(before: [Item], after: [Item], report: ForestReport, size: Size) {
  check_moved(before, after, index => report.new_index(index))
  for index in 0..before.size {
    if report.new_index(index) / size != index % report.trees.size {
      panic("node {index} is in the wrong slots")
    }
  }
}

// Some of the trees are compared with the simple algorithms, which go through the whole array.
fn check_tree(
  tree: Int,
  before: [Item],
  after: [Item],
  report: ForestReport,
  lookups: [Int],
  new_order: Order,
) {
  told = report.trees[tree]
  now = Tree.of(after, told.root)
  if now.in_order(lines, new_order) != List.filled_by(told.node_count, at => told.root + at) {
    panic("tree {tree} is in the wrong order")
  }

  own = lookups.filter(end => end % report.trees.size == tree)
  old_count = Tree.of(before, tree).blocks_touched(before.size, lines, own)
  new_count = now.blocks_touched(after.size, lines, own.map(end => Int(report.new_index(end))))
  if (told.blocks_before, told.blocks_after) != (old_count, new_count) {
    panic("tree {tree} has the wrong counts")
  }
}

fn check_refused(take items: List<Item>, roots: [Int], refusal: Str) {
  before = copy items
  start = Clock.monotonic()
  _ = treelayout.rearrange_forest(edit items, roots, lines, []) catch fault {
    check_time(refusal, start)
    if "{fault}" != refusal { panic("{fault}, but the fault is that {refusal}") }
    if items != before { panic("the array changed, although {refusal}") }
    return
  }

  panic("accepted, although {refusal}")
}

fn check_side_by_side(count: Size, size: Size, lookup_count: Size) {
  var rng = random.new(count), before = grow_side_by_side(edit rng, count, size)
  roots = List.filled_by(count, tree => Int(tree))
  lookups = List.filled_by(lookup_count, _ => Int(rng.below(before.size)))
  visits = List.filled_by(before.size, _ => u64(rng.below(100)))

  for is_by_traffic in [false, true] {
    var items = copy before, new_visits = copy visits
    order: Order = if is_by_traffic { :by_traffic(visits) } else { :van_emde_boas }
    start = Clock.monotonic()
    report = treelayout.rearrange_forest(edit items, roots, lines, lookups, order)
    check_time("{count} trees of {size}", start)

    check_moves(before, items, report, size)
    for at, tree in report.trees {
      if (tree.root, tree.node_count) != (at * size, size) { panic("tree {at} is misplaced") }
    }

    report.reorder_in_parallel(edit new_visits)
    new_order: Order = if is_by_traffic { :by_traffic(new_visits) } else { :van_emde_boas }
    for tree in [0, 1, count / 3, count / 2, count - 2, count - 1] {
      check_tree(tree, before, items, report, lookups, new_order)
    }
  }

  // The last node is a leaf of the last tree, and node `count` is a child of the first root.
  last = before.size - 1
  before[last].children[0] = u32(count)
  check_refused(before, roots, "node {count} is a child of node 0, and again of node {last}")
  before[last].children[0] = 0
  check_refused(before, roots, "root 0 is a child of node {last}")
  before[last].children[0] = u32(count - 1)
  check_refused(before, roots, "node {last} links back to node {count - 1}, making a cycle")
}

fn check_single_nodes(count: Size) {
  before = List.filled_by(count, id => Item { id })
  roots = List.filled_by(count, at => count - 1 - at)
  visits = List.filled(count, u64(1))
  for order in [Order.van_emde_boas, :by_traffic(visits)] {
    var items = copy before
    start = Clock.monotonic()
    _ = treelayout.rearrange_forest(edit items, roots, lines, [], order)
    check_time("{count} trees of 1", start)
    if items != before.reversed() { panic("the array isn't reversed") }
  }

  check_refused(before, roots + [7], "root 7 is listed twice")
}

fn main() {
  check_side_by_side(5000, 1000, 0)
  check_single_nodes(1_000_000)
  check_side_by_side(5, 200_000, 300_000)
  check_side_by_side(500, 2000, 300_000)
  check_side_by_side(200_000, 6, 300_000)
}
