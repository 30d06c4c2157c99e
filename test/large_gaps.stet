// Closes the gaps in arrays of millions of nodes, on real threads.
import random
import treelayout { Blocks, Order }
import ./reference/simple { Tree }
import ./support/items { FixedItem, check_moved }
import ./support/timing { check_time }

const lines = Blocks { node_bytes: 16 }

type Item = FixedItem<2>

// The nodes at the `live` indexes form a tree under the first of them. The others are a list of
// free slots, from the lowest up.
data Pruned { items: List<Item>, root: Int, free: List<Int> }

fn Pruned.of(size: Size, live: [Int], is_chain: Bool) -> Pruned {
  var rng = random.new(size), items = List.filled_by(size, id => Item { id })
  var empty_links = List<Int>(), is_live = List.filled(size, false)
  for at, index in live {
    if at > 0 {
      pick = if is_chain { empty_links.size - 1 } else { rng.below(empty_links.size) }
      link = empty_links.swap_remove(pick)
      items[link / 2].children[link % 2] = u32(index)
    }

    empty_links.extend([2 * index, 2 * index + 1])
    is_live[index] = true
  }

  free = List.filled_by(size, index => Int(index)).filter(index => not is_live[index])
  for at in 1..free.size { items[free[at - 1]].children[0] = u32(free[at]) }
  Pruned { items, root: live[0], free }
}

fn check_moves(before: Pruned, after: [Item], length_in_use: Int, new_index: fn(Int) -> u32) {
  if length_in_use != before.items.size - before.free.size { panic("the length in use is wrong") }
  if new_index(before.root) != 0 { panic("the root isn't first") }
  for at, index in before.free {
    if new_index(index) != length_in_use + at { panic("free slot {index} is misplaced") }
  }

  check_moved(before.items, after, new_index)
}

// With `checks_order`, the array is also cut, and compared with the simple algorithms.
fn check(title: Str, before: Pruned, checks_order: Bool) {
  var rng = random.new(1)
  visits = List.filled_by(before.items.size, _ => u64(rng.below(100)))
  for is_by_traffic in [false, true] {
    order: Order = if is_by_traffic { :by_traffic(visits) } else { :van_emde_boas }
    var items = copy before.items, start = Clock.monotonic()
    report = treelayout.rearrange(edit items, before.root, lines, [], order, close_gaps: true)
    check_time(title, start)
    check_moves(before, items, report.length_in_use, index => report.new_index(index))

    var ids = before.items.map(item => item.id)
    report.reorder_in_parallel(edit ids)
    if ids != items.map(item => item.id) { panic("{title}: a second array is out of step") }

    var trees = copy before.items
    start = Clock.monotonic()
    forest =
      treelayout.rearrange_forest(edit trees, [before.root], lines, [], order, close_gaps: true)
    check_time("{title}, as a forest", start)
    if trees != items
        or (forest.trees[0].root, forest.length_in_use) != (report.root, report.length_in_use) {
      panic("{title}: the two calls differ")
    }

    if not checks_order { continue }
    items.truncate(report.length_in_use)
    new_visits = items.map(item => visits[item.id])
    new_order: Order = if is_by_traffic { :by_traffic(new_visits) } else { :van_emde_boas }
    if Tree.of(items, 0).in_order(lines, new_order) != List.filled_by(items.size, at => Int(at)) {
      panic("{title}: the tree is in the wrong order")
    }
  }
}

fn main() {
  odd = List.filled_by(5_000_000, at => 2 * at + 1)
  check("a bush at the odd indexes", Pruned.of(10_000_000, odd, false), false)
  check("a chain at the odd indexes", Pruned.of(10_000_000, odd, true), false)

  var rng = random.new(2), indexes = List.filled_by(1_000_000, index => Int(index))
  check("one node at the end", Pruned.of(indexes.size, [indexes.size - 1], false), true)
  check("one gap at the start", Pruned.of(indexes.size, indexes[1..], false), true)
  rng.shuffle(edit indexes)
  check("a scattered tree", Pruned.of(indexes.size, indexes[..150_000], false), true)
}
