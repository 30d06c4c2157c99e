// Compares every answer with the simple algorithms', on trees that are large enough to be shared
// among real threads, and to have weights that don't fit in 32 bits.
import random
import treelayout { Blocks, Node, Order }
import ../bench/decision_tree
import ../demo/search_tree { SearchTree }
import ./reference/simple { Tree }
import ./support/items { Item }
import ./support/unshared

fn check<T: Node + Copy + Equal>(
  title: Str,
  before: [T],
  root: Int,
  blocks: Blocks,
  lookups: [Int],
  order: Order,
) {
  tree = Tree.of(before, root)
  sources = tree.in_order(blocks, order)
  var new_indexes = List.filled_by(before.size, index => index), expected = before.list()
  for place, slot in sources.sorted() { new_indexes[sources[place]] = slot }
  for source in sources {
    expected[new_indexes[source]] = before[source]
    edit node = expected[new_indexes[source]]
    for position in 0..node.link_count() {
      child = node.link(position) else continue
      node.set_link(position, u32(new_indexes[child]))
    }
  }

  // With no lookups, the new layout is always taken.
  var nodes = before.list(), values = copy new_indexes, more_values = copy new_indexes
  forced = treelayout.rearrange(edit nodes, root, blocks, [], order)
  if nodes != expected or forced.root != new_indexes[root] { panic("{title}: the layouts differ") }

  forced.reorder(edit values)
  forced.reorder_in_parallel(edit more_values)
  if values != List.filled_by(before.size, index => index) or more_values != values {
    panic("{title}: the values are out of step")
  }

  old_count = tree.blocks_touched(before.size, blocks, lookups)
  moved_lookups = lookups.map(index => new_indexes[index])
  new_count = Tree.of(expected, forced.root).blocks_touched(before.size, blocks, moved_lookups)
  nodes = before.list()
  judged = treelayout.rearrange(edit nodes, root, blocks, lookups, order)
  if (judged.blocks_before, judged.blocks_after) != (old_count, min(old_count, new_count)) {
    panic("{title}: the block counts differ")
  }

  if nodes[..] != (if new_count > old_count { before } else { expected[..] }) {
    panic("{title}: the wrong layout was kept")
  }
}

fn check_orders<T: Node + Copy + Equal>(
  title: Str,
  nodes: [T],
  node_bytes: u8,
  lookups: [Int],
  visits: [u64],
) {
  check("{title}, by height", nodes, 0, Blocks { node_bytes }, lookups, :van_emde_boas)
  for block_bytes in [64, 4096] {
    check(
      "{title}, into {block_bytes}",
      nodes,
      0,
      Blocks { node_bytes, block_bytes },
      lookups,
      :by_traffic(visits),
    )
  }
}

// A number from 1 to `limit`, whose number of digits is as likely to be low as high.
fn spread(edit rng: random.Rng, limit: Int) -> Int {
  F64(limit).pow(rng.float()).to_int_clamped(1, limit)
}

// Draws a shape, free slots, block sizes, counts and lookups.
fn check_drawn(seed: Int) {
  var rng = random.new(seed)
  size = if seed % 8 == 0 { 70_000 + rng.below(200_000) } else { spread(edit rng, 20_000) }
  total = size + rng.below(2) * spread(edit rng, 1_000_000)
  var indexes = List.filled_by(total, index => index), items = List.filled(total, Item {})
  rng.shuffle(edit indexes[..if rng.chance(0.3) { size } else { total }])

  (form, reach, width) = (rng.below(3), spread(edit rng, size), 1 + spread(edit rng, 100))
  for id in 1..size {
    parent =
      [id - 1 - rng.below(min(id, reach)), (id - 1) / width, rng.below(1 + (id - 1) / width)][form]
    items[indexes[parent]].links.push(indexes[id])
  }

  blocks = Blocks {
    node_bytes: spread(edit rng, 100),
    block_bytes: spread(edit rng, if rng.chance(0.2) { 1 << 24 } else { 5000 }),
    offset: u32(rng.below(2) * rng.below(100)),
  }

  (busy_share, most) = (rng.float().powi(3), spread(edit rng, 1 << [4, 18, 62][rng.below(3)]))
  visits = List.filled_by(total, _ => if rng.chance(busy_share) {
    u64(spread(edit rng, most))
  } else {
    u64(0)
  })

  lookups = List.filled_by(spread(edit rng, 2 * size), _ => indexes[rng.below(size)])

  // The search and decision trees are thread-safe, so these stay on one thread.
  nodes = unshared.wrap(items)
  check("seed {seed}, by height", nodes, indexes[0], blocks, lookups, :van_emde_boas)
  check("seed {seed}, by traffic", nodes, indexes[0], blocks, lookups, :by_traffic(visits))
}

fn main() {
  var rng = random.new(1)
  keys = List.filled_by(400_000, _ => rng.below(1 << 60))
  search = SearchTree.of(keys)
  queries = List.filled_by(200_000, _ => keys[keys.size - spread(edit rng, keys.size)])
  ends = queries[..100_000].map(key => search.search(key))
  check_orders("search", search.entries, 16, ends, search.count_visits(queries[100_000..]))

  for size in [2000, 400_000] {
    nodes = decision_tree.grow(edit rng, size)
    var visits = List.filled(nodes.size, u64(0))
    lookups = List.filled_by(size / 4, _ => decision_tree.draw_lookup(edit rng, nodes, index => {
      visits[index] += 1
    }))

    check_orders("decision {size}", nodes, 24, lookups, visits)
  }

  for seed in 0..240 { check_drawn(seed) }
}
