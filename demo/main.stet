// Grows a search tree, and lays it out in each order for lookups that favor a few keys.
import random
import treelayout { Blocks, Order }
import ./search_tree { SearchTree, entry_bytes }

// Draws keys from the end of the list far more often than from its start.
fn draw_queries(edit rng: random.Rng, keys: [Int], count: Size) -> List<Int> {
  List.filled_by(
    count,
    _ => keys[keys.size - 1 - rng.below(1 + rng.below(1 + rng.below(keys.size)))],
  )
}

fn try_order(name: Str, take tree: SearchTree, queries: [Int], order: Order) {
  lookups = queries.map(key => tree.search(key))
  answers = lookups.map(index => tree.entries[index].key)

  blocks = Blocks { node_bytes: entry_bytes, block_bytes: 64 }
  report = treelayout.rearrange(edit tree.entries, tree.root, blocks, lookups, order)
  tree.root = report.root

  is_same = queries.map(key => tree.entries[tree.search(key)].key) == answers
  Console.print(
    "{name}: {report.blocks_before} -> {report.blocks_after} cache lines, "
      + if is_same { "same answers" } else { "DIFFERENT answers" }
  )
}

fn main() {
  var rng = random.new(1)
  keys = List.filled_by(20_000, _ => rng.below(1 << 40))
  tree = SearchTree.of(keys)

  // The layout is judged on other lookups than those that were counted, to keep it honest.
  visits = tree.count_visits(draw_queries(edit rng, keys, 20_000))
  queries = draw_queries(edit rng, keys, 1000)

  Console.print("{queries.size} lookups in a tree of {tree.entries.size} keys")
  try_order("van Emde Boas", tree, queries, :van_emde_boas)
  try_order("by traffic", tree, queries, :by_traffic(visits))
}
