// Times the package's calls on a large search tree, a large decision tree and a forest of small
// ones, which is either in an array for each tree or `pooled` in one. Name any of `search`,
// `decision`, `pruned`, `forest` and `pooled` to run only those. The times go to standard error,
// and a digest of the answers to standard output, so that two builds can be compared. With
// `unshared`, the nodes and values stay on the caller's thread, and with `close_gaps`, the calls
// get that option.
import io
import random
import treelayout { Blocks, ByteCount, Node, Order }
import ../demo/search_tree { Entry, SearchTree, entry_bytes }
import ../test/support/unshared
import ./decision_tree { Decision, decision_bytes }

// A tree whose root is at index 0, or several whose roots come first.
type Tree<T> { nodes: List<T>, lookups: List<Int>, visits: List<u64>, root_count: Size = 1 }

table Layout    | block_bytes: ByteCount {
  van_emde_boas | 64
  lines         | 64
  pages         | 4096
}

fn search_tree(edit rng: random.Rng, size: Size, lookup_count: Size) -> Tree<Entry> {
  var keys = List.filled_by(size, _ => rng.below(1 << 60))
  tree = SearchTree.of(keys)

  // The kth most popular key is drawn about 1/k as often as the first.
  rng.shuffle(edit keys)
  queries = List.filled_by(
    2 * lookup_count,
    _ => keys[F64(size).pow(rng.float()).to_int_clamped(1, size) - 1],
  )

  lookups = queries[..lookup_count].map(key => tree.search(key))
  visits = tree.count_visits(queries[lookup_count..])
  Tree { nodes: tree.entries, lookups, visits }
}

fn lopsided_tree(edit rng: random.Rng, size: Size, lookup_count: Size) -> Tree<Decision> {
  nodes = decision_tree.grow(edit rng, size)
  lookups = List.filled_by(lookup_count, _ => decision_tree.draw_lookup(edit rng, nodes, _ => {}))
  var visits = List.filled(nodes.size, u64(0))
  for _ in 0..lookup_count {
    _ = decision_tree.draw_lookup(edit rng, nodes, index => { visits[index] += 1 })
  }

  Tree { nodes, lookups, visits }
}

// Makes a leaf of each node that had fewer visits than this. Its descendants stay in the array.
fn pruned(take tree: Tree<Decision>, least_visits: u64) -> Tree<Decision> {
  for index, visits in tree.visits {
    if visits < least_visits { tree.nodes[index] = Decision {} }
  }

  var rng = random.new(4)
  for edit end in tree.lookups {
    end = decision_tree.draw_lookup(edit rng, tree.nodes, _ => {})
  }

  tree
}

// Puts trees in one array, as if they had grown side by side.
fn pooled(trees: [Tree<Decision>]) -> Tree<Decision> {
  size = trees.size * (trees.map(tree => tree.nodes.size).max() else 0)
  var nodes = List.filled(size, Decision {}), visits = List.filled(size, u64(0))
  var lookups = List<Int>()
  for number, tree in trees {
    for old_index, node in tree.nodes {
      index = old_index * trees.size + number
      (nodes[index], visits[index]) = (node, tree.visits[old_index])
      for edit child in nodes[index].children[..node.width] {
        child = u32(child * trees.size + number)
      }
    }

    lookups.append(tree.lookups.map(end => end * trees.size + number))
  }

  Tree { nodes, lookups, visits, root_count: trees.size }
}

fn mix(digest: u64, number: Int) -> u64 {
  (digest.rotate_left(5) ^ u64.wrap(number)) *% 0x9e37_79b9_7f4a_7c15
}

fn time_layout<T: Node + Copy>(name: Str, trees: [Tree<T>], node_bytes: ByteCount, layout: Layout) {
  blocks = Blocks { node_bytes, block_bytes: layout.block_bytes }
  if trees is [forest] and forest.root_count > 1 {
    return time_forest(name, forest, blocks, layout)
  }

  close_gaps = has_argument("close_gaps")
  var rearranging = 0s, reordering = 0s, before = 0, after = 0, digest: u64 = 0
  for tree in trees {
    var nodes = copy tree.nodes, values = List.filled_by(nodes.size, index => index)
    order: Order = if layout is :van_emde_boas { :van_emde_boas } else { :by_traffic(tree.visits) }

    start = Clock.monotonic()
    report = treelayout.rearrange(edit nodes, 0, blocks, tree.lookups, order, close_gaps)
    middle = Clock.monotonic()
    if T.is_thread_safe {
      report.reorder_in_parallel(edit values)
    } else {
      report.reorder(edit values)
    }

    reordering += Clock.monotonic() - middle
    rearranging += middle - start

    before += report.blocks_before
    after += report.blocks_after
    digest = mix(digest, report.root)
    for index, node in nodes {
      digest = mix(mix(digest, values[index]), report.new_index(index))
      for position in 0..node.link_count() { digest = mix(digest, node.link(position) else -1) }
    }
  }

  print_result(name, layout, (before, after), digest, (rearranging, reordering))
}

fn time_forest<T: Node + Copy>(name: Str, forest: Tree<T>, blocks: Blocks, layout: Layout) {
  var nodes = copy forest.nodes, values = List.filled_by(nodes.size, index => index)
  roots = List.filled_by(forest.root_count, root => Int(root))
  order: Order = if layout is :van_emde_boas { :van_emde_boas } else { :by_traffic(forest.visits) }
  close_gaps = has_argument("close_gaps")

  start = Clock.monotonic()
  report = treelayout.rearrange_forest(edit nodes, roots, blocks, forest.lookups, order, close_gaps)
  middle = Clock.monotonic()
  if T.is_thread_safe {
    report.reorder_in_parallel(edit values)
  } else {
    report.reorder(edit values)
  }

  times = (middle - start, Clock.monotonic() - middle)

  var digest: u64 = 0
  for value in values { digest = mix(digest, value) }
  print_result(name, layout, (report.blocks_before, report.blocks_after), digest, times)
}

fn print_result(
  name: Str,
  layout: Layout,
  blocks: (Int, Int),
  digest: u64,
  times: (Duration, Duration),
) {
  title = "{name}, {layout.name}:".pad_end(25)
  Console.print("{title}{blocks.0} -> {blocks.1} blocks, digest {digest.hex(16)}")
  io.print_error("{title}{times.0.ms()} ms, and {times.1.ms()} ms to reorder")
}

fn time_layouts<T: Node + Copy + Owned>(name: Str, trees: [Tree<T>], node_bytes: ByteCount) {
  if not has_argument("unshared") {
    for layout in Layout.all { time_layout(name, trees, node_bytes, layout) }
    return
  }

  wrapped = trees.map(tree => Tree {
    nodes: unshared.wrap(tree.nodes),
    lookups: tree.lookups,
    visits: tree.visits,
    root_count: tree.root_count,
  })

  for layout in Layout.all { time_layout(name, wrapped, node_bytes, layout) }
}

fn has_argument(name: Str) -> Bool { Env.args().any(word => word == name) }

fn is_wanted(name: Str) -> Bool {
  has_argument(name)
    or not ["search", "decision", "pruned", "forest", "pooled"].any(load => has_argument(load))
}

fn main() {
  if is_wanted("search") {
    var rng = random.new(1)
    trees = [search_tree(edit rng, 10_000_000, 1_000_000)]
    time_layouts("search", trees, entry_bytes)
  }

  if is_wanted("decision") {
    var rng = random.new(2)
    trees = [lopsided_tree(edit rng, 5_000_000, 1_000_000)]
    time_layouts("decision", trees, decision_bytes)
  }

  if is_wanted("pruned") {
    var rng = random.new(2)
    tree = lopsided_tree(edit rng, 5_000_000, 1_000_000)
    time_layouts("pruned", [pruned(tree, 2)], decision_bytes)
    time_layouts("stunted", [pruned(tree, 100)], decision_bytes)
  }

  if is_wanted("forest") {
    var rng = random.new(3)
    trees = List.filled_by(2000, _ => lopsided_tree(edit rng, 2000, 500))
    time_layouts("forest", trees, decision_bytes)
  }

  if is_wanted("pooled") {
    var rng = random.new(3)
    trees = List.filled_by(2000, _ => lopsided_tree(edit rng, 2000, 500))
    time_layouts("pooled", [pooled(trees)], decision_bytes)
    stumps = List.filled_by(1_000_000, _ => lopsided_tree(edit rng, 2, 1))
    time_layouts("stumps", [pooled(stumps)], decision_bytes)
  }
}
