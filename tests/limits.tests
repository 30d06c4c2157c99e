import ../treelayout {
  Blocks, ByteCount, Order, count_blocks, count_forest_blocks, rearrange, rearrange_forest,
}
import ./panics { panics }
import ./plain
import ./trees { Recipe, array_of, chain_of }

const largest: ByteCount = 1 << 30

// Both sizes are within a few bytes of the limit, or of a half or a quarter of it.
data HugeSizes { node: u8, block: u8, offset: u32 }

fn near_the_limit(choice: u8) -> ByteCount { (largest >> (choice % 3)) - choice / 3 % 4 }

fn HugeSizes.blocks(self) -> Blocks {
  Blocks { node_bytes: near_the_limit(@node), block_bytes: near_the_limit(@block), offset: @offset }
}

test "nodes and blocks near 2^30 bytes are packed and counted as small ones are" (
  recipe: Recipe,
  sizes: HugeSizes,
  picks: [u8],
) {
  tree = recipe.tree()
  (blocks, lookups, visits) = (sizes.blocks(), tree.lookups(picks), tree.visits([3, 0, 1]))
  var nodes = copy tree.nodes
  report = rearrange(edit nodes, tree.root, blocks, [], :by_traffic(visits))
  expect plain.outline(nodes, report.root) == plain.outline(tree.nodes, tree.root)
  expect tree.members.sorted().map(index => nodes[index].label)
    == plain.by_traffic(tree.nodes, tree.root, blocks, visits).map(index => "n{index}")
  expect count_blocks(tree.nodes, tree.root, blocks, lookups)
    == plain.blocks_spanned(tree.nodes, tree.root, blocks, lookups)
}

test "the largest nodes fit the smallest blocks, and the smallest fit the largest" {
  order = each(Order.van_emde_boas, :by_traffic([1, 1, 1]))
  var nodes = array_of([[], [2], [0]])
  wide = rearrange(edit nodes, 1, Blocks { node_bytes: largest, block_bytes: 1 }, [0, 0, 2], order)
  expect (wide.blocks_before, wide.blocks_after) == (8 * largest, 8 * largest)

  // Only the first node is in the first block.
  nodes = array_of([[], [2], [0]])
  blocks = Blocks { node_bytes: 1, block_bytes: largest, offset: u32.max_value() }
  narrow = rearrange(edit nodes, 1, blocks, [0, 1, 2], order)
  expect narrow.kept_old_layout and narrow.blocks_before == 4
}

test "a count that an Int can't hold panics, and doesn't wrap" {
  size = 1 << 12
  chain = chain_of(size)
  blocks = Blocks { node_bytes: largest, block_bytes: 1 }
  lookups = List.filled(1 << 21, size - 1)
  expect count_blocks(chain, 0, blocks, lookups[1..]) == (lookups.size - 1) << 42
  expect panics(() => count_blocks(chain, 0, blocks, lookups))
}

test "so does a forest's total, though each tree's count fits" {
  size = 1 << 12
  chains =
    array_of(List.filled_by(2 * size, index => [index + 1].filter(child => child % size > 0)))
  (roots, blocks) = ([0, size], Blocks { node_bytes: largest, block_bytes: 1 })
  lookups = List.filled(1 << 20, size - 1) + List.filled(1 << 20, 2 * size - 1)
  expect panics(() => count_forest_blocks(chains, roots, blocks, lookups))
  expect panics(() => {
    var nodes = copy chains
    _ = rearrange_forest(edit nodes, roots, blocks, lookups)
  })

  var nodes = copy chains
  total = ((1 << 21) - 1) << 42
  report = rearrange_forest(edit nodes, roots, blocks, lookups[1..])
  expect (report.blocks_before, report.blocks_after) == (total, total)
  expect count_forest_blocks(chains, roots, blocks, lookups[1..]) == total
}
