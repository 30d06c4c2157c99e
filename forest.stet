// The calls for an array that holds many trees.
part of treelayout

// Like count_blocks. A lookup may end in any of the trees, and starts at that one's root.
pub fn count_forest_blocks<T: Node>(nodes: [T], roots: [Int], blocks: Blocks, lookups: [Int]) -> Int
    fails NotATree | NotAForest | LookupOutsideTree {
  shape = Shape.of_forest(nodes, roots)
  sample.check_lookups(shape, lookups)
  paths = Sample.of(shape, lookups, usual_grain)
  paths.blocks_by_tree(roots, blocks, none).sum()
}
