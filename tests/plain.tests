// Slow and obvious versions of what the package does. They call none of its code.
import ../treelayout { Blocks }
import ./trees { Labeled, children_of }

// The indexes on the way from one node down to another, or none if there's no way.
fn path(nodes: [Labeled], from: Int, to: Int) -> List<Int>? {
  if from == to { return [to] }
  for child in children_of(nodes[from]) {
    if path(nodes, child, to) is some(rest) { return [from] + rest }
  }

  none
}

// Runs each lookup, and notes the block of every byte that it reads.
pub fn blocks_touched(nodes: [Labeled], root: Int, blocks: Blocks, lookups: [Int]) -> Int {
  lookups.sum(end => {
    var touched = Set<Int>()
    for index in path(nodes, root, end) else panic("a lookup ends in the tree") {
      for byte in 0..blocks.node_bytes {
        touched.add((blocks.offset + index * blocks.node_bytes + byte) / blocks.block_bytes)
      }
    }

    Int(touched.size)
  })
}
