// Slow and obvious versions of what the package does. They call none of its code.
import ../treelayout { Blocks }
import ./trees { Labeled, children_of }

// The indexes on the way from one node down to another, or none if there's no way.
fn path(nodes: [Labeled], from: Int, to: Int) -> List<Int>? {
  if from == to { return [to] }
  for child in children_of(nodes[from]) {
    if path(nodes, child, to) is some(rest) { return [from] + rest }
  }

  none
}

// Runs each lookup, and notes the block of every byte that it reads.
pub fn blocks_touched(nodes: [Labeled], root: Int, blocks: Blocks, lookups: [Int]) -> Int {
  lookups.sum(end => {
    var touched = Set<Int>()
    for index in path(nodes, root, end) else panic("a lookup ends in the tree") {
      for byte in 0..blocks.node_bytes {
        touched.add((blocks.offset + index * blocks.node_bytes + byte) / blocks.block_bytes)
      }
    }

    Int(touched.size)
  })
}

// Spells out all that a lookup could see from a node: the contents, and every link in its order.
pub fn outline(nodes: [Labeled], index: Int) -> Text {
  parts =
    nodes[index].links.map(link => if link is some(child) { outline(nodes, child) } else { "-" })
  "{nodes[index].label}({parts.join(" ")})"
}

// The first levels of the subtree at `top`, as a list of indexes for each level.
fn levels_from(nodes: [Labeled], top: Int, limit: Int) -> List<List<Int>> {
  var levels = List<List<Int>>(), level: List<Int> = [top]
  while not level.is_empty() and levels.size < limit {
    levels.push(level)
    level = level.flat_map(index => children_of(nodes[index]))
  }

  levels
}

pub fn van_emde_boas(nodes: [Labeled], top: Int, limit: Int) -> List<Int> {
  levels = levels_from(nodes, top, limit)
  if levels.size == 1 { return [top] }
  cut = levels.size / 2
  van_emde_boas(nodes, top, cut)
    + levels[cut].flat_map(index => van_emde_boas(nodes, index, levels.size - cut))
}
