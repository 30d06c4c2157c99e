// A lopsided decision tree, with two to four children at each split.
import random
import treelayout { Node }

const no_child: u32 = 0xffff_ffff

// How often a lookup goes straight to a split's favorite child. Otherwise it picks any of them.
const loyalty = 0.6

pub data Decision { width: u32 = 0, favorite: u32 = 0, children: [u32; 4] = [no_child; 4] }

pub const decision_bytes = 24

pub Decision is Node {
  is_thread_safe = true

  fn link_count(self) -> Size { 4 }

  fn link(self, position: Size) -> Int? {
    if @children[position] == no_child { none } else { Int(@children[position]) }
  }

  fn set_link(edit self, position: Size, index: u32) { @children[position] = index }

  spec fn is_proved_to_hold(index: Int) -> Bool { index != no_child }
  spec fn proved_contents(self) -> [Int] { [@width, @favorite] }
}

// Splits one leaf at a time, until there are at least `size` nodes. The root is at index 0.
pub fn grow(edit rng: random.Rng, size: Size) -> List<Decision> {
  var nodes: List<Decision> = [Decision {}], leaves: List<u32> = [0]
  while nodes.size < size {
    // Going back to the newest leaf now and then makes the tree deeper.
    pick = if rng.chance(0.15) { leaves.size - 1 } else { rng.below(leaves.size) }
    leaf = leaves.swap_remove(pick)
    width = 2 + rng.below(3)
    nodes[leaf].width = u32(width)
    for position in 0..width {
      nodes[leaf].children[position] = u32(nodes.size)
      leaves.push(u32(nodes.size))
      nodes.push(Decision {})
    }
  }

  favor_largest_children(edit nodes)
  nodes
}

// A real tree is split the most where it has the most data, so that's where lookups go.
fn favor_largest_children(edit nodes: [Decision]) {
  var sizes = List.filled(nodes.size, 1)
  for index in reverse 0..nodes.size {
    edit node = nodes[index]
    children = node.children[..node.width]
    sizes[index] += children.sum(child => sizes[child])
    node.favorite = u32(children.find_max_by(child => sizes[child]) else continue)
  }
}

// Draws a path from the root, calls `visit` with each index on it, and returns its leaf's.
pub fn draw_lookup(edit rng: random.Rng, nodes: [Decision], visit: fn(Int)) -> Int {
  var index = 0
  loop {
    visit(index)
    node = nodes[index]
    if node.width == 0 { return index }
    index = node.children[if rng.chance(loyalty) { node.favorite } else { rng.below(node.width) }]
  }
}
