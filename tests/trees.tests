// Trees for the tests to work on.
import random
import ../treelayout { Blocks, Node }

// The label stands for a node's contents, and differs from node to node.
pub data Labeled { label: Text, links: List<Int?> }

pub Labeled is Node {
  is_thread_safe = true

  fn link_count(self) -> Size { @links.size }
  fn link(self, position: Size) -> Int? { @links[position] }
  fn set_link(edit self, position: Size, index: u32) { @links[position] = Int(index) }
}

// Makes an array from each node's children. It needn't be a tree.
pub fn array_of(children: [List<Int>]) -> List<Labeled> {
  List.filled_by(children.size, index => Labeled {
    label: "n{index}",
    links: children[index].map(child => some(child)),
  })
}

pub fn children_of(node: Labeled) -> List<Int> { node.links.filter_map(link => link) }

// `members` has the indexes of the nodes that the root reaches.
pub data Tree { nodes: List<Labeled>, root: Int, members: List<Int> }

// A node's parent is one of the `reach + 1` nodes made just before it, so a reach of 0 makes a
// chain, and a large one a bush. The `outsiders` aren't in the tree, and their links are junk.
pub data Recipe { seed: u32, size: u8, reach: u8, outsiders: u8 }

pub fn Recipe.tree(self) -> Tree {
  var rng = random.new(@seed)
  size = Int(@size) + 1
  total = size + @outsiders
  var nodes = array_of(List.filled(total, List<Int>())), indexes = List.filled_by(total, i => i)
  rng.shuffle(edit indexes)

  for made in 1..size {
    parent = indexes[made - 1 - rng.below(min(made, Int(@reach) + 1))]
    if rng.chance(0.2) { nodes[parent].links.push(none) }
    nodes[parent].links.push(indexes[made])
  }

  for index in indexes[size..] { nodes[index].links.push(rng.below(total + 4) - 2) }

  Tree { nodes, root: indexes[0], members: indexes[..size].list() }
}

// Turns any numbers into lookups that end in the tree.
pub fn Tree.lookups(self, picks: [u8]) -> List<Int> {
  picks.map(pick => @members[pick % @members.size])
}

// Repeats any numbers to make a visit count for each node.
pub fn Tree.visits(self, counts: [u64]) -> List<u64> {
  List.filled_by(@nodes.size, index => if counts.is_empty() {
    0
  } else {
    counts[index % counts.size]
  })
}

// A forest is made by cutting some of a tree's links. `whole` has the nodes and all their members.
pub data Forest { whole: Tree, roots: List<Int> }

// With `is_pooled`, each tree already has the slots that it will get, unless two roots then trade
// places in the list.
pub data ForestRecipe { tree: Recipe, cuts: u8, is_pooled: Bool, trades: Bool }

pub fn ForestRecipe.forest(self) -> Forest {
  var rng = random.new(@tree.seed), whole = @tree.tree(), roots: List<Int> = [whole.root]
  for index in whole.members {
    for edit link in whole.nodes[index].links {
      if link is some(child) and rng.chance(0.5.powi(Int(@cuts % 8))) {
        roots.push(child)
        link = none
      }
    }
  }

  rng.shuffle(edit roots)
  var forest = Forest { whole, roots }
  if @is_pooled { forest.pool() }
  if @trades { forest.roots.swap(0, min(1, forest.roots.size - 1)) }
  forest
}

// Puts the trees one after another, each in the order of its indexes.
fn Forest.pool(edit self) {
  sources = @roots.flat_map(root => members_under(@whole.nodes, root).sorted())
  var new_indexes = List.filled_by(@whole.nodes.size, index => index)
  for at, slot in @whole.members.sorted() { new_indexes[sources[at]] = slot }
  @whole.nodes = moved(@whole.nodes, new_indexes)
  @roots = @roots.map(root => new_indexes[root])
}

pub fn members_under(nodes: [Labeled], top: Int) -> List<Int> {
  [top] + children_of(nodes[top]).flat_map(child => members_under(nodes, child))
}

// A copy with each node at its new index, and each link that's inside the array repaired.
pub fn moved(nodes: [Labeled], new_indexes: [Int]) -> List<Labeled> {
  var copies = nodes.list()
  for index, node in nodes {
    links = node.links.map(link => link.map(child => new_indexes.get(child) else child))
    copies[new_indexes[index]] = Labeled { label: node.label, links }
  }

  copies
}

// These are small, so that a small tree has many blocks, and its nodes often straddle them.
pub data Sizes { node: u8, block: u8, offset: u8 }

pub fn Sizes.blocks(self) -> Blocks {
  Blocks { node_bytes: @node % 12 + 1, block_bytes: @block % 64 + 1, offset: @offset }
}

pub fn blocks_of(block_bytes: u8) -> Blocks { Blocks { node_bytes: 16, block_bytes } }

// Each block holds two nodes.
pub const pairs = Blocks { node_bytes: 32 }

// Nodes 0 and 1 share a child, and node 3 links to node 0.
pub fn tangle() -> List<Labeled> { array_of([[2], [2], [], [0]]) }

// Each node's only child is the next.
pub fn chain_of(size: Size) -> List<Labeled> {
  array_of(List.filled_by(size, index => [index + 1].filter(child => child < size)))
}

// A binary tree with every level full. Node i has the children 2i + 1 and 2i + 2.
pub fn perfect(levels: Int) -> List<Labeled> {
  size = (1 << levels) - 1
  array_of(List.filled_by(size, i => [2 * i + 1, 2 * i + 2].filter(child => child < size)))
}

// Lists the nodes that have children, as in "0:[2, 4]".
pub fn drawn(nodes: [Labeled]) -> Text {
  lines = List.filled_by(nodes.size, index => "{index}:{children_of(nodes[index])}")
  lines.filter(line => not line.ends_with("[]")).join(" ")
}

pub fn labels(nodes: [Labeled]) -> Text { nodes.map(node => node.label).join(" ") }
