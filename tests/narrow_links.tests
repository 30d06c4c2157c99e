import ../treelayout { Blocks, Node, rearrange, rearrange_forest }
import ./panics { panics }
import ./trees { Labeled, Recipe, children_of }

const blocks = Blocks { node_bytes: 16 }

// A `next` of 255 means that there's no child.
data Cell { next: u8 }

Cell is Node {
  fn link_count(self) -> Size { 1 }

  fn link(self, _position: Size) -> Int? {
    if @next == 255 { none } else { Int(@next) }
  }

  fn set_link(edit self, _position: Size, index: u32) { @next = u8(index) }
}

test "a child that moves to the index that means none is a panic, and isn't quietly lost" {
  // A tree that's built from its leaves up has its root last, where no link has to reach.
  expect panics(() => {
    var chain = List.filled_by(256, index => Cell { next: u8.wrap(index - 1) })
    rearrange(edit chain, 255, blocks, [0]).root
  })
}

test "so is a child that takes that index over from another tree's root" {
  expect panics(() => {
    var cells = List.filled(256, Cell { next: 255 })
    cells[0].next = 1
    rearrange_forest(edit cells, [255, 0], blocks, []).blocks_after
  })
}

// What a link is left with, when it's given an index that it can't hold.
type Slip = emptied | wrapped | unchanged

// Its links can only be set to indexes below `limit`.
data Narrow { node: Labeled, limit: Int, slip: Slip }

Narrow is Node {
  fn link_count(self) -> Size { @node.link_count() }
  fn link(self, position: Size) -> Int? { @node.link(position) }

  fn set_link(edit self, position: Size, index: u32) {
    if index < @limit { return @node.set_link(position, index) }
    match @slip {
      :emptied => @node.links[position] = none
      :wrapped => @node.links[position] = index % @limit
      :unchanged => {}
    }
  }
}

test "links that are too narrow panic, and any others give the same array as wide ones" (
  recipe: Recipe,
  slip: Slip,
  shortfall: u8,
  empty_links: u8,
) {
  var tree = recipe.tree()
  for edit node in tree.nodes { node.links.grow_by(empty_links % 32, none) }
  limit = max(tree.nodes.size - shortfall % 4, 1)

  var wide = copy tree.nodes
  report = rearrange(edit wide, tree.root, blocks, [])
  fits = tree.nodes.flat_map(node => children_of(node)).all(child => {
    not tree.members.has(child)
      or report.new_index(child) == child
      or report.new_index(child) < limit
  })

  narrow = tree.nodes.map(node => Narrow { node, limit, slip })
  if fits {
    expect rearranged(narrow, tree.root) == wide
  } else {
    expect panics(() => rearranged(narrow, tree.root))
  }
}

fn rearranged(take nodes: List<Narrow>, root: Int) -> List<Labeled> {
  _ = rearrange(edit nodes, root, blocks, [])
  nodes.map(narrow => narrow.node)
}
