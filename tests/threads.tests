import ../treelayout {
  Blocks, Node, count_blocks, count_forest_blocks, rearrange, rearrange_forest,
}

// Like an open file, a value of a shared type has to stay on its thread.
shared type Counter { hits: Int, next: Int? }

Counter is Node {
  fn link_count(self) -> Size { 1 }
  fn link(self, _position: Size) -> Int? { @next }
  fn set_link(edit self, _position: Size, index: u32) { @next = Int(index) }
}

test "nodes and items that can't cross threads are still accepted" {
  var nodes = [Counter { hits: 7, next: none }, Counter { hits: 8, next: 0 }]
  var items = [Counter { hits: 70, next: none }, Counter { hits: 80, next: none }]
  blocks = Blocks { node_bytes: 64 }
  report = rearrange(edit nodes, 1, blocks, [0])
  report.reorder(edit items)
  expect (nodes[0].hits, items[0].hits) == (8, 80) and count_blocks(nodes, 0, blocks, [1]) == 2
}

test "and so is a forest of them" {
  var nodes = [Counter { hits: 7, next: none }, Counter { hits: 8, next: none }]
  var items = [Counter { hits: 70, next: none }, Counter { hits: 80, next: none }]
  blocks = Blocks { node_bytes: 64 }
  rearrange_forest(edit nodes, [1, 0], blocks, [0]).reorder(edit items)
  expect (nodes[0].hits, items[0].hits) == (8, 80)
  expect count_forest_blocks(nodes, [0, 1], blocks, [1]) == 1
}
