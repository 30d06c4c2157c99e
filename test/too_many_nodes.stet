// An array of 2^32 nodes is refused. These nodes are empty, so it takes no real memory.
import treelayout { Blocks, Node, NotAForest, NotATree }

data Leaf {}

Leaf is Node {
  fn link_count(self) -> Size { 0 }
  fn link(self, _position: Size) -> Int? { none }
  fn set_link(edit self, _position: Size, _index: u32) {}
}

fn check_refused(
  call: fn() fails NotATree | NotAForest | treelayout.LookupOutsideTree | treelayout.WrongVisitCount,
) {
  call() catch NotATree(:too_many_nodes) { return }
  panic("an array that's too long was accepted")
}

fn main() {
  blocks = Blocks { node_bytes: 1 }
  for size in [1 << 32, (1 << 32) + 1] {
    var nodes = List.filled(size, Leaf {})
    check_refused(() => { _ = treelayout.rearrange(edit nodes, 0, blocks, [0]) })
    check_refused(() => { _ = treelayout.count_blocks(nodes, size - 1, blocks, []) })
    check_refused(() => {
      _ = treelayout.rearrange_forest(edit nodes, [0, 0], blocks, [0])
    })

    check_refused(() => { _ = treelayout.count_forest_blocks(nodes, [], blocks, []) })
  }
}
