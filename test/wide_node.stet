// Rearranges a root with a million links. Checking them all after each is set wouldn't finish, and
// nor would counting them each time.
import treelayout { Blocks, Node }

const width = 1_000_000
const no_child: u32 = 0xffff_ffff

// Its id is the index where it started. Its links end at the first that's `no_child`, if any is.
data Item { id: Int, children: List<u32> = [] }

Item is Node {
  fn link_count(self) -> Size { @children.find(no_child) else @children.size }
  fn link(self, position: Size) -> Int? { Int(@children[position]) }
  fn set_link(edit self, position: Size, index: u32) { @children[position] = index }
}

data ThreadSafe { item: Item }

ThreadSafe is Node {
  is_thread_safe = true

  fn link_count(self) -> Size { @item.link_count() }
  fn link(self, position: Size) -> Int? { @item.link(position) }
  fn set_link(edit self, position: Size, index: u32) { @item.set_link(position, index) }
}

fn rearranged<T: Node>(take nodes: List<T>, is_forest: Bool) -> List<T> {
  (blocks, start) = (Blocks { node_bytes: 16 }, Clock.monotonic())
  if is_forest {
    _ = treelayout.rearrange_forest(edit nodes, [0], blocks, [])
  } else {
    _ = treelayout.rearrange(edit nodes, 0, blocks, [])
  }

  elapsed = Clock.monotonic() - start
  Console.print("{elapsed.ms()} ms")
  if elapsed > 10s { panic("that took too long") }
  nodes
}

fn check(items: [Item]) {
  if items[0].children != List.filled_by(width, at => u32(at + 1)) { panic("a link is wrong") }
  for id in 1..=width {
    if items[width + 1 - id].id != id { panic("leaf {id} is misplaced") }
  }
}

fn main() {
  var items = List.filled_by(width + 1, id => Item { id })
  items[0].children = List.filled_by(width, at => u32(width - at))
  for is_forest in [false, true] {
    check(rearranged(copy items, is_forest))
    check(rearranged(items.map(item => ThreadSafe { item }), is_forest).map(node => node.item))
  }
}
