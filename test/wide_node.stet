// Rearranges a root with a million links. Checking them all after each is set wouldn't finish, and
// nor would counting them each time.
import treelayout { Blocks, Node }
import ./support/items { no_child }
import ./support/timing { check_time }
import ./support/unshared

const width = 1_000_000

// Its id is the index where it started. Its links end at the first that's `no_child`, if any is,
// so counting them takes a pass.
data Row { id: Int, children: List<u32> = [] }

Row is Node {
  is_thread_safe = true

  fn link_count(self) -> Size { @children.find(no_child) else @children.size }
  fn link(self, position: Size) -> Int? { Int(@children[position]) }
  fn set_link(edit self, position: Size, index: u32) { @children[position] = index }
}

fn rearranged<T: Node>(take nodes: List<T>, is_forest: Bool) -> List<T> {
  (blocks, start) = (Blocks { node_bytes: 16 }, Clock.monotonic())
  if is_forest {
    _ = treelayout.rearrange_forest(edit nodes, [0], blocks, [])
  } else {
    _ = treelayout.rearrange(edit nodes, 0, blocks, [])
  }

  check_time("a root with {width} links", start)
  nodes
}

fn check(rows: [Row]) {
  if rows[0].children != List.filled_by(width, at => u32(at + 1)) { panic("a link is wrong") }
  for id in 1..=width {
    if rows[width + 1 - id].id != id { panic("leaf {id} is misplaced") }
  }
}

fn main() {
  var rows = List.filled_by(width + 1, id => Row { id })
  rows[0].children = List.filled_by(width, at => u32(width - at))
  for is_forest in [false, true] {
    check(rearranged(copy rows, is_forest))
    check(unshared.unwrap(rearranged(unshared.wrap(rows), is_forest)))
  }
}
