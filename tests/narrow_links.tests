import sim
import tasks
import ../treelayout { Blocks, Node, rearrange }

const blocks = Blocks { node_bytes: 16 }

// A `next` of 255 means that there's no child.
data Cell { next: u8 }

Cell is Node {
  fn link_count(self) -> Size { 1 }

  fn link(self, _position: Size) -> Int? {
    if @next == 255 { none } else { Int(@next) }
  }

  fn set_link(edit self, _position: Size, index: u32) { @next = u8(index) }
}

test "a child that moves to the index that means none is a panic, and isn't quietly lost" {
  sim.allow_panics(1)

  // A tree that's built from its leaves up has its root last, where no link has to reach.
  expect tasks.isolated(() => {
    var chain = List.filled_by(256, index => Cell { next: u8.wrap(index - 1) })
    rearrange(edit chain, 255, blocks, [0]).root
  }) fails tasks.StopReport { reason: :panic, .. }
}
