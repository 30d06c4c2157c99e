// Nodes for the scripts to work on. An id stands for a node's contents.
import arrays
import treelayout { Node }

// It has any number of links, and they can hold any junk.
pub data Item { id: Int = 0, links: List<Int?> = [] }

pub Item is Node {
  is_thread_safe = true

  fn link_count(self) -> Size { @links.size }
  fn link(self, position: Size) -> Int? { @links[position] }
  fn set_link(edit self, position: Size, index: u32) { @links[position] = Int(index) }
}

pub const no_child: u32 = 0xffff_ffff

// It owns no memory, so millions are quick to make and copy. Its id is the index where it started.
pub data FixedItem<width> { id: Int, children: [u32; width] = [no_child; width] }

pub FixedItem<width> is Node {
  is_thread_safe = true

  fn link_count(self) -> Size { width }

  fn link(self, position: Size) -> Int? {
    if @children[position] == no_child { none } else { Int(@children[position]) }
  }

  fn set_link(edit self, position: Size, index: u32) { @children[position] = index }
}

// Panics unless each node is at its new index, with its id and with its links repaired.
pub fn check_moved<width>(
  before: [FixedItem<width>],
  after: [FixedItem<width>],
  new_index: fn(Int) -> u32,
) {
  for index, item in before {
    children = arrays.map(item.children, to => if to == no_child { to } else { new_index(to) })
    if after[new_index(index)] != (FixedItem<width> { id: item.id, children }) {
      panic("node {index} has changed")
    }
  }
}
