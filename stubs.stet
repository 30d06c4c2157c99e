// Copies of the nodes' links, which any thread may read even if the nodes have to stay on theirs.
import ./faults { Node }
import ./work { Grain }

const empty: u32 = 0xffff_ffff

pub type Stub<width> { links: [u32; width] }

pub Stub<width> is Node {
  is_thread_safe = true

  fn link_count(self) -> Size { width }

  fn link(self, position: Size) -> Int? {
    if @links[position] == empty { none } else { Int(@links[position]) }
  }

  fn set_link(edit self, position: Size, index: u32) { @links[position] = index }
}

// Returns none if a node has more than `width` links, or the array leaves no number free to stand
// for a link that leads outside it.
pub fn copy_links<T: Node, width>(nodes: [T], grain: Grain) -> List<Stub<width>>? {
  if nodes.size >= empty { return none }

  outside = u32(nodes.size)
  var copies = work.filled_by(nodes.size, grain, _ => Stub<width> { links: [empty; width] })
  for index, node in nodes {
    if node.link_count() > width { return none }
    for position in 0..node.link_count() {
      (child, mask) = if node.link(position) is some(link) { (link, u32(0)) } else { (0, empty) }
      copies[index].links[position] = mask | if 0 <= child < outside { u32(child) } else { outside }
    }
  }

  copies
}
