// Copies of the nodes' links, which any thread may read even if the nodes have to stay on theirs.
import ./graphs { children_in, graph_of }
import ./node { Node }
import ./work { Grain }

const empty: u32 = 0xffff_ffff

pub type Stub<width> { links: [u32; width] }

pub Stub<width> is Node {
  is_thread_safe = true

  fn link_count(self) -> Size { width }

  fn link(self, position: Size) -> Int? {
    if @links[position] == empty { none } else { Int(@links[position]) }
  }

  fn set_link(edit self, position: Size, index: u32) { @links[position] = index }
}

// Returns none if a node has more than `width` links, or the array leaves no number free to stand
// for a link that leads outside it.
pub fn copy_links<T: Node, width>(nodes: [T], grain: Grain) -> List<Stub<width>>? {
  claim if result is some(copies) { graph_of(copies) == graph_of(nodes) }

  if nodes.size >= empty { return none }

  outside = u32(nodes.size)
  var copies = work.filled_by(nodes.size, grain, _ => Stub<width> { links: [empty; width] })
  for index, node in nodes {
    invariant every at in 0..index {
      children_in(copies[at], width, nodes.size)
        == children_in(nodes[at], nodes[at].link_count(), nodes.size)
    }

    invariant every at in index..nodes.size {
      every link in copies[at].links { link == empty }
    }

    if node.link_count() > width { return none }
    spec before = copies
    for position in 0..node.link_count() {
      invariant copies.size == nodes.size
        and every at in 0..nodes.size { at == index or identical(copies[at], before[at]) }
      invariant has_copied(copies[index], node, position, nodes.size)

      (child, mask) = if node.link(position) is some(link) { (link, u32(0)) } else { (0, empty) }
      copies[index].links[position] = mask | if 0 <= child < outside { u32(child) } else { outside }
    }

    proof same_children(copies[index], node, width, nodes.size)
  }

  copies
}

// The stub has the node's first `count` links, and its others are empty.
spec fn has_copied<T: Node, width>(stub: Stub<width>, node: T, count: Int, size: Int) -> Bool {
  every position, link in stub.links {
    if position < min(count, node.link_count()) and node.link(position) is some(child) {
      link == if 0 <= child < size { child } else { size }
    } else {
      link == empty
    }
  }
}

proof fn same_children<T: Node, width>(stub: Stub<width>, node: T, links: Int, size: Int) {
  require has_copied(stub, node, node.link_count(), size), 0 <= links <= width, 0 <= size < empty
  claim children_in(stub, links, size) == children_in(node, min(links, node.link_count()), size)
  decreases links

  if links > 0 { same_children(stub, node, links - 1, size) }
}
