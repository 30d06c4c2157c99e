// The package reads and moves nodes by different code, depending on whether they may cross threads.
// So tests, scripts and benchmarks declare thread-safe nodes, and wrap them in this to try both.
import treelayout { Node }

// The same node, in a type that doesn't say that it's thread-safe.
pub data Unshared<T> { node: T }

pub Unshared<T: Node> is Node {
  fn link_count(self) -> Size { @node.link_count() }
  fn link(self, position: Size) -> Int? { @node.link(position) }
  fn set_link(edit self, position: Size, index: u32) { @node.set_link(position, index) }

  spec fn is_proved_to_hold(index: Int) -> Bool { T.is_proved_to_hold(index) }
  spec fn proved_contents(self) -> [Int] { @node.proved_contents() }
}

pub fn wrap<T: Copy + Owned>(nodes: [T]) -> List<Unshared<T>> {
  nodes.map(node => Unshared { node })
}

pub fn unwrap<T: Copy + Owned>(nodes: [Unshared<T>]) -> List<T> {
  nodes.map(wrapper => wrapper.node)
}
