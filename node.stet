// The trait that every user of the package writes for their own nodes.

// The most nodes that an array may have, since indexes and counts of nodes are stored in 32 bits.
pub const max_array_size: u32 = 0xffff_ffff

// What the package needs to know about your nodes. A node has a row of links, each of which is
// empty or holds the array index of a child.
pub trait Node {
  // The number of links, including empty ones.
  link_count(self) -> Size uses nothing

  // The index that a link holds, or none if it's empty. The position is below link_count.
  link(self, position: Size) -> Int? uses nothing

  // Makes a link hold another index, and changes nothing else. It's never given an empty link.
  // The index may be that of any node of the tree or forest, even a root, or that of a gap that's
  // being closed. If any of the node's links is wrong once they've all been set, the call panics.
  set_link(edit self, position: Size, index: u32) uses nothing
    claim not Self.is_proved_to_hold(index) or is_link_set(old self, self, position, index)

  // Set this to true, and a large array is read and moved by several cores. The compiler refuses
  // that if a node holds something that has to stay on its thread, such as an open file.
  const is_thread_safe: Bool = false

  // These two are optional, and never run. Say which indexes a link can hold, and list all else
  // that's in a node. Your `set_link` is then proved to keep its word, and the claim of
  // `rearrange` about contents covers your nodes.
  spec is_proved_to_hold(_index: Int) -> Bool { false }
  spec proved_contents(self) -> [Int] { [] }
}

// The claims about nodes are written in terms of these definitions.

spec fn is_link_set<T: Node>(before: T, after: T, position: Int, index: Int) -> Bool {
  if not 0 <= position < before.link_count() or before.link(position) is none { return true }
  are_alike(before, after) and every other in 0..before.link_count() {
    after.link(other) == if other == position { some(index) } else { before.link(other) }
  }
}

// They only differ in where their links lead.
pub spec fn are_alike<T: Node>(a: T, b: T) -> Bool {
  a.link_count() == b.link_count() and a.proved_contents() == b.proved_contents()
}
