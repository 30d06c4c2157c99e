// A binary search tree that keeps its nodes in the order they were added.
import treelayout { Node }

const no_child: u32 = 0xffff_ffff

pub data Entry { key: Int, children: [u32; 2] = [no_child, no_child] }

pub const entry_bytes = 16

// These three functions are all that the package needs. The first line lets it use more cores.
pub Entry is Node {
  is_thread_safe = true

  fn link_count(self) -> Size { 2 }

  fn link(self, position: Size) -> Int? {
    if @children[position] == no_child { none } else { Int(@children[position]) }
  }

  fn set_link(edit self, position: Size, index: u32) { @children[position] = index }

  // These are optional. With them, it's proved that rearranging keeps every key and link.
  spec fn is_proved_to_hold(index: Int) -> Bool { index != no_child }
  spec fn proved_contents(self) -> [Int] { [@key] }
}

pub data SearchTree { entries: List<Entry>, root: Int }

pub fn SearchTree.of(keys: [Int]) -> SearchTree {
  require not keys.is_empty()

  var tree = SearchTree { entries: [Entry { key: keys[0] }], root: 0 }
  for key in keys {
    end = tree.search(key)
    if tree.entries[end].key == key { continue }
    tree.entries[end].children[Int(key > tree.entries[end].key)] = u32(tree.entries.size)
    tree.entries.push(Entry { key })
  }

  tree
}

// Returns the index where the search ends, which has the key if any entry does.
pub fn SearchTree.search(self, key: Int) -> Int {
  @trace_search(key, _ => {})
}

// Searches, and calls `visit` with each index on the way.
pub fn SearchTree.trace_search(self, key: Int, visit: fn(Int)) -> Int {
  var index = @root
  loop {
    visit(index)
    entry = @entries[index]
    child = entry.children[Int(key > entry.key)]
    if entry.key == key or child == no_child { return index }
    index = child
  }
}

// How many of the searches for these keys pass through each entry.
pub fn SearchTree.count_visits(self, keys: [Int]) -> List<u64> {
  var visits = List.filled(@entries.size, u64(0))
  for key in keys {
    _ = @trace_search(key, index => { visits[index] += 1 })
  }

  visits
}
