// Rearranges scattered trees of a million nodes and of extreme shapes, and checks every link. Work
// that's quadratic in a tree's depth or width wouldn't finish, and deep recursion would crash.
import random
import treelayout { Blocks, Node, Order }

const size = 1_000_000

// Ids count up from the root's, which is 0, and each node's is higher than its parent's.
data Item { id: Int, children: List<u32> }

Item is Node {
  fn link_count(self) -> Size { @children.size }
  fn link(self, position: Size) -> Int? { Int(@children[position]) }
  fn set_link(edit self, position: Size, index: u32) { @children[position] = index }
}

type Form = chain | star | comb | broom | balanced | bush

fn Form.parent_id(self, id: Int, edit rng: random.Rng) -> Int {
  match self {
    :chain => id - 1
    :star => 0
    :comb => (id - 1) / 2 * 2
    :broom => min(id - 1, size / 2)
    :balanced => (id - 1) / 2
    :bush => rng.below(id)
  }
}

fn child_ids(items: [Item], item: Item) -> List<Int> { item.children.map(child => items[child].id) }

fn check(title: Str, before: [Item], root: Int, blocks: Blocks, order: Order) {
  // One lookup ends at each node.
  lookups = List.filled_by(size, index => index)
  var items = before.list()
  start = Clock.monotonic()
  report = treelayout.rearrange(edit items, root, blocks, lookups, order)
  elapsed = (Clock.monotonic() - start).ms()
  Console.print("{title}: {report.blocks_before} -> {report.blocks_after} blocks in {elapsed} ms")

  if report.kept_old_layout { panic("{title}: a scattered layout was kept") }
  if items[report.root].id != 0 { panic("{title}: the root is wrong") }
  for index, item in before {
    moved = items[report.new_index(index)]
    if moved.id != item.id or child_ids(items, moved) != child_ids(before, item) {
      panic("{title}: node {item.id} has changed")
    }
  }

  if treelayout.count_blocks(items, report.root, blocks, lookups) != report.blocks_after {
    panic("{title}: a recount differs")
  }
}

fn main() {
  var rng = random.new(1), indexes = List.filled_by(size, index => u32(index))
  rng.shuffle(edit indexes)
  visits = List.filled_by(size, _ => u64(rng.below(100)))

  for form in Form.all {
    var items = List.filled(size, Item { id: 0, children: [] })
    for id in 1..size {
      items[indexes[id]].id = id
      items[indexes[form.parent_id(id, edit rng)]].children.push(indexes[id])
    }

    lines = Blocks { node_bytes: 24, block_bytes: 64 }
    huge_pages = Blocks { node_bytes: 24, block_bytes: 2 << 20 }
    check("{form.name}, by height", items, indexes[0], lines, :van_emde_boas)
    check("{form.name}, into lines", items, indexes[0], lines, :by_traffic(visits))
    check("{form.name}, into huge pages", items, indexes[0], huge_pages, :by_traffic(visits))
  }
}
