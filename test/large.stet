// Rearranges scattered trees of a million nodes and of extreme shapes, and checks every link. Work
// that's quadratic in a tree's depth or width wouldn't finish, and deep recursion would crash.
import random
import treelayout { Blocks, Order }
import ./support/items { Item }
import ./support/unshared

const size = 1_000_000

type Form = chain | star | comb | broom | balanced | bush

// Ids count up from the root's, which is 0, and each node's is higher than its parent's.
fn Form.parent_id(self, id: Int, edit rng: random.Rng) -> Int {
  match self {
    :chain => id - 1
    :star => 0
    :comb => (id - 1) / 2 * 2
    :broom => min(id - 1, size / 2)
    :balanced => (id - 1) / 2
    :bush => rng.below(id)
  }
}

fn child_ids(nodes: [Item], item: Item) -> List<Int?> {
  item.links.map(link => link.map(child => nodes[child].id))
}

fn check(title: Str, before: [Item], root: Int, blocks: Blocks, order: Order) {
  // One lookup ends at each node.
  lookups = List.filled_by(size, index => index)
  var wrapped = unshared.wrap(before)
  start = Clock.monotonic()
  report = treelayout.rearrange(edit wrapped, root, blocks, lookups, order)
  elapsed = (Clock.monotonic() - start).ms()
  Console.print("{title}: {report.blocks_before} -> {report.blocks_after} blocks in {elapsed} ms")

  if report.kept_old_layout { panic("{title}: a scattered layout was kept") }

  after = unshared.unwrap(wrapped)
  if after[report.root].id != 0 { panic("{title}: the root is wrong") }
  for index, item in before {
    moved = after[report.new_index(index)]
    if moved.id != item.id or child_ids(after, moved) != child_ids(before, item) {
      panic("{title}: node {item.id} has changed")
    }
  }

  if treelayout.count_blocks(wrapped, report.root, blocks, lookups) != report.blocks_after {
    panic("{title}: a recount differs")
  }
}

fn main() {
  var rng = random.new(1), indexes = List.filled_by(size, index => u32(index))
  rng.shuffle(edit indexes)
  visits = List.filled_by(size, _ => u64(rng.below(100)))

  for form in Form.all {
    var items = List.filled(size, Item {})
    for id in 1..size {
      items[indexes[id]].id = id
      items[indexes[form.parent_id(id, edit rng)]].links.push(Int(indexes[id]))
    }

    lines = Blocks { node_bytes: 24, block_bytes: 64 }
    huge_pages = Blocks { node_bytes: 24, block_bytes: 2 << 20 }
    check("{form.name}, by height", items, indexes[0], lines, :van_emde_boas)
    check("{form.name}, into lines", items, indexes[0], lines, :by_traffic(visits))
    check("{form.name}, into huge pages", items, indexes[0], huge_pages, :by_traffic(visits))
  }
}
