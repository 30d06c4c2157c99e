// Gives the package large arrays that aren't trees, and large trees among nodes with junk links.
// Each kind of node here is read by different code.
import random
import treelayout { Blocks, Node, NotATree, Order }
import ./support/items { Item }
import ./support/unshared

// Nodes that stay on their thread only have their links copied out above 2^19 of them.
const tree_size = 600_000
const array_size = 700_000
const lines = Blocks { node_bytes: 32 }

// Ids below `tree_size` are in the tree, in breadth-first order, and the others are outside it.
// `indexes` has the index of each id.
data Scattered { items: List<Item>, indexes: List<Int>, width: Int }

// The outsiders' links lead into the tree, to each other, and out of the array.
fn Scattered.new(width: Int) -> Scattered {
  var rng = random.new(width), indexes = List.filled_by(array_size, index => index)
  rng.shuffle(edit indexes)
  var items = List.filled(array_size, Item { id: 0, links: List<Int?>.filled(width, none) })
  for id, index in indexes {
    items[index].id = id
    if id >= tree_size {
      items[index].links[0] = rng.below(array_size)
      items[index].links[1] = [-1, array_size, 0xffff_ffff, 1 << 32, index][id % 5]
    } else if id > 0 {
      items[indexes[(id - 1) / width]].links[(id - 1) % width] = index
    }
  }

  Scattered { items, indexes, width }
}

// Gives the leaf with this id a link to an index.
data Fault { leaf: Int, target: Int, refusal: NotATree }

fn Scattered.faults(self) -> List<Fault> {
  var faults = List<Fault>()
  for leaf in [tree_size / 2 + 1, tree_size - 1] {
    from = @indexes[leaf]
    for ancestor in [0, (leaf - 1) / @width, leaf] {
      faults.push(Fault {
        leaf,
        target: @indexes[ancestor],
        refusal: :cycle(from, @indexes[ancestor]),
      })
    }

    // A shared leaf leaves room in the array for all that a reader finds, unlike a cycle.
    other = tree_size / 2 + 2
    faults.push(Fault {
      leaf,
      target: @indexes[other],
      refusal: :shared_child(@indexes[other], @indexes[(other - 1) / @width], from),
    })
  }

  leaf = tree_size - 2
  for target in [-1, array_size, 0xffff_ffff, (1 << 32) + @indexes[tree_size]] {
    faults.push(Fault { leaf, target, refusal: :link_out_of_range(@indexes[leaf], target) })
  }

  faults
}

fn check_refused<T: Node + Copy + Equal>(before: [T], root: Int, refusal: NotATree) {
  var nodes = before.list()
  {
    _ = treelayout.rearrange(edit nodes, root, lines, [root])
    panic("accepted, although {refusal}")
  } catch NotATree(fault) {
    if fault != refusal { panic("{fault}, but the fault is that {refusal}") }
  }

  if nodes[..] != before { panic("the array changed, although {refusal}") }
}

fn check_accepted<T: Node + Copy>(
  scattered: Scattered,
  before: [T],
  order: Order,
  item_of: fn(T) -> Item,
) {
  var nodes = before.list()
  report = treelayout.rearrange(edit nodes, scattered.indexes[0], lines, [], order)
  if item_of(nodes[report.root]).id != 0 { panic("the root is wrong") }
  for index, item in scattered.items {
    if item.id >= tree_size and report.new_index(index) != index { panic("an outsider moved") }
    links = item.links.map(link => link.map(to => if 0 <= to < array_size {
      Int(report.new_index(to))
    } else {
      to
    }))

    if item_of(nodes[report.new_index(index)]) != (Item { id: item.id, links }) {
      panic("node {item.id} has changed")
    }
  }
}

fn main() {
  visits = List.filled_by(array_size, index => u64(index % 100))
  for width in [2, 4, 5] {
    scattered = Scattered.new(width)
    root = scattered.indexes[0]
    var items = copy scattered.items, wrapped = unshared.wrap(items)
    for order in [Order.van_emde_boas, :by_traffic(visits)] {
      check_accepted(scattered, items, order, item => item)
      check_accepted(scattered, wrapped, order, wrapper => wrapper.node)
    }

    for fault in scattered.faults() {
      index = scattered.indexes[fault.leaf]
      items[index].links[1] = fault.target
      wrapped[index].node.links[1] = fault.target
      check_refused(items, root, fault.refusal)
      check_refused(wrapped, root, fault.refusal)
      items[index].links[1] = none
      wrapped[index].node.links[1] = none
    }
  }
}
