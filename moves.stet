// Moves nodes to new indexes in their own array, and repairs the links between them.
import ./shape { Node, prefetch_distance }

// Moves the node at each index to `new_indexes[index]`. No two may go to the same place.
pub fn move_nodes<T: Node>(edit nodes: [T], new_indexes: [u32]) {
  require new_indexes.size == nodes.size

  for edit node in nodes { relink(edit node, new_indexes) }
  permute(edit nodes, new_indexes)
}

fn relink<T: Node>(edit node: T, new_indexes: [u32]) {
  for position in 0..node.link_count() {
    child = node.link(position) else continue

    // A node outside the tree may hold junk. That led nowhere before, and still does.
    new_child = new_indexes.get(child) else continue
    if new_child != child { node.set_link(position, new_child) }
  }
}

// Moves the item at each index to `new_indexes[index]`, by swaps alone.
//
// Following each cycle to its end would wait for one cache miss after another. This sends each
// item home, and leaves the one that it displaces for the next sweep, so the misses overlap. A
// sweep settles at least half of what's left.
pub fn permute<T>(edit items: [T], new_indexes: [u32]) {
  require new_indexes.size == items.size
  claim every index, home in new_indexes {
    home < items.size and identical(items[home], (old items)[index])
  }

  // Where each of the original items is now.
  spec var places = range_list(0, items.size)
  var homes = new_indexes.list(), unsettled = List.filled_by(items.size, index => u32(index))
  while not unsettled.is_empty() {
    invariant places.size == items.size and homes.size == items.size

    var left = 0
    for at in 0..unsettled.size {
      invariant every origin, place in places {
        0 <= place < items.size
          and homes[place] == new_indexes[origin]
          and identical(items[place], (old items)[origin])
      }

      invariant 0 <= left <= at
      invariant every place, home in homes {
        home == place
          or any k in 0..unsettled.size { (k < left or k >= at) and unsettled[k] == place }
      }

      if unsettled.get(at + prefetch_distance) is some(later) {
        items.prefetch(homes[later])
        homes.prefetch(homes[later])
      }

      index = unsettled[at]
      home = homes[index]
      if home == index { continue }
      if homes[home] == home { panic("no two items have the same new index") }
      items.swap(index, home)
      homes.swap(index, home)
      spec places = places.map(place => if place == index {
        Int(home)
      } else if place == home {
        Int(index)
      } else {
        place
      })

      unsettled[left] = index
      left += 1
    }

    unsettled.truncate(left)
  }
}
