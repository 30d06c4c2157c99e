// Moves nodes to new indexes in their own array, and repairs the links between them.
import masks
import parallel
import ./faults { Node }
import ./strays
import ./work { Grain, prefetch_distance }

// Moves the node at each index to `new_indexes[index]`. No two may go to the same place.
pub fn move_nodes<T: Node>(edit nodes: [T], new_indexes: [u32], grain: Grain) {
  require new_indexes.size == nodes.size

  nodes.parallel_chunks(grain, (_, edit chunk) => relink(edit chunk, new_indexes))
  permute(edit nodes, new_indexes, grain)
}

data Link { position: Size, node: u32, child: u32 }

const batch_size = 256

// Whether a link is empty is hard to predict, so this lists the others without a branch, and then
// rewrites them a batch at a time.
fn relink<T: Node>(edit nodes: [T], new_indexes: [u32]) {
  var batch = [Link { position: 0, node: 0, child: 0 }; batch_size], count = 0
  for node in 0..nodes.size {
    for position in 0..nodes[node].link_count() {
      // A node outside the tree may hold junk. That led nowhere before, and still does.
      link = nodes[node].link(position) else -1
      child = u32(min(u64.wrap(link), u64(new_indexes.size)))
      new_indexes.prefetch(child)
      batch[count] = Link { position, node: u32(node), child }
      count += Int(child < new_indexes.size)
      if count == batch_size {
        rewrite(edit nodes, batch, new_indexes)
        count = 0
      }
    }
  }

  rewrite(edit nodes, batch[..count], new_indexes)
}

inline fn rewrite<T: Node>(edit nodes: [T], links: [Link], new_indexes: [u32]) {
  for link in links {
    new_child = new_indexes[link.child]
    if new_child != link.child { nodes[link.node].set_link(link.position, new_child) }
  }
}

// Moves the item at each index to `new_indexes[index]`, by swaps alone.
pub fn permute<T>(edit items: [T], new_indexes: [u32], grain: Grain) {
  require new_indexes.size == items.size
  tested claim every index, home in new_indexes {
    home < items.size and identical(items[home], (old items)[index])
  }

  var homes = work.filled_by(items.size, grain, index => new_indexes[index])
  settle_in_parts(edit items, edit homes, 0, work.part_count(items.size, grain))
}

// A core can only swap within its own part of a list, so this first gets each item into the right
// half. The items start at the index `first`, and their homes are a permutation of their indexes.
fn settle_in_parts<T>(edit items: [T], edit homes: [u32], first: Int, parts: Size) {
  if parts <= 1 { return settle(edit items, edit homes, first) }

  half = items.size / 2
  settle_halves(
    edit items[..half],
    edit homes[..half],
    edit items[half..],
    edit homes[half..],
    first,
    parts,
  )
}

fn settle_halves<T>(
  edit low_items: [T],
  edit low_homes: [u32],
  edit high_items: [T],
  edit high_homes: [u32],
  first: Int,
  parts: Size,
) {
  middle = u32(first + low_items.size)
  strays.exchange(edit low_items, edit low_homes, edit high_items, edit high_homes, middle, parts)
  _ = parallel.both_complete(
    () => settle_in_parts(edit low_items, edit low_homes, first, parts / 2),
    () => settle_in_parts(edit high_items, edit high_homes, middle, parts / 2),
  )
}

// Following one cycle to its end would wait for one cache miss after another. So several hands
// take turns, and each sends home whatever is at its place, until the right item arrives there.
fn settle<T>(edit items: [T], edit homes: [u32], first: Int) {
  require homes.size == items.size, 0 <= first <= 1 << 32

  var hands = [Size(0); prefetch_distance], count: Size = min(items.size, hands.size)
  for hand in 0..count { hands[hand] = hand }

  var next: Size = count
  while count > 0 {
    for hand in reverse 0..count {
      place = hands[hand]
      home = homes[place] - first
      if home != place {
        displaced = homes[home]
        if displaced == homes[place] { panic("no two items have the same new index") }
        items.prefetch(displaced - first)
        homes.prefetch(displaced - first)
        homes.swap(place, home)
        items.swap(place, home)
        continue
      }

      next = first_away(homes, first, next)
      if next < items.size {
        hands[hand] = next
        next += 1
      } else {
        count -= 1
        hands[hand] = hands[count]
      }
    }
  }
}

// The first place from `start` on whose item isn't at home, or the end of the list.
simd fn first_away(homes: [u32], first: Int, start: Size) -> Size {
  require 0 <= first <= 1 << 32

  var place = start
  while place + 32 <= homes.size {
    row = homes[place..place + 32]
    index = u32(first + place)
    away = masks.bitmask_x32(lane => row[lane] != index +% u32(lane))
    if away != 0 { return place + away.trailing_zeros() }
    place += 32
  }

  while place < homes.size and homes[place] == first + place { place += 1 }
  place
}
