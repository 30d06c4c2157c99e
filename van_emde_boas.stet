// Orders a tree by cutting it at half its height. The top comes first, and then each subtree that
// hangs from it, from left to right. Each of those pieces is ordered in the same way, so at any
// block size there are pieces of about that size.
import parallel
import ./grove { Grove }
import ./shape { Shape }
import ./work { Grain }

// Returns the tree's indexes in their new order.
pub fn order(shape: Shape, grain: Grain) -> List<u32> {
  var indexes = List.filled(shape.size(), u32(0))
  whole = Grove.of(shape, 0, 1)
  if whole.size <= grain {
    lay_out(shape, whole, edit indexes, grain.ceil_div(16))
    return indexes
  }

  var jobs = List<Grove>(), bounds: List<Int> = [0], waiting: List<Grove> = [whole]
  while waiting.pop() is some(grove) {
    if grove.size <= 2 * grain {
      bounds.push(bounds[jobs.size] + grove.size)
      jobs.push(grove)
    } else {
      (first, second) = split(shape, grove)
      waiting.extend([second, first])
    }
  }

  parallel.parts(
    edit indexes,
    bounds,
    (job, edit part) => lay_out(shape, jobs[job], edit part, grain.ceil_div(16)),
  )
  indexes
}

// Returns two groves that follow each other in the order, and make up one of several nodes.
fn split(shape: Shape, grove: Grove) -> (Grove, Grove) {
  if grove.halves(shape) is some(halves) { return halves }

  upper_levels = grove.levels / 2
  var start = grove.start, end = grove.end
  for _ in 0..upper_levels {
    (start, end) = (shape.child_starts[start], shape.child_starts[end])
  }

  (
    Grove.of(shape, grove.start, grove.end, upper_levels),
    Grove.of(shape, start, end, grove.levels - upper_levels),
  )
}

// Each call halves the grove's levels or its width, so the recursion is shallow.
fn lay_out(shape: Shape, grove: Grove, edit indexes: [u32], small_size: Size) {
  if grove.size <= small_size { return lay_out_small(shape, grove, edit indexes) }

  (first, second) = split(shape, grove)
  lay_out(shape, first, edit indexes[..first.size], small_size)
  lay_out(shape, second, edit indexes[first.size..], small_size)
}

// Cutting down to single nodes would mispredict a branch or two for each, so this uses flat passes.
//
// Just one cut parts a node from its parent, and the top of the piece that was cut is the node's
// owner. In the order, each node is followed by those that it owns, in order of rank, and each of
// them by its own in turn.
simd fn lay_out_small(shape: Shape, grove: Grove, edit indexes: [u32]) {
  grove.each_level(shape, (_, low, high) => {
    work.prefetch_all(shape.child_starts[low..high], 16)
    work.prefetch_all(shape.indexes[low..high], 16)
  })

  owners = find_owners(grove.parents(shape), grove.levels)

  // How many nodes each one owns, directly or not, and how far it is from the end of its owner's.
  var owned = List.filled(owners.size, u32(0)), ends = List.filled(owners.size, u32(0))
  for node in reverse 1..owners.size {
    distance = owned[owners[node]] + owned[node] + 1
    owned[owners[node]] = distance
    ends[node] = distance
  }

  // Those distances now give way to the ends themselves.
  ends[0] = grove.size
  grove.each_level(shape, (first, low, high) => {
    for at, index in shape.indexes[low..high] {
      node = first + at
      place = ends[owners[node]] - ends[node]
      ends[node] = place + 1 + owned[node]
      indexes[place] = index
    }
  })
}

// The number of levels in each node's subtree, which is 1 for a leaf.
inline fn heights_of(parents: [u32]) -> List<u32> {
  var heights = List.filled(parents.size, u32(1)), latest: u32 = 0, tallest: u32 = 0
  for node, parent in reverse parents {
    tallest = max(if parent == latest { tallest } else { 0 }, heights[node])
    heights[parent] = tallest + 1
    latest = parent
  }

  heights
}

// A node is the top of a largest piece, of that piece's upper half, and so on. A cut is written as
// its owner times this, plus how many times the owner's piece had been halved before it.
const cuts_per_owner = 32

inline fn find_owners(take parents: List<u32>, most_levels: u32) -> List<u32> {
  // For each node, the levels in its largest piece, the cut just under that piece, and the cut just
  // under the node. The tops hang from a node 0, as its lower half.
  var levels = heights_of(parents)
  var under_piece = List.filled(parents.size, u32(0))
  var under_node = List.filled(parents.size, u32(0))
  levels[0] = 2 * most_levels

  for node in 1..parents.size {
    above = under_node[parents[node]]
    (owner, halvings) = (above / cuts_per_owner, above % cuts_per_owner)
    whole = levels[owner] >> halvings
    own = min(levels[node], whole - whole / 2)
    under_owner = under_piece[owner]
    below = if halvings == 0 { under_owner } else { above - 1 }
    first_cut = node * cuts_per_owner + own.bit_width() - 2

    levels[node] = own
    under_piece[node] = below
    under_node[node] = u32(if own > 1 { first_cut } else { Int(below) })
    parents[node] = owner
  }

  parents
}
