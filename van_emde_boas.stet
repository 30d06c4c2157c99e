// Orders a tree by cutting it at half its height. The top comes first, and then each subtree that
// hangs from it, from left to right. Each of those pieces is ordered in the same way, so at any
// block size there are pieces of about that size.
import parallel
import ./grove { Grove }
import ./shape { Shape }
import ./work { Grain }

// Returns the indexes in their new order, one tree after another.
pub fn order(shape: Shape, grain: Grain) -> List<u32> {
  var indexes = List.filled(shape.size(), u32(0))
  whole = Grove.of(shape, 0, shape.tree_count())
  small_size = grain.ceil_div(16)
  if whole.size <= small_size {
    lay_out_small(shape, whole, edit indexes)
    return indexes
  }

  jobs = cut_up(shape, whole, 2 * grain)
  parallel.parts(edit indexes, jobs.bounds, (job, edit part) => {
    Cuts { groves, bounds } = cut_up(shape, jobs.groves[job], small_size)
    for at, grove in groves {
      lay_out_small(shape, grove, edit part[bounds[at]..bounds[at + 1]])
    }
  })

  indexes
}

// Groves that follow each other in the order, with the place where each starts, and then the end.
data Cuts { groves: List<Grove> = [], bounds: List<Int> = [0] }

fn cut_up(shape: Shape, whole: Grove, most_nodes: Size) -> Cuts {
  var cuts = Cuts {}, waiting: List<Grove> = [whole]
  while waiting.pop() is some(grove) {
    if grove.size <= most_nodes {
      cuts.bounds.push(cuts.bounds[cuts.groves.size] + grove.size)
      cuts.groves.push(grove)
    } else {
      (first, second) = split(shape, grove)
      waiting.extend([second, first])
    }
  }

  cuts
}

// Returns two groves that follow each other in the order, and make up one of several nodes.
fn split(shape: Shape, grove: Grove) -> (Grove, Grove) {
  if grove.halves(shape) is some(halves) { return halves }

  upper_levels = grove.levels / 2
  var start = grove.start, end = grove.end
  for _ in 0..upper_levels {
    (start, end) = (shape.child_starts[start], shape.child_starts[end])
  }

  (
    Grove.of(shape, grove.start, grove.end, upper_levels),
    Grove.of(shape, start, end, grove.levels - upper_levels),
  )
}

// Cutting down to single nodes would mispredict a branch or two for each, so this uses flat passes.
//
// Just one cut parts a node from its parent, and the top of the piece that was cut is the node's
// owner. In the order, each node is followed by those that it owns, in order of rank, and each of
// them by its own in turn.
simd fn lay_out_small(shape: Shape, grove: Grove, edit indexes: [u32]) {
  grove.each_level(shape, (_, low, high) => {
    work.prefetch_all(shape.child_starts[low..high], 16)
    work.prefetch_all(shape.indexes[low..high], 16)
  })

  owners = find_owners(grove.parents(shape), grove.levels)

  // How many nodes each one owns, directly or not, and how far it is from the end of its owner's.
  var owned = List.filled(owners.size, u32(0)), ends = List.filled(owners.size, u32(0))
  for node in reverse 1..owners.size {
    distance = owned[owners[node]] + owned[node] + 1
    owned[owners[node]] = distance
    ends[node] = distance
  }

  // Those distances now give way to the ends themselves.
  ends[0] = grove.size
  grove.each_level(shape, (first, low, high) => {
    for at, index in shape.indexes[low..high] {
      node = first + at
      place = ends[owners[node]] - ends[node]
      ends[node] = place + 1 + owned[node]
      indexes[place] = index
    }
  })
}

// The number of levels in each node's subtree, which is 1 for a leaf.
inline fn heights_of(parents: [u32]) -> List<u32> {
  var heights = List.filled(parents.size, u32(1)), latest: u32 = 0, tallest: u32 = 0
  for node, parent in reverse parents {
    tallest = max(if parent == latest { tallest } else { 0 }, heights[node])
    heights[parent] = tallest + 1
    latest = parent
  }

  heights
}

// A node is the top of a largest piece, of that piece's upper half, and so on. A cut is written as
// its owner times this, plus how many times the owner's piece had been halved before it.
const cuts_per_owner = 32

inline fn find_owners(take parents: List<u32>, most_levels: u32) -> List<u32> {
  // For each node, the levels in its largest piece, the cut just under that piece, and the cut just
  // under the node. The tops hang from a node 0, as its lower half.
  var levels = heights_of(parents)
  var under_piece = List.filled(parents.size, u32(0))
  var under_node = List.filled(parents.size, u32(0))
  levels[0] = 2 * most_levels

  for node in 1..parents.size {
    above = under_node[parents[node]]
    (owner, halvings) = (above / cuts_per_owner, above % cuts_per_owner)
    whole = levels[owner] >> halvings
    own = min(levels[node], whole - whole / 2)
    under_owner = under_piece[owner]
    below = if halvings == 0 { under_owner } else { above - 1 }
    first_cut = node * cuts_per_owner + own.bit_width() - 2

    levels[node] = own
    under_piece[node] = below
    under_node[node] = u32(if own > 1 { first_cut } else { Int(below) })
    parents[node] = owner
  }

  parents
}
