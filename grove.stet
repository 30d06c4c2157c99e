// A part of the tree that can be worked on by itself, in a core's own cache.
import ./shape { Shape }

// The first `levels` levels of the subtrees at the ranks start..end, which have `size` nodes.
pub data Grove { start: u32, end: u32, levels: u32, size: u32 }

// It has fewer levels than `most_levels` if the subtrees do.
pub fn Grove.of(shape: Shape, start: u32, end: u32, most_levels: u32 = 0xffff_ffff) -> Grove {
  var grove = Grove { start, end, levels: 0, size: 0 }, low = start, high = end
  while low < high and grove.levels < most_levels {
    grove.levels += 1
    grove.size += high - low
    (low, high) = (shape.child_starts[low], shape.child_starts[high])
  }

  grove
}

// Its left and right subtrees, or none if it only has one.
pub fn Grove.halves(self, shape: Shape) -> (Grove, Grove)? {
  if @end - @start < 2 { return none }
  middle = @start + (@end - @start) / 2
  (Grove.of(shape, @start, middle, @levels), Grove.of(shape, middle, @end, @levels))
}

// A grove numbers its nodes from 1, in breadth-first order. For each level, this calls `visit` with
// its first node's number, and the start and end of its ranks.
pub inline fn Grove.each_level(self, shape: Shape, visit: fn(Size, u32, u32)) {
  var number: Size = 1, low = @start, high = @end
  for _ in 0..@levels {
    visit(number, low, high)
    number += high - low
    (low, high) = (shape.child_starts[low], shape.child_starts[high])
  }
}

// Returns the number of each node's parent, which is 0 for those at the top.
pub fn Grove.parents(self, shape: Shape) -> List<u32> {
  // Each node marks where its children start. A leaf's mark is overwritten by the next parent's.
  spare = Int(@size) + 1
  var parents = List.filled(spare + 1, u32(0))
  @each_level(shape, (number, low, high) => {
    starts = shape.child_starts[low..high]
    shift = number + starts.size - starts[0]
    for at, start in starts { parents[min(start + shift, spare)] = u32(number + at) }
  })

  parents.truncate(spare)
  var latest: u32 = 0
  for edit parent in parents {
    latest = max(latest, parent)
    parent = latest
  }

  parents
}
