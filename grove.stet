// A part of the tree that can be worked on by itself, in a core's own cache.
import ./shape { Prices, Shape }
import ./work { Grain }

// The first `levels` levels of the subtrees at the ranks start..end, which have `size` nodes.
pub data Grove { start: u32, end: u32, levels: u32, size: u32 }

// It has fewer levels than `most_levels` if the subtrees do.
pub fn Grove.of(shape: Shape, start: u32, end: u32, most_levels: u32 = 0xffff_ffff) -> Grove {
  claim result.start == start and result.end == end
  claim not shape.is_sound() or every prices: Prices {
    result.price(shape, prices) == price_of(shape, prices, start, end, most_levels)
  }

  var grove = Grove { start, end, levels: 0, size: 0 }, low = start, high = end
  while low < high and grove.levels < most_levels {
    invariant has_descended(shape, start, end, grove.levels, low, high)

    grove.levels += 1
    grove.size += high - low
    (low, high) = (shape.child_starts[low], shape.child_starts[high])
  }

  proof if shape.is_sound() {
    prove every prices: Prices {
      grove.price(shape, prices) == price_of(shape, prices, start, end, most_levels)
    } by {
      levels_add_up(shape, prices, start, end, grove.levels, most_levels - grove.levels)
    }
  }

  grove
}

// The number of nodes in each tree.
pub fn tree_sizes(shape: Shape, grain: Grain) -> List<u32> {
  var sizes = List.filled(shape.tree_count(), u32(0))
  trees_in_job = max(sizes.size / (shape.size() / grain + 1), 1)
  work.each_chunk(edit sizes, trees_in_job, (first, edit chunk) => {
    for at, edit size in chunk {
      size = Grove.of(shape, u32(first + at), u32(first + at + 1)).size
    }
  })

  sizes
}

// Its left and right subtrees, or none if it only has one.
pub fn Grove.halves(self, shape: Shape) -> (Grove, Grove)? {
  claim if is_level(shape, @start, @end) and result is some((left, right)) {
    is_level(shape, left.start, left.end)
      and is_level(shape, right.start, right.end)
      and every prices: Prices {
        left.price(shape, prices) + right.price(shape, prices) == @price(shape, prices)
      }
  }

  if @end - @start < 2 { return none }
  middle = @start + (@end - @start) / 2
  prove every prices: Prices {
    not is_level(shape, @start, @end)
      or price_of(shape, prices, @start, middle, @levels)
          + price_of(shape, prices, middle, @end, @levels)
        == @price(shape, prices)
  } by {
    halves_add_up(shape, prices, @start, middle, @end, @levels)
  }

  (Grove.of(shape, @start, middle, @levels), Grove.of(shape, middle, @end, @levels))
}

// A grove numbers its nodes from 1, in breadth-first order. For each level, this calls `visit` with
// its first node's number, and the start and end of its ranks.
pub inline fn Grove.each_level(self, shape: Shape, visit: fn(Size, u32, u32)) {
  var number: Size = 1, low = @start, high = @end
  for _ in 0..@levels {
    visit(number, low, high)
    number += high - low
    (low, high) = (shape.child_starts[low], shape.child_starts[high])
  }
}

// Returns the number of each node's parent, which is 0 for those at the top.
pub fn Grove.parents(self, shape: Shape) -> List<u32> {
  // Each node marks where its children start. A leaf's mark is overwritten by the next parent's.
  spare = Int(@size) + 1
  var parents = List.filled(spare + 1, u32(0))
  @each_level(shape, (number, low, high) => {
    starts = shape.child_starts[low..high]
    shift = number + starts.size - starts[0]
    for at, start in starts { parents[min(start + shift, spare)] = u32(number + at) }
  })

  parents.truncate(spare)
  var latest: u32 = 0
  for edit parent in parents {
    latest = max(latest, parent)
    parent = latest
  }

  parents
}

// The claims above are written in terms of these definitions. Two sets of groves have the same
// ranks, each as often, if their prices add up to the same whatever each rank costs.

pub spec fn Grove.price(self, shape: Shape, prices: Prices) -> Int {
  price_of(shape, prices, @start, @end, @levels)
}

pub spec fn price_of(shape: Shape, prices: Prices, start: Int, end: Int, levels: Int) -> Int {
  decreases max(levels, 0)

  if levels <= 0 or not 0 <= start < end <= shape.size() { return 0 }
  prices.below(end)
    - prices.below(start)
    + price_of(shape, prices, shape.child_starts[start], shape.child_starts[end], levels - 1)
}

// None of the ranks start..end is a child of another.
pub spec fn is_level(shape: Shape, start: Int, end: Int) -> Bool {
  shape.is_sound() and 0 <= start <= end <= shape.size() and end <= shape.child_starts[start]
}

// Where the descendants of the ranks from `rank` on start, some levels down.
spec fn descend(shape: Shape, rank: Int, levels: Int) -> Int {
  if levels <= 0 { return rank }
  above = descend(shape, rank, levels - 1)
  if 0 <= above <= shape.size() { shape.child_starts[above] } else { above }
}

pub spec fn has_descended(
  shape: Shape,
  start: Int,
  end: Int,
  levels: Int,
  low: Int,
  high: Int,
) -> Bool {
  low == descend(shape, start, levels) and high == descend(shape, end, levels)
}

pub proof fn levels_add_up(
  shape: Shape,
  prices: Prices,
  start: Int,
  end: Int,
  upper: Int,
  lower: Int,
) {
  require shape.is_sound(), upper >= 0, lower >= 0
  claim price_of(shape, prices, start, end, upper + lower)
    == price_of(shape, prices, start, end, upper)
      + price_of(shape, prices, descend(shape, start, upper), descend(shape, end, upper), lower)
  decreases upper

  if upper > 0 {
    levels_add_up(shape, prices, start, end, upper - 1, lower + 1)
    levels_add_up(shape, prices, start, end, upper - 1, 1)
  }
}

proof fn halves_add_up(
  shape: Shape,
  prices: Prices,
  start: Int,
  middle: Int,
  end: Int,
  levels: Int,
) {
  require shape.is_sound(), 0 <= start <= middle <= end <= shape.size()
  claim price_of(shape, prices, start, middle, levels)
      + price_of(shape, prices, middle, end, levels)
    == price_of(shape, prices, start, end, levels)
  decreases max(levels, 0)

  if levels > 0 {
    starts = shape.child_starts
    halves_add_up(shape, prices, starts[start], starts[middle], starts[end], levels - 1)
  }
}

pub proof fn levels_cover_the_rest(shape: Shape, prices: Prices, start: Int, levels: Int) {
  require shape.is_sound(), 0 <= start <= shape.size(), levels >= shape.size() - start
  claim price_of(shape, prices, start, shape.child_starts[start], levels)
    == prices.below(shape.size()) - prices.below(start)
  decreases levels

  if start < shape.size() {
    levels_cover_the_rest(shape, prices, shape.child_starts[start], levels - 1)
  }
}
