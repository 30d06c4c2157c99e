// How busy each subtree is.
import sorted/numbers
import ./shape { Shape }
import ./work { Grain, prefetch_distance }

// A subtree's traffic in the high half, and its size in the low half. So a larger weight is busier,
// and where counts don't tell two subtrees apart, the larger one is taken to be.
pub type Weight = u64

pub inline fn traffic_of(weight: Weight) -> u32 { u32(weight >> 32) }
pub inline fn size_of(weight: Weight) -> u32 { u32(weight & 0xffff_ffff) }
inline fn weight_of(traffic: u32, size: u32) -> Weight { (u64(traffic) << 32) | size }

// Returns the weight of each rank. A node is at least as busy as its children together, so it's
// enough to count visits at leaves, and a child always weighs less than its parent.
pub fn weigh(shape: Shape, visits: [u64], grain: Grain) -> List<Weight> {
  weigh_exactly(shape, visits, grain) catch _ { weigh_as_floats(shape, visits) }
}

// Some subtree's traffic doesn't fit in 32 bits.
data HeavyTraffic {}

fn weigh_exactly(shape: Shape, visits: [u64], grain: Grain) -> List<Weight> fails HeavyTraffic {
  var weights = List.filled(shape.size(), u64(0))
  work.each_chunk(edit weights, 4 * grain, (start, edit chunk) => {
    fetch_visits(edit chunk, shape.indexes[start..], visits)
  })

  // Each round takes the ranks whose children have all been weighed.
  var end = shape.size()
  while end > 0 {
    start = shape.ranks_up_to_parent(u32(end - 1), end)
    weigh_round(edit weights[..end], edit weights[end..], start, shape, grain.ceil_div(16))
    end = start
  }

  weights
}

fn fetch_visits(edit counts: [u64], indexes: [u32], visits: [u64]) {
  for at in 0..counts.size {
    if indexes.get(at + prefetch_distance) is some(later) { visits.prefetch(later) }
    counts[at] = visits[indexes[at]]
  }
}

fn weigh_round(edit upper: [u64], edit lower: [Weight], start: Size, shape: Shape, share: Size)
    fails HeavyTraffic {
  end = upper.size
  work.each_chunk(edit upper[start..], share, (at, edit chunk) => {
    starts = shape.child_starts[start + at..][..chunk.size + 1]
    add_children(edit chunk, starts, lower[starts[0] - end..starts[chunk.size] - end])
  })
}

// Turns visit counts into weights. Running totals save a loop over each node's children, whose
// length would be hard to predict. No child is below another, so they add up to no more than the
// root's weight.
fn add_children(edit entries: [u64], starts: [u32], children: [Weight]) fails HeavyTraffic {
  require starts.size == entries.size + 1

  var totals = List.filled(children.size + 1, u64(0)), total: u64 = 0
  for at, child in children {
    total = total.checked_add(child) else fail HeavyTraffic {}
    totals[at + 1] = total
  }

  var earlier: u64 = 0
  for at in 0..entries.size {
    own = u32.of(entries[at]) else fail HeavyTraffic {}
    through = totals[starts[at + 1] - starts[0]]
    below = through - earlier
    entries[at] = weight_of(max(own, traffic_of(below)), size_of(below) + 1)
    earlier = through
  }
}

// As floats, the sums can't overflow. Traffic is only compared, so each amount that's too large for
// a weight is then replaced by its place among those amounts.
fn weigh_as_floats(shape: Shape, visits: [u64]) -> List<Weight> {
  var amounts = shape.indexes.map(index => F64(visits[index]))
  var weights = List.filled(shape.size(), u64(1))
  for rank in reverse 0..shape.size() {
    var below = 0.0
    for child in shape.child_starts[rank]..shape.child_starts[rank + 1] {
      below += amounts[child]
      weights[rank] += weights[child]
    }

    amounts[rank] = max(amounts[rank], below)
  }

  first_large = Int(u32.max_value()) - shape.size()
  var large = amounts.filter(amount => amount >= F64(first_large))
  numbers.sort_floats(edit large)
  large.dedup()
  weights.parallel_each((rank, edit weight) => {
    amount = amounts[rank]
    traffic = amount.to_int(0, first_large)
      else (first_large + large.partition_point(other => other < amount))
    weight = weight_of(u32(traffic), size_of(weight))
  })

  weights
}
