// How busy each subtree is.
import parallel
import sorted/numbers
import ./index_set { IndexSet, Numbering }
import ./shape { Shape }
import ./work { Grain }

// A subtree's traffic in the high half, and its size in the low half. So a larger weight is busier,
// and where counts don't tell two subtrees apart, the larger one is taken to be.
pub type Weight = u64

pub inline fn traffic_of(weight: Weight) -> u32 { u32(weight >> 32) }
pub inline fn size_of(weight: Weight) -> u32 { u32(weight & 0xffff_ffff) }
inline fn weight_of(traffic: u32, size: u32) -> Weight { (u64(traffic) << 32) | size }

// Nearly all weights are light, and fit in 32 bits with 16 for each half. This stands for the
// others.
const heavy_mark: u32 = 0

pub inline fn is_light(weight: Weight) -> Bool { weight & 0xffff_0000_ffff_0000 == 0 }
inline fn shorten(light: Weight) -> u32 { u32((light >> 16) | (light & 0xffff)) }
inline fn lengthen(short: u32) -> Weight { weight_of(short >> 16, short & 0xffff) }

pub type Weights {
  // The weight of each rank, if it's light.
  pub readonly short: List<u32>,
  heavy_ranks: IndexSet,
  numbering: Numbering,
  heavy: List<Weight>,
}

pub inline fn Weights.at(self, rank: u32) -> Weight {
  if @short[rank] != heavy_mark { lengthen(@short[rank]) } else { @heavy_at(rank) }
}

fn Weights.heavy_at(self, rank: u32) -> Weight {
  @heavy[@numbering.count_below(@heavy_ranks, rank)]
}

// Returns a list whose memory can be used again.
pub fn Weights.recycle(take self) -> List<u32> { take @short }

// Heavy weights and their ranks, highest rank first.
data Heavy { ranks: List<u32> = [], weights: List<Weight> = [] }

// A node is at least as busy as its children together, so it's enough to count visits at leaves,
// and a child always weighs less than its parent.
pub fn Weights.of(shape: Shape, visits: [u64], grain: Grain) -> Weights {
  var short = work.zeros(shape.size(), grain)
  var heavy = weigh_exactly(shape, visits, grain, edit short) catch _ {
    weigh_as_floats(shape, visits, edit short)
  }

  heavy.weights.reverse()
  heavy_ranks = IndexSet.of(heavy.ranks, Int(heavy.ranks.first() else 0) + 1)
  Weights { short, numbering: heavy_ranks.numbering(), heavy_ranks, heavy: take heavy.weights }
}

// Returns what stands for a weight in the list of short ones.
inline fn Heavy.record(edit self, rank: Int, weight: Weight) -> u32 {
  if is_light(weight) { return shorten(weight) }
  @add(u32(rank), weight)
  heavy_mark
}

fn Heavy.add(edit self, rank: u32, weight: Weight) {
  @ranks.push(rank)
  @weights.push(weight)
}

// Some subtree's traffic doesn't fit in 32 bits.
data TooMuchTraffic {}

// Each round takes the ranks whose children have all been weighed.
fn weigh_exactly(shape: Shape, visits: [u64], grain: Grain, edit short: [u32]) -> Heavy
    fails TooMuchTraffic {
  var heavy = Heavy {}, end = shape.size()
  while end > 0 {
    start = shape.ranks_up_to_parent(u32(end - 1), end)
    weigh_round(
      shape,
      visits,
      start,
      grain.ceil_div(16),
      edit short[..end],
      edit short[end..],
      edit heavy,
    )
    end = start
  }

  heavy
}

// Weighs the ranks in `upper` from `start` on. Those after it are in `lower`.
fn weigh_round(
  shape: Shape,
  visits: [u64],
  start: Size,
  share: Size,
  edit upper: [u32],
  edit lower: [u32],
  edit heavy: Heavy,
) fails TooMuchTraffic {
  edit round = upper[start..]
  if round.size <= share {
    totals = running_totals(shape, start, start + round.size, lower, heavy)
    return weigh_run(shape, visits, start, totals, edit round, edit heavy)
  }

  var found = List.filled(round.size.ceil_div(share), Heavy {})
  parallel.each_index(found.size, k => {
    edit run = round.chunk_up_to(k, share)
    first = start + k * share
    totals = running_totals(shape, first, first + run.size, lower, heavy)
    weigh_run(shape, visits, first, totals, edit run, edit found[k])
  })

  for more in reverse found {
    heavy.ranks.extend(more.ranks)
    heavy.weights.extend(more.weights)
  }
}

// Adds up the weights of the children of the ranks start..end, and lists the total before each and
// after the last. That saves a loop over each node's children, whose length would be hard to
// predict. No child is below another, so they add up to no more than the root's weight.
fn running_totals(shape: Shape, start: Int, end: Int, lower: [u32], heavy: Heavy) -> List<u64>
    fails TooMuchTraffic {
  first = shape.child_starts[start]
  children = lower[first - (shape.size() - lower.size)..][..shape.child_starts[end] - first]
  var heavy_left = heavy.ranks.size
  if heavy.ranks.last() is some(lowest) and lowest < first {
    heavy_left = heavy.ranks.partition_point(rank => rank >= first)
  }

  var totals = List.filled(children.size + 1, u64(0)), total: u64 = 0
  for at, child in children {
    var weight = lengthen(child)
    if child == heavy_mark {
      heavy_left -= 1
      weight = heavy.weights[heavy_left]
    }

    total = total.checked_add(weight) else fail TooMuchTraffic {}
    totals[at + 1] = total
  }

  totals
}

fn weigh_run(
  shape: Shape,
  visits: [u64],
  first: Int,
  totals: [u64],
  edit short: [u32],
  edit heavy: Heavy,
) fails TooMuchTraffic {
  starts = shape.child_starts[first..][..short.size]
  indexes = shape.indexes[first..][..short.size]
  work.each_ahead(
    indexes.size,
    at => visits.prefetch(indexes[at]),
    at => {
      short[at] = u32.of(visits[indexes[at]]) else fail TooMuchTraffic {}
    },
  )

  var later = totals[totals.size - 1]
  for at in reverse 0..short.size {
    earlier = totals[Int(starts[at]) - starts[0]]
    below = later - earlier
    later = earlier
    short[at] =
      heavy.record(first + at, weight_of(max(short[at], traffic_of(below)), size_of(below) + 1))
  }
}

// As floats, the sums can't overflow. Traffic is only compared, so each amount that's too large for
// a weight is then replaced by its place among those amounts.
fn weigh_as_floats(shape: Shape, visits: [u64], edit short: [u32]) -> Heavy {
  var amounts = shape.indexes.map(index => F64(visits[index]))
  edit sizes = short[..]
  for rank in reverse 0..shape.size() {
    var below = 0.0, size: u32 = 1
    for child in shape.child_starts[rank]..shape.child_starts[rank + 1] {
      below += amounts[child]
      size += sizes[child]
    }

    amounts[rank] = max(amounts[rank], below)
    sizes[rank] = size
  }

  first_large = Int(u32.max_value()) - shape.size()
  var large = amounts.filter(amount => amount >= F64(first_large)), heavy = Heavy {}
  numbers.sort_floats(edit large)
  large.dedup()
  traffic = parallel.map(amounts, amount => {
    u32(
      amount.to_int(0, first_large)
        else (first_large + large.partition_point(other => other < amount))
    )
  })

  for rank in reverse 0..shape.size() {
    short[rank] = heavy.record(rank, weight_of(traffic[rank], short[rank]))
  }

  heavy
}
