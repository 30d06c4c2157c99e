// Each lookup's end is found once. The measure of that is what the lookups would pay for their
// paths, whatever each rank costs.
part of sample

spec fn are_levels(shape: Shape, groves: [Grove]) -> Bool {
  every region in groves { is_level(shape, region.start, region.end) }
}

spec fn price_of_all(shape: Shape, prices: Prices, groves: [Grove]) -> Int {
  groves.sum(region => region.price(shape, prices))
}

proof fn a_cut_covers_the_tree(shape: Shape, depth: Int, start: Int, end: Int) {
  require shape.is_sound(),
    depth >= 0,
    has_descended(shape, 0, shape.tree_count(), depth, start, end)
  claim every prices: Prices {
    price_of(shape, prices, 0, shape.tree_count(), 0xffff_ffff) == prices.below(shape.size())
  } by {
    grove.levels_cover_the_rest(shape, prices, 0, 0xffff_ffff)
  }

  claim every prices: Prices {
    price_of(shape, prices, 0, shape.tree_count(), depth)
        + price_of(shape, prices, start, end, 0xffff_ffff)
      == prices.below(shape.size())
  } by {
    grove.levels_add_up(shape, prices, 0, shape.tree_count(), depth, 0xffff_ffff)
    grove.levels_cover_the_rest(shape, prices, 0, depth + 0xffff_ffff)
  }
}

spec fn count_in(indexes: IndexSet, counts: [u32], index: Int) -> Int {
  if is_set(indexes.words, index) { counts.get(set_below(indexes.words, index)) else 0 } else { 0 }
}

// How many lookups end at an index.
spec fn Ends.count_at(self, index: Int) -> Int { count_in(@indexes, @counts, index) }

// What the lookups that end at each rank pay between them.
spec fn Ends.takings(self, shape: Shape, prices: Prices) -> Prices {
  opaque

  claim every rank, index in shape.indexes {
    result.at(rank) == @count_at(index) * shape.fare(prices, rank)
  }

  Prices {
    by_rank: range_list(0, shape.size())
      .map(rank => @count_at(shape.indexes[rank]) * shape.fare(prices, rank)),
  }
}

// What's paid by the lookups that some empty children stand for.
spec fn fares(shape: Shape, prices: Prices, ends: [Draft]) -> Int {
  ends.sum(end => end.passes * shape.fare(prices, end.parent - 1))
}

spec fn rise_to(ends: [Draft], limit: Int) -> Bool {
  every at, end in ends {
    0 < end.parent <= limit
      and end.size == 0
      and every earlier in 0..at { ends[earlier].parent < end.parent }
  }
}

spec fn are_ends(shape: Shape, ends: [Draft]) -> Bool {
  every at, end in ends {
    0 < end.parent <= shape.size()
      and end.size == 0
      and every earlier in 0..at { ends[earlier].parent > end.parent }
  }
}

spec fn has_found(
  shape: Shape,
  ends: Ends,
  before: [Draft],
  after: [Draft],
  start: Int,
  end: Int,
) -> Bool {
  rise_to(after, end) and every prices: Prices {
    takings = ends.takings(shape, prices)
    fares(shape, prices, after)
      == fares(shape, prices, before) + takings.below(end) - takings.below(start)
  }
}

// The positions of those of the first `count` indexes where lookups end.
spec fn hits(ends: Ends, indexes: [u32], count: Int) -> [Int] {
  require 0 <= count <= indexes.size
  claim every at, hit in result {
    0 <= hit < count
      and is_set(ends.indexes.words, indexes[hit])
      and every earlier in 0..at { result[earlier] < hit }
  }

  if count == 0 { return [] }
  hits(ends, indexes, count - 1)
    + if is_set(ends.indexes.words, indexes[count - 1]) { [count - 1] } else { [] }
}

spec fn price_at(prices: Prices, start: Int, positions: [Int]) -> Int {
  last = positions.last() else return 0
  price_at(prices, start, positions[..positions.size - 1]) + prices.at(start + last)
}

proof fn only_hits_pay(shape: Shape, ends: Ends, prices: Prices, start: Int, end: Int, count: Int) {
  require 0 <= start <= start + count <= end <= shape.size()

  spec takings = ends.takings(shape, prices)
  claim price_at(takings, start, hits(ends, shape.indexes[start..end], count))
    == takings.below(start + count) - takings.below(start)

  decreases count

  if count > 0 { only_hits_pay(shape, ends, prices, start, end, count - 1) }
}
