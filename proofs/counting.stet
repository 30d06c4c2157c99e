// The trails count just what the lookups would, if each were run by itself.
part of sample

// What the lookups pay for their paths.
spec fn charge(shape: Shape, prices: Prices, lookups: [Int]) -> Int {
  lookups.sum(end => shape.fare(prices, shape.rank_of(end)))
}

spec fn paid_on(shape: Shape, prices: Prices, trails: [Trail]) -> Int {
  trails.sum(made => paid_at(shape, prices, made.stops))
}

pub spec fn Sample.describes(self, shape: Shape, lookups: [Int]) -> Bool {
  shape.is_sound()
    and (lookups.size > 0 or @trails.is_empty())
    and (every made in @trails { follow_paths(shape, made.stops) })
    and every prices: Prices {
      paid_on(shape, prices, @trails) == charge(shape, prices, lookups)
    }
}

pub spec fn Sample.is_nested(self) -> Bool {
  every made in @trails { are_nested(made.stops) }
}

pub spec fn Sample.fetches(self, blocks: Blocks, moves: [u32]?) -> Int {
  @trails.sum(made => fetches(made.stops, blocks, moves, made.stops.size))
}

// The blocks that the lookups touch, going by the shape's paths.
pub spec fn count_on(shape: Shape, blocks: Blocks, lookups: [Int], moves: [u32]?) -> Int {
  lookups.sum(end => blocks.touched_by(places_to(shape, shape.rank_of(end), moves)))
}

spec fn places_to(shape: Shape, rank: Int, moves: [u32]?) -> [u32] {
  shape.path(rank).map(index => place_of(moves, index))
}

// What's paid by the lookups that end below a rank.
spec fn charge_below(shape: Shape, prices: Prices, lookups: [Int], end: Int) -> Int {
  if not 0 < end <= shape.size() { return 0 }
  charge_below(shape, prices, lookups, end - 1)
    + lookups.count(lookup => lookup == shape.indexes[end - 1]) * shape.fare(prices, end - 1)
}

proof fn one_more_lookup(shape: Shape, prices: Prices, lookups: [Int], next: Int, end: Int) {
  require shape.is_sound(), 0 <= end <= shape.size()
  claim charge_below(shape, prices, [], end) == 0
  claim charge_below(shape, prices, lookups + [next], end)
    == charge_below(shape, prices, lookups, end)
      + if shape.rank_of(next) < end { shape.fare(prices, shape.rank_of(next)) } else { 0 }
  decreases end

  if end > 0 { one_more_lookup(shape, prices, lookups, next, end - 1) }
}

proof fn ranks_pay_for_lookups(shape: Shape, prices: Prices, lookups: [Int]) {
  require shape.is_sound()
  claim charge_below(shape, prices, lookups, shape.size()) == charge(shape, prices, lookups)
  decreases lookups.size

  earlier = lookups[..max(lookups.size - 1, 0)]
  one_more_lookup(shape, prices, earlier, lookups.last() else 0, shape.size())
  if lookups.last() is some(last) { ranks_pay_for_lookups(shape, prices, earlier) }
}

proof fn regions_pay_for_a_batch(
  shape: Shape,
  prices: Prices,
  batch: [Int],
  ends: Ends,
  regions: [Grove],
  trails: [Trail],
) {
  spec takings = ends.takings(shape, prices)

  require every index: u32 {
    ends.count_at(index) == batch.count(lookup => lookup == index)
  }

  require shape.is_sound(), price_of_all(shape, takings, regions) == takings.below(shape.size())
  require trails.size == regions.size,
    every at, region in regions {
      paid_at(shape, prices, trails[at].stops) == region.price(shape, takings)
    }

  claim paid_on(shape, prices, trails) == charge(shape, prices, batch)

  prove every end in 0..shape.size() + 1 {
    takings.below(end) == charge_below(shape, prices, batch, end)
  }

  ranks_pay_for_lookups(shape, prices, batch)
}

// Each rank costs the blocks that it adds to the path above it.
spec fn block_prices(shape: Shape, blocks: Blocks, moves: [u32]?) -> Prices {
  opaque

  claim every rank, index in shape.indexes {
    result.at(rank)
      == blocks.added_by(place_of(moves, index), places_to(shape, shape.parent(rank), moves))
  }

  Prices {
    by_rank: range_list(0, shape.size()).map(
      rank => blocks.added_by(
        place_of(moves, shape.indexes[rank]),
        places_to(shape, shape.parent(rank), moves),
      )
    ),
  }
}

spec fn keeps_nodes_apart(shape: Shape, moves: [u32]?) -> Bool {
  new_indexes = moves else return true
  new_indexes.size == shape.array_size and is_rearrangement(new_indexes)
}

proof fn a_fare_is_a_count(shape: Shape, blocks: Blocks, moves: [u32]?, rank: Int) {
  require shape.is_sound(), keeps_nodes_apart(shape, moves), -1 <= rank < shape.size()
  claim shape.fare(block_prices(shape, blocks, moves), rank)
    == blocks.touched_by(places_to(shape, rank, moves))
  decreases rank + 1

  if rank >= 0 {
    (place, earlier) =
      (place_of(moves, shape.indexes[rank]), places_to(shape, shape.parent(rank), moves))
    a_fare_is_a_count(shape, blocks, moves, shape.parent(rank))
    prove every index in shape.path(shape.parent(rank)) {
      index < shape.array_size and index != shape.indexes[rank]
    }

    blocks.one_more_node(place, earlier)
  }
}

proof fn a_stop_has_its_path(
  shape: Shape,
  blocks: Blocks,
  moves: [u32]?,
  stops: [Stop],
  position: Int,
) {
  require follow_paths(shape, stops), 0 <= position < stops.size
  claim blocks.added_by(
    place_of(moves, stops[position].index),
    above(stops, moves, position, position),
  ) == block_prices(shape, blocks, moves).at(shape.rank_of(stops[position].index))

  parent = shape.parent(shape.rank_of(stops[position].index))
  (listed, places) = (above(stops, moves, position, position), places_to(shape, parent, moves))
  prove every earlier in 0..position {
    if position < stops[earlier].end { shape.path(parent).has(stops[earlier].index) }
  }

  blocks.order_is_ignored(place_of(moves, stops[position].index), listed, places)
}

proof fn a_trail_pays_for_blocks(
  shape: Shape,
  blocks: Blocks,
  moves: [u32]?,
  stops: [Stop],
  count: Int,
) {
  require follow_paths(shape, stops), 0 <= count <= stops.size
  claim fetches(stops, blocks, moves, count)
    == paid_at(shape, block_prices(shape, blocks, moves), stops[..count])
  decreases count

  if count > 0 {
    a_trail_pays_for_blocks(shape, blocks, moves, stops, count - 1)
    a_stop_has_its_path(shape, blocks, moves, stops, count - 1)
  }
}

pub proof fn Sample.counts_truly(
  self,
  shape: Shape,
  blocks: Blocks,
  lookups: [Int],
  moves: [u32]?,
) {
  require @describes(shape, lookups)
  claim @is_nested()
  claim if keeps_nodes_apart(shape, moves) {
    @fetches(blocks, moves) == count_on(shape, blocks, lookups, moves)
  }

  if keeps_nodes_apart(shape, moves) {
    prices = block_prices(shape, blocks, moves)
    prove every made in @trails {
      fetches(made.stops, blocks, moves, made.stops.size) == paid_at(shape, prices, made.stops)
    } by {
      a_trail_pays_for_blocks(shape, blocks, moves, made.stops, made.stops.size)
    }

    prove every end in lookups {
      shape.fare(prices, shape.rank_of(end))
        == blocks.touched_by(places_to(shape, shape.rank_of(end), moves))
    } by {
      a_fare_is_a_count(shape, blocks, moves, shape.rank_of(end))
    }
  }
}

pub proof fn the_shape_gives_true_counts(
  shape: Shape,
  graph: [[Int]],
  root: Int,
  blocks: Blocks,
  lookups: [Int],
  moves: [u32]?,
) {
  require shape.describes(graph, [root]),
    every end in lookups { graphs.is_in_tree(graph, root, end) }
  claim count_on(shape, blocks, lookups, moves)
    == graphs.true_count(graph, root, blocks, lookups, moves)

  prove every end in lookups {
    places_to(shape, shape.rank_of(end), moves)
      == graphs.moved(graphs.path_to(graph, root, end, graph.size), moves)
  } by {
    graphs.a_walk_lists_the_forest(graph, [root], shape.size(), end)
    shape.has_the_paths(graph, [root], shape.rank_of(end), graph.size)
  }
}

pub proof fn staying_put_changes_no_count(
  graph: [[Int]],
  root: Int,
  blocks: Blocks,
  lookups: [Int],
  new_indexes: [u32],
) {
  require every index, new_index in new_indexes { new_index == index }
  claim graphs.true_count(graph, root, blocks, lookups, new_indexes)
    == graphs.true_count(graph, root, blocks, lookups, none)
}
