// The tallies for a tree count just its own lookups. That's the case of the prices in which every
// other tree is free.
part of sample

pub spec fn Sample.fetches_under(self, blocks: Blocks, moves: [u32]?, root: Int) -> Int {
  fetched_under(@trails, blocks, moves, root)
}

spec fn fetched_under(trails: [Trail], blocks: Blocks, moves: [u32]?, root: Int) -> Int {
  trails.sum(made => fetches_under(made.stops, blocks, moves, root, made.stops.size))
}

// Like `count_on`, for just the lookups that end in one tree.
pub spec fn count_on_tree(
  shape: Shape,
  tree: Int,
  blocks: Blocks,
  lookups: [Int],
  moves: [u32]?,
) -> Int {
  lookups.sum(end => cost_in_tree(shape, tree, blocks, end, moves))
}

spec fn cost_in_tree(shape: Shape, tree: Int, blocks: Blocks, end: Int, moves: [u32]?) -> Int {
  rank = shape.rank_of(end)
  if shape.tree_of(rank) == tree { blocks.touched_by(places_to(shape, rank, moves)) } else { 0 }
}

// The list has that count for each tree.
pub spec fn are_counts(
  counts: [Int],
  shape: Shape,
  blocks: Blocks,
  lookups: [Int],
  moves: [u32]?,
) -> Bool {
  counts.size == shape.tree_count()
    and every tree, count in counts { count == count_on_tree(shape, tree, blocks, lookups, moves) }
}

spec fn only_in_tree(shape: Shape, tree: Int, prices: Prices) -> Prices {
  opaque

  claim every rank in 0..shape.size() {
    result.at(rank) == if shape.tree_of(rank) == tree { prices.at(rank) } else { 0 }
  }

  Prices {
    by_rank: range_list(0, shape.size())
      .map(rank => if shape.tree_of(rank) == tree { prices.at(rank) } else { 0 }),
  }
}

proof fn other_trees_are_free(shape: Shape, tree: Int, prices: Prices, rank: Int) {
  require shape.is_sound(), -1 <= rank < shape.size()
  claim shape.fare(only_in_tree(shape, tree, prices), rank)
    == if shape.tree_of(rank) == tree { shape.fare(prices, rank) } else { 0 }
  decreases rank + 1

  if rank >= 0 {
    other_trees_are_free(shape, tree, prices, shape.parent(rank))
  }
}

proof fn a_path_is_in_one_tree(shape: Shape, rank: Int, index: u32) {
  require shape.is_sound(), -1 <= rank < shape.size()
  claim if shape.path(rank).has(index) {
    shape.tree_of(shape.rank_of(index)) == shape.tree_of(rank)
  }

  decreases rank + 1

  if rank >= 0 { a_path_is_in_one_tree(shape, shape.parent(rank), index) }
}

proof fn a_top_is_the_root(shape: Shape, stops: [Stop], position: Int) {
  require shape.is_sound(), follow_paths(shape, stops), 0 <= position < stops.size

  spec top = stops[top_of(stops, position)].index
  spec rank = shape.rank_of(stops[position].index)
  claim shape.rank_of(top) == shape.tree_of(rank)

  trail.nothing_is_above_a_top(stops, position)
  a_path_is_in_one_tree(shape, shape.parent(rank), top)
}

proof fn a_trail_pays_for_a_tree(
  shape: Shape,
  tree: Int,
  blocks: Blocks,
  moves: [u32]?,
  stops: [Stop],
  count: Int,
) {
  require shape.is_sound(), 0 <= tree < shape.tree_count()
  require follow_paths(shape, stops), 0 <= count <= stops.size

  spec prices = only_in_tree(shape, tree, block_prices(shape, blocks, moves))
  claim fetches_under(stops, blocks, moves, shape.indexes[tree], count)
    == paid_at(shape, prices, stops[..count])

  decreases count

  if count > 0 {
    a_trail_pays_for_a_tree(shape, tree, blocks, moves, stops, count - 1)
    a_stop_has_its_path(shape, blocks, moves, stops, count - 1)
    a_top_is_the_root(shape, stops, count - 1)
  }
}

proof fn Sample.counts_a_tree_truly(
  self,
  shape: Shape,
  tree: Int,
  blocks: Blocks,
  lookups: [Int],
  moves: [u32]?,
) {
  require @describes(shape, lookups),
    keeps_nodes_apart(shape, moves),
    0 <= tree < shape.tree_count()
  claim @fetches_under(blocks, moves, shape.indexes[tree])
    == count_on_tree(shape, tree, blocks, lookups, moves)

  prices = only_in_tree(shape, tree, block_prices(shape, blocks, moves))
  prove every made in @trails {
    fetches_under(made.stops, blocks, moves, shape.indexes[tree], made.stops.size)
      == paid_at(shape, prices, made.stops)
  } by {
    a_trail_pays_for_a_tree(shape, tree, blocks, moves, made.stops, made.stops.size)
  }

  prove every end in lookups {
    shape.fare(prices, shape.rank_of(end)) == cost_in_tree(shape, tree, blocks, end, moves)
  } by {
    other_trees_are_free(shape, tree, block_prices(shape, blocks, moves), shape.rank_of(end))
    a_fare_is_a_count(shape, blocks, moves, shape.rank_of(end))
  }
}

// The counts are what `blocks_by_tree` returns.
pub spec fn Sample.has_totals(
  self,
  counts: [Int],
  roots: [Int],
  blocks: Blocks,
  moves: [u32]?,
) -> Bool {
  counts.size == roots.size
    and every tree, root in roots { counts[tree] == @fetches_under(blocks, moves, root) }
}

pub proof fn Sample.counts_trees_truly(
  self,
  counts: [Int],
  shape: Shape,
  roots: [Int],
  blocks: Blocks,
  lookups: [Int],
  moves: [u32]?,
) {
  require @describes(shape, lookups),
    shape.has_roots(roots),
    @has_totals(counts, roots, blocks, moves)
  claim if keeps_nodes_apart(shape, moves) { are_counts(counts, shape, blocks, lookups, moves) }

  if keeps_nodes_apart(shape, moves) {
    prove every tree, count in counts {
      count == count_on_tree(shape, tree, blocks, lookups, moves)
    } by {
      @counts_a_tree_truly(shape, tree, blocks, lookups, moves)
    }
  }
}

proof fn a_tree_has_its_true_count(
  shape: Shape,
  graph: [[Int]],
  roots: [Int],
  tree: Int,
  blocks: Blocks,
  lookups: [Int],
  moves: [u32]?,
) {
  require graphs.is_forest(graph, roots), shape.describes(graph, roots), 0 <= tree < roots.size
  claim count_on_tree(shape, tree, blocks, lookups, moves)
    == graphs.own_count(graph, roots[tree], blocks, lookups, moves)
  decreases lookups.size

  if lookups.last() is some(end) {
    a_tree_has_its_true_count(shape, graph, roots, tree, blocks, lookups[..lookups.size - 1], moves)
    shape.tells_trees_apart(graph, roots, tree, end)
    if graphs.is_in_tree(graph, roots[tree], end) {
      shape.has_the_paths(graph, roots, shape.rank_of(end), graph.size)
      prove places_to(shape, shape.rank_of(end), moves)
        == graphs.moved(graphs.path_to(graph, roots[tree], end, graph.size), moves)
    }
  }
}

pub proof fn the_forest_has_true_counts(
  counts: [Int],
  shape: Shape,
  graph: [[Int]],
  roots: [Int],
  blocks: Blocks,
  lookups: [Int],
  moves: [u32]?,
) {
  require graphs.is_forest(graph, roots), shape.describes(graph, roots)
  require are_counts(counts, shape, blocks, lookups, moves)
  claim counts == graphs.true_counts(graph, roots, blocks, lookups, moves)

  prove every tree, root in roots {
    counts[tree] == graphs.own_count(graph, root, blocks, lookups, moves)
  } by {
    a_tree_has_its_true_count(shape, graph, roots, tree, blocks, lookups, moves)
  }
}

pub proof fn staying_put_changes_no_counts(
  graph: [[Int]],
  roots: [Int],
  blocks: Blocks,
  lookups: [Int],
  new_indexes: [u32],
) {
  require every index, new_index in new_indexes { new_index == index }
  claim graphs.true_counts(graph, roots, blocks, lookups, new_indexes)
    == graphs.true_counts(graph, roots, blocks, lookups, none)

  prove every root in roots {
    graphs.own_count(graph, root, blocks, lookups, new_indexes)
      == graphs.own_count(graph, root, blocks, lookups, none)
  } by {
    staying_put_changes_no_count(
      graph,
      root,
      blocks,
      graphs.ends_in(graph, root, lookups),
      new_indexes,
    )
  }
}
