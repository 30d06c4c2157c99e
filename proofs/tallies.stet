// A trail's tallies have the blocks that are fetched under each of its roots.
part of trail

// The position of the root that a stop is at or below.
pub spec fn top_of(stops: [Stop], position: Int) -> Int {
  claim 0 <= result <= max(position, 0)

  if not 0 < position <= stops.size { return 0 }
  earlier = top_of(stops, position - 1)
  if position < stops[earlier].end { earlier } else { position }
}

// Like `fetches`, for just the stops in the tree whose root is at an index.
pub spec fn fetches_under(
  stops: [Stop],
  blocks: Blocks,
  moves: [u32]?,
  root: Int,
  count: Int,
) -> Int {
  if not 0 < count <= stops.size { return 0 }
  own = fetches(stops, blocks, moves, count) - fetches(stops, blocks, moves, count - 1)
  fetches_under(stops, blocks, moves, root, count - 1)
    + if stops[top_of(stops, count - 1)].index == root { own } else { 0 }
}

pub spec fn tallied(tallies: [Tally], tree: Int) -> Int {
  tallies.sum(tally => if tally.tree == tree { tally.blocks } else { 0 })
}

// The tallies cover the first `count` stops.
pub spec fn Trail.has_tallied(
  self,
  found: [Tally],
  roots: [Int],
  blocks: Blocks,
  moves: [u32]?,
  count: Int,
) -> Bool {
  every tree, root in roots {
    tallied(found, tree) == fetches_under(@stops, blocks, moves, root, count)
  }
}

proof fn a_tree_is_one_run(stops: [Stop], blocks: Blocks, moves: [u32]?, start: Int, end: Int) {
  require 0 <= start < end <= stops.size, end <= stops[start].end, top_of(stops, start) == start

  spec own = fetches(stops, blocks, moves, end) - fetches(stops, blocks, moves, start)
  claim top_of(stops, end - 1) == start
  claim every root: Int {
    fetches_under(stops, blocks, moves, root, end)
      == fetches_under(stops, blocks, moves, root, start)
        + if stops[start].index == root { own } else { 0 }
  }

  decreases end

  if start + 1 < end { a_tree_is_one_run(stops, blocks, moves, start, end - 1) }
}

pub proof fn nothing_is_above_a_top(stops: [Stop], position: Int) {
  require are_nested(stops), 0 <= position < stops.size

  spec top = top_of(stops, position)
  claim position < stops[top].end and every earlier in 0..top { stops[earlier].end <= top }

  decreases position

  if position > 0 { nothing_is_above_a_top(stops, position - 1) }
}
