// In depth-first order, the stops below each one are just those that follow it up to its end.
part of sample

// Where a draft goes. Of its parent's children, those that were made earlier go later. The roots
// are placed as the children of one more draft, which is just before the first stop.
spec fn position_of(drafts: [Draft], at: Int) -> Int {
  decreases max(drafts.size - at, 0)

  if not 0 <= at < drafts.size or not at < drafts[at].parent { return -1 }
  parent = drafts[at].parent
  position_of(drafts, parent) + size_at(drafts, parent) - size_under(drafts[..at + 1], parent)
}

spec fn size_at(drafts: [Draft], at: Int) -> Int {
  if 0 <= at < drafts.size { Int(drafts[at].size) } else { 1 + size_under(drafts, at) }
}

spec fn end_of(drafts: [Draft], at: Int) -> Int { position_of(drafts, at) + size_at(drafts, at) }

// The drafts from `start` on are in their places.
spec fn are_placed(drafts: [Draft], stops: [Stop], start: Int) -> Bool {
  stops.size == drafts.size and every at, draft in drafts {
    if at >= start {
      stops.get(position_of(drafts, at)) is some(stop)
        and stop.index == draft.index
        and stop.passes == draft.passes
        and stop.end == end_of(drafts, at)
    }
  }
}

// Each draft from `start` on now has its `next_child` in place of its parent. Nothing else has
// changed.
spec fn offer_positions(before: [Draft], drafts: [Draft], start: Int) -> Bool {
  0 <= start <= before.size == drafts.size and every at, draft in drafts {
    draft.index == before[at].index
      and draft.size == before[at].size
      and draft.passes == before[at].passes
      and draft.parent
        == if at < start {
          Int(before[at].parent)
        } else {
          end_of(before, at) - size_under(before[..start], at)
        }
  }
}

// One draft is another, or an ancestor of it.
spec fn is_over(drafts: [Draft], upper: Int, at: Int) -> Bool {
  claim if result { upper >= at }
  decreases max(drafts.size - at, 0)

  upper == at
    or (0 <= at < drafts.size
      and at < drafts[at].parent
      and is_over(drafts, upper, drafts[at].parent))
}

// The stops above each one are just the other nodes on its path.
spec fn follow_paths(shape: Shape, stops: [Stop]) -> Bool {
  are_nested(stops) and every position, stop in stops {
    shape.rank_of(stop.index) >= 0 and every index: u32 {
      shape.path(shape.parent(shape.rank_of(stop.index))).has(index) == any earlier in 0..position {
        position < stops[earlier].end and stops[earlier].index == index
      }
    }
  }
}

spec fn paid_at(shape: Shape, prices: Prices, stops: [Stop]) -> Int {
  stops.sum(stop => stop.passes * prices.at(shape.rank_of(stop.index)))
}

proof fn children_come_first(drafts: [Draft], parent: Int, start: Int, end: Int) {
  require is_drafted_forest(drafts), 0 <= parent <= start <= end <= drafts.size
  claim size_under(drafts[..start], parent) == size_under(drafts[..end], parent)
  decreases end - start

  if start < end { children_come_first(drafts, parent, start, end - 1) }
}

spec fn are_apart(drafts: [Draft], a: Int, b: Int) -> Bool {
  end_of(drafts, a) <= position_of(drafts, b) or end_of(drafts, b) <= position_of(drafts, a)
}

spec fn is_inside(drafts: [Draft], at: Int, upper: Int) -> Bool {
  position_of(drafts, upper) < position_of(drafts, at) < end_of(drafts, at) <= end_of(drafts, upper)
}

proof fn a_child_is_inside(drafts: [Draft], at: Int) {
  require is_drafted_forest(drafts), 0 <= at < drafts.size
  claim is_inside(drafts, at, drafts[at].parent)
}

proof fn positions_are_nested(drafts: [Draft], at: Int, later: Int) {
  require is_drafted_forest(drafts), 0 <= at < later <= drafts.size
  claim if is_over(drafts, later, at) {
    is_inside(drafts, at, later)
  } else {
    are_apart(drafts, at, later)
  }

  decreases 2 * drafts.size - at - later

  parent = Int(drafts[at].parent)
  a_child_is_inside(drafts, at)
  if parent < later { positions_are_nested(drafts, parent, later) }
  if parent > later {
    uncle = Int(drafts[later].parent)
    a_child_is_inside(drafts, later)
    if uncle != parent {
      positions_are_nested(drafts, later, parent)
      if is_over(drafts, parent, later) { positions_are_nested(drafts, at, uncle) }
    }
  }
}

// The draft that goes at a position.
spec fn draft_at(drafts: [Draft], position: Int) -> Int {
  opaque

  claim result == -1 or (0 <= result < drafts.size and position_of(drafts, result) == position)

  range_list(0, drafts.size).find_where(at => position_of(drafts, at) == position) else -1
}

spec fn have_own_positions(drafts: [Draft]) -> Bool {
  every at in 0..drafts.size {
    every earlier in 0..at { position_of(drafts, earlier) != position_of(drafts, at) }
  }
}

proof fn every_position_is_filled(drafts: [Draft], stops: [Stop]) {
  require is_drafted_forest(drafts), are_placed(drafts, stops, 0)
  claim have_own_positions(drafts)
    and every position in 0..stops.size { draft_at(drafts, position) >= 0 }

  prove every at in 0..drafts.size {
    every earlier in 0..at { position_of(drafts, earlier) != position_of(drafts, at) }
  } by {
    positions_are_nested(drafts, earlier, at)
  }

  pigeonhole_in_range(range_list(0, drafts.size), at => position_of(drafts, at), 0, drafts.size)
}

proof fn ancestors_are_the_path(shape: Shape, drafts: [Draft], at: Int, index: u32) {
  require are_stops(shape, drafts), 0 <= at < drafts.size
  claim shape.path(shape.parent(shape.rank_of(drafts[at].index))).has(index)
    == any upper in at + 1..drafts.size {
      is_over(drafts, upper, at) and drafts[upper].index == index
    }

  decreases drafts.size - at

  if drafts[at].parent < drafts.size {
    parent = Int(drafts[at].parent)
    ancestors_are_the_path(shape, drafts, parent, index)
  }
}

proof fn covering_is_ancestry(drafts: [Draft], upper: Int, at: Int) {
  require is_drafted_forest(drafts), 0 <= upper < drafts.size, 0 <= at < drafts.size
  claim (position_of(drafts, upper) < position_of(drafts, at) < end_of(drafts, upper))
    == (upper > at and is_over(drafts, upper, at))
  claim if upper > at and is_over(drafts, upper, at) { end_of(drafts, at) <= end_of(drafts, upper) }

  if upper != at { positions_are_nested(drafts, min(upper, at), max(upper, at)) }
}

proof fn one_path_is_kept(shape: Shape, drafts: [Draft], stops: [Stop], position: Int, index: u32) {
  require are_stops(shape, drafts), are_placed(drafts, stops, 0), 0 <= position < stops.size
  claim shape.path(shape.parent(shape.rank_of(stops[position].index))).has(index)
    == any earlier in 0..position {
      position < stops[earlier].end and stops[earlier].index == index
    }

  every_position_is_filled(drafts, stops)
  at = draft_at(drafts, position)
  ancestors_are_the_path(shape, drafts, at, index)
  prove every earlier in 0..position {
    upper = draft_at(drafts, earlier)
    stops[earlier].index == drafts[upper].index
      and (position < stops[earlier].end) == (upper > at and is_over(drafts, upper, at))
  } by {
    covering_is_ancestry(drafts, draft_at(drafts, earlier), at)
  }

  prove every upper in at + 1..drafts.size {
    if is_over(drafts, upper, at) {
      earlier = position_of(drafts, upper)
      0 <= earlier < position < stops[earlier].end and stops[earlier].index == drafts[upper].index
    }
  } by {
    covering_is_ancestry(drafts, upper, at)
  }
}

proof fn order_keeps_the_paths(shape: Shape, drafts: [Draft], stops: [Stop]) {
  require are_stops(shape, drafts), are_placed(drafts, stops, 0)
  claim follow_paths(shape, stops)

  every_position_is_filled(drafts, stops)

  prove every position, stop in stops {
    every earlier in 0..position {
      stops[earlier].end <= position or stop.end <= stops[earlier].end
    }
  } by {
    covering_is_ancestry(drafts, draft_at(drafts, earlier), draft_at(drafts, position))
  }

  prove every position, stop in stops {
    every index: u32 {
      shape.path(shape.parent(shape.rank_of(stop.index))).has(index) == any earlier in 0..position {
        position < stops[earlier].end and stops[earlier].index == index
      }
    }
  } by {
    one_path_is_kept(shape, drafts, stops, position, index)
  }
}

// What's paid at those of the first `end` stops that come from the first `count` drafts.
spec fn paid_for(shape: Shape, prices: Prices, drafts: [Draft], count: Int, end: Int) -> Int {
  if end <= 0 { return 0 }
  at = draft_at(drafts, end - 1)
  paid_for(shape, prices, drafts, count, end - 1)
    + if 0 <= at < count {
      drafts[at].passes * prices.at(shape.rank_of(drafts[at].index))
    } else {
      0
    }
}

proof fn one_more_is_paid(shape: Shape, prices: Prices, drafts: [Draft], at: Int, end: Int) {
  require 0 <= at < drafts.size, have_own_positions(drafts), end >= 0
  require every position in 0..end { draft_at(drafts, position) >= 0 }
  claim paid_for(shape, prices, drafts, 0, end) == 0
  claim paid_for(shape, prices, drafts, at + 1, end)
    == paid_for(shape, prices, drafts, at, end)
      + if 0 <= position_of(drafts, at) < end {
        drafts[at].passes * prices.at(shape.rank_of(drafts[at].index))
      } else {
        0
      }

  decreases end

  if end > 0 { one_more_is_paid(shape, prices, drafts, at, end - 1) }
}

proof fn order_keeps_the_tolls(shape: Shape, prices: Prices, drafts: [Draft], stops: [Stop]) {
  require is_drafted_forest(drafts), are_placed(drafts, stops, 0)
  claim paid_at(shape, prices, stops) == tolls(shape, prices, drafts)

  every_position_is_filled(drafts, stops)
  prove every end in 0..stops.size + 1 {
    paid_for(shape, prices, drafts, drafts.size, end) == paid_at(shape, prices, stops[..end])
  }

  prove every count in 0..drafts.size + 1 {
    paid_for(shape, prices, drafts, count, stops.size) == tolls(shape, prices, drafts[..count])
  } by {
    one_more_is_paid(shape, prices, drafts, max(count - 1, 0), stops.size)
  }
}

proof fn order_changes_nothing(shape: Shape, drafts: [Draft], stops: [Stop]) {
  require are_stops(shape, drafts), are_placed(drafts, stops, 0)
  claim follow_paths(shape, stops)
  claim every prices: Prices {
    paid_at(shape, prices, stops) == tolls(shape, prices, drafts)
  }

  order_keeps_the_paths(shape, drafts, stops)
  prove every prices: Prices {
    paid_at(shape, prices, stops) == tolls(shape, prices, drafts)
  } by {
    order_keeps_the_tolls(shape, prices, drafts, stops)
  }
}
