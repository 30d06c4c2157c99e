// The merge makes one stop for each node on the lookups' paths, and counts who passes it.
part of sample

// Each draft has its parent's position and its own size. A root has the position after them all.
spec fn is_drafted_forest(drafts: [Draft]) -> Bool {
  drafts.size > 0 and every at, draft in drafts {
    at < draft.parent <= drafts.size and draft.size == 1 + size_under(drafts, at)
  }
}

// The total size of those of the drafts whose parent is at a position.
spec fn size_under(drafts: [Draft], parent: Int) -> Int {
  claim result >= 0
  claim if (every draft in drafts { draft.parent < parent }) { result == 0 }

  last = drafts.last() else return 0
  size_under(drafts[..drafts.size - 1], parent)
    + if last.parent == parent { Int(last.size) } else { 0 }
}

// That forest is the top of the shape's.
spec fn are_stops(shape: Shape, drafts: [Draft]) -> Bool {
  shape.is_sound() and is_drafted_forest(drafts) and every draft in drafts {
    rank = shape.rank_of(draft.index)
    if draft.parent == drafts.size {
      0 <= rank < shape.tree_count()
    } else {
      rank >= shape.tree_count() and shape.rank_of(drafts[draft.parent].index) == shape.parent(rank)
    }
  }
}

// What the lookups pay, if it's collected at each stop.
spec fn tolls(shape: Shape, prices: Prices, drafts: [Draft]) -> Int {
  drafts.sum(draft => draft.passes * prices.at(shape.rank_of(draft.index)))
}

spec data Made { rank: Int, passes: Int }

// The first of the stops have been `taken` as children, and the others are waiting.
spec fn are_merged(shape: Shape, stops: [Draft], made: [Made], taken: [Draft]) -> Bool {
  shape.is_sound()
    and made.size == stops.size
    and taken.size <= stops.size
    and taken == stops[..taken.size]
    and every at, stop in stops {
      rank = made[at].rank
      0 <= rank < shape.size()
        and stop.index == shape.indexes[rank]
        and stop.passes == made[at].passes
        and (every earlier in 0..at { made[earlier].rank > rank })
        and stop.size == 1 + size_under(taken, at)
        and if at < taken.size {
          at < stop.parent < stops.size and made[stop.parent].rank == shape.parent(rank)
        } else {
          stop.parent == shape.parent(rank) + 1 and stop.parent <= made[made.size - 1].rank + 1
        }
    }
}

// The list has what's left of the ends that it had `before`, then the stops, and then empty drafts.
spec fn is_merging(
  shape: Shape,
  before: [Draft],
  drafts: [Draft],
  end: Int,
  waiting: Int,
  last: Int,
  made: [Made],
  taken: [Draft],
) -> Bool {
  first = before.size
  0 <= end < first <= waiting <= last + 1 <= drafts.size
    and (every at in end..first { drafts[at] == before[at] })
    and (every at in last + 1..drafts.size { drafts[at].parent == 0 })
    and taken == drafts[first..waiting]
    and are_merged(shape, drafts[first..last + 1], made, taken)
    and if last < first {
      end == 0
    } else {
      waiting <= last and drafts[end].parent <= made[last - first].rank + 1
    }
}

// The first `taken` stops have handed their lookups on to their parents. Each of the others still
// answers for the whole of its path.
spec fn owed(shape: Shape, prices: Prices, made: [Made], taken: Int) -> Int {
  last = made.last() else return 0
  owed(shape, prices, made[..made.size - 1], taken)
    + last.passes
      * if made.size <= taken { prices.at(last.rank) } else { shape.fare(prices, last.rank) }
}

proof fn one_is_taken(shape: Shape, prices: Prices, made: [Made], taken: Int) {
  require taken >= 0, every stop in made { 0 <= stop.rank < shape.size() }
  claim owed(shape, prices, made, taken + 1)
    == owed(shape, prices, made, taken)
      - if taken < made.size {
        made[taken].passes * shape.fare(prices, shape.parent(made[taken].rank))
      } else {
        0
      }

  decreases made.size

  if made.size > 0 { one_is_taken(shape, prices, made[..made.size - 1], taken) }
}

// A child's `passes` go to the stop at a position, which is the last one or a new one.
proof fn passes_move_up(
  shape: Shape,
  prices: Prices,
  made: [Made],
  taken: Int,
  passes: Int,
  rank: Int,
  at: Int,
  is_end: Bool,
) {
  require 0 <= taken <= at <= made.size <= at + 1, at == made.size or made[at].rank == rank
  require every stop in made { 0 <= stop.rank < shape.size() }
  require is_end
    or (taken < at and made[taken].passes == passes and shape.parent(made[taken].rank) == rank)

  spec total = passes + if at < made.size { made[at].passes } else { 0 }
  claim owed(shape, prices, made[..at] + [Made { rank, passes: total }], taken + Int(not is_end))
    == owed(shape, prices, made, taken) + if is_end { passes * shape.fare(prices, rank) } else { 0 }

  one_is_taken(shape, prices, made[..at], taken)
}

proof fn merge_goes_on(
  shape: Shape,
  stops: [Draft],
  made: [Made],
  taken: [Draft],
  now_taken: [Draft],
  child: Draft,
  stop: Draft,
  rank: Int,
  at: u32,
) {
  require are_merged(shape, stops, made, taken),
    now_taken.size <= at <= made.size <= at + 1,
    0 <= rank < shape.size()
  require if at < made.size { made[at].rank == rank } else { at == 0 or made[at - 1].rank > rank }
  require child.parent == rank + 1,
    taken.size == stops.size or stops[taken.size].parent <= child.parent
  require (now_taken == taken and child.size == 0)
    or (taken.size < at
      and child == stops[taken.size]
      and now_taken == taken + [Draft { ..child, parent: at }])
  require stop.index == shape.indexes[rank], stop.parent == shape.parent(rank) + 1
  require stop.size == child.size + if at < made.size { stops[at].size } else { 1 }
  claim are_merged(
    shape,
    (now_taken + stops[now_taken.size..])[..at] + [stop],
    made[..at] + [Made { rank, passes: stop.passes }],
    now_taken,
  )

  prove every parent in 0..at + 1 {
    size_under(now_taken, parent)
      == size_under(taken, parent) + if parent == at { Int(child.size) } else { 0 }
  }
}

proof fn tolls_are_owed(shape: Shape, prices: Prices, stops: [Draft], made: [Made], taken: Int) {
  require shape.is_sound(),
    stops.size == made.size,
    every at, stop in stops {
      shape.rank_of(stop.index) == made[at].rank
        and stop.passes == made[at].passes
        and (at < taken or 0 <= made[at].rank < shape.tree_count())
    }

  claim owed(shape, prices, made, taken) == tolls(shape, prices, stops)
  decreases made.size

  if made.size > 0 {
    tolls_are_owed(shape, prices, stops[..stops.size - 1], made[..made.size - 1], taken)
  }
}

// The stops from `start` on have been made roots.
spec fn are_rooted(stops: [Draft], rooted: [Draft], start: Int) -> Bool {
  rooted.size == stops.size and every at, stop in rooted {
    stop.index == stops[at].index
      and stop.size == stops[at].size
      and stop.passes == stops[at].passes
      and stop.parent == if at < start { Int(stops[at].parent) } else { stops.size }
  }
}

// Only roots are still waiting.
proof fn merge_is_complete(
  shape: Shape,
  stops: [Draft],
  made: [Made],
  taken: [Draft],
  rooted: [Draft],
) {
  require are_merged(shape, stops, made, taken), are_rooted(stops, rooted, taken.size)
  require taken.size < stops.size, stops[taken.size].parent == 0
  claim are_stops(shape, rooted)
  claim every prices: Prices {
    owed(shape, prices, made, taken.size) == tolls(shape, prices, rooted)
  }

  prove rooted[..taken.size] == taken
  prove every at in 0..rooted.size { size_under(rooted, at) == size_under(taken, at) }

  prove every prices: Prices {
    owed(shape, prices, made, taken.size) == tolls(shape, prices, rooted)
  } by {
    tolls_are_owed(shape, prices, rooted, made, taken.size)
  }
}
