// Counts the blocks that sample lookups touch.
part proofs/ends, proofs/merging, proofs/depth_first, proofs/counting, proofs/by_tree

import ./blocks { Blocks }
import ./graphs
import ./grove { Grove, has_descended, is_level, price_of }
import ./index_set { IndexSet, Numbering }
import ./proofs/bits { is_set, set_below }
import ./shape { Prices, Shape }
import ./swaps { is_rearrangement }
import ./trail {
  Stop, Tally, Trail, above, are_nested, fetches, fetches_under, place_of, tallied, top_of,
}
import ./work { Grain }

// A lookup is given as the index of the node where it ends, which has to be in the tree.
pub data LookupOutsideTree { position: Int, index: Int }

LookupOutsideTree is Shown {
  fn text(self) -> Text {
    "lookup {@position} ends at {@index}, which isn't a node of the tree"
  }
}

pub fn check_lookups(shape: Shape, lookups: [Int]) fails LookupOutsideTree {
  claim succeeds == lookups.all(index => shape.has(index))

  if lookups.find_where(index => not shape.has(index)) is some(position) {
    fail LookupOutsideTree { position, index: lookups[position] }
  }
}

// Each trail has the paths of some of the lookups.
pub type Sample { trails: List<Trail> }

// The lookups have to have passed check_lookups. They're counted in 32 bits, a batch at a time.
pub fn Sample.of(
  shape: Shape,
  lookups: [Int],
  grain: Grain,
  batch_size: u32 = 0xffff_ffff,
) -> Sample {
  require batch_size > 0
  claim if shape.is_sound() { result.describes(shape, lookups) }

  var trails = List<Trail>(), done: Size = 0
  while done < lookups.size {
    invariant not shape.is_sound() or every made in trails { follow_paths(shape, made.stops) }
    invariant not shape.is_sound() or every prices: Prices {
      paid_on(shape, prices, trails) == charge(shape, prices, lookups[..done])
    }

    batch = lookups[done..min(done + batch_size, lookups.size)]
    ends = Ends.of(batch, shape.array_size)
    regions = regions_of(shape, grain)
    more = work.filled_by(regions.size, 1, region => trail_to(shape, regions[region], ends))
    proof if shape.is_sound() {
      prove every prices: Prices {
        paid_on(shape, prices, more) == charge(shape, prices, batch)
      } by {
        regions_pay_for_a_batch(shape, prices, batch, ends, regions, more)
      }
    }

    trails.append(more)
    done += batch.size
  }

  Sample { trails }
}

// Adds up the distinct blocks of each lookup. With `moves`, each node is at its new index.
//
// This is one tree's own path, for speed. It gives the total of `blocks_by_tree`, without the lists
// of tallies that a call on a tiny tree would notice.
pub fn Sample.blocks_touched(self, blocks: Blocks, moves: [u32]?) -> Int {
  claim if @is_nested() { result == @fetches(blocks, moves) }

  work.filled_by(@trails.size, 1, at => @trails[at].blocks_touched(blocks, moves)).sum()
}

// Adds them up for each tree. The roots have to be those that the shape was read from.
pub fn Sample.blocks_by_tree(self, roots: [Int], blocks: Blocks, moves: [u32]?) -> List<Int> {
  spec is_ready = @is_nested() and roots.all_distinct(root => root)
  claim if is_ready { @has_totals(result, roots, blocks, moves) }

  by_trail = work.filled_by(@trails.size, 1, at => @trails[at].tallies(roots, blocks, moves))
  var totals = List.filled(roots.size, 0)
  for at, tallies in by_trail {
    invariant not is_ready or every tree, root in roots {
      totals[tree] == fetched_under(@trails[..at], blocks, moves, root)
    }

    add_tallies(edit totals, tallies)
  }

  totals
}

fn add_tallies(edit totals: [Int], tallies: [Tally]) {
  claim every tree, total in totals { total == (old totals)[tree] + tallied(tallies, tree) }

  for tally in tallies { totals[tally.tree] += tally.blocks }
}

// The trees are cut at the first level that's wider than this. Its many subtrees can then be dealt
// out evenly, and the levels above it, which make one region, have few nodes each.
inline fn narrow_width(grain: Grain) -> Size { grain / 64 }

// A large tree gets at least about this many regions. That's a few for each core, since some will
// have far more lookups than others. Each has a cost of its own, so it doesn't get more.
const regions_wanted = 12

// Each region follows its paths back up to a root. For that to be a small part of its work, it may
// have this many nodes for each level above the cut.
const nodes_per_level_above = 16

// Cuts the trees into groves, so that each core can follow the lookups that end in one. They all go
// back to a root, so the cut is made just once, at a level that's wide and not too deep.
fn regions_of(shape: Shape, grain: Grain) -> List<Grove> {
  // Each rank is in just one region.
  claim if shape.is_sound() { are_levels(shape, result) }
  claim not shape.is_sound() or every prices: Prices {
    price_of_all(shape, prices, result) == prices.below(shape.size())
  }

  trees = shape.tree_count()
  var start: u32 = 0, end = trees, depth: u32 = 0
  while 0 < end - start <= narrow_width(grain) {
    invariant if shape.is_sound() {
      is_level(shape, start, end) and has_descended(shape, 0, trees, depth, start, end)
    }

    (start, end, depth) = (shape.child_starts[start], shape.child_starts[end], depth + 1)
  }

  proof if shape.is_sound() { a_cut_covers_the_tree(shape, depth, start, end) }
  largest = max(max(grain, shape.size() / regions_wanted), nodes_per_level_above * Int(depth))
  if shape.size() <= largest { return [Grove.of(shape, 0, trees)] }

  var regions: List<Grove> = [Grove.of(shape, 0, trees, depth)]
  var waiting: List<Grove> = [Grove.of(shape, start, end)]
  while waiting.pop() is some(region) {
    invariant if shape.is_sound() { are_levels(shape, regions) and are_levels(shape, waiting) }
    invariant not shape.is_sound() or every prices: Prices {
      price_of_all(shape, prices, regions) + price_of_all(shape, prices, waiting)
        == prices.below(shape.size())
    }

    if region.size > largest and region.halves(shape) is some((left, right)) {
      waiting.extend([left, right])
    } else {
      regions.push(region)
    }
  }

  regions
}

// The indexes where lookups end, and how many end at each, lowest index first.
data Ends { indexes: IndexSet, numbering: Numbering, counts: List<u32> }

simd fn Ends.of(lookups: [Int], array_size: Size) -> Ends {
  claim result.numbering.is_of(result.indexes)
  claim every index: u32 {
    result.count_at(index) == lookups.count(lookup => lookup == index)
  }

  var indexes = IndexSet.new(array_size)
  for at, index in lookups {
    invariant every earlier in 0..at { is_set(indexes.words, lookups[earlier]) }

    indexes.add(u32(index))
  }

  numbering = indexes.numbering()
  var counts = List.filled(numbering.count, u32(0))
  for at, index in lookups {
    invariant every other: u32 {
      count_in(indexes, counts, other) == lookups[..at].count(lookup => lookup == other)
    }

    counts[numbering.count_below(indexes, u32(index))] += 1
  }

  Ends { indexes, numbering, counts }
}

fn trail_to(shape: Shape, region: Grove, ends: Ends) -> Trail {
  spec is_ready = is_level(shape, region.start, region.end) and ends.numbering.is_of(ends.indexes)
  claim if is_ready {
    follow_paths(shape, result.stops) and every prices: Prices {
      paid_at(shape, prices, result.stops) == region.price(shape, ends.takings(shape, prices))
    }
  }

  last_index = u32(shape.array_size - 1)
  var drafts = find_ends(shape, region, ends)
  if drafts.is_empty() { return Trail { stops: [], levels: 0, last_index } }

  drafts.push(Draft {})
  first_stop = drafts.size
  add_stops(edit drafts, shape)
  spec stops = drafts[first_stop..]
  ordered = in_depth_first_order(edit drafts[first_stop..], last_index)
  proof if is_ready { order_changes_nothing(shape, stops, ordered.stops) }
  ordered
}

// A stop that's being worked out, with the number of stops in its subtree.
//
// Its parent has no draft until the merge gets to it. So until then, `parent` is that node's rank
// plus one, or 0 for none. After that, it's the parent's position among the drafts, or for a root
// the position after them all. No draft needs both, and with one field it fits in 16 bytes.
data Draft { index: u32 = 0, parent: u32 = 0, size: u32 = 0, passes: u32 = 0 }

// Where a placed draft's next child goes. Nothing asks for its parent any more, so this takes over
// that field. A list of its own made counting slower.
inline fn Draft.next_child(self) -> edit u32 { @parent }

// Returns an empty child for each node where lookups end, highest rank first.
simd fn find_ends(shape: Shape, region: Grove, ends: Ends) -> List<Draft> {
  spec is_ready = is_level(shape, region.start, region.end) and ends.numbering.is_of(ends.indexes)
  claim if is_ready {
    are_ends(shape, result) and every prices: Prices {
      fares(shape, prices, result) == region.price(shape, ends.takings(shape, prices))
    }
  }

  var drafts = List<Draft>(), found = [u8(0); 256], low = region.start, high = region.end
  for level in 0..region.levels {
    invariant if is_ready { is_level(shape, low, high) and rise_to(drafts, low) }
    invariant not is_ready or every prices: Prices {
      takings = ends.takings(shape, prices)
      fares(shape, prices, drafts) + price_of(shape, takings, low, high, region.levels - level)
        == region.price(shape, takings)
    }

    spec before = drafts
    var start: Size = low
    while start < high {
      invariant if is_ready {
        low <= start <= high and has_found(shape, ends, before, drafts, low, start)
      }

      end = min(start + found.size, high)
      add_ends(edit drafts, shape, ends, start, end, edit found)
      start = end
    }

    (low, high) = (shape.child_starts[low], shape.child_starts[high])
  }

  drafts.reverse()
  drafts
}

// Does that for the ranks start..end, lowest first. `found` is only there for its memory.
inline fn add_ends(
  edit drafts: List<Draft>,
  shape: Shape,
  ends: Ends,
  start: Size,
  end: Size,
  edit found: [u8; 256],
) {
  spec is_ready = rise_to(old drafts, start) and ends.numbering.is_of(ends.indexes)
  claim if is_ready { has_found(shape, ends, old drafts, drafts, start, end) }

  indexes = shape.indexes[start..end]
  var count: Size = 0
  for at, index in indexes {
    invariant count <= at and count <= found.size and found[..count] == hits(ends, indexes, at)

    found[count] = u8(at)
    count += Int(ends.indexes.has(index))
  }

  for done, at in found[..count] {
    invariant if is_ready {
      rise_to(drafts, if done < count { start + found[done] } else { end })
    }

    invariant not is_ready or every prices: Prices {
      fares(shape, prices, drafts)
        == fares(shape, prices, old drafts)
          + price_at(ends.takings(shape, prices), start, found[..done])
    }

    passes = ends.counts[ends.numbering.count_below(ends.indexes, indexes[at])]
    prove not is_ready or every prices: Prices {
      ends.takings(shape, prices).at(start + at) == passes * shape.fare(prices, start + at)
    }

    drafts.push(Draft { parent: u32(start + at + 1), passes })
  }

  prove every prices: Prices {
    takings = ends.takings(shape, prices)
    price_at(takings, start, found[..count]) == takings.below(end) - takings.below(start)
  } by {
    only_hits_pay(shape, ends, prices, start, end, end - start)
  }
}

// Adds a draft for each node on a path to the ends, highest rank first. Parents come in the same
// order as their children, so it only takes a merge of the ends with the stops that are being made.
// The steps are hard to predict, and are written without branches.
simd fn add_stops(edit drafts: List<Draft>, shape: Shape) {
  require drafts.size > 1
  spec ends = old drafts[..old drafts.size - 1]
  spec is_ready = shape.is_sound() and are_ends(shape, ends) and (old drafts)[ends.size].parent == 0
  claim if is_ready {
    drafts.size > old drafts.size
      and are_stops(shape, drafts[old drafts.size..])
      and every prices: Prices {
        tolls(shape, prices, drafts[old drafts.size..]) == fares(shape, prices, ends)
      }
  }

  spec var made: [Made] = [], taken: [Draft] = []
  first = drafts.size
  var end: Size = 0, waiting: Size = first, last = first - 1
  var current: u32 = 0, size: u32 = 0, passes: u32 = 0

  // Each search starts from an answer that's a few steps old, so it needn't wait for the last one.
  var answers = [shape.size(); 3]
  loop {
    invariant if is_ready {
      is_merging(shape, old drafts, drafts, end, waiting, last, made, taken)
        and (last >= first or current == 0)
        and (last < first
          or (current == made[last - first].rank + 1
            and size == drafts[last].size
            and passes == drafts[last].passes))
        and every answer in answers {
          answer == shape.size() or (last >= first and shape.parent(current - 1) < answer)
        }
    }

    invariant not is_ready or every prices: Prices {
      owed(shape, prices, made, taken.size) == fares(shape, prices, ends[..end])
    }

    if last + 1 == drafts.size {
      drafts.grow_to(min(drafts.size + 256, first + shape.size()), Draft {})
    }

    spec stops = if is_ready { drafts[first..last + 1] } else { [] }
    is_end = drafts[end].parent > drafts[waiting].parent
    at = if is_end { end } else { waiting }
    end += Int(is_end)
    waiting += Int(not is_end)

    child = drafts[at]
    if child.parent == 0 { break }

    is_sibling = child.parent == current
    proof if is_ready and last >= first {
      shape.parents_are_in_order(child.parent - 1, current - 1)
    }

    current = child.parent
    last += Int(not is_sibling)
    size = (if is_sibling { size } else { 1 }) + child.size
    passes = (if is_sibling { passes } else { 0 }) + child.passes
    parents = shape.ranks_up_to_parent(current - 1, answers[0])
    answers = [answers[1], answers[2], parents]
    shape.child_starts.prefetch(parents - 512)
    shape.indexes.prefetch(parents)

    drafts[at].parent = u32(last - first)
    drafts[last] = Draft { index: shape.indexes[current - 1], parent: u32(parents), size, passes }

    spec rank = current - 1
    spec now_taken = if is_end { taken } else { taken + [drafts[at]] }
    spec now_made = if is_ready { made[..last - first] + [Made { rank, passes }] } else { made }
    proof if is_ready {
      position = u32(last - first)
      prove parents == shape.parent(rank) + 1
      prove drafts[first..last + 1]
        == (now_taken + stops[now_taken.size..])[..position] + [drafts[last]]

      merge_goes_on(shape, stops, made, taken, now_taken, child, drafts[last], rank, position)
      prove every prices: Prices {
        owed(shape, prices, now_made, now_taken.size) == fares(shape, prices, ends[..end])
      } by {
        passes_move_up(shape, prices, made, taken.size, child.passes, rank, position, is_end)
      }
    }

    spec made = now_made
    spec taken = now_taken
  }

  drafts.truncate(last + 1)

  // The merge stopped at a root, and only roots come after that.
  spec merged = if is_ready { drafts[first..] } else { [] }
  mark_roots(edit drafts[first..], waiting - 1 - first)
  proof if is_ready {
    merge_is_complete(shape, merged, made, taken, drafts[first..])
  }
}

fn mark_roots(edit stops: [Draft], start: Size) {
  claim are_rooted(old stops, stops, start)

  for at in start..stops.size { stops[at].parent = u32(stops.size) }
}

fn in_depth_first_order(edit drafts: [Draft], last_index: u32) -> Trail {
  spec tree = old drafts
  claim if is_drafted_forest(tree) { are_placed(tree, result.stops, 0) }

  var stops = List.filled(drafts.size, Stop { index: 0, end: 0, passes: 0 })

  // The first draft is the deepest.
  var levels = 0, ancestor: u32 = 0
  while ancestor < drafts.size { (levels, ancestor) = (levels + 1, drafts[ancestor].parent) }

  var next_root: u32 = 0
  for at in reverse 0..drafts.size {
    invariant if is_drafted_forest(tree) {
      are_placed(tree, stops, at)
        and offer_positions(tree, drafts, at)
        and next_root == end_of(tree, tree.size) - size_under(tree[..at], tree.size)
    }

    proof if is_drafted_forest(tree) {
      children_come_first(tree, at, at, tree.size)
      prove every other in at + 1..tree.size {
        position_of(tree, other) != position_of(tree, at)
      } by {
        positions_are_nested(tree, at, other)
      }
    }

    Draft { index, parent, size, passes } = drafts[at]
    edit next = if parent < drafts.size { drafts[parent].next_child() } else { next_root }
    position = next
    next = position + size
    drafts[at].next_child() = position + 1
    stops[position] = Stop { index, end: position + size, passes }
  }

  Trail { stops, levels, last_index }
}
