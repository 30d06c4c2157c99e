// Counts the blocks that sample lookups touch.
import ./blocks { Blocks }
import ./index_set { IndexSet, Numbering }
import ./shape { Shape }
import ./work { Grain, prefetch_distance }

// A lookup is given as the index of the node where it ends, which has to be in the tree.
pub data LookupOutsideTree { position: Int, index: Int }

LookupOutsideTree is Shown {
  fn text(self) -> Text {
    "lookup {@position} ends at {@index}, which isn't a node of the tree"
  }
}

pub fn check_lookups(shape: Shape, lookups: [Int]) fails LookupOutsideTree {
  if lookups.find_where(index => not shape.has(index)) is some(position) {
    fail LookupOutsideTree { position, index: lookups[position] }
  }
}

// A node that `passes` of the lookups read. The stops below it follow it, up to the position `end`.
data Stop { index: u32, end: u32, passes: u32 }

// The part of the tree that each batch of lookups reads, in depth-first order. Paths are merged, so
// counting doesn't take longer when many lookups share a deep one.
pub type Sample { batches: List<List<Stop>> }

// The lookups have to have passed check_lookups.
pub fn Sample.of(
  shape: Shape,
  lookups: [Int],
  grain: Grain,
  batch_size: u32 = 0xffff_ffff,
) -> Sample {
  Sample {
    batches: lookups.chunks(batch_size).map(batch => {
      var drafts = find_ends(shape, batch, grain)
      first_stop = drafts.size
      add_stops(edit drafts, shape)
      in_depth_first_order(edit drafts[first_stop..])
    }),
  }
}

// A stop that's being worked out, with the number of stops in its subtree. `link` first holds its
// parent's rank plus one, or 0 for none. It's then the parent's position among the drafts, and last
// the position where its own next child goes.
data Draft { index: u32 = 0, link: u32 = 0, size: u32 = 0, passes: u32 = 0 }

// Returns an empty child for each node where lookups end, highest rank first, and then a blank.
simd fn find_ends(shape: Shape, lookups: [Int], grain: Grain) -> List<Draft> {
  var ends = IndexSet.new(shape.array_size)
  for index in lookups { ends.add(u32(index)) }

  numbering = ends.numbering()
  var counts = List.filled(numbering.count, u32(0))
  for index in lookups { counts[numbering.count_below(u32(index))] += 1 }

  found = work.filled_by(shape.size().ceil_div(grain), 1, chunk => {
    ranks_among(shape.indexes.chunk_up_to(chunk, grain), chunk * grain, ends)
  })

  var drafts = List<Draft>()
  drafts.reserve_exact(counts.size + 1 + shape.size())
  for ranks in reverse found {
    for rank in reverse ranks {
      passes = counts[numbering.count_below(rank.1)]
      drafts.push(Draft { link: rank.0 + 1, passes })
    }
  }

  drafts.push(Draft {})
  drafts
}

simd fn ranks_among(indexes: [u32], first_rank: Int, wanted: IndexSet) -> List<(u32, u32)> {
  var found = List.filled(indexes.size, u32(0)), count: Size = 0
  for at, index in indexes {
    found[count] = u32(at)
    count += Int(wanted.has(index))
  }

  found[..count].map(at => (u32(first_rank + at), indexes[at]))
}

// Adds a draft for each node on a path to the ends, highest rank first. Parents come in the same
// order as their children, so it only takes a merge of the ends with the stops that are being made.
// The steps are hard to predict, and are written without branches.
simd fn add_stops(edit drafts: List<Draft>, shape: Shape) {
  first = drafts.size
  var end: Size = 0, waiting: Size = first, last = first - 1
  var current: u32 = 0, size: u32 = 0, passes: u32 = 0, parents: Size = shape.size()
  loop {
    if last + 1 == drafts.size {
      drafts.grow_to(min(drafts.size + 256, first + shape.size()), Draft {})
    }

    is_end = drafts[end].link > drafts[waiting].link
    at = if is_end { end } else { waiting }
    end += Int(is_end)
    waiting += Int(not is_end)

    child = drafts[at]
    if child.link == 0 { break }
    is_sibling = child.link == current
    current = child.link
    last += Int(not is_sibling)
    size = (if is_sibling { size } else { 1 }) + child.size
    passes = (if is_sibling { passes } else { 0 }) + child.passes
    parents = shape.ranks_up_to_parent(current - 1, parents)

    drafts[at].link = u32(last - first)
    drafts[last] = Draft { index: shape.indexes[current - 1], link: u32(parents), size, passes }
  }

  drafts.truncate(last + 1)
}

fn in_depth_first_order(edit drafts: [Draft]) -> List<Stop> {
  var stops = List.filled(drafts.size, Stop { index: 0, end: 0, passes: 0 })
  root = drafts.size - 1
  stops[0] = Stop { index: drafts[root].index, end: drafts[root].size, passes: drafts[root].passes }
  drafts[root].link = 1
  for at in reverse 0..root {
    Draft { index, link, size, passes } = drafts[at]
    position = drafts[link].link
    drafts[link].link = position + size
    drafts[at].link = position + 1
    stops[position] = Stop { index, end: position + size, passes }
  }

  stops
}

// Follows the nodes to where a new layout would put them.
pub fn Sample.moved_to(take self, new_indexes: [u32], grain: Grain) -> Sample {
  for edit stops in @batches {
    stops.parallel_chunks(grain, (_, edit chunk) => {
      for edit stop in chunk { stop.index = new_indexes[stop.index] }
    })
  }

  self
}

// Adds up the distinct blocks of each lookup, in an array of `array_size` nodes.
pub fn Sample.blocks_touched(self, array_size: Size, blocks: Blocks) -> Int {
  @batches.sum(stops => if blocks.node_bytes <= blocks.block_bytes {
    touched_by_small_nodes(stops, array_size, blocks)
  } else {
    touched_by_large_nodes(stops, array_size, blocks)
  })
}

// The first node on a path that touches a block fetches it, and the stops below that one get it
// free. Returns how many lookups have to fetch it at this stop.
inline fn fetch(edit free_until: u32, position: Int, stop: Stop) -> Int {
  is_missing = free_until <= position
  free_until = max(free_until, stop.end)
  Int(is_missing) * stop.passes
}

// Each node is in one block or two.
simd fn touched_by_small_nodes(stops: [Stop], array_size: Size, blocks: Blocks) -> Int {
  var free_until = List.filled(blocks.last_of(u32(array_size - 1)) + 1, u32(0)), total = 0
  for position, stop in stops {
    if stops.get(position + prefetch_distance) is some(later) {
      free_until.prefetch(blocks.first_of(later.index))
    }

    total += fetch(edit free_until[blocks.first_of(stop.index)], position, stop)
    total += fetch(edit free_until[blocks.last_of(stop.index)], position, stop)
  }

  total
}

// A node only shares a block where it meets a neighbor, so the others need no record.
fn touched_by_large_nodes(stops: [Stop], array_size: Size, blocks: Blocks) -> Int {
  var free_until = List.filled(array_size + 1, u32(0)), total = 0
  for position, stop in stops {
    var own = blocks.last_of(stop.index) - blocks.first_of(stop.index) + 1
    for border in [stop.index, stop.index + 1] {
      if blocks.starts_block(border) { continue }
      own -= 1
      total += fetch(edit free_until[border], position, stop)
    }

    total += own * stop.passes
  }

  total
}
