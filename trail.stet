// The merged paths of some lookups. Counting their blocks takes no longer when many share a deep
// one.
part proofs/tallies

import ./blocks { Blocks }
import ./caches { Cache, FullTable, HashTable, can_fetch, is_empty }
import ./work { cached_size, prefetch_distance }

// A node that `passes` of the lookups read. The stops below it follow it, up to the position `end`.
pub data Stop { index: u32, end: u32, passes: u32 }

// The stops are in depth-first order, one tree after another as they were listed. `last_index` is
// that of the whole array.
pub data Trail { stops: List<Stop>, levels: Size, last_index: u32 }

// Adds up the distinct blocks of each lookup. This is one tree's own path, for speed: it counts as
// `tallies` does, by `count_fetches`, but in one run and with no list.
pub simd fn Trail.blocks_touched(self, blocks: Blocks, moves: [u32]?) -> Int {
  claim if are_nested(@stops) { result == fetches(@stops, blocks, moves, @stops.size) }

  // Each call is inlined, so that neither loop tests `moves` at every stop.
  if moves is some(new_indexes) {
    @count_all(blocks, new_indexes)
  } else {
    @count_all(blocks, none)
  }
}

inline fn Trail.count_all(self, blocks: Blocks, moves: [u32]?) -> Int {
  claim if are_nested(@stops) { result == fetches(@stops, blocks, moves, @stops.size) }

  if @full_table_size(blocks) is some(size) {
    var table = FullTable.new(size)
    return @count_fetches(0, @stops.size, blocks, moves, edit table)
  }

  var table = @hash_table()
  @count_fetches(0, @stops.size, blocks, moves, edit table)
}

// The blocks that are touched by a trail's lookups in one tree.
pub data Tally { tree: Size, blocks: Int }

// Returns a tally for each tree that has stops.
pub simd fn Trail.tallies(self, roots: [Int], blocks: Blocks, moves: [u32]?) -> List<Tally> {
  claim if are_nested(@stops) and roots.all_distinct(root => root) {
    @has_tallied(result, roots, blocks, moves, @stops.size)
  }

  if @full_table_size(blocks) is some(size) {
    return @tally_fetches(roots, blocks, moves, FullTable.new(size))
  }

  @tally_fetches(roots, blocks, moves, @hash_table())
}

inline fn Trail.tally_fetches<C: Cache>(
  self,
  roots: [Int],
  blocks: Blocks,
  moves: [u32]?,
  take cache: C,
) -> List<Tally> {
  spec is_ready = are_nested(@stops) and roots.all_distinct(root => root) and is_empty(old cache)
  claim if is_ready { @has_tallied(result, roots, blocks, moves, @stops.size) }

  var found = List<Tally>(), start: Size = 0, tree: Size = 0
  while @stops.get(start) is some(root) {
    invariant if is_ready {
      top_of(@stops, start) == start
        and has_fetched(cache, @stops, blocks, moves, start)
        and @has_tallied(found, roots, blocks, moves, start)
    }

    tree += roots[tree..].find(root.index) else panic("a trail has its trees in the listed order")
    found.push(Tally { tree, blocks: @count_fetches(start, root.end, blocks, moves, edit cache) })
    proof if is_ready { a_tree_is_one_run(@stops, blocks, moves, start, root.end) }
    start = root.end
  }

  found
}

// Clearing a table of every block only pays if it has at most this many for each stop.
const most_blocks_per_stop = 16

// That table is only used if it would also stay in the processor's cache.
inline fn Trail.full_table_size(self, blocks: Blocks) -> Int? {
  block_count = blocks.last_of(@last_index) + 1
  if block_count <= min(cached_size, most_blocks_per_stop * @stops.size) {
    block_count
  } else {
    none
  }
}

// A node takes up to two entries of the hash table, so this keeps it at most half full.
const entries_per_level = 4

// Searches are quicker in an emptier table. This is rounded up to 1,024 entries, or 16 KB, which
// still fits in a core's fastest cache. A short trail gets fewer, since they have to be cleared.
const roomy_entries = 1000

// This only keeps the blocks of the current path.
inline fn Trail.hash_table(self) -> HashTable {
  HashTable.new(max(entries_per_level * @levels, min(@stops.size, roomy_entries)))
}

// The first node on a path that touches a block fetches it, and the stops below that one get it
// free. The cache has to have been through the stops before `start`.
inline fn Trail.count_fetches<C: Cache>(
  self,
  start: Size,
  end: Size,
  blocks: Blocks,
  moves: [u32]?,
  edit cache: C,
) -> Int {
  require start <= end <= @stops.size
  spec is_ready = are_nested(@stops) and has_fetched(old cache, @stops, blocks, moves, start)
  spec earlier = fetches(@stops, blocks, moves, start)
  claim if is_ready {
    earlier + result == fetches(@stops, blocks, moves, end)
      and has_fetched(cache, @stops, blocks, moves, end)
  }

  can_straddle = blocks.can_straddle()
  var total = 0
  for position in start..end {
    invariant if is_ready {
      earlier + total == fetches(@stops, blocks, moves, position)
        and has_fetched(cache, @stops, blocks, moves, position)
    }

    stop = @stops[position]
    index = @index_at(position, moves)
    proof {
      blocks.run_is_in_range(index)
      if not can_straddle { blocks.aligned_nodes_touch_one(index) }
      if is_ready { cache_has_the_path(cache, @stops, blocks, moves, position) }
    }

    first = blocks.first_of(index)
    var fetched = Int(cache.fetch(first, position, stop.end))
    if can_straddle {
      // No other node has a byte in the blocks between these two.
      last = blocks.last_of(index)
      fetched += max(last - first - 1, 0) + Int(cache.fetch(last, position, stop.end))
    }

    // Those are just the blocks that no node above this one has touched.
    prove if is_ready {
      fetched == blocks.added_by(index, above(@stops, moves, position, position))
    }

    total += fetched * stop.passes
  }

  total
}

inline fn Trail.index_at(self, position: Size, moves: [u32]?) -> u32 {
  new_indexes = moves else return @stops[position].index
  if @stops.get(position + prefetch_distance) is some(later) { new_indexes.prefetch(later.index) }
  new_indexes[@stops[position].index]
}

// The claims above are written in terms of these definitions.

pub spec fn place_of(moves: [u32]?, index: u32) -> u32 {
  if moves is some(new_indexes) and index < new_indexes.size { new_indexes[index] } else { index }
}

// A stop that's below another ends no later than it.
pub spec fn are_nested(stops: [Stop]) -> Bool {
  every position, stop in stops {
    position < stop.end and every earlier in 0..position {
      stops[earlier].end <= position or stop.end <= stops[earlier].end
    }
  }
}

// The places of those of the first `count` stops that a position is below.
pub spec fn above(stops: [Stop], moves: [u32]?, position: Int, count: Int) -> [u32] {
  require 0 <= count <= stops.size
  claim every place in result {
    any earlier in 0..count {
      position < stops[earlier].end and place == place_of(moves, stops[earlier].index)
    }
  }

  claim every earlier in 0..count {
    if position < stops[earlier].end { result.has(place_of(moves, stops[earlier].index)) }
  }

  if count == 0 { return [] }
  stop = stops[count - 1]
  above(stops, moves, position, count - 1)
    + if position < stop.end { [place_of(moves, stop.index)] } else { [] }
}

// How many blocks are fetched at the first `count` stops, by all the lookups that pass them.
pub spec fn fetches(stops: [Stop], blocks: Blocks, moves: [u32]?, count: Int) -> Int {
  if not 0 < count <= stops.size { return 0 }
  stop = stops[count - 1]
  added = blocks.added_by(place_of(moves, stop.index), above(stops, moves, count - 1, count - 1))
  fetches(stops, blocks, moves, count - 1) + added * stop.passes
}

// The cache holds the blocks at the edges of the first `count` stops, each until its stop ends.
spec fn has_fetched<C: Cache>(
  cache: C,
  stops: [Stop],
  blocks: Blocks,
  moves: [u32]?,
  count: Int,
) -> Bool {
  count <= stops.size
    and cache.is_sound()
    and (every end: Size {
      if end > 0 and cache.has_lapse_at(end) {
        any earlier in 0..count { stops[earlier].end == end }
      }
    })
    and every block: Int {
      every position: Size {
        if position >= count {
          cache.holds(block, position) == any earlier in 0..count {
            position < stops[earlier].end
              and blocks.is_edge(block, place_of(moves, stops[earlier].index))
          }
        }
      }
    }
}

proof fn cache_has_the_path<C: Cache>(
  cache: C,
  stops: [Stop],
  blocks: Blocks,
  moves: [u32]?,
  position: Size,
) {
  require position < stops.size,
    are_nested(stops),
    has_fetched(cache, stops, blocks, moves, position)
  claim can_fetch(cache, position, stops[position].end)
  claim every block: Int {
    cache.holds(block, position)
      == blocks.is_edge_of_any(block, above(stops, moves, position, position))
  }
}
