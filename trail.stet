// The merged paths of some lookups. Counting their blocks takes no longer when many share a deep
// one.
import ./blocks { Blocks }
import ./work { cached_size, prefetch_distance }

// A node that `passes` of the lookups read. The stops below it follow it, up to the position `end`.
pub data Stop { index: u32, end: u32, passes: u32 }

// The stops are in depth-first order. `last_index` is that of the whole array.
pub data Trail { stops: List<Stop>, levels: Size, last_index: u32 }

// Adds up the distinct blocks of each lookup.
pub simd fn Trail.blocks_touched(self, blocks: Blocks) -> Int {
  @count_blocks(blocks, position => @stops[position].index)
}

// The same, if the nodes were moved.
pub simd fn Trail.blocks_touched_at(self, new_indexes: [u32], blocks: Blocks) -> Int {
  @count_blocks(blocks, position => {
    if @stops.get(position + prefetch_distance) is some(later) { new_indexes.prefetch(later.index) }
    new_indexes[@stops[position].index]
  })
}

// The first node on a path that touches a block fetches it, and the stops below that one get it
// free. If a table of every block wouldn't stay in the cache, it only keeps those of the current
// path.
inline fn Trail.count_blocks(self, blocks: Blocks, index_at: fn(Size) -> u32) -> Int {
  block_count = blocks.last_of(@last_index) + 1
  if block_count <= min(cached_size, 16 * @stops.size) {
    var free_until = List.filled(block_count, u32(0))
    return @count_fetches(
      blocks,
      index_at,
      (block, position, end) => fetch(edit free_until[block], position, end),
    )
  }

  var table = List.filled(1 << max(4 * @levels, min(@stops.size, 1000)).bit_width(), Entry {})
  @count_fetches(blocks, index_at, (block, position, end) => {
    edit entry = table[find_entry(table, block, position)]
    entry.block = block
    fetch(edit entry.free_until, position, end)
  })
}

inline fn Trail.count_fetches(
  self,
  blocks: Blocks,
  index_at: fn(Size) -> u32,
  fetches: fn(Int, Size, u32) -> Bool,
) -> Int {
  can_straddle = blocks.can_straddle()
  var total = 0
  for position, stop in @stops {
    index = index_at(position)
    first = blocks.first_of(index)
    var fetched = Int(fetches(first, position, stop.end))
    if can_straddle {
      // No other node has a byte in the blocks between these two.
      last = blocks.last_of(index)
      fetched += max(last - first - 1, 0) + Int(fetches(last, position, stop.end))
    }

    total += fetched * stop.passes
  }

  total
}

// Returns whether a block has to be fetched at this position.
inline fn fetch(edit free_until: u32, position: Size, end: u32) -> Bool {
  replace(edit free_until, max(free_until, end)) <= position
}

// An entry in a hash table of blocks. It's vacant again from the position `free_until`.
data Entry { block: Int = 0, free_until: u32 = 0 }

// Finds a block's entry or a vacant one. They lapse newest first, so no search has to go further.
inline fn find_entry(table: [Entry], block: Int, position: Size) -> Int {
  var at = Int((u64.wrap(block) *% 0x9e37_79b9_7f4a_7c15).mul_high(u64(table.size)))
  while (table[at].free_until > position) & (table[at].block != block) {
    at = (at + 1) & (table.size - 1)
  }

  at
}
