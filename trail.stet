// The merged paths of some lookups. Counting their blocks takes no longer when many share a deep
// one.
import ./blocks { Blocks }
import ./work { prefetch_distance }

// A node that `passes` of the lookups read. The stops below it follow it, up to the position `end`.
pub data Stop { index: u32, end: u32, passes: u32 }

// The stops are in depth-first order.
pub data Trail { stops: List<Stop>, levels: Size }

// Adds up the distinct blocks of each lookup.
pub simd fn Trail.blocks_touched(self, blocks: Blocks) -> Int {
  @count_blocks(blocks, position => @stops[position].index)
}

// The same, if the nodes were moved.
pub simd fn Trail.blocks_touched_at(self, new_indexes: [u32], blocks: Blocks) -> Int {
  @count_blocks(blocks, position => {
    if @stops.get(position + prefetch_distance) is some(later) { new_indexes.prefetch(later.index) }
    new_indexes[@stops[position].index]
  })
}

// The first node on a path that touches a block fetches it, and the stops below that one get it
// free.
inline fn Trail.count_blocks(self, blocks: Blocks, index_at: fn(Size) -> u32) -> Int {
  wanted = max(4 * @levels, min(@stops.size, 1000))
  var table = List.filled(1 << wanted.bit_width(), Fetch { block: 0, end: 0 }), total = 0
  can_straddle = blocks.can_straddle()
  for position, stop in @stops {
    index = index_at(position)
    first = blocks.first_of(index)
    var fetched = fetch(edit table, first, position, stop.end)
    if can_straddle {
      // No other node has a byte in the blocks between these two.
      last = blocks.last_of(index)
      fetched += max(last - first - 1, 0) + fetch(edit table, last, position, stop.end)
    }

    total += fetched * stop.passes
  }

  total
}

// An entry in a hash table of the current path's blocks. It's vacant again from the position `end`.
// Entries lapse newest first, so a search never has to go past a vacant one.
data Fetch { block: Int, end: u32 }

// Returns 1 if the block has to be fetched at this position, and otherwise 0.
inline fn fetch(edit table: [Fetch], block: Int, position: Size, end: u32) -> Int {
  var at = Int((u64.wrap(block) *% 0x9e37_79b9_7f4a_7c15).mul_high(u64(table.size)))
  while (table[at].end > position) & (table[at].block != block) { at = (at + 1) & (table.size - 1) }

  earlier_end = table[at].end
  table[at] = Fetch { block, end: max(earlier_end, end) }
  Int(earlier_end <= position)
}
