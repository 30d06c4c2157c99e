// A node touches one run of blocks, and can only share those at its two ends.
part of blocks

internal spec fn Blocks.first_block(self, index: Int) -> Int { @start_of(index) / @block_bytes }

internal spec fn Blocks.last_block(self, index: Int) -> Int {
  (@start_of(index) + @node_bytes - 1) / @block_bytes
}

internal spec fn Blocks.is_edge(self, block: Int, index: Int) -> Bool {
  block == @first_block(index) or block == @last_block(index)
}

proof fn Blocks.touches_a_run(self, block: Int, index: u32) {
  claim @is_touched(block, index) == (@first_block(index) <= block <= @last_block(index))
}

internal proof fn Blocks.run_is_in_range(self, index: u32) {
  claim 0 <= @first_block(index) <= @last_block(index) < 1 << 63
}

internal proof fn Blocks.aligned_nodes_touch_one(self, index: u32) {
  require not @can_straddle()
  claim @first_block(index) == @last_block(index)

  (per_block, before) = (@block_bytes / @node_bytes, @offset / @node_bytes)
  prove @block_bytes == per_block * @node_bytes and @offset == before * @node_bytes
  first = @first_block(index)
  slot = before - @offset / @block_bytes * per_block + index - first * per_block
  prove slot < per_block
}

internal spec fn Blocks.is_edge_of_any(self, block: Int, indexes: [u32]) -> Bool {
  indexes.any(index => @is_edge(block, index))
}

// How many blocks a node adds to those of the nodes before it.
internal spec fn Blocks.added_by(self, index: u32, earlier: [u32]) -> Int {
  (first, last) = (@first_block(index), @last_block(index))
  Int(not @is_edge_of_any(first, earlier))
    + if first < last { last - first - 1 + Int(not @is_edge_of_any(last, earlier)) } else { 0 }
}

spec fn Blocks.touched_below(self, indexes: [u32], end: Int) -> Int {
  claim result == range_list(0, end).count(block => indexes.any(index => @is_touched(block, index)))

  if end <= 0 { return 0 }
  @touched_below(indexes, end - 1) + Int(indexes.any(index => @is_touched(end - 1, index)))
}

proof fn Blocks.adds_below(self, index: u32, earlier: [u32], end: Int) {
  require not earlier.has(index)
  claim @touched_below(earlier + [index], end)
    == @touched_below(earlier, end)
      + Int(@first_block(index) < end and not @is_edge_of_any(@first_block(index), earlier))
      + max(min(end, @last_block(index)) - @first_block(index) - 1, 0)
      + Int(
        @first_block(index) < @last_block(index) < end
          and not @is_edge_of_any(@last_block(index), earlier)
      )
  decreases max(end, 0)

  @run_is_in_range(index)
  if end > 0 {
    @adds_below(index, earlier, end - 1)
    @touches_a_run(end - 1, index)
    prove every other in earlier {
      (@is_touched(end - 1, index) and @is_touched(end - 1, other))
        == (@is_edge(end - 1, index) and @is_edge(end - 1, other))
    }
  }
}

internal proof fn Blocks.one_more_node(self, index: u32, earlier: [u32]) {
  require not earlier.has(index)
  claim @touched_by(earlier + [index]) == @touched_by(earlier) + @added_by(index, earlier)

  @adds_below(index, earlier, 1 << 63)
}

internal proof fn Blocks.order_is_ignored(self, index: u32, some_order: [u32], other_order: [u32]) {
  require (every other in some_order { other_order.has(other) }),
    every other in other_order { some_order.has(other) }
  claim @added_by(index, some_order) == @added_by(index, other_order)
}
