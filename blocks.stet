// Where an array's nodes fall among the blocks of a cache.

// The upper limit lets an Int hold the address of any byte in an array of 2^32 nodes.
pub type ByteCount = Int where 1 <= it <= 1 << 30

// A block is whatever the cache fetches at once, such as a line, a page or a sector. Neither size
// has to divide the other, and a node that straddles blocks touches them all.
pub data Blocks {
  node_bytes: ByteCount,
  block_bytes: ByteCount = 64,
  // How far past the start of a block the array begins, as it does after a file's header.
  offset: u32 = 0,
}

// The block that has the first byte of the node at an index.
internal fn Blocks.first_of(self, index: u32) -> Int {
  (Int(index) * @node_bytes + @offset % @block_bytes) / @block_bytes
}

// The block that has its last byte.
internal fn Blocks.last_of(self, index: u32) -> Int {
  ((Int(index) + 1) * @node_bytes + @offset % @block_bytes - 1) / @block_bytes
}
