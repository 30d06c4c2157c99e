// Where an array's nodes fall among the blocks of a cache.

part proofs/spans

// The upper limit lets an Int hold the address of any byte in an array of 2^32 nodes.
pub type ByteCount = Int where 1 <= it <= 1 << 30

// A block is whatever the cache fetches at once, such as a line, a page or a sector. Neither size
// has to divide the other, and a node that straddles blocks touches them all.
pub data Blocks {
  node_bytes: ByteCount,
  block_bytes: ByteCount = 64,
  // How far past the start of a block the array begins, as it does after a file's header.
  offset: u32 = 0,
}

// The block that has the first byte of the node at an index.
internal inline fn Blocks.first_of(self, index: u32) -> Int {
  claim result == @start_of(index) / @block_bytes

  @block_at(@address_of(index))
}

// The block that has its last byte.
internal inline fn Blocks.last_of(self, index: u32) -> Int {
  claim result == (@start_of(index) + @node_bytes - 1) / @block_bytes

  @block_at(@address_of(index) + @node_bytes - 1)
}

// Whether any node can have bytes in more than one block.
internal fn Blocks.can_straddle(self) -> Bool {
  @block_bytes % @node_bytes != 0 or @offset % @node_bytes != 0
}

// Addresses count from the start of the array's first block.
inline fn Blocks.address_of(self, index: u32) -> Int {
  Int(index) * @node_bytes + @offset % @block_bytes
}

// A block's size is nearly always a power of two, which needs no division.
inline fn Blocks.block_at(self, address: Int) -> Int {
  claim if address >= 0 { result == address / @block_bytes }

  if @block_bytes.is_power_of_two() {
    address >> @block_bytes.trailing_zeros()
  } else {
    address / @block_bytes
  }
}

// The lowest index whose node starts in a later block than this one's.
internal fn Blocks.first_in_later_block(self, index: u32) -> Int {
  index + (@block_bytes - @address_of(index) % @block_bytes).ceil_div(@node_bytes)
}

// The claims about block counts are written in terms of these definitions.

// How far a node is from the start of the array's first block.
internal spec fn Blocks.start_of(self, index: Int) -> Int {
  @offset % @block_bytes + index * @node_bytes
}

// Some byte of the node at an index is in this block.
internal spec fn Blocks.is_touched(self, block: Int, index: Int) -> Bool {
  opaque

  @start_of(index) < (block + 1) * @block_bytes and block * @block_bytes < @start_of(index + 1)
}

// Every block that an array could have a byte in, and more.
internal spec fn Blocks.all(self) -> [Int] { range_list(0, 1 << 63) }

// How many different blocks hold some byte of the nodes at these indexes.
internal spec fn Blocks.touched_by(self, indexes: [Int]) -> Int {
  @all().count(block => indexes.any(index => @is_touched(block, index)))
}
