// Rearranges a tree that's stored in an array, so that its lookups touch fewer blocks of memory.

pub module

import ./blocks as cache
import ./sample { Sample }
import ./shape as shapes { Shape }

pub type ByteCount = cache.ByteCount

pub trait Node = shapes.Node
pub type Blocks = cache.Blocks
pub type NotATree = shapes.NotATree
pub type LookupOutsideTree = sample.LookupOutsideTree

// Returns how many blocks the lookups touch in all. Each is given as the index of the node where
// it ends. It reads every node from the root to there, and pays once for each block among them.
pub fn count_blocks<T: Node>(nodes: [T], root: Int, blocks: Blocks, lookups: [Int]) -> Int
    fails NotATree | LookupOutsideTree {
  shape = Shape.of(nodes, root)
  Sample.of(shape, lookups).blocks_touched(shape.indexes, blocks)
}
