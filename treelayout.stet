// Rearranges a tree that's stored in an array, so that its lookups touch fewer blocks of memory.

pub module

import ./shape

pub trait Node = shape.Node
pub type NotATree = shape.NotATree
