# Notes

## Open questions about the spec
- **What about nodes that the root doesn't reach,** such as free slots, a nil node or a second tree?
  They stay where they are, and the tree is rearranged within the slots that it already has. Their
  links into the tree are repaired, and their other links are left alone. They aren't part of the
  tree, so a cycle or a shared child among them isn't refused.
- **What is a sample lookup?** The index of the node where it ends. It reads the whole of each node
  from the root to there. It starts with an empty cache, and pays for each block once.

## Rules that must always hold
1. Every lookup reaches the same answer after rearranging: no node is lost, repeated or altered, and
   each link leads to the node that it led to before.
2. Children keep their order.
3. A cycle, a shared child or any other bad input is refused before anything moves.
4. Every real tree is accepted, however deep, wide or lopsided it is.
5. My sample lookups never touch more blocks than they did: if they would, the old layout stays.
6. The block counts that I'm given are the true ones, for the array as it was and as it now is.
