# Notes

## Open questions about the spec
- **What about nodes that the root doesn't reach,** such as free slots, a nil node or a second tree?
  They stay where they are, and the tree is rearranged within the slots that it already has. Their
  links into the tree are repaired, and their other links are left alone. They aren't part of the
  tree, so a cycle or a shared child among them isn't refused. This makes each call go through the
  whole array, so rearranging every tree of a forest in one array takes quadratic time. A call that
  took all the roots at once wouldn't.
- **What if a link can't hold its child's new index?** That can happen if the root is where no link
  could lead. It's taken to be the caller's bug, and panics, with some links already rewritten. To
  refuse it beforehand, `Node` would have to say at run time which indexes a link can hold.
- **What is a sample lookup?** The index of the node where it ends. It reads the whole of each node
  from the root to there. It starts with an empty cache, and pays for each block once.

## Rules that must always hold
1. Every lookup reaches the same answer after rearranging: no node is lost, repeated or altered, and
   each link leads to the node that it led to before.
2. Children keep their order.
3. A cycle, a shared child or any other bad input is refused before anything moves. Finding it takes
   at most a few passes over the array's links.
4. Every real tree is accepted, however deep, wide or lopsided it is.
5. My sample lookups never touch more blocks than they did: if they would, the old layout stays.
6. The block counts that I'm given are the true ones, for the array as it was and as it now is.
7. No answer depends on the number of cores, or on how the work is shared among them.
8. A program that imports the package can be released without proving anything about its nodes,
   unless it asks to. So the package has no `proved require`, and no claim below a record type.

## Other rules
- If the two layouts touch equally many blocks, the new one is taken.
- In a new layout, the root has the lowest of the tree's indexes. So where the root is at 0, a link
  of 0 can mean "no child".
- Van Emde Boas order cuts each piece at half its own height, and the top gets the smaller half.
- By traffic, a node counts as at least as busy as its children together. Of two equally busy
  subtrees, the larger comes first, and then the one that's higher up or further left. Counts are
  compared as floats, so above 2^53 close ones may tie.
- Traffic packing is greedy, and adds no padding, so it may not be the best layout possible.
  Subtrees that are smaller than a block go last and share blocks, and the quietest may be split. So
  may a busy one, if free slots leave its block with too little room.
- If a tree has several faults, the refusal names the first that a breadth-first walk meets.
- `link_count` and `link` may be called on any node in the array, even one outside the tree, and
  more than once.
- A node or a block may have from 1 to 2^30 bytes. Another size, an index outside the array given to
  `new_index`, or an array of another length given to `reorder` is the caller's bug, and panics.
- A block count of 2^63 or more panics, before anything moves.
