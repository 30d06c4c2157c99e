# Notes

## Rules that must always hold
1. Every lookup reaches the same answer after a call that succeeds. No node is lost, repeated or
   altered, reached or not, and none changes trees. No link is lost or added, and each keeps its
   position and leads to the node that it led to before, even if setting one link changes another.
   Cutting the array to the reported length in use loses no node that a root reaches.
2. Every real tree or forest is accepted, however deep, wide or lopsided it is. A cycle, a shared
   child, a node that can be reached twice, or any other bad input is refused before anything moves.
3. Finding a fault takes at most a few passes over the array's links. Accepting or refusing a forest
   takes about as long as for one tree of as many nodes, however many trees it has.
4. The block counts that I'm given are the true ones, for each tree and in total, for the array as
   it was and as it now is. The total never rises: if it would, the old layout stays.
5. No answer depends on the number of cores, or on how the work is shared among them.
6. A program that imports the package can be released without proving anything about its nodes,
   unless it asks to. So the package has no `proved require`, and no claim below a record type.
7. A node at 0 that's listed as a forest's first root stays at 0. Where 0 means "no child", a call
   doesn't panic over that, unless an unreached node links to a root that moves to 0.

## Refusals and links
- Of several faults, the first of these is named: a wrong number of visit counts, too long an array,
  the roots as listed, the trees as listed (each breadth first), and the lookups. A repeated root
  is at fault where it's listed for the second time.
- A link to a tree's own root is a cycle. `NotATree` gets no new case, since a caller's `match` on
  it has to keep building.
- A cycle or a shared child among the nodes that no root reaches isn't refused. Their links follow
  any node that moves, and a link of theirs that leads outside the array is left alone.
- `link_count` and `link` may be called on any node in the array, reached or not, and more than
  once. A position is always below the node's number of links before the call.
- A node's links are only judged once they've all been set, so children that have to lie side by
  side may move together.

## The orders
- In a new layout, a root has the lowest of the slots that its tree gets.
- Van Emde Boas order cuts each piece at half its own height, and the top gets the smaller half.
- By traffic, a node counts as at least as busy as its children together. Of two equally busy
  subtrees, the larger comes first, even with no visits. Among those that a block takes or leaves
  out, a tie then goes to the one that's higher up, and then further left. Counts are compared as
  floats, so above 2^53 close ones may tie.
- Traffic packing is greedy, and adds no padding, so it may not be the best layout possible.
  Subtrees that are smaller than a block go last and share blocks, and the quietest may be split. So
  may a busy one, if free slots leave its block with too little room.
- Those small subtrees also go by traffic and then by size. If both tie, they go in the order that
  packing met them. That's depth first: it goes through the subtrees that a block left out, in the
  order above, and finishes each before the next. What's left of a split one is placed at once,
  before the next small subtree, even a larger one.
