# Notes

## Rules that must always hold
1. Every lookup reaches the same answer after rearranging: no node is lost, repeated or altered, and
   each link leads to the node that it led to before. In a forest, no node ever changes trees.
   Closing the gaps loses no node either, reached or not.
2. Children keep their order.
3. A cycle, a shared child, a forest in which any node can be reached twice, or any other bad input
   is refused before anything moves. Finding it takes at most a few passes over the array's links.
4. Every real tree or forest is accepted, however deep, wide or lopsided it is.
5. My sample lookups never touch more blocks in all than they did: if they would, the old layout
   stays.
6. The block counts that I'm given are the true ones, for each tree and in total, for the array as
   it was and as it now is.
7. No answer depends on the number of cores, or on how the work is shared among them.
8. A program that imports the package can be released without proving anything about its nodes,
   unless it asks to. So the package has no `proved require`, and no claim below a record type.
9. Accepting or refusing a forest takes about as long as for one tree of as many nodes, however many
   trees it has.
10. Cutting the array to the reported length in use never loses a node that a root reaches.
11. A call that succeeds never leaves a link lost, added or leading to the wrong node, even if
    setting one link changes another.
12. A node at 0 that's listed as a forest's first root stays at 0.
13. Where 0 means "no child", a call doesn't panic over that, unless an unreached node links to a
    root that moves to 0.

## Closing the gaps
- It's off unless I ask for it. The reached nodes then get the slots from 0 on, tree by tree, and
  each tree is ordered as it would be in those slots. The unreached nodes follow in the order that
  they had, and links to them follow too. The array keeps its length.
- If closing them would touch more blocks on my lookups, they stay, and the report has the old
  layout's length in use. With no lookups, they always close.
- A call is refused for the same reasons with it as without it. It may take longer, as README.md
  says, since it moves the unreached nodes too.
- In a forest, a tree that already has just the slots that it gets still keeps a better layout of
  its own, while the other gaps close.
- The length in use is in the report of each call, and not in each tree's. It's one more than the
  highest index at which a reached node now lies, or 0 with no roots.

## Forests
- The listed trees' slots are pooled. The first listed tree gets the lowest, the second the next
  lowest, and so on. Each is ordered as a single tree in those slots would be.
- A tree that gets just the slots that it had keeps its old layout if its own lookups would touch
  more blocks. If the total would then still rise, nothing changes, and every tree counts as kept.
  So a tree that changes slots may be left worse off.
- A root that's listed twice, or a link to another listed tree's root, is `NotAForest`. A node that
  two trees share is a shared child, and a link to a tree's own root is a cycle. `NotATree` gets no
  new case, since a caller's `match` on it has to keep building.
- Of several faults, the first of these is named: a wrong number of visit counts, too long an array,
  the roots as listed, the trees as listed (each breadth first), and the lookups. A repeated root
  is at fault where it's listed for the second time.
- An empty list of roots is accepted, and moves nothing. Any lookup is then refused, and so are a
  wrong number of visit counts and too long an array.

## Other rules
- Nodes that no root reaches, such as free slots, a nil node or an unlisted tree, stay where they
  are, unless the gaps are closed. Their links follow any node that moves, and a link that leads
  outside the array is left alone. A cycle or a shared child among them isn't refused. So each call
  goes through the whole array.
- A link that can't hold its child's new index is the caller's bug, and panics, with some links
  already rewritten. That index may be the one that the root had, or in a forest any listed root.
  If the gaps are closed, it may be any index up to the highest that a reached node had.
- So is a `set_link` that leaves any node, reached or not, with another number of links, an empty
  link filled, or any other link wrong. Only the end result counts, so children that have to lie
  side by side may move together. A node's other contents are trusted.
- A sample lookup is the index of the node where it ends. It reads the whole of each node from its
  tree's root to there. It starts with an empty cache, and pays for each block once.
- If the two layouts touch equally many blocks, the new one is taken.
- In a new layout, the root has the lowest of the slots that its tree gets. So a link of 0 can mean
  "no child", with one limit: no unreached node may link to a root that moves to 0. That panics,
  since no link may be dropped silently, so empty such a link first.
- Van Emde Boas order cuts each piece at half its own height, and the top gets the smaller half.
- By traffic, a node counts as at least as busy as its children together. Of two equally busy
  subtrees, the larger comes first, even with no visits. Among those that a block takes or leaves
  out, a tie then goes to the one that's higher up, and then further left. Counts are compared as
  floats, so above 2^53 close ones may tie.
- Traffic packing is greedy, and adds no padding, so it may not be the best layout possible.
  Subtrees that are smaller than a block go last and share blocks, and the quietest may be split. So
  may a busy one, if free slots leave its block with too little room.
- Those small subtrees also go by traffic and then by size. If both tie, they go in the order that
  packing met them. That's depth first: it goes through the subtrees that a block left out, in the
  order above, and finishes each before the next. What's left of a split one is placed at once,
  before the next small subtree.
- If a tree has several faults, the refusal names the first that a breadth-first walk meets.
- `link_count` and `link` may be called on any node in the array, even one outside the tree, and
  more than once. A position is always below the node's number of links before the call.
- A node or a block may have from 1 to 2^30 bytes. Another size, an index outside the array given to
  `new_index`, or an array of another length given to `reorder` is the caller's bug, and panics.
- A block count of 2^63 or more panics, before anything moves.
