# treelayout

A large tree that grows in an array ends up with its nodes scattered, so each step of a lookup
misses the cache. This package moves the nodes into a better order, in the same array, and repairs
their child indexes. It works on your own node type, and on a tree or a forest of any shape. Every
lookup reaches the same answer afterwards, and the package tells you how many blocks of memory your
lookups touch before and after.

## Rearranging a tree
Add the package to a program with `stet add PATH/TO/treelayout local/treelayout`. Then give your
node type the `Node` trait, which says how to read and set its links, and call `rearrange`. Put this
in src/main.stet, and run it with `stet run`:

```stet
import local/treelayout { Blocks, Node }

// A decision tree. A child of -1 means that there's none.
data Decision { threshold: F64, children: [i32; 2] = [-1, -1] }

Decision is Node {
  is_thread_safe = true  // This is optional, and lets several cores read and move the nodes.

  fn link_count(self) -> Size { 2 }
  fn link(self, position: Size) -> Int? {
    if @children[position] < 0 { none } else { Int(@children[position]) }
  }

  fn set_link(edit self, position: Size, index: u32) { @children[position] = i32(index) }
}

fn main() {
  var nodes = [
    Decision { threshold: 0.2 },
    Decision { threshold: 0.9 },
    Decision { threshold: 0.5, children: [0, 1] },
  ]

  blocks = Blocks { node_bytes: 16, block_bytes: 32 }
  lookups = [1, 1, 0]  // Each is the index where a real lookup ended.
  visits: List<u64> = [1, 2, 3]  // How often each node was visited.

  report = treelayout.rearrange(edit nodes, 2, blocks, lookups, :by_traffic(visits))
  Console.print("root {report.root}, {report.blocks_before} -> {report.blocks_after} blocks")
}
```

This prints `root 0, 6 -> 4 blocks`. **Use `report.root` from then on,** since the root moves too.

A block is whatever your cache fetches at once, such as a line or a page. `Blocks` has the bytes in
a node, the bytes in a block (64 unless you say), and the `offset` of the array from the start of a
block (0 unless you say). Neither size has to divide the other, and a node that straddles blocks
touches them all.

The lookups are a sample that judges the new layout. Each reads the whole of every node from the
root to its end, starts with an empty cache, and pays once for each block. If they would touch more
blocks in all, the old layout stays. If they would touch as many, or there are none, the new one is
taken. Nodes that the root doesn't reach stay where they are, unless you close the gaps, so an array
may have free slots or other trees.

| Call | What it does |
|-|-|
| `rearrange(edit nodes, root, blocks, lookups)` | Puts the tree in van Emde Boas order, which groups nodes recursively by height. It needs no counts, and suits every block size at once. |
| `rearrange(…, :by_traffic(visits))` | Packs the busiest paths into blocks of the given size. `visits` has a count for each index. Counting only at the leaves is enough. |
| `rearrange(…, close_gaps: true)` | Also gives the tree the array's first slots, in either order (see Closing the gaps). |
| `report.root`, `.blocks_before`, `.blocks_after` | Give the root's index now, and the blocks that all the lookups touched before and touch now. |
| `report.kept_old_layout` | Says that the new layout would have touched more blocks, so nothing changed. |
| `report.length_in_use` | Is one more than the highest index that a node of the tree now has. Cutting the array there loses none of them. |
| `report.new_index(old_index)` | Says where a node is now. Use it for any index that isn't a child link, such as a parent's, or a saved lookup. |
| `report.reorder(edit items)` | Moves a second array in step with the nodes, such as their values or visit counts. |
| `report.reorder_in_parallel(edit items)` | Does the same, on several cores if the array is large. |
| `count_blocks(nodes, root, blocks, lookups)` | Counts without moving anything, as for other lookups or another block size. |

demo/ lays out a search tree in both orders, and is a good place to start from. Build it with
`stet build demo/main.stet -o tmp/demo`, and `tmp/demo` prints:

    1000 lookups in a tree of 20000 keys
    van Emde Boas: 17014 -> 11494 cache lines, same answers
    by traffic: 17014 -> 7031 cache lines, same answers

## Forests
If one array holds many trees, pass all their roots in one call. With the same `Decision` as above:

```stet
fn main() {
  // Two trees that grew side by side.
  var nodes = [
    Decision { threshold: 0.5, children: [2, 4] },
    Decision { threshold: 0.6, children: [3, 5] },
    Decision { threshold: 0.1 },
    Decision { threshold: 0.2 },
    Decision { threshold: 0.8 },
    Decision { threshold: 0.9 },
  ]

  blocks = Blocks { node_bytes: 16, block_bytes: 48 }
  lookups = [4, 5, 2]  // Each may end in any of the trees.

  report = treelayout.rearrange_forest(edit nodes, [0, 1], blocks, lookups)
  roots = report.trees.map(tree => tree.root)  // Use these from now on.
  Console.print("roots {roots}, {report.blocks_before} -> {report.blocks_after} blocks")
}
```

This prints `roots [0, 3], 5 -> 3 blocks`.

| Call | What it does |
|-|-|
| `rearrange_forest(edit nodes, roots, blocks, lookups)` | Rearranges all the listed trees. It takes `:by_traffic(visits)` and `close_gaps: true` too. |
| `report.trees` | Has a `TreeReport` for each tree, as listed, with its `root`, `node_count`, `blocks_before`, `blocks_after` and `kept_old_layout`. |
| `report.blocks_before`, `.blocks_after` | Give the totals for all the trees. |
| `report.length_in_use` | Is the same as for one tree, counting all of them. With no roots, it's 0. |
| `report.new_index`, `.reorder`, `.reorder_in_parallel` | Do the same as for one tree. |
| `count_forest_blocks(nodes, roots, blocks, lookups)` | Counts the total without moving anything. |

The trees' slots are pooled. The first listed tree gets the lowest, the second the next lowest, and
so on, and each is ordered as it would be alone in those slots. An empty list of roots is accepted,
and moves nothing.

A tree that gets just the slots that it had keeps its old layout if its own lookups would touch more
blocks. If the total would then still rise, nothing changes, and every tree counts as kept. A tie
goes to the new layout. So the total never rises, but a tree that changes slots may be worse off.

## Closing the gaps
Pruning leaves dead nodes among the live ones. To get their memory back, close the gaps and then cut
the array. With the same `Decision` again:

```stet
fn main() {
  var nodes: List<Decision> = [
    Decision { threshold: 0.5, children: [1, 4] },
    Decision { threshold: 0.2, children: [2, 3] },
    Decision { threshold: 0.1 },
    Decision { threshold: 0.3 },
    Decision { threshold: 0.9 },
  ]

  nodes[1].children = [-1, -1]  // This prunes nodes 2 and 3.

  report = treelayout.rearrange(edit nodes, 0, Blocks { node_bytes: 16 }, [], close_gaps: true)
  nodes.truncate(report.length_in_use)
  nodes.shrink_to_fit()
  Console.print("root {report.root}, thresholds {nodes.map(node => node.threshold)}")
}
```

This prints `root 0, thresholds [0.5, 0.2, 0.9]`.

The nodes that the roots reach get the slots from 0 on. In a forest, the first listed tree gets the
lowest, and so on, and each is ordered as it would be alone in those slots. The unreached nodes
follow in the order that they had, and the array keeps its length. Their links follow the nodes that
they led to, so a list of free slots survives, and a link that leads outside the array is left
alone. `new_index` and `reorder` cover them too, so reorder a second array before you cut it.

**Cut at `report.length_in_use`, and not at your own count of the live nodes.** The lookups still
judge the new layout, and if they would touch more blocks, nothing changes and the gaps stay. To
close them whatever that costs, pass no lookups.

If your tree has a nil node, or 0 means "no child", read "When a link holds 0" below first.

## What your links have to do
Each link has to hold its own index, and setting one mustn't change another. So a node that only
stores its first child, and finds the others next to it, won't do, since most layouts part them.

A link has to be able to hold every index that its child could move to:
- In one tree, that's the index of any of its nodes, **even the root's.** With 16-bit links in which
  65,535 means none, the root can't be at 65,535.
- In a forest, it's the index of any node of any listed tree, **even another tree's root.**
- If you close the gaps, it's any index up to the highest that a reached node had.

A call only succeeds if every node has as many links as before, each empty link is still empty, and
every other leads where it should. Otherwise **it panics, with some links already rewritten.** Your
`set_link` is trusted to leave the rest of the node alone.

### When a link holds 0
A link of 0 can mean "no child", since only a root ever moves to 0. The one limit is that **no
unreached node may link to a root that moves to 0,** or the call panics. So if you keep just a
subtree and close the gaps, empty its dead parent's link to it first.

Some trees also keep a nil node at 0, for those links to lead to. **Closing the gaps moves a nil
node, and doesn't repair the links to it,** since your `link` says that they're empty. It's an
unreached node like any other, so it goes past the length in use. Your links still hold 0, where the
root now is, so a miss would read the root.

To keep the nil node in place, list it as a forest's first root. A node at 0 that's listed first
stays at 0, whatever the order, the lookups and `close_gaps` are. The nil's own links have to be
empty. In your code, that looks like this:

```stet fragment
report = treelayout.rearrange_forest(edit nodes, [0, root], blocks, [], close_gaps: true)
root = report.trees[1].root
nodes.truncate(report.length_in_use)  // This keeps the nil node.
```

## Refusals and panics
A call refuses bad input before anything changes, and fails with one of these:

| Failure | What it means |
|-|-|
| `NotATree` | There's a cycle, a shared child, or a root or link outside the array, or the array has more than 2^32 - 1 nodes. A node that two trees share is a shared child. |
| `NotAForest` | A root is listed twice (`:repeated_root`), or another listed tree links to it (`:linked_root`). |
| `LookupOutsideTree` | A lookup ends at an index that no listed root reaches. |
| `WrongVisitCount` | There isn't exactly one visit count for each node of the array. |

Besides a link that can't be set, these are bugs in the caller, and panic:
- A node or a block has fewer than 1 or more than 2^30 bytes.
- `new_index` is given an index outside the array, or `reorder` or `reorder_in_parallel` is given an
  array of another length. They go by the length that the array had during the call.
- A count of blocks reaches 2^63, for one tree or for a whole forest. Nothing has moved by then.

## Speed
A large tree's layout is worked out on several cores, and the answers are the same on any number.
Your own nodes and items stay on your thread, unless you set `is_thread_safe` or call
`reorder_in_parallel`. The compiler refuses those two for a type that can't cross threads, such as
one that holds an open file. Inside a server's request or `tasks.isolated`, Stet only uses one core.

All the times below were measured on one machine, with four cores of an Intel Xeon. Each in a table
is the median of five runs. The machine is shared, so runs differ by a tenth or more.

bench/main.stet, which builds as the demo does, shows what a layout gains. It grows a search tree of
ten million 16-byte nodes, and runs a million lookups that favor some keys.

| Layout | Time per lookup | 64-byte lines | 4 KB pages |
|-|-:|-:|-:|
| As it grew | 1,560 ns | 29.3 | 21.3 |
| van Emde Boas | 835 ns | 19.5 | 5.4 |
| By traffic, into lines | 475 ns | 10.6 | 5.6 |
| By traffic, into pages | 710 ns | 18.4 | 2.7 |

bench/load.stet shows what it costs. These are the milliseconds that it takes to rearrange the nodes
and then reorder an 8-byte value for each.

| Trees | van Emde Boas | Into lines | Into pages |
|-|-:|-:|-:|
| A search tree of 10 million nodes | 400 | 550 | 545 |
| The same, with nodes and values kept on one thread | 660 | 825 | 785 |
| A decision tree of 5 million nodes | 200 | 295 | 265 |
| The same, kept on one thread | 365 | 450 | 430 |
| A forest of 2,000 decision trees of 2,000 nodes, grown side by side | 190 | 235 | 230 |
| The same, kept on one thread | 315 | 365 | 365 |
| The same trees, with an array and a call for each | 310 | 435 | 435 |
| A forest of a million decision trees of 3 to 5 nodes | 225 | 350 | 255 |

With only one core, the large trees take nearly three times as long. A call on a tiny tree takes
about a microsecond, and a long chain gains nothing from more cores. Nor does counting the lookups
of one huge tree among over a thousand small ones. Each call goes through the whole array, however
small its tree is, at about 8 ms for each million small nodes. So use one call for a whole forest.

Closing the gaps also moves the unreached nodes, so its cost grows with their number and with a
node's size. Of four million nodes with 3% reached, the call takes about a seventh longer than
without it if they have 16 bytes, about a third longer with 64, and about twice as long with 256.
With half of them reached, it takes about as long as without it. To compare them on 24-byte nodes,
run bench/load.stet with `pruned`, and then with `pruned close_gaps`.

Nodes are swapped and never copied. On those large trees, a call's own tables peak at 15 to 25 bytes
a node. The report keeps about 8 of those, or up to 12 if most nodes only shifted up, until you drop
it. A long chain with a lookup at its end can take over 100 bytes a node. A forest's report also has
40 bytes for each tree. Repairing a very wide node takes 16 to 24 bytes for each of its children.

## What's proved, and what's tested
The proofs hold on one core or several, with or without `close_gaps`. They share three limits:
- They're about calls that succeed or are refused. That a call ends, and doesn't panic, is only
  tested. They also take it that your `link_count` and `link` return.
- What they say of a node's other contents needs a `set_link` that leaves those alone. You can have
  that proved too (see the last section). What they say of links holds for any `set_link`, since
  those are checked on every call.
- An index that your `link` doesn't return, such as a parent's or a nil node's, isn't repaired, and
  no proof covers a lookup that follows it.

The main claims are on the four calls in treelayout.stet and forest.stet, and on the reports'
methods in reports.stet. graphs.stet defines a tree, a forest, a true count and the length in use.
`stet prove` runs the proofs, and `stet test --scripts` runs all the tests.

**Proved of one tree:**
- Only a tree is rearranged: no way down from the root leaves the array, and no two reach the same
  node. So there's no cycle and no shared child below the root.
- No tree is refused, unless its array has more than 2^32 - 1 nodes, a lookup ends outside the tree,
  or there's a wrong number of visit counts.
- A call that's refused, or reports that it kept the old layout, leaves the array exactly as it was.
- No node is lost or repeated, reached or not, and only its links change. Each is where `new_index`
  says, and the root is at `report.root`. `reorder` and `reorder_in_parallel` move your items to the
  same indexes.
- No link is lost or added. Each leads to the node that it led to before, and keeps its position. So
  children keep their order, and every way down from the root ends at the same node.
- `length_in_use` is exactly one more than the highest index that a node of the tree now has, even
  if the old layout stayed. So cutting the array there loses none of them.
- `blocks_before`, `blocks_after` and the result of `count_blocks` are the true counts for the sizes
  and offset that you give, which aren't checked against real memory. `blocks_after` is never more
  than `blocks_before`.
- The new layout is taken, unless it touches more blocks than the old one. With no lookups, it's
  always taken.

**Proved of a forest:**
- It's accepted if, and only if, each root has a tree, no node is in two of them, each lookup ends
  in one, the number of visit counts is right, and the array isn't too long. A refusal changes
  nothing.
- Nodes, links and your items move as for one tree, and the report has each root's new index. No
  node changes trees: every way down from a tree's new root ends at the same node as before.
- `length_in_use` is exact for all the trees together, and 0 with no roots.
- Each tree's block counts are true, and so are the totals and the result of `count_forest_blocks`.
  The total never rises.
- The forest's new layout is taken, unless its total is higher. Then the array stays as it was, and
  every tree is reported as kept. Whether a single tree stays as it was within that new layout, and
  is reported so, is only tested.

**Checked on every call that moves nodes:**
- The new indexes are all different and inside the array, and the planned moves take each node to
  its own. The proof that no node is lost rests on that check. Only a bug in the package could fail
  it.
- A forest's first root stays at 0, if it's there. Only a bug in the package could fail that either,
  and tests/zero_links.tests tries it on drawn forests.
- Once all of a node's links have been set, it has as many as before, the same ones are empty, and
  the others lead where they should. The proofs about links rest on that check, and show that it
  misses no wrong link. That it passes any sound `set_link` is only tested.

If any of those fails, the call panics before any node moves, but links may have been rewritten.

**Only tested:**
- The new layout is the van Emde Boas or traffic order, it's the same on any number of cores, and
  nodes outside the tree stay put unless you close the gaps. Small generated trees are compared with
  the plain versions in tests/plain.tests. Large ones, on real threads, are compared with simple
  one-core algorithms in test/same_layouts.stet.
- In a forest, each tree gets the right slots and `node_count`, and keeps its layout when it should
  while others move. tests/drawn_forests.tests compares those with a plain version, and
  test/large_forests.stet runs up to five million nodes and a million trees.
- Closing the gaps gives the reached nodes the first slots, and keeps the others in their order.
  tests/closing_gaps.tests and tests/drawn_forests.tests compare that with the plain version, and
  test/large_gaps.stet runs up to ten million nodes.
- A call ends, and only panics as this page says. Over 300 checks at run time, as on indexes and
  sums, aren't proved to pass. test/large.stet runs chains, stars and other extreme shapes at a
  million nodes, and tests/limits.tests runs nodes and blocks of up to 2^30 bytes. No test has an
  array near 2^32 - 1 nodes that's accepted.
- A link of 0 can mean "no child", within the limit above. tests/zero_links.tests tries that on
  drawn forests.
- A call doesn't take quadratic time. tests/costs.tests and test/wide_node.stet have inputs that
  could make it do so.
- A refusal names the right fault and nodes. shape.tests compares a forest's with a plain version's,
  test/large_faults.stet and test/large_forests.stet try that on large arrays, and
  test/too_many_nodes.stet on one that's too long.

### Proving it for your own nodes
Your program needs no proofs to use the package, which then trusts your `set_link`. To have that
proved too, add two lines to your node's trait, as demo/search_tree.stet does:

    spec fn is_proved_to_hold(index: Int) -> Bool { index != no_child }
    spec fn proved_contents(self) -> [Int] { [@key] }

The first says which indexes a link can hold, and the second lists what else is in a node. `stet
prove` then refuses a `set_link` that sets the wrong link or changes those contents, and your own
claims can rely on the package's. test/importers.sh has an example. The claim about contents says
nothing of a call that moves a node to an index that the first line leaves out. Without the two
lines, it says nothing of your type at all, as `stet prove` notes.
