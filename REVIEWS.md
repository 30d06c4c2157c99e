# Reviews

## 2027-01-08, at 6d0b696: no bug found

### What I tried
- About a million drawn trees and forests of up to 300 nodes, and 2,600 of up to 700,000, against a
  one-core model. Each was rearranged three times, with pruning in between. They had both orders,
  both thread settings, gaps closed or not, runs of free slots, junk links, unlisted trees, tied and
  huge visit counts, odd block sizes and offsets, and sizes around powers of two. Every array,
  report and reordered list matched, and nothing panicked.
- Chains, stars, combs, brooms and forests of a million nodes, in five patterns of free slots, with
  blocks of 64 bytes to 2 MB and 200,000 lookups. No call took over a second.
- The README's three examples and the demo print what it says.
- I didn't try an array of much over four million nodes, or refusals, which I only read.

### For the owner to decide
README.md or NOTES.md names each of these gaps, so I don't count them as bugs. Nodes have 16 bytes,
blocks have 64, the order is van Emde Boas and there are no lookups, unless a case says otherwise.

1. **With lookups, the gaps usually stay in a tree that was laid out before it was pruned.** This is
   the open question in NOTES.md, and it isn't rare. I laid out 60 decision trees of 100,001 nodes,
   pruned them to about a quarter, and called with `close_gaps: true` and 1,000 lookups. The gaps
   stayed in 52. One kept 99,965 slots for 30,157 nodes, since its blocks would have gone from 6,369
   to 6,392. With traffic order both times, all 60 closed. Should the option outrank the lookups?
2. **Closing the gaps can silently change what a miss reads, in a tree with a nil node.** Take a nil
   node at 0, `1:[2,0]` with root 1, and a `link` that gives none for 0, as it must if many nodes
   share the nil. The root moves to 0 and the nil to 2, past the length in use, but links to the nil
   still hold 0. So a lookup that reads the nil for its "not found" value now reads the root.
   README.md says that a nil node moves, but not that the caller has to mend the links to it.
3. **Where 0 means "no child", keeping just a subtree panics.** With `0:[1,2]`, root 2 and
   `close_gaps: true`, the call panics, since the dead node 0 can't link to the root's new index, 0.
   Without the option it succeeds. Three nodes with `1:[2]` and the roots 2, 0 panic even without
   it. README.md says that a link has to hold any such index, but NOTES.md also says "where a root
   is at 0, a link of 0 can mean 'no child'". One of the two rules should give way.
4. **A node that only stores its first child can lose its children with no panic.** README.md rules
   such nodes out, but the check on each link doesn't always catch them. With `2:[0,1]`, root 2, -1
   for a leaf, and a `set_link` that stores `index - position`, the call succeeds and leaves three
   leaves.
5. **With large nodes, closing the gaps can double a call's time.** Of four million nodes, 3% were
   reached. The option took 1.2 times as long with 16-byte nodes, as README.md says, but 1.4 times
   with 64 bytes, and 2.1 times with 256 (214 ms against 101). The ticket asks for "about as long",
   though it also has every dead node move.

## 2027-01-08, at bccb9c2: one minor bug
This review looked where the one above didn't, from a program that added the package.

### What I tried
- **Refusals.** Two million small and 3,250 larger drawn arrays, up to over a million nodes, many
  with several faults at once, and some empty. All four calls named the fault that NOTES.md says,
  with both thread settings, and no refusal changed the array.
- **Where it runs.** 200 drawn trees and forests gave the same answers on one to four cores, inside
  a parallel loop, in `tasks.isolated`, past a deadline, without AVX-512, in a development build and
  as JavaScript. So did a slice of a longer array, and nodes in a `Frozen` that a snapshot shared.
- **Size.** Chains, combs, brooms and forests of eight million nodes, with two million lookups, visit
  counts up to 2^64 - 1 and blocks of 1 byte to 1 GB, kept every node and link. None took over 9 s.
  Trees of 150 and 280 million nodes and a forest of 20 million trees did too, in 8 to 19 s. An
  array of just over 2^31 empty nodes with four roots got the right report. I tried none longer.
- **Ties in the traffic order,** against the words of NOTES.md and not the project's models.

### Bugs
1. **By traffic, a smaller subtree can come before an equally busy larger one, which is then
   split.** It's minor: no node is lost, and the reported counts are true.
   - Input: twelve 16-byte nodes, `0:[1,2] 2:[3,4,5] 3:[6,7] 4:[8] 5:[9] 7:[10,11]`, with root 0,
     blocks of 48 bytes, visits 0, 9, 0, 0, 0, 0, 3, 0, 1, 1, 1, 1, and lookups 8, 9, 10, 11.
   - Right answer: NOTES.md says "Of two equally busy subtrees, the larger comes first". The
     subtrees at 4, 5, 10 and 11 share the last two blocks, and each has one visit. So the two-node
     ones at 4 and 5 go first, and each fits in a block. The new indexes are 0, 1, 2, 3, 6, 9, 4, 5,
     7, 10, 8, 11, and the blocks go from 14 to 10.
   - What it did: the leaves 10 and 11 went first, and node 5 was parted from its child. The new
     indexes were 0, 1, 2, 3, 9, 8, 4, 5, 10, 11, 6, 7, and the blocks went from 14 to 11.
   - How much it matters: in a trie of 50,000 random words, each looked up once, the lookups touched
     0.8% more 64-byte blocks than with the larger first, and 2.1% more 256-byte ones. It cost
     nothing in 240 runs on decision trees. The last ticket wants calls to keep their answers, so
     the owner may prefer to narrow the rule.

### For the owner to decide
NOTES.md names both of these gaps. Nodes have 16 bytes, and blocks have 64.

1. **Free slots can split the only busy path.** Take twelve nodes, `0:[1] 1:[2] 2:[3] 3:[4,10,11]
   4:[8] 8:[9]`, with root 0, and visits and a lookup only at 9. By traffic, the busy node 4 gets the
   lone slot in the second block, so the lookup touches 3 blocks. With an unvisited leaf there, it
   would touch 2.
2. **A forest's tree can get worse with no gain in the total.** Take nine nodes, `0:[8,1,2,3] 4:[5]
   5:[6] 6:[7]`, with roots 0, 4 and lookups 8, 7, in van Emde Boas order. The second tree's blocks
   double, from 1 to 2, while the total stays at 3.
