# Reviews

## 2027-01-08, at 6d0b696: no bug found

### What I tried
- About a million drawn trees and forests of up to 300 nodes, and 2,600 of up to 700,000, against a
  one-core model. Each was rearranged three times, with pruning in between. They had both orders,
  both thread settings, gaps closed or not, runs of free slots, junk links, unlisted trees, tied and
  huge visit counts, odd block sizes and offsets, and sizes around powers of two. Every array,
  report and reordered list matched, and nothing panicked.
- Chains, stars, combs, brooms and forests of a million nodes, in five patterns of free slots, with
  blocks of 64 bytes to 2 MB and 200,000 lookups. No call took over a second.
- The README's three examples and the demo print what it says.
- I didn't try an array of much over four million nodes, or refusals, which I only read.

### For the owner to decide
README.md or NOTES.md names each of these gaps, so I don't count them as bugs. Nodes have 16 bytes,
blocks have 64, the order is van Emde Boas and there are no lookups, unless a case says otherwise.

1. **With lookups, the gaps usually stay in a tree that was laid out before it was pruned.** This is
   the open question in NOTES.md, and it isn't rare. I laid out 60 decision trees of 100,001 nodes,
   pruned them to about a quarter, and called with `close_gaps: true` and 1,000 lookups. The gaps
   stayed in 52. One kept 99,965 slots for 30,157 nodes, since its blocks would have gone from 6,369
   to 6,392. With traffic order both times, all 60 closed. Should the option outrank the lookups?
2. **Closing the gaps can silently change what a miss reads, in a tree with a nil node.** Take a nil
   node at 0, `1:[2,0]` with root 1, and a `link` that gives none for 0, as it must if many nodes
   share the nil. The root moves to 0 and the nil to 2, past the length in use, but links to the nil
   still hold 0. So a lookup that reads the nil for its "not found" value now reads the root.
   README.md says that a nil node moves, but not that the caller has to mend the links to it.
3. **Where 0 means "no child", keeping just a subtree panics.** With `0:[1,2]`, root 2 and
   `close_gaps: true`, the call panics, since the dead node 0 can't link to the root's new index, 0.
   Without the option it succeeds. Three nodes with `1:[2]` and the roots 2, 0 panic even without
   it. README.md says that a link has to hold any such index, but NOTES.md also says "where a root
   is at 0, a link of 0 can mean 'no child'". One of the two rules should give way.
4. **A node that only stores its first child can lose its children with no panic.** README.md rules
   such nodes out, but the check on each link doesn't always catch them. With `2:[0,1]`, root 2, -1
   for a leaf, and a `set_link` that stores `index - position`, the call succeeds and leaves three
   leaves.
5. **With large nodes, closing the gaps can double a call's time.** Of four million nodes, 3% were
   reached. The option took 1.2 times as long with 16-byte nodes, as README.md says, but 1.4 times
   with 64 bytes, and 2.1 times with 256 (214 ms against 101). The ticket asks for "about as long",
   though it also has every dead node move.
