import ../treelayout { Blocks, LookupOutsideTree, NotATree, Order, rearrange, rearrange_forest }
import ./calls { Call }
import ./plain
import ./trees { Labeled, array_of, blocks_of, drawn, moved, tangle }
import ./trials { Trial }

fn closing(root: Int, block_bytes: u8, lookups: List<Int>) -> Call {
  Call { roots: [root], blocks: blocks_of(block_bytes), lookups, close_gaps: true }
}

fn pruned() -> List<Labeled> { array_of([[], [6, 3], [], [], [], [], []]) }

test "a pruned tree moves to the front, and the dead nodes follow in their order" {
  var nodes = pruned()
  told = closing(1, 48, [6, 3]).run(edit nodes)
  expect told.new_indexes == [3, 0, 4, 2, 5, 6, 1] and drawn(nodes) == "0:[1, 2]"
  expect (told.roots, told.blocks, told.length_in_use) == ([0], (4, 2), 3)
  expect told.reordered == [1, 6, 3, 0, 2, 4, 5]
}

test "without the option, it stays in its own slots" {
  var nodes = pruned()
  told = Call { ..closing(1, 48, [6, 3]), close_gaps: false }.run(edit nodes)
  expect told.new_indexes == [0, 1, 2, 6, 4, 5, 3] and drawn(nodes) == "1:[3, 6]"
  expect (told.roots, told.blocks, told.length_in_use) == ([1], (4, 4), 7)
}

test "the links of unreached nodes follow, unless they lead outside the array" {
  var nodes = array_of([[4, 9], [], [7, 5], [], [5], [], [6], []])
  told = closing(2, 64, []).run(edit nodes)
  expect told.new_indexes == [3, 4, 0, 5, 6, 2, 7, 1] and told.length_in_use == 3
  expect drawn(nodes) == "0:[1, 2] 3:[6, 9] 6:[2] 7:[7]"
}

test "by traffic, the tree is packed for the slots that it gets" {
  var nodes = array_of([[], [3, 4], [], [], [6, 7], [], [], []])
  visits: List<u64> = [50, 0, 0, 3, 0, 0, 2, 9]
  told = Call { ..closing(1, 64, [7, 7, 3]), visits }.run(edit nodes)
  expect told.new_indexes == [5, 0, 6, 3, 1, 7, 4, 2] and drawn(nodes) == "0:[3, 1] 1:[4, 2]"
  expect (told.blocks, told.length_in_use) == ((5, 3), 5)
}

test "with no gap to close, the option makes no difference" {
  var nodes = array_of([[2, 1], [], [], []])
  told = Call { ..closing(0, 32, [2]), close_gaps: each(false, true) }.run(edit nodes)
  expect (told.new_indexes, told.blocks, told.length_in_use) == ([0, 2, 1, 3], (2, 1), 3)
}

test "the gaps stay if closing them is worse for the lookups, and the length in use says so" {
  // Node 3 shares the root's block, and would lose its place to node 5.
  before = array_of([[], [], [5, 3], [], [], [], []])
  var nodes = copy before
  worse = closing(2, 32, [3]).run(edit nodes)
  expect worse.kept == [true] and nodes == before and worse.reordered == [0, 1, 2, 3, 4, 5, 6]
  expect (worse.roots, worse.blocks, worse.length_in_use) == ([2], (1, 1), 6)

  tie = closing(2, 32, [3, 5]).run(edit nodes)
  expect tie.kept == [false] and drawn(nodes) == "0:[1, 2]"
  expect (tie.roots, tie.blocks, tie.length_in_use) == ([0], (3, 3), 3)
}

test "a lookup that ends at an unreached node is still refused, and nothing changes" {
  var nodes = tangle()
  expect closing(1, 64, [0]).run(edit nodes) fails LookupOutsideTree { position: 0, index: 0 }
  expect nodes == tangle()
}

test "so is a shared child, and with no roots nothing moves" {
  var nodes = tangle()
  expect rearrange_forest(edit nodes, [0, 1], blocks_of(64), [], close_gaps: true) fails NotATree(
    :shared_child(2, 0, 1)
  )
  expect nodes == tangle()

  order = each(Order.van_emde_boas, :by_traffic([1, 2, 3, 4]))
  report = rearrange_forest(edit nodes, [], blocks_of(64), [], order, close_gaps: true)
  expect nodes == tangle() and report.length_in_use == 0
  expect List.filled_by(4, index => report.new_index(index)) == [0, 1, 2, 3]
}

test "a forest's trees go first as they're listed, and a dropped tree follows" {
  var nodes = array_of([[], [4, 8], [6, 5], [0], [], [], [], [], []])
  report = rearrange_forest(edit nodes, [2, 1], blocks_of(48), [8, 5, 4], close_gaps: true)
  expect List.filled_by(9, index => report.new_index(index)) == [6, 3, 0, 7, 4, 2, 1, 8, 5]
  expect drawn(nodes) == "0:[1, 2] 3:[4, 5] 7:[6]" and report.length_in_use == 6
  expect report.trees.map(tree => (tree.root, tree.blocks_before, tree.blocks_after))
    == [(0, 2, 1), (3, 4, 2)]
}

test "a tree that's already in its slots keeps a better layout, while a later gap closes" {
  var nodes = array_of([[2, 1], [], [], [], [5], []])
  report = rearrange_forest(edit nodes, [0, 4], blocks_of(32), [1], close_gaps: true)
  expect drawn(nodes) == "0:[2, 1] 3:[4]" and report.length_in_use == 5
  expect report.trees.map(tree => tree.kept_old_layout) == [true, false]
}

test "the last tree isn't kept if it has a gap of its own, so long as the total doesn't rise" {
  var nodes = array_of([[2, 1], [], [], [], [5], []])
  report = rearrange_forest(edit nodes, [0, 4], blocks_of(32), [2, 5], close_gaps: true)
  expect drawn(nodes) == "0:[1, 2] 3:[4]" and report.length_in_use == 5
  expect report.trees.map(tree => (tree.blocks_before, tree.blocks_after)) == [(2, 1), (1, 2)]
}

test "every option works together" {
  var nodes = array_of([[], [7, 3], [6], [], [], [], [4], []])
  blocks = Blocks { node_bytes: 24, offset: 16 }
  order: Order = :by_traffic([9, 0, 0, 5, 1, 9, 0, 2])
  report = rearrange_forest(edit nodes, [2, 1], blocks, [4, 3, 3, 7], order, close_gaps: true)
  expect List.filled_by(8, index => report.new_index(index)) == [6, 3, 0, 4, 2, 7, 1, 5]
  expect drawn(nodes) == "0:[1] 1:[2] 3:[5, 4]" and report.length_in_use == 6
  expect report.trees.map(tree => (tree.root, tree.blocks_before, tree.blocks_after))
    == [(0, 2, 2), (3, 7, 6)]
}

test "any tree ends up as the plain version says, and survives the cut" (trial: Trial) {
  (tree, call) = trial.tree(close_gaps: true)
  (blocks, lookups, order) = (call.blocks, call.lookups, call.order())
  expected = plain.forest_outcome(tree.nodes, [tree.root], blocks, lookups, order, true)
  told = expected.trees[0]

  var nodes = copy tree.nodes
  report = rearrange(edit nodes, tree.root, blocks, lookups, order, close_gaps: true)
  expect nodes == moved(tree.nodes, expected.new_indexes)
  expect (report.root, report.blocks_before, report.blocks_after, report.kept_old_layout)
    == (told.root, told.blocks_before, told.blocks_after, told.kept_old_layout)
  expect report.length_in_use == plain.length_in_use(nodes, [report.root])

  nodes.truncate(report.length_in_use)
  expect plain.outline(nodes, report.root) == plain.outline(tree.nodes, tree.root)
}
