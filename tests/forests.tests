import ../treelayout {
  ForestReport, LookupOutsideTree, NotAForest, NotATree, Order, WrongVisitCount,
  count_forest_blocks, rearrange_forest,
}
import ./calls { Call }
import ./trees { Labeled, array_of, blocks_of, drawn, tangle }

fn indexes_of(report: ForestReport, size: Size) -> List<u32> {
  List.filled_by(size, index => report.new_index(index))
}

// Each tree's root, nodes, blocks before, blocks after and verdict.
fn trees_of(report: ForestReport) -> List<Text> {
  report.trees.map(tree => {
    verdict = if tree.kept_old_layout { "kept" } else { "new" }
    "{tree.root} {tree.node_count} {tree.blocks_before} {tree.blocks_after} {verdict}"
  })
}

test "two trees that grew side by side are parted" {
  var nodes = array_of([[2, 4], [3, 5], [], [], [], []])
  expect count_forest_blocks(nodes, [0, 1], blocks_of(48), [4, 5, 2]) == 5

  report = rearrange_forest(edit nodes, [0, 1], blocks_of(48), [4, 5, 2])
  expect indexes_of(report, 6) == [0, 3, 1, 4, 2, 5] and drawn(nodes) == "0:[1, 2] 3:[4, 5]"
  expect trees_of(report) == ["0 3 3 2 new", "3 3 2 1 new"]
  expect (report.blocks_before, report.blocks_after) == (5, 3)

  var items = ["a", "b", "c", "d", "e", "f"]
  if each(false, true) {
    report.reorder(edit items)
  } else {
    report.reorder_in_parallel(edit items)
  }

  expect items == ["a", "c", "e", "b", "d", "f"]
}

test "trees go in the listed order, around a free slot whose links are repaired" {
  var nodes = array_of([[3, 5], [4, 6], [3, 2], [], [], [], []])
  report = rearrange_forest(edit nodes, [1, 0], blocks_of(64), [])
  expect indexes_of(report, 7) == [4, 0, 2, 5, 1, 6, 3]
  expect drawn(nodes) == "0:[1, 3] 2:[5, 2] 4:[5, 6]"
  expect trees_of(report) == ["0 3 0 0 new", "4 3 0 0 new"]
}

test "by traffic, a tree may start inside a block" {
  var nodes = array_of([[1, 2], [], [3, 4], [], [], []])
  report =
    rearrange_forest(edit nodes, [5, 0], blocks_of(64), [4, 4, 1], :by_traffic([0, 3, 0, 2, 9, 5]))
  expect indexes_of(report, 6) == [1, 4, 2, 5, 3, 0] and drawn(nodes) == "1:[4, 2] 2:[5, 3]"
  expect trees_of(report) == ["0 1 0 0 new", "1 5 5 4 new"]
}

test "a tree that gets its own slots keeps a better layout, while another moves" {
  var nodes = array_of([[2, 1], [], [], [], [6, 5], [], []])
  report = rearrange_forest(edit nodes, [0, 4], blocks_of(32), [1, 6])
  expect indexes_of(report, 7) == [0, 1, 2, 3, 4, 6, 5] and drawn(nodes) == "0:[2, 1] 4:[5, 6]"
  expect trees_of(report) == ["0 3 1 1 kept", "4 3 2 1 new"]
  expect (report.blocks_before, report.blocks_after) == (3, 2)
}

test "the total decides for trees that change slots" {
  before = array_of([[1], [], [], [5], [], []])
  var nodes = copy before
  worse = rearrange_forest(edit nodes, [2, 0, 4, 3], blocks_of(32), [1, 1, 5])
  expect nodes == before and indexes_of(worse, 6) == [0, 1, 2, 3, 4, 5]
  expect trees_of(worse) == ["2 1 0 0 kept", "0 2 2 2 kept", "4 1 0 0 kept", "3 2 2 2 kept"]
  expect (worse.blocks_before, worse.blocks_after) == (4, 4)

  tie = rearrange_forest(edit nodes, [2, 0, 4, 3], blocks_of(32), [1, 5])
  expect indexes_of(tie, 6) == [1, 2, 0, 4, 3, 5] and drawn(nodes) == "1:[2] 4:[5]"
  expect trees_of(tie) == ["0 1 0 0 new", "1 2 1 2 new", "3 1 0 0 new", "4 2 2 1 new"]
  expect (tie.blocks_before, tie.blocks_after) == (3, 3)
}

fn submit(edit nodes: [Labeled], roots: [Int], lookups: [Int], only_counts: Bool) {
  if only_counts {
    _ = count_forest_blocks(nodes, roots, blocks_of(64), lookups)
  } else {
    _ = rearrange_forest(edit nodes, roots, blocks_of(64), lookups)
  }
}

test "both calls refuse what isn't a forest, before any bad lookup, and change nothing" {
  var nodes = tangle()
  counts = each(false, true)
  lookups = List.filled(each(0, 1), 9)
  expect submit(edit nodes, [0, 1], lookups, counts) fails NotATree(:shared_child(2, 0, 1))
  expect submit(edit nodes, [0, 3], lookups, counts) fails NotAForest(:linked_root(0, 3))
  expect submit(edit nodes, [3, 0], lookups, counts) fails NotAForest(:linked_root(0, 3))
  expect submit(edit nodes, [0, 1, 0], lookups, counts) fails NotAForest(:repeated_root(0))
  expect submit(edit nodes, [0, 4], lookups, counts) fails NotATree(:root_out_of_range(4))
  expect submit(edit nodes, [0], [1], counts) fails LookupOutsideTree { position: 0, index: 1 }
  expect nodes == tangle()
  expect submit(edit nodes, [0], [], counts) succeeds
}

test "a wrong number of visit counts is named before any other fault" {
  var nodes = tangle()
  roots = List.filled(each(0, 1, 2), each(0, 4))
  expect rearrange_forest(edit nodes, roots, blocks_of(64), [9], :by_traffic([
    1,
  ])) fails WrongVisitCount { nodes: 4, visits: 1 }
  expect nodes == tangle()
}

test "so it is for one tree, and a cycle is then named before a bad lookup" {
  before = array_of([[1], [0], []])
  (visit_count, message) = each(
    (2, "there are 2 visit counts for 3 nodes"),
    (3, "node 1 links back to node 0, making a cycle"),
  )
  call = Call { roots: [0], lookups: [2], visits: List.filled(visit_count, u64(0)) }
  var nodes = copy before
  expect call.refusal(edit nodes) == message and nodes == before
}

test "a deep fault in an earlier tree is named before a shallow one in a later tree" {
  before = array_of([[1], [2], [0], [9], []])
  var nodes = copy before
  expect Call { roots: [0, 3] }.refusal(edit nodes) == "node 2 links back to node 0, making a cycle"
  expect Call { roots: [3, 0] }.refusal(edit nodes) == "node 3 links to 9, outside the array"
  expect nodes == before
}

test "with no roots, nothing moves and any lookup is refused" {
  before = each(tangle(), [])
  visits = List.filled(before.size, u64(1))
  var nodes = copy before
  order = each(Order.van_emde_boas, :by_traffic(visits))
  report = rearrange_forest(edit nodes, [], blocks_of(64), [], order)
  expect nodes == before and report.trees.is_empty()
  expect indexes_of(report, nodes.size) == List.filled_by(nodes.size, index => u32(index))
  expect (report.blocks_before, report.blocks_after, report.length_in_use) == (0, 0, 0)
  expect count_forest_blocks(nodes, [], blocks_of(64), []) == 0
  expect submit(edit nodes, [], [0], each(false, true)) fails LookupOutsideTree { .. }
}
