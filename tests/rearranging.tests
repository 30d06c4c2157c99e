import ../treelayout { Blocks, LookupOutsideTree, NotATree, rearrange }
import ./plain
import ./trees { Recipe, array_of, labels, pairs, perfect }
import ./trials { Trial }

test "a perfect tree gets the textbook van Emde Boas order" {
  var nodes = perfect(4)
  report = rearrange(edit nodes, 0, Blocks { node_bytes: 16, block_bytes: 48 }, [7, 14])
  expect labels(nodes) == "n0 n1 n2 n3 n7 n8 n4 n9 n10 n5 n11 n12 n6 n13 n14"
  expect (report.root, report.blocks_before, report.blocks_after) == (0, 6, 4)
}

test "any tree gets the plain version's van Emde Boas order" (recipe: Recipe) {
  tree = recipe.tree()
  var nodes = copy tree.nodes
  _ = rearrange(edit nodes, tree.root, pairs, [])
  expect tree.members.sorted().map(index => nodes[index].label)
    == plain.van_emde_boas(tree.nodes, tree.root, nodes.size).map(index => tree.nodes[index].label)
}

test "in either order, the tree is the same and its block counts are true" (trial: Trial) {
  (tree, call) = trial.tree(close_gaps: false)
  (blocks, lookups) = (call.blocks, call.lookups)
  var nodes = copy tree.nodes
  report = rearrange(edit nodes, tree.root, blocks, lookups, call.order())

  expect plain.outline(nodes, report.root) == plain.outline(tree.nodes, tree.root)
  for index, node in tree.nodes {
    new_index = report.new_index(index)
    expect nodes[new_index].label == node.label
    expect tree.members.has(index) or new_index == index
  }

  moved_lookups = lookups.map(index => Int(report.new_index(index)))
  expect report.blocks_before == plain.blocks_touched(tree.nodes, tree.root, blocks, lookups)
  expect report.blocks_after == plain.blocks_touched(nodes, report.root, blocks, moved_lookups)
  expect report.blocks_after <= report.blocks_before
  expect report.length_in_use == plain.length_in_use(nodes, [report.root])

  var names = tree.nodes.map(node => node.label)
  report.reorder(edit names)
  expect names == nodes.map(node => node.label)

  var more_names = tree.nodes.map(node => node.label)
  report.reorder_in_parallel(edit more_names)
  expect more_names == names
}

test "the old layout stays if the new one is worse, and gives way if they tie" {
  // Node 1 shares the root's block, and would lose its place to node 2.
  before = array_of([[2, 1], [], []])
  var nodes = copy before
  worse = rearrange(edit nodes, 0, pairs, [1])
  expect worse.kept_old_layout and nodes == before and worse.new_index(1) == 1
  expect (worse.root, worse.blocks_before, worse.blocks_after) == (0, 1, 1)

  tie = rearrange(edit nodes, 0, pairs, [1, 2])
  expect not tie.kept_old_layout and labels(nodes) == "n0 n2 n1"
  expect (tie.root, tie.blocks_before, tie.blocks_after) == (0, 3, 3)
}

test "a refusal leaves the array as it was" {
  before = array_of([[], [0], [1, each(0, 2, 3)]])
  var nodes = copy before
  expect rearrange(edit nodes, 2, pairs, []) fails NotATree(_)
  expect rearrange(edit nodes, 1, pairs, [2]) fails LookupOutsideTree { position: 0, index: 2 }
  expect nodes == before
}

test "nodes outside the tree stay put, and their links into it are repaired" {
  // Node 0 is a nil node that links to itself, and node 2 is the root of the tree's parent tree.
  var nodes = array_of([[0], [], [4], [1], [3]])
  report = rearrange(edit nodes, 4, pairs, [])
  expect report.root == 1 and labels(nodes) == "n0 n4 n2 n3 n1"
  expect nodes[0].links == [0] and plain.outline(nodes, 2) == "n2(n4(n3(n1())))"
}
