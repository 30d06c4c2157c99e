import ../treelayout { Blocks, LookupOutsideTree, count_blocks, count_forest_blocks }
import ./plain
import ./trees { Recipe, Sizes, array_of, pairs }

test "a lookup pays once for a block that it comes back to, and each lookup starts afresh" {
  nodes = array_of([[2], [3], [1], []])
  expect count_blocks(nodes, 0, pairs, []) == 0
  expect count_blocks(nodes, 0, pairs, [0]) == 1
  expect count_blocks(nodes, 0, pairs, [3]) == 2
  expect count_blocks(nodes, 0, pairs, [3, 3, 0]) == 5
}

test "a node touches every block that it has a byte in" {
  nodes = array_of([[], [], []])
  expect count_blocks(nodes, 1, Blocks { node_bytes: 24 }, [1]) == 1
  expect count_blocks(nodes, 2, Blocks { node_bytes: 24 }, [2]) == 2
  expect count_blocks(nodes, 2, Blocks { node_bytes: 24, offset: 16 }, [2]) == 1
  expect count_blocks(nodes, 1, Blocks { node_bytes: 256 }, [1]) == 4
  expect count_blocks(nodes, 1, Blocks { node_bytes: 256, offset: 65 }, [1]) == 5
}

test "a lookup that ends outside the tree is refused" {
  index = each(-1, 2, 3)
  expect count_blocks(array_of([[1], [], []]), 0, pairs, [1, index]) fails LookupOutsideTree {
    position: 1,
    ..,
  }

  expect "{LookupOutsideTree { position: 1, index }}"
    == "lookup 1 ends at {index}, which isn't a node of the tree"
}

test "the count agrees with running each lookup" (recipe: Recipe, sizes: Sizes, picks: [u8]) {
  tree = recipe.tree()
  lookups = tree.lookups(picks)
  expect count_blocks(tree.nodes, tree.root, sizes.blocks(), lookups)
    == plain.blocks_touched(tree.nodes, tree.root, sizes.blocks(), lookups)
}

test "a lookup in a forest starts at its own tree's root, and gets nothing free from another's" {
  nodes = array_of([[2], [3], [], [], []])
  expect count_forest_blocks(nodes, [1, 0], pairs, [0, 1]) == 2
  expect count_forest_blocks(nodes, [1, 0], pairs, [2, 3, 1]) == 5
  expect count_forest_blocks(nodes, [], pairs, []) == 0
  expect count_forest_blocks(nodes, [1, 0], pairs, [2, 4]) fails LookupOutsideTree {
    position: 1,
    index: 4,
  }
}
