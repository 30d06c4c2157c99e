import ./test/support/unshared
import ./tests/plain
import ./tests/trees { ForestRecipe, Labeled, Recipe, array_of, children_of }

fn shape_of(children: [List<Int>], root: Int) -> Shape { Shape.of(array_of(children), root) }

test "a root or a link outside the array is refused" {
  expect shape_of([], 0) fails :root_out_of_range(0)
  expect shape_of([[]], -1) fails :root_out_of_range(-1)
  expect shape_of([[1], [2]], 0) fails :link_out_of_range(1, 2)
  expect shape_of([[-1]], 0) fails :link_out_of_range(0, -1)
  expect shape_of([[], [1 << 32]], 1) fails :link_out_of_range(1, 0x1_0000_0000)
}

test "a cycle is refused, and its closing link is named" {
  expect shape_of([[0]], 0) fails :cycle(0, 0)
  expect shape_of([[2], [0], [1]], 1) fails :cycle(2, 1)
  expect shape_of([[1, 2], [], [3], [4], [2]], 0) fails :cycle(4, 2)
}

test "a shared child is refused, and both parents are named" {
  expect shape_of([[1, 1], []], 0) fails :shared_child(1, 0, 0)
  expect shape_of([[], [0], [0], [2, 1]], 3) fails :shared_child(0, 2, 1)
  expect shape_of([[1, 2], [], [3], [1]], 0) fails :shared_child(1, 0, 3)
}

test "each refusal says where the fault is" {
  expect "{NotATree.too_many_nodes}" == "the array has more than 4294967295 nodes"
  expect "{NotATree.root_out_of_range(7)}" == "the root, 7, is outside the array"
  expect "{NotATree.link_out_of_range(1, 9)}" == "node 1 links to 9, outside the array"
  expect "{NotATree.cycle(4, 2)}" == "node 4 links back to node 2, making a cycle"
  expect "{NotATree.shared_child(0, 2, 1)}" == "node 0 is a child of node 2, and again of node 1"
}

// In a tree, there's one way to reach each node. Without that, a walk finds a node twice.
fn is_plainly_a_tree(nodes: [Labeled], root: Int) -> Bool {
  var seen = Set<Int>(), waiting: List<Int> = [root]
  while waiting.pop() is some(index) {
    if not 0 <= index < nodes.size or seen.has(index) { return false }
    seen.add(index)
    waiting.append(children_of(nodes[index]))
  }

  true
}

test "of all the arrays of three nodes with two links, exactly the trees are accepted" {
  // Each link is a digit in base 5: an index, one past the end, or empty.
  for number in 0..5.pow(6) {
    digits = List.filled_by(6, place => number / 5.pow(place) % 5)
    nodes = List.filled_by(3, index => Labeled {
      label: "",
      links: digits.chunk(index, 2).map(digit => if digit == 4 { none } else { some(digit) }),
    })

    if is_plainly_a_tree(nodes, 1) {
      expect Shape.of(nodes, 1) succeeds
    } else {
      expect Shape.of(nodes, 1) fails _
    }
  }
}

test "a shape has the tree's nodes, each with its children in order" (recipe: Recipe) {
  tree = recipe.tree()
  shape = Shape.of(tree.nodes, tree.root, each(1, 40, usual_grain))
  expect shape.size() == tree.members.size and shape.indexes[0] == tree.root
  for index, node in tree.nodes {
    expect shape.has(index) == tree.members.has(index)
    rank = shape.indexes.find(u32(index)) else continue
    children = shape.indexes[shape.child_starts[rank]..shape.child_starts[rank + 1]]
    expect shape.indexes[rank] == index and children.map(child => Int(child)) == children_of(node)
  }
}

test "several trees are read together, a level at a time" {
  nodes = array_of([[2], [3, 4], [5], [], [], []])
  grain = each(1, usual_grain)
  shape = read_quickly(nodes, [1, 0], grain) else panic("it's a forest")
  expect shape.indexes == [1, 0, 3, 4, 2, 5] and shape.child_starts == [2, 4, 5, 5, 5, 6, 6]
  expect shape.tree_count() == 2
  expect read_quickly(nodes, [], grain) is some(empty) and empty.size() == 0
  expect read_quickly(nodes, [0, each(-1, 0, 5, 6)], grain) is none
}

test "one more link between two of a tree's nodes is refused" (recipe: Recipe, from: u8, to: u8) {
  var tree = recipe.tree()
  parent = tree.members[from % tree.members.size]
  tree.nodes[parent].links.push(tree.members[to % tree.members.size])
  expect Shape.of(tree.nodes, tree.root, each(1, 40, usual_grain)) fails :cycle(_, _)
    | :shared_child(_, _, _)
}

fn outcome<T: Node>(nodes: [T], root: Int, grain: Grain) -> Text {
  shape = Shape.of(nodes, root, grain) catch fault { return "{fault}" }
  "{shape.indexes} {shape.child_starts}"
}

test "nodes that stay on their thread get the same shape or refusal" (recipe: Recipe, from: u8) {
  var tree = Recipe { ..recipe, reach: recipe.reach % 4 }.tree()
  extra: [Int?; 5] = [none, -1, 0, 0xffff_ffff, tree.nodes.size]
  tree.nodes[from % tree.nodes.size].links.push(extra[each(0..5)])
  expect outcome(unshared.wrap(tree.nodes), tree.root, 1)
    == outcome(tree.nodes, tree.root, usual_grain)
}

fn forest_fault<T: Node>(nodes: [T], roots: [Int], grain: Grain) -> Text? {
  _ = Shape.of_forest(nodes, roots, grain) catch fault { return "{fault}" }
  none
}

test "every tiny forest is accepted, and anything else is refused for its first fault" {
  // Four nodes have a link each, which is a digit in base 6: an index, one past the end, or empty.
  roots = List.filled_by(each(0..4), _ => each(0..5))
  for number in 0..6.pow(4) {
    nodes = array_of(List.filled_by(4, index => [number / 6.pow(index) % 6].filter(to => to < 5)))
    expect forest_fault(nodes, roots, usual_grain) == plain.first_fault(nodes, roots)
  }
}

test "of several stray links in a forest, the first is named" (
  recipe: ForestRecipe,
  strays: [(u8, u8)],
) {
  var forest = recipe.forest()
  edit nodes = forest.whole.nodes
  for (from, to) in strays { nodes[from % nodes.size].links.push(to % (nodes.size + 1)) }

  fault = plain.first_fault(nodes, forest.roots)
  grain = each(1, usual_grain)
  expect forest_fault(nodes, forest.roots, grain) == fault
  expect forest_fault(unshared.wrap(nodes), forest.roots, grain) == fault
}
