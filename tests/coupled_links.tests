// Nodes in which setting one link changes another.
import ../treelayout { Node }
import ./calls { Call }

// Only the first child is stored, and the second lies next to it. A leaf's is negative.
data Twins { first: Int = -1 }

Twins is Node {
  fn link_count(self) -> Size {
    if @first < 0 { 0 } else { 2 }
  }

  fn link(self, position: Size) -> Int? { @first + position }
  fn set_link(edit self, position: Size, index: u32) { @first = Int(index) - position }
}

fn twins(firsts: [Int]) -> List<Twins> { firsts.map(first => Twins { first }) }

test "a call panics if it parts children that have to lie side by side" {
  expect Call { roots: [0] }.links_after(twins([1, 3, 5, -1, -1, -1, -1])) is none
}

test "such children can move together, or stay where they are" {
  (root, firsts) = each((2, [-1, -1, 0]), (0, [1, -1, -1]))
  expect Call { roots: [root] }.links_after(twins(firsts)) == [[1, 2], [], []]
}

// Setting the second link empties the first.
data Forgetful { links: [Int?; 2] = [none, none] }

Forgetful is Node {
  fn link_count(self) -> Size { 2 }
  fn link(self, position: Size) -> Int? { @links[position] }

  fn set_link(edit self, position: Size, index: u32) {
    @links[position] = Int(index)
    if position == 1 { @links[0] = none }
  }
}

test "a call panics if setting one link empties another" {
  nodes = [Forgetful { links: [2, 1] }, Forgetful {}, Forgetful {}]
  expect Call { roots: [0] }.links_after(nodes) is none
}
