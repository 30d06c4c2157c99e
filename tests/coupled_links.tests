// Nodes in which setting one link changes another.
import ../treelayout { Node }
import ./calls { Call }
import ./plain
import ./trees { ForestRecipe, moved }

// Only the first child is stored, and the second lies next to it. A leaf's is negative.
data Twins { first: Int = -1 }

Twins is Node {
  is_thread_safe = true

  fn link_count(self) -> Size {
    if @first < 0 { 0 } else { 2 }
  }

  fn link(self, position: Size) -> Int? { @first + position }
  fn set_link(edit self, position: Size, index: u32) { @first = Int(index) - position }
}

fn twins(firsts: [Int]) -> List<Twins> { firsts.map(first => Twins { first }) }

test "a call panics if it parts children that have to lie side by side" {
  expect Call { roots: [0] }.links_after(twins([1, 3, 5, -1, -1, -1, -1])) is none
}

test "such children can move together, or stay where they are" {
  (root, firsts) = each((2, [-1, -1, 0]), (0, [1, -1, -1]))
  var nodes = twins(firsts)
  _ = Call { roots: [root] }.run(edit nodes)
  expect nodes == twins([1, -1, -1])
}

// Setting the second link empties the first.
data Forgetful { links: [Int?; 2] = [none, none] }

Forgetful is Node {
  is_thread_safe = true

  fn link_count(self) -> Size { 2 }
  fn link(self, position: Size) -> Int? { @links[position] }

  fn set_link(edit self, position: Size, index: u32) {
    @links[position] = Int(index)
    if position == 1 { @links[0] = none }
  }
}

test "a call panics if setting one link empties another" {
  nodes = [Forgetful { links: [2, 1] }, Forgetful {}, Forgetful {}]
  expect Call { roots: [0] }.links_after(nodes) is none
}

// What else happens to a node's links whenever one is set. A number picks one of them.
type Mishap =
  | empties(u8)
  | overwrites(u8, index: i8)
  | shifts(u8)
  | repeats_at(u8)
  | swaps(u8, u8)
  | adds(link: u8?)
  | drops_last

data Coupled { links: List<Int?>, mishap: Mishap? = none }

Coupled is Node {
  is_thread_safe = true

  fn link_count(self) -> Size { @links.size }
  fn link(self, position: Size) -> Int? { @links[position] }

  fn set_link(edit self, position: Size, index: u32) {
    @links[position] = Int(index)
    mishap = @mishap else return
    count = @links.size
    match mishap {
      :empties(pick) => @links[pick % count] = none
      :overwrites(pick, other) => @links[pick % count] = Int(other)
      :shifts(pick) => @links[pick % count] = @links[pick % count].map(child => child + 1)
      :repeats_at(pick) => @links[pick % count] = Int(index)
      :swaps(pick, other) => @links.swap(pick % count, other % count)
      :adds(link) => @links.push(link.map(child => Int(child)))
      :drops_last => _ = @links.pop()
    }
  }
}

test "whatever else setting a link does, a call panics or leaves every link right" (
  recipe: ForestRecipe,
  close_gaps: Bool,
  empty_links: u8,
  pick: u16,
  mishap: Mishap,
) {
  var forest = recipe.forest()
  for edit node in forest.whole.nodes { node.links.grow_by(empty_links % 32, none) }

  before = forest.whole.nodes
  call = Call { roots: forest.roots, close_gaps }
  new_indexes = plain.forest_outcome(
    before,
    call.roots,
    call.blocks,
    [],
    :van_emde_boas,
    call.close_gaps,
  ).new_indexes
  right = moved(before, new_indexes).map(node => node.links)
  var nodes = before.map(node => Coupled { links: node.links })
  if each(true, false) {
    _ = call.run(edit nodes)
    expect nodes.map(node => node.links) == right
    return
  }

  // Only one node gets the mishap, so that no other's panic can hide it. It needn't be reached.
  changed = List
    .filled_by(nodes.size, index => index)
    .filter(index => before[index].links != right[new_indexes[index]])
  if changed.is_empty() { return }

  nodes[changed[pick % changed.size]].mishap = mishap
  if call.links_after(nodes) is some(links) { expect links == right }
}
