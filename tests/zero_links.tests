// Nodes in which a link of 0 counts as empty.
import ../treelayout { Node, Order }
import ./calls { Call }
import ./trees { ForestRecipe, Labeled, Sizes, array_of, drawn, moved }

data Zeroed { node: Labeled }

Zeroed is Node {
  fn link_count(self) -> Size { @node.link_count() }

  fn link(self, position: Size) -> Int? {
    if @node.link(position) == 0 { none } else { @node.link(position) }
  }

  fn set_link(edit self, position: Size, index: u32) { @node.set_link(position, index) }
}

fn zeroed(nodes: [Labeled]) -> List<Zeroed> { nodes.map(node => Zeroed { node }) }
fn stored(nodes: [Zeroed]) -> List<Labeled> { nodes.map(wrapper => wrapper.node) }

test "a nil node that's listed as the first root stays at 0 while the gaps close" {
  var nodes = zeroed(array_of([[], [], [4, 0], [], []]))
  told = Call { roots: [0, 2], close_gaps: true }.run(edit nodes)
  expect told.new_indexes == [0, 3, 1, 4, 2] and drawn(stored(nodes)) == "1:[2, 0]"
  expect told.roots == [0, 1] and told.length_in_use == 3
}

data Trial {
  recipe: ForestRecipe,
  sizes: Sizes,
  picks: List<u8>,
  counts: List<u64>?,
  close_gaps: Bool,
}

// Returns the trial's array and call, once the node at `index` has traded places with the one at 0.
fn Trial.with_at_zero(self, index: Int) -> (List<Labeled>, Call) {
  forest = @recipe.forest()
  var traded = List.filled_by(forest.whole.nodes.size, at => Int(at))
  traded.swap(0, index)
  call = Call {
    roots: forest.roots.map(root => traded[root]),
    blocks: @sizes.blocks(),
    lookups: forest.whole.lookups(@picks).map(end => traded[end]),
    visits: @counts.map(counts => forest.whole.visits(counts)),
    close_gaps: @close_gaps,
  }

  (moved(forest.whole.nodes, traded), call)
}

test "so does any first root that's at 0, in any forest and with any options" (trial: Trial) {
  (before, call) = trial.with_at_zero(trial.recipe.forest().roots[0])
  var nodes = zeroed(before)
  told = call.run(edit nodes)
  expect told.roots[0] == 0 and told.new_indexes[0] == 0 and nodes[0].node.label == before[0].label
}
