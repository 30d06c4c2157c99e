// Nodes in which a link of 0 counts as empty.
import ../treelayout { Node }
import ./calls { Call, links_of }
import ./trees { Labeled, array_of, drawn, members_under, moved }
import ./trials { Trial }

data Zeroed { node: Labeled }

Zeroed is Node {
  is_thread_safe = true

  fn link_count(self) -> Size { @node.link_count() }

  fn link(self, position: Size) -> Int? {
    if @node.link(position) == 0 { none } else { @node.link(position) }
  }

  fn set_link(edit self, position: Size, index: u32) { @node.set_link(position, index) }
}

fn zeroed(nodes: [Labeled]) -> List<Zeroed> { nodes.map(node => Zeroed { node }) }
fn stored(nodes: [Zeroed]) -> List<Labeled> { nodes.map(wrapper => wrapper.node) }

test "a nil node that isn't listed moves past the length in use, and links to it still hold 0" {
  var nodes = zeroed(array_of([[], [2, 0], []]))
  told = Call { roots: [1], close_gaps: true }.run(edit nodes)
  expect told.new_indexes == [2, 0, 1] and drawn(stored(nodes)) == "0:[1, 0]"
  expect told.length_in_use == 2
}

test "a nil node that's listed as the first root stays at 0 while the gaps close" {
  var nodes = zeroed(array_of([[], [], [4, 0], [], []]))
  told = Call { roots: [0, 2], close_gaps: true }.run(edit nodes)
  expect told.new_indexes == [0, 3, 1, 4, 2] and drawn(stored(nodes)) == "1:[2, 0]"
  expect told.roots == [0, 1] and told.length_in_use == 3
}

// Returns the trial's array and call, once the node at `index` has traded places with the one at 0.
fn with_at_zero(trial: Trial, index: Int) -> (List<Labeled>, Call) {
  var (whole, call) = trial.forest(close_gaps: each(false, true))
  var traded = List.filled_by(whole.nodes.size, at => Int(at))
  traded.swap(0, index)
  call.roots = call.roots.map(root => traded[root])
  call.lookups = call.lookups.map(end => traded[end])
  (moved(whole.nodes, traded), call)
}

test "so does any first root that's at 0, in any forest and with any options" (trial: Trial) {
  (before, call) = with_at_zero(trial, trial.recipe.forest().roots[0])
  var nodes = zeroed(before)
  told = call.run(edit nodes)
  expect told.roots[0] == 0 and told.new_indexes[0] == 0 and nodes[0].node.label == before[0].label
}

test "keeping a subtree panics if its dead parent still links to it" {
  nodes = zeroed(array_of([[1, 2], [], [3, 4], [], []]))
  expect Call { roots: [2], close_gaps: true }.links_after(nodes) is none
}

test "and succeeds once that link has been emptied" {
  var nodes = zeroed(array_of([[1, 0], [], [3, 4], [], []]))
  told = Call { roots: [2], close_gaps: true }.run(edit nodes)
  expect told.new_indexes == [3, 4, 0, 1, 2] and told.length_in_use == 3
  expect drawn(stored(nodes)) == "0:[1, 2] 3:[4, 0]"
}

test "a call only panics if an unreached node links to a root that moves to 0" (
  trial: Trial,
  pick: u16,
  linked_root: u8?,
) {
  // No link leads to 0, so the node there is a root, or isn't reached.
  forest = trial.recipe.forest()
  indexes = List.filled_by(forest.whole.nodes.size, index => Int(index))
  parentless = forest.roots + indexes.filter(index => not forest.whole.members.has(index))
  var (before, call) = with_at_zero(trial, parentless[pick % parentless.size])

  reached = call.roots.flat_map(root => members_under(before, root))
  unreached = indexes.filter(index => not reached.has(index))
  if unreached.first() is some(dead) and linked_root is some(tree) {
    before[dead].links.push(call.roots[tree % min(call.roots.size, 2)])
  }

  // Links that can hold 0 show where the nodes go.
  var ordinary = copy before, nodes = zeroed(before)
  new_indexes = call.run(edit ordinary).new_indexes
  is_beyond_limit = call.roots.any(root => {
    new_indexes[root] == 0 and unreached.any(index => links_of(nodes[index]).has(root))
  })

  if is_beyond_limit {
    expect call.links_after(nodes) is none
  } else {
    right = nodes.map(
      node => links_of(node).map(link => link.map(child => new_indexes.get(child) else child))
    )
    _ = call.run(edit nodes)
    expect new_indexes.map(index => links_of(nodes[index])) == right
  }
}
