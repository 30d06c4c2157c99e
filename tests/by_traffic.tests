import ../treelayout { Blocks, WrongVisitCount, rearrange }
import ./calls { Call }
import ./plain
import ./trees { Recipe, Sizes, array_of, labels, perfect }

const fours = Blocks { node_bytes: 16 }
const threes = Blocks { node_bytes: 16, block_bytes: 48 }

test "the one busy path fills whole blocks, even if only its leaf was counted" {
  var nodes = perfect(8), visits = List.filled(255, u64(0))
  leaf = each(127, 200, 254)
  visits[leaf] = 1
  report = rearrange(edit nodes, 0, fours, [leaf], :by_traffic(visits))
  expect report.new_index(leaf) == 7 and report.blocks_after == 2
}

test "a lookup that stops at an inner node counts for that node" {
  var nodes = array_of([[1, 2], [3], [], []])
  _ = rearrange(edit nodes, 0, fours, [], :by_traffic([9, 4, 5, 4]))
  expect labels(nodes) == "n0 n2 n1 n3"
}

test "with no visits, the larger subtree comes first" {
  var nodes = array_of([[1, 2], [], [3], []])
  _ = rearrange(edit nodes, 0, fours, [], :by_traffic([0, 0, 0, 0]))
  expect labels(nodes) == "n0 n2 n1 n3"
}

test "the largest counts don't overflow" {
  most = u64.max_value()
  var nodes = array_of([[1, 2], [], [3, 4], [], []])
  _ = rearrange(edit nodes, 0, fours, [], :by_traffic([most, most, most, most, most]))
  expect labels(nodes) == "n0 n2 n1 n3 n4"
}

test "twigs share blocks, and it's the quietest that is split" {
  // The first block is a chain, from whose end hang four twigs of three nodes.
  var children: List<List<Int>> = [[1], [2], [3], [4, 7, 10, 13]]
  for top in 4..16 by 3 { children.append([[top + 1, top + 2], [], []]) }

  var nodes = array_of(children)
  visits: List<u64> = [0, 0, 0, 0, 1, 0, 0, 4, 0, 0, 3, 0, 0, 2, 0, 0]
  _ = rearrange(edit nodes, 0, fours, [], :by_traffic(visits))
  expect nodes.chunks(4).map(block => labels(block))
    == ["n0 n1 n2 n3", "n7 n8 n9 n4", "n10 n11 n12 n5", "n13 n14 n15 n6"]
}

test "of two equally busy twigs, the larger comes first, and isn't split" {
  var nodes = array_of([[1, 2], [], [3, 4, 5], [6, 7], [8], [9], [], [10, 11], [], [], [], []])
  visits: List<u64> = [0, 9, 0, 0, 0, 0, 3, 0, 1, 1, 1, 1]
  call = Call { roots: [0], blocks: threes, lookups: [8, 9, 10, 11], visits }
  told = call.run(edit nodes)
  expect told.new_indexes == [0, 1, 2, 3, 6, 9, 4, 5, 7, 10, 8, 11] and told.blocks == (14, 10)
}

test "so does the larger of two twigs with no visits" {
  var nodes = array_of([[1], [2], [3, 4], [5], [6, 7], [], [8], [], []])
  call = Call { roots: [0], blocks: threes, visits: List.filled(9, u64(0)) }
  expect call.run(edit nodes).new_indexes == [0, 1, 2, 6, 3, 7, 4, 5, 8]
}

test "twigs that tie in both go in the order that packing meets them, even if that's lower first" {
  var nodes = array_of([[1], [2], [3, 4], [], [5], [6], [7], []])
  visits = List.filled(8, u64(each(0, 1)))
  call = Call { roots: [0], blocks: threes, visits }
  expect call.run(edit nodes).new_indexes == [0, 1, 2, 7, 3, 4, 5, 6]
}

test "what's left of a split twig goes before a larger one" {
  var children: List<List<Int>> = [[1], [2], [3, 5, 7, 9, 11, 13]]
  for top in 3..15 by 2 { children.append([[top + 1], []]) }

  var nodes = array_of(children)
  call = Call { roots: [0], blocks: threes, visits: List.filled(15, u64(0)) }
  expect call.run(edit nodes).new_indexes == [0, 1, 2, 3, 4, 6, 7, 9, 10, 12, 13, 5, 8, 11, 14]
}

test "free slots can split a busy path, unless the gaps are closed" {
  var nodes = array_of([[1], [2], [3], [4, 10, 11], [8], [], [], [], [9], [], [], []])
  visits = List.filled_by(12, index => u64(index == 9))
  told = Call { roots: [0], lookups: [9], visits }.run(edit nodes)
  expect told.new_indexes == List.filled_by(12, index => Int(index))
  expect (told.blocks, told.kept, told.length_in_use) == ((3, 3), [false], 12)

  closed = Call { roots: [0], lookups: [9], visits, close_gaps: true }.run(edit nodes)
  expect closed.new_indexes == [0, 1, 2, 3, 4, 9, 10, 11, 5, 6, 7, 8]
  expect (closed.blocks, closed.length_in_use) == ((3, 2), 9)
}

test "counts are compared as floats, so close ones above 2^53 may tie" {
  (left, right, new_indexes) = each((-1, 0, [0, 2, 1]), (0, 1, [0, 1, 2]), (0, 2, [0, 2, 1]))
  var nodes = array_of([[1, 2], [], []])
  visits: List<u64> = [0, u64((1 << 53) + left), u64((1 << 53) + right)]
  expect Call { roots: [0], visits }.run(edit nodes).new_indexes == new_indexes
}

// A chain that's too short to fill a block of eight nodes, and the visits to its end.
data Twig { visits: Int where 0 <= it <= 2, size: Int where 1 <= it <= 7 }

const trunk_size = 24
type TrunkIndex = Int where 0 <= it < trunk_size

// Hangs the twigs from a busier chain that fills three blocks. Returns the twig at each later
// index.
fn packed(twigs: [(TrunkIndex, Twig)]) -> List<Twig> {
  var children = List.filled(trunk_size, List<Int>()), owners = List<Twig?>.filled(trunk_size, none)
  for index in 1..trunk_size { children[index - 1].push(index) }
  for (parent, twig) in twigs {
    for step in 0..twig.size {
      index = children.size
      children[if step == 0 { parent } else { index - 1 }].push(index)
      children.push([])
      owners.push(twig)
    }
  }

  var nodes = array_of(children)
  visits = owners.map(owner => if owner is some(twig) { u64(twig.visits) } else { u64(9) })
  rearrange(edit nodes, 0, Blocks { node_bytes: 8 }, [], :by_traffic(visits)).reorder(edit owners)
  owners.filter_map(owner => owner)
}

test "twigs go by traffic and then by size, wherever they hang" (twigs: [(TrunkIndex, Twig)]) {
  (layout, kinds) = (packed(twigs), twigs.map(((_, twig)) => twig))
  expect layout.first() == kinds.max_by(twig => (twig.visits, twig.size))
  expect layout == packed(kinds.map(twig => (TrunkIndex(0), twig)))
}

test "the old layout stays if the counts mislead" {
  before = array_of([[1, 2], [], []])
  var nodes = copy before
  report = rearrange(edit nodes, 0, Blocks { node_bytes: 32 }, [1], :by_traffic([9, 0, 9]))
  expect report.kept_old_layout and nodes == before
}

test "too few or too many visit counts are refused" {
  var nodes = array_of([[], [0]])
  visits = List.filled(each(0, 1, 3), u64(1))
  expect rearrange(edit nodes, 1, fours, [], :by_traffic(visits)) fails WrongVisitCount {
    nodes: 2,
    ..,
  }

  expect labels(nodes) == "n0 n1"
  expect "{WrongVisitCount { nodes: 2, visits: 3 }}" == "there are 3 visit counts for 2 nodes"
}

test "any tree is packed as the plain version packs it" (
  recipe: Recipe,
  sizes: Sizes,
  counts: [u8],
) {
  tree = recipe.tree()
  visits = tree.visits(counts.map(count => u64(count)))
  var nodes = copy tree.nodes
  _ = rearrange(edit nodes, tree.root, sizes.blocks(), [], :by_traffic(visits))
  expect tree.members.sorted().map(index => nodes[index].label)
    == plain.by_traffic(tree.nodes, tree.root, sizes.blocks(), visits).map(index => "n{index}")
}
