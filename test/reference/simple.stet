// The package's first algorithms, which use one core and none of its present code. They're quick
// enough for large trees, which those in tests/plain.tests aren't.
import treelayout { Blocks, Node, Order }

// The indexes in breadth-first order, and where each one's children start in that order.
pub type Tree { indexes: List<Int>, starts: List<Int> }

pub fn Tree.of<T: Node>(nodes: [T], root: Int) -> Tree {
  var indexes: List<Int> = [root], starts = List<Int>()
  while indexes.get(starts.size) is some(index) {
    starts.push(indexes.size)
    for position in 0..nodes[index].link_count() {
      indexes.push(nodes[index].link(position) else continue)
    }
  }

  starts.push(indexes.size)
  Tree { indexes, starts }
}

// Returns the indexes in their new order.
pub fn Tree.in_order(self, blocks: Blocks, order: Order) -> List<Int> {
  ranks = match order {
    :van_emde_boas => @by_height()
    :by_traffic(visits) => @by_traffic(blocks, visits)
  }

  ranks.map(rank => @indexes[rank])
}

fn Tree.by_height(self) -> List<Int> {
  var heights = List.filled(@indexes.size, 1), ranks = List<Int>()
  for rank in reverse 0..heights.size {
    heights[rank] += heights[@starts[rank]..@starts[rank + 1]].max() else 0
  }

  @add_piece(edit ranks, heights, 0, heights[0])
  ranks
}

fn Tree.add_piece(self, edit ranks: List<Int>, heights: [Int], top: Int, levels: Int) {
  decreases levels

  if levels <= 1 { return ranks.push(top) }

  @add_piece(edit ranks, heights, top, levels / 2)
  var start = top, end = top + 1
  for _ in 0..levels / 2 { (start, end) = (@starts[start], @starts[end]) }
  for rank in start..end {
    @add_piece(edit ranks, heights, rank, min(heights[rank], levels - levels / 2))
  }
}

// Each is written so that the one to take first is the least.
type Subtree = (F64, Int, Int)  // Minus its traffic, minus its size, and its rank.
type Gap = (Int, Int)           // Minus its size, and its start.

data Packer { subtrees: List<Subtree>, ranks: List<Int>, waiting: List<Subtree> }

fn Tree.by_traffic(self, blocks: Blocks, visits: [u64]) -> List<Int> {
  var subtrees = List<Subtree>.filled(@indexes.size, (0.0, 0, 0))
  for rank, index in reverse @indexes {
    below = subtrees[@starts[rank]..@starts[rank + 1]]
    subtree = (
      min(-F64(visits[index]), below.sum(child => child.0)),
      below.sum(child => child.1) - 1,
      Int(rank),
    )
    subtrees[rank] = subtree
  }

  var unopened = Deque<Gap>(), place = 0
  slots = @indexes.sorted()
  for block in slots.chunks_by(slot => block_at(blocks, slot * blocks.node_bytes)) {
    unopened.push_back((-block.size, place))
    place += block.size
  }

  var packer = Packer { waiting: [subtrees[0]], subtrees, ranks: List.filled(place, 0) }
  var twigs = List<Subtree>(), gaps = Heap<Gap>()
  while packer.waiting.pop() is some(top) {
    if top.1 > unopened[0].0 {
      twigs.push(top)
    } else {
      _ = packer.fill(self, unopened.pop_front() else panic("it has just been seen"), top)
    }
  }

  twigs.sort_by(twig => (twig.0, twig.1))
  packer.waiting = twigs.reversed()
  while packer.waiting.pop() is some(top) {
    fits = gaps.peek() is some(roomiest) and top.1 >= roomiest.0
    gap = if fits or unopened.is_empty() { gaps.pop((a, b) => a < b) } else { unopened.pop_front() }
    rest = packer.fill(self, gap else panic("there's a place for every node"), top)
    if rest.0 < 0 { gaps.push(rest, (a, b) => a < b) }
  }

  take packer.ranks
}

fn Packer.fill(edit self, tree: Tree, gap: Gap, top: Subtree) -> Gap {
  used = -max(gap.0, top.1)
  var frontier = Heap<Subtree>()
  frontier.push(top, (a, b) => a < b)
  for place in gap.1..gap.1 + used {
    (_, _, rank) = frontier.pop((a, b) => a < b) else panic("a subtree has all its nodes")
    @ranks[place] = rank
    for child in @subtrees[tree.starts[rank]..tree.starts[rank + 1]] {
      frontier.push(child, (a, b) => a < b)
    }
  }

  var left_out = frontier.into_list()
  left_out.sort_with((a, b) => a > b)
  @waiting.append(left_out)
  (gap.0 + used, gap.1 + used)
}

fn block_at(blocks: Blocks, byte: Int) -> Int { (blocks.offset + byte) / blocks.block_bytes }

// Walks depth first, and counts how many nodes of the current path are in each block.
pub fn Tree.blocks_touched(self, array_size: Size, blocks: Blocks, lookups: [Int]) -> Int {
  var passes = List.filled(array_size, 0)
  for index in lookups { passes[index] += 1 }
  for rank, index in reverse @indexes {
    passes[index] += @indexes[@starts[rank]..@starts[rank + 1]].sum(child => passes[child])
  }

  var users = List.filled(block_at(blocks, array_size * blocks.node_bytes) + 1, 0), total = 0
  var waiting: List<(Int, Int)> = [(0, 1)]
  while waiting.pop() is some((rank, change)) {
    first_byte = @indexes[rank] * blocks.node_bytes
    for block in block_at(blocks, first_byte)..=block_at(
      blocks,
      first_byte + blocks.node_bytes - 1,
    ) {
      if users[block] == 0 { total += passes[@indexes[rank]] }
      users[block] += change
    }

    if change < 0 { continue }
    waiting.push((rank, -1))
    for child in @starts[rank]..@starts[rank + 1] { waiting.push((child, 1)) }
  }

  total
}
