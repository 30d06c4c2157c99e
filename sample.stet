// Counts the blocks that sample lookups touch.
import ./blocks { Blocks }
import ./shape { Shape }

// A lookup is given as the index of the node where it ends, which has to be in the tree.
pub data LookupOutsideTree { position: Int, index: Int }

LookupOutsideTree is Shown {
  fn text(self) -> Text {
    "lookup {@position} ends at {@index}, which isn't a node of the tree"
  }
}

// A node that `passes` of the lookups read.
data Stop { rank: u32, depth: u32, passes: Size }

// The part of the tree that the lookups read, in depth-first order. Paths are merged, so counting
// doesn't take longer when many lookups share a deep one.
pub type Sample { stops: List<Stop> }

pub fn Sample.of(shape: Shape, lookups: [Int]) -> Sample fails LookupOutsideTree {
  if lookups.is_empty() { return Sample { stops: [] } }

  passes = passes_by_rank(shape, lookups)
  var stops = List<Stop>(), waiting: List<Stop> = [Stop { rank: 0, depth: 0, passes: passes[0] }]
  while waiting.pop() is some(stop) {
    stops.push(stop)
    for child in shape.child_start(stop.rank)..shape.child_start(stop.rank + 1) {
      if passes[child] == 0 { continue }
      waiting.push(Stop { rank: u32(child), depth: stop.depth + 1, passes: passes[child] })
    }
  }

  Sample { stops }
}

fn passes_by_rank(shape: Shape, lookups: [Int]) -> List<Size> {
  var passes = List<Size>.filled(shape.size(), 0)
  for position, index in lookups {
    rank = shape.rank_at(index) else fail LookupOutsideTree { position, index }
    passes[rank] += 1
  }

  for rank in reverse 0..shape.size() {
    for child in shape.child_start(rank)..shape.child_start(rank + 1) {
      passes[rank] += passes[child]
    }
  }

  passes
}

// Adds up the distinct blocks of each lookup, if the node of each rank is at `indexes[rank]`.
pub fn Sample.blocks_touched(self, indexes: [u32], blocks: Blocks) -> Int {
  if @stops.is_empty() { return 0 }
  last_index = indexes.max() else panic("a tree has a root")

  // A block is fetched by the first node on a path that touches it. `fetched` lists the current
  // path's blocks, and the first `fetched_above[depth]` of them were fetched above that depth.
  var is_fetched = List.filled(blocks.last_of(last_index) + 1, false), fetched = List<Int>()
  var fetched_above: List<Size> = [0], total = 0
  for stop in @stops {
    inherited = fetched_above[stop.depth]
    for block in fetched[inherited..] { is_fetched[block] = false }
    fetched.truncate(inherited)
    fetched_above.truncate(stop.depth + 1)

    index = indexes[stop.rank]
    for block in blocks.first_of(index)..=blocks.last_of(index) {
      if is_fetched[block] { continue }
      is_fetched[block] = true
      fetched.push(block)
      total += stop.passes
    }

    fetched_above.push(fetched.size)
  }

  total
}
