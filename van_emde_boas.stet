// Orders a tree by cutting it at half its height. The top comes first, and then each subtree that
// hangs from it, from left to right. Each of those pieces is ordered in the same way, so at any
// block size there are pieces of about that size.
import ./shape { Shape }

// Returns the ranks in their new order.
pub fn order(shape: Shape) -> List<u32> {
  heights = heights_by_rank(shape)
  var ranks = List<u32>()
  ranks.reserve_exact(shape.size())
  add_piece(edit ranks, shape, heights, 0, heights[0])
  ranks
}

// The number of levels in each rank's subtree, which is 1 for a leaf.
fn heights_by_rank(shape: Shape) -> List<u32> {
  var heights = List.filled(shape.size(), u32(1))
  for rank in reverse 0..shape.size() {
    for child in shape.child_start(rank)..shape.child_start(rank + 1) {
      heights[rank] = max(heights[rank], heights[child] + 1)
    }
  }

  heights
}

// Adds the first `levels` levels of the subtree at `top`, which has at least that many. Each call
// halves the levels, so even a chain of 2^32 nodes only recurses 32 deep.
fn add_piece(edit ranks: List<u32>, shape: Shape, heights: [u32], top: u32, levels: u32) {
  decreases levels

  if levels <= 2 {
    ranks.push(top)
    if levels == 2 {
      for child in shape.child_start(top)..shape.child_start(top + 1) { ranks.push(u32(child)) }
    }

    return
  }

  upper_levels = levels / 2
  add_piece(edit ranks, shape, heights, top, upper_levels)

  var start = top, end = top + 1
  for _ in 0..upper_levels {
    (start, end) = (shape.child_start(start), shape.child_start(end))
  }

  for rank in start..end {
    add_piece(edit ranks, shape, heights, u32(rank), min(heights[rank], levels - upper_levels))
  }
}
