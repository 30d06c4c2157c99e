// Orders a tree so that its busiest paths cross few blocks.
//
// A block starts with the top of a subtree, and grows by the busiest child of any node in it. The
// children that are left out start blocks of their own. A subtree that's too small to fill a block
// is a twig. The array has no room for padding, so twigs go last and share blocks.
import ./blocks { Blocks }
import ./rooms { Rooms }
import ./shape { Shape }
import ./weights { Weight, size_of, traffic_of }
import ./work { Grain }

data Subtree { weight: Weight, rank: u32 }

fn is_busier(a: Subtree, b: Subtree) -> Bool {
  if a.weight != b.weight { a.weight > b.weight } else { a.rank < b.rank }
}

// A run of unfilled places in the new order, whose nodes will all start in the same block.
data Gap { start: u32, size: u32 }

fn is_roomier(a: Gap, b: Gap) -> Bool {
  if a.size != b.size { a.size > b.size } else { a.start < b.start }
}

// Returns the ranks in their new order.
pub fn order(shape: Shape, blocks: Blocks, visits: [u64], grain: Grain) -> List<u32> {
  rooms = Rooms.of(shape, blocks)
  var packer = Packer {
    weights: weights.weigh(shape, visits, grain),
    ranks: List.filled(shape.size(), u32(0)),
    next_block: Gap { start: 0, size: rooms.at(0) },
  }

  twigs = packer.pack_whole_blocks(shape, rooms)
  packer.pack_twigs(shape, rooms, twigs)
  take packer.ranks
}

type Packer {
  weights: List<Weight>,
  // The rank in each place of the new order.
  ranks: List<u32>,
  // The first block that nothing has been put in.
  next_block: Gap,
  turn: u32 = 0,
  // Subtrees whose parent has been placed. The next to be placed is at the end.
  waiting: List<Subtree> = [],
  // This is only used by `fill`, and is kept for its memory.
  frontier: Heap<Subtree> = Heap(),
}

// Fills blocks depth first, so that a path's blocks are near each other too. Returns the twigs.
fn Packer.pack_whole_blocks(edit self, shape: Shape, rooms: Rooms) -> List<Subtree> {
  var twigs = List<Subtree>()
  @waiting.push(Subtree { weight: @weights[0], rank: 0 })
  while @waiting.pop() is some(top) {
    if size_of(top.weight) < @next_block.size {
      twigs.push(top)
    } else {
      _ = @fill(shape, @open_block(rooms), top)
    }
  }

  twigs
}

// The busiest twigs go first, so that it's the quietest that are split up to fill the last gaps.
fn Packer.pack_twigs(edit self, shape: Shape, rooms: Rooms, take twigs: List<Subtree>) {
  twigs.sort_by_int(twig => -Int(traffic_of(twig.weight)))

  var gaps = Heap<Gap>()
  for twig in twigs {
    @waiting.push(twig)
    while @waiting.pop() is some(top) {
      fits_in_gap = gaps.peek() is some(roomiest) and size_of(top.weight) <= roomiest.size
      gap = if fits_in_gap or @next_block.size == 0 {
        gaps.pop(is_roomier) else panic("there's a place for every node")
      } else {
        @open_block(rooms)
      }

      rest = @fill(shape, gap, top)
      if rest.size > 0 { gaps.push(rest, is_roomier) }
    }
  }
}

fn Packer.open_block(edit self, rooms: Rooms) -> Gap {
  block = @next_block
  start = block.start + block.size
  @turn = rooms.turn_after(@turn)
  @next_block = Gap { start, size: min(rooms.at(@turn), u32(@ranks.size - start)) }
  block
}

// Puts the busiest part of a subtree in a gap, and returns what's left of the gap. The subtrees
// that didn't fit are left waiting, with the busiest to come first.
fn Packer.fill(edit self, shape: Shape, gap: Gap, top: Subtree) -> Gap {
  used = min(gap.size, size_of(top.weight))
  @frontier.push(top, is_busier)
  for place in gap.start..gap.start + used {
    next = @frontier.pop(is_busier) else panic("a subtree has as many nodes as its size")
    @ranks[place] = next.rank
    for child in shape.child_start(next.rank)..shape.child_start(next.rank + 1) {
      @frontier.push(Subtree { weight: @weights[child], rank: u32(child) }, is_busier)
    }
  }

  already_waiting = @waiting.size
  while @frontier.pop(is_busier) is some(left_out) { @waiting.push(left_out) }
  @waiting[already_waiting..].reverse()
  Gap { start: gap.start + used, size: gap.size - used }
}
