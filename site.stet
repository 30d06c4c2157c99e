// The weighed tree and the blocks that it's to fill.
import ./rooms { Rooms }
import ./shape { Shape }
import ./weights { Weight, Weights, size_of }

pub data Site { shape: read Shape, weights: read Weights, rooms: read Rooms, is_binary: Bool }

pub data Subtree { weight: Weight, rank: u32 }

pub inline fn Site.subtree(self, rank: u32) -> Subtree {
  Subtree { weight: @weights.at(rank), rank }
}

pub inline fn Subtree.size(self) -> u32 { size_of(@weight) }

inline fn is_busier(a: Subtree, b: Subtree) -> Bool {
  (a.weight > b.weight) | ((a.weight == b.weight) & (a.rank < b.rank))
}

// Calls `place` with the ranks of a subtree's `room` busiest nodes. The subtrees that are left out
// are added to `waiting`, with the busiest at the end.
pub fn Site.fill_block(self, top: Subtree, room: u32, edit waiting: List<Subtree>, place: fn(u32)) {
  var frontier = Heap<Subtree>()
  frontier.push(top, is_busier)
  for _ in 0..room {
    next = frontier.pop(is_busier) else panic("a subtree has as many nodes as its size")
    place(next.rank)
    for child in @shape.child_starts[next.rank]..@shape.child_starts[next.rank + 1] {
      frontier.push(@subtree(u32(child)), is_busier)
    }
  }

  add_waiting(edit waiting, frontier.unordered())
}

// Returns the turn that comes after all of a subtree's whole blocks. A block only has to be grown
// for as long as it could leave out more than twigs, and those with no traffic would come after
// that.
pub fn Site.turn_after(self, root: Subtree, first_turn: u32) -> u32 {
  var waiting: List<Subtree> = [root], frontier = Heap<Subtree>(), turn = first_turn
  while waiting.pop() is some(top) {
    room = @rooms.at(turn)
    if top.size() < room { continue }
    turn = @rooms.turn_after(turn)
    if top.size() - room < @rooms.smallest { continue }

    var large_count = 1
    frontier.clear()
    frontier.push(top, is_busier)
    for _ in 0..room {
      next = frontier.pop(is_busier) else panic("a subtree has as many nodes as its size")
      large_count -= Int(next.size() >= @rooms.smallest)
      for rank in @shape.child_starts[next.rank]..@shape.child_starts[next.rank + 1] {
        child = @subtree(u32(rank))
        large_count += Int(child.size() >= @rooms.smallest)
        if child.weight >= @rooms.smallest { frontier.push(child, is_busier) }
      }

      if large_count == 0 { break }
    }

    add_waiting(edit waiting, frontier.unordered().filter(left => left.size() >= @rooms.smallest))
  }

  turn
}

fn add_waiting(edit waiting: List<Subtree>, left_out: [Subtree]) {
  already_waiting = waiting.size
  waiting.extend(left_out)
  waiting[already_waiting..].sort_with((a, b) => is_busier(b, a))
}

// Packing goes depth first, and would wait for each cache miss in turn. This loads the subtrees'
// entries ahead of it, a level at a time. So many prefetches at once would mostly be dropped, so it
// really reads from each cache line, and the test is there to keep those reads.
pub fn Site.preload(self, tops: [u32]) {
  var levels = tops.map(top => (top, top + 1))
  while not levels.is_empty() {
    var count: Size = 0
    for at in 0..levels.size {
      (start, end) = levels[at]
      for rank in start..end by 16 {
        is_sound = (@weights.short[rank] & 0xffff <= @shape.size())
          & (@shape.child_starts[rank] > rank)
          & (@shape.indexes[rank] < @shape.array_size)
        if not is_sound { panic("each rank has a size, later children and an index") }
      }

      below = (@shape.child_starts[start], @shape.child_starts[end])
      for rank in [below.0, below.1] {
        @weights.short.prefetch(rank)
        @shape.child_starts.prefetch(rank)
        @shape.indexes.prefetch(rank)
      }

      levels[count] = below
      count += Int(below.0 < below.1)
    }

    levels.truncate(count)
  }
}
