// Fills whole blocks from subtrees, and sets their twigs aside.
import ./pieces { Member }
import ./rooms { Rooms }
import ./shape { Shape }
import ./twigs { Pile }
import ./weights { Weight, size_of, traffic_of }

// All that packing reads.
pub data Site { shape: read Shape, weights: [Weight], rooms: read Rooms }

pub data Subtree { weight: Weight, rank: u32 }

pub inline fn Site.subtree(self, rank: u32) -> Subtree { Subtree { weight: @weights[rank], rank } }
pub inline fn Subtree.size(self) -> u32 { size_of(@weight) }

inline fn is_busier(a: Subtree, b: Subtree) -> Bool {
  (a.weight > b.weight) | ((a.weight == b.weight) & (a.rank < b.rank))
}

// Calls `place` with the ranks of a subtree's `room` busiest nodes. The subtrees that are left out
// are added to `waiting`, with the busiest at the end.
pub fn Site.fill_block(self, top: Subtree, room: u32, edit waiting: List<Subtree>, place: fn(u32)) {
  var frontier = Heap<Subtree>()
  frontier.push(top, is_busier)
  for _ in 0..room {
    next = frontier.pop(is_busier) else panic("a subtree has as many nodes as its size")
    place(next.rank)
    for child in @shape.child_starts[next.rank]..@shape.child_starts[next.rank + 1] {
      frontier.push(@subtree(u32(child)), is_busier)
    }
  }

  already_waiting = waiting.size
  waiting.extend(frontier.unordered())
  waiting[already_waiting..].sort_with((a, b) => is_busier(b, a))
}

// Splitting a sorted piece takes a pass over all of it, so it only pays if the piece is this small.
const most_blocks_in_piece = 32

pub data Packer {
  // The ranks in the blocks that have been filled.
  placed: List<u32> = [],
  twigs: Pile = Pile.new(),
}

// Fills blocks depth first from the given turn on, so that a path's blocks are near each other too.
pub fn Packer.pack(edit self, site: Site, root: Subtree, first_turn: u32) {
  var waiting: List<Subtree> = [root], turn = first_turn
  while waiting.pop() is some(top) {
    room = site.rooms.at(turn)
    if top.size() < room or top.size() / most_blocks_in_piece < site.rooms.smallest {
      turn = @pack_sorted(site, top, turn)
    } else {
      site.fill_block(top, room, edit waiting, rank => @placed.push(rank))
      turn = site.rooms.turn_after(turn)
    }
  }
}

// Returns the next turn.
fn Packer.pack_sorted(edit self, site: Site, top: Subtree, first_turn: u32) -> u32 {
  var members = pieces.piece_at(site.shape, site.weights, top.rank), at: Size = 0, turn = first_turn
  while at < members.size {
    edit piece = members[at..at + members[at].link]
    room = site.rooms.at(turn)
    if piece.size < room {
      @twigs.add(piece, traffic_of(site.weights[piece[0].rank]))
      at += piece.size
    } else {
      for member in piece[..room] { @placed.push(member.rank) }
      pieces.split(edit piece, room)
      at += room
      turn = site.rooms.turn_after(turn)
    }
  }

  turn
}
