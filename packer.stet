// Fills whole blocks from subtrees, and sets their twigs aside.
import ./pieces
import ./site { Site, Subtree }
import ./twigs { Pile }
import ./weights { traffic_of }

// Splitting a sorted piece takes a pass over all of it, so it only pays if the piece is this small.
const most_blocks_in_piece = 32

pub data Packer {
  // The ranks in the blocks that have been filled.
  placed: List<u32> = [],
  twigs: Pile = Pile.new(),
}

// Fills blocks depth first from the given turn on, so that a path's blocks are near each other too.
pub fn Packer.pack(edit self, site: Site, root: Subtree, first_turn: u32) {
  var waiting: List<Subtree> = [root], turn = first_turn
  while waiting.pop() is some(top) {
    room = site.rooms.at(turn)
    if top.size() < room or top.size() / most_blocks_in_piece < site.rooms.smallest {
      turn = @pack_sorted(site, top, turn)
    } else {
      site.fill_block(top, room, edit waiting, rank => @placed.push(rank))
      turn = site.rooms.turn_after(turn)
    }
  }
}

// Returns the next turn.
fn Packer.pack_sorted(edit self, site: Site, top: Subtree, first_turn: u32) -> u32 {
  var members = pieces.piece_at(site.shape, site.weights, top.rank), at: Size = 0, turn = first_turn
  while at < members.size {
    edit piece = members[at..at + members[at].link]
    room = site.rooms.at(turn)
    if piece.size < room {
      @twigs.add(piece, traffic_of(site.weights[piece[0].rank]))
      at += piece.size
    } else {
      for member in piece[..room] { @placed.push(member.rank) }
      pieces.split(edit piece, room)
      at += room
      turn = site.rooms.turn_after(turn)
    }
  }

  turn
}

// Returns the turn that packing a subtree would end at, in less time than that takes.
pub fn turn_after(site: Site, top: Subtree, turn: u32) -> u32 {
  if top.size() / 4 > site.rooms.smallest { site.prefetch([top.rank]) }
  site.turn_after(top, turn)
}
