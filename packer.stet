// Fills whole blocks from subtrees, and sets their twigs aside.
import ./key_stack { KeyFormat, most_room }
import ./pieces { Member }
import ./site { Site, Subtree }
import ./twigs { Pile }
import ./weights { traffic_of }

// Splitting a sorted piece takes a pass over all of it, so it only pays if the piece is this small.
const most_blocks_in_piece = 32

pub data Packer {
  // The ranks in the blocks that have been filled.
  placed: List<u32> = [],
  twigs: Pile = Pile.new(),
  // These are only kept for their memory.
  stack: List<u64> = [],
  twig_keys: List<u64> = [],
}

// Fills blocks depth first from the given turn on, so that a path's blocks are near each other too.
pub fn Packer.pack(edit self, site: Site, root: Subtree, first_turn: u32) {
  var waiting: List<Subtree> = [root], turn = first_turn
  while waiting.pop() is some(top) {
    room = site.rooms.at(turn)
    if min(top.size(), site.rooms.largest) <= most_room
        and KeyFormat.under(site, top) is some(format) {
      turn = @pack_by_keys(site, format, top, turn)
    } else if top.size() < room or top.size() / most_blocks_in_piece < site.rooms.smallest {
      turn = @pack_sorted(site, top, turn)
    } else {
      site.fill_block(top, room, edit waiting, rank => @placed.push(rank))
      turn = site.rooms.turn_after(turn)
    }
  }
}

// Returns the next turn.
simd fn Packer.pack_by_keys(
  edit self,
  site: Site,
  format: KeyFormat,
  top: Subtree,
  first_turn: u32,
) -> u32 {
  @stack.grow_to(top.size(), 0)
  @twig_keys.grow_to(top.size(), 0)
  var placed_count = @placed.size, twig_count: Size = 0
  @placed.grow_by(top.size(), 0)
  edit placed = @placed[..]
  edit twig_keys = @twig_keys[..]
  edit stack = @stack[..]
  turn = key_stack.pack(
    site,
    format,
    edit stack,
    top,
    first_turn,
    rank => {
      placed[placed_count] = rank
      placed_count += 1
    },
    twig => {
      twig_keys[twig_count] = twig
      twig_count += 1
    },
  )

  @placed.truncate(placed_count)

  var members = [Member {}; most_room]
  for twig in twig_keys[..twig_count] {
    (rank, size) = (format.rank(twig), format.size(twig))
    members[0] = Member { rank, link: size }
    if size > 1 {
      var count: Size = 0
      _ = key_stack.fill(site, format, edit stack, 0, twig, size, child => {
        var link = size
        for at, member in members[..count] {
          is_parent = (site.shape.child_starts[member.rank] <= child)
            & (child < site.shape.child_starts[member.rank + 1])
          link = if is_parent { u32(at) } else { link }
        }

        members[count] = Member { rank: child, link }
        count += 1
      })
    }

    @twigs.add(members[..size], format.traffic(twig))
  }

  turn
}

// Returns the next turn.
fn Packer.pack_sorted(edit self, site: Site, top: Subtree, first_turn: u32) -> u32 {
  var members = pieces.piece_at(site.shape, site.weights, top.rank), at: Size = 0, turn = first_turn
  while at < members.size {
    edit piece = members[at..at + members[at].link]
    room = site.rooms.at(turn)
    if piece.size < room {
      @twigs.add(piece, traffic_of(site.weights[piece[0].rank]))
      at += piece.size
    } else {
      for member in piece[..room] { @placed.push(member.rank) }
      pieces.split(edit piece, room)
      at += room
      turn = site.rooms.turn_after(turn)
    }
  }

  turn
}

// Returns the turn that packing a subtree would end at, in less time than that takes.
pub fn turn_after(site: Site, top: Subtree, turn: u32) -> u32 {
  if top.size() / 4 > site.rooms.smallest { site.prefetch([top.rank]) }
  if site.rooms.largest <= most_room and KeyFormat.under(site, top) is some(format) {
    return key_stack.turn_after(site, format, top, turn)
  }

  site.turn_after(top, turn)
}
