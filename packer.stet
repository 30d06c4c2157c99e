// Fills whole blocks from subtrees, and sets their twigs aside.
import ./key_stack { ShortKey, key_of, most_room, rank_in, size_in, traffic_in }
import ./pieces { Member }
import ./site { Site, Subtree }
import ./twigs { Pile }
import ./weights { is_light, traffic_of }

// Splitting a sorted piece takes a pass over all of it, so it only pays if the piece is this small.
const most_blocks_in_piece = 32

pub data Packer {
  // The ranks in the blocks that have been filled.
  placed: List<u32> = [],
  twigs: Pile = Pile.new(),
  // These are only kept for their memory.
  stack: List<ShortKey> = [],
  twig_keys: List<ShortKey> = [],
}

// Fills blocks depth first from the given turn on, so that a path's blocks are near each other too.
pub fn Packer.pack(edit self, site: Site, root: Subtree, first_turn: u32) {
  var waiting: List<Subtree> = [root], turn = first_turn
  while waiting.pop() is some(top) {
    room = site.rooms.at(turn)
    if top.size() == 1 and room > 1 {
      @twigs.add([Member { node: top.rank, link: 1 }], traffic_of(top.weight))
    } else if min(top.size(), site.rooms.largest) <= most_room and is_light(top.weight) {
      turn = @pack_by_keys(site, top, turn)
    } else if top.size() < room or top.size() / most_blocks_in_piece < site.rooms.smallest {
      turn = @pack_sorted(site, top, turn)
    } else {
      site.fill_block(top, room, edit waiting, rank => @placed.push(rank))
      turn = site.rooms.turn_after(turn)
    }
  }
}

// Returns the next turn.
fn Packer.pack_by_keys(edit self, site: Site, top: Subtree, turn: u32) -> u32 {
  already_placed = @placed.size
  @placed.grow_by(top.size(), 0)
  @stack.grow_to(top.size(), 0)
  @twig_keys.grow_to(top.size(), 0)
  counts = key_stack.pack(
    site,
    key_of(site.weights.short[top.rank], top.rank),
    turn,
    edit @stack,
    edit @placed[already_placed..],
    edit @twig_keys,
  )
  @placed.truncate(already_placed + counts.placed)

  edit stack = @stack[..]
  keys = @twig_keys[..counts.twigs]
  @twigs.add_each(
    keys.size,
    top.size() - counts.placed,
    twig => traffic_in(keys[twig]),
    (twig, edit members) => {
      if size_in(keys[twig]) <= 3 {
        write_tiny_twig(site, keys[twig], edit members)
      } else {
        write_twig(site, keys[twig], edit stack, edit members)
      }
    },
  )

  counts.next_turn
}

// A twig of up to three nodes is a chain or a fork. This has no branches, as which is hard to
// predict.
inline fn write_tiny_twig(site: Site, twig: ShortKey, edit members: [Member]) {
  (top, size) = (rank_in(twig), size_in(twig))
  first = site.shape.child_starts[top]
  is_fork = site.shape.child_starts[Int(top) + 1] == Int(first) + 2
  left = if is_fork { first } else { top }
  is_right_busier = u32(site.weights.short[left + u32(is_fork)] > site.weights.short[left])
  (sibling, grandchild) = (left + 1 - is_right_busier, site.shape.child_starts[first])

  // If there are fewer than three, the later writes replace the earlier.
  members[size - 1] = Member {
    node: if is_fork { sibling } else { grandchild },
    link: u32(not is_fork),
  }

  members[size / 2] = Member { node: first + is_right_busier, link: 0 }
  members[0] = Member { node: top, link: size }
}

fn write_twig(site: Site, twig: ShortKey, edit stack: [ShortKey], edit members: [Member]) {
  starts = site.shape.child_starts[..]
  var ranks = [u32(0); most_room]
  _ = key_stack.fill(site, rank_in(twig), edit ranks[..size_in(twig)], edit stack, 1)
  for position, rank in ranks[..size_in(twig)] {
    var link = size_in(twig)
    for at, earlier in ranks[..position] {
      is_parent = (starts[earlier] <= rank) & (rank < starts[Int(earlier) + 1])
      link = if is_parent { u32(at) } else { link }
    }

    members[position] = Member { node: rank, link }
  }
}

// Returns the next turn.
fn Packer.pack_sorted(edit self, site: Site, top: Subtree, first_turn: u32) -> u32 {
  var members = pieces.piece_at(site.shape, site.weights, top.rank), at: Size = 0, turn = first_turn
  while at < members.size {
    edit piece = members[at..at + members[at].link]
    room = site.rooms.at(turn)
    if piece.size < room {
      @twigs.add(piece, traffic_of(site.weights.at(piece[0].node)))
      at += piece.size
    } else {
      for member in piece[..room] { @placed.push(member.node) }
      pieces.split(edit piece, room)
      at += room
      turn = site.rooms.turn_after(turn)
    }
  }

  turn
}

// Returns the turn that packing a subtree would end at, in less time than that takes.
pub fn turn_after(site: Site, top: Subtree, turn: u32) -> u32 {
  if top.size() / 4 > site.rooms.smallest { site.preload([top.rank]) }
  if site.rooms.largest <= most_room and is_light(top.weight) {
    return key_stack.turn_after(site, key_of(site.weights.short[top.rank], top.rank), turn)
  }

  site.turn_after(top, turn)
}
