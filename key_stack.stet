// Fills blocks that only have room for a few nodes. Their frontiers are so short that it's quickest
// to keep each in order, right on top of the stack of subtrees that are waiting.
import sorted/numbers
import ./site { Site }

pub const most_room = 12

// A light subtree's short weight, and then its inverted rank. So a larger key is busier.
pub type ShortKey = u64

pub inline fn key_of(short_weight: u32, rank: u32) -> ShortKey { (u64(short_weight) << 32) | ~rank }
pub inline fn traffic_in(key: ShortKey) -> u32 { u32(key >> 48) }
pub inline fn size_in(key: ShortKey) -> u32 { u32((key >> 32) & 0xffff) }
pub inline fn rank_in(key: ShortKey) -> u32 { ~u32(key & 0xffff_ffff) }

pub data Counts { placed: Size, twigs: Size, next_turn: u32 }

// Packs a subtree from the given turn on. It lists the ranks in its whole blocks, and the keys of
// its twigs. Each list has to have as many entries as the subtree has nodes.
pub fn pack(
  site: Site,
  root: ShortKey,
  first_turn: u32,
  edit stack: [ShortKey],
  edit placed: [u32],
  edit twigs: [ShortKey],
) -> Counts {
  var height = 1, placed_count = 0, twig_count = 0, turn = first_turn, room = site.rooms.at(turn)
  stack[0] = root
  while height > 0 {
    height -= 1
    top = stack[height]
    if size_in(top) < room {
      twigs[twig_count] = top
      twig_count += 1
      continue
    }

    height += fill(
      site,
      rank_in(top),
      edit placed[placed_count..placed_count + room],
      edit stack[height..],
      1,
    )
    placed_count += room
    turn = site.rooms.turn_after(turn)
    room = site.rooms.at(turn)
  }

  Counts { placed: placed_count, twigs: twig_count, next_turn: turn }
}

// Returns the turn that `pack` would end at. It skips the blocks that could only leave out twigs.
pub fn turn_after(site: Site, root: ShortKey, first_turn: u32) -> u32 {
  smallest = site.rooms.smallest
  var stack = List<ShortKey>.filled(size_in(root), 0), block = [u32(0); most_room]
  var height = 1, turn = first_turn
  stack[0] = root
  while height > 0 {
    height -= 1
    top = stack[height]
    room = site.rooms.at(turn)
    next_turn = site.rooms.turn_after(turn)
    turn = if size_in(top) < room { turn } else { next_turn }
    if Int(size_in(top)) - room >= smallest {
      height += fill(site, rank_in(top), edit block[..room], edit stack[height..], smallest)
    }
  }

  turn
}

// Fills a block with the ranks of the busiest nodes under `top`. The subtrees that are left out and
// have at least `least_size` nodes are listed with the busiest last, and their number is returned.
pub inline fn fill(
  site: Site,
  top: u32,
  edit block: [u32],
  edit left_out: [ShortKey],
  least_size: u32,
) -> Size {
  quick = if site.is_binary {
    fill_narrow<2>(site, top, edit block, edit left_out, least_size)
  } else {
    fill_narrow<4>(site, top, edit block, edit left_out, least_size)
  }

  quick else fill_any(site, top, edit block, edit left_out, least_size)
}

// Two mispredicted branches take as long as all of this. So it pads each node's children with keys
// of 0 up to a fixed width, which makes each frontier an array whose loops are unrolled. It returns
// none if a node is wider, or the block has room for more than four.
inline fn fill_narrow<width>(
  site: Site,
  top: u32,
  edit block: [u32],
  edit left_out: [ShortKey],
  least_size: u32,
) -> Size? {
  if not 1 <= block.size <= 4 { return none }

  first = try take_busiest<width, 1>(site, [key_of(0, top)], edit block[0])
  if block.size == 1 { return list_large(first, least_size, edit left_out) }
  second = try take_busiest<width, width>(site, first, edit block[1])
  if block.size == 2 { return list_large(second, least_size, edit left_out) }
  third = try take_busiest<width, 2 * width - 1>(site, second, edit block[2])
  if block.size == 3 { return list_large(third, least_size, edit left_out) }
  fourth = try take_busiest<width, 3 * width - 2>(site, third, edit block[3])
  list_large(fourth, least_size, edit left_out)
}

// Returns the frontier with its busiest node replaced by that node's children.
inline fn take_busiest<width, length>(
  site: Site,
  frontier: [ShortKey; length],
  edit taken: u32,
) -> [ShortKey; length + width - 1]? {
  rank = rank_in(frontier[length - 1])
  taken = rank
  start = site.shape.child_starts[rank]
  child_count = Int(site.shape.child_starts[Int(rank) + 1]) - start
  if child_count > width { return none }

  weights = try site.weights.short.slice(start, Int(start) + width)
  var next = [ShortKey(0); length + width - 1]
  for k in 0..length - 1 { next[k] = frontier[k] }
  for child in 0..width {
    key = key_of(weights[child], u32(start + child))
    var carried = if child < child_count { key } else { 0 }
    for k in 0..next.size {
      if k < length - 1 + child {
        (next[k], carried) = (min(next[k], carried), max(next[k], carried))
      }
    }

    next[length - 1 + child] = carried
  }

  next
}

inline fn list_large<length>(
  frontier: [ShortKey; length],
  least_size: u32,
  edit list: [ShortKey],
) -> Size {
  var count: Size = 0
  for k in 0..length {
    list[count] = frontier[k]
    count += Int(size_in(frontier[k]) >= least_size)
  }

  count
}

// Inserting a wider node's children one by one would take quadratic time.
const most_inserted = 16

fn fill_any(
  site: Site,
  top: u32,
  edit block: [u32],
  edit frontier: [ShortKey],
  least_size: u32,
) -> Size {
  var length = 1
  frontier[0] = key_of(0, top)
  for edit rank in block {
    length -= 1
    rank = rank_in(frontier[length])
    (start, end) = (site.shape.child_starts[rank], site.shape.child_starts[Int(rank) + 1])
    for child in start..end {
      var carried = key_of(site.weights.short[child], u32(child))
      if end - start <= most_inserted {
        for edit key in frontier[..length] {
          (key, carried) = (min(key, carried), max(key, carried))
        }
      }

      frontier[length] = carried
      length += 1
    }

    if end - start > most_inserted { numbers.sort_u64s(edit frontier[..length]) }
  }

  var count: Size = 0
  for at in 0..length {
    key = frontier[at]
    frontier[count] = key
    count += Int(size_in(key) >= least_size)
  }

  count
}
