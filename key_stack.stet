// Fills blocks that only have room for a few nodes. Their frontiers are so short that it's quickest
// to keep each in order, right on top of the stack of subtrees that are waiting.
import sorted/numbers
import ./site { Site, Subtree }
import ./weights { size_of, traffic_of }

pub const most_room = 12

// A key has a subtree's traffic, size and inverted rank in one number, so a larger key is busier.
pub type KeyFormat { size_bits: Width, rank_bits: Width }

type Width = Int where 0 <= it <= 32

// Returns none if the keys under `top` wouldn't fit.
pub inline fn KeyFormat.under(site: Site, top: Subtree) -> KeyFormat? {
  format = KeyFormat {
    size_bits: top.size().bit_width(),
    rank_bits: u32(site.weights.size).bit_width(),
  }

  if traffic_of(top.weight).bit_width() + format.size_bits + format.rank_bits > 64 { return none }
  format
}

pub inline fn KeyFormat.key(self, subtree: Subtree) -> u64 {
  busyness = (u64(traffic_of(subtree.weight)) << @size_bits) | size_of(subtree.weight)
  (busyness << @rank_bits) | (low_bits(@rank_bits) ^ subtree.rank)
}

pub inline fn KeyFormat.rank(self, key: u64) -> u32 { u32(~key & low_bits(@rank_bits)) }

pub inline fn KeyFormat.size(self, key: u64) -> u32 {
  u32((key >> @rank_bits) & low_bits(@size_bits))
}

pub inline fn KeyFormat.traffic(self, key: u64) -> u32 { u32((key >> @rank_bits) >> @size_bits) }

inline fn low_bits(width: Width) -> u32 { u32((1 << width) - 1) }

// Calls `place` with the ranks of the `room` busiest nodes under `top`, and stacks the subtrees
// that are left out from `base` up, with the busiest last. Returns the stack's new height.
pub inline fn fill(
  site: Site,
  format: KeyFormat,
  edit stack: [u64],
  base: Size,
  top: u64,
  room: u32,
  place: fn(u32),
) -> Size {
  var height = base, key = top
  for placed in 1..=room {
    rank = format.rank(key)
    place(rank)
    (start, end) = (site.shape.child_starts[rank], site.shape.child_starts[rank + 1])
    if end - start > 16 {
      for child in start..end {
        stack[height + child - start] = format.key(site.subtree(u32(child)))
      }

      height += end - start
      numbers.sort_u64s(edit stack[base..height])
    } else {
      for child in start..end {
        var carried = format.key(site.subtree(u32(child)))
        for edit entry in stack[base..height] {
          (entry, carried) = (min(entry, carried), max(entry, carried))
        }

        stack[height] = carried
        height += 1
      }
    }

    if placed == room { break }
    height -= 1
    key = stack[height]
  }

  height
}

// Packs a subtree from the given turn on, and returns the next turn. The stack needs as many
// entries as the subtree has nodes.
pub inline fn pack(
  site: Site,
  format: KeyFormat,
  edit stack: [u64],
  root: Subtree,
  first_turn: u32,
  place: fn(u32),
  set_aside: fn(u64),
) -> u32 {
  var height: Size = 1, turn = first_turn
  stack[0] = format.key(root)
  while height > 0 {
    height -= 1
    top = stack[height]
    room = site.rooms.at(turn)
    if format.size(top) < room {
      set_aside(top)
    } else {
      height = fill(site, format, edit stack, height, top, room, place)
      turn = site.rooms.turn_after(turn)
    }
  }

  turn
}

// Returns what `pack` would, and only fills the blocks that could leave out more than twigs.
pub simd fn turn_after(site: Site, format: KeyFormat, root: Subtree, first_turn: u32) -> u32 {
  var stack = List.filled(root.size(), u64(0)), height: Size = 1, turn = first_turn
  stack[0] = format.key(root)
  while height > 0 {
    height -= 1
    top = stack[height]
    room = site.rooms.at(turn)
    size = format.size(top)
    next_turn = site.rooms.turn_after(turn)
    turn = if size < room { turn } else { next_turn }
    if Int(size) - room >= site.rooms.smallest {
      height = fill(site, format, edit stack, height, top, room, _ => {})
    }
  }

  turn
}
