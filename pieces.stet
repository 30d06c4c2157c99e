// Subtrees that are written out with their busiest node first.
//
// A child always weighs less than its parent. So growing a block by the busiest child on offer
// takes just the busiest nodes of the whole subtree, in order, and once those are sorted, no more
// comparing is needed.
import sorted/numbers
import ./grove { Grove }
import ./shape { Shape }
import ./weights { Weights, is_light, size_of, traffic_of }

// `node` is a rank until the piece goes into a twigs.Bundle, and an array index there. `split`
// serves for both, since it only carries the number along. `link` is the parent's position in the
// piece. For the top, it's the piece's size, so pieces can follow each other in one list.
pub data Member { node: u32 = 0, link: u32 = 0 }

// Returns the piece for the subtree at a rank.
pub fn piece_at(shape: Shape, weights: Weights, top: u32) -> List<Member> {
  grove = Grove.of(shape, top, top + 1)
  parents = grove.parents(shape)
  var ranks = List.filled(parents.size, u32(0))
  grove.each_level(shape, (first, low, high) => {
    for at, edit rank in ranks[first..][..high - low] { rank = u32(low + at) }
  })

  var positions = List.filled(parents.size, grove.size)
  sorted = busiest_first(ranks, weights)
  List.filled_by(sorted.size, position => {
    node = Int(sorted[position])
    positions[node] = u32(position)
    Member { node: ranks[node], link: positions[parents[node]] }
  })
}

// Sorts the numbers that a grove gives its nodes.
fn busiest_first(ranks: [u32], weights: Weights) -> List<u64> {
  if not is_light(weights.at(ranks[1])) {
    var nodes = List.filled_by(ranks.size - 1, at => u64(at + 1))
    nodes.sort_by_int(node => -Int(size_of(weights.at(ranks[Int(node)]))))
    nodes.sort_by_int(node => -Int(traffic_of(weights.at(ranks[Int(node)]))))
    return nodes
  }

  // Plain numbers sort far faster.
  var keys =
    List.filled_by(ranks.size - 1, at => (u64(~weights.short[ranks[at + 1]]) << 32) | u64(at + 1))
  numbers.sort_u64s(edit keys)
  for edit key in keys { key &= 0xffff_ffff }
  keys
}

// A member that was left out, with the piece that it's now in.
data Moved { member: Member, piece: u32, position: u32 }

// Turns all but the first `kept` members into pieces of their own, with the busiest first.
pub fn split(edit piece: [Member], kept: Size) {
  require 0 < kept <= piece.size

  edit rest = piece[kept..]
  var moved = List.filled(rest.size + 1, Moved { member: Member {}, piece: 0, position: 0 })
  var sizes = List.filled(rest.size, u32(0)), count: u32 = 0
  for at, member in rest {
    // Entry 0 stands for every parent that's kept, and offers a new piece.
    moved[0].piece = count
    count += u32(member.link < kept)
    parent = moved[max(member.link - kept + 1, 0)]
    position = sizes[parent.piece]
    sizes[parent.piece] = position + 1
    moved[at + 1] = Moved {
      member: Member { node: member.node, link: parent.position },
      piece: parent.piece,
      position,
    }
  }

  var total: u32 = 0
  starts = sizes[..count].map(size => {
    total += size
    total - size
  })

  for entry in moved[1..] {
    size = sizes[entry.piece]
    link = if entry.position == 0 { size } else { entry.member.link }
    rest[starts[entry.piece] + entry.position] = Member { node: entry.member.node, link }
  }
}
