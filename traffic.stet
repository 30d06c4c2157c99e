// Orders a tree so that its busiest paths cross few blocks.
//
// A block starts with the top of a subtree, and grows by the busiest child of any node in it. The
// children that are left out start blocks of their own. A subtree that's too small to fill a block
// is a twig. The array has no room for padding, so twigs go last and share blocks.
import ./blocks { Blocks }
import ./packer { Packer, Site }
import ./rooms { Rooms }
import ./shape { Shape }
import ./twigs
import ./weights { weigh }
import ./work { Grain }

// Returns the ranks in their new order.
pub fn order(shape: Shape, blocks: Blocks, visits: [u64], grain: Grain) -> List<u32> {
  rooms = Rooms.of(shape, blocks)
  weights = weigh(shape, visits, grain)
  site = Site { shape, weights, rooms }
  var packed = Packer {}
  packed.pack(site, site.subtree(0), 0)

  var ranks = take packed.placed
  filled = ranks.size
  ranks.grow_to(shape.size(), 0)
  twigs.place(packed.twigs.into_bundles(), rooms, rooms.turn_at(filled), edit ranks[filled..])
  ranks
}
