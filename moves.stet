// Moves the nodes to their new indexes, and keeps what a report needs to do the same for others.
import parallel
import ./links { is_repaired }
import ./node { Node, max_array_size }
import ./swaps { Swaps, is_rearrangement }
import ./work { usual_grain }

data Made { new_indexes: List<u32>, swaps: Swaps }

// `made` is none if the new layout was turned down.
pub type Moves { array_size: Size, made: Made? } where array_size <= max_array_size

pub fn Moves.unmoved(array_size: Size) -> Moves { Moves { array_size, made: none } }

// Repairs the links, and then moves the nodes. `spare` is only there for its memory, and has to be
// as long as the array.
pub fn Moves.make<T: Node>(
  edit nodes: [T],
  take new_indexes: List<u32>,
  take spare: List<u32>,
) -> Moves {
  claim result.new_indexes() == new_indexes and is_rearrangement(new_indexes)
  claim if new_indexes.size == nodes.size {
    result.is_sound() and every index, new_index in new_indexes {
      is_repaired((old nodes)[index], nodes[new_index], new_indexes)
    }
  }

  // Planning the swaps sorts the list that it's given. So it gets a copy, since the links and the
  // report still need the new indexes.
  var homes = take spare
  copy_into(edit homes, new_indexes)

  // If only this thread may repair the links, the other cores plan the swaps meanwhile.
  (_, planned) = if nodes.size > usual_grain and not T.is_thread_safe {
    parallel.both_complete(
      () => links.repair(edit nodes, new_indexes, usual_grain),
      () => Swaps.plan(homes.take(), usual_grain),
    )
  } else {
    (links.repair(edit nodes, new_indexes, usual_grain), Swaps.plan(homes, usual_grain))
  }

  if T.is_thread_safe { planned.apply_in_parallel(edit nodes) } else { planned.apply(edit nodes) }
  Moves { array_size: nodes.size, made: Made { new_indexes, swaps: planned } }
}

fn copy_into(edit copies: [u32], originals: [u32]) {
  require copies.size == originals.size
  claim copies == originals

  work.each_chunk(
    edit copies,
    usual_grain,
    (start, edit chunk) => chunk.copy_from(originals[start..][..chunk.size]),
  )
}

pub inline fn Moves.new_index(self, old_index: Int) -> u32 {
  require 0 <= old_index < @array_size

  if @made is some(made) { made.new_indexes[old_index] } else { u32(old_index) }
}

pub fn Moves.reorder<T>(self, edit items: [T]) {
  require items.size == @array_size

  if @made is some(made) { made.swaps.apply(edit items) }
}

pub fn Moves.reorder_in_parallel<T>(self, edit items: [T]) {
  require items.size == @array_size

  if @made is some(made) { made.swaps.apply_in_parallel(edit items) }
}

// The claims here and on the reports are written in terms of these definitions.

pub spec fn Moves.is_sound(self) -> Bool {
  made = @made else return true
  made.new_indexes.size == @array_size and made.swaps.leads_to(made.new_indexes)
}

pub spec fn Moves.new_indexes(self) -> [u32] {
  if @made is some(made) {
    made.new_indexes
  } else {
    range_list(0, @array_size).map(index => u32(index))
  }
}

pub spec fn Moves.has_sent(self, old_index: Int, new_index: u32) -> Bool {
  not @is_sound() or @new_indexes().get(old_index) == new_index
}

// Each item is now at the new index of the place where it was.
pub spec fn Moves.has_reordered<T: Exact>(self, before: [T], after: [T]) -> Bool {
  not @is_sound()
    or (before.size == after.size == @array_size and every index, new_index in @new_indexes() {
      new_index < after.size and identical(after[new_index], before[index])
    })
}
