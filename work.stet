// How work is shared among cores. No answer depends on any of this.
import parallel

// How many items ahead a loop asks for memory that it will read at random.
pub const prefetch_distance = 96

// A table with an entry for this many nodes stays in a core's own cache, and needs no prefetching.
pub const cached_size = 1 << 16

// About how many nodes make one job for a core.
pub const usual_grain = 1 << 16

// Tests pass a smaller one, so that small trees take the same paths as large ones.
pub type Grain = Int where 1 <= it <= usual_grain

// Work on up to this many nodes is over too soon to be worth handing to another core.
pub inline fn tiny_size(grain: Grain) -> Size { grain / 64 }

// Some work costs more in all for each part that it's cut into, so it only gets a few.
pub const most_parts = 4

pub type Parts = Int where 0 <= it <= most_parts

pub fn part_count(size: Size, grain: Grain) -> Parts {
  if size > grain { most_parts } else { 1 }
}

// Like List.filled_by, on all cores if there are more than `grain` items.
pub inline fn filled_by<T>(size: Size, grain: Grain, item: pure fn(Int) -> T) -> List<T> {
  if size > grain { parallel.filled_by(size, item) } else { List.filled_by(size, item) }
}

// Fresh memory is slow to touch for the first time, so this has all the cores do it.
pub fn zeros(size: Size, grain: Grain) -> List<u32> { filled_by(size, grain, _ => u32(0)) }

// Calls `visit` with each number below `count`, and `ask` with each some way ahead of that.
pub inline fn each_ahead<E>(count: Size, ask: fn(Size), visit: fn(Size) fails E) fails E {
  for at in 0..min(count, prefetch_distance) { ask(at) }
  for at in 0..count {
    if at + prefetch_distance < count { ask(at + prefetch_distance) }
    visit(at)
  }
}

// Asks for a run of items that's too short for the processor to notice by itself.
pub inline fn prefetch_all<T>(items: [T], items_per_line: Size) {
  for at in 0..items.size + items_per_line by items_per_line { items.prefetch(at) }
}

// Like parallel_chunks, but it costs nothing if there's only one chunk.
pub inline fn each_chunk<T, E>(edit items: [T], size: Size, visit: pure fn(Int, edit [T]) fails E)
    fails E {
  if items.size > size { items.parallel_chunks(size, visit) } else { visit(0, edit items) }
}
