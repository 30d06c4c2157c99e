// Orders a tree so that its busiest paths cross few blocks.
//
// A block starts with the top of a subtree, and grows by the busiest child of any node in it. The
// children that are left out start blocks of their own. A subtree that's too small to fill a block
// is a twig. The array has no room for padding, so twigs go last and share blocks.
import parallel
import ./blocks { Blocks }
import ./packer { Packer }
import ./rooms { Pool, Rooms }
import ./shape { Shape }
import ./site { Site, Subtree }
import ./twigs { Bundle, Pile }
import ./weights { Weights }
import ./work { Grain }

// The indexes in some whole blocks, and the twigs that those left out.
data Packed { placed: List<u32>, twigs: List<Bundle> }

// Returns the indexes in their new order, one tree after another. `sizes` are the trees'.
pub fn in_order(
  shape: Shape,
  sizes: [u32],
  blocks: Blocks,
  visits: [u64],
  close_gaps: Bool,
  grain: Grain,
) -> List<u32> {
  weights = Weights.of(shape, visits, grain)
  (pool, is_binary) = (Pool.of(shape, close_gaps), shape.is_binary())
  runs = Runs.of(sizes, grain.ceil_div(2))

  var order = List.filled(shape.size(), u32(0))
  parallel.parts(edit order, runs.bounds, (run, edit part) => {
    var filler = Packer {}, filled: Size = 0
    for tree in runs.first_trees[run]..runs.first_trees[run + 1] {
      edit own = part[filled..][..sizes[tree]]
      if own.size <= 3 {
        write_tiny_tree(shape, weights, u32(tree), edit own)
      } else {
        rooms = Rooms.of(pool, runs.bounds[run] + filled, own.size, blocks)
        site = Site { shape, weights, rooms, is_binary }
        pack_tree(site, u32(tree), grain, edit filler, edit own)
      }

      filled += sizes[tree]
    }
  })

  order
}

// A tree of up to three nodes has its busiest first, wherever the blocks end.
inline fn write_tiny_tree(shape: Shape, weights: Weights, root: u32, edit order: [u32]) {
  order[0] = shape.indexes[root]
  if order.size == 1 { return }

  child = shape.child_starts[root]
  order[1] = shape.indexes[child]
  if order.size == 2 { return }

  is_fork = shape.child_starts[root + 1] - child == 2
  other = if is_fork { child + 1 } else { shape.child_starts[child] }
  order[2] = shape.indexes[other]
  if weights.at(other) > weights.at(child) { order.swap(1, 2) }
}

// A tree that's small enough for one job needs no plan. `filler` is only there for its memory.
fn pack_tree(site: Site, root: u32, grain: Grain, edit filler: Packer, edit order: [u32]) {
  if order.size > grain.ceil_div(2) {
    var stretches = fill_blocks(site, root, grain)
    return write_order(edit stretches, site.rooms, edit order)
  }

  filler.placed.clear()
  filler.pack(site, site.subtree(root), 0)
  for place, rank in filler.placed { order[place] = site.shape.indexes[rank] }

  filled = filler.placed.size
  if filled == order.size { return }
  bundles = replace(edit filler.twigs, Pile.new()).into_bundles(site.shape.indexes)
  twigs.place(bundles, site.rooms, site.rooms.turn_at(filled), edit order[filled..])
}

// One large tree has its own path, for speed. It takes the same two steps as in `pack_tree`, but
// stops between them. Only the twigs are then left, and since they take one core, the caller can
// give the others more work. The order also gets the weights' memory, which no later tree needs.
pub type Packing { rooms: Rooms, stretches: List<Packed>, spare: List<u32> }

// The shape has to have just one tree.
pub fn Packing.of(
  shape: Shape,
  blocks: Blocks,
  visits: [u64],
  close_gaps: Bool,
  grain: Grain,
) -> Packing {
  rooms = Rooms.of(Pool.of(shape, close_gaps), 0, shape.size(), blocks)
  weights = Weights.of(shape, visits, grain)
  site = Site { shape, weights, rooms, is_binary: shape.is_binary() }
  stretches = fill_blocks(site, 0, grain)
  Packing { rooms, stretches, spare: weights.recycle() }
}

// Returns the tree's indexes in their new order, and uses the packing up.
pub fn Packing.finish(edit self) -> List<u32> {
  var order = @spare.take()
  write_order(edit @stretches, @rooms, edit order)
  order
}

// Runs of trees for the cores to share. This has the tree and the place in the order where each
// starts, and then where the last one ends.
data Runs { first_trees: List<Int> = [0], bounds: List<Int> = [0] }

fn Runs.of(sizes: [u32], least_nodes: Size) -> Runs {
  var runs = Runs {}, start = 0, end = 0
  for tree, size in sizes {
    end += size
    if end - start >= least_nodes or tree == sizes.size - 1 {
      runs.first_trees.push(tree + 1)
      runs.bounds.push(end)
      start = end
    }
  }

  runs
}

// The other cores are idle while the first wave of jobs is planned, so it only has enough to start
// them. Each wave ends by waiting for its slowest job, so the later ones have a few for each core.
const jobs_in_first_wave = 4
const jobs_in_later_waves = 16

fn fill_blocks(site: Site, root: u32, grain: Grain) -> List<Packed> {
  // One core plans each wave of jobs while the others run the last.
  var planner = Planner { job_size: grain.ceil_div(2), waiting: [site.subtree(root)] }
  var jobs = planner.next_wave(site, jobs_in_first_wave), stretches = List<Packed>()
  while not planner.waiting.is_empty() {
    (next, packed) = parallel.both_complete(
      () => planner.next_wave(site, jobs_in_later_waves),
      () => run_all(jobs, site),
    )
    stretches.append(packed)
    jobs = next
  }

  stretches.append(run_all(jobs, site))
  stretches
}

// Writes out a tree's whole blocks, and then places its twigs. It uses the stretches up.
fn write_order(edit stretches: List<Packed>, rooms: Rooms, edit order: [u32]) {
  var bundles = List<Bundle>()
  for edit stretch in stretches { bundles.append(stretch.twigs.take()) }

  var bounds: List<Int> = [0], filled: Size = 0
  for stretch in stretches {
    filled += stretch.placed.size
    bounds.push(filled)
  }

  parallel.parts(edit order, bounds, (at, edit part) => part.copy_from(stretches[at].placed))
  stretches.clear()
  twigs.place(bundles, rooms, rooms.turn_at(filled), edit order[filled..])
}

fn run_all(jobs: [Job], site: Site) -> List<Packed> {
  work.filled_by(jobs.size, 1, job => jobs[job].run(site))
}

type Step = place(rank: u32) | pack(rank: u32, turn: u32)

// A stretch of the packing that one core can do by itself, which deals with `size` nodes.
data Job { steps: List<Step> = [], size: Size = 0 }

fn Job.run(self, site: Site) -> Packed {
  if @size < site.shape.size() {
    site.preload(@steps.filter_map(step => if step is :pack(rank, _) { some(rank) } else { none }))
  }

  var filler = Packer {}
  for step in @steps {
    match step {
      :place(rank) => filler.placed.push(rank)
      :pack(rank, turn) => filler.pack(site, site.subtree(rank), turn)
    }
  }

  Packed {
    placed: filler.placed.map(rank => site.shape.indexes[rank]),
    twigs: filler.twigs.into_bundles(site.shape.indexes),
  }
}

// Fills the blocks at the top of the tree, and leaves each subtree of up to `job_size` as a step.
// How that's packed depends on the rooms that it gets. So unless they're all alike, this also has
// to work out which turn it starts at.
data Planner { job_size: Size, waiting: List<Subtree>, turn: u32 = 0 }

fn Planner.next_wave(edit self, site: Site, most_jobs: Size) -> List<Job> {
  var jobs = List<Job>()
  while jobs.size < most_jobs and not @waiting.is_empty() { jobs.push(@next_job(site)) }
  jobs
}

fn Planner.next_job(edit self, site: Site) -> Job {
  var job = Job {}
  while job.size < @job_size and @waiting.pop() is some(top) {
    if top.size() > max(@job_size, site.rooms.largest) {
      room = site.rooms.at(@turn)
      site.fill_block(top, room, edit @waiting, rank => job.steps.push(:place(rank)))
      job.size += room
      @turn = site.rooms.turn_after(@turn)
      continue
    }

    job.steps.push(:pack(top.rank, @turn))
    job.size += top.size()
    if not site.rooms.are_even and not @waiting.is_empty() {
      @turn = packer.turn_after(site, top, @turn)
    }
  }

  job
}
