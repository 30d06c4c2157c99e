// Orders a tree so that its busiest paths cross few blocks.
//
// A block starts with the top of a subtree, and grows by the busiest child of any node in it. The
// children that are left out start blocks of their own. A subtree that's too small to fill a block
// is a twig. The array has no room for padding, so twigs go last and share blocks.
import ./blocks { Blocks }
import ./packer { Packer }
import ./rooms { Rooms }
import ./shape { Shape }
import ./site { Site, Subtree }
import ./twigs { Bundle }
import ./weights { weigh }
import ./work { Grain }

// Returns the tree's indexes in their new order.
pub fn order(shape: Shape, blocks: Blocks, visits: [u64], grain: Grain) -> List<u32> {
  rooms = Rooms.of(shape, blocks)
  var ranks = List<u32>(), bundles = List<Bundle>()
  results = pack_whole_blocks(shape, rooms, visits, grain)
  ranks.reserve_exact(shape.array_size)
  for packed in take results {
    ranks.extend(packed.placed)
    bundles.append(take packed.twigs)
  }

  filled = ranks.size
  ranks.grow_to(shape.size(), 0)
  twigs.place(bundles, rooms, rooms.turn_at(filled), edit ranks[filled..])
  work.each_chunk(edit ranks, grain, (_, edit chunk) => {
    for edit entry in chunk { entry = shape.indexes[entry] }
  })

  ranks
}

data Packed { placed: List<u32>, twigs: List<Bundle> }

fn pack_whole_blocks(shape: Shape, rooms: Rooms, visits: [u64], grain: Grain) -> List<Packed> {
  weights = weigh(shape, visits, grain)
  site = Site { shape, weights, rooms, is_binary: shape.is_binary() }
  jobs = plan_jobs(site, grain.ceil_div(2))
  work.filled_by(jobs.size, 1, job => jobs[job].run(site))
}

type Step = place(rank: u32) | pack(rank: u32, turn: u32)

// A stretch of the packing that one core can do by itself, which deals with `size` nodes.
data Job { steps: List<Step> = [], size: Size = 0 }

fn Job.run(self, site: Site) -> Packed {
  if @size < site.shape.size() {
    site.preload(@steps.filter_map(step => if step is :pack(rank, _) { some(rank) } else { none }))
  }

  var filler = Packer {}
  for step in @steps {
    match step {
      :place(rank) => filler.placed.push(rank)
      :pack(rank, turn) => filler.pack(site, site.subtree(rank), turn)
    }
  }

  Packed { placed: take filler.placed, twigs: filler.twigs.into_bundles() }
}

// Fills the blocks at the top of the tree, and leaves each subtree of up to `job_size` as a step.
// How that's packed depends on the rooms that it gets. So unless they're all alike, this also has
// to work out which turn it starts at.
fn plan_jobs(site: Site, job_size: Size) -> List<Job> {
  step_size = max(job_size, site.rooms.largest)
  turns_matter = not site.rooms.are_even()
  var jobs = List<Job>(), job = Job {}, waiting: List<Subtree> = [site.subtree(0)], turn: u32 = 0
  while waiting.pop() is some(top) {
    if job.size >= job_size { jobs.push(replace(edit job, Job {})) }
    if top.size() > step_size {
      site.fill_block(top, site.rooms.at(turn), edit waiting, rank => job.steps.push(:place(rank)))
      job.size += site.rooms.at(turn)
      turn = site.rooms.turn_after(turn)
      continue
    }

    job.steps.push(:pack(top.rank, turn))
    job.size += top.size()
    if turns_matter and not waiting.is_empty() { turn = packer.turn_after(site, top, turn) }
  }

  jobs.push(job)
  jobs
}
