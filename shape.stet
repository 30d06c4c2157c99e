// Checks that an array holds a tree, and records its shape in a form that's quick to walk.
import masks
import parallel
import ./index_set { IndexSet }
import ./faults { Node, NotATree, no_rank }
import ./stubs { copy_links }
import ./work { Grain, prefetch_distance, usual_grain }

// A node's rank is its place in breadth-first order. So the root has rank 0, a child comes after
// its parent, and the children of any run of ranks are themselves a run of ranks.
pub type Shape {
  pub readonly array_size: Size,
  // The array index of each rank.
  pub readonly indexes: List<u32>,
  // The same indexes, as a set. Any layout of the tree fills just these.
  pub readonly slots: IndexSet,
  // Where each rank's children start, and then one more entry for where the last rank's end. So the
  // children of the ranks a..b are the ranks child_starts[a]..child_starts[b].
  pub readonly child_starts: List<u32>,
}

pub fn Shape.of<T: Node>(nodes: [T], root: Int, grain: Grain = usual_grain) -> Shape
    fails NotATree {
  // What's accepted is a tree, as the plain walk is proved to judge it.
  tested claim succeeds == (faults.walk(nodes, root) succeeds)
  tested claim if succeeds { result.indexes == faults.walk(nodes, root).indexes }

  if read_quickly(nodes, root, grain) is some(shape) { return shape }
  _ = faults.walk(nodes, root)
  panic("the plain walk finds a fault too")
}

// If only this thread may see the nodes, it's quicker for it to copy out their links in order, and
// for all the cores to follow those.
fn read_quickly<T: Node>(nodes: [T], root: Int, grain: Grain) -> Shape? {
  if not T.is_thread_safe and nodes.size > 8 * grain and nodes.get(root) is some(top) {
    if top.link_count() <= 2 and copy_links<T, 2>(nodes, grain) is some(copies) {
      return read_tree(copies, root, grain)
    }

    if top.link_count() <= 4 and copy_links<T, 4>(nodes, grain) is some(copies) {
      return read_tree(copies, root, grain)
    }
  }

  read_tree(nodes, root, grain)
}

// Follows every link without asking whether its node has been seen, so that cores share no marks.
// It's a tree if that comes to an end and no index came up twice.
fn read_tree<T: Node>(nodes: [T], root: Int, grain: Grain) -> Shape? {
  if nodes.size > no_rank or not 0 <= root < nodes.size { return none }

  var indexes = work.zeros(nodes.size, grain), child_starts = work.zeros(nodes.size + 1, grain)
  indexes[0] = u32(root)

  share = grain.ceil_div(readers_in_round)
  var readers = List.filled(
    if T.is_thread_safe and nodes.size > grain { readers_in_round } else { 1 },
    Reader {},
  )
  var done: Size = 0, found: Size = 1
  while done < found {
    end = min(found, done + share * readers.size)
    found += try read_round(
      edit readers,
      share,
      nodes,
      indexes[..found][done..end],
      edit child_starts[done..end],
      edit indexes[found..],
    )
    done = end
  }

  indexes.truncate(found)
  child_starts.truncate(found + 1)
  child_starts[found] = u32(found)
  slots = IndexSet.of(indexes, nodes.size, grain)
  if slots.count() != found { return none }
  Shape { array_size: nodes.size, indexes, slots, child_starts }
}

const readers_in_round = 16

// Lists the parents' children in `unfilled`, which is the rest of the list of indexes. Returns how
// many there are, or none if a link leaves the array, or there are more children than it has nodes.
fn read_round<T: Node>(
  edit readers: [Reader],
  share: Size,
  nodes: [T],
  parents: [u32],
  edit child_starts: [u32],
  edit unfilled: [u32],
) -> Size? {
  room = unfilled.size
  first_rank = nodes.size - room
  if T.is_thread_safe {
    if parents.size > share {
      return read_in_parallel(edit readers, share, nodes, parents, edit child_starts, edit unfilled)
    }
  }

  edit reader = readers[0]
  count = try reader.read(nodes, parents, edit child_starts, room)
  unfilled[..count].copy_from(reader.children[..count])
  add_to_each(edit child_starts, u32(first_rank))
  count
}

fn read_in_parallel<T: Node>(
  edit readers: [Reader],
  share: Size,
  nodes: [T],
  parents: [u32],
  edit child_starts: [u32],
  edit unfilled: [u32],
) -> Size? {
  room = unfilled.size
  first_rank = nodes.size - room
  var counts = List<Size?>.filled(parents.size.ceil_div(share), none)
  parallel.each_index(counts.size, k => {
    counts[k] = readers[k].read(
      nodes,
      parents.chunk_up_to(k, share),
      edit child_starts.chunk_up_to(k, share),
      room,
    )
  })

  var bounds: List<Int> = [0], total: Size = 0
  for count in counts {
    total += try count
    bounds.push(total)
  }

  if total > room { return none }
  parallel.parts(
    edit unfilled,
    bounds,
    (k, edit part) => part.copy_from(readers[k].children[..part.size]),
  )
  child_starts.parallel_chunks(
    share,
    (start, edit part) => add_to_each(edit part, u32(first_rank + bounds[start / share])),
  )
  total
}

simd fn add_to_each(edit numbers: [u32], amount: u32) {
  for edit number in numbers { number += amount }
}

// Holds the children of a share of the parents, until it's known what ranks they get.
type Reader { children: List<u32> = [] }

// Whether a link is empty is hard to predict, so each is stored, and only a full one is counted.
fn Reader.read<T: Node>(
  edit self,
  nodes: [T],
  parents: [u32],
  edit child_starts: [u32],
  room: Size,
) -> Size? {
  require child_starts.size == parents.size

  for parent in parents.first_items(prefetch_distance) { nodes.prefetch(parent) }

  var count: Size = 0
  for at, parent in parents {
    if parents.get(at + prefetch_distance) is some(later) { nodes.prefetch(later) }
    child_starts[at] = u32(count)

    link_count = nodes[parent].link_count()
    if count + link_count > @children.size { @children.grow_to(2 * (count + link_count) + 64, 0) }
    for position in 0..link_count {
      (child, step) = if nodes[parent].link(position) is some(index) { (index, 1) } else { (0, 0) }
      if not 0 <= child < nodes.size { return none }
      @children[count] = u32(child)
      count += step
    }

    if count > room { return none }
  }

  count
}

// The number of nodes that the root reaches, including itself.
pub fn Shape.size(self) -> Size { @indexes.size }

// Whether no node has more than two children.
pub simd fn Shape.is_binary(self) -> Bool {
  ends = @child_starts[1..]
  for rank, end in ends {
    if Int(end) - @child_starts[rank] > 2 { return false }
  }

  true
}

// Whether there's a node of the tree at an index.
pub inline fn Shape.has(self, index: Int) -> Bool {
  0 <= index < @array_size and (@size() == @array_size or @slots.has(u32(index)))
}

// Returns the rank of a node's parent plus one, or 0 for the root. It searches down from `limit`,
// which mustn't be less than the answer.
pub inline fn Shape.ranks_up_to_parent(self, rank: u32, limit: Size) -> Size {
  if limit >= 64 {
    starts = @child_starts[limit - 64..limit]
    later = masks.bitmask_x64(lane => starts[lane] > rank).count_ones()
    if later < 64 { return limit - later }
  }

  count_up_to(@child_starts[..limit], rank)
}

// How many of some sorted numbers are at most `highest`. It's quickest if that's nearly all.
fn count_up_to(numbers: [u32], highest: u32) -> Size {
  var end = numbers.size, step: Size = 128
  while step < end and numbers[end - step] > highest { (end, step) = (end - step, 2 * step) }
  start = max(end - step, 0)
  start + numbers[start..end].partition_point(number => number <= highest)
}

// Returns the slots, and a list whose memory can be used again. Fresh memory takes longer.
pub fn Shape.recycle(take self) -> (IndexSet, List<u32>) { (take @slots, take @indexes) }
