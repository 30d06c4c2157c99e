// Checks that an array holds a tree or a forest, and records its shape in a form that's quick to
// walk.
part proofs/paths

import masks
import parallel
import ./index_set { IndexSet }
import ./faults { NotAForest, NotATree }
import ./graphs { children_in, children_of_all, graph_of, is_forest, is_tree, reached, start_of }
import ./node { Node, max_array_size }
import ./proofs/bits { marks_just }
import ./stubs { copy_links }
import ./work { Grain, prefetch_distance, usual_grain }

// A node's rank is its place in a breadth-first walk of all the trees at once. So the roots come
// first, as they were listed, a child comes after its parent, and the children of any run of ranks
// are themselves a run of ranks. A tree is known by its root's rank.
pub type Shape {
  pub readonly array_size: Size,
  // The array index of each rank.
  pub readonly indexes: List<u32>,
  // The same indexes, as a set. A layout that leaves the gaps fills just these.
  pub readonly slots: IndexSet,
  // Where each rank's children start, and then one more entry for where the last rank's end. So the
  // children of the ranks a..b are the ranks child_starts[a]..child_starts[b].
  pub readonly child_starts: List<u32>,
}
  where indexes.size <= array_size <= max_array_size,
    child_starts.size == indexes.size + 1,
    slots.words.size == array_size / 64 + 1

pub fn Shape.of<T: Node>(nodes: [T], root: Int, grain: Grain = usual_grain) -> Shape
    fails NotATree {
  // Trees are accepted, and nothing else is. The plain walk agrees.
  claim succeeds == is_tree(graph_of(nodes), root)
  claim if succeeds { result.describes(graph_of(nodes), [root]) }
  claim succeeds == (faults.walk(nodes, [root]) succeeds)
  claim if succeeds { result.indexes == faults.walk(nodes, [root]) }

  Shape.of_forest(nodes, [root], grain) catch NotAForest(_) {
    panic("one root isn't listed twice, and a link to it is a cycle")
  }
}

pub fn Shape.of_forest<T: Node>(nodes: [T], roots: [Int], grain: Grain = usual_grain) -> Shape
    fails NotATree | NotAForest {
  claim succeeds == is_forest(graph_of(nodes), roots)
  claim if succeeds { result.describes(graph_of(nodes), roots) }

  if read_quickly(nodes, roots, grain) is some(shape) { return shape }
  _ = faults.walk(nodes, roots)
  panic("the plain walk finds a fault too")
}

// Copying the links out takes a pass over the whole array, and fresh memory. That only pays if the
// array has more than this many grains, so that the cores have enough to share.
const grains_before_copying = 8

// If only this thread may see the nodes, it's quicker for it to copy out their links in order, and
// for all the cores to follow those.
fn read_quickly<T: Node>(nodes: [T], roots: [Int], grain: Grain) -> Shape? {
  claim (result is not none) == is_forest(graph_of(nodes), roots)
  claim if result is some(shape) { shape.describes(graph_of(nodes), roots) }

  if not T.is_thread_safe
      and nodes.size > grains_before_copying * grain
      and roots.first() is some(root)
      and nodes.get(root) is some(top) {
    if top.link_count() <= 2 and copy_links<T, 2>(nodes, grain) is some(copies) {
      return read_forest(copies, roots, grain)
    }

    if top.link_count() <= 4 and copy_links<T, 4>(nodes, grain) is some(copies) {
      return read_forest(copies, roots, grain)
    }
  }

  read_forest(nodes, roots, grain)
}

// Reads the nodes in rounds. It's a forest if no index comes up twice, which is checked between
// rounds so that cores share no marks.
fn read_forest<T: Node>(nodes: [T], roots: [Int], grain: Grain) -> Shape? {
  claim (result is not none) == is_forest(graph_of(nodes), roots)
  claim if result is some(shape) { shape.describes(graph_of(nodes), roots) }

  spec graph = graph_of(nodes)
  proof graphs.a_forest_walks_cleanly(graph, roots, 0)
  if not roots.size <= nodes.size <= max_array_size { return none }
  if not roots.all(root => 0 <= root < nodes.size) { return none }

  var indexes = work.zeros(nodes.size, grain), child_starts = work.zeros(nodes.size + 1, grain)
  var slots = IndexSet.new(nodes.size)
  for rank, root in roots { indexes[rank] = u32(root) }
  if not slots.add_new(indexes[..roots.size], 0) { return none }

  share = grain.ceil_div(readers_in_round)
  var readers = List.filled(
    if T.is_thread_safe and nodes.size > grain { readers_in_round } else { 1 },
    Reader {},
  )
  var done: Size = 0, found: Size = roots.size
  while done < found {
    invariant indexes[..found] == reached(graph, roots, done)
      and are_below(indexes[..found], nodes.size)
    invariant every rank in 0..done { child_starts[rank] == start_of(graph, roots, rank) }

    // No node is read twice, so a refusal takes no longer than a pass over the array's links.
    invariant indexes[..found].all_distinct(index => index)
    invariant slots.words.size == nodes.size / 64 + 1 and marks_just(slots.words, indexes[..found])

    end = min(found, done + share * readers.size)
    proof {
      graphs.walk_in_rounds(graph, roots, done, end)
      graphs.a_forest_walks_cleanly(graph, roots, end)
    }

    spec parents = reached(graph, roots, done)[done..end]
    prove every rank in done..end {
      start_of(graph, roots, rank) == found + children_of_all(graph, parents[..rank - done]).size
    } by {
      graphs.walk_in_rounds(graph, roots, done, rank)
    }

    // So a round never gives up on a tree.
    prove if is_forest(graph, roots) {
      fit(children_of_all(graph, parents), nodes.size - found, nodes.size)
    }

    count = try read_round(
      edit readers,
      share,
      nodes,
      indexes[..found][done..end],
      edit child_starts[done..end],
      edit indexes[found..],
    )
    if not slots.add_new(indexes[..found + count], found) { return none }
    found += count
    done = end
  }

  indexes.truncate(found)
  child_starts.truncate(found + 1)
  child_starts[found] = u32(found)
  proof {
    graphs.a_clean_walk_shows_a_forest(graph, roots, found)
    graphs.walk_only_adds(graph, roots, found, nodes.size)
    a_walk_is_in_level_order(graph, roots, child_starts, found)
  }

  Shape { array_size: nodes.size, indexes, slots, child_starts }
}

const readers_in_round = 16

// Lists the parents' children in `unfilled`, which is the rest of the list of indexes. Returns how
// many there are, or none if a link leaves the array, or there are more children than it has nodes.
fn read_round<T: Node>(
  edit readers: [Reader],
  share: Size,
  nodes: [T],
  parents: [u32],
  edit child_starts: [u32],
  edit unfilled: [u32],
) -> Size? {
  require child_starts.size == parents.size and unfilled.size <= nodes.size <= max_array_size
  spec children = children_of_all(graph_of(nodes), parents)
  claim (result is not none) == fit(children, unfilled.size, nodes.size)
  claim if result is some(count) {
    count == children.size
      and unfilled[..count] == children
      and has_starts(child_starts, graph_of(nodes), parents, nodes.size - unfilled.size)
  }

  room = unfilled.size
  first_rank = nodes.size - room
  if T.is_thread_safe {
    if parents.size > share {
      return read_in_parallel(edit readers, share, nodes, parents, edit child_starts, edit unfilled)
    }
  }

  edit reader = readers[0]
  count = try reader.read(nodes, parents, edit child_starts, room)
  unfilled[..count].copy_from(reader.children[..count])
  add_to_each(edit child_starts, u32(first_rank))
  count
}

fn read_in_parallel<T: Node>(
  edit readers: [Reader],
  share: Size,
  nodes: [T],
  parents: [u32],
  edit child_starts: [u32],
  edit unfilled: [u32],
) -> Size? {
  require child_starts.size == parents.size and unfilled.size <= nodes.size <= max_array_size
  spec children = children_of_all(graph_of(nodes), parents)
  claim (result is not none) == fit(children, unfilled.size, nodes.size)
  claim if result is some(count) {
    count == children.size
      and unfilled[..count] == children
      and has_starts(child_starts, graph_of(nodes), parents, nodes.size - unfilled.size)
  }

  room = unfilled.size
  first_rank = nodes.size - room
  var counts = List<Size?>.filled(parents.size.ceil_div(share), none)
  spec graph = graph_of(nodes)
  parallel.each_index(counts.size, k => {
    invariant child_starts.size == parents.size and every j in 0..k {
      j < readers.size
        and readers[j].has_read(
          graph,
          parents[cut(j, share, parents.size)..cut(j + 1, share, parents.size)],
          child_starts[cut(j, share, parents.size)..cut(j + 1, share, parents.size)],
          room,
          counts[j],
        )
    }

    counts[k] = readers[k].read(
      nodes,
      parents.chunk_up_to(k, share),
      edit child_starts.chunk_up_to(k, share),
      room,
    )
  })

  var bounds: List<Int> = [0], total: Size = 0
  for k, count in counts {
    invariant bounds.size == k + 1 and total == bounds[k]
    invariant every j, bound in bounds {
      bound == children_of_all(graph, parents[..cut(j, share, parents.size)]).size
    }

    invariant every j in 0..k {
      counts[j] == bounds[j + 1] - bounds[j]
        and readers[j].children[..bounds[j + 1] - bounds[j]] == children[bounds[j]..bounds[j + 1]]
    }

    invariant are_below(children_of_all(graph, parents[..cut(k, share, parents.size)]), nodes.size)

    proof {
      graphs.children_join(
        graph,
        parents,
        cut(k, share, parents.size),
        cut(k + 1, share, parents.size),
      )
      graphs.children_join(graph, parents, cut(k + 1, share, parents.size), parents.size)
    }

    total += try count
    bounds.push(total)
  }

  if total > room { return none }
  parallel.parts(
    edit unfilled,
    bounds,
    (k, edit part) => part.copy_from(readers[k].children[..part.size]),
  )

  spec own_starts = child_starts
  child_starts.parallel_chunks(
    share,
    (start, edit part) => add_to_each(edit part, u32(first_rank + bounds[start / share])),
  )
  prove every at, start in child_starts {
    start == own_starts[at] + first_rank + bounds[at / share]
  }

  prove every at, start in own_starts {
    start + bounds[at / share] == children_of_all(graph, parents[..at]).size
  } by {
    first = cut(at / share, share, parents.size)
    end = cut(at / share + 1, share, parents.size)
    prove first <= at < end and at / share < counts.size
    graphs.children_join(graph, parents, first, at)
  }

  total
}

simd fn add_to_each(edit numbers: [u32], amount: u32) {
  claim every at, number in numbers { number == (old numbers)[at] + amount }

  for edit number in numbers { number += amount }
}

// Holds the children of a share of the parents, until it's known what ranks they get.
type Reader { children: List<u32> = [] }

// Whether a link is empty is hard to predict, so each is stored, and only a full one is counted.
fn Reader.read<T: Node>(
  edit self,
  nodes: [T],
  parents: [u32],
  edit child_starts: [u32],
  room: Size,
) -> Size? {
  require child_starts.size == parents.size
  spec graph = graph_of(nodes)
  claim @has_read(graph, parents, child_starts, room, result)

  for parent in parents.first_items(prefetch_distance) { nodes.prefetch(parent) }

  var count: Size = 0
  for at, parent in parents {
    invariant count <= @children.size
      and @children[..count] == children_of_all(graph, parents[..at])
    invariant fit(children_of_all(graph, parents[..at]), room, nodes.size)
    invariant every earlier in 0..at {
      child_starts[earlier] == children_of_all(graph, parents[..earlier]).size
    }

    proof graphs.children_join(graph, parents, at + 1, parents.size)
    if parents.get(at + prefetch_distance) is some(later) { nodes.prefetch(later) }
    child_starts[at] = u32(count)

    link_count = nodes[parent].link_count()
    if count + link_count > @children.size { @children.grow_to(2 * (count + link_count) + 64, 0) }
    prove children_of_all(graph, parents[..at + 1])
      == children_of_all(graph, parents[..at]) + children_in(nodes[parent], link_count, nodes.size)
    for position in 0..link_count {
      invariant count <= @children.size and are_below(@children[..count], nodes.size)
      invariant @children[..count]
        == children_of_all(graph, parents[..at]) + children_in(nodes[parent], position, nodes.size)

      proof graphs.links_only_add(nodes[parent], position + 1, link_count, nodes.size)
      (child, step) = if nodes[parent].link(position) is some(index) { (index, 1) } else { (0, 0) }
      prove if not 0 <= child < nodes.size { children_of_all(graph, parents)[count] == nodes.size }
      if not 0 <= child < nodes.size { return none }
      @children[count] = u32(child)
      count += step
    }

    if count > room { return none }
  }

  count
}

// The number of nodes that the roots reach, including themselves.
pub fn Shape.size(self) -> Size { @indexes.size }

pub fn Shape.tree_count(self) -> u32 { @child_starts[0] }

// Whether no node has more than two children.
pub simd fn Shape.is_binary(self) -> Bool {
  ends = @child_starts[1..]
  for rank, end in ends {
    if Int(end) - @child_starts[rank] > 2 { return false }
  }

  true
}

// Whether there's a node of the tree at an index.
pub inline fn Shape.has(self, index: Int) -> Bool {
  0 <= index < @array_size and (@size() == @array_size or @slots.has(u32(index)))
}

// Returns the rank of a node's parent plus one, or 0 for the root. It searches down from `limit`,
// which mustn't be less than the answer.
pub inline fn Shape.ranks_up_to_parent(self, rank: u32, limit: Size) -> Size {
  claim if @is_sound() and rank < @size() and @parent(rank) < limit { result == @parent(rank) + 1 }

  if limit >= 64 {
    starts = @child_starts[limit - 64..limit]
    mask = masks.bitmask_x64(lane => starts[lane] > rank)
    proof if @is_sound() and rank < @size() and @parent(rank) < limit {
      top_bits_are_counted(mask, max(@parent(rank) + 65 - limit, 0))
    }

    later = mask.count_ones()
    if later < 64 { return limit - later }
  }

  count_up_to(@child_starts[..limit], rank)
}

// How many of some sorted numbers are at most `highest`. It's quickest if that's nearly all.
fn count_up_to(numbers: [u32], highest: u32) -> Size {
  spec is_sorted = every at, number in numbers {
    every earlier in 0..at { numbers[earlier] <= number }
  }

  claim if is_sorted {
    result <= numbers.size and every at, number in numbers { (number <= highest) == (at < result) }
  }

  var end = numbers.size, step: Size = 128
  while step < end and numbers[end - step] > highest {
    invariant end == numbers.size or (end < numbers.size and numbers[end] > highest)

    (end, step) = (end - step, 2 * step)
  }

  start = max(end - step, 0)
  start + numbers[start..end].partition_point(number => number <= highest)
}

// Returns the slots, and a list whose memory can be used again. Fresh memory takes longer.
pub fn Shape.recycle(take self) -> (IndexSet, List<u32>) { (take @slots, take @indexes) }

// The claims above are written in terms of these definitions.

pub spec fn Shape.is_sound(self) -> Bool {
  are_in_level_order(@child_starts, @indexes.size)
    and @indexes.all_distinct(index => index)
    and are_below(@indexes, @array_size)
}

pub spec fn Shape.has_roots(self, roots: [Int]) -> Bool {
  @is_sound() and roots.all_distinct(root => root) and @indexes[..@tree_count()] == roots
}

pub spec fn Shape.describes(self, graph: [[Int]], roots: [Int]) -> Bool {
  @is_sound()
    and @array_size == graph.size
    and @indexes == reached(graph, roots, graph.size)
    and @indexes == reached(graph, roots, @indexes.size)
    and (every rank, start in @child_starts { start == start_of(graph, roots, rank) })
    and marks_just(@slots.words, @indexes)
}

pub proof fn Shape.has_the_forest(self, graph: [[Int]], roots: [Int]) {
  require is_forest(graph, roots), @describes(graph, roots)
  claim every index: Int { @has(index) == graphs.is_in_forest(graph, roots, index) }
  claim graph.size <= max_array_size and @has_roots(roots)

  pigeonhole_in_range(reached(graph, roots, @indexes.size), index => index, 0, graph.size)
  prove every index: Int { @has(index) == graphs.is_in_forest(graph, roots, index) } by {
    graphs.a_walk_lists_the_forest(graph, roots, @indexes.size, index)
  }
}

// The end of the slots is the length in use. Without `moves`, the nodes all stay put.
pub proof fn Shape.gives_the_length(
  self,
  graph: [[Int]],
  roots: [Int],
  length: Int,
  moves: [u32]?,
  new_indexes: [u32],
) {
  require is_forest(graph, roots), @describes(graph, roots), new_indexes.size == graph.size
  require if moves is some(listed) {
    listed == new_indexes
  } else {
    every index, new_index in new_indexes { new_index == index }
  }

  claim @slots.lies_below(@array_size)
  claim if @slots.ends_at(length, moves) {
    graphs.is_length_in_use(length, graph, roots, new_indexes)
  }

  prove every index: Int {
    bits.is_set(@slots.words, index) == graphs.is_in_forest(graph, roots, index)
  } by {
    graphs.a_walk_lists_the_forest(graph, roots, @indexes.size, index)
  }
}

spec fn are_below(indexes: [Int], size: Int) -> Bool {
  every index in indexes { 0 <= index < size }
}

// The children are all in the array, and there's room to list them.
spec fn fit(children: [Int], room: Int, size: Int) -> Bool {
  children.size <= room and are_below(children, size)
}

spec fn has_starts(starts: [u32], graph: [[Int]], parents: [Int], first: Int) -> Bool {
  starts.size == parents.size
    and every at, start in starts { start == first + children_of_all(graph, parents[..at]).size }
}

spec fn Reader.has_read(
  self,
  graph: [[Int]],
  parents: [Int],
  starts: [u32],
  room: Int,
  outcome: Size?,
) -> Bool {
  children = children_of_all(graph, parents)
  count = outcome else return not fit(children, room, graph.size)
  fit(children, room, graph.size)
    and count <= @children.size
    and @children[..count] == children
    and has_starts(starts, graph, parents, 0)
}

// Where a share of a list starts.
spec fn cut(number: Int, share: Int, size: Int) -> Int { min(number * share, size) }
