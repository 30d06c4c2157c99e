// The path from the root to each rank of a shape.
part of shape

pub spec fn are_in_level_order(child_starts: [u32], size: Int) -> Bool {
  size >= 0
    and child_starts.size == size + 1
    and child_starts[size] == size
    and every rank, start in child_starts {
      min(rank + 1, size) <= start <= size
        and every earlier in 0..rank { child_starts[earlier] <= start }
    }
}

proof fn a_walk_is_in_level_order(graph: [[Int]], roots: [Int], child_starts: [u32], size: Int) {
  require start_of(graph, roots, size) == size, child_starts.size == size + 1
  require every rank, start in child_starts { start == start_of(graph, roots, rank) }
  claim are_in_level_order(child_starts, size)

  prove every rank, start in child_starts { min(rank + 1, size) <= start <= size } by {
    graphs.walk_only_adds(graph, roots, rank, size)
  }

  prove every rank, start in child_starts {
    every earlier in 0..rank { child_starts[earlier] <= start }
  }
}

// The rank of a node's parent, or -1 for a root.
pub spec fn Shape.parent(self, rank: Int) -> Int {
  opaque

  claim -1 <= result < max(rank, 0)
  claim if @is_sound() and 0 <= rank < @indexes.size {
    (result >= 0) == (rank >= @tree_count())
      and rank < @child_starts[result + 1]
      and (result < 0 or @child_starts[result] <= rank)
  }

  min(@child_starts.find_where(start => start > rank) else 0, max(rank, 0)) - 1
}

pub proof fn Shape.parents_are_in_order(self, rank: Int, later: Int) {
  require @is_sound(), 0 <= rank <= later < @indexes.size
  claim @parent(rank) <= @parent(later)
}

// The rank of the node at an index, or -1 if that isn't in the tree.
pub spec fn Shape.rank_of(self, index: Int) -> Int {
  opaque

  claim -1 <= result < @indexes.size
  claim if @is_sound() {
    every rank, listed in @indexes { (listed == index) == (rank == result) }
  }

  @indexes.find_where(listed => listed == index) else -1
}

// The rank of the root above a rank.
pub spec fn Shape.tree_of(self, rank: Int) -> Int {
  claim if @is_sound() and 0 <= rank < @indexes.size { 0 <= result < @tree_count() }
  decreases max(rank + 1, 0)

  if @parent(rank) < 0 { rank } else { @tree_of(@parent(rank)) }
}

// That root's index.
pub spec fn Shape.root_of(self, rank: Int) -> Int {
  require @is_sound(), 0 <= rank < @indexes.size

  @indexes[@tree_of(rank)]
}

// The indexes from the root down to a rank.
pub spec fn Shape.path(self, rank: Int) -> [u32] {
  claim if @is_sound() {
    every index in result { 0 <= @rank_of(index) <= rank }
  }

  decreases max(rank + 1, 0)

  if 0 <= rank < @indexes.size { @path(@parent(rank)) + [@indexes[rank]] } else { [] }
}

// Any price for visiting each rank. What holds for all prices holds for the blocks that each adds.
pub spec data Prices { by_rank: List<Int> }

pub spec fn Prices.at(self, rank: Int) -> Int { @by_rank.get(rank) else 0 }

pub spec fn Prices.below(self, end: Int) -> Int {
  if end <= 0 { 0 } else { @below(end - 1) + @at(end - 1) }
}

// The price of the whole path to a rank.
pub spec fn Shape.fare(self, prices: Prices, rank: Int) -> Int {
  decreases max(rank + 1, 0)

  if 0 <= rank < @indexes.size { @fare(prices, @parent(rank)) + prices.at(rank) } else { 0 }
}

proof fn Shape.has_children(self, graph: [[Int]], roots: [Int], rank: Int) {
  require @describes(graph, roots), 0 <= rank < @indexes.size
  claim graph[@indexes[rank]] == @indexes[@child_starts[rank]..@child_starts[rank + 1]]

  graphs.walk_only_adds(graph, roots, rank + 1, @indexes.size)
}

proof fn Shape.is_under_its_root(self, graph: [[Int]], roots: [Int], rank: Int) {
  require @describes(graph, roots), 0 <= rank < @indexes.size
  claim graphs.is_in_tree(graph, @root_of(rank), @indexes[rank])
  decreases rank

  if @parent(rank) >= 0 {
    @is_under_its_root(graph, roots, @parent(rank))
    @has_children(graph, roots, @parent(rank))
    turn = rank - @child_starts[@parent(rank)]
    graphs.a_child_is_in_the_tree(graph, @root_of(rank), @indexes[@parent(rank)], turn)
  }
}

pub proof fn Shape.tells_trees_apart(self, graph: [[Int]], roots: [Int], tree: Int, index: Int) {
  require is_forest(graph, roots), @describes(graph, roots), 0 <= tree < roots.size
  claim graphs.is_in_tree(graph, roots[tree], index) == (@tree_of(@rank_of(index)) == tree)

  graphs.a_walk_lists_the_forest(graph, roots, @indexes.size, index)
  if @rank_of(index) >= 0 { @is_under_its_root(graph, roots, @rank_of(index)) }
}

proof fn Shape.has_one_parent(self, graph: [[Int]], roots: [Int], rank: Int, index: Int) {
  require @describes(graph, roots), @tree_count() <= rank < @indexes.size, 0 <= index < graph.size
  claim graphs.is_parent(graph, @root_of(rank), index, @indexes[rank])
    == (index == @indexes[@parent(rank)])

  graphs.a_walk_lists_the_forest(graph, roots, @indexes.size, index)
  @is_under_its_root(graph, roots, @parent(rank))
  other = @rank_of(index)
  if other >= 0 { @has_children(graph, roots, other) }
}

pub proof fn Shape.has_the_paths(self, graph: [[Int]], roots: [Int], rank: Int, steps: Int) {
  require @describes(graph, roots), 0 <= rank < @indexes.size, rank <= steps
  claim @path(rank) == graphs.path_to(graph, @root_of(rank), @indexes[rank], steps)
  decreases rank

  if rank >= @tree_count() {
    @has_the_paths(graph, roots, @parent(rank), steps - 1)
    prove every index in 0..graph.size {
      graphs.is_parent(graph, @root_of(rank), index, @indexes[rank])
        == (index == @indexes[@parent(rank)])
    } by {
      @has_one_parent(graph, roots, rank, index)
    }

    prove range_list(0, graph.size)[@indexes[@parent(rank)]] == @indexes[@parent(rank)]
  }
}

proof fn top_bits_are_counted(mask: u64, first: Int) {
  require 0 <= first <= 64, every lane in 0..64 { has_bit(mask, lane) == (lane >= first) }
  claim mask.count_ones() == 64 - first
}
