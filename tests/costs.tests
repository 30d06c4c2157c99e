// These take a moment, and would run out of time if the work grew with the square of the input.
import ../treelayout { Blocks, NotATree, count_blocks }
import ./trees { Labeled, chain_of }

const size = 200_000

test "a cycle or a shared child is refused quickly, even at a node with many empty links" {
  var nodes = List.filled(size, Labeled { label: "", links: [] })
  nodes[1].links = List<Int?>.filled(size, none)
  blocks = Blocks { node_bytes: 16 }

  if each(false, true) {
    nodes[1].links[7] = 1
    expect count_blocks(nodes, 1, blocks, []) fails NotATree(:cycle(1, 1))
  } else {
    nodes[0].links = List<Int?>.filled(size - 1, 1)
    expect count_blocks(nodes, 0, blocks, []) fails NotATree(:shared_child(1, 0, 0))
  }
}

test "a deep lookup is counted quickly, even if a node has a Fibonacci number of blocks" {
  chain = chain_of(size)
  node_bytes = each(832_040, 701_408_733)
  expect count_blocks(chain, 0, Blocks { node_bytes, block_bytes: 1 }, [size - 1])
    == size * node_bytes
}
