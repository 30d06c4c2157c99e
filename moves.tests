import random
import ./tests/trees { Labeled, array_of }
import ./work { usual_grain }

fn shuffled_indexes(size: Size, seed: u32) -> List<u32> {
  var indexes = List.filled_by(size, index => u32(index)), rng = random.new(seed)
  rng.shuffle(edit indexes)
  indexes
}

test "each item ends up at its new index" (size: u8, seed: u32) {
  new_indexes = shuffled_indexes(size, seed)
  var items = List.filled_by(size, index => "item {index}")
  permute(edit items, new_indexes, each(1, usual_grain))
  for index, new_index in new_indexes { expect items[new_index] == "item {index}" }
}

test "one long cycle is undone, whichever way it runs" {
  step = each(1, 499, 999)
  var items = List.filled_by(1000, index => (index + step) % 1000)
  permute(edit items, items.map(item => u32(item)), each(1, usual_grain))
  expect items == List.filled_by(1000, index => index)
}

test "links follow their nodes, and empty or junk ones are left alone" {
  var nodes = array_of([[2, 1], [], [-1, 3]])
  nodes[0].links.insert(1, none)
  move_nodes(edit nodes, [1, 2, 0], each(1, usual_grain))
  expect nodes == [
    Labeled { label: "n2", links: [-1, 3] },
    Labeled { label: "n0", links: [0, none, 2] },
    Labeled { label: "n1", links: [] },
  ]
}
