import ./proved { permute }
import ./tests/trees { Labeled, array_of }
import ./work { usual_grain }

test "links follow their nodes, and empty or junk ones are left alone" {
  var nodes = array_of([[2, 1], [], [-1, 3]])
  nodes[0].links.insert(1, none)
  grain = each(1, usual_grain)
  repair(edit nodes, [1, 2, 0], grain)
  permute(edit nodes, [1, 2, 0], grain)
  expect nodes == [
    Labeled { label: "n2", links: [-1, 3] },
    Labeled { label: "n0", links: [0, none, 2] },
    Labeled { label: "n1", links: [] },
  ]
}

test "each link is repaired once, in narrow nodes and in wide ones" {
  var nodes = array_of(List.filled_by(100, index => List.filled_by(index % 20, link => link)))
  repair(edit nodes, List.filled_by(100, index => u32((index + 1) % 100)), usual_grain)
  expect nodes
    == array_of(List.filled_by(100, index => List.filled_by(index % 20, link => link + 1)))
}

test "nodes of any widths are repaired, wherever the batches end" (widths: [u8], leaves: u8) {
  sizes = widths.flat_map(width => [width] + List.filled(leaves, u8(0)))
  children = sizes.map(size => List.filled_by(size, link => link % sizes.size))
  var nodes = array_of(children)
  repair(edit nodes, List.filled_by(sizes.size, index => u32(sizes.size - 1 - index)), usual_grain)
  expect nodes == array_of(children.map(row => row.map(child => sizes.size - 1 - child)))
}
