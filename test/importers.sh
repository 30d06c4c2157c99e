#!/bin/sh
# Adds the package to a new program, to see what its proofs ask of a caller and what they give one.
set -eu

package=$PWD
program=$(mktemp -d)
trap 'rm -rf "$program"' EXIT
cd "$program"
stet new . tool empty > /dev/null
rm -f src/main.tests
stet add "$package" local/treelayout > /dev/null

echo "A caller owes no proof about its nodes, even if its links can panic."
cat > src/main.stet <<'END'
import local/treelayout { Blocks, Node }

data Row { cells: List<Text> }

Row is Node {
  fn link_count(self) -> Size { @cells.count(cell => cell != "") }
  fn link(self, position: Size) -> Int? { @cells[position].to_int() else panic("it's a number") }
  fn set_link(edit self, position: Size, index: u32) { @cells[position] = "{index}" }
}

// This would stop building if one tree could be refused in a new way.
fn describe(fault: treelayout.NotATree) -> Str {
  match fault {
    :too_many_nodes | :root_out_of_range(_) | :link_out_of_range(_, _) => "out of range"
    :cycle(_, _) | :shared_child(_, _, _) => "tangled"
  }
}

fn main() {
  Console.print(describe(:too_many_nodes))
  var rows = [Row { cells: [] }, Row { cells: ["0"] }]
  report = treelayout.rearrange(edit rows, 1, Blocks { node_bytes: 16 }, [0])
  report.reorder(edit rows)
  treelayout.Report.reorder_in_parallel(report, edit rows)
  Console.print("{report.new_index(0)} {treelayout.Report.new_index(report, 1)}")
  Console.print("{treelayout.count_blocks(rows[..1], 0, Blocks { node_bytes: 16 }, [0])}")
  treelayout.rearrange_forest(edit rows, [1], Blocks { node_bytes: 16 }, []).reorder(edit rows)
  Console.print("{treelayout.count_forest_blocks(rows, [], Blocks { node_bytes: 16 }, [])}")
}
END
stet release

# Writes a program whose `set_link` has this body, and which claims that its root keeps its key.
write_caller() {
  cat > src/main.stet <<END
import local/treelayout { Blocks, Node }

data Cell { key: Int, next: Int? }

Cell is Node {
  fn link_count(self) -> Size { 1 }
  fn link(self, _position: Size) -> Int? { @next }
  fn set_link(edit self, _position: Size, index: u32) { $1 }

  spec fn is_proved_to_hold(_index: Int) -> Bool { true }
  spec fn proved_contents(self) -> [Int] { [@key] }
}

fn tidy(edit cells: [Cell], root: Int) -> Int {
  claim if succeeds { cells[result].key == (old cells)[root].key }

  treelayout.rearrange(edit cells, root, Blocks { node_bytes: 16 }, []).root
}

fn tidy_beside(edit cells: [Cell], edit values: [Int], root: Int) -> Int {
  require values.size == cells.size
  claim if succeeds { values[result] == (old values)[root] }

  report = treelayout.rearrange_forest(edit cells, [root], Blocks { node_bytes: 16 }, [])
  report.reorder(edit values)
  report.new_index(root)
}

fn main() {
  var values = [70, 80]
  var cells = [Cell { key: 7, next: none }, Cell { key: 8, next: 0 }]
  Console.print("{tidy(edit cells, 1)} {tidy_beside(edit cells, edit values, 0)}")
}
END
}

echo "A caller that asks for proof can rely on the package's claims."
write_caller '@next = Int(index)'
stet prove src/main.stet tidy tidy_beside

echo "But not if its set_link is wrong."
for body in '@next = Int(index) + 1' '(@next, @key) = (Int(index), 0)'; do
  write_caller "$body"
  if stet prove > proof.txt 2>&1; then
    echo "This was proved: $body"
    exit 1
  fi

  grep 'set_link' proof.txt > /dev/null
  grep 'node.stet:[0-9]*: \(this claim is false\|not proved\)' proof.txt
done
