// A report panics if it's asked about another array than its own, whether or not anything moved.
import ../treelayout { rearrange, rearrange_forest }
import ./calls { Call }
import ./panics { panics }
import ./trees { Labeled, array_of, pairs }

// The lookup 1 keeps its old layout, and the lookup 2 swaps its leaves.
fn fork() -> List<Labeled> { array_of([[2, 1], [], []]) }

test "the lookup decides whether the fork's leaves move" {
  (lookup, is_kept, new_indexes) = each((1, true, [0, 1, 2]), (2, false, [0, 2, 1]))
  var nodes = fork()
  told = Call { roots: [0], blocks: pairs, lookups: [lookup] }.run(edit nodes)
  expect told.kept == [is_kept] and told.new_indexes == new_indexes
}

test "new_index panics for an index outside the array" {
  var nodes = fork(), trees = fork()
  (lookup, index) = (each(1, 2), each(-1, 0, 2, 3))
  report = rearrange(edit nodes, 0, pairs, [lookup])
  forest_report = rearrange_forest(edit trees, [0], pairs, [lookup])
  expect panics(() => report.new_index(index)) == (index is -1 | 3)
  expect panics(() => forest_report.new_index(index)) == (index is -1 | 3)
}

test "reordering panics for an array of another length" {
  var nodes = fork(), trees = fork()
  (lookup, size, is_forest, is_parallel) =
    (each(1, 2), each(2, 3, 4), each(false, true), each(false, true))
  report = rearrange(edit nodes, 0, pairs, [lookup])
  forest_report = rearrange_forest(edit trees, [0], pairs, [lookup])
  has_panicked = panics(() => {
    var items = List.filled(size, 0)
    match (is_forest, is_parallel) {
      (false, false) => report.reorder(edit items)
      (false, true) => report.reorder_in_parallel(edit items)
      (true, false) => forest_report.reorder(edit items)
      (true, true) => forest_report.reorder_in_parallel(edit items)
    }
  })

  expect has_panicked == (size != 3)
}
