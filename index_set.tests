test "a set ends after its highest index, before and after a move" (picks: [u8], step: u8) {
  indexes = picks.map(pick => u32(pick))
  new_indexes = List.filled_by(256, index => u32((index + step) % 256))
  set = IndexSet.of(indexes, 256)
  expect set.end() == (indexes.map(index => index + 1).max() else 0)
  expect set.end_at(new_indexes, each(1, 100, work.usual_grain))
    == (indexes.map(index => new_indexes[index] + 1).max() else 0)
}
