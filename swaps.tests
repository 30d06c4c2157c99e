import random
import ./work { usual_grain }

fn shuffled_indexes(size: Size, seed: u32) -> List<u32> {
  var indexes = List.filled_by(size, index => u32(index)), rng = random.new(seed)
  rng.shuffle(edit indexes)
  indexes
}

test "each item ends up at its new index" (size: u8, seed: u32) {
  new_indexes = shuffled_indexes(size, seed)
  var items = List.filled_by(size, index => "item {index}")
  permute(edit items, new_indexes, each(1, usual_grain))
  for index, new_index in new_indexes { expect items[new_index] == "item {index}" }
}

test "one long cycle is undone, whichever way it runs" {
  step = each(1, 499, 999)
  var items = List.filled_by(1000, index => (index + step) % 1000)
  permute(edit items, items.map(item => u32(item)), each(1, usual_grain))
  expect items == List.filled_by(1000, index => index)
}

test "several hands cope with long cycles, short ones and items that stay" (seed: u32, run: u16) {
  var homes = List.filled_by(2100, index => u32(index)), rng = random.new(seed)
  size = 1 + run % 2100
  for chunk in 0..homes.size.ceil_div(size) { rng.shuffle(edit homes.chunk_up_to(chunk, size)) }

  var items = copy homes
  planned = Swaps.plan(homes, each(1, usual_grain))
  if each(false, true) { planned.apply(edit items) } else { planned.apply_in_parallel(edit items) }
  expect items == List.filled_by(2100, index => u32(index))
}
