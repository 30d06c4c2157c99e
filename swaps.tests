import random
import ./proved { permute }
import ./tests/panics { panics }
import ./work { usual_grain }

fn shuffled_indexes(size: Size, seed: u32) -> List<u32> {
  var indexes = List.filled_by(size, index => u32(index)), rng = random.new(seed)
  rng.shuffle(edit indexes)
  indexes
}

test "each item ends up at its new index" (size: u8, seed: u32) {
  new_indexes = shuffled_indexes(size, seed)
  var items = List.filled_by(size, index => "item {index}")
  permute(edit items, new_indexes, each(1, usual_grain))
  for index, new_index in new_indexes { expect items[new_index] == "item {index}" }
}

test "one long cycle is undone, whichever way it runs" {
  step = each(1, 499, 999)
  var items = List.filled_by(1000, index => (index + step) % 1000)
  permute(edit items, items.map(item => u32(item)), each(1, usual_grain))
  expect items == List.filled_by(1000, index => index)
}

test "several hands cope with long cycles, short ones and items that stay" (seed: u32, run: u16) {
  var homes = List.filled_by(2100, index => u32(index)), rng = random.new(seed)
  size = 1 + run % 2100
  for chunk in 0..homes.size.ceil_div(size) { rng.shuffle(edit homes.chunk_up_to(chunk, size)) }

  var items = copy homes
  planned = Swaps.plan(homes, each(1, usual_grain))
  if each(false, true) { planned.apply(edit items) } else { planned.apply_in_parallel(edit items) }
  expect items == List.filled_by(2100, index => u32(index))
}

// The homes that closing the gaps gives, if this many of 2,100 items are reached.
fn shifted_indexes(reached: Size, seed: u32) -> List<u32> {
  var sources = shuffled_indexes(2100, seed), homes = List.filled(2100, u32(0))
  sources[reached..].sort()
  for home, source in sources { homes[source] = u32(home) }
  homes
}

test "a sweep and the hands after it cope with any number of gaps" (seed: u32, reached: u16) {
  homes = shifted_indexes(reached % each(100, 2101), seed)
  var items = copy homes
  planned = Swaps.plan(homes, each(1, usual_grain))
  if each(false, true) { planned.apply(edit items) } else { planned.apply_in_parallel(edit items) }
  expect items == List.filled_by(2100, index => u32(index))
}

test "only a list that's mostly shifted is swept" {
  expect Swaps.plan(shifted_indexes(each(20, 200), 1), usual_grain) is :by_sweep(_, _)
  expect Swaps.plan(shifted_indexes(each(0, 2000), 1), usual_grain) is :by_hand(_, _)
}

fn is_planned(homes: [u32], grain: Grain) -> Bool {
  not panics(() => { _ = Swaps.plan(homes.list(), grain) })
}

test "of all the homes for four items, only those that differ and are in the list get a plan" {
  grain = each(1, usual_grain)
  for number in 0..5.pow(4) {
    homes = List.filled_by(4, place => u32(number / 5.pow(place) % 5))
    expect is_planned(homes, grain) == (homes.sorted() == [0, 1, 2, 3])
  }
}

test "one shared home among many gets no plan" (seed: u32, from: u16, step: u16) {
  var homes = if each(false, true) {
    shuffled_indexes(2100, seed)
  } else {
    shifted_indexes(50, seed)
  }

  homes[from % 2100] = homes[(Int(from) + 1 + step % 2099) % 2100]
  expect not is_planned(homes, each(1, usual_grain))
}
