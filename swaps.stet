// A plan of swaps that takes each item of a list to its home. It's worked out once, from the homes
// alone, and then serves for the nodes and for any list that goes with them.
import masks
import parallel
import ./strays { Strays }
import ./work { Grain, Parts, prefetch_distance }

pub type Swaps =
  // The first few places are hands, and their number is a power of two. They take turns, and each
  // swaps with the next of the partners.
  | by_hand(hands: u32, partners: List<u32>)
  // From the last place down, each swaps with its own partner. The rest of the plan comes after.
  | by_sweep(partners: List<u32>, rest: Swaps)
  // A core can only swap within its own part of a list, so each item first gets to the right half.
  | by_halves(strays: Strays, low: Swaps, high: Swaps)

// It panics if two items have the same home, or a home is outside the list.
pub fn Swaps.plan(take homes: List<u32>, grain: Grain) -> Swaps {
  claim result.leads_to(homes) and is_rearrangement(homes)

  spec wanted = homes
  planned = plan_part(edit homes, 0, work.part_count(homes.size, grain))
  proof no_item_is_left_out(planned, wanted)
  planned
}

// The part starts at the index `first`, and its homes are all inside it.
fn plan_part(edit homes: [u32], first: u32, parts: Parts) -> Swaps {
  claim result.sorts(old homes, first)
  decreases 2 * parts + 1

  if parts <= 1 {
    if is_mostly_shifted(homes, first) { return plan_by_sweep(edit homes, first) }
    return plan_by_hand(edit homes, first)
  }

  half = homes.size / 2
  plan_halves(edit homes[..half], edit homes[half..], first, parts)
}

fn plan_halves(edit low_homes: [u32], edit high_homes: [u32], first: u32, parts: Parts) -> Swaps {
  require parts > 1, low_homes.size == (low_homes.size + high_homes.size) / 2
  claim result.sorts(old low_homes + old high_homes, first)
  decreases 2 * parts

  middle = u32(first + low_homes.size)
  found = Strays.find(low_homes, high_homes, middle)
  found.exchange_in_parallel(edit low_homes, edit high_homes, parts)
  (low, high) = parallel.both_complete(
    () => plan_part(edit low_homes, first, parts / 2),
    () => plan_part(edit high_homes, middle, parts / 2),
  )

  :by_halves(found, low, high)
}

const shift_samples = 64

// Whether most items move up along with their neighbors, as they do when gaps are closed. It only
// looks at a few, since a wrong guess just costs time.
fn is_mostly_shifted(homes: [u32], first: u32) -> Bool {
  step = homes.size / shift_samples
  if step < 8 { return false }

  var shifted = 0
  for sample in 0..shift_samples {
    place = sample * step
    shifted += Int(homes[place] > first + place and homes[place + 1] == Int(homes[place]) + 1)
  }

  shifted > shift_samples / 2
}

// Hands would jump about the list to move such items. This goes through it in order, and sends each
// item home if that's further up. The few others gather at the bottom, and are left to the hands.
fn plan_by_sweep(edit homes: [u32], first: u32) -> Swaps {
  claim result.sorts(old homes, first)

  var partners = List.filled(homes.size, u32(0))
  for place in reverse 0..homes.size {
    invariant has_swept(partners, place, old homes, homes)

    spec earlier = partners
    partner = max(homes[place] - first, u32(place))
    homes.swap(place, partner)
    partners[place] = partner
    prove every at in 0..homes.size {
      source_by_sweep(partners, place + 1, at) == source_by_sweep(earlier, place + 1, at)
    } by {
      a_sweep_only_looks_up(partners, earlier, place + 1, at)
    }
  }

  :by_sweep(partners, plan_by_hand(edit homes, first))
}

// A hand sends its item home, and picks up the one that was there. With only one, each cache miss
// would wait for the last. If its item belongs in a hand, it parks that where some other item is
// still away from home, and carries on with that one.
fn plan_by_hand(edit homes: [u32], first: u32) -> Swaps {
  claim result.sorts(old homes, first)

  if homes.is_empty() { return :by_hand(1, []) }

  // More hands have to park more often, which only pays where there are misses to overlap.
  hands = u32(1) << (homes.size / 256).bit_width().clamp(0, 6)
  var partners = List<u32>(), next: Size = hands, idle = 0
  partners.reserve_exact(homes.size + 32 * hands)
  while idle < hands {
    invariant partners.size & (hands - 1) == 0 and has_swapped(hands, partners, old homes, homes)

    idle = 0
    for hand in 0..hands {
      invariant partners.size & (hands - 1) == hand & (hands - 1)

      // Replaying the partners does to any list what has been done to the homes.
      invariant has_swapped(hands, partners, old homes, homes)

      proof hands_take_turns(hands, partners.size, hand)
      home = homes[hand]
      var partner = home - first
      if partner < hands {
        next = first_away(homes, first, next)
        idle += Int(next == homes.size)
        partner = u32(if next == homes.size { hand } else { next })
        next = min(next + 1, homes.size)
      } else if homes[partner] == home {
        panic("no two items have the same home")
      }

      homes.swap(hand, partner)
      homes.prefetch(Int(homes[hand]) - first)
      partners.push(partner)
    }
  }

  for hand in 0..hands {
    invariant has_swapped(hands, partners, old homes, homes)

    proof hands_take_turns(hands, partners.size, hand)
    partner = homes[..hands].find(u32(first + hand)) else panic("no two items have the same home")
    homes.swap(hand, partner)
    partners.push(u32(partner))
  }

  if first_away(homes, first, 0) < homes.size { panic("no two items have the same home") }
  :by_hand(hands, partners)
}

// The first place from `start` on whose item isn't at home, or the end of the list.
simd fn first_away(homes: [u32], first: u32, start: Size) -> Size {
  claim every at in start..min(result, homes.size) { homes[at] == first + at }

  var place = start
  while place + 32 <= homes.size {
    row = homes[place..place + 32]
    last = u32(first + place + 31)
    away = masks.bitmask_x32(lane => row[lane] != last - u32(31 - lane))
    if away != 0 { return place + away.trailing_zeros() }
    place += 32
  }

  while place < homes.size and homes[place] == first + place { place += 1 }
  place
}

// There have to be as many items as there were homes.
pub fn Swaps.apply<T>(self, edit items: [T]) {
  claim @has_moved(old items, items)

  match self {
    :by_hand(hands, partners) => {
      for step, partner in partners {
        invariant has_swapped(hands, partners[..step], old items, items)

        if partners.get(step + prefetch_distance) is some(later) { items.prefetch(later) }
        items.swap(step & (hands - 1), partner)
      }
    }
    :by_sweep(partners, rest) => {
      for place, partner in reverse partners {
        invariant has_swept(partners, place, old items, items)

        items.swap(place, partner)
      }

      rest.apply(edit items)
    }
    :by_halves(found, low, high) => {
      half = items.size / 2
      found.exchange(edit items[..half], edit items[half..])
      low.apply(edit items[..half])
      high.apply(edit items[half..])
    }
  }
}

pub fn Swaps.apply_in_parallel<T>(self, edit items: [T]) {
  claim @has_moved(old items, items)

  @apply_in_parts(edit items, work.most_parts)
}

fn Swaps.apply_in_parts<T>(self, edit items: [T], parts: Parts) {
  claim @has_moved(old items, items)
  decreases 2 * parts

  if parts <= 1 { return @apply(edit items) }
  :by_halves(found, low, high) = self else return @apply(edit items)
  half = items.size / 2
  found.exchange_in_parallel(edit items[..half], edit items[half..], parts)
  apply_both(low, edit items[..half], high, edit items[half..], parts / 2)
}

fn apply_both<T>(low: Swaps, edit low_items: [T], high: Swaps, edit high_items: [T], parts: Parts) {
  claim low.has_moved(old low_items, low_items) and high.has_moved(old high_items, high_items)
  decreases 2 * parts + 1

  _ = parallel.both_complete(
    () => low.apply_in_parts(edit low_items, parts),
    () => high.apply_in_parts(edit high_items, parts),
  )
}

// The claims above are written in terms of these definitions.

// Each place in a list is the home of just one item.
pub spec fn is_rearrangement(homes: [u32]) -> Bool {
  homes.all_distinct(home => home) and every home in homes { home < homes.size }
}

// Where the item that the swaps leave at a place was before them, in a list of this size.
pub spec fn Swaps.source(self, size: Int, place: Int) -> Int {
  match self {
    :by_hand(hands, partners) => source_by_hand(hands, partners, place)
    :by_sweep(partners, rest) => source_by_sweep(partners, 0, rest.source(size, place))
    :by_halves(found, low, high) => {
      half = size / 2
      found.source(
        half,
        if place < half {
          low.source(half, place)
        } else {
          half + high.source(size - half, place - half)
        },
      )
    }
  }
}

spec fn source_by_hand(hands: u32, partners: [u32], place: Int) -> Int {
  partner = partners.last() else return place
  step = partners.size - 1
  hand = step & (hands - 1)
  source_by_hand(
    hands,
    partners[..step],
    if place == hand { Int(partner) } else if place == partner { hand } else { place },
  )
}

// The same, once a sweep has come down to `start`.
spec fn source_by_sweep(partners: [u32], start: Int, place: Int) -> Int {
  decreases max(partners.size - start, 0)

  partner = partners.get(start) else return place
  source_by_sweep(
    partners,
    start + 1,
    if place == start { Int(partner) } else if place == partner { start } else { place },
  )
}

pub spec fn Swaps.has_moved<T: Exact>(self, before: [T], after: [T]) -> Bool {
  after.size == before.size and every place, item in after {
    0 <= @source(before.size, place) < before.size
      and identical(item, before[@source(before.size, place)])
  }
}

spec fn has_swapped<T: Exact>(hands: u32, partners: [u32], before: [T], after: [T]) -> Bool {
  after.size == before.size and every place, item in after {
    0 <= source_by_hand(hands, partners, place) < before.size
      and identical(item, before[source_by_hand(hands, partners, place)])
  }
}

spec fn has_swept<T: Exact>(partners: [u32], start: Int, before: [T], after: [T]) -> Bool {
  after.size == before.size and every place, item in after {
    0 <= source_by_sweep(partners, start, place) < before.size
      and identical(item, before[source_by_sweep(partners, start, place)])
  }
}

// The swaps take each item to its home.
pub spec fn Swaps.leads_to(self, homes: [u32]) -> Bool {
  every index, home in homes { home < homes.size and @source(homes.size, home) == index }
}

// They fill each place of a part with an item whose home it is.
spec fn Swaps.sorts(self, homes: [u32], first: Int) -> Bool {
  every place in 0..homes.size {
    0 <= @source(homes.size, place) < homes.size
      and homes[@source(homes.size, place)] == first + place
  }
}

proof fn no_item_is_left_out(planned: Swaps, homes: [u32]) {
  require planned.sorts(homes, 0)
  claim planned.leads_to(homes) and is_rearrangement(homes)

  pigeonhole_in_range(
    range_list(0, homes.size),
    place => planned.source(homes.size, place),
    0,
    homes.size,
  )
}

proof fn a_sweep_only_looks_up(partners: [u32], others: [u32], start: Int, place: Int) {
  require 0 <= start <= partners.size == others.size, partners[start..] == others[start..]
  claim source_by_sweep(partners, start, place) == source_by_sweep(others, start, place)
  decreases partners.size - start

  if partners.get(start) is some(partner) {
    a_sweep_only_looks_up(
      partners,
      others,
      start + 1,
      if place == start { Int(partner) } else if place == partner { start } else { place },
    )
  }
}

proof fn hands_take_turns(hands: u32, step: Size, hand: Int) {
  require hands.is_power_of_two(), 0 <= hand < hands, step & (hands - 1) == hand & (hands - 1)
  claim step & (hands - 1) == hand and (step + 1) & (hands - 1) == (hand + 1) & (hands - 1)
}
