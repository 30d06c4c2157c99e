// Packs the subtrees that are too small to fill a block.
import sorted/numbers
import ./pieces { Member }
import ./rooms { Rooms }

// Collects twigs as they're met. Most usually have no traffic, and those needn't be sorted by it.
pub type Pile { quiet: List<Member> = [], busy: List<Member> = [], busy_keys: List<u64> = [] }

pub fn Pile.new() -> Pile { Pile {} }

pub inline fn Pile.add(edit self, twig: [Member], traffic: u32) {
  if traffic == 0 {
    for member in twig { @quiet.push(member) }
  } else {
    @busy_keys.push(busy_key(traffic, @busy.size))
    for member in twig { @busy.push(member) }
  }
}

// Adds `count` twigs with `size` members in all. `write` has to put one at the start of the list
// that it's given. Which are busy is hard to predict, so that's decided without a branch.
pub inline fn Pile.add_each(
  edit self,
  count: Size,
  size: Size,
  traffic_of: fn(Size) -> u32,
  write: fn(Size, edit [Member]),
) {
  var members = List.filled(2 * size, Member {}), keys = List.filled(count, u64(0))
  var quiet_end = 0, busy_end = Int(size), busy_count = 0
  for twig in 0..count {
    traffic = traffic_of(twig)
    start = if traffic == 0 { quiet_end } else { busy_end }
    write(twig, edit members[start..])
    keys[busy_count] = busy_key(traffic, @busy.size + busy_end - size)
    busy_count += Int(traffic != 0)

    end = start + members[start].link
    quiet_end = if traffic == 0 { end } else { quiet_end }
    busy_end = max(busy_end, end)
  }

  @quiet.extend(members[..quiet_end])
  @busy.extend(members[size..busy_end])
  @busy_keys.extend(keys[..busy_count])
}

// Sorting these puts the busiest twig first, and keeps ties in order.
inline fn busy_key(traffic: u32, start: Int) -> u64 { (u64(~traffic) << 32) | u32(start) }

// Twigs of equal traffic and size, in the order that they were met. Each member's node is an array
// index, where in a Pile it's a rank.
pub data Bundle { traffic: u32, twig_size: u32, members: List<Member> }

// Sorts the twigs, and turns their ranks into array indexes. That's done here, by each job for its
// own twigs, since placing them has only one core.
pub fn Pile.into_bundles(take self, indexes: [u32]) -> List<Bundle> {
  numbers.sort_u64s(edit @busy_keys)
  var sorted = List.filled(@busy.size, Member {}), bundles = List<Bundle>(), start = 0, end = 0
  for at, key in @busy_keys {
    twig = @busy[key & 0xffff_ffff..]
    each_below(twig[0].link, step => { sorted[end + step] = twig[step] })
    end += twig[0].link
    if @busy_keys.get(at + 1) is some(next) and next >> 32 == key >> 32 { continue }

    add_by_size(edit bundles, ~u32(key >> 32), sorted[start..end], indexes)
    start = end
  }

  add_by_size(edit bundles, 0, @quiet, indexes)
  bundles
}

// Adds a bundle for each size among some equally busy twigs. This is a counting sort.
fn add_by_size(edit bundles: List<Bundle>, traffic: u32, twigs: [Member], indexes: [u32]) {
  var totals = List<u32>()
  each_twig(twigs, twig => {
    totals.grow_to(twig.size + 1, 0)
    totals[twig.size] += u32(twig.size)
  })

  // For each size, its bundle and how much of that is filled.
  var cursors = List.filled(totals.size, (Size(0), Size(0)))
  for size, total in totals {
    if total == 0 { continue }
    cursors[size] = (bundles.size, 0)
    bundles.push(Bundle { traffic, twig_size: u32(size), members: List.filled(total, Member {}) })
  }

  each_twig(twigs, twig => {
    (bundle, filled) = cursors[twig.size]
    edit members = bundles[bundle].members[filled..]
    each_below(u32(twig.size), step => {
      members[step] = Member { ..twig[step], node: indexes[twig[step].node] }
    })

    cursors[twig.size].1 += twig.size
  })
}

inline fn each_twig(twigs: [Member], visit: fn([Member])) {
  var at: Size = 0
  while at < twigs.size {
    twig = twigs[at..at + twigs[at].link]
    visit(twig)
    at += twig.size
  }
}

// Calls `visit` at least once with each number below `count`, which isn't 0. Most twigs are tiny,
// and this takes the same branches for all of those.
inline fn each_below(count: u32, visit: fn(u32)) {
  if count > 3 {
    for step in 0..count { visit(u32(step)) }
  } else {
    visit(0)
    visit(count / 2)
    visit(count - 1)
  }
}

// A run of unfilled places in the new order, whose nodes will all start in the same block. Its size
// is in the high half, and its start is inverted in the low half. So the roomiest gap is the
// largest number, and of two that tie, it's the earlier.
type Gap = u64

inline fn gap_at(start: u32, size: u32) -> Gap { (u64(size) << 32) | ~start }
inline fn size_of(gap: Gap) -> u32 { u32(gap >> 32) }
inline fn start_of(gap: Gap) -> u32 { ~u32(gap & 0xffff_ffff) }
fn is_roomier(a: Gap, b: Gap) -> Bool { a > b }

// Fills `order` with array indexes. It starts with the block of the given turn. A twig goes in the
// roomiest gap if it fits there, and otherwise opens a block. The busiest go first, so that when
// the blocks run out, it's the quietest that are split up to fill the gaps. Of those that are
// equally busy, the larger go first.
pub fn place(take bundles: List<Bundle>, rooms: Rooms, first_turn: u32, edit order: [u32]) {
  bundles.sort_by_int(bundle => -Int(bundle.twig_size))
  bundles.sort_by_int(bundle => -Int(bundle.traffic))

  var roomiest: Gap = 0, others = Heap<Gap>(), unopened: u32 = 0, turn = first_turn
  for edit bundle in bundles {
    edit members = bundle.members[..]
    var at: Size = 0
    while at < members.size {
      size = members[at].link
      if size > size_of(roomiest) and unopened < order.size {
        block = gap_at(unopened, min(rooms.at(turn), u32(order.size - unopened)))
        unopened += size_of(block)
        turn = rooms.turn_after(turn)
        rest = fill(edit order, block, edit members, edit at)
        smaller = min(rest, roomiest)
        roomiest = max(rest, roomiest)
        if size_of(smaller) > 0 { others.push(smaller, is_roomier) }
        continue
      }

      roomiest = fill(edit order, roomiest, edit members, edit at)
      if others.peek() is some(other) and other > roomiest {
        roomiest = if size_of(roomiest) > 0 {
          others.replace_first(roomiest, is_roomier)
        } else {
          others.pop(is_roomier) else panic("it has just been seen")
        }
      }
    }
  }
}

// Puts the busiest part of the next piece in a gap, and returns what's left of the gap.
inline fn fill(edit order: [u32], gap: Gap, edit members: [Member], edit at: Size) -> Gap {
  size = members[at].link
  used = min(size, size_of(gap))
  if used < size { pieces.split(edit members[at..at + size], used) }
  each_below(used, step => { order[start_of(gap) + step] = members[at + step].node })
  at += used
  gap_at(start_of(gap) + used, size_of(gap) - used)
}
