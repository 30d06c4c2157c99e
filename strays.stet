// Gets each item of a list into the half that its home is in. One that isn't there yet is a stray.
import masks
import parallel
import ./proofs/bits { is_set, nth_set, set_below }
import ./work { Parts }

// A bit for each item of the two halves, which is set for a stray. Each half has `count` of them.
pub type Strays { low_marks: List<u64>, high_marks: List<u64>, count: Int }

// The high half starts at the index `middle`.
pub fn Strays.find(low_homes: [u32], high_homes: [u32], middle: u32) -> Strays {
  low_marks = mark(low_homes, middle, false)
  high_marks = mark(high_homes, middle, true)
  Strays { count: low_marks.sum(word => word.count_ones()), low_marks, high_marks }
}

fn mark(homes: [u32], middle: u32, is_high: Bool) -> List<u64> {
  var marks = List.filled(homes.size.ceil_div(64), u64(0))
  marks.parallel_chunks(1024, (start, edit words) => {
    mark_words(edit words, homes[64 * start..], middle, is_high)
  })

  marks
}

simd fn mark_words(edit words: [u64], homes: [u32], middle: u32, is_high: Bool) {
  for at in 0..words.size {
    row = homes.chunk_up_to(at, 64)
    if row.size == 64 {
      low = masks.bitmask_x64(lane => row[lane] < middle)
      words[at] = if is_high { low } else { ~low }
    } else {
      for lane, home in row { words[at] |= u64((home < middle) == is_high) << lane }
    }
  }
}

// Swaps the strays of one half with those of the other.
pub fn Strays.exchange<T>(self, edit low: [T], edit high: [T]) {
  claim @is_exchange(old low + old high, low + high, low.size)

  if @count > 0 { swap_strays(edit low, edit high, @whole_trade()) }
}

// The same, on as many cores as there are parts.
pub fn Strays.exchange_in_parallel<T>(self, edit low: [T], edit high: [T], parts: Parts) {
  claim @is_exchange(old low + old high, low + high, low.size)

  trade(edit low, edit high, @whole_trade(), parts)
}

fn Strays.whole_trade(self) -> Trade {
  Trade {
    low: Stretch { marks: @low_marks, first: 0 },
    high: Stretch { marks: @high_marks, first: 0 },
    count: @count,
  }
}

// The first `count` strays in a stretch of each half.
data Trade { low: Stretch, high: Stretch, count: Int }

fn trade<T>(edit low: [T], edit high: [T], whole: Trade, parts: Parts) {
  claim whole.is_done(old low, old high, low, high)
  decreases 2 * parts

  if whole.count == 0 { return }
  if parts <= 1 { return swap_strays(edit low, edit high, whole) }

  early = Trade { ..whole, count: whole.count / 2 }
  low_cut = whole.low.position_after(early.count)
  high_cut = whole.high.position_after(early.count)
  late = Trade {
    low: Stretch { ..whole.low, first: whole.low.first + low_cut },
    high: Stretch { ..whole.high, first: whole.high.first + high_cut },
    count: whole.count - early.count,
  }

  trade_both(
    edit low[..low_cut],
    edit high[..high_cut],
    early,
    edit low[low_cut..],
    edit high[high_cut..],
    late,
    parts / 2,
  )
}

// Two closures can't share a list, so each one's stretches have to be parameters of their own.
fn trade_both<T>(
  edit early_low: [T],
  edit early_high: [T],
  early: Trade,
  edit late_low: [T],
  edit late_high: [T],
  late: Trade,
  parts: Parts,
) {
  claim early.is_done(old early_low, old early_high, early_low, early_high)
  claim late.is_done(old late_low, old late_high, late_low, late_high)
  decreases 2 * parts + 1

  _ = parallel.both_complete(
    () => trade(edit early_low, edit early_high, early, parts),
    () => trade(edit late_low, edit late_high, late, parts),
  )
}

// The processor doesn't fetch far enough ahead by itself, as the steps are uneven.
const items_ahead = 128

simd fn swap_strays<T>(edit low: [T], edit high: [T], whole: Trade) {
  claim whole.is_done(old low, old high, low, high)

  var lows = whole.low.reader(), highs = whole.high.reader()
  for done in 0..whole.count {
    invariant lows.has_read(whole.low, done) and highs.has_read(whole.high, done)
    invariant has_traded(whole.low, whole.high, done, old low, old high, low)
    invariant has_traded(whole.high, whole.low, done, old high, old low, high)

    (from_low, from_high) = (lows.next(), highs.next())
    low.prefetch(from_low + items_ahead)
    high.prefetch(from_high + items_ahead)
    swap(edit low[from_low], edit high[from_high])
  }
}

// The part of a half that starts at the bit `first` of its marks.
data Stretch { marks: [u64], first: Size }

// Reads the positions of its strays, in order.
type Reader { marks: [u64], first: Size, at: u32, word: u64 }

inline fn Stretch.reader(self) -> Reader {
  claim result.has_read(self, 0)

  at = u32(@first / 64)
  proof if at < @marks.size {
    bits.count_to_word_end(@marks, at, @first % 64)
    low_bits_cleared(@marks[at], @first % 64)
  }

  Reader { marks: @marks, first: @first, at, word: @marks[at] & (~u64(0) <<% (@first % 64)) }
}

inline fn Reader.next_word(edit self) {
  claim @is_sound() and @marks == old @marks and @first == old @first
  claim @passed() == (old self).passed() + (old @word).count_ones()

  @at += 1
  @word = @marks[@at]
  proof bits.count_to_word_end(@marks, @at, 0)
}

inline fn Reader.next(edit self) -> Int {
  spec passed = (old self).passed()
  claim @marks == old @marks and @first == old @first
  claim if (old self).is_sound() {
    @is_sound()
      and @passed() == passed + 1
      and is_set(@marks, @first + result)
      and set_below(@marks, @first + result) == passed
      and nth_set(@marks, passed) == @first + result
  }

  while @word == 0 {
    invariant if (old self).is_sound() { @is_sound() and @passed() == passed }

    @next_word()
  }

  proof if @is_sound() {
    lowest_bit_taken(@word, @marks[@at])
    bits.count_to_word_end(@marks, @at, masks.first_set_bit(@word))
    bits.nth_is_found(@marks, 64 * @at + masks.first_set_bit(@word))
  }

  position = 64 * Int(@at) + masks.first_set_bit(@word) - @first
  @word = masks.clear_first_set_bit(@word)
  position
}

// The position of the stray that has `count` others before it.
simd fn Stretch.position_after(self, count: Int) -> Int {
  claim if count >= 0 {
    is_set(@marks, @first + result) and @strays_before(result) == count
  }

  var reader = @reader(), left = count
  while reader.word.count_ones() <= left {
    invariant reader.has_read(self, count - left) and (left >= 0 or count < 0)

    left -= reader.word.count_ones()
    reader.next_word()
  }

  for skipped in 0..left {
    invariant reader.has_read(self, count - left + skipped)

    _ = reader.next()
  }

  reader.next()
}

// The claims above are written in terms of these definitions.

// Where the item that an exchange leaves at a place was before it. The halves are numbered as one
// list, in which the high one starts at `half`.
pub spec fn Strays.source(self, half: Int, place: Int) -> Int {
  whole = @whole_trade()
  if place < half {
    if whole.low.is_traded(place, @count) {
      half + whole.low.partner(whole.high, place)
    } else {
      place
    }
  } else if whole.high.is_traded(place - half, @count) {
    whole.high.partner(whole.low, place - half)
  } else {
    place
  }
}

pub spec fn Strays.is_exchange<T: Exact>(self, before: [T], after: [T], half: Int) -> Bool {
  every place, item in after {
    0 <= @source(half, place) < before.size and identical(item, before[@source(half, place)])
  }
}

spec fn Trade.is_done<T: Exact>(self, old_low: [T], old_high: [T], low: [T], high: [T]) -> Bool {
  has_traded(@low, @high, @count, old_low, old_high, low)
    and has_traded(@high, @low, @count, old_high, old_low, high)
}

// Each of a stretch's first `count` strays has given way to its partner, and nothing else has
// moved.
spec fn has_traded<T: Exact>(
  own: Stretch,
  other: Stretch,
  count: Int,
  before: [T],
  others: [T],
  after: [T],
) -> Bool {
  after.size == before.size and every place, item in after {
    if own.is_traded(place, count) {
      0 <= own.partner(other, place) < others.size
        and identical(item, others[own.partner(other, place)])
    } else {
      identical(item, before[place])
    }
  }
}

spec fn Stretch.strays_before(self, place: Int) -> Int {
  set_below(@marks, @first + place) - set_below(@marks, @first)
}

spec fn Stretch.is_traded(self, place: Int, count: Int) -> Bool {
  is_set(@marks, @first + place) and @strays_before(place) < count
}

// The stray of the other stretch that has as many before it.
spec fn Stretch.partner(self, other: Stretch, place: Int) -> Int {
  nth_set(other.marks, set_below(other.marks, other.first) + @strays_before(place)) - other.first
}

spec fn Reader.has_read(self, stretch: Stretch, count: Int) -> Bool {
  @is_sound()
    and @marks == stretch.marks
    and @first == stretch.first
    and @passed() == set_below(@marks, @first) + count
}

// How many marks come before the next that it will read.
spec fn Reader.passed(self) -> Int { set_below(@marks, 64 * @at + 64) - @word.count_ones() }

spec fn Reader.is_sound(self) -> Bool { @at < @marks.size and is_top_of(@word, @marks[@at]) }

// The part is the whole word, with some of its low bits cleared.
spec fn is_top_of(part: u64, whole: u64) -> Bool {
  part == 0 or part >> part.trailing_zeros() == whole >> part.trailing_zeros()
}

proof fn low_bits_cleared(word: u64, count: Int) {
  require 0 <= count < 64
  claim is_top_of(word & (~u64(0) <<% count), word)
  claim (word & (~u64(0) <<% count)).count_ones() == (word >> count).count_ones()
}

proof fn lowest_bit_taken(part: u64, whole: u64) {
  require part != 0, is_top_of(part, whole)
  claim has_bit(whole, masks.first_set_bit(part))
  claim (whole >> masks.first_set_bit(part)).count_ones() == part.count_ones()
  claim is_top_of(masks.clear_first_set_bit(part), whole)
  claim masks.clear_first_set_bit(part).count_ones() == part.count_ones() - 1
}
