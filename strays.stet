// Gets each item of a list into the half that its home is in. One that isn't there yet is a stray.
import masks
import parallel
import ./work { Parts }

// A bit for each item of the two halves, which is set for a stray. Each half has `count` of them.
pub type Strays { low_marks: List<u64>, high_marks: List<u64>, count: Int }

// The high half starts at the index `middle`.
pub fn Strays.find(low_homes: [u32], high_homes: [u32], middle: u32) -> Strays {
  low_marks = mark(low_homes, middle, false)
  high_marks = mark(high_homes, middle, true)
  Strays { count: low_marks.sum(word => word.count_ones()), low_marks, high_marks }
}

fn mark(homes: [u32], middle: u32, is_high: Bool) -> List<u64> {
  var marks = List.filled(homes.size.ceil_div(64), u64(0))
  marks.parallel_chunks(1024, (start, edit words) => {
    mark_words(edit words, homes[64 * start..], middle, is_high)
  })

  marks
}

simd fn mark_words(edit words: [u64], homes: [u32], middle: u32, is_high: Bool) {
  for at in 0..words.size {
    row = homes.chunk_up_to(at, 64)
    if row.size == 64 {
      low = masks.bitmask_x64(lane => row[lane] < middle)
      words[at] = if is_high { low } else { ~low }
    } else {
      for lane, home in row { words[at] |= u64((home < middle) == is_high) << lane }
    }
  }
}

// Swaps the strays of one half with those of the other.
pub fn Strays.exchange<T>(self, edit low: [T], edit high: [T]) {
  if @count > 0 { swap_strays(edit low, edit high, @whole_trade()) }
}

// The same, on as many cores as there are parts.
pub fn Strays.exchange_in_parallel<T>(self, edit low: [T], edit high: [T], parts: Parts) {
  trade(edit low, edit high, @whole_trade(), parts)
}

fn Strays.whole_trade(self) -> Trade {
  Trade {
    low: Stretch { marks: @low_marks, first: 0 },
    high: Stretch { marks: @high_marks, first: 0 },
    count: @count,
  }
}

// The first `count` strays in a stretch of each half.
data Trade { low: Stretch, high: Stretch, count: Int }

fn trade<T>(edit low: [T], edit high: [T], whole: Trade, parts: Parts) {
  decreases 2 * parts

  if whole.count == 0 { return }
  if parts <= 1 { return swap_strays(edit low, edit high, whole) }

  early = Trade { ..whole, count: whole.count / 2 }
  low_cut = whole.low.position_after(early.count)
  high_cut = whole.high.position_after(early.count)
  late = Trade {
    low: Stretch { ..whole.low, first: whole.low.first + low_cut },
    high: Stretch { ..whole.high, first: whole.high.first + high_cut },
    count: whole.count - early.count,
  }

  trade_both(
    edit low[..low_cut],
    edit high[..high_cut],
    early,
    edit low[low_cut..],
    edit high[high_cut..],
    late,
    parts / 2,
  )
}

// Two closures can't share a list, so each one's stretches have to be parameters of their own.
fn trade_both<T>(
  edit early_low: [T],
  edit early_high: [T],
  early: Trade,
  edit late_low: [T],
  edit late_high: [T],
  late: Trade,
  parts: Parts,
) {
  decreases 2 * parts + 1

  _ = parallel.both_complete(
    () => trade(edit early_low, edit early_high, early, parts),
    () => trade(edit late_low, edit late_high, late, parts),
  )
}

// The processor doesn't fetch far enough ahead by itself, as the steps are uneven.
const items_ahead = 128

simd fn swap_strays<T>(edit low: [T], edit high: [T], whole: Trade) {
  var lows = whole.low.reader(), highs = whole.high.reader()
  for _ in 0..whole.count {
    (from_low, from_high) = (lows.next(), highs.next())
    low.prefetch(from_low + items_ahead)
    high.prefetch(from_high + items_ahead)
    swap(edit low[from_low], edit high[from_high])
  }
}

// The part of a half that starts at the bit `first` of its marks.
data Stretch { marks: [u64], first: Size }

// Reads the positions of its strays, in order.
type Reader { marks: [u64], first: Size, at: u32, word: u64 }

inline fn Stretch.reader(self) -> Reader {
  at = u32(@first / 64)
  Reader { marks: @marks, first: @first, at, word: @marks[at] & (~u64(0) <<% (@first % 64)) }
}

inline fn Reader.next_word(edit self) {
  @at += 1
  @word = @marks[@at]
}

inline fn Reader.next(edit self) -> Int {
  while @word == 0 { @next_word() }
  position = 64 * Int(@at) + masks.first_set_bit(@word) - @first
  @word = masks.clear_first_set_bit(@word)
  position
}

// The position of the stray that has `count` others before it.
simd fn Stretch.position_after(self, count: Int) -> Int {
  var reader = @reader(), left = count
  while reader.word.count_ones() <= left {
    left -= reader.word.count_ones()
    reader.next_word()
  }

  for _ in 0..left { _ = reader.next() }
  reader.next()
}
