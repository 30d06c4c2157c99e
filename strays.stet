// Gets each item of a list into the half that its home is in. One that isn't there yet is a stray.
import masks
import parallel

// Swaps the strays of one half with those of the other. The high half starts at the index `middle`.
pub fn exchange<T>(
  edit low_items: [T],
  edit low_homes: [u32],
  edit high_items: [T],
  edit high_homes: [u32],
  middle: u32,
  parts: Size,
) {
  low_marks = mark_strays(low_homes, middle, false)
  high_marks = mark_strays(high_homes, middle, true)
  trade(
    edit low_items,
    edit low_homes,
    edit high_items,
    edit high_homes,
    Trade {
      low: Strays { marks: low_marks, first: 0 },
      high: Strays { marks: high_marks, first: 0 },
      count: low_marks.sum(word => word.count_ones()),
    },
    parts,
  )
}

// Returns a bit for each item of one half, which is set if it belongs in the other.
fn mark_strays(homes: [u32], middle: u32, is_high: Bool) -> List<u64> {
  var marks = List.filled(homes.size.ceil_div(64), u64(0))
  marks.parallel_chunks(1024, (start, edit words) => {
    mark_words(edit words, homes[64 * start..], middle, is_high)
  })

  marks
}

simd fn mark_words(edit words: [u64], homes: [u32], middle: u32, is_high: Bool) {
  for at in 0..words.size {
    row = homes.chunk_up_to(at, 64)
    if row.size == 64 {
      low = masks.bitmask_x64(lane => row[lane] < middle)
      words[at] = if is_high { low } else { ~low }
    } else {
      for lane, home in row { words[at] |= u64((home < middle) == is_high) << lane }
    }
  }
}

// The marked items in a stretch of one half, which starts at the bit `first`.
data Strays { marks: [u64], first: Int }

// Reads their positions in the stretch, in order.
type StrayReader { marks: [u64], at: Int, word: u64, first: Int }

fn Strays.reader(self) -> StrayReader {
  at = @first / 64
  StrayReader { marks: @marks, at, word: @marks[at] & (~u64(0) <<% (@first % 64)), first: @first }
}

inline fn StrayReader.next(edit self) -> Int {
  while @word == 0 {
    @at += 1
    @word = @marks[@at]
  }

  position = 64 * @at + masks.first_set_bit(@word) - @first
  @word = masks.clear_first_set_bit(@word)
  position
}

// The position of the stray that has `count` others before it.
fn Strays.position_after(self, count: Int) -> Int {
  var reader = @reader(), left = count
  while reader.word.count_ones() <= left {
    left -= reader.word.count_ones()
    reader.at += 1
    reader.word = @marks[reader.at]
  }

  for _ in 0..left { _ = reader.next() }
  reader.next()
}

data Trade { low: Strays, high: Strays, count: Int }

// Swaps the first `count` strays of the low half with those of the high half.
fn trade<T>(
  edit low_items: [T],
  edit low_homes: [u32],
  edit high_items: [T],
  edit high_homes: [u32],
  whole: Trade,
  parts: Size,
) {
  if whole.count == 0 { return }
  if parts <= 1 {
    var lows = whole.low.reader(), highs = whole.high.reader()
    for _ in 0..whole.count {
      (low, high) = (lows.next(), highs.next())
      swap(edit low_items[low], edit high_items[high])
      swap(edit low_homes[low], edit high_homes[high])
    }

    return
  }

  early = Trade { ..whole, count: whole.count / 2 }
  low = whole.low.position_after(early.count)
  high = whole.high.position_after(early.count)
  late = Trade {
    low: Strays { ..whole.low, first: whole.low.first + low },
    high: Strays { ..whole.high, first: whole.high.first + high },
    count: whole.count - early.count,
  }

  trade_both(
    edit low_items[..low],
    edit low_homes[..low],
    edit high_items[..high],
    edit high_homes[..high],
    early,
    edit low_items[low..],
    edit low_homes[low..],
    edit high_items[high..],
    edit high_homes[high..],
    late,
    parts / 2,
  )
}

// Two closures can't share a list, so each one's stretches have to be parameters of their own.
fn trade_both<T>(
  edit low_items: [T],
  edit low_homes: [u32],
  edit high_items: [T],
  edit high_homes: [u32],
  early: Trade,
  edit low_items_2: [T],
  edit low_homes_2: [u32],
  edit high_items_2: [T],
  edit high_homes_2: [u32],
  late: Trade,
  parts: Size,
) {
  _ = parallel.both_complete(
    () => trade(edit low_items, edit low_homes, edit high_items, edit high_homes, early, parts),
    () => trade(
      edit low_items_2,
      edit low_homes_2,
      edit high_items_2,
      edit high_homes_2,
      late,
      parts,
    ),
  )
}
