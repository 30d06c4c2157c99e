// A set of array indexes, with a bit for each. It's small enough to stay in a core's cache when a
// table of numbers wouldn't.
import ./proofs/bits { is_set, marks_just, set_below }
import ./work { Grain }

pub type IndexSet { pub readonly words: List<u64> }

// An empty set that can hold the indexes below `limit`.
pub fn IndexSet.new(limit: Size) -> IndexSet {
  claim result.words.size == limit / 64 + 1 and marks_just(result.words, [])

  IndexSet { words: List.filled(limit / 64 + 1, u64(0)) }
}

pub fn IndexSet.of(indexes: [u32], limit: Size) -> IndexSet {
  claim result.words.size == limit / 64 + 1 and marks_just(result.words, indexes)

  var set = IndexSet.new(limit)
  for index in indexes { set.add(index) }
  set
}

// The indexes 0..count.
pub fn IndexSet.lowest(count: Size, limit: Size) -> IndexSet {
  var set = IndexSet.new(limit)
  set.words[..count / 64].fill(~u64(0))
  set.words[count / 64] = (u64(1) << (count % 64)) - 1
  set
}

pub inline fn IndexSet.add(edit self, index: u32) {
  claim @words.size == old @words.size and index < 64 * @words.size
  claim every at in 0..64 * @words.size {
    is_set(@words, at) == (at == index or is_set(old @words, at))
  }

  @words[index / 64] |= u64(1) << (index % 64)
}

// Adds a list's indexes from `start` on, to a set of those before it. Stops and returns false if
// one is already there.
pub simd fn IndexSet.add_new(edit self, indexes: [u32], start: Size) -> Bool {
  require start <= indexes.size
  spec is_ready =
    marks_just(old @words, indexes[..start]) and indexes[..start].all_distinct(index => index)
  claim @words.size == old @words.size
  claim if is_ready { result == indexes.all_distinct(index => index) }
  claim if is_ready and result { marks_just(@words, indexes) }

  for at in start..indexes.size {
    invariant if is_ready {
      marks_just(@words, indexes[..at]) and indexes[..at].all_distinct(index => index)
    }

    if @has(indexes[at]) { return false }
    @add(indexes[at])
  }

  true
}

pub inline fn IndexSet.has(self, index: u32) -> Bool {
  claim result == is_set(@words, index)

  (@words[index / 64] >> (index % 64)) & 1 == 1
}

// The lowest index in the set from `start` on.
pub fn IndexSet.first_from(self, start: u32) -> u32? {
  rest = @words[start / 64] >> (start % 64)
  if rest != 0 { return start + u32(rest.trailing_zeros()) }

  next = Int(start / 64) + 1
  at = next + (try @words[next..].find_where(word => word != 0))
  u32(64 * at + @words[at].trailing_zeros())
}

// One more than the highest index in the set, or 0 if it's empty.
pub fn IndexSet.end(self) -> Size {
  claim @ends_at(result, none)

  at = @words.find_last_where(word => word != 0) else return 0
  prove is_set(@words, 64 * at + @words[at].bit_width() - 1)
  64 * at + @words[at].bit_width()
}

// The same, if each index were moved to its new one.
pub fn IndexSet.end_at(self, new_indexes: [u32], grain: Grain) -> Size {
  claim if @lies_below(new_indexes.size) { @ends_at(result, new_indexes) }

  share = grain.ceil_div(64)
  if @words.size <= share { return @end_within(0, @words.size, new_indexes) }

  ends = work.filled_by(@words.size.ceil_div(share), 1, job => {
    @end_within(job * share, min(job * share + share, @words.size), new_indexes)
  })

  var end: Size = 0
  for job, own_end in ends {
    invariant if @lies_below(new_indexes.size) {
      @part_ends_at(0, 64 * min(job * share, @words.size), end, new_indexes)
    }

    end = max(end, own_end)
  }

  end
}

// That for the indexes in the words first..last.
simd fn IndexSet.end_within(self, first: Size, last: Size, new_indexes: [u32]) -> Size {
  spec is_ready = @lies_below(new_indexes.size)
  claim if is_ready { @part_ends_at(64 * first, 64 * last, result, new_indexes) }

  var end: Size = 0
  for at in first..last {
    // `end` is right for the words that have been read.
    invariant if is_ready { @part_ends_at(64 * first, 64 * at, end, new_indexes) }

    word = @words[at]
    if word == 0 { continue }

    var highest: u32 = 0
    for lane, new_index in new_indexes.chunk_up_to(at, 64) {
      invariant every index in 64 * at..64 * at + lane {
        if is_set(@words, index) { new_indexes[index] <= highest }
      }

      invariant highest == 0 or any index in 64 * at..64 * at + lane {
        is_set(@words, index) and new_indexes[index] == highest
      }

      highest = max(highest, if (word >> lane) & 1 == 1 { new_index } else { 0 })
    }

    end = max(end, Int(highest) + 1)
  }

  end
}

// Says at once how many of a set's indexes are below any other.
pub type Numbering { pub readonly count: u32, counts_below: List<u32> }

pub simd fn IndexSet.numbering(self) -> Numbering {
  claim result.is_of(self)

  var counts_below = List.filled(@words.size, u32(0)), count: u32 = 0
  for at, word in @words {
    invariant counts_below.size == @words.size and count == set_below(@words, 64 * at)

    proof bits.count_to_word_end(@words, at, 0)
    counts_below[at] = count
    count += u32(word.count_ones())
  }

  Numbering { count, counts_below }
}

// The set has to be the one that was numbered.
pub inline fn Numbering.count_below(self, set: IndexSet, index: u32) -> Int {
  claim if @is_of(set) { result == set_below(set.words, index) }

  proof if index / 64 < set.words.size { bits.count_within_word(set.words, index / 64, index % 64) }
  lower_bits = (u64(1) << (index % 64)) - 1
  @counts_below[index / 64] + (set.words[index / 64] & lower_bits).count_ones()
}

// The index that has `count` of the set's others below it.
pub fn Numbering.index_after(self, set: IndexSet, count: Size) -> u32 {
  require count < @count

  at = @counts_below.partition_point(below => below <= count) - 1
  var word = set.words[at]
  for _ in @counts_below[at]..count { word &= word - 1 }
  u32(64 * at + word.trailing_zeros())
}

pub spec fn IndexSet.lies_below(self, limit: Int) -> Bool {
  every index: Int {
    if is_set(@words, index) { index < limit }
  }
}

// `end` is one more than the highest index, or 0 if there's none. With `moves`, each index counts
// as the one that's listed for it there.
pub spec fn IndexSet.ends_at(self, end: Int, moves: [u32]?) -> Bool {
  @part_ends_at(0, 64 * @words.size, end, moves)
}

// The same, for just the indexes in low..high.
spec fn IndexSet.part_ends_at(self, low: Int, high: Int, end: Int, moves: [u32]?) -> Bool {
  (every index in low..high {
    if is_set(@words, index) { moved_to(index, moves) < end }
  })
    and (end == 0
      or any index in low..high { is_set(@words, index) and moved_to(index, moves) + 1 == end })
}

spec fn moved_to(index: Int, moves: [u32]?) -> Int {
  new_indexes = moves else return index
  if 0 <= index < new_indexes.size { Int(new_indexes[index]) } else { index }
}

pub spec fn Numbering.is_of(self, set: IndexSet) -> Bool {
  @counts_below.size == set.words.size
    and every at, count in @counts_below { count == set_below(set.words, 64 * at) }
}
