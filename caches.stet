// Two ways to remember which blocks have been fetched along a trail, and until which position.
import splitmix

pub trait Cache {
  // Returns whether a block has to be fetched at this position. It's then held until `end`.
  fetch(edit self, block: Int, position: Size, end: u32) -> Bool uses nothing
    claim if can_fetch(old self, position, end) {
      result == not (old self).holds(block, position)
        and has_added(old self, self, block, position, end)
    }

  spec is_sound(self) -> Bool
  spec holds(self, block: Int, position: Int) -> Bool
  spec has_lapse_at(self, position: Int) -> Bool
}

pub spec fn is_empty<C: Cache>(cache: C) -> Bool {
  cache.is_sound() and every position: Size {
    (position == 0 or not cache.has_lapse_at(position))
      and every block: Int { not cache.holds(block, position) }
  }
}

// Blocks have to lapse newest first.
pub spec fn can_fetch<C: Cache>(cache: C, position: Int, end: Int) -> Bool {
  cache.is_sound()
    and position < end
    and every later in position + 1..end { not cache.has_lapse_at(later) }
}

spec fn has_added<C: Cache>(before: C, after: C, block: Int, position: Int, end: Int) -> Bool {
  after.is_sound()
    and (every lapse: Size {
      if after.has_lapse_at(lapse) { lapse == end or before.has_lapse_at(lapse) }
    })
    and every other: Int {
      every later: Size {
        if later >= position {
          after.holds(other, later)
            == (before.holds(other, later) or (other == block and later < end))
        }
      }
    }
}

// It has an entry for every block.
pub type FullTable { free_until: List<u32> }

pub inline fn FullTable.new(block_count: Int) -> FullTable {
  claim is_empty(result)

  FullTable { free_until: List.filled(block_count, u32(0)) }
}

pub FullTable is Cache {
  inline fn fetch(edit self, block: Int, position: Size, end: u32) -> Bool {
    replace(edit @free_until[block], max(@free_until[block], end)) <= position
  }

  spec fn is_sound(self) -> Bool { true }

  spec fn holds(self, block: Int, position: Int) -> Bool {
    0 <= block < @free_until.size and position < @free_until[block]
  }

  spec fn has_lapse_at(self, position: Int) -> Bool { @free_until.any(end => end == position) }
}

// It has entries for the blocks of one path.
pub type HashTable { entries: List<Entry> }

// An entry is vacant again from the position `free_until`.
data Entry { block: Int = 0, free_until: u32 = 0 }

pub inline fn HashTable.new(most_blocks: Int) -> HashTable {
  claim is_empty(result)

  HashTable { entries: List.filled(1 << most_blocks.bit_width(), Entry {}) }
}

pub HashTable is Cache {
  inline fn fetch(edit self, block: Int, position: Size, end: u32) -> Bool {
    at = find_entry(@entries, block, position)
    prove every entry in @entries { @has_lapse_at(entry.free_until) }
    proof if can_fetch(self, position, end) {
      searches_still_work(@entries, at, block, position, end)
    }

    free_until = @entries[at].free_until
    @entries[at] = Entry { block, free_until: max(free_until, end) }
    free_until <= position
  }

  spec fn is_sound(self) -> Bool { @entries.size.is_power_of_two() and lapse_in_order(@entries) }

  spec fn holds(self, block: Int, position: Int) -> Bool {
    @entries.any(entry => entry.block == block and position < entry.free_until)
  }

  spec fn has_lapse_at(self, position: Int) -> Bool {
    @entries.any(entry => entry.free_until == position)
  }
}

inline fn home_of(block: Int, size: Size) -> Int {
  Int(splitmix.mix(u64.wrap(block)).mul_high(u64(size)))
}

// Finds a block's entry or a vacant one. They lapse newest first, so no search has to go further.
inline fn find_entry(table: [Entry], block: Int, position: Size) -> Int {
  claim 0 <= result < table.size and not is_taken(table[result], block, position)
  claim if table.size.is_power_of_two() { has_passed(table, block, position, result) }

  var at = home_of(block, table.size)
  while (table[at].free_until > position) & (table[at].block != block) {
    prove if table.size.is_power_of_two() {
      (at + 1) & (table.size - 1) == if at + 1 == table.size { 0 } else { at + 1 }
    }

    at = (at + 1) & (table.size - 1)
  }

  at
}

// The entries that a search passes on its way to another don't lapse before that one.
spec fn lapse_in_order(table: [Entry]) -> Bool {
  every at, entry in table {
    every passed, other in table {
      if comes_before(passed, at, home_of(entry.block, table.size)) {
        other.free_until >= entry.free_until
      }
    }
  }
}

proof fn searches_still_work(table: [Entry], at: Int, block: Int, position: Size, end: u32) {
  require 0 <= at < table.size, lapse_in_order(table), position < end
  require has_passed(table, block, position, at), not is_taken(table[at], block, position)
  require every entry in table { entry.free_until <= position or end <= entry.free_until }
  claim lapse_in_order(table.with_item_at(at, Entry {
    block,
    free_until: max(table[at].free_until, end),
  }))
}

spec fn is_taken(entry: Entry, block: Int, position: Int) -> Bool {
  entry.free_until > position and entry.block != block
}

spec fn has_passed(table: [Entry], block: Int, position: Int, at: Int) -> Bool {
  every passed, entry in table {
    if comes_before(passed, at, home_of(block, table.size)) { is_taken(entry, block, position) }
  }
}

// A search goes from its home to the end of the table, and then on from the start.
spec fn comes_before(a: Int, b: Int, home: Int) -> Bool {
  if (a < home) == (b < home) { a < b } else { b < home }
}
