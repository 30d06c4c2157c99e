// Describes a list of words as one long row of bits, for proofs.

pub spec fn is_set(words: [u64], at: Int) -> Bool {
  0 <= at < 64 * words.size and has_bit(words[at / 64], at % 64)
}

// How many of the bits before `end` are set.
pub spec fn set_below(words: [u64], end: Int) -> Int {
  claim 0 <= result <= max(end, 0)

  if end <= 0 { 0 } else { set_below(words, end - 1) + Int(is_set(words, end - 1)) }
}

// The position of the set bit that has `count` others before it, or -1 if there's none.
pub spec fn nth_set(words: [u64], count: Int) -> Int {
  opaque

  claim result == -1 or (is_set(words, result) and set_below(words, result) == count)

  range_list(0, 64 * words.size)
      .find_where(at => is_set(words, at) and set_below(words, at) == count)
    else -1
}

pub proof fn counts_grow(words: [u64], at: Int, later: Int) {
  about set_below(words, at), set_below(words, later)
  claim if at < later {
    set_below(words, at) + Int(is_set(words, at)) <= set_below(words, later)
  }
}

pub proof fn nth_is_found(words: [u64], at: Int) {
  require is_set(words, at)
  claim nth_set(words, set_below(words, at)) == at

  prove range_list(0, 64 * words.size)[at] == at
}

// The count up to the end of a word, from the count up to one of its bits.
pub proof fn count_to_word_end(words: [u64], at: Int, bit: Int) {
  require 0 <= at < words.size, 0 <= bit < 64
  claim set_below(words, 64 * at + 64)
    == set_below(words, 64 * at + bit) + (words[at] >> bit).count_ones()
  decreases 64 - bit

  if bit < 63 { count_to_word_end(words, at, bit + 1) }
}

proof fn one_bit_more(word: u64, bit: Int) {
  require 0 <= bit < 63
  claim (word & ((u64(1) << (bit + 1)) - 1)).count_ones()
    == (word & ((u64(1) << bit) - 1)).count_ones() + Int(has_bit(word, bit))
}

pub proof fn count_within_word(words: [u64], at: Int, bit: Int) {
  require 0 <= at < words.size, 0 <= bit < 64
  claim set_below(words, 64 * at + bit)
    == set_below(words, 64 * at) + (words[at] & ((u64(1) << bit) - 1)).count_ones()
  decreases bit

  if bit > 0 {
    count_within_word(words, at, bit - 1)
    one_bit_more(words[at], bit - 1)
  }
}

// Just the bits at these positions are set.
pub spec fn marks_just(words: [u64], positions: [u32]) -> Bool {
  every at in 0..64 * words.size {
    is_set(words, at) == positions.any(position => position == at)
  }
}
