// Facts about bits, and about the spans that a Fenwick tree's sums cover.

part of counted_set

proof fn one_more_bit(word: u64, bit: Int) {
  require 0 <= bit < 63
  claim (word & ((u64(1) << (bit + 1)) - 1)).count_ones()
    == (word & ((u64(1) << bit) - 1)).count_ones() + Int((word >> bit) & 1 == 1) by bits
}

proof fn low_bits_are_counted(words: [u64], index: Int, bit: Int) {
  require 0 <= index < words.size, 0 <= bit < 64
  decreases bit
  claim members_below(words, 64 * index + bit)
    == members_below(words, 64 * index) + (words[index] & ((u64(1) << bit) - 1)).count_ones()

  if bit > 0 {
    low_bits_are_counted(words, index, bit - 1)
    one_more_bit(words[index], bit - 1)
  }
}

// Going from one sum to the next passes over none that covers the word.
proof fn next_sum(word: Size, index: Size, other: Size) {
  require span_start(index) <= word <= index
  claim span_start_of(index | (index + 1)) <= word by bits
  claim if index < other < (index | (index + 1)) { word < span_start(other) } by bits
}

proof fn aligned_span(passed: Size, power: Int) {
  require 0 <= power < 57, passed & ((2 << power) - 1) == 0
  claim span_start_of(passed + (1 << power) - 1) == passed by bits
  claim (passed + (1 << power)) & ((1 << power) - 1) == 0 by bits
  claim passed & ((1 << power) - 1) == 0 by bits
}

proof fn word_from(words: [u64], from: Int) {
  require 0 <= from < 64 * words.size

  spec rest = words[from / 64] >> (from % 64)
  spec end = 64 * (from / 64 + 1)
  spec first = if rest == 0 { end } else { from + rest.trailing_zeros() }
  claim rest == 0 or (first < end and has_bit(words, first))
  claim every number in from..first { not has_bit(words, number) }
}

proof fn counts_grow(words: [u64], from: Int, to: Int) {
  require 0 <= from <= to
  decreases to
  claim members_below(words, from) <= members_below(words, to)
  claim (members_below(words, from) == members_below(words, to))
    == every number in from..to { not has_bit(words, number) }

  if from < to { counts_grow(words, from, to - 1) }
}
