// A set of small numbers that counts and finds its members in logarithmic time.
//
// It's a bit set, with a Fenwick tree over the number of bits in each word.

part proofs/counted_set

pub type CountedSet {
  words: List<u64>,
  // sums[i] is the number of members in words[span_start(i)..=i].
  sums: List<u32>,
}
  claim @sums.size == @words.size
  claim every i in 0..@sums.size { @sums[i] == span_count(@words, i) }

fn span_start(index: Size) -> Size { index & (index + 1) }

// An empty set, for numbers from 0 up to and including limit.
pub fn CountedSet.new(limit: Size) -> CountedSet {
  claim limit < result.capacity()
    and every number in 0..result.capacity() { not result.holds(number) }

  size = limit / 64 + 1
  CountedSet { words: List.filled(size, u64(0)), sums: List.filled(size, u32(0)) }
}

pub fn CountedSet.has(self, number: Size) -> Bool {
  (@words[number / 64] >> (number % 64)) & 1 == 1
}

// Adds a number that's absent, or removes one that's present.
pub fn CountedSet.toggle(edit self, number: Size) {
  claim @capacity() == (old self).capacity()
  claim every other in 0..@capacity() {
    @holds(other) == ((old self).holds(other) != (other == number))
  }

  change = if @has(number) { -1 } else { 1 }
  var index = number / 64
  @words[index] ^= u64(1) << (number % 64)
  prove every other in 0..64 * @words.size {
    has_bit(@words, other) == (has_bit(old @words, other) != (other == number))
  }

  prove every limit in 0..=64 * @words.size {
    members_below(@words, limit)
      == members_below(old @words, limit) + if limit <= number { 0 } else { change }
  }

  while index < @sums.size {
    invariant span_start_of(index) <= number / 64 <= index and @sums.size == @words.size
    invariant every i in 0..@sums.size {
      @sums[i] == span_count(if i < index { @words } else { old @words }, i)
    }

    proof next_sum(number / 64, index, index)
    prove every i in index + 1..min(index | (index + 1), @sums.size) {
      number / 64 < span_start_of(i)
    } by {
      next_sum(number / 64, index, i)
    }

    @sums[index] = u32(Int(@sums[index]) + change)
    index |= index + 1
  }
}

// How many members are less than limit.
pub fn CountedSet.count_below(self, limit: Size) -> Int {
  claim result == @held_below(limit)

  var end: Size = limit / 64
  var count = (@words[end] & ((u64(1) << (limit % 64)) - 1)).count_ones()
  proof low_bits_are_counted(@words, end, limit % 64)
  while end > 0 {
    invariant count + members_below(@words, 64 * end) == members_below(@words, limit)

    count += @sums[end - 1]
    end = span_start(end - 1)
  }

  count
}

// The least member that's at least from.
pub fn CountedSet.first_from(self, from: Size) -> Size? {
  claim if result is some(first) { from <= first and @holds(first) }
  claim every number in from..(result else @capacity()) { not @holds(number) }

  rest = @words[from / 64] >> (from % 64)
  proof word_from(@words, from)
  if rest != 0 { return from + rest.trailing_zeros() }

  // Pass as many words as possible without passing another member.
  var spare = @count_below(from), passed: Size = 0
  for power in reverse 0..@sums.size.bit_width() {
    invariant passed <= @sums.size and passed & ((1 << power) - 1) == 0
    invariant spare >= 0
      and spare + members_below(@words, 64 * passed) == members_below(@words, from)
    invariant passed + (1 << power) > @sums.size
      or members_below(@words, 64 * (passed + (1 << power))) > members_below(@words, from)

    proof aligned_span(passed, power)
    next = passed + (1 << power)
    if next <= @sums.size and @sums[next - 1] <= spare {
      spare -= @sums[next - 1]
      passed = next
    }
  }

  proof counts_grow(@words, from, 64 * passed)
  word = try @words.get(passed)
  proof word_from(@words, 64 * passed)
  passed * 64 + word.trailing_zeros()
}

// The claims above are written in these terms.

pub spec fn CountedSet.capacity(self) -> Int { 64 * @words.size }

pub spec fn CountedSet.holds(self, number: Int) -> Bool { has_bit(@words, number) }

pub spec fn CountedSet.held_below(self, limit: Int) -> Int { members_below(@words, limit) }

spec fn has_bit(words: [u64], number: Int) -> Bool {
  opaque
  0 <= number < 64 * words.size and (words[number / 64] >> (number % 64)) & 1 == 1
}

spec fn members_below(words: [u64], limit: Int) -> Int {
  decreases limit

  if limit <= 0 {
    0
  } else {
    members_below(words, limit - 1) + Int(has_bit(words, limit - 1))
  }
}

spec fn span_start_of(index: Int) -> Int {
  claim if index >= 0 { 0 <= result <= index }

  if 0 <= index < 1 << 60 { index & (index + 1) } else { 0 }
}

spec fn span_count(words: [u64], index: Int) -> Int {
  members_below(words, 64 * (index + 1)) - members_below(words, 64 * span_start_of(index))
}
