// A set of small numbers that counts and finds its members in logarithmic time.
//
// It's a bit set, with a Fenwick tree over the number of bits in each word.

pub type CountedSet {
  words: List<u64>,
  // sums[i] is the number of members in words[span_start(i)..=i].
  sums: List<u32>,
}

fn span_start(index: Size) -> Size { index & (index + 1) }

// An empty set, for numbers from 0 up to and including limit.
pub fn CountedSet.new(limit: Size) -> CountedSet {
  size = limit / 64 + 1
  CountedSet { words: List.filled(size, u64(0)), sums: List.filled(size, u32(0)) }
}

pub fn CountedSet.has(self, number: Size) -> Bool {
  (@words[number / 64] >> (number % 64)) & 1 == 1
}

// Adds a number that's absent, or removes one that's present.
pub fn CountedSet.toggle(edit self, number: Size) {
  change = if @has(number) { -1 } else { 1 }
  var index = number / 64
  @words[index] ^= u64(1) << (number % 64)
  while index < @sums.size {
    @sums[index] = u32(Int(@sums[index]) + change)
    index |= index + 1
  }
}

// How many members are less than limit.
pub fn CountedSet.count_below(self, limit: Size) -> Int {
  var end: Size = limit / 64
  var count = (@words[end] & ((u64(1) << (limit % 64)) - 1)).count_ones()
  while end > 0 {
    count += @sums[end - 1]
    end = span_start(end - 1)
  }

  count
}

// The least member that's at least from.
pub fn CountedSet.first_from(self, from: Size) -> Size? {
  rest = @words[from / 64] >> (from % 64)
  if rest != 0 { return from + rest.trailing_zeros() }

  // Pass as many words as possible without passing another member.
  var spare = @count_below(from), passed: Size = 0
  for power in reverse 0..@sums.size.bit_width() {
    next = passed + (1 << power)
    if next <= @sums.size and @sums[next - 1] <= spare {
      spare -= @sums[next - 1]
      passed = next
    }
  }

  word = try @words.get(passed)
  passed * 64 + word.trailing_zeros()
}
