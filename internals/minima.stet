// A list that finds the least item of any range in constant time, with little extra memory.
//
// The ends of a range are scanned, a block at a time. What's between them is looked up the same way
// in the blocks' minima, and what's between those in a sparse table.

const block = 16

pub type Minima {
  // This and `blocks` are padded, so that each has a whole block past any index up to its size.
  pub readonly items: List<u32>,
  blocks: List<u32>,
  // spans[power][i] is the least of 2^power blocks of `blocks`, starting at the i-th.
  spans: List<List<u32>>,
}
  claim reduces(@items, @blocks, @items.size / block) and @items.size / block < @blocks.size
  claim @spans.size > 0 and reduces(@blocks, @spans[0], @spans[0].size)
  claim @spans.size == @spans[0].size.bit_width()
  claim every power, row in @spans { power < 63 and has_spans(@spans[0], row, 1 << power) }

// Whether this is the least of items[start..end], or the largest u32 if that's empty.
pub spec fn is_least(least: u32, items: [u32], start: Int, end: Int) -> Bool {
  (every i, item in items { not start <= i < end or least <= item })
    and is_among(least, items, start, end)
}

spec fn is_among(least: u32, items: [u32], start: Int, end: Int) -> Bool {
  least == u32.max_value() or any i, item in items { start <= i < end and least == item }
}

// Whether there are `count` blocks of items, and `minima` starts with the least of each.
spec fn reduces(items: [u32], minima: [u32], count: Int) -> Bool {
  items.size == count * block
    and count <= minima.size
    and (every i, item in items { minima[i / block] <= item })
    and every i in 0..count { is_among(minima[i], items, i * block, (i + 1) * block) }
}

spec fn has_spans(items: [u32], row: [u32], length: Int) -> Bool {
  row.size == items.size - length + 1
    and every i, least in row { is_least(least, items, i, i + length) }
}

pub fn Minima.new(take items: List<u32>) -> Minima {
  proved require items.size <= 1 << 30
  claim items.size < result.items.size and every i, item in items { result.items[i] == item }
  claim never panics

  var blocks = pad_and_reduce(edit items)
  var spans: List<List<u32>> = [pad_and_reduce(edit blocks)]
  spec lowest = spans[0]
  for power in 1..spans[0].size.bit_width() {
    invariant spans.size == power and spans[0] == lowest
    invariant every done, row in spans { has_spans(lowest, row, 1 << done) }

    (below, half) = (spans[power - 1][..], 1 << (power - 1))
    joined = List.filled_by(below.size - half, i => min(below[i], below[i + half]))
    spans.push(joined)
  }

  Minima { items, blocks, spans }
}

// Pads a list, and returns the least item of each block.
simd fn pad_and_reduce(edit items: List<u32>) -> List<u32> {
  proved require items.size <= 1 << 30
  claim old items.size < items.size <= old items.size + 2 * block
  claim every i, item in old items { items[i] == item }
  claim reduces(items, result, result.size)
  claim never panics

  padding = (items.size + 2).round_up(block) - items.size
  items.reserve_exact(padding)
  items.grow_by(padding, u32.max_value())
  List.filled_by(items.size / block, number => least_of(items.chunk(number, block)))
}

inline fn least_of(part: [u32]) -> u32 {
  proved require part.size == block
  claim is_least(result, part, 0, block)

  var least = u32.max_value()
  for k in 0..block { least = min(least, part[k]) }

  least
}

// Starts loading what's needed for a range that starts or ends here.
pub inline fn Minima.prefetch(self, at: u32) {
  @items.prefetch(at)
  @blocks.prefetch(at / block)
}

// The least of items[start..end], or the largest u32 if that's empty.
pub inline fn Minima.least(self, start: u32, end: u32) -> u32 {
  proved require start <= end < @items.size and end <= 1 << 30
  claim is_least(result, @items, start, end)
  claim never panics

  var lanes = [u32.max_value(); block]
  (inner_start, inner_end) = scan_ends(@items, start, end, edit lanes)
  (low, high) = scan_ends(@blocks, inner_start, inner_end, edit lanes)

  least = least_of(lanes)
  if low >= high { return least }
  power = (high - low).bit_width() - 1
  row = @spans[power][..]
  prove is_least(min(row[low], row[high - (1 << power)]), @spans[0], low, high)

  min(least, min(row[low], row[Int(high) - (1 << power)]))
}

// Lowers the lanes by the items of start..end that are in its outermost blocks, and returns the
// range of the blocks between those.
inline fn scan_ends(items: [u32], start: u32, end: u32, edit lanes: [u32; block]) -> (u32, u32) {
  proved require items.size % block == 0 and max(start, end) < min(items.size, 1 << 31)
  claim result == (start / block + 1, end / block)
  claim every k in 0..block {
    lanes[k] == (old lanes)[k]
      or (lanes[k] < (old lanes)[k] and is_among(lanes[k], items, start, end))
  }

  claim every i in start..end {
    result.0 <= i / block < result.1 or lanes[i % block] <= items[i]
  }

  claim never panics

  scan_block(items, start / block, start, end, edit lanes)
  scan_block(items, end / block, start, end, edit lanes)
  (start / block + 1, end / block)
}

inline fn scan_block(items: [u32], number: u32, start: u32, end: u32, edit lanes: [u32; block]) {
  proved require (number + 1) * block <= min(items.size, 1 << 31)
  claim every k in 0..block {
    at = number * block + k
    lanes[k] == if start <= at < end { min((old lanes)[k], items[at]) } else { (old lanes)[k] }
  }

  claim never panics

  part = items.chunk(number, block)
  for k in 0..block {
    at = number * block + u32(k)
    lanes[k] = min(lanes[k], if (start <= at) & (at < end) { part[k] } else { u32.max_value() })
  }
}
