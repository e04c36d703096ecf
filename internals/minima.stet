// A list that finds the least item of any range in constant time, with little extra memory.
//
// The ends of a range are scanned, a block at a time. What's between them is looked up the same way
// in the blocks' minima, and what's between those in a sparse table.

const block = 16

pub type Minima {
  // This and `blocks` are padded, so that each has a whole block past any index up to its size.
  pub readonly items: List<u32>,
  blocks: List<u32>,
  // spans[power][i] is the least of 2^power blocks of `blocks`, starting at the i-th.
  spans: List<List<u32>>,
}

pub fn Minima.new(take items: List<u32>) -> Minima {
  var blocks = pad_and_reduce(edit items)
  var spans: List<List<u32>> = [pad_and_reduce(edit blocks)]
  for power in 1..spans[0].size.bit_width() {
    (below, half) = (spans[power - 1][..], 1 << (power - 1))
    joined = List.filled_by(below.size - half, i => min(below[i], below[i + half]))
    spans.push(joined)
  }

  Minima { items, blocks, spans }
}

// Pads a list, and returns the least item of each block.
simd fn pad_and_reduce(edit items: List<u32>) -> List<u32> {
  padding = (items.size + 2).round_up(block) - items.size
  items.reserve_exact(padding)
  items.grow_by(padding, u32.max_value())
  List.filled_by(items.size / block, number => {
    part = items.chunk(number, block)
    var least = u32.max_value()
    for k in 0..block { least = min(least, part[k]) }
    least
  })
}

// Starts loading what's needed for a range that starts or ends here.
pub inline fn Minima.prefetch(self, at: u32) {
  @items.prefetch(at)
  @blocks.prefetch(at / block)
}

// The least of items[start..end], or the largest u32 if that's empty.
pub inline fn Minima.least(self, start: u32, end: u32) -> u32 {
  var lanes = [u32.max_value(); block]
  (inner_start, inner_end) = scan_ends(@items, start, end, edit lanes)
  (low, high) = scan_ends(@blocks, inner_start, inner_end, edit lanes)

  var least = u32.max_value()
  for k in 0..block { least = min(least, lanes[k]) }
  if low >= high { return least }
  power = (high - low).bit_width() - 1
  row = @spans[power][..]
  min(least, min(row[low], row[Int(high) - (1 << power)]))
}

// Lowers the lanes by the items of start..end that are in its outermost blocks, and returns the
// range of the blocks between those.
inline fn scan_ends(items: [u32], start: u32, end: u32, edit lanes: [u32; block]) -> (u32, u32) {
  for edge in [start / block, end / block] {
    part = items.chunk(edge, block)
    for k in 0..block {
      at = edge * block + u32(k)
      lanes[k] = min(lanes[k], if (start <= at) & (at < end) { part[k] } else { u32.max_value() })
    }
  }

  (start / block + 1, end / block)
}
