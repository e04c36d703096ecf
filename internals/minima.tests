import random

test "the least item of a range is the one that a scan finds" (seed: Int) {
  var rng = random.new(seed)
  size = each(0, 1, 14, 15, 16, 17, 223, 224, 255, 256, 257, 3000)
  items = List.filled_by(size, _ => u32(rng.below(1_000_000)))
  minima = Minima.new(items)
  for _ in 0..40 {
    start = if rng.chance(0.1) { size } else { rng.between(0, size) }
    end = if rng.chance(0.2) { size } else { rng.between(start, size) }
    expect minima.least(u32(start), u32(end)) == (items[start..end].min() else u32.max_value())
  }
}
